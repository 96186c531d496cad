import ./picture { Element }
import ./plant { Plant }
import ./samples { Pick }
import ./svg { Font }

fn drawn(text: Str) -> Text {
  file = plant_file.parse(text)
  draw(file, thermal.balance(file.plant, file.minimum_gap else 10))
}

// The temperatures just above each stream's line, from left to right.
fn temperature_rows(image: Str) -> List<Text> {
  labels = picture.with_class(image, "temperature").sorted_by(label => label.int("x"))
  picture.with_class(image, "stream").map(line => {
    row = labels.filter(label => 0 < line.int("y1") - label.int("y") < 20)
    row.map(label => label.content).join(", ")
  })
}

test "hot streams run right, above cold streams that run left" {
  image = drawn("cold A\nstart 1\nper-degree 1\nhot B\nstart 2\nper-degree 1")
  [cold, hot] = picture.with_class(image, "stream") else panic("there are two streams")
  expect hot.has_class("hot") and hot.int("x1") < hot.int("x2")
  expect cold.has_class("cold") and cold.int("x1") > cold.int("x2")
  expect hot.int("y1") < cold.int("y1")
  expect temperature_rows(image) == ["1 °C", "2 °C"]
}

test "each stream shows its temperatures in the direction that it runs" {
  expect temperature_rows(drawn(samples.orange_juice_text)) == [
    "95 °C, 65 °C, 49 °C, 29 °C, 4 °C",
    "78 °C, 61.33 °C, 39.17 °C",
    "120 °C, 88 °C, 66.67 °C",
    "76 °C, 46 °C, 32 °C, 12 °C",
    "65.4 °C, 45.4 °C, 15 °C",
    "80 °C, 50 °C, 30 °C",
    "1.92 °C, -6 °C",
  ]
}

test "names and units can't break the markup" {
  image = drawn("title <b>\u{1}\nunits °F &\nhot Peel & <pulp>\nstart 1\nper-degree 2")
  expect image.contains("<title>&lt;b&gt;\u{fffd}</title>")
  expect image.contains(">Peel &amp; &lt;pulp&gt;<") and image.contains(">2 &amp;/°F<")
}

fn drawn_plant(plant: Plant) -> Text {
  draw(
    PlantFile { title: none, units: Units {}, minimum_gap: none, plant },
    thermal.balance(plant, 10),
  )
}

test "an exchanger shows its heat and its gap, and a flag says why" {
  shown = picture.exchangers(drawn(samples.orange_juice_text))
  expect shown[0].labels == ["Regenerator", "570 kW", "gap 19 °C"]
  expect shown.filter(each => each.link.has_class("flagged")).map(each => each.labels)
    == [["E4", "266 kW", "gap 7.17 °C, too low"]]

  crossed = drawn_plant(samples.pair(hot: (60, 1), cold: (20, 10), heat: 45))
  expect picture.exchangers(crossed)[0].labels[2] == "gap -5 °C, crossed"
  expect picture.with_class(crossed, "mark").size == 2
}

test "the heading counts flags and bends" {
  expect drawn_plant(samples.with_orders(["A B"], ["A B"])).contains(
    ">2 exchangers · none below the minimum gap of 10 °C · 1 link bent where the orders conflict<"
  )
  expect drawn(samples.orange_juice_text)
    .contains(">8 exchangers · 1 below the minimum gap of 8 °C<")
}

// In a generated plant, each exchanger moves a stream by 70 / 3 degrees, from 150 or from 10.
fn generated_temperature(is_hot: Bool, count: Int) -> F64 {
  if is_hot { 150.0 - F64(count) * 70.0 / 3.0 } else { 10.0 + F64(count) * 70.0 / 3.0 }
}

test "following a stream's line meets its exchangers in order, with temperatures between" (
  picks: List<Pick>,
) {
  plant = samples.generated(picks.first_items(24))
  image = drawn_plant(plant)
  shown = picture.exchangers(image)
  temperatures = picture.with_class(image, "temperature")
  for index, line in picture.with_class(image, "stream") {
    y = line.int("y1")
    var met = List<(Int, Text)>()
    for exchanger in shown {
      for end in [exchanger.hot, exchanger.cold] {
        if end.int("cy") == y { met.push((end.int("cx"), exchanger.name)) }
      }
    }

    for label in temperatures {
      if 0 < y - label.int("y") < 20 { met.push((label.int("x"), label.content)) }
    }

    met.sort_by(((x, _)) => (x - line.int("x1")).abs())

    stream = plant.streams[index]
    temperature = List.filled_by(stream.exchangers.size + 1, count => {
      "{generated_temperature(stream.side is :hot, count).to_fixed(2).without_trailing_zeros()} °C"
    })

    var expected: List<Text> = [temperature[0]]
    for position, id in stream.exchangers {
      expected.extend([plant.exchangers[id].name, temperature[position + 1]])
    }

    // A stream with no exchangers leaves as it came.
    if stream.exchangers.is_empty() and not picks.is_empty() { expected.push(temperature[0]) }
    expect met.map(each => each.1) == expected
  }
}

test "each link joins its two ends, and is flagged by their temperatures" (picks: List<Pick>) {
  plant = samples.generated(picks.first_items(24))
  shown = picture.exchangers(drawn_plant(plant))
  expect shown.size == plant.exchangers.size
  for id, exchanger in shown {
    points = exchanger.link.points()
    expect points.first() == (exchanger.hot.int("cx"), exchanger.hot.int("cy"))
    expect points.last() == (exchanger.cold.int("cx"), exchanger.cold.int("cy"))

    gap = generated_temperature(true, plant.exchangers[id].hot.position)
      - generated_temperature(false, plant.exchangers[id].cold.position + 1)
    for part in [exchanger.link, exchanger.hot, exchanger.cold] {
      expect part.has_class("flagged") == (gap < 10.0)
    }
  }
}

data Area { left: Int, top: Int, right: Int, bottom: Int }

fn Area.around(a: (Int, Int), b: (Int, Int), reach: Int) -> Area {
  Area {
    left: min(a.0, b.0) - reach,
    top: min(a.1, b.1) - reach,
    right: max(a.0, b.0) + reach,
    bottom: max(a.1, b.1) + reach,
  }
}

fn Area.overlaps(self, other: Area) -> Bool {
  @left < other.right and other.left < @right and @top < other.bottom and other.top < @bottom
}

fn text_area(label: Element) -> Area {
  font = Font.all.first_where(each => label.has_class(each.name)) else panic("a label has a font")
  width = font.width(label.content)
  left = label.int("x") - match label.text("text-anchor") {
    "start" => 0
    "middle" => width / 2
    else => width
  }

  y = label.int("y")
  Area { left, top: y - font.size + 2, right: left + width, bottom: y + 3 }
}

fn ink_areas(element: Element) -> List<Area> {
  if element.has_class("end") {
    center = (element.int("cx"), element.int("cy"))
    [Area.around(center, center, element.int("r") + 1)]
  } else if element.has_class("stream") {
    y = element.int("y1")
    [Area.around((element.int("x1"), y), (element.int("x2"), y), 6)]
  } else if element.has_class("link") {
    points = element.points()
    List.filled_by(points.size - 1, at => Area.around(points[at], points[at + 1], 2))
  } else {
    []
  }
}

test "every label is on the page, and nothing covers it" (picks: List<Pick>) {
  all = picture.elements(drawn_plant(samples.generated(picks.first_items(24))))
  var taken = all.flat_map(element => ink_areas(element))
  for label in all.filter(element => element.tag == "text") {
    area = text_area(label)
    expect 0 < area.left and area.right < all[0].int("width")
    expect 0 < area.top and area.bottom < all[0].int("height")
    expect not taken.any(other => other.overlaps(area))
    taken.push(area)
  }
}
