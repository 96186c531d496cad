import ./model
import ./picture { Element, Utility }
import ./plant { Listing, Plant }
import ./report
import ./samples
import ./sketch { Description, Sketch }
import ./svg { Font }

fn drawn(text: Str) -> Text {
  file = plant_file.parse(text)
  draw(file, thermal.balance(file.plant, file.minimum_gap else 10))
}

fn drawn_plant(plant: Plant) -> Text {
  draw(
    PlantFile { title: none, units: Units {}, minimum_gap: none, plant },
    thermal.balance(plant, 10),
  )
}

fn drawn_sketch(sketched: Sketch) -> Text { drawn(sketched.description().text()) }

// A label belongs to a stream if it's less than this far above or below the stream's line.
const label_reach = 20

// The temperatures just above a stream's line, from left to right.
fn temperatures_above(image: Str, line: Element) -> List<Element> {
  picture.with_class(image, "temperature")
    .filter(label => 0 < line.int("y1") - label.int("y") < label_reach)
    .sorted_by(label => label.int("x"))
}

fn temperature_rows(image: Str) -> List<Text> {
  picture.with_class(image, "stream").map(line => {
    temperatures_above(image, line).map(label => label.content).join(", ")
  })
}

// The labels that are anchored at their ends, near a stream's line, from top to bottom.
fn labels_beside(image: Str, line: Element) -> List<Text> {
  picture.elements(image)
    .filter(each => each.tag == "text" and each.text("text-anchor") == "end")
    .filter(label => (label.int("y") - line.int("y1")).abs() < label_reach)
    .sorted_by(label => label.int("y"))
    .map(label => label.content)
}

// Pairs each listing with its line, going only by where the lines are on the page.
fn stream_lines(image: Str, written: Description) -> List<(Listing, Element)> {
  lines = picture.with_class(image, "stream").sorted_by(line => line.int("y1"))
  listings = written.listings.sorted_by(listing => listing.side is :cold)
  expect lines.size == listings.size
  List.filled_by(lines.size, at => (listings[at], lines[at]))
}

// The lines between the title and the first stream.
fn heading_notes(image: Str) -> List<Text> {
  top = picture.with_class(image, "stream").map(line => line.int("y1")).min() else 0
  notes = picture.with_class(image, "note").filter(note => note.int("y") < top)
  notes.sorted_by(note => note.int("y")).map(note => note.content)
}

test "hot streams run right, above cold streams that run left" {
  image = drawn("cold A\nstart 1\nper-degree 1\nhot B\nstart 2\nper-degree 1")
  [cold, hot] = picture.with_class(image, "stream") else panic("there are two streams")
  expect hot.has_class("hot") and hot.int("x1") < hot.int("x2")
  expect cold.has_class("cold") and cold.int("x1") > cold.int("x2")
  expect hot.int("y1") < cold.int("y1")
  expect temperature_rows(image) == ["1 °C", "2 °C"]
}

test "each stream shows its temperatures in the direction that it runs" {
  expect temperature_rows(drawn(samples.orange_juice_text)) == [
    "95 °C, 65 °C, 49 °C, 29 °C, 4 °C",
    "78 °C, 61.33 °C, 39.17 °C",
    "120 °C, 88 °C, 66.67 °C",
    "76 °C, 46 °C, 32 °C, 12 °C",
    "65.4 °C, 45.4 °C, 15 °C",
    "80 °C, 50 °C, 30 °C",
    "1.92 °C, -6 °C",
  ]
}

test "names and units can't break the markup" {
  image = drawn("title <b>\u{1}\nunits °F &\nhot Peel & <pulp>\nstart 1\nper-degree 2")
  expect image.contains("<title>&lt;b&gt;\u{fffd}</title>")
  expect image.contains(">Peel &amp; &lt;pulp&gt;<") and image.contains(">2 &amp;/°F<")
}

test "an exchanger shows its heat and its gap, and a flag says why" {
  shown = picture.exchangers(drawn(samples.orange_juice_text))
  expect shown[0].labels() == ["Regenerator", "570 kW", "gap 19 °C"]
  expect shown.filter(each => each.link.has_class("flagged")).map(each => each.labels())
    == [["E4", "266 kW", "gap 7.17 °C, too low"]]

  crossed = drawn_plant(samples.pair(hot: (60, 1), cold: (20, 10), heat: 45))
  expect picture.exchangers(crossed)[0].labels()[2] == "gap -5 °C, crossed"
  expect picture.with_class(crossed, "mark").size == 2
}

test "the heading counts flags and bends" {
  expect drawn_plant(samples.with_orders(["A B"], ["A B"])).contains(
    ">2 exchangers · 1 link bent where the orders conflict · none below the minimum gap of 10 °C<"
  )
  expect drawn(samples.orange_juice_text)
    .contains(">8 exchangers · 1 below the minimum gap of 8 °C<")
}

test "a unit that's written from right to left doesn't draw the count of bends into it" {
  lines = "start 50\nper-degree 1\nexchanger E 1\nexchanger F 1\n"
  expect not drawn("units °م kW\nhot A\n{lines}cold B\n{lines}").contains("°م · 1 link")
}

test "each stream has its own name, heat per degree and direction" (sketched: Sketch) {
  (written, image) = (sketched.description().as_shown(), drawn_sketch(sketched))
  expect picture.with_class(image, "title")[0].content == written.title
  arrows = picture.with_class(image, "arrow")
  for (listing, line) in stream_lines(image, written) {
    per_degree = model.exact(listing.per_degree).text(places: 6)
    expect labels_beside(image, line)
      == [listing.name, "{per_degree} {written.units.heat}/{written.units.temperature}"]
    expect line.has_class(listing.side.name)
    expect (line.int("x1") < line.int("x2")) == (listing.side is :hot)

    tip = line.int("x2") + if listing.side is :hot { arrow_length } else { -arrow_length }
    (back, y) = (line.int("x2"), line.int("y2"))
    expect arrows.any(arrow => arrow.text("points") == "{tip},{y} {back},{y - 6} {back},{y + 6}")
  }
}

test "following a stream's line meets its exchangers in order, with temperatures between" (
  sketched: Sketch,
) {
  (written, image) = (sketched.description().as_shown(), drawn_sketch(sketched))
  shown = picture.exchangers(image)
  utilities = picture.utilities(image)
  for (listing, line) in stream_lines(image, written) {
    y = line.int("y1")
    var met = List<(Int, Text)>()
    for exchanger in shown {
      for end in [exchanger.hot, exchanger.cold] {
        if end.int("cy") == y { met.push((end.int("cx"), exchanger.name)) }
      }
    }

    for each in utilities {
      if each.circle.int("cy") == y { met.push((each.circle.int("cx"), each.letter.content)) }
    }

    for label in temperatures_above(image, line) { met.push((label.int("x"), label.content)) }

    (left, right) = (min(line.int("x1"), line.int("x2")), max(line.int("x1"), line.int("x2")))
    expect met.all(((x, _)) => left < x < right)
    met.sort_by(((x, _)) => (x - line.int("x1")).abs())

    temperature = List.filled_by(listing.entries.size + 1, count => {
      "{model.temperature(listing, count).text()} {written.units.temperature}"
    })

    var expected: List<Text> = [temperature[0]]
    for position, entry in listing.entries {
      expected.extend([entry.name, temperature[position + 1]])
    }

    // A stream with no exchangers leaves as it came.
    if listing.entries.is_empty() and not shown.is_empty() { expected.push(temperature[0]) }
    if model.utility(listing, written.units.heat) is some(needed) {
      target = model.exact(listing.target else panic("only a target calls for one"))
      expected.push(if needed.kind == "heater" { "H" } else { "C" })
      expected.push("{target.text()} {written.units.temperature}")
    }

    expect met.map(each => each.1) == expected
  }
}

test "each link joins its two ends, and is flagged by their temperatures" (sketched: Sketch) {
  (written, image) = (sketched.description().as_shown(), drawn_sketch(sketched))
  shown = picture.exchangers(image)
  expect 2 * shown.size == written.listings.sum(listing => listing.entries.size)
  var flagged = 0
  for exchanger in shown {
    points = exchanger.link.points()
    ends = [exchanger.hot, exchanger.cold].map(end => (end.int("cx"), end.int("cy")))
    expect points.first() == ends[0] and points.last() == ends[1]

    is_flagged = model.is_flagged(written, exchanger.name)
    for part in [
      exchanger.link,
      exchanger.hot,
      exchanger.cold,
      exchanger.texts[0],
      exchanger.texts[2],
    ] {
      expect part.has_class("flagged") == is_flagged
    }

    expect exchanger.marks.map(mark => mark.text("d").words().list().first_items(3).join(" "))
      == if is_flagged { ends.map(((x, y)) => "M {x} {y - 5}") } else { [] }
    if is_flagged { flagged += 1 }
  }

  count = if flagged == 0 { "none" } else { "{flagged}" }
  minimum = "{model.exact(written.minimum_gap).text(places: 6)} {written.units.temperature}"
  expect picture.with_class(image, "note")[0].content.split_text(" · ").last()
    == if written.own_minimums.is_empty() {
      "{count} below the minimum gap of {minimum}"
    } else {
      "{count} below the minimum gap, by default {minimum}"
    }
}

test "each exchanger's own name, heat and gap are just below its cold end" (sketched: Sketch) {
  (written, image) = (sketched.description().as_shown(), drawn_sketch(sketched))
  entries = written.listings.flat_map(listing => listing.entries)
  for exchanger in picture.exchangers(image) {
    entry = entries.first_where(each => each.name == exchanger.name) else panic("it's listed")
    expect exchanger.labels() == [
      entry.name,
      "{model.exact(entry.heat).text(places: 6)} {written.units.heat}",
      model.gap_label(written, entry.name),
    ]

    for label in exchanger.texts {
      expect label.int("x") == exchanger.cold.int("cx") - exchanger.cold.int("r")
      expect 0 < label.int("y") - exchanger.cold.int("cy") < 60
    }
  }
}

test "a heater or a cooler shows its duty, between its stream's last temperature and its target" {
  image = drawn(
    "hot Juice\nstart 95\ntarget 4\nper-degree 19\nexchanger E1 950\n"
      + "cold Feed\nstart 12\ntarget 95\nper-degree 19\nexchanger E1 950"
  )

  expect temperature_rows(image) == ["95 °C, 45 °C, 4 °C", "95 °C, 62 °C, 12 °C"]
  expect picture.utilities(image).map(each => "{each.letter.content} {each.duty.content}")
    == ["C 779 kW", "H 627 kW"]
}

test "each duty is just below its circle, and both are amber only past the target" (
  sketched: Sketch,
) {
  (written, image) = (sketched.description().as_shown(), drawn_sketch(sketched))
  var shown = picture.utilities(image)
  for (listing, line) in stream_lines(image, written) {
    needed = model.utility(listing, written.units.heat) else continue
    at = shown.find_where(each => each.circle.int("cy") == line.int("y1")) else panic("it's drawn")
    Utility { circle, letter, duty, .. } = shown.remove(at)
    expect duty.content == needed.label
    expect (duty.int("x") - circle.int("cx")).abs() == circle.int("r")
    expect 0 < duty.int("y") - circle.int("cy") < 30
    expect letter.int("x") == circle.int("cx") and 0 < letter.int("y") - circle.int("cy") < 10
    for part in [circle, duty] {
      expect part.has_class("flagged") == needed.label.ends_with(", past target")
    }
  }

  expect shown.is_empty()
}

test "the heading has the totals if any stream has a target, even one that it's on" {
  streams = "hot A\nstart 50\nper-degree 2\nexchanger E 20\n"
    + "cold B\nstart 10\nper-degree 4\nexchanger E 20\n"
  counts = "1 exchanger · none below the minimum gap of 10 °C"
  expect heading_notes(drawn(streams)) == [counts]
  expect heading_notes(drawn("{streams}target 15")) == [
    counts,
    "recovered: 20 kW",
    "heating: 0 kW, least 0 kW",
    "cooling: 0 kW, least 0 kW",
    "pinch: none",
    "the least counts only heat already exchanged on 1 stream with no target",
  ]

  expect heading_notes(drawn("{streams}gap-for E 2.125")).size == 1
  expect heading_notes(drawn("{streams}gap-for E 2.125\ntarget 15"))[4..] == [
    "pinch: none",
    "the least assumes a minimum gap of 2.125 °C everywhere",
    "the least counts only heat already exchanged on 1 stream with no target",
  ]
}

test "the diagram and the report agree" (sketched: Sketch) {
  written = sketched.description().as_shown()
  file = plant_file.parse(written.text())
  balance = thermal.balance(file.plant, written.minimum_gap)
  (image, text) = (draw(file, balance), report.write(file, balance))
  reported = text.lines()
  has_target = written.listings.any(listing => listing.target is not none)
  total_lines = reported[written.listings.size + file.plant.exchangers.size..]
  expect heading_notes(image)[1..].join("\n")
    == if has_target { total_lines.join("\n") } else { "" }

  utilities = picture.utilities(image)
  for at, (listing, line) in stream_lines(image, written) {
    y = line.int("y1")
    met = temperatures_above(image, line)
      .sorted_by(label => (label.int("x") - line.int("x1")).abs())
    start = met[0].content.trim_suffix(" {written.units.temperature}")
    bought = utilities.first_where(each => each.circle.int("cy") == y).map(each => {
      ", {if each.letter.content == "H" { "heater" } else { "cooler" }} {each.duty.content}"
    })

    span = "{start} to {met[met.size - 1].content}"
    expect reported[at] == "{listing.side.name} {listing.name}: {span}{bought else ""}"
  }
}

// A viewer would show such a number on the wrong side of a unit that runs from right to left.
// The totals and an exchanger's own minimum do have a number there, but only after an English word
// such as "least", which ends that run.
test "no label has a number after a unit" (sketched: Sketch) {
  written = Description { ..sketched.description(), units: Units { temperature: "م", heat: "ك" } }
  image = drawn(written.text())
  total_lines = heading_notes(image)[1..]
  for label in picture.elements(image) {
    for unit in ["م", "ك"] {
      after = label.content.cut_text(unit).1 else continue
      if total_lines.has(label.content)
          and (after.starts_with(", least ") or after.starts_with(", cold ")) {
        expect after.ends_with(unit) and after.count(unit) == 1
      } else if label.content.starts_with("gap ") and after.starts_with(", minimum ") {
        expect after.cut_text(unit).1 is some("" | ", too low" | ", crossed")
      } else {
        expect not after.char_list().any(char => char.is_digit())
      }
    }
  }
}

data Area { left: Int, top: Int, right: Int, bottom: Int }

fn Area.around(a: (Int, Int), b: (Int, Int), reach: Int) -> Area {
  Area {
    left: min(a.0, b.0) - reach,
    top: min(a.1, b.1) - reach,
    right: max(a.0, b.0) + reach,
    bottom: max(a.1, b.1) + reach,
  }
}

fn Area.overlaps(self, other: Area) -> Bool {
  @left < other.right and other.left < @right and @top < other.bottom and other.top < @bottom
}

fn Area.is_upright(self) -> Bool { @bottom - @top > @right - @left }

fn text_area(label: Element) -> Area {
  font = Font.all.first_where(each => label.has_class(each.name)) else panic("a label has a font")
  width = font.width(label.content)
  left = label.int("x") - match label.text("text-anchor") {
    "start" => 0
    "middle" => width / 2
    else => width
  }

  y = label.int("y")
  Area { left, top: y - font.size + 2, right: left + width, bottom: y + 3 }
}

fn ink_areas(element: Element) -> List<Area> {
  if element.has_class("end") {
    center = (element.int("cx"), element.int("cy"))
    [Area.around(center, center, element.int("r") + 1)]
  } else if element.has_class("stream") {
    y = element.int("y1")
    [Area.around((element.int("x1"), y), (element.int("x2"), y), 6)]
  } else if element.has_class("link") {
    points = element.points()
    List.filled_by(points.size - 1, at => Area.around(points[at], points[at + 1], 2))
  } else {
    []
  }
}

test "every label is on the page, and nothing covers it" (sketched: Sketch) {
  image = drawn_sketch(sketched)
  all = picture.elements(image)
  var taken = all.flat_map(element => ink_areas(element))

  // A letter is inside its circle, which hides the stream's line, and which nothing else touches.
  utilities = picture.utilities(image)
  for Utility { circle, letter, .. } in utilities {
    (inner, outer) = (text_area(letter), ink_areas(circle)[0])
    expect outer.left < inner.left and inner.right < outer.right
    expect outer.top < inner.top and inner.bottom < outer.bottom
    expect taken.count(other => other.overlaps(outer)) == 2
  }

  letters = utilities.map(each => each.letter)
  for label in all.filter(element => element.tag == "text" and not letters.has(element)) {
    area = text_area(label)
    expect 0 < area.left and area.right < all[0].int("width")
    expect 0 < area.top and area.bottom < all[0].int("height")
    expect not taken.any(other => other.overlaps(area))
    taken.push(area)
  }
}

test "a link only runs down or toward its cold end, and bends just where the plant's columns do" (
  sketched: Sketch,
) {
  (written, image) = (sketched.description().as_shown(), drawn_sketch(sketched))
  links = columns.arrange(plant_file.parse(written.text()).plant)
  bands = picture.with_class(image, "column")
  for id, exchanger in picture.exchangers(image) {
    for (end, column) in [(exchanger.hot, links[id].hot), (exchanger.cold, links[id].cold)] {
      expect 0 < end.int("cx") - bands[column].int("x") < bands[column].int("width")
      expect 0 < end.int("cy") - bands[column].int("y") < bands[column].int("height")
    }

    points = exchanger.link.points()
    expect (points.size > 2) == links[id].is_bent()
    toward = (exchanger.cold.int("cx") - exchanger.hot.int("cx")).sign()
    for at in 1..points.size {
      step = ((points[at].0 - points[at - 1].0).sign(), (points[at].1 - points[at - 1].1).sign())
      expect step == (0, 1) or (toward != 0 and step == (toward, 0))
    }
  }
}

test "two links meet only where they cross, and never at an end" (sketched: Sketch) {
  shown = picture.exchangers(drawn_sketch(sketched))
  for id, exchanger in shown {
    own = ink_areas(exchanger.link)
    for other in shown[..id] + shown[id + 1..] {
      for area in ink_areas(other.link) {
        expect not (ink_areas(exchanger.hot) + ink_areas(exchanger.cold)).any(
          end => end.overlaps(area)
        )
        expect own.all(each => not each.overlaps(area) or each.is_upright() != area.is_upright())
      }
    }
  }
}

test "the whole page is in view, and its backgrounds are painted first" {
  all = picture.elements(drawn(each(samples.orange_juice_text, samples.targets_text)))
  expect all[0].text("viewBox") == "0 0 {all[0].int("width")} {all[0].int("height")}"

  last_background =
    all.find_last_where(element => element.tag == "rect") else panic("there's paper")
  for element in all[..last_background] {
    expect ink_areas(element).is_empty()
    if element.tag == "text" {
      expect text_area(element).bottom < all[last_background].int("y")
    }
  }

  expect all.first_where(element => element.tag is "rect" | "text")?.has_class("paper") == true
}
