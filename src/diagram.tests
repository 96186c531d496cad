import ./picture
import ./samples

fn drawn(text: Str) -> Text {
  file = plant_file.parse(text)
  draw(file, thermal.balance(file.plant, file.minimum_gap else 10))
}

// The temperatures just above each stream's line, from left to right.
fn temperature_rows(image: Str) -> List<Text> {
  labels = picture.with_class(image, "temperature").sorted_by(label => label.int("x"))
  picture.with_class(image, "stream").map(line => {
    row = labels.filter(label => 0 < line.int("y1") - label.int("y") < 20)
    row.map(label => label.content).join(", ")
  })
}

test "hot streams run right, above cold streams that run left" {
  image = drawn("cold A\nstart 1\nper-degree 1\nhot B\nstart 2\nper-degree 1")
  [cold, hot] = picture.with_class(image, "stream") else panic("there are two streams")
  expect hot.has_class("hot") and hot.int("x1") < hot.int("x2")
  expect cold.has_class("cold") and cold.int("x1") > cold.int("x2")
  expect hot.int("y1") < cold.int("y1")
  expect temperature_rows(image) == ["1 °C", "2 °C"]
}

test "each stream shows its temperatures in the direction that it runs" {
  expect temperature_rows(drawn(samples.orange_juice_text)) == [
    "95 °C, 65 °C, 49 °C, 29 °C, 4 °C",
    "78 °C, 61.33 °C, 39.17 °C",
    "120 °C, 88 °C, 66.67 °C",
    "76 °C, 46 °C, 32 °C, 12 °C",
    "65.4 °C, 45.4 °C, 15 °C",
    "80 °C, 50 °C, 30 °C",
    "1.92 °C, -6 °C",
  ]
}

test "names and units can't break the markup" {
  image = drawn("title <b>\u{1}\nunits °F &\nhot Peel & <pulp>\nstart 1\nper-degree 2")
  expect image.contains("<title>&lt;b&gt;\u{fffd}</title>")
  expect image.contains(">Peel &amp; &lt;pulp&gt;<") and image.contains(">2 &amp;/°F<")
}
