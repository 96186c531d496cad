import ./picture

// The characters from space to tilde, in thousandths of the font's size. Chromium measured them in
// Liberation Sans, which has Arial's widths, and each is the wider of regular and bold.
const measured_widths: List<Int> = [
  278, 334, 475, 557, 557, 890, 723, 238, 334, 334, 390, 584, 278, 334, 278, 278, 557, 557, 557,
  557, 557, 557, 557, 557, 557, 557, 334, 334, 584, 584, 584, 611, 1016, 723, 723, 723, 723, 667,
  611, 778, 723, 278, 557, 723, 611, 834, 723, 778, 667, 778, 723, 667, 611, 723, 667, 944, 667,
  667, 611, 334, 278, 334, 584, 557, 334, 557, 611, 557, 611, 557, 334, 611, 611, 278, 278, 557,
  278, 890, 611, 611, 611, 611, 390, 557, 334, 611, 557, 778, 557, 557, 500, 390, 280, 390, 584,
]

test "no ASCII text is wider in a real font than its estimate" {
  font = each(Font.all)
  expect measured_widths.size == 95
  for at, measured in measured_widths {
    expect font.width("{Char(u8(32 + at))}".repeat(1000)) >= measured * font.size
  }
}

test "an emoji or a wide sign gets the room that it's drawn in" {
  (content, measured) = each(("❄\u{fe0f}", 1248), ("1\u{fe0f}\u{20e3}", 1248), ("℃", 1124))
  expect Font.name.width(content.repeat(1000)) >= measured * Font.name.size
}

test "a control character gets room for the sign that's drawn in its place" {
  label = Label { content: each("\u{1}", "\u{1b}", "\u{fffe}").repeat(8), font: :name }
  shown = picture.elements(label.at(0, 0).xml())[0].content
  expect shown == "\u{fffd}".repeat(8) and label.width() >= label.font.width(shown)
}

test "each font is drawn at the size that it's measured at" {
  font = each(Font.all)
  expect document("", 1, 1, []).contains("\n.{font.name} \{ font-size: {font.size}px")
}
