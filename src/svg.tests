import ./picture

// The characters from space to tilde, in thousandths of the font's size. Chromium measured them in
// Liberation Sans, which has Arial's widths, and each is the wider of regular and bold.
const measured_widths: List<Int> = [
  278, 334, 475, 557, 557, 890, 723, 238, 334, 334, 390, 584, 278, 334, 278, 278, 557, 557, 557,
  557, 557, 557, 557, 557, 557, 557, 334, 334, 584, 584, 584, 611, 1016, 723, 723, 723, 723, 667,
  611, 778, 723, 278, 557, 723, 611, 834, 723, 778, 667, 778, 723, 667, 611, 723, 667, 944, 667,
  667, 611, 334, 278, 334, 584, 557, 334, 557, 611, 557, 611, 557, 334, 611, 611, 278, 278, 557,
  278, 890, 611, 611, 611, 611, 390, 557, 334, 611, 557, 778, 557, 557, 500, 390, 280, 390, 584,
]

test "no ASCII text is wider in a real font than its estimate" {
  font = each(Font.all)
  expect measured_widths.size == 95
  for at, measured in measured_widths {
    expect font.width("{Char(u8(32 + at))}".repeat(1000)) >= measured * font.size
  }
}

// The widest character in each stretch outside ASCII, measured in the same way. Chromium took those
// that Liberation Sans lacks from DejaVu and Noto Color Emoji.
table widest_measured(code: Int) -> Int {
  0xb0              => 400
  0x80..=0x17f      => 1000
  0x370..=0x3ff     => 934
  0x410..=0x45f     => 1032
  0xfffd            => 1026
  0x1c4..=0x1c5     => 1422
  0x1f1..=0x1f2     => 1422
  0x158e..=0x1594   => 1260
  0x1670..=0x1694   => 1633
  0x2031            => 1736
  0x20af            => 1273
  0x2152            => 1371
  0x2167            => 1317
  0x22d8..=0x22d9   => 1423
  0x2326..=0x232b   => 1444
  0x23b2..=0x23b3   => 1422
  0x260f            => 1251
  0x27da..=0x27de   => 1416
  0x27f5..=0x27ff   => 1434
  0x2a0c            => 1326
  0x2b33            => 1416
  0xa66c            => 1358
  0xa698            => 1358
  0xa74e            => 1358
  0xfb17            => 1530
  0xfeb2..=0xfeb6   => 1275
  0x1030c           => 1427
  0x1d416           => 1304
  0x1d474..=0x1d47e => 1320
  0x1d4dc..=0x1d51a => 1419
  0x1d578..=0x1d582 => 1526
  0x1d727           => 1320
  0x1f030..=0x1f061 => 1364
  else              => 1250
}

test "no character outside ASCII is wider in those fonts than its estimate" {
  for code in 0x80..0x1fb00 {
    char = Char.of(u32(code)) else continue
    if unicode.char_width(char) == 0 { continue }
    expect char_width(char) * 10 >= widest_measured(code)
  }
}

test "any sign that's asked to be an emoji gets an emoji's room" {
  for code in 0x30..0x1fb00 {
    char = Char.of(u32(code)) else continue
    if not char.is_digit() and (code < 0x80 or unicode.char_width(char) == 0) { continue }
    expect (char_width(char) + char_width('\u{fe0f}')) * 10 >= 1248
  }
}

test "an emoji or a wide sign gets the room that it's drawn in" {
  (content, measured) = each(("❄\u{fe0f}", 1248), ("1\u{fe0f}\u{20e3}", 1248), ("℃", 1124))
  expect Font.name.width(content.repeat(1000)) >= measured * Font.name.size
}

test "a control character gets room for the sign that's drawn in its place" {
  label = Label { content: each("\u{1}", "\u{1b}", "\u{fffe}").repeat(8), font: :name }
  shown = picture.elements(label.at(0, 0).xml())[0].content
  expect shown == "\u{fffd}".repeat(8) and label.width() >= label.font.width(shown)
}

test "each font is drawn at the size that it's measured at" {
  font = each(Font.all)
  expect document("", 1, 1, []).contains("\n.{font.name} \{ font-size: {font.size}px")
}
