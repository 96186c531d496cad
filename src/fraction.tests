fn ratio(top: Int, bottom: Int) -> Fraction {
  Fraction(Integer.from_int(top), Integer.from_int(bottom))
}

test "a fraction is shown to two places, with no trailing zeros" {
  expect [ratio(200, 3), ratio(100, 1), ratio(1, 20), ratio(5, 2)].map(each => each.text())
    == ["66.67", "100", "0.05", "2.5"]
  expect [ratio(1, 8), ratio(-1, 8), ratio(-1, 1000)].map(each => each.text())
    == ["0.13", "-0.13", "0"]
}

test "rounding never crosses a limit" {
  expect ratio(9999, 1000).text([10]) == "9.999"
  expect ratio(10_001, 1000).text([10]) == "10"
  expect ratio(10_004, 1000).text([10.004]) == "10.004"
  expect ratio(-1, 3_000_000_000).text([10, 0]) == "-0.0000000003"
}

test "a heat gets just enough places that only 0 shows as 0" {
  expect [
    ratio(0, 7),
    ratio(1201, 8),
    ratio(5, 1000),
    ratio(49, 10_000),
    ratio(449, 1_000_000),
  ].map(each => each.visible_text()) == ["0", "150.13", "0.01", "0.005", "0.0004"]
}

test "differences and comparisons agree with whole numbers" (a: i32, b: i32, divisor: u8) {
  bottom = Int(divisor) + 1
  expect ratio(a, bottom).is_below(ratio(Int(b) * 2, bottom * 2)) == (a < b)
  expect ratio(Int(a) * bottom, bottom).minus(ratio(b, 1)).text() == "{Int(a) - b}"
}
