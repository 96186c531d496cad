import ./plant { Number }
import ./plant_file
import ./samples

fn shown(plant: Plant, index: Size) -> List<Text> {
  temperatures_along(plant, index).map(temperature => temperature.text())
}

test "hot streams cool and cold streams warm, an exchanger at a time" {
  plant = samples.orange_juice()
  expect shown(plant, 0) == ["95", "65", "49", "29", "4"]
  expect shown(plant, 1) == ["78", "61.33", "39.17"]
  expect shown(plant, 3) == ["12", "32", "46", "76"]
  expect shown(plant, 6) == ["-6", "1.92"]
}

test "the largest numbers don't overflow" {
  plant = samples.pair(hot: (0, 0.000001), cold: (9e12, 9e12), heat: 9e12)
  expect shown(plant, 0) == ["0", "-9000000000000000000"]
  expect shown(plant, 1) == ["9000000000000", "9000000000001"]
}

fn only_gap(plant: Plant, minimum: NonNegative) -> (Text, Bool) {
  gap = balance(plant, minimum).gaps[0]
  (gap.text(), gap.is_flagged)
}

test "the gap is the smaller of the two ends" {
  // 100 to 50 against 20 to 30, and then 100 to 90 against 20 to 70.
  expect only_gap(samples.pair(hot: (100, 2), cold: (20, 10), heat: 100), 31) == ("30", true)
  expect only_gap(samples.pair(hot: (100, 10), cold: (20, 2), heat: 100), 31) == ("30", true)
}

test "a gap that equals the minimum isn't flagged, and one a hair below it is" {
  plant = samples.pair(hot: (0.3, 1), cold: (0.1, 1), heat: 0.1)  // Floats make this 0.0999…
  expect only_gap(plant, 0.1) == ("0.1", false)
  expect only_gap(samples.pair(hot: (30, 3000), cold: (20, 3000), heat: 0.000001), 10)
    == ("9.9999999997", true)
}

test "crossed temperatures are flagged even if the minimum is 0" {
  gap = balance(samples.pair(hot: (60, 1), cold: (20, 10), heat: 45), 0).gaps[0]
  expect gap.is_flagged and gap.is_crossed() and gap.text() == "-5"
}

test "an exchanger's own minimum decides its flag and its rounding, whatever the plant's" {
  (heat, own, expected): (NonNegative, NonNegative, Str) = each(
    (2, 8, "gap 8 K, minimum 8 K"),
    (2, 8.000001, "gap 8 K, minimum 8.000001 K, too low"),
    (2.000001, 8, "gap 7.999999 K, minimum 8 K, too low"),
    (1.996, 8.004, "gap 8.004 K, minimum 8.004 K"),
    (2.001, 3, "gap 8 K, minimum 3 K"),
    (10, 0, "gap 0 K, minimum 0 K"),
    (10.001, 0, "gap -0.001 K, minimum 0 K, crossed"),
    (10.001, 3, "gap -0.001 K, minimum 3 K, crossed"),
  )

  lines = "per-degree 1\nexchanger E {heat}\n"
  file = plant_file.parse("gap-for E {own}\nhot A\nstart 30\n{lines}cold B\nstart 20\n{lines}")
  expect balance(file.plant, each(0, 8, 50)).gaps[0].description("K") == expected
}

test "gaps use the temperatures that earlier exchangers leave" {
  expect balance(samples.orange_juice(), 8).gaps.map(gap => gap.text())
    == ["19", "19.6", "17", "10", "12.6", "7.17", "38", "36.67"]
}

type Tenths = u8 where it > 0

test "a gap reads as below the minimum just when it's flagged" (
  starts: (i8, i8),
  per_degree: (Tenths, Tenths),
  heat: u8,
  minimum: u8,
) {
  plant = samples.pair(
    hot: (Number(starts.0), Number.units(Int(per_degree.0) * 100_000)),
    cold: (Number(starts.1), Number.units(Int(per_degree.1) * 100_000)),
    heat: Number(heat),
  )
  (text, is_flagged) = only_gap(plant, Number(minimum))
  shown_gap = text.to_float() else panic("a gap is a number")
  expect (shown_gap < F64(minimum)) == is_flagged

  // With one exchanger, the ends differ from the starts' gap by one stream's change each.
  largest_change = F64(heat) * 10.0 / F64(min(per_degree.0, per_degree.1))
  expect (shown_gap - (F64(starts.0) - F64(starts.1) - largest_change)).abs() < 0.0051
}
