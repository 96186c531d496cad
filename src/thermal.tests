import ./samples

fn shown(plant: Plant, index: Size) -> List<Text> {
  temperatures(plant, index).map(temperature => temperature.text())
}

test "hot streams cool and cold streams warm, an exchanger at a time" {
  plant = samples.orange_juice()
  expect shown(plant, 0) == ["95", "65", "49", "29", "4"]
  expect shown(plant, 1) == ["78", "61.33", "39.17"]
  expect shown(plant, 3) == ["12", "32", "46", "76"]
  expect shown(plant, 6) == ["-6", "1.92"]
}

test "the largest numbers don't overflow" {
  plant = samples.pair(hot: (0, 0.000001), cold: (9e12, 9e12), heat: 9e12)
  expect shown(plant, 0) == ["0", "-9000000000000000000"]
  expect shown(plant, 1) == ["9000000000000", "9000000000001"]
}
