import ./model
import ./plant { Listing }
import ./plant_file
import ./sketch { Huddle, Sketch }

fn shown(plant: Plant, minimum_gap: NonNegative) -> List<Text> {
  Least { heating, cooling, pinch } = least(plant, minimum_gap)
  heats = [heating, cooling].map(heat => stream_heat.trillionths_text(heat, "kW"))
  [heats[0], heats[1], pinch.map(it => "{it.hot.text()} {it.cold.text()}") else "none"]
}

// Each stream is given as its start, its target and its heat per degree.
fn least_for(streams: [(Int, Int, Int)], minimum_gap: NonNegative = 10) -> List<Text> {
  lines = streams.map(((start, target, per_degree)) => {
    side = if start > target { "hot" } else { "cold" }
    "{side} A\nstart {start}\ntarget {target}\nper-degree {per_degree}\n"
  })

  shown(plant_file.parse(lines.join("")).plant, minimum_gap)
}

test "the least depends on the minimum gap" {
  streams = [(95, 4, 19), (12, 95, 19)]
  expect least_for(streams, 5) == ["95 kW", "247 kW", "95 90"]
  expect least_for(streams, 10) == ["190 kW", "342 kW", "95 85"]
}

test "of two temperatures with the largest shortfall, the higher is the pinch" {
  expect least_for([(80, 90, 1), (70, 60, 1), (40, 50, 1), (30, 20, 1)])
    == ["10 kW", "10 kW", "90 80"]
}

test "there's no pinch if either least is 0" {
  expect least_for([(90, 40, 2), (10, 20, 1)]) == ["0 kW", "90 kW", "none"]
  expect least_for([(90, 80, 1), (10, 60, 2)]) == ["90 kW", "0 kW", "none"]
  expect least_for([(90, 40, 1), (30, 80, 1)]) == ["0 kW", "0 kW", "none"]
  expect least_for([(5, 5, 1)]) == ["0 kW", "0 kW", "none"]
}

test "a least that's a hair above 0 still has a pinch" {
  expect least_for([(90, 40, 1), (30, 80, 1)], 10.000001) == ["0.000001 kW", "0.000001 kW", "90 80"]
}

fn expect_as_modeled(listings: [Listing], minimum_gap: NonNegative) {
  model.Least { heating, cooling, pinch } = model.least(listings, minimum_gap)
  expect shown(Plant.join(listings), minimum_gap) == [
    "{heating.heat_text()} kW",
    "{cooling.heat_text()} kW",
    pinch.map(((hot, cold)) => "{hot.text()} {cold.text()}") else "none",
  ]
}

test "the least is the model's, for numbers of any size" (sketched: Sketch) {
  written = sketched.description()
  expect_as_modeled(written.listings, written.minimum_gap)
}

test "the least is the model's, where temperatures often tie" (huddle: Huddle) {
  written = huddle.description()
  expect_as_modeled(written.listings, written.minimum_gap)
}
