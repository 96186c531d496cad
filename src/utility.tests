import ./model
import ./plant_file
import ./sketch { Sketch }

// The hot stream leaves its exchanger at 90 - 100/3, and the cold one at 45.
fn needs(hot_target: Str, cold_target: Str) -> List<Text> {
  plant = plant_file.parse("""
    hot A
    start 90
    {hot_target}
    per-degree 3
    exchanger E 100
    cold B
    start 20
    {cold_target}
    per-degree 4
    exchanger E 100
    """).plant
  List.filled_by(2, index => {
    needed = needed_by(plant, index) else return "nothing"
    "{needed.kind.name} {needed.duty_text("kW")}{needed.remark()}"
  })
}

test "a stream that's short of its target gets what brings it there" {
  expect needs("target 50", "target 60") == ["cooler 20 kW", "heater 60 kW"]
}

test "a stream that has no target, or is exactly on it, gets neither" {
  expect needs("", "target 45") == ["nothing", "nothing"]
}

test "a stream that's past its target is brought back, however slight that is" {
  expect needs("target 56.666667", "target 44.999999")
    == ["heater 0.000001 kW, past target", "cooler 0.000004 kW, past target"]
  expect needs("target 90", "target 20")
    == ["heater 100 kW, past target", "cooler 100 kW, past target"]
}

test "each duty is the model's" (sketched: Sketch) {
  written = sketched.description()
  plant = plant_file.parse(written.text()).plant
  for index, listing in written.listings {
    expect needed_by(plant, index).map(it => (it.kind.name, it.duty_text("kW") + it.remark()))
      == model.utility(listing, "kW").map(it => (it.kind[..], it.label))
  }
}
