import ./model
import ./plant { NonNegative }
import ./samples
import ./sketch { Description, Huddle, Sketch }

pub fn reported(text: Str, minimum_gap: NonNegative? = none) -> Text {
  file = plant_file.parse(text)
  write(file, thermal.balance(file.plant, minimum_gap else file.minimum_gap else 10))
}

test "a report has the streams, the exchangers and the totals" {
  expect reported(each(samples.pasteurizer(), samples.pasteurizer_text)) == """
    hot Pasteurized juice: 95 to 4 °C, cooler 779 kW
    cold Fresh juice: 12 to 95 °C, heater 627 kW
    exchanger Regenerator: 950 kW, hot 95 to 45 °C, cold 12 to 62 °C, gap 33 °C
    recovered: 950 kW
    heating: 627 kW, least 190 kW
    cooling: 779 kW, least 342 kW
    pinch: hot 95 °C, cold 85 °C

    """
}

test "a plant can buy just the least" {
  expect reported(samples.four_streams) == """
    hot Dryer exhaust: 170 to 60 °C
    hot Peel oil: 150 to 30 °C, cooler 60 kW
    cold Wash water: 20 to 135 °C, heater 20 kW
    cold Boiler feed: 80 to 140 °C
    exchanger A: 240 kW, hot 170 to 90 °C, cold 80 to 140 °C, gap 10 °C
    exchanger C: 90 kW, hot 90 to 60 °C, cold 35 to 80 °C, gap 10 °C
    exchanger B: 90 kW, hot 150 to 90 °C, cold 80 to 125 °C, gap 10 °C
    exchanger D: 30 kW, hot 90 to 70 °C, cold 20 to 35 °C, gap 50 °C
    recovered: 450 kW
    heating: 20 kW, least 20 kW
    cooling: 60 kW, least 60 kW
    pinch: hot 90 °C, cold 80 °C

    """
}

test "a stream that's slightly past its target shows a duty that isn't 0" {
  plant = """
    minimum-gap 5
    hot Condensate
      start 90
      target 60
      per-degree 20
      exchanger Preheater 600.004
    cold CIP water
      start 20
      target 60
      per-degree 12
      exchanger Preheater 600.004
    """
  expect reported(plant) == """
    hot Condensate: 90 to 60 °C, heater 0.004 kW, past target
    cold CIP water: 20 to 60 °C, cooler 120 kW, past target
    exchanger Preheater: 600.004 kW, hot 90 to 60 °C, cold 20 to 70 °C, gap 20 °C
    recovered: 600 kW
    heating: 0.004 kW, least 0 kW
    cooling: 120 kW, least 120 kW
    pinch: none

    """
}

test "a stream without a target ends where its exchangers leave it" {
  plant = """
    units °F MBH
    minimum-gap 10
    hot Condensate
      start 100
      per-degree 7
      exchanger Regenerator 500
    cold Juice
      start 25
      target 95
      per-degree 9
      exchanger Regenerator 500
    hot Concentrate
      start 30
      target 10
      per-degree 2.5
    cold Spare
      start 50
      target 50
      per-degree 1
    """
  expect reported(plant) == """
    hot Condensate: 100 to 28.57 °F
    hot Concentrate: 30 to 10 °F, cooler 50 MBH
    cold Juice: 25 to 95 °F, heater 130 MBH
    cold Spare: 50 to 50 °F
    exchanger Regenerator: 500 MBH, hot 100 to 28.57 °F, cold 25 to 80.56 °F, gap 3.57 °F, too low
    recovered: 500 MBH
    heating: 130 MBH, least 175 MBH
    cooling: 50 MBH, least 95 MBH
    pinch: hot 35 °F, cold 25 °F
    the least counts only heat already exchanged on 1 stream with no target

    """
}

test "a plant without targets has a report too" {
  plant = """
    minimum-gap 5
    hot Juice
      start 80
      per-degree 3
      exchanger E1 150.125
    cold Water
      start 20
      per-degree 2
      exchanger E1 150.125
    """
  expect reported(plant) == """
    hot Juice: 80 to 29.96 °C
    cold Water: 20 to 95.06 °C
    exchanger E1: 150.125 kW, hot 80 to 29.96 °C, cold 20 to 95.06 °C, gap -15.06 °C, crossed
    recovered: 150.13 kW
    heating: 0 kW, least 40.13 kW
    cooling: 0 kW, least 40.13 kW
    pinch: hot 80 °C, cold 75 °C
    the least counts only heat already exchanged on 2 streams with no target

    """
}

test "a name can't send a command to the terminal" {
  expect reported("hot A\u{1b}[2J\nstart 1\nper-degree 1")
    .starts_with("hot A\u{fffd}[2J: 1 to 1 °C\n")
}

fn expect_as_modeled(written: Description) {
  expect reported(written.text()).lines().join("\n") == model.report(written.as_shown()).join("\n")
}

test "the report is the model's, for any names and numbers" (sketched: Sketch) {
  expect_as_modeled(sketched.description())
}

test "the report is the model's, where temperatures often tie" (huddle: Huddle) {
  expect_as_modeled(huddle.description())
}

test "a crossed exchanger shows its own minimum too" {
  plant = """
    minimum-gap 5
    gap-for E 2 12
    hot A
      start 80
      per-degree 2
      exchanger E 1 20
      exchanger E 2 100
    cold B
      start 10
      per-degree 4
      exchanger E 1 20
    cold C
      start 25
      per-degree 10
      exchanger E 2 100
    """
  expect reported(plant) == """
    hot A: 80 to 20 °C
    cold B: 10 to 15 °C
    cold C: 25 to 35 °C
    exchanger E 1: 20 kW, hot 80 to 70 °C, cold 10 to 15 °C, gap 60 °C
    exchanger E 2: 100 kW, hot 70 to 20 °C, cold 25 to 35 °C, gap -5 °C, minimum 12 °C, crossed
    recovered: 120 kW
    heating: 0 kW, least 0 kW
    cooling: 0 kW, least 0 kW
    pinch: none
    the least assumes a minimum gap of 5 °C everywhere
    the least counts only heat already exchanged on 3 streams with no target

    """
}
