// Which gap the least goes by, and what's said of that gap and of streams with no target. The
// least at a given gap is tested in pinch.tests.
import server/scenarios { run_command }
import ./main { with_tool }
import ./plant { NonNegative, number_text }
import ./plant_file
import ./report { reported }
import ./samples { four_streams, pasteurizer }
import ./sketch { Description, Huddle }
import ./totals { Totals }

// The pasteurizer, with a second exchanger "Trim" that moves no heat. The regenerator's gap is 5 °C
// for a heat of 1482, and 10 °C for 1387. The trim's is 33 °C.
fn least_lines(heat: NonNegative, gap_lines: Str) -> List<Text> {
  trim = "exchanger Trim 0\n"
  juices = pasteurizer(heat).replace("target 4\n", "target 4\n{trim}")
  file = plant_file.parse("{gap_lines}\n{juices}cold Spare\nstart 62\nper-degree 1\n{trim}")
  copy Totals(file.plant, 10).lines(file.units)[1..]
}

// What's said of the leasts and the pinch, without what's recovered and bought.
fn said_of_least(written: Description) -> List<Text> {
  lines = Totals(plant_file.parse(written.text()).plant, written.minimum_gap).lines(written.units)
  lines[1..].map(line => "{line.cut_text(", least ").1 else line}")
}

fn with_no_heats(take written: Description) -> Description {
  for edit listing in written.listings {
    for edit entry in listing.entries { entry.heat = 0 }
  }

  written
}

test "the least goes by the lowest minimum, whichever exchanger has it" {
  expect least_lines(1482, "gap-for Regenerator 5\ngap-for Trim 30") == [
    "heating: 95 kW, least 95 kW",
    "cooling: 247 kW, least 247 kW",
    "pinch: hot 95 °C, cold 90 °C",
    "the least assumes a minimum gap of 5 °C everywhere",
    "the least counts only heat already exchanged on 1 stream with no target",
  ]
  expect least_lines(1482, "gap-for Regenerator 5\ngap-for Trim 3")[0]
    == "heating: 95 kW, least 57 kW"
  expect least_lines(1387.000001, "gap-for Regenerator 5")[0] == "heating: 190 kW, least 95 kW"
}

test "the plant's minimum counts, even if every exchanger has a higher one" {
  expect least_lines(1387, "gap-for Regenerator 40\ngap-for Trim 30") == [
    "heating: 190 kW, least 190 kW",
    "cooling: 342 kW, least 342 kW",
    "pinch: hot 95 °C, cold 85 °C",
    "the least assumes a minimum gap of 10 °C everywhere",
    "the least counts only heat already exchanged on 1 stream with no target",
  ]
}

test "a flag doesn't change the gap that the least goes by" {
  flagging = each("gap-for Regenerator 5.000001", "gap-for Regenerator 5\ngap-for Trim 34")
  expect least_lines(1482, flagging)[0] == "heating: 95 kW, least 95 kW"
}

test "a flagged plant can buy less than the least" {
  expect reported(four_streams, minimum_gap: 20) == """
    hot Dryer exhaust: 170 to 60 °C
    hot Peel oil: 150 to 30 °C, cooler 60 kW
    cold Wash water: 20 to 135 °C, heater 20 kW
    cold Boiler feed: 80 to 140 °C
    exchanger A: 240 kW, hot 170 to 90 °C, cold 80 to 140 °C, gap 10 °C, too low
    exchanger C: 90 kW, hot 90 to 60 °C, cold 35 to 80 °C, gap 10 °C, too low
    exchanger B: 90 kW, hot 150 to 90 °C, cold 80 to 125 °C, gap 10 °C, too low
    exchanger D: 30 kW, hot 90 to 70 °C, cold 20 to 35 °C, gap 50 °C
    recovered: 450 kW
    heating: 20 kW, least 65 kW
    cooling: 60 kW, least 105 kW
    pinch: hot 100 °C, cold 80 °C

    """
}

test "the least goes by the lowest minimum whatever the heat, and says so" with scenarios {
  heat: NonNegative = each(1387, 1388, 1482, 1483)
  plant = "{pasteurizer(heat)}gap-for Regenerator 5\n"
  with_tool(() => {
    expect run_command("- --report", input: plant).stdout.lines()[4..].join("\n") == """
      heating: {number_text(1577 - heat)} kW, least 95 kW
      cooling: {number_text(1729 - heat)} kW, least 247 kW
      pinch: hot 95 °C, cold 90 °C
      the least assumes a minimum gap of 5 °C everywhere
      """
  })
}

test "the least's gap is shown exactly, and is --minimum-gap's if that's lower" with scenarios {
  plant = "{pasteurizer(1483)}gap-for Regenerator 5.125\n"
  with_tool(() => {
    expect run_command("- --report --minimum-gap 8", input: plant).stdout.lines()[4..] == [
      "heating: 94 kW, least 97.38 kW",
      "cooling: 246 kW, least 249.38 kW",
      "pinch: hot 95 °C, cold 89.88 °C",
      "the least assumes a minimum gap of 5.125 °C everywhere",
    ]

    expect run_command("- --report --minimum-gap 3", input: plant).stdout.lines()[4..] == [
      "heating: 94 kW, least 57 kW",
      "cooling: 246 kW, least 209 kW",
      "pinch: hot 95 °C, cold 92 °C",
      "the least assumes a minimum gap of 3 °C everywhere",
    ]
  })
}

test "if every stream has a target, no heats change what's said of the least" (
  huddle: Huddle,
  allowed: u8,
) {
  var written = huddle.with_lower_minimums(allowed)
  for edit listing in written.listings {
    listing.target = listing.target else if listing.side is :hot { 0 } else { 12 }
  }

  expect said_of_least(with_no_heats(written)) == said_of_least(written)
}

test "a least that rests on a stream with no target says so" with scenarios {
  plant = pasteurizer().replace("  target 4\n", "")
  caveat = "the least counts only heat already exchanged on 1 stream with no target"
  with_tool(() => {
    expect run_command("- --report", input: plant).stdout == """
      hot Pasteurized juice: 95 to 45 °C
      cold Fresh juice: 12 to 95 °C, heater 627 kW
      exchanger Regenerator: 950 kW, hot 95 to 45 °C, cold 12 to 62 °C, gap 33 °C
      recovered: 950 kW
      heating: 627 kW, least 627 kW
      cooling: 0 kW, least 0 kW
      pinch: none
      {caveat}

      """
    expect run_command("-", input: plant).stdout.contains(">{caveat}<")
  })
}

test "a least that other heats would change never goes without its caveat" (huddle: Huddle) {
  said = said_of_least(huddle.description())
  expect said == said_of_least(with_no_heats(huddle.description()))
    or said[said.size - 1].starts_with("the least counts only heat already exchanged")
}
