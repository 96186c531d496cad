import ./model
import ./samples
import ./sketch { Description, Huddle, Sketch }
import ./thermal

fn expect_sound_totals(written: Description) {
  plant = plant_file.parse(written.text()).plant
  totals = Totals(plant, written.minimum_gap)
  expect totals.lines(written.units) == model.totals(written)

  spare_heating = Fraction.whole(totals.heating).minus(totals.least.heating)
  spare_cooling = Fraction.whole(totals.cooling).minus(totals.least.cooling)
  expect spare_heating.minus(spare_cooling).top.is_zero()
  if spare_heating.top.negative {
    expect thermal.balance(plant, written.minimum_gap).gaps.any(gap => gap.is_flagged)
  }
}

test "the totals are the model's, and only beat the least by a flag" (sketched: Sketch) {
  expect_sound_totals(sketched.description())
}

test "the same holds where temperatures often tie" (huddle: Huddle) {
  expect_sound_totals(huddle.description())
}

fn with_lower_minimums(huddle: Huddle, allowed: u8) -> Description {
  var written = Description { ..huddle.description(), minimum_gap: 6 }
  for entry in written.listings.flat_map(listing => listing.entries) {
    written.own_minimums[entry.name] = NonNegative(allowed % 3)
  }

  written
}

test "the same holds where every exchanger is allowed less than the plant's minimum" (
  huddle: Huddle,
  allowed: u8,
) {
  expect_sound_totals(with_lower_minimums(huddle, allowed))
}

// What's said of the leasts and the pinch, without what's recovered and bought.
fn said_of_least(written: Description) -> List<Text> {
  lines = Totals(plant_file.parse(written.text()).plant, written.minimum_gap).lines(written.units)
  lines[1..].map(line => "{line.cut_text(", least ").1 else line}")
}

fn with_no_heats(take written: Description) -> Description {
  for edit listing in written.listings {
    for edit entry in listing.entries { entry.heat = 0 }
  }

  written
}

test "if every stream has a target, no heats change what's said of the least" (
  huddle: Huddle,
  allowed: u8,
) {
  var written = with_lower_minimums(huddle, allowed)
  for edit listing in written.listings {
    listing.target = listing.target else if listing.side is :hot { 0 } else { 12 }
  }

  expect said_of_least(with_no_heats(written)) == said_of_least(written)
}

test "a least that other heats would change never goes without its caveat" (huddle: Huddle) {
  said = said_of_least(huddle.description())
  expect said == said_of_least(with_no_heats(huddle.description()))
    or said[said.size - 1].starts_with("the least counts only heat already exchanged")
}

// The pasteurizer, with a second exchanger "Trim" that moves no heat. The regenerator's gap is 5 °C
// for a heat of 1482, and 10 °C for 1387. The trim's is 33 °C.
fn least_lines(heat: NonNegative, gap_lines: Str) -> List<Text> {
  trim = "exchanger Trim 0\n"
  juices = samples.pasteurizer(heat).replace("target 4\n", "target 4\n{trim}")
  file = plant_file.parse("{gap_lines}\n{juices}cold Spare\nstart 62\nper-degree 1\n{trim}")
  copy Totals(file.plant, 10).lines(file.units)[1..]
}

test "the least goes by the lowest minimum, whichever exchanger has it" {
  expect least_lines(1482, "gap-for Regenerator 5\ngap-for Trim 30") == [
    "heating: 95 kW, least 95 kW",
    "cooling: 247 kW, least 247 kW",
    "pinch: hot 95 °C, cold 90 °C",
    "the least assumes a minimum gap of 5 °C everywhere",
    "the least counts only heat already exchanged on 1 stream with no target",
  ]
  expect least_lines(1482, "gap-for Regenerator 5\ngap-for Trim 3")[0]
    == "heating: 95 kW, least 57 kW"
  expect least_lines(1387.000001, "gap-for Regenerator 5")[0] == "heating: 190 kW, least 95 kW"
}

test "a flag doesn't change the gap that the least goes by" {
  flagging = each("gap-for Regenerator 5.000001", "gap-for Regenerator 5\ngap-for Trim 34")
  expect least_lines(1482, flagging)[0] == "heating: 95 kW, least 95 kW"
}

test "the plant's minimum counts, even if every exchanger has a higher one" {
  expect least_lines(1387, "gap-for Regenerator 40\ngap-for Trim 30") == [
    "heating: 190 kW, least 190 kW",
    "cooling: 342 kW, least 342 kW",
    "pinch: hot 95 °C, cold 85 °C",
    "the least assumes a minimum gap of 10 °C everywhere",
    "the least counts only heat already exchanged on 1 stream with no target",
  ]
}
