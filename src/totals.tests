import ./model
import ./sketch { Description, Huddle, Sketch }
import ./thermal

// Sound totals are the model's, have as much heating as cooling to spare, and only beat the least
// if an exchanger is flagged.
fn expect_sound_totals(written: Description) {
  plant = plant_file.parse(written.text()).plant
  totals = Totals(plant, written.minimum_gap)
  expect totals.lines(written.units) == model.totals(written)

  spare_heating = Fraction.whole(totals.heating).minus(totals.least.heating)
  spare_cooling = Fraction.whole(totals.cooling).minus(totals.least.cooling)
  expect spare_heating.minus(spare_cooling).top.is_zero()
  if spare_heating.top.negative {
    expect thermal.balance(plant, written.minimum_gap).gaps.any(gap => gap.is_flagged)
  }
}

test "the totals are the model's, and only beat the least by a flag" (sketched: Sketch) {
  expect_sound_totals(sketched.description())
}

test "the totals are sound where temperatures often tie" (huddle: Huddle) {
  expect_sound_totals(huddle.description())
}

test "the totals are sound where every exchanger is allowed less than the plant's minimum" (
  huddle: Huddle,
  allowed: u8,
) {
  expect_sound_totals(huddle.with_lower_minimums(allowed))
}
