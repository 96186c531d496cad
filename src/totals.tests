import ./model
import ./sketch { Description, Huddle, Sketch }
import ./thermal

fn expect_sound_totals(written: Description) {
  plant = Plant.join(written.listings)
  totals = Totals(plant, written.minimum_gap)
  expect totals.lines(written.units)
    == model.totals(written.listings, written.minimum_gap, written.units)

  spare_heating = Fraction.whole(totals.heating).minus(totals.least.heating)
  spare_cooling = Fraction.whole(totals.cooling).minus(totals.least.cooling)
  expect spare_heating.minus(spare_cooling).top.is_zero()
  if spare_heating.top.negative {
    expect thermal.balance(plant, written.minimum_gap).gaps.any(gap => gap.is_flagged)
  }
}

test "the totals are the model's, and only beat the least by a flag" (sketched: Sketch) {
  expect_sound_totals(sketched.description())
}

test "the same holds where temperatures often tie" (huddle: Huddle) {
  expect_sound_totals(huddle.description())
}
