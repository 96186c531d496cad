import ./model
import ./samples { Pick }

fn packed(plant: Plant, may_bend: [Bool]) -> List<(Int, Int)>? {
  pack(plant, may_bend).map(links => links.map(link => (Int(link.hot), Int(link.cold))))
}

test "a cold stream meets its first exchanger on the right" {
  expect packed(samples.with_orders(["A", "B"], ["A B"]), [false, false]) == [(1, 1), (0, 0)]
}

test "exchangers with no stream in common share a column" {
  plant = samples.with_orders(["A B", "C"], ["A", "B C"])
  expect packed(plant, [false, false, false]) == [(0, 0), (1, 1), (0, 0)]
}

test "orders that conflict need a bent link" {
  plant = samples.with_orders(["A B"], ["A B"])
  expect packed(plant, [false, false]) is none
  expect packed(plant, [true, false]) == [(0, 2), (1, 1)]
}

test "each end is as far left as the model puts it" (drawn: List<(Pick, Bool)>) {
  plant = samples.generated(drawn.map(each => each.0))
  may_bend = drawn.map(each => each.1)
  expect packed(plant, may_bend) == model.leftmost_columns(plant, may_bend)
}

test "every plant can be arranged, and has a bent link just when its orders conflict" (
  picks: List<Pick>,
) {
  plant = samples.generated(picks)
  has_conflict = model.leftmost_columns(plant, picks.map(_ => false)) is none
  expect arrange(plant).any(link => link.is_bent()) == has_conflict
}
