import random
import ./model
import ./samples { Pick }

fn bent_names(hot: [Str], cold: [Str]) -> List<Text> {
  plant = samples.with_orders(hot, cold)
  var names = List<Text>()
  for id, is_bent in choose(plant) {
    if is_bent { names.push(plant.exchangers[id].name) }
  }

  names
}

fn fits(plant: Plant, may_bend: [Bool]) -> Bool {
  model.leftmost_columns(plant, may_bend) is not none
}

test "nothing bends if the orders agree" {
  expect bent_names(["A B C"], ["C B A"]).is_empty()
  expect bent_names([""], []).is_empty()
}

test "only the exchanger that's out of place bends" {
  expect bent_names(["A B C D"], ["A D C B"]) == ["A"]
  expect bent_names(["A B C D"], ["C B A D"]) == ["D"]
}

test "a conflict that runs through four streams takes one bend" {
  expect bent_names(["A B", "C D"], ["C B", "A D"]).size == 1
}

test "streams in the same order leave just one link straight" {
  expect bent_names(["A B C D E"], ["A B C D E"]).size == 4
}

test "a small plant gets the fewest bends that there can be" (picks: List<Pick>) {
  plant = samples.generated(picks.first_items(8), each(1, 2, 3))
  chosen = choose(plant)
  expect fits(plant, chosen)
  for subset in 0..1 << chosen.size {
    other = List.filled_by(chosen.size, id => ((subset >> id) & 1) == 1)
    if other.count(is_bent => is_bent) < chosen.count(is_bent => is_bent) {
      expect not fits(plant, other)
    }
  }
}

test "in a large plant, no bent link could be straightened" {
  var rng = random.new(each(1, 2, 3))
  picks = List.filled_by(150, _ => {
    Pick { hot: u8(rng.below(256)), cold: u8(rng.below(256)), place: u8(rng.below(256)) }
  })

  plant = samples.generated(picks, 12)
  chosen = choose(plant)
  expect fits(plant, chosen)
  for id, is_bent in chosen {
    var fewer = copy chosen
    fewer[id] = false
    if is_bent { expect not fits(plant, fewer) }
  }
}
