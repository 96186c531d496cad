// Why the least doesn't depend on exchangers' heats, why what's bought balances, and why exchangers
// that keep the minimum gap can't beat the least.
part of totals

// If every stream has a target, changing exchangers' heats never changes either least or the pinch.
pub proof fn least_ignores_heats(a: Plant, b: Plant, minimum_gap: NonNegative) {
  require identical(a.streams, b.streams), every stream in a.streams { stream.target is not none }
  require a.exchangers.size == b.exchangers.size
  require every id, exchanger in a.exchangers {
    exchanger.own_minimum == b.exchangers[id].own_minimum
  }

  claim if Totals(a, minimum_gap) returns first and Totals(b, minimum_gap) returns second {
    pinch.agree(first.least, second.least)
  }

  prove lowest_minimum(a, minimum_gap) == lowest_minimum(b, minimum_gap)

  pinch.targets_settle_the_least(a, b, lowest_minimum(a, minimum_gap))
}

// Adds up a value for each of the first `count` exchangers, where it's met along one stream.
spec fn along(stream: Stream, values: [Int], count: Int) -> Int {
  range_list(0, stream.exchangers.size).sum(position => met_at(stream, position, values, count))
}

spec fn met_at(stream: Stream, position: Int, values: [Int], count: Int) -> Int {
  id = stream.exchangers.get(position) else return 0
  if id < count { values.get(id) else 0 } else { 0 }
}

spec fn on_side(stream: Stream, side: Side, values: [Int], count: Int) -> Int {
  if stream.side == side { along(stream, values, count) } else { 0 }
}

// Going along all the streams of one side meets each exchanger once.
proof fn meets_each_once(plant: Plant, side: Side, values: [Int], count: Int) {
  require values.size == plant.exchangers.size, 0 <= count <= values.size
  decreases count
  claim plant.streams.sum(stream => on_side(stream, side, values, count)) == values[..count].sum()

  if count > 0 {
    id = count - 1
    meets_each_once(plant, side, values, id)
    stop = plant.exchangers[id].stop(side)
    prove every index, stream in plant.streams {
      on_side(stream, side, values, count)
        == on_side(stream, side, values, id) + if index == stop.stream { values[id] } else { 0 }
    } by {
      if stream.side == side { meets_one_more(plant, index, values, id) }
    }
  }
}

proof fn meets_one_more(plant: Plant, index: Int, values: [Int], id: Int) {
  require values.size == plant.exchangers.size,
    0 <= id < values.size,
    0 <= index < plant.streams.size

  spec stream = plant.streams[index]
  spec stop = plant.exchangers[id].stop(stream.side)
  claim along(stream, values, id + 1)
    == along(stream, values, id) + if index == stop.stream { values[id] } else { 0 }

  positions = range_list(0, stream.exchangers.size)
  if index == stop.stream {
    sum_differs_at(
      positions,
      stop.position,
      position => met_at(stream, position, values, id + 1),
      position => met_at(stream, position, values, id),
    )
  }
}

spec fn heats(plant: Plant) -> [Int] { plant.exchangers.map(each => each.heat.units * 1_000_000) }

// A stream's first `count` exchangers.
spec fn so_far(stream: Stream, values: [Int], count: Int) -> Int {
  range_list(0, count).sum(position => met_at(stream, position, values, values.size))
}

proof fn one_step(plant: Plant, index: Int, position: Int) {
  require 0 <= index < plant.streams.size, 0 <= position < plant.streams[index].exchangers.size

  spec stream = plant.streams[index]
  spec heat = plant.exchangers[stream.exchangers[position]].heat.units * 1_000_000
  claim held_after(plant, stream, position + 1)
    == held_after(plant, stream, position) + if stream.side is :hot { -heat } else { heat }
}

proof fn moves_its_heats(plant: Plant, index: Int, count: Int) {
  require 0 <= index < plant.streams.size, 0 <= count <= plant.streams[index].exchangers.size
  decreases count

  spec stream = plant.streams[index]
  spec moved = so_far(stream, heats(plant), count)
  claim held_after(plant, stream, count)
    == held_at_start(stream) + if stream.side is :hot { -moved } else { moved }

  if count > 0 { moves_its_heats(plant, index, count - 1) }
}

// Exchangers give the cold streams just what they take from the hot ones.
proof fn heat_is_conserved(plant: Plant) {
  claim bought(plant, plant.streams, :heater) - bought(plant, plant.streams, :cooler)
    == net_need(plant)

  values = heats(plant)
  meets_each_once(plant, :hot, values, values.size)
  meets_each_once(plant, :cold, values, values.size)
  balances_up_to(plant, plant.streams.size)
}

proof fn balances_up_to(plant: Plant, count: Int) {
  require 0 <= count <= plant.streams.size
  decreases count

  spec streams = plant.streams[..count]
  spec values = heats(plant)
  claim streams.sum(stream => held_at_end(plant, stream) - held_at_start(stream))
    == bought(plant, streams, :heater)
      - bought(plant, streams, :cooler)
      + streams.sum(stream => on_side(stream, :cold, values, values.size))
      - streams.sum(stream => on_side(stream, :hot, values, values.size))

  if count > 0 {
    balances_up_to(plant, count - 1)
    moves_its_heats(plant, count - 1, plant.streams[count - 1].exchangers.size)
  }
}

// Says that a hot stream that holds `hot_held` is at least the minimum gap above a cold one.
spec fn is_apart(
  hot: Stream,
  hot_held: Int,
  cold: Stream,
  cold_held: Int,
  minimum_gap: NonNegative,
) -> Bool {
  hot_held * cold.per_degree.units
    >= (cold_held + minimum_gap.units * cold.per_degree.units) * hot.per_degree.units
}

spec fn keeps_gap(plant: Plant, exchanger: Exchanger, minimum_gap: NonNegative) -> Bool {
  (hot, cold) = (plant.streams[exchanger.hot.stream], plant.streams[exchanger.cold.stream])
  (hot_at, cold_at) = (exchanger.hot.position, exchanger.cold.position)
  is_apart(
    hot,
    held_after(plant, hot, hot_at),
    cold,
    held_after(plant, cold, cold_at + 1),
    minimum_gap,
  )
    and is_apart(
      hot,
      held_after(plant, hot, hot_at + 1),
      cold,
      held_after(plant, cold, cold_at),
      minimum_gap,
    )
}

// Exchangers that each keep the minimum that applies to them all keep the lowest of those.
proof fn all_keep_the_lowest(plant: Plant, minimum_gap: NonNegative, lowest: NonNegative) {
  require every exchanger in plant.exchangers { lowest <= minimum_for(exchanger, minimum_gap) }
  claim every exchanger in plant.exchangers {
    if keeps_gap(plant, exchanger, minimum_for(exchanger, minimum_gap)) {
      keeps_gap(plant, exchanger, lowest)
    }
  }
}

// What a stream holds above T, or above T less the minimum gap, after `count` exchangers.
spec fn above(
  plant: Plant,
  stream: Stream,
  count: Int,
  minimum_gap: NonNegative,
  t: Fraction,
) -> Int {
  max(held_after(plant, stream, count) * t.bottom.value() - scaled_floor(stream, minimum_gap, t), 0)
}

// How much each exchanger changes that, on one side.
spec fn changes(plant: Plant, side: Side, minimum_gap: NonNegative, t: Fraction) -> [Int] {
  plant.exchangers.map(exchanger => change_at(plant, exchanger.stop(side), minimum_gap, t))
}

spec fn change_at(plant: Plant, stop: Stop, minimum_gap: NonNegative, t: Fraction) -> Int {
  stream = plant.streams[stop.stream]
  above(plant, stream, stop.position + 1, minimum_gap, t)
    - above(plant, stream, stop.position, minimum_gap, t)
}

proof fn changes_add_up(
  plant: Plant,
  index: Int,
  count: Int,
  minimum_gap: NonNegative,
  t: Fraction,
) {
  require 0 <= index < plant.streams.size, 0 <= count <= plant.streams[index].exchangers.size
  decreases count

  spec stream = plant.streams[index]
  claim above(plant, stream, count, minimum_gap, t) - above(plant, stream, 0, minimum_gap, t)
    == so_far(stream, changes(plant, stream.side, minimum_gap, t), count)

  if count > 0 { changes_add_up(plant, index, count - 1, minimum_gap, t) }
}

proof fn is_higher(
  hot: Stream,
  hot_held: Int,
  cold: Stream,
  cold_held: Int,
  minimum_gap: NonNegative,
  t: Fraction,
) {
  require hot.side is :hot,
    cold.side is :cold,
    is_apart(hot, hot_held, cold, cold_held, minimum_gap)
  claim (hot_held * t.bottom.value() - scaled_floor(hot, minimum_gap, t)) * cold.per_degree.units
    >= (cold_held * t.bottom.value() - scaled_floor(cold, minimum_gap, t)) * hot.per_degree.units
}

// If the hot side is as high as the cold side at both ends, it's so all the way along.
proof fn gives_no_less(hot: Int, cold: Int, heat: Int, hot_rate: Int, cold_rate: Int) {
  require heat >= 0, hot_rate > 0, cold_rate > 0
  require hot * cold_rate >= cold * hot_rate, (hot - heat) * cold_rate >= (cold - heat) * hot_rate
  claim max(cold, 0) - max(cold - heat, 0) <= max(hot, 0) - max(hot - heat, 0)
}

// What an exchanger adds above T less the minimum gap, it takes from above T.
proof fn never_lifts_heat(plant: Plant, id: Int, minimum_gap: NonNegative, t: Fraction) {
  require 0 <= id < plant.exchangers.size, keeps_gap(plant, plant.exchangers[id], minimum_gap)

  spec exchanger = plant.exchangers[id]
  claim change_at(plant, exchanger.hot, minimum_gap, t)
      + change_at(plant, exchanger.cold, minimum_gap, t)
    <= 0

  (hot, cold) = (plant.streams[exchanger.hot.stream], plant.streams[exchanger.cold.stream])
  one_step(plant, exchanger.hot.stream, exchanger.hot.position)
  one_step(plant, exchanger.cold.stream, exchanger.cold.position)
  heat = exchanger.heat.units * 1_000_000
  hot_in = held_after(plant, hot, exchanger.hot.position)
  cold_out = held_after(plant, cold, exchanger.cold.position + 1)
  is_higher(hot, hot_in, cold, cold_out, minimum_gap, t)
  is_higher(hot, hot_in - heat, cold, cold_out - heat, minimum_gap, t)
  gives_no_less(
    hot_in * t.bottom.value() - scaled_floor(hot, minimum_gap, t),
    cold_out * t.bottom.value() - scaled_floor(cold, minimum_gap, t),
    heat * t.bottom.value(),
    hot.per_degree.units,
    cold.per_degree.units,
  )
}

// A stream's share of the shortfall comes from its exchangers and its heater.
proof fn share_is_covered(plant: Plant, index: Int, minimum_gap: NonNegative, t: Fraction) {
  require 0 <= index < plant.streams.size

  spec stream = plant.streams[index]
  claim share(plant, stream, minimum_gap, t)
    <= t.bottom.value() * max(lacking(plant, stream), 0)
      + above(plant, stream, stream.exchangers.size, minimum_gap, t)
      - above(plant, stream, 0, minimum_gap, t)
}

proof fn heaters_cover(plant: Plant, minimum_gap: NonNegative, t: Fraction) {
  require every exchanger in plant.exchangers { keeps_gap(plant, exchanger, minimum_gap) }
  claim shortfall_at(plant, minimum_gap, t)
    <= t.bottom.value() * bought(plant, plant.streams, :heater)

  (hot, cold) = (changes(plant, :hot, minimum_gap, t), changes(plant, :cold, minimum_gap, t))
  count = plant.exchangers.size
  meets_each_once(plant, :hot, hot, count)
  meets_each_once(plant, :cold, cold, count)
  prove every id in 0..count { hot[id] + cold[id] <= 0 } by {
    never_lifts_heat(plant, id, minimum_gap, t)
  }

  prove hot.sum() + cold.sum() <= 0
  is_covered_up_to(plant, plant.streams.size, minimum_gap, t)
}

proof fn is_covered_up_to(plant: Plant, count: Int, minimum_gap: NonNegative, t: Fraction) {
  require 0 <= count <= plant.streams.size
  decreases count

  spec streams = plant.streams[..count]
  spec hot = changes(plant, :hot, minimum_gap, t)
  spec cold = changes(plant, :cold, minimum_gap, t)
  claim streams.sum(stream => share(plant, stream, minimum_gap, t))
    <= t.bottom.value() * bought(plant, streams, :heater)
      + streams.sum(stream => on_side(stream, :hot, hot, hot.size))
      + streams.sum(stream => on_side(stream, :cold, cold, cold.size))

  if count > 0 {
    is_covered_up_to(plant, count - 1, minimum_gap, t)
    share_is_covered(plant, count - 1, minimum_gap, t)
    changes_add_up(plant, count - 1, plant.streams[count - 1].exchangers.size, minimum_gap, t)
    prove bought(plant, streams, :heater)
      == bought(plant, plant.streams[..count - 1], :heater)
        + max(lacking(plant, plant.streams[count - 1]), 0)
  }
}

proof fn heaters_cover_the_least(plant: Plant, minimum_gap: NonNegative, least: Fraction) {
  require least.top.value() == 0 or any t: Fraction { excess(plant, minimum_gap, t, least) == 0 }
  claim if every exchanger in plant.exchangers { keeps_gap(plant, exchanger, minimum_gap) } {
    least.top.value() <= bought(plant, plant.streams, :heater) * least.bottom.value()
  }

  if every exchanger in plant.exchangers { keeps_gap(plant, exchanger, minimum_gap) } {
    prove every t: Fraction {
      if excess(plant, minimum_gap, t, least) == 0 {
        least.top.value() <= bought(plant, plant.streams, :heater) * least.bottom.value()
      }
    } by {
      heaters_cover(plant, minimum_gap, t)
    }
  }
}

// If no exchanger is flagged, the heaters add up to no less than the least at the lowest minimum.
proof fn only_a_flag_beats_the_least(
  plant: Plant,
  minimum_gap: NonNegative,
  lowest: NonNegative,
  least: Fraction,
) {
  require every exchanger in plant.exchangers { lowest <= minimum_for(exchanger, minimum_gap) }
  require least.top.value() == 0 or any t: Fraction { excess(plant, lowest, t, least) == 0 }
  claim if thermal.balance(plant, minimum_gap) returns balance {
    if every gap in balance.gaps { not gap.is_flagged } {
      least.top.value() <= bought(plant, plant.streams, :heater) * least.bottom.value()
    }
  }

  prove if thermal.balance(plant, minimum_gap) returns balance {
    if every gap in balance.gaps { not gap.is_flagged } {
      every exchanger in plant.exchangers {
        keeps_gap(plant, exchanger, minimum_for(exchanger, minimum_gap))
      }
    }
  }

  all_keep_the_lowest(plant, minimum_gap, lowest)
  heaters_cover_the_least(plant, lowest, least)
}
