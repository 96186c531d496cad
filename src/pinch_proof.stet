// Why the largest shortfall at the kinks is the largest at any temperature.
part of pinch

spec fn signed(kink: Kink, amount: Int) -> Int {
  if kink.is_end { amount } else { -amount }
}

// The heat that's held above T at this start or end.
spec fn hinge(kink: Kink, t: Fraction) -> Int {
  signed(
    kink,
    max(kink.at.top.value() * t.bottom.value() - t.top.value() * kink.at.bottom.value(), 0),
  )
}

spec fn height(kinks: [Kink], t: Fraction) -> Int { kinks.sum(kink => hinge(kink, t)) }

spec fn net_of(kinks: [Kink]) -> Int { kinks.sum(kink => signed(kink, kink.at.top.value())) }

spec fn slope_of(kinks: [Kink]) -> Int { kinks.sum(kink => signed(kink, kink.at.bottom.value())) }

spec fn is_kink(kink: Kink, stream: Stream, held: Int, minimum_gap: NonNegative) -> Bool {
  shift = if stream.side is :cold { minimum_gap.units } else { 0 }
  kink.at.top.value() == held + shift * stream.per_degree.units
    and kink.at.bottom.value() == stream.per_degree.units * 1_000_000
}

// There's a start and then an end for each of the first `count` streams.
spec fn are_kinks(kinks: [Kink], plant: Plant, minimum_gap: NonNegative, count: Int) -> Bool {
  count <= plant.streams.size and kinks.size == 2 * count and every index in 0..count {
    (stream, start, end) = (plant.streams[index], kinks[2 * index], kinks[2 * index + 1])
    is_kink(start, stream, held_at_start(stream), minimum_gap)
      and is_kink(end, stream, held_at_end(plant, stream), minimum_gap)
      and end.is_end
      and not start.is_end
  }
}

// A hot stream ends no hotter than it starts, and a cold one no colder.
proof fn runs_one_way(plant: Plant, index: Int) {
  require 0 <= index < plant.streams.size

  spec stream = plant.streams[index]
  spec gained = held_at_end(plant, stream) - held_at_start(stream)
  claim if stream.side is :hot { gained <= 0 } else { gained >= 0 }
}

proof fn two_hinges(
  plant: Plant,
  index: Int,
  minimum_gap: NonNegative,
  start: Kink,
  end: Kink,
  t: Fraction,
) {
  require 0 <= index < plant.streams.size, end.is_end, not start.is_end

  spec stream = plant.streams[index]

  require is_kink(start, stream, held_at_start(stream), minimum_gap)
  require is_kink(end, stream, held_at_end(plant, stream), minimum_gap)

  claim hinge(start, t) + hinge(end, t) == share(plant, stream, minimum_gap, t)

  runs_one_way(plant, index)
}

proof fn add_up_in_pairs(
  kinks: [Kink],
  plant: Plant,
  minimum_gap: NonNegative,
  count: Int,
  t: Fraction,
) {
  require 0 <= count, are_kinks(kinks, plant, minimum_gap, count)
  decreases count
  claim height(kinks, t)
    == plant.streams[..count].sum(stream => share(plant, stream, minimum_gap, t))
  claim slope_of(kinks) == 0
  claim net_of(kinks)
    == plant.streams[..count].sum(stream => held_at_end(plant, stream) - held_at_start(stream))

  if count > 0 {
    (earlier, start, end) = (kinks[..2 * count - 2], kinks[2 * count - 2], kinks[2 * count - 1])
    add_up_in_pairs(earlier, plant, minimum_gap, count - 1, t)
    two_hinges(plant, count - 1, minimum_gap, start, end, t)
    prove identical(kinks, earlier + [start] + [end])
  }
}

// In any order, the kinks add up to the shortfall.
proof fn add_up(unsorted: [Kink], kinks: [Kink], plant: Plant, minimum_gap: NonNegative) {
  require are_kinks(unsorted, plant, minimum_gap, plant.streams.size),
    is_permutation(kinks, unsorted)
  claim every t: Fraction { height(kinks, t) == shortfall_at(plant, minimum_gap, t) } by {
    add_up_in_pairs(unsorted, plant, minimum_gap, plant.streams.size, t)
  }

  claim slope_of(kinks) == 0 and net_of(kinks) == net_need(plant)

  if kinks.size > 0 {
    add_up_in_pairs(unsorted, plant, minimum_gap, plant.streams.size, kinks[0].at)
  }
}

spec fn are_hottest_first(kinks: [Kink]) -> Bool {
  every i in 0..kinks.size {
    every j in 0..i { not is_above(kinks[i].at, kinks[j].at) }
  }
}

// If a is above c, then b can't be both as high as a and as low as c.
proof fn is_transitive(a: Fraction, b: Fraction, c: Fraction) {
  claim if is_above(a, c) { is_above(a, b) or is_above(b, c) }
}

// If just the first `count` kinks are above T, the shortfall there is on their straight line.
proof fn is_straight(kinks: [Kink], count: Int, t: Fraction) {
  require 0 <= count <= kinks.size
  require every j in 0..count { not is_above(t, kinks[j].at) }
  require every j in count..kinks.size { not is_above(kinks[j].at, t) }
  decreases kinks.size
  claim height(kinks, t)
    == net_of(kinks[..count]) * t.bottom.value() - slope_of(kinks[..count]) * t.top.value()

  if kinks.size > 0 {
    last = kinks.size - 1
    is_straight(kinks[..last], min(count, last), t)
    prove identical(kinks, kinks[..last] + [kinks[last]])
  }
}

// Has the sign of the height at T less `largest`.
spec fn over(kinks: [Kink], t: Fraction, largest: Fraction) -> Int {
  height(kinks, t) * largest.bottom.value() - largest.top.value() * t.bottom.value()
}

spec fn is_under_peak(kinks: [Kink], t: Fraction, largest: Fraction, at: Fraction?) -> Bool {
  over(kinks, t, largest) <= 0
    and if at is some(hot) and is_above(t, hot) { over(kinks, t, largest) < 0 }
}

// This is the peak of the first `count` kinks.
spec fn is_peak(kinks: [Kink], count: Int, largest: Fraction, at: Fraction?) -> Bool {
  count <= kinks.size
    and (every j in 0..count { is_under_peak(kinks, kinks[j].at, largest, at) })
    and match at {
      some(hot) => largest.top.value() > 0
        and over(kinks, hot, largest) == 0
        and any j in 0..count { identical(kinks[j].at, hot) }
      none => largest.top.value() == 0
    }
}

proof fn next_peak(kinks: [Kink], done: Int, largest: Fraction, at: Fraction?, next: Fraction) {
  require 0 <= done < kinks.size, are_hottest_first(kinks), is_peak(kinks, done, largest, at)
  require next.top.value() == height(kinks, kinks[done].at)
  require next.bottom.value() == kinks[done].at.bottom.value()
  claim if is_above(next, largest) {
    is_peak(kinks, done + 1, next, kinks[done].at)
  } else {
    is_peak(kinks, done + 1, largest, at)
  }

  if is_above(next, largest) {
    prove every j in 0..done { over(kinks, kinks[j].at, next) < 0 } by {
      stays_under(height(kinks, kinks[j].at), kinks[j].at.bottom.value(), largest, next)
    }
  }
}

proof fn stays_under(heat: Int, bottom: Int, low: Fraction, high: Fraction) {
  require bottom > 0, heat * low.bottom.value() <= low.top.value() * bottom, is_above(high, low)
  claim heat * high.bottom.value() < high.top.value() * bottom
}

// If the line net - slope * T doesn't rise from `end` to T, then T is under what `end` is under.
proof fn along_a_line(net: Int, slope: Int, t: Fraction, end: Fraction, largest: Fraction) {
  spec drop = slope * (t.top.value() * end.bottom.value() - end.top.value() * t.bottom.value())
  spec at_end = (net * end.bottom.value() - slope * end.top.value()) * largest.bottom.value()
    - largest.top.value() * end.bottom.value()
  spec at_t = (net * t.bottom.value() - slope * t.top.value()) * largest.bottom.value()
    - largest.top.value() * t.bottom.value()

  require drop >= 0, at_end <= 0

  claim at_t <= 0 and if drop > 0 or at_end < 0 { at_t < 0 }

  has_sign_of_sum(at_t, end.bottom.value(), at_end, t.bottom.value(), drop, largest.bottom.value())
}

proof fn has_sign_of_sum(x: Int, a: Int, y: Int, b: Int, z: Int, c: Int) {
  require a > 0, b > 0, c > 0, y <= 0, z >= 0, x * a == y * b - z * c
  claim x <= 0 and if z > 0 or y < 0 { x < 0 }
}

// The shortfall is a straight line between two kinks, and is level above and below them all.
proof fn peak_is_at_a_kink(kinks: [Kink], t: Fraction, largest: Fraction, at: Fraction?) {
  require are_hottest_first(kinks), slope_of(kinks) == 0, is_peak(kinks, kinks.size, largest, at)
  claim is_under_peak(kinks, t, largest, at)

  count = kinks.find_where(kink => is_above(t, kink.at)) else kinks.size
  is_straight(kinks, count, t)
  (net, slope) = (net_of(kinks[..count]), slope_of(kinks[..count]))
  if count == 0 {
    prove height(kinks, t) == 0
  } else if slope > 0 {
    // The shortfall is still growing, so it's larger at the next kink down.
    prove count < kinks.size
    is_straight(kinks, count, kinks[count].at)
    along_a_line(net, slope, t, kinks[count].at, largest)
  } else {
    above = kinks[count - 1].at
    is_straight(kinks, count, above)
    along_a_line(net, slope, t, above, largest)
    if at is some(hot) { is_transitive(t, above, hot) }
  }
}

// The lowest kink's shortfall is the net need, so the least cooling is never negative.
proof fn peak_covers_net(kinks: [Kink], largest: Fraction, at: Fraction?) {
  require are_hottest_first(kinks), slope_of(kinks) == 0, is_peak(kinks, kinks.size, largest, at)
  claim net_of(kinks) * largest.bottom.value() <= largest.top.value()

  if kinks.size > 0 { is_straight(kinks, kinks.size, kinks[kinks.size - 1].at) }
}

spec fn is_level(a: Fraction, b: Fraction) -> Bool { not is_above(a, b) and not is_above(b, a) }

pub spec fn agree(a: Least, b: Least) -> Bool {
  is_level(a.heating, b.heating)
    and is_level(a.cooling, b.cooling)
    and (a.pinch is none) == (b.pinch is none)
    and if a.pinch is some(first) and b.pinch is some(second) {
      is_level(first.hot, second.hot) and is_level(first.cold, second.cold)
    }
}

// Where the shortfall is `reached`, it compares with any other heat as that does.
proof fn compares_alike(
  plant: Plant,
  minimum_gap: NonNegative,
  reached: Fraction,
  other: Fraction,
) {
  claim every t: Fraction {
    if excess(plant, minimum_gap, t, reached) == 0 {
      (excess(plant, minimum_gap, t, other) > 0) == is_above(reached, other)
        and (excess(plant, minimum_gap, t, other) < 0) == is_above(other, reached)
    }
  } by {
    has_same_order(shortfall_at(plant, minimum_gap, t), t.bottom.value(), reached, other)
  }
}

proof fn has_same_order(heat: Int, bottom: Int, same: Fraction, other: Fraction) {
  require bottom > 0

  spec difference = heat * other.bottom.value() - other.top.value() * bottom
  claim if heat * same.bottom.value() == same.top.value() * bottom {
    (difference > 0) == is_above(same, other) and (difference < 0) == is_above(other, same)
  }
}

// Streams that all have targets have the same shortfalls, whatever their exchangers do.
pub proof fn targets_settle_the_least(a: Plant, b: Plant, minimum_gap: NonNegative) {
  require identical(a.streams, b.streams), every stream in a.streams { stream.target is not none }
  claim if least(a, minimum_gap) returns first and least(b, minimum_gap) returns second {
    agree(first, second)
  }

  prove net_need(a) == net_need(b)
  prove every t: Fraction {
    shortfall_at(a, minimum_gap, t) == shortfall_at(b, minimum_gap, t)
  }

  if least(a, minimum_gap) returns first and least(b, minimum_gap) returns second {
    compares_alike(a, minimum_gap, first.heating, second.heating)
    compares_alike(b, minimum_gap, second.heating, first.heating)
    prove is_level(first.heating, second.heating)
    prove is_level(first.cooling, second.cooling)
    prove (first.pinch is none) == (second.pinch is none)
    prove if first.pinch is some(one) and second.pinch is some(other) {
      is_level(one.hot, other.hot)
    }
  }
}
