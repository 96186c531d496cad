// The least heating and cooling that any exchangers could leave a plant with. Heat is in
// trillionths.
part pinch_proof

import big { Integer }
import ./fraction { Fraction, units_in_one }
import ./plant { NonNegative, Number, Plant, Stream }
import ./stream_heat { heat_at, heat_at_end, held_at_end, held_at_start }

// Only the heat that a stream holds above this floor counts toward the shortfall at T. The floor is
// what a hot stream would hold at T, or a cold one at T less the minimum gap. Like each heat below
// that depends on T, it's multiplied by T's bottom, to keep it whole.
pub spec fn scaled_floor(stream: Stream, minimum_gap: NonNegative, t: Fraction) -> Int {
  shift = if stream.side is :cold { minimum_gap.units } else { 0 }
  stream.per_degree.units * (t.top.value() * 1_000_000 - shift * t.bottom.value())
}

// What a cold stream takes above T less the minimum gap, or minus what a hot one gives above T.
pub spec fn share(plant: Plant, stream: Stream, minimum_gap: NonNegative, t: Fraction) -> Int {
  start = held_at_start(stream) * t.bottom.value()
  end = held_at_end(plant, stream) * t.bottom.value()
  floor = scaled_floor(stream, minimum_gap, t)
  if stream.side is :cold {
    max(end - max(start, floor), 0)
  } else {
    -max(start - max(end, floor), 0)
  }
}

pub spec fn shortfall_at(plant: Plant, minimum_gap: NonNegative, t: Fraction) -> Int {
  plant.streams.sum(stream => share(plant, stream, minimum_gap, t))
}

// Has the sign of the shortfall at T less `heat`.
pub spec fn excess(plant: Plant, minimum_gap: NonNegative, t: Fraction, heat: Fraction) -> Int {
  shortfall_at(plant, minimum_gap, t) * heat.bottom.value() - heat.top.value() * t.bottom.value()
}

// All that cold streams take, less all that hot ones give.
pub spec fn net_need(plant: Plant) -> Int {
  plant.streams.sum(stream => held_at_end(plant, stream) - held_at_start(stream))
}

spec fn is_above(a: Fraction, b: Fraction) -> Bool {
  a.top.value() * b.bottom.value() > b.top.value() * a.bottom.value()
}

// The shortfall only changes its slope where a stream starts or ends. On either side, a stream's
// share of it is the heat that it holds above T at its end, less the same at its start.
//
// `at` is the T of that start or end, and isn't reduced: its bottom is the stream's heat per
// degree, so the heat that's held above a lower T is at.top - at.bottom * T.
data Kink { at: Fraction, is_end: Bool }

fn Kink.new(stream: Stream, held: Integer, is_end: Bool, minimum_gap: NonNegative) -> Kink {
  claim is_kink(result, stream, held.value(), minimum_gap) and result.is_end == is_end

  shift: Number = if stream.side is :cold { minimum_gap } else { 0 }
  per_degree = Integer.from_int(stream.per_degree.units).mul_int(units_in_one)
  Kink { at: Fraction(held.add(heat_at(stream, shift)), per_degree), is_end }
}

fn kinks_of(plant: Plant, minimum_gap: NonNegative) -> List<Kink> {
  claim are_kinks(result, plant, minimum_gap, plant.streams.size)

  var kinks = List<Kink>()
  for index, stream in plant.streams {
    kinks.push(Kink(stream, heat_at(stream, stream.start), false, minimum_gap))
    kinks.push(Kink(stream, heat_at_end(plant, index), true, minimum_gap))
  }

  kinks
}

fn sort_hottest_first(edit kinks: [Kink]) {
  claim is_permutation(kinks, old kinks) and are_hottest_first(kinks)

  kinks.sort_with((a, b) => b.at.is_below(a.at))

  // A proof only gets a sort's order if no comparison could run out of memory, so it's checked.
  for done in 1..kinks.size {
    invariant are_hottest_first(kinks[..min(done, kinks.size)])

    if kinks[done - 1].at.is_below(kinks[done].at) { panic("the kinks were just sorted") }
  }
}

// The largest shortfall, and if it's above 0, the highest T that has it. `net` is the shortfall
// below every stream, which is all that cold streams take less all that hot ones give.
data Peak { shortfall: Fraction, at: Fraction?, net: Integer }

fn find_peak(kinks: [Kink]) -> Peak {
  proved require are_hottest_first(kinks)
  claim is_peak(kinks, kinks.size, result.shortfall, result.at)
  claim result.net.value() == net_of(kinks)

  var largest = Fraction.whole(Integer.from_int(0)), at: Fraction? = none

  // Down to the next kink, the shortfall is net - slope * T.
  var net = Integer.from_int(0), slope = Integer.from_int(0)
  for done, kink in kinks {
    invariant net.value() == net_of(kinks[..done]) and slope.value() == slope_of(kinks[..done])
    invariant is_peak(kinks, done, largest, at)

    Fraction { top, bottom } = kink.at
    shortfall = Fraction(net.mul(bottom).sub(slope.mul(top)), bottom)
    proof is_straight(kinks, done, kink.at)
    proof next_peak(kinks, done, largest, at, shortfall)
    if largest.is_below(shortfall) {
      largest = shortfall
      at = kink.at
    }

    net = if kink.is_end { net.add(top) } else { net.sub(top) }
    slope = if kink.is_end { slope.add(bottom) } else { slope.sub(bottom) }
  }

  Peak { shortfall: largest, at, net }
}

pub data Pinch { hot: Fraction, cold: Fraction }

pub data Least { heating: Fraction, cooling: Fraction, pinch: Pinch? }

pub fn least(plant: Plant, minimum_gap: NonNegative) -> Least {
  spec heating = result.heating
  claim heating.top.value() >= 0
    and every t: Fraction { excess(plant, minimum_gap, t, heating) <= 0 }
  claim heating.top.value() == 0 or any t: Fraction { excess(plant, minimum_gap, t, heating) == 0 }
  claim result.cooling.bottom.value() == heating.bottom.value()
    and result.cooling.top.value() == heating.top.value() - net_need(plant) * heating.bottom.value()
  claim result.cooling.top.value() >= 0

  claim (result.pinch is none) == (heating.top.value() == 0 or result.cooling.top.value() == 0)
  claim if result.pinch is some(pinch) {
    excess(plant, minimum_gap, pinch.hot, heating) == 0 and every t: Fraction {
      if is_above(t, pinch.hot) { excess(plant, minimum_gap, t, heating) < 0 }
    }
  }

  claim if result.pinch is some(Pinch { hot, cold }) {
    cold.top.value() == hot.top.value() * 1_000_000 - minimum_gap.units * hot.bottom.value()
      and cold.bottom.value() == hot.bottom.value() * 1_000_000
  }

  var kinks = kinks_of(plant, minimum_gap)
  spec unsorted = kinks
  sort_hottest_first(edit kinks)
  peak = find_peak(kinks)
  proof add_up(unsorted, kinks, plant, minimum_gap)
  prove every t: Fraction { is_under_peak(kinks, t, peak.shortfall, peak.at) } by {
    peak_is_at_a_kink(kinks, t, peak.shortfall, peak.at)
  }

  proof peak_covers_net(kinks, peak.shortfall, peak.at)
  prove if peak.at is some(hot) { excess(plant, minimum_gap, hot, peak.shortfall) == 0 }
  cooling = peak.shortfall.minus(Fraction.whole(peak.net))
  pinch: Pinch? = if peak.at is some(hot) and not cooling.top.is_zero() {
    Pinch { hot, cold: hot.minus(Fraction.of(minimum_gap)) }
  } else {
    none
  }

  Least { heating: peak.shortfall, cooling, pinch }
}
