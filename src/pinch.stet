// The least heating and cooling that any exchangers could leave a plant with. Heat is in
// trillionths.
import big { Integer }
import ./fraction { Fraction, units_in_one }
import ./plant { NonNegative, Number, Plant, Stream }
import ./thermal
import ./utility

// The shortfall only changes its slope where a stream starts or ends. On either side, a stream's
// share of it is the heat that it holds above T at its end, less the same at its start.
//
// `at` is the T of that start or end, and isn't reduced: its bottom is the stream's heat per
// degree, so the heat that's held above a lower T is at.top - at.bottom * T.
data Kink { at: Fraction, is_end: Bool }

fn Kink.new(stream: Stream, held: Integer, is_end: Bool, minimum_gap: NonNegative) -> Kink {
  shift: Number = if stream.side is :cold { minimum_gap } else { 0 }
  per_degree = Integer.from_int(stream.per_degree.units).mul_int(units_in_one)
  Kink { at: Fraction(held.add(utility.heat_at(stream, shift)), per_degree), is_end }
}

fn heat_at_end(plant: Plant, index: Size) -> Integer {
  require index < plant.streams.size

  stream = plant.streams[index]
  target = stream.target else return thermal.heat_after_exchangers(plant, index)
  utility.heat_at(stream, target)
}

fn kinks_of(plant: Plant, minimum_gap: NonNegative) -> List<Kink> {
  var kinks = List<Kink>()
  for index, stream in plant.streams {
    kinks.push(Kink(stream, utility.heat_at(stream, stream.start), false, minimum_gap))
    kinks.push(Kink(stream, heat_at_end(plant, index), true, minimum_gap))
  }

  kinks
}

// The largest shortfall, and if it's above 0, the highest T that has it. `net` is the shortfall
// below every stream, which is all that cold streams take less all that hot ones give.
data Peak { shortfall: Fraction, at: Fraction?, net: Integer }

// The kinks have to be in order, from the hottest down.
fn find_peak(kinks: [Kink]) -> Peak {
  var largest = Fraction.whole(Integer.from_int(0)), at: Fraction? = none

  // Down to the next kink, the shortfall is net - slope * T.
  var net = Integer.from_int(0), slope = Integer.from_int(0)
  for kink in kinks {
    Fraction { top, bottom } = kink.at
    shortfall = Fraction(net.mul(bottom).sub(slope.mul(top)), bottom)
    if largest.is_below(shortfall) {
      largest = shortfall
      at = kink.at
    }

    net = if kink.is_end { net.add(top) } else { net.sub(top) }
    slope = if kink.is_end { slope.add(bottom) } else { slope.sub(bottom) }
  }

  Peak { shortfall: largest, at, net }
}

pub data Pinch { hot: Fraction, cold: Fraction }

pub data Least { heating: Fraction, cooling: Fraction, pinch: Pinch? }

pub fn least(plant: Plant, minimum_gap: NonNegative) -> Least {
  var kinks = kinks_of(plant, minimum_gap)
  kinks.sort_with((a, b) => b.at.is_below(a.at))
  peak = find_peak(kinks)
  cooling = peak.shortfall.minus(Fraction.whole(peak.net))
  pinch: Pinch? = if peak.at is some(hot) and not cooling.top.is_zero() {
    Pinch { hot, cold: hot.minus(Fraction.of(minimum_gap)) }
  } else {
    none
  }

  Least { heating: peak.shortfall, cooling, pinch }
}
