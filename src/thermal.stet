// The temperatures along each stream, and the gap across each exchanger.
import big { Integer }
import ./fraction { Fraction, is_under, lower_is_under, units_in_one }
import ./plant { Exchanger, NonNegative, Number, Plant, Stream, number_text }
import ./stream_heat { heats_along, held_after }

// Says that temperature = held / per_degree, where `held` is in trillionths.
spec fn is_temperature(temperature: Fraction, stream: Stream, held: Int) -> Bool {
  temperature.top.value() == held
    and temperature.bottom.value() == stream.per_degree.units * 1_000_000
}

spec fn are_temperatures(found: [Fraction], plant: Plant, stream: Stream) -> Bool {
  found.size == stream.exchangers.size + 1 and every count, temperature in found {
    is_temperature(temperature, stream, held_after(plant, stream, count))
  }
}

// A stream's starting temperature, and then its temperature after each of its exchangers.
fn temperatures_along(plant: Plant, index: Size) -> List<Fraction> {
  require index < plant.streams.size
  claim are_temperatures(result, plant, plant.streams[index])

  per_degree = Integer.from_int(plant.streams[index].per_degree.units).mul_int(units_in_one)
  heats_along(plant, index).map(heat => Fraction(heat, per_degree))
}

// Says that hot - cold < limit, with both sides multiplied by the denominators.
spec fn is_closer(hot: Fraction, cold: Fraction, limit: Number) -> Bool {
  (hot.top.value() * cold.bottom.value() - cold.top.value() * hot.bottom.value()) * 1_000_000
    < limit.units * (hot.bottom.value() * cold.bottom.value())
}

// The streams run against each other, so each one's inlet faces the other's outlet.
spec fn has_closer_end(
  exchanger: Exchanger,
  hot: [Fraction],
  cold: [Fraction],
  limit: Number,
) -> Bool {
  is_closer(hot[exchanger.hot.position], cold[exchanger.cold.position + 1], limit)
    or is_closer(hot[exchanger.hot.position + 1], cold[exchanger.cold.position], limit)
}

// Says that gap = hot - cold, with the right side over one denominator.
spec fn is_difference(gap: Fraction, hot: Fraction, cold: Fraction) -> Bool {
  gap.top.value() == hot.top.value() * cold.bottom.value() - cold.top.value() * hot.bottom.value()
    and gap.bottom.value() == hot.bottom.value() * cold.bottom.value()
}

// Says that gap <= hot - cold, with both sides multiplied by the denominators.
spec fn is_at_most(gap: Fraction, hot: Fraction, cold: Fraction) -> Bool {
  gap.top.value() * (hot.bottom.value() * cold.bottom.value())
    <= (hot.top.value() * cold.bottom.value() - cold.top.value() * hot.bottom.value())
      * gap.bottom.value()
}

// The gap is the difference at one of the exchanger's ends, and neither end has a smaller one.
spec fn is_smallest_gap(
  gap: Fraction,
  exchanger: Exchanger,
  hot: [Fraction],
  cold: [Fraction],
) -> Bool {
  (hot_in, hot_out) = (hot[exchanger.hot.position], hot[exchanger.hot.position + 1])
  (cold_in, cold_out) = (cold[exchanger.cold.position], cold[exchanger.cold.position + 1])
  (is_difference(gap, hot_in, cold_out) or is_difference(gap, hot_out, cold_in))
    and is_at_most(gap, hot_in, cold_out)
    and is_at_most(gap, hot_out, cold_in)
}

pub spec fn minimum_for(exchanger: Exchanger, plant_minimum: NonNegative) -> NonNegative {
  exchanger.own_minimum else plant_minimum
}

// `smallest` is the lesser of the gaps at an exchanger's two ends, and is judged against `minimum`.
pub data Gap { smallest: Fraction, minimum: NonNegative, has_own_minimum: Bool, is_flagged: Bool }

// Whether heat would have to flow from the colder stream to the warmer one.
pub fn Gap.is_crossed(self) -> Bool {
  claim result == is_under(@smallest, 0)

  @smallest.is_below(Fraction.of(0))
}

pub fn Gap.text(self) -> Text { @smallest.text(limits: [@minimum, 0]) }

// What the diagram and the report say of a gap.
pub fn Gap.description(self, unit: Str) -> Text {
  own = if @has_own_minimum { ", minimum {number_text(@minimum)} {unit}" } else { "" }
  remark = if @is_crossed() { ", crossed" } else if @is_flagged { ", too low" } else { "" }
  "gap {@text()} {unit}{own}{remark}"
}

fn gap_across(
  exchanger: Exchanger,
  hot: [Fraction],
  cold: [Fraction],
  plant_minimum: NonNegative,
) -> Gap {
  require exchanger.hot.position + 1 < hot.size, exchanger.cold.position + 1 < cold.size
  claim is_smallest_gap(result.smallest, exchanger, hot, cold)
  claim result.minimum == minimum_for(exchanger, plant_minimum)
  claim result.has_own_minimum == (exchanger.own_minimum is not none)
  claim result.is_flagged == is_under(result.smallest, result.minimum)
  claim every limit: Number {
    is_under(result.smallest, limit) == has_closer_end(exchanger, hot, cold, limit)
  }

  left = hot[exchanger.hot.position].minus(cold[exchanger.cold.position + 1])
  right = hot[exchanger.hot.position + 1].minus(cold[exchanger.cold.position])
  proof lower_is_under(left, right)
  proof lower_is_under(right, left)
  minimum = exchanger.own_minimum else plant_minimum
  is_flagged = left.is_below(Fraction.of(minimum)) or right.is_below(Fraction.of(minimum))
  Gap {
    smallest: if left.is_below(right) { left } else { right },
    minimum,
    has_own_minimum: exchanger.own_minimum is not none,
    is_flagged,
  }
}

// A list of temperatures for each of a plant's streams, and a gap for each of its exchangers.
pub data Balance { minimum_gap: NonNegative, temperatures: List<List<Fraction>>, gaps: List<Gap> }

pub fn balance(plant: Plant, minimum_gap: NonNegative) -> Balance {
  claim result.temperatures.size == plant.streams.size and result.gaps.size == plant.exchangers.size
  claim every index, stream in plant.streams {
    are_temperatures(result.temperatures[index], plant, stream)
  }

  claim result.minimum_gap == minimum_gap
  claim every id, exchanger in plant.exchangers {
    gap = result.gaps[id]
    hot = result.temperatures[exchanger.hot.stream]
    cold = result.temperatures[exchanger.cold.stream]
    is_smallest_gap(gap.smallest, exchanger, hot, cold)
      and gap.minimum == minimum_for(exchanger, minimum_gap)
      and gap.has_own_minimum == (exchanger.own_minimum is not none)
      and gap.is_flagged
        == has_closer_end(exchanger, hot, cold, minimum_for(exchanger, minimum_gap))
      and gap.is_crossed() == has_closer_end(exchanger, hot, cold, 0)
  }

  // Whatever the minimum, an exchanger that would have to move heat uphill never goes unflagged.
  claim every gap in result.gaps { gap.is_flagged or not gap.is_crossed() }

  // A gap never contradicts the minimum and the flag that are beside it.
  claim every gap in result.gaps { gap.is_flagged == is_under(gap.smallest, gap.minimum) }

  by_stream = List.filled_by(plant.streams.size, index => temperatures_along(plant, index))
  gaps = plant.exchangers.map(exchanger => {
    hot = by_stream[exchanger.hot.stream]
    cold = by_stream[exchanger.cold.stream]
    gap_across(exchanger, hot, cold, minimum_gap)
  })

  Balance { minimum_gap, temperatures: by_stream, gaps }
}
