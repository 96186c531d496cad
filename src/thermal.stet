// The temperatures along each stream.
import big { Integer }
import ./fraction { Fraction, units_in_one }
import ./plant { Plant, Stream }

// The heat that a stream has gained in its first `count` exchangers, in millionths. For a hot
// stream that's negative.
spec fn heat_gained(plant: Plant, stream: Stream, count: Int) -> Int {
  moved = stream.exchangers[..count].sum(id => plant.exchangers[id].heat.units)
  if stream.side is :hot { -moved } else { moved }
}

// Says that temperature = start + gained / per_degree, with the right side over one denominator.
spec fn is_temperature(temperature: Fraction, stream: Stream, gained: Int) -> Bool {
  temperature.top.value() == stream.start.units * stream.per_degree.units + gained * 1_000_000
    and temperature.bottom.value() == stream.per_degree.units * 1_000_000
}

// A stream's starting temperature, and then its temperature after each of its exchangers.
pub fn temperatures(plant: Plant, index: Size) -> List<Fraction> {
  require index < plant.streams.size
  spec listed = plant.streams[index]
  claim result.size == listed.exchangers.size + 1
  claim every count, temperature in result {
    is_temperature(temperature, listed, heat_gained(plant, listed, count))
  }

  stream = plant.streams[index]
  per_degree = Integer.from_int(stream.per_degree.units)
  bottom = per_degree.mul_int(units_in_one)
  var top = per_degree.mul_int(stream.start.units)
  var found: List<Fraction> = [Fraction(top, bottom)]
  for done, id in stream.exchangers {
    invariant found.size == done + 1 and identical(found[done].top, top)
    invariant every count, temperature in found {
      is_temperature(temperature, stream, heat_gained(plant, stream, count))
    }

    heat = Integer.from_int(plant.exchangers[id].heat.units).mul_int(units_in_one)
    top = if stream.side is :hot { top.sub(heat) } else { top.add(heat) }
    found.push(Fraction(top, bottom))
  }

  found
}
