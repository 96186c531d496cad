// The heat that a stream holds, which is its temperature times its heat per degree.
//
// It's counted from 0 degrees, and in trillionths, since it's the product of two Numbers that each
// count in millionths. The `held_` functions define it for claims, and the `heat` ones work it out.
import big { Integer }
import ./fraction { Fraction, units_in_one }
import ./plant { Number, Plant, Stream }

pub spec fn held_at_start(stream: Stream) -> Int { stream.start.units * stream.per_degree.units }

// What a stream holds after its first `count` exchangers.
pub spec fn held_after(plant: Plant, stream: Stream, count: Int) -> Int {
  moved = stream.exchangers[..count].sum(id => plant.exchangers[id].heat.units)
  gained = if stream.side is :hot { -moved } else { moved }
  held_at_start(stream) + gained * 1_000_000
}

// A stream ends at its target, or without one, where its exchangers leave it.
pub spec fn held_at_end(plant: Plant, stream: Stream) -> Int {
  target = stream.target else return held_after(plant, stream, stream.exchangers.size)
  target.units * stream.per_degree.units
}

pub fn heat_at(stream: Stream, temperature: Number) -> Integer {
  Integer.from_int(temperature.units).mul_int(stream.per_degree.units)
}

// What a stream holds at its start, and then after each of its exchangers.
pub fn heats_along(plant: Plant, index: Size) -> List<Integer> {
  require index < plant.streams.size
  claim result.size == plant.streams[index].exchangers.size + 1
  claim every count, heat in result {
    heat.value() == held_after(plant, plant.streams[index], count)
  }

  stream = plant.streams[index]
  var heats: List<Integer> = [heat_at(stream, stream.start)]
  for done, id in stream.exchangers {
    invariant heats.size == done + 1

    // The heats so far are right.
    invariant every count, heat in heats { heat.value() == held_after(plant, stream, count) }

    moved = Integer.from_int(plant.exchangers[id].heat.units).mul_int(units_in_one)
    heats.push(if stream.side is :hot { heats[done].sub(moved) } else { heats[done].add(moved) })
  }

  heats
}

pub fn heat_after_exchangers(plant: Plant, index: Size) -> Integer {
  require index < plant.streams.size
  spec stream = plant.streams[index]
  claim result.value() == held_after(plant, stream, stream.exchangers.size)

  heats_along(plant, index)[plant.streams[index].exchangers.size]
}

pub fn heat_at_end(plant: Plant, index: Size) -> Integer {
  require index < plant.streams.size
  claim result.value() == held_at_end(plant, plant.streams[index])

  stream = plant.streams[index]
  target = stream.target else return heat_after_exchangers(plant, index)
  heat_at(stream, target)
}

// Shows a duty, a total or a least in whole units.
pub fn trillionths_text(trillionths: Fraction, unit: Str) -> Text {
  heat = Fraction(trillionths.top, trillionths.bottom.mul_int(1_000_000_000_000))
  "{heat.visible_text()} {unit}"
}
