// The heaters and coolers that bring streams to their targets. Engineers call them utilities.
import big { Integer }
import ./fraction { Fraction }
import ./plant { Number, Plant, Stream }
import ./thermal { held_after }

pub type Kind = heater | cooler

// `duty` is in trillionths, which is what the product of two Numbers counts in.
pub data Utility { kind: Kind, duty: Integer, is_past_target: Bool }

pub fn trillionths_text(trillionths: Fraction, unit: Str) -> Text {
  heat = Fraction(trillionths.top, trillionths.bottom.mul_int(1_000_000_000_000))
  "{heat.visible_text()} {unit}"
}

// The heat that a stream holds at a temperature, counted from 0 degrees, in trillionths.
pub fn heat_at(stream: Stream, temperature: Number) -> Integer {
  Integer.from_int(temperature.units).mul_int(stream.per_degree.units)
}

// The heat that a stream holds at its end, which is its target or where its exchangers leave it.
pub spec fn held_at_end(plant: Plant, stream: Stream) -> Int {
  target = stream.target else return held_after(plant, stream, stream.exchangers.size)
  target.units * stream.per_degree.units
}

// The heat that a stream lacks after its last exchanger. That's negative if it has too much.
pub spec fn lacking(plant: Plant, stream: Stream) -> Int {
  held_at_end(plant, stream) - held_after(plant, stream, stream.exchangers.size)
}

// What a stream needs after its last exchanger, if anything.
pub fn needed_by(plant: Plant, index: Size) -> Utility? {
  require index < plant.streams.size
  spec lack = lacking(plant, plant.streams[index])
  claim (result is none) == (lack == 0)

  // The duty brings the stream exactly to its target.
  claim if result is some(needed) {
    needed.duty.value() > 0
      and needed.duty.value() == if needed.kind is :heater { lack } else { -lack }
  }

  claim if result is some(needed) {
    needed.is_past_target == if plant.streams[index].side is :hot { lack > 0 } else { lack < 0 }
  }

  stream = plant.streams[index]
  missing = heat_at(stream, try stream.target).sub(thermal.heat_after_exchangers(plant, index))
  if missing.is_zero() { return none }

  kind: Kind = if missing.negative { :cooler } else { :heater }
  Utility { kind, duty: missing.abs(), is_past_target: (kind is :heater) == (stream.side is :hot) }
}

pub fn Utility.duty_text(self, unit: Str) -> Text { trillionths_text(Fraction.whole(@duty), unit) }

pub fn Utility.remark(self) -> Str {
  if @is_past_target { ", past target" } else { "" }
}
