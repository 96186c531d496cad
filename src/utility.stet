// The heaters and coolers that bring streams to their targets. Engineers call them utilities.
import big { Integer }
import ./fraction { Fraction }
import ./plant { Plant, Stream }
import ./stream_heat { heat_after_exchangers, heat_at, held_after, held_at_end, trillionths_text }

pub type Kind = heater | cooler

// `duty` is in trillionths, like the heat that a stream holds.
pub data Utility { kind: Kind, duty: Integer, is_past_target: Bool }

// The heat that a stream lacks after its last exchanger. That's negative if it has too much.
pub spec fn lacking(plant: Plant, stream: Stream) -> Int {
  held_at_end(plant, stream) - held_after(plant, stream, stream.exchangers.size)
}

// What a stream needs after its last exchanger, if anything.
pub fn needed_by(plant: Plant, index: Size) -> Utility? {
  require index < plant.streams.size
  spec lack = lacking(plant, plant.streams[index])
  claim (result is none) == (lack == 0)

  // The duty brings the stream exactly to its target.
  claim if result is some(needed) {
    needed.duty.value() > 0
      and needed.duty.value() == if needed.kind is :heater { lack } else { -lack }
  }

  claim if result is some(needed) {
    needed.is_past_target == if plant.streams[index].side is :hot { lack > 0 } else { lack < 0 }
  }

  stream = plant.streams[index]
  missing = heat_at(stream, try stream.target).sub(heat_after_exchangers(plant, index))
  if missing.is_zero() { return none }

  kind: Kind = if missing.negative { :cooler } else { :heater }
  Utility { kind, duty: missing.abs(), is_past_target: (kind is :heater) == (stream.side is :hot) }
}

pub fn Utility.duty_text(self, unit: Str) -> Text { trillionths_text(Fraction.whole(@duty), unit) }

pub fn Utility.remark(self) -> Str {
  if @is_past_target { ", past target" } else { "" }
}
