// What a plant recovers and buys, beside the least that it could buy. Heat is in trillionths.
part totals_proof

import big { Integer }
import ./fraction { Fraction, units_in_one }
import ./pinch { Least, excess, scaled_floor, net_need, share, shortfall_at }
import ./plant { Exchanger, NonNegative, Plant, Side, Stop, Stream, number_text }
import ./plant_file { Units }
import ./stream_heat { held_after, held_at_end, held_at_start, trillionths_text }
import ./thermal { minimum_for }
import ./utility { Kind, lacking }

// The duties of all the heaters, or of all the coolers.
spec fn bought(plant: Plant, streams: [Stream], kind: Kind) -> Int {
  streams.sum(stream => {
    max(if kind is :heater { lacking(plant, stream) } else { -lacking(plant, stream) }, 0)
  })
}

// Has the sign of `total` less `least`, and the same bottom as `least`.
spec fn spare(total: Integer, least: Fraction) -> Int {
  total.value() * least.bottom.value() - least.top.value()
}

fn total_recovered(plant: Plant) -> Integer {
  claim result.value() == plant.exchangers.sum(exchanger => exchanger.heat.units) * 1_000_000

  var total = Integer.from_int(0)
  for exchanger in plant.exchangers { total = total.add_int(exchanger.heat.units) }
  total.mul_int(units_in_one)
}

fn total_duty(plant: Plant, kind: Kind) -> Integer {
  claim result.value() == bought(plant, plant.streams, kind)

  var total = Integer.from_int(0)
  for index in 0..plant.streams.size {
    invariant total.value() == bought(plant, plant.streams[..index], kind)

    if utility.needed_by(plant, index) is some(needed) and needed.kind == kind {
      total = total.add(needed.duty)
    }
  }

  total
}

fn lowest_minimum(plant: Plant, minimum_gap: NonNegative) -> NonNegative {
  claim result <= minimum_gap
    and every exchanger in plant.exchangers { result <= minimum_for(exchanger, minimum_gap) }
  claim result == minimum_gap
    or any exchanger in plant.exchangers { exchanger.own_minimum == result }

  var lowest = minimum_gap
  for exchanger in plant.exchangers {
    if exchanger.own_minimum is some(own) and own < lowest { lowest = own }
  }

  lowest
}

pub data Totals {
  recovered: Integer,
  heating: Integer,
  cooling: Integer,
  least: Least,
  assumed_gap: NonNegative,  // The minimum gap that the least goes by.
  shows_assumed_gap: Bool,
  streams_without_target: Size,
}

// One more claim that users rely on compares two plants, so it opens totals_proof.stet:
// `least_ignores_heats` says that if every stream has a target, heats don't change the least.
pub fn Totals.new(plant: Plant, minimum_gap: NonNegative) -> Totals {
  claim result.recovered.value() == plant.exchangers.sum(each => each.heat.units) * 1_000_000
  claim result.heating.value() == bought(plant, plant.streams, :heater)
  claim result.cooling.value() == bought(plant, plant.streams, :cooler)
  claim pinch.least(plant, lowest_minimum(plant, minimum_gap)) returns _
    and identical(result.least, pinch.least(plant, lowest_minimum(plant, minimum_gap)))

  claim result.assumed_gap == lowest_minimum(plant, minimum_gap)
  claim result.shows_assumed_gap
    == any exchanger in plant.exchangers { exchanger.own_minimum is not none }

  // Heating less its least equals cooling less its least.
  claim spare(result.heating, result.least.heating) == spare(result.cooling, result.least.cooling)
    and result.least.heating.bottom.value() == result.least.cooling.bottom.value()

  // If no exchanger is flagged, heating is never below its least.
  claim if thermal.balance(plant, minimum_gap) returns balance {
    if every gap in balance.gaps { not gap.is_flagged } {
      spare(result.heating, result.least.heating) >= 0
    }
  }

  lowest = lowest_minimum(plant, minimum_gap)
  least = pinch.least(plant, lowest)
  proof heat_is_conserved(plant)
  proof only_a_flag_beats_the_least(plant, minimum_gap, lowest, least.heating)

  Totals {
    recovered: total_recovered(plant),
    heating: total_duty(plant, :heater),
    cooling: total_duty(plant, :cooler),
    least,
    assumed_gap: lowest,
    shows_assumed_gap: plant.has_own_minimums(),
    streams_without_target: plant.streams.count(stream => stream.target is none),
  }
}

fn beside_least(total: Integer, least: Fraction, unit: Str) -> Text {
  "{trillionths_text(Fraction.whole(total), unit)}, least {trillionths_text(least, unit)}"
}

// The end of the report, which is also in the diagram's heading.
pub fn Totals.lines(self, units: Units) -> List<Text> {
  Units { temperature: degrees, heat } = units
  place = @least.pinch.map(at => "hot {at.hot.text()} {degrees}, cold {at.cold.text()} {degrees}")
  var lines: List<Text> = [
    "recovered: {trillionths_text(Fraction.whole(@recovered), heat)}",
    "heating: {beside_least(@heating, @least.heating, heat)}",
    "cooling: {beside_least(@cooling, @least.cooling, heat)}",
    "pinch: {place else "none"}",
  ]

  if @shows_assumed_gap {
    gap = number_text(@assumed_gap)
    lines.push("the least assumes a minimum gap of {gap} {degrees} everywhere")
  }

  if @streams_without_target > 0 {
    streams = @streams_without_target.with_noun("stream", "streams")
    lines.push("the least counts only heat already exchanged on {streams} with no target")
  }

  lines
}
