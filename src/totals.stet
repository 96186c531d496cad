// What a plant recovers and buys, beside the least that it could buy. Heat is in trillionths.
import big { Integer }
import ./fraction { Fraction, units_in_one }
import ./pinch { Least }
import ./plant { NonNegative, Plant }
import ./plant_file { Units }
import ./utility { Kind, heat_text }

fn total_recovered(plant: Plant) -> Integer {
  var total = Integer.from_int(0)
  for exchanger in plant.exchangers { total = total.add_int(exchanger.heat.units) }
  total.mul_int(units_in_one)
}

fn total_duty(plant: Plant, kind: Kind) -> Integer {
  var total = Integer.from_int(0)
  for index in 0..plant.streams.size {
    if utility.needed_by(plant, index) is some(needed) and needed.kind == kind {
      total = total.add(needed.duty)
    }
  }

  total
}

pub data Totals { recovered: Integer, heating: Integer, cooling: Integer, least: Least }

pub fn Totals.new(plant: Plant, minimum_gap: NonNegative) -> Totals {
  Totals {
    recovered: total_recovered(plant),
    heating: total_duty(plant, :heater),
    cooling: total_duty(plant, :cooler),
    least: pinch.least(plant, minimum_gap),
  }
}

// The end of the report, which is also in the diagram's heading.
pub fn Totals.lines(self, units: Units) -> List<Text> {
  Units { temperature: degrees, heat } = units
  place = @least.pinch.map(at => "hot {at.hot.text()} {degrees}, cold {at.cold.text()} {degrees}")
  [
    "recovered: {heat_text(Fraction.whole(@recovered), heat)}",
    "heating: {heat_text(Fraction.whole(@heating), heat)}, least {heat_text(@least.heating, heat)}",
    "cooling: {heat_text(Fraction.whole(@cooling), heat)}, least {heat_text(@least.cooling, heat)}",
    "pinch: {place else "none"}",
  ]
}
