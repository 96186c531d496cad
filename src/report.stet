// The plant's numbers as text.
import printf
import ./fraction { Fraction }
import ./plant { Stop, number_text }
import ./plant_file { PlantFile, Units }
import ./thermal { Balance }
import ./totals { Totals }
import ./utility

fn stream_line(file: PlantFile, balance: Balance, index: Size) -> Text {
  stream = file.plant.streams[index]
  temperatures = balance.temperatures[index]
  end = stream.target.map(target => Fraction.of(target)) else temperatures[stream.exchangers.size]
  span = "{temperatures[0].text()} to {end.text()} {file.units.temperature}"
  line = "{stream.side.name} {stream.name}: {span}"
  needed = utility.needed_by(file.plant, index) else return line
  "{line}, {needed.kind.name} {needed.duty_text(file.units.heat)}{needed.remark()}"
}

// A stream's temperatures on its way into an exchanger and out.
fn passage(balance: Balance, stop: Stop) -> Text {
  temperatures = balance.temperatures[stop.stream]
  "{temperatures[stop.position].text()} to {temperatures[stop.position + 1].text()}"
}

fn exchanger_line(file: PlantFile, balance: Balance, id: Size) -> Text {
  exchanger = file.plant.exchangers[id]
  Units { temperature: degrees, heat } = file.units
  (hot, cold) = (passage(balance, exchanger.hot), passage(balance, exchanger.cold))
  "exchanger {exchanger.name}: {number_text(exchanger.heat)} {heat}, "
    + "hot {hot} {degrees}, cold {cold} {degrees}, {balance.gaps[id].description(degrees)}"
}

pub fn write(file: PlantFile, balance: Balance) -> Text {
  lines = file.plant.top_to_bottom().map(index => stream_line(file, balance, index))
    + List.filled_by(file.plant.exchangers.size, id => exchanger_line(file, balance, id))
    + Totals(file.plant, balance.minimum_gap).lines(file.units)
  lines.map(line => "{printf.replace_control_chars(line)}\n").join("")
}
