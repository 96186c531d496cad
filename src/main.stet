// heatgrid FILE [--report] [--out FILE] [--minimum-gap DEGREES]
import cli
import io
import system
import ./diagram
import ./plant { Mistake, NonNegative }
import ./plant_file { PlantFile }
import ./report
import ./thermal { Balance }
import ./utility

// Draws a plant's streams and heat exchangers as a grid diagram, in SVG.
data Options {
  file: cli.FileOrDash,       // the plant, or - for standard input
  report: Bool,               // give the numbers as text, in place of the diagram
  out: cli.File?,             // save the diagram or the report here, in place of printing it
  minimum_gap: NonNegative?,  // flag any smaller gap. This overrides minimum-gap, but not gap-for
}

Options is cli.Cli {
  file as "FILE", out as "-o --out", minimum_gap as "--minimum-gap DEGREES"
}

table Trouble | exit_code: u8 {
  bad_plant   | 1
  bad_command | 2
  lost_output | 3
}

data Failure { trouble: Trouble, message: Text }

// Saving never replaces a plant: a regular file has been read first, and wouldn't be accepted.
claim before io.save_or_print(out, _) {
  if out is some(path) {
    any io.stat(seen) returned stat { seen == path and stat?.kind != :file }
      or any io.read(seen, _) returned contents {
        seen == path and not parse_plant(contents) returns _
      }
  }
}

claim never uses files except [files.read, io.save_or_print]

fn read_source(file: cli.FileOrDash) -> List<u8> {
  io.reader_or_stdin(file.path()).read_all() catch e {
    fail Failure { trouble: :bad_command, message: "{e}" }
  }
}

fn parse_plant(source: [u8]) -> PlantFile {
  text = source.utf8()
    else fail Failure { trouble: :bad_plant, message: "the plant isn't in UTF-8" }
  plant_file.parse(text) catch Mistake { line, message } {
    fail Failure { trouble: :bad_plant, message: "line {line}: {message}" }
  }
}

// Only a regular file is read, since reading a pipe or a terminal could wait forever.
fn holds_a_plant(path: Path) -> Bool {
  io.stat(path)?.kind == :file
    and io.read(path).utf8() is some(text)
    and plant_file.looks_like_a_plant(text)
}

fn protect_plants(out: Path, file: cli.FileOrDash) {
  if file.path() is some(input) and io.is_same_file(input, out) {
    fail Failure { trouble: :bad_command, message: "--out would overwrite the plant" }
  }

  if holds_a_plant(out) {
    fail Failure { trouble: :bad_command, message: "--out would overwrite a plant" }
  }
}

fn write_output(options: Options, output: Str) {
  {
    if options.out is some(out) { protect_plants(out.path(), options.file) }
    io.save_or_print(options.out?.path(), add => add(output))
  } catch io.Error(e) {
    name = if options.report { "report" } else { "diagram" }
    fail Failure { trouble: :lost_output, message: "couldn't write the {name}: {e}" }
  }
}

fn warn_of_flags(file: PlantFile, balance: Balance) {
  unit = file.units.temperature
  for id, gap in balance.gaps {
    if not gap.is_flagged { continue }
    whose = if gap.has_own_minimum { "its own" } else { "the" }
    message = "{file.plant.exchangers[id].name} has a gap of {gap.text()} {unit}, "
      + "below {whose} minimum of {plant.number_text(gap.minimum)} {unit}"
    Log.line("heatgrid: {system.unquoted_line(message)}")
  }
}

fn warn_of_passed_targets(file: PlantFile) {
  for index in file.plant.top_to_bottom() {
    needed = utility.needed_by(file.plant, index) else continue
    if not needed.is_past_target { continue }
    stream = file.plant.streams[index]
    message = "{stream.side.name} stream {stream.name} is past its target, "
      + "and needs a {needed.kind.name} of {needed.duty_text(file.units.heat)}"
    Log.line("heatgrid: {system.unquoted_line(message)}")
  }
}

fn run(options: Options) {
  file = parse_plant(read_source(options.file))
  minimum_gap = options.minimum_gap else file.minimum_gap else fail Failure {
    trouble: :bad_plant,
    message: "the plant has no minimum-gap line, so add one or pass --minimum-gap",
  }

  balance = thermal.balance(file.plant, minimum_gap)
  output = if options.report { report.write(file, balance) } else { diagram.draw(file, balance) }
  write_output(options, output)
  warn_of_flags(file, balance)
  warn_of_passed_targets(file)
}

fn main() -> u8 {
  options = cli.read<Options>("heatgrid") catch e { return cli.report(e) }
  run(options) catch failure {
    return io.report(failure.trouble.exit_code, "heatgrid: {system.unquoted_line(failure.message)}")
  }

  0
}
