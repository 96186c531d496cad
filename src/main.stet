// heatgrid FILE
import cli
import io
import system
import ./plant { Mistake }
import ./plant_file { PlantFile }

// Checks a plant's streams and heat exchangers.
data Options {
  file: cli.FileOrDash,  // the plant, or - for standard input
}

Options is cli.Cli { file as "FILE" }

table Trouble | exit_code: u8 {
  bad_plant   | 1
  bad_command | 2
}

data Failure { trouble: Trouble, message: Text }

fn read_plant(file: cli.FileOrDash) -> PlantFile {
  bytes = io.reader_or_stdin(file.path()).read_all() catch e {
    fail Failure { trouble: :bad_command, message: "{e}" }
  }

  text = bytes.utf8() else fail Failure { trouble: :bad_plant, message: "the plant isn't in UTF-8" }
  plant_file.parse(text) catch Mistake { line, message } {
    fail Failure { trouble: :bad_plant, message: "line {line}: {message}" }
  }
}

fn run(options: Options) { _ = read_plant(options.file) }

fn main() -> u8 {
  options = cli.read<Options>("heatgrid") catch e { return cli.report(e) }
  run(options) catch failure {
    return io.report(failure.trouble.exit_code, "heatgrid: {system.unquoted_line(failure.message)}")
  }

  0
}
