// How the command reads a plant, and which plants it refuses. Its other jobs are tested in
// warnings.tests, least.tests and saving.tests.
import server/scenarios { CommandResult, run_command }
import ./samples { dryer_with, pasteurizer, two_regenerators }

// Runs a scene with the real main on a simulated machine, which has one plant in plant.txt.
pub fn with_tool(scene: fn()) {
  scenarios.run(main, autostart: false, files: [("plant.txt", samples.orange_juice_text)], scene)
}

pub fn refused(exit_code: Int, message: Str) -> CommandResult {
  CommandResult { exit_code, stderr: "heatgrid: {message}\n" }
}

test "a plant is read from a file or from standard input" with scenarios {
  with_tool(() => {
    expect run_command("plant.txt").exit_code == 0
    expect run_command("plant.txt").stdout.starts_with("<svg ")
    expect run_command("-", input: samples.orange_juice_text) == run_command("plant.txt")
  })
}

test "a plant that can't be used is refused" with scenarios {
  with_tool(() => {
    expect run_command("-", input: "\nhot A") == refused(1, "line 2: A has no start line")
    expect run_command("-", input: [0xff]) == refused(1, "the plant isn't in UTF-8")
    expect run_command("x") == refused(2, "\"x\": no such file or folder")
  })
}

test "a comment doesn't hide the next line, whatever ends it" with scenarios {
  ending = each("\r", "\u{b}", "\u{c}", "\u{85}", "\u{2028}", "\u{2029}")
  plant = "{pasteurizer()}# gas{ending}gap-for Regenerator 40\n"
  with_tool(() => {
    result = run_command("- --report", input: plant)
    expect result.stderr
      == "heatgrid: Regenerator has a gap of 33 °C, below its own minimum of 40 °C\n"
    expect result.stdout.lines()[2..] == [
      "exchanger Regenerator: 950 kW, hot 95 to 45 °C, cold 12 to 62 °C, "
        + "gap 33 °C, minimum 40 °C, too low",
      "recovered: 950 kW",
      "heating: 627 kW, least 190 kW",
      "cooling: 779 kW, least 342 kW",
      "pinch: hot 95 °C, cold 85 °C",
      "the least assumes a minimum gap of 10 °C everywhere",
    ]

    expect run_command("- --report", input: plant.replace("\n", ending)) == result
  })
}

test "a wrong gap-for line is refused, by its number" with scenarios {
  line = "gap-for Boiler economizer 30"
  with_tool(() => {
    expect run_command("-", input: dryer_with(2, "gap-for boiler economizer 30"))
      == refused(1, "line 2: no exchanger is named boiler economizer")
    expect run_command("- --report", input: "{dryer_with(2, line)}\n{line}")
      == refused(1, "line 22: Boiler economizer already has a minimum gap, at line 2")
    expect run_command("- --report", input: dryer_with(4, "gap-for Regenerator -1"))
      == refused(1, "line 4: an exchanger's minimum gap can't be negative")
  })
}

test "a gap-for line with its number forgotten doesn't clear another's flag" with scenarios {
  plant = "# one\r\n# two\r# three\ngap-for Regenerator 2\n{two_regenerators()}"
  with_tool(() => {
    expect run_command("- --report", input: plant)
      == refused(1, "line 4: Regenerator 2 is an exchanger's name, so the number is missing")
  })
}

test "a number that would complete a name can be written another way" with scenarios {
  stdout = """
    hot Pasteurized juice: 95 to 4 °C, cooler 247 kW
    hot Rinse: 30 to 29 °C
    cold Fresh juice: 12 to 95 °C, heater 95 kW
    cold Brine: 0 to 1 °C
    exchanger Regenerator: 1482 kW, hot 95 to 17 °C, cold 12 to 90 °C, gap 5 °C, minimum 2 °C
    exchanger Regenerator 2: 1 kW, hot 30 to 29 °C, cold 0 to 1 °C, gap 29 °C
    recovered: 1483 kW
    heating: 95 kW, least 38 kW
    cooling: 247 kW, least 190 kW
    pinch: hot 95 °C, cold 93 °C
    the least assumes a minimum gap of 2 °C everywhere
    the least counts only heat already exchanged on 2 streams with no target

    """
  with_tool(() => {
    expect run_command("- --report", input: "{two_regenerators()}gap-for Regenerator 2.0\n")
      == CommandResult { stdout }
  })
}
