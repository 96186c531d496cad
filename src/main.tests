// How the command reads a plant, and which plants it refuses. Its other jobs are tested in
// warnings.tests, least.tests and saving.tests.
import server/scenarios { CommandResult, run_command, write_file }
import ./samples { dryer_with, pasteurizer, two_regenerators }

const peel_and_pulp_diagram: Str = embed "golden/peel_and_pulp.svg"

// Runs a scene with the real main on a simulated machine, which has one plant in plant.txt.
pub fn with_tool(scene: fn()) {
  scenarios.run(main, autostart: false, files: [("plant.txt", samples.orange_juice_text)], scene)
}

pub fn refused(exit_code: Int, message: Str) -> CommandResult {
  CommandResult { exit_code, stderr: "heatgrid: {message}\n" }
}

test "a plant is read from a file or from standard input" with scenarios {
  with_tool(() => {
    expect run_command("plant.txt").exit_code == 0
    expect run_command("plant.txt").stdout.starts_with("<svg ")
    expect run_command("-", input: samples.orange_juice_text) == run_command("plant.txt")
  })
}

test "a diagram with a bend, a flag, a heater and a cooler is exactly as saved" with scenarios {
  stderr = "heatgrid: E2 has a gap of 15 °C, below the minimum of 25 °C\n"
  with_tool(() => {
    write_file("plant.txt", samples.peel_and_pulp)
    expect run_command("plant.txt") == CommandResult { stdout: peel_and_pulp_diagram, stderr }
  })
}

test "an untidy plant with no minimum-gap line is read, given the option" with scenarios {
  plant = """
    \u{feff}# No minimum-gap line, and no ending on the last line.
    cold Juice
      exchanger Pump   #2 120.0
      per-degree 4
      target 40
      start -2
    hot Juice
      start 48
      target 5
      per-degree 3
      exchanger Pump #2 120
    """
  stdout = """
    hot Juice: 48 to 5 °C, cooler 9 kW
    cold Juice: -2 to 40 °C, heater 48 kW
    exchanger Pump #2: 120 kW, hot 48 to 8 °C, cold -2 to 28 °C, gap 10 °C
    recovered: 120 kW
    heating: 48 kW, least 48 kW
    cooling: 9 kW, least 9 kW
    pinch: hot 8 °C, cold -2 °C

    """
  with_tool(() => {
    expect run_command("- --report --minimum-gap 10", input: plant) == CommandResult { stdout }
  })
}

test "a plant that can't be used is refused" with scenarios {
  with_tool(() => {
    expect run_command("-", input: "\nhot A") == refused(1, "line 2: A has no start line")
    expect run_command("-", input: [0xff]) == refused(1, "the plant isn't in UTF-8")
    expect run_command("x") == refused(2, "\"x\": no such file or folder")
  })
}

test "one slip in a sound plant gets a message, and no output" with scenarios {
  hot = "hot Juice\n  start 90\n  per-degree 20\n  exchanger E1 300\n"
  cold = "cold Water\n  start 10\n  per-degree 40\n  exchanger E1 300\n"
  gap = "minimum-gap 10\n"
  with_tool(() => {
    write_file("plant.txt", hot + cold)
    expect run_command("plant.txt")
      == refused(1, "the plant has no minimum-gap line, so add one or pass --minimum-gap")

    write_file("plant.txt", gap + hot + cold.replace("300", "300.000001"))
    expect run_command("plant.txt")
      == refused(1, "line 9: E1 transfers 300.000001 here, but 300 at line 5")

    misspelled = hot.replace("E1", "Regenerator") + cold.replace("E1", "regenerator")
    write_file("plant.txt", gap + misspelled)
    expect run_command("plant.txt --report")
      == refused(1, "line 5: Regenerator isn't on any cold stream")

    write_file("plant.txt", (gap + hot + cold).replace("300", "1\u{202f}300"))
    advice = "write the heat with no space between its digits, and a plain space before it"
    expect run_command("plant.txt --report") == refused(1, "line 5: {advice}")
  })
}

test "a comment doesn't hide the next line, whatever ends it" with scenarios {
  ending = each("\r", "\u{b}", "\u{c}", "\u{85}", "\u{2028}", "\u{2029}")
  plant = "{pasteurizer()}# gas{ending}gap-for Regenerator 40\n"
  with_tool(() => {
    result = run_command("- --report", input: plant)
    expect result.stderr
      == "heatgrid: Regenerator has a gap of 33 °C, below its own minimum of 40 °C\n"
    expect result.stdout.lines()[2..] == [
      "exchanger Regenerator: 950 kW, hot 95 to 45 °C, cold 12 to 62 °C, "
        + "gap 33 °C, minimum 40 °C, too low",
      "recovered: 950 kW",
      "heating: 627 kW, least 190 kW",
      "cooling: 779 kW, least 342 kW",
      "pinch: hot 95 °C, cold 85 °C",
      "the least assumes a minimum gap of 10 °C everywhere",
    ]

    expect run_command("- --report", input: plant.replace("\n", ending)) == result
  })
}

test "a wrong gap-for line is refused, by its number" with scenarios {
  line = "gap-for Boiler economizer 30"
  with_tool(() => {
    expect run_command("-", input: dryer_with(2, "gap-for boiler economizer 30"))
      == refused(1, "line 2: no exchanger is named boiler economizer")
    expect run_command("- --report", input: "{dryer_with(2, line)}\n{line}")
      == refused(1, "line 22: Boiler economizer already has a minimum gap, at line 2")
    expect run_command("- --report", input: dryer_with(4, "gap-for Regenerator -1"))
      == refused(1, "line 4: an exchanger's minimum gap can't be negative")
  })
}

test "a gap-for line with its number forgotten doesn't clear another's flag" with scenarios {
  plant = "# one\r\n# two\r# three\ngap-for Regenerator 2\n{two_regenerators()}"
  with_tool(() => {
    expect run_command("- --report", input: plant)
      == refused(1, "line 4: Regenerator 2 is an exchanger's name, so the number is missing")
  })
}

test "a number that would complete a name can be written another way" with scenarios {
  stdout = """
    hot Pasteurized juice: 95 to 4 °C, cooler 247 kW
    hot Rinse: 30 to 29 °C
    cold Fresh juice: 12 to 95 °C, heater 95 kW
    cold Brine: 0 to 1 °C
    exchanger Regenerator: 1482 kW, hot 95 to 17 °C, cold 12 to 90 °C, gap 5 °C, minimum 2 °C
    exchanger Regenerator 2: 1 kW, hot 30 to 29 °C, cold 0 to 1 °C, gap 29 °C
    recovered: 1483 kW
    heating: 95 kW, least 38 kW
    cooling: 247 kW, least 190 kW
    pinch: hot 95 °C, cold 93 °C
    the least assumes a minimum gap of 2 °C everywhere
    the least counts only heat already exchanged on 2 streams with no target

    """
  with_tool(() => {
    expect run_command("- --report", input: "{two_regenerators()}gap-for Regenerator 2.0\n")
      == CommandResult { stdout }
  })
}
