// These tests run the real main on a simulated machine.
import server/scenarios { CommandResult, run_command }
import ./samples { dryer_with, pasteurizer, two_regenerators }

pub fn with_tool(scene: fn()) {
  scenarios.run(main, autostart: false, files: [("plant.txt", samples.orange_juice_text)], scene)
}

pub fn refused(exit_code: Int, message: Str) -> CommandResult {
  CommandResult { exit_code, stderr: "heatgrid: {message}\n" }
}

test "a plant is read from a file or from standard input" with scenarios {
  with_tool(() => {
    expect run_command("plant.txt").exit_code == 0
    expect run_command("plant.txt").stdout.starts_with("<svg ")
    expect run_command("-", input: samples.orange_juice_text) == run_command("plant.txt")
  })
}

test "a plant that can't be used is refused" with scenarios {
  with_tool(() => {
    expect run_command("-", input: "\nhot A") == refused(1, "line 2: A has no start line")
    expect run_command("-", input: [0xff]) == refused(1, "the plant isn't in UTF-8")
    expect run_command("x") == refused(2, "\"x\": no such file or folder")
  })
}

test "flagged exchangers are listed, by the plant's minimum or the option's" with scenarios {
  with_tool(() => {
    expect run_command("plant.txt").stderr
      == "heatgrid: E4 has a gap of 7.17 °C, below the minimum of 8 °C\n"
    expect run_command("plant.txt --minimum-gap 7").stderr == ""
    expect run_command("plant.txt --minimum-gap 10.5").stderr.lines().size == 2
    expect run_command("plant.txt --minimum-gap=-1").exit_code == 2
    expect run_command("-", input: "hot A\nstart 1\nper-degree 1")
      == refused(1, "the plant has no minimum-gap line, so add one or pass --minimum-gap")
  })
}

test "a gap that's a hair below the option's minimum reads that way everywhere" with scenarios {
  plant = """
    units K W
    minimum-gap 0
    hot A
    start 30
    per-degree 1
    exchanger E 0.001
    cold B
    start 20
    per-degree 1
    exchanger E 0.001
    """
  with_tool(() => {
    result = run_command("- --minimum-gap 10", input: plant)
    expect result.exit_code == 0
    expect result.stderr == "heatgrid: E has a gap of 9.999 K, below the minimum of 10 K\n"
    expect result.stdout.contains(">gap 9.999 K, too low<")
    expect result.stdout.contains(">1 exchanger · 1 below the minimum gap of 10 K<")
  })
}

test "streams that are past their targets are listed after the flags" with scenarios {
  plant = """
    minimum-gap 25
    cold CIP water
    start 20
    target 60
    per-degree 12
    exchanger Preheater 600.004
    hot Condensate
    start 90
    target 60
    per-degree 20
    exchanger Preheater 600.004
    hot Short of its target
    start 90
    target 60
    per-degree 1
    """
  with_tool(() => {
    result = run_command("-", input: plant)
    expect result.exit_code == 0
    expect result.stderr.lines() == [
      "heatgrid: Preheater has a gap of 20 °C, below the minimum of 25 °C",
      "heatgrid: hot stream Condensate is past its target, and needs a heater of 0.004 kW",
      "heatgrid: cold stream CIP water is past its target, and needs a cooler of 120 kW",
    ]
  })
}

const dryer_report = """
  hot Juice: 95 to 4 °C, cooler 304 kW
  hot Dryer exhaust: 110 to 95 °C
  cold Feed: 12 to 95 °C, heater 152 kW
  cold Boiler feed: 40 to 105 °C, heater 115 kW
  exchanger Regenerator: 1425 kW, hot 95 to 20 °C, cold 12 to 87 °C, gap 8 °C
  exchanger Boiler economizer: 210 kW, hot 110 to 95 °C, cold 40 to 82 °C, gap 28 °C
  recovered: 1635 kW
  heating: 267 kW, least 210 kW
  cooling: 304 kW, least 247 kW
  pinch: hot 45 °C, cold 40 °C
  the least assumes a minimum gap of 5 °C everywhere
  the least counts only heat already exchanged on 1 stream with no target

  """

test "an exchanger that's below its own minimum is flagged everywhere" with scenarios {
  plant = dryer_with(2, "gap-for Boiler economizer 30")
  label = "gap 28 °C, minimum 30 °C, too low"
  stderr = "heatgrid: Boiler economizer has a gap of 28 °C, below its own minimum of 30 °C\n"
  with_tool(() => {
    expect run_command("- --report", input: plant)
      == CommandResult { stdout: dryer_report.replace("gap 28 °C", label), stderr }

    drawn = run_command("-", input: plant)
    expect drawn.stderr == stderr and drawn.stdout.contains(">{label}<")
    expect drawn.stdout.contains(">2 exchangers · 1 below the minimum gap, by default 5 °C<")
  })
}

test "an exchanger that's just on its own minimum shows it, with no flag" with scenarios {
  plant = dryer_with(13, "  gap-for Boiler   economizer 28")
  with_tool(() => {
    expect run_command("- --report", input: plant)
      == CommandResult { stdout: dryer_report.replace("gap 28 °C", "gap 28 °C, minimum 28 °C") }
    expect run_command("-", input: plant).stdout
      .contains(">2 exchangers · none below the minimum gap, by default 5 °C<")
  })
}

test "a gap that's a hair below its own minimum isn't rounded up to it" with scenarios {
  plant = dryer_with(21, "gap-for Boiler economizer 28").replace("210", "210.02")
  with_tool(() => {
    result = run_command("- --report", input: plant)
    expect result.stderr
      == "heatgrid: Boiler economizer has a gap of 27.996 °C, below its own minimum of 28 °C\n"
    expect result.stdout.lines()[3..] == [
      "cold Boiler feed: 40 to 105 °C, heater 114.98 kW",
      "exchanger Regenerator: 1425 kW, hot 95 to 20 °C, cold 12 to 87 °C, gap 8 °C",
      "exchanger Boiler economizer: 210.02 kW, hot 110 to 95 °C, cold 40 to 82 °C, "
        + "gap 27.996 °C, minimum 28 °C, too low",
      "recovered: 1635.02 kW",
      "heating: 266.98 kW, least 209.98 kW",
      "cooling: 304 kW, least 247 kW",
      "pinch: hot 45 °C, cold 40 °C",
      "the least assumes a minimum gap of 5 °C everywhere",
      "the least counts only heat already exchanged on 1 stream with no target",
    ]
  })
}

test "a crossed exchanger's warning gives its own minimum" with scenarios {
  plant = dryer_with(2, "gap-for Boiler economizer 12").replace("start 110", "start 77")
  with_tool(() => {
    expect run_command("-", input: plant).stderr
      == "heatgrid: Boiler economizer has a gap of -5 °C, below its own minimum of 12 °C\n"
  })
}

test "--minimum-gap overrides only the plant's minimum, which is still needed" with scenarios {
  plant = dryer_with(2, "gap-for Boiler economizer 20.125")
  with_tool(() => {
    result = run_command("- --report --minimum-gap 10", input: plant)
    expect result.stderr == "heatgrid: Regenerator has a gap of 8 °C, below the minimum of 10 °C\n"
    expect result.stdout.lines()[4..] == [
      "exchanger Regenerator: 1425 kW, hot 95 to 20 °C, cold 12 to 87 °C, gap 8 °C, too low",
      "exchanger Boiler economizer: 210 kW, hot 110 to 95 °C, cold 40 to 82 °C, "
        + "gap 28 °C, minimum 20.125 °C",
      "recovered: 1635 kW",
      "heating: 267 kW, least 305 kW",
      "cooling: 304 kW, least 342 kW",
      "pinch: hot 50 °C, cold 40 °C",
      "the least assumes a minimum gap of 10 °C everywhere",
      "the least counts only heat already exchanged on 1 stream with no target",
    ]

    expect run_command("- --minimum-gap 50", input: plant).stdout
      .contains(">2 exchangers · 1 below the minimum gap, by default 50 °C<")
    expect run_command("-", input: plant.replace("minimum-gap 5", "gap-for Regenerator 5"))
      == refused(1, "the plant has no minimum-gap line, so add one or pass --minimum-gap")
  })
}

test "a wrong gap-for line is refused, by its number" with scenarios {
  line = "gap-for Boiler economizer 30"
  with_tool(() => {
    expect run_command("-", input: dryer_with(2, "gap-for boiler economizer 30"))
      == refused(1, "line 2: no exchanger is named boiler economizer")
    expect run_command("- --report", input: "{dryer_with(2, line)}\n{line}")
      == refused(1, "line 22: Boiler economizer already has a minimum gap, at line 2")
    expect run_command("- --report", input: dryer_with(4, "gap-for Regenerator -1"))
      == refused(1, "line 4: an exchanger's minimum gap can't be negative")
  })
}

test "a comment doesn't hide the next line, whatever ends it" with scenarios {
  ending = each("\r", "\u{b}", "\u{c}", "\u{85}", "\u{2028}", "\u{2029}")
  plant = "{pasteurizer()}# gas{ending}gap-for Regenerator 40\n"
  with_tool(() => {
    result = run_command("- --report", input: plant)
    expect result.stderr
      == "heatgrid: Regenerator has a gap of 33 °C, below its own minimum of 40 °C\n"
    expect result.stdout.lines()[2..] == [
      "exchanger Regenerator: 950 kW, hot 95 to 45 °C, cold 12 to 62 °C, "
        + "gap 33 °C, minimum 40 °C, too low",
      "recovered: 950 kW",
      "heating: 627 kW, least 190 kW",
      "cooling: 779 kW, least 342 kW",
      "pinch: hot 95 °C, cold 85 °C",
      "the least assumes a minimum gap of 10 °C everywhere",
    ]

    expect run_command("- --report", input: plant.replace("\n", ending)) == result
  })
}

test "a gap-for line with its number forgotten doesn't clear another's flag" with scenarios {
  plant = "# one\r\n# two\r# three\ngap-for Regenerator 2\n{two_regenerators()}"
  with_tool(() => {
    expect run_command("- --report", input: plant)
      == refused(1, "line 4: Regenerator 2 is an exchanger's name, so the number is missing")
  })
}

test "a number that would complete a name can be written another way" with scenarios {
  stdout = """
    hot Pasteurized juice: 95 to 4 °C, cooler 247 kW
    hot Rinse: 30 to 29 °C
    cold Fresh juice: 12 to 95 °C, heater 95 kW
    cold Brine: 0 to 1 °C
    exchanger Regenerator: 1482 kW, hot 95 to 17 °C, cold 12 to 90 °C, gap 5 °C, minimum 2 °C
    exchanger Regenerator 2: 1 kW, hot 30 to 29 °C, cold 0 to 1 °C, gap 29 °C
    recovered: 1483 kW
    heating: 95 kW, least 38 kW
    cooling: 247 kW, least 190 kW
    pinch: hot 95 °C, cold 93 °C
    the least assumes a minimum gap of 2 °C everywhere
    the least counts only heat already exchanged on 2 streams with no target

    """
  with_tool(() => {
    expect run_command("- --report", input: "{two_regenerators()}gap-for Regenerator 2.0\n")
      == CommandResult { stdout }
  })
}
