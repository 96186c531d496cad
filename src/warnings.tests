// Which exchangers the command flags, by which minimum, and the warnings that it prints.
import server/scenarios { CommandResult, run_command }
import ./main { refused, with_tool }
import ./samples { dryer_with }

const dryer_report = """
  hot Juice: 95 to 4 °C, cooler 304 kW
  hot Dryer exhaust: 110 to 95 °C
  cold Feed: 12 to 95 °C, heater 152 kW
  cold Boiler feed: 40 to 105 °C, heater 115 kW
  exchanger Regenerator: 1425 kW, hot 95 to 20 °C, cold 12 to 87 °C, gap 8 °C
  exchanger Boiler economizer: 210 kW, hot 110 to 95 °C, cold 40 to 82 °C, gap 28 °C
  recovered: 1635 kW
  heating: 267 kW, least 210 kW
  cooling: 304 kW, least 247 kW
  pinch: hot 45 °C, cold 40 °C
  the least assumes a minimum gap of 5 °C everywhere
  the least counts only heat already exchanged on 1 stream with no target

  """

test "flagged exchangers are listed, by the plant's minimum or the option's" with scenarios {
  with_tool(() => {
    expect run_command("plant.txt").stderr
      == "heatgrid: E4 has a gap of 7.17 °C, below the minimum of 8 °C\n"
    expect run_command("plant.txt --minimum-gap 7").stderr == ""
    expect run_command("plant.txt --minimum-gap 10.5").stderr.lines().size == 2
    expect run_command("plant.txt --minimum-gap=-1").exit_code == 2
    expect run_command("-", input: "hot A\nstart 1\nper-degree 1")
      == refused(1, "the plant has no minimum-gap line, so add one or pass --minimum-gap")
  })
}

test "a gap that's a hair below the option's minimum reads that way everywhere" with scenarios {
  plant = """
    units K W
    minimum-gap 0
    hot A
    start 30
    per-degree 1
    exchanger E 0.001
    cold B
    start 20
    per-degree 1
    exchanger E 0.001
    """
  with_tool(() => {
    result = run_command("- --minimum-gap 10", input: plant)
    expect result.exit_code == 0
    expect result.stderr == "heatgrid: E has a gap of 9.999 K, below the minimum of 10 K\n"
    expect result.stdout.contains(">gap 9.999 K, too low<")
    expect result.stdout.contains(">1 exchanger · 1 below the minimum gap of 10 K<")
  })
}

test "an exchanger that's below its own minimum is flagged everywhere" with scenarios {
  plant = dryer_with(2, "gap-for Boiler economizer 30")
  label = "gap 28 °C, minimum 30 °C, too low"
  stderr = "heatgrid: Boiler economizer has a gap of 28 °C, below its own minimum of 30 °C\n"
  with_tool(() => {
    expect run_command("- --report", input: plant)
      == CommandResult { stdout: dryer_report.replace("gap 28 °C", label), stderr }

    drawn = run_command("-", input: plant)
    expect drawn.stderr == stderr and drawn.stdout.contains(">{label}<")
    expect drawn.stdout.contains(">2 exchangers · 1 below the minimum gap, by default 5 °C<")
  })
}

test "an exchanger that's just on its own minimum shows it, with no flag" with scenarios {
  plant = dryer_with(13, "  gap-for Boiler   economizer 28")
  with_tool(() => {
    expect run_command("- --report", input: plant)
      == CommandResult { stdout: dryer_report.replace("gap 28 °C", "gap 28 °C, minimum 28 °C") }
    expect run_command("-", input: plant).stdout
      .contains(">2 exchangers · none below the minimum gap, by default 5 °C<")
  })
}

test "a gap that's a hair below its own minimum isn't rounded up to it" with scenarios {
  plant = dryer_with(21, "gap-for Boiler economizer 28").replace("210", "210.02")
  with_tool(() => {
    result = run_command("- --report", input: plant)
    expect result.stderr
      == "heatgrid: Boiler economizer has a gap of 27.996 °C, below its own minimum of 28 °C\n"
    expect result.stdout.lines()[3..] == [
      "cold Boiler feed: 40 to 105 °C, heater 114.98 kW",
      "exchanger Regenerator: 1425 kW, hot 95 to 20 °C, cold 12 to 87 °C, gap 8 °C",
      "exchanger Boiler economizer: 210.02 kW, hot 110 to 95 °C, cold 40 to 82 °C, "
        + "gap 27.996 °C, minimum 28 °C, too low",
      "recovered: 1635.02 kW",
      "heating: 266.98 kW, least 209.98 kW",
      "cooling: 304 kW, least 247 kW",
      "pinch: hot 45 °C, cold 40 °C",
      "the least assumes a minimum gap of 5 °C everywhere",
      "the least counts only heat already exchanged on 1 stream with no target",
    ]
  })
}

test "a crossed exchanger's warning gives its own minimum" with scenarios {
  plant = dryer_with(2, "gap-for Boiler economizer 12").replace("start 110", "start 77")
  with_tool(() => {
    expect run_command("-", input: plant).stderr
      == "heatgrid: Boiler economizer has a gap of -5 °C, below its own minimum of 12 °C\n"
  })
}

test "--minimum-gap overrides only the plant's minimum, which is still needed" with scenarios {
  plant = dryer_with(2, "gap-for Boiler economizer 20.125")
  with_tool(() => {
    result = run_command("- --report --minimum-gap 10", input: plant)
    expect result.stderr == "heatgrid: Regenerator has a gap of 8 °C, below the minimum of 10 °C\n"
    expect result.stdout.lines()[4..] == [
      "exchanger Regenerator: 1425 kW, hot 95 to 20 °C, cold 12 to 87 °C, gap 8 °C, too low",
      "exchanger Boiler economizer: 210 kW, hot 110 to 95 °C, cold 40 to 82 °C, "
        + "gap 28 °C, minimum 20.125 °C",
      "recovered: 1635 kW",
      "heating: 267 kW, least 305 kW",
      "cooling: 304 kW, least 342 kW",
      "pinch: hot 50 °C, cold 40 °C",
      "the least assumes a minimum gap of 10 °C everywhere",
      "the least counts only heat already exchanged on 1 stream with no target",
    ]

    expect run_command("- --minimum-gap 50", input: plant).stdout
      .contains(">2 exchangers · 1 below the minimum gap, by default 50 °C<")
    expect run_command("-", input: plant.replace("minimum-gap 5", "gap-for Regenerator 5"))
      == refused(1, "the plant has no minimum-gap line, so add one or pass --minimum-gap")
  })
}

test "streams that are past their targets are listed after the flags" with scenarios {
  plant = """
    minimum-gap 25
    cold CIP water
    start 20
    target 60
    per-degree 12
    exchanger Preheater 600.004
    hot Condensate
    start 90
    target 60
    per-degree 20
    exchanger Preheater 600.004
    hot Short of its target
    start 90
    target 60
    per-degree 1
    """
  with_tool(() => {
    result = run_command("-", input: plant)
    expect result.exit_code == 0
    expect result.stderr.lines() == [
      "heatgrid: Preheater has a gap of 20 °C, below the minimum of 25 °C",
      "heatgrid: hot stream Condensate is past its target, and needs a heater of 0.004 kW",
      "heatgrid: cold stream CIP water is past its target, and needs a cooler of 120 kW",
    ]
  })
}
