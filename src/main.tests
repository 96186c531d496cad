// These tests run the real main on a simulated machine.
import server/scenarios { CommandResult, check_all_or_nothing, read_file, run_command, write_file }
import ./samples

fn with_tool(scene: fn()) {
  scenarios.run(main, autostart: false, files: [("plant.txt", samples.orange_juice_text)], scene)
}

fn refused(exit_code: Int, message: Str) -> CommandResult {
  CommandResult { exit_code, stderr: "heatgrid: {message}\n" }
}

test "a plant is read from a file or from standard input" with scenarios {
  with_tool(() => {
    expect run_command("plant.txt").exit_code == 0
    expect run_command("plant.txt").stdout.starts_with("<svg ")
    expect run_command("-", input: samples.orange_juice_text) == run_command("plant.txt")
  })
}

test "a plant that can't be used is refused" with scenarios {
  with_tool(() => {
    expect run_command("-", input: "\nhot A") == refused(1, "line 2: A has no start line")
    expect run_command("-", input: [0xff]) == refused(1, "the plant isn't in UTF-8")
    expect run_command("x") == refused(2, "\"x\": no such file or folder")
  })
}

test "flagged exchangers are listed, by the plant's minimum or the option's" with scenarios {
  with_tool(() => {
    expect run_command("plant.txt").stderr
      == "heatgrid: E4 has a gap of 7.17 °C, below the minimum of 8 °C\n"
    expect run_command("plant.txt --minimum-gap 7").stderr == ""
    expect run_command("plant.txt --minimum-gap 10.5").stderr.lines().size == 2
    expect run_command("plant.txt --minimum-gap=-1").exit_code == 2
    expect run_command("-", input: "hot A\nstart 1\nper-degree 1")
      == refused(1, "the plant has no minimum-gap line, so add one or pass --minimum-gap")
  })
}

test "a gap that's a hair below the option's minimum reads that way everywhere" with scenarios {
  plant = """
    units K W
    minimum-gap 0
    hot A
    start 30
    per-degree 1
    exchanger E 0.001
    cold B
    start 20
    per-degree 1
    exchanger E 0.001
    """
  with_tool(() => {
    result = run_command("- --minimum-gap 10", input: plant)
    expect result.exit_code == 0
    expect result.stderr == "heatgrid: E has a gap of 9.999 K, below the minimum of 10 K\n"
    expect result.stdout.contains(">gap 9.999 K, too low<")
    expect result.stdout.contains(">1 exchanger · 1 below the minimum gap of 10 K<")
  })
}

test "streams that are past their targets are listed after the flags" with scenarios {
  plant = """
    minimum-gap 25
    cold CIP water
    start 20
    target 60
    per-degree 12
    exchanger Preheater 600.004
    hot Condensate
    start 90
    target 60
    per-degree 20
    exchanger Preheater 600.004
    hot Short of its target
    start 90
    target 60
    per-degree 1
    """
  with_tool(() => {
    result = run_command("-", input: plant)
    expect result.exit_code == 0
    expect result.stderr.lines() == [
      "heatgrid: Preheater has a gap of 20 °C, below the minimum of 25 °C",
      "heatgrid: hot stream Condensate is past its target, and needs a heater of 0.004 kW",
      "heatgrid: cold stream CIP water is past its target, and needs a cooler of 120 kW",
    ]
  })
}

test "--out saves what would have been printed" with scenarios {
  with_tool(() => {
    printed = run_command("plant.txt")
    expect run_command("plant.txt -o grid.svg") == CommandResult { stderr: printed.stderr }
    expect read_file("grid.svg") == printed.stdout
    expect run_command("plant.txt -o missing/grid.svg").exit_code == 3
  })
}

test "--report has the diagram's --out, warnings and exit codes" with scenarios {
  with_tool(() => {
    printed = run_command("plant.txt --report")
    expect printed.exit_code == 0 and printed.stderr == run_command("plant.txt").stderr
    expect printed.stdout.starts_with("hot Pasteurized juice: 95 to 4 °C\n")
    expect run_command("plant.txt --report -o out.txt") == CommandResult { stderr: printed.stderr }
    expect read_file("out.txt") == printed.stdout
    expect run_command("plant.txt --report -o missing/out.txt").exit_code == 3
    expect run_command("plant.txt --report -o plant.txt")
      == refused(2, "--out would overwrite the plant")
    expect run_command("- --report", input: "cold A\ntarget 9\nstart 2\nper-degree 3\ntarget 9")
      == refused(1, "line 5: target is given twice")
  })
}

test "neither the plant nor an earlier diagram is lost by a mistake" with scenarios {
  with_tool(() => {
    expect run_command("plant.txt -o ./plant.txt") == refused(2, "--out would overwrite the plant")
    expect read_file("plant.txt") == samples.orange_juice_text

    write_file("grid.svg", "earlier")
    expect run_command("- -o grid.svg", input: "hot").exit_code == 1
    expect read_file("grid.svg") == "earlier"
  })
}

test "a plant that's piped in isn't replaced by its diagram" with scenarios {
  with_tool(() => {
    expect run_command("- -o plant.txt", input: samples.orange_juice_text)
      == refused(2, "--out would overwrite the plant")
    expect read_file("plant.txt") == samples.orange_juice_text
  })
}

test "whatever fails, the saved diagram is the old one or the new one" with scenarios {
  with_tool(() => {
    write_file("grid.svg", "earlier")
    check_all_or_nothing("plant.txt -o grid.svg")
  })
}
