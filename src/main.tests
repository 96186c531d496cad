// These tests run the real main on a simulated machine.
import server/scenarios { CommandResult, run_command }
import ./samples

fn with_tool(scene: fn()) {
  scenarios.run(main, autostart: false, files: [("plant.txt", samples.orange_juice_text)], scene)
}

fn refused(exit_code: Int, message: Str) -> CommandResult {
  CommandResult { exit_code, stderr: "heatgrid: {message}\n" }
}

test "a plant is read from a file or from standard input" with scenarios {
  with_tool(() => {
    expect run_command("plant.txt").exit_code == 0
    expect run_command("plant.txt").stdout.starts_with("<svg ")
    expect run_command("-", input: samples.orange_juice_text) == run_command("plant.txt")
  })
}

test "a plant that can't be used is refused" with scenarios {
  with_tool(() => {
    expect run_command("-", input: "\nhot A") == refused(1, "line 2: A has no start line")
    expect run_command("-", input: [0xff]) == refused(1, "the plant isn't in UTF-8")
    expect run_command("x") == refused(2, "\"x\": no such file or folder")
  })
}

test "flagged exchangers are listed, by the plant's minimum or the option's" with scenarios {
  with_tool(() => {
    expect run_command("plant.txt").stderr
      == "heatgrid: E4 has a gap of 7.17 °C, below the minimum of 8 °C\n"
    expect run_command("plant.txt --minimum-gap 7").stderr == ""
    expect run_command("plant.txt --minimum-gap 10.5").stderr.lines().size == 2
    expect run_command("plant.txt --minimum-gap=-1").exit_code == 2
    expect run_command("-", input: "hot A\nstart 1\nper-degree 1")
      == refused(1, "the plant has no minimum-gap line, so add one or pass --minimum-gap")
  })
}
