// What --out saves, and what it never replaces.
import server/scenarios {
  CommandResult, check_all_or_nothing, main_host, read_file, run_command, write_file,
}
import ./main { refused, with_tool }
import ./samples { orange_juice_text, pasteurizer }
import ./sketch { Editor, Sketch }

// Puts a plant at `path`, and runs a command that would save over it.
fn expect_plant_kept(path: Str, plant: Str, command: Str, input: Str = "") {
  write_file(path, plant)
  expect run_command(command, input: input) == refused(2, "--out would overwrite a plant")
  expect read_file(path) == plant
}

test "--out saves what would have been printed" with scenarios {
  with_tool(() => {
    printed = run_command("plant.txt")
    expect run_command("plant.txt -o grid.svg") == CommandResult { stderr: printed.stderr }
    expect read_file("grid.svg") == printed.stdout
    expect run_command("plant.txt -o missing/grid.svg").exit_code == 3
  })
}

test "--report has the diagram's --out, warnings and exit codes" with scenarios {
  with_tool(() => {
    printed = run_command("plant.txt --report")
    expect printed.exit_code == 0 and printed.stderr == run_command("plant.txt").stderr
    expect printed.stdout.starts_with("hot Pasteurized juice: 95 to 4 °C\n")
    expect run_command("plant.txt --report -o out.txt") == CommandResult { stderr: printed.stderr }
    expect read_file("out.txt") == printed.stdout
    expect run_command("plant.txt --report -o missing/out.txt").exit_code == 3
    expect run_command("plant.txt --report -o plant.txt")
      == refused(2, "--out would overwrite the plant")
    expect run_command("- --report", input: "cold A\ntarget 9\nstart 2\nper-degree 3\ntarget 9")
      == refused(1, "line 5: target is given twice")
  })
}

test "a saved report leaves nothing of the one that it replaces" with scenarios {
  earlier = """
    hot Juice: 48 to 5 °C, cooler 9 kW
    cold Juice: -2 to 40 °C, heater 48 kW
    exchanger Pump #2: 120 kW, hot 48 to 8 °C, cold -2 to 28 °C, gap 10 °C
    recovered: 120 kW
    heating: 48 kW, least 48 kW
    cooling: 9 kW, least 9 kW
    pinch: hot 8 °C, cold -2 °C

    """
  stderr = "heatgrid: E2 has a gap of 15 °C, below the minimum of 25 °C\n"
  with_tool(() => {
    write_file("plant.txt", samples.peel_and_pulp)
    write_file("old.txt", earlier)
    expect run_command("plant.txt --report --out old.txt") == CommandResult { stderr }
    expect read_file("old.txt") == run_command("plant.txt --report").stdout
  })
}

test "neither the plant nor an earlier diagram is lost by a mistake" with scenarios {
  with_tool(() => {
    expect run_command("plant.txt -o ./plant.txt") == refused(2, "--out would overwrite the plant")
    expect read_file("plant.txt") == orange_juice_text

    write_file("grid.svg", "earlier")
    expect run_command("- -o grid.svg", input: "hot").exit_code == 1
    expect read_file("grid.svg") == "earlier"
  })
}

test "a plant isn't replaced, whether it's piped in, changed in a pipe or another" with scenarios {
  gap_line = "gap-for Regenerator 5\n"
  with_tool(() => {
    expect_plant_kept("plant.txt", orange_juice_text, "- -o plant.txt", input: orange_juice_text)
    expect_plant_kept("p.txt", pasteurizer(), "- --out p.txt", input: pasteurizer() + gap_line)

    // This is what a shell makes of --out *.txt.
    expect_plant_kept("other.txt", pasteurizer(1387) + gap_line, "--out other.txt plant.txt")
  })
}

test "a plant with mistakes isn't replaced, if it has a per-degree line" with scenarios {
  draft = each(
    "# unfinished\rhot Juice\r  per-degree 19\r",
    "\u{feff}per-degree",
    "warm Juice\n\u{a0}\tper-degree\u{3000}a lot",
  )
  with_tool(() => {
    expect_plant_kept("draft.txt", draft, "- --report --out draft.txt", input: pasteurizer())
  })
}

test "a file that can be written but not read might be a plant, so it's kept" with scenarios {
  with_tool(() => {
    main_host().edit_disk(disk => { disk.fixed_mode = 0o200 })  // Every file is write-only.
    expect run_command("- --report -o hidden.txt", input: pasteurizer()).exit_code == 0
    expect run_command("- -o hidden.txt", input: pasteurizer())
      == refused(3, "couldn't write the diagram: \"hidden.txt\": access is denied")

    main_host().edit_disk(disk => { disk.ignores_modes = true })
    expect read_file("hidden.txt") == run_command("- --report", input: pasteurizer()).stdout
  })
}

test "a file is replaced if it has no per-degree line, or isn't in UTF-8" with scenarios {
  contents = each(
    concat([""]),
    concat(["# per-degree 19\nheat per-degree 19\nper-degrees 19\nPer-degree 19\n"]),
    concat(["per-degree 19\n", [0xff]]),
  )
  with_tool(() => {
    write_file("out", contents)
    expect run_command("plant.txt -o out").exit_code == 0
    expect read_file("out") == run_command("plant.txt").stdout
  })
}

test "any plant is kept, and its diagram and its report are replaced" (
  sketched: Sketch,
  editor: Editor,
) with scenarios {
  plant = editor.saved(sketched.description().text())
  with_tool(() => {
    for options in ["", "--report"] {
      expect_plant_kept("any.txt", plant, "plant.txt {options} -o any.txt")

      expect run_command("any.txt {options} -o out").exit_code == 0
      expect run_command("plant.txt {options} -o out").exit_code == 0
      expect read_file("out") == run_command("plant.txt {options}").stdout
    }
  })
}

test "whatever fails, the saved diagram is the old one or the new one" with scenarios {
  with_tool(() => {
    write_file("grid.svg", "earlier")
    check_all_or_nothing("plant.txt -o grid.svg")
  })
}
