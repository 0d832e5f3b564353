// When the steps and the findings are saved, and what a failure or a second run leaves of them.
import server/scenarios {
  becomes_true, check_all_or_nothing, check_concurrent, power_loss, read_file, run_command,
  set_disk_fault, start_command, write_file,
}
import ../main { answers, arguments, failure, with_tool }
import ../samples { inventory_csv }

test "the findings are saved only when the walk is ended" with scenarios {
  with_tool(() => {
    _ = answers(["X1 A:1 B:1", each("quit", "")], exit_code: 3)
    expect read_file("walk/findings.csv") is none
    _ = answers(["done"])
    expect read_file("walk/findings.csv") is some(sheet) and sheet.contains("missing,,,,,WO-2")
  })
}

test "the findings aren't saved over an input" with scenarios {
  with_tool(() => {
    write_file("findings.csv", inventory_csv)
    expect run_command("panels.csv findings.csv .", input: "done")
      == failure("findings.csv is an input, and the walk would be saved over it")
  })
}

test "a jumper that was answered survives a power cut" with scenarios {
  with_tool(() => {
    process = start_command(arguments, has_terminal: true)
    process.type_text("X1 A:1 B:1\r")
    expect becomes_true(1s, () => process.terminal_output().contains("#1 matched"))
    power_loss()
    expect answers(["X2 A:2 B:2", "done"]) == """
      Going on with this walk: 1 matched, 0 mislabeled, 0 moved, 0 unordered; 1 missing; 0 ports in conflict.
      #2 matched: X2 A:2 B:2 (order WO-2)
      2 matched, 0 mislabeled, 0 moved, 0 unordered; 0 missing; 0 ports in conflict.
      The findings are saved in walk/findings.csv.
      """
  })
}

test "a jumper that can't be saved isn't answered" with scenarios {
  with_tool(() => {
    _ = answers(["X1 A:1 B:1"], exit_code: 3)
    set_disk_fault(:full)
    result = run_command(arguments, input: "X2 A:2 B:2\ndone\n")
    expect result.exit_code == 2 and result.stderr.contains("steps.txt")
    expect not result.stdout.contains("#2")
    expect read_file("walk/steps.txt") == "X1 A:1 B:1\n"
  })
}

test "whatever fails, the findings are the old ones or the new ones" with scenarios {
  with_tool(() => {
    _ = answers(["done"])
    _ = answers(["X1 A:1 B:1"], exit_code: 3)
    check_all_or_nothing(arguments, input: "done\n")
  })
}

// Types the lines while anything may fail, and then the ones that weren't kept. Each has a line in
// its answer that begins with #, and is saved as its line of `steps`. An earlier run takes the
// first `earlier` of them, with no failure. Returns what the last run prints.
fn type_through_failures(typed: [Text], steps: [Text], earlier: Int = 0) -> Text {
  if earlier > 0 { _ = answers(typed[..earlier], exit_code: 3) }
  result = simulate(() => run_command(arguments, input: typed[earlier..].join("")))
  answered = earlier + result.stdout.lines().count(line => line.starts_with("#"))
  power_loss()

  saved = read_file("walk/steps.txt") else ""
  kept = saved.lines().size
  expect answered <= kept <= answered + 1 and saved == steps[..kept].join("")
  printed = answers(typed[kept..] + ["done"])
  expect read_file("walk/steps.txt") == steps.join("")
  printed
}

test "whatever fails, each step that was answered is kept, and none is cut short" with scenarios {
  with_tool(() => {
    steps: List<Text> = ["X2 A:1 B:1\n", "- A:3 B:1\n", "reclassify 1\n", "remove 2\n"]
    expect type_through_failures(steps, steps, earlier: each(0, 1))
      .contains("0 mislabeled, 1 moved, 0 unordered; 1 missing")
  })
}

test "whatever fails, each end that was answered is kept, and joined as it was" with scenarios {
  with_tool(() => {
    typed: List<Text> = ["X1 A:1 ?\n", "Z A:3 ?\n", "Z B:3 ?\n", "X1 B:1 ?\n", "Z A:3 B:3\n"]
    steps = typed.map(line => line.replace("X1 B:1 ?", "X1 A:1 B:1"))
    expect type_through_failures(typed, steps)
      .contains("1 matched, 0 mislabeled, 0 moved, 1 unordered;")
  })
}

test "a walk can be open in only one run" with scenarios {
  with_tool(() => {
    first = start_command(arguments, has_terminal: true)
    expect becomes_true(1s, () => first.terminal_output().contains("ordered connections"))
    expect run_command(arguments, input: "done")
      == failure("the walk in walk is open in another run")
    first.type_text("done\r")
    expect first.wait_for_exit(1s) == 0
  })
}

test "two runs at once can't save over each other's jumpers" with scenarios {
  with_tool(() => {
    check_concurrent(
      arguments,
      arguments,
      busy: ["another run"],
      first_input: "X1 A:1 B:1\ndone\n",
      second_input: "X2 A:1 B:2\ndone\n",
    )
  })
}
