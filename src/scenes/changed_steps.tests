// What happens if steps.txt is edited or deleted during a run.
import server/scenarios {
  HostProcess, power_loss, read_file, read_file_bytes, remove_file, set_disk_fault, start_command,
  write_file,
}
import ../main { InputKind, Leaving, answers, arguments, leave, press, start_typing, with_tool }

test "a run that was left open doesn't save over a later walk in its folder" with scenarios {
  with_tool(() => {
    process = start_command(arguments, has_terminal: true)
    press(process, "X1 A:1 B:1\r", "#1 matched")

    // This is what's there once the folder has been moved away, and a new walk has taken its name.
    write_file("walk/steps.txt", "Z A:3 B:3\n")
    process.type_text("X2 A:2 B:2\r")
    exit_code = process.wait_for_exit(1s)
    expect read_file("walk/steps.txt") == "Z A:3 B:3\n"
    expect exit_code == 2 and not process.terminal_output().contains("#2")
    expect process.terminal_output().contains("walk/steps.txt has changed since this run")
  })
}

test "whatever is typed, a run saves nothing beside steps that aren't its own" with scenarios {
  with_tool(() => {
    _ = answers(["done"])
    own = each("", "X2 A:1 B:1\n")
    write_file("walk/steps.txt", own)
    process = start_command(arguments, has_terminal: true)
    press(process, "list\r", "in conflict.")

    others = each("Z A:3 B:3\n", "X2 A:1 B:1\nZ A:3 B:3\n", "X2 A:1 B:2\n")
    write_file("walk/steps.txt", others)
    write_file("walk/findings.csv", "the other walk's findings")
    process.type_text(each("done\r", "Q A:4 B:4\r", "remove 1\rdone\r"))
    expect process.wait_for_exit(1s) == 2
    expect read_file("walk/steps.txt") == others
    expect read_file("walk/findings.csv") == "the other walk's findings"
  })
}

test "however a run is left, steps that were edited aren't saved over" with scenarios {
  with_tool(() => {
    input = each(InputKind.all)
    process = start_typing(input, "X1 A:1 B:1\n")
    edited = each(concat([""]), concat(["Z A:3 B:3\n"]), concat([[u8(0xff)], " A:2 B:2\n"]))
    write_file("walk/steps.txt", edited)

    leaving = each(Leaving.all)
    expect leave(process, input, leaving) == if leaving is :done { 2 } else { 3 }
    expect read_file_bytes("walk/steps.txt") == edited
  })
}

test "steps that are deleted during a run are saved again" with scenarios {
  with_tool(() => {
    process = start_command(arguments, has_terminal: true)
    press(process, "X1 A:1 B:1\r", "#1 matched")
    remove_file("walk/steps.txt")
    press(process, "X2 A:2 B:2\r", "#2 matched")
    expect read_file("walk/steps.txt") == "X1 A:1 B:1\nX2 A:2 B:2\n"
  })
}

test "a walk whose steps were deleted goes on after quit or done" with scenarios {
  with_tool(() => {
    process = start_command(arguments, has_terminal: true)
    press(process, "X1 A:1 B:1\r", "#1 matched")
    remove_file("walk/steps.txt")
    (keys, exit_code) = each(("quit\r", 3), ("done\r", 0))
    process.type_text(keys)
    expect process.wait_for_exit(1s) == exit_code
    expect answers(["done"]).contains("1 matched, 0 mislabeled, 0 moved, 0 unordered; 1 missing")
  })
}

fn says_walk_is_kept(process: HostProcess) -> Bool {
  printed = process.stdout()
  printed.contains("The walk is paused") or printed.contains("The findings are saved")
}

test "however a run is left, a deleted steps.txt costs it no step" with scenarios {
  with_tool(() => {
    earlier = each("", "X1 A:1 ?\n", "Z A:3 B:3\nremove 1\n")
    later = each("", "X2 A:2 B:2\n")
    if earlier != "" { write_file("walk/steps.txt", earlier) }
    input = each(InputKind.all)
    process = start_typing(input, later)
    remove_file("walk/steps.txt")

    leaving = each(Leaving.all)
    expect leave(process, input, leaving) == if leaving is :done { 0 } else { 3 }
    expect says_walk_is_kept(process)
    power_loss()
    steps = earlier + later
    expect read_file("walk/steps.txt") == if steps == "" { none } else { steps }
  })
}

test "a signal at the prompt doesn't cost a walk its deleted steps" with scenarios {
  with_tool(() => {
    process = start_typing(:line_editor, "X1 A:1 B:1\n")
    remove_file("walk/steps.txt")
    process.signal(each(:hup, :term, :int))
    expect process.wait_for_exit(1s) is not none and not says_walk_is_kept(process)
    expect read_file("walk/steps.txt") == "X1 A:1 B:1\n"
  })
}

test "if deleted steps can't be saved again, nothing is called paused or saved" with scenarios {
  with_tool(() => {
    input = each(InputKind.all)
    process = start_typing(input, "X1 A:1 B:1\n")
    remove_file("walk/steps.txt")
    set_disk_fault(each(:full, :error, :error_after(1)))
    expect leave(process, input, each(Leaving.all)) == 2 and not says_walk_is_kept(process)
    expect (process.stdout() + process.stderr()).contains("steps.txt")
    expect read_file("walk/findings.csv") is none
  })
}
