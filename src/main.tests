// These tests run the real main on a simulated machine.
import server/scenarios {
  CommandResult, HostProcess, becomes_true, read_file, run_command, start_command, write_file,
}
import ./samples { inventory_csv, inventory_header, panels_csv }

pub const arguments = "panels.csv inventory.csv walk"

pub fn with_tool(scene: fn()) {
  scenarios.run(main, autostart: false, () => {
    write_file("panels.csv", panels_csv)
    write_file("inventory.csv", inventory_csv)
    scene()
  })
}

// The README's cage, with these labels on its four orders and this between PP and a panel's letter.
pub fn write_cage(labels: [Str] = ["XC-1", "XC-2", "XC-3", "XC-4"], hyphen: Str = "-") {
  var panels = "panel,port\n", orders: Text = inventory_header
  for letter in ["A", "B"] {
    for port in 1..=6 { panels.add("PP{hyphen}{letter},{port}\n") }
  }

  for at, label in labels {
    orders.add("WO-{101 + at},{label},PP-A,{at + 1},PP-B,{at + 1}\n")
  }

  write_file("panels.csv", panels)
  write_file("inventory.csv", orders)
}

pub fn failure(message: Str) -> CommandResult {
  CommandResult { exit_code: 2, stderr: "cagewalk: {message}\n" }
}

// What a piped run says on standard error, if it refused this many lines.
pub fn warning(refused: Int) -> Text {
  if refused == 0 { return "" }
  lines = if refused == 1 { "1 line was" } else { "{refused} lines were" }
  "cagewalk: {lines} refused, so the findings may be incomplete\n"
}

// Types the lines, and returns what's printed after the greeting.
pub fn answers(lines: [Str], exit_code: Int = 0, orders: Int = 2) -> Text {
  greeting =
    "{orders} ordered connections. Type each jumper as LABEL PANEL:PORT PANEL:PORT, or type help.\n"
  result = run_command(arguments, input: lines.join("\n"))
  refused = result.stdout.lines().count(line => line.starts_with("Refused: "))
  expect result.exit_code == exit_code and result.stderr == warning(refused)
  expect result.stdout.starts_with(greeting)
  result.stdout.trim_prefix(greeting).trim_end()
}

// Types the keys, and waits for the text to be among what's printed next.
pub fn press(process: HostProcess, keys: Str, expected: Str) {
  seen = process.terminal_output().size
  process.type_text(keys)
  expect becomes_true(1s, () => process.terminal_output()[seen..].contains(expected))
}

pub type InputKind = line_editor | plain_terminal | pipe
pub type Leaving = done | quit | end_of_input

// Starts a run, and gives it time to take the lines. Its input stays open.
pub fn start_typing(input: InputKind, lines: Str) -> HostProcess {
  term = if input is :plain_terminal { "dumb" } else { "xterm" }
  process = start_command("TERM={term} {arguments}", has_terminal: input is not :pipe)
  process.type_text(if input is :pipe { lines } else { lines.replace("\n", "\r") })
  scenarios.wait(1s)
  process
}

// Returns the exit code.
pub fn leave(process: HostProcess, input: InputKind, leaving: Leaving) -> Int? {
  match (leaving, input) {
    (:end_of_input, :line_editor) => process.type_text("\u{4}")
    (:end_of_input, _) => process.close_input()
    (_, :pipe) => process.type_text("{leaving.name}\n")
    else => process.type_text("{leaving.name}\r")
  }

  process.wait_for_exit(1s)
}

test "a file that can't be used is named" with scenarios {
  with_tool(() => {
    expect run_command("x inventory.csv walk") == failure("\"x\": no such file or folder")
    write_file("inventory.csv", inventory_csv + "WO-3,X3,A,3,C,3\n")
    expect run_command(arguments) == failure("inventory.csv, line 4: the room has no port C:3")
    write_file("panels.csv", "panel,port\nA,\n")
    expect run_command(arguments) == failure("panels.csv, line 2: port is blank")
  })
}

test "each jumper is answered, and the end lists what nobody found" with scenarios {
  with_tool(() => {
    expect answers(["X1 A:3 B:3", "", "- B:1 A:1", "Z A:1 B:4", "done", "X2 A:2 B:2"]) == """
      #1 moved: X1 A:3 B:3 (order WO-1 has the ends A:1 B:1)
      #2 mislabeled: - A:1 B:1 (order WO-1 has the label X1)
        now #1 unordered: X1 A:3 B:3; disputed, as it has the label of order WO-1
        To count #1 as moved, type reclassify 1.
      #3 unordered: Z A:1 B:4
        CONFLICT: A:1 is claimed by #2, #3
      missing: X2 A:2 B:2 (order WO-2)
      CONFLICT: A:1 is claimed by #2, #3
      0 matched, 1 mislabeled, 0 moved, 2 unordered; 1 missing; 1 port in conflict.
      The findings are saved in walk/findings.csv.
      """
  })
}

test "the technician can look back, and a mistake doesn't stop the walk" with scenarios {
  with_tool(() => {
    expect answers(["X1 A:1 B:9", "X1 A:1 B:1", "list", "missing"], exit_code: 3) == """
      Refused: the room has no port B:9.
      #1 matched: X1 A:1 B:1 (order WO-1)
      #1 matched: X1 A:1 B:1 (order WO-1)
      1 matched, 0 mislabeled, 0 moved, 0 unordered; 1 missing; 0 ports in conflict.
      missing: X2 A:2 B:2 (order WO-2)
      1 matched, 0 mislabeled, 0 moved, 0 unordered; 1 missing; 0 ports in conflict.
      The walk is paused. Run the same command to go on, and type done to end it.
      """
  })
}

test "removing a jumper frees its record and its ports, but not its number" with scenarios {
  with_tool(() => {
    _ = answers(["X1 A:1 B:1", "X1 A:1 B:3"], exit_code: 3)
    expect answers(
      ["remove 1", "remove 1", "remove 0", "remove -9223372036854775808"],
      exit_code: 3,
    ) == """
      Going on with this walk: 1 matched, 0 mislabeled, 0 moved, 1 unordered; 1 missing; 1 port in conflict.
      #1 removed: X1 A:1 B:1
        now #2 moved: X1 A:1 B:3 (order WO-1 has the ends A:1 B:1)
      Refused: there's no jumper #1.
      Refused: there's no jumper #0.
      Refused: there's no jumper #-9223372036854775808.
      The walk is paused. Run the same command to go on, and type done to end it.
      """
    expect answers(["X2 A:2 B:2", "done"]).contains("""
      #3 matched: X2 A:2 B:2 (order WO-2)
      1 matched, 0 mislabeled, 1 moved, 0 unordered; 0 missing; 0 ports in conflict.
      """)
  })
}

test "a refused line fails a piped run, but not one at a terminal" with scenarios {
  with_tool(() => {
    result = run_command(arguments, input: concat([[u8(0xff)], " A:1 B:1\nX2 A:2 B:2\ndone\n"]))
    expect result.exit_code == 1 and result.stdout.contains("Refused: the line isn't UTF-8.")
    expect result.stderr == "cagewalk: 1 line was refused, so the findings may be incomplete\n"

    process = start_command(arguments, has_terminal: true)
    press(process, "X1 A:1\r", "Refused")
    press(process, "done\r", "The findings are saved")
    expect process.wait_for_exit(1s) == 0
  })
}

test "help names each command, and a missing argument is refused" with scenarios {
  with_tool(() => {
    lines = answers(["help"], exit_code: 3).lines().map(line => copy line)
    name = each(
      "LABEL PANEL:PORT ?",
      "at PANEL",
      "remove N",
      "reclassify N",
      "list",
      "missing",
      "check PANEL",
      "done",
      "quit",
    )
    expect lines.any(line => line.starts_with(name))
    expect run_command("panels.csv inventory.csv").exit_code == 2
  })
}

test "a piped run that pauses warns of a refused line" with scenarios {
  with_tool(() => {
    result = run_command(arguments, input: "X1 A:1 B:9\nX2 A:2 B:2\n")
    expect result.exit_code == 3
    expect result.stderr == "cagewalk: 1 line was refused, so the findings may be incomplete\n"
  })
}

test "however a run ends, it warns of refused lines just if they were piped in" with scenarios {
  with_tool(() => {
    mistake = each("X1 A:1 B:9\n", "X1 A:1 a:1\n", "X1\n", "remove 9\n", "reclassify 1\n")
    refused = each(0..=2)
    ending = each("done\n", "quit\n", "")
    typed = "X2 A:2 B:2\n{mistake.repeat(refused)}{ending}"
    result = run_command(arguments, input: typed)
    expect result.stderr == warning(refused)
    expect result.exit_code == if ending == "done\n" { Int(refused > 0) } else { 3 }

    process = start_command("panels.csv inventory.csv other", has_terminal: true)
    process.type_text(typed.replace("\n", "\r") + "\u{4}")
    expect process.wait_for_exit(1s) == if ending == "done\n" { 0 } else { 3 }
    expect process.terminal_output().count("Refused: ") == refused
    expect not process.terminal_output().contains("cagewalk:")
  })
}

test "check lists a panel's skipped ports, and changes nothing" with scenarios {
  with_tool(() => {
    typed = ["check a", "Z A:1 B:4", "check A:", "X2 A:2 B:2", "check A", "check C"]
    expect answers(typed, exit_code: 3) == """
      not seen: A:1 X1 (order WO-1)
      not seen: A:2 X2 (order WO-2)
      2 not seen on A.
      #1 unordered: Z A:1 B:4
      not seen: A:2 X2 (order WO-2)
      1 not seen on A.
      #2 matched: X2 A:2 B:2 (order WO-2)
      0 not seen on A.
      Refused: the room has no panel C.
      The walk is paused. Run the same command to go on, and type done to end it.
      """
    expect read_file("walk/steps.txt") == "Z A:1 B:4\nX2 A:2 B:2\n"
  })
}

test "check and untraced jumpers go by the inventory's order" with scenarios {
  with_tool(() => {
    write_cage()
    write_file(
      "inventory.csv",
      inventory_header + """
        WO-102,XC-2,PP-B,2,PP-A,1
        WO-101,XC-1,PP-A,1,PP-B,1
        WO-103,XC-3,PP-A,5,PP-A,4
        """,
    )
    typed = """
      check PP-A
      - PP-A:1 ?
      XC-3 PP-A:5 ?
      XC-3 PP-A:4 ?
      check PP-A
      done
      """
    expect answers(typed.lines(), orders: 3) == """
      not seen: PP-A:1 XC-2 (order WO-102)
      not seen: PP-A:1 XC-1 (order WO-101)
      not seen: PP-A:4 XC-3 (order WO-103)
      not seen: PP-A:5 XC-3 (order WO-103)
      4 not seen on PP-A.
      #1 untraced: - PP-A:1 ? (order WO-102 has the ends PP-A:1 PP-B:2)
      #2 untraced: XC-3 PP-A:5 ? (order WO-103 has the ends PP-A:4 PP-A:5)
      #2 matched: XC-3 PP-A:4 PP-A:5 (order WO-103)
      0 not seen on PP-A.
      missing: XC-1 PP-A:1 PP-B:1 (order WO-101)
      #1 untraced: - PP-A:1 ? (order WO-102 has the ends PP-A:1 PP-B:2)
      1 matched, 0 mislabeled, 0 moved, 0 unordered, 1 untraced; 1 missing; 0 ports in conflict.
      The findings are saved in walk/findings.csv.
      """
  })
}
