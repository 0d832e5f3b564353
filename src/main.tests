// These tests run the real main on a simulated machine. They're about its arguments, its warning
// and its exit code. Each other subject has a file in scenes/, which uses the helpers below.
import server/scenarios {
  CommandResult, HostProcess, becomes_true, run_command, start_command, write_file,
}
import ./samples { inventory_csv, inventory_header, panels_csv }

pub const arguments = "panels.csv inventory.csv walk"

pub fn with_tool(scene: fn()) {
  scenarios.run(main, autostart: false, () => {
    write_file("panels.csv", panels_csv)
    write_file("inventory.csv", inventory_csv)
    scene()
  })
}

// The README's cage, with these labels on its four orders and this between PP and a panel's letter.
pub fn write_cage(labels: [Str] = ["XC-1", "XC-2", "XC-3", "XC-4"], hyphen: Str = "-") {
  var panels = "panel,port\n", orders: Text = inventory_header
  for letter in ["A", "B"] {
    for port in 1..=6 { panels.add("PP{hyphen}{letter},{port}\n") }
  }

  for at, label in labels {
    orders.add("WO-{101 + at},{label},PP-A,{at + 1},PP-B,{at + 1}\n")
  }

  write_file("panels.csv", panels)
  write_file("inventory.csv", orders)
}

pub fn failure(message: Str) -> CommandResult {
  CommandResult { exit_code: 2, stderr: "cagewalk: {message}\n" }
}

// What a piped run says on standard error, if it refused this many lines.
pub fn warning(refused: Int) -> Text {
  if refused == 0 { return "" }
  lines = if refused == 1 { "1 line was" } else { "{refused} lines were" }
  "cagewalk: {lines} refused, so the findings may be incomplete\n"
}

// Types the lines, and returns what's printed after the greeting.
pub fn answers(lines: [Str], exit_code: Int = 0, orders: Int = 2) -> Text {
  ordered = if orders == 1 { "1 ordered connection" } else { "{orders} ordered connections" }
  greeting = "{ordered}. Type each jumper as LABEL PANEL:PORT PANEL:PORT, or type help.\n"
  result = run_command(arguments, input: lines.join("\n"))
  refused = result.stdout.lines().count(line => line.starts_with("Refused: "))
  expect result.exit_code == exit_code and result.stderr == warning(refused)
  expect result.stdout.starts_with(greeting)
  result.stdout.trim_prefix(greeting).trim_end()
}

// Types the keys, and waits for the text to be among what's printed next.
pub fn press(process: HostProcess, keys: Str, expected: Str) {
  seen = process.terminal_output().size
  process.type_text(keys)
  expect becomes_true(1s, () => process.terminal_output()[seen..].contains(expected))
}

pub type InputKind = line_editor | plain_terminal | pipe
pub type Leaving = done | quit | end_of_input

// Starts a run, and gives it time to take the lines. Its input stays open.
pub fn start_typing(input: InputKind, lines: Str) -> HostProcess {
  term = if input is :plain_terminal { "dumb" } else { "xterm" }
  process = start_command("TERM={term} {arguments}", has_terminal: input is not :pipe)
  process.type_text(if input is :pipe { lines } else { lines.replace("\n", "\r") })
  scenarios.wait(1s)
  process
}

// Returns the exit code.
pub fn leave(process: HostProcess, input: InputKind, leaving: Leaving) -> Int? {
  match (leaving, input) {
    (:end_of_input, :line_editor) => process.type_text("\u{4}")
    (:end_of_input, _) => process.close_input()
    (_, :pipe) => process.type_text("{leaving.name}\n")
    else => process.type_text("{leaving.name}\r")
  }

  process.wait_for_exit(1s)
}

test "help names each command, and a missing argument is refused" with scenarios {
  with_tool(() => {
    lines = answers(["help"], exit_code: 3).lines().map(line => copy line)
    name = each(
      "LABEL PANEL:PORT ?",
      "at PANEL",
      "remove N",
      "reclassify N",
      "list",
      "missing",
      "check PANEL",
      "done",
      "quit",
    )
    expect lines.any(line => line.starts_with(name))
    expect run_command("panels.csv inventory.csv").exit_code == 2
  })
}

test "a file that can't be used is named" with scenarios {
  with_tool(() => {
    expect run_command("x inventory.csv walk") == failure("\"x\": no such file or folder")
    write_file("inventory.csv", inventory_csv + "WO-3,X3,A,3,C,3\n")
    expect run_command(arguments) == failure("inventory.csv, line 4: the room has no port C:3")
    write_file("panels.csv", "panel,port\nA,\n")
    expect run_command(arguments) == failure("panels.csv, line 2: port is blank")
  })
}

test "an inventory that orders the same ends twice is refused" with scenarios {
  with_tool(() => {
    write_cage()
    io.append_lines("inventory.csv", "WO-105,XC-5,pp-b,2,pp-a,2\n")
    expect run_command(arguments, input: "done\n")
      == failure("inventory.csv, line 6: order WO-102 already has the ends PP-A:2 PP-B:2")
  })
}

test "a refused line fails a piped run, but not one at a terminal" with scenarios {
  with_tool(() => {
    result = run_command(arguments, input: concat([[u8(0xff)], " A:1 B:1\nX2 A:2 B:2\ndone\n"]))
    expect result.exit_code == 1 and result.stdout.contains("Refused: the line isn't UTF-8.")
    expect result.stderr == "cagewalk: 1 line was refused, so the findings may be incomplete\n"

    process = start_command(arguments, has_terminal: true)
    press(process, "X1 A:1\r", "Refused")
    press(process, "done\r", "The findings are saved")
    expect process.wait_for_exit(1s) == 0
  })
}

test "a piped run that pauses warns of a refused line" with scenarios {
  with_tool(() => {
    result = run_command(arguments, input: "X1 A:1 B:9\nX2 A:2 B:2\n")
    expect result.exit_code == 3
    expect result.stderr == "cagewalk: 1 line was refused, so the findings may be incomplete\n"
  })
}

test "however a run ends, it warns of refused lines just if they were piped in" with scenarios {
  with_tool(() => {
    mistake = each("X1 A:1 B:9\n", "X1 A:1 a:1\n", "X1\n", "remove 9\n", "reclassify 1\n")
    refused = each(0..=2)
    ending = each("done\n", "quit\n", "")
    typed = "X2 A:2 B:2\n{mistake.repeat(refused)}{ending}"
    result = run_command(arguments, input: typed)
    expect result.stderr == warning(refused)
    expect result.exit_code == if ending == "done\n" { Int(refused > 0) } else { 3 }

    process = start_command("panels.csv inventory.csv other", has_terminal: true)
    process.type_text(typed.replace("\n", "\r") + "\u{4}")
    expect process.wait_for_exit(1s) == if ending == "done\n" { 0 } else { 3 }
    expect process.terminal_output().count("Refused: ") == refused
    expect not process.terminal_output().contains("cagewalk:")
  })
}
