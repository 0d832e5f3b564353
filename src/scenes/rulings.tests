// Reclassifying a disputed jumper, and the question that a terminal asks first.
import server/scenarios { read_file, start_command }
import ../main { answers, arguments, press, with_tool, write_cage }

test "two jumpers with each other's labels can be reclassified as moved, and back" with scenarios {
  with_tool(() => {
    expect answers(["X2 A:1 B:1", "X1 A:2 B:2", "reclassify 1", "done"]) == """
      #1 mislabeled: X2 A:1 B:1 (order WO-1 has the label X1); disputed, as it has the label of order WO-2
        To count #1 as moved, type reclassify 1.
      #2 mislabeled: X1 A:2 B:2 (order WO-2 has the label X2); disputed, as it has the label of order WO-1
        To count #2 as moved, type reclassify 2.
      #1 moved: X2 A:1 B:1 (order WO-2 has the ends A:2 B:2); reclassified by the technician
        now #2 moved: X1 A:2 B:2 (order WO-1 has the ends A:1 B:1)
      0 matched, 0 mislabeled, 2 moved, 0 unordered; 0 missing; 0 ports in conflict.
      The findings are saved in walk/findings.csv.
      """
    expect read_file("walk/findings.csv") is some(sheet)
      and sheet.contains("moved,1,X2,A:1,B:1,WO-2,X2,A:2,B:2,,reclassified by the technician")
    expect answers(["reclassify 1", "done"]).contains("0 matched, 2 mislabeled, 0 moved")
  })
}

test "only a disputed jumper can be reclassified" with scenarios {
  with_tool(() => {
    _ = answers(["X1 A:1 B:1", "X1 A:2 B:2", "Z A:3 B:3"], exit_code: 3)
    number = each(1..=3)
    expect answers(["reclassify {number}"], exit_code: 3)
      .contains("Refused: #{number} isn't disputed.")
    expect answers(["reclassify 4"], exit_code: 3).contains("Refused: there's no jumper #4.")
    expect read_file("walk/steps.txt") is some(steps) and not steps.contains("reclassify")
  })
}

test "at a terminal, a jumper is reclassified only after a yes" with scenarios {
  with_tool(() => {
    _ = answers(["X2 A:1 B:1", "X1 A:2 B:2"], exit_code: 3)
    process = start_command(arguments, has_terminal: true)
    question = "Reclassify #1 as moved, and so #2 as moved?"
    press(process, "reclassify 1\r", question)
    press(process, each("n\r", "\r", "\u{3}"), "Nothing is changed.")
    expect read_file("walk/steps.txt") == "X2 A:1 B:1\nX1 A:2 B:2\n"
    press(process, "reclassify 1\r", question)
    press(process, "y\r", "now #2 moved")
  })
}

test "a terminal without a line editor also asks before reclassifying" with scenarios {
  with_tool(() => {
    _ = answers(["X2 A:1 B:1"], exit_code: 3)
    process = start_command("TERM=dumb {arguments}", has_terminal: true)
    press(process, "reclassify 1\r", "Reclassify #1 as moved? [y/N]")
    press(process, "X1 A:2 B:2\r", "Type y or n.")
    press(process, "n\r", "Nothing is changed.")
    expect read_file("walk/steps.txt") == "X2 A:1 B:1\n"
  })
}

test "at any terminal, a ruling is saved just if the reply is yes" with scenarios {
  with_tool(() => {
    _ = answers(["X2 A:1 B:1"], exit_code: 3)
    process = start_command(
      "TERM={each("xterm", "dumb")} {arguments}",
      has_piped_output: each(false, true),
      has_terminal: true,
    )
    process.type_text("reclassify 1\r")
    scenarios.wait(1s)
    expect read_file("walk/steps.txt") == "X2 A:1 B:1\n"

    reply = each("y", "YES", "n", "No", "")
    process.type_text("{reply}\rquit\r")
    expect process.wait_for_exit(1s) == 3
    ruling = if reply is "y" | "YES" { "reclassify 1\n" } else { "" }
    expect read_file("walk/steps.txt") == "X2 A:1 B:1\n{ruling}"
  })
}

test "the question before a ruling leaves out an untraced jumper that gains a record"
    with scenarios {
  with_tool(() => {
    _ = answers(["X2 A:1 B:1", "- A:1 ?"], exit_code: 3)
    process = start_command(arguments, has_terminal: true)
    press(process, "reclassify 1\r", "Reclassify #1 as moved?")
    press(process, "y\r", "now #2 untraced: - A:1 ? (order WO-1 has the ends A:1 B:1)")
  })
}

test "a ruling can be undone once its rival is removed" with scenarios {
  with_tool(() => {
    _ = answers(["X1 A:3 B:3", "Z A:1 B:1", "reclassify 1", "remove 2"], exit_code: 3)
    process = start_command(arguments, has_terminal: true)
    press(process, "reclassify 1\r", "Undo the ruling on #1?")
    press(process, "y\r", "#1 moved: X1 A:3 B:3 (order WO-1 has the ends A:1 B:1)\r\n")
    press(process, "reclassify 1\r", "Refused: #1 isn't disputed.")
    press(process, "Z A:1 B:1\r", "#3 mislabeled")
  })
}

test "a ruling replaces an earlier one on its label, and can be undone" with scenarios {
  with_tool(() => {
    write_cage()
    typed = """
      XC-1 PP-A:2 PP-B:2
      XC-1 PP-A:3 PP-B:3
      reclassify 1
      RECLASSIFY #2
      reclassify 2
      reclassify two
      quit
      """
    expect answers(typed.lines(), exit_code: 3, orders: 4) == """
      #1 mislabeled: XC-1 PP-A:2 PP-B:2 (order WO-102 has the label XC-2); disputed, as it has the label of order WO-101
        To count #1 as moved, type reclassify 1.
      #2 mislabeled: XC-1 PP-A:3 PP-B:3 (order WO-103 has the label XC-3); disputed, as it has the label of order WO-101
        To count #2 as moved, type reclassify 2.
      #1 moved: XC-1 PP-A:2 PP-B:2 (order WO-101 has the ends PP-A:1 PP-B:1); reclassified by the technician
      #2 moved: XC-1 PP-A:3 PP-B:3 (order WO-101 has the ends PP-A:1 PP-B:1); reclassified by the technician
        now #1 mislabeled: XC-1 PP-A:2 PP-B:2 (order WO-102 has the label XC-2); disputed, as it has the label of order WO-101
        To count #1 as moved, type reclassify 1.
      #2 mislabeled: XC-1 PP-A:3 PP-B:3 (order WO-103 has the label XC-3); disputed, as it has the label of order WO-101
        To count #2 as moved, type reclassify 2.
      Refused: two isn't a jumper's number.
      The walk is paused. Run the same command to go on, and type done to end it.
      """
  })
}
