// Going on with a walk after its steps, the inventory or the panels have changed.
import io
import server/scenarios { read_file, read_file_bytes, run_command, write_file }
import ../main { answers, arguments, failure, with_tool, write_cage }
import ../samples { inventory_header, lost_port, panels_csv }

test "steps that were edited by hand are added to, or else named" with scenarios {
  with_tool(() => {
    _ = answers(["done"])
    write_file("walk/steps.txt", "X1 A:1 B:1")
    _ = answers(["X2 A:2 B:2", "done"])
    expect read_file("walk/steps.txt") == "X1 A:1 B:1\nX2 A:2 B:2\n"
    write_file("walk/steps.txt", "X1 A:1 B:9\n")
    expect run_command(arguments) == failure("walk/steps.txt, line 1: {lost_port("B:9", 1)}")
  })
}

test "steps that can't be read aren't saved over" with scenarios {
  with_tool(() => {
    damaged = concat(["X1 A:1 B:1\n", [u8(0xff)], " A:2 B:2\n"])
    write_file("walk/steps.txt", damaged)
    result = run_command(arguments, input: "Z A:3 B:3\ndone\n")
    expect result.exit_code == 2 and result.stdout == "" and result.stderr.contains("steps.txt")
    expect read_file_bytes("walk/steps.txt") == damaged
  })
}

test "a resumed walk keeps its numbers and ends, though the inventory has changed" with scenarios {
  with_tool(() => {
    write_cage()
    typed = """
      XC-1 PP-A:1 ?
      XC-1 PP-B:1 ?
      XC-2 PP-A:2 ?
      XC-2 PP-B:5 ?
      XC-4 PP-A:6 ?
      XC-3 PP-A:3 ?
      remove 4
      """
    expect answers(typed.lines(), exit_code: 3, orders: 4) == """
      #1 untraced: XC-1 PP-A:1 ? (order WO-101 has the ends PP-A:1 PP-B:1)
      #1 matched: XC-1 PP-A:1 PP-B:1 (order WO-101)
      #2 untraced: XC-2 PP-A:2 ? (order WO-102 has the ends PP-A:2 PP-B:2)
      #3 untraced: XC-2 PP-B:5 ?; its label is also at PP-A:2
      #4 untraced: XC-4 PP-A:6 ? (order WO-104 has the ends PP-A:4 PP-B:4)
      #5 untraced: XC-3 PP-A:3 ? (order WO-103 has the ends PP-A:3 PP-B:3)
      #4 removed: XC-4 PP-A:6 ?
      The walk is paused. Run the same command to go on, and type done to end it.
      """

    write_file(
      "inventory.csv",
      inventory_header + """
        WO-101,XC-1,PP-A,1,PP-B,6
        WO-102,XC-2,PP-A,2,PP-B,5
        WO-103,XC-3,PP-A,3,PP-B,3
        WO-104,XC-4,PP-A,4,PP-B,4
        """,
    )
    later = """
      list
      XC-3 PP-B:3 ?
      XC-2 PP-B:5 ?
      XC-2 PP-A:2 PP-B:5
      XC-4 PP-A:4 PP-B:4
      done
      """
    expect answers(later.lines(), orders: 4) == """
      Going on with this walk: 0 matched, 0 mislabeled, 1 moved, 0 unordered, 3 untraced; 1 missing; 0 ports in conflict.
      #1 moved: XC-1 PP-A:1 PP-B:1 (order WO-101 has the ends PP-A:1 PP-B:6)
      #2 untraced: XC-2 PP-A:2 ? (order WO-102 has the ends PP-A:2 PP-B:5); its label is also at PP-B:5
      #3 untraced: XC-2 PP-B:5 ?; its label is also at PP-A:2
      #5 untraced: XC-3 PP-A:3 ? (order WO-103 has the ends PP-A:3 PP-B:3)
      0 matched, 0 mislabeled, 1 moved, 0 unordered, 3 untraced; 1 missing; 0 ports in conflict.
      #5 matched: XC-3 PP-A:3 PP-B:3 (order WO-103)
      Already recorded as #3.
      #2 matched: XC-2 PP-A:2 PP-B:5 (order WO-102)
        #3 was its other end.
      #6 matched: XC-4 PP-A:4 PP-B:4 (order WO-104)
      3 matched, 0 mislabeled, 1 moved, 0 unordered; 0 missing; 0 ports in conflict.
      The findings are saved in walk/findings.csv.
      """
  })
}

test "a walk goes on after a removed jumper's port is taken out of the panels" with scenarios {
  with_tool(() => {
    _ = answers(["Z A:4 B:4", "X1 A:1 B:1", "X2 A:2 B:2", "remove 1"], exit_code: 3)
    write_file("panels.csv", panels_csv.replace("A,4\n", ""))
    expect answers(["done"]).contains("2 matched, 0 mislabeled, 0 moved, 0 unordered; 0 missing")
  })
}

test "the refusal for a lost port names the lowest-numbered jumper that's in it" with scenarios {
  with_tool(() => {
    write_cage()
    typed = ["XC-1 PP-A:1 ?", "XC-1 PP-B:1 ?", "NEW PP-A:6 PP-B:6", "XC-2 PP-A:2 PP-B:2"]
    _ = answers(typed, exit_code: 3, orders: 4)
    write_file("panels.csv", io.read_text("panels.csv").replace("PP-A,6\n", ""))
    lost = "the room has no port PP-A:6; put the port back, or take out jumper"
    expect run_command(arguments, input: "done\n")
      == failure("walk/steps.txt, line 3: {lost} #2 by adding remove 2 as this file's last line")

    io.append_lines("walk/steps.txt", "remove 2\nOLD PP-A:6 ?\nTMP PP-A:6 PP-B:5\n")
    expect run_command(arguments, input: "done\n")
      == failure("walk/steps.txt, line 6: {lost} #4 by adding remove 4 as this file's last line")
  })
}

test "ends that were joined in a lost port still use up their numbers" with scenarios {
  with_tool(() => {
    write_cage()
    write_file("panels.csv", io.read_text("panels.csv").replace("PP-A,6\n", ""))
    write_file(
      "walk/steps.txt",
      "NEW PP-A:6 ?\nNEW PP-B:6 ?\nnew pp-a:6 PP-B:6\nXC-2 PP-A:2 PP-B:2\nremove 1",
    )
    expect answers(["list", "XC-1 PP-A:1 PP-B:1", "done"], orders: 4) == """
      Going on with this walk: 1 matched, 0 mislabeled, 0 moved, 0 unordered; 3 missing; 0 ports in conflict.
      #3 matched: XC-2 PP-A:2 PP-B:2 (order WO-102)
      1 matched, 0 mislabeled, 0 moved, 0 unordered; 3 missing; 0 ports in conflict.
      #4 matched: XC-1 PP-A:1 PP-B:1 (order WO-101)
      missing: XC-3 PP-A:3 PP-B:3 (order WO-103)
      missing: XC-4 PP-A:4 PP-B:4 (order WO-104)
      2 matched, 0 mislabeled, 0 moved, 0 unordered; 2 missing; 0 ports in conflict.
      The findings are saved in walk/findings.csv.
      """
  })
}
