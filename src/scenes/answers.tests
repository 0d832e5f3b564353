// The answers to whole jumpers, and to remove, list, missing, check, help and done.
import server/scenarios { read_file, write_file }
import ../main { answers, with_tool, write_cage }
import ../samples { inventory_header }

test "each jumper is answered, and the end lists what nobody found" with scenarios {
  with_tool(() => {
    expect answers(["X1 A:3 B:3", "", "- B:1 A:1", "Z A:1 B:4", "done", "X2 A:2 B:2"]) == """
      #1 moved: X1 A:3 B:3 (order WO-1 has the ends A:1 B:1)
      #2 mislabeled: - A:1 B:1 (order WO-1 has the label X1)
        now #1 unordered: X1 A:3 B:3; disputed, as it has the label of order WO-1
        To count #1 as moved, type reclassify 1.
      #3 unordered: Z A:1 B:4
        CONFLICT: A:1 is claimed by #2, #3
      missing: X2 A:2 B:2 (order WO-2)
      CONFLICT: A:1 is claimed by #2, #3
      0 matched, 1 mislabeled, 0 moved, 2 unordered; 1 missing; 1 port in conflict.
      The findings are saved in walk/findings.csv.
      """
  })
}

test "the technician can look back, and a mistake doesn't stop the walk" with scenarios {
  with_tool(() => {
    expect answers(["X1 A:1 B:9", "X1 A:1 B:1", "list", "missing"], exit_code: 3) == """
      Refused: the room has no port B:9.
      #1 matched: X1 A:1 B:1 (order WO-1)
      #1 matched: X1 A:1 B:1 (order WO-1)
      1 matched, 0 mislabeled, 0 moved, 0 unordered; 1 missing; 0 ports in conflict.
      missing: X2 A:2 B:2 (order WO-2)
      1 matched, 0 mislabeled, 0 moved, 0 unordered; 1 missing; 0 ports in conflict.
      The walk is paused. Run the same command to go on, and type done to end it.
      """
  })
}

test "removing a jumper frees its record and its ports, but not its number" with scenarios {
  with_tool(() => {
    _ = answers(["X1 A:1 B:1", "X1 A:1 B:3"], exit_code: 3)
    expect answers(
      ["remove 1", "remove 1", "remove 0", "remove -9223372036854775808"],
      exit_code: 3,
    ) == """
      Going on with this walk: 1 matched, 0 mislabeled, 0 moved, 1 unordered; 1 missing; 1 port in conflict.
      #1 removed: X1 A:1 B:1
        now #2 moved: X1 A:1 B:3 (order WO-1 has the ends A:1 B:1)
      Refused: there's no jumper #1.
      Refused: there's no jumper #0.
      Refused: there's no jumper #-9223372036854775808.
      The walk is paused. Run the same command to go on, and type done to end it.
      """
    expect answers(["X2 A:2 B:2", "done"]).contains("""
      #3 matched: X2 A:2 B:2 (order WO-2)
      1 matched, 0 mislabeled, 1 moved, 0 unordered; 0 missing; 0 ports in conflict.
      """)
  })
}

test "check lists a panel's skipped ports, and changes nothing" with scenarios {
  with_tool(() => {
    typed = ["check a", "Z A:1 B:4", "check A:", "X2 A:2 B:2", "check A", "check C"]
    expect answers(typed, exit_code: 3) == """
      not seen: A:1 X1 (order WO-1)
      not seen: A:2 X2 (order WO-2)
      2 not seen on A.
      #1 unordered: Z A:1 B:4
      not seen: A:2 X2 (order WO-2)
      1 not seen on A.
      #2 matched: X2 A:2 B:2 (order WO-2)
      0 not seen on A.
      Refused: the room has no panel C.
      The walk is paused. Run the same command to go on, and type done to end it.
      """
    expect read_file("walk/steps.txt") == "Z A:1 B:4\nX2 A:2 B:2\n"
  })
}

test "check and untraced jumpers go by the inventory's order" with scenarios {
  with_tool(() => {
    write_cage()
    write_file(
      "inventory.csv",
      inventory_header + """
        WO-102,XC-2,PP-B,2,PP-A,1
        WO-101,XC-1,PP-A,1,PP-B,1
        WO-103,XC-3,PP-A,5,PP-A,4
        """,
    )
    typed = """
      check PP-A
      - PP-A:1 ?
      XC-3 PP-A:5 ?
      XC-3 PP-A:4 ?
      check PP-A
      done
      """
    expect answers(typed.lines(), orders: 3) == """
      not seen: PP-A:1 XC-2 (order WO-102)
      not seen: PP-A:1 XC-1 (order WO-101)
      not seen: PP-A:4 XC-3 (order WO-103)
      not seen: PP-A:5 XC-3 (order WO-103)
      4 not seen on PP-A.
      #1 untraced: - PP-A:1 ? (order WO-102 has the ends PP-A:1 PP-B:2)
      #2 untraced: XC-3 PP-A:5 ? (order WO-103 has the ends PP-A:4 PP-A:5)
      #2 matched: XC-3 PP-A:4 PP-A:5 (order WO-103)
      0 not seen on PP-A.
      missing: XC-1 PP-A:1 PP-B:1 (order WO-101)
      #1 untraced: - PP-A:1 ? (order WO-102 has the ends PP-A:1 PP-B:2)
      1 matched, 0 mislabeled, 0 moved, 0 unordered, 1 untraced; 1 missing; 0 ports in conflict.
      The findings are saved in walk/findings.csv.
      """
  })
}

test "a jumper that's typed twice is in conflict until one is removed" with scenarios {
  with_tool(() => {
    write_cage()
    typed = ["XC-1 PP-A:1 PP-B:1", "", "  ", "XC-1 PP-B:1 PP-A:1", "Done", "XC-2 PP-A:2 PP-B:2"]
    expect answers(typed, orders: 4) == """
      #1 matched: XC-1 PP-A:1 PP-B:1 (order WO-101)
      #2 unordered: XC-1 PP-A:1 PP-B:1
        CONFLICT: PP-A:1 is claimed by #1, #2
        CONFLICT: PP-B:1 is claimed by #1, #2
      missing: XC-2 PP-A:2 PP-B:2 (order WO-102)
      missing: XC-3 PP-A:3 PP-B:3 (order WO-103)
      missing: XC-4 PP-A:4 PP-B:4 (order WO-104)
      CONFLICT: PP-A:1 is claimed by #1, #2
      CONFLICT: PP-B:1 is claimed by #1, #2
      1 matched, 0 mislabeled, 0 moved, 1 unordered; 3 missing; 2 ports in conflict.
      The findings are saved in walk/findings.csv.
      """
    expect answers(["remove #1", "XC-2 PP-A:2 PP-B:2", "done"], orders: 4) == """
      Going on with this walk: 1 matched, 0 mislabeled, 0 moved, 1 unordered; 3 missing; 2 ports in conflict.
      #1 removed: XC-1 PP-A:1 PP-B:1
        now #2 matched: XC-1 PP-A:1 PP-B:1 (order WO-101)
      #3 matched: XC-2 PP-A:2 PP-B:2 (order WO-102)
      missing: XC-3 PP-A:3 PP-B:3 (order WO-103)
      missing: XC-4 PP-A:4 PP-B:4 (order WO-104)
      2 matched, 0 mislabeled, 0 moved, 0 unordered; 2 missing; 0 ports in conflict.
      The findings are saved in walk/findings.csv.
      """
  })
}

test "help lists the commands, and explains short ports and single ends" with scenarios {
  with_tool(() => {
    write_cage()
    expect answers(["help"], exit_code: 3, orders: 4) == """
      LABEL PANEL:PORT PANEL:PORT  record a jumper, with - for the label if it has none
      LABEL PANEL:PORT ?           record one end of a jumper that you haven't traced
      at PANEL                     set the current panel, and then type its ports as :PORT
      remove N                     take back jumper number N
      reclassify N                 count a disputed jumper as moved, or undo that
      list                         show the jumpers and conflicts so far
      missing                      show the connections not found yet, and the untraced jumpers
      check PANEL                  show the panel's ordered ports that no jumper is in
      done                         end the walk, and save the findings
      quit                         pause the walk, to go on with it later
      Tab completes a port's name.
      Either end may be short, as in XC-1 :1 :2. Full names still work, and don't change the panel.
      There's no current panel when a run begins, or after at is given a name that the room lacks.
      One end is an untraced jumper, unless a jumper already has its label and port. It becomes
      whole when its ordered far end is typed with the same label, or when you type both ends.
      Until then it can only get a record that no whole jumper has, which then isn't missing.
      The walk is paused. Run the same command to go on, and type done to end it.
      """
  })
}
