// Jumpers that are typed one end at a time.
import csv
import server/scenarios { read_file, write_file }
import ../main { answers, with_tool, write_cage }

test "a jumper with one end is untraced, in this run, the next and the findings" with scenarios {
  with_tool(() => {
    expect answers(["Z A:3 B:3", "Y b:3 ?", "- A:4 ?", "reclassify 2", "remove 3"], exit_code: 3)
      == """
        #1 unordered: Z A:3 B:3
        #2 untraced: Y B:3 ?
          CONFLICT: B:3 is claimed by #1, #2
        #3 untraced: - A:4 ?
        Refused: #2 isn't disputed.
        #3 removed: - A:4 ?
        The walk is paused. Run the same command to go on, and type done to end it.
        """
    expect answers(["done"]) == """
      Going on with this walk: 0 matched, 0 mislabeled, 0 moved, 1 unordered, 1 untraced; 2 missing; 1 port in conflict.
      missing: X1 A:1 B:1 (order WO-1)
      missing: X2 A:2 B:2 (order WO-2)
      #2 untraced: Y B:3 ?
      CONFLICT: B:3 is claimed by #1, #2
      0 matched, 0 mislabeled, 0 moved, 1 unordered, 1 untraced; 2 missing; 1 port in conflict.
      The findings are saved in walk/findings.csv.
      """
    expect read_file("walk/findings.csv") is some(sheet)
      and csv.rows(sheet, ',')[2].join(",") == "untraced,2,Y,B:3,?,,,,,B:3,"
  })
}

test "a cage is walked a panel at a time, and only what looks wrong is traced" with scenarios {
  with_tool(() => {
    write_cage()
    typed = """
      XC-1 PP-A:1 ?
      XC-2 PP-A:2 ?
      XC-3 PP-A:3 ?
      check PP-A
      xc-1 pp-b:1 ?
      XC-3 PP-B:5 ?
      check pp-b:
      missing
      XC-3 PP-B:5 PP-A:3
      done
      """
    expect answers(typed.lines(), orders: 4) == """
      #1 untraced: XC-1 PP-A:1 ? (order WO-101 has the ends PP-A:1 PP-B:1)
      #2 untraced: XC-2 PP-A:2 ? (order WO-102 has the ends PP-A:2 PP-B:2)
      #3 untraced: XC-3 PP-A:3 ? (order WO-103 has the ends PP-A:3 PP-B:3)
      not seen: PP-A:4 XC-4 (order WO-104)
      1 not seen on PP-A.
      #1 matched: xc-1 PP-A:1 PP-B:1 (order WO-101)
      #4 untraced: XC-3 PP-B:5 ?; its label is also at PP-A:3
      not seen: PP-B:2 XC-2 (order WO-102)
      not seen: PP-B:3 XC-3 (order WO-103)
      not seen: PP-B:4 XC-4 (order WO-104)
      3 not seen on PP-B.
      missing: XC-4 PP-A:4 PP-B:4 (order WO-104)
      #2 untraced: XC-2 PP-A:2 ? (order WO-102 has the ends PP-A:2 PP-B:2)
      #3 untraced: XC-3 PP-A:3 ? (order WO-103 has the ends PP-A:3 PP-B:3); its label is also at PP-B:5
      #4 untraced: XC-3 PP-B:5 ?; its label is also at PP-A:3
      1 matched, 0 mislabeled, 0 moved, 0 unordered, 3 untraced; 1 missing; 0 ports in conflict.
      #3 moved: XC-3 PP-A:3 PP-B:5 (order WO-103 has the ends PP-A:3 PP-B:3)
        #4 was its other end.
      missing: XC-4 PP-A:4 PP-B:4 (order WO-104)
      #2 untraced: XC-2 PP-A:2 ? (order WO-102 has the ends PP-A:2 PP-B:2)
      1 matched, 0 mislabeled, 1 moved, 0 unordered, 1 untraced; 1 missing; 0 ports in conflict.
      The findings are saved in walk/findings.csv.
      """
  })
}

test "a line with both ends completes the first untraced jumper with its label in each port"
    with scenarios {
  with_tool(() => {
    _ = answers(["Z A:3 ?", "- B:4 ?", "- A:4 ?", "- A:4 ?", "Y B:3 ?", "- B:1 ?"], exit_code: 3)
    expect answers(["z B:3 A:3", "- A:4 B:4", "X1 A:1 B:1", "remove 3", "remove 2"], exit_code: 3)
      == """
        Going on with this walk: 0 matched, 0 mislabeled, 0 moved, 0 unordered, 6 untraced; 1 missing; 1 port in conflict.
        #1 unordered: z A:3 B:3
          CONFLICT: B:3 is claimed by #1, #5
        #2 unordered: - A:4 B:4
          #3 was its other end.
          CONFLICT: A:4 is claimed by #2, #4
        #7 matched: X1 A:1 B:1 (order WO-1)
          now #6 untraced: - B:1 ?
          CONFLICT: B:1 is claimed by #6, #7
        Refused: there's no jumper #3.
        #2 removed: - A:4 B:4
        The walk is paused. Run the same command to go on, and type done to end it.
        """
  })
}

test "of the ends with one label, only the two that were ordered are joined" with scenarios {
  with_tool(() => {
    write_cage()
    typed = """
      XC-1 PP-A:5 ?
      XC-1 PP-A:1 ?
      XC-1 PP-B:5 ?
      XC-1 PP-B:1 ?
      list
      XC-1 PP-A:5 PP-B:5
      remove 2
      done
      """
    expect answers(typed.lines(), orders: 4) == """
      #1 untraced: XC-1 PP-A:5 ? (order WO-101 has the ends PP-A:1 PP-B:1)
      #2 untraced: XC-1 PP-A:1 ? (order WO-101 has the ends PP-A:1 PP-B:1); its label is also at PP-A:5
        now #1 untraced: XC-1 PP-A:5 ?; its label is also at PP-A:1
      #3 untraced: XC-1 PP-B:5 ?; its label is also at PP-A:5
      #2 matched: XC-1 PP-A:1 PP-B:1 (order WO-101)
      #1 untraced: XC-1 PP-A:5 ?; its label is also at PP-B:5
      #2 matched: XC-1 PP-A:1 PP-B:1 (order WO-101)
      #3 untraced: XC-1 PP-B:5 ?; its label is also at PP-A:5
      1 matched, 0 mislabeled, 0 moved, 0 unordered, 2 untraced; 3 missing; 0 ports in conflict.
      #1 unordered: XC-1 PP-A:5 PP-B:5
        #3 was its other end.
      #2 removed: XC-1 PP-A:1 PP-B:1
        now #1 moved: XC-1 PP-A:5 PP-B:5 (order WO-101 has the ends PP-A:1 PP-B:1)
      missing: XC-2 PP-A:2 PP-B:2 (order WO-102)
      missing: XC-3 PP-A:3 PP-B:3 (order WO-103)
      missing: XC-4 PP-A:4 PP-B:4 (order WO-104)
      0 matched, 0 mislabeled, 1 moved, 0 unordered; 3 missing; 0 ports in conflict.
      The findings are saved in walk/findings.csv.
      """
  })
}

test "an end that's met again is already recorded, unless it has no label" with scenarios {
  with_tool(() => {
    write_cage()
    typed = """
      XC-1 PP-A:1 PP-B:1
      XC-1 PP-B:1 ?
      OLD-7 PP-B:1 ?
      OLD-7 PP-B:1 ?
      - PP-A:6 ?
      - PP-A:6 ?
      - PP-B:6 ?
      - PP-B:6 PP-A:6
      OLD-8 PP-A:5 ?
      done
      """
    expect answers(typed.lines(), orders: 4) == """
      #1 matched: XC-1 PP-A:1 PP-B:1 (order WO-101)
      Already recorded as #1.
      #2 untraced: OLD-7 PP-B:1 ?
        CONFLICT: PP-B:1 is claimed by #1, #2
      Already recorded as #2.
      #3 untraced: - PP-A:6 ?
      #4 untraced: - PP-A:6 ?
        CONFLICT: PP-A:6 is claimed by #3, #4
      #5 untraced: - PP-B:6 ?
      #3 unordered: - PP-A:6 PP-B:6
        #5 was its other end.
        CONFLICT: PP-A:6 is claimed by #3, #4
      #6 untraced: OLD-8 PP-A:5 ?
      missing: XC-2 PP-A:2 PP-B:2 (order WO-102)
      missing: XC-3 PP-A:3 PP-B:3 (order WO-103)
      missing: XC-4 PP-A:4 PP-B:4 (order WO-104)
      #2 untraced: OLD-7 PP-B:1 ?
      #4 untraced: - PP-A:6 ?
      #6 untraced: OLD-8 PP-A:5 ?
      CONFLICT: PP-B:1 is claimed by #1, #2
      CONFLICT: PP-A:6 is claimed by #3, #4
      1 matched, 0 mislabeled, 0 moved, 1 unordered, 3 untraced; 3 missing; 2 ports in conflict.
      The findings are saved in walk/findings.csv.
      """
  })
}

test "an end that's already recorded isn't saved, and a label is checked first" with scenarios {
  with_tool(() => {
    write_file("walk/steps.txt", "TO B:2 A:3 ?\n")
    printed = answers(["TO B:2 A:3 ?", "X1 B:1 ?", "x1 b:1 ?", "x1 A:1 ?"], exit_code: 3)
      .lines()
      .map(line => copy line)
    expect printed[1].starts_with("Refused: the label has the port B:2 in it")
    expect printed[3] == "Already recorded as #2."
    expect read_file("walk/steps.txt") == "TO B:2 A:3 ?\nX1 B:1 ?\nx1 A:1 B:1\n"
  })
}

test "a step that changes an untraced jumper's record says so" with scenarios {
  with_tool(() => {
    write_cage()
    typed = """
      - PP-A:2 ?
      XC-2 PP-A:4 ?
      OLD-7 PP-B:3 ?
      XC-2 PP-A:6 PP-B:6
      OLD-7 PP-A:3 PP-B:3
      remove 4
      remove 2
      done
      """
    expect answers(typed.lines(), orders: 4) == """
      #1 untraced: - PP-A:2 ? (order WO-102 has the ends PP-A:2 PP-B:2)
      #2 untraced: XC-2 PP-A:4 ? (order WO-102 has the ends PP-A:2 PP-B:2)
        now #1 untraced: - PP-A:2 ?
      #3 untraced: OLD-7 PP-B:3 ? (order WO-103 has the ends PP-A:3 PP-B:3)
      #4 moved: XC-2 PP-A:6 PP-B:6 (order WO-102 has the ends PP-A:2 PP-B:2)
        now #2 untraced: XC-2 PP-A:4 ? (order WO-104 has the ends PP-A:4 PP-B:4)
      #3 mislabeled: OLD-7 PP-A:3 PP-B:3 (order WO-103 has the label XC-3)
      #4 removed: XC-2 PP-A:6 PP-B:6
        now #2 untraced: XC-2 PP-A:4 ? (order WO-102 has the ends PP-A:2 PP-B:2)
      #2 removed: XC-2 PP-A:4 ?
        now #1 untraced: - PP-A:2 ? (order WO-102 has the ends PP-A:2 PP-B:2)
      missing: XC-1 PP-A:1 PP-B:1 (order WO-101)
      missing: XC-4 PP-A:4 PP-B:4 (order WO-104)
      #1 untraced: - PP-A:2 ? (order WO-102 has the ends PP-A:2 PP-B:2)
      0 matched, 1 mislabeled, 0 moved, 0 unordered, 1 untraced; 2 missing; 0 ports in conflict.
      The findings are saved in walk/findings.csv.
      """
  })
}

test "one end gets the usual refusals, and is disputed only once it's traced" with scenarios {
  with_tool(() => {
    write_cage()
    typed = """
      XC-1 ? PP-A:1
      XC-1 PP-A:9 ?
      XC-1 PP-A:1 ?XC-2 PP-A:2 ?
      check PP-C
      XC-1 PP-A:2 ?
      reclassify 1
      XC-1 PP-B:2 ?
      XC-1 PP-A:2 PP-B:2
      remove 2
      reclassify 1
      quit
      """
    expect answers(typed.lines(), exit_code: 3, orders: 4) == """
      Refused: the room has no port ?.
      Refused: the room has no port PP-A:9.
      Refused: the label has the port PP-A:1 in it; type one jumper on a line, or join the label's words with _.
      Refused: the room has no panel PP-C.
      #1 untraced: XC-1 PP-A:2 ? (order WO-101 has the ends PP-A:1 PP-B:1)
      Refused: #1 isn't disputed.
      #2 untraced: XC-1 PP-B:2 ? (order WO-102 has the ends PP-A:2 PP-B:2); its label is also at PP-A:2
      #1 mislabeled: XC-1 PP-A:2 PP-B:2 (order WO-102 has the label XC-2); disputed, as it has the label of order WO-101
        #2 was its other end.
        To count #1 as moved, type reclassify 1.
      Refused: there's no jumper #2.
      #1 moved: XC-1 PP-A:2 PP-B:2 (order WO-101 has the ends PP-A:1 PP-B:1); reclassified by the technician
      The walk is paused. Run the same command to go on, and type done to end it.
      """
  })
}
