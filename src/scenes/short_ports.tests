// Naming a panel with at, and then typing its ports short.
import server/scenarios { read_file, write_file }
import ../main { answers, with_tool, write_cage }
import ../samples { inventory_header }

test "at takes a panel's name as check does, and isn't a step" with scenarios {
  with_tool(() => {
    expect answers(["X1 A:1 B:1", "at a", "AT b:", "at C:", "list"], exit_code: 3) == """
      #1 matched: X1 A:1 B:1 (order WO-1)
      At A.
      At B.
      Refused: the room has no panel C.
      #1 matched: X1 A:1 B:1 (order WO-1)
      1 matched, 0 mislabeled, 0 moved, 0 unordered; 1 missing; 0 ports in conflict.
      The walk is paused. Run the same command to go on, and type done to end it.
      """
    expect read_file("walk/steps.txt") == "X1 A:1 B:1\n"
  })
}

test "a cage is walked with each panel named once" with scenarios {
  with_tool(() => {
    write_cage()
    typed = """
      at pp-a
      XC-1 :1 ?
      XC-2 :2 ?
      XC-3 :3 ?
      check PP-A
      at PP-B:
      XC-1 :1 ?
      XC-2 :2 ?
      XC-3 :5 ?
      XC-3 PP-A:3 :5
      done
      """
    expect answers(typed.lines(), orders: 4) == """
      At PP-A.
      #1 untraced: XC-1 PP-A:1 ? (order WO-101 has the ends PP-A:1 PP-B:1)
      #2 untraced: XC-2 PP-A:2 ? (order WO-102 has the ends PP-A:2 PP-B:2)
      #3 untraced: XC-3 PP-A:3 ? (order WO-103 has the ends PP-A:3 PP-B:3)
      not seen: PP-A:4 XC-4 (order WO-104)
      1 not seen on PP-A.
      At PP-B.
      #1 matched: XC-1 PP-A:1 PP-B:1 (order WO-101)
      #2 matched: XC-2 PP-A:2 PP-B:2 (order WO-102)
      #4 untraced: XC-3 PP-B:5 ?; its label is also at PP-A:3
      #3 moved: XC-3 PP-A:3 PP-B:5 (order WO-103 has the ends PP-A:3 PP-B:3)
        #4 was its other end.
      missing: XC-4 PP-A:4 PP-B:4 (order WO-104)
      2 matched, 0 mislabeled, 1 moved, 0 unordered; 1 missing; 0 ports in conflict.
      The findings are saved in walk/findings.csv.
      """
  })
}

test "short and full names can be mixed, and a full one doesn't change the panel" with scenarios {
  with_tool(() => {
    write_cage()
    typed = """
      at PP-A
      XC-1 :1 PP-B:1
      OLD 7 PP-B:2 :2
      - :5 :6
      XC-3 PP-B:3 ?
      check PP-B
      XC-4 :4 ?
      XC-4 PP-A:4 ?
      XC-1 :1 ?
      TMP-1 PP-A:5 PP-B:6
      done
      """
    expect answers(typed.lines(), orders: 4) == """
      At PP-A.
      #1 matched: XC-1 PP-A:1 PP-B:1 (order WO-101)
      #2 mislabeled: OLD 7 PP-A:2 PP-B:2 (order WO-102 has the label XC-2)
      #3 unordered: - PP-A:5 PP-A:6
      #4 untraced: XC-3 PP-B:3 ? (order WO-103 has the ends PP-A:3 PP-B:3)
      not seen: PP-B:4 XC-4 (order WO-104)
      1 not seen on PP-B.
      #5 untraced: XC-4 PP-A:4 ? (order WO-104 has the ends PP-A:4 PP-B:4)
      Already recorded as #5.
      Already recorded as #1.
      #6 unordered: TMP-1 PP-A:5 PP-B:6
        CONFLICT: PP-A:5 is claimed by #3, #6
      #4 untraced: XC-3 PP-B:3 ? (order WO-103 has the ends PP-A:3 PP-B:3)
      #5 untraced: XC-4 PP-A:4 ? (order WO-104 has the ends PP-A:4 PP-B:4)
      CONFLICT: PP-A:5 is claimed by #3, #6
      1 matched, 1 mislabeled, 0 moved, 2 unordered, 2 untraced; 0 missing; 1 port in conflict.
      The findings are saved in walk/findings.csv.
      """
  })
}

test "a short port is refused unless the current panel has it" with scenarios {
  with_tool(() => {
    write_cage()
    typed = """
      XC-1 :1 ?
      XC-1 PP-A:9 :1
      at pp-a
      XC-1 :9 PP-C:1
      XC-1 :1 pp-a:1
      XC-1 1 ?
      XC-1 :1 PP-B:1
      at PP-C
      XC-2 PP-B:2 :2
      XC-2 PP-B:2 PP-A:2
      done
      """
    expect answers(typed.lines(), exit_code: 1, orders: 4) == """
      Refused: type at PANEL before :1.
      Refused: the room has no port PP-A:9.
      At PP-A.
      Refused: the room has no port PP-A:9.
      Refused: both ends are PP-A:1.
      Refused: the room has no port 1.
      #1 matched: XC-1 PP-A:1 PP-B:1 (order WO-101)
      Refused: the room has no panel PP-C.
      Refused: type at PANEL before :2.
      #2 matched: XC-2 PP-A:2 PP-B:2 (order WO-102)
      missing: XC-3 PP-A:3 PP-B:3 (order WO-103)
      missing: XC-4 PP-A:4 PP-B:4 (order WO-104)
      2 matched, 0 mislabeled, 0 moved, 0 unordered; 2 missing; 0 ports in conflict.
      The findings are saved in walk/findings.csv.
      """
  })
}

test "ports are saved in full, and a resumed walk has no current panel" with scenarios {
  with_tool(() => {
    write_cage()
    typed = """
      at PP-A
      XC-1 :1 ?
      XC-2 :2 PP-B:2
      at PP-B
      XC-3 :3 ?
      quit
      """
    expect answers(typed.lines(), exit_code: 3, orders: 4) == """
      At PP-A.
      #1 untraced: XC-1 PP-A:1 ? (order WO-101 has the ends PP-A:1 PP-B:1)
      #2 matched: XC-2 PP-A:2 PP-B:2 (order WO-102)
      At PP-B.
      #3 untraced: XC-3 PP-B:3 ? (order WO-103 has the ends PP-A:3 PP-B:3)
      The walk is paused. Run the same command to go on, and type done to end it.
      """
    expect read_file("walk/steps.txt") == "XC-1 PP-A:1 ?\nXC-2 PP-A:2 PP-B:2\nXC-3 PP-B:3 ?\n"

    later = """
      XC-1 :1 ?
      at PP-B
      XC-1 :1 ?
      list
      done
      """
    expect answers(later.lines(), exit_code: 1, orders: 4) == """
      Going on with this walk: 1 matched, 0 mislabeled, 0 moved, 0 unordered, 2 untraced; 1 missing; 0 ports in conflict.
      Refused: type at PANEL before :1.
      At PP-B.
      #1 matched: XC-1 PP-A:1 PP-B:1 (order WO-101)
      #1 matched: XC-1 PP-A:1 PP-B:1 (order WO-101)
      #2 matched: XC-2 PP-A:2 PP-B:2 (order WO-102)
      #3 untraced: XC-3 PP-B:3 ? (order WO-103 has the ends PP-A:3 PP-B:3)
      2 matched, 0 mislabeled, 0 moved, 0 unordered, 1 untraced; 1 missing; 0 ports in conflict.
      missing: XC-4 PP-A:4 PP-B:4 (order WO-104)
      #3 untraced: XC-3 PP-B:3 ? (order WO-103 has the ends PP-A:3 PP-B:3)
      2 matched, 0 mislabeled, 0 moved, 0 unordered, 1 untraced; 1 missing; 0 ports in conflict.
      The findings are saved in walk/findings.csv.
      """
  })
}

test "short ports work with spaces, dashes and colons in names" with scenarios {
  with_tool(() => {
    write_file(
      "panels.csv",
      "panel,port\nRack 4,Gi1/0/1\nRack 4,Tx 2\nPP:0201,A-1\nPP:0201,A-2\n:Z,1\n",
    )
    orders = "WO-1,XC-1,Rack 4,Gi1/0/1,PP:0201,A-1\nWO-2,XC-2,Rack 4,Tx 2,:Z,1\n"
    write_file("inventory.csv", inventory_header + orders)
    typed = """
      XC-2 :Z:1 ?
      AT rack_4:
      XC-1 :gi1/0/1 ?
      XC-2 :tx_2 :z:1
      at pp:0201
      XC-1 :a\u{2013}1 ?
      done
      """
    expect answers(typed.lines()) == """
      #1 untraced: XC-2 :Z:1 ? (order WO-2 has the ends :Z:1 Rack_4:Tx_2)
      At Rack_4.
      #2 untraced: XC-1 Rack_4:Gi1/0/1 ? (order WO-1 has the ends PP:0201:A-1 Rack_4:Gi1/0/1)
      #1 matched: XC-2 :Z:1 Rack_4:Tx_2 (order WO-2)
      At PP:0201.
      #2 matched: XC-1 PP:0201:A-1 Rack_4:Gi1/0/1 (order WO-1)
      2 matched, 0 mislabeled, 0 moved, 0 unordered; 0 missing; 0 ports in conflict.
      The findings are saved in walk/findings.csv.
      """
  })
}

test "a panel whose name ends in a colon comes before Tab's colon" with scenarios {
  with_tool(() => {
    write_file("panels.csv", "panel,port\nC,1\nC,2\nC:,1\nC:,2\nD,1\nD,2\n")
    write_file("inventory.csv", inventory_header)
    typed = """
      at c:
      X :1 ?
      at c
      Y :1 ?
      Z c: :2 ?
      Z d: :2 ?
      Z :2 ?
      check c::
      check e:
      quit
      """
    expect answers(typed.lines(), exit_code: 3, orders: 0) == """
      At C:.
      #1 untraced: X C::1 ?
      At C.
      #2 untraced: Y C:1 ?
      Refused: the label ends in the panel C:; type :2 in full.
      Refused: the label ends in the panel D; type :2 in full.
      #3 untraced: Z C:2 ?
      0 not seen on C:.
      Refused: the room has no panel e.
      The walk is paused. Run the same command to go on, and type done to end it.
      """
  })
}
