// The labels that are refused because they may hide a jumper, an at or a panel.
import server/scenarios { read_file, start_command, write_file }
import ../main { answers, arguments, press, with_tool, write_cage }
import ../samples { inventory_csv, panels_csv }

test "two jumpers that run together on one line are refused" with scenarios {
  with_tool(() => {
    write_cage()
    typed = """
      XC-3 PP-A:3 PP-B:1
      XC-1 PP-A:1 PP-B:1XC-2 PP-A:2 PP-B:2
      XC-1 PP-A:1 PP-B:1
      XC-2 PP-A:2 PP-B:2
      done
      """
    expect answers(typed.lines(), exit_code: 1, orders: 4) == """
      #1 moved: XC-3 PP-A:3 PP-B:1 (order WO-103 has the ends PP-A:3 PP-B:3)
      Refused: the label has the port PP-A:1 in it; type one jumper on a line, or join the label's words with _.
      #2 matched: XC-1 PP-A:1 PP-B:1 (order WO-101)
        CONFLICT: PP-B:1 is claimed by #1, #2
      #3 matched: XC-2 PP-A:2 PP-B:2 (order WO-102)
      missing: XC-4 PP-A:4 PP-B:4 (order WO-104)
      CONFLICT: PP-B:1 is claimed by #1, #2
      2 matched, 0 mislabeled, 1 moved, 0 unordered; 1 missing; 1 port in conflict.
      The findings are saved in walk/findings.csv.
      """
  })
}

test "at a terminal, two pastes with no Enter between them are refused" with scenarios {
  with_tool(() => {
    process = start_command(arguments, has_terminal: true)
    pastes = "\u{1b}[200~X1 A:1 B:1\u{1b}[201~\u{1b}[200~X2 A:2 B:2\u{1b}[201~"
    press(process, "{pastes}\r", "Refused: the label has the port A:1 in it")
    press(process, "X2 A:2 B:2\r", "#1 matched")
  })
}

test "two jumpers with short ports that run together on one line are refused" with scenarios {
  with_tool(() => {
    write_file("inventory.csv", inventory_csv + "WO-3,TO :3,A,3,B,3\n")
    typed = """
      Z :1 A:4 ?
      at A
      X1 :1 ?X2 :2 ?
      X1 :1 B:1X2 :2 B:2
      TO :3 :3 B:3
      :1 TO :9 :1 ?
      """
    expect answers(typed.lines(), exit_code: 3, orders: 3) == """
      #1 untraced: Z :1 A:4 ?
      At A.
      Refused: the label has the port A:1 in it; type one jumper on a line, or join the label's words with _.
      Refused: the label has the port A:1 in it; type one jumper on a line, or join the label's words with _.
      #2 matched: TO :3 A:3 B:3 (order WO-3)
      #3 untraced: :1 TO :9 A:1 ? (order WO-1 has the ends A:1 B:1)
      The walk is paused. Run the same command to go on, and type done to end it.
      """
  })
}

test "a label may begin with a port or join one on, and bad ends are named first" with scenarios {
  with_tool(() => {
    write_cage()
    typed = """
      - pp-b:1 pp-a:1 XC-2 PP-A:2 PP-B:2
      XC-1 PP-A:1 PP-A:2 PP-B:9
      PP-B:5 PP-A:5 PP-B:5
      TO_PP-B:6 PP-A:6 PP-B:6
      TO PP-C:4 PP-A:4 PP-B:4
      quit
      """
    expect answers(typed.lines(), exit_code: 3, orders: 4) == """
      Refused: the label has the port PP-B:1 in it; type one jumper on a line, or join the label's words with _.
      Refused: the room has no port PP-B:9.
      #1 unordered: PP-B:5 PP-A:5 PP-B:5
      #2 unordered: TO_PP-B:6 PP-A:6 PP-B:6
      #3 mislabeled: TO PP-C:4 PP-A:4 PP-B:4 (order WO-104 has the label XC-4)
      The walk is paused. Run the same command to go on, and type done to end it.
      """
  })
}

test "a paste straight after at is refused, and leaves no current panel" with scenarios {
  with_tool(() => {
    write_cage()
    typed = """
      at PP-A
      at PP-BXC-1 :1 ?
      XC-2 :2 ?
      at PP-BXC-1 :1 ?
      AT PP-B XC-1 PP-A:1 PP-B:1
      at PP-A
      at PP-B :1 ?
      at PP-A
      at PP-B:2 X :1 ?
      at PP-B
      AT_7 :5 ?
      at :6 ?
      ATL 42 :1 ?
      quit
      """
    expect answers(typed.lines(), exit_code: 3, orders: 4) == """
      At PP-A.
      Refused: the label begins with at; type at PANEL on a line of its own, or join the label's words with _.
      Refused: type at PANEL before :2.
      Refused: type at PANEL before :1.
      Refused: the label begins with at; type at PANEL on a line of its own, or join the label's words with _.
      At PP-A.
      Refused: the label begins with at; type at PANEL on a line of its own, or join the label's words with _.
      At PP-A.
      Refused: the label has the port PP-B:2 in it; type one jumper on a line, or join the label's words with _.
      At PP-B.
      #1 untraced: AT_7 PP-B:5 ?
      #2 untraced: at PP-B:6 ?
      #3 untraced: ATL 42 PP-B:1 ? (order WO-101 has the ends PP-A:1 PP-B:1)
      The walk is paused. Run the same command to go on, and type done to end it.
      """
  })
}

test "a space before a port's colon doesn't move the end to the current panel" with scenarios {
  with_tool(() => {
    write_cage()
    typed = """
      at PP-A
      XC-4 PP-B :4 ?
      XC-3 pp-a: :3 PP-B:3
      XC-4 PP-B :9 ?
      XC-4 PP-B:4 ?
      XC-4 :4 ?
      TO PP-B PP-B:5 :5
      PP-B :6 PP-B:6
      PP-B 3 :3 PP-B:3
      done
      """
    expect answers(typed.lines(), exit_code: 1, orders: 4) == """
      At PP-A.
      Refused: the label ends in the panel PP-B; type :4 in full.
      Refused: the label ends in the panel PP-A; type :3 in full.
      Refused: the room has no port PP-A:9.
      #1 untraced: XC-4 PP-B:4 ? (order WO-104 has the ends PP-A:4 PP-B:4)
      #1 matched: XC-4 PP-A:4 PP-B:4 (order WO-104)
      #2 unordered: TO PP-B PP-A:5 PP-B:5
      #3 unordered: PP-B PP-A:6 PP-B:6
      #4 mislabeled: PP-B 3 PP-A:3 PP-B:3 (order WO-103 has the label XC-3)
      missing: XC-1 PP-A:1 PP-B:1 (order WO-101)
      missing: XC-2 PP-A:2 PP-B:2 (order WO-102)
      1 matched, 1 mislabeled, 0 moved, 2 unordered; 2 missing; 0 ports in conflict.
      The findings are saved in walk/findings.csv.
      """
  })
}

test "a record's label may name ports" with scenarios {
  with_tool(() => {
    write_cage(["PP-A:1 TO PP-B:1", "PP-A:2 TO PP-B:2", "XC-3", "XC-4"])
    typed = """
      pp-a:1 to pp-b:1 PP-A:1 PP-B:1
      PP-A:2 TO PP-B:2 PP-A:2 PP-B:5
      PP-A:3 TO PP-B:3 PP-A:3 PP-B:3
      done
      """
    expect answers(typed.lines(), exit_code: 1, orders: 4) == """
      #1 matched: pp-a:1 to pp-b:1 PP-A:1 PP-B:1 (order WO-101)
      #2 moved: PP-A:2 TO PP-B:2 PP-A:2 PP-B:5 (order WO-102 has the ends PP-A:2 PP-B:2)
      Refused: the label has the port PP-B:3 in it; type one jumper on a line, or join the label's words with _.
      missing: XC-3 PP-A:3 PP-B:3 (order WO-103)
      missing: XC-4 PP-A:4 PP-B:4 (order WO-104)
      1 matched, 0 mislabeled, 1 moved, 0 unordered; 2 missing; 0 ports in conflict.
      The findings are saved in walk/findings.csv.
      """
  })
}

test "a saved step opens, though its label would now be refused" with scenarios {
  with_tool(() => {
    write_cage()
    write_file("walk/steps.txt", "TO PP-B:2 PP-A:2 PP-B:2\n")
    expect answers(["list", "XC-3 PP-A:3 PP-B:3", "done"], orders: 4) == """
      Going on with this walk: 0 matched, 1 mislabeled, 0 moved, 0 unordered; 3 missing; 0 ports in conflict.
      #1 mislabeled: TO PP-B:2 PP-A:2 PP-B:2 (order WO-102 has the label XC-2)
      0 matched, 1 mislabeled, 0 moved, 0 unordered; 3 missing; 0 ports in conflict.
      #2 matched: XC-3 PP-A:3 PP-B:3 (order WO-103)
      missing: XC-1 PP-A:1 PP-B:1 (order WO-101)
      missing: XC-4 PP-A:4 PP-B:4 (order WO-104)
      1 matched, 1 mislabeled, 0 moved, 0 unordered; 2 missing; 0 ports in conflict.
      The findings are saved in walk/findings.csv.
      """
  })
}

test "a record's label may begin with at or end in a panel, and so may a saved one" with scenarios {
  with_tool(() => {
    write_cage(["AT DOCK", "TO PP-B", "XC-3", "XC-4"])
    write_file("walk/steps.txt", "at PP-BXC-3 PP-A:3 PP-B:3\n")
    typed = """
      at PP-A
      at dock :1 PP-B:1
      TO PP-B :2 PP-B:2
      done
      """
    expect answers(typed.lines(), orders: 4) == """
      Going on with this walk: 0 matched, 1 mislabeled, 0 moved, 0 unordered; 3 missing; 0 ports in conflict.
      At PP-A.
      #2 matched: at dock PP-A:1 PP-B:1 (order WO-101)
      #3 matched: TO PP-B PP-A:2 PP-B:2 (order WO-102)
      missing: XC-4 PP-A:4 PP-B:4 (order WO-104)
      2 matched, 1 mislabeled, 0 moved, 0 unordered; 1 missing; 0 ports in conflict.
      The findings are saved in walk/findings.csv.
      """
  })
}

// A word that a label may have, and the port or the panel that it names.
data LabelWord { text: Text, port: Text? = none, panel: Text? = none, is_at: Bool = false }

const label_words: List<LabelWord> = [
  LabelWord { text: "A:1", port: "A:1" },
  LabelWord { text: "b:2", port: "B:2" },
  LabelWord { text: "B:\u{200b}4", port: "B:4" },
  LabelWord { text: "-" },
  LabelWord { text: "to" },
  LabelWord { text: "C:1" },
  LabelWord { text: "to_A:1" },
  LabelWord { text: "B:1X2" },
  LabelWord { text: "at", is_at: true },
  LabelWord { text: "A\u{200b}T", is_at: true },
  LabelWord { text: "at_7" },
  LabelWord { text: "a", panel: "A" },
  LabelWord { text: "B:", panel: "B" },
  LabelWord { text: "rack_4\u{2013}b", panel: "Rack_4-B" },
  LabelWord { text: "to_B" },
  LabelWord { text: "B::" },
]

type LabelWords = List<u8> where 1 <= it.size <= 5

test "a label is refused just if it may hide a jumper, an at or a panel, and isn't a record's" (
  picks: LabelWords,
  is_ordered: Bool,
  is_whole: Bool,
) with scenarios {
  with_tool(() => {
    write_file("panels.csv", panels_csv + "Rack 4-B,1\nRACK 4-B,2\n:Z,1\nA,Gi4\n")
    words = picks.map(at => label_words[Int(at) % label_words.size])
    label = words.map(word => word.text).join(each(" ", "\t\u{a0}"))
    next = each("A:4", ":gi4", ":Z:1")  // Only the second is short.

    // Unless the label is ordered, a record's label only begins with it.
    ordered = if is_ordered and label != "-" { label } else { "{label} 2" }
    write_file("inventory.csv", inventory_csv + "WO-3,{ordered.upper_ascii()},A,3,B,3\n")
    typed = "{label} {next} {if is_whole { ":1" } else { "?" }}"
    printed = answers(["at A", typed], exit_code: 3, orders: 3)
    answer: Text = if is_ordered or words.size == 1 {
      "#1 "
    } else if words[1..].filter_map(word => word.port).first() is some(port) {
      "Refused: the label has the port {port} in it; "
    } else if words[0].is_at {
      "Refused: the label begins with at; "
    } else if next == ":gi4" and words[words.size - 1].panel is some(panel) {
      "Refused: the label ends in the panel {panel}; type :gi4 in full.\n"
    } else {
      "#1 "
    }

    expect printed.starts_with("At A.\n{answer}")
    expect (read_file("walk/steps.txt") is none) == answer.starts_with("Refused")
  })
}

test "two pastes that run together are accepted if the first one's port can't be read"
    with scenarios {
  with_tool(() => {
    write_cage()
    typed = ["XC-1 PP-A:9 ?XC-2 PP-B:2 ?", "XC-1 :1 ?XC-2 PP-A:2 ?"]
    expect answers(typed, exit_code: 3, orders: 4) == """
      #1 untraced: XC-1 PP-A:9 ?XC-2 PP-B:2 ? (order WO-102 has the ends PP-A:2 PP-B:2)
      #2 untraced: XC-1 :1 ?XC-2 PP-A:2 ?
      The walk is paused. Run the same command to go on, and type done to end it.
      """
  })
}
