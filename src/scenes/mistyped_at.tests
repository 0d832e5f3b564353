// Which refused lines leave no current panel.
import server/scenarios { run_command, write_file }
import ../main { answers, arguments, with_tool, write_cage }
import ../samples { panels_csv }

test "an at with no space after it doesn't leave the next end on the previous panel"
    with scenarios {
  with_tool(() => {
    write_cage()
    typed = """
      at PP-A
      XC-1 :1 ?
      atPP-B
      XC-1 :1 ?
      at PP-B
      XC-1 :1 ?
      done
      """
    expect answers(typed.lines(), exit_code: 1, orders: 4) == """
      At PP-A.
      #1 untraced: XC-1 PP-A:1 ? (order WO-101 has the ends PP-A:1 PP-B:1)
      Refused: type LABEL PANEL:PORT PANEL:PORT, or help.
      Refused: type at PANEL before :1.
      At PP-B.
      #1 matched: XC-1 PP-A:1 PP-B:1 (order WO-101)
      missing: XC-2 PP-A:2 PP-B:2 (order WO-102)
      missing: XC-3 PP-A:3 PP-B:3 (order WO-103)
      missing: XC-4 PP-A:4 PP-B:4 (order WO-104)
      1 matched, 0 mislabeled, 0 moved, 0 unordered; 3 missing; 0 ports in conflict.
      The findings are saved in walk/findings.csv.
      """
  })
}

test "a refused line that begins with at or ends in a panel leaves no current panel"
    with scenarios {
  with_tool(() => {
    write_cage()
    typed = """
      at PP-A
      AT
      XC-2 :2 ?
      at PP-A
      at PP-B: 1
      XC-2 :2 ?
      at PP-A
      XC-1 :1 ?at PP-B
      XC-2 :2 ?
      at PP-A
      ta pp\u{2013}b:
      XC-2 :2 ?
      at PP-A
      XC-2 :2
      ATL-1 :9 ?
      check PP-C
      remove 9
      XC-2 :2 ?
      quit
      """
    expect answers(typed.lines(), exit_code: 3, orders: 4) == """
      At PP-A.
      Refused: type LABEL PANEL:PORT PANEL:PORT, or help.
      Refused: type at PANEL before :2.
      At PP-A.
      Refused: the room has no port PP-B:.
      Refused: type at PANEL before :2.
      At PP-A.
      Refused: the room has no port ?at.
      Refused: type at PANEL before :2.
      At PP-A.
      Refused: type LABEL PANEL:PORT PANEL:PORT, or help.
      Refused: type at PANEL before :2.
      At PP-A.
      Refused: type LABEL PANEL:PORT PANEL:PORT, or help.
      Refused: the room has no port PP-A:9.
      Refused: the room has no panel PP-C.
      Refused: there's no jumper #9.
      #1 untraced: XC-2 PP-A:2 ? (order WO-102 has the ends PP-A:2 PP-B:2)
      The walk is paused. Run the same command to go on, and type done to end it.
      """
  })
}

// Returns the answer to a short port, when this line comes between it and `at A`.
fn short_port_after(line: [u8]) -> Text {
  printed = run_command(arguments, input: concat(["at A\n", line, "\nZ :3 ?\n"])).stdout
  printed.lines()[3]
}

test "a mistyped at leaves no current panel, even with a space in the name" with scenarios {
  with_tool(() => {
    write_file("panels.csv", panels_csv + "Rack 4,3\n")
    line = each(
      "at C",
      "at :1",
      "at Rack 4",
      "AT Rack 4:",
      "a\u{200b}t Rack 4 B",
      "atRack 4",
      "atrack_4: ",
      "at",
      "at :9 ?",
      "AT 7 B:9 :1",
    )
    expect short_port_after(line) == "Refused: type at PANEL before :3."
  })
}

test "an at that isn't UTF-8 leaves no current panel" with scenarios {
  with_tool(() => {
    line = each(concat(["at R", [u8(0xe4)], "ck"]), concat(["at", [u8(0xa0)], "B"]))
    expect short_port_after(line) == "Refused: type at PANEL before :3."
  })
}

test "other refusals keep the current panel" with scenarios {
  with_tool(() => {
    line = each("check C", "X1 :9 ?", "X1 1 ?", "remove 1", "atC", "ATL :9 ?", "X1 7 B:9 :1")
    expect short_port_after(line) == "#1 untraced: Z A:3 ?"
  })
}

// Each piece that a line may have, and how it's compared.
const line_pieces: List<(Text, Text)> = [
  (" ", " "),
  ("\t\u{a0}", " "),
  ("\u{200b}", ""),
  ("at", "at"),
  ("AT ", "at "),
  (":", ":"),
  ("b", "b"),
  ("P\u{2013}1", "p-1"),
  ("rack", "rack"),
  ("_", "_"),
  ("4", "4"),
  ("C", "c"),
  ("X :9 ?", "x :9 ?"),
]

type LinePieces = List<u8> where it.size <= 6

test "a refused line drops the panel just if it begins with the word at or ends in a panel" (
  picks: LinePieces,
) with scenarios {
  with_tool(() => {
    write_file("panels.csv", panels_csv + "P-1,3\nRack 4,3\nC:,3\n")
    pieces = picks.map(at => line_pieces[Int(at) % line_pieces.size])
    line = pieces.map(piece => piece.0).join("")
    printed = answers(["at A", line, "Z :3 ?"], exit_code: 3).lines().map(each => copy each)
    if not printed[1].starts_with("Refused: ") { return }

    plain = pieces.map(piece => piece.1).join("")
    words = plain.words().list()
    text = words.join("_")
    ends_in_panel = ["a", "b", "p-1", "rack_4", "c:"].any(
      name => text.ends_with(name) or text.ends_with("{name}:")
    )
    expect printed[2]
      == if words[0] == "at" or ends_in_panel {
        "Refused: type at PANEL before :3."
      } else {
        "#1 untraced: Z A:3 ?"
      }
  })
}
