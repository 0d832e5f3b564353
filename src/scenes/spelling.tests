// Invisible characters, line endings and dashes, which make no difference in any input.
import server/scenarios { CommandResult, read_file, remove_file, run_command, write_file }
import ../main { answers, arguments, failure, with_tool, write_cage }
import ../samples { inventory_csv, inventory_header, panels_csv, with_dashes, with_hyphens }

// The text of each of a run's inputs.
data Inputs { panels: Text, inventory: Text, saved: Text, typed: Text }

const plain_inputs = Inputs {
  panels: panels_csv,
  inventory: inventory_csv,
  saved: "X1 A:1 B:1\n\nZ A:4 B:4\nremove 2\n",
  typed: "- A:2 B:2\n\nX2 A:3 B:1\nreclassify 4\nlist\ndone\n",
}

// Goes on with a saved walk. Returns what's printed, and the findings.
fn walk_with(inputs: Inputs) -> (CommandResult, Text?) {
  write_file("panels.csv", inputs.panels)
  write_file("inventory.csv", inputs.inventory)
  write_file("walk/steps.txt", inputs.saved)
  (run_command(arguments, input: inputs.typed), read_file("walk/findings.csv"))
}

fn check_same_as_plain(respelled: Inputs) {
  _ = answers(["done"])
  plain = walk_with(plain_inputs)
  expect plain.0.exit_code == 0
  remove_file("walk/findings.csv")
  expect walk_with(respelled) == plain
}

test "a byte-order mark doesn't make a jumper mislabeled" with scenarios {
  with_tool(() => {
    _ = answers(["quit"], exit_code: 3)
    write_file("walk/steps.txt", "\u{feff}X1 A:1 B:1\r\n")  // An editor may save it like this.

    // Two files that were joined and piped in have a mark in the middle.
    expect answers(["", "\u{feff}X2 A:2 B:2", "done"]).contains("2 matched, 0 mislabeled")
  })
}

test "a label with an invisible character in the inventory is still matched" with scenarios {
  with_tool(() => {
    write_file(
      "inventory.csv",
      inventory_header + "WO-1,X1\u{200b},A,1,B,1\nWO-2,X\u{ad}2,A,2,B,2\n",
    )
    expect answers(["X1 A:1 B:1", "X2 A:2 B:3", "done"]) == """
      #1 matched: X1 A:1 B:1 (order WO-1)
      #2 moved: X2 A:2 B:3 (order WO-2 has the ends A:2 B:2)
      1 matched, 0 mislabeled, 1 moved, 0 unordered; 0 missing; 0 ports in conflict.
      The findings are saved in walk/findings.csv.
      """
  })
}

// Zero-width spaces and joiners, a soft hyphen, direction marks, a variation selector and a
// byte-order mark.
const invisible: List<Text> = [
  "\u{200b}",
  "\u{200d}",
  "\u{2060}",
  "\u{ad}",
  "\u{200e}",
  "\u{202a}",
  "\u{fe0f}",
  "\u{feff}",
]

// A place in a text, and the invisible character to put there.
type Mark = (u8, u8)

fn with_marks(plain: Str, marks: [Mark]) -> Text {
  var pieces = plain.char_list().map(char => "{char}") + [""]
  for (at, mark) in marks {
    pieces[Int(at) % pieces.size].insert(0, invisible[Int(mark) % invisible.size])
  }

  pieces.join("")
}

test "invisible characters make no difference, wherever they are" (marks: [List<Mark>; 4])
    with scenarios {
  with_tool(() => {
    check_same_as_plain(Inputs {
      panels: with_marks(plain_inputs.panels, marks[0]),
      inventory: with_marks(plain_inputs.inventory, marks[1]),
      saved: with_marks(plain_inputs.saved, marks[2]),
      typed: with_marks(plain_inputs.typed, marks[3]),
    })
  })
}

test "piped lines that end in CR are separate jumpers" with scenarios {
  with_tool(() => {
    expect answers(["X1 A:1 B:1\rZ A:1 B:3\r", "done"]) == """
      #1 matched: X1 A:1 B:1 (order WO-1)
      #2 unordered: Z A:1 B:3
        CONFLICT: A:1 is claimed by #1, #2
      missing: X2 A:2 B:2 (order WO-2)
      CONFLICT: A:1 is claimed by #1, #2
      1 matched, 0 mislabeled, 0 moved, 1 unordered; 1 missing; 1 port in conflict.
      The findings are saved in walk/findings.csv.
      """
  })
}

// `endings` picks the ending of each line.
fn with_endings(plain: Str, endings: [u8]) -> Text {
  var text = ""
  for index, line in plain.lines() { text.add(line + ["\n", "\r\n", "\r"][endings[index] % 3]) }
  text
}

test "it makes no difference how a piped or a saved line ends" (saved: [u8; 4], typed: [u8; 6])
    with scenarios {
  with_tool(() => {
    check_same_as_plain(Inputs {
      ..plain_inputs,
      saved: with_endings(plain_inputs.saved, saved),
      typed: with_endings(plain_inputs.typed, typed),
    })
  })
}

test "a dash in a label is taken for a hyphen, and shown as it was written" with scenarios {
  with_tool(() => {
    write_cage(["XC\u{2011}1", "XC\u{2013}2", "XC-3", "XC\u{2010}4"])
    typed = """
      XC-1 PP-A:1 PP-B:1
      XC-2 PP-A:2 PP-B:5
      XC\u{2212}3 PP-A:3 PP-B:3
      \u{2014} PP-A:6 PP-B:6
      done
      """
    expect answers(typed.lines(), orders: 4) == """
      #1 matched: XC-1 PP-A:1 PP-B:1 (order WO-101)
      #2 moved: XC-2 PP-A:2 PP-B:5 (order WO-102 has the ends PP-A:2 PP-B:2)
      #3 matched: XC\u{2212}3 PP-A:3 PP-B:3 (order WO-103)
      #4 unordered: - PP-A:6 PP-B:6
      missing: XC\u{2010}4 PP-A:4 PP-B:4 (order WO-104)
      2 matched, 0 mislabeled, 1 moved, 1 unordered; 1 missing; 0 ports in conflict.
      The findings are saved in walk/findings.csv.
      """
  })
}

test "a dash in a port is taken for a hyphen, and shown as the panels spell it" with scenarios {
  with_tool(() => {
    write_cage(hyphen: "\u{2013}")
    typed = """
      XC-1 PP-A:1 PP-B:1
      XC-2 PP\u{2014}A:2 pp\u{2011}b:1
      XC-3 PP-A:3 PP\u{2013}A:3
      XC-3 PP\u{2212}A:3 PP-B:3 XC-4 PP-A:4 PP-B:4
      quit
      """
    expect answers(typed.lines(), exit_code: 3, orders: 4) == """
      #1 matched: XC-1 PP\u{2013}A:1 PP\u{2013}B:1 (order WO-101)
      #2 moved: XC-2 PP\u{2013}A:2 PP\u{2013}B:1 (order WO-102 has the ends PP\u{2013}A:2 PP\u{2013}B:2)
        CONFLICT: PP\u{2013}B:1 is claimed by #1, #2
      Refused: both ends are PP\u{2013}A:3.
      Refused: the label has the port PP\u{2013}A:3 in it; type one jumper on a line, or join the label's words with _.
      The walk is paused. Run the same command to go on, and type done to end it.
      """
  })
}

test "two records whose labels differ only by a dash are refused" with scenarios {
  with_tool(() => {
    write_cage(["XC-1", "XC\u{2013}1", "XC-3", "XC-4"])
    expect run_command(arguments, input: "done\n")
      == failure("inventory.csv, line 3: order WO-101 already has the label XC\u{2013}1")
  })
}

// Goes on with a walk that has each class, a ruling, a conflict and refusals, with dashes in each
// of its inputs. Returns the words of each line that's printed, with hyphens. They're sorted, since
// a jumper's ends are shown in the order of their spelling.
fn dashed_walk(picks: [List<u8>; 4]) -> List<List<Text>> {
  panels = "panel,port\nP-A,1-1\nP-A,2\nP-A,3\nP-A,4\nP-B,1-1\nP-B,2\nP-B,3\nP-B,4\n"
  orders = """
    1,X-1,P-A,1-1,P-B,1-1
    2,X-2,P-A,2,P-B,2
    3,TO P-B:3,P-A,3,P-B,3
    4,X--4,P-A,4,P-B,4
    5,X-5,P-A,4,P-A,3
    """
  saved = "X-1 P-A:1-1 P-B:1-1\n- P-A:2 P-B:2\nx-2 P-A:3 P-B:3\nreclassify 3\n"
  typed = """
    to P-B:3 p-a:3 P-B:4
    X-2 P-A:2 P-B:3
    reclassify 5
    - P-A:4 P-B:4
    TO P-B:4 P-A:4 P-B:4
    X-5 P-A:4 p-a:4
    list
    done
    """
  write_file("panels.csv", with_dashes(panels, picks[0]))
  write_file("inventory.csv", inventory_header + with_dashes(orders, picks[1]))
  write_file("walk/steps.txt", with_dashes(saved, picks[2]))
  printed = with_hyphens(answers(with_dashes(typed, picks[3]).lines(), exit_code: 1, orders: 5))
  lines: List<List<Text>> =
    printed.lines().map(line => line.split_in(ascii_set(" ;)")).map(word => copy word).sorted())
  lines.sorted()
}

test "dashes for hyphens make no difference, wherever they are" (picks: [List<u8>; 4])
    with scenarios {
  with_tool(() => {
    _ = answers(["done"])
    expect dashed_walk(picks) == dashed_walk([[], [], [], []])
  })
}

test "files that a spreadsheet exported are read, whatever their columns" with scenarios {
  with_tool(() => {
    write_file(
      "panels.csv",
      "\u{feff}Port,Type,PANEL\r\n1,LC,Rack 4\r\n2,LC,Rack 4\r\n,,\r\n1,SC,MMR\r\n2,SC,MMR\r\n",
    )
    header = "\u{feff}Label,Order,Note,a_panel,a_port,Note,b_panel,b_port\r\n"
    row = "\"Up, east\u{200b}\",WO-7,\"said \"\"soon\"\"\", Rack 4 ,1,,MMR,1\r\n"
    write_file("inventory.csv", header + row)
    typed = "\u{feff}up,   EAST mmr:1 rack_4:1\r\u{200b} Rack_4:2 MMR:2\r\ndone\r\n"
    expect answers([typed], orders: 1) == """
      #1 matched: up, EAST MMR:1 Rack_4:1 (order WO-7)
      #2 unordered: - MMR:2 Rack_4:2
      1 matched, 0 mislabeled, 0 moved, 1 unordered; 0 missing; 0 ports in conflict.
      The findings are saved in walk/findings.csv.
      """
  })
}
