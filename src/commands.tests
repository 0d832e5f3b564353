import csv
import ./model { Action, Model, PortNumber, port_names, three_orders }
import ./samples { lost_port, panels_csv, sample_room }

test "a jumper is a label of any number of words, and two ports" {
  room = sample_room()
  ends = FoundEnds.both(room.ends("A:1", "B:2"))
  expect parse(" X1\tb:2  A:1 ", room) == :step(:add(Label.read("X1"), ends))
  expect parse("Bob's uplink A:1 B:2", room) == :step(:add(Label.read("Bob's uplink"), ends))
  expect parse("done A:1 B:2", room) == :step(:add(Label.read("done"), ends))
  expect parse("check A:1 B:2", room) == :step(:add(Label.read("check"), ends))
  expect parse("at A:1 B:2", room) == :step(:add(Label.read("at"), ends))
  expect parse(each("- A:1 B:2", "\u{200b} A:1 B:2"), room) == :step(:add(none, ends))
}

test "one end is a label, a port and then a question mark" {
  room = sample_room()
  expect parse("Bob's uplink a:1 ?", room) == :step(:add(Label.read("Bob's uplink"), :one("A:1")))
  expect parse(each("- A:1 ?", "\u{200b} A:1 ?"), room) == :step(:add(none, :one("A:1")))
  expect parse("X1 B:9 ?", room) fails Refusal { reason: "the room has no port B:9" }
  expect parse(each("X1 ? A:1", "X1 ? ?"), room) fails Refusal { reason: "the room has no port ?" }
  expect parse(each("A:1 ?", "X1 A:1?", "X1 A:1 ??"), room) fails Refusal { .. }
}

test "commands are read in either case" {
  expect parse("Done ", sample_room()) == :done
  expect parse(each("remove 2", "REMOVE #2"), sample_room()) == :step(:remove(2))
  expect parse("CHECK Rack_2-a:", sample_room()) == :check("Rack_2-a:")
  expect parse(" ", sample_room()) == :blank
}

test "any other line is refused" {
  room = sample_room()
  expect parse("X1 A:1 B:9", room) fails Refusal { reason: "the room has no port B:9" }
  expect parse("X1 B:9 A:1", room) fails Refusal { reason: "the room has no port B:9" }
  expect parse("X1 A:1 a:1", room) fails Refusal { reason: "both ends are A:1" }
  expect parse(each("A:1 B:1", "done now", "remove", "remove x", "X1"), room) fails Refusal { .. }
}

test "any jumper that's accepted reads back the same" (label: Text) {
  room = sample_room()
  :step(step) = parse("x{label} b:2 {each("a:1", "?")}", room) else panic("the line is a step")
  expect parse(line_for(step), room) == :step(step)
  expect replay("{line_for(step)}\n", room).jumpers.size() == 1
}

// Text that a saved line could be misread over: commands, separators, spaces, and letters whose
// case or form changes.
const awkward: List<Text> = [
  "-",
  "\u{2013}",
  "remove",
  "reclassify",
  "done",
  "1",
  "#1",
  "A:1",
  ":",
  "_",
  "?",
  ",",
  "\"",
  " ",
  "\t",
  "\r",
  "\n",
  "\u{0}",
  "\u{85}",
  "\u{a0}",
  "\u{2028}",
  "\u{feff}",
  "\u{301}",
  "É",
  "ß",
  "İ",
]

type Piece = awkward(u8) | any_text(Text)
type AwkwardName = List<Piece> where it.size <= 4

fn awkward_text(name: AwkwardName) -> Text {
  pieces: List<Text> = name.map(piece => match piece {
    :awkward(at) => awkward[Int(at) % awkward.size]
    :any_text(text) => text
  })

  pieces.join("")
}

// Returns a room with those of the ports that it can have, and their names as they'd be typed.
fn awkward_room(ports: [(AwkwardName, AwkwardName)]) -> (Room, List<Text>) {
  var sheet = "panel,port\nA,1\nB,1\n", typed: List<Text> = ["a:1", "b:1"]
  for (panel, port) in ports {
    var longer = copy sheet
    csv.add_exact_row(edit longer, [awkward_text(panel), awkward_text(port)], ',')
    _ = Room.read(longer) catch _ { continue }
    seen = [panel, port].map(name => unicode.words(visible(awkward_text(name))).join("_"))
    if seen[0].is_empty() { continue }  // A blank row is ignored.
    sheet = longer
    typed.push(seen.join(":"))
  }

  (Room.read(sheet), typed)
}

type Typed = jumper(AwkwardName, u8, u8?) | remove(u8) | reclassify(u8)

test "any steps in any room read back as the same walk" (
  ports: List<(AwkwardName, AwkwardName)>,
  lines: List<Typed>,
) {
  (room, typed_ports) = awkward_room(ports)
  var found = Walk.new(), saved = ""
  for typed in lines {
    numbers = found.in_order().map(id => found.jumpers.at(id).number)
    line = match typed {
      :jumper(name, one, other) => {
        label = if unicode.trim(awkward_text(name)).is_empty() { "-" } else { awkward_text(name) }
        picks: List<u8?> = [one, other]
        ends = picks.map(pick => pick.map(at => typed_ports[Int(at) % typed_ports.size]) else "?")
        if ends[0] == ends[1] { continue }
        "{label} {ends.join(" ")}"
      }
      :remove(at) if numbers.size > 0 => "remove {numbers[Int(at) % numbers.size]}"
      :reclassify(at) if numbers.size > 0 => "reclassify #{numbers[Int(at) % numbers.size]}"
      else => continue
    }

    :step(step) = parse(line, room) else panic("the line is a step")
    expect parse(line_for(step), room) == :step(step) and not line_for(step).has('\n')
    _ = found.apply(step)
    saved.add("{line_for(step)}\n")
  }

  resumed = replay(saved, room)
  expect resumed.jumpers.values == found.jumpers.values and resumed.last_number == found.last_number
}

test "a line that can't be replayed is named" {
  expect replay("X1 A:1 B:1\n\nX2 A:2 C:2\n", sample_room()) fails BadLine {
    line: 3,
    problem: lost_port("C:2", 2),
  }

  expect replay("remove 1\n", sample_room()) fails BadLine {
    line: 1,
    problem: "there's no jumper #1",
  }

  expect replay("done\n", sample_room()) fails BadLine { line: 1, .. }
}

test "a port that's gone stops a walk just if a jumper is still in it" (
  actions: List<Action>,
  gone: PortNumber,
) {
  var cage = Model.new(three_orders), saved = List<Text>(), line_by_number = Map<Int, Int>()
  for action in actions {
    act = cage.act(action) else continue
    saved.push(act.saved else continue)
    if action is not :remove(_) | :reclassify(_) { line_by_number[act.number] = saved.size }
  }

  steps = saved.join("\n")
  port = port_names[gone]
  room = Room.read(panels_csv.replace("{port.replace(":", ",")}\n", ""))
  if cage.verdicts().first_where(each => each.cable.ports().has(gone)) is some(first) {
    expected = BadLine {
      line: line_by_number[first.number],
      problem: lost_port(port, first.number),
    }

    expect replay(steps, room) fails expected
  } else {
    expect replay(steps, room).jumpers.values == replay(steps, sample_room()).jumpers.values
  }
}

fn problem_with(steps: Str, room: Room) -> Text {
  _ = replay(steps, room) catch e { return e.problem }
  "none"
}

test "doing as the refusals say opens a walk, less just the jumpers in lost ports" (
  actions: List<Action>,
  gone: List<PortNumber>,
) {
  var cage = Model.new(three_orders), steps = "", panels: Text = panels_csv
  for action in actions { steps.add("{cage.act(action)?.saved else continue}\n") }
  for port in gone {
    panels = panels.replace("{port_names[port].replace(":", ",")}\n", "")
  }

  room = Room.read(panels)
  in_lost_ports = cage.verdicts()
    .filter(each => each.cable.ports().any(port => gone.has(port)))
    .map(each => each.number)
  kept =
    replay(steps, sample_room()).jumpers.values.filter(each => not in_lost_ports.has(each.number))

  for number in in_lost_ports {
    cure = "; put the port back, or take out jumper #{number} by adding remove {number} as"
    expect problem_with(steps, room).contains(cure)
    steps.add("remove {number}\n")
  }

  expect replay(steps, room).jumpers.values.sorted_by(each => each.number)
    == kept.sorted_by(each => each.number)
}

test "a line isn't blamed on a lost port if its fault is another, or it made no jumper" {
  expect problem_with("X1 A:1 a:1\n", sample_room()) == "both ends are A:1"
  expect problem_with("X1 C:1 C:1\n", sample_room()) == "the room has no port C:1"
}

test "a lost port doesn't part the ends that were joined in it, however it was spelled" {
  steps = "X1 A:1 ?\nX1 C:1 ?\nx1 a:1 c:1\nX2 A:2 B:2\n"
  expect replay(steps, sample_room()) fails BadLine { line: 3, problem: lost_port("c:1", 1) }
  resumed = replay("{steps}remove 1\n", sample_room())
  expect resumed.jumpers.values.map(jumper => jumper.number) == [3]
}

test "either end may be short, and the first bad one is named" {
  room = sample_room()
  at_a = room.panel("a")
  expect parse(each("X :1 B:2", "X b:2 :1"), room, at_a) == parse("X A:1 B:2", room)
  expect parse("X :2 :1", room, at_a) == parse("X A:1 A:2", room)
  expect parse("X :1 ?", room, at_a) == parse("X A:1 ?", room)
  expect parse(each("X :9 ?", "X :9 B:9", "X :9 :8", "X B:1 :9"), room, at_a) fails Refusal {
    reason: "the room has no port A:9",
  }

  expect parse(each("X :9 ?", "X :9 B:9", "X :9 :8", "X B:1 :9"), room) fails Refusal {
    reason: "type at PANEL before :9",
  }

  expect parse("X B:9 :9", room, each(at_a, none)) fails Refusal {
    reason: "the room has no port B:9",
  }
}

test "a short port stays on its panel, and a full name comes first" {
  room = Room.read("panel,port\nPP,Z:1\nPP,3:1\nPP:2,1\nPP:,1\nPPX,1\n:Z,1\n")
  at_pp = room.panel("PP")
  expect parse("X :3:1 :z:1", room, at_pp) == parse("X PP:3:1 :Z:1", room)
  word = each(":2:1", "::1", ":")
  expect parse("X {word} ?", room, at_pp) fails Refusal { reason: "the room has no port PP{word}" }
  expect parse("X X:1 ?", room, at_pp) fails Refusal { reason: "the room has no port X:1" }
}

test "saved steps have no current panel" {
  expect replay("at A\n", sample_room()) fails BadLine { line: 1, .. }
  expect replay("X1 :Z:1 ?\n", sample_room()) fails BadLine {
    line: 1,
    problem: lost_port(":Z:1", 1),
  }
}
