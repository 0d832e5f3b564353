import csv
import unicode
import ./model { Action, Model, PortNumber, port_names, three_orders }
import ./samples { lost_port, panels_csv, sample_room, step_in }
import ./sheet { visible }

test "any jumper that's accepted reads back the same" (label: Text) {
  room = sample_room()
  step = step_in("x{label} b:2 {each("a:1", "?")}", room)
  expect step_in(line_for(step), room) == step
  expect replay("{line_for(step)}\n", room).jumpers.size() == 1
}

// Text that a saved line could be misread over: commands, separators, spaces, and letters whose
// case or form changes.
const awkward: List<Text> = [
  "-",
  "\u{2013}",
  "remove",
  "reclassify",
  "done",
  "1",
  "#1",
  "A:1",
  ":",
  "_",
  "?",
  ",",
  "\"",
  " ",
  "\t",
  "\r",
  "\n",
  "\u{0}",
  "\u{85}",
  "\u{a0}",
  "\u{2028}",
  "\u{feff}",
  "\u{301}",
  "É",
  "ß",
  "İ",
]

type Piece = awkward(u8) | any_text(Text)
type AwkwardName = List<Piece> where it.size <= 4

fn awkward_text(name: AwkwardName) -> Text {
  pieces: List<Text> = name.map(piece => match piece {
    :awkward(index) => awkward[Int(index) % awkward.size]
    :any_text(text) => text
  })

  pieces.join("")
}

// Returns a room with those of the ports that it can have, and their names as they'd be typed.
fn awkward_room(ports: [(AwkwardName, AwkwardName)]) -> (Room, List<Text>) {
  var sheet = "panel,port\nA,1\nB,1\n", typed: List<Text> = ["a:1", "b:1"]
  for (panel, port) in ports {
    var longer = copy sheet
    csv.add_exact_row(edit longer, [awkward_text(panel), awkward_text(port)], ',')
    _ = Room.read(longer) catch _ { continue }
    seen = [panel, port].map(name => unicode.words(visible(awkward_text(name))).join("_"))
    if seen[0].is_empty() { continue }  // A blank row is ignored.
    sheet = longer
    typed.push(seen.join(":"))
  }

  (Room.read(sheet), typed)
}

type Typed = jumper(AwkwardName, u8, u8?) | remove(u8) | reclassify(u8)

test "any steps in any room read back as the same walk" (
  ports: List<(AwkwardName, AwkwardName)>,
  lines: List<Typed>,
) {
  (room, typed_ports) = awkward_room(ports)
  var found = Walk.new(), saved = ""
  for typed in lines {
    numbers = found.in_order().map(id => found.jumpers.at(id).number)
    line = match typed {
      :jumper(name, one, other) => {
        label = if unicode.trim(awkward_text(name)).is_empty() { "-" } else { awkward_text(name) }
        picks: List<u8?> = [one, other]
        ends =
          picks.map(pick => pick.map(index => typed_ports[Int(index) % typed_ports.size]) else "?")
        if ends[0] == ends[1] { continue }
        "{label} {ends.join(" ")}"
      }
      :remove(index) if numbers.size > 0 => "remove {numbers[Int(index) % numbers.size]}"
      :reclassify(index) if numbers.size > 0 => "reclassify #{numbers[Int(index) % numbers.size]}"
      else => continue
    }

    step = step_in(line, room)
    expect step_in(line_for(step), room) == step and not line_for(step).has('\n')
    _ = found.apply(step)
    saved.add("{line_for(step)}\n")
  }

  resumed = replay(saved, room)
  expect resumed.jumpers.values == found.jumpers.values and resumed.last_number == found.last_number
}

test "a line that can't be replayed is named" {
  expect replay("X1 A:1 B:1\n\nX2 A:2 C:2\n", sample_room()) fails BadLine {
    line: 3,
    problem: lost_port("C:2", 2),
  }

  expect replay("remove 1\n", sample_room()) fails BadLine {
    line: 1,
    problem: "there's no jumper #1",
  }

  expect replay("done\n", sample_room()) fails BadLine { line: 1, .. }
}

test "a port that's gone stops a walk just if a jumper is still in it" (
  actions: List<Action>,
  gone: PortNumber,
) {
  var cage = Model.new(three_orders), saved = List<Text>(), line_by_number = Map<Int, Int>()
  for action in actions {
    act = cage.act(action) else continue
    saved.push(act.saved else continue)
    if action is not :remove(_) | :reclassify(_) { line_by_number[act.number] = saved.size }
  }

  steps = saved.join("\n")
  port = port_names[gone]
  room = Room.read(panels_csv.replace("{port.replace(":", ",")}\n", ""))
  if cage.verdicts().first_where(each => each.cable.ports().has(gone)) is some(first) {
    expected = BadLine {
      line: line_by_number[first.number],
      problem: lost_port(port, first.number),
    }

    expect replay(steps, room) fails expected
  } else {
    expect replay(steps, room).jumpers.values == replay(steps, sample_room()).jumpers.values
  }
}

fn problem_with(steps: Str, room: Room) -> Text {
  _ = replay(steps, room) catch e { return e.problem }
  "none"
}

test "doing as the refusals say opens a walk, less just the jumpers in lost ports" (
  actions: List<Action>,
  gone: List<PortNumber>,
) {
  var cage = Model.new(three_orders), steps = "", panels: Text = panels_csv
  for action in actions { steps.add("{cage.act(action)?.saved else continue}\n") }
  for port in gone {
    panels = panels.replace("{port_names[port].replace(":", ",")}\n", "")
  }

  room = Room.read(panels)
  in_lost_ports = cage.verdicts()
    .filter(each => each.cable.ports().any(port => gone.has(port)))
    .map(each => each.number)
  kept =
    replay(steps, sample_room()).jumpers.values.filter(each => not in_lost_ports.has(each.number))

  for number in in_lost_ports {
    cure = "; put the port back, or take out jumper #{number} by adding remove {number} as"
    expect problem_with(steps, room).contains(cure)
    steps.add("remove {number}\n")
  }

  expect replay(steps, room).jumpers.values.sorted_by(each => each.number)
    == kept.sorted_by(each => each.number)
}

test "a line isn't blamed on a lost port if its fault is another, or it made no jumper" {
  expect problem_with("X1 A:1 a:1\n", sample_room()) == "both ends are A:1"
  expect problem_with("X1 C:1 C:1\n", sample_room()) == "the room has no port C:1"
}

test "a jumper with two spellings of one port keeps its number, so it can be removed" {
  steps = "X1 {each("A:1 a:1", "C:1 c:1")}\nX2 A:2 B:2\nremove 1\n"
  expect replay(steps, sample_room()).jumpers.values.map(jumper => jumper.number) == [2]
}

test "a lost port doesn't part the ends that were joined in it, however it was spelled" {
  steps = "X1 A:1 ?\nX1 C:1 ?\nx1 a:1 c:1\nX2 A:2 B:2\n"
  expect replay(steps, sample_room()) fails BadLine { line: 3, problem: lost_port("c:1", 1) }
  resumed = replay("{steps}remove 1\n", sample_room())
  expect resumed.jumpers.values.map(jumper => jumper.number) == [3]
}

test "saved steps have no current panel" {
  expect replay("at A\n", sample_room()) fails BadLine { line: 1, .. }
  expect replay("X1 :Z:1 ?\n", sample_room()) fails BadLine {
    line: 1,
    problem: lost_port(":Z:1", 1),
  }
}
