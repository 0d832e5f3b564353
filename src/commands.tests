import ./samples { sample_room }

test "a jumper is a label of any number of words, and two ports" {
  room = sample_room()
  ends = room.ends("A:1", "B:2")
  expect parse(" X1\tb:2  A:1 ", room) == :step(:add(Label.read("X1"), ends))
  expect parse("Bob's uplink A:1 B:2", room) == :step(:add(Label.read("Bob's uplink"), ends))
  expect parse("done A:1 B:2", room) == :step(:add(Label.read("done"), ends))
  expect parse("- A:1 B:2", room) == :step(:add(none, ends))
}

test "commands are read in either case" {
  expect parse("Done ", sample_room()) == :done
  expect parse(each("remove 2", "REMOVE #2"), sample_room()) == :step(:remove(2))
  expect parse(" ", sample_room()) == :blank
}

test "any other line is refused" {
  room = sample_room()
  expect parse("X1 A:1 B:9", room) fails Refusal { reason: "the room has no port B:9" }
  expect parse("X1 B:9 A:1", room) fails Refusal { reason: "the room has no port B:9" }
  expect parse("X1 A:1 a:1", room) fails Refusal { reason: "both ends are A:1" }
  expect parse(each("A:1 B:1", "done now", "remove", "remove x", "X1"), room) fails Refusal { .. }
}

test "any jumper that's accepted reads back the same" (label: Text) {
  room = sample_room()
  step = parse_jumper(unicode.words("x{label} b:2 a:1"), room)
  expect parse(line_for(step), room) == :step(step)
  expect replay("{line_for(step)}\n", room).jumpers.size() == 1
}

test "a line that can't be replayed is named" {
  expect replay("X1 A:1 B:1\n\nX2 A:2 C:2\n", sample_room()) fails BadLine {
    line: 3,
    problem: "the room has no port C:2",
  }

  expect replay("remove 1\n", sample_room()) fails BadLine {
    line: 1,
    problem: "there's no jumper #1",
  }

  expect replay("done\n", sample_room()) fails BadLine { line: 1, .. }
}
