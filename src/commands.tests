import ./cabling { FoundEnds }
import ./samples { sample_room, step_in }

test "a jumper is a label of any number of words, and two ports" {
  room = sample_room()
  ends = FoundEnds.both(room.ends("A:1", "B:2"))
  expect step_in(" X1\tb:2  A:1 ", room) == :add(Label.read("X1"), ends)
  expect step_in("Bob's uplink A:1 B:2", room) == :add(Label.read("Bob's uplink"), ends)
  expect step_in("done A:1 B:2", room) == :add(Label.read("done"), ends)
  expect step_in("check A:1 B:2", room) == :add(Label.read("check"), ends)
  expect step_in("at A:1 B:2", room) == :add(Label.read("at"), ends)
  expect step_in(each("- A:1 B:2", "\u{200b} A:1 B:2"), room) == :add(none, ends)
}

test "one end is a label, a port and then a question mark" {
  room = sample_room()
  expect step_in("Bob's uplink a:1 ?", room) == :add(Label.read("Bob's uplink"), :one("A:1"))
  expect step_in(each("- A:1 ?", "\u{200b} A:1 ?"), room) == :add(none, :one("A:1"))
  expect step_in("X1 B:9 ?", room) fails Refusal { reason: "the room has no port B:9" }
  expect step_in(each("X1 ? A:1", "X1 ? ?"), room) fails Refusal {
    reason: "the room has no port ?",
  }

  expect step_in(each("A:1 ?", "X1 A:1?", "X1 A:1 ??"), room) fails Refusal { .. }
}

test "a jumper's ends are kept as they were typed" {
  expect parse("X 1 :1 b:2")
    == :jumper(TypedJumper { label: Label.read("X 1"), one: ":1", other: "b:2" })
  expect parse("- a:9 ?") == :jumper(TypedJumper { label: none, one: "a:9", other: none })
}

test "commands are read in either case" {
  expect parse("Done ") == :done
  expect parse(each("remove 2", "REMOVE #2")) == :remove(2)
  expect parse("CHECK Rack_2-a:") == :check("Rack_2-a:")
  expect parse(" ") == :blank
}

test "any other line is refused" {
  room = sample_room()
  expect step_in("X1 A:1 B:9", room) fails Refusal { reason: "the room has no port B:9" }
  expect step_in("X1 B:9 A:1", room) fails Refusal { reason: "the room has no port B:9" }
  expect step_in("X1 A:1 a:1", room) fails Refusal { reason: "both ends are A:1" }
  expect step_in(each("A:1 B:1", "done now", "remove", "remove x", "X1"), room) fails Refusal { .. }
}

test "either end may be short, and the first bad one is named" {
  room = sample_room()
  at_a = room.panel("a")
  expect step_in(each("X :1 B:2", "X b:2 :1"), room, at_a) == step_in("X A:1 B:2", room)
  expect step_in("X :2 :1", room, at_a) == step_in("X A:1 A:2", room)
  expect step_in("X :1 ?", room, at_a) == step_in("X A:1 ?", room)
  expect step_in(each("X :9 ?", "X :9 B:9", "X :9 :8", "X B:1 :9"), room, at_a) fails Refusal {
    reason: "the room has no port A:9",
  }

  expect step_in(each("X :9 ?", "X :9 B:9", "X :9 :8", "X B:1 :9"), room) fails Refusal {
    reason: "type at PANEL before :9",
  }

  expect step_in("X B:9 :9", room, each(at_a, none)) fails Refusal {
    reason: "the room has no port B:9",
  }
}

test "a short port stays on its panel, and a full name comes first" {
  room = Room.read("panel,port\nPP,Z:1\nPP,3:1\nPP:2,1\nPP:,1\nPPX,1\n:Z,1\n")
  at_pp = room.panel("PP")
  expect step_in("X :3:1 :z:1", room, at_pp) == step_in("X PP:3:1 :Z:1", room)
  word = each(":2:1", "::1", ":")
  expect step_in("X {word} ?", room, at_pp) fails Refusal {
    reason: "the room has no port PP{word}",
  }

  expect step_in("X X:1 ?", room, at_pp) fails Refusal { reason: "the room has no port X:1" }
}
