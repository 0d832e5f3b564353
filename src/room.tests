import ./samples { dashes, with_dashes, with_hyphens }

test "a port is found in either case, and keeps the room's spelling" {
  room = Room.read("panel,port\nPP-A,1\n Rack 2 , Gi1/0/1\n")
  expect room.find("pp-a:1") == "PP-A:1"
  expect room.find("RACK_2:gi1/0/1") == "Rack_2:Gi1/0/1"
  expect room.find("PP-A:2") is none
}

test "a spreadsheet's export is read" {
  room = Room.read("\u{feff}Port ,Type,PANEL\r\n1,LC,A\r\n,,\r\n\r\n2,,A\r\n")
  expect room.ports.size == 2 and room.find("A:2") == "A:2"
}

fn problem_with(text: Str) -> Text {
  _ = Room.read(text) catch e { return "{e.line}: {e.problem}" }
  "none"
}

test "a mistake is reported with its line" {
  expect problem_with("") == "1: there's no column called panel"
  expect problem_with("panel,ports\nA,24\n") == "1: there's no column called port"
  expect problem_with("panel,port\nA,1\nA, \n") == "3: port is blank"
  expect problem_with("panel,port\nA,1\n\na,1\n") == "4: a:1 is listed twice"
  expect Room.read("panel,port\nA,1\nA\n") fails BadLine { line: 3, .. }
}

test "a panel is named as in a port, with or without Tab's colon" {
  room = Room.read("panel,port\nRack 2-A,1\nrack 2-a,2\nRack 2-AB,1\nRack 2-A:x,1\nC:,1\n")
  expect room.find_panel(each("RACK_2-a", "rack_2\u{2013}A:"))
    == Panel { name: "Rack_2-A", ports: Set.of(["Rack_2-A:1", "rack_2-a:2"]) }
  expect room.find_panel(each("c:", "c::")).name == "C:"
  expect room.find_panel(each("Rack_2", "Rack_2:")) fails NoSuchPanel(unknown)
    and unknown.message() == "the room has no panel Rack_2"
  expect room.find_panel(each("Rack_2-A:1", "C", ":")) fails NoSuchPanel { .. }
}

test "completion offers the panels, and then one panel's ports" {
  room = Room.read("panel,port\nPP-A,1\nPP-A,2\nPP-A,10\nPP-B,1\nSW,Gi1\n")
  expect room.completions("") == ["PP-A:", "PP-B:", "SW:"]
  expect room.completions("pp") == ["PP-A:", "PP-B:"]
  expect room.completions("pp-a") == ["PP-A:1", "PP-A:2", "PP-A:10"]
  expect room.completions("pp-a:1") == ["PP-A:1", "PP-A:10"]
  expect room.completions("s") == ["SW:Gi1"]
  expect room.completions("x") == []
}

test "a panel that's written in two cases completes to its ports" {
  room = Room.read("panel,port\nSW,1\nsw,2\n")
  expect room.completions("sw:") == ["SW:1", "sw:2"]
}

type TinyName = (u8, u8?, u8?)

// With so few characters, names often begin alike or differ only in case or dashes.
fn tiny_text(name: TinyName) -> Text {
  characters: List<Text> = ["A", "a", "1", ":", "é", "É", "-", "\u{2013}"]
  picks: List<u8?> = [name.0, name.1, name.2]
  picks.filter_map(pick => characters[Int(try pick) % characters.size]).join("")
}

fn crowded_room(ports: [(TinyName, TinyName)]) -> Room {
  var text = "panel,port\n"
  for (panel, port) in ports {
    longer = "{text}{tiny_text(panel)},{tiny_text(port)}\n"
    _ = Room.read(longer) catch _ { continue }  // It's listed already.
    text = longer
  }

  Room.read(text)
}

test "whatever part of a port's name is typed, Tab adds to it and leads to the port" (
  ports: List<(TinyName, TinyName)>,
) {
  room = crowded_room(ports)
  for name, _ in room.ports {
    for (at, _) in unicode.char_indices(name) {
      typed = name[..at]
      offered = room.completions(typed).map(each => key_of(each))
      expect offered.all(each => each.starts_with(typed)) and Set.of(offered).size == offered.size
      expect offered.any(each => each.size > typed.size and name.starts_with(each))
    }
  }
}

test "in any room, a short name and Tab reach just the current panel's ports" (
  ports: List<(TinyName, TinyName)>,
) {
  room = crowded_room(ports)
  for (panel_name, _) in ports {
    current: Panel? = room.panels.get(key_of(tiny_text(panel_name)))
    offered = room.short_completions(":", current)
    for (_, port_name) in ports {
      short = ":{tiny_text(port_name)}"
      if room.find(short) is some(port) {
        expect room.typed_port(short, current) == port
        expect not offered.any(each => key_of(each) == key_of(short))
        continue
      }

      listing = room.ports.get(key_of(tiny_text(panel_name) + short))
      is_own = listing is some(row) and key_of(row.panel) == key_of(tiny_text(panel_name))
      if is_own {
        expect room.typed_port(short, current) == listing?.port
      } else if current is none {  // Each of the panel's rows was left out as a repeat.
        expect room.typed_port(short, current) fails BadEnds.no_panel(_)
      } else {
        expect room.typed_port(short, current) fails BadEnds.unknown_port(_)
      }

      expect offered.any(each => key_of(each) == key_of(short)) == is_own
    }
  }
}

test "a short port needs a current panel, even if it spells the end of a full name" {
  room = Room.read("panel,port\n::,:A:\n")
  expect room.typed_port("::A:", none) fails BadEnds.no_panel("::A:")
  expect room.typed_port("::A:", room.panel("::")) == "::::A:"
}

test "ports that differ only by a dash are repeats" {
  dash = each(dashes)
  expect problem_with("panel,port\nP-A,1\nP{dash}A,1\n") == "3: P{dash}A:1 is listed twice"
  expect problem_with("panel,port\nA,1{dash}1\nA,1-1\n") == "3: A:1-1 is listed twice"
}

test "dashes for hyphens make no difference to Tab" (in_panels: List<u8>, in_typed: List<u8>) {
  panels = "panel,port\nP-A,1-1\nP-A,1-2\nP-A,2\nP-B,1\nP-B-C,1\nSW,1\n"
  room = Room.read(with_dashes(panels, in_panels))
  name = each("p-a:1-1", "P-B-C:1")
  for size in 0..=name.size {
    offered = room.completions(with_dashes(name[..size], in_typed))
    expect offered.map(choice => with_hyphens(choice))
      == Room.read(panels).completions(name[..size])
  }
}

test "other marks aren't taken for a hyphen" {
  room = Room.read("panel,port\nP-A,1\n")
  expect room.find("P{each("_", "--", "\u{200f}", "\u{2016}", "\u{2211}", "\u{2213}")}A:1") is none
}

fn rows_under(name: Str, room: Room) -> List<Listing> {
  room.ports.values().filter(row => key_of(row.panel) == key_of(name))
}

test "in any room, a name finds a panel just if a row has it, and then has all of its ports" (
  ports: List<(TinyName, TinyName)>,
  other: TinyName,
) {
  room = crowded_room(ports)
  for name in ports.map(port => tiny_text(port.0)) + [tiny_text(other)] {
    rows = rows_under(name, room)
    meant = if rows.is_empty() { rows_under(name.trim_suffix(":"), room) } else { rows }
    expect room.panel(name)?.name == meant.first()?.panel
    if room.panel(name) is some(panel) { expect panel.ports == Set.of(meant.map(row => row.port)) }
    if not rows.is_empty() {
      expect room.has_panel_at_end_of("at{name}") and room.has_panel_at_end_of("at{name}:")
    }
  }
}
