// A small cage for the tests.
import ./commands { Refusal }
import ./inventory { Inventory }
import ./room { Panel, Room }
import ./walk { Step, Walk }

pub const panels_csv = "panel,port\nA,1\nA,2\nA,3\nA,4\nB,1\nB,2\nB,3\nB,4\n"
pub const inventory_header = "order,label,a_panel,a_port,b_panel,b_port\n"
pub const inventory_csv: Text = inventory_header + "WO-1,X1,A,1,B,1\nWO-2,X2,A,2,B,2\n"

pub fn sample_room() -> Room { Room.read(panels_csv) }

pub fn sample_inventory() -> Inventory { Inventory.read(inventory_csv, sample_room()) }

// Returns the step that the line asks for, with no check of its label.
pub fn step_in(line: Str, room: Room, current: Panel? = none) -> Step {
  match commands.parse(line) {
    :jumper(typed) => {
      ends = room.typed_ends(typed.one, typed.other, current) catch e {
        fail Refusal { reason: e.message() }
      }

      :add(typed.label, ends)
    }
    :remove(number) => :remove(number)
    :reclassify(number) => :reclassify(number)
    else => panic("the line isn't a step")
  }
}

pub fn step_of(line: Str) -> Step { step_in(line, sample_room()) }

// Returns the walk after these lines are typed.
pub fn walk_of(lines: [Str]) -> Walk {
  var found = Walk.new()
  for line in lines { _ = found.apply(step_of(line)) }
  found
}

// Why a walk isn't resumed, if this jumper is in a port that the room no longer has.
pub fn lost_port(port: Str, number: Int) -> Text {
  cure = "take out jumper #{number} by adding remove {number} as this file's last line"
  "the room has no port {port}; put the port back, or {cure}"
}

// A hyphen, and then each dash that's taken for one.
pub const dashes: List<Text> = [
  "-",
  "\u{2010}",
  "\u{2011}",
  "\u{2012}",
  "\u{2013}",
  "\u{2014}",
  "\u{2015}",
  "\u{2212}",
]

// Writes the text's hyphens as these dashes in turn, going round as often as need be.
pub fn with_dashes(plain: Str, picks: [u8]) -> Text {
  if picks.is_empty() { return plain }
  var text = ""
  for at, piece in plain.split('-').list() {
    if at > 0 {
      text.add(dashes[Int(picks[(at - 1) % picks.size]) % dashes.size])
    }

    text.add(piece)
  }

  text
}

pub fn with_hyphens(text: Str) -> Text {
  var plain: Text = text
  for dash in dashes { plain = plain.replace(dash, "-") }
  plain
}
