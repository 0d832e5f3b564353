// The lines that a technician can type.
import unicode
import ./cabling { FoundEnds, Label, Port, unknown_end }
import ./room { BadEnds, Panel, Room }
import ./sheet { visible }
import ./walk { Step }

pub type Command =
  | step(Step)
  | at(panel: Text)
  | list
  | missing
  | check(panel: Text)
  | help
  | done
  | quit
  | blank

// Why a line wasn't accepted.
pub data Refusal { reason: Text }

pub const names: List<Text> = [
  "at", "remove", "reclassify", "list", "missing", "check", "done", "quit", "help",
]

pub const help = """
  LABEL PANEL:PORT PANEL:PORT  record a jumper, with - for the label if it has none
  LABEL PANEL:PORT ?           record one end of a jumper that you haven't traced
  at PANEL                     set the current panel, and then type its ports as :PORT
  remove N                     take back jumper number N
  reclassify N                 count a disputed jumper as moved, or undo that
  list                         show the jumpers and conflicts so far
  missing                      show the connections not found yet, and the untraced jumpers
  check PANEL                  show the panel's ordered ports that no jumper is in
  done                         end the walk, and save the findings
  quit                         pause the walk, to go on with it later
  Tab completes a port's name.
  Either end may be short, as in XC-1 :1 :2. Full names still work, and don't change the panel.
  There's no current panel when a run begins, or after at is given a name that the room lacks.
  One end is an untraced jumper, unless a jumper already has its label and port. It becomes
  whole when its ordered far end is typed with the same label, or when you type both ends.
  Until then it can only get a record that no whole jumper has, which then isn't missing.
  """

pub fn parse(line: Str, room: Room, current: Panel? = none) -> Command {
  // Each end is the port that one of the last two words means at the current panel.
  claim if succeeds and result is :step(:add(_, ends)) {
    every port: Port {
      if ends.has(port) {
        any word in unicode.words(visible(line)).last_items(2) { room.means(word, current, port) }
      }
    }
  }

  parse_with(line, (one, other) => room.typed_ends(one, other, current))
}

// A jumper takes at least three words and a command fewer, so any word can be a label.
pub fn parse_with(line: Str, find_ends: fn(Str, Str?) -> FoundEnds fails BadEnds) -> Command {
  shown = visible(line)
  words = unicode.words(shown)
  if words.size >= 3 { return :step(parse_jumper(words, find_ends)) }
  lowered = shown.lower_ascii()
  match unicode.words(lowered) {
    [] => :blank
    ["remove", number] => :step(:remove(parse_number(number)))
    ["reclassify", number] => :step(:reclassify(parse_number(number)))
    ["at", _] => :at(words[1])
    ["list"] => :list
    ["missing"] => :missing
    ["check", _] => :check(words[1])
    ["help"] => :help
    ["done"] => :done
    ["quit"] => :quit
    // A label with nothing in it that can be seen is no label.
    [_, _] if unicode.words(line).size >= 3 => :step(parse_jumper(words, find_ends))
    else => fail Refusal { reason: "type LABEL PANEL:PORT PANEL:PORT, or help" }
  }
}

fn parse_number(word: Str) -> Int {
  word.trim_prefix("#").to_int() else fail Refusal { reason: "{word} isn't a jumper's number" }
}

// The last two words are the ends, and all before them is the label.
fn parse_jumper(words: [Str], find_ends: fn(Str, Str?) -> FoundEnds fails BadEnds) -> Step {
  require words.size >= 2

  (one, last) = (words[words.size - 2], words[words.size - 1])
  other: Str? = if last == unknown_end { none } else { last }
  ends = find_ends(one, other) catch e { fail Refusal { reason: e.message() } }
  :add(Label.read(words[..words.size - 2].join(" ")), ends)
}

// Whether a line that was refused may have been a try at naming a panel.
pub fn may_be_meant_as_at(line: Str, room: Room) -> Bool {
  shown = visible(line)
  unicode.words(shown).first()?.lower_ascii() == "at" or room.has_panel_at_end_of(shown)
}
