// The lines that a technician can type.
import unicode
import ./cabling { Label, unknown_end }
import ./room { Room }
import ./sheet { visible }

// The ends are the words that were typed for them, and `other` is none if it hasn't been traced.
pub data TypedJumper { label: Label?, one: Text, other: Text? }

pub type Command =
  | jumper(TypedJumper)
  | remove(number: Int)
  | reclassify(number: Int)
  | at(panel: Text)
  | list
  | missing
  | check(panel: Text)
  | help
  | done
  | quit
  | blank

// Why a line wasn't accepted.
pub data Refusal { reason: Text }

pub const names: List<Text> = [
  "at", "remove", "reclassify", "list", "missing", "check", "done", "quit", "help",
]

pub const help = """
  LABEL PANEL:PORT PANEL:PORT  record a jumper, with - for the label if it has none
  LABEL PANEL:PORT ?           record one end of a jumper that you haven't traced
  at PANEL                     set the current panel, and then type its ports as :PORT
  remove N                     take back jumper number N
  reclassify N                 count a disputed jumper as moved, or undo that
  list                         show the jumpers and conflicts so far
  missing                      show the connections not found yet, and the untraced jumpers
  check PANEL                  show the panel's ordered ports that no jumper is in
  done                         end the walk, and save the findings
  quit                         pause the walk, to go on with it later
  Tab completes a port's name.
  Either end may be short, as in XC-1 :1 :2. Full names still work, and don't change the panel.
  There's no current panel when a run begins, or after at is given a name that the room lacks.
  One end is an untraced jumper, unless a jumper already has its label and port. It becomes
  whole when its ordered far end is typed with the same label, or when you type both ends.
  Until then it can only get a record that no whole jumper has, which then isn't missing.
  """

// A jumper takes at least three words and a command fewer, so any word can be a label.
pub fn parse(line: Str) -> Command {
  // A jumper's ends are the line's last two words.
  claim if succeeds and result is :jumper(typed) {
    unicode.words(visible(line)) is [.., one, other]
      and typed.one == one
      and typed.other == if other == "?" { none } else { some(other) }
  }

  shown = visible(line)
  words = unicode.words(shown)
  if words.size >= 3 { return :jumper(parse_jumper(words)) }
  lowered = shown.lower_ascii()
  match unicode.words(lowered) {
    [] => :blank
    ["remove", number] => :remove(parse_number(number))
    ["reclassify", number] => :reclassify(parse_number(number))
    ["at", _] => :at(words[1])
    ["list"] => :list
    ["missing"] => :missing
    ["check", _] => :check(words[1])
    ["help"] => :help
    ["done"] => :done
    ["quit"] => :quit
    // A label with nothing in it that can be seen is no label.
    [_, _] if unicode.words(line).size >= 3 => :jumper(parse_jumper(words))
    else => fail Refusal { reason: "type LABEL PANEL:PORT PANEL:PORT, or help" }
  }
}

fn parse_number(word: Str) -> Int {
  word.trim_prefix("#").to_int() else fail Refusal { reason: "{word} isn't a jumper's number" }
}

// The last two words are the ends, and all before them is the label.
fn parse_jumper(words: [Str]) -> TypedJumper {
  require words.size >= 2

  label_size = words.size - 2
  last = words[label_size + 1]
  TypedJumper {
    label: Label.read(words[..label_size].join(" ")),
    one: words[label_size],
    other: if last == unknown_end { none } else { last },
  }
}

// Whether a line that was refused may have been a try at naming a panel.
pub fn may_be_meant_as_at(line: Str, room: Room) -> Bool {
  shown = visible(line)
  unicode.words(shown).first()?.lower_ascii() == "at" or room.has_panel_at_end_of(shown)
}
