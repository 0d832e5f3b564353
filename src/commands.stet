// The lines that a technician can type.
import unicode
import ./cabling { Ends, FoundEnds, Label, Port, key_of, label_text, unknown_end }
import ./inventory { Inventory }
import ./room { BadEnds, Panel, Room }
import ./sheet { BadLine, visible }
import ./walk { Step, Walk }

pub type Command =
  | step(Step)
  | at(panel: Text)
  | list
  | missing
  | check(panel: Text)
  | help
  | done
  | quit
  | blank

// Why a line wasn't accepted.
pub data Refusal { reason: Text }

pub const names: List<Text> = [
  "at", "remove", "reclassify", "list", "missing", "check", "done", "quit", "help",
]

pub const help = """
  LABEL PANEL:PORT PANEL:PORT  record a jumper, with - for the label if it has none
  LABEL PANEL:PORT ?           record one end of a jumper that you haven't traced
  at PANEL                     set the current panel, and then type its ports as :PORT
  remove N                     take back jumper number N
  reclassify N                 count a disputed jumper as moved, or undo that
  list                         show the jumpers and conflicts so far
  missing                      show the connections not found yet, and the untraced jumpers
  check PANEL                  show the panel's ordered ports that no jumper is in
  done                         end the walk, and save the findings
  quit                         pause the walk, to go on with it later
  Tab completes a port's name.
  Either end may be short, as in XC-1 :1 :2. Full names still work, and don't change the panel.
  There's no current panel when a run begins, or after at is given a name that the room lacks.
  One end is an untraced jumper, unless a jumper already has its label and port. It becomes
  whole when its ordered far end is typed with the same label, or when you type both ends.
  Until then it can only get a record that no whole jumper has, which then isn't missing.
  """

pub fn parse(line: Str, room: Room, current: Panel? = none) -> Command {
  // Each end is the port that one of the last two words means at the current panel.
  claim if succeeds and result is :step(:add(_, ends)) {
    every port: Port {
      if ends.has(port) {
        any word in unicode.words(visible(line)).last_items(2) { room.means(word, current, port) }
      }
    }
  }

  parse_with(line, (one, other) => room.found_ends(one, other, current) catch e {
    fail e.as_typed_at(current)
  })
}

// A jumper takes at least three words and a command fewer, so any word can be a label.
fn parse_with(line: Str, find_ends: fn(Str, Str) -> FoundEnds fails BadEnds) -> Command {
  shown = visible(line)
  words = unicode.words(shown)
  if words.size >= 3 { return :step(parse_jumper(words, find_ends)) }
  lowered = shown.lower_ascii()
  match unicode.words(lowered) {
    [] => :blank
    ["remove", number] => :step(:remove(parse_number(number)))
    ["reclassify", number] => :step(:reclassify(parse_number(number)))
    ["at", _] => :at(words[1])
    ["list"] => :list
    ["missing"] => :missing
    ["check", _] => :check(words[1])
    ["help"] => :help
    ["done"] => :done
    ["quit"] => :quit
    // A label with nothing in it that can be seen is no label.
    [_, _] if unicode.words(line).size >= 3 => :step(parse_jumper(words, find_ends))
    else => fail Refusal { reason: "type LABEL PANEL:PORT PANEL:PORT, or help" }
  }
}

fn parse_number(word: Str) -> Int {
  word.trim_prefix("#").to_int() else fail Refusal { reason: "{word} isn't a jumper's number" }
}

// The last two words are the ends, and all before them is the label.
fn parse_jumper(words: [Str], find_ends: fn(Str, Str) -> FoundEnds fails BadEnds) -> Step {
  require words.size >= 2

  at = words.size - 2
  ends = find_ends(words[at], words[at + 1]) catch e { fail Refusal { reason: e.message() } }
  :add(Label.read(words[..at].join(" ")), ends)
}

// Whether a line that was refused may have been a try at naming a panel.
pub fn may_be_meant_as_at(line: Str, room: Room) -> Bool {
  shown = visible(line)
  unicode.words(shown).first()?.lower_ascii() == "at" or room.has_panel_at_end_of(shown)
}

// The label has a port after its first word, full or short, and isn't a record's. So it may be a
// whole jumper that ran into the next one's label.
pub spec fn may_hide_jumper(
  label: Label,
  room: Room,
  current: Panel?,
  inventory: Inventory,
) -> Bool {
  inventory.with_label(label) is none and any at, word in unicode.words(label.text) {
    at > 0 and room.find_at(word, current) is not none
  }
}

// The label has several words, of which the first is `at`, and isn't a record's. So it may be an
// `at` that ran into the next jumper's label.
pub spec fn may_hide_at(label: Label, inventory: Inventory) -> Bool {
  inventory.with_label(label) is none
    and unicode.words(label.text) is [first, _, ..]
    and first.lower_ascii() == "at"
}

// The label has several words, of which the last is a panel's name, and isn't a record's. The next
// word of its line is a short port. So the two may be one port, with a space before its colon.
pub spec fn may_hide_panel(label: Label, line: Str, room: Room, inventory: Inventory) -> Bool {
  inventory.with_label(label) is none
    and unicode.words(label.text) is [_, .., last]
    and room.panel(last) is not none
    and unicode.words(visible(line)) is [.., next, _]
    and next.starts_with(":")
    and room.find(next) is none
}

// `line` is the one that the label was read from. This is for new lines alone, so that saved steps
// open whatever the files now say of their labels.
pub fn check_label(label: Label, line: Str, room: Room, current: Panel?, inventory: Inventory) {
  claim fails
    == (may_hide_jumper(label, room, current, inventory)
      or may_hide_at(label, inventory)
      or may_hide_panel(label, line, room, inventory))

  words = unicode.words(label.text)
  if words.size < 2 or inventory.with_label(label) is not none { return }
  for at, word in words {
    if at > 0 and room.find_at(word, current) is some(port) {
      advice = "type one jumper on a line, or join the label's words with _"
      fail Refusal { reason: "the label has the port {port} in it; {advice}" }
    }
  }

  if words[0].lower_ascii() == "at" {
    advice = "type at PANEL on a line of its own, or join the label's words with _"
    fail Refusal { reason: "the label begins with at; {advice}" }
  }

  if room.panel(words[words.size - 1]) is some(panel)
      and short_first_end(line, room) is some(short) {
    fail Refusal { reason: "the label ends in the panel {panel.name}; type {short} in full" }
  }
}

// Returns the first end on a jumper's line, as it was typed, if it's a short port.
fn short_first_end(line: Str, room: Room) -> Text? {
  shown = visible(line)
  [.., first, _] = unicode.words(shown) else return none
  if first.starts_with(":") and room.find(first) is none { first } else { none }
}

// Returns a line that `parse` reads as this step.
pub fn line_for(step: Step) -> Text {
  match step {
    :add(label, ends) => "{label_text(label)} {ends}"
    :remove(number) => "remove {number}"
    :reclassify(number) => "reclassify {number}"
  }
}

// Stands in for ends that the room no longer has. A lost port goes by its key, so that the lines
// which name it still meet at one jumper, and later jumpers keep their numbers.
fn lost_ends(one: Str, other: Str, room: Room) -> FoundEnds? {
  first = room.find(one) else key_of(one)
  if other == unknown_end { return :one(first) }
  second = room.find(other) else key_of(other)
  :both(try (Ends.between(first, second) else Ends.between(one, other)))
}

// The last saved line that gave a jumper its ends, and what's wrong with them now.
data BadStep { line: Int, ends: BadEnds }

// The walk can't be opened to look the jumper up, so a lost port's refusal gives its number.
fn BadStep.refusal(self, number: Int) -> BadLine {
  var problem = @ends.message()
  if @ends is :unknown_port(_) {
    problem.add("; put the port back, or take out jumper #{number}")
    problem.add(" by adding remove {number} as this file's last line")
  }

  BadLine { line: @line, problem }
}

// Returns the walk that results from these lines, each of which is a step. The room may have lost a
// port since they were typed, which matters only if a jumper is still in it.
pub fn replay(text: Str, room: Room) -> Walk {
  var found = Walk.new(), problem_by_number = Map<Int, BadStep>()
  for index, line in text.replace("\r\n", "\n").split_in(ascii_set("\r\n")) {
    {
      var problem: BadStep? = none
      command = parse_with(line, (one, other) => room.found_ends(one, other) catch e {
        problem = BadStep { line: index + 1, ends: e }
        lost_ends(one, other, room) else fail e
      })

      match command {
        :step(step) => {
          outcome = found.apply(step) catch e { fail Refusal { reason: e.message() } }
          if problem is some(bad) {
            problem_by_number[found.jumpers.at(outcome.subject).number] = bad
          }
        }
        :blank => {}
        else => fail Refusal { reason: "this isn't a step of a walk" }
      }
    } catch refusal {
      fail BadLine { line: index + 1, problem: refusal.reason }
    }
  }

  for id in found.in_order() {
    number = found.jumpers.at(id).number
    if problem_by_number.get(number) is some(problem) { fail problem.refusal(number) }
  }

  found
}
