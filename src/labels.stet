// Refuses a label that may really be part of another line, or part of a port.
import unicode
import ./cabling { Label }
import ./commands { Refusal, TypedJumper }
import ./inventory { Inventory }
import ./room { Panel, Room }

// The label has a port after its first word, full or short, and isn't a record's. So it may be a
// whole jumper that ran into the next one's label.
spec fn may_hide_jumper(label: Label, room: Room, current: Panel?, inventory: Inventory) -> Bool {
  inventory.with_label(label) is none and any index, word in unicode.words(label.text) {
    index > 0 and room.typed_port(word, current) succeeds
  }
}

// The label has several words, of which the first is `at`, and isn't a record's. So it may be an
// `at` that ran into the next jumper's label.
spec fn may_hide_at(label: Label, inventory: Inventory) -> Bool {
  inventory.with_label(label) is none
    and unicode.words(label.text) is [first, _, ..]
    and first.lower_ascii() == "at"
}

// The label has several words, of which the last is a panel's name, and isn't a record's. The next
// word of its line is a short port. So the two may be one port, with a space before its colon.
spec fn may_hide_panel(label: Label, next: Str, room: Room, inventory: Inventory) -> Bool {
  inventory.with_label(label) is none
    and unicode.words(label.text) is [_, .., last]
    and room.panel(last) is not none
    and next.starts_with(":")
    and room.find(next) is none
}

pub spec fn may_mislead(
  typed: TypedJumper,
  room: Room,
  current: Panel?,
  inventory: Inventory,
) -> Bool {
  typed.label is some(label)
    and (may_hide_jumper(label, room, current, inventory)
      or may_hide_at(label, inventory)
      or may_hide_panel(label, typed.one, room, inventory))
}

// This is for new lines alone, so that saved steps open whatever the files now say of their labels.
pub fn check(typed: TypedJumper, room: Room, current: Panel?, inventory: Inventory) {
  claim fails == may_mislead(typed, room, current, inventory)

  label = typed.label else return
  words = unicode.words(label.text)
  if words.size < 2 or inventory.with_label(label) is not none { return }
  for word in words[1..] {
    port = room.typed_port(word, current) catch _ { continue }
    advice = "type one jumper on a line, or join the label's words with _"
    fail Refusal { reason: "the label has the port {port} in it; {advice}" }
  }

  if words[0].lower_ascii() == "at" {
    advice = "type at PANEL on a line of its own, or join the label's words with _"
    fail Refusal { reason: "the label begins with at; {advice}" }
  }

  if room.is_short(typed.one) and room.panel(words[words.size - 1]) is some(panel) {
    fail Refusal { reason: "the label ends in the panel {panel.name}; type {typed.one} in full" }
  }
}
