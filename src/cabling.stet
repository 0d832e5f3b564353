// What an ordered connection and a found jumper both have: a label and two ends.
import unicode

// A port's full name, such as PP-A:12, spelled as in the room's list of panels.
pub type Port = Text

// The two ports of a jumper. They're sorted, so it doesn't matter which end was read first.
pub type Ends { pub readonly a: Port, pub readonly b: Port }
  claim @a < @b

// Returns none if the two are the same port.
pub fn Ends.between(one: Str, other: Str) -> Ends? {
  claim (result is none) == (one == other)
  claim if result is some(ends) { ends.has(one) and ends.has(other) }

  if one == other { return none }
  if one < other { Ends { a: one, b: other } } else { Ends { a: other, b: one } }
}

pub fn Ends.has(self, port: Str) -> Bool { @a == port or @b == port }

// It doesn't matter which end is typed first.
pub proof fn either_end_may_come_first(one: Str, other: Str) {
  claim Ends.between(one, other) == Ends.between(other, one)
}

// Matching compares ends by `==`, which is true just when they're the same two ports.
pub proof fn ends_are_equal_when_their_ports_are(found: Ends, ordered: Ends) {
  claim (found == ordered) == (found.has(ordered.a) and found.has(ordered.b))
}

Ends is Shown {
  fn text(self) -> Text { "{@a} {@b}" }
}

// What the technician has seen of a jumper: both of its ends, or just one if it's untraced.
pub type FoundEnds = both(Ends) | one(Port)

// What's written for an end that hasn't been traced. No port has this name, which lacks a colon.
pub const unknown_end = "?"

pub fn FoundEnds.has(self, port: Str) -> Bool {
  match self {
    :both(ends) => ends.has(port)
    :one(only) => only == port
  }
}

// Returns the ports in the order that they're shown.
pub fn FoundEnds.ports(self) -> List<Port> {
  match self {
    :both(ends) => [ends.a, ends.b]
    :one(port) => [port]
  }
}

FoundEnds is Shown {
  fn text(self) -> Text {
    match self {
      :both(ends) => "{ends}"
      :one(port) => "{port} {unknown_end}"
    }
  }
}

// Labels and the names of panels and ports are compared by this key, which ignores case and takes
// a dash or a minus sign for a hyphen.
pub fn key_of(name: Str) -> Text {
  if name.bytes.is_ascii() { return unicode.name_key(name) }  // This is only for speed.
  pieces = unicode.split_where(name, char => char is '\u{2010}'..='\u{2015}' | '\u{2212}')
  unicode.name_key(pieces.join("-"))
}

// `text` is for showing, and labels are compared by `key`.
pub type Label { pub readonly text: Text, pub readonly key: Text }

// What's written for a jumper that has no label.
const no_label = "-"

// Returns none if the text is blank, or says that there's no label.
pub fn Label.read(written: Str) -> Label? {
  text = unicode.words(written).join(" ")
  key = key_of(text)
  if text.is_empty() or key == no_label { return none }
  Label { text, key }
}

pub fn label_text(label: Label?) -> Text { label?.text else no_label }

expect Ends.between("B:1", "A:1") == Ends.between("A:1", "B:1")
expect Label.read(" Xc  7 ") == Label { text: "Xc 7", key: "xc 7" }
expect Label.read(" - ") is none and Label.read("") is none
