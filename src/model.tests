// A slow model of an audit. It's written from the spec and NOTES.md, works on small numbers in
// place of names, and calls none of the program's code.
import ./samples { inventory_header }

pub type PortNumber = Int where 0 <= it < 6
pub type LabelNumber = Int where 0 <= it < 5
pub type Pick = Int where 0 <= it < 8

pub type Action =
  | find(LabelNumber?, PortNumber, PortNumber)
  | find_record(Pick)
  | find_at_record(Pick, LabelNumber?)
  | remove(Pick)
  | reclassify(Pick)

pub const port_names: List<Text> = ["A:1", "A:2", "A:3", "B:1", "B:2", "B:3"]

pub data Cable { label: Int?, one: Int, other: Int }
data Entry { number: Int, cable: Cable, is_trusted: Bool = false }

pub type Order = (LabelNumber, PortNumber, PortNumber)

// The last of these shares a port with the first.
pub const three_orders: List<Order> = [(0, 0, 3), (1, 1, 4), (2, 5, 0)]

// A record's order is named by its place in `ordered`.
pub type Model { pub readonly ordered: List<Cable>, entries: List<Entry> = [], typed: Int = 0 }

// Leaves out the orders that an inventory would be refused for.
pub fn Model.new(orders: [Order]) -> Model {
  var ordered = List<Cable>()
  for (label, one, other) in orders {
    cable = Cable { label, one, other }
    is_repeat = ordered.any(record => record.label == label or cable.is_at(record))
    if one != other and not is_repeat { ordered.push(cable) }
  }

  Model { ordered }
}

pub fn Model.inventory_csv(self) -> Text {
  var sheet: Text = inventory_header
  for at, record in @ordered {
    ends = [record.one, record.other].map(port => port_names[port].replace(":", ",")).join(",")
    sheet.add("{at},{record.label_as("L")},{ends}\n")
  }

  sheet
}

// The inventory writes its labels as L1, and the technician types l1.
pub fn Cable.label_as(self, letter: Str) -> Text {
  @label.map(number => "{letter}{number}") else "-"
}

fn Cable.touches(self, port: Int) -> Bool { @one == port or @other == port }

fn Cable.is_at(self, record: Cable) -> Bool { @touches(record.one) and @touches(record.other) }

// How good an entry's claim to a record is, from 4 down to 0 for no claim.
fn strength(entry: Entry, record: Cable) -> Int {
  has_label = entry.cable.label == record.label
  if has_label and entry.cable.is_at(record) { return 4 }
  if has_label and entry.is_trusted { return 3 }
  if entry.cable.is_at(record) { return 2 }
  Int(has_label)
}

// Takes the strongest claim that's left, again and again. Maps an entry's number to its record.
fn Model.links(self) -> Map<Int, Int> {
  var links = Map<Int, Int>()
  loop {
    var best: (Int, Int)? = none, best_strength = 0
    for entry in @entries {
      for at, record in @ordered {
        is_free = not links.has(entry.number) and not links.values().has(at)
        if is_free and strength(entry, record) > best_strength {
          best = (entry.number, at)
          best_strength = strength(entry, record)
        }
      }
    }

    (number, record_at) = best else return links
    links[number] = record_at
  }
}

// What's to be said about a jumper. `record` and `disputed` are places in `ordered`.
pub data Verdict {
  number: Int,
  cable: Cable,
  class: Text,
  record: Int?,
  disputed: Int?,
  is_trusted: Bool,
}

fn class_of(cable: Cable, record: Cable) -> Text {
  if not cable.is_at(record) { return "moved" }
  if cable.label == record.label { "matched" } else { "mislabeled" }
}

// Returns the record that has this label, unless it was found just as it was ordered.
fn Model.open_record(self, label: Int?) -> Int? {
  at = try @ordered.find_where(record => record.label == label)
  if @entries.any(entry => class_of(entry.cable, @ordered[at]) == "matched") { none } else { at }
}

pub fn Model.verdicts(self) -> List<Verdict> {
  links = @links()
  @entries.map(entry => {
    record = links.get(entry.number)
    class = record.map(at => class_of(entry.cable, @ordered[at])) else "unordered"
    named = @open_record(entry.cable.label)
    Verdict {
      number: entry.number,
      cable: entry.cable,
      class,
      record,
      disputed: if named == record { none } else { named },
      is_trusted: entry.is_trusted,
    }
  })
}

pub fn Model.missing(self) -> List<Int> {
  linked = @links().values()
  List.filled_by(@ordered.size, at => Int(at)).filter(at => not linked.has(at))
}

// Returns each ordered end that no jumper is in, as its record's place and its port.
pub fn Model.unseen(self) -> List<(Int, Int)> {
  var unseen = List<(Int, Int)>()
  for at, record in @ordered {
    for port in [record.one, record.other].sorted() {
      if not @entries.any(entry => entry.cable.touches(port)) { unseen.push((at, port)) }
    }
  }

  unseen
}

pub data Conflict { port: Text, numbers: List<Int> }

// They're in the order that their ports were first claimed.
pub fn Model.conflicts(self) -> List<Conflict> {
  var conflicts = List<Conflict>()
  for port in @entries.flat_map(entry => [entry.cable.one, entry.cable.other].sorted()) {
    numbers = @entries.filter(entry => entry.cable.touches(port)).map(entry => entry.number)
    if numbers.size >= 2 {
      _ = conflicts.push_unique(Conflict { port: port_names[port], numbers })
    }
  }

  conflicts
}

fn Model.find(edit self, cable: Cable) -> Text? {
  if cable.one == cable.other { return none }
  @typed += 1
  @entries.push(Entry { number: @typed, cable })
  "{cable.label_as("l")} {port_names[cable.one]} {port_names[cable.other]}"
}

fn picked<T: Copy>(items: [T], pick: Pick) -> T? {
  if items.is_empty() { none } else { items[pick % items.size] }
}

// Takes the action, and returns the line that a technician would type for it, if there's one.
pub fn Model.act(edit self, action: Action) -> Text? {
  match action {
    :find(label, one, other) => @find(Cable { label, one, other })
    :find_record(pick) => @find(try picked(@ordered, pick))
    :find_at_record(pick, label) => @find(Cable { ..try picked(@ordered, pick), label })
    :remove(pick) => {
      if @entries.is_empty() { return none }
      "remove {@entries.remove(pick % @entries.size).number}"
    }
    :reclassify(pick) => {
      if @entries.is_empty() { return none }
      chosen = @entries[pick % @entries.size]
      for edit entry in @entries {
        if entry.cable.label == chosen.cable.label { entry.is_trusted = false }
        if entry.number == chosen.number { entry.is_trusted = not chosen.is_trusted }
      }

      "reclassify {chosen.number}"
    }
  }
}
