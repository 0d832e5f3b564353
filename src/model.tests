// A slow model of an audit. It's written from the spec and NOTES.md, works on small numbers in
// place of names, and calls none of the program's code.
import ./samples { inventory_header }

pub type PortNumber = Int where 0 <= it < 6
pub type LabelNumber = Int where 0 <= it < 5
pub type Pick = Int where 0 <= it < 8

pub type Action =
  | find(LabelNumber?, PortNumber, PortNumber)
  | find_record(Pick)
  | find_at_record(Pick, LabelNumber?)
  | find_end(LabelNumber?, PortNumber)
  | find_record_end(Pick, is_first: Bool)
  | trace(Pick, PortNumber)
  | remove(Pick)
  | reclassify(Pick)

pub const port_names: List<Text> = ["A:1", "A:2", "A:3", "B:1", "B:2", "B:3"]

// The room has no panel C, and no panel has the port 9 that `lacking` stands for.
pub type PanelName = a | b | c
pub type ShortNumber = Int where 1 <= it <= 3
pub type TypedEnd = full(PortNumber) | short(ShortNumber) | lacking

// A line that names a panel in the wrong way.
pub type Slip =
  | at_alone
  | at_with_no_space(PanelName)
  | at_after_paste(PanelName)
  | paste_after_at(PanelName, TypedEnd, TypedEnd?)
  | space_in_port(PortNumber, TypedEnd?)

// A line of a walk in which panels may be named once.
pub type Line =
  | action(Action)
  | at(PanelName)
  | jumper(LabelNumber?, TypedEnd, TypedEnd?)
  | slip(Slip)

// `other` is none if the cable is untraced.
pub data Cable { label: Int?, one: Int, other: Int? }
data Entry { number: Int, cable: Cable, is_trusted: Bool = false }

pub type Order = (LabelNumber, PortNumber, PortNumber)

// The last of these shares a port with the first.
pub const three_orders: List<Order> = [(0, 0, 3), (1, 1, 4), (2, 5, 0)]

// A record's order is named by its place in `ordered`.
pub type Model { pub readonly ordered: List<Cable>, entries: List<Entry> = [], typed: Int = 0 }

// Leaves out the orders that an inventory would be refused for.
pub fn Model.new(orders: [Order]) -> Model {
  var ordered = List<Cable>()
  for (label, one, other) in orders {
    cable = Cable { label, one, other }
    is_repeat = ordered.any(record => record.label == label or cable.is_at(record))
    if one != other and not is_repeat { ordered.push(cable) }
  }

  Model { ordered }
}

// The same walk, after the inventory has been replaced.
pub fn Model.reorder(edit self, orders: [Order]) { @ordered = Model.new(orders).ordered }

pub fn Model.inventory_csv(self) -> Text {
  var sheet: Text = inventory_header
  for at, record in @ordered {
    ends = record.ports().map(port => port_names[port].replace(":", ",")).join(",")
    sheet.add("{at},{record.label_as("L")},{ends}\n")
  }

  sheet
}

// The inventory writes its labels as L1, and the technician types l1.
pub fn Cable.label_as(self, letter: Str) -> Text {
  @label.map(number => "{letter}{number}") else "-"
}

pub fn Cable.ports(self) -> List<Int> {
  if @other is some(other) { [@one, other] } else { [@one] }
}

fn Cable.touches(self, port: Int) -> Bool { @ports().has(port) }

fn Cable.is_at(self, record: Cable) -> Bool { record.ports().all(port => @touches(port)) }

// How good an entry's claim to a record is, from 7 down to 0 for no claim.
fn strength(entry: Entry, record: Cable) -> Int {
  has_label = entry.cable.label == record.label
  if entry.cable.other is none {
    return 2 * Int(has_label) + Int(record.touches(entry.cable.one))
  }

  if has_label and entry.cable.is_at(record) { return 7 }
  if has_label and entry.is_trusted { return 6 }
  if entry.cable.is_at(record) { return 5 }
  if has_label { 4 } else { 0 }
}

// Takes the strongest claim that's left, again and again. Maps an entry's number to its record.
fn Model.links(self) -> Map<Int, Int> {
  var links = Map<Int, Int>()
  loop {
    var best: (Int, Int)? = none, best_strength = 0
    for entry in @entries {
      for at, record in @ordered {
        is_free = not links.has(entry.number) and not links.values().has(at)
        if is_free and strength(entry, record) > best_strength {
          best = (entry.number, at)
          best_strength = strength(entry, record)
        }
      }
    }

    (number, record_at) = best else return links
    links[number] = record_at
  }
}

// What's to be said about a jumper. `record` and `disputed` are places in `ordered`, and `also_at`
// is the port of another untraced jumper with its label.
pub data Verdict {
  number: Int,
  cable: Cable,
  class: Text,
  record: Int?,
  disputed: Int?,
  also_at: Int?,
  is_trusted: Bool,
}

fn class_of(cable: Cable, record: Cable) -> Text {
  if not cable.is_at(record) { return "moved" }
  if cable.label == record.label { "matched" } else { "mislabeled" }
}

// Returns the record that has this label, unless it was found just as it was ordered.
fn Model.open_record(self, label: Int?) -> Int? {
  at = try @ordered.find_where(record => record.label == label)
  if @entries.any(entry => class_of(entry.cable, @ordered[at]) == "matched") { none } else { at }
}

fn Model.untraced(self, label: Int?) -> List<Entry> {
  @entries.filter(entry => entry.cable.other is none and entry.cable.label == label)
}

pub fn Model.verdicts(self) -> List<Verdict> {
  links = @links()
  @entries.map(entry => {
    record = links.get(entry.number)
    is_untraced = entry.cable.other is none
    class: Text = if is_untraced {
      "untraced"
    } else {
      record.map(at => class_of(entry.cable, @ordered[at])) else "unordered"
    }

    named = @open_record(entry.cable.label)
    namesakes = @untraced(entry.cable.label).filter(other => other.number != entry.number)
    Verdict {
      number: entry.number,
      cable: entry.cable,
      class,
      record,
      disputed: if is_untraced or named == record { none } else { named },
      also_at: if is_untraced and entry.cable.label is not none {
        namesakes.first()?.cable.one
      } else {
        none
      },
      is_trusted: entry.is_trusted,
    }
  })
}

pub fn Model.missing(self) -> List<Int> {
  linked = @links().values()
  List.filled_by(@ordered.size, at => Int(at)).filter(at => not linked.has(at))
}

// Returns each ordered end that no jumper is in, as its record's place and its port.
pub fn Model.unseen(self) -> List<(Int, Int)> {
  var unseen = List<(Int, Int)>()
  for at, record in @ordered {
    for port in record.ports().sorted() {
      if not @entries.any(entry => entry.cable.touches(port)) { unseen.push((at, port)) }
    }
  }

  unseen
}

pub data Conflict { port: Text, numbers: List<Int> }

// They're in the order that their ports were first claimed.
pub fn Model.conflicts(self) -> List<Conflict> {
  var conflicts = List<Conflict>()
  for port in @entries.flat_map(entry => entry.cable.ports().sorted()) {
    numbers = @entries.filter(entry => entry.cable.touches(port)).map(entry => entry.number)
    if numbers.size >= 2 {
      _ = conflicts.push_unique(Conflict { port: port_names[port], numbers })
    }
  }

  conflicts
}

// What came of an action. `typed` is the line that a technician would type for it, and `saved` is
// its line in steps.txt, which an end that was already recorded doesn't have. `number` is the
// jumper that it's about, and `other_end` is one that became part of that.
pub data Act { typed: Text, saved: Text?, number: Int, other_end: Int? = none }

fn Cable.line(self) -> Text {
  "{@label_as("l")} {port_names[@one]} {@other.map(port => port_names[port]) else "?"}"
}

fn Model.add(edit self, cable: Cable) -> Act {
  @typed += 1
  @entries.push(Entry { number: @typed, cable })
  Act { typed: cable.line(), saved: cable.line(), number: @typed }
}

fn Model.find_end(edit self, label: Int?, port: Int) -> Act {
  cable = Cable { label, one: port, other: none }
  if label is not none
      and @entries.first_where(each => each.cable.label == label and each.cable.touches(port))
        is some(known) {
    return Act { typed: cable.line(), saved: none, number: known.number }
  }

  for edit entry in @entries {
    whole = Cable { label, one: port, other: entry.cable.one }
    if entry.cable.other is none
        and entry.cable.label == label
        and @ordered.any(record => record.label == label and whole.is_at(record)) {
      entry.cable = whole
      return Act { typed: cable.line(), saved: whole.line(), number: entry.number }
    }
  }

  @add(cable)
}

fn Model.find(edit self, cable: Cable) -> Act? {
  if cable.one == cable.other { return none }
  numbers = cable.ports()
    .filter_map(port => @untraced(cable.label).first_where(each => each.cable.one == port)?.number)
    .sorted()
  number = numbers.first() else return @add(cable)
  other_end = numbers.get(1)
  @entries.retain(entry => entry.number != other_end)
  for edit entry in @entries {
    if entry.number == number { entry.cable = cable }
  }

  Act { typed: cable.line(), saved: cable.line(), number, other_end }
}

fn picked<T: Copy>(items: [T], pick: Pick) -> T? {
  if items.is_empty() { none } else { items[pick % items.size] }
}

fn command(name: Str, number: Int) -> Act {
  Act { typed: "{name} {number}", saved: "{name} {number}", number }
}

// Takes the action. Returns none if there's no line that a technician could type for it.
pub fn Model.act(edit self, action: Action) -> Act? {
  match action {
    :find(label, one, other) => @find(Cable { label, one, other })
    :find_record(pick) => @find(try picked(@ordered, pick))
    :find_at_record(pick, label) => @find(Cable { ..try picked(@ordered, pick), label })
    :find_end(label, port) => @find_end(label, port)
    :find_record_end(pick, is_first) => {
      record = try picked(@ordered, pick)
      @find_end(record.label, if is_first { record.one } else { try record.other })
    }
    :trace(pick, port) => {
      untraced = @entries.filter(entry => entry.cable.other is none)
      @find(Cable { ..(try picked(untraced, pick)).cable, other: port })
    }
    :remove(pick) => {
      if @entries.is_empty() { return none }
      command("remove", @entries.remove(pick % @entries.size).number)
    }
    :reclassify(pick) => {
      chosen = try picked(@entries, pick)
      if chosen.cable.other is none { return command("reclassify", chosen.number) }
      for edit entry in @entries {
        if entry.cable.label == chosen.cable.label { entry.is_trusted = false }
        if entry.number == chosen.number { entry.is_trusted = not chosen.is_trusted }
      }

      command("reclassify", chosen.number)
    }
  }
}
