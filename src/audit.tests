// Compares an audit with a slow model that's written from the spec and NOTES.md, and that works on
// small numbers in place of names.
import ./commands
import ./conflicts { conflicts_in }
import ./samples { inventory_header, sample_room, step_of }

type PortNumber = Int where 0 <= it < 6
type LabelNumber = Int where 0 <= it < 5
type Pick = Int where 0 <= it < 8

type Action =
  | find(LabelNumber?, PortNumber, PortNumber)
  | find_record(Pick)
  | remove(Pick)
  | reclassify(Pick)

const port_names: List<Text> = ["A:1", "A:2", "A:3", "B:1", "B:2", "B:3"]

data Cable { label: Int?, one: Int, other: Int }
data Entry { number: Int, cable: Cable, is_trusted: Bool = false }

// The last record shares a port with the first.
const ordered: List<Cable> = [
  Cable { label: 0, one: 0, other: 3 },
  Cable { label: 1, one: 1, other: 4 },
  Cable { label: 2, one: 5, other: 0 },
]

fn model_inventory() -> Inventory {
  rows = "0,L0,A,1,B,1\n1,L1,A,2,B,2\n2,L2,B,3,A,1\n"
  Inventory.read(inventory_header + rows, sample_room())
}

fn Cable.touches(self, port: Int) -> Bool { @one == port or @other == port }

fn Cable.is_at(self, record: Cable) -> Bool { @touches(record.one) and @touches(record.other) }

// How good an entry's claim to a record is, from 4 down to 0 for no claim.
fn strength(entry: Entry, record: Cable) -> Int {
  has_label = entry.cable.label == record.label
  if has_label and entry.cable.is_at(record) { return 4 }
  if has_label and entry.is_trusted { return 3 }
  if entry.cable.is_at(record) { return 2 }
  Int(has_label)
}

// Takes the strongest claim that's left, again and again. Maps an entry's number to its record.
fn model_links(entries: [Entry]) -> Map<Int, Int> {
  var links = Map<Int, Int>()
  loop {
    var best: (Int, Int)? = none, best_strength = 0
    for entry in entries {
      for at, record in ordered {
        is_free = not links.has(entry.number) and not links.values().has(at)
        if is_free and strength(entry, record) > best_strength {
          best = (entry.number, at)
          best_strength = strength(entry, record)
        }
      }
    }

    (number, record_at) = best else return links
    links[number] = record_at
  }
}

fn model_findings(entries: [Entry]) -> List<Text> {
  links = model_links(entries)
  var lines: List<Text> = entries.map(entry => {
    at = links.get(entry.number) else return "{entry.number} unordered"
    if not entry.cable.is_at(ordered[at]) { return "{entry.number} moved {at}" }
    if entry.cable.label != ordered[at].label { return "{entry.number} mislabeled {at}" }
    "{entry.number} matched {at}"
  })

  for at in 0..ordered.size {
    if not links.values().has(at) { lines.push("missing {at}") }
  }

  for port, name in port_names {
    numbers = entries.filter(entry => entry.cable.touches(port)).map(entry => entry.number)
    if numbers.size >= 2 { lines.push("conflict {name} {numbers}") }
  }

  lines.sorted()
}

fn real_findings(audit: Audit) -> List<Text> {
  found: List<Text> = audit.walk.in_order().map(id => {
    line = "{audit.jumper(id).number} {audit.class_of(id).name}"
    "{line} {audit.record(audit.links.right_of(id) else return line).order}"
  })

  missing = audit.missing().map(id => "missing {audit.record(id).order}")
  contested = conflicts_in(audit.walk)
    .map((port, ids) => "conflict {port} {ids.map(id => audit.jumper(id).number)}")
  (found + missing + contested).sorted()
}

type Model { entries: List<Entry> = [], typed: Int = 0 }

fn Model.find(edit self, cable: Cable) -> Text? {
  if cable.one == cable.other { return none }
  @typed += 1
  @entries.push(Entry { number: @typed, cable })
  label = cable.label.map(number => "l{number}") else "-"
  "{label} {port_names[cable.one]} {port_names[cable.other]}"
}

// Takes the action, and returns the line that a technician would type for it, if there's one.
fn Model.act(edit self, action: Action) -> Text? {
  match action {
    :find(label, one, other) => @find(Cable { label, one, other })
    :find_record(pick) => @find(ordered[pick % ordered.size])
    :remove(pick) => {
      if @entries.is_empty() { return none }
      "remove {@entries.remove(pick % @entries.size).number}"
    }
    :reclassify(pick) => {
      if @entries.is_empty() { return none }
      chosen = @entries[pick % @entries.size]
      for edit entry in @entries {
        if entry.cable.label == chosen.cable.label { entry.is_trusted = false }
        if entry.number == chosen.number { entry.is_trusted = not chosen.is_trusted }
      }

      "reclassify {chosen.number}"
    }
  }
}

test "an audit agrees with the model after each step, and when it's resumed" (
  actions: List<Action>,
) {
  var audit = Audit.new(model_inventory(), Walk.new()), model = Model {}, saved = ""
  for action in actions {
    step = step_of(model.act(action) else continue)
    _ = audit.apply(step)
    saved.add("{commands.line_for(step)}\n")
    expect real_findings(audit) == model_findings(model.entries)
  }

  resumed = Audit.new(model_inventory(), commands.replay(saved, sample_room()))
  expect real_findings(resumed) == model_findings(model.entries)
}

test "reclassifying a disputed jumper always makes it moved" (actions: List<Action>) {
  var audit = Audit.new(model_inventory(), Walk.new()), model = Model {}
  for action in actions { _ = audit.apply(step_of(model.act(action) else continue)) }
  for id in audit.walk.in_order() {
    var trial = copy audit
    _ = trial.apply(:reclassify(audit.jumper(id).number))
    becomes_moved = audit.class_of(id) != :moved and trial.class_of(id) == :moved
    expect becomes_moved == (audit.disputed_record(id) is not none)
  }
}
