// Words the model's results as the program should print and save them.
import ./model {
  Act, Action, Cable, Conflict, Line, Model, PortNumber, Slip, TypedEnd, Verdict, port_names,
}

fn ports(cable: Cable) -> List<Text> {
  names = cable.ports().sorted().map(port => port_names[port])
  if cable.other is none { names + ["?"] } else { names }
}

fn described(cable: Cable, letter: Str) -> Text {
  "{cable.label_as(letter)} {ports(cable).join(" ")}"
}

fn remark(verdict: Verdict) -> Text {
  if verdict.also_at is some(port) { return "its label is also at {port_names[port]}" }
  if verdict.disputed is some(at) { return "disputed, as it has the label of order {at}" }
  if verdict.is_trusted and verdict.class == "moved" {
    "reclassified by the technician"
  } else {
    ""
  }
}

fn jumper_line(cage: Model, verdict: Verdict) -> Text {
  var line = "#{verdict.number} {verdict.class}: {described(verdict.cable, "l")}"
  if verdict.record is some(at) {
    line.add(" (order {at}")
    if verdict.class == "mislabeled" { line.add(" has the label {cage.ordered[at].label_as("L")}") }
    if verdict.class is "moved" | "untraced" {
      line.add(" has the ends {ports(cage.ordered[at]).join(" ")}")
    }

    line.add(")")
  }

  if remark(verdict) == "" { line } else { "{line}; {remark(verdict)}" }
}

fn claimants(conflict: Conflict) -> Text {
  "claimed by {conflict.numbers.map(number => "#{number}").join(", ")}"
}

fn conflict_line(conflict: Conflict) -> Text {
  "CONFLICT: {conflict.port} is {claimants(conflict)}"
}

pub fn conflict_lines(cage: Model) -> List<Text> { cage.conflicts().map(conflict_line) }

pub fn jumper_lines(cage: Model) -> List<Text> {
  cage.verdicts().map(verdict => jumper_line(cage, verdict))
}

pub fn missing_and_untraced_lines(cage: Model) -> List<Text> {
  cage.missing().map(at => "missing: {described(cage.ordered[at], "L")} (order {at})")
    + cage.verdicts().filter(each => each.class == "untraced").map(each => jumper_line(cage, each))
}

pub fn unseen_lines(cage: Model, panel: Str) -> List<Text> {
  var lines = List<Text>()
  for (at, port) in cage.unseen() {
    if port_names[port].starts_with(panel) {
      lines.push("not seen: {port_names[port]} {cage.ordered[at].label_as("L")} (order {at})")
    }
  }

  lines + ["{lines.size} not seen on {panel}."]
}

pub fn totals(cage: Model) -> Text {
  verdicts = cage.verdicts()
  counts = ["matched", "mislabeled", "moved", "unordered"].map(
    class => "{verdicts.count(verdict => verdict.class == class)} {class}"
  )
  untraced = verdicts.count(verdict => verdict.class == "untraced")
  extra = if untraced > 0 { ", {untraced} untraced" } else { "" }
  in_conflict = cage.conflicts().size.with_noun("port", "ports")
  "{counts.join(", ")}{extra}; {cage.missing().size} missing; {in_conflict} in conflict."
}

// A line that's typed, and what's printed for it.
pub data Exchange { typed: Text, answer: List<Text>, is_refused: Bool = false }

// Takes the action unless it should be refused. Returns none if there's nothing to type for it.
fn exchange(edit cage: Model, action: Action) -> Exchange? {
  var next = copy cage
  Act { typed, saved, number, other_end } = try next.act(action)
  if saved is none {
    return Exchange { typed, answer: ["Already recorded as #{number}."] }
  }

  before = cage.verdicts()
  after = next.verdicts()
  was = before.first_where(verdict => verdict.number == number)
  subject = after.filter(verdict => verdict.number == number)

  // A ruling can be made on a disputed jumper, and can always be undone.
  if action is :reclassify(_)
      and was is some(earlier)
      and earlier.disputed is none
      and not earlier.is_trusted {
    return Exchange { typed, answer: ["Refused: #{number} isn't disputed."], is_refused: true }
  }

  others = after.filter(
    verdict => verdict.number != number
      and before.any(
        earlier => earlier.number == verdict.number and earlier.record != verdict.record
      )
  )
  var answer = subject.map(verdict => jumper_line(next, verdict))
  if subject.is_empty() {
    answer.push("#{number} removed: {described((try was).cable, "l")}")
  }

  if other_end is some(higher) { answer.push("  #{higher} was its other end.") }
  for verdict in others { answer.push("  now {jumper_line(next, verdict)}") }
  for conflict in next.conflicts() {
    if conflict.numbers.has(number) { answer.push("  {conflict_line(conflict)}") }
  }

  for verdict in (subject + others).filter(each => each.disputed is not none) {
    answer.push("  To count #{verdict.number} as moved, type reclassify {verdict.number}.")
  }

  cage = next
  Exchange { typed, answer }
}

fn refusal(typed: Str, reason: Str) -> Exchange {
  Exchange { typed, answer: ["Refused: {reason}."], is_refused: true }
}

fn written(end: TypedEnd) -> Text {
  match end {
    :full(port) => port_names[port]
    :short(number) => ":{number}"
    :lacking => ":9"
  }
}

fn written_ends(one: TypedEnd, other: TypedEnd?) -> Text {
  "{written(one)} {other.map(written) else "?"}"
}

data Mistake { reason: Text }

// Returns the ports that the ends name, while `panel` is the current one.
fn ports_at(panel: Text?, one: TypedEnd, other: TypedEnd?) -> List<PortNumber> {
  ends: List<TypedEnd> = if other is some(second) { [one, second] } else { [one] }
  var found = List<PortNumber>()
  for end in ends {
    var name = written(end)
    if end is not :full(_) {
      name = (panel else fail Mistake { reason: "type at PANEL before {name}" }) + name
    }

    found.push(port_names.find(name) else fail Mistake { reason: "the room has no port {name}" })
  }

  if found is [a, b] and a == b { fail Mistake { reason: "both ends are {port_names[a]}" } }
  found
}

// Each slip is refused. It leaves no current panel if it begins with the word at, or ends in a
// panel that the room has.
fn slip_exchange(edit panel: Text?, slip: Slip) -> Exchange {
  usage = "type LABEL PANEL:PORT PANEL:PORT, or help"
  match slip {
    :at_alone => {
      panel = none
      refusal("at", usage)
    }
    :at_with_no_space(named) => {
      if named is not :c { panel = none }
      refusal("at{named.name}", usage)
    }
    :at_after_paste(named) => {
      if named is not :c { panel = none }
      refusal("l0 A:1 ?at {named.name}:", "the room has no port ?at")
    }
    :paste_after_at(named, one, other) => {
      typed = "at {named.name}l0 {written_ends(one, other)}"
      _ = ports_at(panel.take(), one, other) catch e { return refusal(typed, e.reason) }
      advice = "type at PANEL on a line of its own, or join the label's words with _"
      refusal(typed, "the label begins with at; {advice}")
    }
    :space_in_port(port, other) => {
      meant = port_names[port][..1]
      short = TypedEnd.short(port % 3 + 1)
      typed = "l0 {meant.lower_ascii()} {written_ends(short, other)}"
      _ = ports_at(panel, short, other) catch e { return refusal(typed, e.reason) }
      refusal(typed, "the label ends in the panel {meant}; type {written(short)} in full")
    }
  }
}

// `panel` is the current one. A line with short ports is answered as if they'd been typed in full.
pub fn exchange_at(edit cage: Model, edit panel: Text?, line: Line) -> Exchange? {
  match line {
    :action(action) => exchange(edit cage, action)
    :slip(slip) => slip_exchange(edit panel, slip)
    :at(:c) => {
      panel = none
      refusal("at c", "the room has no panel c")
    }
    :at(known) => {
      panel = known.name.upper_ascii()
      Exchange { typed: "at {known.name}", answer: ["At {known.name.upper_ascii()}."] }
    }
    :jumper(label, one, other) => {
      typed = "{label.map(number => "l{number}") else "-"} {written_ends(one, other)}"
      found = ports_at(panel, one, other) catch e { return refusal(typed, e.reason) }
      action: Action = match found {
        [a, b] => :find(label, a, b)
        else => :find_end(label, found[0])
      }

      Exchange { ..try exchange(edit cage, action), typed }
    }
  }
}

fn blanks(count: Size) -> List<Text> { List.filled(count, "") }

fn record_cells(cage: Model, at: Int) -> List<Text> {
  ["{at}", cage.ordered[at].label_as("L")] + ports(cage.ordered[at])
}

// The rows of findings.csv, below its header.
pub fn sheet_rows(cage: Model) -> List<List<Text>> {
  conflicts = cage.conflicts()
  var rows = List<List<Text>>()
  for verdict in cage.verdicts() {
    label = if verdict.cable.label is none { "'-" } else { verdict.cable.label_as("l") }
    record = verdict.record.map(at => record_cells(cage, at)) else blanks(4)
    contested =
      ports(verdict.cable).filter(port => conflicts.any(conflict => conflict.port == port))
    rows.push(
      [verdict.class, "{verdict.number}", label]
        + ports(verdict.cable)
        + record
        + [contested.join(" "), remark(verdict)]
    )
  }

  for at in cage.missing() {
    rows.push(["missing"] + blanks(4) + record_cells(cage, at) + blanks(2))
  }

  for conflict in conflicts {
    rows.push(["conflict"] + blanks(8) + [conflict.port, claimants(conflict)])
  }

  rows
}
