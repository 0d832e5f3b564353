// The lines that tell the technician what was found.
import idmap { Id }
import ./audit { Audit, Change, Class }
import ./cabling { Port, label_text }
import ./conflicts { claimed_ports, conflicts_in, is_contested }
import ./inventory { Record }
import ./room { Panel }
import ./walk { Jumper }

// The claims spell out how a line begins, so that they don't rest on the code that writes it.
spec fn gives_class(line: [u8], prefix: Str, audit: Audit, id: Id<Jumper>) -> Bool {
  audit.walk.jumpers.has(id)
    and line.starts_with("{prefix}#{audit.jumper(id).number} {audit.class_of(id).name}: ")
}

spec fn reports_conflict(line: [u8], prefix: Str, port: Port) -> Bool {
  line.starts_with("{prefix}CONFLICT: {port} is claimed by ")
}

// Every port that two jumpers claim has a line.
pub spec fn reports_conflicts(lines: [Text], audit: Audit) -> Bool {
  every port: Port {
    every id: Id<Jumper> {
      if is_contested(audit.walk, id, port) {
        any line in lines { reports_conflict(line, "", port) }
      }
    }
  }
}

// Every port that this jumper shares has a line.
spec fn reports_own_conflicts(lines: [Text], audit: Audit, id: Id<Jumper>) -> Bool {
  every port: Port {
    if is_contested(audit.walk, id, port) {
      any line in lines { reports_conflict(line, "  ", port) }
    }
  }
}

// The first lines are one for each missing record, and no other says "missing".
pub spec fn reports_missing(lines: [Text], audit: Audit) -> Bool {
  missing = audit.missing()
  missing.size <= lines.size and every at, line in lines {
    if at < missing.size {
      record = audit.record(missing[at])
      line.starts_with("missing: {record.label.text} {record.ends.a} {record.ends.b} ")
    } else {
      not line.starts_with("missing")
    }
  }
}

// Every untraced jumper has a line. Its record isn't missing, so nothing else would mention that.
pub spec fn reports_untraced(lines: [Text], audit: Audit) -> Bool {
  every id in audit.walk.untraced() {
    any line in lines { gives_class(line, "", audit, id) }
  }
}

fn described(jumper: Jumper, status: Str) -> Text {
  "#{jumper.number} {status}: {label_text(jumper.label)} {jumper.ends}"
}

// Says why a jumper's class is in doubt, or was the technician's choice, or where an untraced
// jumper may lead.
pub fn remark(audit: Audit, id: Id<Jumper>) -> Text? {
  if audit.walk.label_also_at(id) is some(port) { return "its label is also at {port}" }
  if audit.disputed_record(id) is some(record) {
    return "disputed, as it has the label of order {audit.record(record).order}"
  }

  if audit.jumper(id).trusts_label and audit.class_of(id) is :moved {
    "reclassified by the technician"
  } else {
    none
  }
}

fn jumper_line(audit: Audit, id: Id<Jumper>) -> Text {
  claim gives_class(result, "", audit, id)
  claim not result.starts_with("missing")

  line = class_line(audit, id)
  "{line}; {remark(audit, id) else return line}"
}

fn class_line(audit: Audit, id: Id<Jumper>) -> Text {
  class = audit.class_of(id)
  line = described(audit.jumper(id), class.name)
  record = audit.record(audit.links.right_of(id) else return line)
  difference = match class {
    :mislabeled => " has the label {record.label.text}"
    :moved | :untraced => " has the ends {record.ends}"
    :matched | :unordered => ""
  }

  "{line} (order {record.order}{difference})"
}

fn missing_line(audit: Audit, id: Id<Record>) -> Text {
  record = audit.record(id)
  "missing: {record.label.text} {record.ends} (order {record.order})"
}

pub fn numbers(audit: Audit, ids: [Id<Jumper>]) -> Text {
  ids.map(id => "#{audit.jumper(id).number}").join(", ")
}

fn conflict_line(audit: Audit, port: Port, ids: [Id<Jumper>]) -> Text {
  "CONFLICT: {port} is claimed by {numbers(audit, ids)}"
}

fn conflict_lines(audit: Audit) -> List<Text> {
  claim reports_conflicts(result, audit)

  conflicts_in(audit.walk).map((port, ids) => conflict_line(audit, port, ids))
}

// The conflicts that this jumper is in, as lines of an answer.
fn own_conflict_lines(audit: Audit, id: Id<Jumper>) -> List<Text> {
  claim reports_own_conflicts(result, audit, id)

  var conflicts = conflicts_in(audit.walk)
  conflicts.retain((_, ids) => ids.has(id))
  conflicts.map((port, ids) => "  {conflict_line(audit, port, ids)}")
}

fn dispute_hint(audit: Audit, id: Id<Jumper>) -> Text? {
  if not audit.walk.jumpers.has(id) or audit.disputed_record(id) is none { return none }
  number = audit.jumper(id).number
  "  To count #{number} as moved, type reclassify {number}."
}

// The answer to a step.
pub fn change_lines(audit: Audit, change: Change) -> List<Text> {
  claim if change.removed is none {
    result.size > 0 and gives_class(result[0], "", audit, change.subject)
  }

  claim if change.other_end is some(number) {
    result.size > 1 and result[1] == "  #{number} was its other end."
  }

  claim every at, id in change.others {
    line = at + if change.other_end is none { 1 } else { 2 }
    line < result.size and gives_class(result[line], "  now ", audit, id)
  }

  claim reports_own_conflicts(result, audit, change.subject)

  first = if change.removed is some(jumper) {
    described(jumper, "removed")
  } else {
    jumper_line(audit, change.subject)
  }

  joined: List<Text> = if change.other_end is some(number) {
    ["  #{number} was its other end."]
  } else {
    []
  }

  changed = change.others.map(id => "  now {jumper_line(audit, id)}")
  hints = ([change.subject] + change.others).filter_map(id => dispute_hint(audit, id))
  [first] + joined + changed + own_conflict_lines(audit, change.subject) + hints
}

// `after` is the audit as it would be if the technician agreed. An untraced jumper may get another
// record, but isn't reclassified.
pub fn reclassify_question(after: Audit, change: Change) -> Text {
  outcomes = ([change.subject] + change.others)
    .filter(id => after.class_of(id) != :untraced)
    .map(id => "#{after.jumper(id).number} as {after.class_of(id).name}")
  "Reclassify {outcomes.join(", and so ")}?"
}

pub fn jumper_and_conflict_lines(audit: Audit) -> List<Text> {
  claim reports_conflicts(result, audit)

  audit.walk.in_order().map(id => jumper_line(audit, id)) + conflict_lines(audit)
}

// What's left to do: the records that nobody found, and then the jumpers that nobody traced.
pub fn missing_and_untraced_lines(audit: Audit) -> List<Text> {
  claim reports_missing(result, audit)
  claim reports_untraced(result, audit)

  audit.missing().map(id => missing_line(audit, id))
    + audit.walk.untraced().map(id => jumper_line(audit, id))
}

// The answer to `check`: the ordered ends on this panel that no jumper is in, and their count.
pub fn unseen_lines(audit: Audit, panel: Panel) -> List<Text> {
  claimed = claimed_ports(audit.walk)
  unseen = audit.inventory.records.values.flat_map(record => {
    [record.ends.a, record.ends.b]
      .filter(port => panel.ports.has(port) and not claimed.has(port))
      .map(port => "not seen: {port} {record.label.text} (order {record.order})")
  })

  unseen + ["{unseen.size} not seen on {panel.name}."]
}

pub fn totals(audit: Audit) -> Text {
  claim not result.starts_with("missing")

  classes = audit.walk.in_order().map(id => audit.class_of(id))
  shown = Class.all.filter(class => class != :untraced or classes.has(class))
  counts = shown.map(class => "{classes.count(each => each == class)} {class.name}")
  in_conflict = conflicts_in(audit.walk).size.with_noun("port", "ports")
  "{counts.join(", ")}; {audit.missing().size} missing; {in_conflict} in conflict."
}

// What's printed when the walk ends.
pub fn closing_lines(audit: Audit) -> List<Text> {
  claim reports_conflicts(result, audit)
  claim reports_missing(result, audit)
  claim reports_untraced(result, audit)

  missing_and_untraced_lines(audit) + conflict_lines(audit) + [totals(audit)]
}
