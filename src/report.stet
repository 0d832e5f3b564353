// The lines that tell the technician what was found.
import idmap { Id }
import ./audit { Audit, Change }
import ./cabling { Port, label_text }
import ./conflicts { conflicts_in }
import ./inventory { Record }
import ./matching { Class }
import ./walk { Jumper }

fn described(jumper: Jumper, status: Str) -> Text {
  "#{jumper.number} {status}: {label_text(jumper.label)} {jumper.ends}"
}

// Says why a jumper's class is in doubt, or was the technician's choice.
pub fn remark(audit: Audit, id: Id<Jumper>) -> Text? {
  if audit.disputed_record(id) is some(record) {
    return "disputed, as it has the label of order {audit.record(record).order}"
  }

  if audit.jumper(id).trusts_label and audit.class_of(id) is :moved {
    "reclassified by the technician"
  } else {
    none
  }
}

fn jumper_line(audit: Audit, id: Id<Jumper>) -> Text {
  line = class_line(audit, id)
  "{line}; {remark(audit, id) else return line}"
}

fn class_line(audit: Audit, id: Id<Jumper>) -> Text {
  class = audit.class_of(id)
  line = described(audit.jumper(id), class.name)
  record = audit.record(audit.links.right_of(id) else return line)
  difference = match class {
    :mislabeled => " has the label {record.label.text}"
    :moved => " has the ends {record.ends}"
    :matched | :unordered => ""
  }

  "{line} (order {record.order}{difference})"
}

fn missing_line(audit: Audit, id: Id<Record>) -> Text {
  record = audit.record(id)
  "missing: {record.label.text} {record.ends} (order {record.order})"
}

pub fn numbers(audit: Audit, ids: [Id<Jumper>]) -> Text {
  ids.map(id => "#{audit.jumper(id).number}").join(", ")
}

fn conflict_line(audit: Audit, port: Port, ids: [Id<Jumper>]) -> Text {
  "CONFLICT: {port} is claimed by {numbers(audit, ids)}"
}

fn conflict_lines(audit: Audit) -> List<Text> {
  conflicts_in(audit.walk).map((port, ids) => conflict_line(audit, port, ids))
}

// The answer to a step.
pub fn change_lines(audit: Audit, change: Change) -> List<Text> {
  first = if change.removed is some(jumper) {
    described(jumper, "removed")
  } else {
    jumper_line(audit, change.subject)
  }

  var lines: List<Text> = [first]
  for id in change.others { lines.push("  now {jumper_line(audit, id)}") }
  for port, ids in conflicts_in(audit.walk) {
    if ids.has(change.subject) { lines.push("  {conflict_line(audit, port, ids)}") }
  }

  for id in [change.subject] + change.others {
    if audit.walk.jumpers.has(id) and audit.disputed_record(id) is not none {
      number = audit.jumper(id).number
      lines.push("  To count #{number} as moved, type reclassify {number}.")
    }
  }

  lines
}

// `after` is the audit as it would be if the technician agreed.
pub fn reclassify_question(after: Audit, change: Change) -> Text {
  outcomes = ([change.subject] + change.others).map(
    id => "#{after.jumper(id).number} as {after.class_of(id).name}"
  )
  "Reclassify {outcomes.join(", and so ")}?"
}

pub fn found_lines(audit: Audit) -> List<Text> {
  audit.walk.in_order().map(id => jumper_line(audit, id)) + conflict_lines(audit)
}

pub fn missing_lines(audit: Audit) -> List<Text> {
  audit.missing().map(id => missing_line(audit, id))
}

pub fn totals(audit: Audit) -> Text {
  classes = audit.walk.in_order().map(id => audit.class_of(id))
  counts = Class.all.map(class => "{classes.count(each => each == class)} {class.name}")
  in_conflict = conflicts_in(audit.walk).size.with_noun("port", "ports")
  "{counts.join(", ")}; {audit.missing().size} missing; {in_conflict} in conflict."
}

// What's printed when the walk ends.
pub fn closing_lines(audit: Audit) -> List<Text> {
  missing_lines(audit) + conflict_lines(audit) + [totals(audit)]
}
