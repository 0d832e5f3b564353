// The findings, as a sheet for the work-order team.
import csv
import idmap { Id }
import ./audit { Audit }
import ./cabling { Port, label_text, unknown_end }
import ./conflicts { Claimants, conflicts_in, is_contested }
import ./inventory { Record }
import ./report
import ./walk { Jumper }

data Row {
  finding: Text,
  jumper: Int? = none,
  found_label: Text = "",
  found_a: Text = "",
  found_b: Text = "",
  order: Text = "",
  ordered_label: Text = "",
  ordered_a: Text = "",
  ordered_b: Text = "",
  ports_in_conflict: Text = "",
  note: Text = "",
}

Row is csv.Csv

spec fn gives_record(row: Row, record: Record) -> Bool {
  row.order == record.order
    and row.ordered_label == record.label.text
    and row.ordered_a == record.ends.a
    and row.ordered_b == record.ends.b
}

// The row has the jumper as it was typed, its class, and its record if it has one.
spec fn gives_jumper(row: Row, audit: Audit, id: Id<Jumper>) -> Bool {
  jumper = audit.jumper(id)
  row.finding == audit.class_of(id).name
    and row.jumper == jumper.number
    and row.found_label == (jumper.label?.text else "-")
    and match jumper.ends {
      :both(ends) => row.found_a == ends.a and row.found_b == ends.b
      :one(port) => row.found_a == port and row.found_b == "?"
    }
    and if audit.links.right_of(id) is some(record) {
      gives_record(row, audit.record(record))
    } else {
      row.order == ""
    }
}

fn Row.with_record(take self, record: Record) -> Row {
  Row {
    ..self,
    order: record.order,
    ordered_label: record.label.text,
    ordered_a: record.ends.a,
    ordered_b: record.ends.b,
  }
}

// A jumper's own row names its conflicts, so that one that matched isn't filtered out unseen.
fn jumper_row(audit: Audit, id: Id<Jumper>, conflicts: Claimants) -> Row {
  claim gives_jumper(result, audit, id)

  jumper = audit.jumper(id)
  ports = jumper.ends.ports()
  row = Row {
    finding: audit.class_of(id).name,
    jumper: jumper.number,
    found_label: label_text(jumper.label),
    found_a: ports[0],
    found_b: ports.get(1) else unknown_end,
    ports_in_conflict: ports.filter(port => conflicts.has(port)).join(" "),
    note: report.remark(audit, id) else "",
  }

  row.with_record(audit.record(audit.links.right_of(id) else return row))
}

// There's a row for each jumper, then for each missing record, and then for each port in conflict.
fn rows(audit: Audit) -> List<Row> {
  spec jumpers = audit.walk.in_order()
  spec records = audit.missing()
  claim result.size >= jumpers.size + records.size
  claim every at, row in result {
    if at < jumpers.size {
      gives_jumper(row, audit, jumpers[at])
    } else if at < jumpers.size + records.size {
      row.finding == "missing" and gives_record(row, audit.record(records[at - jumpers.size]))
    } else {
      row.finding == "conflict"
    }
  }

  claim every port: Port {
    every id: Id<Jumper> {
      if is_contested(audit.walk, id, port) {
        any row in result { row.finding == "conflict" and row.ports_in_conflict == port }
      }
    }
  }

  conflicts = conflicts_in(audit.walk)
  found = audit.walk.in_order().map(id => jumper_row(audit, id, conflicts))
  missing = audit.missing().map(id => Row { finding: "missing" }.with_record(audit.record(id)))
  contested = conflicts.map((port, ids) => {
    Row {
      finding: "conflict",
      ports_in_conflict: port,
      note: "claimed by {report.numbers(audit, ids)}",
    }
  })

  found + missing + contested
}

pub fn to_csv(audit: Audit) -> Text {
  var writer = csv.Writer.for_people(',')
  writer.write_header<Row>()
  for row in rows(audit) {
    writer.write_record(row) catch _ { panic("a row holds only text and a number") }
  }

  "\u{feff}{writer.take_text()}"  // Excel needs this mark to read the file as UTF-8.
}
