// The connections that the customer ordered.
import idmap { Id, IdMap }
import ./cabling { Ends, Label, Port }
import ./room { Room, full_name }
import ./sheet { BadLine }

pub data Record { order: Text, label: Label, ends: Ends }

// No two records have the same label, or the same two ends.
pub type Inventory {
  pub readonly records: IdMap<Record> = IdMap.new(),
  by_label: Map<Text, Id<Record>> = Map(),
  by_ends: Map<Ends, Id<Record>> = Map(),
  by_port: Map<Port, List<Id<Record>>> = Map(),
}
  claim every key, id in @by_label { @records.has(id) and @records.at(id).label.key == key }
  claim every ends, id in @by_ends { @records.has(id) and @records.at(id).ends == ends }
  claim every id: Id<Record> {
    if @records.get(id) is some(record) {
      @by_label.get(record.label.key) == id and @by_ends.get(record.ends) == id
    }
  }
  claim every port: Port {
    every id: Id<Record> {
      (@by_port.get(port) is some(ids) and ids.has(id))
        == (@records.has(id) and @records.at(id).ends.has(port))
    }
  }

pub fn Inventory.with_label(self, label: Label) -> Id<Record>? {
  claim every id: Id<Record> {
    (result == id) == (@records.has(id) and @records.at(id).label.key == label.key)
  }

  @by_label.get(label.key)
}

pub fn Inventory.with_ends(self, ends: Ends) -> Id<Record>? {
  claim every id: Id<Record> {
    (result == id) == (@records.has(id) and @records.at(id).ends == ends)
  }

  @by_ends.get(ends)
}

// Returns the records that have an end in this port, in the inventory's order.
pub fn Inventory.with_port(self, port: Port) -> List<Id<Record>> {
  claim every id: Id<Record> {
    result.has(id) == (@records.has(id) and @records.at(id).ends.has(port))
  }

  @by_port.get(port) else []
}

// Fails if a jumper couldn't be told from an earlier record's.
fn Inventory.add(edit self, take record: Record, line: Int) {
  if @with_label(record.label) is some(id) {
    order = @records.at(id).order
    fail BadLine { line, problem: "order {order} already has the label {record.label.text}" }
  }

  if @with_ends(record.ends) is some(id) {
    fail BadLine {
      line,
      problem: "order {@records.at(id).order} already has the ends {record.ends}",
    }
  }

  id = @records.add(record)
  @by_label[record.label.key] = id
  @by_ends[record.ends] = id
  @by_port.get_or_insert(record.ends.a, []).push(id)
  @by_port.get_or_insert(record.ends.b, []).push(id)
}

// Reads a CSV file that has a row for each ordered connection.
pub fn Inventory.read(text: Str, room: Room) -> Inventory {
  var inventory = Inventory {}
  columns = ["order", "label", "a_panel", "a_port", "b_panel", "b_port"]
  sheet.each_row(text, columns, (line, cells) => {
    label = Label.read(cells[1]) else fail BadLine { line, problem: "an order needs a label" }
    ends = room.ends(full_name(cells[2], cells[3]), full_name(cells[4], cells[5])) catch e {
      fail BadLine { line, problem: e.message() }
    }

    inventory.add(Record { order: cells[0], label, ends }, line)
  })

  inventory
}
