import ./samples { dashes, inventory_csv, sample_inventory, sample_room }

test "a record is found by its label or its ends" {
  inventory = sample_inventory()
  id = inventory.with_label(Label.read("x2") else panic("it's a label"))
  expect id is some(found) and inventory.records.at(found).order == "WO-2"
  expect inventory.with_ends(sample_room().ends("b:2", "a:2")) == id
  expect inventory.with_ends(sample_room().ends("A:1", "B:2")) is none
}

fn problem_with(row: Str) -> Text {
  _ = Inventory.read(inventory_csv + row, sample_room()) catch e { return "{e.line}: {e.problem}" }
  "none"
}

test "a record that can't be audited is refused" {
  expect problem_with("WO-3,x1,A,3,B,3") == "4: order WO-1 already has the label x1"
  expect problem_with("WO-3,X3,B,2,A,2") == "4: order WO-2 already has the ends A:2 B:2"
  expect problem_with("WO-3,-,A,3,B,3") == "4: an order needs a label"
  expect problem_with("WO-3,X3,A,3,B,9") == "4: the room has no port B:9"
  expect problem_with("WO-3,X3,A,3,a,3") == "4: both ends are A:3"
}

test "records may share an order or one port" { expect problem_with("WO-1,X3,A,1,B,3") == "none" }

test "two columns that aren't used may have the same name" {
  sheet = "order,label,a_panel,a_port,Type,b_panel,b_port,Type\nWO-1,X1,A,1,LC,B,1,SC\n"
  expect Inventory.read(sheet, sample_room()).records.size() == 1
}

test "a dash alone is no label" {
  expect problem_with("WO-3,{each(dashes)},A,3,B,3") == "4: an order needs a label"
}
