import ./audit { Audit }
import ./samples { sample_inventory, walk_of }

// Lists each jumper's class and order, and then the missing orders.
fn outcome(lines: [Str]) -> Text {
  audit = Audit.new(sample_inventory(), walk_of(lines))
  classes: List<Text> = audit.walk.in_order().map(id => {
    class = "{audit.class_of(id).name}"
    "{class} {audit.record(audit.links.right_of(id) else return class).order}"
  })

  (classes + audit.missing().map(id => "no {audit.record(id).order}")).join(", ")
}

test "each class" {
  expect outcome([]) == "no WO-1, no WO-2"
  expect outcome(["x1 B:1 A:1"]) == "matched WO-1, no WO-2"
  expect outcome(["Z A:1 B:1", "- A:2 B:2"]) == "mislabeled WO-1, mislabeled WO-2"
  expect outcome(["X1 A:1 B:3", "X2 A:4 B:4"]) == "moved WO-1, moved WO-2"
  expect outcome(["Z A:1 B:3", "- A:4 B:4"]) == "unordered, unordered, no WO-1, no WO-2"
}

test "the better claim wins a record, whichever was typed first" {
  expect outcome(["X1 A:3 B:3", "X1 A:1 B:1"]) == "unordered, matched WO-1, no WO-2"
  expect outcome(["Z A:1 B:1", "X1 A:1 B:1"]) == "unordered, matched WO-1, no WO-2"
  expect outcome(["X1 A:3 B:3", "Z A:1 B:1"]) == "unordered, mislabeled WO-1, no WO-2"
}

test "a tie goes to the first" {
  expect outcome(["X1 A:3 B:3", "X1 A:4 B:4"]) == "moved WO-1, unordered, no WO-2"
  expect outcome(["X1 A:1 B:1", "X1 A:1 B:1"]) == "matched WO-1, unordered, no WO-2"
}

test "ends count for more than a label" {
  expect outcome(["X2 A:1 B:1", "X1 A:2 B:2"]) == "mislabeled WO-1, mislabeled WO-2"
  expect outcome(["X2 A:1 B:1", "X1 A:1 B:1"]) == "moved WO-2, matched WO-1"
}

test "a ruling outranks ends and an earlier ruling, but not an exact match" {
  expect outcome(["X1 A:3 B:3", "Z A:1 B:1", "reclassify 1"]) == "moved WO-1, unordered, no WO-2"
  expect outcome(["X1 A:3 B:3", "X1 A:2 B:2", "reclassify 1", "reclassify 2"])
    == "unordered, moved WO-1, no WO-2"
  expect outcome(["X2 A:1 B:1", "reclassify 1", "X2 A:2 B:2"]) == "mislabeled WO-1, matched WO-2"
}

test "a saved ruling on an untraced jumper leaves a whole jumper's ruling alone" {
  expect outcome(["X1 A:3 B:3", "Z A:1 B:1", "reclassify 1", "X1 A:4 ?", "reclassify 3"])
    == "moved WO-1, unordered, untraced, no WO-2"
}

test "untraced jumpers get records by label and port, then by label, then by port" {
  expect outcome(["X1 A:3 ?", "X1 B:1 ?"]) == "untraced, untraced WO-1, no WO-2"
  expect outcome(["- A:1 ?", "X1 A:3 ?"]) == "untraced, untraced WO-1, no WO-2"
  expect outcome(["X1 A:2 ?"]) == "untraced WO-1, no WO-2"
  expect outcome(["X1 A:3 ?", "X1 A:2 ?"]) == "untraced WO-1, untraced WO-2"
  expect outcome(["Z B:1 ?", "- A:1 ?"]) == "untraced WO-1, untraced, no WO-2"
}

test "the weakest claim of a whole jumper outranks the best of an untraced one" {
  expect outcome(["X1 A:1 ?", "X1 A:3 B:3"]) == "untraced, moved WO-1, no WO-2"
  expect outcome(["X1 A:1 ?", "Z A:1 B:1"]) == "untraced, mislabeled WO-1, no WO-2"
}
