// Compares an audit with the slow model.
import ./conflicts { conflicts_in }
import ./model { Action, Model, Order, three_orders }
import ./samples { sample_room, step_of }
import ./steps

fn audit_for(expected: Model, take found: Walk) -> Audit {
  Audit.new(Inventory.read(expected.inventory_csv(), sample_room()), found)
}

fn audit_after(orders: [Order], actions: [Action]) -> Audit {
  var cage = Model.new(orders)
  var audit = audit_for(cage, Walk.new())
  for action in actions {
    _ = audit.apply(step_of(cage.act(action)?.saved else continue))
  }

  audit
}

fn model_findings(expected: Model) -> List<Text> {
  found: List<Text> = expected.verdicts().map(verdict => {
    line = "{verdict.number} {verdict.class}"
    "{line} {verdict.record else return line}"
  })

  missing = expected.missing().map(at => "missing {at}")
  contested = expected.conflicts().map(conflict => "conflict {conflict.port} {conflict.numbers}")
  (found + missing + contested).sorted()
}

fn real_findings(audit: Audit) -> List<Text> {
  found: List<Text> = audit.walk.in_order().map(id => {
    line = "{audit.jumper(id).number} {audit.class_of(id).name}"
    "{line} {audit.record(audit.links.right_of(id) else return line).order}"
  })

  missing = audit.missing().map(id => "missing {audit.record(id).order}")
  contested = conflicts_in(audit.walk)
    .map((port, ids) => "conflict {port} {ids.map(id => audit.jumper(id).number)}")
  (found + missing + contested).sorted()
}

test "an audit agrees with the model after each step, and when it's resumed" (
  orders: List<Order>,
  actions: List<Action>,
) {
  var expected = Model.new(each(three_orders, orders))
  var audit = audit_for(expected, Walk.new()), saved = ""
  for action in actions {
    step = step_of(expected.act(action)?.saved else continue)
    _ = audit.apply(step)
    saved.add("{steps.line_for(step)}\n")
    expect real_findings(audit) == model_findings(expected)
  }

  resumed = audit_for(expected, steps.replay(saved, sample_room()))
  expect real_findings(resumed) == model_findings(expected)
}

test "reclassifying a disputed jumper always makes it moved" (
  orders: List<Order>,
  actions: List<Action>,
) {
  audit = audit_after(each(three_orders, orders), actions)
  for id in audit.walk.in_order() {
    var trial = copy audit
    _ = trial.apply(:reclassify(audit.jumper(id).number))
    becomes_moved = audit.class_of(id) != :moved and trial.class_of(id) == :moved
    expect becomes_moved == (audit.disputed_record(id) is not none)
  }
}

test "taking out the untraced jumpers changes no whole jumper's class or record" (
  orders: List<Order>,
  actions: List<Action>,
) {
  audit = audit_after(each(three_orders, orders), actions)
  var without = copy audit
  for id in audit.walk.untraced() { _ = without.apply(:remove(audit.jumper(id).number)) }
  for id in without.walk.in_order() {
    expect without.class_of(id) == audit.class_of(id)
    expect without.links.right_of(id) == audit.links.right_of(id)
    expect without.disputed_record(id) == audit.disputed_record(id)
  }
}
