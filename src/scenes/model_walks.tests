// Generated walks, in which all that's printed and saved is compared with the slow model.
import csv
import server/scenarios { read_file, run_command, write_file }
import ../main { arguments, warning, with_tool }
import ../model { Action, Line, Model, Order, three_orders }
import ../transcript

fn check_sitting(edit cage: Model, actions: [Action], is_done: Bool) {
  check_lines(edit cage, actions.map(action => Line.action(action)), is_done)
}

// Runs the program once on these lines, and compares all that it prints and saves with the model.
fn check_lines(edit cage: Model, lines: [Line], is_done: Bool) {
  ordered = cage.ordered.size.with_noun("ordered connection", "ordered connections")
  var typed = List<Text>(), refused = 0
  var printed: List<Text> = [
    "{ordered}. Type each jumper as LABEL PANEL:PORT PANEL:PORT, or type help.",
  ]
  if not cage.verdicts().is_empty() {
    printed.push("Going on with this walk: {transcript.totals(cage)}")
  }

  var panel: Text? = none
  for line in lines {
    exchange = transcript.exchange_at(edit cage, edit panel, line) else continue
    typed.push(exchange.typed)
    printed += exchange.answer
    refused += Int(exchange.is_refused)
  }

  totals = transcript.totals(cage)
  typed += ["check a", "check B:", "list", "missing"]
  printed += transcript.unseen_lines(cage, "A") + transcript.unseen_lines(cage, "B")
  printed += transcript.jumper_lines(cage) + transcript.conflict_lines(cage) + [totals]
  printed += transcript.missing_and_untraced_lines(cage) + [totals]
  if is_done {
    typed.push("done")
    printed += transcript.missing_and_untraced_lines(cage)
      + transcript.conflict_lines(cage)
      + [totals]
    printed.push("The findings are saved in walk/findings.csv.")
  } else {
    printed.push("The walk is paused. Run the same command to go on, and type done to end it.")
  }

  sheet_before = read_file("walk/findings.csv")
  result = run_command(arguments, input: typed.join("\n"))
  expect result.stdout == printed.join("\n") + "\n"
  expect result.exit_code == if is_done { Int(refused > 0) } else { 3 }
  expect result.stderr == warning(refused)
  sheet = read_file("walk/findings.csv")
  if is_done {
    expect sheet is some(text) and csv.rows(text, ',')[1..] == transcript.sheet_rows(cage)
  } else {
    expect sheet == sheet_before
  }
}

type Actions = List<Action> where it.size <= 24

test "all that's printed and saved agrees with the model, over a pause and a reopening" (
  orders: List<Order>,
  sittings: [Actions; 3],
) with scenarios {
  with_tool(() => {
    var cage = Model.new(each(three_orders, orders))
    write_file("inventory.csv", cage.inventory_csv())
    for at, actions in sittings { check_sitting(edit cage, actions, is_done: at > 0) }
  })
}

type Lines = List<Line> where it.size <= 24

test "a walk with at and short ports agrees with the model, over a pause and a reopening" (
  sittings: [Lines; 3],
) with scenarios {
  with_tool(() => {
    var cage = Model.new(three_orders)
    write_file("inventory.csv", cage.inventory_csv())
    for at, lines in sittings { check_lines(edit cage, lines, is_done: at > 0) }
  })
}

test "a walk agrees with the model, though the inventory changes at each pause" (
  sittings: [(List<Order>, Actions); 3],
) with scenarios {
  with_tool(() => {
    var cage = Model.new([])
    for at, (orders, actions) in sittings {
      cage.reorder(if at == 1 { orders } else { three_orders + orders })
      write_file("inventory.csv", cage.inventory_csv())
      check_sitting(edit cage, actions, is_done: at == 2)
    }
  })
}

test "whatever follows a ruling, reclassifying agrees with the model" (actions: Actions)
    with scenarios {
  with_tool(() => {
    var cage = Model.new(three_orders)
    write_file("inventory.csv", cage.inventory_csv())
    ruled: List<Action> = [:find(0, 1, 2), :find_at_record(0, none), :reclassify(0)]
    check_sitting(edit cage, ruled + actions + [:reclassify(0)], is_done: true)
  })
}
