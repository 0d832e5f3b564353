// The command: reads the files that it's given, and reports what goes wrong.
import cli
import io
import screen_io
import system
import ./audit { Audit }
import ./inventory { Inventory }
import ./report
import ./room { Room }
import ./session { Ending, Session }
import ./sheet { BadLine }
import ./steps
import ./walk_folder { Unusable, WalkFolder }

// Audits the jumpers in a cage against its patch inventory.
data Options {
  panels: cli.File,  // a CSV file with the columns panel and port
  // a CSV file with the columns order, label, a_panel, a_port, b_panel and b_port
  inventory: cli.File,
  // the folder to keep this walk and its findings in
  walk: cli.File,
}

Options is cli.Cli { panels as "PANELS", inventory as "INVENTORY", walk as "WALK" }

// Nothing else writes, renames or removes a file, or answers for a step.
claim never uses files except [
  files.read,
  io.make_folders,
  io.lock,
  WalkFolder.save_step,
  WalkFolder.restore_steps,
  WalkFolder.save_findings,
]

claim never uses WalkFolder.save_step except [session.Session.take_step]
claim never uses report.change_lines except [session.Session.take_step]

// So the claims on `carry_out`, such as that on labels, hold for every step.
claim never uses session.Session.take_step except [session.Session.carry_out]

// Adds the file's name to a failure to parse it.
fn in_file<T: Owned>(path: Path, parse: fn() -> T fails BadLine) -> T {
  parse() catch BadLine(e) {
    fail Unusable { message: "{path}, line {e.line}: {e.problem}" }
  }
}

fn load<T: Owned>(path: Path, parse: fn(Str) -> T fails BadLine) -> T {
  text = io.read_text(path)
  in_file(path, () => parse(text))
}

table exit_code(ending: Ending, has_unseen_refusal: Bool) -> u8 {
  :done   | false => 0
  :done   | true  => 1
  :paused | _     => 3
}

fn run(options: Options) -> u8 {
  // The exit code says that the findings are saved only if they are.
  claim if succeeds and result <= 1 { session.Session.finish returned _ }

  room = load(options.panels.path(), text => Room.read(text))
  ordered = load(options.inventory.path(), text => Inventory.read(text, room))
  folder = WalkFolder.open(options.walk.path(), [options.panels.path(), options.inventory.path()])
  so_far = in_file(folder.steps_path(), () => steps.replay(folder.steps, room))
  var conversation = Session.new(room, Audit.new(ordered, so_far), folder)
  ending = conversation.run()

  // Nobody may have seen a piped line being refused, and its jumper would then look missing.
  has_unseen_refusal = conversation.refused > 0 and not Terminal.is_terminal(:input)
  code = exit_code(ending, has_unseen_refusal)
  if not has_unseen_refusal { return code }
  lines = conversation.refused.with_noun("line was", "lines were")
  io.report(
    code,
    "cagewalk: {system.unquoted_line(lines)} refused, so the findings may be incomplete",
  )
}

fn main() -> u8 {
  options = cli.read<Options>("cagewalk") catch e { return cli.report(e) }
  run(options) catch e {
    match e {
      Unusable(bad) => io.report(2, "cagewalk: {system.unquoted_line(bad.message)}")
      io.Error(failure) => io.report(2, "cagewalk: {failure}")
      screen_io.Interrupted(_) => 3
      else => io.report(2, "cagewalk: {e}")
    }
  }
}
