// The command: reads the files that it's given, and reports what goes wrong.
import cli
import io
import system
import ./room { Room }
import ./sheet { BadLine }

// Audits the jumpers in a cage against its patch inventory.
data Options {
  panels: cli.File,  // a CSV file with the columns panel and port
}

Options is cli.Cli { panels as "PANELS" }

type BadFile { message: Text }

fn load<T: Owned>(path: Path, parse: fn(Str) -> T fails BadLine) -> T {
  parse(io.read_text(path)) catch BadLine(e) {
    fail BadFile { message: "{path}, line {e.line}: {e.problem}" }
  }
}

fn run(options: Options) -> u8 {
  room = load(options.panels.path(), text => Room.read(text))
  Console.print("{room.port_count().with_noun("port", "ports")}.")
  0
}

fn main() -> u8 {
  options = cli.read<Options>("cagewalk") catch e { return cli.report(e) }
  run(options) catch e {
    match e {
      BadFile(bad) => io.report(2, "cagewalk: {system.unquoted_line(bad.message)}")
      io.Error(failure) => io.report(2, "cagewalk: {failure}")
    }
  }
}
