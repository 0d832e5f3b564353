// Where the technician's lines come from: a line editor at a terminal, or else plain input.
import io
import screen_io
import terminal
import extra/prompt
import extra/term_ui as ui
import ./commands
import ./room { Panel, Room }

// `waiting` holds the lines that were read together and haven't been returned yet.
pub type Keyboard { editor: prompt.Input, waiting: Deque<List<u8>> = Deque(), plain: io.Reader? }

pub fn Keyboard.new() -> Keyboard {
  plain: io.Reader? = if Terminal.is_terminal(:input) { none } else { io.stdin() }
  Keyboard { editor: prompt.Input.new("> ", []), plain }
}

// Returns none when the input has ended.
pub fn Keyboard.next_line(edit self, room: Room, current: Panel?) -> List<u8>? {
  loop {
    if @waiting.pop_front() is some(line) { return line }
    if edit @plain is some(reader) {
      up_to_lf = try reader.read_line()
      for line in up_to_lf.split('\r') { @waiting.push_back(line) }
      continue
    }

    // Only the label is replaced, so that the editor keeps its history.
    @editor.label = prompt.Input.new("{current?.name else ""}> ", []).label
    typed = terminal.prompt(screen => with screen_io.ScreenIo = screen {
      @editor.read(complete: before => complete(before, room, current))
    }) catch terminal.NoTerminal(_) {
      @plain = io.stdin()
      continue
    }

    match typed {
      :text(text) => for line in text.lines() { @waiting.push_back(copy line.bytes) }
      :interrupted => Console.print("To pause the walk, type quit.")
      :eof => return none
    }
  }
}

// Piped input is never asked, because its next line may be a jumper and not an answer.
pub fn Keyboard.confirm(edit self, question: Str) -> Bool {
  if not Terminal.is_terminal(:input) { return true }
  if edit @plain is some(reader) { return confirm_plainly(edit reader, question) }
  terminal.prompt(screen => with screen_io.ScreenIo = screen {
    prompt.confirm(question, false) catch screen_io.Interrupted(_) { false }
  })
}

// Asks at a terminal that can't show the line editor.
fn confirm_plainly(edit reader: io.Reader, question: Str) -> Bool {
  Console.print("{question} [y/N]")
  while reader.read_line() is some(reply) {
    match reply.utf8_lossy().trim().lower_ascii() {
      "y" | "yes" => return true
      "n" | "no" | "" => return false
      else => Console.print("Type y or n.")
    }
  }

  false
}

// Completes a command in the first word, a panel after `at` or `check`, and a port in any other.
// Labels aren't completed, since offering the ordered ones would hide a wrong one.
fn complete(before: Str, room: Room, current: Panel? = none) -> ui.Completions {
  word = before.cut_last(' ').1 else before
  start = before.size - word.size
  candidates = if before[..start].is_blank() {
    commands.names.filter(name => name.starts_with(word.lower_ascii()))
  } else if before[..start].trim().lower_ascii() is "at" | "check" {
    room.panel_completions(word)
  } else {
    room.short_completions(word, current) + room.completions(word)
  }

  ui.Completions { start, candidates }
}
