// The conversation with the technician.
import io
import printf
import ./audit { Audit }
import ./commands { Command, Refusal }
import ./findings
import ./report
import ./room { Room }
import ./walk_folder { WalkFolder }

pub type Ending = done | paused

pub type Session { room: Room, audit: Audit, folder: WalkFolder }

pub fn Session.new(take room: Room, take audit: Audit, take folder: WalkFolder) -> Session {
  Session { room, audit, folder }
}

pub fn Session.run(edit self) -> Ending {
  ordered = @audit.inventory.records.size().with_noun("ordered connection", "ordered connections")
  say(["{ordered}. Type each jumper as LABEL PANEL:PORT PANEL:PORT, or type help."])
  var input = io.stdin()
  while input.read_line() is some(line) {
    ending = @respond(line) catch Refusal(refusal) {
      say(["Refused: {refusal.reason}."])
      continue
    }

    if ending is some(how) { return how }
  }

  :paused
}

// Returns none if the walk goes on.
fn Session.respond(edit self, line: [u8]) -> Ending? {
  text = line.utf8() else fail Refusal { reason: "the line isn't UTF-8" }
  match commands.parse(text, @room) {
    :step(step) => {
      change = @audit.apply(step)
      say(report.change_lines(@audit, change))
    }
    :list => say(report.found_lines(@audit) + [report.totals(@audit)])
    :missing => say(report.missing_lines(@audit) + [report.totals(@audit)])
    :help => Console.print(commands.help)
    :blank => {}
    :quit => return :paused
    :done => {
      say(report.closing_lines(@audit))
      @folder.save_findings(findings.to_csv(@audit))
      say(["The findings are saved in {@folder.findings_path()}."])
      return :done
    }
  }

  none
}

// Names come from other people's files, so they mustn't be able to control the terminal.
fn say(lines: [Text]) {
  for line in lines { Console.print(printf.replace_control_chars(line)) }
}
