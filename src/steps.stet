// The lines of steps.txt: writing one for a step, and reading them back as a walk.
import ./cabling { Ends, FoundEnds, key_of, label_text }
import ./commands { Refusal, TypedJumper }
import ./room { BadEnds, Room }
import ./sheet { BadLine }
import ./walk { NoSuchJumper, Step, Walk }

// Returns a line that `replay` reads as this step.
pub fn line_for(step: Step) -> Text {
  match step {
    :add(label, ends) => "{label_text(label)} {ends}"
    :remove(number) => "remove {number}"
    :reclassify(number) => "reclassify {number}"
  }
}

// `fault` says what's wrong with the step's ends, if it has stand-ins for them.
data SavedStep { step: Step, fault: BadEnds? = none }

// Returns none if the line is blank.
fn read_step(line: Str, room: Room) -> SavedStep? {
  match commands.parse(line) {
    :jumper(saved) => read_jumper(saved, room)
    :remove(number) => SavedStep { step: :remove(number) }
    :reclassify(number) => SavedStep { step: :reclassify(number) }
    :blank => none
    else => fail Refusal { reason: "this isn't a step of a walk" }
  }
}

fn read_jumper(saved: TypedJumper, room: Room) -> SavedStep {
  ends = saved_ends(saved, room) catch fault {
    stand_ins = stand_in_ends(saved, room) else fail Refusal { reason: fault.message() }
    return SavedStep { step: :add(saved.label, stand_ins), fault }
  }

  SavedStep { step: :add(saved.label, ends) }
}

fn saved_ends(saved: TypedJumper, room: Room) -> FoundEnds {
  other = saved.other else return :one(room.port(saved.one))
  :both(room.ends(saved.one, other))
}

// Stands in for ends that the room doesn't accept, so that the jumper keeps its number and a later
// line can remove it. Returns none if one word is at both ends, which no run could have saved.
fn stand_in_ends(saved: TypedJumper, room: Room) -> FoundEnds? {
  // A lost port goes by its key, so that the lines which name it still meet at one jumper.
  first = room.find(saved.one) else key_of(saved.one)
  other = saved.other else return :one(first)
  second = room.find(other) else key_of(other)
  if Ends.between(first, second) is some(ends) { return :both(ends) }

  // The words are two spellings of one port. They may have been two ports when the line was saved,
  // since a dash wasn't always taken for a hyphen, so they're kept apart as they're written.
  :both(try Ends.between(saved.one, other))
}

// The last saved line that gave a jumper its ends, and what's wrong with them now.
data BadStep { line: Int, ends: BadEnds }

// The walk can't be opened to look the jumper up, so a lost port's refusal gives its number.
fn BadStep.refusal(self, number: Int) -> BadLine {
  var problem = @ends.message()
  if @ends is :unknown_port(_) {
    problem.add("; put the port back, or take out jumper #{number}")
    problem.add(" by adding remove {number} as this file's last line")
  }

  BadLine { line: @line, problem }
}

// Returns the walk that results from these lines, each of which is a step. The room may have lost a
// port since they were typed, which matters only if a jumper is still in it.
pub fn replay(text: Str, room: Room) -> Walk {
  var found = Walk.new(), problem_by_number = Map<Int, BadStep>()
  for index, line in text.replace("\r\n", "\n").split_in(ascii_set("\r\n")) {
    {
      saved = read_step(line, room) else continue
      outcome = found.apply(saved.step)
      if saved.fault is some(fault) {
        number = found.jumpers.at(outcome.subject).number
        problem_by_number[number] = BadStep { line: index + 1, ends: fault }
      }
    } catch e {
      problem = match e {
        Refusal(refusal) => refusal.reason
        NoSuchJumper(unknown) => unknown.message()
      }

      fail BadLine { line: index + 1, problem }
    }
  }

  for id in found.in_order() {
    number = found.jumpers.at(id).number
    if problem_by_number.get(number) is some(problem) { fail problem.refusal(number) }
  }

  found
}
