// The lines of steps.txt: writing one for a step, and reading them back as a walk.
import ./cabling { Ends, FoundEnds, key_of, label_text }
import ./commands { Refusal, parse_with }
import ./room { BadEnds, Room }
import ./sheet { BadLine }
import ./walk { Step, Walk }

// Returns a line that `replay` reads as this step.
pub fn line_for(step: Step) -> Text {
  match step {
    :add(label, ends) => "{label_text(label)} {ends}"
    :remove(number) => "remove {number}"
    :reclassify(number) => "reclassify {number}"
  }
}

fn saved_ends(one: Str, other: Str?, room: Room) -> FoundEnds {
  :both(room.ends(one, other else return :one(room.port(one))))
}

// Stands in for ends that the room no longer has. A lost port goes by its key, so that the lines
// which name it still meet at one jumper, and later jumpers keep their numbers.
fn lost_ends(one: Str, traced: Str?, room: Room) -> FoundEnds? {
  first = room.find(one) else key_of(one)
  other = traced else return :one(first)
  second = room.find(other) else key_of(other)
  :both(try (Ends.between(first, second) else Ends.between(one, other)))
}

// The last saved line that gave a jumper its ends, and what's wrong with them now.
data BadStep { line: Int, ends: BadEnds }

// The walk can't be opened to look the jumper up, so a lost port's refusal gives its number.
fn BadStep.refusal(self, number: Int) -> BadLine {
  var problem = @ends.message()
  if @ends is :unknown_port(_) {
    problem.add("; put the port back, or take out jumper #{number}")
    problem.add(" by adding remove {number} as this file's last line")
  }

  BadLine { line: @line, problem }
}

// Returns the walk that results from these lines, each of which is a step. The room may have lost a
// port since they were typed, which matters only if a jumper is still in it.
pub fn replay(text: Str, room: Room) -> Walk {
  var found = Walk.new(), problem_by_number = Map<Int, BadStep>()
  for index, line in text.replace("\r\n", "\n").split_in(ascii_set("\r\n")) {
    {
      var problem: BadStep? = none
      command = parse_with(line, (one, other) => saved_ends(one, other, room) catch e {
        problem = BadStep { line: index + 1, ends: e }
        lost_ends(one, other, room) else fail e
      })

      match command {
        :step(step) => {
          outcome = found.apply(step) catch e { fail Refusal { reason: e.message() } }
          if problem is some(bad) {
            problem_by_number[found.jumpers.at(outcome.subject).number] = bad
          }
        }
        :blank => {}
        else => fail Refusal { reason: "this isn't a step of a walk" }
      }
    } catch refusal {
      fail BadLine { line: index + 1, problem: refusal.reason }
    }
  }

  for id in found.in_order() {
    number = found.jumpers.at(id).number
    if problem_by_number.get(number) is some(problem) { fail problem.refusal(number) }
  }

  found
}
