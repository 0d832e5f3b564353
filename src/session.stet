// The conversation with the technician.
import idmap { Id }
import printf
import screen_io
import ./audit { Audit }
import ./cabling { FoundEnds, Label, Port }
import ./commands { Command, Refusal, TypedJumper }
import ./findings
import ./keyboard { Keyboard }
import ./labels
import ./report
import ./room { BadEnds, NoSuchPanel, Panel, Room }
import ./steps
import ./walk { Jumper, NoSuchJumper, Step, is_step }
import ./walk_folder { WalkFolder, adds_line }

pub type Ending = done | paused

// `panel` is the current one, which isn't saved. `refused` counts the lines that weren't accepted.
pub type Session {
  room: Room,
  audit: Audit,
  folder: WalkFolder,
  keyboard: Keyboard,
  panel: Panel? = none,
  pub readonly refused: Int = 0,
}

pub fn Session.new(take room: Room, take audit: Audit, take folder: WalkFolder) -> Session {
  claim result.panel is none

  Session { room, audit, folder, keyboard: Keyboard.new() }
}

pub fn Session.run(edit self) -> Ending {
  claim if succeeds and result == :done { Session.finish returned _ }
  claim if succeeds and result == :paused { Session.pause returned _ }

  ordered = @audit.inventory.records.size().with_noun("ordered connection", "ordered connections")
  say(["{ordered}. Type each jumper as LABEL PANEL:PORT PANEL:PORT, or type help."])
  if @audit.walk.jumpers.size() > 0 { say(["Going on with this walk: {report.totals(@audit)}"]) }

  // A signal at the prompt pauses the walk too, though without a word.
  ending = @converse() catch screen_io.Interrupted(signal) {
    as_cleanup(() => @folder.restore_steps())
    fail signal
  }

  match ending {
    :done => @finish()
    :paused => @pause()
  }

  ending
}

fn Session.finish(self) {
  claim any say(lines) returned _ {
    report.reports_conflicts(lines, @audit)
      and report.reports_missing(lines, @audit)
      and report.reports_untraced(lines, @audit)
  }

  claim if succeeds {
    WalkFolder.save_findings(sheet: findings.to_csv(@audit)) returned _
  }

  claim before WalkFolder.save_findings(_, _) { WalkFolder.restore_steps returned _ }

  say(report.closing_lines(@audit))
  @folder.restore_steps()
  @folder.save_findings(findings.to_csv(@audit))
  say(["The findings are saved in {@folder.findings_path()}."])
}

fn Session.pause(self) {
  claim before say(_) { WalkFolder.restore_steps returned _ }

  @folder.restore_steps()
  say(["The walk is paused. Run the same command to go on, and type done to end it."])
}

fn Session.converse(edit self) -> Ending {
  while @keyboard.next_line(@room, @panel) is some(line) {
    if @take_line(line) is some(ending) { return ending }
  }

  :paused
}

// Carries out the line's command, or else refuses the line. Returns none if the walk goes on.
fn Session.take_line(edit self, line: [u8]) -> Ending? {
  // What's carried out is this line's command, at the panel that was current for it.
  claim Session.carry_out.calls.size <= 1
  claim before Session.carry_out(session, command) {
    identical(session.panel, old @panel)
      and any commands.parse(text) returned parsed { line.utf8() == text and parsed == command }
  }

  // A refusal may leave no current panel, but only `at` makes one current.
  claim @panel is none
    or identical(@panel, old @panel)
    or any commands.parse(_) returned command { command is :at(_) }

  // Whatever a line was refused for, it leaves none if it may have been an `at`.
  claim if succeeds and not Session.carry_out returned _ {
    @panel is none or not commands.may_be_meant_as_at(line.utf8_lossy(), @room)
  }

  {
    text = line.utf8() else fail Refusal { reason: "the line isn't UTF-8" }
    @carry_out(commands.parse(text))
  } catch e {
    reason = match e {
      Refusal(refusal) => refusal.reason
      BadEnds(ends) => ends.message()
      NoSuchJumper(unknown) => unknown.message()
      NoSuchPanel(unknown) => unknown.message()
      else => fail e
    }

    @refuse(line, reason)
    none
  }
}

fn Session.refuse(edit self, line: [u8], reason: Str) {
  // The technician may have moved on, so the next lines mustn't land on the previous panel.
  if commands.may_be_meant_as_at(line.utf8_lossy(), @room) { @panel = none }
  @refused += 1
  say(["Refused: {reason}."])
}

fn Session.carry_out(edit self, command: Command) -> Ending? {
  // Nothing changes the walk but the one step that the command asks for.
  claim Session.take_step called or @has_same_walk_as(old self)
  claim Session.take_step.calls.size <= 1
  claim before Session.take_step(_, step) { (old self).is_step_for(command, step) }

  // A jumper whose label may hide something else is neither saved nor answered for.
  claim if (old self).has_misleading_label(command) {
    fails and Session.take_step never called and say never called
  }

  // `at` makes the panel that it names the current one, and no other command changes that.
  claim if command is :at(name) { fails or @is_at(name) } else { identical(@panel, old @panel) }

  match command {
    :jumper(typed) => @take_jumper(typed)
    :remove(number) => @take_step(:remove(number))
    :reclassify(number) => @reclassify(number)
    :at(name) => @go_to_panel(name)
    :list => say(report.jumper_and_conflict_lines(@audit) + [report.totals(@audit)])
    :missing => say(report.missing_and_untraced_lines(@audit) + [report.totals(@audit)])
    :check(name) => say(report.unseen_lines(@audit, @room.find_panel(name)))
    :help => Console.print(commands.help)
    :blank => {}
    :quit => return :paused
    :done => return :done
  }

  none
}

spec fn Session.has_same_walk_as(self, earlier: Session) -> Bool {
  identical(@audit, earlier.audit) and @folder.steps == earlier.folder.steps
}

// The command asks for this step. So a step is never taken for `at`, or for a look at the walk.
spec fn Session.is_step_for(self, command: Command, step: Step) -> Bool {
  match command {
    :jumper(typed) =>
      step is :add(label, found) and label == typed.label and @has_ends(typed, found)
    :remove(number) => step == :remove(number)
    :reclassify(number) => step == :reclassify(number)
    else => false
  }
}

// These are the ends that the typed words mean at the current panel. Two ends are joined only if
// they were typed on one line, or ordered under their label.
spec fn Session.has_ends(self, typed: TypedJumper, found: FoundEnds) -> Bool {
  @room.typed_port(typed.one, @panel) returns port and match (found, typed.other) {
    (:one(only), other) => only == port and other is none
    (:both(ends), some(word)) => @room.typed_port(word, @panel) returns far_port
      and far_port != port
      and ends.has(port)
      and ends.has(far_port)
    (:both(ends), none) => typed.label is some(label) and @audit.may_join(label, port, ends)
  }
}

spec fn Session.has_misleading_label(self, command: Command) -> Bool {
  command is :jumper(typed) and labels.may_mislead(typed, @room, @panel, @audit.inventory)
}

spec fn Session.is_at(self, name: Str) -> Bool {
  @room.panel(name) is some(named) and identical(@panel, some(named))
}

fn Session.go_to_panel(edit self, name: Str) {
  panel = @room.find_panel(name)
  say(["At {panel.name}."])
  @panel = panel
}

// Tries the step on a copy first, and takes it only if it changes the jumper's class or undoes a
// ruling, and the technician agrees to what follows from it.
fn Session.reclassify(edit self, number: Int) {
  var trial = copy @audit
  change = trial.apply(:reclassify(number))
  question = if trial.class_of(change.subject) != @audit.class_of(change.subject) {
    report.reclassify_question(trial, change)
  } else if @audit.jumper(change.subject).trusts_label {
    "Undo the ruling on #{number}?"
  } else {
    fail Refusal { reason: "#{number} isn't disputed" }
  }

  if @keyboard.confirm(question) {
    @take_step(:reclassify(number))
  } else {
    say(["Nothing is changed."])
  }
}

// Bad ends are refused before a bad label.
fn Session.take_jumper(edit self, typed: TypedJumper) {
  ends = @room.typed_ends(typed.one, typed.other, @panel)
  labels.check(typed, @room, @panel, @audit.inventory)
  if typed.label is some(label) and ends is :one(port) {
    @take_end(label, port)
  } else {
    @take_step(:add(typed.label, ends))
  }
}

// An end that completes a jumper is taken, and saved, as a step with both ends. So the jumper stays
// whole when the walk is resumed, whatever the inventory then says.
fn Session.take_end(edit self, label: Label, port: Port) {
  // The end is in the walk once it's answered for, and takes a step just if it's new.
  claim if succeeds {
    any id: Id<Jumper> { @audit.walk.has_end(id, label, port) }
  }

  claim if succeeds and Session.take_step never called {
    any id: Id<Jumper> { (old @audit.walk).has_end(id, label, port) }
  }

  claim before Session.take_step(_, _) {
    every id: Id<Jumper> { not (old @audit.walk).has_end(id, label, port) }
  }

  if @audit.walk.first_with(label, port) is some(id) {
    say(["Already recorded as #{@audit.jumper(id).number}."])
  } else {
    @take_step(:add(label, @audit.ends_to_record(label, port)))
  }
}

fn Session.take_step(edit self, step: Step) {
  // The technician gets an answer only once the step is saved.
  claim before say(_) { WalkFolder.save_step(line: steps.line_for(step)) returned _ }

  claim if succeeds {
    adds_line(old @folder.steps, @folder.steps, steps.line_for(step))
  }

  // The answer is about this step, and about the walk as it is afterward.
  claim if succeeds {
    any Audit.apply(_, taken) returned made {
      taken == step
        and is_step(old @audit.walk, @audit.walk, step, made.subject, made.other_end)
        and say(report.change_lines(@audit, made)) returned _
    }
  }

  change = @audit.apply(step)
  @folder.save_step(steps.line_for(step))
  say(report.change_lines(@audit, change))
}

// Names come from other people's files, so they mustn't be able to control the terminal.
fn say(lines: [Text]) {
  claim Console.print.calls.map(call => call.args.t)
    == lines.map(line => printf.replace_control_chars(line))

  for line in lines { Console.print(printf.replace_control_chars(line)) }
}
