// The jumpers that the technician has found so far.
import idmap { Id, IdMap }
import ./cabling { Ends, FoundEnds, Label, Port }

// `number` is what the technician knows it by. `trusts_label` is set if they've ruled that it is
// the connection that its label names, wherever its ends are.
pub data Jumper { number: Int, label: Label?, ends: FoundEnds, trusts_label: Bool = false }

// `typed` has the jumpers' ids in the order that they were typed. `last_number` never goes down, so
// no number is used twice. `untraced_by_label` has the untraced ones in the same order, under their
// label's key.
pub type Walk {
  pub readonly jumpers: IdMap<Jumper> = IdMap.new(),
  pub readonly last_number: Int = 0,
  typed: List<Id<Jumper>> = [],
  untraced_by_label: Map<Text?, List<Id<Jumper>>> = Map(),
}
  claim every id in @typed { @jumpers.has(id) and @jumpers.at(id).number <= @last_number }
  claim every id: Id<Jumper> {
    if @jumpers.has(id) { @typed.has(id) }
  }
  claim every later in 0..@typed.size {
    every earlier in 0..later {
      @jumpers.at(@typed[earlier]).number < @jumpers.at(@typed[later]).number
    }
  }
  claim every key: Text? {
    every id: Id<Jumper> {
      (@untraced_by_label.get(key) is some(ids) and ids.has(id))
        == (@jumpers.get(id) is some(jumper)
          and jumper.ends is :one(_)
          and jumper.label?.key == key)
    }
  }

pub fn Walk.new() -> Walk { Walk {} }

// Returns the jumpers' ids, in the order that they were typed.
pub fn Walk.in_order(self) -> List<Id<Jumper>> {
  claim every id: Id<Jumper> { result.has(id) == @jumpers.has(id) }

  // Each is listed once, and no two have the same number.
  claim result.all_distinct(id => id)
  claim every later in 0..result.size {
    every earlier in 0..later {
      @jumpers.at(result[earlier]).number < @jumpers.at(result[later]).number
    }
  }

  @typed
}

// The jumper has an end in this port, and has this label or like it has none.
pub spec fn Walk.has_end(self, id: Id<Jumper>, label: Label?, port: Port) -> Bool {
  @jumpers.get(id) is some(jumper) and jumper.ends.has(port) and jumper.label?.key == label?.key
}

// Returns the first jumper, whole or untraced, that has this label and an end in this port.
pub fn Walk.first_with(self, label: Label, port: Port) -> Id<Jumper>? {
  claim if result is some(id) {
    @has_end(id, label, port) and every other: Id<Jumper> {
      if @has_end(other, label, port) { @jumpers.at(id).number <= @jumpers.at(other).number }
    }
  } else {
    every id: Id<Jumper> { not @has_end(id, label, port) }
  }

  @typed.first_where(id => {
    jumper = @jumpers.at(id)
    jumper.ends.has(port) and jumper.label is some(own) and own.key == label.key
  })
}

pub spec fn Walk.is_whole(self, id: Id<Jumper>) -> Bool {
  @jumpers.get(id) is some(jumper) and jumper.ends is :both(_)
}

// Returns the jumpers that have only one end, lowest number first.
pub fn Walk.untraced(self) -> List<Id<Jumper>> {
  claim every id: Id<Jumper> { result.has(id) == (@jumpers.has(id) and not @is_whole(id)) }

  @typed.filter(id => @jumpers.at(id).ends is :one(_))
}

// Returns the untraced jumpers that have this label, or like it have none, lowest number first.
fn Walk.untraced_with(self, label: Label?) -> [Id<Jumper>] {
  @untraced_by_label.get(label?.key) else []
}

pub spec fn Walk.is_untraced_at(self, id: Id<Jumper>, label: Label?, port: Port) -> Bool {
  @jumpers.get(id) is some(jumper)
    and jumper.ends is :one(only)
    and only == port
    and jumper.label?.key == label?.key
}

// Returns the first untraced jumper in this port that has this label, or like it has none.
pub fn Walk.untraced_at(self, label: Label?, port: Port) -> Id<Jumper>? {
  claim if result is some(id) {
    @is_untraced_at(id, label, port)
  } else {
    every id: Id<Jumper> { not @is_untraced_at(id, label, port) }
  }

  @untraced_with(label).first_where(id => @jumpers.at(id).ends.has(port))
}

// If this jumper is untraced, returns the port of the first other untraced one with its label.
pub fn Walk.label_also_at(self, id: Id<Jumper>) -> Port? {
  jumper = @jumpers.at(id)
  if jumper.label is none or jumper.ends is :both(_) { return none }
  other = try @untraced_with(jumper.label).first_where(each => each != id)
  @jumpers.at(other).ends.ports()[0]
}

pub data NoSuchJumper { number: Int }

pub fn NoSuchJumper.message(self) -> Text { "there's no jumper #{@number}" }

pub fn Walk.numbered(self, number: Int) -> Id<Jumper> {
  claim if succeeds {
    @jumpers.has(result) and @jumpers.at(result).number == number
  }

  claim every id: Id<Jumper> {
    if @jumpers.has(id) and @jumpers.at(id).number == number { succeeds and result == id }
  }

  @typed.first_where(id => @jumpers.at(id).number == number) else fail NoSuchJumper { number }
}

fn Walk.add(edit self, take label: Label?, take ends: FoundEnds) -> Id<Jumper> {
  @last_number += 1
  id = @jumpers.add(Jumper { number: @last_number, label, ends })
  @typed.push(id)
  if ends is :one(_) { @untraced_by_label.get_or_insert(label?.key, []).push(id) }
  id
}

// Takes a jumper out of the index of untraced ones, if it's there.
fn unlist(edit by_label: Map<Text?, List<Id<Jumper>>>, label: Label?, id: Id<Jumper>) {
  if edit by_label.get(label?.key) is some(ids) { ids.retain(each => each != id) }
}

fn Walk.remove(edit self, id: Id<Jumper>) {
  claim not @jumpers.has(id) and @last_number == old @last_number
  claim every other: Id<Jumper> { other == id or is_unchanged(old self, self, other) }

  unlist(edit @untraced_by_label, @jumpers.at(id).label, id)
  @typed.remove(@typed.find(id) else panic("every jumper is in typed"))
  _ = @jumpers.remove(id)
}

fn Walk.complete(edit self, id: Id<Jumper>, take label: Label?, take ends: Ends) {
  claim @jumpers.get(id)
    == Jumper { number: (old self).jumpers.at(id).number, label, ends: :both(ends) }
  claim @last_number == old @last_number
  claim every other: Id<Jumper> { other == id or is_unchanged(old self, self, other) }

  unlist(edit @untraced_by_label, @jumpers.at(id).label, id)
  @jumpers.at(id) = Jumper { number: @jumpers.at(id).number, label, ends: :both(ends) }
}

// `subject` is the jumper that a step was about. If the step made two untraced jumpers one,
// `other_end` is the number that the higher of them had.
pub data Outcome { subject: Id<Jumper>, other_end: Int? = none }

// Completes the untraced jumpers that these are the ends of, or else adds a jumper.
fn Walk.trace(edit self, label: Label?, ends: Ends) -> Outcome {
  claim is_addition(old self, self, label, :both(ends), result.subject, result.other_end)

  match (@untraced_at(label, ends.a), @untraced_at(label, ends.b)) {
    (none, none) => Outcome { subject: @add(label, :both(ends)) }
    (some(only), none) | (none, some(only)) => {
      @complete(only, label, ends)
      Outcome { subject: only }
    }
    (some(at_a), some(at_b)) => {
      is_a_lower = @jumpers.at(at_a).number < @jumpers.at(at_b).number
      (lower, higher) = if is_a_lower { (at_a, at_b) } else { (at_b, at_a) }
      other_end = @jumpers.at(higher).number
      @remove(higher)
      @complete(lower, label, ends)
      Outcome { subject: lower, other_end }
    }
  }
}

// A label is trusted on at most one jumper, so a new ruling replaces an earlier one. An untraced
// jumper can't be ruled on, since that could take a ruling from a whole one.
fn Walk.toggle_trust(edit self, id: Id<Jumper>) {
  claim every each: Id<Jumper> { is_unchanged(old self, self, each) }
  claim @last_number == old @last_number

  if @jumpers.at(id).ends is :one(_) { return }
  key = @jumpers.at(id).label?.key
  for other in @in_order() {
    edit jumper = @jumpers.at(other)
    if jumper.label?.key == key {
      jumper.trusts_label = other == id and not jumper.trusts_label
    }
  }
}

// A change that the technician makes to the walk.
pub type Step = add(Label?, FoundEnds) | remove(number: Int) | reclassify(number: Int)

// Both walks have this jumper, with the same number, label and ends, or neither has it.
pub spec fn is_unchanged(before: Walk, after: Walk, id: Id<Jumper>) -> Bool {
  if before.jumpers.get(id) is some(was) {
    after.jumpers.get(id) is some(now)
      and now.number == was.number
      and now.label == was.label
      and now.ends == was.ends
  } else {
    not after.jumpers.has(id)
  }
}

// The jumper is untraced, in one of these ports, and has this label or like it has none.
spec fn is_end_of(walk: Walk, id: Id<Jumper>, label: Label?, ends: FoundEnds) -> Bool {
  ends is :both(both)
    and (walk.is_untraced_at(id, label, both.a) or walk.is_untraced_at(id, label, both.b))
}

// The subject has the label and the ends as they were typed. It was one of the untraced jumpers
// that they complete, or is new if there were none. A second, in its other port, may have become
// part of it. No other jumper was added, lost or altered.
spec fn is_addition(
  before: Walk,
  after: Walk,
  label: Label?,
  ends: FoundEnds,
  subject: Id<Jumper>,
  other_end: Int?,
) -> Bool {
  if before.jumpers.get(subject) is some(was) {
    is_end_of(before, subject, label, ends)
      and after.last_number == before.last_number
      and after.jumpers.get(subject) == Jumper { number: was.number, label, ends }
      and every id: Id<Jumper> {
        if before.jumpers.get(id) is some(other) and other.number == other_end {
          is_end_of(before, id, label, ends)
            and other.ends != was.ends
            and other.number > was.number
            and not after.jumpers.has(id)
        } else {
          id == subject or is_unchanged(before, after, id)
        }
      }
  } else {
    other_end is none
      and after.last_number == before.last_number + 1
      and after.jumpers.get(subject) == Jumper { number: after.last_number, label, ends }
      and every id: Id<Jumper> {
        not is_end_of(before, id, label, ends)
          and (id == subject or is_unchanged(before, after, id))
      }
  }
}

// The step did what was asked to its subject, and no other jumper was added, lost or altered, but
// for one that it names as the subject's other end.
pub spec fn is_step(
  before: Walk,
  after: Walk,
  step: Step,
  subject: Id<Jumper>,
  other_end: Int?,
) -> Bool {
  others_stay = other_end is none
    and after.last_number == before.last_number
    and every id: Id<Jumper> { id == subject or is_unchanged(before, after, id) }
  match step {
    :add(label, ends) => is_addition(before, after, label, ends, subject, other_end)
    :remove(number) => others_stay
      and before.jumpers.get(subject)?.number == number
      and not after.jumpers.has(subject)
    :reclassify(number) => others_stay
      and before.jumpers.get(subject)?.number == number
      and is_unchanged(before, after, subject)
  }
}

// The inventory has no say here, so saved steps always give the same jumpers.
pub fn Walk.apply(edit self, step: Step) -> Outcome {
  claim if succeeds {
    is_step(old self, self, step, result.subject, result.other_end)
  } else {
    identical(self, old self)
  }

  claim if step is :add(_, _) { succeeds }

  // No end is lost, or parted from its label, unless its jumper is the one that's removed.
  claim if succeeds {
    every id: Id<Jumper> {
      every port: Port {
        if (old self).jumpers.get(id) is some(was)
            and was.ends.has(port)
            and step != :remove(was.number) {
          @has_end(id, was.label, port) or @has_end(result.subject, was.label, port)
        }
      }
    }
  }

  match step {
    :add(label, :both(ends)) => @trace(label, ends)
    :add(label, :one(port)) => Outcome { subject: @add(label, :one(port)) }
    :remove(number) => {
      id = @numbered(number)
      @remove(id)
      Outcome { subject: id }
    }
    :reclassify(number) => {
      id = @numbered(number)
      @toggle_trust(id)
      Outcome { subject: id }
    }
  }
}
