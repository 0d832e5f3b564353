// The jumpers that the technician has found so far.
import idmap { Id, IdMap }
import ./cabling { FoundEnds, Label, Port }

// `number` is what the technician knows it by. `trusts_label` is set if they've ruled that it is
// the connection that its label names, wherever its ends are.
pub data Jumper { number: Int, label: Label?, ends: FoundEnds, trusts_label: Bool = false }

// `typed` has the jumpers' ids in the order that they were typed. `last_number` never goes down, so
// no number is used twice. `untraced_by_label` has the untraced ones in the same order, under their
// label's key.
pub type Walk {
  pub readonly jumpers: IdMap<Jumper> = IdMap.new(),
  pub readonly last_number: Int = 0,
  typed: List<Id<Jumper>> = [],
  untraced_by_label: Map<Text?, List<Id<Jumper>>> = Map(),
}
  claim every id in @typed { @jumpers.has(id) and @jumpers.at(id).number <= @last_number }
  claim every id: Id<Jumper> {
    if @jumpers.has(id) { @typed.has(id) }
  }
  claim every later in 0..@typed.size {
    every earlier in 0..later {
      @jumpers.at(@typed[earlier]).number < @jumpers.at(@typed[later]).number
    }
  }
  claim every key: Text? {
    every id: Id<Jumper> {
      (@untraced_by_label.get(key) is some(ids) and ids.has(id))
        == (@jumpers.get(id) is some(jumper)
          and jumper.ends is :one(_)
          and jumper.label?.key == key)
    }
  }

pub fn Walk.new() -> Walk { Walk {} }

// Returns the jumpers' ids, in the order that they were typed.
pub fn Walk.in_order(self) -> List<Id<Jumper>> {
  claim every id: Id<Jumper> { result.has(id) == @jumpers.has(id) }

  // Each is listed once, and no two have the same number.
  claim result.all_distinct(id => id)
  claim every later in 0..result.size {
    every earlier in 0..later {
      @jumpers.at(result[earlier]).number < @jumpers.at(result[later]).number
    }
  }

  @typed
}

// Returns the jumpers that have only one end, lowest number first.
pub fn Walk.untraced(self) -> List<Id<Jumper>> {
  @typed.filter(id => @jumpers.at(id).ends is :one(_))
}

// Returns the untraced jumpers that have this label, or like it have none, lowest number first.
fn Walk.untraced_with(self, label: Label?) -> [Id<Jumper>] {
  @untraced_by_label.get(label?.key) else []
}

// If this jumper is untraced, returns the port of the first other untraced one with its label.
pub fn Walk.label_also_at(self, id: Id<Jumper>) -> Port? {
  jumper = @jumpers.at(id)
  if jumper.label is none or jumper.ends is :both(_) { return none }
  other = try @untraced_with(jumper.label).first_where(each => each != id)
  @jumpers.at(other).ends.ports()[0]
}

pub data NoSuchJumper { number: Int }

pub fn NoSuchJumper.message(self) -> Text { "there's no jumper #{@number}" }

pub fn Walk.numbered(self, number: Int) -> Id<Jumper> {
  claim if succeeds {
    @jumpers.has(result) and @jumpers.at(result).number == number
  }

  claim every id: Id<Jumper> {
    if @jumpers.has(id) and @jumpers.at(id).number == number { succeeds and result == id }
  }

  @typed.first_where(id => @jumpers.at(id).number == number) else fail NoSuchJumper { number }
}

fn Walk.add(edit self, take label: Label?, take ends: FoundEnds) -> Id<Jumper> {
  @last_number += 1
  id = @jumpers.add(Jumper { number: @last_number, label, ends })
  @typed.push(id)
  if ends is :one(_) { @untraced_by_label.get_or_insert(label?.key, []).push(id) }
  id
}

fn Walk.remove(edit self, id: Id<Jumper>) {
  if edit @untraced_by_label.get(@jumpers.at(id).label?.key) is some(ids) {
    ids.retain(each => each != id)
  }

  @typed.remove(@typed.find(id) else panic("every jumper is in typed"))
  _ = @jumpers.remove(id)
}

// A label is trusted on at most one jumper, so a new ruling replaces an earlier one. An untraced
// jumper can't be ruled on, since that could take a ruling from a whole one.
fn Walk.toggle_trust(edit self, id: Id<Jumper>) {
  claim every each: Id<Jumper> { is_unchanged(old self, self, each) }
  claim @last_number == old @last_number

  if @jumpers.at(id).ends is :one(_) { return }
  key = @jumpers.at(id).label?.key
  for other in @in_order() {
    edit jumper = @jumpers.at(other)
    if jumper.label?.key == key {
      jumper.trusts_label = other == id and not jumper.trusts_label
    }
  }
}

// A change that the technician makes to the walk.
pub type Step = add(Label?, FoundEnds) | remove(number: Int) | reclassify(number: Int)

// Both walks have this jumper, with the same number, label and ends, or neither has it.
pub spec fn is_unchanged(before: Walk, after: Walk, id: Id<Jumper>) -> Bool {
  if before.jumpers.get(id) is some(was) {
    after.jumpers.get(id) is some(now)
      and now.number == was.number
      and now.label == was.label
      and now.ends == was.ends
  } else {
    not after.jumpers.has(id)
  }
}

// The step did what was asked to its subject, and no other jumper was added, lost or altered.
pub spec fn is_step(before: Walk, after: Walk, step: Step, subject: Id<Jumper>) -> Bool {
  others_stay = every id: Id<Jumper> { id == subject or is_unchanged(before, after, id) }
  others_stay and match step {
    :add(label, ends) => not before.jumpers.has(subject)
      and after.last_number == before.last_number + 1
      and after.jumpers.get(subject) == Jumper { number: after.last_number, label, ends }
    :remove(number) => before.jumpers.get(subject)?.number == number
      and not after.jumpers.has(subject)
      and after.last_number == before.last_number
    :reclassify(number) => before.jumpers.get(subject)?.number == number
      and is_unchanged(before, after, subject)
      and after.last_number == before.last_number
  }
}

// Returns the jumper that the step is about.
pub fn Walk.apply(edit self, step: Step) -> Id<Jumper> {
  claim if succeeds { is_step(old self, self, step, result) } else { identical(self, old self) }
  claim if step is :add(_, _) { succeeds }

  match step {
    :add(label, ends) => @add(label, ends)
    :remove(number) => {
      id = @numbered(number)
      @remove(id)
      id
    }
    :reclassify(number) => {
      id = @numbered(number)
      @toggle_trust(id)
      id
    }
  }
}
