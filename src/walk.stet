// The jumpers that the technician has found so far.
import idmap { Id, IdMap }
import ./cabling { Ends, Label }

// `number` is what the technician knows it by. `trusts_label` is set if they've ruled that it is
// the connection that its label names, wherever its ends are.
pub data Jumper { number: Int, label: Label?, ends: Ends, trusts_label: Bool = false }

// `typed` has the jumpers' ids in the order that they were typed. `last_number` never goes down, so
// no number is used twice.
pub type Walk {
  pub readonly jumpers: IdMap<Jumper> = IdMap.new(),
  pub readonly last_number: Int = 0,
  typed: List<Id<Jumper>> = [],
}
  claim every id in @typed { @jumpers.has(id) and @jumpers.at(id).number <= @last_number }
  claim every id: Id<Jumper> {
    if @jumpers.has(id) { @typed.has(id) }
  }
  claim every later in 0..@typed.size {
    every earlier in 0..later {
      @jumpers.at(@typed[earlier]).number < @jumpers.at(@typed[later]).number
    }
  }

pub fn Walk.new() -> Walk { Walk {} }

// Returns the jumpers' ids, in the order that they were typed.
pub fn Walk.in_order(self) -> List<Id<Jumper>> {
  claim every id: Id<Jumper> { result.has(id) == @jumpers.has(id) }

  // Each is listed once, and no two have the same number.
  claim result.all_distinct(id => id)
  claim every later in 0..result.size {
    every earlier in 0..later {
      @jumpers.at(result[earlier]).number < @jumpers.at(result[later]).number
    }
  }

  @typed
}

pub data NoSuchJumper { number: Int }

pub fn NoSuchJumper.message(self) -> Text { "there's no jumper #{@number}" }

pub fn Walk.numbered(self, number: Int) -> Id<Jumper> {
  claim if succeeds {
    @jumpers.has(result) and @jumpers.at(result).number == number
  }

  claim every id: Id<Jumper> {
    if @jumpers.has(id) and @jumpers.at(id).number == number { succeeds and result == id }
  }

  @typed.first_where(id => @jumpers.at(id).number == number) else fail NoSuchJumper { number }
}

fn Walk.add(edit self, take label: Label?, take ends: Ends) -> Id<Jumper> {
  @last_number += 1
  id = @jumpers.add(Jumper { number: @last_number, label, ends })
  @typed.push(id)
  id
}

// A label is trusted on at most one jumper, so a new ruling replaces an earlier one.
fn Walk.toggle_trust(edit self, id: Id<Jumper>) {
  key = @jumpers.at(id).label?.key
  for other in @in_order() {
    edit jumper = @jumpers.at(other)
    if jumper.label?.key == key {
      jumper.trusts_label = other == id and not jumper.trusts_label
    }
  }
}

// A change that the technician makes to the walk.
pub type Step = add(Label?, Ends) | remove(number: Int) | reclassify(number: Int)

// Returns the jumper that the step is about.
pub fn Walk.apply(edit self, step: Step) -> Id<Jumper> {
  match step {
    :add(label, ends) => @add(label, ends)
    :remove(number) => {
      id = @numbered(number)
      @typed.remove(@typed.find(id) else panic("every jumper is in typed"))
      _ = @jumpers.remove(id)
      id
    }
    :reclassify(number) => {
      id = @numbered(number)
      @toggle_trust(id)
      id
    }
  }
}
