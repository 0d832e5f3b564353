// The jumpers that the technician has found so far.
import idmap { Id, IdMap }
import ./cabling { Ends, Label }

// `number` is what the technician knows it by. `trusts_label` is set if they've ruled that it is
// the connection that its label names, wherever its ends are.
pub data Jumper { number: Int, label: Label?, ends: Ends, trusts_label: Bool = false }

// Jumper number n has the id `typed[n - 1]`. The id of a removed jumper stays in that list and
// finds nothing, so no number is used twice.
pub type Walk { pub readonly jumpers: IdMap<Jumper> = IdMap.new(), typed: List<Id<Jumper>> = [] }
  claim every id: Id<Jumper> {
    if @jumpers.has(id) { @typed.has(id) }
  }

pub fn Walk.new() -> Walk { Walk {} }

// Returns the jumpers' ids, in the order that they were typed.
pub fn Walk.in_order(self) -> List<Id<Jumper>> {
  claim every id: Id<Jumper> { result.has(id) == @jumpers.has(id) }

  @typed.filter(id => @jumpers.has(id))
}

pub data NoSuchJumper { number: Int }

pub fn NoSuchJumper.message(self) -> Text { "there's no jumper #{@number}" }

pub fn Walk.numbered(self, number: Int) -> Id<Jumper> {
  if not 1 <= number <= @typed.size or not @jumpers.has(@typed[number - 1]) {
    fail NoSuchJumper { number }
  }

  @typed[number - 1]
}

fn Walk.add(edit self, take label: Label?, take ends: Ends) -> Id<Jumper> {
  id = @jumpers.add(Jumper { number: @typed.size + 1, label, ends })
  @typed.push(id)
  id
}

// A label is trusted on at most one jumper, so a new ruling replaces an earlier one.
fn Walk.toggle_trust(edit self, id: Id<Jumper>) {
  key = @jumpers.at(id).label?.key
  for other in @in_order() {
    edit jumper = @jumpers.at(other)
    if jumper.label?.key == key {
      jumper.trusts_label = other == id and not jumper.trusts_label
    }
  }
}

// A change that the technician makes to the walk.
pub type Step = add(Label?, Ends) | remove(number: Int) | reclassify(number: Int)

// Returns the jumper that the step is about.
pub fn Walk.apply(edit self, step: Step) -> Id<Jumper> {
  match step {
    :add(label, ends) => @add(label, ends)
    :remove(number) => {
      id = @numbered(number)
      _ = @jumpers.remove(id)
      id
    }
    :reclassify(number) => {
      id = @numbered(number)
      @toggle_trust(id)
      id
    }
  }
}
