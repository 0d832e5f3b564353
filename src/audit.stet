// A walk, together with how it compares with the inventory.
import idmap { Id }
import ./cabling { Ends, FoundEnds, Label, Port }
import ./inventory { Inventory, Record }
import ./matching { Links, is_exact, shares_ends, shares_label }
import ./walk { Jumper, Outcome, Step, Walk, is_step }

pub type Class = matched | mislabeled | moved | unordered | untraced

pub type Audit {
  pub readonly inventory: Inventory,
  pub readonly walk: Walk,
  pub readonly links: Links,
}
  claim identical(@links, matching.link(@inventory, @walk))
  claim @links.joins(@walk.jumpers, @inventory.records)
  claim matching.links_fit(@inventory, @walk, @links)
  claim matching.exact_jumpers_win(@inventory, @walk, @links)
  claim matching.leaves_no_pair(@inventory, @walk, @links)

pub fn Audit.new(take inventory: Inventory, take walk: Walk) -> Audit {
  links = matching.link(inventory, walk)
  Audit { inventory, walk, links }
}

pub fn Audit.jumper(self, id: Id<Jumper>) -> read Jumper { @walk.jumpers.at(id) }

pub fn Audit.record(self, id: Id<Record>) -> read Record { @inventory.records.at(id) }

pub fn Audit.class_of(self, id: Id<Jumper>) -> Class {
  // The class is true of the jumper and its record.
  claim if @jumper(id).ends is :one(_) {
    result == :untraced
  } else if @links.right_of(id) is some(record) {
    has_ends = shares_ends(@jumper(id), @record(record))
    has_label = shares_label(@jumper(id), @record(record))
    match result {
      :matched => has_ends and has_label
      :mislabeled => has_ends and not has_label
      :moved => has_label and not has_ends
      :unordered | :untraced => false
    }
  } else {
    result == :unordered
  }

  jumper = @jumper(id)
  :both(ends) = jumper.ends else return :untraced
  record = @record(@links.right_of(id) else return :unordered)
  if ends != record.ends { return :moved }
  if jumper.label is some(label) and label.key == record.label.key { :matched } else { :mislabeled }
}

// Walks that differ only in their untraced jumpers give each whole one the same record and class.
pub proof fn untraced_jumpers_change_no_whole_one(one: Audit, other: Audit, id: Id<Jumper>) {
  require identical(one.inventory, other.inventory)
  require matching.have_same_whole_jumpers(one.walk, other.walk)
  require one.walk.is_whole(id)
  claim one.links.right_of(id) == other.links.right_of(id)
  claim one.class_of(id) == other.class_of(id)

  matching.untraced_jumpers_change_no_whole_link(one.inventory, one.walk, other.walk, id)
}

// Returns the records that no jumper was matched to.
pub fn Audit.missing(self) -> List<Id<Record>> {
  claim every id: Id<Record> {
    result.has(id)
      == (@inventory.records.has(id) and every jumper: Id<Jumper> { @links.right_of(jumper) != id })
  }

  claim result.all_distinct(id => id)

  @inventory.records.ids().filter(id => @links.left_of(id) is none)
}

// A whole jumper is disputed if it could be a record's, moved, but wasn't counted so. Returns that
// record. Finding the record just as it was ordered settles the dispute.
pub fn Audit.disputed_record(self, id: Id<Jumper>) -> Id<Record>? {
  claim every ordered: Id<Record> {
    (result == ordered)
      == (@inventory.records.has(ordered)
        and @jumper(id).ends is :both(_)
        and shares_label(@jumper(id), @record(ordered))
        and @links.right_of(id) != ordered
        and every other: Id<Jumper> {
          not (@walk.jumpers.has(other) and is_exact(@jumper(other), @record(ordered)))
        })
  }

  if @jumper(id).ends is :one(_) { return none }
  record = try @inventory.with_label(try @jumper(id).label)
  holder = @links.left_of(record) else return record
  if holder == id or @class_of(holder) is :matched { none } else { record }
}

// These ends, of which `port` is one, were ordered under this label, and an untraced jumper has the
// label at the other.
pub spec fn Audit.may_join(self, label: Label, port: Port, ends: Ends) -> Bool {
  is_ordered = any id: Id<Record> {
    @inventory.records.get(id) is some(record)
      and record.label.key == label.key
      and record.ends == ends
  }

  is_ordered and any id: Id<Jumper> {
    (ends.a == port and @walk.is_untraced_at(id, label, ends.b))
      or (ends.b == port and @walk.is_untraced_at(id, label, ends.a))
  }
}

// Returns the ends to record when just this one is typed. They're both of a record's if the label
// and the port are that record's, and an untraced jumper has the label at its other port.
pub fn Audit.ends_to_record(self, label: Label, port: Port) -> FoundEnds {
  claim result.has(port)
  claim if result is :both(ends) { @may_join(label, port, ends) }
  claim every ends: Ends {
    if @may_join(label, port, ends) { result == :both(ends) }
  }

  ordered = @record(@inventory.with_label(label) else return :one(port)).ends
  far_port = if ordered.a == port { ordered.b } else { ordered.a }
  if ordered.has(port) and @walk.untraced_at(label, far_port) is not none {
    :both(ordered)
  } else {
    :one(port)
  }
}

// The jumper that a step was about, and the others whose records changed because of it.
// `removed` holds the subject if it's no longer in the walk. `other_end` is the number of an
// untraced jumper that has become part of the subject.
pub data Change { subject: Id<Jumper>, removed: Jumper?, other_end: Int?, others: List<Id<Jumper>> }

pub fn Audit.apply(edit self, step: Step) -> Change {
  claim identical(@inventory, old @inventory)
  claim if succeeds {
    is_step(old @walk, @walk, step, result.subject, result.other_end)
  } else {
    identical(self, old self)
  }

  claim if succeeds {
    (result.removed is none) == @walk.jumpers.has(result.subject)
  }

  // No other jumper changes class or record unless it's among the others.
  claim if succeeds {
    every id: Id<Jumper> {
      if @walk.jumpers.has(id)
          and id != result.subject
          and (@class_of(id) != (old self).class_of(id)
            or @links.right_of(id) != (old @links).right_of(id)) {
        result.others.has(id)
      }
    }
  }

  removed: Jumper? = if step is :remove(number) { @jumper(@walk.numbered(number)) } else { none }
  Outcome { subject, other_end } = @walk.apply(step)
  before = replace(edit @links, matching.link(@inventory, @walk))
  others =
    @walk.in_order().filter(id => id != subject and before.right_of(id) != @links.right_of(id))
  Change { subject, removed, other_end, others }
}
