// A walk, together with how it compares with the inventory.
import idmap { Id }
import ./inventory { Inventory, Record }
import ./matching { Class, Links }
import ./walk { Jumper, Step, Walk }

pub type Audit {
  pub readonly inventory: Inventory,
  pub readonly walk: Walk,
  pub readonly links: Links,
}
  claim identical(@links, matching.link(@inventory, @walk))

pub fn Audit.new(take inventory: Inventory, take walk: Walk) -> Audit {
  links = matching.link(inventory, walk)
  Audit { inventory, walk, links }
}

pub fn Audit.jumper(self, id: Id<Jumper>) -> read Jumper { @walk.jumpers.at(id) }

pub fn Audit.record(self, id: Id<Record>) -> read Record { @inventory.records.at(id) }

pub fn Audit.class_of(self, id: Id<Jumper>) -> Class {
  matching.class_of(@inventory, @walk, @links, id)
}

pub fn Audit.missing(self) -> List<Id<Record>> { matching.missing(@inventory, @links) }

// A jumper is disputed if it could be a record's, moved, but wasn't counted so. Returns that
// record. Finding the record just as it was ordered settles the dispute.
pub fn Audit.disputed_record(self, id: Id<Jumper>) -> Id<Record>? {
  record = try @inventory.with_label(try @jumper(id).label)
  holder = @links.left_of(record) else return record
  if holder == id or @class_of(holder) is :matched { none } else { record }
}

// The jumper that a step was about, and the others whose records changed because of it.
// `removed` holds the subject if it's no longer in the walk.
pub data Change { subject: Id<Jumper>, removed: Jumper?, others: List<Id<Jumper>> }

pub fn Audit.apply(edit self, step: Step) -> Change {
  removed: Jumper? = if step is :remove(number) { @jumper(@walk.numbered(number)) } else { none }
  subject = @walk.apply(step)
  before = replace(edit @links, matching.link(@inventory, @walk))
  others =
    @walk.in_order().filter(id => id != subject and before.right_of(id) != @links.right_of(id))
  Change { subject, removed, others }
}
