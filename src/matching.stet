// Decides which record each jumper is.
import idmap { Id, Pairs }
import ./inventory { Inventory, Record }
import ./walk { Jumper, Walk }

pub type Links = Pairs<Jumper, Record>

pub spec fn shares_label(jumper: Jumper, record: Record) -> Bool {
  jumper.label is some(label) and label.key == record.label.key
}

pub spec fn shares_ends(jumper: Jumper, record: Record) -> Bool {
  jumper.ends is :both(ends) and ends == record.ends
}

pub spec fn is_exact(jumper: Jumper, record: Record) -> Bool {
  shares_ends(jumper, record) and shares_label(jumper, record)
}

spec fn fits(jumper: Jumper, record: Record) -> Bool {
  shares_label(jumper, record) or match jumper.ends {
    :both(ends) => ends == record.ends
    :one(port) => record.ends.has(port)
  }
}

// The reasons to think that a whole jumper is a record's, strongest first.
type WholeEvidence = label_and_ends | trusted_label | ends | label

fn whole_candidate(inventory: Inventory, jumper: Jumper, evidence: WholeEvidence) -> Id<Record>? {
  :both(ends) = jumper.ends else return none
  match evidence {
    :label_and_ends => {
      record = try inventory.with_ends(ends)
      if inventory.with_label(try jumper.label) == record { record } else { none }
    }
    :trusted_label => if jumper.trusts_label {
      inventory.with_label(try jumper.label)
    } else {
      none
    }
    :ends => inventory.with_ends(ends)
    :label => inventory.with_label(try jumper.label)
  }
}

spec fn keeps(before: Links, after: Links) -> Bool {
  every id: Id<Jumper> {
    before.right_of(id) is none or after.right_of(id) == before.right_of(id)
  }
}

// Each new link is one that the evidence points to.
spec fn adds_only_whole(
  before: Links,
  after: Links,
  inventory: Inventory,
  walk: Walk,
  evidence: WholeEvidence,
) -> Bool {
  every id: Id<Jumper> {
    after.right_of(id) == before.right_of(id)
      or (walk.jumpers.has(id)
        and after.right_of(id) == whole_candidate(inventory, walk.jumpers.at(id), evidence))
  }
}

// The jumper has a record, or the one that the evidence points to is taken.
spec fn is_whole_settled(
  links: Links,
  inventory: Inventory,
  walk: Walk,
  evidence: WholeEvidence,
  id: Id<Jumper>,
) -> Bool {
  if walk.jumpers.has(id)
      and whole_candidate(inventory, walk.jumpers.at(id), evidence) is some(record) {
    links.right_of(id) is not none or links.left_of(record) is not none
  } else {
    true
  }
}

// The jumper has no record, and the evidence points to a free one, which it points to for no such
// jumper with a lower number.
spec fn whole_wins(
  links: Links,
  inventory: Inventory,
  walk: Walk,
  evidence: WholeEvidence,
  id: Id<Jumper>,
) -> Bool {
  walk.jumpers.get(id) is some(jumper)
    and links.right_of(id) is none
    and whole_candidate(inventory, jumper, evidence) is some(record)
    and links.left_of(record) is none
    and every other: Id<Jumper> {
      not (walk.jumpers.get(other) is some(rival)
        and rival.number < jumper.number
        and links.right_of(other) is none
        and whole_candidate(inventory, rival, evidence) == record)
    }
}

// Gives each whole jumper with no record the one that this evidence points to, unless it's taken.
fn link_whole_by(
  take links: Links,
  inventory: Inventory,
  walk: Walk,
  evidence: WholeEvidence,
) -> Links {
  proved require links.joins(walk.jumpers, inventory.records)
  claim result.joins(walk.jumpers, inventory.records)
  claim keeps(old links, result)
  claim adds_only_whole(old links, result, inventory, walk, evidence)
  claim every id: Id<Jumper> { is_whole_settled(result, inventory, walk, evidence, id) }
  claim every id: Id<Jumper> {
    (result.right_of(id) != (old links).right_of(id))
      == whole_wins(old links, inventory, walk, evidence, id)
  }

  ids = walk.in_order()
  for at, id in ids {
    invariant links.joins(walk.jumpers, inventory.records)
    invariant every done in ids[..at] { is_whole_settled(links, inventory, walk, evidence, done) }
    invariant keeps(old links, links)
    invariant adds_only_whole(old links, links, inventory, walk, evidence)
    invariant every each: Id<Jumper> {
      (links.right_of(each) != (old links).right_of(each))
        == (ids[..at].has(each) and whole_wins(old links, inventory, walk, evidence, each))
    }

    if links.right_of(id) is not none { continue }
    record = whole_candidate(inventory, walk.jumpers.at(id), evidence) else continue
    if links.left_of(record) is none { links.put(id, record) }
  }

  links
}

// The reasons to think that an untraced jumper is a record's, strongest first.
type UntracedEvidence = label_and_port | label | port

spec fn points_to(evidence: UntracedEvidence, jumper: Jumper, record: Record) -> Bool {
  jumper.ends is :one(port) and match evidence {
    :label_and_port => shares_label(jumper, record) and record.ends.has(port)
    :label => shares_label(jumper, record)
    :port => record.ends.has(port)
  }
}

// The jumper has a record, or all that the evidence points to are taken.
spec fn is_untraced_settled(
  links: Links,
  inventory: Inventory,
  walk: Walk,
  evidence: UntracedEvidence,
  id: Id<Jumper>,
) -> Bool {
  every record: Id<Record> {
    if walk.jumpers.has(id)
        and inventory.records.has(record)
        and points_to(evidence, walk.jumpers.at(id), inventory.records.at(record)) {
      links.right_of(id) is not none or links.left_of(record) is not none
    }
  }
}

// Each new link is an untraced jumper's, to a record that the evidence points to.
spec fn adds_only_untraced(
  before: Links,
  after: Links,
  inventory: Inventory,
  walk: Walk,
  evidence: UntracedEvidence,
) -> Bool {
  every id: Id<Jumper> {
    after.right_of(id) == before.right_of(id)
      or (after.right_of(id) is some(record)
        and walk.jumpers.has(id)
        and inventory.records.has(record)
        and points_to(evidence, walk.jumpers.at(id), inventory.records.at(record)))
  }
}

// Returns the inventory's first record that the evidence points to and no jumper has.
fn untraced_candidate(
  links: Links,
  inventory: Inventory,
  jumper: Jumper,
  evidence: UntracedEvidence,
) -> Id<Record>? {
  claim if result is some(id) {
    inventory.records.has(id)
      and links.left_of(id) is none
      and points_to(evidence, jumper, inventory.records.at(id))
  } else {
    every id: Id<Record> {
      if inventory.records.get(id) is some(record) and points_to(evidence, jumper, record) {
        links.left_of(id) is not none
      }
    }
  }

  :one(port) = jumper.ends else return none
  if evidence is :port {
    return inventory.with_port(port).first_where(id => links.left_of(id) is none)
  }

  record = try inventory.with_label(try jumper.label)
  if evidence is :label_and_port and not inventory.records.at(record).ends.has(port) { return none }
  if links.left_of(record) is none { record } else { none }
}

// Gives each of these untraced jumpers that has no record a free one that this evidence points to.
fn link_untraced_by(
  take links: Links,
  inventory: Inventory,
  walk: Walk,
  untraced: [Id<Jumper>],
  evidence: UntracedEvidence,
) -> Links {
  proved require links.joins(walk.jumpers, inventory.records)
  proved require every id in untraced { walk.jumpers.has(id) }
  claim result.joins(walk.jumpers, inventory.records)
  claim keeps(old links, result)
  claim adds_only_untraced(old links, result, inventory, walk, evidence)
  claim every id in untraced { is_untraced_settled(result, inventory, walk, evidence, id) }

  for at, id in untraced {
    invariant links.joins(walk.jumpers, inventory.records)
    invariant keeps(old links, links)
    invariant adds_only_untraced(old links, links, inventory, walk, evidence)
    invariant every done in untraced[..at] {
      is_untraced_settled(links, inventory, walk, evidence, done)
    }

    if links.right_of(id) is not none { continue }
    links.put(id, untraced_candidate(links, inventory, walk.jumpers.at(id), evidence) else continue)
  }

  links
}

// A jumper's record has its label or its ends, or its one port if it's untraced.
pub spec fn links_fit(inventory: Inventory, walk: Walk, links: Links) -> Bool {
  every id: Id<Jumper> {
    if links.right_of(id) is some(record) {
      fits(walk.jumpers.at(id), inventory.records.at(record))
    }
  }
}

// A connection that was found as it was ordered is matched to a jumper that's just as ordered.
pub spec fn exact_jumpers_win(inventory: Inventory, walk: Walk, links: Links) -> Bool {
  every id: Id<Jumper> {
    every record: Id<Record> {
      if walk.jumpers.has(id)
          and inventory.records.has(record)
          and is_exact(walk.jumpers.at(id), inventory.records.at(record)) {
        links.left_of(record) is some(holder)
          and is_exact(walk.jumpers.at(holder), inventory.records.at(record))
      }
    }
  }
}

// The jumper has a record, or none that it fits is missing.
spec fn is_paired_off(inventory: Inventory, walk: Walk, links: Links, id: Id<Jumper>) -> Bool {
  every record: Id<Record> {
    if walk.jumpers.has(id)
        and inventory.records.has(record)
        and fits(walk.jumpers.at(id), inventory.records.at(record)) {
      links.right_of(id) is not none or links.left_of(record) is not none
    }
  }
}

// No unordered jumper has the label or the ends of a missing record, and no untraced one without a
// record has the label or a port of one.
pub spec fn leaves_no_pair(inventory: Inventory, walk: Walk, links: Links) -> Bool {
  every id: Id<Jumper> { is_paired_off(inventory, walk, links, id) }
}

fn link_whole(inventory: Inventory, walk: Walk) -> Links {
  claim result.joins(walk.jumpers, inventory.records)
  claim links_fit(inventory, walk, result)
  claim exact_jumpers_win(inventory, walk, result)
  claim every id: Id<Jumper> {
    if walk.is_whole(id) {
      is_paired_off(inventory, walk, result, id)
    } else {
      result.right_of(id) is none
    }
  }

  exact = link_whole_by(Pairs.new(), inventory, walk, :label_and_ends)
  trusted = link_whole_by(exact, inventory, walk, :trusted_label)
  by_ends = link_whole_by(trusted, inventory, walk, :ends)
  link_whole_by(by_ends, inventory, walk, :label)
}

// The whole walk is matched afresh each time, since a later jumper may have a better claim to a
// record than an earlier one.
pub fn link(inventory: Inventory, walk: Walk) -> Links {
  claim result.joins(walk.jumpers, inventory.records)

  // Each record is matched to at most one jumper. That holds for any Pairs, and is claimed here in
  // case Links becomes another type.
  claim every one: Id<Jumper> {
    every other: Id<Jumper> {
      if one != other and result.right_of(one) is some(record) { result.right_of(other) != record }
    }
  }

  claim links_fit(inventory, walk, result)
  claim exact_jumpers_win(inventory, walk, result)
  claim leaves_no_pair(inventory, walk, result)

  // Untraced jumpers get only the records that whole jumpers leave.
  claim every id: Id<Jumper> {
    if walk.is_whole(id) {
      result.right_of(id) == link_whole(inventory, walk).right_of(id)
    }
  }

  whole = link_whole(inventory, walk)
  untraced = walk.untraced()
  by_both = link_untraced_by(whole, inventory, walk, untraced, :label_and_port)
  by_label = link_untraced_by(by_both, inventory, walk, untraced, :label)
  link_untraced_by(by_label, inventory, walk, untraced, :port)
}

pub spec fn have_same_whole_jumpers(one: Walk, other: Walk) -> Bool {
  every id: Id<Jumper> {
    if one.is_whole(id) or other.is_whole(id) { one.jumpers.get(id) == other.jumpers.get(id) }
  }
}

spec fn agree(one: Links, other: Links) -> Bool {
  every id: Id<Jumper> { one.right_of(id) == other.right_of(id) }
}

proof fn rounds_agree(
  inventory: Inventory,
  one: Walk,
  other: Walk,
  one_links: Links,
  other_links: Links,
  evidence: WholeEvidence,
) {
  require have_same_whole_jumpers(one, other) and agree(one_links, other_links)
  require one_links.joins(one.jumpers, inventory.records)
  require other_links.joins(other.jumpers, inventory.records)
  claim agree(
    link_whole_by(one_links, inventory, one, evidence),
    link_whole_by(other_links, inventory, other, evidence),
  )

  prove every id: Id<Jumper> {
    whole_wins(one_links, inventory, one, evidence, id)
      == whole_wins(other_links, inventory, other, evidence, id)
  }
}

// Walks that differ only in their untraced jumpers give each whole one the same record.
pub proof fn untraced_jumpers_change_no_whole_link(
  inventory: Inventory,
  one: Walk,
  other: Walk,
  id: Id<Jumper>,
) {
  require have_same_whole_jumpers(one, other)
  require one.is_whole(id)
  claim link(inventory, one).right_of(id) == link(inventory, other).right_of(id)

  // The two agree after each round of `link_whole`.
  rounds_agree(inventory, one, other, Pairs.new(), Pairs.new(), :label_and_ends)
  one_exact = link_whole_by(Pairs.new(), inventory, one, :label_and_ends)
  other_exact = link_whole_by(Pairs.new(), inventory, other, :label_and_ends)
  rounds_agree(inventory, one, other, one_exact, other_exact, :trusted_label)
  one_trusted = link_whole_by(one_exact, inventory, one, :trusted_label)
  other_trusted = link_whole_by(other_exact, inventory, other, :trusted_label)
  rounds_agree(inventory, one, other, one_trusted, other_trusted, :ends)
  one_by_ends = link_whole_by(one_trusted, inventory, one, :ends)
  other_by_ends = link_whole_by(other_trusted, inventory, other, :ends)
  rounds_agree(inventory, one, other, one_by_ends, other_by_ends, :label)
}
