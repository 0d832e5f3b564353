// Finds the ports that jumpers claim, and those that more than one does.
import idmap { Id }
import ./cabling { Port }
import ./walk { Jumper, Walk }

// For each port, the jumpers that have an end there, in the order that they were typed.
pub type Claimants = Map<Port, List<Id<Jumper>>>

pub spec fn lists(claimants: Claimants, port: Port, id: Id<Jumper>) -> Bool {
  claimants.get(port) is some(ids) and ids.has(id)
}

pub spec fn is_at(walk: Walk, id: Id<Jumper>, port: Port) -> Bool {
  walk.jumpers.has(id) and walk.jumpers.at(id).ends.has(port)
}

// This jumper and another both have an end in the port.
pub spec fn is_contested(walk: Walk, id: Id<Jumper>, port: Port) -> Bool {
  is_at(walk, id, port) and any other: Id<Jumper> { other != id and is_at(walk, other, port) }
}

fn add_claimant(edit claimants: Claimants, port: Port, id: Id<Jumper>) {
  claim every other_port: Port {
    every other: Id<Jumper> {
      lists(claimants, other_port, other)
        == (lists(old claimants, other_port, other) or (other_port == port and other == id))
    }
  }

  claimants.get_or_insert(port, []).push(id)
}

pub fn claimed_ports(walk: Walk) -> Set<Port> {
  claim every port: Port {
    result.has(port) == any id: Id<Jumper> { is_at(walk, id, port) }
  }

  Set.of(walk.in_order().flat_map(id => walk.jumpers.at(id).ends.ports()))
}

pub fn conflicts_in(walk: Walk) -> Claimants {
  // A port that two jumpers claim is reported, with both of them.
  claim every port: Port {
    every one: Id<Jumper> {
      every other: Id<Jumper> {
        if one != other and is_at(walk, one, port) and is_at(walk, other, port) {
          lists(result, port, one) and lists(result, port, other)
        }
      }
    }
  }

  // No jumper is blamed for a port that it isn't in.
  claim every port: Port {
    every id: Id<Jumper> {
      if lists(result, port, id) { is_at(walk, id, port) }
    }
  }

  // A conflict takes at least two jumpers, and none is in conflict with itself.
  claim every _, jumpers in result { jumpers.size >= 2 and jumpers.all_distinct(id => id) }

  var claimants: Claimants = Map()
  ids = walk.in_order()
  for at, id in ids {
    invariant every port: Port {
      every other: Id<Jumper> {
        lists(claimants, port, other) == (ids[..at].has(other) and is_at(walk, other, port))
      }
    }

    invariant every _, jumpers in claimants { jumpers.all_distinct(each => each) }

    match walk.jumpers.at(id).ends {
      :both(ends) => {
        add_claimant(edit claimants, ends.a, id)
        add_claimant(edit claimants, ends.b, id)
      }
      :one(port) => add_claimant(edit claimants, port, id)
    }
  }

  claimants.retain((_, jumpers) => jumpers.size > 1)
  claimants
}
