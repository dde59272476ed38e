// Why the order of a lab's parts makes no difference.
part of lab

proof fn same_parts_give_same_light(lab: Lab, other: Lab, parts: [Part]) {
  require has_just(lab, parts), has_just(other, parts)
  claim every node in lab.nodes { has_node_like(other, node) }

  prove every at in 0..lab.nodes.size { has_node_like(other, lab.nodes[at]) } by {
    light_follows_from_parts(lab, other, at)
  }
}

// More parts, in any order, change no light that's already there.
pub proof fn more_parts_give_same_light(lab: Lab, more: Lab) {
  require includes(more, lab)
  claim every node in lab.nodes { has_node_like(more, node) }

  prove every at in 0..lab.nodes.size { has_node_like(more, lab.nodes[at]) } by {
    light_follows_from_parts(lab, more, at)
  }
}

proof fn light_follows_from_parts(lab: Lab, other: Lab, at: Int) {
  require 0 <= at < lab.nodes.size
  require every node in lab.nodes {
    any again in other.nodes { again.part == node.part }
  }

  claim has_node_like(other, lab.nodes[at])
  decreases at

  if lab.nodes[at].upstream is some(up) { light_follows_from_parts(lab, other, up) }
}

// The positions are distinct, and each comes after its source's.
spec fn is_order(parts: [Part], order: [Size]) -> Bool {
  (every at in order { at < parts.size })
    and (every i, a in order, j, b in order { i == j or a != b })
    and every k, at in order, up, source in parts {
      if parts[at].source() == source.name() {
        any j in 0..k { order[j] == up }
      }
    }
}

spec fn is_whole_order(parts: [Part], order: [Size]) -> Bool {
  is_order(parts, order)
    and order.size == parts.size
    and every at in 0..parts.size { order.has(at) }
}

proof fn lists_each_once(parts: [Part], order: [Size]) {
  require is_order(parts, order), every at in 0..parts.size { order.has(at) }
  claim order.size == parts.size

  pigeonhole_in_range(order, at => at, 0, parts.size)
  pigeonhole(range_list(0, parts.size), at => at, order.map(at => Int(at)))
}

spec fn is_source_of(parts: [Part], at: Int, next: Size?) -> Bool {
  part = parts.get(at) else return false
  match next {
    some(up) => up < parts.size and part.source() == parts[up].name()
    none => every other in parts { part.source() != other.name() }
  }
}

// Each step is the source of the one before, and `next` is the source of the last.
spec fn is_climb(parts: [Part], steps: [Size], next: Size?) -> Bool {
  (every step in steps { step < parts.size })
    and (every i in 1..steps.size { is_source_of(parts, steps[i - 1], steps[i]) })
    and (steps.size == 0 or is_source_of(parts, steps[steps.size - 1], next))
}

spec fn rank(like: Lab, parts: [Part], at: Int) -> Int {
  part = parts.get(at) else return 0
  like.find(part.name()) else 0
}

// Each step of a climb is earlier in `like` than the one before.
proof fn climb_never_returns(parts: [Part], steps: [Size], next: Size, like: Lab) {
  require are_wired_like(parts, like), is_climb(parts, steps, next)
  claim every step in steps { rank(like, parts, next) < rank(like, parts, step) }
  decreases steps.size

  if steps.last() is some(last) {
    climb_never_returns(parts, steps[..steps.size - 1], last, like)
  }
}

spec fn is_start_of(lab: Lab, parts: [Part], order: [Size]) -> Bool {
  lab.nodes.size <= order.size and every i, node in lab.nodes { parts.get(order[i]) == node.part }
}

proof fn next_part_fits(lab: Lab, parts: [Part], order: [Size], like: Lab) {
  require are_wired_like(parts, like), is_whole_order(parts, order)
  require is_start_of(lab, parts, order), lab.nodes.size < order.size
  claim fits(lab, parts[order[lab.nodes.size]])

  part = parts[order[lab.nodes.size]]

  // No two parts take one output, since no two of `like`'s do.
  prove every i, a in parts, j, b in parts { i == j or not compete(a, b) }
  pigeonhole(parts, one => Text(one.name()), like.nodes.map(node => Text(node.part.name())))
  prove every node in lab.nodes {
    node.part.name() != part.name() and not compete(node.part, part)
  }

  if part is not :laser(_) {
    prove any node in like.nodes { can_feed(node.part, part) }
    prove any source in parts { can_feed(source, part) }
  }
}
