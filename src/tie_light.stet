// Which ties a change would leave with no light to lock to. The head is only warned of those.
import ./lab { Lab, Node }
import ./part { Name }

pub spec fn darkens(before: Lab, after: Lab, name: Name) -> Bool {
  has_tie_light(before, name) == some(true) and has_tie_light(after, name) == some(false)
}

pub fn dark_ties(before: Lab, after: Lab) -> List<Name> {
  claim every name: Name { result.has(name) == darkens(before, after, name) }
  claim every i in 1..result.size { result[i - 1] < result[i] }

  was_lit = ties_in(before, lit: true)
  ties_in(after, lit: false).keys().filter(name => was_lit.has(name)).sorted()
}

// Whether a laser's tie has light, or none if no tied laser has this name. Keep this apart from
// `ties_in` and `is_lit`, which it checks.
pub spec fn has_tie_light(lab: Lab, name: Name) -> Bool? {
  some(:tied_laser(laser)) = lab.part_named(name) else return none
  any source in lab.nodes {
    source.part.name() == laser.tied_to
      and ((any output in source.outputs_mw { output > 0 })
        or (source.part is :endpoint(_) and source.received_mw > 0))
  }
}

fn ties_in(lab: Lab, lit: Bool) -> Set<Name> {
  claim every name: Name { result.has(name) == (has_tie_light(lab, name) == some(lit)) }

  var ties = Set<Name>()
  for at, node in lab.nodes {
    invariant every name: Name {
      ties.has(name)
        == (has_tie_light(lab, name) == some(lit)
          and any done in lab.nodes[..at] { done.part.name() == name })
    }

    if node.part is :tied_laser(laser) and node.upstream is some(source) {
      if is_lit(lab.nodes[source]) == lit { ties.add(laser.name) }
    }
  }

  ties
}

fn is_lit(node: Node) -> Bool {
  if node.part is :endpoint(_) { return node.received_mw > 0 }
  node.outputs_mw.any(output => output > 0)
}
