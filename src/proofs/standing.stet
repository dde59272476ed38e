// Why edits that fit a lab both before and after some parts are recorded do the same in each.
part of approval

// The new parts are kept, and if the edits leave their light alone, the effect that the head read
// is still true.
proof fn what_was_shown_stands(
  seen: Lab,
  now: Lab,
  steps: [Edit],
  promised: Lab,
  after: Lab,
  shown: Effect,
) {
  require lead_to(seen, steps, promised), lead_to(now, steps, after)
  require are_beam_changes(shown.changed_beams, seen, promised)
  require warns_of_each_dark_tie(shown, seen, promised)
  claim keeps_new_parts(seen, now, after) by {
    new_parts_are_left_alone(seen, now, steps, promised, after)
  }

  claim if includes(now, seen) and leaves_new_beams_alone(seen, now, after) {
    are_beam_changes(shown.changed_beams, now, after)
  } by {
    same_beams_change(seen, now, steps, promised, after)
  }

  claim if includes(now, seen) and leaves_new_ties_lit(seen, now, after) {
    warns_of_each_dark_tie(shown, now, after)
  } by {
    same_ties_go_dark(seen, now, steps, promised, after)
  }
}

// The first edit to name a new part would fit only one of the two labs.
proof fn no_edit_names_a_new_part(seen: Lab, now: Lab, steps: [Edit], name: Name) {
  require each_suits(seen, steps), each_suits(now, steps)
  require seen.part_named(name) is none, now.part_named(name) is not none
  claim part_after(seen, steps, name) is none
  claim part_after(now, steps, name) == now.part_named(name)
  decreases steps.size

  if steps.size > 0 {
    no_edit_names_a_new_part(seen, now, steps[..steps.size - 1], name)
  }
}

proof fn new_parts_are_left_alone(seen: Lab, now: Lab, steps: [Edit], promised: Lab, after: Lab) {
  require lead_to(seen, steps, promised), lead_to(now, steps, after)
  claim every name: Name {
    if seen.part_named(name) is none and now.part_named(name) is not none {
      promised.part_named(name) is none and after.part_named(name) == now.part_named(name)
    }
  } by {
    no_edit_names_a_new_part(seen, now, steps, name)
  }
}

proof fn old_parts_end_alike(seen: Lab, now: Lab, steps: [Edit], promised: Lab, after: Lab) {
  require lead_to(seen, steps, promised), lead_to(now, steps, after), includes(now, seen)
  claim every name: Name {
    seen.part_named(name) is none or seen.part_named(name) == now.part_named(name)
  }

  claim every name: Name {
    if seen.part_named(name) == now.part_named(name) {
      promised.part_named(name) == after.part_named(name)
    }
  }

  claim includes(after, promised)

  new_parts_are_left_alone(seen, now, steps, promised, after)
  prove every node in promised.nodes { after.part_named(node.part.name()) == node.part }
}

proof fn same_beam_in_larger_lab(lab: Lab, more: Lab, name: Name) {
  require includes(more, lab), lab.part_named(name) == more.part_named(name)
  claim beam.named(lab, name) == beam.named(more, name)

  more_parts_give_same_light(lab, more)
}

proof fn same_beams_change(seen: Lab, now: Lab, steps: [Edit], promised: Lab, after: Lab) {
  require lead_to(seen, steps, promised), lead_to(now, steps, after)
  require includes(now, seen), leaves_new_beams_alone(seen, now, after)
  claim every name: Name {
    (beam.named(seen, name) == beam.named(now, name)
        and beam.named(promised, name) == beam.named(after, name))
      or (beam.named(seen, name) == beam.named(promised, name)
        and beam.named(now, name) == beam.named(after, name))
  }

  new_parts_are_left_alone(seen, now, steps, promised, after)
  old_parts_end_alike(seen, now, steps, promised, after)
  prove every name: Name {
    if seen.part_named(name) == now.part_named(name) {
      beam.named(seen, name) == beam.named(now, name)
        and beam.named(promised, name) == beam.named(after, name)
    }
  } by {
    same_beam_in_larger_lab(seen, now, name)
    same_beam_in_larger_lab(promised, after, name)  // The same goes for the two edited labs.
  }
}

proof fn same_tie_in_larger_lab(lab: Lab, more: Lab, name: Name) {
  require includes(more, lab), lab.part_named(name) == more.part_named(name)
  claim tie_light.has_tie_light(lab, name) == tie_light.has_tie_light(more, name)

  more_parts_give_same_light(lab, more)
}

proof fn same_ties_go_dark(seen: Lab, now: Lab, steps: [Edit], promised: Lab, after: Lab) {
  require lead_to(seen, steps, promised), lead_to(now, steps, after), includes(now, seen)
  claim every name: Name {
    if seen.part_named(name) is not none {
      tie_light.darkens(seen, promised, name) == tie_light.darkens(now, after, name)
    }
  } by {
    old_parts_end_alike(seen, now, steps, promised, after)
    same_tie_in_larger_lab(seen, now, name)
    same_tie_in_larger_lab(promised, after, name)  // The same goes for the two edited labs.
  }
}
