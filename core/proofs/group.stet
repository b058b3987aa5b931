// What makes the walk around a group's edge come to an end.

part of group

spec fn are_unpaired(steps: [Step]) -> Bool {
  steps.size <= no_step and every step in steps { step.twin == no_step }
}

// Whether each step leads to a step, and no two lead to the same one.
spec fn are_circles(steps: [Step]) -> Bool {
  every j in 0..steps.size {
    steps[j].next < steps.size and every i in 0..j { steps[i].next != steps[j].next }
  }
}

spec fn next_in_circle(at: Int, first: Int, last: Int, is_backward: Bool) -> Int {
  if is_backward {
    if at == first { last } else { at - 1 }
  } else if at == last {
    first
  } else {
    at + 1
  }
}

// Whether each twin goes the other way along the same border, and has this step as its own twin.
spec fn are_paired(steps: [Step]) -> Bool {
  steps.size <= no_step and every i, step in steps {
    step.twin == no_step
      or (step.twin < steps.size
        and steps[step.twin].twin == i
        and steps[step.twin].side == step.side.turned())
  }
}

spec fn covers_twins(is_done: [Bool], steps: [Step]) -> Bool {
  is_done.size == steps.size and every i, step in steps { step.twin == no_step or is_done[i] }
}

// Whether this is no step, or an unpaired one of this slot that comes before `end`.
spec fn is_waiting(step: Int, slot: Int, end: Int, steps: [Step], bits: Bits) -> Bool {
  step == no_step
    or (0 <= step < min(end, steps.size)
      and steps[step].twin == no_step
      and slot_of(steps[step].side.border, bits) == slot)
}

// Whether each chain has only unpaired steps of its slot, and skips none on its way back.
spec fn is_table(latest: [u32], earlier: [u32], steps: [Step], end: Int, bits: Bits) -> Bool {
  earlier.size == steps.size
    and end <= steps.size
    and (every slot, step in latest { leads_to(step, slot, end, steps, bits) })
    and every i in 0..end {
      if steps[i].twin == no_step {
        leads_to(earlier[i], slot_of(steps[i].side.border, bits), i, steps, bits)
      }
    }
}

// Whether this is the last such step, if there are any.
spec fn leads_to(step: Int, slot: Int, end: Int, steps: [Step], bits: Bits) -> Bool {
  is_waiting(step, slot, end, steps, bits) and every i in 0..min(end, steps.size) {
    if is_waiting(i, slot, end, steps, bits) { step != no_step and i <= step }
  }
}

spec fn is_link(
  other: Int,
  later: Int,
  slot: Int,
  latest: [u32],
  earlier: [u32],
  steps: [Step],
  end: Int,
  bits: Bits,
) -> Bool {
  is_waiting(other, slot, end, steps, bits)
    and is_waiting(later, slot, end, steps, bits)
    and other
      == if later == no_step {
        latest.get(slot) else no_step
      } else {
        earlier.get(later) else no_step
      }
}

// Whether the unpaired steps along any one border, up to `end`, all go the same way.
spec fn go_one_way(steps: [Step], end: Int) -> Bool {
  end <= steps.size and every j in 0..end {
    every i in 0..end {
      if steps[i].twin == no_step and steps[j].twin == no_step {
        steps[i].side != steps[j].side.turned()
      }
    }
  }
}

spec fn are_outer(sides: [Side], contents: Index, steps: [Step]) -> Bool {
  every side in sides {
    is_alone(contents, side.border)
      or any step in steps { step.twin == no_step and step.side == side }
  }
}
