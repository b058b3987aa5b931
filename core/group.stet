// Finds a group's outer edge from the index alone, so that its inner borders are never read.

import ./borders { Side }
import ./index { Course, Index }

// A side, with its district on the left. `next` is the step that follows it in its ring, and `twin`
// is a step that goes along the same border the other way, which makes it an inner border.
data Step { side: Side, next: Int, twin: Int? = none }

// The courses are stretches of `sides`.
pub data Edge { courses: List<Course> = [], sides: List<Side> = [] }

// Returns the rings that are left when the borders between these districts are removed. Each has
// the group on its left.
pub fn outer_edge(contents: Index, numbers: [u32]) -> Edge {
  var steps = List<Step>()
  for number in Set.of(numbers) {
    for course in contents.courses_of(contents.entry(number)) {
      add_steps(edit steps, contents, course)
    }
  }

  pair_twins(edit steps)

  var edge = Edge {}, is_done = List.filled(steps.size, false)
  for first in 0..steps.size {
    if is_done[first] or steps[first].twin is not none { continue }

    first_side = u32(edge.sides.size)
    var at = first
    while not is_done[at] {
      is_done[at] = true
      edge.sides.push(steps[at].side)

      // At an inner border, cross to the neighbor, and carry on from the same junction in its ring.
      // No two steps lead to the same one, so this gets back to the edge, and at last to `first`.
      at = steps[at].next
      while steps[at].twin is some(twin) { at = steps[twin].next }
    }

    is_hole = contents.swept_area(edge.sides[first_side..]) < 0
    edge.courses.push(Course { first_side, end_side: u32(edge.sides.size), is_hole })
  }

  edge
}

fn add_steps(edit steps: List<Step>, contents: Index, course: Course) {
  (first, count) = (steps.size, contents.sides_of(course).size)
  is_backward = course.is_backward
  for i, side in contents.sides_of(course) {
    steps.push(Step {
      side: Side { border: side.border, is_reversed: side.is_reversed != is_backward },
      next: first + (if is_backward { i - 1 } else { i + 1 }).floor_mod(count),
    })
  }
}

// A border only has more than two steps if districts overlap. As many as possible are paired then.
fn pair_twins(edit steps: [Step]) {
  var order = List.filled_by(steps.size, i => i)
  order.sort_by_int(i => steps[i].side.border)

  // These all go the same way along one border.
  var unpaired = List<Int>()
  for i in order {
    if unpaired.last() is some(other) and steps[other].side.border != steps[i].side.border {
      unpaired.clear()
    }

    if unpaired.last() is some(other) and steps[other].side != steps[i].side {
      steps[i].twin = other
      steps[other].twin = i
      unpaired.pop()
    } else {
      unpaired.push(i)
    }
  }
}
