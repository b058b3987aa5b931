// Finds a group's outer edge from the index alone, so that its inner borders are never read.

part proofs/group

import ./borders { Side }
import ./index { Route, Index }

// The rings' sides are end to end. Ring n has those from `starts[n]` up to `starts[n + 1]`.
pub data Edge { sides: List<Side> = [], starts: List<Int> = [], holes: List<Bool> = [] }

pub inline fn Edge.sides_of(self, n: Int) -> [Side] { @sides[@starts[n]..@starts[n + 1]] }

// It's what `sides_of` returns, and is empty where that would panic.
pub spec fn Edge.sides_for(self, n: Int) -> [Side] {
  if not (0 <= n < @starts.size - 1) { return [] }
  @sides.slice(@starts[n], @starts[n + 1]) else []
}

// Each ring's sides, and whether it's a hole.
spec fn Edge.rings(self) -> [([Side], Bool)] {
  range_list(0, @holes.size).map(n => (@sides_for(n), @holes[n]))
}

// Returns the edge without the rings that are specks. A speck meets no ring that has another
// course, so the rest are just what they'd be if it had never been in the map.
pub fn Edge.without_specks(take self, contents: Index, speck_size: Size) -> Edge {
  spec rings = (old self).rings()
  claim terminates
  claim result.rings() == rings.filter(ring => not contents.leaves_out(ring.0, speck_size))

  if speck_size == 0 { return self }

  var kept = Edge { starts: [0] }
  for n, is_hole in @holes {
    invariant kept.starts.size == kept.holes.size + 1
      and kept.starts[kept.holes.size] == kept.sides.size
    invariant every start in kept.starts { 0 <= start <= kept.sides.size }
    invariant kept.rings() == rings[..n].filter(ring => not contents.leaves_out(ring.0, speck_size))

    sides = @sides_of(n)
    if contents.is_speck(sides, speck_size) { continue }
    kept.sides.extend(sides)
    kept.end_ring(is_hole)
  }

  kept
}

// Returns how many points the edge has at full detail, apart from its specks. It stops once it's
// past `enough`.
pub fn Edge.full_size(self, contents: Index, speck_size: Size, enough: Int) -> i128 {
  var total = i128(0)
  for n in 0..@holes.size {
    if total > enough { break }
    sides = @sides_of(n)
    if not contents.is_speck(sides, speck_size) { total += contents.ring_size(sides) }
  }

  total
}

// A side, with its district on the left. `next` is the step that follows it in its ring, and `twin`
// is a step that goes along the same border the other way, which makes it an inner border.
data Step { side: Side, next: u32, twin: u32 = no_step }

const no_step = u32.max_value()

// Returns the rings that are left when the borders between these districts are removed. Each has
// the group on its left.
pub simd fn outer_edge(contents: Index, numbers: [u32]) -> Edge {
  claim terminates

  // No border has the group on both sides. A loop that's marked as alone isn't looked at.
  claim every a in result.sides {
    every b in result.sides { a != b.turned() or is_alone(contents, a.border) }
  }

  members = without_repeats(numbers)
  var steps = List<Step>(), side_count = 0
  for number in members { side_count += contents.all_sides_of(number).size }

  // A ring that's alone can't be joined to any other, so it needs no steps.
  steps.reserve_exact(side_count)
  for number in members {
    invariant are_unpaired(steps) and are_circles(steps)

    for route in contents.routes_of(number) {
      if not route.is_alone {
        add_steps(edit steps, contents.sides_of(route), route.is_backward)
      }
    }
  }

  pair_twins(edit steps)

  var edge = Edge {}, is_done = steps.map(step => step.twin != no_step), first = 0
  edge.sides.reserve_exact(side_count)
  edge.starts.reserve_exact(side_count + 1)
  edge.holes.reserve_exact(side_count)
  edge.starts.push(0)
  for number in members {
    invariant covers_twins(is_done, steps) and are_outer(edge.sides, contents, steps)

    for route in contents.routes_of(number) {
      if route.is_alone {
        edge.add_loop(contents, route)
        continue
      }

      for _ in route.first_side..route.end_side {
        if not is_done[first] { edge.add_ring(contents, steps, first, edit is_done) }
        first += 1
      }
    }
  }

  edge
}

// A district's ring, and whether it has that district on its right.
pub data Walk { sides: [Side], is_backward: Bool }

// Returns the rings that `outer_edge` would for these ones, before they're in a file.
pub fn rings_around(walks: [Walk]) -> List<List<Side>> {
  var steps = List<Step>()
  steps.reserve_exact(walks.sum(walk => walk.sides.size))
  for walk in walks {
    invariant are_unpaired(steps) and are_circles(steps)

    add_steps(edit steps, walk.sides, walk.is_backward)
  }

  pair_twins(edit steps)

  var rings = List<List<Side>>(), is_done = steps.map(step => step.twin != no_step)
  for first in 0..steps.size {
    if is_done[first] { continue }
    var sides = List<Side>()
    follow_edge(steps, first, edit is_done, edit sides)
    rings.push(sides)
  }

  rings
}

spec fn is_alone(contents: Index, border: Int) -> Bool {
  any route in contents.routes {
    route.is_alone and contents.sides.get(route.first_side)?.border == border
  }
}

// Keeps the first of each number. Numbers that rise, as they often do, have no repeats to look for.
fn without_repeats(numbers: [u32]) -> List<u32> {
  if (numbers.size - 1).all_below(i => numbers[i] < numbers[i + 1]) { return numbers.list() }
  Set.of(numbers).keys()
}

inline fn add_steps(edit steps: List<Step>, sides: [Side], is_backward: Bool) {
  require steps.size + sides.size <= no_step
  proved require are_unpaired(steps), are_circles(steps)
  claim are_unpaired(steps), are_circles(steps)

  (first, last) = (u32(steps.size), u32(steps.size + sides.size - 1))
  for side in sides {
    invariant every i in Int(first)..steps.size {
      steps[i].next == next_in_circle(i, first, last, is_backward)
    }

    at = u32(steps.size)
    next = if is_backward {
      if at == first { last } else { at - 1 }
    } else {
      if at == last { first } else { at + 1 }
    }

    steps.push(Step { side: side.turned_if(is_backward), next })
  }
}

// Pairs each step with the latest unpaired one that goes the other way along its border. A border
// has more than two steps if districts overlap, or if a spike or a corridor of no width runs along
// another ring's border. As many as possible are paired then.
inline fn pair_twins(edit steps: [Step]) {
  proved require are_unpaired(steps), are_circles(steps)
  claim terminates
  claim are_paired(steps), are_circles(steps), go_one_way(steps, steps.size)

  // A hash table of the unpaired steps, with a chain for each slot, from the latest step back.
  bits: Bits = (4 * steps.size + 1).bit_width()
  var latest = List.filled(1 << bits, no_step), earlier = List.filled(steps.size, no_step)
  for at in 0..steps.size {
    invariant are_paired(steps)
      and every i in 0..steps.size { steps[i].next == (old steps)[i].next }
    invariant every i in at..steps.size { steps[i].twin == no_step }
    invariant is_table(latest, earlier, steps, at, bits) and go_one_way(steps, at)

    side = steps[at].side
    slot = slot_of(side.border, bits)
    var other = latest[slot], later = no_step
    while other != no_step and steps[other].side.border != side.border {
      invariant is_link(other, later, slot, latest, earlier, steps, at, bits)
      invariant every i in 0..at {
        if steps[i].twin == no_step and steps[i].side.border == side.border { i <= other < no_step }
      }

      decreases if other == no_step { 0 } else { other + 1 }

      (other, later) = (earlier[other], other)
    }

    // A border's unpaired steps all go the same way, so the latest speaks for them all.
    if other == no_step or steps[other].side.is_reversed == side.is_reversed {
      (earlier[at], latest[slot]) = (latest[slot], u32(at))
    } else {
      (steps[at].twin, steps[other].twin) = (other, u32(at))
      if later == no_step { latest[slot] = earlier[other] } else { earlier[later] = earlier[other] }
    }
  }
}

type Bits = Int where 1 <= it <= 63

inline fn slot_of(border: u32, bits: Bits) -> Int {
  Int((u64(border) *% 0x9e37_79b9_7f4a_7c15) >> (64 - bits))
}

// Turned so that its district is on its left, a loop runs clockwise if it's a hole with any area.
inline fn Edge.add_loop(edit self, contents: Index, route: Route) {
  @sides.push(contents.sides[route.first_side].turned_if(route.is_backward))
  @end_ring(route.is_hole & route.has_area)
}

inline fn Edge.end_ring(edit self, is_hole: Bool) {
  @starts.push(@sides.size)
  @holes.push(is_hole)
}

inline fn Edge.add_ring(
  edit self,
  contents: Index,
  steps: [Step],
  first: Int,
  edit is_done: [Bool],
) {
  proved require are_paired(steps), are_circles(steps), covers_twins(is_done, steps)
  proved require are_outer(@sides, contents, steps)
  claim terminates
  claim covers_twins(is_done, steps), are_outer(@sides, contents, steps)

  first_side = @sides.size
  follow_edge(steps, first, edit is_done, edit @sides)
  @end_ring(borders.swept_area(@sides[first_side..], contents.areas) < 0)
}

// Appends the sides of the ring that starts with this step.
inline fn follow_edge(steps: [Step], first: Int, edit is_done: [Bool], edit sides: List<Side>) {
  proved require are_paired(steps), are_circles(steps), covers_twins(is_done, steps)
  claim terminates
  claim covers_twins(is_done, steps)
  claim every side in sides {
    (old sides).has(side) or any step in steps { step.twin == no_step and step.side == side }
  }

  var at = first
  while not is_done[at] {
    decreases is_done.count(done => not done)

    is_done[at] = true
    sides.push(steps[at].side)
    at = next_on_edge(steps, at)
  }
}

// At an inner border, cross to the neighbor, and carry on from the same junction in its ring. No
// two steps lead to the same one, so this gets back to the edge, and at last to where it began.
inline fn next_on_edge(steps: [Step], from: Int) -> Int {
  proved require are_paired(steps),
    are_circles(steps),
    0 <= from < steps.size,
    steps[from].twin == no_step
  claim terminates
  claim 0 <= result < steps.size and steps[result].twin == no_step

  var at = Int(steps[from].next)
  spec var is_crossed = steps.map(_ => false)
  while steps[at].twin != no_step {
    invariant is_crossed.size == steps.size and 0 <= at < steps.size and not is_crossed[at]
    invariant every i, step in steps {
      if step.next == at or is_crossed[step.next] {
        i == from or (step.twin != no_step and is_crossed[step.twin])
      }
    }

    decreases is_crossed.count(each => not each)

    spec is_crossed = is_crossed.with_item_at(at, true)
    at = steps[steps[at].twin].next
  }

  at
}
