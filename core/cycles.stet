// Finds the cycles of borders that have to keep their direction at every detail.
//
// Each district's rings are among them. So are the holes in the whole map's edge, which are its
// gaps. On most maps, a ring of any group's edge goes around some whole districts and gaps. Its
// area is the sum of theirs, so it keeps its direction if they all do. Where that may not be so,
// each face (see faces.stet) is a cycle too. A ring goes around whole faces, unless it crosses.

import ./borders { Area, Circuit, Network, Side, swept_area }
import ./faces
import ./group { Walk }
import ./outlines { Outline }
import ./sheet { Sheet }

// A cycle follows this border `weight` more times forward than backward.
pub data Term { border: u32, weight: Int }

// The same, from the border's side.
pub data User { cycle: u32, weight: Int }

// Each cycle is turned to run counterclockwise, and `areas` has twice its area at full detail.
pub type Cycles {
  pub readonly areas: List<i128> = [],
  terms: List<Term> = [],
  starts: List<Int> = [0],
  users: List<User> = [],
  user_starts: List<Int> = [],
}

pub fn Cycles.terms_of(self, cycle: Int) -> [Term] { @terms[@starts[cycle]..@starts[cycle + 1]] }

pub fn Cycles.users_of(self, border: Int) -> [User] {
  @users[@user_starts[border]..@user_starts[border + 1]]
}

// Visits the cycles that share a border with this one, itself among them, once for each border.
pub fn Cycles.each_neighbor(self, cycle: Int, visit: fn(u32)) {
  for term in @terms_of(cycle) {
    for user in @users_of(term.border) { visit(user.cycle) }
  }
}

// Returns just these cycles, and the borders that they follow. Those keep their order, and the new
// terms go by their positions in that list.
pub fn Cycles.part(self, chosen: [u32]) -> (Cycles, List<u32>) {
  var part = Cycles {}
  for cycle in chosen {
    part.terms.extend(@terms_of(cycle))
    part.starts.push(part.terms.size)
    part.areas.push(@areas[cycle])
  }

  var numbers = part.terms.map(term => term.border).sorted()
  numbers.dedup()
  for edit term in part.terms {
    term.border = u32(numbers.partition_point(number => number < term.border))
  }

  part.list_users(numbers.size)
  (part, numbers)
}

// `areas` goes by the borders' numbers.
pub fn find(rings: [Outline], network: Network, areas: [Area]) -> Cycles {
  var cycles = Cycles {}, weights = List.filled(areas.size, 0), walks = List<Walk>()
  var last_users = List.filled(areas.size, -1), glued = Sheet.new(areas.size)
  for district, circuits in network.districts {
    var has_twins = false
    for Circuit { sides, is_hole, .. } in circuits {
      area = swept_area(sides, areas)
      cycles.add(sides, area, edit weights)
      walks.push(Walk { sides, is_backward: (area < 0) != is_hole })
      for side in sides {
        if replace(edit last_users[side.border], district) == district { has_twins = true }
      }
    }

    // A district that's on both sides of a border has an edge that's more than its rings. If two
    // lobes are joined by a corridor of no width, each is a ring of it.
    if has_twins {
      for sides in group.rings_around(walks.last_items(circuits.size)) {
        area = swept_area(sides, areas)
        cycles.add(sides, area, edit weights)
        glued.add(Walk { sides, is_backward: false }, area)
      }
    } else {
      for walk in walks.last_items(circuits.size) { glued.add(walk, swept_area(walk.sides, areas)) }
    }
  }

  for sides in group.rings_around(walks) {
    area = swept_area(sides, areas)
    if area < 0 { cycles.add(sides, area, edit weights) }
    glued.add(Walk { sides, is_backward: true }, area)
  }

  // In either case, a ring of a group's edge may go around only part of a district or a gap.
  if has_choice_of_twins(walks, areas.size) or not glued.lies_flat() {
    for sides in faces.of(rings, network, areas) {
      cycles.add(sides, swept_area(sides, areas), edit weights)
    }
  }

  cycles.list_users(areas.size)
  cycles
}

// Whether two sides go the same way along a border. Which sides cancel then depends on the group,
// and so does which gaps are closed. That's so if a district repeats or unites others, or if a
// spike or a corridor of no width runs along another district's border.
fn has_choice_of_twins(walks: [Walk], border_count: Size) -> Bool {
  var is_used = List.filled(border_count, [false; 2])
  for Walk { sides, is_backward } in walks {
    for side in sides {
      way = Int(side.is_reversed != is_backward)
      if replace(edit is_used[side.border][way], true) { return true }
    }
  }

  false
}

fn Cycles.list_users(edit self, border_count: Size) {
  var places = List.filled(border_count + 1, 0)
  var users = List.filled(@terms.size, User { cycle: 0, weight: 0 })
  for term in @terms { places[term.border] += 1 }
  for border in 0..border_count { places[border + 1] += places[border] }
  for cycle in reverse 0..@areas.size {
    for Term { border, weight } in @terms_of(cycle) {
      places[border] -= 1
      users[places[border]] = User { cycle: u32(cycle), weight }
    }
  }

  (@users, @user_starts) = (users, places)
}

// A cycle with no area has no direction to keep. `weights` has a 0 for each border, and is left so.
fn Cycles.add(edit self, sides: [Side], area: i128, edit weights: [Int]) {
  if area == 0 { return }
  for side in sides {
    weights[side.border] += if side.is_reversed == (area < 0) { 1 } else { -1 }
  }

  for Side { border, .. } in sides {
    weight = replace(edit weights[border], 0)
    if weight != 0 { @terms.push(Term { border, weight }) }
  }

  @starts.push(@terms.size)
  @areas.push(area.abs())
}
