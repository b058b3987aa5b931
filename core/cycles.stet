// Finds the cycles of borders that have to keep their direction at every detail.
//
// Each district's rings are among them. So are the holes in the whole map's edge, which are its
// gaps. On most maps, a ring of any group's edge goes around some whole districts and gaps. Its
// area is the sum of theirs, so it keeps its direction if they all do. Where that may not be so,
// each face (see faces.stet) is a cycle too. A ring goes around whole faces, unless it crosses.

import ./borders { Area, Network, Side, swept_area }
import ./cleaning { CleanRing }
import ./faces
import ./group { Walk }
import ./sheet

// A cycle follows this border `weight` more times forward than backward.
pub data Term { border: u32, weight: Int }

// The same, from the border's side.
pub data User { cycle: u32, weight: Int }

// Each cycle is turned to run counterclockwise, and `areas` has twice its area at full detail.
pub type Cycles {
  pub readonly areas: List<i128> = [],
  terms: List<Term> = [],
  starts: List<Int> = [0],
  users: List<User> = [],
  user_starts: List<Int> = [],
}

pub fn Cycles.terms_of(self, cycle: Int) -> [Term] { @terms[@starts[cycle]..@starts[cycle + 1]] }

pub fn Cycles.users_of(self, border: Int) -> [User] {
  @users[@user_starts[border]..@user_starts[border + 1]]
}

// Visits the cycles that share a border with this one, itself among them, once for each border.
pub fn Cycles.each_neighbor(self, cycle: Int, visit: fn(u32)) {
  for term in @terms_of(cycle) {
    for user in @users_of(term.border) { visit(user.cycle) }
  }
}

// Returns just these cycles, and the borders that they follow. Those keep their order, and the new
// terms go by their positions in that list.
pub fn Cycles.part(self, chosen: [u32]) -> (Cycles, List<u32>) {
  var part = Cycles {}
  for cycle in chosen {
    part.terms.extend(@terms_of(cycle))
    part.starts.push(part.terms.size)
    part.areas.push(@areas[cycle])
  }

  var numbers = part.terms.map(term => term.border).sorted()
  numbers.dedup()
  for edit term in part.terms {
    term.border = u32(numbers.partition_point(number => number < term.border))
  }

  part.list_users(numbers.size)
  (part, numbers)
}

// `areas` goes by the borders' numbers. The cycles' order decides ties when points are ranked
// again, so another order could give another file.
pub fn find(rings: [CleanRing], network: Network, areas: [Area]) -> Cycles {
  walks = walks_of(network, areas)
  members = members_of(network, walks)
  whole_edge = group.rings_around(walks)

  var cycles = Cycles.with_room_for(walks), weights = List.filled(areas.size, 0)
  for member in members {
    for walk in member.rings { cycles.add(walk.sides, areas, edit weights) }
    if member.lobes is some(lobes) {
      for lobe in lobes { cycles.add(lobe, areas, edit weights) }
    }
  }

  for sides in whole_edge {
    if swept_area(sides, areas) < 0 { cycles.add(sides, areas, edit weights) }
  }

  if needs_faces(walks, members, whole_edge, areas) {
    for face in faces.of(rings, network, areas) { cycles.add(face, areas, edit weights) }
  }

  cycles.list_users(areas.size)
  cycles
}

// Returns every ring of every district, in order.
fn walks_of(network: Network, areas: [Area]) -> List<Walk> {
  var walks = List<Walk>()
  walks.reserve_exact(network.districts.sum(circuits => circuits.size))
  for circuits in network.districts {
    for circuit in circuits {
      is_backward = (swept_area(circuit.sides, areas) < 0) != circuit.is_hole
      walks.push(Walk { sides: circuit.sides, is_backward })
    }
  }

  walks
}

// A district, as it is in a group. If it follows a border twice, its own edge may not be its rings,
// and `lobes` has that edge. So it is where a corridor of no width joins two parts of one ring.
data Member { rings: [Walk], lobes: List<List<Side>>? }

fn members_of(network: Network, walks: [Walk]) -> List<Member> {
  var members = List<Member>(), last_users = List.filled(network.borders.size, -1), rest = walks
  members.reserve_exact(network.districts.size)
  for district, circuits in network.districts {
    rings = rest[..circuits.size]
    rest = rest[circuits.size..]
    follows_a_border_twice = rings.any(walk => {
      walk.sides.any(side => replace(edit last_users[side.border], district) == district)
    })

    lobes = if follows_a_border_twice { some(group.rings_around(rings)) } else { none }
    members.push(Member { rings, lobes })
  }

  members
}

// Whether a ring of a group's edge may go around only part of a district or a gap.
fn needs_faces(walks: [Walk], members: [Member], whole_edge: [List<Side>], areas: [Area]) -> Bool {
  has_doubled_side(walks, areas.size) or not sheet.lies_flat(pieces_of(members, whole_edge), areas)
}

// Whether two sides go the same way along a border. Which sides cancel then depends on the group,
// and so does which gaps are closed. That's so if a district repeats or unites others, or if a
// spike or a corridor of no width runs along another district's border.
fn has_doubled_side(walks: [Walk], border_count: Size) -> Bool {
  var is_used = List.filled(2 * border_count, false)
  walks.any(walk => {
    walk.sides.any(side => replace(edit is_used[side.turned_if(walk.is_backward).number()], true))
  })
}

// Returns each district's own edge, and the whole map's edge as it's seen from outside.
fn pieces_of(members: [Member], whole_edge: [List<Side>]) -> List<Walk> {
  var pieces = List<Walk>()
  pieces.reserve(members.sum(member => member.rings.size) + whole_edge.size)
  for member in members {
    if member.lobes is some(lobes) {
      for sides in lobes { pieces.push(Walk { sides, is_backward: false }) }
    } else {
      pieces.extend(member.rings)
    }
  }

  for sides in whole_edge { pieces.push(Walk { sides, is_backward: true }) }
  pieces
}

fn Cycles.with_room_for(walks: [Walk]) -> Cycles {
  var cycles = Cycles {}
  cycles.areas.reserve(walks.size)
  cycles.starts.reserve(walks.size)
  cycles.terms.reserve(walks.sum(walk => walk.sides.size))
  cycles
}

fn Cycles.list_users(edit self, border_count: Size) {
  var places = List.filled(border_count + 1, 0)
  var users = List.filled(@terms.size, User { cycle: 0, weight: 0 })
  for term in @terms { places[term.border] += 1 }
  for border in 0..border_count { places[border + 1] += places[border] }
  for cycle in reverse 0..@areas.size {
    for Term { border, weight } in @terms_of(cycle) {
      places[border] -= 1
      users[places[border]] = User { cycle: u32(cycle), weight }
    }
  }

  (@users, @user_starts) = (users, places)
}

// A cycle with no area has no direction to keep. `weights` has a 0 for each border, and is left so.
fn Cycles.add(edit self, sides: [Side], areas: [Area], edit weights: [Int]) {
  area = swept_area(sides, areas)
  if area == 0 { return }
  for side in sides {
    weights[side.border] += if side.turned_if(area < 0).is_reversed { -1 } else { 1 }
  }

  for Side { border, .. } in sides {
    weight = replace(edit weights[border], 0)
    if weight != 0 { @terms.push(Term { border, weight }) }
  }

  @starts.push(@terms.size)
  @areas.push(area.abs())
}
