// Answers requests in the plainest way, from the borders' points and with no file, for the tests to
// compare an Atlas with. Of the package's code, it only calls the rule in cutoff.stet.

import ./asking { BadRequest, Detail }
import ./cutoff { Cutoff }
import ./plain
import ./plain_pack { Circuit, Network, Side, pinned }
import ./plain_specks
import ./shapes { District, Point, Ring }

// Returns the map without its specks. The borders keep their numbers and their ranks.
pub fn without_specks(
  districts: [District],
  network: Network,
  size: Int,
) -> (List<District>, Network) {
  var fewer = districts.list(), rest = copy network
  for number, goes in plain_specks.find(districts, size) {
    for i in reverse 0..goes.size {
      if not goes[i] { continue }
      fewer[number].rings.remove(i)
      rest.districts[number].remove(i)
    }
  }

  (fewer, rest)
}

// Returns the map at this speck size and at each larger one where a ring could go, from the
// smallest. A request that asks to fit takes the first whose coarsest drawing is within its budget.
pub fn at_sizes_from(districts: [District], network: Network, size: Int) -> List<Trimmed> {
  extents =
    districts.flat_map(district => district.rings.map(ring => plain_specks.extent_of(ring.points)))
  sizes = Set.of(extents.map(extent => max(extent + 1, size)) + [size]).keys().sorted()
  sizes.map(speck_size => {
    (fewer, rest) = without_specks(districts, network, speck_size)
    Trimmed { speck_size, districts: fewer, network: rest }
  })
}

pub data Trimmed { speck_size: Size, districts: List<District>, network: Network }

// `chosen` has the districts' numbers.
pub fn outlines(
  districts: [District],
  network: Network,
  chosen: [Int],
  detail: Detail,
) -> (List<District>, Detail) fails BadRequest {
  full_size = chosen.sum(number => districts[number].rings.sum(ring => ring.points.size))
  reached = settle(network, sides_of(network, chosen), full_size, detail)
  drawn = chosen.map(number => {
    if reached is :full { return districts[number] }
    rings = network.districts[number].map(circuit => {
      Ring { points: follow(network, circuit.sides, reached), is_hole: circuit.is_hole }
    })

    District { name: districts[number].name, rings }
  })

  (drawn, reached)
}

pub fn sides_of(network: Network, chosen: [Int]) -> List<Side> {
  chosen.flat_map(number => network.districts[number].flat_map(circuit => circuit.sides))
}

fn is_kept(detail: Detail, rank: Int, border: Int, node: Int) -> Bool {
  match detail {
    :tolerance(tolerance) => rank > tolerance or rank == pinned
    :reached(cutoff) => cutoff.keeps(rank, border, node)
    :full | :budget(_) => true
  }
}

// Returns the deepest layer that a drawing of these sides can need. A budget needs the layer in
// which it runs out, and any other detail needs each layer whose first node it could keep.
pub fn lowest_layer(network: Network, sides: [Side], detail: Detail) -> Int {
  if detail is :budget(budget) {
    ranks = sides.flat_map(side => network.bends[side.border].map(bend => bend.rank)).sorted()
    return (ranks.last_items(budget - sides.size).first() else pinned).bit_width()
  }

  List.filled_by(34, layer => layer).count(layer => not is_kept(detail, (1 << layer) - 1, 0, 0))
}

fn follow(network: Network, sides: [Side], detail: Detail) -> List<Point> {
  sides.flat_map(side => {
    border = network.borders[side.border]
    var kept: List<Int> = [0, border.size - 1]
    for node, bend in network.bends[side.border] {
      if is_kept(detail, bend.rank, side.border, node) { kept.push(bend.at) }
    }

    kept.sort_by(at => if side.is_reversed { -at } else { at })
    kept[..kept.size - 1].map(at => border[at])
  })
}

// Replaces a budget with the detail that it reaches.
fn settle(network: Network, sides: [Side], full_size: Int, detail: Detail) -> Detail
    fails BadRequest {
  :budget(budget) = detail else return detail
  if budget >= full_size { return :full }

  var nodes = List<(Int, Int, Int)>()
  for side in sides {
    for node, bend in network.bends[side.border] { nodes.push((bend.rank, side.border, node)) }
  }

  nodes.sort_by(((rank, border, node)) => (-rank, border, node))
  least = sides.size + nodes.count(node => node.0 == pinned)
  if budget < least { fail :budget_too_small(least) }

  // A budget that ends just where a layer does reaches that layer's tolerance.
  count = budget - sides.size
  if count > nodes.size { return :reached(Cutoff.after_all()) }
  last_layer = (if count == 0 { pinned } else { nodes[count - 1].0 }).bit_width()
  if nodes.get(count) is some((rank, border, node)) and rank.bit_width() == last_layer {
    return :reached(Cutoff.before(rank, border, node))
  }

  if last_layer == 0 { return :reached(Cutoff.after_all()) }
  :reached(Cutoff.at_tolerance((1 << (last_layer - 1)) - 1))
}

data Step { side: Side, next: Int, twin: Int? = none }

pub fn outer_edge(network: Network, chosen: [Int], detail: Detail) -> (List<Ring>, Detail)
    fails BadRequest {
  edge = edge_of(network, chosen)
  reached = settle(network, edge.flatten(), follow(network, edge.flatten(), :full).size, detail)
  rings = edge.map(sides => {
    Ring { points: follow(network, sides, reached), is_hole: is_clockwise(network, sides) }
  })

  (rings, reached)
}

// Returns the sides of each ring around the group.
pub fn edge_of(network: Network, chosen: [Int]) -> List<List<Side>> {
  var steps = List<Step>()
  for number in Set.of(chosen) {
    for circuit in network.districts[number] { add_steps(edit steps, network, circuit) }
  }

  for i in 0..steps.size {
    opposite = reverse_of(steps[i].side)
    other =
      steps[..i].find_last_where(step => step.side == opposite and step.twin is none) else continue
    steps[i].twin = other
    steps[other].twin = i
  }

  var edge = List<List<Side>>(), done = Set<Int>()
  for first in 0..steps.size {
    var sides = List<Side>(), at = first
    while steps[first].twin is none and done.add(at) {
      sides.push(steps[at].side)
      at = steps[at].next
      while steps[at].twin is some(twin) { at = steps[twin].next }
    }

    if not sides.is_empty() { edge.push(sides) }
  }

  edge
}

// Returns the sides of each district's rings, of its own edge, and of the whole map's gaps.
pub fn rings_and_gaps(network: Network) -> List<List<Side>> {
  everything = List.filled_by(network.districts.size, i => i)
  network.districts.flatten().map(circuit => circuit.sides)
    + everything.flat_map(number => edge_of(network, [number]))
    + edge_of(network, everything).filter(sides => is_clockwise(network, sides))
}

// Whether one of these has an area at full detail, and at some other detail has none or runs the
// other way.
pub fn has_turn(network: Network, rings: [List<Side>]) -> Bool {
  rings.any(sides => {
    way = plain.twice_area(follow(network, sides, :full)).sign()
    way != 0
      and details_along(network, sides)
        .any(detail => plain.twice_area(follow(network, sides, detail)).sign() != way)
  })
}

// Whether the districts' own edges and the whole map's fit together as the faces of a flat map do.
fn lies_flat(network: Network) -> Bool {
  everything = List.filled_by(network.districts.size, i => i)
  faces = everything.flat_map(number => edge_of(network, [number]))
    + edge_of(network, everything).map(sides => sides.reversed().map(side => reverse_of(side)))

  // Two sides leave the same corner if one follows the other's way back.
  var corners = faces.flatten().map(side => [side].list())
  for sides in faces {
    for i, side in sides {
      pair = [reverse_of(side), sides[(i + 1) % sides.size]]
      joined = corners.filter(corner => corner.any(each => pair.has(each))).flatten()
      corners.retain(corner => not corner.any(each => pair.has(each)))
      corners.push(joined)
    }
  }

  outsides = faces.count(sides => plain.twice_area(follow(network, sides, :full)) <= 0)
  corners.size - faces.flatten().size / 2 + faces.size == 2 * outsides
}

// A group's ring may go around part of a district or a gap, if two sides go the same way along a
// border or the map doesn't lie flat. Then this returns the sides around each piece that the
// borders cut out of the plane.
pub fn pieces_of_plane(network: Network) -> List<List<Side>> {
  var steps = List<Step>()
  for circuit in network.districts.flatten() { add_steps(edit steps, network, circuit) }
  all = steps.map(step => step.side)
  if Set.of(all).size == all.size and lies_flat(network) { return [] }

  ways = Set.of(all + all.map(side => reverse_of(side))).keys()
  var pieces = List<List<Side>>(), done = Set<Side>()
  for first in ways {
    var sides = List<Side>(), side = copy first
    while done.add(side) {
      sides.push(side)
      (junction, back) = heading_of(network, reverse_of(side))
      side = ways.filter(way => heading_of(network, way).0 == junction).max_by(way => {
        angle = heading_of(network, way).1
        (angle < back, angle)
      }) else panic("there's always the way back")
    }

    if plain.twice_area(follow(network, sides, :full)) > 0 { pieces.push(sides) }
  }

  pieces
}

fn reverse_of(side: Side) -> Side { Side { ..side, is_reversed: not side.is_reversed } }

fn heading_of(network: Network, side: Side) -> (Point, i128) {
  border = network.borders[side.border]
  (a, b) = if side.is_reversed {
    (border[border.size - 1], border[border.size - 2])
  } else {
    (border[0], border[1])
  }

  (a, angle_of(i128(b.x) - a.x, i128(b.y) - a.y))
}

// Returns a number that grows as a direction turns counterclockwise from straight down. Any two
// directions have slopes that differ within 66 bits, so it tells them apart where a float can't.
fn angle_of(dx: i128, dy: i128) -> i128 {
  quarter_turn = i128(1) << 70
  rise = dy * quarter_turn / (dx.abs() + dy.abs())
  if dx >= 0 { rise } else { 2 * quarter_turn - rise }
}

// Returns a detail for each drawing of these sides that leaves something out.
fn details_along(network: Network, sides: [Side]) -> List<Detail> {
  var details = List<Detail>()
  for side in sides {
    for node, bend in network.bends[side.border] {
      if bend.rank != pinned {
        details.push(:reached(Cutoff.before(bend.rank, side.border, node)))
      }
    }
  }

  details
}

fn is_clockwise(network: Network, sides: [Side]) -> Bool {
  plain.twice_area(follow(network, sides, :full)) < 0
}

fn add_steps(edit steps: List<Step>, network: Network, circuit: Circuit) {
  (first, count) = (steps.size, circuit.sides.size)
  is_backward = is_clockwise(network, circuit.sides) != circuit.is_hole
  for i, side in circuit.sides {
    steps.push(Step {
      side: Side { border: side.border, is_reversed: side.is_reversed != is_backward },
      next: first + (if is_backward { i - 1 } else { i + 1 }).floor_mod(count),
    })
  }
}
