import onemap { BadRequest, Detail, District, Ring }
import random

import ../core/plain
import ../core/plain_pack
import ../core/samples { Scribbles, district, enclave, path, scribbled, twins }
import ../demo/country
import ./common { atlas_of }
import ./judge { Edge }

fn edge_of(districts: [District], names: [Text]) -> List<Ring> {
  atlas_of(districts).outer_edge(names, :full).rings
}

// Returns how often each edge is followed, less how often it's followed backward.
fn net_edges(edges: [Edge]) -> Map<Edge, Int> {
  var net = Map<Edge, Int>()
  for (a, b) in edges {
    net.get_or_insert((a, b), 0) += 1
    net.get_or_insert((b, a), 0) -= 1
  }

  net.retain((_, count) => count > 0)
  net
}

// The group's edges have to be its districts' edges at the same detail, less those that cancel.
fn expect_rules(districts: [District], chosen: u16, detail: Detail) {
  members = List
    .filled_by(min(districts.size, 16), i => i)
    .filter(i => (chosen >> i) & 1 == 1)
    .map(i => districts[i])
  names = members.map(member => member.name)
  atlas = atlas_of(districts)
  edge = atlas.outer_edge(names, detail)

  var expected = List<Edge>(), area = i128(0)
  for number, drawn in atlas.outlines(names, edge.detail).districts {
    for i, ring in drawn.rings {
      swept = plain.twice_area(members[number].rings[i].points)
      is_backward = (swept < 0) != ring.is_hole
      expected.extend(
        judge.edges_of(if is_backward { ring.points.reversed() } else { ring.points })
      )
      area += if is_backward { -swept } else { swept }
    }
  }

  edges = edge.rings.flat_map(ring => judge.edges_of(ring.points))
  expect net_edges(edges) == net_edges(expected)
  expect edge.rings.all(ring => ring.points.size >= 3)
  if detail is :budget(budget) { expect edge.rings.sum(ring => ring.points.size) <= budget }
  if detail is :full {
    expect edges.size == net_edges(edges).values().sum()
    expect edge.rings.sum(ring => plain.twice_area(ring.points)) == area
    expect edge.rings.all(ring => ring.is_hole == (plain.twice_area(ring.points) < 0))
  }
}

test "any group in a country has the right edge" (seed: u16, chosen: u16, tolerance: u16) {
  // Real files don't agree on which way a ring should run.
  var districts = country.make(3, 3, 3, seed)
  for i in 0..districts.size by 2 { districts[i].rings[0].points.reverse() }
  for detail in [Detail.full, :tolerance(tolerance), :budget(90)] {
    expect_rules(districts, chosen, detail)
  }
}

test "any group of scribbles has the right edge" (scribbles: Scribbles, chosen: u16) {
  for detail in [Detail.full, :tolerance(1), :tolerance(9)] {
    expect_rules(scribbled(scribbles), chosen, detail)
  }
}

test "the border between two neighbors is removed, and its junctions stay" {
  rectangle = Ring { points: path([100, 100, 0, 100, 0, 0, 100, 0, 200, 0, 200, 100]) }
  expect edge_of(twins(), ["West", "East"]) == [rectangle]
  expect edge_of(twins(), ["West", "East", "West"]) == [rectangle]
  expect edge_of(twins(), []) == []
  expect edge_of(twins(), ["North"]) fails BadRequest.unknown_district("North")
}

test "an enclave is a hole unless it's in the group" {
  expect edge_of(enclave(), ["County"]).map(ring => ring.is_hole) == [false, true]
  expect edge_of(enclave(), ["County", "City"]) == [enclave()[0].rings[0]]
}

test "districts that surround another make a hole" {
  squares = country.make(3, 3, 0, 5).filter(each => not each.name.ends_with("city"))
  plain_squares = squares.map(each => District { name: each.name, rings: [each.rings[0]] })
  names = squares.map(each => each.name).filter(name => name != "1,1")
  rings = edge_of(plain_squares, names)
  expect rings.map(ring => (ring.is_hole, ring.points.size)) == [(false, 12), (true, 4)]
}

test "districts that only touch at a corner keep their own rings" {
  corners = [district("A", [0, 0, 5, 0, 5, 5, 0, 5]), district("B", [5, 5, 9, 5, 9, 9, 5, 9])]
  expect edge_of(corners, ["A", "B"]).map(ring => ring.points.size) == [4, 4]
}

test "a gap that touches the outside at a corner is part of the outer ring" {
  horseshoe = district("A", [0, 0, 3, 0, 3, 2, 2, 2, 2, 1, 1, 1, 1, 2, 0, 2])
  lid = district("B", [0, 2, 1, 2, 2, 2, 2, 3, 0, 3])
  around = path([2, 2, 2, 1, 1, 1, 1, 2, 2, 2, 2, 3, 0, 3, 0, 2, 0, 0, 3, 0, 3, 2])
  expect edge_of([horseshoe, lid], ["A", "B"]) == [Ring { points: around }]
}

test "a thin district that an older file leaves with just its junctions isn't taken for a hole" {
  // The middle one is in line with the others, or bends inward.
  y = each(i32(0), 4)
  districts = [
    district("Thin", [0, 0, 50, y, 100, 0, 50, 10]),
    district("Left", [0, 0, 0, -50, 50, -50, 50, y]),
    district("Right", [50, y, 50, -50, 100, -50, 100, 0]),
  ]

  expect onemap.open_bytes(plain_pack.pack(districts)).outer_edge(["Thin"], :tolerance(10)).rings
    == [Ring { points: path([0, 0, 50, y, 100, 0]) }]
  expect atlas_of(districts).outer_edge(["Thin"], :tolerance(10)).rings == districts[0].rings
}

test "the largest ring that there can be keeps its direction" {
  (low, high) = (i32(-0x8000_0000), i32(0x7fff_ffff))
  world = district("World", [low, low, low, high, high, high, high, low])
  counterclockwise = path([low, low, high, low, high, high, low, high])
  expect edge_of([world], ["World"]) == [Ring { points: counterclockwise }]
}

test "a hole with no area isn't a hole in the edge" {
  bow = Ring { points: path([0, 0, 4, 4, 4, 0, 0, 4]), is_hole: true }
  expect edge_of([District { name: "A", rings: [bow] }], ["A"]).map(ring => ring.is_hole) == [false]
}

test "a large group in any order has no inner borders left" (seed: u16) {
  districts = country.make(12, 12, 0, seed)
  var names = districts.map(each => each.name), rng = random.new(seed)
  atlas = atlas_of(districts)
  rng.shuffle(edit names)
  rings = atlas.outer_edge(names, :full).rings
  expect rings.count(ring => ring.points.size == 48) == 1
  expect rings.all(ring => not ring.is_hole and (ring.points.size == 48 or ring.points.size == 4))
}
