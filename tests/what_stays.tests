// What leaving out specks must never do. These only look at answers, and not at the rule for
// specks.

import onemap { Detail, District, Ring }

import ../core/islands
import ../core/plain
import ./common { atlas_of, coarsest }
import ./judge { corners, points_of }

// Returns the rings that are missing from `fewer`, and expects the rest to be the same and in
// order.
fn missing_from(fewer: [District], all: [District]) -> List<Ring> {
  var missing = List<Ring>()
  expect fewer.map(district => district.name) == all.map(district => district.name)
  for number, district in all {
    var rest = fewer[number].rings[..]
    for ring in district.rings {
      if rest.first() == ring { rest = rest[1..] } else { missing.push(ring) }
    }

    expect rest.is_empty()
  }

  missing
}

test "no district, junction or ring around another goes, and nor does half of an enclave" (
  seed: u32,
  may_cross: Bool,
) {
  districts = islands.make(seed, may_cross)
  atlas = atlas_of(districts)
  apart = atlas.names().map(name => {
    atlas.outlines([name], :budget(1 << 40), islands.speck_size(seed)).districts[0]
  })

  expect apart.map(each => each.rings.is_empty()) == districts.map(each => each.rings.is_empty())
  kept = Set.of(points_of(apart))
  expect kept.has_all(judge.junctions_of(districts))
  for gone in missing_from(apart, districts) {
    expect not gone.points.any(point => kept.has(point))
    for ring in apart.flat_map(district => district.rings) {
      expect not plain.is_inside(corners(ring.points), corners(gone.points))
    }
  }
}

test "at one tolerance, a smaller size only adds rings" (
  seed: u32,
  may_cross: Bool,
  tolerance: u8,
) {
  atlas = atlas_of(islands.make(seed, may_cross))
  detail = Detail.tolerance(tolerance % 32)
  var larger = atlas.outlines(atlas.names(), detail, 1 << 56)
  for speck_size in [96, 49, 48, 25, 13, 12, 7, 1, 0] {
    smaller = atlas.outlines(atlas.names(), detail, speck_size)
    expect missing_from(larger.districts, smaller.districts).size
      == larger.left_out - smaller.left_out
    larger = smaller
  }

  expect larger.left_out == 0
}

test "at one size, a larger budget never removes a point or brings back a speck" (seed: u32) {
  (districts, speck_size) = (islands.make(seed, false), islands.speck_size(seed))
  atlas = atlas_of(districts)
  first = atlas.outlines(atlas.names(), coarsest, speck_size)
  var coarser = points_of(first.districts)
  for budget in coarser.size..=points_of(districts).size {
    drawn = atlas.outlines(atlas.names(), :budget(budget), speck_size)
    finer = points_of(drawn.districts)
    expect finer.size <= budget and Set.of(finer).has_all(Set.of(coarser))
    expect drawn.left_out == first.left_out
    coarser = finer
  }
}

test "a larger budget that asks to fit never removes a point, and no district or junction goes" (
  seed: u32,
  may_cross: Bool,
) {
  districts = islands.make(seed, may_cross)
  atlas = atlas_of(districts)
  least = points_of(atlas.outlines(atlas.names(), coarsest, 1 << 56).districts).size
  var coarser = judge.junctions_of(districts)
  for budget in least..=points_of(districts).size {
    drawn = atlas.outlines(atlas.names(), :budget(budget), fit: true).districts
    expect drawn.map(each => each.rings.is_empty()) == districts.map(each => each.rings.is_empty())
    finer = Set.of(points_of(drawn))
    expect points_of(drawn).size <= budget and finer.has_all(coarser)
    coarser = finer
  }
}

test "a group's edge encloses just what its districts do" (seed: u32, tolerance: u8, skipped: u8) {
  atlas = atlas_of(islands.make(seed, false))
  names = atlas.names().filter(name => name != "{skipped % 5}")
  edge = atlas.outer_edge(names, :tolerance(tolerance % 32), islands.speck_size(seed))
  rings = atlas.outlines(names, edge.detail).districts.flat_map(district => district.rings)
  expect edge.rings.sum(ring => plain.twice_area(ring.points))
    == rings.sum(ring => plain.twice_area(ring.points).abs() * if ring.is_hole { -1 } else { 1 })
}
