import onemap { District, Point }

import ../core/plain
import ../core/samples { Scribbles, scribbled }
import ../core/strata
import ../demo/country
import ./common { atlas_of, huge_tolerance }
import ./judge { points_of }

// The tolerances have to go from coarse to fine.
fn expect_rules(districts: [District], tolerances: [Size]) {
  atlas = atlas_of(districts)
  var coarser = Set<Point>()
  for tolerance in tolerances {
    // Each district is its own request, so that agreeing can't come from being drawn together.
    drawn = atlas.names().map(name => atlas.outlines([name], :tolerance(tolerance)).districts[0])
    expect drawn == atlas.outlines(atlas.names(), :tolerance(tolerance)).districts
    judge.expect_consistent(districts, drawn)
    judge.expect_within(tolerance, districts, drawn)
    expect drawn.all(district => district.rings.all(ring => ring.points.size >= 3))

    finer = Set.of(points_of(drawn))
    expect finer.has_all(coarser)
    coarser = finer
  }
}

test "the rules hold at each tolerance in a country" (seed: u16, tolerance: u16) {
  districts = country.make(3, 2, 4, seed)
  expect_rules(districts, [huge_tolerance, 65_536, tolerance, tolerance / 10, tolerance / 100, 0])
}

test "the rules hold at each tolerance among scribbles" (scribbles: Scribbles) {
  expect_rules(scribbled(scribbles), [9, 2, 1, 0])
}

test "the rules hold at each tolerance in thin layers" (seed: u32) {
  expect_rules(strata.make(seed, false), List.filled_by(40, i => (39 - i) * (39 - i) / 8))
}

test "a border has just the points that the textbook keeps" (seed: u16, tolerance: u16) {
  // The middle district has four borders of 16 edges, with nothing pinned.
  districts = country.make(3, 3, 4, seed)
  ring = (try districts.first_where(district => district.name == "1,1")).rings[0].points
  closed = ring + [ring[0]].list()
  expected = List.filled_by(4, i => plain.simplified(closed[16 * i..16 * i + 17], tolerance / 8))
  drawn = atlas_of(districts).outlines(["1,1"], :tolerance(tolerance / 8)).districts
  expect drawn[0].rings[0].points == judge.corners(expected.flatten())
}

test "a ring that only goes out and back keeps three points" {
  expect_rules([samples.district("Spike", [3, 3, 3, 0, 3, 3, 0, 3])], [9, 0])
}
