import ./borders
import ./islands
import ./plain_specks
import ./samples { Scribbles, hole, path, scribbled, square }
import ./shapes { District, Ring }

// Returns the extent of each ring of each district.
fn extents_in(districts: [District]) -> List<List<u32>> {
  (rings, survey) = borders.survey_map(districts)
  network = borders.cut(districts, rings, survey.stops)
  extents = extents_of(rings, network, survey.has_junction)
  network.districts.map(circuits => circuits.map(circuit => extents[loop_of(circuit)]))
}

fn expect_extents(take districts: List<List<Ring>>, expected: List<List<u32>>) {
  named = List.filled_by(districts.size, i => District { name: "{i}", rings: districts[i] })
  expect extents_in(named) == expected
  expect_same_as_plain(named)
}

fn expect_same_as_plain(districts: [District]) {
  extents = extents_in(districts)
  widths = districts.flat_map(each => each.rings.map(ring => plain_specks.extent_of(ring.points)))
  for size in Set.of(widths.flat_map(width => [width, width + 1].list())) {
    expect extents.map(list => list.map(extent => stays < extent < size))
      == plain_specks.find(districts, size)
  }
}

test "the extents follow the rule among islands" (seed: u32, may_cross: Bool) {
  expect_same_as_plain(islands.make(seed, may_cross))
}

test "the extents follow the rule among rings that touch, cross and repeat" (scribbles: Scribbles) {
  var districts = scribbled(scribbles)
  for i, edit district in districts { district.rings.push(square(9, 10 * i32(i) + 10, 0)) }
  expect_same_as_plain(districts)
}

test "a corner that's shared is a junction, even where the stand-in would be" {
  left = Ring { points: path([100, 0, 105, 1, 105, 5]) }
  right = Ring { points: path([100, 0, 105, -1, 105, -5]) }
  expect_extents([[square(50, 0, 0), left, right]], [[0, 0, 0]])
}

test "a ring that turns back has a junction, and one that goes round twice has none" {
  spike = Ring { points: path([100, 0, 105, 0, 109, 1, 105, 0, 105, 5]) }
  twice = Ring { points: square(5, 200, 0).points + square(5, 200, 0).points }
  expect_extents([[square(50, 0, 0), spike, twice]], [[0, 0, 5]])
}

test "an islet stays if two districts list all of it" {
  islet = square(5, 200, 0)
  expect_extents([[square(50, 0, 0), islet], [square(50, 100, 0), islet]], [[0, 0], [0, 0]])
  expect_extents([[square(50, 0, 0), islet, islet]], [[0, 5, 5]])
}

test "a hole is only the largest ring in a district that has no other kind" {
  expect_extents([[hole(50, 0, 0), square(5, 100, 0)]], [[50, 0]])
  expect_extents([[hole(5, 100, 0), hole(50, 0, 0)], []], [[5, 0], []])
}

test "the largest areas and extents are exact" {
  (low, high) = (i32(-0x8000_0000), i32(0x7fff_ffff))
  below = Ring { points: path([low + 1, low, high, low, high, high - 1]) }
  above = Ring { points: path([low, low + 2, high - 2, high, low, high]) }
  across = Ring { points: path([low, low, high, high, low, low + 1]) }
  expect_extents([[above, below, across]], [[0xffff_fffd, 0, 0xffff_ffff]])
}

test "where rings cross, one that's kept for another keeps the ring around it" {
  // The middle ring starts inside the triangle, and the small one is beyond the triangle's edge.
  triangle = Ring { points: path([0, 0, 100, 0, 0, 100]) }
  expect_extents(
    [[square(500, 1000, 0), triangle, square(80, 10, 10)], [square(5, 80, 80)]],
    [[0, 0, 0], [0]],
  )
}
