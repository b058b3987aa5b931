// Small maps of thin districts, which would run into a test's time limit if packing stalled.

import onemap { Detail, District, Point }
import random

import ../core/samples { path }
import ../core/strata
import ./common { atlas_of, strips_between, ways_of }

fn expect_packed(districts: [District]) {
  atlas = atlas_of(districts)
  expect atlas.outlines(atlas.names(), :full).districts == districts
  for detail in List.filled_by(20, tolerance => Detail.tolerance(tolerance)) {
    expect ways_of(atlas.outlines(atlas.names(), detail).districts) == ways_of(districts)
  }
}

// Returns the strips between these lines, which are repeated every `rise` units up.
fn repeating(lines: [List<Point>], rise: Int, count: Size) -> List<District> {
  strips_between(List.filled_by(count + 1, k => {
    lines[k % lines.size].map(point => Point { ..point, y: i32(point.y + k / lines.size * rise) })
  }))
}

// Every other strip is in danger from the start, and reranking one puts the next in danger.
fn dominoes() -> List<List<Point>> {
  [path([0, 0, 7, 2, 8, -9, 13, 4, 14, -3]), path([0, 3, 7, 6, 8, -5, 13, 6, 14, -2])]
}

test "packing doesn't stall on strips that put each other in danger, one after another" {
  expect_packed(repeating(dominoes(), 5, each(100, 1000)))
}

// Hardly any pattern that's drawn at random passes danger along, so these start from one that does,
// and move its points up and down.
fn lines_near(take lines: List<List<Point>>, edit rng: random.Rng) -> List<List<Point>> {
  reach = 1 << rng.below(4)
  for _ in 0..rng.between(1, 4) {
    (at, shift) = (rng.below(lines[0].size), i32(rng.between(-reach, reach)))
    for edit line in lines { line[at].y += shift }
  }

  lines
}

test "packing doesn't stall on strips that repeat a pattern, in any order" (seed: u32) {
  var rng = random.new(seed)
  var districts = repeating(lines_near(dominoes(), edit rng), 5, rng.between(1, 120))
  order = each(0..3)
  if order == 1 { districts.reverse() }
  if order == 2 { rng.shuffle(edit districts) }
  expect_packed(districts)
}

// Few maps are like these. In each, some points need area from two rings or faces at once, and can
// take turns to find that it has been set aside for one of the others.
test "packing doesn't stall on points that wait for each other" {
  expect_packed(each(strata.raster(2283, false), strata.with_states(7025, false)))
}
