import random { Rng }

import ./missing_points
import ./plain
import ./samples { path }

// Returns whether each of the rings has one of the others inside it.
fn found_around(rings: [List<Point>], others: [List<Point>]) -> List<Bool> {
  var probes =
    others.map(ring => Probe { start: ring[0], end: ring[1], bounds: plain.bounds_of(ring) })
  var is_found = rings.map(_ => false)
  suspects = List.filled_by(rings.size, i => Suspect {
    number: u32(i),
    points: rings[i],
    bounds: plain.bounds_of(rings[i]),
  })

  search(suspects, edit probes, edit is_found)
  is_found
}

fn has_inside(outer: [Point], others: [List<Point>]) -> Bool {
  found_around([outer.list()], others)[0]
}

fn small_triangle(x: i32, y: i32) -> List<Point> { path([x, y, x + 1, y, x, y + 1]) }

test "a ring in a bay isn't inside, though it's within the bounds" {
  var horseshoe = path([0, 0, 30, 0, 30, 30, 20, 30, 20, 10, 10, 10, 10, 30, 0, 30])
  if each(false, true) { horseshoe.reverse() }
  expect not has_inside(horseshoe, [])
  expect not has_inside(horseshoe, [small_triangle(15, each(i32(11), 20, 29))])
  expect has_inside(horseshoe, [small_triangle(15, 20), small_triangle(5, each(i32(5), 10, 20))])
}

test "a ring may rest its corners on the other's edges, from inside or outside" {
  var diamond = path([5, 0, 10, 5, 5, 10, 0, 5]), beside = path([5, 5, 9, 6, 6, 9])
  diamond.rotate_left(each(0..4))
  beside.rotate_left(each(0..3))
  expect has_inside(path([0, 0, 10, 0, 10, 10, 0, 10]), [diamond])
  expect not has_inside(path([0, 0, 10, 0, 0, 10]), [beside])
}

test "a ring that goes round twice has an inside" {
  expect has_inside(path([0, 0, 9, 0, 0, 9, 0, 0, 9, 0, 0, 9]), [small_triangle(1, 1)])
}

test "many rings may start at one point" {
  expect has_inside(path([0, 0, 9, 0, 0, 9]), List.filled(50, small_triangle(1, 1)))
}

test "what's inside a ring is exact at the largest coordinates" {
  (low, high) = (i32(-0x8000_0000), i32(0x7fff_ffff))
  half = path([low, low, high, low, high, high])
  above =
    List.filled_by(32, k => small_triangle(i32(Int(low) + (1 << k)), i32(Int(low) + (1 << k) + 2)))
  expect not has_inside(half, above)
  expect has_inside(half, above + [small_triangle(high - 3, high - 5)].list())
}

fn any_ring(size: Int, width: Int, edit rng: Rng) -> List<Point> {
  (x, y) = (rng.between(0, 40 - width), rng.between(0, 40 - width))
  List.filled_by(size, _ => Point {
    x: i32(x + rng.between(0, width)),
    y: i32(y + rng.between(0, width)),
  })
}

// All but one of the rings are outside, so that missing that one or taking any other would show.
test "the search agrees with the plain test, on a grid so small that many rings touch" (seed: u32) {
  var rng = random.new(seed)
  outer = any_ring(rng.between(3, 12), rng.between(5, 40), edit rng)
  others = List.filled_by(120, _ => any_ring(3, 2, edit rng)).filter(ring => {
    ring[0] != ring[1]
      and not ring.any(point => outer.has(point))
      and missing_points.find([outer + [outer[0]].list(), ring[..2].list()]) is none
  })

  outside = others.filter(ring => not plain.is_inside(ring, outer))
  expect not has_inside(outer, outside)
  for ring in others.filter(ring => not outside.has(ring)).first_items(5) {
    expect has_inside(outer, outside + [ring].list())
  }
}

// Long, thin rings at any one angle, or a comb with such teeth, and small rings among them.
test "the search agrees with the plain test among many slanted edges, at any scale" (
  seed: u32,
  is_comb: Bool,
) {
  var rng = random.new(seed)
  (lean, scale) = (rng.between(1, 900) * [-1, 1][rng.below(2)], [1, 1000, 900_000][rng.below(3)])
  teeth = List.filled_by(30, i => {
    [(0, 0), (lean, 900), (lean + 9, 900), (9, 0)].map(((x, y)) => Point {
      x: i32((x + 20 * i) * scale),
      y: i32(y * scale),
    })
  })

  rings: List<List<Point>> = if is_comb {
    [teeth.flatten() + path([i32(600 * scale), -1, 0, -1])]
  } else {
    teeth
  }

  others = List.filled_by(150, _ => {
    y = rng.between(1, 898)
    x = 20 * rng.below(30) + rng.between(if rng.chance(0.05) { 0 } else { 11 }, 19) + lean * y / 900
    path([
      i32(x * scale),
      i32(y * scale),
      i32(x * scale),
      i32(y * scale + 1),
      i32(x * scale + 1),
      i32(y * scale),
    ])
  })

  expect found_around(rings, others)
    == rings.map(ring => others.any(other => plain.is_inside(other, ring)))
}

test "a ring is found around many others, whichever of them is within its bounds" {
  sticking_out = List.filled_by(40, i => path([10 + i32(i), 10, 10 + i32(i), 200, 9, 200]))
  outer = path([0, 0, 100, 0, 100, 100, 0, 100])
  expect not has_inside(outer, sticking_out)
  expect has_inside(outer, sticking_out + [small_triangle(20, 20)].list())
}
