import random { Rng }

import ./plain
import ./samples { path }
import ./seams

fn has_inside(outer: [Point], others: [List<Point>]) -> Bool {
  probes = others.map(ring => Probe { start: ring[0], end: ring[1], bounds: plain.bounds_of(ring) })
  Finder.new(probes).has_any_inside(outer, plain.bounds_of(outer))
}

fn small_triangle(x: i32, y: i32) -> List<Point> { path([x, y, x + 1, y, x, y + 1]) }

test "a ring in a bay isn't inside, though it's within the bounds" {
  var horseshoe = path([0, 0, 30, 0, 30, 30, 20, 30, 20, 10, 10, 10, 10, 30, 0, 30])
  if each(false, true) { horseshoe.reverse() }
  expect not has_inside(horseshoe, [])
  expect not has_inside(horseshoe, [small_triangle(15, each(i32(11), 20, 29))])
  expect has_inside(horseshoe, [small_triangle(15, 20), small_triangle(5, each(i32(5), 10, 20))])
}

test "a ring may rest its corners on the other's edges, from inside or outside" {
  var diamond = path([5, 0, 10, 5, 5, 10, 0, 5]), beside = path([5, 5, 9, 6, 6, 9])
  diamond.rotate_left(each(0..4))
  beside.rotate_left(each(0..3))
  expect has_inside(path([0, 0, 10, 0, 10, 10, 0, 10]), [diamond])
  expect not has_inside(path([0, 0, 10, 0, 0, 10]), [beside])
}

test "a ring that goes round twice has an inside" {
  expect has_inside(path([0, 0, 9, 0, 0, 9, 0, 0, 9, 0, 0, 9]), [small_triangle(1, 1)])
}

test "many rings may start at one point" {
  expect has_inside(path([0, 0, 9, 0, 0, 9]), List.filled(50, small_triangle(1, 1)))
}

test "it's exact at the largest coordinates" {
  (low, high) = (i32(-0x8000_0000), i32(0x7fff_ffff))
  half = path([low, low, high, low, high, high])
  above =
    List.filled_by(32, k => small_triangle(i32(Int(low) + (1 << k)), i32(Int(low) + (1 << k) + 2)))
  expect not has_inside(half, above)
  expect has_inside(half, above + [small_triangle(high - 3, high - 5)].list())
}

fn any_ring(size: Int, width: Int, edit rng: Rng) -> List<Point> {
  (x, y) = (rng.between(0, 40 - width), rng.between(0, 40 - width))
  List.filled_by(size, _ => Point {
    x: i32(x + rng.between(0, width)),
    y: i32(y + rng.between(0, width)),
  })
}

// All but one of the rings are outside, so that missing that one or taking any other would show.
test "it agrees with the plain test of each ring, on a grid so small that many touch" (seed: u32) {
  var rng = random.new(seed)
  outer = any_ring(rng.between(3, 12), rng.between(5, 40), edit rng)
  others = List.filled_by(120, _ => any_ring(3, 2, edit rng)).filter(ring => {
    ring[0] != ring[1]
      and not ring.any(point => outer.has(point))
      and seams.find_miss([outer + [outer[0]].list(), ring[..2].list()]) is none
  })

  outside = others.filter(ring => not plain.is_inside(ring, outer))
  expect not has_inside(outer, outside)
  for ring in others.filter(ring => not outside.has(ring)).first_items(5) {
    expect has_inside(outer, outside + [ring].list())
  }
}
