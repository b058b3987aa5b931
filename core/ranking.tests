import random

import ./plain
import ./plain_pack
import ./samples { path }

fn rank(border: [Point], pins: Size) -> List<Bend> {
  var ranker = Ranker.new()
  ranker.rank(border, pins)
  ranker.bends().list()
}

// The positions that are drawn at this tolerance, with both ends.
fn kept(border: [Point], bends: [Bend], tolerance: Int) -> List<Int> {
  var positions = bends.filter(bend => bend.rank > tolerance).map(bend => Int(bend.at))
  positions.extend([0, border.size - 1])
  positions.sorted()
}

fn expect_within(border: [Point], bends: [Bend], tolerance: Int) {
  positions = kept(border, bends, tolerance)
  for i in 1..positions.size {
    (start, end) = (positions[i - 1], positions[i])
    for point in border[start..end] {
      expect plain.is_within(tolerance, point, border[start], border[end])
    }
  }
}

fn line_through(middle: [(i8, i8)], is_loop: Bool) -> List<Point> {
  path([0, 0]) + middle.map(((x, y)) => Point { x, y }) + path([if is_loop { 0 } else { 90 }, 0])
}

test "the biggest bend is the root" {
  expect rank(path([0, 0, 10, 2, 20, 0, 50, 40, 100, 0]), 0) == [
    Bend { at: 3, start: 0, end: 4, rank: 40 },
    Bend { at: 2, start: 0, end: 3, rank: 13 },
    Bend { at: 1, start: 0, end: 2, rank: 2 },
  ]
}

test "a point in line with the ends, but beyond them, is a bend" {
  expect rank(path([0, 0, 25, 0, 10, 0]), 0)[0].rank == 15
}

test "the farthest points that there can be aren't pinned" {
  (low, high) = (i32(-0x8000_0000), i32(0x7fff_ffff))
  expect rank(path([low, low, high, high, low, low]), 0)[0].rank == 6_074_000_999
}

test "ranks agree with the textbook" (middle: List<(i8, i8)>, is_loop: Bool, tolerance: u8) {
  border = line_through(middle.first_items(max_free_depth), is_loop)
  drawn = kept(border, rank(border, 0), tolerance).map(at => border[at])
  expect drawn == plain.simplified(border, tolerance)
}

test "pins keep to the tolerance" (middle: List<(i8, i8)>, is_loop: Bool, tolerance: u8) {
  border = line_through(middle, is_loop)
  for pins in 0..=2 {
    bends = rank(border, pins)
    expect bends.count(bend => bend.rank == pinned) == min(pins, middle.size)
    expect_within(border, bends, tolerance)
  }
}

test "a widening zigzag takes little work, and keeps to the tolerance" {
  border = List.filled_by(3000, i => Point { x: i32(i), y: i32(if i % 2 == 0 { i } else { -i }) })
  bends = rank(border, 0)
  expect bends.sum(bend => Int(bend.end - bend.start)) < (max_free_depth + 30) * border.size
  for tolerance in [0, 1, 2, 10, 1000] { expect_within(border, bends, tolerance) }
}

test "only loops and borders with the same ends are pinned" {
  borders = [
    path([0, 0, 5, 5, 9, 0]),
    path([9, 0, 5, -5, 0, 0]),
    path([9, 0, 15, 5, 20, 0]),
    path([30, 0, 35, 5, 39, 0, 30, 0]),
  ]

  stretches = borders.map(line => Stretch {
    ring: 0,
    start: 0,
    edges: u32(line.size - 1),
    first: line[0],
    last: line[line.size - 1],
  })

  expect pins_needed(Network { borders: stretches, districts: [] }) == [1, 1, 0, 2]
}

// Small steps make many ties, and a ranker that has done a longer border has its lists' leftovers.
test "a ranker gives the plain version's bends, border after border" (seed: u32) {
  var rng = random.new(seed), ranker = Ranker.new()
  for _ in 0..3 {
    (reach, pins) = (1 << rng.below(23), rng.below(3))
    var x = 0, y = 0, border = List<Point>()
    steps = [reach, rng.below(2), reach][rng.below(3)]
    for _ in 0..rng.between(2, 200) {
      (x, y) = (x + rng.between(0, reach), y + rng.between(-steps, steps))
      border.push(Point { x: i32(x), y: i32(y) })
    }

    if pins == 2 { border.push(copy border[0]) }
    ranker.rank(border, pins)
    expect ranker.bends()
        .map(bend => (Int(bend.at), Int(bend.start), Int(bend.end), Int(bend.rank)))
      == plain_pack.rank(border, pins).map(bend => (bend.at, bend.start, bend.end, bend.rank))
  }
}
