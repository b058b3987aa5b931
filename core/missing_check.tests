import random

import ./bands
import ./borders
import ./samples { Scribbles, path, raw_scribbled }
import ./shapes { District, Ring }

fn has_miss(lines: [List<Point>]) -> Bool {
  var checker = Checker.new()
  for line in lines { checker.add(line) }
  checker.finish()
}

// Two edges on one line, which may be of very different lengths, anywhere on the map.
test "edges of any length overlap just when the plain search says so" (seed: u32) {
  var rng = random.new(seed)
  reach = 1 << rng.below(27)
  (dx, dy) = (rng.between(-reach, reach), rng.between(1, reach))
  (x, y) = (rng.between(-(1 << 30), 1 << 30), rng.between(-(1 << 30), 1 << 30))
  most = (1 << 29) / reach
  lines = List.filled_by(3, _ => {
    start = rng.between(-4, 4)
    end = start + rng.between(1, [3, most][rng.below(2)]) * [-1, 1][rng.below(2)]
    [start, end].map(k => Point { x: i32(x + k * dx), y: i32(y + k * dy) })
  })

  expect has_miss(lines) == (missing_points.find(lines) is not none)
}

test "a point is found on the longest edge that there can be" {
  (low, high) = (i32(-0x8000_0000), i32(0x7fff_ffff))
  expect has_miss([path([low, high, high, low]), path([0, -1, -1, 0])])
  expect not has_miss([path([low, high, high, low]), path([high, low, low, high])])
}

test "edges on different lines that have the same hash aren't a miss" {
  suspects = [Suspect { hash: 7, edge: 0 }, Suspect { hash: 7, edge: 1 }]
  expect not any_miss(suspects, path([0, 0, 2, 1]), path([9, 0, 5, 1]))
  expect any_miss(suspects, path([0, 0, 2, 0]), path([9, 0, 5, 0]))
}

fn expect_same_verdict(districts: [District], across: Int) {
  rings = borders.rings_of(districts)
  survey = borders.survey(rings, bands.divide(rings, across, each(1, 1000)))
  expect survey.has_miss == (missing_points.add(districts.list()) != districts)
}

test "bands of any width find a miss just when there is one" (scribbles: Scribbles) {
  expect_same_verdict(
    raw_scribbled(scribbles.first_items(2).map(s => s.first_items(3).list())),
    each(0, 1, 64),
  )
}

test "a miss is found in a band that the long edge only crosses" {
  long = Ring { points: path([0, 0, 1000, 0, 500, -90]) }
  small = Ring { points: path([500, 0, 502, 0, 501, 5]) }
  expect_same_verdict([District { name: "A", rings: [long, small] }], 0)
}
