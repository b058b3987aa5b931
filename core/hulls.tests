import random { Rng }

import ./plain

type Shape = noise | zigzag | steps | arch | spiral

// Returns a gauge that has its hulls, with a line and the ends of a long stretch of it.
fn sample(shape: Shape, edit rng: Rng) -> (Gauge, List<Point>, Int, Int) {
  (size, tilt) = (rng.between(least_stretch + 1, 2 * least_stretch), rng.between(-99, 99))
  var points = List.filled_by(size, i => {
    angle = F64(i) / 300.0
    (x, y) = match shape {
      :noise => (rng.below(1000), rng.below(1000))
      :zigzag => (i, i % 2 * i * 50)
      :steps => (i / 2, (i + 1) / 2)
      :arch => (i, i * (size - i))
      :spiral => (whole(angle.cos() * F64(i * 1000)), whole(angle.sin() * F64(i * 1000)))
    }

    Point { x: i32(x), y: i32(y + tilt * x / 10) }
  })

  start = rng.below(size - least_stretch)
  end = rng.between(start + least_stretch, size - 1)
  if rng.chance(0.1) { points[end] = copy points[start] }
  (Gauge { levels: levels_of(points) }, points, start, end)
}

fn whole(x: F64) -> Int { x.to_int() else panic("it's finite") }

test "a stretch strays no farther than it's measured to, and not much less" (
  shape: Shape,
  seed: u32,
) {
  var rng = random.new(seed), ranker = Ranker.new()
  var (gauge, points, start, end) = sample(shape, edit rng)
  stray = gauge.stray(points, start, end, edit ranker)
  expect points[start..end].all(point => plain.is_within(stray, point, points[start], points[end]))

  exact = ranker.stray(points[start..end + 1])
  expect if shape is :arch | :spiral {
    F64(stray - 1) <= F64(exact) * 1.4143
  } else {
    stray == exact
  }
}

test "a box is measured across the whole range of coordinates" {
  (low, high) = (i32.min_value(), i32.max_value())
  corners = [(low, low), (high, low), (high, high), (low, high)].map(((x, y)) => Point { x, y })
  hull = Hull.of(corners)
  expect hull.box_stray(corners[0], corners[1]) == (1 << 32) - 1
  expect hull.box_stray(corners[0], corners[0]) == 6_074_000_999
}
