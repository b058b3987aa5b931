// Packs long, thin districts side by side, and compares the time with that for the same ones when
// they're wide. A limit in seconds would depend on the machine.

import onemap { District, Point, Ring }

// It's about 10 on four cores. If reranking took quadratic time, it would be hundreds.
const most_slowdown = 60

// Returns three strips on top of each other, each `height` high, that all follow the curve.
fn strips(curve: [Int], height: Int) -> List<District> {
  lines = List.filled_by(4, k => {
    List.filled_by(curve.size, i => Point { x: i32(i), y: i32(curve[i] + height * k) })
  })

  List.filled_by(3, k => District {
    name: "{k}",
    rings: [Ring { points: lines[k] + lines[k + 1].reversed() }],
  })
}

fn timed_pack(districts: [District]) -> (List<u8>, Duration) {
  start = Clock.monotonic()
  bytes = onemap.pack(districts)
  (bytes, Clock.monotonic() - start)
}

fn is_counterclockwise(ring: [Point]) -> Bool {
  var area = i128(0)
  for i, a in ring {
    b = ring[(i + 1) % ring.size]
    area += (i128(a.x) - b.x) * (i128(a.y) + b.y)
  }

  area > 0
}

fn try_curve(title: Str, size: Size, curve: fn(Int) -> Int) {
  heights = List.filled_by(size, curve)
  (_, usual) = timed_pack(strips(heights, 100_000_000))
  districts = strips(heights, 2)
  (bytes, time) = timed_pack(districts)
  Console.print("{title}: packed in {time}, against {usual} when wide")
  if time > usual * most_slowdown { panic("{title} took too long") }

  atlas = onemap.open_bytes(bytes)
  if atlas.outlines(atlas.names(), :full).districts != districts { panic("{title} has changed") }
  for tolerance in [1_000_000, 30_000_000, 1_000_000_000] {
    for drawn in atlas.outlines(atlas.names(), :tolerance(tolerance)).districts {
      if not is_counterclockwise(drawn.rings[0].points) { panic("{title} has turned over") }
    }
  }
}

fn main() {
  try_curve("a widening zigzag", 1_000_000, i => 200 * i * (i % 2))

  // Each of these loses its teeth one by one too. Those that curve have hulls with many corners.
  size = 400_000
  try_curve("a narrowing zigzag", size, i => 200 * (size - i) * (i % 2))
  try_curve("a saw", size, i => 200 * i * (i % 3))
  try_curve("a zigzag that curves up", size, i => i * i / 500 * (i % 2))
  try_curve("a zigzag that curves down", size, i => (i << 38).isqrt() * (i % 2))
}
