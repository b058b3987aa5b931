// Packs long, thin districts side by side, and compares the time with that for the same ones when
// they're wide. A limit in seconds would depend on the machine.

import onemap { District }

import ../tests/common { parallel_strips, ways_of }

// It's about 10 on four cores. If reranking took quadratic time, it would be hundreds.
const most_slowdown = 60

fn timed_pack(districts: [District]) -> (List<u8>, Duration) {
  start = Clock.monotonic()
  bytes = onemap.pack(districts)
  (bytes, Clock.monotonic() - start)
}

fn try_curve(title: Str, size: Size, curve: fn(Int) -> Int) {
  heights = List.filled_by(size, curve)
  (_, usual) = timed_pack(parallel_strips(3, heights, 1, 100_000_000))
  districts = parallel_strips(3, heights, 1, 2)
  (bytes, time) = timed_pack(districts)
  Console.print("{title}: packed in {time}, against {usual} when wide")
  if time > usual * most_slowdown { panic("{title} took too long") }

  atlas = onemap.open_bytes(bytes)
  if atlas.outlines(atlas.names(), :full).districts != districts { panic("{title} has changed") }
  for tolerance in [1_000_000, 30_000_000, 1_000_000_000] {
    drawn = atlas.outlines(atlas.names(), :tolerance(tolerance)).districts
    if ways_of(drawn) != [1, 1, 1] { panic("{title} has turned over") }
  }
}

fn main() {
  try_curve("a widening zigzag", 1_000_000, i => 200 * i * (i % 2))

  // Each of these loses its teeth one by one too. Those that curve have hulls with many corners.
  size = 400_000
  try_curve("a narrowing zigzag", size, i => 200 * (size - i) * (i % 2))
  try_curve("a saw", size, i => 200 * i * (i % 3))
  try_curve("a zigzag that curves up", size, i => i * i / 500 * (i % 2))
  try_curve("a zigzag that curves down", size, i => (i << 38).isqrt() * (i % 2))
}
