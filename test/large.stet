// Packs maps of a real size, and shapes that would be slow if any step took quadratic time.

import onemap { District, Point, Ring }

import ../demo/country

fn check(holds: Bool, what: Str) {
  if not holds { panic("expected that {what}") }
}

fn points_in(districts: [District]) -> Int {
  districts.sum(district => district.rings.sum(ring => ring.points.size))
}

fn try_map(title: Str, take given: List<District>) {
  start = Clock.monotonic()
  districts = onemap.add_missing_points(given)
  atlas = onemap.open_bytes(onemap.pack(districts))
  names = atlas.names()
  check(atlas.outlines(names, :full).districts == districts, "full detail restores {title}")

  covered = atlas.outlines(names, :budget(points_in(districts)))
  check(covered.detail is :full and covered.districts == districts, "a budget can cover {title}")

  least = points_in(atlas.outlines(names, :tolerance(1 << 40)).districts)
  budget = least + (points_in(districts) - least) / 3
  drawn = atlas.outlines(names, :budget(budget))
  check(budget - 1 <= points_in(drawn.districts) <= budget, "{title} spends its budget")

  kept = Set.of(drawn.districts.flat_map(each => each.rings.flat_map(ring => ring.points)))
  edge = atlas.outer_edge(names, drawn.detail).rings
  check(not edge.is_empty(), "{title} has an edge")
  check(edge.all(ring => ring.points.all(point => kept.has(point))), "the edge fits {title}")
  Console.print(
    "{title}: {points_in(districts).with_commas()} points in {Clock.monotonic() - start}"
  )
}

// Returns one district, whose ring follows the curve and comes back by a corner far below it.
fn island(size: Size, curve: fn(Int) -> (Int, Int)) -> List<District> {
  var points = List.filled_by(size, i => {
    (x, y) = curve(i)
    Point { x: i32(x), y: i32(y) }
  })

  points.push(Point { x: 7, y: -1_000_000_007 })
  [District { name: "Island", rings: [Ring { points }] }]
}

fn main() {
  try_map("a country", country.make(56, 56, 8, 1))
  try_map("many small districts", country.make(200, 200, 1, 2))
  try_map("a straight line", island(1_000_000, i => (i, 0)))
  try_map("a staircase", island(1_000_000, i => (i / 2, (i + 1) / 2)))
  try_map("a widening zigzag", island(1_000_000, i => (i, if i % 2 == 0 { i } else { -i })))
  try_map("a square spiral", island(1_000_000, i => [(i, i), (-i, i), (-i, -i), (i, -i)][i % 4]))
}
