// Packs maps of a real size, and shapes that would be slow if any step took quadratic time.

import onemap { Detail, District, Point, Ring }

import ../demo/country
import ../tests/common { atlas_of, coarsest, island, parallel_strips, ways_of }

fn check(holds: Bool, what: Str) {
  if not holds { panic("expected that {what}") }
}

fn points_in(districts: [District]) -> Int {
  districts.sum(district => district.rings.sum(ring => ring.points.size))
}

fn try_map(title: Str, take given: List<District>) {
  start = Clock.monotonic()
  districts = onemap.add_missing_points(given)
  atlas = atlas_of(districts)
  names = atlas.names()
  check(atlas.outlines(names, :full).districts == districts, "full detail restores {title}")

  covered = atlas.outlines(names, :budget(points_in(districts)))
  check(covered.detail is :full and covered.districts == districts, "a budget can cover {title}")

  least = points_in(atlas.outlines(names, coarsest).districts)
  budget = least + (points_in(districts) - least) / 3
  drawn = atlas.outlines(names, :budget(budget))
  check(budget - 1 <= points_in(drawn.districts) <= budget, "{title} spends its budget")

  for detail in [coarsest, :tolerance(3000), :tolerance(100), drawn.detail] {
    check(
      ways_of(atlas.outlines(names, detail).districts) == ways_of(districts),
      "{title} is the right way out",
    )
  }

  kept = Set.of(drawn.districts.flat_map(each => each.rings.flat_map(ring => ring.points)))
  edge = atlas.outer_edge(names, drawn.detail).rings
  check(not edge.is_empty(), "{title} has an edge")
  check(edge.all(ring => ring.points.all(point => kept.has(point))), "the edge fits {title}")
  Console.print(
    "{title}: {points_in(districts).with_commas()} points in {Clock.monotonic() - start}"
  )
}

// Returns strips that are one unit high, and have this many points along each side.
fn strips(count: Size, size: Size, curve: fn(Int) -> Int) -> List<District> {
  parallel_strips(count, List.filled_by(size, curve), 100, 1)
}

// The budget has to leave out this many rings, and restore the rest.
fn try_specks(title: Str, districts: [District], speck_size: Size, left_out: Size) {
  start = Clock.monotonic()
  atlas = atlas_of(districts)
  names = atlas.names()
  drawn = atlas.outlines(names, :budget(points_in(districts)), speck_size)
  check(drawn.left_out == left_out, "{title} has {left_out} specks, and not {drawn.left_out}")
  for number, district in districts {
    var rest = drawn.districts[number].rings[..]
    for ring in district.rings {
      if rest.first() == ring { rest = rest[1..] }
    }

    check(rest.is_empty(), "the rest of {title} is as it was packed")
  }

  count = districts.sum(district => district.rings.size) - left_out
  check(ways_of(drawn.districts).size == count, "{title} keeps its other rings")
  coarse = atlas.outlines(names, coarsest, speck_size)
  check(ways_of(coarse.districts) == ways_of(drawn.districts), "any detail of {title} has those")
  edge = atlas.outer_edge(names, coarse.detail)
  check(edge.rings.size == count and edge.left_out == left_out, "so does the edge of {title}")
  Console.print("{title}: {left_out.with_commas()} specks in {Clock.monotonic() - start}")
}

// No two of the islets are equally large, so each three points of the budget keep one more.
fn try_fitting(count: Size, kept: Size) {
  islets = List.filled_by(
    count,
    i => square(1 + i * 7919 % count, i % 300 * 2 * count, i / 300 * 2 * count),
  )
  atlas = atlas_of(with_towns(islets, []))
  (budget, start) = (Detail.budget(3 + 3 * kept), Clock.monotonic())
  drawn = atlas.outlines(atlas.names(), budget, fit: true)
  edge = atlas.outer_edge(atlas.names(), budget, fit: true)
  Console.print("{count.with_commas()} sizes of islet: fitted in {Clock.monotonic() - start}")

  check(
    drawn == atlas.outlines(atlas.names(), coarsest, count - kept + 1),
    "the smallest islets go",
  )
  check(
    drawn.left_out == count - kept and points_in(drawn.districts) == 3 + 3 * kept,
    "no more islets go than have to",
  )
  check(
    edge.detail == drawn.detail and edge.left_out == drawn.left_out,
    "the edge has the same islets",
  )
}

fn ring_of(corners: [(Int, Int)]) -> Ring {
  Ring { points: corners.map(((x, y)) => Point { x: i32(x), y: i32(y) }) }
}

fn square(size: Int, x: Int, y: Int) -> Ring {
  ring_of([(x, y), (x + size, y), (x + size, y + size), (x, y + size)])
}

// Returns a district with these rings and a far-off mainland, and a district for each town.
fn with_towns(rings: [Ring], towns: [Ring]) -> List<District> {
  mainland = square(900_000_000, 1_000_000_000, 0)
  List.filled_by(towns.size, i => District { name: "{i}", rings: [towns[i]] })
    + [District { name: "Mainland", rings: rings.list() + [mainland] }]
}

fn try_islets() {
  // Every fifth islet has a town on it, and so stays. Those have enough points to be restored in
  // waves.
  islets = List.filled_by(100_000, i => {
    (x, y) = (i % 300 * 100, i / 300 * 100)
    ring_of(List.filled_by(30, k => (x + k, y + k % 2)) + [(x + 30, y + 30), (x, y + 30)])
  })

  towns = List.filled_by(20_000, i => square(5, 5 * i % 300 * 100 + 9, 5 * i / 300 * 100 + 9))
  try_specks("a sea of islets", with_towns(islets, towns), 31, 80_000)

  nested = List.filled_by(100_000, i => square(20 * i + 10, -10 * i, -10 * i))
  try_specks("nested islands", with_towns(nested, [square(2, 400_002, 0)]), 1 << 40, 40_000)

  // The towns are all between the teeth, but for one that's added near each end.
  teeth = List.filled_by(50_000, i => {
    [(0, 0), (999_000, 999_000), (999_040, 999_000), (40, 0)]
      .map(((x, y)) => (x + 100 * i, y))
      .list()
  })

  between = List.filled_by(50_000, i => {
    y = 10 + i * 7919 % 998_000
    square(5, 100 * i + 60 + y, y)
  })

  on_tooth = between + [square(5, 700_010, 500_000), square(5, 5_300_010, 500_000)]
  comb = ring_of(teeth.flatten() + [(5_000_000, -1000), (0, -1000)])
  try_specks("a slanted comb", with_towns([comb], between), 1 << 40, 1)
  try_specks("a slanted comb with towns", with_towns([comb], on_tooth), 1 << 40, 0)
  try_specks(
    "slanted reefs",
    with_towns(teeth.map(tooth => ring_of(tooth)), on_tooth),
    1 << 40,
    49_998,
  )
}

fn main() {
  try_islets()
  try_fitting(100_000, 332)
  try_map("a country", country.make(56, 56, 8, 1))
  try_map("many small districts", country.make(200, 200, 1, 2))
  try_map("a straight line", island(1_000_000, i => (i, 0)))
  try_map("a staircase", island(1_000_000, i => (i / 2, (i + 1) / 2)))
  try_map("a widening zigzag", island(1_000_000, i => (i, if i % 2 == 0 { i } else { -i })))
  try_map("a square spiral", island(1_000_000, i => [(i, i), (-i, i), (-i, -i), (i, -i)][i % 4]))
  try_map("a thin comb", strips(1, 500_000, i => i % 2 * i * 10))
  try_map("thin combs side by side", strips(4, 100_000, i => i % 2 * i * 10))
  try_map("thin arches side by side", strips(4, 100_000, i => i * (100_000 - i) / 10))
  try_map("many thin strips side by side", strips(2000, 200, i => i * i * 7919 % 1009))
}
