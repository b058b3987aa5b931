// Groups' edges on maps whose districts touch themselves, or repeat or unite others.

import onemap { Atlas, Detail, District, InMemory, Ring }

import ../core/plain { twice_area }
import ../core/samples { district, path }
import ./common { atlas_of, coarsest }
import ./judge { is_rotation }

// Returns twice the areas of the edge's outer ring and its hole, which have to be all of it.
fn areas_of(rings: [Ring]) -> (i128, i128) {
  [outer, hole] = rings.sorted_by(ring => ring.is_hole) else panic("the edge has two rings")
  expect not outer.is_hole and hole.is_hole
  (twice_area(outer.points), twice_area(hole.points))
}

// A and B both pass (30, 10) twice, and all three meet at (20, y).
fn chessboard(y: i32) -> List<District> {
  first: List<i32> = [0, 0, 10, 0, 10, 10, 10, 20, 30, 20, 30, 10, 20, y, 20, 0, 30, 0]
  rest: List<i32> = [30, 10, 40, 10, 40, 30, 0, 30]
  [
    district("A", [10, 10, 20, y, 30, 10, 30, 0, 40, 0, 40, 10, 30, 10, 30, 20, 10, 20]),
    district("B", first + rest),
    district("C", [10, 0, 20, 0, 20, y, 10, 10]),
  ]
}

test "a hole stays clockwise where two rings each touch themselves at one point" {
  (y, hole_area) = each((i32(12), -180), (i32(10), -200))
  atlas = atlas_of(chessboard(y))
  expect areas_of(atlas.outer_edge(["B", "C"], :full).rings) == (2 * 1100, 2 * hole_area)

  least = atlas.outer_edge(["B", "C"], :tolerance(1000)).rings.sum(ring => ring.points.size)
  budgets = List.filled_by(20, more => Detail.budget(least + more))
  for detail in budgets + [Detail.tolerance(10), :tolerance(1000)].list() {
    (outer, hole) = areas_of(atlas.outer_edge(["B", "C"], detail).rings)
    expect outer > 0 and hole < 0
  }
}

// There's a lake between the three counties. The capital is all of the west.
fn counties_and_capital() -> List<District> {
  west = district("west", [0, 0, 100, 0, 100, 90, 50, 50, 0, 50])
  [
    district("north", [0, 50, 50, 50, 100, 110, 150, 50, 200, 50, 200, 150, 0, 150]),
    west,
    District { ..west, name: "capital" },
    district("east", [100, 0, 200, 0, 200, 50, 150, 50, 100, 90]),
  ]
}

fn in_any_order(take districts: List<District>) -> List<District> {
  for i in 1..districts.size { districts.swap(i, each(0..=i)) }
  districts
}

// The lake's three junctions run the wrong way without its fourth point.
fn expect_whole_lake(atlas: Atlas<InMemory>, names: [Text]) {
  for detail in [Detail.full, :tolerance(10), :tolerance(100), coarsest, :budget(13)] {
    holes = atlas.outer_edge(names, detail).rings.filter(ring => ring.is_hole)
    expect holes is [lake] and is_rotation(lake.points, path([50, 50, 100, 110, 150, 50, 100, 90]))
  }
}

test "a hole stays clockwise when another district repeats one of the group's" {
  atlas = atlas_of(in_any_order(counties_and_capital()))
  expect_whole_lake(atlas, ["north", "west", "east"])
  expect_whole_lake(atlas, ["north", "capital", "east"])
}

test "a hole stays clockwise when another district is two of the group's put together" {
  south = district("south", [0, 0, 100, 0, 200, 0, 200, 50, 150, 50, 100, 90, 50, 50, 0, 50])
  atlas = atlas_of(in_any_order(counties_and_capital() + [south]))
  expect_whole_lake(atlas, ["north", "south"])
  expect_whole_lake(atlas, ["north", "west", "east"])
}
