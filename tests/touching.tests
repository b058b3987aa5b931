// Groups' edges on maps whose districts touch themselves.

import onemap { Atlas, Detail, District, InMemory, Ring }

import ../core/plain { twice_area }
import ../core/samples { district }

fn atlas_of(districts: [District]) -> Atlas<InMemory> { onemap.open_bytes(onemap.pack(districts)) }

// Returns twice the areas of the edge's outer ring and its hole, which have to be all of it.
fn areas_of(rings: [Ring]) -> (i128, i128) {
  [outer, hole] = rings.sorted_by(ring => ring.is_hole) else panic("the edge has two rings")
  expect not outer.is_hole and hole.is_hole
  (twice_area(outer.points), twice_area(hole.points))
}

// A and B both pass (30, 10) twice, and all three meet at (20, y).
fn chessboard(y: i32) -> List<District> {
  first: List<i32> = [0, 0, 10, 0, 10, 10, 10, 20, 30, 20, 30, 10, 20, y, 20, 0, 30, 0]
  rest: List<i32> = [30, 10, 40, 10, 40, 30, 0, 30]
  [
    district("A", [10, 10, 20, y, 30, 10, 30, 0, 40, 0, 40, 10, 30, 10, 30, 20, 10, 20]),
    district("B", first + rest),
    district("C", [10, 0, 20, 0, 20, y, 10, 10]),
  ]
}

test "a hole stays clockwise where two rings each touch themselves at one point" {
  (y, hole_area) = each((i32(12), -180), (i32(10), -200))
  atlas = atlas_of(chessboard(y))
  expect areas_of(atlas.outer_edge(["B", "C"], :full).rings) == (2 * 1100, 2 * hole_area)

  least = atlas.outer_edge(["B", "C"], :tolerance(1000)).rings.sum(ring => ring.points.size)
  budgets = List.filled_by(20, more => Detail.budget(least + more))
  for detail in budgets + [Detail.tolerance(10), :tolerance(1000)].list() {
    (outer, hole) = areas_of(atlas.outer_edge(["B", "C"], detail).rings)
    expect outer > 0 and hole < 0
  }
}
