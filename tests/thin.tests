// Districts and gaps that are thinner than the tolerance.

import onemap { Atlas, BadRequest, Detail, District, InMemory, Point, Ring }
import random

import ../core/plain { twice_area }
import ../core/plain_pack
import ../core/samples { district, path }
import ./common { atlas_of, huge_tolerance, parallel_strips, strips_between }
import ./judge { is_rotation }

fn outline(atlas: Atlas<InMemory>, name: Str, detail: Detail) -> List<Point> {
  atlas.outlines([name], detail).districts[0].rings[0].points
}

// The junction of all three is at (10, y).
fn strip_and_two_squares(y: i32) -> List<District> {
  [
    district("a", [0, 0, 20, 0, 20, 10, 10, y, 0, 10]),
    district("b", [0, 10, 10, y, 10, 20, 0, 20]),
    district("c", [10, y, 20, 10, 20, 20, 10, 20]),
  ]
}

test "a district whose junctions are in line keeps one more point" {
  atlas = atlas_of(strip_and_two_squares(10))
  a = outline(atlas, "a", :tolerance(99))
  expect a.size == 4 and a.starts_with(path([20, 10, 10, 10, 0, 10])) and twice_area(a) == 200
  expect outline(atlas, "b", :tolerance(99)) == path([0, 10, 10, 10, 10, 20])
  expect outline(atlas, "c", :tolerance(99)) == path([10, 10, 20, 10, 10, 20])
  expect atlas.outlines(["a", "b", "c"], :budget(9)) fails BadRequest.budget_too_small(10)
}

test "a district whose junctions bend inward keeps its direction" {
  var districts = strip_and_two_squares(8)
  is_clockwise = each(false, true)
  if is_clockwise { districts[0].rings[0].points.reverse() }
  a = outline(atlas_of(districts), "a", :tolerance(99))
  expect a.size == 4 and twice_area(a) == if is_clockwise { -160 } else { 160 }
}

fn island() -> District {
  district("island", [30, 10, 80, 90, 70, 20, 100, 90, 80, 100])
}

fn details(least_budget: Size, most_budget: Size) -> List<Detail> {
  List.filled_by(121, tolerance => Detail.tolerance(tolerance))
    + List.filled_by(most_budget - least_budget + 1, more => Detail.budget(least_budget + more))
}

test "an island doesn't turn over between two details at which it's right" {
  atlas = atlas_of([island()])
  for detail in details(3, 6) {
    expect twice_area(outline(atlas, "island", detail)) > 0
    expect atlas.outer_edge(["island"], detail).rings is [edge] and twice_area(edge.points) > 0
  }

  expect outline(atlas, "island", :tolerance(20)).size == 5
}

test "an enclave's hole stays clockwise, with just the enclave's points" {
  hole = Ring { points: island().rings[0].points.reversed(), is_hole: true }
  outer = Ring { points: path([0, 0, 200, 0, 200, 200, 0, 200]) }
  atlas = atlas_of([island(), District { name: "land", rings: [outer, hole] }])
  for detail in details(9, 15) {
    both = atlas.outlines(["island", "land"], detail)
    drawn = both.districts[1].rings[1].points
    expect twice_area(drawn) < 0
    expect is_rotation(drawn.reversed(), both.districts[0].rings[0].points)
    expect atlas.names().map(name => atlas.outlines([name], both.detail).districts[0])
      == both.districts
  }
}

test "a lake between districts stays a hole, and its shore keeps its area" {
  atlas = atlas_of([
    district("b", [-10, 10, 0, 10, 10, 8, 10, 20, -10, 20]),
    district("c", [10, 8, 20, 10, 30, 10, 30, 20, 10, 20]),
    district("d", [-10, 10, 10, -90, 30, 10, 20, 10, 20, 0, 0, 0, 0, 10]),
  ])

  rings = atlas.outer_edge(["b", "c", "d"], :tolerance(99)).rings
  expect rings.map(ring => ring.is_hole).sorted() == [false, true]
  lake = (try rings.first_where(ring => ring.is_hole)).points
  expect lake.size == 4 and twice_area(lake) == -160
  expect lake.filter(point => point.y == 0)
    == outline(atlas, "d", :tolerance(99)).filter(point => point.y == 0)
  expect twice_area(outline(atlas, "d", :tolerance(120))) > 0
}

test "a bow tie has no area to keep" {
  bow = district("bow", [0, 0, 10, 10, 10, 0, 0, 10])
  expect outline(atlas_of([bow]), "bow", :tolerance(99)) == path([0, 0, 10, 10, 10, 0])
  expect outline(atlas_of([bow]), "bow", :full) == bow.rings[0].points
}

type Shape = walk | noise | zigzag | comb | arch

// Returns strips on top of each other, each 2 to 4 high, that all follow one line of 600 points.
fn ribbons(shape: Shape, count: Size, seed: Int) -> List<District> {
  var rng = random.new(seed), y = 0
  middle = List.filled_by(600, i => {
    y = match shape {
      :walk => y + rng.between(-300, 300)
      :noise => rng.below(2000)
      :zigzag => i % 2 * 1000
      :comb => i % 2 * i * 30
      :arch => i * (600 - i)
    }

    y
  })

  strips_between(List.filled_by(count + 1, k => {
    List.filled_by(600, i => Point { x: i32(100 * i), y: i32(middle[i] + 3 * k + rng.below(2)) })
  }))
}

fn size_at(atlas: Atlas<InMemory>, tolerance: Size) -> Int {
  judge.points_of(atlas.outlines(atlas.names(), :tolerance(tolerance)).districts).size
}

test "a long, thin ring keeps few more points than its tolerance needs" {
  districts = ribbons(each(Shape.all), 1, each(0..4))
  (atlas, first) = (atlas_of(districts), onemap.open_bytes(plain_pack.pack(districts)))
  expect size_at(atlas, huge_tolerance) <= 4
  for bits in 0..18 {
    expect twice_area(outline(atlas, "0", :tolerance(1 << bits))) > 0
    expect size_at(atlas, 1 << bits) <= size_at(first, 1 << bits) * 3 / 2 + 4
  }
}

test "thin rings side by side keep at most 2% of their points at the coarsest detail" {
  count = each(2, 3, 6)
  atlas = atlas_of(ribbons(each(Shape.all), count, each(0..2)))
  expect size_at(atlas, huge_tolerance) <= size_at(atlas, 0) / 50
}

test "steep zigzags side by side keep to their tolerance, though they're measured by their hulls" {
  curve = each(0, 1)
  districts = parallel_strips(3, List.filled_by(6000, i => i % 2 * i * (200 + curve * i)), 1, 2)
  atlas = atlas_of(districts)
  for tolerance in [5000, 500_000, 700_000, 1_100_000, 10_000_000, 30_000_000] {
    judge.expect_within(
      tolerance,
      districts,
      atlas.outlines(atlas.names(), :tolerance(tolerance)).districts,
    )
  }
}
