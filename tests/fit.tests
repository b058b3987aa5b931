// Small maps, worked by hand, that are made to fit a budget.

import onemap { BadRequest, Detail, District, Ring }

import ../core/samples { host_and_guests, older_shore, path, shore, square }
import ./common { atlas_of, coarsest }
import ./judge { points_of }

// Expects three points of each of just these rings of the shore, and that the rest are counted.
fn expect_triangles(budget: Size, speck_size: Size, kept: [Int]) {
  answer = atlas_of(shore()).outlines(["shore"], :budget(budget), speck_size, fit: true)
  rings = answer.districts[0].rings
  expect rings.size == kept.size and answer.left_out == 4 - kept.size
  for i, ring in rings {
    original = shore()[0].rings[kept[i]]
    expect ring.points.size == 3 and ring.points.all(point => original.points.has(point))
    expect ring.is_hole == original.is_hole
  }
}

test "a budget that's enough gives what it does without asking to fit" {
  atlas = atlas_of(shore())
  budget = Detail.budget(each(12, 14, 1000))
  answer = atlas.outlines(["shore"], budget, fit: true)
  expect answer == atlas.outlines(["shore"], budget) and answer.left_out == 0
}

test "the smallest rings go first, until none can" {
  expect_triangles(9, 0, [0, 2, 3])
  expect_triangles(6, 0, [0, 2])
  expect_triangles(3, 0, [0])

  atlas = atlas_of(shore())
  expect atlas.outlines(["shore"], :budget(2), fit: true) fails BadRequest.budget_too_small(3)
  expect atlas.outlines(["shore"], :budget(9)) fails BadRequest.budget_too_small(12)
}

test "a size that's given is kept if it's enough, and raised if it isn't" {
  atlas = atlas_of(shore())
  answer = atlas.outlines(["shore"], :budget(9), 21, fit: true)
  expect answer.districts[0].rings == [shore()[0].rings[0], shore()[0].rings[2]]
  expect answer.left_out == 2 and answer == atlas.outlines(["shore"], :budget(9), 21)

  expect_triangles(6, 11, [0, 2])
  expect atlas.outlines(
    ["shore"],
    :budget(2),
    each(11, 1 << 56),
    fit: true,
  ) fails BadRequest.budget_too_small(3)
}

test "asking to fit does nothing with any other detail" {
  atlas = atlas_of(shore())
  detail: Detail = each(:tolerance(5000), :full, atlas.outlines(["shore"], :budget(13)).detail)
  answer = atlas.outlines(["shore"], detail, fit: true)
  expect answer.districts[0].rings.size == 4 and answer == atlas.outlines(["shore"], detail)
  expect atlas.outer_edge(["shore"], detail, fit: true) == atlas.outer_edge(["shore"], detail)
}

test "what's left over isn't spent on points that a larger budget would take away" {
  expect_triangles(each(10, 11), 0, [0, 2, 3])
  expect_triangles(each(7, 8), each(0, 11), [0, 2])
  expect_triangles(each(4, 5), 0, [0])
}

fn triangle(size: i32, x: i32) -> Ring { Ring { points: path([x, 0, x + size, 0, x, size]) } }

test "rings that are equally large go together" {
  rings = [triangle(1000, 0), triangle(10, 1100), triangle(20, 1200), triangle(10, 1300)]
  (budget, kept): (Size, List<Int>) = each((12, [0, 1, 2, 3]), (11, [0, 2]), (6, [0, 2]), (5, [0]))
  answer = atlas_of([District { name: "cay", rings }]).outlines(["cay"], :budget(budget), fit: true)
  expect answer.districts[0].rings == kept.map(i => rings[i]) and answer.left_out == 4 - kept.size
}

test "a thin ring costs all the points that keep it the right way out" {
  thin = Ring { points: path([70, 10, 0, 90, 20, 70, 30, 40, 90, 20]) }
  atlas = atlas_of([District { name: "A", rings: [square(1000, 200, 0), thin, square(5, 100, 0)] }])
  drawn = atlas.outlines(["A"], coarsest).districts[0]
  expect drawn.rings.map(ring => ring.points.size) == [3, 5, 3]

  (budget, left_out) = each((11, 0), (10, 1), (8, 1), (7, 2))
  expect atlas.outlines(["A"], :budget(budget), fit: true).left_out == left_out
}

test "an exclave goes with its hole, and a district's only ring stays with its own" {
  atlas = atlas_of(host_and_guests())
  answer = atlas.outlines(atlas.names(), :budget(12), fit: true)
  expect answer.districts.map(district => district.rings.size) == [2, 1, 1] and answer.left_out == 2
  expect not points_of(answer.districts).any(point => 200 <= point.x <= 210)

  host = atlas.outer_edge(["host"], answer.detail)
  expect host.rings.map(ring => ring.is_hole) == [false, true] and host.left_out == 1
  expect host.rings[1].points.all(point => square(10, 100, 100).points.has(point))
  expect atlas.outlines(atlas.names(), :budget(11), fit: true) fails BadRequest.budget_too_small(12)
}

test "an edge only pays for its own rings" {
  atlas = atlas_of(host_and_guests())
  east = atlas.outer_edge(["east"], :budget(3), fit: true)
  expect east.rings.map(ring => ring.points.size) == [3] and east.left_out == 1

  both: List<Text> = ["host", "east"]
  edge = atlas.outer_edge(both, :budget(7), fit: true)
  expect edge == atlas.outer_edge(both, :budget(7)) and edge.left_out == 0
  expect atlas.outer_edge(both, :budget(6), fit: true) fails BadRequest.budget_too_small(7)
}

test "the detail carries the smallest size that's enough to other districts" {
  rings = [square(1000, 5000, 0), square(10, 6100, 0), square(11, 6200, 0)]
  atlas = atlas_of(shore() + [District { name: "far", rings }])
  far = atlas.outlines(["far"], atlas.outlines(["shore"], :budget(9), fit: true).detail)
  expect far.districts[0].rings.map(ring => ring.points[0].x) == [5000, 6200] and far.left_out == 1
}

test "a ring can go that's as wide as a map can be" {
  (low, high) = (i32.min_value(), i32.max_value())
  reef = Ring { points: path([low, -9, high, -9, 0, -8]) }
  atlas = atlas_of([District { name: "A", rings: [reef, square(1_000_000, 0, 0)] }])
  expect atlas.outlines(["A"], :budget(3), fit: true).left_out == 1
}

test "an older file answers if the budget is enough, and otherwise has to be packed again" {
  older = onemap.open_bytes(older_shore())
  expect older.outlines(["shore"], :budget(12), fit: true) == older.outlines(["shore"], :budget(12))
  expect older.outlines(
    ["shore"],
    :budget(each(9, 2)),
    fit: true,
  ) fails BadRequest.too_old_for_specks
  expect older.outlines(["shore"], :budget(12), 11, fit: true) fails BadRequest.too_old_for_specks

  expect older.outer_edge(["shore"], :budget(12), fit: true)
    == older.outer_edge(["shore"], :budget(12))
  expect older.outer_edge(["shore"], :budget(9), fit: true) fails BadRequest.too_old_for_specks
}
