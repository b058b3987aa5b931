// Small maps, worked by hand, from which specks are left out.

import onemap { BadRequest, Bounds, Detail, District, Point, Ring }

import ../core/metering { Counter, Exact, Meter }
import ../core/plain_pack
import ../core/samples { hole, host_and_guests, older_shore, path, shore, square }
import ./common { atlas_of }
import ./judge { points_of }

// Expects that the district has just these of its rings at this size, and that the rest are
// counted.
fn expect_kept(districts: [District], name: Str, speck_size: Size, kept: [Int]) {
  atlas = atlas_of(districts)
  all = atlas.outlines([name], :tolerance(0)).districts[0].rings
  answer = atlas.outlines([name], :tolerance(0), speck_size)
  expect answer.districts == [District { name, rings: kept.map(i => all[i]) }]
  expect answer.left_out == all.size - kept.size
}

test "a ring goes when its width and its height are both less than the size" {
  expect_kept(shore(), "shore", each(0, 10), [0, 1, 2, 3])
  expect_kept(shore(), "shore", 11, [0, 2, 3])
  expect_kept(shore(), "shore", each(21, 300), [0, 2])
  expect_kept(shore(), "shore", each(301, 5000, 1 << 56), [0])
}

test "full detail is the whole original, whatever the size" {
  answer = atlas_of(shore()).outlines(["shore"], :full, speck_size: 5000)
  expect answer.districts == shore() and answer.left_out == 0 and answer.detail is :full
  expect atlas_of(shore()).outer_edge(["shore"], :full, 5000)
    == atlas_of(shore()).outer_edge(["shore"], :full)
}

test "specks cost nothing" {
  atlas = atlas_of(shore())
  expect atlas.outlines(["shore"], :budget(7)) fails BadRequest.budget_too_small(12)
  expect atlas.outlines(["shore"], :budget(5), 21) fails BadRequest.budget_too_small(6)

  answer = atlas.outlines(["shore"], :budget(7), 21)
  rings = answer.districts[0].rings
  expect rings.size == 2 and rings[0] == square(1000, 0, 0) and answer.left_out == 2
  expect rings[1].points.size == 3
    and rings[1].points.all(point => shore()[0].rings[2].points.has(point))

  edge = atlas.outer_edge(["shore"], answer.detail)
  expect edge.rings == rings and edge.left_out == 2
  expect atlas.outer_edge(["shore"], :budget(7), 21) == edge
  expect atlas.outer_edge(["shore"], :budget(5), 21) fails BadRequest.budget_too_small(6)
}

test "a budget that covers all that stays gives those rings as they were packed" {
  var districts = shore()
  if each(false, true) {
    districts[0].rings[2].points =
      path([1202, 0, 1202, 300, 1202, 300, 1200, 300, 1200, 0, 1202, 0])
  }

  stay = [District { name: "shore", rings: [districts[0].rings[0], districts[0].rings[2]] }].list()
  atlas = atlas_of(districts)
  answer = atlas.outlines(["shore"], :budget(each(points_of(stay).size, 1000)), 21)
  expect answer.districts == stay and answer.left_out == 2
  expect atlas.outlines(["shore"], answer.detail) == answer
}

test "a detail keeps the size that it has, and takes one if it has none" {
  atlas = atlas_of(shore())
  answer = atlas.outlines(["shore"], each(:tolerance(0), :budget(7), :budget(1000)), 21)
  expect atlas.outlines(["shore"], answer.detail, each(0, 11, 5000)) == answer
  expect atlas.outlines(["shore"], atlas.outlines(["shore"], :budget(13)).detail, 21).left_out == 2
}

test "an enclave and its hole go or stay together" {
  expect_kept(host_and_guests(), "host", 50, [0, 1])
  expect_kept(host_and_guests(), "city", 50, [0])
  expect_kept(host_and_guests(), "east", 50, [1])

  atlas = atlas_of(host_and_guests())
  together = atlas.outlines(atlas.names(), :tolerance(0), 50)
  expect together.left_out == 2
  expect together.districts
    == atlas.names().map(name => atlas.outlines([name], :tolerance(0), 50).districts[0])
  expect atlas.outlines(atlas.names(), :budget(11), 50) fails BadRequest.budget_too_small(12)
  expect atlas.outlines(atlas.names(), :budget(11)) fails BadRequest.budget_too_small(18)
}

test "an edge only counts the specks that it would have had" {
  atlas = atlas_of(host_and_guests())
  host = atlas.outer_edge(["host"], :tolerance(0), 50)
  expect host.rings.map(ring => ring.is_hole) == [false, true] and host.left_out == 1
  expect host.rings[1].points == path([100, 100, 100, 110, 110, 110, 110, 100])
  east = atlas.outer_edge(["east"], :tolerance(0), 50)
  expect east.rings.size == 1 and east.left_out == 1
  both = atlas.outer_edge(["host", "east"], :tolerance(0), 50)
  expect both.rings.map(ring => ring.is_hole) == [false, true] and both.left_out == 0
  expect both.rings[1] == host.rings[1]
}

test "a detail carries its size from a district that has no specks" {
  atlas = atlas_of(host_and_guests())
  city = atlas.outlines(["city"], each(:tolerance(0), :budget(3), :budget(1000)), 50)
  expect city.left_out == 0 and atlas.outlines(["host", "east"], city.detail).left_out == 2
}

test "a lake stays while its island does" {
  (land, lake, island) = (square(1000, 0, 0), hole(30, 100, 100), square(10, 110, 110))
  own = [District { name: "vale", rings: [land, lake, island] }]
  expect_kept(own, "vale", 20, [0, 1])
  expect_kept(own, "vale", 50, [0])

  apart = [
    District { name: "vale", rings: [land, lake] },
    District { name: "abbey", rings: [island] },
  ]
  expect_kept(apart, "vale", 50, [0, 1])
  expect_kept(apart, "abbey", 50, [0])
}

test "a district keeps the first of its largest rings, whichever way it runs" {
  var rings: List<Ring> = [
    square(4, 0, 0),
    square(10, 100, 0),
    Ring { points: path([200, 0, 220, 0, 220, 5, 200, 5]) },
  ]
  if each(false, true) { rings[1].points.reverse() }
  expect_kept([District { name: "atoll", rings }], "atoll", 50, [1])
}

test "a ring that shares a side or a corner stays" {
  districts = [
    District {
      name: "p",
      rings: [square(1000, 0, 0), square(5, 1100, 0), square(5, 1200, 0), square(5, 1205, 5)],
    },
    District { name: "q", rings: [square(1000, 2000, 0), square(5, 1105, 0)] },
  ]

  expect_kept(districts, "p", 50, [0, 1, 2, 3])
  expect_kept(districts, "q", 50, [0, 1])
}

test "a speck's points aren't read, and it's still within the bounds" with Meter = Counter {} {
  atlas = onemap.open(Exact { file: onemap.pack(shore()) })
  (speck_size, bytes) = each((0, 30), (21, 19))
  opening = Meter.reads.size
  _ = atlas.outlines(["shore"], :tolerance(0), speck_size)
  expect Meter.reads[opening..].sum(read => read.end - read.start) == bytes
  expect atlas.bounds(["shore"])
    == Bounds { low: Point { x: 0, y: 0 }, high: Point { x: 1202, y: 1000 } }
}

test "an older file draws as it did, and has to be packed again to leave out specks" {
  expect older_shore() == plain_pack.as_version_1(onemap.pack(shore()))
  (older, newer) = (onemap.open_bytes(older_shore()), atlas_of(shore()))
  expect older.outlines(["shore"], :full, each(0, 21)).districts == shore()

  detail: Detail = each(:tolerance(0), :budget(13), :budget(1000))
  expect older.outlines(["shore"], detail) == newer.outlines(["shore"], detail)
  expect older.outlines(["shore"], detail, 0) == newer.outlines(["shore"], detail)
  expect older.outlines(["shore"], detail, 21) fails BadRequest.too_old_for_specks
  expect older.outlines(
    ["shore"],
    newer.outlines(["shore"], detail, 21).detail,
  ) fails BadRequest.too_old_for_specks
  expect older.outer_edge(["shore"], detail) == newer.outer_edge(["shore"], detail)
  expect older.outer_edge(["shore"], detail, 21) fails BadRequest.too_old_for_specks
  expect "{BadRequest.too_old_for_specks}".contains("pack it again")
}
