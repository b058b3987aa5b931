// Requests in which several features meet, on small maps that are worked by hand.

import onemap { BadRequest, District, Point, Source }

import ../core/samples { district, path, shore, square, twins }
import ./common { atlas_of }

fn shore_and_town() -> List<District> {
  shore() + [District { name: "town", rings: [square(100, 5000, 0)] }]
}

test "a budget that covers a district gives full detail, unless it has a speck size to carry" {
  atlas = atlas_of(shore_and_town())
  covered = atlas.outlines(["town"], :budget(10)).detail
  whole = atlas.outlines(["shore"], covered, 50)
  expect covered is :full and whole.districts == shore() and whole.left_out == 0

  sized = atlas.outlines(["town"], :budget(10), 50).detail
  clean = atlas.outlines(["shore"], sized)
  expect sized is :reached(_) and clean.left_out == 2
  expect clean.districts[0].rings == [shore()[0].rings[0], shore()[0].rings[2]]
}

test "a district that's named twice is fitted twice in outlines, and once in an edge" {
  atlas = atlas_of(shore_and_town())
  twice: List<Text> = ["shore", "shore"]
  map = atlas.outlines(twice, :budget(18), fit: true)
  expect map.districts is [first, second] and first == second and map.left_out == 2
  expect map.districts[0].rings.map(ring => ring.points.size) == [3, 3, 3]
  for i, kept in [0, 2, 3] {
    expect map.districts[0].rings[i].points.all(point => shore()[0].rings[kept].points.has(point))
  }

  edge = atlas.outer_edge(twice, :budget(18), fit: true)
  expect edge.rings.map(ring => ring.points.size) == [4, 4, 4, 4]
  expect edge.detail is :full and edge.left_out == 0
  expect atlas.outlines(twice, :budget(5), fit: true) fails BadRequest.budget_too_small(6)
}

test "a fitted detail keeps its own speck size, and is the coarsest for any district" {
  atlas = atlas_of(shore_and_town())
  fitted = atlas.outlines(["shore"], :budget(9), fit: true)
  expect fitted.districts[0].rings.map(ring => ring.points[0].x) == [0, 1200, 100]
  expect atlas.outlines(["shore"], fitted.detail, 5000) == fitted
  expect atlas.outlines(["town"], fitted.detail).districts[0].rings[0].points.size == 3
}

test "an islet that a county and its state both list is never a speck, though their pond is" {
  atlas = atlas_of(shore() + [District { ..shore()[0], name: "state" }])
  answer = atlas.outlines(["shore"], :tolerance(0), 50)
  expect answer.districts[0].rings == shore()[0].rings[..3] and answer.left_out == 1
  expect atlas.outlines(["shore"], :budget(8), fit: true) fails BadRequest.budget_too_small(9)
}

test "a closed ring gets each missing point once, and stays closed" {
  squares = [i32(0), 10, 20].map(x => District { name: "{x}", rings: [square(10, x, 10)] })
  long = district("long", [30, 10, 0, 10, 0, 0, 30, 0, 30, 10])
  complete = onemap.add_missing_points([long] + squares)
  expect complete
    == [district("long", [30, 10, 20, 10, 10, 10, 0, 10, 0, 0, 30, 0, 30, 10])] + squares
  expect onemap.add_missing_points(complete) == complete

  atlas = atlas_of(complete)
  expect atlas.outer_edge(atlas.names(), :full).rings is [edge]
    and edge.points.size == 8
    and not path([10, 10, 20, 10]).any(point => edge.points.has(point))
}

// It adds 100 bytes to whatever it's asked for.
type Generous { file: List<u8> }

Generous is Source {
  fn read_range(self, at: Size, size: Size) -> List<u8>? {
    (try @file.slice(at, at + size)).list() + List.filled(100, u8(255))
  }
}

test "the extra bytes that a source returns are ignored" {
  atlas = onemap.open(Generous { file: onemap.pack(twins()) })
  expect atlas.outlines(["West", "East"], :full).districts == twins()
  expect atlas.outlines(["West"], :tolerance(5)).districts[0].rings[0].points.size == 5
}

// It gives the header and the index, and fails for anything past them.
type IndexOnly { file: List<u8> }
data Offline {}

IndexOnly is Source {
  fn read_range(self, at: Size, size: Size) -> List<u8>? fails Offline {
    if at + size > 16 + Int(@file.load_le64(8)) { fail Offline {} }
    @file[at..at + size].list()
  }
}

test "a source's own failure is passed on, by just the calls that need points" {
  atlas = onemap.open(IndexOnly { file: onemap.pack(twins()) })
  expect atlas.names() == ["West", "East"]
  expect atlas.bounds(atlas.names())?.high == Point { x: 200, y: 100 }
  expect atlas.outlines(["West"], :full) fails Offline {}
  expect atlas.outer_edge(["West", "East"], :tolerance(5)) fails Offline {}
}
