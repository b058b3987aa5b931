import io
import system { FakeDisk }

import ./core/samples { Scribbles, enclave, path, scribbled, twins }

fn read_back(file: [u8]) -> List<District> {
  atlas = open_bytes(file.list())
  atlas.outlines(atlas.names(), :full).districts
}

fn restored(districts: [District]) -> List<District> { read_back(pack(districts)) }

test "full detail restores the original outlines" {
  for districts in [twins(), enclave(), [], [District { name: "", rings: [] }]] {
    expect restored(districts) == districts
  }
}

test "full detail restores rings that touch, cross and repeat" (scribbles: Scribbles) {
  expect restored(scribbled(scribbles)) == scribbled(scribbles)
}

test "full detail restores any coordinates" (points: List<Point>, is_hole: Bool) {
  ring = Ring { points: points + path([-0x8000_0000, 5, 0x7fff_ffff, 7, 6, 0x7fff_ffff]), is_hole }
  districts = add_missing_points([District { name: "A", rings: [ring] }])
  expect restored(districts) == districts
}

test "districts come back in the order that they're named" {
  atlas = open_bytes(pack(twins()))
  expect atlas.outlines(["East", "West", "East"], :full).districts
    == [twins()[1], twins()[0], twins()[1]]
  expect atlas.outlines([], :full).districts == []
  expect atlas.outlines(["West", "North"], :full) fails BadRequest.unknown_district("North")
}

test "a file on disk is a source" with Fs, Disk, FileInfo, FileControl = FakeDisk.new() {
  io.save("twins.onemap", pack(twins()))
  expect open(io.open("twins.onemap")).outlines(["East"], :full).districts == [twins()[1]]

  // This header claims an index of 2^50 bytes.
  io.save("liar.onemap", concat(["ONEMAP", [1, 0], [0, 0, 0, 0, 0, 0, 4, 0]]))
  expect open(io.open("liar.onemap")) fails BadFile.truncated
}

test "a file in memory only has pages if its caller chooses them" {
  expect open_bytes(pack(twins())).reader.page_size == 1
  expect open_bytes(pack(twins()), page_size: 64).reader.page_size == 64
}

test "a file that's cut short anywhere doesn't give full detail" {
  file = pack(twins())
  for size in 0..file.size { expect read_back(file[..size]) fails BadFile.truncated }
}

test "a tolerance drops the smaller bends" {
  atlas = open_bytes(pack(twins()))
  west = atlas.outlines(["West"], :tolerance(each(3, 29))).districts[0]
  expect west.rings[0].points == path([100, 0, 130, 40, 100, 100, 0, 100, 0, 0])
  east = atlas.outlines(["East"], :tolerance(2)).districts[0]
  expect east.rings[0].points == path([100, 100, 112, 70, 130, 40, 100, 0, 200, 0, 200, 100])
}

test "an edge can be drawn on top of a budget's answer, at the detail that it reached" {
  atlas = open_bytes(pack(twins()))
  expect atlas.outlines(["West"], :tolerance(5)).districts[0].rings[0].points.size == 5
  map = atlas.outlines(atlas.names(), :budget(10))
  expect atlas.outer_edge(["West", "East"], map.detail).rings[0].points.size == 6
}

test "an island is still a triangle at the largest tolerance" {
  city = open_bytes(pack(enclave())).outlines(["City"], :tolerance(1 << 56)).districts[0]
  expect city.rings[0].points.size == 3
}

fn window(left: i32, bottom: i32, right: i32, top: i32) -> Bounds {
  Bounds { low: Point { x: left, y: bottom }, high: Point { x: right, y: top } }
}

test "a region's bounds cover all of its rings" {
  atlas = open_bytes(pack(twins() + [District { name: "Empty", rings: [] }]))
  expect atlas.bounds(["West"]) == window(0, 0, 130, 100)
  expect atlas.bounds(["East", "Empty", "West"]) == window(0, 0, 200, 100)
  expect atlas.bounds(["Empty"]) is none and atlas.bounds([]) is none
  expect atlas.bounds(["North"]) fails BadRequest.unknown_district("North")
}

test "a window finds the districts that reach it" {
  atlas = open_bytes(pack(twins() + [District { name: "Empty", rings: [] }]))
  expect atlas.names_in(window(10, 10, 99, 20)) == ["West"]
  expect atlas.names_in(window(130, 100, 500, 500)) == ["West", "East"]
  expect atlas.names_in(window(131, -5, 500, 500)) == ["East"]
  expect atlas.names_in(window(0, 101, 500, 500)) == []
}

test "a failure's message says where the problem is, and what to do" {
  message = "{BadMap.missing_point("Long", Point { x: 8, y: 10 })}"
  expect message.contains("Long passes (8, 10)") and message.contains("add_missing_points")
  expect "{BadFile.unknown_version(3)}" == "the file has version 3 of the format, and not 1 or 2"
  expect "{BadRequest.budget_too_small(12)}" == "the coarsest drawing of this region has 12 points"
}
