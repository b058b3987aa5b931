// A request with a budget needs memory for what it reads and for its answer, and little more.

import onemap { BadFile, District, Point, Ring }
import tasks

import ./forgery { Border, Chunk, Forgery, Node }

const home = Point { x: 0, y: 0 }

// Returns how many points are drawn. The test fails if that takes more than this much memory.
fn points_drawn(file: [u8], names: [Text], budget: Size, memory: Size) -> Int {
  tasks.isolated(limits: tasks.Limits { memory }, () => {
    drawn = onemap.open_bytes(file.list()).outlines(names, :budget(budget)).districts
    drawn.sum(district => district.rings.sum(ring => ring.points.size))
  })
}

// One district, whose ring goes round and round a loop that has these chunks.
fn coil(take chunks: List<Chunk>, turns: Size) -> List<u8> {
  ring = forgery.Ring { sides: List.filled(turns, 0) }
  Forgery {
    borders: [Border { start: home, end: home, chunks }],
    districts: [forgery.District { name: "A", rings: [ring] }],
  }.bytes()
}

test "a district that's named many times" {
  // Nearly all of a staircase's points are in one layer.
  stairs = List.filled_by(4000, i => Point { x: i32(i / 2), y: i32((i + 1) / 2) })
  ring = Ring { points: stairs + [Point { x: 7, y: -9000 }].list() }
  file = onemap.pack([District { name: "A", rings: [ring] }])
  expect points_drawn(file, List.filled(500, "A"), 5000, 4 << 20) == 5000
}

test "a ring that follows one border many times" {
  file = coil([Chunk { layer: 2, nodes: List.filled(2000, Node {}) }], 2000)
  expect points_drawn(file, ["A"], 4000, 4 << 20) == 4000
}

test "ranks that are out of order, and would put every point within the cutoff" {
  nodes = List.filled_by(2000, i => Node { rank_bits: Int(i > 0) })
  file = coil([Chunk { layer: 2, nodes }], 2000)
  expect points_drawn(file, ["A"], 4000, 4 << 20) fails BadFile.damaged
}
