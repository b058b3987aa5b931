// A request with a budget needs memory for what it reads and for its answer, and little more.

import onemap { BadFile, BadRequest, District, Point, Ring }
import random { Rng }
import tasks

import ../core/samples { square }
import ./forgery { Border, Chunk, Forgery, Node }

const home = Point { x: 0, y: 0 }

// Returns how many points are drawn. The test fails if that takes more than this much memory.
fn points_drawn(
  file: [u8],
  names: [Text],
  budget: Size,
  memory: Size,
  speck_size: Size = 0,
  fit: Bool = false,
) -> Int {
  tasks.isolated(limits: tasks.Limits { memory }, () => {
    drawn =
      onemap.open_bytes(file.list()).outlines(names, :budget(budget), speck_size, fit).districts
    drawn.sum(district => district.rings.sum(ring => ring.points.size))
  })
}

// One district, whose ring goes round and round a loop that has these chunks.
fn coil(take chunks: List<Chunk>, turns: Size) -> List<u8> {
  ring = forgery.Ring { sides: List.filled(turns, 0) }
  Forgery {
    borders: [Border { start: home, end: home, chunks }],
    districts: [forgery.District { name: "A", rings: [ring] }],
  }.bytes()
}

test "a budget limits memory for a district that's named many times" {
  // Nearly all of a staircase's points are in one layer.
  stairs = List.filled_by(4000, i => Point { x: i32(i / 2), y: i32((i + 1) / 2) })
  ring = Ring { points: stairs + [Point { x: 7, y: -9000 }].list() }
  file = onemap.pack([District { name: "A", rings: [ring] }])
  expect points_drawn(file, List.filled(500, "A"), 5000, 4 << 20) == 5000
}

test "a budget limits memory for a district with many specks that's named many times" {
  // The rings that stay are between the specks.
  rings = List.filled_by(1000, i => square(if i % 2 == 0 { 5 } else { 9 }, 10 * i32(i), 0))
  file = onemap.pack([District { name: "A", rings }])
  names: List<Text> = List.filled(2000, "A")
  expect points_drawn(file, names, 6000, 4 << 20, speck_size: 10) == 6000
  expect points_drawn(file, names, 6000, 4 << 20, fit: true) == 6000
  expect points_drawn(file, names, 6000, 4 << 20, speck_size: 6) fails BadRequest.budget_too_small(
    3_000_000
  )
}

test "a budget limits memory for a ring that follows one border many times" {
  file = coil([Chunk { layer: 2, nodes: List.filled(2000, Node {}) }], 2000)
  expect points_drawn(file, ["A"], 4000, 4 << 20) == 4000
}

test "ranks that are out of order are refused before they put every point within the cutoff" {
  // The few higher ranks are just where a binary search looks, so it runs on to the end.
  nodes = List.filled_by(2048, i => Node { rank_bits: Int((2048 - i).is_power_of_two()) })
  file = coil([Chunk { layer: 2, nodes }], 2000)
  expect points_drawn(file, ["A"], 26_000, 4 << 20) fails BadFile.damaged
}

fn any_chunks(is_in_order: Bool, edit rng: Rng) -> List<Chunk> {
  [9, 2, 0].map(layer => {
    ranks = forgery.any_ranks(1 << rng.below(11), layer, is_in_order, edit rng)
    Chunk { layer, nodes: ranks.map(rank_bits => Node { rank_bits }) }
  })
}

test "memory is in proportion to the file and the budget" (seed: u32, is_in_order: Bool) {
  var rng = random.new(seed)
  (turns, mentions) = (1 << rng.below(9), 1 << rng.below(4))
  chunks = any_chunks(is_in_order, edit rng)
  file = coil(chunks, turns)
  names: List<Text> = List.filled(mentions, "A")
  budget = turns * mentions + rng.below(1 << rng.below(14))
  limits = tasks.Limits { memory: (256 << 10) + 200 * (file.size + budget) }

  (outline, edge) = tasks.isolated(limits, () => {
    atlas = onemap.open_bytes(file)
    drawn = atlas.outlines(names, :budget(budget)).districts
    rings = atlas.outer_edge(names, :budget(budget)).rings
    (drawn[0].rings[0].points.size, rings.sum(ring => ring.points.size))
  }) catch BadFile.damaged {
    expect not is_in_order
    return
  }

  expect outline * mentions <= budget and edge <= budget
  if is_in_order {
    // Every turn gets the same points, and as many as it can.
    loop_size = 1 + chunks.sum(chunk => chunk.nodes.size)
    expect outline == turns * min(budget / (turns * mentions), loop_size)
    expect edge == turns * min(budget / turns, loop_size)
  }
}
