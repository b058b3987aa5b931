import onemap { BadFile, BadRequest, Point }
import random

import ../core/samples
import ./common { coarsest }
import ./forgery { Border, Chunk, District, Forgery, Node, Ring }
import ./judge { points_of }

const home = Point { x: 0, y: 0 }

// One district, which is a loop of three points.
fn island() -> Forgery {
  pins = Chunk { layer: 34, nodes: [Node { dx: 8 }, Node { gap: 1, dx: 3, dy: 4 }] }
  Forgery {
    borders: [Border { start: home, end: home, chunks: [pins] }],
    districts: [District { name: "A", rings: [Ring { sides: [0] }] }],
  }
}

fn expect_refused(change: fn(edit Forgery)) {
  var file = island()
  change(edit file)
  expect onemap.open_bytes(file.bytes()) fails BadFile.damaged
}

test "the island is sound, with its lead and its repeats as late as they can be" {
  var file = island()
  file.districts[0].rings[0] = Ring { sides: [0], flags: 2, lead: 2, repeats: [1, 4] }
  expect points_of(onemap.open_bytes(file.bytes()).outlines(["A"], :full).districts)
    == samples.path([4, 0, 4, 0, 0, 2, 0, 0, 4, 0, 4, 0])
}

test "a ring that doesn't fit its borders is refused" {
  for ring in [
    Ring { sides: [] },
    Ring { sides: [0, 2] },
    Ring { sides: [0], lead: 3 },
    Ring { sides: [0], repeats: [0] },
    Ring { sides: [0], repeats: [2, 1] },
    Ring { sides: [0], repeats: [4] },
    Ring { sides: [0], flags: 2, repeats: [5] },
  ] {
    expect_refused((edit file) => file.districts[0].rings.push(ring))
  }

  expect_refused((edit file) => file.borders[0].end.x = 1)
}

test "a border that no ring follows is refused" {
  expect_refused((edit file) => file.borders.push(Border { start: home, end: home }))
}

test "a name that's used twice is refused" {
  expect_refused((edit file) => file.districts.push(District { name: "A", rings: [] }))
}

test "a number that no map could have is refused" {
  expect_refused((edit file) => file.borders[0].chunks[0].width = 33)
  expect_refused((edit file) => file.borders[0].area_quotient = each(-1, 1) * (1 << 34))
  expect_refused((edit file) => file.borders[0].chunks[0].count = each((1 << 32) - 1, 1 << 32))

  // Each of these borders could be in a map, but not both.
  expect_refused((edit file) => {
    file.borders[0].chunks[0].count = 1 << 31
    file.borders.push(copy file.borders[0])
    file.districts[0].rings.push(Ring { sides: [2] })
  })
}

test "an island's node can't split a segment that comes after it" {
  var file = island()
  node = each(0, 1)
  file.borders[0].chunks[0].nodes[node].gap = node + 1
  expect onemap.open_bytes(file.bytes()).outlines(["A"], :full) fails BadFile.damaged
}

test "a forged file is drawn without a panic, and never beyond its budget" (
  seed: u32,
  is_in_order: Bool,
) {
  var rng = random.new(seed)
  atlas = onemap.open_bytes(forgery.any_forgery(is_in_order, edit rng).bytes())
  for names in [atlas.names(), ["2", "0", "2"], ["1"]] {
    size_at = [coarsest, :tolerance(rng.below(600)), :full].map(
      detail => points_of(atlas.outlines(names, detail).districts).size
    )
    expect size_at.is_sorted()

    budget = rng.between(size_at[0], size_at[2])
    for is_edge in [false, true] {
      rings = (if is_edge {
        atlas.outer_edge(names, :budget(budget)).rings
      } else {
        atlas.outlines(names, :budget(budget)).districts.flat_map(district => district.rings)
      }) catch BadFile.damaged {
        expect not is_in_order
        continue
      }

      expect rings.sum(ring => ring.points.size) <= budget
    }
  }
}

test "any borders may be called specks, with no panic and no budget overspent" (seed: u32) {
  var rng = random.new(seed), file = forgery.any_forgery(true, edit rng)
  file.extents = file.borders.map(_ => rng.below(3))
  atlas = onemap.open_bytes(file.bytes())
  for names in [atlas.names(), ["2", "0", "2"], ["1"]] {
    size_at = [coarsest, :budget(1 << 40)].map(
      detail => points_of(atlas.outlines(names, detail, 2).districts).size
    )
    budget = rng.between(size_at[0], size_at[1])
    drawn = atlas.outlines(names, :budget(budget), 2)
    expect points_of(drawn.districts).size <= budget

    least = atlas.outer_edge(names, coarsest, 2).rings.sum(ring => ring.points.size)
    edge = atlas.outer_edge(names, :budget(least + budget), 2)
    expect edge.rings.sum(ring => ring.points.size) <= least + budget
  }
}

test "a forged file is fitted to any budget from the least that it names, and never beyond it" (
  seed: u32,
) {
  var rng = random.new(seed), file = forgery.any_forgery(true, edit rng)
  file.extents = file.borders.map(_ => rng.below(5))
  atlas = onemap.open_bytes(file.bytes())
  for names in [atlas.names(), ["2", "0", "2"], ["1"]] {
    size_at = [5, 0].map(size => points_of(atlas.outlines(names, coarsest, size).districts).size)
    budget = rng.between(size_at[0], size_at[1])
    expect points_of(atlas.outlines(names, :budget(budget), fit: true).districts).size <= budget

    least = atlas.outer_edge(names, coarsest, 5).rings.sum(ring => ring.points.size)
    edge = atlas.outer_edge(names, :budget(least + budget / 4), fit: true)
    expect edge.rings.sum(ring => ring.points.size) <= least + budget / 4
    if least > 0 {
      expect atlas.outer_edge(
        names,
        :budget(least - 1),
        fit: true,
      ) fails BadRequest.budget_too_small(least)
    }
  }
}
