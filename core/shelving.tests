import random

import ./index { Index, Placed }
import ./shapes { zero }

// Returns each border's chunks, with the shelf's totals.
fn contents_of(load: Load, borders: [Border]) -> (List<Placed>, List<u32>, List<Int>) {
  contents = Index {
    borders,
    shelves: [load.shelf],
    areas: [],
    layer_ends: load.sizes,
    layer_nodes: load.nodes,
    names: Set(),
    entries: [],
    bounds: [],
    routes: [],
    sides: [],
    repeats: [],
  }

  var chunks = List<Placed>()
  for border in 0..borders.size {
    for placed in contents.chunks(border, 0) { chunks.push(placed) }
  }

  (chunks, load.shelf.inner_points, load.sizes.list() + load.nodes.list())
}

fn one_by_one(bytes: [u8], borders: [Border], lists_at: [Int]) -> Load fails BadFile {
  var load = empty_load(borders)
  for i, border in borders { load.add_one(bytes, border, lists_at[i], i) }
  load
}

// Some have counts that are too large for a lane or a cell, or a width that's too large for a file.
test "lists are read the same by rows as one by one" (seed: u32) {
  var rng = random.new(seed), bytes = List<u8>(), lists_at = List<Int>()
  (most_bits, widest) = ([4, 15, 15, 17, 27][rng.below(5)], [32, 32, 32, 33][rng.below(4)])
  borders = List.filled_by(rng.between(1, 50), _ => {
    bytes.append(rng.bytes(rng.below(40)))
    lists_at.push(bytes.size)
    layers = (rng.next() & rng.next()) >> rng.between(29, 63)
    for _ in 0..layers.count_ones() {
      leb128.put(
        edit bytes,
        u64(64 * rng.below(1 << rng.between(0, most_bits)) + rng.between(0, widest)),
      )
    }

    Border { start: zero, end: zero, layers }
  })

  bytes.append(rng.bytes(rng.below(2 * reach)))
  expected = one_by_one(bytes, borders, lists_at) catch _ {
    expect read(bytes, borders, lists_at) fails :damaged
    return
  }

  expect contents_of(read(bytes, borders, lists_at), borders) == contents_of(expected, borders)
}
