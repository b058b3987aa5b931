// Writes files that `pack` wouldn't, but whose numbers are all in place. Changed bytes seldom get
// past the index's first checks, and these do.

import cursor
import leb128
import onemap { Point }
import random { Rng }
import cursor/low_bits

pub data Node { rank_bits: Int = 0, gap: Int = 0, dx: Int = 0, dy: Int = 0 }

// `count` is what the index says, if that isn't how many nodes there are.
pub data Chunk { layer: Int, nodes: List<Node>, width: Int = 4, count: Int? = none }

// The chunks go from the top layer down.
pub data Border { start: Point, end: Point, chunks: List<Chunk> = [], area_quotient: Int = 0 }

// A side is twice its border, and one more if it's reversed.
pub data Ring { sides: List<Int>, flags: Int = 0, lead: Int = 0, repeats: List<Int> = [] }

pub data District { name: Text, rings: List<Ring> }

// With an extent for each border, the file has version 2 of the format. Otherwise it has version 1.
pub data Forgery { borders: List<Border>, districts: List<District>, extents: List<Int>? = none }

// The formats are at the top of index.stet and tree.stet.
pub fn Forgery.bytes(self) -> List<u8> {
  var index = List<u8>(), layers = List.filled(35, List<u8>()), previous = Point { x: 0, y: 0 }
  if @extents is some(extents) {
    var listed = List<u8>()
    for extent in extents { put(edit listed, [0, extent]) }
    cursor.put_length_prefixed(edit index, listed)
  }

  put(edit index, [@borders.size])
  for Border { start, end, chunks, area_quotient } in @borders {
    steps = [start.x - previous.x, start.y - previous.y, end.x - start.x, end.y - start.y]
    for step in steps { leb128.put_zigzag(edit index, step) }
    leb128.put_zigzag(edit index, area_quotient)
    put(edit index, [0, chunks.sum(chunk => 1 << chunk.layer)])
    put_chunks(chunks, edit index, edit layers)
    previous = end
  }

  put(edit index, [@districts.size])
  for District { name, rings } in @districts {
    cursor.put_length_prefixed(edit index, name)
    put(edit index, [rings.size])
    for Ring { sides, flags, lead, repeats } in rings {
      for numbers in [[4 * sides.size + flags].list(), sides, [lead, repeats.size], repeats] {
        put(edit index, numbers)
      }
    }

    if not rings.is_empty() { put(edit index, [0, 0, 0, 0]) }
  }

  version: u8 = if @extents is none { 1 } else { 2 }
  concat(["ONEMAP", [version, 0], u64(index.size).le_bytes(), index, layers.reversed().flatten()])
}

fn put_chunks(chunks: [Chunk], edit index: List<u8>, edit layers: [List<u8>]) {
  var total = 0
  for Chunk { layer, nodes, width, count } in chunks {
    total += count else nodes.size
    put(edit index, [64 * ((count else nodes.size) - 1) + width])
    var out = low_bits.Writer.new()
    for node in nodes {
      if 0 < layer < 34 { out.put(node.rank_bits, layer - 1) }
      out.put(node.gap, min(total.bit_width(), 32))
      for code in [node.dx, node.dy] { out.put(code, min(width, 32)) }
    }

    layers[layer].append(out.finish())
  }
}

fn put(edit out: List<u8>, numbers: [Int]) {
  for number in numbers { leb128.put(edit out, u64(number)) }
}

// Returns a file that opens. Its rings wander among two junctions, its ranks may be in no order,
// and its pins and offsets are anything at all.
pub fn any_forgery(is_in_order: Bool, edit rng: Rng) -> Forgery {
  junctions = [Point { x: 0, y: 0 }, Point { x: 9, y: -9 }]
  borders = List.filled_by(rng.between(1, [4, 40][rng.below(2)]), _ => Border {
    start: junctions[rng.below(2)],
    end: junctions[rng.below(2)],
    chunks: any_chunks(is_in_order, edit rng),
    area_quotient: rng.between(-1, 1),
  })

  var districts = List.filled_by(3, number => District { name: "{number}", rings: [] })
  for first in 0..borders.size {
    districts[rng.below(3)].rings.push(any_ring(borders, first, edit rng))
  }

  Forgery { borders, districts }
}

fn any_chunks(is_in_order: Bool, edit rng: Rng) -> List<Chunk> {
  var chunks = List<Chunk>(), slots = 0
  for layer in [34, 33, 9, 3, 2, 1, 0] {
    if rng.chance(0.6) { continue }
    ranks = any_ranks(rng.between(1, [3, 20][rng.below(2)]), layer, is_in_order, edit rng)
    nodes = ranks.map(rank_bits => {
      slots += 1
      Node { rank_bits, gap: rng.below(slots), dx: rng.below(1 << 32), dy: rng.below(1 << 32) }
    })

    chunks.push(Chunk { layer, nodes, width: rng.between(0, 32) })
  }

  chunks
}

// Returns the `rank_bits` of a chunk's nodes.
pub fn any_ranks(count: Size, layer: Int, is_in_order: Bool, edit rng: Rng) -> List<Int> {
  ranks = List.filled_by(count, _ => rng.below(1 << max(layer - 1, 0)))
  if is_in_order { ranks.sorted_by(rank => -rank) } else { ranks }
}

// It follows the first border, and then any that lead on from there until it's back.
fn any_ring(borders: [Border], first: Int, edit rng: Rng) -> Ring {
  var sides: List<Int> = [2 * first], at = borders[first].end
  while at != borders[first].start or rng.chance(0.4) {
    side = rng.below(2 * borders.size)
    Border { start, end, .. } = borders[side / 2]
    if at != (if side % 2 == 0 { start } else { end }) { continue }
    sides.push(side)
    at = if side % 2 == 0 { end } else { start }
  }

  size = sides.sum(side => 1 + borders[side / 2].chunks.sum(chunk => chunk.nodes.size))
  flags = rng.below(4)
  repeats = List.filled_by(rng.below(3), _ => rng.between(1, size + flags / 2)).sorted()
  Ring { sides, flags, lead: rng.below(size), repeats }
}
