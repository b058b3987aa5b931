// Encodes a border's refinement tree into bits, and decodes as much of it as is wanted.
//
// The nodes are stored from the highest rank to the lowest, so every level of detail is a prefix of
// them. They're divided into layers by the bit width of their rank, and a border's nodes in one
// layer are a chunk. All of a chunk's nodes are the same size, and have these fields:
//
//   rank    without its top bit, which the layer implies
//   gap     the segment that the node splits. 0 is the one that follows the border's start, and n is
//           the one that follows the nth node, as the line stands before this node is added
//   dx, dy  the zigzag codes of the point's offset from the middle of that segment
//
// Fields are stored lowest bit first, and a chunk is padded to a whole byte.

part encoding, decoding, proofs/encoding, proofs/decoding

import cursor/low_bits { bit_at, number_at, word_matches }

import ./ranking { Bend, Rank, is_ranking }
import ./refining { Node, is_tree, offset_of, place_of, refined, split }
import ./shapes { Point, zero }

// Layer 0 has the points that are exactly in line, and the top layer has those that are pinned.
pub const top_layer = 34
pub const layer_count = top_layer + 1
pub type Layer = u8 where it <= top_layer
pub type Width = u8 where it <= 32

// A chunk has `count` nodes, which are numbered on from those of the border's earlier chunks.
pub data Chunk { count: u32, layer: Layer, gap_width: Width, offset_width: Width }
  where count > 0 and gap_width > 0

pub fn layer_of(rank: Rank) -> Layer { u8(rank.bit_width()) }
pub fn lowest_rank(layer: Layer) -> Rank { (1 << layer) >> 1 }

const rank_widths = make_rank_widths()

fn make_rank_widths() -> [Width; layer_count] {
  var widths: [Width; layer_count] = [0; layer_count]
  for layer in 1..top_layer { widths[layer] = u8(layer - 1) }
  widths
}

pub inline fn Chunk.byte_size(self) -> Int {
  claim result > 0

  (Int(@count) * @node_width() + 7) >> 3
}

inline fn Chunk.node_width(self) -> Int { @rank_width() + @gap_width + 2 * Int(@offset_width) }
fn Chunk.rank_width(self) -> Int { rank_width_in(@layer) }

pub fn rank_width_in(layer: Layer) -> Width {
  claim result == if 0 < layer < top_layer { layer - 1 } else { 0 }

  rank_widths[layer]
}

// The nth node of a chunk that these bytes begin with.
pub spec fn Chunk.node_at(self, bytes: [u8], n: Int) -> Node {
  @node_from(bytes, n * @node_width() + @rank_width())
}

// The node whose gap is at this bit.
spec fn Chunk.node_from(self, bytes: [u8], bit: Int) -> Node {
  dx = code_at(bytes, bit + @gap_width, @offset_width)
  dy = code_at(bytes, bit + @gap_width + @offset_width, @offset_width)
  Node { gap: number_at(bytes, bit, @gap_width), offset: offset_from(dx, dy) }
}

spec fn code_at(bytes: [u8], bit: Int, width: Width) -> u32 { u32(number_at(bytes, bit, width)) }

pub spec fn Chunk.rank_at(self, bytes: [u8], n: Int) -> Int {
  claim 0 <= result <= ranking.pinned and result.bit_width() == @layer

  lowest_rank(@layer) + number_at(bytes, n * @node_width(), @rank_width())
}

pub spec data Ranked { rank: Int, node: Node }

pub spec fn Chunk.ranked(self, bytes: [u8]) -> [Ranked] {
  claim result.size == @count

  range_list(0, @count).map(n => Ranked { rank: @rank_at(bytes, n), node: @node_at(bytes, n) })
}

// The nodes of chunks that lie end to end, and end where the bytes do.
pub spec fn ranked_in(chunks: [Chunk], bytes: [u8]) -> [Ranked] {
  chunk = chunks.last() else return []
  start = max(bytes.size - chunk.byte_size(), 0)
  ranked_in(chunks[..chunks.size - 1], bytes[..start]) + chunk.ranked(bytes[start..])
}

// Its first nodes.
pub spec fn Chunk.nodes(self, bytes: [u8], count: Int) -> [Node] {
  range_list(0, count).map(n => @node_at(bytes, n))
}

// Returns the rank of the chunk's nth node. `bytes` begins with this chunk.
pub inline fn Chunk.rank_of(self, bytes: [u8], n: Int) -> Int {
  require 0 <= n < @count
  claim never panics
  claim result == @rank_at(bytes, n)

  lowest_rank(@layer) + Int(field(bytes, n * @node_width(), @rank_width()))
}

// A border's chunks from the top layer down, and their bytes end to end.
pub data Tree { chunks: [Chunk], bytes: [u8] }

// Returns the bends that the tree was encoded from.
pub fn Tree.bends(self) -> List<Bend> {
  last = u32(@chunks.sum(chunk => Int(chunk.count)) + 1)

  // At first, points are numbered by their slots, and the border's end comes after them all.
  var bends = List<Bend>(), next = List.filled(Int(last), last), rest = @bytes
  bends.reserve_exact(last - 1)
  for chunk in @chunks {
    for n in 0..chunk.count {
      start = field(rest, n * chunk.node_width() + chunk.rank_width(), chunk.gap_width)
      at = u32(bends.size + 1)
      bends.push(Bend { at, start, end: next[start], rank: chunk.rank_of(rest, n) })
      (next[at], next[start]) = (next[start], at)
    }

    rest = rest[chunk.byte_size()..]
  }

  var places = List.filled(Int(last) + 1, last), slot = u32(0)
  for place in 0..last { (places[slot], slot) = (place, next[slot]) }
  for edit bend in bends {
    (bend.at, bend.start, bend.end) = (places[bend.at], places[bend.start], places[bend.end])
  }

  bends
}

inline fn field(bytes: [u8], bit: Int, width: Int) -> u32 {
  require 0 <= bit, 0 <= width <= 32
  claim result == number_at(bytes, bit, width)

  proof low_part_is_number(low_bits.peek_at(bytes, bit), bytes, bit, width)
  low_part(low_bits.peek_at(bytes, bit), width)
}

inline fn low_part(word: u64, width: Int) -> u32 {
  require 0 <= width <= 32

  // With a mask of 64 bits, `split_row` is left as scalar code.
  u32.wrap(word) & u32((u64(1) << width) - 1)
}

inline fn offset_from(dx: u32, dy: u32) -> Point { Point { x: from_code(dx), y: from_code(dy) } }

fn to_code(offset: i32) -> u32 {
  claim from_code(result) == offset

  (u32.wrap(offset) <<% 1) ^ u32.wrap(offset >> 31)
}

fn from_code(code: u32) -> i32 { i32(code >> 1) ^ -i32(code & 1) }
