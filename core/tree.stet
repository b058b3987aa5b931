// Packs a border's refinement tree into bits, and unpacks as much of it as is wanted.
//
// The nodes are stored from the highest rank to the lowest, so every level of detail is a prefix of
// them. They're divided into layers by the bit width of their rank, and a border's nodes in one
// layer are a chunk. All of a chunk's nodes are the same size, and have these fields:
//
//   rank    without its top bit, which the layer implies
//   gap     the segment that the node splits. 0 is the one that follows the border's start, and n is
//           the one that follows the nth node, as the line stands before this node is added
//   dx, dy  the zigzag codes of the point's offset from the middle of that segment
//
// Fields are packed lowest bit first, and a chunk is padded to a whole byte.

import hint
import cursor/low_bits

import ./ranking { Bend, Rank }
import ./shapes { Point }

// Layer 0 has the points that are exactly in line, and the top layer has those that are pinned.
pub const top_layer = 34
pub const layer_count = top_layer + 1
pub type Layer = u8 where it <= top_layer
pub type OffsetWidth = u8 where it <= 32

// A chunk has `count` nodes, which are numbered on from those of the border's earlier chunks.
pub data Chunk {
  count: u32,
  layer: Layer,
  gap_width: u8,
  offset_width: OffsetWidth,
  node_width: u8,
}

// `bytes` has the chunks end to end.
pub data Tree { chunks: List<Chunk>, bytes: List<u8> }

pub fn layer_of(rank: Rank) -> Layer { u8(rank.bit_width()) }
pub fn lowest_rank(layer: Layer) -> Rank { (1 << layer) >> 1 }

// `end` is how many nodes the border has in this chunk and the earlier ones.
pub inline fn Chunk.new(layer: Layer, count: u32, end: u32, offset_width: OffsetWidth) -> Chunk {
  gap_width = u8(end.bit_width())
  node_width = rank_widths[layer] + gap_width + 2 * offset_width
  Chunk { count, layer, gap_width, offset_width, node_width }
}

const rank_widths: List<u8> = List.filled_by(layer_count, layer => {
  if 0 < layer < top_layer { u8(layer - 1) } else { 0 }
})

pub fn Chunk.byte_size(self) -> Int { (Int(@count) * @node_width + 7) >> 3 }
fn Chunk.rank_width(self) -> Int { rank_widths[@layer] }

// Returns the rank of the chunk's nth node. `bytes` begins with this chunk.
pub inline fn Chunk.rank_of(self, bytes: [u8], n: Int) -> Int {
  require 0 <= n < @count

  lowest_rank(@layer) + Int(field(bytes, n * @node_width, @rank_width()))
}

data Node { rank: Rank, gap: u32, dx: u32, dy: u32 }

pub fn pack(border: [Point], bends: [Bend]) -> Tree {
  var gap_after = List.filled(border.size, u32(0))
  nodes = List.filled_by(bends.size, number => {
    bend = bends[number]
    gap_after[bend.at] = u32(number + 1)
    (point, middle) = (border[bend.at], middle_of(border[bend.start], border[bend.end]))
    (dx, dy) = (to_code(point.x, middle.x), to_code(point.y, middle.y))
    Node { rank: bend.rank, gap: gap_after[bend.start], dx, dy }
  })

  var chunks = List<Chunk>(), out = low_bits.Writer.new(), start = u32(0)
  for run in nodes.chunks_by(node => layer_of(node.rank)) {
    var all_bits = u32(0)
    for node in run { all_bits |= node.dx | node.dy }
    end = start + u32(run.size)
    chunk = Chunk.new(layer_of(run[0].rank), u32(run.size), end, u8(all_bits.bit_width()))
    for node in run {
      out.put(node.rank - lowest_rank(chunk.layer), chunk.rank_width())
      out.put(node.gap, Int(chunk.gap_width))
      out.put(node.dx, chunk.offset_width)
      out.put(node.dy, chunk.offset_width)
    }

    out.align()
    chunks.push(chunk)
    start = end
  }

  Tree { chunks, bytes: out.finish() }
}

// A border that's being refined, as a linked list, so that a node is added in constant time. Slot 0
// has the border's end, slot 1 has its start, and the nodes follow. Any slots past those are spare.
pub type Line { slots: List<Slot>, pub readonly nodes: Int = 0 }

data Slot { point: Point, next: u32 }

const spare_slot = Slot { point: Point { x: 0, y: 0 }, next: 0 }

pub fn Line.new() -> Line { Line { slots: List.filled(32, spare_slot) } }

// Starts again with a straight line.
pub inline fn Line.reset(edit self, start: Point, end: Point) {
  @slots[0].point = end
  @slots[1] = Slot { point: start, next: 0 }
  @nodes = 0
}

// Adds the chunk's nodes, up to the first whose rank and number `keeps` turns down. The chunks have
// to come in order, and `bytes` begins with this one. Returns false if a node names a gap that
// doesn't exist.
pub inline fn Line.refine(
  edit self,
  chunk: Chunk,
  bytes: [u8],
  keeps: fn(Rank, Size) -> Bool,
) -> Bool {
  (first, end) = (@nodes + 2, @nodes + 2 + chunk.count)
  if @slots.size < end { @slots.grow_to(end, spare_slot) }
  edit slots = @slots[..end]

  (least_rank, rank_width) = (lowest_rank(chunk.layer), chunk.rank_width())
  (gap_width, offset_width) = (Int(chunk.gap_width), Int(chunk.offset_width))
  var slot = first, bit = 0
  while slot < end {
    (rank, gap) = two_fields(bytes, bit, rank_width, gap_width)
    if not keeps(least_rank + rank, slot - 2) { break }
    (dx, dy) = two_fields(bytes, bit + rank_width + gap_width, offset_width, offset_width)
    before = Int(gap) + 1
    if before >= slot { return false }

    next = slots[before].next
    middle = middle_of(slots[before].point, slots[next].point)
    slots[slot] = Slot {
      point: Point { x: from_code(dx, middle.x), y: from_code(dy, middle.y) },
      next,
    }

    slots[before].next = u32(slot)
    (slot, bit) = (slot + 1, bit + chunk.node_width)
  }

  @nodes = slot - 2
  true
}

// Writes the nodes' points, in order from the border's start or from its end.
pub inline fn Line.write_to(self, edit out: [Point], is_reversed: Bool) {
  require out.size == @nodes

  (first, step) = if is_reversed { (out.size - 1, -1) } else { (0, 1) }
  var slot = @slots[1].next, at = first
  for _ in 0..out.size {
    out[at] = @slots[slot].point
    (slot, at) = (@slots[slot].next, at + step)
  }
}

// One load has both fields, unless they're very wide.
inline fn two_fields(bytes: [u8], bit: Int, width: Int, next_width: Int) -> (u32, u32) {
  require 0 <= width <= 32, 0 <= next_width <= 32

  if width + next_width > 57 {
    hint.cold_path()
    return (field(bytes, bit, width), field(bytes, bit + width, next_width))
  }

  word = low_bits.peek_at(bytes, bit)
  (low_part(word, width), low_part(word >> width, next_width))
}

inline fn field(bytes: [u8], bit: Int, width: Int) -> u32 {
  require 0 <= width <= 32

  low_part(low_bits.peek_at(bytes, bit), width)
}

inline fn low_part(word: u64, width: Int) -> u32 {
  require 0 <= width <= 32

  u32(word & ((u64(1) << width) - 1))
}

fn middle_of(a: Point, b: Point) -> Point {
  Point { x: i32((Int(a.x) + b.x) >> 1), y: i32((Int(a.y) + b.y) >> 1) }
}

// The subtraction wraps, so that the offset between any two coordinates fits in 32 bits.
fn to_code(coordinate: i32, middle: i32) -> u32 {
  claim from_code(result, middle) == coordinate

  offset = coordinate -% middle
  (u32.wrap(offset) <<% 1) ^ u32.wrap(offset >> 31)
}

fn from_code(code: u32, middle: i32) -> i32 { middle +% (i32(code >> 1) ^ -i32(code & 1)) }
