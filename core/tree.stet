// Packs a border's refinement tree into bits, and unpacks as much of it as is wanted.
//
// The nodes are stored from the highest rank to the lowest, so every level of detail is a prefix of
// them. They're divided into layers by the bit width of their rank, and a border's nodes in one
// layer are a chunk. All of a chunk's nodes are the same size, and have these fields:
//
//   rank    without its top bit, which the layer implies
//   gap     the segment that the node splits. 0 is the one that follows the border's start, and n is
//           the one that follows the nth node, as the line stands before this node is added
//   dx, dy  the zigzag codes of the point's offset from the middle of that segment
//
// Fields are packed lowest bit first, and a chunk is padded to a whole byte.

import arrays
import cursor/low_bits

import ./ranking { Bend, Rank }
import ./shapes { Point }

// Layer 0 has the points that are exactly in line, and the top layer has those that are pinned.
pub const top_layer = 34
pub const layer_count = top_layer + 1
pub type Layer = u8 where it <= top_layer
pub type OffsetWidth = u8 where it <= 32

// A chunk has `count` nodes, which are numbered on from those of the border's earlier chunks.
pub data Chunk { count: u32, layer: Layer, gap_width: u8, offset_width: OffsetWidth }

// `bytes` has the chunks end to end.
pub data Tree { chunks: List<Chunk>, bytes: List<u8> }

pub fn layer_of(rank: Rank) -> Layer { u8(rank.bit_width()) }
pub fn lowest_rank(layer: Layer) -> Rank { (1 << layer) >> 1 }

const rank_widths: [u8; layer_count] = arrays.filled_by(layer => {
  if 0 < layer < top_layer { u8(layer - 1) } else { 0 }
})

pub inline fn Chunk.byte_size(self) -> Int { (Int(@count) * @node_width() + 7) >> 3 }
inline fn Chunk.node_width(self) -> Int { @rank_width() + @gap_width + 2 * Int(@offset_width) }
fn Chunk.rank_width(self) -> Int { rank_widths[@layer] }

// Returns the rank of the chunk's nth node. `bytes` begins with this chunk.
pub inline fn Chunk.rank_of(self, bytes: [u8], n: Int) -> Int {
  require 0 <= n < @count

  lowest_rank(@layer) + Int(field(bytes, n * @node_width(), @rank_width()))
}

data Node { rank: Rank, gap: u32, dx: u32, dy: u32 }

pub fn pack(border: [Point], bends: [Bend]) -> Tree {
  var gap_after = List.filled(border.size, u32(0))
  nodes = List.filled_by(bends.size, number => {
    bend = bends[number]
    gap_after[bend.at] = u32(number + 1)
    (point, middle) = (border[bend.at], middle_of(border[bend.start], border[bend.end]))
    (dx, dy) = (to_code(point.x, middle.x), to_code(point.y, middle.y))
    Node { rank: bend.rank, gap: gap_after[bend.start], dx, dy }
  })

  var chunks = List<Chunk>(), out = low_bits.Writer.new(), start = u32(0)
  for run in nodes.chunks_by(node => layer_of(node.rank)) {
    var all_bits = u32(0)
    for node in run { all_bits |= node.dx | node.dy }
    end = start + u32(run.size)
    chunk = Chunk {
      count: u32(run.size),
      layer: layer_of(run[0].rank),
      gap_width: u8(end.bit_width()),
      offset_width: u8(all_bits.bit_width()),
    }

    for node in run {
      out.put(node.rank - lowest_rank(chunk.layer), chunk.rank_width())
      out.put(node.gap, Int(chunk.gap_width))
      out.put(node.dx, chunk.offset_width)
      out.put(node.dy, chunk.offset_width)
    }

    out.align()
    chunks.push(chunk)
    start = end
  }

  Tree { chunks, bytes: out.finish() }
}

// A border that's being refined, as a linked list, so that a node is added in constant time. Slot 0
// has the border's end, slot 1 has its start, and the nodes follow. Any slots past those are spare.
pub type Line { slots: List<Slot>, pub readonly nodes: Int = 0 }

data Slot { point: Point, next: u32 }

const spare_slot = Slot { point: Point { x: 0, y: 0 }, next: 0 }

pub fn Line.new() -> Line { Line { slots: List.filled(32, spare_slot) } }

// Starts again with a straight line.
pub inline fn Line.reset(edit self, start: Point, end: Point) {
  @slots[0].point = end
  @slots[1] = Slot { point: start, next: 0 }
  @nodes = 0
}

// Adds the first `count` of the chunk's nodes. The chunks have to come in order, and `bytes` begins
// with this one. Returns false if a node names a gap that doesn't exist.
pub inline fn Line.refine(edit self, chunk: Chunk, bytes: [u8], count: Size) -> Bool {
  (first, end) = (@nodes + 2, @nodes + 2 + count)
  if @slots.size < end { @slots.grow_to(end, spare_slot) }
  edit slots = @slots[..end]
  @nodes += count

  (gap_width, offset_width) = (Int(chunk.gap_width), Int(chunk.offset_width))
  node_width = chunk.node_width()
  var bit = chunk.rank_width()

  // One load has all of a node's fields, unless it's very wide or at the very end.
  if gap_width + 2 * offset_width <= 57 and ((count * node_width) >> 3) + 8 <= bytes.size {
    (gap_mask, offset_mask) = ((u64(1) << gap_width) - 1, (u64(1) << offset_width) - 1)
    for slot in first..end {
      word = bytes.load_le64(bit >> 3) >> (bit & 7)
      offsets = word >> gap_width
      (dx, dy) = (u32(offsets & offset_mask), u32((offsets >> offset_width) & offset_mask))
      if not add_node(edit slots, slot, u32(word & gap_mask), dx, dy) { return false }
      bit += node_width
    }

    return true
  }

  for slot in first..end {
    dx = field(bytes, bit + gap_width, offset_width)
    dy = field(bytes, bit + gap_width + offset_width, offset_width)
    if not add_node(edit slots, slot, field(bytes, bit, gap_width), dx, dy) { return false }
    bit += node_width
  }

  true
}

inline fn add_node(edit slots: [Slot], slot: Int, gap: u32, dx: u32, dy: u32) -> Bool {
  before = Int(gap) + 1
  if before >= slot { return false }
  next = slots[before].next
  point = offset_from(middle_of(slots[before].point, slots[next].point), dx, dy)
  slots[slot] = Slot { point, next }
  slots[before].next = u32(slot)
  true
}

// Returns the two nodes of a loop's pinned chunk, in order along the loop, or none if one names a
// gap that doesn't exist. Most islands are drawn with just these.
pub inline fn Chunk.pair_on_loop(self, bytes: [u8], start: Point) -> (Point, Point)? {
  require @count == 2, @layer == top_layer, @gap_width == 2

  width = Int(@offset_width)
  (first_gap, dx, dy) = pinned_node(bytes, 0, width)
  first = offset_from(start, dx, dy)
  (second_gap, next_dx, next_dy) = pinned_node(bytes, 2 + 2 * width, width)
  second = offset_from(middle_of(start, first), next_dx, next_dy)
  if first_gap > 0 or second_gap > 1 { return none }
  if second_gap == 0 { (second, first) } else { (first, second) }
}

inline fn pinned_node(bytes: [u8], bit: Int, width: Int) -> (u32, u32, u32) {
  word = low_bits.peek_at(bytes, bit)
  dy = if 2 + 2 * width <= 57 {
    low_part(word >> (2 + width), width)
  } else {
    field(bytes, bit + 2 + width, width)
  }

  (low_part(word, 2), low_part(word >> 2, width), dy)
}

// Writes the nodes' points, in order from the border's start or from its end.
pub inline fn Line.write_to(self, edit out: [Point], is_reversed: Bool) {
  require out.size == @nodes

  (first, step) = if is_reversed { (out.size - 1, -1) } else { (0, 1) }
  var slot = @slots[1].next, at = first
  for _ in 0..out.size {
    out[at] = @slots[slot].point
    (slot, at) = (@slots[slot].next, at + step)
  }
}

inline fn field(bytes: [u8], bit: Int, width: Int) -> u32 {
  require 0 <= width <= 32

  low_part(low_bits.peek_at(bytes, bit), width)
}

inline fn low_part(word: u64, width: Int) -> u32 {
  require 0 <= width <= 32

  u32(word & ((u64(1) << width) - 1))
}

fn middle_of(a: Point, b: Point) -> Point {
  Point { x: i32((Int(a.x) + b.x) >> 1), y: i32((Int(a.y) + b.y) >> 1) }
}

inline fn offset_from(middle: Point, dx: u32, dy: u32) -> Point {
  Point { x: from_code(dx, middle.x), y: from_code(dy, middle.y) }
}

// The subtraction wraps, so that the offset between any two coordinates fits in 32 bits.
fn to_code(coordinate: i32, middle: i32) -> u32 {
  claim from_code(result, middle) == coordinate

  offset = coordinate -% middle
  (u32.wrap(offset) <<% 1) ^ u32.wrap(offset >> 31)
}

fn from_code(code: u32, middle: i32) -> i32 { middle +% (i32(code >> 1) ^ -i32(code & 1)) }
