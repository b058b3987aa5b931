// Packs a border's refinement tree into bits, and unpacks as much of it as is wanted.
//
// The nodes are stored from the highest rank to the lowest, so every level of detail is a prefix of
// them. They're divided into layers by the bit width of their rank, and a border's nodes in one
// layer are a chunk. All of a chunk's nodes are the same size, and have these fields:
//
//   rank    without its top bit, which the layer implies
//   gap     the segment that the node splits. 0 is the one that follows the border's start, and n is
//           the one that follows the nth node, as the line stands before this node is added
//   dx, dy  the zigzag codes of the point's offset from the middle of that segment
//
// Fields are packed lowest bit first, and a chunk is padded to a whole byte.

part proofs/line, proofs/packer

import cursor/low_bits { bit_at, number_at, word_matches }

import ./ranking { Bend, Rank, is_ranking }
import ./refining { Node, is_tree, offset_of, place_of, refined, split }
import ./shapes { Point }

// Layer 0 has the points that are exactly in line, and the top layer has those that are pinned.
pub const top_layer = 34
pub const layer_count = top_layer + 1
pub type Layer = u8 where it <= top_layer
pub type Width = u8 where it <= 32

// A chunk has `count` nodes, which are numbered on from those of the border's earlier chunks.
pub data Chunk { count: u32, layer: Layer, gap_width: Width, offset_width: Width } where count > 0

pub fn layer_of(rank: Rank) -> Layer { u8(rank.bit_width()) }
pub fn lowest_rank(layer: Layer) -> Rank { (1 << layer) >> 1 }

const rank_widths = make_rank_widths()

fn make_rank_widths() -> [Width; layer_count] {
  var widths: [Width; layer_count] = [0; layer_count]
  for layer in 1..top_layer { widths[layer] = u8(layer - 1) }
  widths
}

pub inline fn Chunk.byte_size(self) -> Int { (Int(@count) * @node_width() + 7) >> 3 }
inline fn Chunk.node_width(self) -> Int { @rank_width() + @gap_width + 2 * Int(@offset_width) }
fn Chunk.rank_width(self) -> Int { rank_width_in(@layer) }

pub fn rank_width_in(layer: Layer) -> Width {
  claim result == if 0 < layer < top_layer { layer - 1 } else { 0 }

  rank_widths[layer]
}

// The nth node of a chunk that these bytes begin with.
pub spec fn Chunk.node_at(self, bytes: [u8], n: Int) -> Node {
  @node_from(bytes, n * @node_width() + @rank_width())
}

// The node whose gap is at this bit.
spec fn Chunk.node_from(self, bytes: [u8], bit: Int) -> Node {
  dx = code_at(bytes, bit + @gap_width, @offset_width)
  dy = code_at(bytes, bit + @gap_width + @offset_width, @offset_width)
  Node { gap: number_at(bytes, bit, @gap_width), offset: offset_from(dx, dy) }
}

spec fn code_at(bytes: [u8], bit: Int, width: Width) -> u32 { u32(number_at(bytes, bit, width)) }

pub spec fn Chunk.rank_at(self, bytes: [u8], n: Int) -> Int {
  claim 0 <= result <= ranking.pinned and result.bit_width() == @layer

  lowest_rank(@layer) + number_at(bytes, n * @node_width(), @rank_width())
}

pub spec data Ranked { rank: Int, node: Node }

pub spec fn Chunk.ranked(self, bytes: [u8]) -> [Ranked] {
  claim result.size == @count

  range_list(0, @count).map(n => Ranked { rank: @rank_at(bytes, n), node: @node_at(bytes, n) })
}

// The nodes of chunks that lie end to end, and end where the bytes do.
pub spec fn ranked_in(chunks: [Chunk], bytes: [u8]) -> [Ranked] {
  chunk = chunks.last() else return []
  start = max(bytes.size - chunk.byte_size(), 0)
  ranked_in(chunks[..chunks.size - 1], bytes[..start]) + chunk.ranked(bytes[start..])
}

// Its first nodes.
pub spec fn Chunk.nodes(self, bytes: [u8], count: Int) -> [Node] {
  range_list(0, count).map(n => @node_at(bytes, n))
}

// Returns the rank of the chunk's nth node. `bytes` begins with this chunk.
pub inline fn Chunk.rank_of(self, bytes: [u8], n: Int) -> Int {
  require 0 <= n < @count
  claim result == @rank_at(bytes, n)

  lowest_rank(@layer) + Int(field(bytes, n * @node_width(), @rank_width()))
}

// Packs borders' trees one after another. `bytes` has the chunks end to end, and then spare room.
pub type Packer {
  pub readonly chunks: List<Chunk> = [],
  bytes: List<u8> = [],
  size: Size = 0,

  // For each of a border's points, the gap that follows it. For each node, its offset's codes.
  gap_after: List<u32> = [],
  codes: List<(u32, u32)> = [],
}
  claim @size <= @bytes.size

// It reserves room for a border of `longest` points, and for `total` nodes of a usual size.
pub fn Packer.new(longest: Size = 0, total: Size = 0) -> Packer {
  var packer = Packer {}
  packer.gap_after.reserve_exact(longest)
  packer.codes.reserve_exact(longest)
  packer.bytes.reserve_exact(6 * total + 8)
  packer
}

pub fn Packer.bytes(self) -> [u8] { @bytes[..@size] }

// Whether these nodes have the bends' ranks, and refine a straight line into the border.
pub spec fn spells(written: [Ranked], border: [Point], bends: [Bend]) -> Bool {
  nodes = written.map(each => each.node)
  border.size >= 2
    and is_tree(nodes)
    and refined(border[0], border[border.size - 1], nodes) == border
    and written.map(each => each.rank) == bends.map(bend => Int(bend.rank))
}

pub simd fn Packer.add(edit self, border: [Point], bends: [Bend]) {
  spec first = old @chunks.size
  spec is_valid = is_ranking(border.size, bends)
  claim terminates
  claim first <= @chunks.size
    and if is_valid { spells(ranked_in(@chunks[first..], @bytes()), border, bends) }

  @gap_after.grow_to(border.size, 0)
  @gap_after[0] = 0
  @codes.grow_to(bends.size, (0, 0))

  var start = 0
  while start < bends.size {
    invariant 0 <= start <= bends.size, first <= @chunks.size, @size <= @bytes.size
    invariant if is_valid { has_slots(@gap_after, bends, start) }
    invariant if is_valid {
      ranked_in(@chunks[first..], @bytes[..@size]) == wanted(border, bends)[..start]
    }

    decreases bends.size - start

    layer = layer_of(bends[start].rank)
    (end, all_bits) =
      find_codes(border, bends, start, lowest_rank(layer), edit @gap_after, edit @codes)
    chunk = Chunk {
      count: u32(end - start),
      layer,
      gap_width: u8(end.bit_width()),
      offset_width: u8(all_bits.bit_width()),
    }

    spec (earlier_chunks, earlier_bytes) = (@chunks[first..], @bytes[..@size])
    @bytes.grow_to(@size + chunk.byte_size() + 8, 0)
    write_nodes(chunk, bends[start..end], @codes[start..end], @gap_after, edit @bytes[@size..])
    proof if is_valid {
      chunk_is_wanted(chunk, @bytes[@size..], border, bends, start, @codes, @gap_after, all_bits)
      chunk_is_added(earlier_chunks, earlier_bytes, chunk, @bytes[@size..@size + chunk.byte_size()])
    }

    prove @bytes[..@size + chunk.byte_size()]
      == earlier_bytes + @bytes[@size..@size + chunk.byte_size()]
    @size += chunk.byte_size()
    @chunks.push(chunk)
    prove @chunks[first..] == earlier_chunks + [chunk]
    start = end
  }

  proof if is_valid { wanted_spells_border(border, bends) }
}

// Works out the codes from the bend `start` until one has less than this rank. Returns which that
// is, and all the bits that were set in any code.
inline fn find_codes(
  border: [Point],
  bends: [Bend],
  start: Int,
  least_rank: Rank,
  edit gap_after: [u32],
  edit codes: [(u32, u32)],
) -> (Int, u32) {
  require 0 <= start < bends.size, bends[start].rank >= least_rank
  spec is_valid = is_ranking(border.size, bends) and has_slots(old gap_after, bends, start)
  claim start < result.0 <= bends.size
  claim every k in start..result.0 { bends[k].rank >= least_rank }
  claim has_codes(codes, border, bends, start, result.0, result.1)
  claim if is_valid { has_slots(gap_after, bends, result.0) }

  var number = start, all_bits = u32(0)
  while bends.get(number) is some(bend) and bend.rank >= least_rank {
    invariant start <= number <= bends.size,
      every k in start..number { bends[k].rank >= least_rank }
    invariant has_codes(codes, border, bends, start, number, all_bits)
    invariant if is_valid { has_slots(gap_after, bends, number) }

    prove if is_valid {
      bend.at > 0 and every k in 0..number { bends[k].at != bend.at }
    } by {
      prove ranking.splits_a_segment(border.size, bends[..number], bend)
    }

    offset = offset_of(border[bend.at], border[bend.start], border[bend.end])
    (dx, dy) = (to_code(offset.x), to_code(offset.y))
    codes[number] = (dx, dy)
    proof or_is_as_wide(all_bits, dx, dy)
    all_bits |= dx | dy
    number += 1
    gap_after[bend.at] = u32(number)
  }

  (number, all_bits)
}

// `out` has to have 8 bytes to spare.
inline fn write_nodes(
  chunk: Chunk,
  bends: [Bend],
  codes: [(u32, u32)],
  gap_after: [u32],
  edit out: [u8],
) {
  require codes.size == bends.size
  spec fields = range_list(0, bends.size).map(i => fields_of(bends[i], codes[i], gap_after))
  claim every i in 0..bends.size {
    if chunk.fits(fields[i]) { chunk.has(out, i, fields[i]) }
  }

  node_width = chunk.node_width()
  var pen = Pen {}

  // One store has all of a node's fields, unless it's very wide.
  if node_width <= 56 {
    for i, bend in bends {
      invariant pen.is_at(out, i * node_width)
      invariant every k in 0..i {
        if chunk.fits(fields[k]) { chunk.has(out, k, fields[k]) }
      }

      spec before = out
      node = Fields { rank: bend.rank, gap: gap_after[bend.start], dx: codes[i].0, dy: codes[i].1 }
      pen.put(edit out, chunk.word_of(node), node_width)
      proof earlier_nodes_stay(chunk, before, out, i)
      proof if chunk.fits(node) { word_is_node(chunk, out, i, node) }
    }

    return
  }

  for i, bend in bends {
    invariant pen.is_at(out, i * node_width)
    invariant every k in 0..i {
      if chunk.fits(fields[k]) { chunk.has(out, k, fields[k]) }
    }

    spec before = out
    node = Fields { rank: bend.rank, gap: gap_after[bend.start], dx: codes[i].0, dy: codes[i].1 }
    pen.put(edit out, u64(node.rank), chunk.rank_width())
    pen.put(edit out, node.gap, chunk.gap_width)
    pen.put(edit out, node.dx, chunk.offset_width)
    pen.put(edit out, node.dy, chunk.offset_width)
    proof earlier_nodes_stay(chunk, before, out, i)
    proof if chunk.fits(node) { fields_are_node(chunk, out, i, node) }
  }
}

data Fields { rank: Rank, gap: u32, dx: u32, dy: u32 }

inline fn Chunk.word_of(self, node: Fields) -> u64 {
  offsets = u64(node.dx) | (u64(node.dy) << @offset_width)
  after_rank = u64(node.gap) | (offsets <<% @gap_width)
  u64(low_part(u64(node.rank), @rank_width())) | (after_rank <<% @rank_width())
}

// Where the next bit goes. `word` has the bits that are already in the byte `at`.
type Pen { at: Int = 0, word: u64 = 0, waiting: Int = 0 }

// Writes the low bits of the value.
inline fn Pen.put(edit self, edit out: [u8], value: u64, width: Int) {
  require 0 <= width <= 56
  spec bit = 8 * old @at + old @waiting
  proved require @is_at(out, bit)
  claim @is_at(out, bit + width), same_bits(out, old out, bit)
  claim word_matches(value, out, bit, 0, width)

  low_bits.add_bits(edit @word, edit @waiting, value, width)
  spec (word, at) = (@word, @at)
  low_bits.flush_bytes(edit out, edit @at, edit @word, edit @waiting)
  proof low_bits.same_bytes_match(word, out, at)
  proof low_bits.right_shift_matches(word, out, 8 * at, 64, 8 * (@at - at))
  prove every i in 0..old @waiting { has_bit(word, i) == has_bit(old @word, i) }
  prove every i in 0..width { has_bit(word, old @waiting + i) == has_bit(value, i) }
  prove same_bits(out, old out, 8 * at)
  prove every i in 8 * at..bit { bit_at(out, i) == bit_at(old out, i) } by {
    prove bit_at(out, 8 * at + (i - 8 * at)) == Int(has_bit(word, i - 8 * at))
  }
}

const lanes = 8

// Eight nodes lie within this many bytes, with room for a load to run past the last.
const row_reach = 136

// A border that's being refined. Slot 0 is for its start, slot n for its nth node, and the slot
// after the last node for its end. A node's slot first holds its offset and its gap. `join`
// replaces those with its point and the slot of the next one, so that a node is added in constant
// time.
pub type Line { points: List<Point>, links: List<u32>, pub readonly nodes: Int = 0 }
  claim 0 <= @nodes, @nodes + 1 < @links.size, @points.size == @links.size

const origin = Point { x: 0, y: 0 }

pub fn Line.new() -> Line {
  Line { points: List.filled(64, origin), links: List.filled(64, 0) }
}

// The nodes that have been unpacked, and are waiting to be joined.
pub spec fn Line.waiting(self) -> [Node] {
  claim result.size == @nodes

  range_list(1, @nodes + 1).map(slot => Node { gap: @links[slot], offset: @points[slot] })
}

// Starts again with a straight line.
pub inline fn Line.reset(edit self) { @nodes = 0 }

// Adds the first `count` of the chunk's nodes. The chunks have to come in order, and `bytes` begins
// with this one.
pub inline fn Line.unpack(edit self, chunk: Chunk, bytes: [u8], count: Size) {
  claim @nodes == old @nodes + count
  claim @waiting() == (old self).waiting() + chunk.nodes(bytes, count)

  (first, end) = (@nodes + 1, @nodes + 1 + count)
  if @links.size < end + lanes {
    @points.grow_to(end + lanes, origin)
    @links.grow_to(end + lanes, 0)
  }

  unpack_nodes(
    chunk,
    bytes,
    count,
    edit @points[first..end + lanes],
    edit @links[first..end + lanes],
  )
  @nodes += count
}

inline fn unpack_nodes(
  chunk: Chunk,
  bytes: [u8],
  count: Size,
  edit points: [Point],
  edit links: [u32],
) {
  require points.size == count + lanes, links.size == count + lanes
  claim every i in 0..count {
    Node { gap: links[i], offset: points[i] } == chunk.node_at(bytes, i)
  }

  // One load has all of a node's fields, unless it's very wide. A row may run past the last node.
  (gap_width, offset_width) = (Int(chunk.gap_width), Int(chunk.offset_width))
  (rank_width, node_width) = (chunk.rank_width(), chunk.node_width())
  var n = 0, rest = bytes
  if gap_width + 2 * offset_width <= 57 {
    while n < count and rest.size >= row_reach {
      invariant 0 <= n
        and n % lanes == 0
        and n / lanes * node_width <= bytes.size
        and rest == bytes[n / lanes * node_width..]
      invariant every i in 0..min(n, count) {
        Node { gap: links[i], offset: points[i] } == chunk.node_at(bytes, i)
      }

      words = load_row(rest[..row_reach], rank_width, node_width)
      split_row(words, gap_width, offset_width, edit points[n..n + lanes], edit links[n..n + lanes])
      prove every k in 0..lanes {
        Node { gap: links[n + k], offset: points[n + k] } == chunk.node_at(bytes, n + k)
      } by {
        row_has_node(chunk, bytes, n / lanes, k, words[k])
      }

      prove every i in n..n + lanes {
        Node { gap: links[i], offset: points[i] } == chunk.node_at(bytes, i)
      } by {
        prove i == n + (i - n)
      }

      (n, rest) = (n + lanes, rest[node_width..])
    }
  }

  while n < count {
    invariant 0 <= n and every i in 0..min(n, count) {
      Node { gap: links[i], offset: points[i] } == chunk.node_at(bytes, i)
    }

    bit = n * node_width + rank_width
    links[n] = field(bytes, bit, gap_width)
    dx = field(bytes, bit + gap_width, offset_width)
    points[n] = offset_from(dx, field(bytes, bit + gap_width + offset_width, offset_width))
    n += 1
  }
}

// Returns the bits of eight nodes, from `first_bit` of each.
inline fn load_row(bytes: [u8], first_bit: Int, node_width: Int) -> [u64; lanes] {
  require bytes.size == row_reach, 0 <= first_bit <= 32, 0 <= node_width <= 128
  claim every k in 0..lanes {
    word_matches(result[k], bytes, first_bit + k * node_width, 0, 57)
  }

  var words = [u64(0); lanes]
  for k in 0..lanes {
    invariant every i in 0..k {
      word_matches(words[i], bytes, first_bit + i * node_width, 0, 57)
    }

    bit = u32(first_bit) + u32(k) * u32(node_width)
    words[k] = bytes.load_le64(Int(bit >> 3)) >> (bit & 7)
    proof low_bits.shifted_load_matches(bytes, bit)
  }

  words
}

inline fn split_row(
  words: [u64; lanes],
  gap_width: Int,
  offset_width: Int,
  edit offsets: [Point],
  edit gaps: [u32],
) {
  require offsets.size == lanes, gaps.size == lanes, 0 <= gap_width <= 32, 0 <= offset_width <= 32
  claim every k in 0..lanes {
    Node { gap: gaps[k], offset: offsets[k] } == node_in(words[k], gap_width, offset_width)
  }

  for k in 0..lanes { gaps[k] = low_part(words[k], gap_width) }
  for k in 0..lanes {
    codes = words[k] >> gap_width
    offsets[k] =
      offset_from(low_part(codes, offset_width), low_part(codes >> offset_width, offset_width))
  }
}

// Works out the nodes' points, and writes them in order from the border's start or from its end.
// Returns false if a node names a gap that doesn't exist.
pub inline fn Line.join(
  edit self,
  start: Point,
  end: Point,
  is_reversed: Bool,
  edit out: [Point],
) -> Bool {
  require out.size == @nodes
  spec nodes = (old self).waiting()
  spec inner = refined(start, end, nodes)[1..nodes.size + 1]
  claim result == is_tree(nodes)
  claim if result {
    out == if is_reversed { inner.reversed() } else { inner }
  }

  last = out.size + 1
  edit points = @points[..last + 1]
  edit links = @links[..last + 1]
  (points[0], points[last], links[0]) = (start, end, u32(last))
  if not link_up(edit points, edit links, proof_only(nodes)) { return false }

  var slot = 0
  if is_reversed {
    for i, edit point in reverse out {
      invariant 0 <= slot < last and place_of(nodes, slot) == out.size - i
      invariant every k in i..out.size { out[k] == inner[out.size - 1 - k] }

      slot = links[slot]
      point = points[slot]
    }
  } else {
    for i, edit point in out {
      invariant 0 <= slot < last and place_of(nodes, slot) == i
      invariant every k in 0..i { out[k] == inner[k] }

      slot = links[slot]
      point = points[slot]
    }
  }

  true
}

inline fn link_up(edit points: [Point], edit links: [u32], nodes: ProofOnly<List<Node>>) -> Bool {
  require points.size == links.size, points.size >= 2
  proved require points.size == nodes.size + 2, links[0] == nodes.size + 1
  proved require every i in 0..nodes.size {
    nodes[i] == Node { gap: links[i + 1], offset: points[i + 1] }
  }

  spec start = (old points)[0]
  spec end = (old points)[nodes.size + 1]
  claim result == is_tree(nodes)
  claim if result { is_linked(points, links, refined(start, end, nodes), nodes) }

  for slot in 1..points.size - 1 {
    spec joined = nodes[..slot - 1]

    invariant is_tree(joined) and is_linked(points, links, refined(start, end, joined), joined)
    invariant every i in slot..points.size {
      points[i] == (old points)[i] and links[i] == (old links)[i]
    }

    gap = Int(links[slot])
    if gap >= slot { return false }
    next = links[gap]
    spec (was_points, was_links) = (points, links)
    points[slot] = split(points[gap], points[next], points[slot])
    (links[slot], links[gap]) = (next, u32(slot))
    proof adding_keeps_links(was_points, was_links, points, links, start, nodes[..slot])
  }

  true
}

// Returns the two nodes of a loop's pinned chunk, in order along the loop, or none if one names a
// gap that doesn't exist. Most islands are drawn with just these.
pub inline fn Chunk.pair_on_loop(self, bytes: [u8], start: Point) -> (Point, Point)? {
  require @count == 2, @layer == top_layer, @gap_width == 2
  claim (result is not none) == is_tree(@nodes(bytes, 2))
  claim if result is some((a, b)) {
    refined(start, start, @nodes(bytes, 2)) == [start, a, b, start]
  }

  width = Int(@offset_width)
  (first_gap, dx, dy) = pinned_node(bytes, 0, width)
  first = split(start, start, offset_from(dx, dy))
  (second_gap, next_dx, next_dy) = pinned_node(bytes, 2 + 2 * width, width)
  second = split(start, first, offset_from(next_dx, next_dy))
  proof pair_is_refined(start, @nodes(bytes, 2))
  prove @nodes(bytes, 2)[0] == Node { gap: first_gap, offset: offset_from(dx, dy) }
  prove @nodes(bytes, 2)[1] == Node { gap: second_gap, offset: offset_from(next_dx, next_dy) }
  if first_gap > 0 or second_gap > 1 { return none }
  if second_gap == 0 { (second, first) } else { (first, second) }
}

inline fn pinned_node(bytes: [u8], bit: Int, width: Int) -> (u32, u32, u32) {
  require 0 <= bit <= 66, 0 <= width <= 32
  claim result.0 == number_at(bytes, bit, 2), result.1 == number_at(bytes, bit + 2, width)
  claim result.2 == number_at(bytes, bit + 2 + width, width)

  word = low_bits.peek_at(bytes, bit)
  proof {
    low_bits.field_is_number(word, bytes, bit, 0, 2)
    low_bits.field_is_number(word, bytes, bit, 2, width)
    if 2 + 2 * width <= 57 { low_bits.field_is_number(word, bytes, bit, 2 + width, width) }
  }

  dy = if 2 + 2 * width <= 57 {
    low_part(word >> (2 + width), width)
  } else {
    field(bytes, bit + 2 + width, width)
  }

  (low_part(word, 2), low_part(word >> 2, width), dy)
}

inline fn field(bytes: [u8], bit: Int, width: Int) -> u32 {
  require 0 <= bit, 0 <= width <= 32
  claim result == number_at(bytes, bit, width)

  proof low_part_is_number(low_bits.peek_at(bytes, bit), bytes, bit, width)
  low_part(low_bits.peek_at(bytes, bit), width)
}

inline fn low_part(word: u64, width: Int) -> u32 {
  require 0 <= width <= 32

  u32(word & ((u64(1) << width) - 1))
}

inline fn offset_from(dx: u32, dy: u32) -> Point { Point { x: from_code(dx), y: from_code(dy) } }

fn to_code(offset: i32) -> u32 {
  claim from_code(result) == offset

  (u32.wrap(offset) <<% 1) ^ u32.wrap(offset >> 31)
}

fn from_code(code: u32) -> i32 { i32(code >> 1) ^ -i32(code & 1) }
