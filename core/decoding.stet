// Decodes nodes, and joins them into a line.

part of tree

const lanes = 8

// Eight nodes lie within this many bytes, with room for a load to run past the last.
const row_reach = 136

// A border that's being refined. Slot 0 is for its start, slot n for its nth node, and the slot
// after the last node for its end. A node's slot first holds its offset and its gap. `join`
// replaces those with its point and the slot of the next one, so that a node is added in constant
// time.
pub type Line { points: List<Point>, links: List<u32>, pub readonly nodes: Int = 0 }
  claim 0 <= @nodes < u32.max_value(), @nodes + 1 < @links.size, @points.size == @links.size

pub fn Line.new() -> Line {
  Line { points: List.filled(64, zero), links: List.filled(64, 0) }
}

// The nodes that have been decoded, and are waiting to be joined.
pub spec fn Line.waiting(self) -> [Node] {
  claim result.size == @nodes

  range_list(1, @nodes + 1).map(slot => Node { gap: @links[slot], offset: @points[slot] })
}

// Starts again with a straight line.
pub inline fn Line.reset(edit self) { @nodes = 0 }

// Adds the first `count` of the chunk's nodes. The chunks have to come in order, and `bytes` begins
// with this one.
pub inline fn Line.decode(edit self, chunk: Chunk, bytes: [u8], count: Size) {
  require @nodes + count < u32.max_value()
  claim never panics
  claim @nodes == old @nodes + count
  claim @waiting() == (old self).waiting() + chunk.nodes(bytes, count)

  (first, end) = (@nodes + 1, @nodes + 1 + count)
  if @links.size < end + lanes {
    @points.grow_to(end + lanes, zero)
    @links.grow_to(end + lanes, 0)
  }

  decode_nodes(
    chunk,
    bytes,
    count,
    edit @points[first..end + lanes],
    edit @links[first..end + lanes],
  )
  @nodes += count
}

inline fn decode_nodes(
  chunk: Chunk,
  bytes: [u8],
  count: Size,
  edit points: [Point],
  edit links: [u32],
) {
  require points.size == count + lanes, links.size == count + lanes
  claim every i in 0..count {
    Node { gap: links[i], offset: points[i] } == chunk.node_at(bytes, i)
  }

  // One load has all of a node's fields, unless it's very wide. A row may run past the last node.
  (gap_width, offset_width) = (Int(chunk.gap_width), Int(chunk.offset_width))
  (rank_width, node_width) = (chunk.rank_width(), chunk.node_width())
  var n = 0, rest = bytes
  if gap_width + 2 * offset_width <= 57 {
    while n < count and rest.size >= row_reach {
      invariant 0 <= n
        and n % lanes == 0
        and n / lanes * node_width <= bytes.size
        and rest == bytes[n / lanes * node_width..]
      invariant every i in 0..min(n, count) {
        Node { gap: links[i], offset: points[i] } == chunk.node_at(bytes, i)
      }

      words = load_row(rest[..row_reach], rank_width, node_width)
      split_row(words, gap_width, offset_width, edit points[n..n + lanes], edit links[n..n + lanes])
      prove every k in 0..lanes {
        Node { gap: links[n + k], offset: points[n + k] } == chunk.node_at(bytes, n + k)
      } by {
        row_has_node(chunk, bytes, n / lanes, k, words[k])
      }

      (n, rest) = (n + lanes, rest[node_width..])
    }
  }

  while n < count {
    bit = n * node_width + rank_width
    links[n] = field(bytes, bit, gap_width)
    dx = field(bytes, bit + gap_width, offset_width)
    points[n] = offset_from(dx, field(bytes, bit + gap_width + offset_width, offset_width))
    n += 1
  }
}

// Returns the bits of eight nodes, from `first_bit` of each.
inline fn load_row(bytes: [u8], first_bit: Int, node_width: Int) -> [u64; lanes] {
  require bytes.size == row_reach, 0 <= first_bit <= 32, 0 <= node_width <= 128
  claim every k in 0..lanes {
    word_matches(result[k], bytes, first_bit + k * node_width, 0, 57)
  }

  var words = [u64(0); lanes]
  for k in 0..lanes {
    bit = u32(first_bit) + u32(k) * u32(node_width)
    words[k] = bytes.load_le64(Int(bit >> 3)) >> (bit & 7)
    proof low_bits.shifted_load_matches(bytes, bit)
  }

  words
}

inline fn split_row(
  words: [u64; lanes],
  gap_width: Int,
  offset_width: Int,
  edit offsets: [Point],
  edit gaps: [u32],
) {
  require offsets.size == lanes, gaps.size == lanes, 0 <= gap_width <= 32, 0 <= offset_width <= 32
  claim every k in 0..lanes {
    Node { gap: gaps[k], offset: offsets[k] } == node_in(words[k], gap_width, offset_width)
  }

  for k in 0..lanes { gaps[k] = low_part(words[k], gap_width) }
  for k in 0..lanes {
    codes = words[k] >> gap_width
    offsets[k] =
      offset_from(low_part(codes, offset_width), low_part(codes >> offset_width, offset_width))
  }
}

// Works out the nodes' points, and writes them in order from the border's start or from its end.
// Returns false if a node names a gap that doesn't exist.
pub inline fn Line.join(
  edit self,
  start: Point,
  end: Point,
  is_reversed: Bool,
  edit out: [Point],
) -> Bool {
  require out.size == @nodes
  spec nodes = (old self).waiting()
  spec inner = refined(start, end, nodes)[1..nodes.size + 1]
  claim never panics
  claim result == is_tree(nodes)
  claim if result {
    out == if is_reversed { inner.reversed() } else { inner }
  }

  last = out.size + 1
  edit points = @points[..last + 1]
  edit links = @links[..last + 1]
  (points[0], points[last], links[0]) = (start, end, u32(last))
  if not link_up(edit points, edit links, proof_only(nodes)) { return false }

  var slot = 0
  if is_reversed {
    for i, edit point in reverse out {
      invariant 0 <= slot < last and place_of(nodes, slot) == out.size - i
      invariant every k in i..out.size { out[k] == inner[out.size - 1 - k] }

      slot = links[slot]
      point = points[slot]
    }
  } else {
    for i, edit point in out {
      invariant 0 <= slot < last and place_of(nodes, slot) == i
      invariant every k in 0..i { out[k] == inner[k] }

      slot = links[slot]
      point = points[slot]
    }
  }

  true
}

inline fn link_up(edit points: [Point], edit links: [u32], nodes: ProofOnly<List<Node>>) -> Bool {
  require points.size == links.size, points.size >= 2
  proved require points.size == nodes.size + 2, links[0] == nodes.size + 1
  proved require every i in 0..nodes.size {
    nodes[i] == Node { gap: links[i + 1], offset: points[i + 1] }
  }

  spec start = (old points)[0]
  spec end = (old points)[nodes.size + 1]
  claim result == is_tree(nodes)
  claim if result { is_linked(points, links, refined(start, end, nodes), nodes) }

  for slot in 1..points.size - 1 {
    spec joined = nodes[..slot - 1]

    invariant is_tree(joined) and is_linked(points, links, refined(start, end, joined), joined)
    invariant every i in slot..points.size {
      points[i] == (old points)[i] and links[i] == (old links)[i]
    }

    gap = Int(links[slot])
    if gap >= slot { return false }
    next = links[gap]
    spec (was_points, was_links) = (points, links)
    points[slot] = split(points[gap], points[next], points[slot])
    (links[slot], links[gap]) = (next, u32(slot))
    proof adding_keeps_links(was_points, was_links, points, links, start, nodes[..slot])
  }

  true
}

// Returns the two nodes of a loop's pinned chunk, in order along the loop, or none if one names a
// gap that doesn't exist. Most islands are drawn with just these.
pub inline fn Chunk.pair_on_loop(self, bytes: [u8], start: Point) -> (Point, Point)? {
  require @count == 2, @layer == top_layer, @gap_width == 2
  claim never panics
  claim (result is not none) == is_tree(@nodes(bytes, 2))
  claim if result is some((a, b)) {
    refined(start, start, @nodes(bytes, 2)) == [start, a, b, start]
  }

  width = Int(@offset_width)
  (first_gap, dx, dy) = pinned_node(bytes, 0, width)
  first = split(start, start, offset_from(dx, dy))
  (second_gap, next_dx, next_dy) = pinned_node(bytes, 2 + 2 * width, width)
  second = split(start, first, offset_from(next_dx, next_dy))
  proof pair_is_refined(start, @nodes(bytes, 2))
  prove @nodes(bytes, 2)[0] == Node { gap: first_gap, offset: offset_from(dx, dy) }
  prove @nodes(bytes, 2)[1] == Node { gap: second_gap, offset: offset_from(next_dx, next_dy) }
  if first_gap > 0 or second_gap > 1 { return none }
  if second_gap == 0 { (second, first) } else { (first, second) }
}

inline fn pinned_node(bytes: [u8], bit: Int, width: Int) -> (u32, u32, u32) {
  require 0 <= bit <= 66, 0 <= width <= 32
  claim result.0 == number_at(bytes, bit, 2), result.1 == number_at(bytes, bit + 2, width)
  claim result.2 == number_at(bytes, bit + 2 + width, width)

  word = low_bits.peek_at(bytes, bit)
  proof {
    low_bits.field_is_number(word, bytes, bit, 0, 2)
    low_bits.field_is_number(word, bytes, bit, 2, width)
    if 2 + 2 * width <= 57 { low_bits.field_is_number(word, bytes, bit, 2 + width, width) }
  }

  dy = if 2 + 2 * width <= 57 {
    low_part(word >> (2 + width), width)
  } else {
    field(bytes, bit + 2 + width, width)
  }

  (low_part(word, 2), low_part(word >> 2, width), dy)
}
