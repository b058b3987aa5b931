// Lemmas about decoding and joining nodes.

part of tree

spec fn node_in(word: u64, gap_width: Int, offset_width: Int) -> Node {
  require 0 <= gap_width <= 32, 0 <= offset_width <= 32

  codes = word >> gap_width
  offset = offset_from(low_part(codes, offset_width), low_part(codes >> offset_width, offset_width))
  Node { gap: low_part(word, gap_width), offset }
}

proof fn low_part_is_number(word: u64, bytes: [u8], bit: Int, width: Int) {
  require 0 <= width <= 32, word_matches(word, bytes, bit, 0, width)
  claim low_part(word, width) == number_at(bytes, bit, width)

  low_bits.field_is_number(word, bytes, bit, 0, width)
}

proof fn word_has_node(chunk: Chunk, bytes: [u8], bit: Int, word: u64) {
  require chunk.gap_width + 2 * chunk.offset_width <= 57, word_matches(word, bytes, bit, 0, 57)
  claim node_in(word, chunk.gap_width, chunk.offset_width) == chunk.node_from(bytes, bit)

  (gap_width, width) = (Int(chunk.gap_width), Int(chunk.offset_width))
  low_part_is_number(word, bytes, bit, gap_width)
  low_part_is_number(word >> gap_width, bytes, bit + gap_width, width)
  low_part_is_number(word >> gap_width >> width, bytes, bit + gap_width + width, width)
}

proof fn row_has_node(chunk: Chunk, bytes: [u8], row: Int, k: Int, word: u64) {
  spec start = row * chunk.node_width()
  spec bit = chunk.rank_width() + k * chunk.node_width()

  require chunk.gap_width + 2 * chunk.offset_width <= 57,
    0 <= row,
    0 <= k < lanes,
    start + row_reach <= bytes.size
  require word_matches(word, bytes[start..start + row_reach], bit, 0, 57)

  claim node_in(word, chunk.gap_width, chunk.offset_width) == chunk.node_at(bytes, lanes * row + k)

  word_has_node(chunk, bytes, 8 * start + bit, word)
}

// Whether each slot that's been joined has its point of the line, and links to the next one.
spec fn is_linked(points: [Point], links: [u32], line: [Point], joined: [Node]) -> Bool {
  joined.size + 1 < points.size
    and links.size == points.size
    and line.size == joined.size + 2
    and every slot in 0..joined.size + 1 {
      (at, next) = (place_of(joined, slot), Int(links[slot]))
      points[slot] == line[at]
        and if at == joined.size {
          next == points.size - 1
        } else {
          next <= joined.size and place_of(joined, next) == at + 1
        }
    }
}

proof fn adding_keeps_links(
  points: [Point],
  links: [u32],
  new_points: [Point],
  new_links: [u32],
  start: Point,
  nodes: [Node],
) {
  require 0 < nodes.size < points.size - 1, is_tree(nodes)

  spec slot = nodes.size
  spec end = points[points.size - 1]
  spec joined = nodes[..slot - 1]
  spec gap = nodes[slot - 1].gap

  require is_linked(points, links, refined(start, end, joined), joined)
  require new_points.size == points.size, new_links.size == links.size
  require new_points[slot] == split(points[gap], points[links[gap]], nodes[slot - 1].offset)
  require new_links[slot] == links[gap], new_links[gap] == slot
  require every i in 0..slot {
    new_points[i] == points[i] and (i == gap or new_links[i] == links[i])
  }

  claim is_linked(new_points, new_links, refined(start, end, nodes), nodes)

  prove every i in 0..slot {
    if i != gap { place_of(joined, i) != place_of(joined, gap) }
  } by {
    refining.places_differ(joined, i, gap)
  }
}

proof fn pair_is_refined(start: Point, nodes: [Node]) {
  require nodes.size == 2

  spec first = split(start, start, nodes[0].offset)
  spec second = split(start, first, nodes[1].offset)
  claim is_tree(nodes) == (nodes[0].gap == 0 and 0 <= nodes[1].gap <= 1)
  claim if is_tree(nodes) {
    refined(start, start, nodes)
      == if nodes[1].gap == 0 {
        [start, second, first, start]
      } else {
        [start, first, second, start]
      }
  }
}
