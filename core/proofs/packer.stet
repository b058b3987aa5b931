// Lemmas about writing nodes.

part of tree

spec fn fields_of(bend: Bend, code: (u32, u32), gap_after: [u32]) -> Fields {
  Fields { rank: bend.rank, gap: gap_after.get(bend.start) else 0, dx: code.0, dy: code.1 }
}

spec fn Chunk.fits(self, node: Fields) -> Bool {
  layer_of(node.rank) == @layer
    and u64(node.gap) >> @gap_width == 0
    and u64(node.dx) >> @offset_width == 0
    and u64(node.dy) >> @offset_width == 0
}

// Whether a reader finds these fields in the chunk's nth node.
spec fn Chunk.has(self, bytes: [u8], n: Int, node: Fields) -> Bool {
  @rank_at(bytes, n) == node.rank
    and @node_at(bytes, n) == Node { gap: node.gap, offset: offset_from(node.dx, node.dy) }
}

spec fn Pen.is_at(self, out: [u8], bit: Int) -> Bool {
  0 <= @at
    and 0 <= @waiting < 8
    and 8 * @at + @waiting == bit
    and low_bits.is_clean_word(@word, @waiting)
    and word_matches(@word, out, 8 * @at, 0, @waiting)
}

spec fn same_bits(a: [u8], b: [u8], count: Int) -> Bool {
  every i in 0..count { bit_at(a, i) == bit_at(b, i) }
}

proof fn earlier_nodes_stay(chunk: Chunk, a: [u8], b: [u8], count: Int) {
  require same_bits(a, b, count * chunk.node_width())
  claim every n in 0..count {
    chunk.node_at(a, n) == chunk.node_at(b, n) and chunk.rank_at(a, n) == chunk.rank_at(b, n)
  } by {
    bit = n * chunk.node_width()
    (gap_bit, width) = (bit + chunk.rank_width(), Int(chunk.offset_width))
    dx_bit = gap_bit + chunk.gap_width
    prove 0 <= bit and bit + chunk.node_width() <= count * chunk.node_width()
    low_bits.same_bits_give_same_number(a, bit, b, bit, chunk.rank_width())
    low_bits.same_bits_give_same_number(a, gap_bit, b, gap_bit, chunk.gap_width)
    low_bits.same_bits_give_same_number(a, dx_bit, b, dx_bit, width)
    low_bits.same_bits_give_same_number(a, dx_bit + width, b, dx_bit + width, width)
  }
}

proof fn rank_reads_back(rank: Rank) {
  claim lowest_rank(layer_of(rank)) + low_part(u64(rank), rank_width_in(layer_of(rank))) == rank
}

proof fn fields_are_node(chunk: Chunk, out: [u8], n: Int, node: Fields) {
  spec bit = n * chunk.node_width()
  spec dx_bit = bit + chunk.rank_width() + chunk.gap_width

  require chunk.fits(node), word_matches(u64(node.rank), out, bit, 0, chunk.rank_width())
  require word_matches(node.gap, out, bit + chunk.rank_width(), 0, chunk.gap_width)
  require word_matches(node.dx, out, dx_bit, 0, chunk.offset_width)
  require word_matches(node.dy, out, dx_bit + chunk.offset_width, 0, chunk.offset_width)

  claim chunk.has(out, n, node)

  rank_reads_back(node.rank)
  low_part_is_number(u64(node.rank), out, bit, chunk.rank_width())
  low_part_is_number(node.gap, out, bit + chunk.rank_width(), chunk.gap_width)
  low_part_is_number(node.dx, out, dx_bit, chunk.offset_width)
  low_part_is_number(node.dy, out, dx_bit + chunk.offset_width, chunk.offset_width)
}

// A word with one field above another has both of their bits.
proof fn both_match(low: u32, high: u64, width: Int, out: [u8], bit: Int, total: Int) {
  require 0 <= width <= 32, width <= total <= 56, u64(low) >> width == 0
  require word_matches(u64(low) | (high <<% width), out, bit, 0, total)
  claim word_matches(low, out, bit, 0, width),
    word_matches(high, out, bit + width, 0, total - width)

  word = u64(low) | (high <<% width)
  prove every i in 0..width { has_bit(word, i) == has_bit(low, i) }
  prove every i in 0..total - width { has_bit(word, width + i) == has_bit(high, i) }
}

proof fn word_is_node(chunk: Chunk, out: [u8], n: Int, node: Fields) {
  spec bit = n * chunk.node_width()

  require chunk.fits(node), chunk.node_width() <= 56
  require word_matches(chunk.word_of(node), out, bit, 0, chunk.node_width())

  claim chunk.has(out, n, node)

  (rank_width, gap_width, width) =
    (chunk.rank_width(), Int(chunk.gap_width), Int(chunk.offset_width))
  offsets = u64(node.dx) | (u64(node.dy) <<% width)
  low_rank = low_part(u64(node.rank), rank_width)
  both_match(
    low_rank,
    u64(node.gap) | (offsets <<% gap_width),
    rank_width,
    out,
    bit,
    chunk.node_width(),
  )
  both_match(node.gap, offsets, gap_width, out, bit + rank_width, gap_width + 2 * width)
  both_match(node.dx, node.dy, width, out, bit + rank_width + gap_width, 2 * width)
  prove every i in 0..rank_width { has_bit(low_rank, i) == has_bit(u64(node.rank), i) }
  fields_are_node(chunk, out, n, node)
}
