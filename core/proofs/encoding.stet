// Lemmas about writing nodes.

part of tree

spec fn fields_of(bend: Bend, code: (u32, u32), gap_after: [u32]) -> Fields {
  Fields { rank: bend.rank, gap: gap_after.get(bend.start) else 0, dx: code.0, dy: code.1 }
}

spec fn Chunk.fits(self, node: Fields) -> Bool {
  layer_of(node.rank) == @layer
    and u64(node.gap) >> @gap_width == 0
    and u64(node.dx) >> @offset_width == 0
    and u64(node.dy) >> @offset_width == 0
}

// Whether a reader finds these fields in the chunk's nth node.
spec fn Chunk.has(self, bytes: [u8], n: Int, node: Fields) -> Bool {
  @rank_at(bytes, n) == node.rank
    and @node_at(bytes, n) == Node { gap: node.gap, offset: offset_from(node.dx, node.dy) }
}

spec fn Pen.is_at(self, out: [u8], bit: Int) -> Bool {
  0 <= @at
    and 0 <= @waiting < 8
    and 8 * @at + @waiting == bit
    and low_bits.is_clean_word(@word, @waiting)
    and word_matches(@word, out, 8 * @at, 0, @waiting)
}

spec fn same_bits(a: [u8], b: [u8], count: Int) -> Bool {
  every i in 0..count { bit_at(a, i) == bit_at(b, i) }
}

proof fn earlier_nodes_stay(chunk: Chunk, a: [u8], b: [u8], count: Int) {
  require same_bits(a, b, count * chunk.node_width())
  claim every n in 0..count {
    chunk.node_at(a, n) == chunk.node_at(b, n) and chunk.rank_at(a, n) == chunk.rank_at(b, n)
  } by {
    bit = n * chunk.node_width()
    prove 0 <= bit and bit + chunk.node_width() <= count * chunk.node_width()
  }
}

proof fn rank_reads_back(rank: Rank) {
  claim lowest_rank(layer_of(rank)) + low_part(u64(rank), rank_width_in(layer_of(rank))) == rank
}

proof fn fields_are_node(chunk: Chunk, out: [u8], n: Int, node: Fields) {
  spec bit = n * chunk.node_width()
  spec dx_bit = bit + chunk.rank_width() + chunk.gap_width

  require chunk.fits(node), word_matches(u64(node.rank), out, bit, 0, chunk.rank_width())
  require word_matches(node.gap, out, bit + chunk.rank_width(), 0, chunk.gap_width)
  require word_matches(node.dx, out, dx_bit, 0, chunk.offset_width)
  require word_matches(node.dy, out, dx_bit + chunk.offset_width, 0, chunk.offset_width)

  claim chunk.has(out, n, node)

  rank_reads_back(node.rank)
  low_part_is_number(u64(node.rank), out, bit, chunk.rank_width())
  low_part_is_number(node.gap, out, bit + chunk.rank_width(), chunk.gap_width)
  low_part_is_number(node.dx, out, dx_bit, chunk.offset_width)
  low_part_is_number(node.dy, out, dx_bit + chunk.offset_width, chunk.offset_width)
}

proof fn word_is_node(chunk: Chunk, out: [u8], n: Int, node: Fields) {
  spec bit = n * chunk.node_width()

  require chunk.fits(node), chunk.node_width() <= 56
  require word_matches(chunk.word_of(node), out, bit, 0, chunk.node_width())

  claim chunk.has(out, n, node)

  fields_are_node(chunk, out, n, node)
}

// The slot of the point at this position in the border.
spec fn slot_of(bends: [Bend], position: Int) -> Int {
  if position == 0 { 0 } else { 1 + (bends.find_where(bend => bend.at == position) else 0) }
}

spec fn offset_for(border: [Point], bend: Bend) -> Point {
  if max(bend.at, max(bend.start, bend.end)) >= border.size { return zero }
  offset_of(border[bend.at], border[bend.start], border[bend.end])
}

// The nodes that stand for these bends.
spec fn wanted(border: [Point], bends: [Bend]) -> [Ranked] {
  claim result.size == bends.size

  bends.map(bend => Ranked {
    rank: bend.rank,
    node: Node { gap: slot_of(bends, bend.start), offset: offset_for(border, bend) },
  })
}

spec fn has_slots(gap_after: [u32], bends: [Bend], count: Int) -> Bool {
  count <= bends.size and gap_after.size > 0 and gap_after[0] == 0 and every k in 0..count {
    bends[k].at < gap_after.size and gap_after[bends[k].at] == k + 1
  }
}

spec fn has_codes(
  codes: [(u32, u32)],
  border: [Point],
  bends: [Bend],
  start: Int,
  end: Int,
  all_bits: u32,
) -> Bool {
  0 <= start and end <= bends.size and every k in start..end {
    k < codes.size
      and offset_from(codes[k].0, codes[k].1) == offset_for(border, bends[k])
      and max(codes[k].0, codes[k].1).bit_width() <= all_bits.bit_width()
  }
}

proof fn start_has_slot(size: Int, bends: [Bend], k: Int) {
  require is_ranking(size, bends), 0 <= k < bends.size

  spec slot = slot_of(bends, bends[k].start)
  claim 0 <= slot <= k and bends[k].start == if slot == 0 { 0 } else { bends[slot - 1].at }
}

proof fn ranks_fall(size: Int, bends: [Bend], start: Int, k: Int) {
  require is_ranking(size, bends), 0 <= start <= k < bends.size
  claim bends[k].rank <= bends[start].rank

  if start < k { ranks_fall(size, bends, start, k - 1) }
}

proof fn fits_in_width(number: u32, most: u32) {
  require number <= most or number.bit_width() <= most.bit_width()
  claim u64(number) >> most.bit_width() == 0
}

proof fn is_in_layer(rank: Rank, highest: Rank) {
  require lowest_rank(layer_of(highest)) <= rank <= highest
  claim layer_of(rank) == layer_of(highest)
}

// A chunk's nodes don't depend on the bytes that follow it.
pub proof fn later_bytes_are_ignored(chunk: Chunk, bytes: [u8]) {
  require chunk.byte_size() <= bytes.size
  claim chunk.ranked(bytes[..chunk.byte_size()]) == chunk.ranked(bytes)

  earlier_nodes_stay(chunk, bytes[..chunk.byte_size()], bytes, chunk.count)
}

proof fn chunk_is_wanted(
  chunk: Chunk,
  out: [u8],
  border: [Point],
  bends: [Bend],
  start: Int,
  codes: [(u32, u32)],
  gap_after: [u32],
  all_bits: u32,
) {
  spec end = start + chunk.count

  require is_ranking(border.size, bends),
    0 <= start,
    end <= bends.size,
    end <= u32.max_value(),
    end <= codes.size,
    chunk.byte_size() <= out.size
  require has_slots(gap_after, bends, end), has_codes(codes, border, bends, start, end, all_bits)
  require chunk.layer == layer_of(bends[start].rank),
    every k in start..end { bends[k].rank >= lowest_rank(chunk.layer) }
  require chunk.gap_width == end.bit_width(), chunk.offset_width == all_bits.bit_width()
  require every i in 0..chunk.count {
    fields = fields_of(bends[start + i], codes[start + i], gap_after)
    if chunk.fits(fields) { chunk.has(out, i, fields) }
  }

  claim chunk.ranked(out[..chunk.byte_size()]) == wanted(border, bends)[start..end]

  later_bytes_are_ignored(chunk, out)
  prove every i in 0..chunk.count { chunk.ranked(out)[i] == wanted(border, bends)[start + i] } by {
    k = start + i
    fields = fields_of(bends[k], codes[k], gap_after)
    start_has_slot(border.size, bends, k)
    prove fields.gap == slot_of(bends, bends[k].start)
    ranks_fall(border.size, bends, start, k)
    is_in_layer(bends[k].rank, bends[start].rank)
    fits_in_width(fields.gap, u32(end))
    fits_in_width(fields.dx, all_bits)
    fits_in_width(fields.dy, all_bits)
    prove chunk.fits(fields)
    prove chunk.has(out, i, fields)
    prove offset_from(codes[k].0, codes[k].1) == offset_for(border, bends[k])
    prove wanted(border, bends)[k] == Ranked { rank: fields.rank, node: chunk.node_at(out, i) }
    prove chunk.ranked(out)[i] == Ranked { rank: fields.rank, node: chunk.node_at(out, i) }
  }
}

// The positions in the border of the points that the first `count` bends draw, with both ends.
spec fn positions(border: [Point], bends: [Bend], count: Int) -> [Int] {
  require 0 <= count <= bends.size
  decreases count
  claim result.size == count + 2

  if count == 0 { return [0, border.size - 1] }
  nodes = nodes_for(border, bends)
  (earlier, at) =
    (positions(border, bends, count - 1), place_of(nodes[..count - 1], nodes[count - 1].gap))
  earlier[..at + 1] + [Int(bends[count - 1].at)] + earlier[at + 1..]
}

spec fn nodes_for(border: [Point], bends: [Bend]) -> [Node] {
  claim result.size == bends.size

  wanted(border, bends).map(each => each.node)
}

spec fn is_rising(places: [Int]) -> Bool {
  every j in 0..places.size {
    every i in 0..j { places[i] < places[j] }
  }
}

spec fn is_drawn(border: [Point], bends: [Bend], count: Int) -> Bool {
  require 0 <= count <= bends.size, border.size >= 2

  (nodes, drawn) = (nodes_for(border, bends)[..count], positions(border, bends, count))
  line = refined(border[0], border[border.size - 1], nodes)
  is_rising(drawn)
    and drawn[0] == 0
    and drawn[count + 1] == border.size - 1
    and place_of(nodes, 0) == 0
    and (every k in 0..count { drawn[place_of(nodes, k + 1)] == bends[k].at })
    and (every i in 1..count + 1 {
      any other in bends[..count] { other.at == drawn[i] }
    })
    and every i in 0..count + 2 { 0 <= drawn[i] < border.size and line[i] == border[drawn[i]] }
}

proof fn bend_is_between(border: [Point], bends: [Bend], k: Int) {
  require is_ranking(border.size, bends), 0 <= k < bends.size, is_drawn(border, bends, k)

  spec at = place_of(nodes_for(border, bends)[..k], nodes_for(border, bends)[k].gap)
  spec drawn = positions(border, bends, k)
  claim drawn[at] == bends[k].start, drawn[at + 1] == bends[k].end
  claim bends[k].start < bends[k].at < bends[k].end < border.size

  start_has_slot(border.size, bends, k)
  prove drawn[at] == bends[k].start
}

proof fn prefix_is_drawn(border: [Point], bends: [Bend], count: Int) {
  require is_ranking(border.size, bends), 0 <= count <= bends.size
  decreases count
  claim is_drawn(border, bends, count)

  if count == 0 { return }
  k = count - 1
  prefix_is_drawn(border, bends, k)
  bend_is_between(border, bends, k)
  (nodes, earlier, drawn) =
    (nodes_for(border, bends), positions(border, bends, k), positions(border, bends, count))
  at = place_of(nodes[..k], nodes[k].gap)
  prove drawn == earlier[..at + 1] + [Int(bends[k].at)] + earlier[at + 1..]
  prove is_rising(drawn)
}

proof fn rising_fills(drawn: [Int]) {
  require is_rising(drawn), drawn.size > 0, drawn[0] == 0, drawn[drawn.size - 1] == drawn.size - 1
  claim every i in 0..drawn.size { drawn[i] == i }

  prove every i in 0..drawn.size { drawn[i] >= i }
}

proof fn wanted_spells_border(border: [Point], bends: [Bend]) {
  require is_ranking(border.size, bends)
  claim spells(wanted(border, bends), border, bends)

  nodes = nodes_for(border, bends)
  prove every k in 0..bends.size { 0 <= nodes[k].gap <= k }

  prefix_is_drawn(border, bends, bends.size)
  rising_fills(positions(border, bends, bends.size))
}
