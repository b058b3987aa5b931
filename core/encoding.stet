// Encodes trees into bits.

part of tree

// Encodes borders' trees one after another. `bytes` has the chunks end to end, and then spare room.
pub type Encoder {
  pub readonly chunks: List<Chunk> = [],
  bytes: List<u8> = [],
  size: Size = 0,

  // For each of a border's points, the gap that follows it. For each node, its offset's codes.
  gap_after: List<u32> = [],
  codes: List<(u32, u32)> = [],
}
  claim @size <= @bytes.size

// It reserves room for a border of `longest` points, and for `total` nodes of a usual size.
pub fn Encoder.new(longest: Size = 0, total: Size = 0) -> Encoder {
  var encoder = Encoder {}
  encoder.gap_after.reserve_exact(longest)
  encoder.codes.reserve_exact(longest)
  encoder.bytes.reserve_exact(6 * total + 8)
  encoder
}

pub fn Encoder.bytes(self) -> [u8] { @bytes[..@size] }

// Whether these nodes have the bends' ranks, and refine a straight line into the border.
pub spec fn spells(written: [Ranked], border: [Point], bends: [Bend]) -> Bool {
  nodes = written.map(each => each.node)
  border.size >= 2
    and is_tree(nodes)
    and refined(border[0], border[border.size - 1], nodes) == border
    and written.map(each => each.rank) == bends.map(bend => Int(bend.rank))
}

pub simd fn Encoder.add(edit self, border: [Point], bends: [Bend]) {
  spec first = old @chunks.size
  spec is_valid = is_ranking(border.size, bends)
  claim terminates
  claim first <= @chunks.size
    and if is_valid { spells(ranked_in(@chunks[first..], @bytes()), border, bends) }

  @gap_after.grow_to(border.size, 0)
  @gap_after[0] = 0
  @codes.grow_to(bends.size, (0, 0))

  var start = 0
  while start < bends.size {
    invariant if is_valid { has_slots(@gap_after, bends, start) }
    invariant if is_valid {
      ranked_in(@chunks[first..], @bytes[..@size]) == wanted(border, bends)[..start]
    }

    decreases bends.size - start

    layer = layer_of(bends[start].rank)
    (end, all_bits) =
      find_codes(border, bends, start, lowest_rank(layer), edit @gap_after, edit @codes)
    chunk = Chunk {
      count: u32(end - start),
      layer,
      gap_width: u8(end.bit_width()),
      offset_width: u8(all_bits.bit_width()),
    }

    @bytes.grow_to(@size + chunk.byte_size() + 8, 0)
    write_nodes(chunk, bends[start..end], @codes[start..end], @gap_after, edit @bytes[@size..])
    proof if is_valid {
      chunk_is_wanted(chunk, @bytes[@size..], border, bends, start, @codes, @gap_after, all_bits)
    }

    @size += chunk.byte_size()
    @chunks.push(chunk)
    start = end
  }

  proof if is_valid { wanted_spells_border(border, bends) }
}

// Works out the codes from the bend `start` until one has less than this rank. Returns which that
// is, and all the bits that were set in any code.
inline fn find_codes(
  border: [Point],
  bends: [Bend],
  start: Int,
  least_rank: Rank,
  edit gap_after: [u32],
  edit codes: [(u32, u32)],
) -> (Int, u32) {
  require 0 <= start < bends.size, bends[start].rank >= least_rank
  spec is_valid = is_ranking(border.size, bends) and has_slots(old gap_after, bends, start)
  claim start < result.0 <= bends.size
  claim every k in start..result.0 { bends[k].rank >= least_rank }
  claim has_codes(codes, border, bends, start, result.0, result.1)
  claim if is_valid { has_slots(gap_after, bends, result.0) }

  var number = start, all_bits = u32(0)
  while bends.get(number) is some(bend) and bend.rank >= least_rank {
    // The bends so far have their codes, and `all_bits` covers them.
    invariant has_codes(codes, border, bends, start, number, all_bits)

    offset = offset_of(border[bend.at], border[bend.start], border[bend.end])
    (dx, dy) = (to_code(offset.x), to_code(offset.y))
    codes[number] = (dx, dy)
    all_bits |= dx | dy
    number += 1
    gap_after[bend.at] = u32(number)
  }

  (number, all_bits)
}

// `out` has to have 8 bytes to spare.
inline fn write_nodes(
  chunk: Chunk,
  bends: [Bend],
  codes: [(u32, u32)],
  gap_after: [u32],
  edit out: [u8],
) {
  require codes.size == bends.size
  spec fields = range_list(0, bends.size).map(i => fields_of(bends[i], codes[i], gap_after))
  claim every i in 0..bends.size {
    if chunk.fits(fields[i]) { chunk.has(out, i, fields[i]) }
  }

  node_width = chunk.node_width()
  var pen = Pen {}

  // One store has all of a node's fields, unless it's very wide.
  if node_width <= 56 {
    for i, bend in bends {
      invariant pen.is_at(out, i * node_width)

      spec before = out
      node = Fields { rank: bend.rank, gap: gap_after[bend.start], dx: codes[i].0, dy: codes[i].1 }
      pen.put(edit out, chunk.word_of(node), node_width)
      proof earlier_nodes_stay(chunk, before, out, i)
      proof if chunk.fits(node) { word_is_node(chunk, out, i, node) }
    }

    return
  }

  for i, bend in bends {
    invariant pen.is_at(out, i * node_width)
    invariant every k in 0..i {
      if chunk.fits(fields[k]) { chunk.has(out, k, fields[k]) }
    }

    spec before = out
    node = Fields { rank: bend.rank, gap: gap_after[bend.start], dx: codes[i].0, dy: codes[i].1 }
    pen.put(edit out, u64(node.rank), chunk.rank_width())
    pen.put(edit out, node.gap, chunk.gap_width)
    pen.put(edit out, node.dx, chunk.offset_width)
    pen.put(edit out, node.dy, chunk.offset_width)
    proof earlier_nodes_stay(chunk, before, out, i)
    proof if chunk.fits(node) { fields_are_node(chunk, out, i, node) }
  }
}

data Fields { rank: Rank, gap: u32, dx: u32, dy: u32 }

inline fn Chunk.word_of(self, node: Fields) -> u64 {
  offsets = u64(node.dx) | (u64(node.dy) << @offset_width)
  after_rank = u64(node.gap) | (offsets <<% @gap_width)
  u64(low_part(u64(node.rank), @rank_width())) | (after_rank <<% @rank_width())
}

// Where the next bit goes. `word` has the bits that are already in the byte `at`.
type Pen { at: Int = 0, word: u64 = 0, waiting: Int = 0 }

// Writes the low bits of the value.
inline fn Pen.put(edit self, edit out: [u8], value: u64, width: Int) {
  require 0 <= width <= 56
  spec bit = 8 * old @at + old @waiting
  proved require @is_at(out, bit)
  claim @is_at(out, bit + width), same_bits(out, old out, bit)
  claim word_matches(value, out, bit, 0, width)

  low_bits.add_bits(edit @word, edit @waiting, value, width)
  spec (word, at) = (@word, @at)
  low_bits.flush_bytes(edit out, edit @at, edit @word, edit @waiting)
  proof low_bits.same_bytes_match(word, out, at)
  prove same_bits(out, old out, 8 * at)
  prove every i in 8 * at..bit { bit_at(out, i) == bit_at(old out, i) }
}
