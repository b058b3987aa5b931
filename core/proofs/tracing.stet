// Lemmas about tracing rings.

part of tracing

// Whether these are the points that the side is drawn with, but for its junctions.
spec fn is_inner(points: [Point], contents: Index, reading: Reading, side: Side) -> Bool {
  every trees: List<u8> {
    if reading.is_from(contents, trees) {
      points == inner_of(contents, trees, reading.cutoff, side)
    }
  }
}

spec fn inner_of(contents: Index, trees: [u8], cutoff: Cutoff, side: Side) -> [Point] {
  line = line_of(contents, trees, cutoff, side)
  line[1..line.size - 1]
}

pub spec fn Tracer.is_fresh(self) -> Bool {
  @size == 0 and every traced in @recent { traced.end == 0 }
}

// Whether all that it remembers was drawn from this reading.
pub spec fn Tracer.suits(self, contents: Index, reading: Reading) -> Bool {
  0 <= @size <= @points.size and every traced in @recent {
    traced.end == 0
      or (traced.start <= traced.end <= @size
        and is_inner(@points[traced.start..traced.end], contents, reading, traced.side))
  }
}

proof fn copy_is_inner(
  known: [Point],
  points: [Point],
  contents: Index,
  reading: Reading,
  earlier: Side,
  side: Side,
) {
  require earlier.border == side.border, is_inner(known, contents, reading, earlier)
  require points == if earlier == side { known } else { known.reversed() }
  claim is_inner(points, contents, reading, side)
}

proof fn joined_is_inner(
  nodes: [refining.Node],
  points: [Point],
  contents: Index,
  reading: Reading,
  side: Side,
) {
  require side.border < contents.borders.size

  spec border = contents.borders[side.border]
  spec inner = refined(border.start, border.end, nodes)[1..nodes.size + 1]

  require points == if side.is_reversed { inner.reversed() } else { inner }
  require every trees: List<u8> {
    if reading.is_from(contents, trees) {
      nodes == kept(nodes_of(contents, trees, side.border), reading.cutoff, side.border)
    }
  }

  claim is_inner(points, contents, reading, side)
}

// Whether the cutoff keeps the chunk's node before this count, and not the one after.
spec fn stops_at(
  count: Int,
  chunk: Chunk,
  bytes: [u8],
  reading: Reading,
  border: Int,
  first: Int,
) -> Bool {
  0 <= count <= chunk.count
    and (count == 0
      or reading.cutoff.is_after(chunk.rank_at(bytes, count - 1), border, first + count - 1))
    and (count == chunk.count
      or (chunk.layer == reading.fetched.lowest
        and not reading.cutoff.is_after(chunk.rank_at(bytes, count), border, first + count)))
}

// Whether `taken` is what the cutoff keeps of the border's nodes before these chunks. It's all of
// those, unless no chunk is left to read.
spec fn is_partway(
  taken: [refining.Node],
  chunks: [Placed],
  contents: Index,
  trees: [u8],
  reading: Reading,
  border: Int,
) -> Bool {
  (all, rest) = (nodes_of(contents, trees, border), nodes_in(chunks, trees))
  done = all.size - rest.size
  0 <= done
    and all[done..] == rest
    and taken == kept(all[..done], reading.cutoff, border)
    and (taken.size == done or is_under(chunks, reading.fetched.lowest))
}

// The cutoff keeps the nodes from `start` up to `middle`, and none from there up to `end`.
proof fn kept_grows(all: [Ranked], cutoff: Cutoff, border: Int, start: Int, middle: Int, end: Int) {
  require 0 <= start <= middle <= end <= all.size
  require every n in start..end { cutoff.is_after(all[n].rank, border, n) == (n < middle) }
  decreases end
  claim kept(all[..end], cutoff, border)
    == kept(all[..start], cutoff, border) + all[start..middle].map(each => each.node)

  if start == end { return }
  kept_grows(all, cutoff, border, start, min(middle, end - 1), end - 1)
}

proof fn chunk_is_kept(
  taken: [refining.Node],
  chunks: [Placed],
  bytes: [u8],
  count: Int,
  contents: Index,
  trees: [u8],
  reading: Reading,
  border: Int,
) {
  require chunks.size > 0

  spec placed = chunks[0]
  spec rest = chunks[1..]
  spec chunk = placed.chunk

  require reading.is_from(contents, trees), 0 <= border < contents.borders.size
  require is_partway(taken, chunks, contents, trees, reading, border)
  require chunk.layer >= reading.fetched.lowest, is_under(rest, chunk.layer)
  require bytes.size >= chunk.byte_size(), appears_at(trees, bytes, placed.at)
  require stops_at(count, chunk, bytes, reading, border, taken.size)

  claim is_partway(taken + chunk.nodes(bytes, count), rest, contents, trees, reading, border)

  (all, start, ranked) = (nodes_of(contents, trees, border), taken.size, chunk.ranked(bytes))
  end = start + chunk.count
  tree.later_bytes_are_ignored(chunk, bytes)
  tree.later_bytes_are_ignored(chunk, trees[placed.at..])
  prove bytes[..chunk.byte_size()] == trees[placed.at..][..chunk.byte_size()]
  prove nodes_in(chunks, trees) == ranked + nodes_in(rest, trees)
  prove not is_under(chunks, reading.fetched.lowest) by { prove (chunks)[0] == placed }

  prove all[start..] == ranked + nodes_in(rest, trees)
  prove all[start..end] == ranked and all[end..] == nodes_in(rest, trees)
  prove is_falling(all)
  chunk_adds(all, start, chunk, bytes, count, reading, border)
}

proof fn chunk_adds(
  all: [Ranked],
  start: Int,
  chunk: Chunk,
  bytes: [u8],
  count: Int,
  reading: Reading,
  border: Int,
) {
  spec end = start + chunk.count

  require 0 <= start, end <= all.size, all[start..end] == chunk.ranked(bytes), is_falling(all)
  require stops_at(count, chunk, bytes, reading, border, start)

  claim kept(all[..end], reading.cutoff, border)
    == kept(all[..start], reading.cutoff, border) + chunk.nodes(bytes, count)

  prove every n in 0..chunk.count {
    all[start + n] == Ranked { rank: chunk.rank_at(bytes, n), node: chunk.node_at(bytes, n) }
  } by {
    prove all[start..end][n] == chunk.ranked(bytes)[n]
  }

  prove count == 0 or all[start + (count - 1)].rank == chunk.rank_at(bytes, count - 1)
  kept_grows(all, reading.cutoff, border, start, start + count, end)
}

proof fn ranks_are_under(chunks: [Placed], trees: [u8], layer: Layer) {
  require is_under(chunks, layer)
  claim every each in nodes_in(chunks, trees) { 0 <= each.rank < tree.lowest_rank(layer) }

  first = chunks.first() else return
  ranks_are_under(chunks[1..], trees, layer)
  bytes = trees[first.at.clamp(0, trees.size)..]

  prove every each in first.chunk.ranked(bytes) { 0 <= each.rank < tree.lowest_rank(layer) }
}

proof fn rest_is_left_out(
  taken: [refining.Node],
  rest: [Placed],
  contents: Index,
  trees: [u8],
  reading: Reading,
  border: Int,
) {
  require is_partway(taken, rest, contents, trees, reading, border),
    is_under(rest, reading.fetched.lowest),
    0 <= border
  claim taken == kept(nodes_of(contents, trees, border), reading.cutoff, border)

  all = nodes_of(contents, trees, border)
  done = all.size - nodes_in(rest, trees).size
  ranks_are_under(rest, trees, reading.fetched.lowest)

  kept_grows(all, reading.cutoff, border, done, done, all.size)
}

proof fn none_is_kept(contents: Index, trees: [u8], reading: Reading, side: Side) {
  require side.border < contents.borders.size,
    contents.borders[side.border].layers >> reading.fetched.lowest == 0
  claim inner_of(contents, trees, reading.cutoff, side) == []

  rest_is_left_out([], contents.all_chunks(side.border), contents, trees, reading, side.border)
}
