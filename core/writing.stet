// Writes a file, in the format that index.stet describes.

import cursor
import leb128
import parallel

import ./borders { Circuit, Network, Stretch }
import ./cleaning { CleanRing }
import ./index { area_unit, header_size, magic, version }
import ./ranking { Bend, Ranker }
import ./reranking { Draft, Summary }
import ./shapes { District, Point, zero }
import ./specks
import ./tree { Chunk, Encoder, Tree, layer_count }
import ./workload

// `network` is what the districts' rings were cut into, and `has_junction` is as in `Survey`.
pub fn write_file(
  districts: [District],
  rings: [CleanRing],
  network: Network,
  has_junction: [Bool],
) -> List<u8> {
  // Each of these does much of its work on one core.
  (batches, extents) = parallel.both_complete(
    () => encode_borders(rings, network),
    () => specks.extents_of(rings, network, has_junction),
  )

  var start = copy magic.bytes, listed = List<u8>()
  put_districts(edit listed, districts, rings, network)
  start.put_le16(version)
  start.put_le64(0)
  put_specks(edit start, extents)
  put(edit start, network.borders.size)
  index_end = start.size + batches.sum(batch => batch.index.size) + listed.size
  start.store_le64(8, u64(index_end - header_size))

  var parts: List<[u8]> = [start]
  for batch in batches { parts.push(batch.index) }
  parts.push(listed)
  for layer in reverse 0..layer_count {
    for batch in batches {
      if not batch.layer(layer).is_empty() { parts.push(batch.layer(layer)) }
    }
  }

  join(parts)
}

fn join(parts: [[u8]]) -> List<u8> {
  var bounds: List<Int> = [0]
  for i, part in parts { bounds.push(bounds[i] + part.size) }
  var file = List.filled(bounds[parts.size], u8(0))
  parallel.parts(edit file, bounds, (i, edit place) => place.copy_from(parts[i]))
  file
}

fn encode_borders(rings: [CleanRing], network: Network) -> List<Batch> {
  pins = ranking.pins_needed(network)
  cuts = workload.batches(pins.size, 48, border => network.borders[border].edges)
  var encoded =
    parallel.filled_by(cuts.size - 1, k => encode_batch(rings, network, pins, cuts[k], cuts[k + 1]))
  var trees = List<Tree>(), summaries = List<Summary>()
  for edit batch in encoded { summaries.append(batch.summaries.take()) }
  for k, batch in encoded {
    for i in 0..cuts[k + 1] - cuts[k] { trees.push(batch.trees.at(i)) }
  }

  reranked = reranking.rerank(Draft { rings, network, trees, summaries })
  for border, each in reranked { trees[border] = each.tree() }
  parallel.filled_by(
    encoded.size,
    k => lay_out(network, summaries, cuts[k], trees[cuts[k]..cuts[k + 1]]),
  )
}

// Some borders' trees, end to end. `starts` says where each one's chunks and bytes begin.
type Trees { encoder: Encoder, starts: List<(Int, Int)> = [(0, 0)] }

fn Trees.add(edit self, points: [Point], bends: [Bend]) {
  @encoder.add(points, bends)
  @starts.push((@encoder.chunks.size, @encoder.bytes().size))
}

fn Trees.at(self, number: Int) -> Tree {
  (start, end) = (@starts[number], @starts[number + 1])
  Tree { chunks: @encoder.chunks[start.0..end.0], bytes: @encoder.bytes()[start.1..end.1] }
}

type Encoded { trees: Trees, summaries: List<Summary> }

// Ranks and encodes the borders from `first` up to `end`.
fn encode_batch(
  rings: [CleanRing],
  network: Network,
  pins: [Size],
  first: Int,
  end: Int,
) -> Encoded {
  longest = network.borders[first..end].max_by(border => border.edges)?.edges else 0
  total = network.borders[first..end].sum(border => Int(border.edges))
  var ranker = Ranker.new(Int(longest) + 1)
  var trees = Trees { encoder: Encoder.new(Int(longest) + 1, total) }
  var summaries = List<Summary>()
  var points = List<Point>()
  points.reserve_exact(Int(longest) + 1)
  for number in first..end {
    points.clear()
    network.borders[number].append_to(edit points, rings)
    ranker.rank(points, pins[number])
    trees.add(points, ranker.bends())
    summaries.push(Summary.of(points, ranker.bends()))
  }

  Encoded { trees, summaries }
}

// Some borders' part of the index, and their chunks by layer.
type Batch { index: List<u8>, chunks: List<u8>, layer_starts: [Int; layer_count + 1] }

fn Batch.layer(self, layer: Int) -> [u8] { @chunks[@layer_starts[layer]..@layer_starts[layer + 1]] }

// The trees are those of the borders from `first` on.
fn lay_out(network: Network, summaries: [Summary], first: Int, trees: [Tree]) -> Batch {
  var heads = List<u8>(), starts = [0; layer_count + 1]
  for i, Tree { chunks, .. } in trees {
    previous = network.borders.get(first + i - 1)?.last else zero
    put_border(edit heads, network.borders[first + i], previous, summaries[first + i].area, chunks)
    for chunk in chunks { starts[chunk.layer + 1] += chunk.byte_size() }
  }

  for layer in 0..layer_count { starts[layer + 1] += starts[layer] }

  var chunks = List.filled(starts[layer_count], u8(0)), ends = copy starts
  for each in trees {
    var rest = each.bytes
    for chunk in each.chunks {
      (at, size) = (ends[chunk.layer], chunk.byte_size())
      chunks[at..at + size].copy_from(rest[..size])
      (ends[chunk.layer], rest) = (at + size, rest[size..])
    }
  }

  Batch { index: heads, chunks, layer_starts: starts }
}

fn put_specks(edit out: List<u8>, extents: [u32]) {
  var listed = List<u8>(), next = 0
  for border, extent in extents {
    if extent == specks.stays { continue }
    put(edit listed, border - next)
    put(edit listed, extent)
    next = border + 1
  }

  cursor.put_length_prefixed(edit out, listed)
}

fn put_border(edit out: List<u8>, border: Stretch, previous: Point, area: i128, chunks: [Chunk]) {
  put_point(edit out, border.first, previous)
  put_point(edit out, border.last, border.first)
  bulge = area - shapes.swept_by(border.first, border.last)
  leb128.put_zigzag(edit out, Int(bulge / area_unit))
  leb128.put_zigzag(edit out, Int(bulge % area_unit))
  put(edit out, chunks.sum(chunk => 1 << chunk.layer))
  for chunk in chunks {
    put(edit out, 64 * (Int(chunk.count) - 1) + chunk.offset_width)
  }
}

fn put_districts(edit out: List<u8>, districts: [District], rings: [CleanRing], network: Network) {
  put(edit out, districts.size)
  var rest = rings
  for number, circuits in network.districts {
    cursor.put_length_prefixed(edit out, districts[number].name)
    put(edit out, circuits.size)
    for circuit in circuits { put_circuit(edit out, circuit) }
    if not circuits.is_empty() {
      var bounds = shapes.nowhere
      for part in rest[..circuits.size].filter_map(ring => ring.bounds) {
        bounds = bounds.joined(part)
      }

      put_point(edit out, bounds.low, zero)
      put_point(edit out, bounds.high, bounds.low)
    }

    rest = rest[circuits.size..]
  }
}

fn put(edit out: List<u8>, n: Int) { leb128.put(edit out, u64(n)) }

fn put_point(edit out: List<u8>, point: Point, origin: Point) {
  leb128.put_zigzag(edit out, Int(point.x) - origin.x)
  leb128.put_zigzag(edit out, Int(point.y) - origin.y)
}

fn put_circuit(edit out: List<u8>, circuit: Circuit) {
  put(edit out, 4 * circuit.sides.size + 2 * Int(circuit.is_closed) + Int(circuit.is_hole))
  for side in circuit.sides { put(edit out, 2 * side.border + Int(side.is_reversed)) }
  put(edit out, circuit.lead)
  put(edit out, circuit.repeats.size)
  for earlier in circuit.repeats { put(edit out, earlier) }
}
