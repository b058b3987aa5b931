// Packs a map in the plainest way, for the tests to compare `pack` with. It calls none of the
// package's code.

import cursor
import leb128
import cursor/low_bits

import ./plain
import ./plain_specks
import ./shapes { District, Point, Ring }

pub const pinned = 1 << 33

pub data Side { border: Int, is_reversed: Bool }

pub data Circuit {
  sides: List<Side>,
  is_hole: Bool,
  lead: Int,
  is_closed: Bool,
  repeats: List<Int>,
}

pub data Bend { at: Int, start: Int, end: Int, rank: Int }

// `bends` has each border's inner points, from the highest rank to the lowest.
pub data Network {
  borders: List<List<Point>> = [],
  bends: List<List<Bend>> = [],
  districts: List<List<Circuit>> = [],
}

pub fn network_of(districts: [District]) -> Network {
  all = districts.flat_map(each => each.rings.map(ring => corners(ring.points)))
  junctions = with_stand_ins(junctions_of(all), all)
  var network = Network {}
  for district in districts {
    circuits = district.rings.map(ring => cut(ring, junctions, edit network.borders))
    network.districts.push(circuits)
  }

  network.bends =
    List.filled_by(network.borders.size, i => { rank(network.borders[i], pins_needed(network, i)) })
  network
}

pub fn corners(points: [Point]) -> List<Point> {
  var list = points.list()
  list.dedup()
  if list.last() == list.first() { list.pop() }
  list
}

pub fn junctions_of(rings: [List<Point>]) -> Set<Point> {
  var junctions = Set<Point>(), first_visits = Map<Point, (Point, Point)>()
  for ring in rings {
    for at, point in ring {
      (before, after) = (ring[(at + ring.size - 1) % ring.size], ring[(at + 1) % ring.size])
      first = copy first_visits.get_or_insert(point, (before, after))
      if before == after or (first != (before, after) and first != (after, before)) {
        junctions.add(point)
      }
    }
  }

  junctions
}

fn with_stand_ins(take found: Set<Point>, rings: [List<Point>]) -> Set<Point> {
  var junctions = take found
  for ring in rings {
    if ring.any(point => junctions.has(point)) { continue }
    junctions.add(ring.min_by(point => (point.x, point.y)) else panic("an empty ring"))
  }

  junctions
}

fn cut(ring: Ring, junctions: Set<Point>, edit borders: List<List<Point>>) -> Circuit {
  var points = corners(ring.points), sides = List<Side>(), repeats = List<Int>(), start = 0
  lead = points.find_where(point => junctions.has(point)) else panic("every ring has a junction")
  points.rotate_left(lead)
  points.push(copy points[0])
  for end in 1..points.size {
    if not junctions.has(points[end]) { continue }
    path = points[start..end + 1].list()
    backward = path.reversed()
    if not borders.has(backward) { borders.push_unique(path) }
    border = borders.find(path) else borders.find(backward) else panic("it was added")
    sides.push(Side { border, is_reversed: borders[border] != path })
    start = end
  }

  for at in 1..ring.points.size {
    if ring.points[at] == ring.points[at - 1] { repeats.push(at - repeats.size) }
  }

  is_closed = ring.points.first() == ring.points.last()
  Circuit { sides, is_hole: ring.is_hole, lead, is_closed, repeats }
}

fn pins_needed(network: Network, border: Int) -> Int {
  (start, end) = ends_of(network.borders[border])
  if start == end { return 2 }
  alike = network.borders.count(other => [(start, end), (end, start)].has(ends_of(other)))
  is_half_a_ring = network.districts.flatten()
    .any(circuit => circuit.sides is [there, _] and there.border == border)
  Int(alike > 1 or is_half_a_ring)
}

fn ends_of(border: [Point]) -> (Point, Point) { (border[0], border[border.size - 1]) }

data Pending { bend: Bend, depth: Int }

pub fn rank(border: [Point], pins: Int) -> List<Bend> {
  var bends = List<Bend>(), pending = split(border, 0, border.size - 1, pinned, 0)
  while not pending.is_empty() {
    if bends.size < pins {
      pending.sort_by(each => each.bend.rank)
      pending[pending.size - 1].bend.rank = pinned
    }

    Pending { bend, depth } = pending.remove(pending.size - 1)
    bends.push(bend)
    pending.append(split(border, bend.at, bend.end, bend.rank, depth + 1))
    pending.append(split(border, bend.start, bend.at, bend.rank, depth + 1))
  }

  bends.sorted_by(bend => -bend.rank)
}

fn split(border: [Point], start: Int, end: Int, parent_rank: Int, depth: Int) -> List<Pending> {
  if end - start < 2 { return [] }
  stretch = border[start..end + 1]
  (widest, distance) = farthest(stretch, 1)
  at = if depth < 128 { widest } else { farthest(stretch, stretch.size.ceil_div(4)).0 }
  rank = min(distance.ceil().to_int() else panic("a distance is finite"), parent_rank)
  [Pending { bend: Bend { at: start + at, start, end, rank }, depth }]
}

fn farthest(stretch: [Point], margin: Int) -> (Int, F64) {
  (first, last) = ends_of(stretch)
  (dx, dy) = (F64(Int(last.x) - first.x), F64(Int(last.y) - first.y))
  (ux, uy) = if first == last { (1.0, 0.0) } else { (dx, dy) }

  var best = margin, best_score = -1.0
  for at in margin..stretch.size - margin {
    (x, y) = (F64(Int(stretch[at].x) - first.x), F64(Int(stretch[at].y) - first.y))
    (across, along) = (x * uy - y * ux, x * ux + y * uy)
    beyond = along - along.clamp(0.0, dx * dx + dy * dy)
    score = across * across + beyond * beyond
    if score > best_score or (score == best_score and at + best < stretch.size - 1) {
      (best, best_score) = (at, score)
    }
  }

  (best, (best_score / (ux * ux + uy * uy)).sqrt())
}

// It goes by distances alone, as `pack` did before it kept thin rings the right way out.
pub fn pack(districts: [District]) -> List<u8> { write(districts, network_of(districts)) }

// Returns the map's network with the bends that a file of it has.
pub fn network_in(file: [u8], districts: [District]) -> Network {
  var network = network_of(districts), index = cursor.new(file[16..])
  var chunks = List<(Int, Int, Int)>()
  _ = index.length_prefixed()
  for border in 0..index.varint_size() {
    for _ in 0..6 { _ = index.varint() }
    layers = index.varint_size()
    for layer in reverse 0..35 {
      if (layers >> layer) & 1 == 1 { chunks.push((layer, border, index.varint_size())) }
    }
  }

  var nodes = network.borders.map(_ => List<Node>()), bit = 8 * (16 + Int(file.load_le64(8)))
  for (layer, border, code) in chunks.sorted_by(chunk => -chunk.0) {
    count = code / 64 + 1
    gap_width = (nodes[border].size + count).bit_width()
    for _ in 0..count {
      rank =
        (1 << layer) / 2 + read_bits(file, edit bit, if 0 < layer < 34 { layer - 1 } else { 0 })
      nodes[border].push(Node { rank, gap: read_bits(file, edit bit, gap_width) })
      bit += 2 * (code % 64)
    }

    bit = bit.round_up(8)
  }

  network.bends = nodes.map(each => bends_of(each))
  network
}

data Node { rank: Int, gap: Int }

fn read_bits(file: [u8], edit bit: Int, width: Int) -> Int {
  bit += width
  List
    .filled_by(width, i => bit - width + i)
    .sum(at => Int((file[at / 8] >> (at % 8)) & 1) << (at - bit + width))
}

fn bends_of(nodes: [Node]) -> List<Bend> {
  var line: List<Int> = [0, nodes.size + 1], ends = List<Int>()
  for i, node in nodes {
    place = place_of(line, node.gap) + 1
    ends.push(line[place])
    line.insert(place, i + 1)
  }

  List.filled_by(nodes.size, i => Bend {
    at: place_of(line, i + 1),
    start: place_of(line, nodes[i].gap),
    end: place_of(line, ends[i]),
    rank: nodes[i].rank,
  })
}

fn place_of(line: [Int], slot: Int) -> Int { line.find(slot) else panic("a gap follows a point") }

// The formats are at the top of index.stet and tree.stet.
pub fn write(districts: [District], network: Network) -> List<u8> {
  var index = List<u8>(), layers = List.filled(35, List<u8>()), previous = Point { x: 0, y: 0 }
  put_specks(districts, network, edit index)
  put(edit index, network.borders.size)
  for number, border in network.borders {
    (start, end) = ends_of(border)
    put_point(edit index, start, previous)
    put_point(edit index, end, start)
    previous = end
    bulge = plain.twice_area(border)
    leb128.put_zigzag(edit index, Int(bulge / (1 << 62)))
    leb128.put_zigzag(edit index, Int(bulge % (1 << 62)))
    put_tree(border, network.bends[number], edit index, edit layers)
  }

  put(edit index, districts.size)
  for number, district in districts {
    put_district(district, network.districts[number], edit index)
  }

  concat(["ONEMAP", [2, 0], u64(index.size).le_bytes(), index, layers.reversed().flatten()])
}

// It lists the borders of the rings that the largest size leaves out.
fn put_specks(districts: [District], network: Network, edit index: List<u8>) {
  goes = plain_specks.find(districts, 1 << 32).flatten()
  var borders = Set<Int>(), listed = List<u8>(), previous = -1
  for i, circuit in network.districts.flatten() {
    if goes[i] { borders.extend(circuit.sides.map(side => side.border)) }
  }

  for border in borders.keys().sorted() {
    put(edit listed, border - previous - 1)
    put(edit listed, plain_specks.extent_of(network.borders[border]))
    previous = border
  }

  cursor.put_length_prefixed(edit index, listed)
}

// Returns the file that version 1 of the format had for the same map.
pub fn as_version_1(file: [u8]) -> List<u8> {
  var index = cursor.new(file[16..])
  _ = index.length_prefixed()
  concat(["ONEMAP", [1, 0], (file.load_le64(8) - u64(index.position())).le_bytes(), index.rest])
}

// The bytes from `start` up to `end` have a border's nodes in one layer.
pub data Piece { border: Int, layer: Int, start: Int, end: Int }

// Returns where every node is in a file of this size, in the file's order.
pub fn pieces_of(network: Network, file_size: Int) -> List<Piece> {
  sizes = List.filled_by(network.borders.size, border => {
    var index = List<u8>(), layers = List.filled(35, List<u8>())
    put_tree(network.borders[border], network.bends[border], edit index, edit layers)
    layers.map(bytes => bytes.size)
  })

  var pieces = List<Piece>(), start = file_size - sizes.flatten().sum()
  for layer in reverse 0..35 {
    for border, by_layer in sizes {
      end = start + by_layer[layer]
      if start < end { pieces.push(Piece { border, layer, start, end }) }
      start = end
    }
  }

  pieces
}

fn put_tree(border: [Point], bends: [Bend], edit index: List<u8>, edit layers: [List<u8>]) {
  chunks = bends.chunks_by(bend => bend.rank.bit_width())
  put(edit index, chunks.sum(chunk => 1 << chunk[0].rank.bit_width()))

  var slots = List.filled(border.size, 0), nodes = 0
  for number, bend in bends { slots[bend.at] = number + 1 }
  for chunk in chunks {
    layer = chunk[0].rank.bit_width()
    nodes += chunk.size
    codes = chunk.map(bend => {
      (point, start, end) = (border[bend.at], border[bend.start], border[bend.end])
      [code_of(point.x, start.x, end.x), code_of(point.y, start.y, end.y)].list()
    })

    width = (codes.flatten().max() else 0).bit_width()
    put(edit index, 64 * (chunk.size - 1) + width)
    var out = low_bits.Writer.new()
    for i, bend in chunk {
      if 0 < layer < 34 { out.put(bend.rank - (1 << (layer - 1)), layer - 1) }
      out.put(slots[bend.start], nodes.bit_width())
      for code in codes[i] { out.put(code, width) }
    }

    layers[layer].append(out.finish())
  }
}

fn code_of(coordinate: Int, start: Int, end: Int) -> Int {
  Int(leb128.zigzag(i32.wrap(coordinate - (start + end).floor_div(2))))
}

fn put_district(district: District, circuits: [Circuit], edit index: List<u8>) {
  cursor.put_length_prefixed(edit index, district.name)
  put(edit index, circuits.size)
  for circuit in circuits {
    put(edit index, 4 * circuit.sides.size + 2 * Int(circuit.is_closed) + Int(circuit.is_hole))
    for side in circuit.sides { put(edit index, 2 * side.border + Int(side.is_reversed)) }
    put(edit index, circuit.lead)
    put(edit index, circuit.repeats.size)
    for earlier in circuit.repeats { put(edit index, earlier) }
  }

  points = district.rings.flat_map(ring => ring.points)
  if points.is_empty() { return }
  (xs, ys) = (points.map(point => point.x).sorted(), points.map(point => point.y).sorted())
  low = Point { x: xs[0], y: ys[0] }
  put_point(edit index, low, Point { x: 0, y: 0 })
  put_point(edit index, Point { x: xs[xs.size - 1], y: ys[ys.size - 1] }, low)
}

fn put(edit out: List<u8>, n: Int) { leb128.put(edit out, u64(n)) }

fn put_point(edit out: List<u8>, point: Point, origin: Point) {
  leb128.put_zigzag(edit out, Int(point.x) - origin.x)
  leb128.put_zigzag(edit out, Int(point.y) - origin.y)
}
