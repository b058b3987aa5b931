// Writes a file, and reads its index. A file has a header, the index, and then the borders' trees.
//
// The header is "ONEMAP", the format's version in 2 bytes and the index's size in 8, little-endian.
//
// The index is made of LEB128 varints, with zigzag codes for the numbers that have a sign:
//
//   the number of borders, and for each
//     its start, as an offset from the previous border's end, and its end, as one from its start
//     twice the area between it and its chord, as a quotient and a remainder by 2^62
//     a mask of the layers in which it has a chunk
//     for each chunk, from the top layer down, 64 * (its nodes - 1) + its offsets' width
//   the number of districts, and for each
//     the size of its name, and then the name's bytes
//     the number of rings, and for each
//       4 * its sides + 2 * is_closed + is_hole
//       for each side, 2 * its border + is_reversed
//       its lead, the number of its repeats, and then each of them (see `Circuit`)
//     if it has rings, its bounds' low corner, and the high one as an offset from that
//
// The trees' chunks (see tree.stet) are stored a layer at a time from the top down, and in the
// borders' order within a layer. So a coarse drawing of the whole map only needs the file's start,
// and borders that were numbered together are read together.

import cursor { Cursor }
import leb128

import ./borders { Circuit, Side }
import ./junctions
import ./shapes { Bounds, Point }
import ./tree { Chunk, OffsetWidth, Tree, top_layer }

const magic = "ONEMAP"
const version = 1
pub const header_size = 16

// An area can be too large for one varint.
const area_unit = 1 << 62

const zero = Point { x: 0, y: 0 }

// Why a file can't be read.
pub type BadFile = not_a_map | unknown_version(u16) | truncated | damaged

BadFile is Shown {
  fn text(self) -> Text {
    match self {
      :not_a_map => "this isn't a onemap file"
      :unknown_version(found) => "the file has version {found} of the format, and not {version}"
      :truncated => "the file ends before the part that's needed"
      :damaged => "the file is damaged"
    }
  }
}

// `at` is where the chunk is, counting from the end of the index.
pub data Placed { chunk: Chunk, at: Int }

// `area` is what `shapes.swept_area` gives for the border at full detail.
pub data Border { start: Point, end: Point, area: i128, chunks: List<Placed> }
pub data Entry { circuits: List<Circuit>, bounds: Bounds? }
pub data Index { borders: List<Border>, districts: Map<Text, Entry> }

pub fn Border.inner_points(self) -> Int { @chunks.last()?.chunk.end else 0 }

// How many points the ring has at full detail, not counting repeats.
pub fn Index.ring_size(self, sides: [Side]) -> Int {
  sides.sum(side => 1 + @borders[side.border].inner_points())
}

// Twice the ring's area at full detail, which is negative if it runs clockwise.
pub fn Index.swept_area(self, sides: [Side]) -> i128 {
  sides.sum(side => if side.is_reversed {
    -@borders[side.border].area
  } else {
    @borders[side.border].area
  })
}

pub data PackedBorder { start: Point, end: Point, area: i128, tree: Tree }

pub fn write_file(packed: [PackedBorder], districts: Map<Text, Entry>) -> List<u8> {
  var file = copy magic.bytes
  file.put_le16(version)
  file.put_le64(0)

  put(edit file, packed.size)
  var previous = zero
  for border in packed {
    put_point(edit file, border.start, previous)
    put_point(edit file, border.end, border.start)
    previous = border.end
    bulge = border.area - shapes.swept_area([border.start, border.end])
    leb128.put_zigzag(edit file, Int(bulge / area_unit))
    leb128.put_zigzag(edit file, Int(bulge % area_unit))
    put(edit file, border.tree.chunks.sum(chunk => 1 << chunk.layer))
    for chunk in border.tree.chunks {
      put(edit file, 64 * (chunk.count() - 1) + chunk.offset_width)
    }
  }

  put(edit file, districts.size)
  for name, entry in districts {
    cursor.put_length_prefixed(edit file, name)
    put(edit file, entry.circuits.size)
    for circuit in entry.circuits { put_circuit(edit file, circuit) }
    if entry.bounds is some(bounds) {
      put_point(edit file, bounds.low, zero)
      put_point(edit file, bounds.high, bounds.low)
    }
  }

  file.store_le64(8, u64(file.size - header_size))

  var layers = List.filled(top_layer + 1, List<u8>())
  for border in packed {
    var at = 0
    for chunk in border.tree.chunks {
      layers[chunk.layer].extend(border.tree.bytes[at..at + chunk.byte_size()])
      at += chunk.byte_size()
    }
  }

  for layer in reverse layers { file.extend(layer) }
  file
}

fn put(edit out: List<u8>, n: Int) { leb128.put(edit out, u64(n)) }

fn put_point(edit out: List<u8>, point: Point, origin: Point) {
  leb128.put_zigzag(edit out, Int(point.x) - origin.x)
  leb128.put_zigzag(edit out, Int(point.y) - origin.y)
}

fn put_circuit(edit out: List<u8>, circuit: Circuit) {
  put(edit out, 4 * circuit.sides.size + 2 * Int(circuit.is_closed) + Int(circuit.is_hole))
  for side in circuit.sides { put(edit out, 2 * side.border + Int(side.is_reversed)) }
  put(edit out, circuit.lead)
  put(edit out, circuit.repeats.size)
  for earlier in circuit.repeats { put(edit out, earlier) }
}

// Returns the size of the index that follows.
pub fn read_header(header: [u8]) -> Size fails BadFile {
  require header.size == header_size

  if not header.starts_with(magic) { fail :not_a_map }
  if header.load_le16(6) != version { fail :unknown_version(header.load_le16(6)) }
  Size.of(header.load_le64(8)) else fail :damaged
}

// Lists grow as their items are read, so a false count can't claim much memory.
pub fn read_index(bytes: [u8]) -> Index fails BadFile {
  var input = cursor.new(bytes)
  {
    var index = Index { borders: read_borders(edit input), districts: Map() }
    for _ in 0..input.varint_size() {
      name = input.length_prefixed().utf8() else fail BadFile.damaged
      if index.districts.has(name) { fail BadFile.damaged }
      var circuits = List<Circuit>()
      for _ in 0..input.varint_size() { circuits.push(read_circuit(edit input, index)) }
      bounds = if circuits.is_empty() { none } else { read_bounds(edit input) }
      index.districts[name] = Entry { circuits, bounds }
    }

    if not input.is_at_end() { fail BadFile.damaged }
    index
  } catch cursor.Error(_) {
    fail :damaged
  }
}

fn read_borders(edit input: Cursor) -> List<Border> {
  var list = List<Border>(), previous = zero
  var layer_sizes = [0; top_layer + 1], points = 0
  for _ in 0..input.varint_size() {
    start = read_point(edit input, previous)
    end = read_point(edit input, start)
    previous = end
    area = read_bulge(edit input) + shapes.swept_area([start, end])

    var layers = input.varint(), chunks = List<Placed>(), nodes = 0
    if layers.bit_width() > top_layer + 1 { fail BadFile.damaged }
    chunks.reserve_exact(layers.count_ones())
    while layers != 0 {
      layer = u8(layers.bit_width() - 1)
      layers ^= u64(1) << layer
      code = input.varint_size()
      count = code / 64 + 1
      points += count
      if points > junctions.max_points { fail BadFile.damaged }
      offset_width = OffsetWidth.of(u8(code % 64)) else fail BadFile.damaged
      chunk = Chunk { start: u32(nodes), end: u32(nodes + count), layer, offset_width }
      chunks.push(Placed { chunk, at: layer_sizes[layer] })
      layer_sizes[layer] += chunk.byte_size()
      nodes += count
    }

    list.push(Border { start, end, area, chunks })
  }

  // So far, each chunk's position is within its layer.
  layer_starts = List.filled_by(top_layer + 1, layer => layer_sizes[layer + 1..].sum())
  for edit border in list {
    for edit placed in border.chunks { placed.at += layer_starts[placed.chunk.layer] }
  }

  list
}

fn read_point(edit input: Cursor, origin: Point) -> Point {
  x = i32.of(i128(input.zigzag_varint()) + origin.x) else fail BadFile.damaged
  y = i32.of(i128(input.zigzag_varint()) + origin.y) else fail BadFile.damaged
  Point { x, y }
}

fn read_bounds(edit input: Cursor) -> Bounds {
  low = read_point(edit input, zero)
  Bounds { low, high: read_point(edit input, low) }
}

fn read_bulge(edit input: Cursor) -> i128 {
  // Each of a border's edges sweeps less than 2^63, and it has at most 2^32 of them.
  quotient = input.zigzag_varint()
  if not (-(1 << 34) < quotient < 1 << 34) { fail BadFile.damaged }
  i128(quotient) * area_unit + input.zigzag_varint()
}

fn read_circuit(edit input: Cursor, index: Index) -> Circuit {
  flags = input.varint_size()
  var circuit = Circuit { is_hole: flags & 1 != 0, is_closed: flags & 2 != 0 }
  for _ in 0..flags / 4 {
    code = input.varint_size()
    if code / 2 >= index.borders.size { fail BadFile.damaged }
    circuit.sides.push(Side { border: code / 2, is_reversed: code % 2 == 1 })
  }

  if not is_joined_up(circuit.sides, index.borders) { fail BadFile.damaged }
  size = index.ring_size(circuit.sides)
  circuit.lead = input.varint_size()
  if circuit.lead >= size { fail BadFile.damaged }

  for _ in 0..input.varint_size() {
    earlier = input.varint_size()
    least = circuit.repeats.last() else 1
    if not (least <= earlier <= size + Int(circuit.is_closed)) { fail BadFile.damaged }
    circuit.repeats.push(earlier)
  }

  circuit
}

// Whether each side ends where the next one starts.
fn is_joined_up(sides: [Side], list: [Border]) -> Bool {
  sides.size.all_below(i => {
    (side, next) = (sides[i], sides[(i + 1) % sides.size])
    arrival = if side.is_reversed { list[side.border].start } else { list[side.border].end }
    arrival == if next.is_reversed { list[next.border].end } else { list[next.border].start }
  })
}
