// Reads the index's lists of chunks into shelves.

part proofs/shelving

import leb128
import cpu/simd

import ./cleaning { max_points }
import ./index { BadFile, Border, Cell, Large, Shape, Shelf, shelf_size }
import ./tree { Chunk, Width, layer_count }

// A shelf, and how many bytes and nodes it adds to each layer.
pub data Load {
  shelf: Shelf,
  sizes: [Int; layer_count] = [0; layer_count],
  nodes: [Int; layer_count] = [0; layer_count],
}

// Whether no layer has more than this many nodes. A node takes under 64 bytes.
pub spec fn Load.is_within(self, most_nodes: Int) -> Bool {
  every layer in 0..layer_count {
    0 <= @nodes[layer] <= most_nodes and 0 <= @sizes[layer] <= 64 * @nodes[layer]
  }
}

// Whether each border's list comes after the previous one's.
pub spec fn are_listed(borders: [Border], lists_at: [Int], size: Int) -> Bool {
  borders.size == lists_at.size and every j in 0..borders.size {
    0 <= lists_at[j] <= size and every i in 0..j { lists_at[i] <= lists_at[j] }
  }
}

// `lists_at` says where each of these borders' lists is in the bytes.
pub simd fn read(bytes: [u8], borders: [Border], lists_at: [Int]) -> Load fails BadFile {
  require borders.size <= shelf_size, lists_at.size == borders.size
  proved require are_listed(borders, lists_at, bytes.size)
  claim never panics
  claim terminates
  claim if succeeds {
    result.shelf.inner_points.size == borders.size and result.is_within(shelf_size * max_points)
  }

  simd.enable_gathers()
  var load = empty_load(borders), done = 0
  while done + lanes <= borders.size and lists_at[done] + reach + 4 <= bytes.size {
    // A row adds at most 2^15 nodes to a layer for each of its borders.
    invariant 0 <= done <= borders.size
      and load.has_room_for(borders)
      and load.is_within(done << 15)

    if not load.add_row(bytes, borders[done..done + lanes], lists_at[done..done + lanes], done) {
      (load, done) = (empty_load(borders), 0)
      break
    }

    done += lanes
  }

  for i in done..borders.size { load.add_one(bytes, borders[i], lists_at[i], i) }

  load
}

fn empty_load(borders: [Border]) -> Load {
  require borders.size <= shelf_size
  claim result.has_room_for(borders) and result.is_within(0) and result.shelf.large.is_empty()

  var rows = 0
  for border in borders { rows = max(rows, border.layers.count_ones()) }

  // Rows that were a power of two apart would compete for the same lines of the cache.
  stride = u16(borders.size + borders.size / 128)
  cells = List.filled((rows + 1) * stride, Cell { at: 0, shape: 0 })
  Load { shelf: Shelf { cells, stride, large: [], inner_points: List.filled(borders.size, 0) } }
}

// Reads the list of the shelf's border with this number.
fn Load.add_one(edit self, bytes: [u8], border: Border, list_at: Int, number: Int) fails BadFile {
  proved require 0 <= number < @shelf.inner_points.size <= shelf_size
  proved require has_column(@shelf.cells.size, @shelf.stride, number, border.layers),
    @is_within(number * max_points)
  proved require @shelf.large.size <= 64 * number
  claim never panics
  claim @keeps_shape(old self)
  claim if succeeds {
    @is_within((number + 1) * max_points) and @shelf.large.size <= 64 * (number + 1)
  }

  var at = list_at, layers = border.layers, end = 0, cell = number
  while layers != 0 {
    invariant layers >> layer_count == 0 and 0 <= end <= max_points and @keeps_shape(old self)
    invariant has_column(@shelf.cells.size, @shelf.stride, cell, layers)
      and @is_within(number * max_points + end)
    invariant @shelf.large.size + layers.bit_width() <= 64 * (number + 1)
    decreases layers

    proof index.top_bit_is_cleared(layers)
    proof column_shrinks(@shelf.cells.size, @shelf.stride, cell, ~u64(0), layers)
    layer = u8(layers.bit_width() - 1)
    layers ^= u64(1) << layer
    code = leb128.read(bytes, edit at) else fail :damaged
    count = Int(code >> 6) + 1
    end += count
    if end > max_points { fail :damaged }
    offset_width = Width.of(u8(code & 63)) else fail :damaged
    gap_width = u8(end.bit_width())
    chunk = Chunk { count: u32(count), layer, gap_width, offset_width }
    if u16.of(count) is some(few) and u32.of(@sizes[layer]) is some(near) {
      @shelf.cells[cell] = Cell { at: near, shape: index.shape_of(few, gap_width, offset_width) }
    } else {
      @shelf.cells[cell] = Cell { at: u32(@shelf.large.size), shape: 0 }
      @shelf.large.push(Large { chunk, at: @sizes[layer] })
    }

    @sizes[layer] += chunk.byte_size()
    @nodes[layer] += count
    cell += @shelf.stride
  }

  @shelf.inner_points[number] = u32(end)
}

const lanes = 16
type Row = [u32; lanes]

const total_limit = 1 << 24
type Total = u32 where it < total_limit
type Totals = [Total; lanes]

// Adds with no branch. A sum that's too large sets a bit of `flaw`, and mustn't be used.
inline fn add(total: Total, more: u32, edit flaw: u32) -> Total {
  require more < total_limit

  flaw |= (total + more) / total_limit
  (total + more) % total_limit
}

// Sixteen borders' lists, with the heads between them, usually lie within this many bytes.
const reach = 2048

// Does what `add_one` does for sixteen borders, each in a lane of a vector, a layer at a time. If
// any has a number that's unusually large, it returns false, and what it has added has to be
// undone.
inline fn Load.add_row(
  edit self,
  bytes: [u8],
  borders: [Border],
  lists_at: [Int],
  first: Int,
) -> Bool {
  require borders.size == lanes, lists_at.size == lanes
  proved require are_listed(borders, lists_at, bytes.size), lists_at[0] + reach + 4 <= bytes.size
  proved require 0 <= first,
    first + lanes <= @shelf.inner_points.size <= shelf_size,
    @is_within(first << 15)
  proved require @shelf.stride <= 2 * shelf_size, @shelf.cells.size <= 65 * 2 * shelf_size
  proved require every k in 0..lanes {
    has_column(@shelf.cells.size, @shelf.stride, first + k, borders[k].layers)
  }

  claim never panics
  claim @keeps_shape(old self), @is_within((first + lanes) << 15)

  window = bytes[lists_at[0]..lists_at[0] + reach + 4]
  if lists_at[lanes - 1] - lists_at[0] + 3 * layer_count >= reach { return false }

  var at: Totals = [0; lanes], cell: Totals = [0; lanes], ends: Totals = [0; lanes]
  var low: Row = [0; lanes], high: Row = [0; lanes], layers = u64(0), flaws: Row = [0; lanes]
  for k in 0..lanes {
    (at[k], cell[k]) = (u32(lists_at[k] - lists_at[0]), u32(first + k))
    (low[k], high[k]) = (u32(borders[k].layers & 0xffff_ffff), u32(borders[k].layers >> 32))
    layers |= borders[k].layers
  }

  stride = u32(@shelf.stride)
  edit cells = @shelf.cells[..]

  while layers != 0 {
    invariant layers >> layer_count == 0
    invariant every k in 0..lanes {
      has_column(cells.size, stride, cell[k], borders[k].layers & layers)
    }

    invariant every each in 0..layer_count {
      most = (first + if each < layers.bit_width() { 0 } else { lanes }) << 15
      0 <= @nodes[each] <= most and 0 <= @sizes[each] <= 64 * @nodes[each]
    }

    decreases layers

    spec earlier = layers
    proof index.top_bit_is_cleared(layers)
    layer = u8(layers.bit_width() - 1)
    layers ^= u64(1) << layer
    rank_width = u32(tree.rank_width_in(layer))

    var counts: [u16; lanes] = [0; lanes]
    var sizes: Row = [0; lanes]
    var shapes: [Shape; lanes] = [0; lanes]
    places = cell
    for k in 0..lanes {
      invariant every i in 0..k {
        has_column(cells.size, stride, cell[i], borders[i].layers & layers)
      }

      invariant every i in 0..k { counts[i] <= 1 << 15 and sizes[i] <= 64 * counts[i] }

      has_chunk = ((if layer < 32 { low[k] } else { high[k] }) >> (layer % 32)) & 1
      prove (has_chunk == 1) == has_bit(borders[k].layers, layer)
      proof column_shrinks(cells.size, stride, cell[k], borders[k].layers, earlier)
      loaded = window.load_le32(Int(at[k] % reach))
      word = if has_chunk == 1 { loaded } else { 0 }
      has_second = (word >> 7) & 1
      has_third = (word >> 15) & has_second
      second = if has_second == 1 { (word >> 1) & 0x3f80 } else { 0 }
      third = if has_third == 1 { (word >> 2) & 0x1f_c000 } else { 0 }
      code = (word & 0x7f) | second | third
      count = (code >> 6) + has_chunk

      var flaw = ((word >> 23) & has_third) | u32(code & 63 > 32)
      at[k] = add(at[k], has_chunk + has_second + has_third, edit flaw)
      cell[k] = add(cell[k], if has_chunk == 1 { stride } else { 0 }, edit flaw)
      ends[k] = add(ends[k], count, edit flaw)
      flaws[k] |= flaw

      // A float's exponent is 126 more than the number's width, or 0 for zero.
      gap_width = u8(max((F32(i32(ends[k])).bits() >> 23) & 255, 126) - 126)
      sizes[k] = (count * (rank_width + u32(gap_width) + 2 * (code & 63)) + 7) >> 3
      counts[k] = u16(count)
      shapes[k] = index.shape_of(u16(count), gap_width, u8(min(code & 63, 32)))
    }

    // A border with no chunk here writes to its next cell, which is either replaced or never read.
    var size = @sizes[layer]
    for k in 0..lanes {
      invariant 0 <= size <= 64 * (@nodes[layer] + counts[..k].sum())
        and counts[..k].sum() <= k << 15

      cells[places[k]] = Cell { at: u32(size), shape: shapes[k] }
      size += sizes[k]
    }

    var nodes = u32(0)
    for k in 0..lanes {
      invariant nodes == counts[..k].sum() and nodes <= k << 15

      nodes += counts[k]
    }

    @sizes[layer] = size
    @nodes[layer] += nodes
  }

  for k in 0..lanes { @shelf.inner_points[first + k] = ends[k] }
  flaws == [0; lanes]
}
