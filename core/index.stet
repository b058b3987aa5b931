// A file's index, and how it's held in memory. A file has a header, the index, and then the
// borders' trees.
//
// The header is "ONEMAP", the format's version in 2 bytes and the index's size in 8, little-endian.
//
// The index is made of LEB128 varints, with zigzag codes for the numbers that have a sign:
//
//   the size in bytes of the list of borders that can be left out as specks, and for each of those
//     how many borders come between it and the previous one, and its extent (see specks.stet)
//   the number of borders, and for each
//     its start, as an offset from the previous border's end, and its end, as one from its start
//     twice the area between it and its chord, as a quotient and a remainder by 2^62
//     a mask of the layers in which it has a chunk
//     for each chunk, from the top layer down, 64 * (its nodes - 1) + its offsets' width
//   the number of districts, and for each
//     the size of its name, and then the name's bytes
//     the number of rings, and for each
//       4 * its sides + 2 * is_closed + is_hole
//       for each side, 2 * its border + is_reversed
//       its lead, the number of its repeats, and then each of them (see `Circuit`)
//     if it has rings, its bounds' low corner, and the high one as an offset from that
//
// Version 1 is the same, but has neither the list of specks nor its size.
//
// The trees' chunks (see tree.stet) are stored a layer at a time from the top down, and in the
// borders' order within a layer. So a coarse drawing of the whole map only needs the file's start,
// and borders that were numbered together are read together.

part proofs/index

import ./borders { Area, Side }
import ./shapes { Bounds, Point }
import ./specks
import ./tree { Chunk, Layer, Width, layer_count }

pub const magic = "ONEMAP"
pub const version = 2
pub const version_without_specks = 1
pub const header_size = 16

// An area can be too large for one varint.
pub const area_unit = 1 << 62

// Why a file can't be read.
pub type BadFile = not_a_map | unknown_version(u16) | truncated | damaged

BadFile is Shown {
  fn text(self) -> Text {
    match self {
      :not_a_map => "this isn't a onemap file"
      :unknown_version(found) => {
        "the file has version {found} of the format, and not {version_without_specks} or {version}"
      }
      :truncated => "the file ends before the part that's needed"
      :damaged => "the file is damaged"
    }
  }
}

// `at` is where the chunk is, counting from the end of the index.
pub data Placed { chunk: Chunk, at: Int }

// `layers` has a bit for each layer in which the border has a chunk.
pub data Border { start: Point, end: Point, layers: Layers }
pub type Layers = u64 where it < 1 << layer_count

// The borders' chunks are kept in shelves, so that each core can read some of them from the index.
pub const shelf_size = 1024

// `cells` has every border's first chunk, then every border's second, and so on, in rows that are
// `stride` apart. A coarse drawing only needs the first rows, which stay in the processor's cache.
pub data Shelf {
  cells: List<Cell>,
  stride: u16,
  large: List<Large>,

  // The chunks' positions count from these.
  layer_starts: [Size; layer_count] = [0; layer_count],

  // How many nodes each border has.
  inner_points: List<u32>,
}

// A chunk in half the room. If it doesn't fit, its count is 0, and `at` is its position in `large`.
pub data Cell { at: u32, shape: Shape }
pub type Shape = u32 where it & 63 <= 32
pub data Large { chunk: Chunk, at: Size }

// A chunk's gaps have at least one bit, so one less than their width is stored.
pub inline fn shape_of(count: u16, gap_width: u8, offset_width: Width) -> Shape {
  (u32(count) << 16) | (u32((gap_width -% 1) & 31) << 8) | u32(offset_width)
}

// A ring, as a stretch of a list of sides. `is_hole`, `is_closed` and `lead` are as in `Circuit`.
pub data Route {
  first_side: u32,
  end_side: u32,
  is_hole: Bool,
  is_closed: Bool = false,
  lead: u32 = 0,

  // Which of the index's lists of repeats it has. Number 0 is empty.
  repeats: u32 = 0,

  // How many points it has at full detail, not counting repeats or a closing point.
  size: u32 = 0,

  // Whether it encloses any area, and whether it has its district on its right.
  has_area: Bool = false,
  is_backward: Bool = false,

  // Whether it's one loop that no other ring follows, as an island is.
  is_alone: Bool = false,
}

// Where a district's rings and sides start in the index's lists of those.
pub data Entry { route: u32, side: u32 }

pub data Index {
  borders: List<Border>,
  shelves: List<Shelf>,

  // Each border's area at full detail.
  areas: List<Area>,

  // Each border's extent (see specks.stet), or none if the file is too old to have them.
  extents: List<u32>? = none,

  // Where each layer ends, and how many nodes it has.
  layer_ends: [Int; layer_count],
  layer_nodes: [Int; layer_count],

  // These go by the districts' numbers, which are also their positions in `names`. One more entry
  // says where the last district ends.
  names: Set<Text>,
  entries: List<Entry>,
  bounds: List<Bounds>,

  routes: List<Route>,
  sides: List<Side>,
  repeats: List<List<Size>>,
}

// Whether each border has an area and a count of its nodes, and each side is of a real border.
pub spec fn Index.has_borders(self) -> Bool {
  @areas.size == @borders.size
    and @shelves.size == @borders.size.ceil_div(shelf_size)
    and (every n, shelf in @shelves {
      shelf.inner_points.size == min(shelf_size, @borders.size - n * shelf_size)
    })
    and @sides.size <= u32.max_value()
    and every side in @sides { side.border < @borders.size }
}

// Returns the border's chunks, from the top layer down to `lowest`.
pub inline fn Index.chunks(self, border: Int, lowest: Layer) -> Chunks {
  claim result.lowest == lowest and result.below() == @all_chunks(border)

  shelf = @shelves[border / shelf_size]
  Chunks { shelf, layers: @borders[border].layers, cell: border % shelf_size, lowest }
}

pub type Chunks { shelf: read Shelf, layers: Layers, cell: Int, pub readonly lowest: Layer }

// The chunks that haven't been reached, with those that are below `lowest`.
pub spec fn Chunks.below(self) -> [Placed] { @shelf.column(@layers, @cell) }

pub Chunks is Iterator {
  inline fn next(edit self) -> Placed? {
    claim @lowest == old @lowest
    claim if result is some(placed) {
      (old self).below() == [placed] + @below()
        and placed.chunk.layer >= @lowest
        and is_under(@below(), placed.chunk.layer)
    } else {
      @below() == (old self).below() and is_under(@below(), @lowest)
    }

    if @layers >> @lowest == 0 { return none }
    layer = u8(@layers.bit_width() - 1)
    placed = @shelf.chunk_in(@cell, layer)
    proof top_bit_is_cleared(@layers)
    @layers ^= u64(1) << layer
    @cell += @shelf.stride
    placed
  }
}

pub spec fn is_under(chunks: [Placed], layer: Int) -> Bool {
  every placed in chunks { placed.chunk.layer < layer }
}

// All of the border's chunks, from the top layer down.
pub spec fn Index.all_chunks(self, border: Int) -> [Placed] {
  if not (0 <= border < @borders.size and border / shelf_size < @shelves.size) { return [] }
  @shelves[border / shelf_size].column(@borders[border].layers, border % shelf_size)
}

// The chunks of these layers, starting from this cell.
spec fn Shelf.column(self, layers: u64, cell: Int) -> [Placed] {
  decreases layers
  claim is_under(result, layers.bit_width())

  if layers == 0 or layers.bit_width() > layer_count { return [] }
  layer = u8(layers.bit_width() - 1)
  placed = @chunk_at(cell, layer) else return []
  proof top_bit_is_cleared(layers)
  [placed] + @column(layers ^ (u64(1) << layer), cell + @stride)
}

spec fn Shelf.chunk_at(self, cell: Int, layer: Layer) -> Placed? {
  claim if result is some(placed) { placed.chunk.layer == layer }

  Cell { at, shape } = try @cells.get(cell)
  if shape >> 16 == 0 and at >= @large.size { none } else { @chunk_in(cell, layer) }
}

inline fn Shelf.chunk_in(self, cell: Int, layer: Layer) -> Placed {
  Cell { at, shape } = @cells[cell]
  if shape >> 16 == 0 {
    large = @large[at]
    return Placed { chunk: Chunk { ..large.chunk, layer }, at: @layer_starts[layer] + large.at }
  }

  (count, gap_width, offset_width) = (shape >> 16, u8((shape >> 8) & 31) + 1, u8(shape & 63))
  Placed { chunk: Chunk { count, layer, gap_width, offset_width }, at: @layer_starts[layer] + at }
}

// These two are what the next two return, and are empty where those would panic.
pub spec fn Index.routes_for(self, district: Int) -> [Route] {
  if not (0 <= district < @entries.size - 1) { return [] }
  @routes.slice(@entries[district].route, @entries[district + 1].route) else []
}

pub spec fn Index.sides_for(self, route: Route) -> [Side] {
  @sides.slice(route.first_side, route.end_side) else []
}

pub inline fn Index.routes_of(self, district: Int) -> [Route] {
  claim result == @routes_for(district)

  @routes[@entries[district].route..@entries[district + 1].route]
}

pub inline fn Index.sides_of(self, route: Route) -> [Side] {
  claim result == @sides_for(route)

  @sides[route.first_side..route.end_side]
}

// Returns the sides of all of the district's rings.
pub inline fn Index.all_sides_of(self, district: Int) -> [Side] {
  @sides[@entries[district].side..@entries[district + 1].side]
}

// Whether a ring with these sides is left out at this size. A speck follows just one border.
pub spec fn Index.leaves_out(self, sides: [Side], speck_size: Int) -> Bool {
  sides.first() is some(side)
    and @extents is some(extents)
    and extents.get(side.border) is some(extent)
    and extent != specks.stays
    and extent < speck_size
}

pub spec fn Index.kept_among(self, routes: [Route], speck_size: Int) -> [Route] {
  routes.filter(route => not @leaves_out(@sides_for(route), speck_size))
}

pub inline fn Index.is_speck(self, sides: [Side], speck_size: Size) -> Bool {
  claim result == @leaves_out(sides, speck_size)

  speck_size > 0
    and @extents is some(extents)
    and specks.stays < extents[sides[0].border] < speck_size
}

pub inline fn Index.speck_count(self, district: Int, speck_size: Size) -> Size {
  claim result == @routes_for(district).count(route => @leaves_out(@sides_for(route), speck_size))

  if speck_size == 0 { return 0 }
  @routes_of(district).count(route => @is_speck(@sides_of(route), speck_size))
}

// Visits the district's rings that stay at this size, each with its position among those.
pub inline fn Index.each_kept(self, district: Int, speck_size: Size, visit: fn(Int, Route)) {
  var kept = 0
  for route in @routes_of(district) {
    if @is_speck(@sides_of(route), speck_size) { continue }
    visit(kept, route)
    kept += 1
  }
}

// How many points the ring has at full detail, not counting repeats.
pub inline fn Index.ring_size(self, sides: [Side]) -> i128 {
  var total = i128(0)
  for side in sides { total += 1 + @inner_points(side.border) }

  total
}

pub inline fn Index.inner_points(self, border: Int) -> Int {
  @shelves[border / shelf_size].inner_points[border % shelf_size]
}

// Returns how many points the districts have at full detail, apart from their specks. It stops once
// it's past `enough`.
pub fn Index.full_size(self, districts: [u32], speck_size: Size, enough: Int) -> Int {
  var total = 0
  for district in districts {
    if total > enough { break }
    @each_kept(district, speck_size, (_, route) => {
      total += route.size + Int(route.is_closed) + @repeats[route.repeats].size
    })
  }

  total
}

// The sides that a request draws, in any number of runs. It's whole if it has all the file's.
pub data Region { runs: List<[Side]>, is_whole: Bool = false }
