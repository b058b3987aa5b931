// Reads a file's header and index, whose format is in index.stet.

part proofs/opening

import cursor { Cursor }
import leb128
import masks
import parallel

import ./borders { Area, Side }
import ./cleaning { max_points }
import ./index { BadFile, Border, Route, Entry, Index, Layers, Shelf, header_size, shelf_size }
import ./shapes { Bounds, Point, zero }
import ./shelving { Load, are_listed }
import ./specks
import ./tree { layer_count }

pub data Header { has_specks: Bool, index_size: Size }

pub fn read_header(header: [u8]) -> Header fails BadFile {
  require header.size == header_size
  claim never panics

  if not header.starts_with(index.magic) { fail :not_a_map }
  version = header.load_le16(6)
  has_specks = version == index.version
  if not has_specks and version != index.version_without_specks { fail :unknown_version(version) }
  Header { has_specks, index_size: Size.of(header.load_le64(8)) else fail :damaged }
}

// One pass finds where each border's chunks are listed. Other cores then read those lists and
// the specks, while this one reads the districts.
pub fn read_index(all: [u8], has_specks: Bool) -> Index fails BadFile {
  claim never panics
  claim terminates
  claim if succeeds { result.bounds.size == result.names.size }

  {
    var input = cursor.new(all)
    listed: [u8]? = if has_specks { input.length_prefixed() } else { none }
    bytes = input.rest
    heads = read_heads(bytes)
    count = heads.borders.size.ceil_div(shelf_size)
    (districts, (loads, extents)) = if count > 1 {
      parallel.both_complete(
        () => read_districts(bytes[heads.end..], heads.borders.size),
        () => (heads.shelves(bytes), read_extents(listed, heads.borders.size)),
      )
    } else {
      (
        read_districts(bytes[heads.end..], heads.borders.size),
        (
          List.filled_by(count, number => heads.shelf(bytes, number)),
          read_extents(listed, heads.borders.size),
        ),
      )
    }

    assemble(heads, districts, loads, extents)
  } catch cursor.Error(_) {
    fail :damaged
  }
}

// `listed` is the list of specks, if the file has one.
fn read_extents(listed: [u8]?, border_count: Size) -> List<u32>? {
  require border_count <= max_points
  claim never panics
  claim terminates

  var input = cursor.new(try listed)
  var extents = List.filled(border_count, u32(specks.stays))
  var next = 0
  while not input.is_at_end() {
    border = next + input.varint_size()
    if border >= border_count { fail BadFile.damaged }
    extents[border] = u32.of(input.varint()) else fail BadFile.damaged
    next = border + 1
  }

  extents
}

// All that the index says of the borders, but for their chunks, which are listed at `lists_at`.
type Heads {
  borders: List<Border> = [],
  areas: List<Area> = [],
  lists_at: List<Int> = [],
  end: Size = 0,
}
  claim @areas.size == @borders.size <= max_points, are_listed(@borders, @lists_at, @end)

fn Heads.shelves(self, bytes: [u8]) -> List<Load> {
  proved require @end <= bytes.size
  claim never panics
  claim terminates
  claim if succeeds { are_shelves(result, @borders.size) }

  parallel.filled_by(@borders.size.ceil_div(shelf_size), number => @shelf(bytes, number))
}

// An importer couldn't meet a `proved require` here, since it would be asked to for any closure
// that `parallel.filled_by` is given. The callers' `never panics` proves the same thing.
fn Heads.shelf(self, bytes: [u8], number: Int) -> Load {
  require @end <= bytes.size, 0 <= number < @borders.size.ceil_div(shelf_size)
  claim never panics
  claim terminates
  claim if succeeds { is_shelf(result, number, @borders.size) }

  shelving.read(
    bytes,
    @borders.chunk_up_to(number, shelf_size),
    @lists_at.chunk_up_to(number, shelf_size),
  )
}

// The varints that come before a border's list of chunks.
const head_size = 7
type Head = [u64; head_size]

simd fn read_heads(bytes: [u8]) -> Heads {
  claim never panics
  claim if succeeds { result.end <= bytes.size }

  var input = cursor.new(bytes), previous = zero
  var borders = List<Border>(), areas = List<Area>(), lists_at = List<Int>()
  count = input.varint_size()
  if count > min(input.remaining() / head_size, max_points) { fail BadFile.damaged }
  make_room(edit borders, count, bytes)
  make_room(edit areas, count, bytes)
  make_room(edit lists_at, count, bytes)

  var at = input.position(), later_ends = [u64(0); max_skip + 1]
  for done in 0..count {
    invariant at <= bytes.size and borders.size == done and areas.size == done
    invariant are_listed(borders, lists_at, at)

    (head, list_at, next) = read_head_quickly(bytes, at, edit later_ends) else read_head(bytes, at)
    start = moved(previous, head[0], head[1])
    end = moved(start, head[2], head[3])
    (quotient, remainder) = (leb128.from_zigzag(head[4]), leb128.from_zigzag(head[5]))
    layers = Layers.of(head[6]) else fail BadFile.damaged
    area = i128(quotient) * index.area_unit + remainder + shapes.swept_by(start, end)
    borders.push(Border { start, end, layers })
    areas.push(Area.of(area) else fail BadFile.damaged)
    lists_at.push(list_at)
    (at, previous) = (next, end)
  }

  Heads { borders, areas, lists_at, end: at }
}

// A false count mustn't claim much memory, so the bytes have to be enough for that many heads.
inline fn make_room<T>(edit list: List<T>, count: Size, _bytes: [u8]) {
  proved require count * head_size <= _bytes.size

  list.reserve_exact(count)
}

// Returns a border's head, where its list of chunks is, and where the next border is.
fn read_head(bytes: [u8], at: Int) -> (Head, Int, Int) {
  require 0 <= at <= bytes.size
  claim if succeeds { at <= result.1 <= result.2 <= bytes.size }

  var input = cursor.new(bytes[at..]), head: Head = [0; head_size]
  for edit number in head { number = input.varint() }
  list_at = at + input.position()
  for _ in 0..head[head_size - 1].count_ones() { _ = input.varint() }
  (head, list_at, at + input.position())
}

// The most chunks that `read_head_quickly` passes over.
const max_skip = 20

// Does what `read_head` does for a border of the usual size, or returns none. It finds the ends of
// all the varints at once, so that none has to wait for the one before it.
inline fn read_head_quickly(
  bytes: [u8],
  at: Int,
  edit later_ends: [u64; max_skip + 1],
) -> (Head, Int, Int)? {
  require 0 <= at <= bytes.size
  claim never panics
  claim if result is some((_, list_at, next)) { at <= list_at <= next <= bytes.size }

  window = try bytes.slice(at, at + 64 + 8)
  var ends = masks.bitmask_x64(k => window[k] < 0x80), head: Head = [0; head_size]
  var start = 0, all_stops = ~u64(0)
  for k in 0..head_size {
    word = window.load_le64(start)
    stops = ~word & 0x8080_8080_8080_8080
    all_stops = min(all_stops, stops)
    head[k] = squeeze(word & (stops ^ (stops -% 1)))
    if k < head_size - 1 {
      start = min(ends.trailing_zeros() + 1, 64)
      ends &= ends -% 1
    }
  }

  for k in 0..=max_skip {
    invariant k == 0 or ends & later_ends[0] == ends
    invariant every i in 0..k { later_ends[i] & later_ends[0] == later_ends[i] }

    later_ends[k] = ends
    ends &= ends -% 1
  }

  last = try later_ends.get(head[head_size - 1].count_ones())
  if last == 0 or all_stops == 0 { return none }
  (head, at + later_ends[0].trailing_zeros() + 1, at + last.trailing_zeros() + 1)
}

// Joins the low seven bits of each byte.
inline fn squeeze(word: u64) -> u64 {
  pairs = (word & 0x007f_007f_007f_007f) | ((word >> 1) & 0x3f80_3f80_3f80_3f80)
  fours = (pairs & 0x0000_3fff_0000_3fff) | ((pairs >> 2) & 0x0fff_c000_0fff_c000)
  (fours & 0x0fff_ffff) | ((fours >> 32) << 28)
}

inline fn moved(origin: Point, dx: u64, dy: u64) -> Point {
  if (dx | dy) >> 33 != 0 { fail BadFile.damaged }
  x = i32.of(origin.x + leb128.from_zigzag(dx)) else fail BadFile.damaged
  y = i32.of(origin.y + leb128.from_zigzag(dy)) else fail BadFile.damaged
  Point { x, y }
}

// `uses` says how many sides follow each border, up to 2.
type Districts {
  names: Set<Text> = Set(),
  entries: List<Entry> = [Entry { route: 0, side: 0 }],
  bounds: List<Bounds> = [],
  routes: List<Route> = [],
  sides: List<Side> = [],
  repeats: List<List<Size>> = [[]],
  uses: List<u8>,
}

// No more is reserved than the bytes could hold, so a false count can't claim much memory.
fn read_districts(bytes: [u8], border_count: Size) -> Districts {
  require border_count <= max_points
  claim never panics
  claim if succeeds {
    result.is_sound(border_count) and result.bounds.size == result.names.size
  }

  var input = cursor.new(bytes), all = Districts { uses: List.filled(border_count, 0) }
  count = input.varint_size()
  if count > min(input.remaining() / 2, max_points) { fail BadFile.damaged }
  all.names.reserve(count)
  all.routes.reserve(min(border_count, bytes.size / 4))
  all.sides.reserve(min(2 * border_count, bytes.size))
  for done in 0..count {
    invariant all.is_sound(border_count)
      and all.bounds.size == done
      and all.names.size == done
      and all.entries.size == done + 1

    name = input.length_prefixed().utf8() else fail BadFile.damaged
    first_route = all.routes.size
    for _ in 0..input.varint_size() {
      invariant all.is_sound(border_count)

      all.read_route(edit input)
    }

    all.bounds.push(
      if all.routes.size == first_route { shapes.nowhere } else { read_bounds(edit input) }
    )
    all.entries.push(Entry { route: u32(all.routes.size), side: u32(all.sides.size) })
    if not all.names.add(name) { fail BadFile.damaged }
  }

  if not input.is_at_end() or all.uses.has(0) { fail BadFile.damaged }
  all
}

inline fn Districts.read_route(edit self, edit input: Cursor) {
  spec border_count = old @uses.size
  proved require @is_sound(border_count)
  claim never panics
  claim if succeeds { @is_sound(border_count) }

  flags = input.varint_size()
  first_side = u32(@sides.size)
  end_side = u32.of(first_side + flags / 4) else fail BadFile.damaged
  if end_side == first_side { fail BadFile.damaged }
  for at in first_side..end_side {
    invariant @sides.size == at and @uses.size == border_count

    code = input.varint_size()
    edit uses = @uses.get(code / 2) else fail BadFile.damaged
    uses = 1 + u8(uses != 0)
    @sides.push(Side { border: u32(code / 2), is_reversed: code % 2 == 1 })
  }

  lead = u32.of(input.varint()) else fail BadFile.damaged
  repeat_count = input.varint_size()
  if repeat_count > input.remaining() { fail BadFile.damaged }
  repeats = if repeat_count == 0 { 0 } else { u32(@repeats.size) }
  if repeat_count > 0 {
    list: List<Size> = List.filled_by(repeat_count, _ => input.varint_size())
    if list[0] < 1 or not list.is_sorted() { fail BadFile.damaged }
    @repeats.push(list)
  }

  (is_hole, is_closed) = (flags & 1 != 0, flags & 2 != 0)
  @routes.push(Route { first_side, end_side, is_hole, is_closed, lead, repeats })
}

inline fn read_bounds(edit input: Cursor) -> Bounds {
  low = moved(zero, input.varint(), input.varint())
  Bounds { low, high: moved(low, input.varint(), input.varint()) }
}

// Places the chunks in the file, and checks the rings against their borders.
fn assemble(
  take heads: Heads,
  take districts: Districts,
  take loads: List<Load>,
  take extents: List<u32>?,
) -> Index {
  spec count = (old heads).borders.size
  proved require districts.is_sound(count), are_shelves(loads, count)
  claim never panics
  claim if succeeds {
    result.bounds.size == districts.bounds.size and result.names.size == districts.names.size
  }

  var placed = take loads, at = 0, nodes = 0
  var layer_ends = [0; layer_count], layer_nodes = [0; layer_count]
  for layer in reverse 0..layer_count {
    earlier = nodes
    for edit load in placed {
      invariant are_shelves(placed, count) and 0 <= nodes <= max_points and 0 <= at <= 64 * nodes

      load.shelf.layer_starts[layer] = at
      at += load.sizes[layer]
      nodes += load.nodes[layer]
      if nodes > max_points { fail BadFile.damaged }
    }

    (layer_ends[layer], layer_nodes[layer]) = (at, nodes - earlier)
  }

  var shelves = List<Shelf>(), routes = take districts.routes
  for done, load in take placed {
    invariant shelves.size == done
    invariant every n in 0..done {
      shelves[n].inner_points.size == min(shelf_size, count - n * shelf_size)
    }

    shelves.push(take load.shelf)
  }

  var contents = Index {
    borders: take heads.borders,
    shelves,
    areas: take heads.areas,
    extents,
    layer_ends,
    layer_nodes,
    names: take districts.names,
    entries: take districts.entries,
    bounds: take districts.bounds,
    routes: [],
    sides: take districts.sides,
    repeats: take districts.repeats,
  }

  routes.parallel_chunks(shelf_size, (_, edit batch) => {
    for edit route in batch { complete(edit route, contents, districts.uses) }
  })

  contents.routes = routes
  contents
}

inline fn complete(edit route: Route, contents: Index, uses: [u8]) {
  proved require contents.has_borders(), uses.size == contents.borders.size
  proved require is_route(route, contents.sides.size, contents.repeats.size)
  claim never panics

  sides = contents.sides_of(route)
  if not is_joined_up(sides, contents.borders) { fail BadFile.damaged }
  route.size = u32.of(contents.ring_size(sides)) else fail BadFile.damaged
  last_repeat = contents.repeats[route.repeats].last() else 0
  if route.lead >= route.size or last_repeat > route.size + Int(route.is_closed) {
    fail BadFile.damaged
  }

  area = borders.swept_area(sides, contents.areas)
  route.has_area = area != 0
  route.is_backward = (area < 0) != route.is_hole
  route.is_alone = sides.size == 1 and uses[sides[0].border] == 1
}

// Whether each side starts where the one before it ends.
inline fn is_joined_up(sides: [Side], list: [Border]) -> Bool {
  last = sides[sides.size - 1]
  var arrival = if last.is_reversed { list[last.border].start } else { list[last.border].end }
  for side in sides {
    Border { start, end, .. } = list[side.border]
    if arrival != (if side.is_reversed { end } else { start }) { return false }
    arrival = if side.is_reversed { start } else { end }
  }

  true
}
