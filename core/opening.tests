import ../demo/country
import ../onemap
import ./bands
import ./plain_pack
import ./samples { district, enclave, shore, twins }

fn index_bytes(file: [u8]) -> [u8] {
  file[header_size..header_size + read_header(file[..header_size]).index_size]
}

test "a triangle's file has the bytes that were worked out by hand" {
  file = onemap.pack([district("A", [0, 0, 4, 0, 0, 2])])
  expect file == concat([
    "ONEMAP",
    [2, 0],
    [26, 0, 0, 0, 0, 0, 0, 0],

    // No specks.
    [0],

    // One border, from (0, 0) to (0, 0). Its area is 4, and it has two pinned nodes, with offsets
    // of 4 bits.
    [1],
    [0, 0, 0, 0],
    [0, 16],
    [0x80, 0x80, 0x80, 0x80, 0x40],
    [64 + 4],

    // One district, with one ring of one side, and bounds from (0, 0) to (4, 2).
    [1],
    [1, 'A'],
    [1],
    [4],
    [0],
    [0, 0],
    [0, 0, 8, 4],

    // The first node is in gap 0 at an offset of (4, 0), and the second is in gap 1 at (-2, 2).
    [0b00_1000_00, 0b0011_01_00, 0b0100],
  ])
}

test "the chunks fill the rest of the file, from the top layer down" {
  file = onemap.pack(twins())
  bytes = index_bytes(file)
  var at = 0, layer = tree.top_layer
  contents = read_index(bytes, true)
  var chunks = List<index.Placed>()
  for border in 0..contents.borders.size {
    for placed in contents.chunks(border, 0) { chunks.push(placed) }
  }

  for placed in chunks.sorted_by(p => p.at) {
    expect placed.at == at and placed.chunk.layer <= layer
    (at, layer) = (at + placed.chunk.byte_size(), placed.chunk.layer)
  }

  expect header_size + bytes.size + at == file.size
}

test "the districts' circuits are read back" {
  districts = enclave() + [district("Closed", [200, 0, 200, 0, 190, 9, 190, 0, 200, 0])]
  contents = read_index(index_bytes(onemap.pack(districts)), true)
  entries = contents.names
  expect entries.keys() == ["County", "City", "Closed"]
  circuits = List.filled_by(
    entries.size,
    entry => contents.routes_of(entry).map(route => borders.Circuit {
      sides: contents.sides_of(route).list(),
      is_hole: route.is_hole,
      lead: route.lead,
      is_closed: route.is_closed,
      repeats: contents.repeats[route.repeats],
    }),
  )

  rings = borders.rings_of(districts)
  stops = borders.survey(rings, bands.divide(rings)).stops
  expect circuits == borders.cut(districts, rings, stops).districts
}

test "the specks are listed first, and read back" {
  file = onemap.pack(shore())

  // The first border is passed over, and the others have extents of 10, 300 and 20.
  expect index_bytes(file).starts_with([7, 1, 10, 0, 0xac, 2, 0, 20])
  expect read_index(index_bytes(file), true).extents == [0, 10, 300, 20]
  expect read_index(index_bytes(plain_pack.as_version_1(file)), false).extents is none
}

test "a list of specks that doesn't fit the borders is refused" {
  older = plain_pack.as_version_1(onemap.pack(shore()))
  expect read_index(concat([[2, 3, 9], index_bytes(older)]), true).extents == [0, 0, 0, 9]
  lists: List<List<u8>> = [[4, 9], [3, 9, 0, 9], [3], [3, 0x80, 0x80, 0x80, 0x80, 0x10]]
  for listed in lists {
    expect read_index(concat([[u8(listed.size)], listed, index_bytes(older)]), true) fails :damaged
  }
}

test "a header says what's wrong with it" {
  expect read_header("GIF89a..........") fails :not_a_map
  expect read_header(concat(["ONEMAP", [0, 0], "........"])) fails :unknown_version(0)
  expect read_header(concat(["ONEMAP", [3, 0], "........"])) fails :unknown_version(3)
  expect read_header(concat(["ONEMAP", [each(u8(1), 2), 0], "........"])) fails :damaged
}

test "an index that's too short or too long is refused" {
  file = onemap.pack(twins())
  bytes = index_bytes(file)
  for size in 0..bytes.size { expect read_index(bytes[..size], true) fails :damaged }
  expect read_index(concat([bytes, [0]]), true) fails :damaged
}

test "two districts can't have the same name" {
  expect onemap.pack(twins() + [twins()[0]].list()) fails :duplicate_name("West")
}

test "the quick way of reading a head agrees with the plain one" (numbers: List<(u64, u8)>) {
  var bytes = List<u8>(), scratch = [u64(0); max_skip + 1]
  for (number, shift) in numbers { leb128.put(edit bytes, number >> (shift % 64)) }
  bytes.grow_by(each(0, 70), each(1, 0x81))
  if read_head_quickly(bytes, 0, edit scratch) is some(found) {
    expect found == read_head(bytes, 0)
  }
}

test "a map with several shelves is read back" {
  districts = country.make(24, 24, 1, 1)
  atlas = onemap.open_bytes(onemap.pack(districts))
  expect read_index(index_bytes(onemap.pack(districts)), true).shelves.size == 2
  expect atlas.outlines(atlas.names(), :full).districts == districts
}

test "a chunk that's too large for a cell is read back" {
  line = List.filled_by(70_000, i => Point { x: i32(i), y: 0 })

  // The first district has a chunk in the same layer, so the large one isn't at that layer's start.
  districts = [
    district("Small", [0, 50, 3, 50, 9, 50, 9, 59]),
    shapes.District {
      name: "A",
      rings: [shapes.Ring { points: line + [Point { x: 5, y: 9 }].list() }],
    },
  ].list()
  file = onemap.pack(districts)
  expect read_index(index_bytes(file), true).shelves[0].large.size == 1
  expect onemap.open_bytes(file).outlines(["Small", "A"], :full).districts == districts
}
