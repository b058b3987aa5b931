import ../onemap
import ./samples { district, enclave, twins }

fn index_bytes(file: [u8]) -> [u8] {
  file[header_size..header_size + read_header(file[..header_size])]
}

test "a file, worked by hand" {
  file = onemap.pack([district("A", [0, 0, 4, 0, 0, 2])])
  expect file == concat([
    "ONEMAP",
    [1, 0],
    [25, 0, 0, 0, 0, 0, 0, 0],

    // One border, from (0, 0) to (0, 0). Its area is 4, and it has two pinned nodes, with offsets
    // of 4 bits.
    [1],
    [0, 0, 0, 0],
    [0, 16],
    [0x80, 0x80, 0x80, 0x80, 0x40],
    [64 + 4],

    // One district, with one ring of one side, and bounds from (0, 0) to (4, 2).
    [1],
    [1, 'A'],
    [1],
    [4],
    [0],
    [0, 0],
    [0, 0, 8, 4],

    // The first node is in gap 0 at an offset of (4, 0), and the second is in gap 1 at (-2, 2).
    [0b00_1000_00, 0b0011_01_00, 0b0100],
  ])
}

test "the chunks fill the rest of the file, from the top layer down" {
  file = onemap.pack(twins())
  bytes = index_bytes(file)
  var at = 0, layer = top_layer
  for placed in read_index(bytes).borders.flat_map(border => border.chunks).sorted_by(p => p.at) {
    expect placed.at == at and placed.chunk.layer <= layer
    (at, layer) = (at + placed.chunk.byte_size(), placed.chunk.layer)
  }

  expect header_size + bytes.size + at == file.size
}

test "the districts' circuits are read back" {
  districts = enclave() + [district("Closed", [200, 0, 200, 0, 190, 9, 190, 0, 200, 0])]
  entries = read_index(index_bytes(onemap.pack(districts))).districts
  expect entries.keys() == ["County", "City", "Closed"]
  expect entries.map((_, entry) => entry.circuits) == borders.cut(districts).districts
}

test "a header says what's wrong with it" {
  expect read_header("GIF89a..........") fails :not_a_map
  expect read_header(concat(["ONEMAP", [2, 0], "........"])) fails :unknown_version(2)
  expect read_header(concat(["ONEMAP", [1, 0], "........"])) fails :damaged
}

test "an index that's too short or too long is refused" {
  file = onemap.pack(twins())
  bytes = index_bytes(file)
  for size in 0..bytes.size { expect read_index(bytes[..size]) fails :damaged }
  expect read_index(concat([bytes, [0]])) fails :damaged
}

test "two districts can't have the same name" {
  expect onemap.pack(twins() + [twins()[0]].list()) fails :duplicate_name("West")
}
