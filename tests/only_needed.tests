// Compares what each request reads with where the plain packer puts the nodes that it needs.

import io
import onemap { Atlas, BadFile, BadRequest, Detail, District, InMemory, Source }
import random { Rng }
import system { FakeDisk }

import ../core/islands
import ../core/metering { Counter, Exact, Meter, Paged, Read, pages_of }
import ../core/plain_draw
import ../core/plain_pack { Network, Piece, Side }
import ../core/samples { Scribbles, district, scribbled }
import ../demo/country
import ./common { coarsest, huge_tolerance }
import ./judge { points_of }

with Meter = Counter {}

data Packed { districts: List<District>, file: List<u8>, network: Network, pieces: List<Piece> }

fn packed(take districts: List<District>) -> Packed {
  file = onemap.pack(districts)
  network = plain_pack.network_in(file, districts)
  pieces = plain_pack.pieces_of(network, file.size)
  Packed { districts, file, network, pieces }
}

// Returns the fewest reads that get these sides, if pieces less than a page apart are joined.
fn Packed.needs(self, sides: [Side], detail: Detail, page_size: Int) -> List<Read> {
  lowest = plain_draw.lowest_layer(@network, sides, detail)
  var reads = List<Read>()
  for Piece { border, layer, start, end } in @pieces {
    if layer < lowest or not sides.any(side => side.border == border) { continue }
    if reads.last() is some(last) and start - last.end < page_size {
      reads[reads.size - 1].end = end
    } else {
      reads.push(Read { start, end })
    }
  }

  reads
}

// Makes requests of every kind. `reads` returns all that the source has been asked for so far.
fn expect_only_needed<S: Source + Owned>(
  map: Packed,
  atlas: Atlas<S>,
  page_size: Int,
  seed: Int,
  reads: fn() -> List<Read>,
) fails BadRequest | BadFile | S.Failure {
  var rng = random.new(seed)
  everything = List.filled_by(map.districts.size, i => i)
  picks = everything.map(_ => rng.below(everything.size))
  for chosen in [everything, everything.last_items(everything.size / 2).list(), picks] {
    names = chosen.map(number => map.districts[number].name)
    for detail in details_for(map, names, edit rng) {
      opening = reads().size
      _ = atlas.outlines(names, detail)
      drawing = reads().size
      sides = plain_draw.sides_of(map.network, chosen)
      expect reads()[opening..] == map.needs(sides, detail, page_size)
      expect pages_of(reads()[opening..], page_size)
        == pages_of(map.needs(sides, detail, 1), page_size)

      _ = atlas.outer_edge(names, detail)
      edge = plain_draw.edge_of(map.network, chosen).flatten()
      expect reads()[drawing..] == map.needs(edge, detail, page_size)
    }
  }
}

// Many of these end just where a layer does, or one step into the next.
fn details_for(map: Packed, names: [Text], edit rng: Rng) -> List<Detail> {
  atlas = onemap.open_bytes(map.file)
  size_at = [coarsest, :tolerance((1 << rng.below(15)) - 1), :full].map(
    detail => points_of(atlas.outlines(names, detail).districts).size
  )
  budgets = [size_at[0], size_at[1], size_at[1] + 1, rng.between(size_at[0], size_at[2])].map(
    budget => Detail.budget(budget)
  )
  top = 2 << rng.below(15)
  tolerances =
    [0, top - 2, top - 1, rng.below(top), huge_tolerance].map(each => Detail.tolerance(each))
  [Detail.full].list()
    + tolerances
    + budgets
    + budgets.map(each => atlas.outlines(names, each).detail)
}

fn expect_metered(take districts: List<District>, seed: Int) {
  map = packed(districts)
  expect_only_needed(map, onemap.open(Exact { file: map.file }), 1, seed, () => Meter.reads)
  expect_only_needed(
    map,
    onemap.open(Paged { file: map.file }),
    Paged.page_size,
    seed,
    () => Meter.reads,
  )
}

test "a request in a country reads just what it needs" (seed: u16) {
  expect_metered(country.make(3, 2, seed % 6, seed), seed)
}

test "a request among scribbles reads just what it needs" (scribbles: Scribbles, seed: u16) {
  expect_metered(scribbled(scribbles), seed)
}

test "a request reads none of its specks, even for the whole map" (seed: u32, has_pages: Bool) {
  (map, speck_size) = (packed(islands.make(seed, false)), islands.speck_size(seed))
  network = plain_draw.without_specks(map.districts, map.network, speck_size).1
  page_size = if has_pages { 8 } else { 1 }
  atlas = onemap.open(Exact { file: map.file }, page_size)
  everything = List.filled_by(map.districts.size, i => i)
  var rng = random.new(seed)
  for chosen in [everything, everything.last_items(2).list()] {
    names = chosen.map(number => map.districts[number].name)
    for detail in details_for(map, names, edit rng).filter(detail => detail is not :full) {
      opening = Meter.reads.size
      _ = atlas.outlines(names, detail, speck_size)
      drawing = Meter.reads.size
      expect Meter.reads[opening..]
        == map.needs(plain_draw.sides_of(network, chosen), detail, page_size)

      _ = atlas.outer_edge(names, detail, speck_size)
      edge = plain_draw.edge_of(network, chosen).flatten()
      expect Meter.reads[drawing..] == map.needs(edge, detail, page_size)
    }
  }
}

test "finding the size that fits reads nothing" (seed: u32) {
  atlas = onemap.open(Exact { file: onemap.pack(islands.make(seed, false)) })
  least =
    points_of(atlas.outlines(atlas.names(), coarsest, islands.speck_size(seed)).districts).size
  opening = Meter.reads.size
  fitted = atlas.outlines(atlas.names(), :budget(least), fit: true)
  drawing = Meter.reads.size
  _ = atlas.outlines(atlas.names(), fitted.detail)
  expect Meter.reads[opening..drawing] == Meter.reads[drawing..]
}

fn disk_reads() -> List<Read> {
  Disk.read_at.calls.map(call => {
    :ok(size) = call.result else panic("the fake disk doesn't fail")
    Read { start: call.args.at, end: call.args.at + size }
  })
}

test "a file on disk that's opened in the ordinary way is read to the byte" (seed: u16)
    with Fs, Disk, FileInfo, FileControl = FakeDisk.new() {
  map = packed(country.make(3, 2, seed % 6, seed))
  io.save("map", map.file)
  expect_only_needed(map, onemap.open(io.open("map")), 1, seed, () => disk_reads())
}

// It's read as a file in memory is, and reports its reads.
type Watched { file: InMemory }

Watched is Source {
  page_size = InMemory.page_size

  fn read_range(self, at: Size, size: Size) -> List<u8>? {
    Meter.record(Read { start: at, end: at + size })
    @file.read_range(at, size)
  }
}

test "a file in memory that's opened in the ordinary way is read to the byte" (seed: u16) {
  map = packed(country.make(3, 2, seed % 6, seed))
  atlas = onemap.open(Watched { file: InMemory { bytes: map.file } })
  expect_only_needed(map, atlas, 1, seed, () => Meter.reads)
}

test "a file on disk is read in pages if its caller chooses them"
    with Fs, Disk, FileInfo, FileControl = FakeDisk.new() {
  map = packed(country.make(5, 5, 8, 1))
  expect map.file.size > 10 * 4096
  io.save("map", map.file)
  expect_only_needed(map, onemap.open(io.open("map"), page_size: 4096), 4096, 1, () => disk_reads())
}

test "a page size that's chosen takes the place of the source's own" (seed: u16, size: u8) {
  (map, page_size) = (packed(country.make(3, 2, seed % 6, seed)), Int(size) + 1)
  atlas = onemap.open(Paged { file: map.file }, page_size)
  expect_only_needed(map, atlas, page_size, seed, () => Meter.reads)
}

fn three_squares() -> List<District> {
  [("p", i32(0)), ("q", 200), ("r", 400)].map(((name, x)) => district(name, [
    x,
    0,
    x + 100,
    0,
    x + 100,
    100,
    x,
    100,
  ]))
}

test "a border that lies between two others in the file is only read as part of a page"
    with Fs, Disk, FileInfo, FileControl = FakeDisk.new() {
  io.save("map", onemap.pack(three_squares()))
  atlas = onemap.open(io.open("map"))
  opening = disk_reads().size
  answer = atlas.outlines(["p", "r"], :tolerance(999))
  start = disk_reads()[opening - 1].end
  expect disk_reads()[opening..]
    == [Read { start, end: start + 5 }, Read { start: start + 10, end: start + 15 }]

  paged = onemap.open(io.open("map"), page_size: 4096)
  reopening = disk_reads().size
  expect paged.outlines(["p", "r"], :tolerance(999)) == answer
  expect disk_reads()[reopening..] == [Read { start, end: start + 15 }]
}
