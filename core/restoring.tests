import io
import system { FakeDisk }

import ../demo/country
import ../onemap
import ./islands
import ./metering { Counter, Exact, Meter, Paged, pages_of }
import ./plain_draw
import ./plain_pack
import ./samples { Scribbles, scribbled }
import ./source { InMemory }

fn in_waves<S: Source + Owned>(
  take source: S,
  numbers: [u32],
  least_points: Size,
  page_size: Size? = none,
) -> List<District> fails BadFile | S.Failure {
  file = Reader.open(source, page_size)
  runs = numbers.map(number => file.index.all_sides_of(number))
  districts(file, numbers, Region { runs }, 0, least_points)
}

fn expect_restored(map: [District], picks: [u8], least_points: Size) {
  if map.is_empty() { return }
  bytes = onemap.pack(map)
  numbers = picks.map(pick => u32(Int(pick) % map.size))
  expected = numbers.map(number => map[number])
  expect in_waves(InMemory { bytes }, numbers, least_points, 64) == expected
  expect in_waves(InMemory { bytes }, numbers, least_points) == expected
}

test "waves of any size restore any part of a country" (seed: u16, picks: List<u8>, least: u8) {
  expect_restored(country.make(3, 3, seed % 5, seed), picks, least)
}

test "waves restore rings that touch, cross and repeat" (scribbles: Scribbles, picks: List<u8>) {
  expect_restored(scribbled(scribbles), picks, each(0, 9, 1000))
}

test "waves restore just the rings that stay" (seed: u32, least: u8) {
  (map, speck_size) = (islands.make(seed, false), islands.speck_size(seed))
  file = Reader.open(InMemory { bytes: onemap.pack(map) }, each(1, 64))
  (fewer, network) = plain_draw.without_specks(map, plain_pack.network_of(map), speck_size)
  sides = plain_draw.sides_of(network, List.filled_by(map.size, i => i))
    .map(side => Side { border: u32(side.border), is_reversed: side.is_reversed })
  numbers = List.filled_by(map.size, i => u32(i))
  expect districts(file, numbers, Region { runs: [sides] }, speck_size, least) == fewer
}

test "a file that's cut short is noticed" {
  bytes = onemap.pack(samples.twins())
  expect in_waves(
    InMemory { bytes: bytes[..bytes.size - 1] },
    [0, 1],
    1,
    each(1, 64),
  ) fails :truncated
}

test "a file on disk is read while the last wave is poured"
    with Fs, Disk, FileInfo, FileControl = FakeDisk.new() {
  map = country.make(3, 3, 4, 1)
  io.save("map", onemap.pack(map))
  expect in_waves(io.open("map"), List.filled_by(map.size, i => u32(i)), 50, 4096) == map
}

test "damage in any wave is noticed" {
  var bytes = onemap.pack(country.make(3, 3, 4, 1))
  bytes.last_items(200).fill(255)
  expect in_waves(
    InMemory { bytes },
    [0, 1, 2, 3, 4, 5, 6, 7, 8],
    each(1, 50, 5000),
    each(1, 64),
  ) fails :damaged
}

with Meter = Counter {}

// Only a piece that's smaller than a page can be read on the way to another.
test "waves read each piece that they need once, and no other page" (seed: u16, picks: List<u8>) {
  map = country.make(3, 3, 5, seed)
  (file, network) = (onemap.pack(map), plain_pack.network_of(map))
  chosen = picks.map(pick => Int(pick) % map.size) + [0]
  sides = plain_draw.sides_of(network, chosen)
  pieces = plain_pack.pieces_of(network, file.size)
  needed = pieces.filter(piece => sides.any(side => side.border == piece.border))

  _ = in_waves(Paged { file }, chosen.map(number => u32(number)), each(1, 100))
  reads = Meter.reads[2..]
  expect pages_of(reads, Paged.page_size) == pages_of(
    needed.map(piece => metering.Read { start: piece.start, end: piece.end }),
    Paged.page_size,
  )
  for piece in pieces.filter(piece => piece.end - piece.start >= Paged.page_size) {
    expect reads.count(read => read.start <= piece.start < read.end) == Int(needed.has(piece))
  }
}

test "a source with pages is read a wave at a time, and one without all at once" {
  map = country.make(3, 3, 5, 1)
  (file, numbers) = (onemap.pack(map), List.filled_by(map.size, i => u32(i)))
  _ = in_waves(Exact { file }, numbers, 100)
  expect Meter.reads.size == 3

  _ = in_waves(Paged { file }, numbers, 100)
  expect Meter.reads[5..].all(read => read.end - read.start < file.size / 20)

  earlier = Meter.reads.size
  _ = in_waves(Exact { file }, numbers, 100, Paged.page_size)
  expect Meter.reads[earlier..] == Meter.reads[3..earlier]
}

// A ring gets all the memory that the index claims for it when its first side is poured.
type Unpourable { bytes: List<u8> }

Unpourable is Source {
  page_size = 8

  fn read_range(self, at: Size, size: Size) -> List<u8>? {
    (try @bytes.slice(at, at + size)).list()
  }

  fn read_ranges_during<J: Job>(self, _ranges: [(Size, Size)], edit _job: J) -> List<List<u8>?> {
    panic("a wave was poured before the file was known to have the others")
  }
}

test "nothing is poured if the index lists nodes that the file doesn't have" {
  map = country.make(3, 3, 5, 1)
  (file, numbers) = (onemap.pack(map), List.filled_by(map.size, i => u32(i)))
  missing = each(1, 2, 100, 1000)
  expect in_waves(
    Unpourable { bytes: file[..file.size - missing] },
    numbers,
    each(1, 100),
  ) fails :truncated
}

// It has lost the bytes from `start` up to `end`, and returns what it has before those, or nothing.
type Patchy { bytes: List<u8>, start: Size, end: Size, gives_part: Bool }

Patchy is Source {
  page_size = 2

  fn read_range(self, at: Size, size: Size) -> List<u8>? {
    if at + size <= @start or at >= @end { return @bytes[at..at + size].list() }
    if @gives_part { @bytes[at..max(at, @start)].list() } else { none }
  }
}

test "a read that comes back short or not at all is noticed, wherever it is" {
  map = country.make(2, 2, 3, 1)
  (bytes, numbers) = (onemap.pack(map), List.filled_by(map.size, i => u32(i)))
  for start in 0..bytes.size {
    source = Patchy { bytes, start, end: start + 1, gives_part: start % 2 == 0 }
    expect in_waves(source, numbers, 20) fails :truncated
  }
}

test "a disk that fails gives an error or the right answer"
    with Fs, Disk, FileInfo, FileControl = FakeDisk.new() {
  map = country.make(2, 2, 3, 1)
  io.save("map", onemap.pack(map))
  page_size = each(1, 4096)
  simulate(() => {
    found = in_waves(
      io.open("map"),
      List.filled_by(map.size, i => u32(i)),
      30,
      page_size,
    ) catch io.Error(_) {
      return
    }

    expect found == map
  })
}
