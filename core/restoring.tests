import io
import system { FakeDisk }

import ../demo/country
import ../onemap
import ./samples { Scribbles, scribbled }
import ./source { InMemory }

// A source without pages.
type Remote { bytes: List<u8> }

Remote is Source {
  fn read_range(self, at: Size, size: Size) -> List<u8>? {
    (try @bytes.slice(at, at + size)).list()
  }
}

fn in_waves<S: Source + Owned>(take source: S, numbers: [u32], least_points: Size) -> List<District>
    fails BadFile | S.Failure {
  file = Reader.open(source)
  runs = numbers.map(number => file.index.all_sides_of(number))
  districts(file, numbers, Region { runs }, least_points)
}

fn expect_restored(map: [District], picks: [u8], least_points: Size) {
  if map.is_empty() { return }
  bytes = onemap.pack(map)
  numbers = picks.map(pick => u32(Int(pick) % map.size))
  expected = numbers.map(number => map[number])
  expect in_waves(InMemory { bytes }, numbers, least_points) == expected
  expect in_waves(Remote { bytes }, numbers, least_points) == expected
}

test "waves of any size restore any part of a country" (seed: u16, picks: List<u8>, least: u8) {
  expect_restored(country.make(3, 3, seed % 5, seed), picks, least)
}

test "waves restore rings that touch, cross and repeat" (scribbles: Scribbles, picks: List<u8>) {
  expect_restored(scribbled(scribbles), picks, each(0, 9, 1000))
}

test "a file that's cut short is noticed" {
  bytes = onemap.pack(samples.twins())
  expect in_waves(InMemory { bytes: bytes[..bytes.size - 1] }, [0, 1], 1) fails :truncated
}

test "a file on disk is read while the last wave is poured"
    with Fs, Disk, FileInfo, FileControl = FakeDisk.new() {
  map = country.make(3, 3, 4, 1)
  io.save("map", onemap.pack(map))
  expect in_waves(io.open("map"), List.filled_by(map.size, i => u32(i)), 50) == map
}

test "damage in any wave is noticed" {
  var bytes = onemap.pack(country.make(3, 3, 4, 1))
  bytes.last_items(200).fill(255)
  expect in_waves(InMemory { bytes }, [0, 1, 2, 3, 4, 5, 6, 7, 8], each(1, 50, 5000)) fails :damaged
}
