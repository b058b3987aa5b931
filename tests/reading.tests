import onemap { BadFile, Detail, Source }

import ../demo/country
import ./common { coarsest }
import ./judge { points_of }

// A source that reports its reads to the test.
port Meter {
  record(at: Size, size: Size)
}

shared type FakeMeter { reads: Int = 0, bytes: Int = 0, end: Int = 0 }

FakeMeter is Meter {
  fn record(edit self, at: Size, size: Size) {
    @reads += 1
    @bytes += size
    @end = max(@end, at + size)
  }
}

type Metered { file: List<u8> }

Metered is Source {
  fn read_range(self, at: Size, size: Size) -> List<u8>? {
    Meter.record(at, size)
    (try @file.slice(at, at + size)).list()
  }
}

data Cost { points: Int, reads: Int, bytes: Int, end: Int }

fn cost_of(names: [Text], detail: Detail) -> Cost {
  atlas = onemap.open(Metered { file })
  with Meter = FakeMeter {} {
    points = points_of(atlas.outlines(names, detail).districts).size
    Cost { points, reads: Meter.reads, bytes: Meter.bytes, end: Meter.end }
  }
}

const file: List<u8> = onemap.pack(country.make(5, 5, 7, 1))

fn everything() -> List<Text> { onemap.open_bytes(file).names() }

with Meter = FakeMeter {}

test "opening reads the index, and full detail reads the rest once" {
  _ = onemap.open(Metered { file })
  expect Meter.reads == 2 and Meter.bytes < file.size / 8

  opening = Meter.bytes
  all = cost_of(everything(), :full)
  expect all.reads == 1 and opening + all.bytes == file.size
}

test "a district doesn't read other districts' borders" {
  // It has 4 of the 60 borders in the grid.
  expect cost_of(["2,2"], :full).bytes < file.size / 12
}

test "what's read is in proportion to what's drawn" {
  for detail in [
    Detail.tolerance(300),
    :tolerance(1000),
    :tolerance(5000),
    :budget(50),
    :budget(200),
  ] {
    // A node takes about 5 bytes, and the last layer can have as many as all those above it.
    cost = cost_of(["2,2"], detail)
    expect cost.bytes <= 10 * cost.points
  }
}

test "a drawing that only has junctions reads nothing" {
  expect cost_of(["2,2"], each(coarsest, :budget(4))).reads == 0
}

test "a coarse map of everything is one read, and only needs the file's start" {
  detail: Detail = each(:tolerance(4096), :budget(600))
  cost = cost_of(everything(), detail)
  expect cost.reads == 1 and cost.end < file.size / 4

  start = onemap.open_bytes(file[..cost.end].list())
  expect start.outlines(everything(), detail)
    == onemap.open_bytes(file).outlines(everything(), detail)
  expect start.outlines(everything(), :tolerance(100)) fails BadFile.truncated
}

test "an outer edge doesn't read the inner borders" {
  atlas = onemap.open(Metered { file })
  opening = Meter.bytes
  _ = atlas.outer_edge(everything(), :full)

  // The coast has 20 of the grid's 60 borders, and some islands.
  expect Meter.bytes - opening < (file.size - opening) * 2 / 5
}

// A source that has pages, as a disk does, and that reports its reads too.
type Paged { file: List<u8> }

Paged is Source {
  page_size = 64

  fn read_range(self, at: Size, size: Size) -> List<u8>? {
    Meter.record(at, size)
    (try @file.slice(at, at + size)).list()
  }
}

// Returns the pages that the reads have touched, leaving out the first few reads.
fn pages_read(skipped: Int) -> Set<Int> {
  Set.of(Meter.record.calls[skipped..].flat_map(call => {
    (first, last) = (call.args.at / 64, (call.args.at + call.args.size - 1) / 64)
    List.filled_by(last - first + 1, i => first + i)
  }))
}

test "a source with pages gets fewer calls, for just the same pages" (chosen: List<u8>, bits: u8) {
  (exact, paged) = (onemap.open(Metered { file }), onemap.open(Paged { file }))
  names = chosen.first_items(6).map(i => everything()[Int(i) % everything().size])
  detail = Detail.tolerance((1 << (bits % 16)) - 1)

  opening = Meter.reads
  answer = paged.outlines(names, detail)
  (calls, pages) = (Meter.reads - opening, pages_read(opening))
  expect answer == exact.outlines(names, detail)
  expect pages == pages_read(opening + calls)
  expect calls <= Meter.reads - opening - calls
}
