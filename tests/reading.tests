import onemap { BadFile, Detail, Source }

import ../core/metering { Counter, Exact, Meter, Paged, Read, pages_of }
import ../demo/country
import ./common { coarsest }
import ./judge { points_of }

data Cost { points: Int, reads: Int, bytes: Int, end: Int }

fn bytes_in(reads: [Read]) -> Int { reads.sum(read => read.end - read.start) }

// It doesn't count opening the file.
fn cost_of(names: [Text], detail: Detail) -> Cost {
  atlas = onemap.open(Exact { file })
  with Meter = Counter {} {
    points = points_of(atlas.outlines(names, detail).districts).size
    end = Meter.reads.map(read => read.end).max() else 0
    Cost { points, reads: Meter.reads.size, bytes: bytes_in(Meter.reads), end }
  }
}

const file: List<u8> = onemap.pack(country.make(5, 5, 7, 1))

fn everything() -> List<Text> { onemap.open_bytes(file).names() }

with Meter = Counter {}

test "opening reads the index, and full detail reads the rest once" {
  _ = onemap.open(Exact { file })
  expect Meter.reads.size == 2 and bytes_in(Meter.reads) < file.size / 8

  opening = bytes_in(Meter.reads)
  all = cost_of(everything(), :full)
  expect all.reads == 1 and opening + all.bytes == file.size
}

test "a district doesn't read other districts' borders" {
  // It has 4 of the 60 borders in the grid.
  expect cost_of(["2,2"], :full).bytes < file.size / 12
}

test "what's read is in proportion to what's drawn" {
  for detail in [
    Detail.tolerance(300),
    :tolerance(1000),
    :tolerance(5000),
    :budget(50),
    :budget(200),
  ] {
    // A node takes about 5 bytes, and the last layer can have as many as all those above it.
    cost = cost_of(["2,2"], detail)
    expect cost.bytes <= 10 * cost.points
  }
}

test "a drawing that only has junctions reads nothing" {
  expect cost_of(["2,2"], each(coarsest, :budget(4))).reads == 0
}

test "a coarse map of everything is one read, and only needs the file's start" {
  detail: Detail = each(:tolerance(4096), :budget(600))
  cost = cost_of(everything(), detail)
  expect cost.reads == 1 and cost.end < file.size / 4

  start = onemap.open_bytes(file[..cost.end].list())
  expect start.outlines(everything(), detail)
    == onemap.open_bytes(file).outlines(everything(), detail)
  expect start.outlines(everything(), :tolerance(100)) fails BadFile.truncated
}

test "an outer edge doesn't read the inner borders" {
  atlas = onemap.open(Exact { file })
  opening = bytes_in(Meter.reads)
  _ = atlas.outer_edge(everything(), :full)

  // The coast has 20 of the grid's 60 borders, and some islands.
  expect bytes_in(Meter.reads) - opening < (file.size - opening) * 2 / 5
}

test "a source with pages gets fewer calls, for just the same pages" (chosen: List<u8>, bits: u8) {
  page_size = each(Paged.page_size, 64)
  paged = onemap.open(Paged { file }, if page_size == Paged.page_size { none } else { page_size })
  exact = onemap.open(Exact { file })
  names = chosen.first_items(6).map(i => everything()[Int(i) % everything().size])
  detail = Detail.tolerance((1 << (bits % 16)) - 1)

  opening = Meter.reads.size
  answer = paged.outlines(names, detail)
  by_pages = Meter.reads[opening..].list()
  expect answer == exact.outlines(names, detail)
  by_bytes = Meter.reads[opening + by_pages.size..]
  expect pages_of(by_pages, page_size) == pages_of(by_bytes, page_size)
  expect by_pages.size <= by_bytes.size
}
