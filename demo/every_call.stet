// Makes each of the package's calls, with each kind of source. test/importers.sh releases it as
// the main program of a project of its own.

import io
import onemap { Atlas, Bounds, Detail, District, Point, Ring, Source }

// A source of the program's own, with its own failure and page size.
type Archive { bytes: List<u8>, is_up: Bool = true }
data Down {}

Archive is Source {
  page_size = 16

  fn read_range(self, at: Size, size: Size) -> List<u8>? fails Down {
    if not @is_up { fail Down {} }
    (try @bytes.slice(at, at + size)).list()
  }
}

fn ring(corners: [(i32, i32)]) -> Ring { Ring { points: corners.map(((x, y)) => Point { x, y }) } }

fn points_in(rings: [Ring]) -> Int { rings.sum(each => each.points.size) }

fn describe<S: Source + Owned>(atlas: Atlas<S>) -> Text
    fails onemap.BadRequest | onemap.BadFile | S.Failure {
  names = atlas.names()
  whole: Bounds = atlas.bounds(names) else return "nothing"
  full = atlas.outlines(atlas.names_in(whole), :full)
  clean = atlas.outlines(names, :tolerance(5), speck_size: 11)
  fitted = atlas.outlines(names, :budget(12), fit: true)
  edges = [
    atlas.outer_edge(names, Detail.full),
    atlas.outer_edge(names, clean.detail),
    atlas.outer_edge(names, :tolerance(5), speck_size: 11),
    atlas.outer_edge(names, :budget(5), fit: true),
  ]

  outlines = [full, clean, fitted].map(map => map.districts.sum(each => points_in(each.rings)))
  "{outlines} {edges.map(edge => points_in(edge.rings))}"
}

fn main() {
  // The north has no point where the other two meet it, and the east has an islet.
  islet = ring([(300, 0), (310, 0), (310, 10), (300, 10)])
  bytes = onemap.pack(onemap.add_missing_points([
    District { name: "North", rings: [ring([(0, 100), (200, 100), (200, 200), (0, 200)])] },
    District { name: "West", rings: [ring([(0, 0), (100, 0), (100, 100), (0, 100)])] },
    District { name: "East", rings: [ring([(100, 0), (200, 0), (200, 100), (100, 100)]), islet] },
  ]))

  path: Path = "map.onemap"
  io.save(path, bytes)
  Console.print(describe(onemap.open(io.open(path))))
  Console.print(describe(onemap.open(io.open(path), page_size: 4096)))
  Console.print(describe(onemap.open(Archive { bytes })))
  Console.print(describe(onemap.open_bytes(bytes, page_size: 64)))
}
