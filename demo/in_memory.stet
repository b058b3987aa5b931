// Packs a map and draws from it in memory, which needs no grant. test/importers.sh releases it as
// the main program of a project of its own.

import onemap { District, Point, Ring }

fn district(name: Str, corners: [(i32, i32)]) -> District {
  District { name, rings: [Ring { points: corners.map(((x, y)) => Point { x, y }) }] }
}

fn main() {
  bytes = onemap.pack([
    district("West", [(0, 0), (100, 0), (130, 40), (112, 70), (100, 100), (0, 100)]),
    district("East", [(200, 0), (200, 100), (100, 100), (112, 70), (130, 40), (100, 0)]),
  ])

  atlas = onemap.open_bytes(bytes)

  // The large bend in the shared border stays, and the small one goes.
  west = atlas.outlines(["West"], :tolerance(5)).districts[0]
  Console.print("{west.rings[0].points.size} points")  // 5 points

  // To draw on top of a budget's answer, ask for the detail that it reached.
  map = atlas.outlines(atlas.names(), :budget(10))
  edge = atlas.outer_edge(["West", "East"], map.detail)
  Console.print("{edge.rings[0].points.size} points")  // 6 points
}
