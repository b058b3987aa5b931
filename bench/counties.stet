// Makes up a detailed map of counties, with a ragged coast, and many small islands and lakes.

import onemap { District, Point, Ring }
import random { Rng }

// The counties are laid like bricks, so each inland one has six neighbors.
pub const columns = 60
pub const rows = 50

const island_count = 5000
const lake_count = 5000

pub fn name_of(column: Int, row: Int) -> Text { "County {column}-{row}" }

// `cell` is the width of a county in the map's units. The map has about 10 million points.
pub fn make(cell: Int) -> List<District> {
  var rng = random.new(1)
  junctions = List.filled_by(rows + 1, row => {
    List.filled_by(2 * columns + 2, i => {
      lift = if (i + row) % 2 == 0 { cell / 8 } else { -cell / 8 }
      near(i * cell / 2, row * cell + lift, cell / 8, edit rng)
    })
  })

  across = List.filled_by(rows + 1, row => {
    List.filled_by(2 * columns + 1, i => {
      is_coast = row == 0 or row == rows or i == 0 or i == 2 * columns
      border(junctions[row][i], junctions[row][i + 1], is_coast, edit rng)
    })
  })

  up = List.filled_by(rows, row => {
    List.filled_by(columns + 1, column => {
      i = 2 * column + row % 2
      border(junctions[row][i], junctions[row + 1][i], column == 0 or column == columns, edit rng)
    })
  })

  var counties = List.filled_by(rows * columns, number => {
    (row, column) = (number / columns, number % columns)
    i = 2 * column + row % 2
    shore = ring_along([
      across[row][i],
      across[row][i + 1],
      up[row][column + 1],
      across[row + 1][i + 1].reversed(),
      across[row + 1][i].reversed(),
      up[row][column].reversed(),
    ])
    District { name: name_of(column, row), rings: [Ring { points: shore }] }
  })

  for _ in 0..island_count {
    (column, is_north) = (rng.below(columns), rng.chance(0.5))
    y = if is_north { rows * cell + cell } else { -cell }
    island = blob(near(column * cell + cell / 2, y, cell / 2, edit rng), cell, edit rng)
    counties[column + Int(is_north) * (rows - 1) * columns].rings.push(Ring { points: island })
  }

  for _ in 0..lake_count {
    (column, row) = (rng.below(columns), rng.below(rows))
    x = (2 * column + row % 2 + 1) * cell / 2
    lake = blob(near(x, row * cell + cell / 2, cell / 4, edit rng), cell, edit rng)
    counties[row * columns + column].rings.push(Ring { points: lake.reversed(), is_hole: true })
  }

  onemap.add_missing_points(counties)
}

// Most borders have a few hundred points. Some are straight, and rivers and coasts have thousands.
fn border(start: Point, end: Point, is_coast: Bool, edit rng: Rng) -> List<Point> {
  if is_coast or rng.chance(0.004) {
    size = (1000.0 * 50.0.pow(rng.float().powi(3))).to_int() else panic("it's at most 50,000")
    return wander(start, end, size, 30, edit rng)
  }

  wander(start, end, if rng.chance(0.05) { 2 } else { rng.between(50, 650) }, 20, edit rng)
}

fn near(x: Int, y: Int, reach: Int, edit rng: Rng) -> Point {
  Point { x: i32(x + rng.between(-reach, reach)), y: i32(y + rng.between(-reach, reach)) }
}

// Returns a line of `size` points. Its middle is pushed aside by up to `roughness` percent of its
// length, and then so is the middle of each half.
fn wander(start: Point, end: Point, size: Int, roughness: Int, edit rng: Rng) -> List<Point> {
  var line = List.filled(size, start), stretches: List<(Int, Int)> = [(0, size - 1)]
  line[size - 1] = end
  while stretches.pop() is some((first, last)) {
    if last - first < 2 { continue }
    (a, b, steps) = (line[first], line[last], last - first)
    part = max(1, steps * rng.between(35, 65) / 100)
    (dx, dy, push) = (Int(b.x) - a.x, Int(b.y) - a.y, rng.between(-roughness, roughness))
    x = a.x + dx * part / steps - dy * push / 100
    y = a.y + dy * part / steps + dx * push / 100
    line[first + part] = Point { x: i32(x), y: i32(y) }
    stretches.extend([(first, first + part), (first + part, last)])
  }

  line
}

fn blob(center: Point, cell: Int, edit rng: Rng) -> List<Point> {
  radius = rng.between(cell / 200, cell / 25)
  corners = [(1, 0), (0, 1), (-1, 0), (0, -1)].map(((dx, dy)) => {
    near(center.x + dx * radius, center.y + dy * radius, radius / 3, edit rng)
  })

  size = rng.between(3, 50)
  ring_along(List.filled_by(4, i => wander(corners[i], corners[(i + 1) % 4], size, 20, edit rng)))
}

fn ring_along(lines: [List<Point>]) -> List<Point> {
  lines.flat_map(line => line[..line.size - 1].list())
}
