// Makes up a country, for the demo, the benchmark and the tests.

import onemap { District, Point, Ring }
import random { Rng }

// The width of a district, in the map's units.
pub const cell = 100_000

// Returns a grid of districts with wandering borders, named "column,row". Each border has
// 2^roughness edges. Some districts have an island, and some surround a city.
pub fn make(columns: Size, rows: Size, roughness: Size, seed: Int) -> List<District> {
  var rng = random.new(seed), districts = List<District>()
  corners = List.filled_by(rows + 1, row => {
    List.filled_by(columns + 1, column => near(column * cell, row * cell, cell / 5, edit rng))
  })

  across = corners.map(line => {
    List.filled_by(columns, column => wander(line[column], line[column + 1], roughness, edit rng))
  })

  up = List.filled_by(rows, row => {
    List.filled_by(columns + 1, column => {
      wander(corners[row][column], corners[row + 1][column], roughness, edit rng)
    })
  })

  for row in 0..rows {
    for column in 0..columns {
      name = "{column},{row}"
      (top, left) = (across[row + 1][column].reversed(), up[row][column].reversed())
      var rings: List<Ring> = [ring_along([across[row][column], up[row][column + 1], top, left])]
      (x, y) = (column * cell + cell / 2, row * cell + cell / 2)
      if row == 0 and rng.chance(0.5) { rings.push(blob(x, y - cell, roughness, edit rng)) }
      if rng.chance(0.1) {
        city = blob(x, y, roughness, edit rng)
        rings.push(Ring { points: city.points.reversed(), is_hole: true })
        districts.push(District { name: "{name} city", rings: [city] })
      }

      districts.push(District { name, rings })
    }
  }

  districts
}

fn near(x: Int, y: Int, reach: Int, edit rng: Rng) -> Point {
  Point { x: i32(x - reach + rng.below(2 * reach)), y: i32(y - reach + rng.below(2 * reach)) }
}

// Returns a line from start to end, by pushing the middle of each edge to one side, over and over.
fn wander(start: Point, end: Point, roughness: Size, edit rng: Rng) -> List<Point> {
  var line = List.filled((1 << roughness) + 1, start)
  line[line.size - 1] = end
  for level in reverse 0..roughness {
    step = 1 << level
    for at in step..line.size by 2 * step {
      (a, b) = (line[at - step], line[at + step])
      push = rng.below(41) - 20
      x = (Int(a.x) + b.x) / 2 + (Int(a.y) - b.y) * push / 100
      y = (Int(a.y) + b.y) / 2 + (Int(b.x) - a.x) * push / 100
      line[at] = Point { x: i32(x), y: i32(y) }
    }
  }

  line
}

fn blob(x: Int, y: Int, roughness: Size, edit rng: Rng) -> Ring {
  corners = [(1, 0), (0, 1), (-1, 0), (0, -1)].map(((dx, dy)) => {
    near(x + dx * cell / 9, y + dy * cell / 9, cell / 30, edit rng)
  })

  ring_along(List.filled_by(4, i => {
    wander(corners[i], corners[(i + 1) % 4], max(roughness - 2, 0), edit rng)
  }))
}

fn ring_along(lines: [List<Point>]) -> Ring {
  Ring { points: lines.flat_map(line => line[..line.size - 1].list()) }
}
