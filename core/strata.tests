// Makes up maps of thin districts and gaps, in which nothing crosses. The districts are made of the
// cells of a grid, whose rows are then squeezed and folded like layers of rock.

import random { Rng }

import ../tests/common { strips_between }
import ./plain
import ./shapes { District, Point, Ring }

// A cell's top and bottom each have this many edges.
const cell_edges = 3

// If `may_be_flat`, a row can have no height in places. That makes spikes, slits and corridors.
pub fn make(seed: Int, may_be_flat: Bool) -> List<District> {
  var rng = random.new(seed)
  (columns, rows, owners) = (rng.between(1, 4), rng.between(1, 5), rng.between(1, 4))

  // The cells of the last owner are gaps.
  cells = List.filled_by(rows, _ => List.filled_by(columns, _ => rng.below(owners + 1)))
  lines = folded_lines(columns, rows, may_be_flat, edit rng)
  List.filled_by(owners, owner => District {
    name: "{owner}",
    rings: rings_of(cells, [owner], owner == 0, lines, edit rng),
  })
}

// Returns three districts whose cells are scattered, as a traced raster's are. Any of them may join
// its cells where they touch at a corner, so two often do that at one point.
pub fn raster(seed: Int, may_be_flat: Bool) -> List<District> {
  var rng = random.new(seed)
  (columns, rows) = (rng.between(4, 8), rng.between(4, 8))

  // The 3s are gaps.
  owners = [0, 0, 0, 0, 1, 1, 1, 1, 1, 1, 2, 2, 3]
  choices = owners.size - rng.below(2)
  cells = List.filled_by(rows, _ => List.filled_by(columns, _ => owners[rng.below(choices)]))
  lines = folded_lines(columns, rows, may_be_flat, edit rng)
  List.filled_by(3, owner => District {
    name: "{owner}",
    rings: rings_of(cells, [owner], rng.chance(0.8), lines, edit rng),
  })
}

// Returns three counties and a few more districts, in any order. Each of those repeats a county, or
// is several put together. A name has the digits of its counties.
pub fn with_states(seed: Int, may_be_flat: Bool) -> List<District> {
  var rng = random.new(seed)
  (columns, rows) = (rng.between(2, 5), rng.between(3, 6))
  cells = List.filled_by(rows, _ => List.filled_by(columns, _ => rng.below(4)))
  lines = folded_lines(columns, rows, may_be_flat, edit rng)
  var sets: List<Int> = [1, 2, 4]
  for _ in 0..rng.between(1, 3) { sets.push(rng.between(1, 7)) }
  rng.shuffle(edit sets)
  List.filled_by(sets.size, i => {
    owners = [0, 1, 2].filter(owner => (sets[i] >> owner) & 1 == 1)
    District {
      name: "{owners}" + "'".repeat(i),
      rings: rings_of(cells, owners, rng.chance(0.3), lines, edit rng),
    }
  })
}

// Whether no two of these districts from `with_states` have a county in common.
pub fn are_apart(names: [Text]) -> Bool {
  "012".bytes.all(digit => names.count(name => name.has(digit)) <= 1)
}

// Returns the rings around these owners' cells, which may run either way.
fn rings_of(
  cells: [List<Int>],
  owners: [Int],
  joins_corners: Bool,
  lines: [List<Point>],
  edit rng: Rng,
) -> List<Ring> {
  is_inside = cells.map(line => line.map(owner => owners.has(owner)))
  rings_around(is_inside, joins_corners).map(corners => {
    var points = along(corners, lines)
    if rng.chance(0.3) { points.reverse() }
    Ring { points, is_hole: plain.twice_area(corners) < 0 }
  })
}

// Returns a district for each of many rows. What one takes from its neighbor can be passed on.
pub fn stack(seed: Int, rows: Size) -> List<District> {
  var rng = random.new(seed)
  strips_between(folded_lines(rng.between(1, 4), rows, false, edit rng))
}

// Returns the lines between the rows, from the bottom up.
fn folded_lines(columns: Int, rows: Int, may_be_flat: Bool, edit rng: Rng) -> List<List<Point>> {
  (fold, thickness) = (1 << rng.below(8), 1 << rng.below(6))
  var x = 0
  var lines = [
    List.filled_by(columns * cell_edges + 1, _ => {
      x += rng.between(1, 20)
      Point { x: i32(x), y: i32(rng.below(fold)) }
    }),
  ].list()

  for row in 0..rows {
    flatness = if may_be_flat and rng.chance(0.5) { 0.7 } else { 0.0 }
    lines.push(lines[row].map(below => {
      height = if rng.chance(flatness) { 0 } else { rng.between(1, thickness) }
      Point { x: below.x, y: below.y + i32(height) }
    }))
  }

  lines
}

// These go counterclockwise around a cell, from its low corner.
const steps: List<(Int, Int)> = [(1, 0), (0, 1), (-1, 0), (0, -1)]

// Returns the grid's corners along each ring that has the inside cells on its left. Where two of
// those touch at a corner, the ring either joins them or keeps them apart.
fn rings_around(is_inside: [List<Bool>], joins_corners: Bool) -> List<List<Point>> {
  var edges = Set<(Int, Int, Int)>()
  for row, line in is_inside {
    for column in 0..line.size {
      var x = column, y = row
      for way, (dx, dy) in steps {
        beside = is_inside.get(row - dx).map(other => other.get(column + dy) == true)
        if line[column] and beside != true { edges.add((x, y, way)) }
        (x, y) = (x + dx, y + dy)
      }
    }
  }

  turns: List<Int> = if joins_corners { [3, 0, 1] } else { [1, 0, 3] }
  var rings = List<List<Point>>(), done = Set<(Int, Int, Int)>()
  for first in edges {
    var corners = List<Point>(), edge = copy first
    while done.add(edge) {
      (x, y, way) = edge
      corners.push(Point { x: i32(x), y: i32(y) })
      choices = turns.map(turn => (x + steps[way].0, y + steps[way].1, (way + turn) % 4))
      edge = choices.first_where(next => edges.has(next)) else panic("an outline goes on")
    }

    if not corners.is_empty() { rings.push(corners) }
  }

  rings
}

fn along(corners: [Point], lines: [List<Point>]) -> List<Point> {
  var points = List<Point>()
  for i, corner in corners {
    dx = Int(corners[(i + 1) % corners.size].x) - corner.x
    for step in 0..if dx == 0 { 1 } else { cell_edges } {
      points.push(lines[corner.y][cell_edges * Int(corner.x) + step * dx])
    }
  }

  points
}
