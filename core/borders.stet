// Cuts the districts' outlines at their junctions, and keeps one copy of each border.

import ./junctions { Paths }
import ./shapes { District, Point, Ring }

// Why a map can't be packed.
pub type BadMap =
  | duplicate_name(Text)
  | too_few_points(district: Text, ring: Size)
  | missing_point(district: Text, point: Point)
  | too_many_points

BadMap is Shown {
  fn text(self) -> Text {
    match self {
      :duplicate_name(name) => "two districts are named {name}"
      :too_few_points(district, ring) => "ring {ring} of {district} has fewer than three points"
      :missing_point(district, point) => {
        "an edge of {district} passes ({point.x}, {point.y}), where another edge along it ends, "
          + "without a point there. add_missing_points adds such points"
      }
      :too_many_points => "the map has more than {junctions.max_points} points"
    }
  }
}

// One ring's use of a border.
pub data Side { border: u32, is_reversed: Bool }

// A ring, as the borders that it follows. The last three fields restore it exactly as it was given.
pub data Circuit {
  sides: List<Side> = [],
  is_hole: Bool,

  // How many points came before the first side, not counting repeats.
  lead: Size = 0,

  // Whether it ended by returning to its first point, as a ring in GeoJSON does.
  is_closed: Bool = false,

  // For each point that only repeated the one before it, how many others came earlier.
  repeats: List<Size> = [],
}

// Each border runs from one junction to the next, and includes both.
pub data Network { borders: List<List<Point>>, districts: List<List<Circuit>> }

// Returns the number of the first district that follows this border.
pub fn Network.first_user(self, border: Size) -> Size {
  @districts.find_where(circuits => {
    circuits.any(circuit => circuit.sides.any(side => side.border == border))
  }) else panic("every border came from a ring")
}

pub fn cut(districts: [District]) -> Network fails BadMap {
  var paths = Paths {}, circuits = List<List<Circuit>>()
  paths.points.reserve(districts.sum(district => district.rings.sum(ring => ring.points.size)))
  for district in districts {
    circuits.push(List.filled_by(district.rings.size, number => {
      add_path(edit paths, district.rings[number])
        else fail BadMap.too_few_points(district.name, number)
    }))
  }

  if paths.points.size > junctions.max_points { fail :too_many_points }
  is_junction = junctions.find(paths)

  var cutter = Cutter {}, number = 0
  for edit district in circuits {
    for edit circuit in district {
      (start, end) = (paths.bounds[number], paths.bounds[number + 1])
      cutter.cut_ring(paths.points[start..end], is_junction[start..end], edit circuit)
      number += 1
    }
  }

  Network { borders: take cutter.borders, districts: circuits }
}

// Adds the ring without its repeats, and returns a circuit that records them and has no sides yet.
// Returns none if fewer than three points are left.
fn add_path(edit paths: Paths, ring: Ring) -> Circuit? {
  start = paths.points.size
  var circuit = Circuit { is_hole: ring.is_hole }
  for at, point in ring.points {
    if at > 0 and point == ring.points[at - 1] {
      circuit.repeats.push(paths.points.size - start)
    } else {
      paths.points.push(point)
    }
  }

  circuit.is_closed = ring.points.first() == ring.points.last()
  if paths.points.size - start - Int(circuit.is_closed) < 3 { return none }
  if circuit.is_closed { paths.points.pop() }
  paths.bounds.push(paths.points.size)
  circuit
}

// The first step from a junction decides the whole border, so that's what `by_first_step` is keyed
// by. It has an entry for each end.
type Cutter { borders: List<List<Point>> = [], by_first_step: Map<(Point, Point), Side> = Map() }

fn Cutter.cut_ring(edit self, points: [Point], is_junction: [Bool], edit circuit: Circuit) {
  lead = is_junction.find(true) else panic("every ring has a junction")
  circuit.lead = lead

  var start = lead
  for end in lead + 1..points.size {
    if not is_junction[end] { continue }
    circuit.sides.push(@side_along(points[start..end + 1]))
    start = end
  }

  circuit.sides.push(@side_along(points[start..].list() + points[..lead + 1].list()))
}

// Returns the side that follows `path`, and adds the border if it's new.
fn Cutter.side_along(edit self, path: [Point]) -> Side {
  if @by_first_step.get((path[0], path[1])) is some(side) { return side }

  border = u32(@borders.size)
  @borders.push(path.list())
  @by_first_step[(path[path.size - 1], path[path.size - 2])] = Side { border, is_reversed: true }
  @by_first_step[(path[0], path[1])] = Side { border, is_reversed: false }
  Side { border, is_reversed: false }
}

// Turns the points that a circuit's sides pass through, at full detail, into the original ring.
pub fn restore(
  take points: List<Point>,
  lead: Size,
  is_closed: Bool,
  repeats: [Size],
) -> List<Point> {
  var ring = take points
  ring.rotate_right(lead)
  with_repeats(ring, is_closed, repeats)
}

// Puts back a ring's closing point, and the points that only repeated the one before them.
pub fn with_repeats(take points: List<Point>, is_closed: Bool, repeats: [Size]) -> List<Point> {
  var ring = take points
  if is_closed { ring.push(copy ring[0]) }
  if repeats.is_empty() { return ring }

  var restored = List<Point>(), done = 0
  restored.reserve_exact(ring.size + repeats.size)
  for earlier in repeats {
    restored.extend(ring[done..earlier])
    restored.push(ring[earlier - 1])
    done = earlier
  }

  restored.extend(ring[done..])
  restored
}
