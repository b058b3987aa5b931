import ../onemap { BadMap }
import ./plain
import ./samples { Scribbles, district, path, raw_scribbled }

// One long brick, with two short ones on top of it.
fn wall() -> List<District> {
  [
    district("Left", [0, 10, 8, 10, 8, 20, 0, 20]),
    district("Right", [8, 10, 20, 10, 20, 20, 8, 20]),
    district("Long", [20, 10, 0, 10, 0, 0, 20, 0]),
  ]
}

test "a wall is refused until its long brick has the point of the T" {
  expect onemap.pack(wall()) fails BadMap.missing_point("Long", Point { x: 8, y: 10 })

  complete = onemap.add_missing_points(wall())
  expect complete == wall()[..2].list() + [district("Long", [20, 10, 8, 10, 0, 10, 0, 0, 20, 0])]
  edge = onemap.open_bytes(onemap.pack(complete)).outer_edge(["Left", "Right", "Long"], :full)
  expect edge.rings.size == 1 and not edge.rings[0].points.has(Point { x: 8, y: 10 })
}

test "edges that only touch, cross or lie end to end are left alone" {
  expect find([path([0, 0, 10, 0]), path([5, 0, 5, 5])]) is none
  expect find([path([0, 0, 10, 10]), path([0, 10, 10, 0])]) is none
  expect find([path([0, 0, 6, 3]), path([6, 3, 8, 4]), path([10, 5, 20, 10])]) is none
}

test "a point is found on the longest edge that there can be" {
  (low, high) = (i32(-0x8000_0000), i32(0x7fff_ffff))
  expect find([path([low, high, high, low]), path([low, high, -1, 0])])?.point == path([-1, 0])[0]
}

// Returns the ring with each edge replaced by all the stops along it, by trying every other edge.
fn plainly_completed(ring: [Point], edges: [(Point, Point)]) -> List<Point> {
  edges_of(ring).flat_map(((a, b)) => {
    var stops: List<Point> = [a]
    for (c, d) in edges {
      if c == d or plain.twice_area([a, b, c]) != 0 or plain.twice_area([a, b, d]) != 0 { continue }
      for p in [c, d] {
        if p != b and plain.is_within(0, p, a, b) { stops.push_unique(p) }
      }
    }

    stops.sorted_by(p => plain.squared_distance(p, a, a).0)
  })
}

fn edges_of(ring: [Point]) -> List<(Point, Point)> {
  List.filled_by(ring.size, i => (ring[i], ring[(i + 1) % ring.size]))
}

test "the points that are added are those that a plain search finds" (scribbles: Scribbles) {
  districts = raw_scribbled(scribbles)
  edges = districts.flat_map(each => edges_of(each.rings[0].points))
  complete = add(districts)
  for number, each in districts {
    expect complete[number].rings[0].points == plainly_completed(each.rings[0].points, edges)
  }

  if complete == districts {
    expect onemap.pack(districts) succeeds
  } else {
    expect onemap.pack(districts) fails BadMap.missing_point(_, _)
  }
}
