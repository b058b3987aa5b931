import ./plain_pack
import ./samples { Scribbles, district, enclave, path, raw_scribbled, twins }
import ./shapes { Ring }

// A network, with its borders' points written out.
data Cut { borders: List<List<Point>>, districts: List<List<Circuit>> }

fn network_of(districts: [District]) -> Cut {
  (rings, found) = survey_map(districts)
  network = cut(districts, rings, found.stops)
  Cut { borders: network.lines(rings), districts: network.districts }
}

test "neighbors share one copy of their border" {
  network = network_of(twins())
  expect network.borders == [
    path([100, 0, 130, 40, 112, 70, 100, 100]),
    path([100, 100, 0, 100, 0, 0, 100, 0]),
    path([100, 0, 200, 0, 200, 100, 100, 100]),
  ]

  expect network.districts[1][0].sides
    == [Side { border: 0, is_reversed: true }, Side { border: 2, is_reversed: false }]
}

test "an enclave shares its border with the hole around it" {
  network = network_of(enclave())
  expect network.borders.size == 2
  expect network.districts[0][1].sides == [Side { border: 1, is_reversed: false }]
  expect network.districts[1][0].sides == [Side { border: 1, is_reversed: true }]
}

test "repeated points are set aside, and don't become junctions" {
  network = network_of([district("A", [9, 0, 9, 9, 9, 9, 0, 0, 9, 0])])
  expect network.borders == [path([0, 0, 9, 0, 9, 9, 0, 0])]
  expect network.districts[0][0].repeats == [2] and network.districts[0][0].is_closed
}

test "a ring needs three points" {
  expect network_of([district("A", [])]) fails :too_few_points("A", 0)
  expect network_of([district("A", [1, 1, 1, 1, 1, 1])]) fails :too_few_points("A", 0)
  expect network_of([district("A", [0, 0, 5, 5, 0, 0])]) fails :too_few_points("A", 0)
}

test "each ring follows its borders, and no edge is stored twice" (scribbles: Scribbles) {
  districts = raw_scribbled(scribbles)
  network = network_of(districts)

  var edges = Set<(Point, Point)>()
  for border in network.borders {
    for i in 1..border.size {
      expect not edges.has((border[i - 1], border[i]))
      edges.extend([(border[i - 1], border[i]), (border[i], border[i - 1])])
    }
  }

  for number, given in districts {
    circuit = network.districts[number][0]
    var followed = List<Point>()
    for side in circuit.sides {
      var border = copy network.borders[side.border]
      if side.is_reversed { border.reverse() }
      followed.extend(border[..border.size - 1])
    }

    expect circuit.restore(followed) == given.rings[0].points
  }
}

test "a repeat at the end isn't mistaken for a closing point" {
  for ending in [path([0, 9, 0, 9]), path([0, 9, 0, 0]), path([0, 9, 0, 0, 0, 0])] {
    points = path([0, 0, 9, 0]) + ending
    network = network_of([District { name: "A", rings: [Ring { points }] }])
    expect network.districts[0][0].restore(path([0, 0, 9, 0, 0, 9])) == points
  }
}

fn Circuit.restore(self, points: [Point]) -> List<Point> {
  restore(points.list(), @lead, @is_closed, @repeats)
}

test "bands of any width find the plain version's junctions" (scribbles: Scribbles, across: u8) {
  districts = raw_scribbled(scribbles)
  rings = rings_of(districts)
  pieces = bands.divide(rings, across % 3, each(1, 10, 1000))
  expect cut(districts, rings, survey(rings, pieces).stops).lines(rings)
    == plain_pack.network_of(districts).borders
}
