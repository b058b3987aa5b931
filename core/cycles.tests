import ./samples { district, enclave, path, twins }
import ./shapes { District, Ring }

// Returns each cycle's area, as its terms give it.
fn areas_in(districts: [District]) -> List<i128> {
  (rings, survey) = borders.survey_map(districts)
  network = borders.cut(districts, rings, survey.stops)
  areas = network.lines(rings).map(line => Area(shapes.swept_area(line)))
  cycles = find(rings, network, areas)
  List.filled_by(cycles.areas.size, cycle => {
    var total = i128(0)
    for term in cycles.terms_of(cycle) { total += areas[term.border] * term.weight }
    expect total == cycles.areas[cycle]
    total / 2
  })
}

test "each ring is a cycle, whichever way it runs" {
  expect areas_in(twins()) == [11_410, 8590]
  expect areas_in(enclave()) == [8100, 900, 900]
}

test "a ring with no area isn't a cycle" {
  expect areas_in([district("Bow", [0, 0, 10, 10, 10, 0, 0, 10])]) == []
}

test "a gap between districts is a cycle, unless it touches the outside" {
  cup = district("Cup", [0, 0, 3, 0, 3, 2, 2, 2, 2, 1, 1, 1, 1, 2, 0, 2])
  expect areas_in([cup, district("Lid", [0, 2, 1, 2, 2, 2, 3, 2, 3, 3, 0, 3])]) == [5, 3, 1]
  expect areas_in([cup, district("Ajar", [0, 2, 1, 2, 2, 2, 2, 3, 0, 3])]) == [5, 2]
}

test "each lobe of a ring that has a corridor is a cycle" {
  dumbbell = district("A", [0, 0, 2, 1, 5, 1, 9, 0, 9, 2, 5, 1, 2, 1, 0, 2])
  expect areas_in([dumbbell]) == [6, 4, 2]
}

test "what's left when a hole runs along its own outer ring is a cycle" {
  outer = Ring { points: path([0, 0, 1, 0, 2, 0, 3, 0, 3, 3, 0, 3]) }
  notch = Ring { points: path([1, 0, 1, 1, 2, 1, 2, 0]), is_hole: true }
  expect areas_in([District { name: "A", rings: [outer, notch] }]) == [9, 1, 8]
}

test "every face is a cycle, if a spike runs along a neighbor" {
  // The gap between them touches the outside at (2, 2), where the spike starts.
  spiked = district("A", [0, 0, 2, 0, 1, 1, 2, 2, 4, 2, 2, 2, 0, 2])
  expect areas_in([spiked, district("B", [2, 0, 4, 0, 4, 2, 2, 2, 4, 1])]).sorted()
    == [2, 2, 3, 3, 3, 3]
}

test "no face is a cycle, if borders cross so that they don't cut the plane into faces" {
  spiked = district("A", [0, 0, 2, 0, 1, 1, 2, 2, 4, 2, 2, 2, 0, 2])
  crossing = district("B", [2, 0, 4, 0, 4, 2, 2, 2, -3, 1, 1, -4])
  expect areas_in([spiked, crossing]).size == 3
}

test "every face is a cycle, if two rings each touch themselves at one point" {
  rising = district("A", [0, 0, 1, 0, 1, 1, 3, 1, 3, 3, 1, 3, 1, 1, 0, 1])
  falling = district("B", [1, 0, 3, 0, 3, 1, 1, 1, 1, 3, 0, 3, 0, 1, 1, 1])
  expect areas_in([rising, falling]).sorted() == [1, 2, 2, 4, 4, 5]

  // It takes two.
  corners = [district("B", [1, 0, 3, 0, 3, 1, 1, 1]), district("C", [1, 1, 1, 3, 0, 3, 0, 1])]
  expect areas_in([rising] + corners) == [5, 2, 2]
}

test "every face is a cycle, if a district repeats another" {
  west = twins()[0]
  areas = areas_in(twins() + [District { ..west, name: "Again" }])
  expect areas.sorted() == [8590, 8590, 11_410, 11_410, 11_410]
}
