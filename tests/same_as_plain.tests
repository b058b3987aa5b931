// Compares the package's files and answers with those of the plain versions.

import onemap { Atlas, BadRequest, Detail, District, InMemory, Point, Ring }
import random { Rng }

import ../core/islands
import ../core/plain_draw { Trimmed }
import ../core/plain_pack { Network }
import ../core/samples { Scribbles, enclave, scribbled, twins }
import ../core/strata
import ../demo/country
import ./common { coarsest }
import ./judge { points_of }

// Nothing says which points should keep a ring from turning over, so where one would, the plain
// versions are given the package's choice. That may only keep a point for longer.
fn expect_same(districts: [District], seed: Int) {
  (file, first) = (onemap.pack(districts), plain_pack.network_of(districts))
  expect_same_answers(districts, first, seed)
  rings = plain_draw.rings_and_gaps(first)
  if not plain_draw.has_turn(first, rings + plain_draw.pieces_of_plane(first)) {
    expect file == plain_pack.write(districts, first)
    return
  }

  network = plain_pack.network_in(file, districts)
  expect file == plain_pack.write(districts, network) and not plain_draw.has_turn(network, rings)
  for border, bends in network.bends {
    ranks = Map.of(bends, bend => (bend.at, bend.rank))
    expect first.bends[border].all(bend => ranks[bend.at] >= bend.rank)
  }

  expect_same_answers(districts, network, seed)
}

// Makes requests of every kind about all of the map and about random parts.
fn expect_same_answers(districts: [District], network: Network, seed: Int) {
  atlas = onemap.open_bytes(plain_pack.write(districts, network))
  everything = List.filled_by(districts.size, i => i)
  var rng = random.new(seed)
  picks = everything.map(_ => rng.below(districts.size))
  for chosen in [everything, everything.reversed() + picks, picks] {
    names = chosen.map(number => districts[number].name)
    least = points_of(atlas.outlines(names, coarsest).districts).size
    most = points_of(atlas.outlines(names, :full).districts).size
    budget = Detail.budget(rng.between(least, most))
    reached = atlas.outlines(names, budget).detail
    for detail in [:full, :tolerance(any_size(edit rng)), :budget(least), budget, reached] {
      drawn = atlas.outlines(names, detail)
      expect (drawn.districts, drawn.detail)
        == plain_draw.outlines(districts, network, chosen, detail)
      edge = atlas.outer_edge(names, detail)
      expect (edge.rings, edge.detail) == plain_draw.outer_edge(network, chosen, detail)
    }
  }
}

fn any_size(edit rng: Rng) -> Size { rng.below(1 << rng.below(15)) }

test "the samples are packed and drawn as in the plain versions" {
  for districts in [twins(), enclave(), [], [District { name: "", rings: [] }]] {
    expect_same(districts, each(0..8))
  }
}

test "a country is packed and drawn as in the plain versions" (seed: u16) {
  expect_same(country.make(3, 2, seed % 6, seed), seed)
}

test "scribbles are packed and drawn as in the plain versions" (scribbles: Scribbles, seed: u16) {
  expect_same(scribbled(scribbles), seed)
}

test "islands are packed and drawn as in the plain versions" (seed: u32, may_cross: Bool) {
  expect_same(islands.make(seed, may_cross), seed)
}

// At a speck size, the answers are those for a map that never had the specks.
fn expect_same_without_specks(districts: [District], speck_size: Size, seed: Int) {
  file = onemap.pack(districts)
  (atlas, whole) = (onemap.open_bytes(file), plain_pack.network_in(file, districts))
  (fewer, network) = plain_draw.without_specks(districts, whole, speck_size)
  everything = List.filled_by(districts.size, i => i)
  var rng = random.new(seed)
  for chosen in [everything, everything.map(_ => rng.below(districts.size))] {
    names = chosen.map(number => districts[number].name)
    least = points_of(plain_draw.outlines(fewer, network, chosen, coarsest).0).size
    most = points_of(chosen.map(number => fewer[number])).size
    if least > 0 {
      expect atlas.outlines(
        names,
        :budget(least - 1),
        speck_size,
      ) fails BadRequest.budget_too_small(least)
    }

    budgets =
      [least, rng.between(least, most), max(least, most - 1), most].map(each => Detail.budget(each))
    for detail in budgets + [:tolerance(0), :tolerance(any_size(edit rng))] {
      drawn = atlas.outlines(names, detail, speck_size)
      (expected, reached) = plain_draw.outlines(fewer, network, chosen, detail)
      expect drawn.districts == expected
      expect drawn.left_out == chosen.sum(i => districts[i].rings.size - fewer[i].rings.size)
      expect atlas.outlines(atlas.names(), drawn.detail).districts
        == plain_draw.outlines(fewer, network, everything, reached).0
      expect atlas.outer_edge(names, drawn.detail).rings
        == plain_draw.outer_edge(network, chosen, reached).0

      edge = atlas.outer_edge(names, detail, speck_size)
      expect edge.rings == plain_draw.outer_edge(network, chosen, detail).0
      expect edge.left_out == plain_draw.edge_of(whole, chosen).size - edge.rings.size
      expect atlas.outer_edge(names, edge.detail) == edge
    }
  }
}

test "islands are drawn at a speck size as in the plain versions" (seed: u32, may_cross: Bool) {
  expect_same_without_specks(islands.make(seed, may_cross), islands.speck_size(seed), seed)
}

test "a country is drawn at a speck size as in the plain versions" (seed: u16) {
  expect_same_without_specks(country.make(3, 2, seed % 5, seed), country.cell / 4, seed)
}

// Returns the budgets at which the size changes, and those on either side of them.
fn budgets_near(needs: [Int]) -> List<Size> {
  Set.of(needs.flat_map(need => [need - 1, need, need + 1].filter_map(each => Size.of(each))))
    .keys()
}

fn expect_outlines_fit(atlas: Atlas<InMemory>, maps: [Trimmed], chosen: [Int]) {
  (names, given) = (chosen.map(number => maps[0].districts[number].name), maps[0].speck_size)
  drawings = maps.map(map => plain_draw.outlines(map.districts, map.network, chosen, coarsest).0)
  needs = drawings.map(drawing => points_of(drawing).size)
  least = needs[needs.size - 1]
  for budget in budgets_near(needs) {
    first = needs.find_where(need => need <= budget) else {
      expect atlas.outlines(
        names,
        :budget(budget),
        given,
        fit: true,
      ) fails BadRequest.budget_too_small(least)
      continue
    }

    drawn = atlas.outlines(names, :budget(budget), given, fit: true)
    if first == 0 {
      expect drawn == atlas.outlines(names, :budget(budget), given)
    } else {
      expect drawn.districts == drawings[first]
      expect drawn == atlas.outlines(names, coarsest, maps[first].speck_size)
    }
  }
}

fn expect_edge_fits(atlas: Atlas<InMemory>, maps: [Trimmed], chosen: [Int]) {
  (names, given) = (chosen.map(number => maps[0].districts[number].name), maps[0].speck_size)
  edges = maps.map(map => plain_draw.outer_edge(map.network, chosen, coarsest).0)
  needs = edges.map(rings => rings.sum(ring => ring.points.size))
  least = needs[needs.size - 1]
  for budget in budgets_near(needs) {
    first = needs.find_where(need => need <= budget) else {
      expect atlas.outer_edge(
        names,
        :budget(budget),
        given,
        fit: true,
      ) fails BadRequest.budget_too_small(least)
      continue
    }

    edge = atlas.outer_edge(names, :budget(budget), given, fit: true)
    if first == 0 {
      expect edge == atlas.outer_edge(names, :budget(budget), given)
    } else {
      expect edge.rings == edges[first]
      expect edge == atlas.outer_edge(names, coarsest, maps[first].speck_size)
    }
  }
}

// A request that asks to fit finds the size that trying them all in turn does.
fn expect_same_fit(districts: [District], speck_size: Size, seed: Int) {
  file = onemap.pack(districts)
  maps = plain_draw.at_sizes_from(districts, plain_pack.network_in(file, districts), speck_size)
  (atlas, everything) = (onemap.open_bytes(file), List.filled_by(districts.size, i => i))
  var rng = random.new(seed)
  for chosen in [everything, everything.map(_ => rng.below(districts.size))] {
    expect_outlines_fit(atlas, maps, chosen)
    expect_edge_fits(atlas, maps, chosen)
  }
}

test "islands are fitted as in the plain versions" (seed: u32, may_cross: Bool, has_size: Bool) {
  speck_size = if has_size { islands.speck_size(seed) } else { 0 }
  expect_same_fit(islands.make(seed, may_cross), speck_size, seed)
}

test "a country is fitted as in the plain versions" (seed: u16) {
  expect_same_fit(country.make(3, 1, seed % 4, seed), 0, seed)
}

test "thin layers are fitted as in the plain versions" (seed: u32) {
  // With a mainland for each district, any of the thin rings that meets no other can go.
  var districts = strata.make(seed, false)
  for number, edit district in districts {
    district.rings.push(samples.square(1_000_000, 2_000_000 * i32(number + 1), 0))
  }

  expect_same_fit(districts, 0, seed)
}

test "thin layers are packed and drawn as in the plain versions" (seed: u32, may_be_flat: Bool) {
  expect_same(strata.make(seed, may_be_flat), seed)
}

test "rasters, and counties with their states, are packed and drawn as in the plain versions" (
  seed: u32,
  may_be_flat: Bool,
) {
  expect_same(strata.raster(seed, may_be_flat), seed)
  expect_same(strata.with_states(seed, may_be_flat), seed)
}

test "any coordinates are packed and drawn as in the plain versions" (
  rings: List<List<Point>>,
  seed: u16,
) {
  corners = samples.path([-0x8000_0000, 5, 0x7fff_ffff, 7, 6, 0x7fff_ffff])
  district = District { name: "A", rings: rings.map(points => Ring { points: points + corners }) }
  expect_same(onemap.add_missing_points([district]), seed)
}

// Two edges leave (6, 0x7fff_ffff) at angles that a float can't tell apart.
test "a face between edges that are all but parallel is packed and drawn as in the plain versions" {
  corners = samples.path([-0x8000_0000, 5, 0x7fff_ffff, 7, 6, 0x7fff_ffff])
  starts = [samples.path([7, 0]), samples.path([7, -1, 0, 1])]
  rings = starts.map(points => Ring { points: points + corners })
  expect_same([District { name: "A", rings }], 0)
}

// Short steps on a small grid make many ties, repeats, crossings and edges that are in line.
test "random walks are packed and drawn as in the plain versions" (seed: u16) {
  var rng = random.new(seed)
  (reach, scale) = (rng.between(1, 9), [1, 1, 1000, 600_000][rng.below(4)])
  districts = List.filled_by(3, number => {
    var x = 0, y = 0
    points = List.filled_by(rng.between(20, 90), i => {
      x += rng.between(-reach, reach) + reach / 2
      y += if i < 3 { 1 } else { rng.between(-reach, reach) }
      Point { x: i32(x * scale), y: i32(y * scale) }
    })

    District { name: "{number}", rings: [Ring { points, is_hole: rng.chance(0.2) }] }
  })

  expect_same(onemap.add_missing_points(districts), seed)
}

test "a tree that's too deep to split freely is packed and drawn as in the plain versions" {
  zigzag = List.filled_by(400, i => Point { x: i32(i), y: i32(if i % 2 == 0 { i } else { -i }) })
  ring = Ring { points: zigzag + samples.path([7, -9000]) }
  expect_same([District { name: "A", rings: [ring] }], 1)
}

test "a ring that goes round twice is packed and drawn as in the plain versions" {
  expect_same([samples.district("A", [9, 0, 9, 9, 0, 0, 9, 0, 9, 9, 0, 0])], 1)
}
