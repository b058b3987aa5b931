import onemap { BadRequest, District, Point }

import ../core/samples { Scribbles, district, path, scribbled, twins }
import ../core/strata
import ../demo/country
import ./common { atlas_of, coarsest }
import ./judge { points_of }

// Tries every budget for the region, from too small to more than enough.
fn expect_rules(districts: [District], region: [Text]) {
  atlas = atlas_of(districts)
  least = points_of(atlas.outlines(region, coarsest).districts).size
  original = districts.filter(district => region.has(district.name))
  most = points_of(original).size
  if least > 0 {
    expect atlas.outlines(region, :budget(least - 1)) fails BadRequest.budget_too_small(least)
  }

  var coarser = Set<Point>(), previous_size = 0
  for budget in least..=most + 1 {
    drawn = atlas.outlines(region, :budget(budget))
    size = points_of(drawn.districts).size
    expect size <= budget

    // The drawing grows as soon as the budget allows, so none of it is wasted.
    expect size == previous_size or size == budget
    previous_size = size
    expect (drawn.detail is :full) == (budget >= most)
    if budget >= most { expect drawn.districts == original }

    // The rest of the map, at the detail that was reached, fits the region.
    whole = atlas.outlines(atlas.names(), drawn.detail).districts
    expect whole.filter(district => region.has(district.name)) == drawn.districts
    judge.expect_consistent(districts, whole)
    finer = Set.of(points_of(whole))
    expect finer.has_all(coarser)
    coarser = finer
  }
}

test "the rules hold at every budget in a country" (seed: u16) {
  expect_rules(country.make(2, 2, 3, seed), ["0,0", "1,0"])
}

test "the rules hold at every budget among scribbles" (scribbles: Scribbles) {
  districts = scribbled(scribbles.first_items(3))
  expect_rules(districts, districts.first_items(2).map(district => district.name))
}

test "the rules hold at every budget in thin layers" (seed: u32) {
  districts = strata.make(seed, false)
  expect_rules(districts, districts.first_items(2).map(district => district.name))
}

test "a budget goes to the biggest bends, and a shared point counts twice" {
  atlas = atlas_of(twins())
  both = atlas.outlines(["West", "East"], :budget(each(10, 11))).districts
  expect both[0].rings[0].points == path([100, 0, 130, 40, 100, 100, 0, 100, 0, 0])
  expect points_of(both).size == 10
}

test "a budget of what a tolerance uses gives the same drawing" (seed: u16, tolerance: u16) {
  atlas = atlas_of(country.make(3, 2, 4, seed))
  drawn = atlas.outlines(atlas.names(), :tolerance(tolerance / 4 + 1000)).districts
  by_budget = atlas.outlines(atlas.names(), :budget(points_of(drawn).size)).districts
  expect Set.of(points_of(by_budget)) == Set.of(points_of(drawn))
}

test "repeated points only come back when the budget covers them all" {
  closed = district("A", [0, 0, 9, 0, 9, 0, 9, 9, 0, 0])
  atlas = atlas_of([closed])
  expect atlas.outlines(["A"], :budget(4)).districts == [district("A", [0, 0, 9, 0, 9, 9])]
  expect atlas.outlines(["A"], :budget(5)).districts == [closed]
}
