// What it means to fit a budget.

part of fitting

// Whether it's the coarsest detail, at the smallest speck size for which the budget is enough.
pub spec fn is_fitted(detail: Detail, contents: Index, rings: [[Side]], budget: Int) -> Bool {
  detail is :reached(cutoff)
    and cutoff == Cutoff.coarsest().with_speck_size(cutoff.speck_size)
    and needed(contents, rings, cutoff.speck_size) <= budget
    and every smaller in 0..cutoff.speck_size { needed(contents, rings, smaller) > budget }
}

// How many points the coarsest drawing of these rings has at this speck size.
pub spec fn needed(contents: Index, rings: [[Side]], speck_size: Int) -> Int {
  rings.sum(sides => {
    if contents.leaves_out(sides, speck_size) { 0 } else { least_points(contents, sides) }
  })
}

// promises.stet shows that it's how many points the ring is drawn with.
pub spec fn least_points(contents: Index, sides: [Side]) -> Int {
  sides.sum(side => 1 + pinned_in(contents.all_chunks(side.border)))
}

pub spec fn pinned_in(chunks: [Placed]) -> Int {
  chunks.sum(placed => if placed.chunk.layer == top_layer { Int(placed.chunk.count) } else { 0 })
}

// These two give the sides of each ring that a request would have with no speck size.
pub spec fn district_rings(contents: Index, numbers: [u32]) -> [[Side]] {
  numbers.flat_map(number => contents.routes_for(number).map(route => contents.sides_for(route)))
}

pub spec fn edge_rings(edge: Edge) -> [[Side]] {
  range_list(0, edge.holes.size).map(n => edge.sides_for(n))
}

pub spec fn Bill.at(self, speck_size: Int) -> Int {
  @points.entry_list().sum(entry => {
    if entry.key == specks.stays or entry.key >= speck_size { entry.value } else { 0 }
  })
}

pub spec fn Bill.is_for(self, contents: Index, rings: [[Side]]) -> Bool {
  every size: Size { @at(size) == needed(contents, rings, size) }
}
