// The spec's promises, as laws of the drawing that drawing.stet defines. The claims on
// `request.outlines` and `request.outer_edge` say that an answer's rings are that drawing's.

import ./asking { Detail, cutoff_of }
import ./borders { Side }
import ./cutoff { Cutoff }
import ./drawing { is_falling, kept, line_of, nodes_in, nodes_of, ring_of }
import ./fitting { least_points, pinned_in }
import ./index { Index, Placed, Route }
import ./ranking
import ./refining { Node, refined }
import ./shapes { Point }
import ./tree { Ranked }

// Two rings that follow one border have the same points along it, whatever else they follow.
pub proof fn neighbors_agree(
  contents: Index,
  trees: [u8],
  cutoff: Cutoff,
  before: [Side],
  side: Side,
  after: [Side],
) {
  spec shared = line_of(contents, trees, cutoff, Side { border: side.border, is_reversed: false })
  spec line = if side.is_reversed { shared.reversed() } else { shared }
  claim ring_of(contents, trees, cutoff, before + [side] + after)
    == ring_of(contents, trees, cutoff, before)
      + line[..line.size - 1]
      + ring_of(contents, trees, cutoff, after)
}

// A ring has the junction at which each of its sides starts.
pub proof fn junctions_are_kept(
  contents: Index,
  trees: [u8],
  cutoff: Cutoff,
  sides: [Side],
  i: Int,
) {
  require 0 <= i < sides.size, sides[i].border < contents.borders.size

  spec border = contents.borders[sides[i].border]
  claim ring_of(contents, trees, cutoff, sides)
    .has(if sides[i].is_reversed { border.end } else { border.start })

  // The ring has this side's line, which starts with that junction.
  neighbors_agree(contents, trees, cutoff, sides[..i], sides[i], sides[i + 1..])
}

// A ring has all its points at any later cutoff too.
pub proof fn detail_only_adds(
  contents: Index,
  trees: [u8],
  coarse: Cutoff,
  fine: Cutoff,
  sides: [Side],
) {
  require drawing.is_in_order(contents, trees), coarse.is_up_to(fine)
  claim every point in ring_of(contents, trees, coarse, sides) {
    ring_of(contents, trees, fine, sides).has(point)
  }

  side = sides.last() else return
  earlier = sides[..sides.size - 1]
  detail_only_adds(contents, trees, coarse, fine, earlier)
  side_only_gains(contents, trees, coarse, fine, side)
}

// A smaller tolerance has a later cutoff, and full detail has the last. Of any two details, one
// is at least as fine as the other everywhere.
pub proof fn details_are_in_order(large: Size, small: Size, a: Detail, b: Detail) {
  require small <= large
  claim cutoff_of(:tolerance(large)).is_up_to(cutoff_of(:tolerance(small)))
  claim cutoff_of(a).is_up_to(cutoff_of(:full))
  claim cutoff_of(a).is_up_to(cutoff_of(b)) or cutoff_of(b).is_up_to(cutoff_of(a))
}

// A ring that stays has just the points that it would have with no speck size.
pub proof fn speck_size_moves_no_point(
  contents: Index,
  trees: [u8],
  cutoff: Cutoff,
  speck_size: Size,
  sides: [Side],
) {
  claim ring_of(contents, trees, cutoff.with_speck_size(speck_size), sides)
    == ring_of(contents, trees, cutoff, sides)

  side = sides.last() else return
  speck_size_moves_no_point(contents, trees, cutoff, speck_size, sides[..sides.size - 1])
  same_nodes_are_kept(nodes_of(contents, trees, side.border), cutoff, speck_size, side.border)
}

// A smaller speck size only adds rings, and with none they're all there.
pub proof fn smaller_size_only_adds(contents: Index, routes: [Route], large: Size, small: Size) {
  require small <= large
  claim every route in contents.kept_among(routes, large) {
    contents.kept_among(routes, small).has(route)
  }

  claim contents.kept_among(routes, 0) == routes
}

// Two rings that follow only one border, as an enclave and its hole do, go or stay together.
pub proof fn enclave_goes_with_its_hole(contents: Index, speck_size: Size, a: [Side], b: [Side]) {
  require a.size > 0, b.size > 0, every side in a + b { side.border == a[0].border }
  claim contents.leaves_out(a, speck_size) == contents.leaves_out(b, speck_size)
}

// Fitting charges a ring for just the points that it's then drawn with.
pub proof fn fitting_counts_what_is_drawn(
  contents: Index,
  trees: [u8],
  speck_size: Size,
  sides: [Side],
) {
  spec cutoff = Cutoff.coarsest().with_speck_size(speck_size)
  claim ring_of(contents, trees, cutoff, sides).size == least_points(contents, sides)

  side = sides.last() else return
  fitting_counts_what_is_drawn(contents, trees, speck_size, sides[..sides.size - 1])
  coarsest_keeps_pins(nodes_of(contents, trees, side.border), speck_size, side.border)
  pins_are_the_top_layer(contents.all_chunks(side.border), trees)
}

proof fn coarsest_keeps_pins(nodes: [Ranked], speck_size: Size, border: Size) {
  claim kept(nodes, Cutoff.coarsest().with_speck_size(speck_size), border).size
    == nodes.count(each => each.rank >= ranking.pinned)

  if nodes.size > 0 {
    coarsest_keeps_pins(nodes[..nodes.size - 1], speck_size, border)
  }
}

proof fn pins_are_the_top_layer(chunks: [Placed], trees: [u8]) {
  claim nodes_in(chunks, trees).count(each => each.rank >= ranking.pinned) == pinned_in(chunks)

  if chunks.size > 0 { pins_are_the_top_layer(chunks[1..], trees) }
}

proof fn same_nodes_are_kept(nodes: [Ranked], cutoff: Cutoff, speck_size: Size, border: Int) {
  claim kept(nodes, cutoff.with_speck_size(speck_size), border) == kept(nodes, cutoff, border)

  if nodes.size > 0 {
    same_nodes_are_kept(nodes[..nodes.size - 1], cutoff, speck_size, border)
  }
}

proof fn side_only_gains(contents: Index, trees: [u8], coarse: Cutoff, fine: Cutoff, side: Side) {
  require drawing.is_in_order(contents, trees), coarse.is_up_to(fine)
  claim every point in ring_of(contents, trees, coarse, [side]) {
    ring_of(contents, trees, fine, [side]).has(point)
  }

  border = contents.borders.get(side.border) else return
  nodes = nodes_of(contents, trees, side.border)
  (few, many) = (kept(nodes, coarse, side.border), kept(nodes, fine, side.border))
  kept_is_prefix(nodes, coarse, fine, side.border)
  nodes_only_add(border.start, border.end, many, few.size)
  (a, b) = (refined(border.start, border.end, few), refined(border.start, border.end, many))
  prove every point in a[1..a.size - 1] { b[1..b.size - 1].has(point) }
  junction = if side.is_reversed { border.end } else { border.start }
  prove ring_of(contents, trees, coarse, [side])
    == [junction] + if side.is_reversed { a[1..a.size - 1].reversed() } else { a[1..a.size - 1] }
  prove ring_of(contents, trees, fine, [side])
    == [junction] + if side.is_reversed { b[1..b.size - 1].reversed() } else { b[1..b.size - 1] }
}

proof fn kept_is_prefix(nodes: [Ranked], coarse: Cutoff, fine: Cutoff, border: Int) {
  require is_falling(nodes),
    coarse.is_up_to(fine),
    border >= 0,
    every each in nodes { each.rank >= 0 }
  claim kept(nodes, coarse, border).is_prefix_of(kept(nodes, fine, border))
  claim if nodes.last() is some(last) and coarse.is_after(last.rank, border, nodes.size - 1) {
    kept(nodes, coarse, border) == kept(nodes, fine, border)
  }

  if nodes.size > 0 {
    kept_is_prefix(nodes[..nodes.size - 1], coarse, fine, border)
  }
}

proof fn nodes_only_add(start: Point, end: Point, nodes: [Node], count: Int) {
  require 0 <= count <= nodes.size
  claim every point in refined(start, end, nodes[..count])[1..count + 1] {
    refined(start, end, nodes)[1..nodes.size + 1].has(point)
  }

  if count == nodes.size { return }
  earlier = nodes[..nodes.size - 1]
  nodes_only_add(start, end, earlier, count)
}
