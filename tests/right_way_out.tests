// Tries every detail that a map has, and every group of its districts.

import onemap { Atlas, Detail, District, InMemory, Ring }

import ../core/plain { twice_area }
import ../core/plain_pack
import ../core/samples { Scribbles, scribbled }
import ../core/strata
import ../demo/country
import ./common { atlas_of, coarsest }
import ./judge { points_of }

// The budgets for the whole map reach every drawing that any request can give.
fn every_detail(atlas: Atlas<InMemory>) -> List<Detail> {
  size_at =
    [coarsest, :full].map(detail => points_of(atlas.outlines(atlas.names(), detail).districts).size)
  var details = List.filled_by(
    size_at[1] - size_at[0] + 1,
    more => atlas.outlines(atlas.names(), :budget(size_at[0] + more)).detail,
  )
  details.dedup()
  details
}

// Each comes in both orders, since that can change which sides of a border cancel.
fn every_group(names: [Text]) -> List<List<Text>> {
  groups = List.filled_by(1 << names.size, chosen => {
    List.filled_by(names.size, i => i).filter(i => (chosen >> i) & 1 == 1).map(i => names[i])
  })

  groups + groups.filter(group => group.size > 1).map(group => group.reversed())
}

fn has_turned(original: Ring, drawn: Ring) -> Bool {
  twice_area(original.points) != 0
    and twice_area(drawn.points).sign() != twice_area(original.points).sign()
}

// Returns a detail at which one of these rings is flat or inside out.
fn find_turn<E>(details: [Detail], rings_at: fn(Detail) -> List<Ring> fails E) -> Detail? fails E {
  originals = rings_at(:full)
  details.first_where(detail => {
    drawn = rings_at(detail)
    originals.size.any_below(i => has_turned(originals[i], drawn[i]))
  })
}

fn turn_in_outlines(atlas: Atlas<InMemory>) -> Detail? {
  find_turn(every_detail(atlas), detail => {
    atlas.outlines(atlas.names(), detail).districts.flat_map(district => district.rings)
  })
}

fn turn_in_edges(atlas: Atlas<InMemory>) -> (List<Text>, Detail)? {
  turn_in_groups(atlas, every_group(atlas.names()))
}

fn turn_in_groups(atlas: Atlas<InMemory>, groups: [List<Text>]) -> (List<Text>, Detail)? {
  details = every_detail(atlas)
  for group in groups {
    if find_turn(details, detail => atlas.outer_edge(group, detail).rings) is some(detail) {
      return (group, detail)
    }
  }

  none
}

test "no ring of a district goes flat or turns over" (seed: u32, may_be_flat: Bool) {
  expect turn_in_outlines(atlas_of(strata.make(seed, may_be_flat))) is none
}

test "no ring that touches, crosses and repeats goes flat or turns over" (scribbles: Scribbles) {
  expect turn_in_outlines(atlas_of(scribbled(scribbles))) is none
}

test "no ring goes flat or turns over because its neighbor had to keep points" (seed: u32) {
  expect turn_in_outlines(atlas_of(strata.stack(seed, 16))) is none
}

// Few stacks are like these. One takes three rounds, one has a border that's reranked in one round
// and left as it was in the next, and one's neighbor depends on a reranked border's finest layers.
test "no ring that's put in danger in a late round goes flat or turns over" {
  expect turn_in_outlines(atlas_of(strata.stack(each(1657, 3277, 122), 16))) is none
}

test "no ring of any group's edge goes flat or turns over" (seed: u32, may_be_flat: Bool) {
  expect turn_in_edges(atlas_of(strata.make(seed, may_be_flat))) is none
}

test "no group's ring turns over where several rings touch themselves at one point" (
  seed: u32,
  may_be_flat: Bool,
) {
  expect turn_in_edges(atlas_of(strata.raster(seed, may_be_flat))) is none
}

test "no group's ring turns over when other districts repeat or unite the group's" (
  seed: u32,
  may_be_flat: Bool,
) {
  atlas = atlas_of(strata.with_states(seed, may_be_flat))
  groups = every_group(atlas.names()).filter(group => strata.are_apart(group))
  expect turn_in_groups(atlas, groups) is none
}

test "an edge's outer rings have positive areas, and its holes negative ones" (
  seed: u32,
  tolerance: u8,
) {
  atlas = atlas_of(strata.make(seed, false))
  for group in every_group(atlas.names()) {
    for ring in atlas.outer_edge(group, :tolerance(tolerance)).rings {
      expect twice_area(ring.points).sign() == if ring.is_hole { -1 } else { 1 }
    }
  }
}

// The plain packer ranks points by their distances alone, as `pack` did at first.
fn expect_no_needless_change(districts: [District]) {
  file = plain_pack.pack(districts)
  atlas = onemap.open_bytes(file)
  if turn_in_outlines(atlas) is none and turn_in_edges(atlas) is none {
    expect onemap.pack(districts) == file
  }
}

test "a map in which nothing would turn over keeps no more points" (seed: u32) {
  expect_no_needless_change(strata.make(seed, false))
  expect_no_needless_change(country.make(2, 1, 3, seed))
}

// A strip of no width runs along a neighbor's border. Only if the neighbor is named first are the
// two joined there, and that closes a gap which otherwise touches the outside.
test "a gap that's only a hole for one order of the names keeps its direction" {
  expect turn_in_edges(atlas_of(strata.make(1538, true))) is none
}
