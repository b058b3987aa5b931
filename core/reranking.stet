// Finds the few cycles that may go flat or turn over, and has their borders ranked again.
//
// A cycle is safe if it keeps some area with each of its borders at its worst, which takes no look
// at their points. The others are reranked by removal.stet, in groups that share no border, and so
// on any core. That can put a neighbor in danger, and then it joins them, and they start over.

import parallel

import ./borders { Area, Network }
import ./chain { Chain, Swing }
import ./cleaning { CleanRing }
import ./cycles { Cycles, Term }
import ./ranking { Bend, Rank, pinned }
import ./removal
import ./shapes { Point }
import ./tree { Chunk, Layer, Encoder, Tree, top_layer }

// For each of a border's layers but the top one, from the bottom up, `swings` has the swing from
// full detail until that layer has gone.
pub data Summary { area: Area, swings: List<(Layer, Swing)> }

pub fn Summary.of(points: [Point], bends: [Bend]) -> Summary {
  var swings = List<(Layer, Swing)>(), swing = Swing {}, end = bends.size
  while end > 0 and bends[end - 1].rank != pinned {
    layer = tree.layer_of(bends[end - 1].rank)
    start = bends[..end].partition_point(bend => tree.layer_of(bend.rank) > layer)
    swing = swing.without(points, bends[start..end])
    swings.push((layer, swing))
    end = start
  }

  Summary { area: shapes.swept_area(points), swings }
}

fn Summary.swing_to(self, layer: Int) -> Swing {
  @swings.last_where(each => each.0 <= layer)?.1 else Swing {}
}

// The map as it was first ranked. `trees` and `summaries` go by the borders' numbers.
pub data Draft { rings: [CleanRing], network: read Network, trees: [Tree], summaries: [Summary] }

// A border's new tree, and its swing from full detail to the coarsest.
pub type Reranked { chunks: List<Chunk>, bytes: List<u8>, swing: Swing }

pub fn Reranked.tree(self) -> Tree { Tree { chunks: @chunks, bytes: @bytes } }

// Danger could pass along a row of cycles, one in each round, so a round also watches the cycles
// near those in danger, twice as far as the last did. But most maps are done in this many rounds,
// and those don't look ahead, since watching a cycle costs a pass over its points.
const short_rounds = 2

// Returns the borders that need new trees, by their numbers.
pub fn rerank(draft: Draft) -> Map<u32, Reranked> {
  all = cycles.find(draft.rings, draft.network, draft.summaries.map(summary => summary.area))
  var reranked = Map<u32, Reranked>(), is_watched = all.areas.map(_ => false)

  // This round's reach is more than there are cycles, so the one after it finds none in danger.
  longest_round = short_rounds + all.areas.size.bit_width()
  for round in 0..=longest_round + 1 {
    is_in_danger = parallel.filled_by(all.areas.size, cycle => {
      not is_watched[cycle] and not is_safe(all, cycle, border => {
        reranked.get(border)?.swing else draft.summaries[border].swing_to(top_layer)
      })
    })

    if not is_in_danger.has(true) { return reranked }

    reach = if round < short_rounds { 0 } else { 1 << (round - short_rounds) }
    added = watch(all, is_in_danger, reach, edit is_watched)
    groups = groups_with(all, added, is_watched)
    for found in take parallel.map(groups, group => draft.rerank_group(all, group)) {
      for (border, change) in take found {
        if take change is some(new) { reranked[border] = new } else { reranked.swap_remove(border) }
      }
    }
  }

  panic("a round that looks ahead past every cycle leaves none in danger")
}

// Starts to watch the cycles that are in danger, and others up to `reach` borders away from them,
// even past those that are watched already. Returns the new ones.
fn watch(all: Cycles, is_in_danger: [Bool], reach: Size, edit is_watched: [Bool]) -> List<u32> {
  var near = List<u32>(), is_near = is_in_danger.list(), done = 0
  for cycle in 0..is_in_danger.size {
    if is_in_danger[cycle] { near.push(u32(cycle)) }
  }

  for _ in 0..reach {
    for i in replace(edit done, near.size)..near.size {
      all.each_neighbor(copy near[i], other => {
        if not replace(edit is_near[other], true) { near.push(other) }
      })
    }
  }

  near.retain(cycle => not is_watched[cycle])
  for cycle in near { is_watched[cycle] = true }
  near
}

fn is_safe(all: Cycles, cycle: Int, swing_of: fn(u32) -> Swing) -> Bool {
  var least = all.areas[cycle]
  for Term { border, weight } in all.terms_of(cycle) { least -= swing_of(border).cost(weight) }
  least > 0
}

// Returns the groups of watched cycles, joined by shared borders, that have any of these in them.
fn groups_with(all: Cycles, seeds: [u32], is_watched: [Bool]) -> List<List<u32>> {
  var groups = List<List<u32>>(), is_free = is_watched.list()
  for seed in seeds {
    if not replace(edit is_free[seed], false) { continue }
    var group: List<u32> = [seed], done = 0
    while done < group.size {
      all.each_neighbor(copy group[done], other => {
        if replace(edit is_free[other], false) { group.push(other) }
      })

      done += 1
    }

    groups.push(group)
  }

  groups
}

// Returns each of the group's borders, with its new tree if it needs one.
fn Draft.rerank_group(self, all: Cycles, group: [u32]) -> List<(u32, Reranked?)> {
  // The layers below this one can go as they were first ranked.
  first = top_layer.partition_point(layer => {
    group.all(cycle => is_safe(all, cycle, border => @summaries[border].swing_to(layer)))
  })

  (part, numbers) = all.part(group)
  least_rank = tree.lowest_rank(u8(first))
  chains = removal.remove_all(part, parallel.map(numbers, border => @chain_of(border, least_rank)))
  parallel.filled_by(numbers.size, i => {
    if not chains[i].is_changed { return (numbers[i], none) }
    (numbers[i], encode(chains[i], least_rank, @summaries[numbers[i]].swing_to(first - 1)))
  })
}

fn Draft.chain_of(self, border: u32, least_rank: Rank) -> Chain {
  var points = List<Point>()
  @network.borders[border].append_to(edit points, @rings)
  Chain.new(points, @trees[border].bends(), least_rank)
}

// `below` is the swing of the bends that have less than `least_rank`.
fn encode(line: Chain, least_rank: Rank, below: Swing) -> Reranked {
  var encoder = Encoder.new(line.points.size, line.bends.size)
  encoder.add(line.points, line.bends)
  start = line.bends.partition_point(bend => bend.rank == pinned)
  end = line.bends.partition_point(bend => bend.rank >= least_rank)
  swing = below.without(line.points, line.bends[start..end])
  Reranked { chunks: encoder.chunks, bytes: encoder.bytes(), swing }
}
