// Decides which points a drawing has. All of a file's nodes are in one order: by rank from the
// highest, then by border, and then by their number in the border. A drawing keeps the nodes that
// come before its cutoff. That doesn't depend on which district is being drawn, so neighbors agree,
// and a later cutoff only adds points.
//
// A cutoff also has the speck size that it was reached with, so that an answer's detail carries it.

import ./ranking { Rank, pinned }
import ./tree { Layer }

// The first place in the order that's left out. A rank of -1 comes after every node. If
// `is_as_packed`, each ring that stays also gets back its starting point and its repeats. Full
// detail is that with no speck size.
pub type Cutoff {
  rank: Int,
  border: Size,
  node: Size,
  internal speck_size: Size = 0,
  internal is_as_packed: Bool = false,
} where -1 <= rank < pinned

pub Cutoff is Equal

internal spec fn Cutoff.is_after(self, rank: Int, border: Int, node: Int) -> Bool {
  rank > @rank or (rank == @rank and (border < @border or (border == @border and node < @node)))
}

internal fn Cutoff.keeps(self, rank: Rank, border: Size, node: Size) -> Bool {
  claim result == @is_after(rank, border, node)
  claim if rank == pinned { result }

  rank > @rank or (rank == @rank and (border < @border or (border == @border and node < @node)))
}

// Whether it keeps every node above this layer, and none below.
internal fn Cutoff.ends_in(self, layer: Layer) -> Bool {
  least = tree.lowest_rank(layer)
  @rank < max(2 * least, 1) and (least == 0 or not @keeps(least - 1, 0, 0))
}

// Whether it's no later in the order than the other one.
internal spec fn Cutoff.is_up_to(self, other: Cutoff) -> Bool {
  other.rank < 0 or not @is_after(other.rank, other.border, other.node)
}

// Of any two cutoffs, one keeps everything that the other does.
pub proof fn cutoffs_are_nested(
  a: Cutoff,
  b: Cutoff,
  p: (Rank, Size, Size),
  q: (Rank, Size, Size),
) {
  require a.keeps(p.0, p.1, p.2), not b.keeps(p.0, p.1, p.2)

  claim if b.keeps(q.0, q.1, q.2) { a.keeps(q.0, q.1, q.2) }
}

internal fn Cutoff.after_all() -> Cutoff { Cutoff { rank: -1, border: 0, node: 0 } }

// It only keeps the points that are pinned.
internal fn Cutoff.coarsest() -> Cutoff { Cutoff.at_tolerance(pinned) }

internal fn Cutoff.as_packed() -> Cutoff { Cutoff { ..Cutoff.after_all(), is_as_packed: true } }

internal fn Cutoff.with_speck_size(self, speck_size: Size) -> Cutoff {
  Cutoff { ..self, speck_size }
}

// The cutoff at which this node is the first to be left out.
internal fn Cutoff.before(rank: Rank, border: Size, node: Size) -> Cutoff {
  require rank < pinned

  Cutoff { rank, border, node }
}

internal fn Cutoff.at_tolerance(tolerance: Size) -> Cutoff {
  claim every rank: Rank, border: Size, node: Size {
    result.keeps(rank, border, node) == (rank > tolerance or rank == pinned)
  }

  Cutoff { rank: min(tolerance, pinned - 1), border: 0, node: 0 }
}

// A tolerance reads no point that half of it wouldn't draw.
pub proof fn half_draws_what_is_read(tolerance: Size, rank: Rank, border: Size, node: Size) {
  require tree.layer_of(rank) >= Cutoff.at_tolerance(tolerance).lowest_layer()

  claim Cutoff.at_tolerance(tolerance / 2).keeps(rank, border, node)
}

// Returns the deepest layer that has to be read.
internal fn Cutoff.lowest_layer(self) -> Layer {
  claim every rank: Rank, border: Size, node: Size {
    if @keeps(rank, border, node) { tree.layer_of(rank) >= result }
  }

  // It's never deeper than it has to be, since that layer's highest rank can be kept.
  claim @keeps(min((1 << result) - 1, pinned), 0, 0), @ends_in(result)

  tree.layer_of(if @rank >= 0 and @keeps(@rank, 0, 0) { @rank } else { @rank + 1 })
}
