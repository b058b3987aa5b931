// A border whose points are taken away one at a time. Read backward, that's a ranking: each point
// splits the line between the neighbors that it had, and its rank is the tolerance at which it
// went.

import ./ranking { Bend, Rank, pinned }
import ./shapes { Point }

// The nearest points that are left on each side of one. Both are 0 once it has gone.
pub data Link { before: u32 = 0, after: u32 = 0 }

pub type Chain {
  pub readonly points: List<Point>,
  pub readonly links: List<Link>,

  // The bends from `left` on have gone. Those before `due` are as they were first ranked, and have
  // yet to come due. Any other point is loose, and can go in any order.
  pub readonly bends: List<Bend>,
  due: Size,
  left: Size,

  // Where each cluster of `bends[..due]` starts. A cluster is a node and all its descendants that
  // have its rank. Theirs may only be capped by it, so the line can stray farther if it stays.
  clusters: List<u32>,

  // Whether any point has gone otherwise than it was first ranked.
  pub readonly is_changed: Bool = false,
}

// `bends` is the border's first ranking, and those below `least_rank` have already gone.
pub fn Chain.new(take points: List<Point>, take bends: List<Bend>, least_rank: Rank) -> Chain {
  left = bends.partition_point(bend => bend.rank >= least_rank)
  var links = List.filled(points.size, Link {}), clusters = List<u32>()
  links[0].after = u32(points.size - 1)
  for number, bend in bends[..left] {
    links[bend.at] = Link { before: bend.start, after: bend.end }
    (links[bend.start].after, links[bend.end].before) = (bend.at, bend.at)
    is_in_cluster = clusters.last() is some(root)
      and bends[root].rank == bend.rank
      and bends[root].start < bend.at < bends[root].end
    if not is_in_cluster { clusters.push(u32(number)) }
  }

  Chain { points, links, bends, due: left, left, clusters }
}

// What `shapes.swept_area` gives for the points that are left.
pub fn Chain.swept_area(self) -> i128 {
  var total = i128(0), at = u32(0)
  while @links[at].after != 0 {
    total += shapes.swept_by(@points[at], @points[@links[at].after])
    at = @links[at].after
  }

  total
}

// Returns the rank of the next cluster, or none if only pinned and loose points are left.
pub fn Chain.next_rank(self) -> Rank? {
  rank = @bends[try @clusters.last()].rank
  if rank == pinned { none } else { rank }
}

// Makes the next cluster's points loose, and returns its bends, with its root first.
pub fn Chain.loosen(edit self) -> List<Bend> {
  end = replace(edit @due, @clusters.pop() else panic("a cluster is due"))
  @bends[@due..end].list()
}

// Whether the cluster's points are the only ones that are left between its ends.
pub fn Chain.is_clear(self, cluster: [Bend]) -> Bool {
  var at = cluster[0].start
  for _ in 0..=cluster.size { at = @links[at].after }
  at == cluster[0].end
}

// How many of the border's edges lie between the point's neighbors, or 0 once it has gone.
pub fn Chain.span(self, at: u32) -> u32 { @links[at].after - @links[at].before }

// Takes a loose point away.
pub fn Chain.remove(edit self, at: u32, rank: Rank) {
  require @due < @left, @span(at) > 0

  Link { before, after } = replace(edit @links[at], Link {})
  (@links[before].after, @links[after].before) = (after, before)
  @left -= 1
  bend = Bend { at, start: before, end: after, rank }
  if replace(edit @bends[@left], bend) != bend { @is_changed = true }
}

// How much `shapes.swept_area` grows when the point `at` is taken from between the other two.
pub inline fn change_of(points: [Point], before: u32, at: u32, after: u32) -> i128 {
  shapes.cross(points[before], points[after], points[at])
}

// How a border's swept area changes as points go: in all, and at its lowest and highest on the way.
pub data Swing { change: i128 = 0, low: i128 = 0, high: i128 = 0 }

pub inline fn Swing.then(self, more: i128) -> Swing {
  change = @change + more
  Swing { change, low: min(@low, change), high: max(@high, change) }
}

// Goes on by taking these bends away, from the last to the first.
pub inline fn Swing.without(self, points: [Point], bends: [Bend]) -> Swing {
  var swing = self
  for _, bend in reverse bends {
    swing = swing.then(change_of(points, bend.start, bend.at, bend.end))
  }

  swing
}

// The most area that it takes, at any time, from a cycle that has the border with this weight.
pub inline fn Swing.cost(self, weight: Int) -> i128 { -min(@low * weight, @high * weight) }
