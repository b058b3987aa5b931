// Arranges a border's inner points in a refinement tree, by Douglas and Peucker's method. The root
// is the point that's farthest from the straight line between the border's ends. It splits the
// border in two, and each half gets a subtree in the same way.

import cpu/simd512
import sorted/numbers

import ./borders { Network, Stretch }
import ./farthest { Search, lanes, smaller }
import ./shapes { Point }

// A point's rank is how far the border strays from the line that the point splits, rounded up, but
// no more than its parent's rank. The point is needed at any tolerance that's less than its rank.
// reranking.stet may raise it later, to keep a thin ring from turning over.
pub type Rank = Int where 0 <= it <= pinned

// The rank of a point that's always drawn. No two points are this far apart.
pub const pinned = 1 << 33

// The point `at` splits the line between the points `start` and `end`. Each is a position in the
// border.
pub data Bend { at: u32, start: u32, end: u32, rank: Rank }

// Whether these are all the inner points of a border with this many points, from the highest rank
// to the lowest, and each splits a segment of the line that the earlier ones make.
pub spec fn is_ranking(size: Int, bends: [Bend]) -> Bool {
  bends.size == size - 2
    and (every k in 1..bends.size { bends[k].rank <= bends[k - 1].rank })
    and every k in 0..bends.size { splits_a_segment(size, bends[..k], bends[k]) }
}

pub spec fn splits_a_segment(size: Int, earlier: [Bend], bend: Bend) -> Bool {
  bend.start < bend.at < bend.end < size
    and (bend.start == 0 or any other in earlier { other.at == bend.start })
    and (bend.end == size - 1 or any other in earlier { other.at == bend.end })
    and every other in earlier { other.at <= bend.start or bend.end <= other.at }
}

// On a spiral or a widening zigzag, each split only peels off a few points, which would take
// quadratic time. So below this depth, a split has to be in the middle half of its stretch. Its
// rank still covers the whole stretch, so tolerances still hold. A natural border of a million
// points is about 50 deep.
const max_free_depth = 128

// A stretch of a border that has yet to be split. `order` is its bend's place when the tree is
// listed with each parent first, then its earlier half and then its later half. Until they're
// sorted, ranks are squared distances, and `limit` is the parent's.
data Pending { start: u32, end: u32, order: u32, depth: u32, limit: F64 }

// Where a stretch splits. Its `limit` has been lowered to its own rank.
data Split { stretch: Pending, at: u32 }

const no_stretch = Pending { start: 0, end: 0, order: 0, depth: 0, limit: 0.0 }
const no_limit = F64.max_value()

// Stretches wait in one of these queues, by how many inner points they have. Those in a queue are
// searched together, so that the processor can work on several at once, and guesses no branches.
const empty = 0
const single = 1
const few = 2
const many = 3

data Node { at: u32, start: u32, end: u32 }

// Ranks one border at a time, and keeps its lists for the next.
pub type Ranker {
  search: Search = Search.new(),

  // The queues are in one list. Each runs from its item of `starts` to its item of `ends`.
  queues: List<Pending> = [],
  starts: [Int; 4] = [0; 4],
  ends: [Int; 4] = [0; 4],
  splits: List<Split> = [],

  // These two go by `order`.
  nodes: List<Node> = [],
  squares: List<F64> = [],

  keys: List<u64> = [],
  bends: List<Bend> = [],
}

// It makes room for a border of `longest` points, so that its lists needn't grow.
pub fn Ranker.new(longest: Size = 0) -> Ranker {
  var ranker = Ranker {}
  ranker.search.make_room(longest)
  ranker.make_room(longest)
  ranker.bends.reserve_exact(longest)
  ranker
}

// Returns the inner points of the border that was ranked last, from the highest rank to the lowest,
// with every parent before its children.
pub fn Ranker.bends(self) -> [Bend] { @bends }

// The first `pins` of the bends are pinned.
pub simd fn Ranker.rank(edit self, border: [Point], pins: Size) {
  require border.size >= 2, pins <= 2
  tested claim border.size > 300 or is_ranking(border.size, @bends)

  simd512.enable()
  count = border.size - 2
  @bends.clear()
  if count == 0 { return }

  @search.load(border)
  @make_room(count)
  @split_top(u32(border.size - 1), pins)
  while @ends[many] > @starts[many] { @split_queue(many) }
  while @ends[few] > @starts[few] { @split_queue(few) }
  for stretch in @queues[@starts[single]..@ends[single]] {
    Pending { start, end, order, limit, .. } = stretch
    @nodes[order] = Node { at: start + 1, start, end }
    @squares[order] = smaller(@search.distance_of_only(start), limit)
  }

  @sort(count, min(pins, count))
}

// Returns how far a stretch strays from the line between its ends, rounded up as a rank is.
pub simd fn Ranker.stray(edit self, stretch: [Point]) -> Rank {
  require stretch.size >= 3

  @search.load(stretch)
  Int(rank_of(@search.farthest(0, stretch.size - 1, 1).1))
}

// The stretches that are waiting don't overlap, which limits how many there can be of each size.
inline fn Ranker.make_room(edit self, count: Int) {
  edges = count + 1
  @starts = [0, 1, 1 + edges / 2, 1 + edges / 2 + edges / 3]
  @ends = @starts
  @queues.grow_to(@starts[many] + edges / (lanes + 2), no_stretch)
  @splits.grow_to(edges / 3, Split { stretch: no_stretch, at: 0 })
  @nodes.grow_to(count, Node { at: 0, start: 0, end: 0 })
  @squares.grow_to(count, 0.0)
  @keys.grow_to(count, 0)
}

// Queues the whole border, or what's left of it after its pinned bends. The second of those is the
// higher of the root's children, and its subtree then comes before the other's.
inline fn Ranker.split_top(edit self, end: u32, pins: Size) {
  whole = Pending { start: 0, end, order: 0, depth: 0, limit: no_limit }
  if pins == 0 { return enqueue(edit @queues, edit @ends, whole) }

  root = Split { stretch: whole, at: split_any(edit @search, whole).at }
  if pins == 1 { return @record(root) }

  @nodes[0] = Node { at: root.at, start: 0, end }
  var children = List<Split>(), order = u32(1)
  for half in halves(root) {
    if half.end - half.start >= 2 { children.push(split_any(edit @search, half)) }
  }

  if children is [a, b] and rank_of(b.stretch.limit) > rank_of(a.stretch.limit) {
    children.swap(0, 1)
  }

  for Split { stretch, at } in children {
    limit = if order == 1 { no_limit } else { stretch.limit }
    @record(Split { stretch: Pending { ..stretch, order, limit }, at })
    order += stretch.end - stretch.start - 1
  }
}

// Splits all the stretches in one queue, and queues their halves.
inline fn Ranker.split_queue(edit self, queue: Int) {
  waiting = @queues[@starts[queue]..@ends[queue]]
  edit splits = @splits[..waiting.size]
  for i, stretch in waiting {
    splits[i] = if queue == few and stretch.depth < max_free_depth {
      split_at(stretch, @search.farthest_of_few(stretch.start, stretch.end))
    } else {
      split_any(edit @search, stretch)
    }
  }

  count = splits.size
  @ends[queue] = @starts[queue]
  for i in 0..count { @record(copy @splits[i]) }
}

inline fn split_any(edit search: Search, stretch: Pending) -> Split {
  Pending { start, end, .. } = stretch
  (widest, square) = search.farthest(start, end, 1)
  if stretch.depth < max_free_depth { return split_at(stretch, (widest, square)) }

  split_at(stretch, (search.farthest(start, end, (Int(end) - start + 1).ceil_div(4)).0, square))
}

inline fn split_at(stretch: Pending, found: (Int, F64)) -> Split {
  Split { stretch: Pending { ..stretch, limit: smaller(found.1, stretch.limit) }, at: u32(found.0) }
}

// Adds a bend to the tree, and queues the halves of its stretch.
inline fn Ranker.record(edit self, split: Split) {
  Pending { start, end, order, limit, .. } = split.stretch
  @nodes[order] = Node { at: split.at, start, end }
  @squares[order] = limit
  both = halves(split)
  enqueue(edit @queues, edit @ends, both[0])
  enqueue(edit @queues, edit @ends, both[1])
}

inline fn halves(split: Split) -> [Pending; 2] {
  Pending { start, end, order, limit, .. } = split.stretch
  (at, depth) = (split.at, split.stretch.depth + 1)
  [
    Pending { start, end: at, order: order + 1, depth, limit },
    Pending { start: at, end, order: order + (at - start), depth, limit },
  ]
}

// The queue of stretches with no inner points has one place, which is written over each time.
inline fn enqueue(edit queues: [Pending], edit ends: [Int; 4], stretch: Pending) {
  count = Int(stretch.end) - stretch.start - 1
  queue = Int(count > 0) + Int(count > 1) + Int(count > lanes)
  queues[ends[queue]] = stretch
  ends[queue] += Int(queue != empty)
}

// No two points are 2^33 apart, so this is a whole number below 2^52. Adding that puts it in the
// low bits of a float, which is a conversion that every processor's vectors can make.
inline fn rank_of(square: F64) -> u64 {
  (square.sqrt().ceil() + F64(1 << 52)).bits() & (pinned - 1)
}

// Sorts the bends by rank. Those with the same rank stay in order, which keeps a parent first.
inline fn Ranker.sort(edit self, count: Int, pins: Int) {
  for node in @nodes[..pins] { @bends.push(node.bend(pinned)) }
  (nodes, squares) = (@nodes[pins..count], @squares[pins..count])

  // A key has 33 bits for the rank, and 31 for the place.
  if nodes.size > 1 << 31 {
    rest = List.filled_by(nodes.size, i => nodes[i].bend(Int(rank_of(squares[i]))))
    return @bends.append(rest.sorted_by(bend => -bend.rank))
  }

  edit keys = @keys[..squares.size]
  for i, square in squares { keys[i] = ((pinned - 1 - rank_of(square)) << 31) | u64(i) }
  numbers.sort_u64s(edit keys)
  @bends.reserve(keys.size)
  for key in keys {
    @bends.push(nodes[Int(key & 0x7fff_ffff)].bend(pinned - 1 - Int(key >> 31)))
  }
}

inline fn Node.bend(self, rank: Rank) -> Bend { Bend { at: @at, start: @start, end: @end, rank } }

// Returns how many points to pin on each border, so that every ring keeps three, whether it's a
// district's or a group's. A ring with fewer than three junctions is one border that's a loop, two
// that have the same ends, or one that it follows out and back.
pub fn pins_needed(network: Network) -> List<Size> {
  var sharing = Map<(Int, Int), Int>()
  for border in network.borders {
    if border.first != border.last { sharing.increment(ends_of(border)) }
  }

  var pins: List<Size> = network.borders.map(border => {
    if border.first == border.last { 2 } else if sharing.get(ends_of(border)) == 1 { 0 } else { 1 }
  })

  for circuits in network.districts {
    for circuit in circuits {
      if circuit.sides is [there, _] { pins[there.border] = max(pins[there.border], 1) }
    }
  }

  pins
}

fn ends_of(border: Stretch) -> (Int, Int) {
  (first, last) = (border.first.key(), border.last.key())
  (min(first, last), max(first, last))
}
