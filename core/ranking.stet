// Arranges a border's inner points in a refinement tree, by Douglas and Peucker's method. The root
// is the point that's farthest from the straight line between the border's ends. It splits the
// border in two, and each half gets a subtree in the same way.

import cpu/simd512
import sorted/numbers

import ./borders { Network }
import ./farthest { Search, lanes }
import ./shapes { Point }

// A point's rank is how far the border strays from the line that the point splits, rounded up, but
// no more than its parent's rank. The point is needed at any tolerance that's less than its rank.
pub type Rank = Int where 0 <= it <= pinned

// The rank of a point that's always drawn. No two points are this far apart.
pub const pinned = 1 << 33

// The point `at` splits the line between the points `start` and `end`. Each is a position in the
// border.
pub data Bend { at: u32, start: u32, end: u32, rank: Rank }

// On a spiral or a widening zigzag, each split only peels off a few points, which would take
// quadratic time. So below this depth, a split has to be in the middle half of its stretch. Its
// rank still covers the whole stretch, so tolerances still hold. A natural border of a million
// points is about 50 deep.
const max_free_depth = 128

// A stretch of a border that has yet to be split. `order` is its bend's place when the tree is
// listed with each parent first, then its earlier half and then its later half.
data Pending { start: u32, end: u32, order: u32, depth: u32, parent_rank: Rank }

const no_stretch = Pending { start: 0, end: 0, order: 0, depth: 0, parent_rank: 0 }
const no_bend = Bend { at: 0, start: 0, end: 0, rank: 0 }

// Ranks one border at a time, and keeps its lists for the next.
pub type Ranker {
  search: Search = Search.new(),

  // Stretches are split in the order that they're found, so the processor can work on several at
  // once. The short ones have a queue of their own, since each takes just one vector.
  long: List<Pending> = [],
  short: List<Pending> = [],

  // The bends by their `order`, and then by their rank.
  tree: List<Bend> = [],
  keys: List<u64> = [],
  bends: List<Bend> = [],
}

pub fn Ranker.new() -> Ranker { Ranker {} }

// Returns the inner points of the border that was ranked last, from the highest rank to the lowest,
// with every parent before its children.
pub fn Ranker.bends(self) -> [Bend] { @bends }

// The first `pins` of the bends are pinned.
pub simd fn Ranker.rank(edit self, border: [Point], pins: Size) {
  require border.size >= 2, pins <= 2

  simd512.enable()
  count = border.size - 2
  @bends.clear()
  if count == 0 { return }

  @search.load(border)
  @tree.grow_to(count, no_bend)
  @short.grow_to(count + 2, no_stretch)
  @long.clear()
  @split_top(u32(border.size - 1), pins)

  var next = 0, shorts = 0
  while @long.get(next) is some(found) {
    stretch = copy found
    next += 1
    if stretch.end - stretch.start <= lanes + 1 and stretch.depth < max_free_depth - lanes {
      @short[shorts] = stretch
      shorts += Int(stretch.end - stretch.start >= 2)
      continue
    }

    if stretch.end - stretch.start < 2 { continue }
    bend = @split(stretch)
    @tree[stretch.order] = bend
    (earlier, later) = halves(stretch, bend)
    @long.push(earlier)
    @long.push(later)
  }

  split_short(@search, edit @short, shorts, edit @tree)
  @sort(count, min(pins, count))
}

// Queues the whole border, or what's left of it after its pinned bends. The second of those is the
// higher of the root's children, and its subtree then comes before the other's.
fn Ranker.split_top(edit self, end: u32, pins: Size) {
  whole = Pending { start: 0, end, order: 0, depth: 0, parent_rank: pinned }
  if pins == 0 { return @long.push(whole) }

  root = Bend { ..@split(whole), rank: pinned }
  @tree[0] = root
  (earlier, later) = halves(whole, root)
  if pins == 1 { return @long.extend([earlier, later]) }

  var children = List<(Pending, Bend)>(), order = u32(1)
  for half in [earlier, later] {
    if half.end - half.start >= 2 { children.push((half, @split(half))) }
  }

  if children is [(_, a), (_, b)] and b.rank > a.rank { children.swap(0, 1) }
  for (half, child) in children {
    bend = if order == 1 { Bend { ..child, rank: pinned } } else { child }
    @tree[order] = bend
    (first, second) = halves(Pending { ..half, order }, bend)
    @long.extend([first, second])
    order += half.end - half.start - 1
  }
}

inline fn Ranker.split(edit self, stretch: Pending) -> Bend {
  Pending { start, end, .. } = stretch
  (widest, distance) = @search.farthest(start, end, 1)
  at = if stretch.depth < max_free_depth {
    widest
  } else {
    @search.farthest(start, end, (Int(end) - start + 1).ceil_div(4)).0
  }

  bend_at(stretch, at, distance)
}

// Splits the first `count` stretches in the queue, and all that they split into.
inline fn split_short(search: Search, edit queue: [Pending], count: Int, edit tree: [Bend]) {
  var next = 0, end = count
  while next < end {
    stretch = copy queue[next]
    (at, distance) = search.farthest_of_few(stretch.start, stretch.end)
    bend = bend_at(stretch, at, distance)
    tree[stretch.order] = bend

    // A half with no inner points is written over by the next.
    (earlier, later) = halves(stretch, bend)
    queue[end] = earlier
    end += Int(at - stretch.start >= 2)
    queue[end] = later
    end += Int(stretch.end - at >= 2)
    next += 1
  }
}

inline fn bend_at(stretch: Pending, at: Int, distance: F64) -> Bend {
  own_rank = distance.ceil().to_int(0, pinned - 1) else panic("points are less than 2^33 apart")
  Bend {
    at: u32(at),
    start: stretch.start,
    end: stretch.end,
    rank: min(own_rank, stretch.parent_rank),
  }
}

inline fn halves(stretch: Pending, bend: Bend) -> (Pending, Pending) {
  Pending { start, end, order, .. } = stretch
  (depth, parent_rank) = (stretch.depth + 1, bend.rank)
  (
    Pending { start, end: bend.at, order: order + 1, depth, parent_rank },
    Pending { start: bend.at, end, order: order + (bend.at - start), depth, parent_rank },
  )
}

// Sorts the bends by rank. Those with the same rank stay in order, which keeps a parent first.
inline fn Ranker.sort(edit self, count: Int, pins: Int) {
  @bends.extend(@tree[..pins])
  rest = @tree[pins..count]

  // A key has 33 bits for the rank, and 31 for the place.
  if rest.size > 1 << 31 { return @bends.append(rest.sorted_by(bend => -bend.rank)) }
  @keys.clear()
  for i, bend in rest { @keys.push((u64(pinned - 1 - bend.rank) << 31) | u64(i)) }
  numbers.sort_u64s(edit @keys)
  for key in @keys { @bends.push(rest[Int(key & 0x7fff_ffff)]) }
}

// Returns how many points to pin on each border, so that every ring keeps three, whether it's a
// district's or a group's. A ring with fewer than three junctions is one border that's a loop, two
// that have the same ends, or one that it follows out and back.
pub fn pins_needed(network: Network) -> List<Size> {
  var sharing = Map<(Int, Int), Int>()
  for border in network.borders { sharing.increment(ends_of(border)) }
  var pins: List<Size> = network.borders.map(border => {
    ends = ends_of(border)
    if ends.0 == ends.1 { 2 } else if sharing.get(ends) == 1 { 0 } else { 1 }
  })

  for circuits in network.districts {
    for circuit in circuits {
      if circuit.sides is [there, _] { pins[there.border] = max(pins[there.border], 1) }
    }
  }

  pins
}

fn ends_of(border: [Point]) -> (Int, Int) {
  (first, last) = (border[0].key(), border[border.size - 1].key())
  (min(first, last), max(first, last))
}
