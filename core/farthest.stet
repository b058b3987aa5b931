// Finds the point of a stretch that's farthest from the segment between its ends, with vectors. A
// tie goes to the point that's nearest the middle, which keeps the tree of a straight line or a
// staircase shallow.

import ./shapes { Point }

pub const lanes = 8
type Row = [F64; lanes]

// One border's coordinates, with room for a vector to run past their end.
pub type Search { xs: List<F64> = [], ys: List<F64> = [], scores: List<Row> = [] }

pub fn Search.new() -> Search { Search {} }

pub inline fn Search.make_room(edit self, points: Size) {
  @xs.grow_to(points + lanes, 0.0)
  @ys.grow_to(points + lanes, 0.0)
  @scores.grow_to(points / lanes + 1, [0.0; lanes])
}

pub inline fn Search.load(edit self, border: [Point]) {
  @make_room(border.size)
  edit xs = @xs[..border.size]
  edit ys = @ys[..border.size]
  for i, point in border { (xs[i], ys[i]) = (F64(point.x), F64(point.y)) }
}

// Returns the position and the squared distance of the farthest point between `start` and `end`,
// leaving out `margin` points at each end.
pub inline fn Search.farthest(edit self, start: Int, end: Int, margin: Int) -> (Int, F64) {
  chord = @chord(start, end)
  (first, count) = (start + margin, end - start + 1 - 2 * margin)
  rows = (count - 1) / lanes
  var best = only_first(count - rows * lanes, chord.scores(@xs, @ys, first + rows * lanes))
  @scores[rows] = best
  for row in 0..rows {
    scores = chord.scores(@xs, @ys, first + row * lanes)
    @scores[row] = scores
    for k in 0..lanes { best[k] = larger(best[k], scores[k]) }
  }

  // A word has a bit for each of 64 points. Of a later word's ties, only one can be nearer.
  top = largest(best)
  var found = -1
  for word in 0..=rows / 8 {
    var ties = u64(0)
    for row in 8 * word..min(8 * word + 8, rows + 1) {
      ties |= lanes_with(top, @scores[row]) << (lanes * (row & 7))
    }

    if ties == 0 { continue }
    at = 64 * word + nearest(ties, count - 1 - 128 * word)
    if found < 0 or at + found < count - 1 { found = at }
  }

  (first + found, chord.squared_distance(top))
}

// Does the same for a stretch whose inner points fit in one vector, with no margin and no branch.
pub inline fn Search.farthest_of_few(self, start: Int, end: Int) -> (Int, F64) {
  chord = @chord(start, end)
  count = end - start - 1
  scores = only_first(count, chord.scores(@xs, @ys, start + 1))
  top = largest(scores)
  choice = nearest_of_few[((count - 1) << lanes) + Int(lanes_with(top, scores))]
  (start + 1 + choice, chord.squared_distance(top))
}

// Returns the squared distance of the point after `start`, when it's the stretch's only inner one.
pub inline fn Search.distance_of_only(self, start: Int) -> F64 {
  chord = @chord(start, start + 2)
  chord.squared_distance(chord.score(@xs[start + 1], @ys[start + 1]))
}

// What `nearest` gives for each count of points, and each set of ties among them.
const nearest_of_few: List<u8> = List.filled_by(lanes << lanes, i => {
  if i % 256 == 0 { 0 } else { u8(nearest(u64(i % 256), i / 256)) }
})

// Returns the set bit that's nearest to half of `twice_middle`, or the lower of two that are.
fn nearest(ties: u64, twice_middle: Int) -> Int {
  var best = ties.trailing_zeros(), rest = ties & (ties - 1)
  while rest != 0 and rest.trailing_zeros() + best < twice_middle {
    (best, rest) = (rest.trailing_zeros(), rest & (rest - 1))
  }

  best
}

// The segment from (x, y), along (ux, uy). A loop's is a single point, so any direction will do.
data Chord { x: F64, y: F64, ux: F64, uy: F64, length_squared: F64 }

inline fn Search.chord(self, start: Int, end: Int) -> Chord {
  (x, y) = (@xs[start], @ys[start])
  (dx, dy) = (@xs[end] - x, @ys[end] - y)
  length_squared = dx * dx + dy * dy
  Chord { x, y, ux: if length_squared == 0.0 { 1.0 } else { dx }, uy: dy, length_squared }
}

// A point's score is its squared distance, times the squared length of (ux, uy).
inline fn Chord.score(self, point_x: F64, point_y: F64) -> F64 {
  (x, y) = (point_x - @x, point_y - @y)
  across = x * @uy - y * @ux
  along = x * @ux + y * @uy
  beyond = along - smaller(larger(along, 0.0), @length_squared)
  across * across + beyond * beyond
}

inline fn Chord.scores(self, xs: [F64], ys: [F64], first: Int) -> Row {
  (some_xs, some_ys) = (xs[first..first + lanes], ys[first..first + lanes])
  var scores: Row = [0.0; lanes]
  for k in 0..lanes { scores[k] = @score(some_xs[k], some_ys[k]) }
  scores
}

inline fn Chord.squared_distance(self, score: F64) -> F64 { score / larger(@length_squared, 1.0) }

// Gives the lanes from `count` on a score that can't win.
inline fn only_first(count: Int, scores: Row) -> Row {
  var kept = scores
  for k in 0..lanes {
    kept[k] = if k < count { scores[k] } else { -1.0 }
  }

  kept
}

inline fn largest(row: Row) -> F64 {
  var four = [0.0; 4], two = [0.0; 2]
  for k in 0..4 { four[k] = larger(row[k], row[k + 4]) }
  for k in 0..2 { two[k] = larger(four[k], four[k + 2]) }
  larger(two[0], two[1])
}

inline fn lanes_with(score: F64, row: Row) -> u64 {
  var found = u64(0)
  for k in 0..lanes {
    found |= if row[k] == score { u64(1) << k } else { 0 }
  }

  found
}

// No score is NaN, so these needn't look for one, as `max` and `min` would.
inline fn larger(a: F64, b: F64) -> F64 {
  if a > b { a } else { b }
}

pub inline fn smaller(a: F64, b: F64) -> F64 {
  if a < b { a } else { b }
}
