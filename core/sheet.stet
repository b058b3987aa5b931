// Glues rings together along their borders, as if each were the edge of a piece of paper.
//
// A group's edge is found by the same gluing, and never looks at angles. So each of its rings only
// has to go around whole pieces if the sheet that they make lies flat. It doesn't where two
// districts each join their cells across one corner of a chessboard, since one of them has to pass
// over the other there.

import ./faces { number_of }
import ./group { Walk }

// `next` has the side that follows each one in its ring. A ring that doesn't run counterclockwise
// is one of the `outsides`.
pub type Sheet { next: List<Int?>, sides: Int = 0, rings: Int = 0, outsides: Int = 0 }

pub fn Sheet.new(border_count: Size) -> Sheet {
  Sheet { next: List.filled(2 * border_count, none) }
}

// `area` is that of the walk's sides as they're listed.
pub fn Sheet.add(edit self, walk: Walk, area: i128) {
  var before = number_of(walk.sides[walk.sides.size - 1])
  for side in walk.sides {
    at = number_of(side)
    if walk.is_backward { @next[at ^ 1] = before ^ 1 } else { @next[before] = at }
    before = at
  }

  @sides += walk.sides.size
  @rings += 1
  @outsides += Int(if walk.is_backward { area >= 0 } else { area <= 0 })
}

// Each border that was added has to have been followed just once in each direction.
//
// By Euler's formula, each part of the sheet adds 2 to the left side if it's flat, and otherwise
// less. Each has at least one outside, so the two are only equal if all are flat and have just one.
pub fn Sheet.lies_flat(take self) -> Bool {
  var next = take @next, corners = 0
  for first in 0..next.size {
    corners += Int(next[first] is not none)
    var at = first
    while next[at].take() is some(following) { at = following ^ 1 }
  }

  corners - @sides / 2 + @rings == 2 * @outsides
}
