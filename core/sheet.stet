// Glues rings together along their borders, as if each were the edge of a piece of paper.

import ./borders { Area, Side }
import ./group { Walk }

// `next` has the side that follows each one in its ring, by the sides' numbers.
pub type Sheet { next: List<Side?> }

pub fn Sheet.new(border_count: Size) -> Sheet {
  Sheet { next: List.filled(2 * border_count, none) }
}

pub fn Sheet.link(edit self, side: Side, following: Side) { @next[side.number()] = following }

// Each ring is turned so that its piece is on its left.
pub fn Sheet.glued(pieces: [Walk], border_count: Size) -> Sheet {
  var sheet = Sheet.new(border_count)
  for Walk { sides, is_backward } in pieces {
    var before = sides[sides.size - 1]
    for side in sides {
      if is_backward {
        sheet.link(side.turned(), before.turned())
      } else {
        sheet.link(before, side)
      }

      before = side
    }
  }

  sheet
}

// Visits the sides of each ring.
pub fn Sheet.each_ring(self, visit: fn([Side])) { @each_round(side => side, visit) }

// Visits the sides that arrive at each corner where pieces meet.
fn Sheet.each_corner(self, visit: fn([Side])) { @each_round(side => side.turned(), visit) }

// Goes from each side to what `step` makes of the next one, until it's back where it began.
inline fn Sheet.each_round(self, step: fn(Side) -> Side, visit: fn([Side])) {
  var left = copy @next, sides = List<Side>()
  for first in 0..left.size {
    var side = Side.numbered(first)
    while left[side.number()].take() is some(following) {
      sides.push(side)
      side = step(following)
    }

    if not sides.is_empty() { visit(sides) }
    sides.clear()
  }
}

// Each of the sheet's borders has to be followed just once in each direction. A ring that doesn't
// run counterclockwise is an outside.
//
// By Euler's formula, each part of the sheet adds 2 to the left side if it's flat, and otherwise
// less. Each has at least one outside, so the two are only equal if all are flat and have just one.
pub fn Sheet.lies_flat(self, areas: [Area]) -> Bool {
  var corners = 0, side_count = 0, rings = 0, outsides = 0
  @each_corner(_ => corners += 1)
  @each_ring(sides => {
    side_count += sides.size
    rings += 1
    outsides += Int(borders.swept_area(sides, areas) <= 0)
  })

  corners - side_count / 2 + rings == 2 * outsides
}
