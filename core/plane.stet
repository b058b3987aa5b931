// What faces.stet and sheet.stet both need, to tell whether some rings fit together in a plane.

import ./borders { Side }

// The side that comes after each one, by the sides' numbers. No two may lead to the same side.
pub type Links { next: List<Side?> }

pub fn Links.new(border_count: Size) -> Links {
  Links { next: List.filled(2 * border_count, none) }
}

pub inline fn Links.set(edit self, side: Side, following: Side) { @next[side.number()] = following }

// Follows the links until they're back where they began, and visits the sides of each such round.
pub inline fn Links.each_round(take self, visit: fn([Side])) {
  var next = take @next, sides = List<Side>()
  for first in 0..next.size {
    var side = Side.numbered(first)
    while next[side.number()].take() is some(following) {
      sides.push(side)
      side = following
    }

    if not sides.is_empty() { visit(sides) }
    sides.clear()
  }
}

// Counts rings that follow each of their borders just once in each direction. One that doesn't run
// counterclockwise is one of the `outsides`.
pub type Census { sides: Int = 0, rings: Int = 0, outsides: Int = 0 }

pub fn Census.new() -> Census { Census {} }

pub inline fn Census.add_ring(edit self, side_count: Size, area: i128) {
  @sides += side_count
  @rings += 1
  @outsides += Int(area <= 0)
}

// `corners` is how many places the rings meet at.
//
// By Euler's formula, each set of joined borders adds 2 to the left side if it's flat, and
// otherwise less. Each has at least one outside, so the two are only equal if all are flat and have
// just one.
pub fn Census.is_flat(self, corners: Int) -> Bool { corners - @sides / 2 + @rings == 2 * @outsides }
