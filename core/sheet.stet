// Glues rings together along their borders, as if each were the edge of a piece of paper.
//
// A group's edge is found by the same gluing, and never looks at angles. So each of its rings only
// has to go around whole pieces if the sheet that they make lies flat. It doesn't where two
// districts each join their cells across one corner of a chessboard, since one of them has to pass
// over the other there.

import ./borders { Area }
import ./group { Walk }
import ./plane { Census, Links }

// The pieces have to follow each of their borders just once in each direction.
pub fn lies_flat(pieces: [Walk], areas: [Area]) -> Bool {
  // Each side is linked to the next one that arrives at the same corner, so a round is a corner.
  var links = Links.new(areas.size), census = Census.new(), corners = 0
  for Walk { sides, is_backward } in pieces {
    var before = sides[sides.size - 1]
    for side in sides {
      if is_backward { links.set(side.turned(), before) } else { links.set(before, side.turned()) }
      before = side
    }

    area = borders.swept_area(sides, areas)
    census.add_ring(sides.size, if is_backward { -area } else { area })
  }

  links.each_round(_ => corners += 1)
  census.is_flat(corners)
}
