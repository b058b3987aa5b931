// Says what a file's drawing is at a cutoff, for claims to use. `trees` is always the bytes that
// follow the index. Nothing here depends on what's been read, or on what else is being drawn.

import ./borders { Side }
import ./cutoff { Cutoff }
import ./index { Index, Placed }
import ./refining { Node, refined }
import ./shapes { Point }
import ./tree { Ranked }

// All of the border's nodes, in the file's order.
pub spec fn nodes_of(contents: Index, trees: [u8], border: Int) -> [Ranked] {
  nodes_in(contents.all_chunks(border), trees)
}

pub spec fn nodes_in(chunks: [Placed], trees: [u8]) -> [Ranked] {
  claim every each in result { each.rank >= 0 }

  first = chunks.first() else return []
  first.chunk.ranked(trees[first.at.clamp(0, trees.size)..]) + nodes_in(chunks[1..], trees)
}

// Whether each border's nodes go from the highest rank to the lowest, as `pack` writes them.
pub spec fn is_in_order(contents: Index, trees: [u8]) -> Bool {
  every border in 0..contents.borders.size { is_falling(nodes_of(contents, trees, border)) }
}

pub spec fn is_falling(nodes: [Ranked]) -> Bool {
  every j in 0..nodes.size {
    every i in 0..j { nodes[i].rank >= nodes[j].rank }
  }
}

// The nodes of this border that come before the cutoff.
pub spec fn kept(nodes: [Ranked], cutoff: Cutoff, border: Int) -> [Node] {
  last = nodes.last() else return []
  earlier = kept(nodes[..nodes.size - 1], cutoff, border)
  if cutoff.is_after(last.rank, border, nodes.size - 1) { earlier + [last.node] } else { earlier }
}

// The points that a side is drawn with, from one junction to the next, with both of those.
pub spec fn line_of(contents: Index, trees: [u8], cutoff: Cutoff, side: Side) -> [Point] {
  claim result.size >= 2

  border = contents.borders.get(side.border) else return [shapes.zero, shapes.zero]
  nodes = kept(nodes_of(contents, trees, side.border), cutoff, side.border)
  line = refined(border.start, border.end, nodes)
  if side.is_reversed { line.reversed() } else { line }
}

// Each side leaves out its last point, since the next one starts with it.
pub spec fn ring_of(contents: Index, trees: [u8], cutoff: Cutoff, sides: [Side]) -> [Point] {
  sides.flat_map(side => {
    line = line_of(contents, trees, cutoff, side)
    line[..line.size - 1]
  })
}
