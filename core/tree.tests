import ./samples { path }

data Encoded { chunks: List<Chunk>, bytes: List<u8> }

fn encode(border: [Point], bends: [Bend]) -> Encoded {
  var encoder = Encoder.new()
  encoder.add(border, bends)
  Encoded { chunks: encoder.chunks, bytes: encoder.bytes() }
}

fn ranked(border: [Point], pins: Size) -> List<Bend> {
  var ranker = ranking.Ranker.new()
  ranker.rank(border, pins)
  ranker.bends().list()
}

// Nodes are decoded a row at a time if enough bytes follow them, and otherwise one by one.
fn decoded(border: [Point], tree: Encoded, nodes: Size, is_reversed: Bool) -> List<Point> {
  var line = Line.new(), at = 0
  bytes = tree.bytes + List.filled(if is_reversed { 0 } else { row_reach }, 255)
  for chunk in tree.chunks {
    line.decode(chunk, bytes[at..], min(chunk.count, nodes - line.nodes))
    at += chunk.byte_size()
  }

  expect at == tree.bytes.size
  var points = List.filled(line.nodes, zero)
  expect line.join(border[0], border[border.size - 1], is_reversed, edit points)
  points
}

test "a tree of one node has the bits that were worked out by hand" {
  border = path([0, 0, 4, 6, 8, 0])

  // The rank is 6, so the layer is 3, and two bits hold the rest of it. The gap is 0, in one bit.
  // The offset from (4, 0) is (0, 6), whose codes are 0 and 12, in four bits each.
  expect encode(border, ranked(border, 0)) == Encoded {
    chunks: [Chunk { count: 1, layer: 3, gap_width: 1, offset_width: 4 }],
    bytes: [0b0_0000_0_10, 0b110],
  }
}

test "every prefix decodes to its own points, in order" (
  start: Point,
  middle: List<Point>,
  end: Point,
  is_pinned: Bool,
) {
  border = [start].list() + middle + [end].list()
  bends = ranked(border, Int(is_pinned))
  tree = encode(border, bends)
  expect Tree { chunks: tree.chunks, bytes: tree.bytes }.bends() == bends
  for nodes in 0..=bends.size {
    inner = bends[..nodes].map(bend => bend.at).sorted().map(at => border[at])
    expect decoded(border, tree, nodes, false) == inner
    expect decoded(border, tree, nodes, true) == inner.reversed()
  }

  var at = 0, earlier = 0
  for chunk in tree.chunks {
    for n in 0..chunk.count {
      expect chunk.rank_of(tree.bytes[at..], n) == bends[earlier + n].rank
    }

    (at, earlier) = (at + chunk.byte_size(), earlier + chunk.count)
  }
}

test "a node can't split a segment that comes after it" {
  var line = Line.new(), points = List.filled(1, zero)
  bytes = List.filled(each(1, row_reach), u8(1))
  line.decode(Chunk { count: 1, layer: 0, gap_width: 1, offset_width: 0 }, bytes, 1)
  expect not line.join(zero, Point { x: 8, y: 0 }, false, edit points)
}
