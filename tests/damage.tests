import leb128
import onemap { Detail }
import random

import ../core/samples { district, enclave, hole, square, twins }
import ../demo/country

// It has shared borders, a loop, a hole, specks, a point that's in line and both kinds of repeat.
const sample: List<u8> = onemap.pack(
  twins()
    + enclave().map(each => moved(each))
    + [district("Z", [0, 300, 5, 300, 9, 300, 9, 300, 9, 309, 0, 300])]
    + [
      onemap.District {
        name: "Y",
        rings: [square(50, 0, 400), hole(4, 9, 409), square(5, 60, 400)],
      },
    ]
)

fn moved(take original: onemap.District) -> onemap.District {
  var shifted = take original
  for edit ring in shifted.rings {
    for edit point in ring.points { point.x += 500 }
  }

  shifted
}

data Request { detail: Detail, speck_size: Size = 0, fit: Bool = false }

fn at_each_detail(budget: Size) -> List<Request> {
  [Detail.full, :tolerance(0), :tolerance(5), :budget(budget), :budget(budget + 2)].map(
    detail => Request { detail }
  )
}

const without_specks: List<Request> =
  [Detail.tolerance(0), :budget(27), :budget(1000)].map(detail => Request { detail, speck_size: 9 })

// The second budget is only enough for the sample's edge.
const fitted: List<Request> =
  [Detail.budget(27), :budget(14)].map(detail => Request { detail, fit: true })

const every_kind: List<Request> = at_each_detail(33) + without_specks + fitted

// Makes each request for the whole map's outlines and for its edge, and returns how many of those
// calls were answered.
fn answers(file: [u8], requests: [Request]) -> Int {
  atlas = onemap.open_bytes(file.list()) catch _ { return 0 }
  var count = 0
  for Request { detail, speck_size, fit } in requests {
    count += 2
    _ = atlas.outlines(atlas.names(), detail, speck_size, fit) catch _ { count -= 1 }
    _ = atlas.outer_edge(atlas.names(), detail, speck_size, fit) catch _ { count -= 1 }
  }

  count
}

test "the sample answers every request" {
  expect answers(sample, at_each_detail(33)) == 10
  expect answers(sample, without_specks) == 6
  expect answers(sample, fitted) == 3
}

test "no flipped bit causes a panic, and any in the header is refused" {
  for bit in 0..8 * sample.size {
    var file = copy sample
    file[bit / 8] ^= u8(1) << (bit % 8)
    count = answers(file, every_kind)
    if bit < 8 * 16 { expect count == 0 }
  }
}

test "no changed bytes cause a panic" (changes: List<(u16, u8)>) {
  var file = copy sample
  for (at, byte) in changes.first_items(4) { file[Int(at) % sample.size] = byte }
  count = answers(file, every_kind)
  if file == sample { expect count == 19 }
}

test "no huge number in the index causes a panic" {
  index_size = Int(sample.load_le64(8))
  for huge in [u64(1) << 32, (u64(1) << 38) - 1, u64(1) << 56, u64.max_value()] {
    var number = List<u8>()
    leb128.put(edit number, huge)
    for at in 16..16 + index_size {
      var file = concat([sample[..at], number, sample[at + 1..]])
      file.store_le64(8, u64(index_size + number.size - 1))
      expect answers(file, every_kind) <= 20
    }
  }
}

// Its index is long enough to be read by vectors, and so are its longer borders.
test "no changed bytes in a larger file cause a panic" (seed: u32) {
  var file = onemap.pack(country.make(7, 7, 4, 1)), rng = random.new(seed)
  index_size = Int(file.load_le64(8))
  expect index_size > 3000 and answers(file, at_each_detail(700)) == 10

  for _ in 0..rng.between(1, 4) {
    at = 16 + rng.below(if rng.chance(0.7) { index_size } else { file.size - 16 })
    for edit byte in file[at..min(at + rng.between(1, 4), file.size)] { byte = u8(rng.below(256)) }
    expect answers(file, at_each_detail(700)) <= 10
  }
}
