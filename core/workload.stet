// Divides a step of packing among the cores.

// A batch has enough points to be worth a core's while.
const least_batch = 4096

// Returns the bounds of up to about `most` batches of the numbers below `count`, with about as many
// points in each.
pub fn batches(count: Int, most: Int, points_in: fn(Int) -> Int) -> List<Int> {
  sizes = List.filled_by(count, points_in)
  least = max(least_batch, sizes.sum() / most)
  var cuts = List<Int>(), filled = least
  for number, size in sizes {
    if filled >= least {
      cuts.push(number)
      filled = 0
    }

    filled += size
  }

  cuts.push(count)
  cuts
}
