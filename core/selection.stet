// Works out which sides a request for outlines draws, once its specks are left out.

import ./borders { Side }
import ./index { Index, Region }

// Some districts at a speck size. `left_out` counts their specks, and `trimmed` has the sides that
// are left to each district that has any.
pub type Selection {
  pub readonly numbers: [u32],
  pub readonly left_out: Size,
  trimmed: Map<u32, List<Side>>,
}

// How many of these districts' rings are left out at this size.
pub spec fn specks_in(contents: Index, numbers: [u32], speck_size: Int) -> Int {
  numbers.sum(number => {
    contents.routes_for(number)
      .count(route => contents.leaves_out(contents.sides_for(route), speck_size))
  })
}

pub fn Selection.of(contents: Index, numbers: [u32], speck_size: Size) -> Selection {
  claim result.numbers == numbers and result.left_out == specks_in(contents, numbers, speck_size)

  left_out = numbers.sum(number => contents.speck_count(number, speck_size))
  Selection { numbers, left_out, trimmed: sides_without_specks(contents, numbers, speck_size) }
}

// It has a run of sides for each of the numbers.
pub fn Selection.region(self, contents: Index) -> Region {
  Region {
    runs: @numbers.map(number => {
      if @left_out > 0 and @trimmed.get(number) is some(sides) {
        sides[..]
      } else {
        contents.all_sides_of(number)
      }
    }),
    is_whole: @left_out == 0 and has_all(@numbers, contents.names.size),
  }
}

// A district's sides are listed once, however often it's named, or a small budget could take any
// amount of memory.
fn sides_without_specks(contents: Index, numbers: [u32], speck_size: Size) -> Map<u32, List<Side>> {
  var trimmed = Map<u32, List<Side>>()
  for number in numbers {
    if contents.speck_count(number, speck_size) == 0 or trimmed.has(number) { continue }
    var sides = List<Side>()
    contents.each_kept(number, speck_size, (_, route) => sides.extend(contents.sides_of(route)))
    trimmed[number] = sides
  }

  trimmed
}

// Whether every number below `count` is among these.
fn has_all(numbers: [u32], count: Size) -> Bool {
  if numbers.size < count { return false }
  var is_there = List.filled(count, false)
  for number in numbers { is_there[number] = true }
  not is_there.has(false)
}
