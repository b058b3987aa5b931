// Restores a large region at full detail. Every ring's size is known then, so it can be filled in
// any order. Each border is decoded once and copied to the rings that follow it, and the file is
// read in waves, so that little more than the answer is ever in memory.

import parallel
import cpu/simd
import cpu/simd512

import ./borders { Side }
import ./cutoff { Cutoff }
import ./drawing { line_of }
import ./index { BadFile, Route, Index, Region }
import ./reader { Fetched, Reader }
import ./refining
import ./shapes { District, Point, Ring, zero }
import ./source { Job, Source }
import ./tracing { Reading }
import ./tree { Line }

// A wave has at least this many points, and a core takes a small part of one at a time. Each wave
// looks at every side, so there's a limit on how many there are.
const least_wave = 1 << 19
const max_waves = 32
const parts_in_wave = 16

// Whether these districts have enough points to pay for a look at each of the file's borders, and
// to fill a wave.
pub fn is_worthwhile(contents: Index, numbers: [u32], speck_size: Size) -> Bool {
  large = max(least_wave, contents.borders.size)
  contents.full_size(numbers, speck_size, large) > large
}

// `region` has the sides of the districts with these numbers, apart from those of their specks.
pub fn districts<S: Source + Owned>(
  file: Reader<S>,
  numbers: [u32],
  region: Region,
  speck_size: Size,
  least_points: Size = least_wave,
) -> List<District> fails BadFile | S.Failure {
  contents = file.index
  (wanted, starts) = lay_out(contents, region)
  cuts = divide(wanted, starts, max(least_points, starts[contents.borders.size] / max_waves))
  waves = List.filled_by(cuts.size - 1, k => wanted[cuts[k]..cuts[k + 1]])

  orders = parallel.map(
    waves,
    wave => reader.order_for(contents, Region { runs: [wave] }, 0, file.page_size),
  )

  // A source that isn't read in pages may be far away, and is asked for everything at once.
  is_piecemeal = file.page_size > 1 and waves.size > 1
  fetched = file.fetch(if is_piecemeal { Region { runs: [waves[0]] } } else { region }, 0)

  // Otherwise a damaged index could claim any amount of memory for a ring.
  if is_piecemeal { file.check_size(orders) }

  blank = numbers.map(number => without_points(contents, number, speck_size))
  var work = Work {
    contents,
    numbers,
    speck_size,
    starts,
    wave: [],
    reading: in_full(fetched),
    answer: blank,
  }

  for k, wave in waves {
    work.wave = wave
    if is_piecemeal and k + 1 < waves.size {
      next = file.fetch_during(orders[k + 1], edit work)
      work.reading = in_full(next)
    } else {
      work.pour()
    }
  }

  if work.is_damaged { fail :damaged }
  var answer = take work.answer
  answer.parallel_each((i, edit district) => {
    contents.each_kept(numbers[i], speck_size, (k, route) => {
      edit points = district.rings[k].points
      points = borders.with_repeats(points.take(), route.is_closed, contents.repeats[route.repeats])
    })
  })

  answer
}

fn in_full(take fetched: Fetched) -> Reading { Reading { fetched, cutoff: Cutoff.after_all() } }

// An answer that's being filled in, and the next wave to pour into it.
type Work {
  contents: read Index,
  numbers: [u32],
  speck_size: Size,
  starts: [Int],
  wave: [Side],
  reading: Reading,
  answer: List<District>,
  lines: List<Point> = [],
  is_damaged: Bool = false,
}

Work is Job {
  fn run(edit self) { @pour() }
}

fn without_points(contents: Index, number: Int, speck_size: Size) -> District {
  var rings = List<Ring>()
  rings.reserve_exact(contents.routes_of(number).size - contents.speck_count(number, speck_size))
  contents.each_kept(number, speck_size, (_, route) => rings.push(Ring {
    points: [],
    is_hole: route.is_hole,
  }))

  District { name: contents.names.key_at(number), rings }
}

// Returns the region's borders in order, and where each border of the file would start if those
// were laid end to end, with both of their ends. One more start follows the last border.
fn lay_out(contents: Index, region: Region) -> (List<Side>, List<Int>) {
  var is_wanted = List.filled(contents.borders.size, false)
  for sides in region.runs {
    for side in sides { is_wanted[side.border] = true }
  }

  var wanted = List<Side>(), starts: List<Int> = [0]
  for border in 0..contents.borders.size {
    if is_wanted[border] {
      wanted.push(Side { border: u32(border), is_reversed: false })
    }

    starts.push(
      starts[border] + if is_wanted[border] { contents.inner_points(border) + 2 } else { 0 }
    )
  }

  (wanted, starts)
}

// Returns the bounds of groups of these borders. Each but the last has at least `points` points.
fn divide(wanted: [Side], starts: [Int], points: Int) -> List<Int> {
  var cuts = List<Int>(), next = 0
  for i, side in wanted {
    if starts[side.border] < next { continue }
    cuts.push(i)
    next = starts[side.border] + points
  }

  cuts.push(wanted.size)
  cuts
}

// Decodes the wave's borders into `lines`, and copies them to the rings that follow them.
fn Work.pour(edit self) {
  contents = @contents
  (numbers, speck_size, starts, wave) = (@numbers, @speck_size, @starts, @wave)
  reading = @reading
  (first, last) = (wave[0].border, wave[wave.size - 1].border)
  (base, size) = (starts[first], starts[last + 1] - starts[first])
  @lines.grow_to(size, zero)
  cuts = divide(wave, starts, size / parts_in_wave)
  bounds = cuts.map(cut => if cut < wave.size { starts[wave[cut].border] - base } else { size })
  parallel.parts(edit @lines, bounds, (k, edit part) => {
    decode(contents, wave[cuts[k]..cuts[k + 1]], reading, edit part)
  }) catch _ {
    @is_damaged = true
  }

  decoded = Decoded { first, last, points: @lines, starts }
  @answer.parallel_each((i, edit district) => {
    if not contents.all_sides_of(numbers[i]).any(side => decoded.has(side)) { return }
    contents.each_kept(numbers[i], speck_size, (k, route) => {
      fill_ring(contents, route, decoded, edit district.rings[k].points)
    })
  })
}

// Writes the borders end to end, each from its start.
simd fn decode(contents: Index, wanted: [Side], reading: Reading, edit out: [Point]) fails BadFile {
  claim terminates
  claim every trees: List<u8> {
    if succeeds and reading.is_from(contents, trees) {
      lines_of(contents, trees, reading.cutoff, wanted).is_prefix_of(out)
    }
  }

  simd.enable_gathers()
  simd512.enable()
  var line = Line.new(), at = 0
  for done, side in wanted {
    invariant every trees: List<u8> {
      if reading.is_from(contents, trees) {
        out[..at] == lines_of(contents, trees, reading.cutoff, wanted[..done])
      }
    }

    border = contents.borders[side.border]
    tracing.decode(edit line, contents, side.border, reading)
    end = at + 1 + line.nodes
    (out[at], out[end]) = (border.start, border.end)
    if not line.join(border.start, border.end, false, edit out[at + 1..end]) { fail :damaged }
    at = end + 1
  }
}

spec fn lines_of(contents: Index, trees: [u8], cutoff: Cutoff, wanted: [Side]) -> [Point] {
  wanted.flat_map(side => line_of(contents, trees, cutoff, Side { ..side, is_reversed: false }))
}

// The points of the wanted borders from `first` to `last`.
type Decoded { first: u32, last: u32, points: [Point], starts: [Int] }

inline fn Decoded.has(self, side: Side) -> Bool { @first <= side.border <= @last }

// Copies in the sides that are in this wave. A ring gets its memory when it's first needed, and
// starts where the original did.
simd fn fill_ring(contents: Index, route: Route, decoded: Decoded, edit ring: List<Point>) {
  claim terminates

  var at = Int(route.lead)
  for side in contents.sides_of(route) {
    count = contents.inner_points(side.border) + 1
    if decoded.has(side) {
      if ring.is_empty() {
        ring.reserve_exact(route.size + Int(route.is_closed))
        ring.grow_to(route.size, zero)
      }

      start = decoded.starts[side.border] - decoded.starts[decoded.first]
      line = decoded.points[start..start + count + 1]
      fit = min(count, ring.size - at)
      if side.is_reversed {
        shapes.copy_backward(edit ring[at..at + fit], line[count + 1 - fit..])
        shapes.copy_backward(edit ring[..count - fit], line[1..count + 1 - fit])
      } else {
        ring[at..at + fit].copy_from(line[..fit])
        ring[..count - fit].copy_from(line[fit..count])
      }
    }

    at += count
    if at >= route.size { at -= route.size }
  }
}
