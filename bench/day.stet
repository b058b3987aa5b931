// Times a graphics desk's day: a map of counties is packed and saved, and 100 jobs draw from it.
// The arguments are how many days to run, the width of a county in the map's units, and the size of
// the pages that the file is read in.
//
// The times go to standard error. Standard output has a digest of one day's answers, so that
// `stet profile` can check that two builds agree.

import io
import onemap { Atlas, Bounds, Detail, District, Point, Ring }
import random

import ./counties

const jobs = 100
const close_ups = 20

// A state is 6 counties wide and 10 high.
const state_columns = 6
const state_rows = 10

type Part = pack | save | open | maps | states | close_ups | full

// Adds up the time that each part of the day takes, and what it draws.
type Tally { times: [Duration; 7] = [0s; 7], digest: u64 = 0, since: MonotonicTime }

// Charges the time since the last call to this part.
fn Tally.finish(edit self, part: Part) {
  now = Clock.monotonic()
  @times[Int(part)] += now - @since
  @since = now
}

// It only looks at one point of each ring, so that the package's time is what's measured.
fn Tally.draw(edit self, rings: [Ring]) {
  for ring in rings {
    middle = ring.points[ring.points.size / 2]
    @digest = @digest *% 31 +% u64.wrap(ring.points.size + Int(middle.x) + Int(ring.is_hole))
  }
}

fn Tally.draw_map(edit self, atlas: Atlas<io.File>, names: [Text], detail: Detail) -> Detail {
  map = atlas.outlines(names, detail)
  for district in map.districts { @draw(district.rings) }
  map.detail
}

fn half_pixel(window: Bounds, pixels: Int) -> Detail {
  :tolerance((Int(window.high.x) - window.low.x) / pixels / 2)
}

fn run_job(number: Int, path: Path, page_size: Size, states: [List<Text>], edit tally: Tally) {
  atlas = onemap.open(io.open(path), page_size)
  names = atlas.names()
  whole = atlas.bounds(names) else panic("the map has counties")
  tally.finish(:open)

  details = [Detail.budget(60_000), half_pixel(whole, 360), half_pixel(whole, 2400)].map(
    detail => tally.draw_map(atlas, names, detail)
  )
  tally.finish(:maps)

  for detail in details {
    for state in states { tally.draw(atlas.outer_edge(state, detail).rings) }
  }

  tally.finish(:states)

  // A window of this size reaches about 30 counties.
  var rng = random.new(number)
  side = (Int(whole.high.x) - whole.low.x) / 14
  for _ in 0..close_ups {
    (x, y) = (rng.between(whole.low.x, whole.high.x - side), rng.between(0, whole.high.y - side))
    low = Point { x: i32(x), y: i32(y) }
    window = Bounds { low, high: Point { x: i32(x + side), y: i32(y + side) } }
    _ = tally.draw_map(atlas, atlas.names_in(window), half_pixel(window, 1200))
  }

  tally.finish(:close_ups)
  if number % 10 == 0 {
    _ = tally.draw_map(atlas, names, :full)
    tally.finish(:full)
  }
}

fn make_states() -> List<List<Text>> {
  across = counties.columns / state_columns
  List.filled_by(across * (counties.rows / state_rows), state => {
    (left, bottom) = (state % across * state_columns, state / across * state_rows)
    List.filled_by(state_columns * state_rows, i => {
      counties.name_of(left + i % state_columns, bottom + i / state_columns)
    })
  })
}

// Making the map takes more memory than the day does, so it's kept in tmp/ for the next run.
fn load_map(cell: Int) -> List<District> {
  path: Path = "tmp/counties-{cell}.onemap"
  if not io.exists(path) { io.save(path, onemap.pack(counties.make(cell))) }
  atlas = onemap.open(io.open(path))
  atlas.outlines(atlas.names(), :full).districts
}

fn main() -> u8 {
  (days, cell, page_size) = match Env.args().map(arg => arg.to_int()) {
    [] => (3, 1_000_000, 1)
    [some(count), some(width), some(page)]
      if count >= 1 and 10_000 <= width <= 30_000_000 and page >= 1 => (count, width, page)
    else => return io.report(2, "usage: day [DAYS COUNTY_WIDTH PAGE_SIZE]")
  }

  io.make_folders("tmp")
  (map, states) = (load_map(cell), make_states())
  var tally = Tally { since: Clock.monotonic() }
  for _ in 0..days {
    tally.digest = 0
    bytes = onemap.pack(map)
    tally.finish(:pack)
    io.save("tmp/day.onemap", bytes)
    _ = take bytes
    tally.finish(:save)
    for number in 0..jobs {
      run_job(number, "tmp/day.onemap", page_size, states, edit tally)
    }
  }

  points = map.sum(district => district.rings.sum(ring => ring.points.size))
  Console.print("{points.with_commas()} points, digest {tally.digest.hex(16)}")
  parts = Part.all.map(part => "{part.name} {(tally.times[Int(part)] / days).ms()}")
  Log.line("{(tally.times.sum() / days).ms()} ms a day: {parts.join(", ")}")
  0
}
