// Times the package on a made-up country. The arguments are how many districts wide it is, and the
// base-2 logarithm of the points in a border. The defaults are about as large as a detailed map of
// the counties of the United States.

import io
import onemap { Detail, District }

import ../demo/country

fn timed<T: Owned, E>(work: fn() -> T fails E) -> (T, Duration) fails E {
  start = Clock.monotonic()
  answer = work()
  (answer, Clock.monotonic() - start)
}

fn points_in(districts: [District]) -> Int {
  districts.sum(district => district.rings.sum(ring => ring.points.size))
}

// Prints the best of five runs of `work`, which returns how many of `unit` it made.
fn report<E>(title: Str, unit: Str, work: fn() -> Int fails E) fails E {
  runs = List.filled_by(5, _ => timed(work))
  (count, time) = runs.min_by(run => run.1) else panic("there were five runs")
  milliseconds = (time.float_seconds() * 1000.0).to_fixed(3)
  Console.print("{title.pad_end(30)} {milliseconds.pad_start(9)} ms  {count.with_commas()} {unit}")
}

fn main() -> u8 {
  (width, roughness) = match Env.args().map(arg => arg.to_int()) {
    [] => (56, 10)
    [some(side), some(bits)] if 1 <= side <= 10_000 and 0 <= bits <= 24 => (side, bits)
    else => return io.report(2, "usage: bench [WIDTH ROUGHNESS]")
  }

  districts = country.make(width, width, roughness, 1)
  Console.print(
    "{districts.size.with_commas()} districts, {points_in(districts).with_commas()} points"
  )
  (complete, completing) = timed(() => onemap.add_missing_points(districts))
  (bytes, packing) = timed(() => onemap.pack(complete))
  Console.print(
    "completed in {completing.ms()} ms, and packed in {packing.ms()} ms to {bytes.size.with_commas()} bytes"
  )

  io.with_temp_folder(folder => {
    path: Path = "{folder}/country.onemap"
    io.save(path, bytes, durable: false)
    report("open", "districts", () => onemap.open(io.open(path)).names().size)

    atlas = onemap.open(io.open(path))
    (all, one) = (atlas.names(), ["{width / 2},{width / 2}"].list())
    for (title, detail) in [
      ("tolerance 10,000", Detail.tolerance(10_000)),
      ("tolerance 1,000", :tolerance(1000)),
      ("a budget of a quarter", :budget(points_in(complete) / 4 + 20 * all.size)),
      ("full", :full),
    ] {
      report("all, {title}", "points", () => points_in(atlas.outlines(all, detail).districts))
    }

    report(
      "one district, tolerance 1,000",
      "points",
      () => points_in(atlas.outlines(one, :tolerance(1000)).districts),
    )
    report("one district, full", "points", () => points_in(atlas.outlines(one, :full).districts))
    report("outer edge, tolerance 1,000", "points", () => {
      atlas.outer_edge(all, :tolerance(1000)).rings.sum(ring => ring.points.size)
    })

    if atlas.outlines(all, :full).districts != complete { panic("full detail isn't the original") }
  })

  0
}
