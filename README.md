# onemap

onemap is a Stet package for drawing one map at many sizes. You pack the outlines of your districts, such as counties or wards, into a file. From that file you can get any of them with just the points that a thumbnail, a phone map or a full page needs, without reading the rest.

Neighboring districts always have the same points along the border that they share, so no cracks open between them. More detail only adds points, and full detail gives back your original outlines. You can also get the outer edge of any group of districts, such as a state from its counties.

## Pack a map and draw it

Make a project, and add the package to it. In place of DIR, write the path of the folder that this file is in.

```sh
stet new maps tool empty
cd maps
stet add DIR desk/onemap
```

Put this program in src/main.stet. It packs two districts, saves the file, opens it from disk, and draws it at two sizes. The package returns points, and the program turns them into SVG.

```stet
import io
import desk/onemap { Bounds, District, Point, Ring }

fn district(name: Str, corners: [(i32, i32)]) -> District {
  District { name, rings: [Ring { points: corners.map(((x, y)) => Point { x, y }) }] }
}

fn main() {
  // Pack the map and save it. You only have to do this once.
  border: List<(i32, i32)> = [(10_000, 0), (13_000, 4000), (11_520, 7000), (10_000, 10_000)]
  io.save("map.onemap", onemap.pack([
    district("West", border + [(0, 10_000), (0, 0)]),
    district("East", border + [(20_000, 10_000), (20_000, 0)]),
  ]))

  // Open it from disk, which reads only its index.
  atlas = onemap.open(io.open("map.onemap"))
  names = atlas.names()
  Bounds { low, high } = atlas.bounds(names) else return
  (width, height) = (Int(high.x) - low.x, Int(high.y) - low.y)

  for pixels in [120, 1400] {
    // Nobody can see an error of half a pixel, so ask for no more points than that needs.
    map = atlas.outlines(names, :tolerance(width / pixels / 2))

    var path = "", count = 0
    for ring in map.districts.flat_map(each => each.rings) {
      // The map's y points up, and an SVG's points down.
      corners = ring.points.map(point => "{Int(point.x) - low.x},{Int(high.y) - point.y}")
      path.add("M{corners.join(" ")}Z")
      count += corners.size
    }

    picture = """
      <svg xmlns="http://www.w3.org/2000/svg" width="{pixels}" viewBox="0 0 {width} {height}">
        <path d="{path}" fill="none" stroke="black" stroke-width="{width / pixels}"/>
      </svg>
      """
    io.save("map-{pixels}.svg", picture)
    Console.print("map-{pixels}.svg has {count} points")
  }
}
```

The package can only read a file if you grant it that. So add the line `may use files.read` below its entry, which `stet add` put at the end of package.stet. Then let your own code save its files, and run the program.

```sh
echo '  may use files.read' >> package.stet
stet needs src/main.stet --fix
stet run
```

The smaller picture leaves out a bend in the shared border that's too slight to see.

```text
map-120.svg has 10 points
map-1400.svg has 12 points
```

For a larger example, run `stet build demo/main.stet -o tmp/demo && tmp/demo` in this folder. It draws a made-up country at three sizes, in tmp/. To work on the package itself, start with [core/README.md](core/README.md).

## Calls

| Call | What it does |
|-|-|
| `pack(districts)` | Returns a file's bytes. Rings may run either way, and may repeat their first point at the end. Mark a hole with `is_hole`. |
| `add_missing_points(districts)` | Adds each point that one outline has on a shared edge and its neighbor doesn't, as at a T. `pack` refuses a map that has such a point missing. |
| `open(source)` | Reads the file's index, and returns an Atlas. The source is an `io.File`, or your own type that `is Source`. |
| `open_bytes(bytes)` | Does the same for a file that's in memory, and needs no grant. |
| `atlas.outlines(names, detail)` | Returns those districts. |
| `atlas.outer_edge(names, detail)` | Returns the rings around the group, without its inner borders. When y points up, outer rings run counterclockwise and holes run clockwise. |
| `atlas.names()`, `names_in(window)`, `bounds(names)` | Help you to choose a region and a scale, from the index alone. |

### Choosing the detail

| Detail | What's drawn |
|-|-|
| `:full` | The original rings, point for point. |
| `:tolerance(t)` | The points that keep the whole original within t units of the drawing. |
| `:budget(n)` | The most important points, up to n in the whole answer. A point counts once for each ring that has it. |
| An earlier answer's `detail` | The same points as that answer, wherever the two share a border, and the same specks left out. |

To draw one answer on top of another, ask for the first one's `detail`, since two requests with budgets of their own need not agree.

At any detail, a ring keeps at least three points, and all of its junctions, which are where outlines meet or part. A ring that has an area keeps one, and runs the way that it did, so a thin district or gap keeps a few more points. If a budget is too small for all of those, the request fails with `budget_too_small`, and says how many it needs.

### Leaving out specks

On a small map, islets and ponds look like dirt. To leave them out, give `outlines` or `outer_edge` a `speck_size`, in the coordinates' units.

```stet
// Leave out what's under two pixels across.
pixel = width / pixels
map = atlas.outlines(names, :tolerance(pixel / 2), speck_size: 2 * pixel)
if map.left_out > 0 { Console.print("Small islands not shown") }
```

A ring is a speck if its width and its height are both less than the size. But these rings always stay:

- A ring that has a point in common with another, or has any other junction. An enclave and the hole that it exactly fills count as one ring, and go or stay together.
- A district's largest ring by area, among those that aren't holes. So no district disappears.
- A ring around one that stays, whichever district that belongs to.
- An islet that two districts both list. So in a file with both counties and their states, the islets that both list are never specks, though their ponds can be.

Specks aren't read, and cost a budget nothing. An answer's `left_out` is how many more rings it would have with no size. Its detail carries the size, and keeps it whatever other size a later request gives. `:full` ignores the size.

### Fitting a budget

On a ragged coast, even the coarsest drawing can be over a budget. Ask to `fit`, and the request finds a speck size for itself.

```stet
map = atlas.outlines(names, :budget(1000), fit: true)
edge = atlas.outer_edge(names, map.detail)  // The detail carries the size that was found.
```

If the budget is enough already, asking changes nothing. Otherwise the answer is the coarsest drawing, at the smallest size for which that's within the budget. If no size is enough, the request fails with `budget_too_small`, and the least budget that could be fitted.

### Reading in pages

A source is asked for just the bytes that a request needs. For fewer and larger reads, give `open` or `open_bytes` a `page_size`, such as 4096. Pieces that are less than a page apart are then read in one call, with whatever lies between them. The answers are the same, and scattered borders on disk can come twice as fast.

## Speed

Packing, opening and large requests use several cores. On four, a map of 13.5 million points packs to 29 MB in about 0.1 s. Opening it or drawing it coarsely takes under a millisecond, and drawing all of it in full takes about 20 ms. The benchmarks are in bench/.

## Limits

**Maps**

- Coordinates are i32s, so project and scale yours first. Neighbors share a border only where their coordinates are exactly equal, and nothing is snapped.
- `pack` refuses a ring with fewer than three points apart from repeats, two districts with one name, and a map of 2^32 points or more. It accepts districts that overlap, and rings that cross themselves.

**Drawings**

- Simplified borders can cross each other where they run closer than the tolerance, so an island in a bay can end up on the mainland.
- The rings of a group's edge are only sure to keep their direction if no ring in the map crosses itself or another. Rings may touch, as they do where a traced raster's pixels meet at a corner, but one that passes through another at a shared point crosses it.
- They also need the group's own districts not to overlap, and the file's only overlaps to be districts that repeat another, or that are exactly several others put together. So one file can have counties, their states, and a city that's all of its county.
- `outer_edge` doesn't merge districts that overlap, and doesn't say which outer ring a hole is in.
- Where many very thin districts lie side by side, they can keep several percent of their points at any detail, which raises the smallest budget.
- A fitted answer doesn't spend what's left of its budget, since a larger budget would have to take those points away again to pay for more rings. To have finer borders in place of the islets, give a larger `speck_size`.
- A tolerance may keep a few more points than it needs on a border whose tree of points is more than 128 deep, such as a spiral. On a long, thin border that curves smoothly, a point that keeps a ring from turning over may stay until 1.42 times the tolerance that it needs.
- Distances are worked out in floating point, so on a map billions of units wide, a tolerance can be exceeded by about a hundred-thousandth of a unit.

**Reads and memory**

- Points are stored in layers, with the coarsest first, so the start of a file is enough for a coarse map of everything. A request may read all of its last layer, which spans a factor of two in tolerance. So a budget can read far more than it draws where a long border's points are equally important, as a staircase's are.
- Pages can read many times the bytes that are needed. But without them, a large request at full detail holds all the bytes that it needs at once.

**Time to pack**

- A map of nothing but thin districts takes up to 2.6 times as long as it otherwise would, and more if they lie side by side, since those are done on one core. Many very steep, thin strips take about 2 s for each million points, or up to 100 times as long as wide ones.
- Finding the specks usually adds a tenth or less. It may add half, even with 100,000 islets, and on one core packing may take 1.8 times as long.

**Maps and files from strangers**

- Don't take them. A map or a file that's made to collide in the hash tables can make `pack` or `outer_edge` very slow.
- The file has no checksum, so damage can give wrong points.
- A small forged file can describe billions of points. A budget keeps a request's memory in proportion to that budget and the file, and no other detail does.

## Older files

A file from an older version of this package still opens, and draws as it did. An older version can't open a file that's packed now. Pack your map again in these cases:

- **The file is from before specks.** A request that would leave them out fails with `too_old_for_specks`, even if the map has no small rings. So does one that asks to fit, unless its budget is enough as it is, and even if no size would be.
- **The file is from before rings kept their direction.** Its thin rings can go flat or turn over. So can a hole in a group's edge in some later files, if districts repeat or unite others, if a ring touches itself, or if a district is cut into pieces by holes that touch each other or its outer ring.

## What's proved, and what's only tested

Drawing from a file is largely proved, and packing is mostly only tested. If the file is right, it's proved that neighbors have the same points along a shared border, that junctions are kept, and that a finer detail never removes a point. It's also proved that no bytes can make `open_bytes` panic or hang.

It's only tested that `pack` writes the right file, that full detail restores the original, that a drawing is within its tolerance, that a group has the right edge, and that no ring goes flat or turns over.

### Proved

The proofs take the file at its word about its junctions, its shared borders, its specks, and its points' ranks (how important they are) and their order. The proofs about answers and reads say nothing of a call that fails. Those about an answer's rings leave out `outlines` when it gives them as they were packed, as it does at `:full` or for a budget that covers them all.

- **At a given detail, a border is always drawn the same way,** whatever else is requested, and on one core or several. A ring that's drawn keeps its junctions.
- **A finer detail never removes a point from a ring that's drawn.** A smaller tolerance is finer, and of any two details, one is at least as fine as the other. That a larger budget reaches a finer detail is only tested.
- **A tolerance keeps just the points that are ranked above it,** and those that are always kept.
- **A group's edge never follows a border in both directions,** unless the file wrongly says that only one ring follows it.
- **Encoding a border in bits loses nothing,** whatever the coordinates, if it was ranked correctly.
- **A speck size leaves out just the rings that are marked as smaller,** so a smaller size only adds rings. The others keep their order and their points. `left_out` counts the ones that go, and the answer's detail carries the size. An enclave and its hole go or stay together if the file has them as one border.
- **`pack` never marks all of a district's rings as specks,** or a border of a ring in which it found a junction.
- **Fitting gives the coarsest drawing at the smallest size that's enough,** or keeps the given size if that's enough already. Its search only fails if the file is too old, or if no size is enough, and then it names the least budget that would do.
- **The reads that are planned for some borders have only those borders' bytes,** or the pages that hold them, down to the layer that's needed. For the whole map, the proof only says that nothing past that layer is read. Choosing the borders and passing the page size along are only tested.
- **A tolerance or an earlier answer's detail reads no deeper than the last layer from which it could keep a point.** Half of a tolerance would keep every point of that layer. How deep a budget goes is only tested.
- **`open_bytes` neither panics nor hangs, whatever the bytes are,** and `open` reads the index with the same code. `names_in`, `bounds` and decoding a border's points don't panic either. Planning a request's reads, choosing a budget's points, finding a group's edge and tracing rings all come to an end.

### Checked on every call

A request fails with `damaged` if a budget's last layer has its ranks out of order. The other checks can only be broken by a bug, which would panic:

- An answer is within its budget, its points have been read before they're used, and the reading stopped at the layer where the detail does.
- While `pack` ranks a thin ring's points again, it never leaves that ring without area, and doesn't go round in circles.
- The indexes and sums that aren't proved safe are in range. `stet review --guards` lists them.

### Only tested

Everything else is tested, on generated maps whose rings may be thin, touch, cross and repeat. The tests use plain, exact geometry that shares no code with the package. Beyond the promises above, they check these things:

- A sound map, file or request is never refused, and onemap.stet passes each request and answer along unchanged.
- Files, answers, specks, fitted sizes and reads are exactly those of slow, plain versions. Where a ring would turn over, those are given `pack`'s own ranks, which may only have risen. Otherwise a tolerance keeps the points that the textbook Douglas-Peucker method does.
- A damaged or forged file causes no panic in a request, and can't make one with a budget take memory out of proportion. A disk that fails or a read that comes back short causes no wrong answer.
- Packing comes to an end, even for millions of points, spirals, 100,000 islets and thin strips in any order. Long, thin zigzags take at most 60 times as long as wide ones.
- The example above runs as shown, and programs that import the package can be released.
