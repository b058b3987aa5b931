# Reviews

## 2027-01-09, at 3ecb2e1

### Bug: a hole in a group's edge can go flat or turn over, where two rings each touch themselves at one point

Pack these three districts, each of one ring. They tile a rectangle but for one corner. None overlaps another, and no ring crosses itself or another. A and B each pass (30,10) twice, where their squares meet diagonally, as on a chessboard. Tracing a raster gives such rings, if diagonal pixels count as connected.

- A: (10,10) (20,12) (30,10) (30,0) (40,0) (40,10) (30,10) (30,20) (10,20)
- B: (0,0) (10,0) (10,10) (10,20) (30,20) (30,10) (20,12) (20,0) (30,0) (30,10) (40,10) (40,30) (0,30)
- C: (10,0) (20,0) (20,12) (10,10)

Then ask for `outer_edge(["B", "C"], :tolerance(10))`.

**The right answer** has a hole that runs clockwise, as it does at full detail, where its area is -180. Rule 10 in NOTES.md says so, and so does README.md: "If districts don't overlap and rings don't cross, any group's outer rings run counterclockwise and its holes clockwise".

**The program** gives the hole (10,10) (30,10) (20,12), which runs counterclockwise, with an area of +20, and lies outside the true hole. With (20,10) in place of (20,12) in all three rings, it gives (10,10) (30,10) (20,10), which has no area. The order of the names makes no difference. If A is given as two rings, split at (30,10), both answers are right.

On 228,000 random rasters of three districts, from 3 to 7 pixels a side, that were traced with diagonal pixels connected, 1,928 holes or outer rings went wrong, over three groups and five tolerances each. None did on 438,000 that were traced with diagonal pixels apart, or split into simple rings.

### For the owner to decide

README.md or NOTES.md names each of these, so none is counted as a bug.

- **A fitted answer can use almost none of its budget.** Take a round mainland of 5,000 points and 400 islets that are squares of 10. Fitting a budget of 1,000 gives 3 points in all: the mainland as a triangle. With `speck_size: 11` the same rings go, and the mainland gets 1,000 points. This is the open question in NOTES.md. Spending the rest wouldn't help where the islets all differ in size: with squares of 10 to 409, 332 islets stay, and the mainland is still a triangle.
- **Damage usually gives wrong points without warning,** since there's no checksum. Of 3,951 single flipped bits in a file of 28 KB, 2,853 gave a wrong map at full detail, 264 were refused, and the rest changed nothing.
- **A budget that covers a small district answers with the detail `:full`.** A request that reuses it gets every point of any other district, and its `speck_size` is ignored. A budget of 10 for a square, and then its detail at size 50 for a coast, gave all 5,004 points, with an islet of 10 among them.
- **Islets that touch each other never go.** A mainland and two squares of 2 that share a corner can't be fitted to fewer than 9 points.
- **An island in a bay can end up on the mainland.** It did with a bay 50 deep, at a tolerance of 60.

### What else was tried, and was right

All of it went through a separate program that imports the package, and was checked by exact geometry that shares no code with it.

- About 18,000 generated maps of squares and triangles, stretched and sheared until thin, with holes, enclaves, nested islands, repeated points and rings that run either way. In 11,000 of them, points that were in line were dropped, and the map was mended by `add_missing_points`. Each was checked for full detail, shared borders, junctions, tolerances, growing budgets, rings' directions, groups' edges, specks and their counts, and fitting on both sides of each size's least budget. One showed the bug above.
- 26 maps of up to 1.9 million points that were meant to be slow: thin spirals, rivers and combs, slivers, contour bands, rasters, radial reefs and overlapping districts. None took 0.6 s to pack, or 15 ms to answer.
- No districts, a district with no rings, the ends of the i32 range, and a budget, a tolerance and a size of 2^56.
- A file that's opened through a link, and then renamed over, cut short or overwritten in place. The first went on answering from the old map. The others gave its answers or failed, though with no checksum an overwrite needn't be noticed.

## 2027-01-09, at 74d11d6

This one looked where the review above didn't. The code is the same, so that review's bug is still open.

### Bug: a program that opens a map can't be released

In a new project, run `stet add DIR desk/onemap`, make README.md's first example src/main.stet, and run `stet release`.

**The right answer** is a released program. SPEC.md asks for "a package that other programs import", and this is the package's own example.

**The program** builds and runs with `stet build`, but the release is refused, and the project's `stet prove` fails in the same way:

    release: FAILED: callers have yet to meet the `proved require` at deps/desk.onemap/core/opening.stet:105.

A `main` of just `_ = onemap.open_bytes([])` is enough, and so is one that calls `open` on a file. One that only calls `pack` is released. `--thorough` doesn't help. The package's own `stet prove` and `stet release` pass, as does `stet prove deps` in the importing project, so the gate doesn't show it. This was with stet 20270105-b000e3838. The prover's example is a shelf in a file with no borders, which the code never asks for, so the toolchain may have a part in it.

### Bug: `pack` doesn't finish on 100 thin strips of 10 points each

Take these two lines, and repeat them every 5 units up, so that line k + 2 is line k with 5 added to each y:

- Line 0: (0,0) (7,2) (8,-9) (13,4) (14,-3)
- Line 1: (0,3) (7,6) (8,-5) (13,6) (14,-2)

District k has one ring, which is line k and then line k + 1 backward. Pack districts 0 to n - 1, in that order. The rings are simple, and none overlaps another.

**The right answer** takes about a millisecond, as 68 of these districts do if they're listed backward or shuffled. README.md says that thin districts side by side take "from 3 to 28 times" as long as they otherwise would.

**The program** takes twice as long for every two more districts:

| n | 40 | 60 | 70 | 76 | 100 |
|-|-:|-:|-:|-:|-:|
| `pack` | 1 ms | 0.15 s | 4.6 s | 39 s | stopped after 10 minutes |

It's rare. It was found in 1 of 240,000 random maps whose strips repeat a pattern, and then made smaller. Those strips were a few units wide. This map is quick with every coordinate 1,000 times as large, and a search at that scale found no other. Strips that don't repeat were quick too, up to 100,000 of them.

### Bug, minor: `pack` takes minutes on three long, thin zigzags side by side

Line k has the points (i, 200 × i × (i mod 2) + 2k), for i from 0 to 999,999. Districts 0, 1 and 2 lie between lines 0 to 3, as above. That's 6 million points.

**The right answer** takes seconds, by the same sentence of README.md. With the lines 100,000,000 apart in place of 2, it takes 0.3 s, and district 0 alone takes 0.9 s.

**The program** takes 109 s. With half of the points it takes 34 s, and with a quarter 10 s. A real map is unlikely to have this shape, but it's test/large.stet's "thin combs side by side", only steeper and longer.

### For the owner to decide

- **A district that's listed twice can turn over a hole in the edge of a group that has only one of the two.** README.md's promise is only for maps with no overlaps anywhere, so this isn't counted as a bug. But a desk may well pack counties and their states in one file, and that has no promise either. It happened once in 62,500 small maps that had a repeated county, two states or a whole country on top of their counties. The hole was right once the repeat was taken out.

### What else was tried, and was right

All of it went through separate programs that import the package.

- On those 62,500 maps, every group of counties had just the right edges at full detail.
- The bug in the review above didn't spread. On 820,000 rasters with their corners moved, no ring of any group's edge turned over at three tolerances. In those, only one district was traced with diagonal pixels connected, or none was.
- About 5,000 maps of one to three thin strips, with 60,000 points in each line, that follow saws, waves, steps and curves. All packed within 1.3 s. The slowest led to the zigzags above.
- A file of 4.5 GB, with 429 million points, was restored exactly from disk, with pages of 0, 1, 4,096 and 2^56.
- 64 tasks that made requests of one open file got the answers that they do in turn. A source that returns extra bytes gave the right map.
- A folder, /dev/null, /dev/zero and a text file are each refused with a fitting message. `add_missing_points` leaves rings of no points or one alone, and `pack` refuses the first.
