# onemap

A boundary file from which any region can be drawn at any detail. It cuts districts' outlines into shared borders, stores each border once, and packs its points in a refinement tree with the biggest bends nearest the root. A request reads only the borders that it draws, and only as deep as its tolerance or point budget requires.

Add it to your program with `stet add DIR desk/onemap`, where DIR is this folder.

```stet
import desk/onemap { District, Point, Ring }

fn district(name: Str, corners: [(i32, i32)]) -> District {
  District { name, rings: [Ring { points: corners.map(((x, y)) => Point { x, y }) }] }
}

fn main() {
  bytes = onemap.pack([
    district("West", [(0, 0), (100, 0), (130, 40), (112, 70), (100, 100), (0, 100)]),
    district("East", [(200, 0), (200, 100), (100, 100), (112, 70), (130, 40), (100, 0)]),
  ])

  atlas = onemap.open_bytes(bytes)

  // The large bend in the shared border stays, and the small one goes.
  west = atlas.outlines(["West"], :tolerance(5)).districts[0]
  Console.print("{west.rings[0].points.size} points")  // 5 points

  // To draw on top of a budget's answer, ask for the detail that it reached.
  map = atlas.outlines(atlas.names(), :budget(10))
  edge = atlas.outer_edge(["West", "East"], map.detail)
  Console.print("{edge.rings[0].points.size} points")  // 6 points
}
```

`stet build demo/main.stet -o tmp/demo && tmp/demo` packs a made-up country, and draws it from the one file as tmp/thumbnail.svg, tmp/phone.svg and tmp/page.svg.

## Calls

| Call | What it does |
|-|-|
| `pack(districts)` | Returns a file's bytes. Coordinates are i32s, so project and scale yours first. Rings may run either way, and may repeat their first point at the end. Mark a hole with `is_hole`. |
| `add_missing_points(districts)` | Completes a map that `pack` refuses because one outline has a point on a shared edge and its neighbor doesn't. |
| `open(source)`, `open_bytes(bytes)` | Reads the index, and returns an Atlas. A source is an `io.File`, for which package.stet has to grant this package `may use files.read`, or your own type that `is Source`. Either call can take a `page_size` (see [Bytes or pages](#bytes-or-pages)). |
| `atlas.outlines(names, detail)` | Returns those districts. It and `outer_edge` can take a `speck_size` (see [Specks](#specks)), and `fit` (see [Fitting a budget](#fitting-a-budget)). |
| `atlas.outer_edge(names, detail)` | Returns the rings around the group, without its inner borders. |
| `atlas.names()`, `names_in(window)`, `bounds(names)` | Choose a region and a scale, from the index alone. |

| Detail | What's drawn |
|-|-|
| `:full` | The original rings, point for point. |
| `:tolerance(t)` | The points that keep the whole original within t units of the drawing. |
| `:budget(n)` | The most important points, up to n in the whole answer, so a point counts once for each ring that has it. If even the coarsest drawing has more, it fails and says how many, unless it asks to `fit`. |
| An earlier answer's `detail` | The same points as that answer, wherever the two share a border, and the same specks left out. Separate requests with budgets of their own need not agree. |

Neighbors share a border where their coordinates are exactly equal, and nothing is snapped. Simplified borders can cross each other where they run closer than the tolerance, so an island in a bay can end up on the mainland.

A ring that has an area keeps one at every detail, and runs the way that it did. A group's outer rings run counterclockwise and its holes clockwise, when y points up, so long as:

- No ring crosses itself or another. Rings may touch themselves and each other, as they do where a traced raster's pixels meet at a corner. But if one passes through another at a point that they share, that's a crossing.
- The group's own districts don't overlap, and the file's only overlaps are districts that repeat another, or that are exactly several others put together. So one file can have counties, their states, and a city that's all of its county. Other overlaps are accepted, with no promise.

A thin district or gap keeps a few more of its points to that end, which count toward a budget and may raise the smallest one. Where many very thin districts lie side by side they can need more than a few: 1,500 winding strips, each about 3 units wide, kept 5% of their points.

Files that are already packed draw as they did. Pack a map again if districts in it repeat or unite others, if a ring touches itself, or if a district is cut into pieces by holes that touch each other or its outer ring. So too if its file is from before there was any promise about directions.

Don't take maps or files from strangers. The file has no checksum, so damage can give wrong points. A ring can follow one border many times, so a small forged file can describe billions of points. A budget keeps a request's memory in proportion to that budget and the file, and no other detail does. A map or a file that's made to collide in the hash tables can make `pack` or `outer_edge` very slow.

The format is described at the top of core/index.stet and core/tree.stet. The coarsest layers come first, so the start of a file is enough for a coarse map of everything.

A request may read all of its last layer, and a layer spans a factor of two in tolerance. So a tolerance reads no point that half of that tolerance wouldn't draw. A budget can read far more than it draws where a long border's points are equally important: on a staircase of a million points, a budget of 10 reads all 7 MB.

## Specks

Every islet and pond keeps three points at any detail, and on a small map they look like dirt. To leave them out, give a `speck_size` in the coordinates' units, along with a tolerance or a budget. Work it out from a pixel's width:

```stet
names = atlas.names()
whole = atlas.bounds(names) else return
pixel = (Int(whole.high.x) - whole.low.x) / 120  // The thumbnail is 120 pixels wide.

// Leave out what's under two pixels across.
map = atlas.outlines(names, :tolerance(pixel / 2), speck_size: 2 * pixel)
if map.left_out > 0 { Console.print("Small islands not shown") }

// The answer's detail carries the size, so the edge leaves out the same rings.
edge = atlas.outer_edge(names, map.detail)
```

A ring is left out if its width and its height are both less than the size, unless:

- It has a point in common with another ring, or has any other junction. An enclave and the hole that it exactly fills count as one ring, and go or stay together.
- It's its district's largest ring by area, among those that aren't holes. So no district disappears.
- A ring that stays is inside it, whichever district that belongs to.

That depends only on the map and the size. The other rings keep their order, and at a tolerance they have the points that they would with no size. Specks aren't read, and cost a budget nothing. A budget that covers all the other rings gives those as they were packed. An answer's `left_out` is how many more rings it would have with no size. Bounds and windows still go by the whole original.

`:full` is always the whole original, whatever size is given. An answer with a size has a `:reached` detail, even for a tolerance, and a request that's made with it keeps that size whatever other one is given. A file from before specks draws as it did, but a request to leave them out fails with `too_old_for_specks`, so pack it again. Older copies of this package can't open the new files.

### Fitting a budget

On a ragged coast, even the coarsest drawing can be over a budget. Ask to `fit`, and the request finds the speck size for itself:

```stet
map = atlas.outlines(atlas.names(), :budget(1000), fit: true)
if map.left_out > 0 { Console.print("Small islands not shown") }

// The answer's detail carries the size that was found, to any district.
edge = atlas.outer_edge(atlas.names(), map.detail)
```

If the budget is enough as it is, at any `speck_size` that you gave, asking changes nothing. Nor does it with any other kind of detail. Otherwise the answer is the coarsest drawing, at the smallest size for which that's within the budget. So rings that are equally large go together, those that always stay still do, and `left_out` counts the ones that went. `outer_edge` can ask too, and goes by the edge's own points.

Such an answer doesn't spend what's left of its budget, even if that would cover the rings that stay, since a larger budget would have to take those points away again to pay for more rings. To have finer borders in place of the islets, give a larger `speck_size`.

If no size is enough, the request fails with `budget_too_small`, and the least budget that could be fitted. A file from before specks answers if the budget is enough as it is, and otherwise fails with `too_old_for_specks`.

## Speed

Packing, opening and large requests use several cores. bench/main.stet gave these times on four, for 3,448 districts with 13.5 million points, in a file of 29 MB that the system had cached.

| Job | Points returned | Time |
|-|-:|-:|
| Pack | | 0.08 s |
| Open | | 0.5 ms |
| Every district, coarsely | 26,000 | 0.3 ms |
| Every district, in full | 13,500,000 | 17 ms |
| One district, in full | 4,096 | 0.03 ms |

About a fifth of packing goes to keeping rings the right way out. A map of nothing but thin districts takes longer: up to 2.6 times what it otherwise would if they're apart, and more if they all lie side by side, since those are done on one core. The 1,500 strips above, with 3 million points, took 0.5 s, and three steep zigzags with 6 million took 5 s, which is 9 times as long as when they're wide. The slowest shape that was found is dozens or hundreds of strips whose teeth are thousands of times as tall as the strips are wide. That takes about 2 s for each million points, or up to 100 times as long as wide strips do. No shape was found whose time grows much faster than its points, and maps of a few thousand points took milliseconds, in any order.

Finding the specks adds about a tenth to packing, or less, even with 100,000 islets. The worst map that was tried took 1.2 times as long. It has 50,000 long, slanted reefs side by side, with 50,000 tiny districts between them. Most of that work is hidden on other cores, and on one core that map took 1.8 times as long, and the others up to 1.4.

Fitting a budget reads nothing more. With 100,000 islets, all of different sizes, fitting their outlines and then their edge took 17 ms in all.

bench/day.stet times a graphics desk's day, in which a map of 3,000 counties and 9.6 million points is packed, and 100 jobs open it and draw from it. That took 1.9 s, or 1.3 s with pages. Its memory peaked at about 250 MB, of which 77 MB is the caller's map and as much again is an answer at full detail.

### Bytes or pages

Every source is asked for just the bytes that a request needs, and for none of a border that it doesn't draw. For fewer and larger reads, choose a page size. Pieces that are less than a page apart are then read in one call, with whatever lies between them. The answers are the same.

```stet
exact = onemap.open(io.open("map.onemap"))
on_disk = onemap.open(io.open("map.onemap"), page_size: 4096)
in_memory = onemap.open_bytes(bytes, page_size: 64)
```

Your own `Source` can set a `page_size` too, which applies unless the call to `open` gives one. These are the times for a day's requests in bench/day.stet:

| Requests | Disk, exact | Disk, pages of 4,096 | Memory, exact | Memory, pages of 64 |
|-|-:|-:|-:|-:|
| 300 whole maps | 250 ms | 220 ms | 260 ms | 250 ms |
| 15,000 edges of states | 720 ms | 320 ms | 410 ms | 390 ms |
| 2,000 close-ups | 320 ms | 200 ms | 240 ms | 220 ms |
| 10 whole maps in full | 260 ms | 230 ms | 250 ms | 230 ms |

So exact bytes can take twice as long for scattered borders on disk, and cost little in memory. Pages can read many times the bytes that are needed. With pages, a large request at full detail is read a part at a time, and without them it holds all the bytes that it needs at once.

## What's proved

Most of the proofs are about drawing from a file, and they take the file at its word. It's only tested that `pack` puts the right things in it, and that they're read back from the right places. That covers the junctions, the shared borders, each point's rank (how important it is) and their order, and which rings are marked as specks at which size.

The proofs about answers and reads also say nothing of a call that fails, so it's only tested that a sound map, file or request is never refused. The few lines in onemap.stet that pass a request in and its answer out are only tested too.

**Drawings** (core/drawing.stet and core/promises.stet)

- **At a given detail, a border is always drawn the same way,** whatever else is requested, and on one core or several. So neighbors have the same points along a border that they share.
- **A ring that's drawn keeps its junctions.**
- **A finer detail never removes a point from a ring that's drawn.** A smaller tolerance is finer, and of any two details, one is at least as fine as the other. That a larger budget reaches a finer detail is only tested.
- **A tolerance keeps just the points that are ranked above it,** and those that are always kept. That the drawing is then within the tolerance is only tested.
- **A group's edge never follows a border in both directions,** unless the file wrongly says that only one ring follows it. That the edge has the right borders, joined into the right rings and holes, is only tested.
- **Encoding a border in bits loses nothing.** Its points and their ranks can be read back exactly, whatever the coordinates, if it was ranked correctly.

These leave out `outlines` when it gives rings as they were packed, which is at `:full`, with a budget that covers them all, or with such an answer's detail. So it's only tested that full detail restores the original. It's also only tested that no ring goes flat or turns over.

**Specks and fitting**

- **A speck size leaves out just the rings that are marked as smaller.** The others keep their order, and at the same detail they have the points that they would with no size. This too is only tested where `outlines` gives rings as they were packed.
- **`left_out` counts the marked rings, and the answer's detail carries the size.**
- **A smaller size only adds rings,** and an enclave and its hole go or stay together if the file has them as one border.
- **`pack` never marks all of a district's rings,** or a border of a ring in which it found a junction. The rings' sizes, which is the largest and what's inside what are only tested.
- **Fitting finds the smallest size that's enough.** If a request asks to fit and its coarsest drawing is over its budget, it gets the coarsest drawing at the smallest size for which that's within the budget. The search only fails if the file is too old, or if no size is enough, and then it names the least budget that would do.
- **Fitting keeps the given size if the budget is enough already.** That the whole answer is then the same as without asking is only tested.

**Reads**

- **The reads that are planned for some borders have only those borders' bytes,** down to the layer that's needed. With pages, they touch only the pages that hold such bytes. For the whole map, the proof only says that nothing past that layer is read. Choosing the borders and passing the page size along are only tested.
- **A tolerance or an earlier answer's detail goes no deeper than the last layer from which it could keep a point.** For a tolerance, half of it would keep every point of that layer. How deep a budget goes is only tested.

**Damaged files**

- **`open_bytes` neither panics nor hangs, whatever the bytes are,** and `open` reads the index with the same code. `names_in` and `bounds` don't panic either.
- **Whatever a file says, these steps of a request come to an end:** planning its reads, choosing a budget's points, finding a group's edge and tracing rings. Decoding a border's points can't panic. That a whole request never panics is only tested.

## What's checked on every call

- A budget's last layer has its ranks in order. If it doesn't, the request fails with `damaged` before anything is drawn.
- While `pack` ranks a thin ring's borders again, no point that it takes away leaves that ring without area. Nor does it go round in circles: it starts over only a few times, and tries no point again and again while nothing changes. Only a bug could break these, and it would panic.
- An answer is within its budget, a chunk isn't empty, it has been read whole before it's used, and the reading stopped at the layer where the detail does. Only a bug could break these, and it would panic.
- The other indexes and sums in `pack`, `outlines` and `outer_edge` that aren't proved safe. `stet review --guards` lists them.

## What's only tested

The promises about whole drawings are tested on generated countries, and on rings that touch, cross and repeat. The checks use plain, exact geometry that shares no code with the package.

- From `pack` to the answer, neighbors use the same points, more detail never removes a point, junctions are kept, and full detail restores the original.
- No ring goes flat or turns over. That's tried at every detail and for every group, on generated maps of thin districts, lakes, spikes and corridors, on rasters whose rings touch themselves, and on counties with repeats and states. A long, thin ring keeps few more points for it.
- Packing doesn't stall on repeating thin strips in any order, and long, thin zigzags take at most 60 times as long as wide ones (test/thin.stet).
- A program that imports the package can be proved and released. That's tried on the first example here, and on one that makes every call (test/importers.sh).
- Where no ring or gap would turn over, a tolerance keeps the points that the textbook Douglas-Peucker method does. A budget is spent on the most important points.
- A group's edge is its districts' edges, less those between them.
- The specks are those that a plain version of the rule finds, on generated islands, lakes and enclaves. At a size, answers and reads are those of a map that never had the specks, and no junction, half of an enclave or ring around another goes. A file from before specks draws as it did, and refuses a size.
- A request that asks to fit finds the size that a plain search of each in turn does, and reads only what a request with its answer's detail does. A larger budget never removes a point from it. If its budget is enough already, it has the answer that it would without asking.
- A request reads exactly the pieces that the plain packer says it needs, with or without pages, from a source of your own, a file on disk or one in memory. A large request at full detail reads each piece once, and fills no ring until it knows that the file is long enough.
- Files and answers are exactly those of a plain packer and a plain reader that are kept in the tests. Where a ring would turn over, those are given `pack`'s own ranks, which may only have risen. On large maps, they match digests from before the package was tuned (test/same_as_before.stet).
- A request with a budget needs memory in proportion to that budget and the file, however often a ring follows a border or a district is named.
- A request of a damaged or forged file causes no panic, and a disk that fails or a read that comes back short causes no wrong answer.
- Maps of millions of points, spirals, zigzags and 100,000 islets are packed and restored (test/large.stet). Four of `pack`'s loops, in junctions.stet, missing_check.stet and ranking.stet, aren't proved to end, and nor are those that keep thin rings the right way out or find the specks.
