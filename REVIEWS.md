# Reviews

## 2027-01-09, at 3ecb2e1

### Bug: a hole in a group's edge can go flat or turn over, where two rings each touch themselves at one point

Pack these three districts, each of one ring. They tile a rectangle but for one corner. None overlaps another, and no ring crosses itself or another. A and B each pass (30,10) twice, where their squares meet diagonally, as on a chessboard. Tracing a raster gives such rings, if diagonal pixels count as connected.

- A: (10,10) (20,12) (30,10) (30,0) (40,0) (40,10) (30,10) (30,20) (10,20)
- B: (0,0) (10,0) (10,10) (10,20) (30,20) (30,10) (20,12) (20,0) (30,0) (30,10) (40,10) (40,30) (0,30)
- C: (10,0) (20,0) (20,12) (10,10)

Then ask for `outer_edge(["B", "C"], :tolerance(10))`.

**The right answer** has a hole that runs clockwise, as it does at full detail, where its area is -180. Rule 10 in NOTES.md says so, and so does README.md: "If districts don't overlap and rings don't cross, any group's outer rings run counterclockwise and its holes clockwise".

**The program** gives the hole (10,10) (30,10) (20,12), which runs counterclockwise, with an area of +20, and lies outside the true hole. With (20,10) in place of (20,12) in all three rings, it gives (10,10) (30,10) (20,10), which has no area. The order of the names makes no difference. If A is given as two rings, split at (30,10), both answers are right.

On 228,000 random rasters of three districts, from 3 to 7 pixels a side, that were traced with diagonal pixels connected, 1,928 holes or outer rings went wrong, over three groups and five tolerances each. None did on 438,000 that were traced with diagonal pixels apart, or split into simple rings.

### For the owner to decide

README.md or NOTES.md names each of these, so none is counted as a bug.

- **A fitted answer can use almost none of its budget.** Take a round mainland of 5,000 points and 400 islets that are squares of 10. Fitting a budget of 1,000 gives 3 points in all: the mainland as a triangle. With `speck_size: 11` the same rings go, and the mainland gets 1,000 points. This is the open question in NOTES.md. Spending the rest wouldn't help where the islets all differ in size: with squares of 10 to 409, 332 islets stay, and the mainland is still a triangle.
- **Damage usually gives wrong points without warning,** since there's no checksum. Of 3,951 single flipped bits in a file of 28 KB, 2,853 gave a wrong map at full detail, 264 were refused, and the rest changed nothing.
- **A budget that covers a small district answers with the detail `:full`.** A request that reuses it gets every point of any other district, and its `speck_size` is ignored. A budget of 10 for a square, and then its detail at size 50 for a coast, gave all 5,004 points, with an islet of 10 among them.
- **Islets that touch each other never go.** A mainland and two squares of 2 that share a corner can't be fitted to fewer than 9 points.
- **An island in a bay can end up on the mainland.** It did with a bay 50 deep, at a tolerance of 60.

### What else was tried, and was right

All of it went through a separate program that imports the package, and was checked by exact geometry that shares no code with it.

- About 18,000 generated maps of squares and triangles, stretched and sheared until thin, with holes, enclaves, nested islands, repeated points and rings that run either way. In 11,000 of them, points that were in line were dropped, and the map was mended by `add_missing_points`. Each was checked for full detail, shared borders, junctions, tolerances, growing budgets, rings' directions, groups' edges, specks and their counts, and fitting on both sides of each size's least budget. One showed the bug above.
- 26 maps of up to 1.9 million points that were meant to be slow: thin spirals, rivers and combs, slivers, contour bands, rasters, radial reefs and overlapping districts. None took 0.6 s to pack, or 15 ms to answer.
- No districts, a district with no rings, the ends of the i32 range, and a budget, a tolerance and a size of 2^56.
- A file that's opened through a link, and then renamed over, cut short or overwritten in place. The first went on answering from the old map. The others gave its answers or failed, though with no checksum an overwrite needn't be noticed.
