# Notes

There are no open questions about the spec.

## Rules that must always hold
1. Neighboring districts always use exactly the same points along their shared border.
2. At one speck size, asking for more detail never removes a point. Nor does a larger budget that asks to fit, though it may be fitted at a smaller size.
3. Junctions are always kept. Only a speck's stand-in goes, with the speck.
4. Full detail restores the original outlines, whatever speck size is given.
5. A group's outer edge encloses just what its districts do at the same detail and speck size, and has none of the borders between them.
6. No ring that's drawn strays beyond its tolerance, and a drawing never spends more than its point budget, fitted or not. Specks cost nothing, and no budget brings back one that the given size leaves out.
7. Unless its caller chose pages, a request reads no byte of a border that it doesn't draw, and so none of a speck's points. With pages, it reads only those that hold the borders that it draws. Either way, it reads only as deep as its detail requires, though it may read all of its last layer. So a tolerance reads no point that half of that tolerance wouldn't draw.
8. No file, however damaged, causes a panic or an endless loop, and no ring gets memory for nodes that the file doesn't have. A request with a budget needs memory only in proportion to that budget, its names and the file.
9. At no detail does a ring lose its area or turn inside out, however slow that makes packing. No map is refused for this, and the points that are kept for it break no other rule. It goes by the exact signed area, and covers these rings:
   - Each ring of a district, even one that crosses itself, unless its area is 0.
   - Each ring of the edge of a group whose own districts don't overlap, on a map with no crossings whose only overlaps are districts that repeat or unite others. Rings may touch themselves and each other, but one that passes through another at a shared point crosses it.
10. Which rings are specks depends only on the map and the size. Rings with just the same course, such as an enclave and its hole, go or stay together, whether they're requested together or apart. Leaving out specks never removes a district, or a ring around something that stays.
11. At one tolerance, a smaller speck size only adds rings, and every ring that stays has just the points that it would have with no size.
12. Asking to fit changes no answer that a request would get without it. A fitted answer leaves out no ring that the smallest sufficient size would keep. That's the smallest at which the request's coarsest drawing is within the budget.
13. Packing never stalls on a map of a few thousand points, however thin its districts are and in whatever order they come.
14. A program that uses the package as README.md shows can be released.

## Other rules
These are the ones that neither SPEC.md nor README.md gives.

### Points
- A junction is a point where outlines meet, part or turn back. A ring that meets no other gets a stand-in at its leftmost point. Outlines only meet at a point that both have, so a corner that rests on the middle of another ring's edge is no junction.
- A map in which no ring or gap would go flat or turn over is ranked by distances alone. Where districts overlap, rings cross, a spike runs along a border, or two districts touch themselves at one point, each piece that the borders cut the plane into counts as something that would turn over. So does each piece of two districts that are cut up by their own holes, if those touch at the same points.
- Repeated points, a closing point among them, only come back when `outlines` gives rings as they were packed. Otherwise a ring keeps its direction, but starts at its first junction.
- A tolerance of 0 leaves out the points that are exactly in line.
- A budget stops at the first point that doesn't fit, so it may leave a point or so unspent. Among equally important points, those of the districts that were packed first come first.

### Answers
- `outlines` returns a district once for each time that it's named, and each time counts toward the budget, the fitting and `left_out`. `outer_edge` counts it once, and goes by the edge's own rings. So an enclave and its hole that are both in the group don't count in its `left_out`, and an edge can be fitted at another size than the outlines.
- A budget that covers every ring that stays, and didn't have to be fitted, gives them as they were packed. With no speck size, its detail is `:full`, which gives every point of any other district too.
- Asking to fit does nothing with any detail but a budget.
- `outer_edge` removes a border that has the group on both sides. A gap in the group that touches the outside at a corner isn't a hole, but part of an outer ring that passes that corner twice.

### Specks
- An answer with a speck size has a `:reached` detail, even for a tolerance. A detail that carries no size takes the request's, unless it's `:full`.
- Bounds and windows go by the whole original, specks and all.
- A district's largest ring goes by the exact area without its sign, and the first wins a tie. A district of nothing but holes keeps its largest hole.
- Where rings cross, one is inside another if its bounds are within the other's, and the other winds around the start of its first edge.

### Reads and damaged files
- A `Source` can set its own `page_size`, which applies unless the call to `open` gives one.
- A file that's read in pages takes several rounds of reads for a full-detail request of more than about half a million points, and its last needed byte is read once more, to see that it's there.
- A file that's cut short after its index still opens. A call fails with `truncated` if it needs the missing part, or if its source returns fewer bytes than it was asked for. Any extra bytes are ignored, and a source's own failure is passed on as it is.
- A file with a border that no ring follows is `damaged`.
