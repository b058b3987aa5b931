# Notes

## Open questions
- Do two rings cross if one passes through the other at a point that both visit twice, as two figure eights would if they were laid across each other? For now they do, so rule 10 doesn't cover groups' edges there. One ring of an edge can then go around both a lake and an island, and its area is the difference between theirs. That can't happen on a raster, where only four pixels meet.
- Does a piece of a district count as something that "would turn over"? For now it does, on the rare map of simple rings where two districts are each cut into pieces by their own holes, which touch at the same points. A hole could turn over there, so rule 10 needs the pieces watched. Such a map can pack to other bytes than it used to, even if no group's ring would have turned.

## Rules that must always hold
1. Neighboring districts always use exactly the same points along their shared border.
2. At one speck size, asking for more detail never removes a point. Nor does a larger budget that asks to fit, though it may be fitted at a smaller size. At one tolerance, a smaller size only adds rings.
3. Junctions are always kept. Only a speck's stand-in goes, with the speck.
4. Full detail restores the original outlines, whatever speck size is given.
5. A group's outer edge encloses just what its districts do at the same detail and speck size, and has none of the borders between them.
6. No ring that's drawn strays beyond its tolerance, and a drawing never spends more than its point budget. Specks cost nothing, and no budget brings back one that the given size leaves out.
7. Unless its caller chose pages, a request reads no byte of a border that it doesn't draw, and so none of a speck's points. With pages, it reads only those that hold the borders that it draws. Either way, it reads only as deep as its detail requires, though it may read all of its last layer. So a tolerance reads no point that half of that tolerance wouldn't draw.
8. No file, however damaged, causes a panic or an endless loop, and no ring gets memory for nodes that the file doesn't have.
9. A request with a budget needs memory only in proportion to that budget, its names and the file.
10. At no detail does a ring lose its area or turn inside out. That goes by the exact signed area, for each ring of a district that has an area, and for each ring of the edge of any group whose own districts don't overlap. The second takes a map with no crossings, whose only overlaps are districts that repeat or unite others. Its rings may touch themselves. The points that are kept for this break no other rule.
11. Leaving out specks never removes a district, a junction, or a ring around something that stays.
12. Which rings are specks depends only on the map and the size. An enclave and its hole go or stay together, whether they're requested together or apart.
13. At a tolerance, every ring that stays has just the points that it would have with no speck size.
14. A fitted answer is within its budget, and leaves out no ring that the smallest sufficient size would keep. That's the smallest at which the request's coarsest drawing is within the budget.
15. A request that succeeds without asking to fit has just the same answer when it asks.
16. A program that uses the package as README.md shows can be released.
17. Packing never stalls on a map of a few thousand points, however thin its districts are and in whatever order they come.

## Other rules
- A budget covers one request. Separate requests agree by using an answer's detail.
- A map in which only one neighbor has a point of their shared border, as at a T, is refused. `add_missing_points` mends it.
- Simplified borders may cross each other, and an island may end up on the mainland.
- Maps and files don't come from strangers. So beyond rules 8 and 9, nothing limits the size of a forged file's answer, or the time for input that's made to collide in the hash tables.
- A junction is a point where outlines meet, part or turn back. A ring that meets no other gets a stand-in at its leftmost point. Outlines only meet at a point that both have, so a corner that rests on the middle of another ring's edge is no junction.
- A ring is a speck if it has no junction but a stand-in, its width and height are both less than the speck size, it isn't its district's largest, and no ring that stays is inside it. The largest goes by the exact area without its sign, among the rings that aren't holes, and the first wins a tie. A district of nothing but holes keeps its largest hole.
- A whole islet that two districts both list stays, though it has no junction.
- If a request gives a speck size and its detail carries another, the detail's applies. A detail that carries no size takes the request's.
- Where rings cross, one is inside another if its bounds are within the other's, and the other winds around the start of its first edge.
- Rings with just the same course go or stay together, as an enclave and its hole do.
- An answer's count of specks is how many more rings it would have with no size. So a district that's named twice counts twice in `outlines`, and an enclave and its hole that are both in a group don't count in its edge.
- A file that was packed before specks draws as it did. A request that would apply a size to it fails, even if the map has no small rings. Full detail applies none.
- A request to such a file that asks to fit, and whose budget isn't enough, fails in the same way, even if no size would be enough.
- Fitting goes by the rings of the request's own answer. So a district that's named twice costs twice in `outlines`, and a group's edge can be fitted at another size than its outlines.
- Finding the specks may make packing take half as long again, even with 100,000 islets. On one core, up to 1.8 times as long is accepted.
- Every ring keeps at least three points at any detail, and any more that rule 10 needs. The points that are always kept are "pinned", and count toward a budget.
- A map in which no ring or gap would go flat or turn over is ranked by distances alone. Where districts overlap, rings cross, a spike runs along a border, or two districts touch themselves at one point, that goes for every piece that the borders cut the plane into. No map is refused for rule 10, and a ring that crosses itself is covered by it too, unless its area is 0.
- Rule 10 holds even where it makes packing more than twice as slow, as on a map of nothing but thin districts.
- A file that was packed before rule 10 covered its map draws as it did, so its thin rings can still go flat or turn over.
- On a long, thin border that curves smoothly, a point that was kept for rule 10 may stay until a tolerance that's up to 1.42 times what it needs.
- `pack` refuses a ring with fewer than three points apart from repeats, two districts with one name, and a map of 2^32 points or more. It accepts districts that overlap, and rings that cross themselves.
- Repeated points, a closing point among them, only come back at full detail, or with a budget that covers every ring that stays and didn't have to be fitted. At other details a ring keeps its direction, but starts at its first junction.
- A tolerance of 0 leaves out the points that are exactly in line.
- Distances are worked out in floating point, so on a map billions of units wide, a tolerance can be exceeded by about a hundred-thousandth of a unit.
- On a border whose tree is more than 128 deep, such as a spiral, the deeper splits are taken from the middle half of their stretch. Tolerances still hold, but a few more points may be drawn.
- A budget stops at the first point that doesn't fit, so it may leave a point or so unspent. One that had to be fitted gives the coarsest drawing, and doesn't spend the rest. Among equally important points, those of the districts that were packed first come first.
- `outlines` returns a district once for each time that it's named, and `outer_edge` counts it once.
- `outer_edge` removes a border that has the group on both sides. It doesn't merge districts that overlap, and doesn't say which outer ring a hole is in. A gap in the group that touches the outside at a corner isn't a hole, but part of an outer ring that passes that corner twice.
- A file that's read in pages takes several rounds of reads for a full-detail request of more than about half a million points, and its last needed byte is read once more, to see that it's there.
- A file with a border that no ring follows is `damaged`. `pack` never writes one.
- A request with a budget fails with `damaged` if the ranks are out of order in the layer where the budget runs out.
- A source that returns fewer bytes than it was asked for has ended early, so the call fails with `truncated`. Any extra bytes are ignored.
- A file that's cut short after its index still opens. A request that needs the missing part fails with `truncated`.
