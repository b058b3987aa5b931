# Notes

## Open questions
- **Whose budget is it?** Two neighbors that are requested separately, each with a budget of 100 points, can't both spend it and also agree on their border. Here a budget covers one request, whose districts always agree. Its answer gives the detail that it reached, and any request at that detail agrees with it too.
- **What if only one neighbor has a point of their shared border,** as where a wall of bricks has a T? Adding the point would change the other's outline, and ignoring it would open a crack. Here such a map is refused, and a separate call adds the points for a caller who wants that.
- **May simplified borders cross?** The spec doesn't rule it out, and here they may.

## Rules that must always hold
1. Neighboring districts always use exactly the same points along their shared border.
2. Asking for more detail never removes a point.
3. Junctions are always kept.
4. Full detail restores the original outlines.
5. A group's outer edge encloses just what its districts do, and has none of the borders between them.
6. A drawing never strays beyond its tolerance or spends more than its point budget.
7. A request reads only the borders that it draws, and only as deep as its detail requires.
