# Notes

## Open questions about the spec
- **How do skaters move?** The spec doesn't say. They all move at once, one cell up, down, left or right, and the rink's edges don't wrap around. Checkerboard parity needs just that.
- **Does a flood stop at a tied cell?** Here it goes on, so a cell belongs to whoever has the shortest way to it, and the ice behind a tied doorway is tied too. Otherwise some reachable cells would get no award.
- **Must the suggested route be the longest?** No, since finding that is NP-hard. It's a good route that's quick to find, and the bound says how much better any other could be.
- **How short may a route be?** There's no floor. The planner tries sideways moves first, so at 30 by 20 it makes 110 moves through upright lanes one cell wide, against a bound of 328, but 309 of 318 through level ones. Planning both ways and keeping the longer should mend that case, for twice the time.

## Rules that must always hold
1. Every cell that some skater can reach is awarded to exactly one skater or marked as tied, and no other cell is.
2. A cell is mine only if I can get there before everyone else.
3. The order that I list the skaters in doesn't change anyone's territory.
4. The survival bound is never below the length of a legal route.
5. A suggested route never revisits a cell, and I can really skate it: each move is one step, onto intact ice.
6. A cell is called a chokepoint exactly when losing it would cut me off from other ice.
7. The package never gives me a set with a cell that's off the rink.

## Other rules
- The cell under any skater that's passed to a call counts as cracked, even if the ice still has it. It's in no territory, score, chamber or route.
- A call that takes just one skater knows nothing of the others, so their cells have to be removed from the ice.
- Two skaters on one cell tie for all the ice that they'd get to first.
- A route's length and the bound both count moves, so a stuck skater has an empty route and a bound of 0.
- In a drawing, a period is intact ice, # is cracked ice, and skaters are capitals from A on, with no gap or repeat. What it leaves out is cracked, and one that's larger than the rink is refused.
- `draw` shows only the first of two skaters on one cell, leaves out one that's off the rink, and panics if there are more than 26.
