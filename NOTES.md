# Notes

## Open questions about the spec
- **May a route take much more than twice as long as one plan?** The owner allows about twice, and that's what duels and scattered cracks take. But on a regular pattern of cracks, the swap's plan can be far slower than the rink's own: one at 257 by 257 takes 53 ms for both, and 1.4 ms for the first. Giving up on the slow plan would break rule 8 or shorten a route, so it's always finished.
- **How do skaters move?** The spec doesn't say. They all move at once, one cell up, down, left or right, and the rink's edges don't wrap around. Checkerboard parity needs just that.
- **Does a flood stop at a tied cell?** Here it goes on, so a cell belongs to whoever has the shortest way to it, and the ice behind a tied doorway is tied too. Otherwise some reachable cells would get no award.
- **Must the suggested route be the longest?** No, since finding that is NP-hard. It's a good route that's quick to find, and the bound says how much better any other could be.

## Rules that must always hold
1. Every cell that some skater can reach is awarded to exactly one skater or marked as tied, and no other cell is.
2. A cell is mine only if I can get there before everyone else.
3. The order that I list the skaters in doesn't change anyone's territory.
4. The survival bound is never below the length of a legal route.
5. A suggested route never revisits a cell, and I can really skate it: each move is one step, onto intact ice. It's never longer than the survival bound.
6. A cell is called a chokepoint exactly when losing it would cut me off from other ice.
7. The package never gives me a set with a cell that's off the rink.
8. Swapping the rink's rows and columns never changes how many moves my route has.

## Other rules
- The cell under any skater that's passed to a call counts as cracked, even if the ice still has it. It's in no territory, score, chamber or route.
- A call that takes just one skater knows nothing of the others, so their cells have to be removed from the ice.
- Two skaters on one cell tie for all the ice that they'd get to first.
- A route's length and the bound both count moves, so a stuck skater has an empty route and a bound of 0.
- A route is planned for the rink as it lies, and then for its swap. The second is only suggested if it's longer, so a recorded duel changes only where a skater gains. It isn't planned if the first meets the bound.
- In a drawing, a period is intact ice, # is cracked ice, and skaters are capitals from A on, with no gap or repeat. What it leaves out is cracked, and one that's larger than the rink is refused.
- `draw` shows only the first of two skaters on one cell, leaves out one that's off the rink, and panics if there are more than 26.
