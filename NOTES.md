# Notes

## Open questions about the spec
- **How do skaters move?** The spec doesn't say. They all move at once, one cell up, down, left or right, and the rink's edges don't wrap around. Checkerboard parity needs just that.
- **Does a flood stop at a tied cell?** Here it goes on, so a cell belongs to whoever has the shortest way to it, and the ice behind a tied doorway is tied too. Otherwise some reachable cells would get no award.
- **Must the suggested route be the longest?** No, since finding that is NP-hard. It's a good route that's quick to find, and the bound says how much better any other could be.

## Rules that must always hold
1. Every cell that some skater can reach is awarded to exactly one skater or marked as tied, and no other cell is.
2. A cell is mine only if I can get there before everyone else.
3. The order that I list the skaters in doesn't change anyone's territory.
4. The survival bound is never below the length of a legal route.
5. A suggested route never revisits a cell, and I can really skate it: each move is one step, onto intact ice.
6. A cell is called a chokepoint exactly when losing it would cut me off from other ice.
