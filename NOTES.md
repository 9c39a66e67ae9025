# Notes

## Rules that must always hold
1. Every cell that some skater can reach is awarded to exactly one skater or marked as tied, and no other cell is. A cell is mine only if I can get there before everyone else.
2. The order of the skaters favors nobody. It changes no territory, and exchanging the two in a verdict exchanges a win and a loss, and leaves the other verdicts alone.
3. Neither the survival bound nor a search's limit is ever below the length of a legal route. So no route that I'm given is longer than either, and a win, a loss or a draw is never wrong.
4. I can really skate any route that I'm given, quick or searched, whatever the plan: each move is one step onto intact ice, it never revisits a cell, and it never stops while it has a move left. However a rink of up to 257 by 257 is cracked, the quick route comes within about a second.
5. A cell is called a chokepoint exactly when losing it would cut me off from other ice.
6. The package never gives me a set with a cell that's off the rink.
7. Swapping the rink's rows and columns never changes how many moves my quick route has. At the same effort, and with any plan swapped too, it doesn't change a searched route's length or its limit either.
8. Neither more effort with the same plan, nor adding a plan at the same effort, ever gives me a shorter route or a higher limit. More effort only changes a verdict that was undecided.
9. If I'm walled in, follow my route and hand back the rest each turn, I make at least as many moves as any of those routes promised, whatever each turn's effort.
10. Putting my own cell in front of a plan that starts with any other cell, or in front of an empty plan, never changes the answer.

## Other rules
- The rink's edges don't wrap around.
- The cell under any skater that's passed to a call counts as cracked, even if the ice still has it. It's in no territory, score, chamber or route.
- A flood goes on through a tied cell, so the ice behind a tied doorway is tied too.
- Two skaters on one cell tie for all the ice that they'd get to first.
- A route's length and the bound both count moves, so a stuck skater has an empty route and a bound of 0.
- The quick route takes one pass over the rink as it lies, and a second over its swap unless the first meets the bound. The second's route is only suggested if it's longer.
- On a rink of up to 257 by 257, each pass may do 32 million units of work, which is counted in the cells that it visits. One that runs out takes no more detours, but its route is still widened, and goes on until it's stuck. Intact ice, scattered cracks and the ice that a duel leaves mustn't run out.
- In a drawing, a period is intact ice, # is cracked ice, and skaters are capitals from A on, with no gap or repeat. What it leaves out is cracked, and one that's larger than the rink is refused.
- `draw` shows only the first of two skaters on one cell, leaves out one that's off the rink, and panics if there are more than 26.
