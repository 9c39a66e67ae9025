# Notes

## Open questions about the spec
- **How do skaters move?** The spec doesn't say. They all move at once, one cell up, down, left or right, and the rink's edges don't wrap around. Checkerboard parity needs just that.
- **Does a flood stop at a tied cell?** Here it goes on, so a cell belongs to whoever has the shortest way to it, and the ice behind a tied doorway is tied too. Otherwise some reachable cells would get no award.
- **Must the suggested route be the longest?** No, since finding that is NP-hard. It's a good route that's quick to find, and the bound says how much better any other could be. A bot with time to spare can search for the longest.
- **What if a plan can't be skated to its end?** The ticket doesn't say, but a bot passes one on every turn, so a rival may have cracked it, or the bot may have left it. It's never refused. It counts up to its first move that isn't legal, and the rest is ignored.
- **What if a plan stops while it has a move left?** The ticket has the search begin from it, but rule 10 says that a searched route never stops there. So unless the quick route is longer than the plan, the plan is finished by the quick route from its last cell, even at effort 0.
- **Which rinks are too slow to get their whole quick route?** The ticket draws no line, and a clock would make answers vary. It's those where a pass needs more than 32 million units of work, which is a quarter to half a second's worth. There are two passes, so more would break rule 15.
- **Should a rink that's larger than 257 by 257 be cut short too?** No time is promised there, so it isn't. If either side is over 257, the quick route is always planned in full, and can take minutes.

## Rules that must always hold
1. Every cell that some skater can reach is awarded to exactly one skater or marked as tied, and no other cell is.
2. A cell is mine only if I can get there before everyone else.
3. The order that I list the skaters in doesn't change anyone's territory.
4. The survival bound is never below the length of a legal route.
5. A suggested route never revisits a cell, and I can really skate it: each move is one step, onto intact ice. It's never longer than the survival bound.
6. A cell is called a chokepoint exactly when losing it would cut me off from other ice.
7. The package never gives me a set with a cell that's off the rink.
8. Swapping the rink's rows and columns never changes how many moves my route has. At the same effort, and with any plan swapped too, it doesn't change a searched route's length or its limit either.
9. A search's limit is never below the length of a legal route, so a win, a loss or a draw is never wrong.
10. A searched route never revisits a cell, and I can really skate it. It never stops while it has a move left. That holds whatever the plan.
11. With the same plan, more effort never makes an answer worse: no route gets shorter, no limit gets higher, and only an undecided verdict can change.
12. Exchanging the two skaters exchanges a win and a loss, and leaves the other verdicts alone.
13. If I'm walled in, follow my route and hand back the rest each turn, I make at least as many moves as any of those routes promised, whatever each turn's effort.
14. A plan never gives me a shorter route or a higher limit than I'd get without it, at the same effort.
15. However a rink of up to 257 by 257 is cracked, I get a quick route that I can really skate, within about a second.
16. Putting my own cell in front of a plan that starts with any other cell, or in front of an empty plan, never changes the answer.

## Other rules
- The cell under any skater that's passed to a call counts as cracked, even if the ice still has it. It's in no territory, score, chamber or route.
- A call that takes just one skater knows nothing of the others, so their cells have to be removed from the ice.
- Two skaters on one cell tie for all the ice that they'd get to first.
- A route's length and the bound both count moves, so a stuck skater has an empty route and a bound of 0.
- A route is planned for the rink as it lies, and then for its swap. The second is only suggested if it's longer, so a recorded duel changes only where a skater gains. It isn't planned if the first meets the bound.
- Each of those two passes may do the same amount of work, which is counted in cells and never in time. One that runs out takes no more detours, but its route is still widened, and goes on until it's stuck. Intact ice, scattered cracks and the ice that a duel leaves mustn't run out.
- A search begins from the plan, or from the quick route if that's longer. An empty plan is the same as none. At effort 0, it gives that route and the survival bound. At any effort, it gives that very route unless it has found a longer one. If that route meets the bound, nothing is searched. With enough effort, the route meets the limit, and the search stops there.
- Effort counts work and never time, so a call always gives the same answer. A negative effort is refused.
- A verdict takes no plan. It's contested, with no search, if both skaters can reach some of the same ice. Otherwise each is searched at the whole effort, unless effort 0 already decides it. A skater wins if its route is longer than the other's limit, and it's a draw if both routes are known to be the longest and are equally long.
- In a drawing, a period is intact ice, # is cracked ice, and skaters are capitals from A on, with no gap or repeat. What it leaves out is cracked, and one that's larger than the rink is refused.
- `draw` shows only the first of two skaters on one cell, leaves out one that's off the rink, and panics if there are more than 26.
