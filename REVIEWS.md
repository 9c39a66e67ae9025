# Reviews

## 2027-01-08, at 747a946
**No bug found in the package's answers.**

### What I tried
- **82,000 rinks at 13 sizes,** from 1 by 1 and 1 by 257 to 257 by 257, with scattered cracks, regular patterns and small pockets, and one to nine skaters. Races, scores, `lead`, `reachable`, `is_walled_in` and sampled chokepoints matched plain searches of my own, and chambers covered each pocket once. In pockets of up to 22 cells, searches and verdicts matched trying every route.
- **Plans on those rinks:** whole, cut short, doubling back, through the skater's own cell, and with the largest and smallest coordinates. Routes were legal, were never worse than with no plan, didn't waver, and had the same numbers on the swapped rink. Bots that handed back the rest, at changing efforts, made every move that they were promised. The ticket's cases 1 and 3 to 6 give its numbers.
- **A student's new project:** `stet add`, README.md's three examples, odd drawings (empty, CR LF, blank lines, too large, not ASCII), a race of 1,000 skaters, and an effort of a million at 257 by 257, which took 11 s and under 14 MB. I ran the demo too.
- **Thousands of regular patterns at 257 by 257,** for a slow route.

### For the owner to decide
1. **Proving the whole project doesn't pass with Stet 20270105-b000e3838.** On the unchanged code, `grade notes` says that `stet prove --thorough` fails. A plain `stet prove` reaches its search limit on `FloorPlan.new<16, 13>` (rooms.stet:49) and `Survey.follow_corridor<1, 1>` (survey.stet:248), with no counterexample. I found no code that calls them at those sizes. The sizes that README.md names still pass, with `stet prove` on proved.stet, test/large_rinks.stet and bench/main.stet. So does 16 by 13, once it's added to proved.stet and that file is proved with `--thorough`.
2. **A plan that starts with the skater's own cell is dropped with no warning.** README.md says so, but it's an easy slip: a bot moves, and forgets to take that move off its route. On `...A../....../##..#./....../...#..` at effort 0, a 25-move plan gives 25 moves, and the same plan with A's cell in front gives 15. Should that cell be skipped?
3. **A verdict knows of only two skaters,** though a race takes any number. On `A...C#B..`, A against B is a `:win`, by 3 moves to 2, though C can take A's ice. Should it take the others too?
4. **A quick route can take 0.4 s at 257 by 257,** where README.md's slowest pattern took 53 ms. Tile the rink with `..#/.#./.../#../.##/...`, leave its outermost cells intact, and start at (256, 256). Every search begins with that call, whatever its effort or plan, so it matters if turns are timed.
