# Reviews

## 2027-01-08, at 747a946
**No bug found in the package's answers.**

### What I tried
- **82,000 rinks at 13 sizes,** from 1 by 1 and 1 by 257 to 257 by 257, with scattered cracks, regular patterns and small pockets, and one to nine skaters. Races, scores, `lead`, `reachable`, `is_walled_in` and sampled chokepoints matched plain searches of my own, and chambers covered each pocket once. In pockets of up to 22 cells, searches and verdicts matched trying every route.
- **Plans on those rinks:** whole, cut short, doubling back, through the skater's own cell, and with the largest and smallest coordinates. Routes were legal, were never worse than with no plan, didn't waver, and had the same numbers on the swapped rink. Bots that handed back the rest, at changing efforts, made every move that they were promised. The ticket's cases 1 and 3 to 6 give its numbers.
- **A student's new project:** `stet add`, README.md's three examples, odd drawings (empty, CR LF, blank lines, too large, not ASCII), a race of 1,000 skaters, and an effort of a million at 257 by 257, which took 11 s and under 14 MB. I ran the demo too.
- **Thousands of regular patterns at 257 by 257,** for a slow route.

### For the owner to decide
1. **Proving the whole project doesn't pass with Stet 20270105-b000e3838.** On the unchanged code, `grade notes` says that `stet prove --thorough` fails. A plain `stet prove` reaches its search limit on `FloorPlan.new<16, 13>` (rooms.stet:49) and `Survey.follow_corridor<1, 1>` (survey.stet:248), with no counterexample. I found no code that calls them at those sizes. The sizes that README.md names still pass, with `stet prove` on proved.stet, test/large_rinks.stet and bench/main.stet. So does 16 by 13, once it's added to proved.stet and that file is proved with `--thorough`.
2. **A plan that starts with the skater's own cell is dropped with no warning.** README.md says so, but it's an easy slip: a bot moves, and forgets to take that move off its route. On `...A../....../##..#./....../...#..` at effort 0, a 25-move plan gives 25 moves, and the same plan with A's cell in front gives 15. Should that cell be skipped?
3. **A verdict knows of only two skaters,** though a race takes any number. On `A...C#B..`, A against B is a `:win`, by 3 moves to 2, though C can take A's ice. Should it take the others too?
4. **A quick route can take 0.4 s at 257 by 257,** where README.md's slowest pattern took 53 ms. Tile the rink with `..#/.#./.../#../.##/...`, leave its outermost cells intact, and start at (256, 256). Every search begins with that call, whatever its effort or plan, so it matters if turns are timed.

## 2027-01-08, at 5bc9752
**One bug, of speed. No wrong answer found.**

### Bug: a quick route takes over two minutes on a rink of 257 by 257
- **Input:** the drawing that this Python prints, read by `Rink<257, 257>.parse`, with skater A.
  ```python
  n = 257
  g = [["#"] * n for _ in range(n)]
  def ice(xs, ys):
      for y in ys:
          for x in xs: g[y][x] = "."
  ice(range(n), [0]); ice([256], range(103)); ice(range(2, n), [102]); ice([0, 2], [1])
  ice(range(0, 252, 2), range(2, 101))  # ladders, joined end to end
  ice(range(1, 252, 4), range(2, 101, 2))
  ice(range(3, 251, 8), [98, 100]); ice(range(7, 251, 8), [2, 4])
  for s in range(108, 249, 10):  # a zigzag lane around each tooth of a comb
      ice([2], [*range(s - 6, s - 1), *range(s + 2, s + 5)]); ice([256], range(s - 2, s + 3))
      if s < 248: ice(range(253), [s]); ice(range(16, 253, 4), [s - 1, s + 1])
      for d in (-1, 1):
          ice([x for x in range(3, n) if x % 4 != 2], [s + 2 * d])
          ice(range(5, n, 2), [s + 3 * d]); ice([x for x in range(5, n) if x % 4], [s + 4 * d])
  ice([0], range(108, 239)); g[0][0] = "A"
  print("\n".join(map("".join, g)))
  ```
- **The right answer** is a route within a second or so. README.md says that the package is for rinks of up to this size, that the route is "quick to find", and that its slowest pattern took 53 ms. With one more crack, at (2, 1), this rink takes 57 ms.
- **What it did:** in a release build, `survival_route` took **142 s** to give 28,542 moves. `search_route` at effort 0, with that route as its plan, took **148 s**, so a bot can't avoid it by a low effort or a plan. The rink's swap takes as long. The bound takes 0.4 ms.
- **How likely it is:** I built this rink by hand to be slow, so it matters most if someone else chooses the rinks. The same design takes 1.4 s at 125 by 128. No rink that I generated took much over 1 s.

### What I tried
- **30,000 rinks at ten sizes around the bitboard's seams,** such as 31 by 32, 65 by 96 and 193 by 33: mazes, rooms with doors, trails, tiles and cracks. Races, scores, `lead`, `reachable`, `is_walled_in`, `list` and `count` matched plain versions. Chambers agreed with chokepoints, and drawings read back. The bound and a search were the same with the ice placed anywhere in a rink of 200 by 200. A build with `--no-avx512` passed the same checks, with the same totals.
- **The demo as a student's own project,** through `stet add`, `stet test` and `stet release`. All three pass.
- **A hunt for slow calls:** 67,000 rinks of those kinds at 257 by 257 (0.2 s at worst), tiles changed step by step to be slower (1 s), and the same at 30 by 20 with the standard effort (26 ms, on a busy machine).
- I didn't run the gate, so the last review's first point is still open.

### For the owner to decide
1. **The quick route can be under half the longest, even at 10 by 10.** README.md says that there's no floor, but its example is 15 moves of 25. On `....#...../.#..#...../...#....#./#..A..#..#/...#..##../........../#...#...../...#..##.#/....#....#/##.##.##..`, which I searched for, it has 26 moves, and the standard effort finds 66. Should README.md warn more strongly against skating the quick route?
