# territory
Fast analysis for bots in a skating duel, where used ice cracks and can't be crossed again. It tells your bot who gets to each cell first, where the chokepoints are, how long a walled-in skater could last, which way that skater should go, and who has won once two are walled off. Skaters move at the same time, one cell up, down, left or right.

Add it to your program with `stet add PATH/TO/THIS/FOLDER course/territory`.

```stet
import course/territory { Rink }

fn main() {
  rink = Rink<7, 3>.parse("""
    A..#...
    ......B
    ...#...
    """)
  (ice, me, rival) = (rink.ice, rink.skaters[0], rink.skaters[1])

  Console.print("{territory.race(ice, [me, rival]).scores()}")  // [8, 9]
  Console.print("{territory.chokepoints(ice, me).count()}")  // 5
  Console.print("{territory.survival_bound(ice, me)}")  // 14

  route = territory.survival_route(ice, me)
  if route.first() is some(next) and me.direction_to(next) is some(way) {
    Console.print("{route.size} moves, starting {way}")  // 14 moves, starting down
  }
}
```

demo/main.stet is a whole bot with an alpha-beta search, for you to copy. To watch it play, run `stet build demo/main.stet -o tmp/demo && tmp/demo`.

## The calls
| Call | What it returns | Time |
|-|-|-:|
| `race(ice, skaters)` | Each skater's `territories` and `scores()`, and the `tied` cells, for any number of skaters | 0.13 µs |
| `lead(ice, me, rival)` | Your score minus one rival's. Use it at the leaves of a search | 0.11 µs |
| `reachable(ice, me)` | The ice that you could get to if nobody else moved | 0.05 µs |
| `is_walled_in(ice, me, rivals)` | Whether you have your ice to yourself | 0.02 µs |
| `chokepoints(ice, me)` | The cells whose loss would cut you off from other ice | 1.7 µs |
| `chambers(ice, me)` | Your ice split at those cells, each part with its `entrance` and `cells` | 2.6 µs |
| `survival_bound(ice, me)` | A number of moves that no route can exceed | 0.18 µs |
| `survival_route(ice, me)` | A long route that's quick to find, as the cells to move to | 13 µs |
| `search_route(ice, me, effort)` | A `route` that's at least as long, a `limit` that none can exceed, and whether it `is_known_longest()` | See "Endgames" |
| `search_route(ice, me, effort, plan)` | The same, with a head start from last turn's route | See "Carrying on from last turn" |
| `verdict(ice, me, rival, effort)` | `:contested`, `:win`, `:loss`, `:draw` or `:undecided` | See "Endgames" |

The times are the best from bench/main.stet on an AMD EPYC, in the middle of a duel between two skaters on a rink of 30 by 20. "Speed", below, has more.

- **The ice** is a `Cells<width, height>`, a bitboard that's cheap to copy. Start from `full()`, `empty()`, `of(cells)` or `Rink.parse`, and `remove` each cell that a skater starts on or moves to. It also has `has`, `add`, `count`, `is_empty`, `union`, `intersection`, `difference`, `neighbors_in`, `each` and `list`.
- **The size** is fixed when you build your bot. If it varies between games, choose the largest, and leave the rest cracked.
- **Skaters have to be on the rink,** or the call panics. So do the cells given to `add` and `of`. `ice.has(cell)` is false off the rink, so it's the only test that a move needs.
- **In a generated test, build the ice** from plain values, such as a list of cracks or a seed. Stet won't generate a `Cells` for you. In a test that's inside this package's own folder it will, but with bits set off the rink, which give wrong answers.
- **A territory can be passed as the ice.** `survival_bound(race.territories[0], me)` is a slower but sharper score than a count of cells, since it leaves out dead ends that you'd have to choose between.
- **A route is as long whichever way the ice lies.** To swap a rink is to move each cell, and the skater, from (x, y) to (y, x). A rink and its swap get routes of the same length, though not always through the same cells.
- **The quick route can be under half the longest, even at 10 by 10, so a walled-in bot should skate a searched route.** There's no floor on how short the quick one may be. Here it has 26 moves, and `search_route` finds 66 at the standard effort:
  ```
  ....#.....
  .#..#.....
  ...#....#.
  #..A..#..#
  ...#..##..
  ..........
  #...#.....
  ...#..##.#
  ....#....#
  ##.##.##..
  ```
- **It usually does far better.** In the tests, routes at 30 by 20 average 99% of the bound on ice that a duel has left, and 92% among randomly scattered cracks. Through lanes that are one cell wide and joined at both ends, a route from the corner makes 314 moves against a bound of 328. Asking again partway may give a shorter route, so pass what's left of the old one to `search_route` as a plan.
- **A mirror image may get a route of another length.** This rink gets 15 moves. Mirrored left to right it gets 25, which is the bound:
  ```
  ...A..
  ......
  ##..#.
  ......
  ...#..
  ```

## Endgames
A close duel is decided by a move or two, and the quick route can give those away. Once you're walled in, spend your spare time on `search_route`, and ask `verdict` who has won.

```stet
import course/territory { Rink, standard_effort }

fn main() {
  rink = Rink<11, 5>.parse("""
    ...A..#B...
    ......#....
    ##..#.#....
    ......#....
    ...#..#....
    """)
  (ice, me, rival) = (rink.ice, rink.skaters[0], rink.skaters[1])

  quick = territory.search_route(ice, me, 0)
  Console.print("{quick.route.size} moves, limit {quick.limit}")  // 15 moves, limit 25
  Console.print("{territory.verdict(ice, me, rival, 0)}")  // undecided

  found = territory.search_route(ice, me, standard_effort)
  Console.print("{found.route.size} moves, {found.is_known_longest()}")  // 25 moves, true
  Console.print("{territory.verdict(ice, me, rival, standard_effort)}")  // win
}
```

- **Effort is a whole number from 0 up.** It counts work and never time, so a call always gives the same answer. At 0 and with no plan, you get `survival_route` and `survival_bound`. More never gives a shorter route or a higher limit, and the route only changes for a longer one.
- **A pocket is settled** when its route meets its limit, and the search stops there. Enough effort settles any pocket. `standard_effort` is 1000, and settles any rink of 6 by 5.
- **A large, broken pocket may stay unsettled,** at the standard effort and at any that you could wait for. You still get a legal route and a true limit, and the limit often stays at the bound until the pocket is settled. Only pass `Int.max_value()` if you can wait forever.
- **Only your pocket matters:** the ice that you can reach, wherever it is on the rink. A rink and its swap get the same length and the same limit at each effort, if any plan is swapped too.
- **The verdict** is `:contested` while you and the rival can reach some of the same ice, and then nothing is searched. Otherwise it's a `:win` if your route is longer than the rival's limit, a `:loss` if the rival's is longer than your limit, and a `:draw` if both are settled and equally long. Else it's `:undecided`. If effort 0 decides it, more costs nothing. If not, each skater gets the whole effort, so allow for two searches.

These figures are from bench/endgames.stet, on an AMD EPYC. This is the time that an effort takes among scattered cracks, where nothing gets settled:

| Effort | 0 | 1 | 100 | 1000 (standard) | 10,000 | 100,000 |
|-|-:|-:|-:|-:|-:|-:|
| 30 by 20 | 0.03 ms | 0.04 ms | 1 ms | 9 ms | 90 ms | 0.9 s |
| 257 by 257 | 9 ms | 12 ms | 12 ms | 30 ms | 0.2 s | 1.9 s |

At 30 by 20, the slowest of 5,500 pockets took 12 ms at the standard effort. Whatever the effort, **memory stays under 300 bytes for each cell of the rink.** That's 180 KB at 30 by 20, and 20 MB at 257 by 257, where a program that searched a nearly intact rink used 4 MB.

**The standard effort usually settles a pocket of up to about 100 cells.** It settled all 1,000 pockets from duels at 10 by 10. These are from duels at 15 by 15 and 30 by 20, and from rinks with 10 to 30% of their ice cracked:

| Cells in the pocket | Under 40 | 40 to 59 | 60 to 79 | 80 to 99 | 100 to 119 | 120 to 139 | 200 or more |
|-|-:|-:|-:|-:|-:|-:|-:|
| Settled after a duel | 100% | 100% | 94% | 80% | 72% | 54% | 15% |
| Settled among scattered cracks | 100% | 99% | 95% | 71% | 47% | 28% | 0% |

Where it doesn't settle a pocket, it often still gains moves: after a duel, 7 on average in pockets of 200 cells or more. But each move that it tries takes a look at the whole pocket, so on an open rink of 257 by 257, a gain can take an effort in the millions, and half a minute.

## Carrying on from last turn
A search that starts from nothing may find less than last turn's did. So hand it a *plan*: the cells to move to, in order, starting with your next move. Usually that's the rest of your route. The demo's bots do this on each turn, once they're walled in.

```stet
import course/territory { Cell, Cells, standard_effort }

type Bot { plan: List<Cell> = [] }

// Returns the cell to move to, or none if there's nowhere to go.
fn Bot.choose(edit self, ice: Cells<30, 20>, me: Cell) -> Cell? {
  @plan = territory.search_route(ice, me, standard_effort, @plan).route
  if @plan.is_empty() { none } else { @plan.remove(0) }
}
```

- **Once you're walled in, you make at least as many moves as any of those routes had,** whatever each turn's effort. On 40 cracked rinks of 30 by 20, a bot that searched at effort 100 before every move fell short of its first route on 8 without a plan, and on none with one.
- **The search begins from your plan, unless the quick route is longer,** and only changes it for a longer route. At effort 0 you get that route and the bound. An empty plan is the same as none.
- **A plan never gives a shorter route or a higher limit** than the same effort gives without it.
- **Any plan is safe to pass, on any turn.** It counts up to its first move that isn't legal, such as one onto ice that a rival has cracked since, and the rest is ignored. If that part is at least as long as the quick route but stops with a move left, it's finished for you, even at effort 0.
- **If a plan starts with the cell that you're on, that one cell is skipped.** So you can hand back last turn's whole route, with the move that you've just made still on it. Anywhere later, your own cell ends the plan.
- **A plan that meets the bound takes no search,** whatever the effort. One that covers a whole rink of 257 by 257 takes 3 ms, on a recent Xeon.
- **`verdict` takes no plan,** so it may be undecided where your own route already shows a win.

## Speed
The times are for one core with AVX-512. Those in the table and those of routes are from an AMD EPYC, and the rest are from a recent Xeon, which takes up to about twice as long. With only AVX2, a search takes about twice as long.
- **Routes.** A route is planned for the rink, and then for its swap unless the first one meets the bound. At 30 by 20, that takes 7 µs for one pass and 13 µs for both. At 257 by 257, it takes under 1 ms on open ice, and 4 to 14 ms among scattered cracks. On a regular pattern of cracks, one of the two passes can be far slower than the other.
- **A quick route comes within about a second, however a rink of up to 257 by 257 is cracked.** The slowest that we could find took 0.6 s, on a rink that was built to slow both passes. test/slow_rinks.stet times one of that kind. A search or a verdict at effort 0 takes up to two quick routes.
- **A route may be shorter for the sake of time** where a pass would visit more than about 30 million cells, which takes 0.2 to 0.3 s. The pass then stops looking for detours. That's a count and not a clock, so the route is the same on any machine. It's still legal, has no move left, and is as long as the swap's. The ladder rink in that test gets 15,958 moves in 0.2 s, where going on for three minutes would give 28,542. About one in a thousand regular patterns at 257 by 257 is cut short. Of 46,000 rinks of that size with scattered cracks or skaters' trails, none came near it.
- **Whole duels.** bench/duels.stet plays 20 duels between searching bots, on rinks of up to 50 by 50. It scores 10.6 million positions in about 15 s, and uses under 1 MB.
- **Larger rinks and more skaters.** At 64 by 64, `lead` takes 0.6 µs and the bound 0.7 µs. A race of four takes about twice as long as a race of two.
- **Broken ice.** The bound takes each stretch of open ice in one step, so scattered cracks slow it. With a quarter of the ice cracked, it takes 5 µs at 30 by 20.
- **Large rinks.** Beyond about 128 by 128, the bound goes a cell at a time, and a race's steps are slower too. A race's time is the rink's area times the distance that its floods go, so one long corridor is its worst case. Its stack takes about 4 bytes a cell.
- **The package is for rinks of up to 257 by 257.** Larger ones still work, and none is refused, but there's no promise of speed, and no route is cut short. At 1000 by 1000, a race from the two ends of one corridor takes about half a minute. A route usually takes under a second there, but on a regular pattern of cracks, one pass has taken 11 s at 500 by 500, and ice like the ladder rink's takes minutes.
- **Building for a larger rink takes time and memory.** Building a program that calls `race` took 6 GB at 600 by 600, and a build for 1000 by 1000 takes minutes.

## What's proved and what's tested
These are proved of the code that you run, for any skaters and any ice that the package's calls can make, at the sizes of rink that are listed below:
- **A cell is yours exactly if you can get there in fewer moves than everyone else.** It's tied exactly if someone can get there and nobody is first. So each cell that can be reached is awarded once or tied, and no other cell is.
- **The order that you list the skaters in changes no territory and no tie.**
- **The bound is never below the length of a legal route.**
- **A suggested route never revisits a cell,** takes one step at a time over intact ice, and doesn't stop while it has a move left. It's never longer than the bound.
- **Swapping the rink's rows and columns never changes how many moves the quick route has.**
- **A search's limit is never below the length of a legal route,** and never above the bound. So if `is_known_longest()` is true, no route is longer.
- **A searched route never revisits a cell,** takes one step at a time over intact ice, and doesn't stop while it has a move left. That holds whatever the plan.
- **A search begins from the legal part of your plan, unless the quick route is longer or the plan is empty.** Your own cell is skipped if it comes first. If that part stops with a move left, it's finished first. The search only changes its starting route for a longer one, and effort 0 gives that route and the bound.
- **A plan never gives a shorter route or a higher limit** than the same effort gives without it.
- **Putting your own cell in front of a plan never changes the answer,** unless the plan already starts with it.
- **If you follow your route and hand back the rest each turn, you make at least as many moves as any of those routes had,** whatever each turn's effort, so long as nobody else cracks ice that you can reach.
- **A win, a loss or a draw is never wrong.** The winner has a route that's longer than any of the loser's, though it may not be the quick route. In a draw, neither has. A verdict is contested exactly if both can reach some of the same ice.
- **More effort never gives a shorter route or a higher limit** with the same plan, and only changes a verdict that was undecided.
- **A cell is a chokepoint exactly if losing it would cut you off from other ice.**
- `reachable` is exactly the ice that you can get to, and `is_walled_in` is true exactly if no rival can get to any of yours.
- A `Cells` behaves as a set, apart from `count`, `each` and `list`, which are only tested. `direction_to` finds a move exactly when two cells are side by side, and the move leads there. It never panics.
- **Each of the ten calls ends, and doesn't panic** unless a skater is off the rink, an effort is negative or the stack runs out, with one exception below. The compiler also checks that `lead`, `reachable` and `is_walled_in` never allocate.

Where the proofs stop:
- **Each size of rink needs its own proof.** All of the above is proved at 30 by 20 and 128 by 128. The rules that don't compare two answers, or follow several turns, are also proved at 257 by 257 and, apart from `search_route` and `verdict`, at 15 by 15 and 64 by 64. To prove your own size, add a function like the last one in proved.stet, and run `stet prove proved.stet --thorough`.
- **A call only knows of the skaters that you pass it.** Remove the others' cells from the ice, or a route may go through them. No route, and no verdict between two skaters, allows for ice that someone else cracks later.
- **One check in `survival_bound` is left to run time:** that each room it enters is on the rink. It's only tested that this check never fails. `search_route` and `verdict` make that call too.
- **`stet add` still counts about 70 guards,** since it doesn't use the claims that rule most of them out. They stay in your bot as checks at run time. It does prove that the loops end, which takes about two minutes.

rules.stet has the rules in the claims' own words, and proved.stet has what follows from them.

These are only tested, against the plain versions in plain.tests and walked.tests:
- **The scores.** `lead` and `scores()` count the cells of proved floods. The counts are compared with a search from each skater, on random rinks of up to 130 by 70 and 128 by 128, as are whole races of up to five skaters.
- **That the bound is tight.** A huge number would satisfy its proof. It's compared with a plain version of the same bound, on cracks, trails and floor plans of rooms and corridors, at sizes up to 128 by 128, 512 by 32 and 64 by 256. Those tests also check that the quick method answers, and doesn't leave it to the slow one.
- **That a route is long.** It's compared with the bound, with the longest route on small rinks, and with a plain version of the same planner. That comparison also checks that the swap's route is only suggested where it's longer, and that ordinary rinks aren't cut short.
- **That the quick route comes in time.** It's timed at 257 by 257, on rinks that were built to be slow and on random patterns of cracks.
- **That a search gets anywhere.** One that kept the quick route and the bound would satisfy its proofs. At the largest effort, it's compared with trying every route, on small rinks and floor plans. Its time and its memory are only measured.
- **That a search gives a rink and its swap the same numbers,** with or without a plan, and that one with no plan depends only on the pocket.
- **That a verdict is decided whenever the searches show it,** and that exchanging the skaters exchanges a win and a loss.
- **Chambers** are compared with cracking each cell in turn.
- **Drawings** are tried on examples.

test/large_rinks.stet runs each analysis at 257 by 257, where the answers are known, and test/slow_rinks.stet times the quick route there. slow/small_rinks.stet compares the bound and the route with trying every route, on every rink of 5 by 4. It needs an optimized build, so run it by hand, with `stet build slow/small_rinks.stet -o tmp/small && tmp/small`. slow/standard_effort.stet is run the same way, and takes about five minutes on four cores. It searches every pocket that fits in 6 by 5, from each of its cells, and finds that an effort of 6 settles them all. slow/student_tests.sh adds the package to a new project and runs generated tests there. Run that by hand too, since `stet add` is slow. In the gate, test/forged_sets.sh checks the rule that it depends on.
