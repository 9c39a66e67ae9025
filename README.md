# territory
This package gives your bot fast analysis of a skating duel. The skaters all move at once, one cell up, down, left or right. Used ice cracks and can't be crossed again, and whoever keeps moving longest wins. The package tells you who gets to each cell first, where the chokepoints are, how long a walled-in skater could last, and which way that skater should go.

## Getting started
Add the package to your program with `stet add PATH/TO/THIS/FOLDER course/territory`, which takes a few minutes.

This program scores a position, sees that A is walled in, and then skates a searched route until A is stuck.

```stet
import course/territory { Cell, Rink, standard_effort }

fn main() {
  rink = Rink<11, 5>.parse("""
    ...A..#B...
    ......#....
    ##..#.#....
    ......#....
    ...#..#....
    """)
  var ice = copy rink.ice, me = rink.skaters[0]
  rival = rink.skaters[1]

  // While you share ice with a rival, choose the move that leads to the best score.
  Console.print("scores: {territory.race(ice, [me, rival]).scores()}")
  Console.print("lead: {territory.lead(ice, me, rival)}")

  // Once the ice is yours alone, all that matters is how long you can keep moving.
  if not territory.is_walled_in(ice, me, [rival]) { return }
  Console.print("at most {territory.survival_bound(ice, me)} moves")
  Console.print("verdict: {territory.verdict(ice, me, rival, standard_effort)}")

  // On each turn, search, make the route's first move, and keep the rest as your plan.
  var plan = List<Cell>(), moves = 0
  loop {
    plan = territory.search_route(ice, me, standard_effort, plan).route
    if plan.is_empty() { break }
    me = plan.remove(0)
    ice.remove(me)
    moves += 1
  }

  Console.print("skated {moves} moves")
}
```

It prints this:

```text
scores: [25, 19]
lead: 6
at most 25 moves
verdict: win
skated 25 moves
```

demo/main.stet is a whole bot with an alpha-beta search, for you to copy. To watch it play, run `stet build demo/main.stet -o tmp/demo && tmp/demo`.

## Describing a position
The intact ice is a `Cells<width, height>`, which is a set of cells that's cheap to copy. Start from `full()`, `empty()`, `of(cells)` or `Rink.parse`, and `remove` each cell that a skater starts on or moves to. `ice.has(cell)` is false off the rink, so it's the only test that a move needs. `me.direction_to(next)` turns a route's next cell into a direction. A set also has `add`, `count`, `is_empty`, `union`, `intersection`, `difference`, `neighbors_in`, `each` and `list`.

- **The size is fixed when you build your bot.** If it varies between games, choose the largest, and leave the rest cracked.
- **The package is for rinks of up to 257 by 257.** Larger ones work, but a call can take minutes. So can the build, which may need many gigabytes of memory.
- **Skaters have to be on the rink,** or the call panics. So do the cells that you give to `add` and `of`.
- **A call only knows of the skaters that you pass it.** Remove the others' cells from the ice, or a route may go through them. No route or verdict allows for ice that someone else cracks later.
- **In a generated test, build the ice from plain values,** such as a seed or a list of cracks. Stet won't generate a `Cells` in your project. Inside this package's folder it will, but with cells off the rink, which give wrong answers.

## Scoring a position
| Call | What it returns |
|-|-|
| `race(ice, skaters)` | Each skater's `territories` and `scores()`, and the `tied` cells, for any number of skaters |
| `lead(ice, me, rival)` | Your score minus one rival's, for the leaves of your bot's search |
| `reachable(ice, me)` | Your *pocket*, which is the ice that you could get to if nobody else moved |
| `is_walled_in(ice, me, rivals)` | Whether you have your pocket to yourself |
| `chokepoints(ice, me)` | The cells whose loss would cut you off from other ice |
| `chambers(ice, me)` | Your pocket split at those cells, each part with its `entrance` and `cells` |
| `survival_bound(ice, me)` | The *bound*, which is a number of moves that no route can exceed |

You can pass a territory as the ice. `survival_bound(race.territories[0], me)` is a slower but sharper score than a count of cells, since it leaves out dead ends that you'd have to choose between.

## Skating once you're walled in
### The quick route
Finding the longest route is NP-hard, so `survival_route(ice, me)` returns a *quick route*, as the cells to move to. It's usually close to the bound, but there's no floor on how short it may be. **It can be under half the longest, even at 10 by 10, so skate a searched route instead.** On one such rink in search_route.tests, it has 26 moves and a search finds 66. A rink's mirror image may also get a quick route of another length.

The quick route comes within about a second, however a rink of up to 257 by 257 is cracked. To keep to that, it stops looking for detours after a fixed amount of work, so on a large rink with a regular pattern of cracks it may be much shorter. If either side is over 257, it's never cut short.

### The searched route
`search_route(ice, me, effort, plan)` returns a `route` and a `limit` that no route can exceed. When the two meet, the pocket is *settled*: the search stops, and `is_known_longest()` is true.

The effort is a whole number from 0 up, and a negative one is refused. It counts work and never time, so a call gives the same answer on every machine. At effort 0 you get the route that the search begins from, and the bound. The route only changes for a longer one.

`standard_effort` is 1000. It settles any rink of 6 by 5, and usually a pocket of up to about 100 cells. Enough effort settles any pocket, but **a large, broken one may stay unsettled at any effort that you could wait for,** so only pass `Int.max_value()` if you can wait forever. An unsettled search often still gains moves, though its limit tends to stay at the bound. At 257 by 257, a gain can take an effort in the millions.

### The plan
A search that starts from nothing may find less than last turn's did. So pass it a *plan*, which is the cells to move to, in order. Usually that's the rest of last turn's route. You can leave it out, which is the same as an empty one. Any plan is safe to pass on any turn:

1. If the plan starts with the cell that you're on, that one cell is skipped. Anywhere later, your own cell ends the plan.
2. The plan counts up to its first move that isn't legal, and the rest is ignored.
3. If the quick route is longer than that part, the search begins from the quick route.
4. Otherwise it begins from that part. If that stops with a move left, the quick route from there finishes it, even at effort 0.

### The verdict
`verdict(ice, me, rival, effort)` is `:contested` while you and the rival can reach some of the same ice, and then nothing is searched. Otherwise it's a `:win` if your route is longer than the rival's limit, a `:loss` if the rival's is longer than your limit, and a `:draw` if both are settled and equally long. Anything else is `:undecided`.

Unless effort 0 decides it, each skater gets the whole effort, so allow time for two searches. A verdict takes no plan, so it may be undecided where your own route already shows a win.

## Speed
These times are all from one core of an AMD EPYC with AVX-512, on a rink of 30 by 20. With only AVX2, a bot's search takes about twice as long.

| Call | Time |
|-|-:|
| `is_walled_in`, `reachable` | under 0.05 µs |
| `lead`, `race` of two, `survival_bound` | 0.1 to 0.2 µs |
| `chokepoints`, `chambers` | 1.5 to 2.5 µs |
| `survival_route` | 12 µs |
| `search_route` at the standard effort | up to 12 ms |

A search that doesn't settle takes time in proportion to its effort. At 257 by 257, the standard effort takes about 30 ms among scattered cracks. Every search also finds one or two quick routes first, even at effort 0. Whatever the effort, its memory stays under 300 bytes for each cell of the rink.

Scattered cracks can make the bound tens of times slower, and one long corridor is the worst case for a race. Both use slower methods beyond about 128 by 128.

To measure the times again, run these in the package's folder. The first times the quick calls in the middle of a duel, and the second times searches and counts the pockets that they settle. bench/duels.stet is run the same way, and times whole duels.

```sh
stet build bench/main.stet -o tmp/calls && tmp/calls
stet build bench/endgames.stet -o tmp/endgames && tmp/endgames
```

## What is proved
These are proved of the code that you run, for any skaters and any ice that the package's calls can make:
- A cell is yours exactly if you can get there in fewer moves than everyone else. It's tied exactly if someone can get there and nobody is first. The order that you list the skaters in changes neither.
- `reachable`, `is_walled_in` and `chokepoints` return exactly what their table says.
- Neither the bound nor a search's limit is ever below the length of a legal route, and the limit is never above the bound.
- A quick or searched route takes one step at a time over intact ice, never revisits a cell, and doesn't stop while it has a move left, whatever the plan.
- Swapping the rink's rows and columns never changes how many moves the quick route has.
- A search begins from the part of your plan that counts, unless the quick route is longer, and only leaves that for a longer route. Putting your own cell in front of a plan changes nothing, unless it's there already.
- Neither more effort with the same plan, nor adding a plan at the same effort, gives a shorter route or a higher limit.
- If you follow your route and hand back the rest each turn, you make at least as many moves as any of those routes had, whatever each turn's effort, so long as nobody else cracks ice in your pocket.
- A win, a loss or a draw is never wrong, though the winner may need a searched route. A verdict is contested exactly if the two share ice, and more effort only changes one that was undecided.
- A `Cells` behaves as a set, apart from `count`, `each` and `list`. `direction_to` never panics, and finds the right move exactly when two cells are side by side.
- Each of the ten analyses ends. Apart from one check that's named below, none panics unless a skater is off the rink, an effort is negative or the stack runs out. `lead`, `reachable` and `is_walled_in` never allocate.

**Each size of rink needs its own proof.** All of the above is proved at 30 by 20 and 128 by 128. The rules that don't compare two answers, or follow several turns, are also proved at 257 by 257 and, apart from `search_route` and `verdict`, at 15 by 15 and 64 by 64. To prove your own size, add a function like the last one in proved.stet, and run `stet prove proved.stet --thorough`.

`stet add` still reports dozens of guards, since it doesn't use the claims that rule most of them out. They stay in your bot as checks at run time.

## What is only tested
Most of these tests compare the package with slow, plain versions of its answers, on random rinks.
- The counts are only tested: `lead`, `scores()`, and a set's `count`, along with its `each` and `list`. So are chambers and drawings.
- It's only tested that the bound is tight, and that the quick route is long and comes in time.
- It's only tested that a search gets anywhere, by comparing it with trying every route on small rinks. Its time and memory are only measured.
- It's only tested that swapping rows and columns, in the plan too, keeps a search's length and limit, and that a search with no plan depends only on the pocket.
- It's only tested that a verdict is decided whenever the searches show it, and that exchanging the skaters exchanges a win and a loss.
- `survival_bound` checks at run time that each room that it enters is on the rink, and it's only tested that this never fails. `search_route` and `verdict` make that call too.

## Working on the package
Start at territory.stet, whose first comment says what each file does. NOTES.md has the rules that a change has to keep. Check a change with `stet prove --thorough`, and then `stet test --thorough --scripts`.

The checks in slow/ take minutes, so run them by hand. Build the first two as you would a benchmark. small_rinks.stet checks the bound and the quick route on every rink of 5 by 4, and standard_effort.stet searches every pocket that fits in 6 by 5. student_tests.sh adds the package to a new project, and runs generated tests and this page's example there.
