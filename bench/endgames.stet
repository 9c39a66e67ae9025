// Measures what an effort costs, how large a pocket the standard effort settles, and what a plan
// gains.
import random
import territory { Cell, Cells, Direction, Rink, standard_effort }

// Pockets are grouped by their number of cells, in bands of this width. The last has all the rest.
const band_width = 20
const band_count = 11

type Band {
  pockets: Int = 0,
  settled_at_once: Int = 0,
  settled: Int = 0,
  moves_gained: Int = 0,
  slowest: Duration = 0s,
}

type Bands { bands: List<Band> = List.filled(band_count, Band {}) }

fn Bands.add<width, height>(edit self, rink: Rink<width, height>) {
  for skater in rink.skaters {
    quick = territory.search_route(rink.ice, skater, 0)
    (moves, is_settled, time) = timed(rink.ice, skater, standard_effort)
    cell_count = territory.reachable(rink.ice, skater).count()
    edit band = @bands[min(cell_count / band_width, band_count - 1)]
    band.pockets += 1
    band.settled_at_once += Int(quick.is_known_longest())
    band.settled += Int(is_settled)
    band.moves_gained += moves - quick.route.size
    band.slowest = max(band.slowest, time)
  }
}

fn Bands.print(self, title: Str) {
  Console.print(title)
  for index, band in @bands {
    if band.pockets == 0 { continue }
    gain = (F64(band.moves_gained) / F64(band.pockets)).to_fixed(1)
    Console.print(
      "  from {index * band_width} cells: {band.pockets} pockets, "
        + "{100 * band.settled_at_once / band.pockets}% settled at effort 0, "
        + "{100 * band.settled / band.pockets}% at standard, "
        + "{gain} moves gained, slowest {band.slowest}"
    )
  }
}

// Returns the route's length, whether it's known to be the longest, and the better of two times.
fn timed<width, height>(
  ice: Cells<width, height>,
  skater: Cell,
  effort: Int,
) -> (Int, Bool, Duration) {
  var best = (0, false, 1h)
  for _ in 0..2 {
    start = Clock.monotonic()
    found = territory.search_route(ice, skater, effort)
    best = (found.route.size, found.is_known_longest(), min(best.2, Clock.monotonic() - start))
  }

  best
}

// Two bots that only look at `lead` play until they're walled in, on a part of the rink. A tenth of
// its ice is cracked, and each bot starts with the same view of it.
fn walled_in(seed: Int, columns: Size, rows: Size) -> Rink<30, 20> {
  var rng = random.new(seed), ice = top_left_part<30, 20>(columns, rows)
  for cell in ice.list() {
    if rng.chance(0.05) {
      ice.remove(cell)
      ice.remove(Cell { x: columns - 1 - cell.x, y: rows - 1 - cell.y })
    }
  }

  var mover = Cell { x: rng.below(columns / 2), y: rng.below(rows) }
  var other = Cell { x: columns - 1 - mover.x, y: rows - 1 - mover.y }
  for _ in 0..columns * rows {
    ice = ice.difference(Cells<30, 20>.of([mover, other]))
    if territory.is_walled_in(ice, mover, [other]) { break }
    moves = Direction.all.map(way => mover.step(way)).filter(next => ice.has(next))
    next = moves.max_by(next => F64(territory.lead(ice, next, other)) + rng.float()) else break
    (mover, other) = (other, next)
  }

  Rink { ice, skaters: [mover, other] }
}

// From a tenth to three tenths of the ice is cracked.
fn scattered<width, height>(seed: Int, columns: Size, rows: Size) -> Rink<width, height> {
  var rng = random.new(seed), ice = top_left_part<width, height>(columns, rows)
  cracked_share = 0.1 + 0.2 * rng.float()
  for cell in ice.list() {
    if rng.chance(cracked_share) { ice.remove(cell) }
  }

  Rink { ice, skaters: [Cell { x: columns / 2, y: rows / 2 }] }
}

fn top_left_part<width, height>(columns: Size, rows: Size) -> Cells<width, height> {
  rink = Cells<width, height>.full().list()
  Cells<width, height>.of(rink.filter(cell => cell.x < columns and cell.y < rows))
}

fn time_efforts<width, height>() {
  rink = scattered<width, height>(1, width, height)
  for effort in [0, 1, 10, 100, standard_effort, 10_000, 100_000] {
    (moves, _, time) = timed(rink.ice, rink.skaters[0], effort)
    Console.print("{width} by {height}, effort {effort}: {moves} moves in {time}")
  }
}

// Searches before every move, and returns how many more it makes than its first route had.
fn moves_gained(rink: Rink<30, 20>, keeps_plan: Bool) -> Int {
  var ice = copy rink.ice, skater = rink.skaters[0], plan = List<Cell>()
  promised = territory.search_route(ice, skater, 100).route.size
  for moves in 0..30 * 20 {
    route = territory.search_route(ice, skater, 100, plan).route
    ice.remove(skater)
    skater = route.first() else return moves - promised
    if keeps_plan { plan = copy route[1..] }
  }

  panic("a skater has made more moves than the rink has cells")
}

fn compare_plans() {
  for (title, keeps_plan) in [("Without a plan", false), ("With a plan", true)] {
    gains = List.filled_by(40, seed => moves_gained(scattered<30, 20>(seed, 30, 20), keeps_plan))
    Console.print(
      "{title}: {gains.count(gain => gain < 0)} of {gains.size} fell short, "
        + "and {gains.sum()} moves were gained in all"
    )
  }
}

fn time_longest_plan() {
  (ice, skater) = (Cells<257, 257>.full(), Cell { x: 0, y: 0 })
  plan = territory.survival_route(ice, skater)
  var best = 1h, moves = 0
  for _ in 0..10 {
    start = Clock.monotonic()
    moves = territory.search_route(ice, skater, Int.max_value(), plan).route.size
    best = min(best, Clock.monotonic() - start)
  }

  Console.print("257 by 257, with a plan that meets the bound: {moves} moves in {best}")
}

fn main() {
  var small = Bands {}, larger = Bands {}, broken = Bands {}
  for seed in 0..500 {
    small.add(walled_in(seed, 10, 10))
    larger.add(walled_in(seed, 15, 15))
    larger.add(walled_in(seed, 30, 20))
    for (columns, rows) in [(6, 5), (8, 8), (10, 10), (12, 12), (30, 20)] {
      broken.add(scattered<30, 20>(seed, columns, rows))
    }
  }

  small.print("After duels at 10 by 10")
  larger.print("After duels at 15 by 15 and 30 by 20")
  broken.print("Among scattered cracks")
  time_efforts<30, 20>()
  time_efforts<257, 257>()
  compare_plans()
  time_longest_plan()
}
