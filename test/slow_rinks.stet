// Times the built package on rinks that were made to slow the quick route down.
import random
import territory { Cell, Cells, Direction, Rink }
import ./answers { compare, confirm }

const side = 257

// The promise is about a second. This leaves room for a slow or a busy machine.
const time_for_a_route = 3s

type Ice = Cells<side, side>
type LargeRink = Rink<side, side>

data TooSlow { what: Text, time: Duration }

fn timed<T: Owned>(what: Str, limit: Duration, call: fn() -> T) -> T {
  start = Clock.monotonic()
  answer = call()
  time = Clock.monotonic() - start
  Console.print("{what}: {time}")
  if time > limit { fail TooSlow { what, time } }
  answer
}

// Returns the quick route, if it comes in time, can be skated, and doesn't stop with a move left.
fn checked_route(what: Str, rink: LargeRink) -> List<Cell> {
  var ice = copy rink.ice, here = rink.skaters[0]
  route = timed(what, time_for_a_route, () => territory.survival_route(ice, here))
  for next in route {
    ice.remove(here)
    confirm("{what}: each move is legal", ice.has(next) and here.direction_to(next) is not none)
    here = next
  }

  compare("{what}: moves left", territory.survival_bound(ice, here), 0)
  route
}

// Stands in for a route that's too long to write out.
fn checksum(route: [Cell]) -> Int {
  var sum = 0
  for cell in route {
    sum = ((sum * side + cell.y) * side + cell.x) % 1_000_000_007
  }

  sum
}

fn bound_of(rink: LargeRink) -> Int { territory.survival_bound(rink.ice, rink.skaters[0]) }

fn moved(rink: LargeRink, move: fn(Cell) -> Cell) -> LargeRink {
  Rink { ice: Ice.of(rink.ice.list().map(move)), skaters: rink.skaters.map(move) }
}

fn swapped(rink: LargeRink) -> LargeRink { moved(rink, cell => Cell { x: cell.y, y: cell.x }) }

fn ice_where(is_intact: fn(Int, Int) -> Bool) -> Ice {
  Ice.of(Ice.full().list().filter(cell => is_intact(cell.x, cell.y)))
}

// Ladders that hang from row 0 down to `bottom`, joined end to end. Each round of detours only
// gains a rung or two of them.
fn is_on_ladders(x: Int, y: Int, right: Int, bottom: Int) -> Bool {
  if y == 1 { return x == 0 or x == 2 }
  if not (0 <= x <= right and 2 <= y <= bottom) { return false }
  match x % 8 {
    1 | 5 => y % 2 == 0
    3 => y == bottom - 2 or y == bottom
    7 => y == 2 or y == 4
    else => true
  }
}

// A lane zigzags around each tooth of a comb. It keeps touching the comb, but gains nothing there.
fn is_on_comb(x: Int, y: Int) -> Bool {
  if not (103 <= y <= 252) { return false }
  if x == 0 { return 108 <= y <= 238 }
  tooth = 108 + (y - 103) / 10 * 10
  rows_away = (y - tooth).abs()
  if (x == 2 and rows_away >= 2) or (x == 256 and rows_away <= 2) { return true }
  match rows_away {
    0 => tooth < 248 and x <= 252
    1 => tooth < 248 and 16 <= x <= 252 and x % 4 == 0
    2 => x >= 3 and x % 4 != 2
    3 => x >= 5 and x % 2 == 1
    4 => x >= 5 and x % 4 != 0
    else => false
  }
}

fn ladder_rink() -> LargeRink {
  ice = ice_where((x, y) => {
    is_on_frame = y == 0 or (x == 256 and y <= 102) or (y == 102 and x >= 2)
    is_on_frame or is_on_ladders(x, y, 250, 100) or is_on_comb(x, y)
  })

  Rink { ice, skaters: [Cell { x: 0, y: 0 }] }
}

fn try_cracked_ladder() {
  var rink = ladder_rink()
  rink.ice.remove(Cell { x: 2, y: 1 })
  route = checked_route("cracked ladder", rink)
  compare("cracked ladder's moves", route.size, 15_942)
  compare("cracked ladder's cells", checksum(route), 798_690_777)
  compare("cracked ladder's bound", bound_of(rink), 19_602)
}

fn try_ladder() {
  rink = ladder_rink()
  (ice, skater) = (rink.ice, rink.skaters[0])
  compare("ladder's ice", territory.reachable(ice, skater).count(), 37_031)
  compare("ladder's bound", bound_of(rink), 32_202)
  route = checked_route("ladder", rink)
  confirm("the ladder's route is long enough", route.size >= 15_942)
  compare("swapped ladder's moves", checked_route("swapped ladder", swapped(rink)).size, route.size)
  _ = checked_route("mirrored ladder", moved(rink, cell => Cell { ..cell, x: side - 1 - cell.x }))
  _ = checked_route("upturned ladder", moved(rink, cell => Cell { ..cell, y: side - 1 - cell.y }))

  // A plan that stops early takes a second quick route, and a verdict takes one for each skater.
  found = timed("search", 2 * time_for_a_route, () => territory.search_route(ice, skater, 0, route))
  confirm("the ladder's plan is kept", found.route == route)
  rival = Cell { x: 0, y: side - 1 }
  verdict = timed("verdict", 2 * time_for_a_route, () => territory.verdict(ice, skater, rival, 0))
  confirm("the skater on the ladder wins", verdict == :win)
}

fn is_outermost(x: Int, y: Int) -> Bool { min(x, y) == 0 or max(x, y) == side - 1 }

fn try_tiles() {
  tile = Rink<side, side>.parse("..#\n.#.\n...\n#..\n.##\n...").ice
  ice = ice_where((x, y) => is_outermost(x, y) or tile.has(Cell { x: x % 3, y: y % 6 }))
  rink = Rink { ice, skaters: [Cell { x: side - 1, y: side - 1 }] }
  for (lying, cells) in [(rink, 205_440_719), (swapped(rink), 317_073_894)] {
    route = checked_route("tiles", lying)
    compare("tiles' moves", route.size, 44_115)
    compare("tiles' cells", checksum(route), cells)
    compare("tiles' bound", bound_of(lying), 44_374)
  }
}

// Grows a maze of dead ends from its door, whose turns a processor can't predict.
fn grow_maze(edit ice: Ice, door: Cell, is_inside: fn(Cell) -> Bool) {
  var rng = random.new(1), front: List<Cell> = [door]
  while not front.is_empty() {
    cell = front.swap_remove(front.size - 1 - rng.below(min(front.size, 12)))
    around = Direction.all.map(way => cell.step(way))
    if is_inside(cell) and not ice.has(cell) and around.count(next => ice.has(next)) == 1 {
      ice.add(cell)
      front.extend(around)
    }
  }
}

// This is the slowest kind of rink that's known. It has upright ladders and level ones, so both
// passes are slow, and each round walks a maze. A long lane keeps the route out of that.
fn try_ladders_both_ways() {
  var ice = ice_where((x, y) => {
    is_on_frame = (y is 0 | 36 | 256) or (x == 256 and y != 37) or (x == 0 and y >= 36)
    is_on_lane =
      x >= 218 and 38 <= y <= 254 and (x % 2 == 0 or y == if x % 4 == 3 { 38 } else { 254 })
    is_on_frame
      or is_on_lane
      or is_on_ladders(x, y, 250, 34)
      or (y >= 38 and is_on_ladders(y - 38, x, 210, 34))
  })

  ice.add(Cell { x: 128, y: 37 })
  grow_maze(edit ice, Cell { x: 128, y: 38 }, cell => 36 <= cell.x <= 216 and 38 <= cell.y <= 254)
  rink = Rink { ice, skaters: [Cell { x: 0, y: 0 }] }
  moves = checked_route("ladders both ways", rink).size
  compare("their swap's moves", checked_route("their swap", swapped(rink)).size, moves)
}

// Any regular pattern of cracks may need many rounds, or long walks in each.
fn try_random_tiles() {
  for seed in 0..300 {
    var rng = random.new(seed)
    (across, down, cracked_share) = (2 + rng.below(7), 2 + rng.below(7), 0.45 * rng.float())
    tile = List.filled_by(across * down, _ => not rng.chance(cracked_share))
    ice = ice_where((x, y) => is_outermost(x, y) or tile[y % down * across + x % across])
    skater = Cell { x: rng.below(side), y: rng.below(side) }
    _ = checked_route("random tiles {seed}", Rink { ice, skaters: [skater] })
  }
}

// One cell can decide whether ladders are slow, so these have a few cracked or mended at random.
fn try_random_ladders() {
  for seed in 0..20 {
    var rng = random.new(seed), rink = ladder_rink()
    for _ in 0..1 + rng.below(10) {
      cell = Cell { x: rng.below(side), y: rng.below(side) }
      if rink.ice.has(cell) { rink.ice.remove(cell) } else { rink.ice.add(cell) }
    }

    moves = checked_route("random ladder {seed}", rink).size
    compare("its swap's moves", checked_route("its swap", swapped(rink)).size, moves)
  }
}

fn main() {
  try_cracked_ladder()
  try_tiles()
  try_ladder()
  try_ladders_both_ways()
  try_random_tiles()
  try_random_ladders()
}
