// Runs the built package on rinks with more than 2^16 cells, whose answers are known.
import territory { Cell, Cells, Rink, standard_effort }
import ./answers { compare, confirm }
import ./drawings { few_lanes, poor_quick_route }

const side = 257

type Ice = Cells<side, side>

const top_left = Cell { x: 0, y: 0 }
const bottom_right = Cell { x: side - 1, y: side - 1 }

fn compare_search(what: Str, ice: Ice, effort: Int, moves: Int, limit: Int) {
  found = territory.search_route(ice, top_left, effort)
  compare("{what}: moves", found.route.size, moves)
  compare("{what}: limit", found.limit, limit)
}

fn try_open_rink() {
  ice = Ice.full()
  race = territory.race(ice, [top_left, bottom_right])
  compare("tied cells", race.tied.count(), side)
  for score in race.scores() { compare("score", score, (side * side - side) / 2 - 1) }
  compare("lead", territory.lead(ice, top_left, Cell { x: 1, y: 0 }), side - side * (side - 1))
  compare("chambers", territory.chambers(ice, top_left).size, 1)
  compare("bound", territory.survival_bound(ice, top_left), side * side - 1)
  compare("route", territory.survival_route(ice, top_left).size, side * side - 1)
  compare_search("search", ice, Int.max_value(), 66_048, 66_048)
}

// The plan goes right along the top row, left along the next, and so on.
fn try_longest_plan() {
  plan = List.filled_by(side * side - 1, index => {
    (y, along) = ((index + 1) / side, (index + 1) % side)
    Cell { x: if y % 2 == 0 { along } else { side - 1 - along }, y }
  })

  // The second one goes on for ten times as long as the rink allows.
  for given in [plan, List.filled(10, plan).flat_map(cells => cells)] {
    found = territory.search_route(Ice.full(), top_left, Int.max_value(), given)
    confirm("the plan is kept", found.route == plan)
    compare("plan's limit", found.limit, 66_048)
  }
}

// One corridor winds from corner to corner. It's the slowest shape for a flood.
fn corridor() -> Ice {
  var ice = Ice.full()
  for y in 1..side by 2 {
    for x in 0..side { ice.remove(Cell { x, y }) }
    ice.add(Cell { x: if y % 4 == 1 { side - 1 } else { 0 }, y })
  }

  ice
}

fn try_corridor() {
  var ice = corridor()
  moves = ice.count() - 1
  compare("corridor's ties", territory.race(ice, [top_left, bottom_right]).tied.count(), 1)
  compare("corridor's cells", territory.reachable(ice, top_left).count(), moves)
  compare("corridor's chokepoints", territory.chokepoints(ice, top_left).count(), moves - 1)
  compare("corridor's bound", territory.survival_bound(ice, top_left), moves)
  compare("corridor's route", territory.survival_route(ice, top_left).size, moves)

  confirm("the corridor is shared", not territory.is_walled_in(ice, top_left, [bottom_right]))
  ice.remove(Cell { x: side / 2, y: side / 2 })
  confirm("a crack divides the corridor", territory.is_walled_in(ice, top_left, [bottom_right]))
  verdict = territory.verdict(ice, top_left, bottom_right, Int.max_value())
  confirm("its halves make a draw", verdict == :draw)
}

// The corridor ends at a room, whose drawing has the door as its skater. The other numbers are the
// room's own: the quick route's moves, the bound, and the longest route's moves.
fn try_room_after_corridor(drawing: Str, quick: Int, bound: Int, longest: Int) {
  room = Rink<side, side>.parse(drawing)
  (door, last_row) = (room.skaters[0], 248)
  way_in = corridor()
      .list()
      .filter(cell => cell.y < last_row or (cell.y == last_row and cell.x <= door.x))
    + [Cell { x: door.x, y: last_row + 1 }]
  inside = (room.ice.list() + [door]).map(cell => Cell { x: cell.x, y: last_row + 2 + cell.y })

  ice = Ice.of(way_in + inside)
  compare_search("far room at once", ice, 0, way_in.size + quick, way_in.size + bound)
  for effort in [standard_effort, Int.max_value()] {
    compare_search("far room", ice, effort, way_in.size + longest, way_in.size + longest)
  }
}

// Lanes that are one cell wide and joined at both ends, first upright and then level.
fn try_lanes() {
  intact = Ice.full().list().filter(cell => cell.y == 0 or cell.y == side - 1 or cell.x % 2 == 0)
  for ice in [Ice.of(intact), Ice.of(intact.map(cell => Cell { x: cell.y, y: cell.x }))] {
    compare("lanes' bound", territory.survival_bound(ice, top_left), 33_281)
    compare("lanes' route", territory.survival_route(ice, top_left).size, 33_281)
  }
}

fn main() {
  try_open_rink()
  try_longest_plan()
  try_corridor()
  try_lanes()
  try_room_after_corridor(poor_quick_route, 15, 25, 25)
  try_room_after_corridor(few_lanes, 34, 37, 34)
}
