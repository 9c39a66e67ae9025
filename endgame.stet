// Searches for the longest route of a skater that has its ice to itself.
//
// It tries routes depth first, and drops a move once the bound from there shows that it can't beat
// the best route so far. The moves that are still to be tried give the limit, so it can stop at any
// point. More effort only takes the same search further.
part of territory

// How much work a search may do.
pub type Effort = Int where it >= 0

// It settles any rink of 6 by 5, and takes at most about 20 ms at 30 by 20.
pub const standard_effort = 1000

// Work is counted in the cells that a search visits. A move and a walk each count as a few more.
const work_per_effort = 2000
const overhead = 4

// The cells to move to, in order, and a number of moves that no legal route can exceed.
pub data SearchedRoute { route: List<Cell>, limit: Int }

pub fn SearchedRoute.is_known_longest(self) -> Bool { @route.size == @limit }

// A move that's still to be tried, after the first `index` places of the trail. No route that
// starts that way has more moves than `limit`.
type Choice { place: Place, index: Int, limit: Int }

// The trail starts with the skater's own place, and is blocked in the grid. The next choice to try
// is the last. `credit` is the work that has been paid for and not done, so it's negative while a
// long step is being paid off.
type Explorer<width, height> {
  grid: Grid<width, height>,
  trail: List<Place>,
  choices: List<Choice>,
  best: List<Cell>,
  credit: Int,
  is_sideways_first: Bool,
  stack: Stack<Tally>,
  visited: List<Place>,
}

// Starts from `survival_route` and `survival_bound`, and brings them as close together as the
// effort allows. The route only changes if a longer one is found.
pub fn search_route<width, height>(
  ice: Cells<width, height>,
  skater: Cell,
  effort: Effort,
) -> SearchedRoute {
  require 0 <= skater.x < width, 0 <= skater.y < height

  quick = SearchedRoute { route: survival_route(ice, skater), limit: survival_bound(ice, skater) }
  if effort == 0 or quick.is_known_longest() { return quick }

  var explorer = Explorer.new(ice, skater, quick)
  for _ in 0..effort {
    if explorer.choices.is_empty() { break }
    explorer.spend_one_effort()
  }

  limit = explorer.limit()
  SearchedRoute { route: take explorer.best, limit }
}

fn Explorer.new<width, height>(
  ice: Cells<width, height>,
  skater: Cell,
  take quick: SearchedRoute,
) -> Explorer<width, height> {
  require 0 <= skater.x < width, 0 <= skater.y < height

  var grid = Grid.new(ice)
  start = grid.place_of(skater)
  grid.block(start)
  var explorer = Explorer {
    grid,
    trail: [start],
    choices: [],
    best: take quick.route,
    credit: 0,
    is_sideways_first: leans_sideways(ice, skater),
    stack: Stack<Tally>.new(width * height),
    visited: [],
  }

  explorer.add_choices(quick.limit)
  explorer
}

// Says which moves win a tie. Nothing else in a search depends on which way the ice lies, and a
// pocket leans the opposite way from its swap, so the two are searched in step. If it's the same as
// its swap, either answer will do.
fn leans_sideways<width, height>(ice: Cells<width, height>, skater: Cell) -> Bool {
  require 0 <= skater.x < width, 0 <= skater.y < height

  // Of the cells with no twin across the skater's diagonal, pick one by a rule that treats x and y
  // alike, and see which side it's on.
  pocket = reachable(ice, skater)
  offsets = pocket.list().map(cell => (cell.x - skater.x, cell.y - skater.y))
  unmatched =
    offsets.filter(((dx, dy)) => not pocket.has(Cell { x: skater.x + dy, y: skater.y + dx }))
  (dx, dy) = unmatched.min_by(((dx, dy)) => (min(dx, dy), max(dx, dy))) else return true
  dx > dy
}

// A route that beats the best has to start with one of the choices.
fn Explorer.limit<width, height>(self) -> Int {
  var limit = @best.size
  for choice in @choices { limit = max(limit, choice.limit) }
  limit
}

fn Explorer.spend_one_effort<width, height>(edit self) {
  @credit += work_per_effort
  while @credit > 0 {
    decreases max(@credit, 0)

    choice = @choices.pop() else return
    @credit -= overhead
    if choice.limit > @best.size {
      @move_to(choice)
      @add_choices(choice.limit)
    }
  }
}

// Takes the trail back to where a choice branches off, and makes that move.
fn Explorer.move_to<width, height>(edit self, choice: Choice) {
  @grid.set_all(@trail[choice.index..], open)
  @trail.truncate(choice.index)
  @grid.block(choice.place)
  @trail.push(choice.place)
}

// Lists the moves from the end of the trail. If there's none, the trail is a whole route.
fn Explorer.add_choices<width, height>(edit self, limit: Int) {
  (here, index, first) = (@trail[@trail.size - 1], @trail.size, @choices.size)
  exits = @grid.open_neighbor_count(here)
  if exits == 0 and index - 1 > @best.size {
    @best = @trail[1..].map(place => cell_at(place, width))
    @credit -= index
  }

  [right, left, below, above] = neighbors(here, width)
  places = if @is_sideways_first {
    [above, below, left, right]
  } else {
    [left, right, above, below]
  }

  for place in places {
    if not @grid.is_open(place) { continue }

    // A forced move can't lower the bound, so a corridor takes no walks.
    var most = limit
    if exits > 1 {
      most = min(limit, index + bound_from(edit @grid, edit @stack, edit @visited, place))
      @credit -= @visited.size + overhead
    }

    @choices.push(Choice { place, index, limit: most })
  }

  // Of two moves with the same limit, the one that hugs a wall is likelier to meet it.
  @choices[first..].sort_by(choice => (choice.limit, -@grid.open_neighbor_count(choice.place)))
}

// The survival bound from an open place. Unlike `best_ending`, this lists the places that it visits
// and opens them again, so that its time depends on the pocket and not on the rink.
fn bound_from<width, height>(
  edit grid: Grid<width, height>,
  edit stack: Stack<Tally>,
  edit visited: List<Place>,
  start: Place,
) -> Int {
  require width > 0, height > 0

  visited.clear()
  var walk = Walk.new(edit grid, edit stack, start, Tally {})
  loop {
    decreases walk.search.steps_left()

    if walk.go_on(edit grid, edit stack, Tally {}) { continue }
    (visit, beyond) = walk.back_out(grid, edit stack) else break
    visited.push(visit.place)
    walk.here.summary.add(visit, beyond, walk.search)
  }

  visited.push(start)
  grid.set_all(visited, open)
  Int(walk.here.summary.same.onward / one_move)
}
