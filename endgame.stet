// Searches for the longest route of a skater that has its ice to itself.
//
// It tries routes depth first, and drops a move once the bound from there shows that it can't beat
// the best route so far. The moves that are still to be tried give the limit, so it can stop at any
// point. More effort only takes the same search further.
part of territory

// How much work a search may do.
pub type Effort = Int where it >= 0

// It settles any rink of 6 by 5, and takes at most about 20 ms at 30 by 20.
pub const standard_effort = 1000

// Work is counted in the cells that a search visits. A move and a walk each count as a few more.
const work_per_effort = 2000
const overhead = 4

// The cells to move to, in order, and a number of moves that no legal route can exceed.
pub data SearchedRoute { route: List<Cell>, limit: Int }

pub fn SearchedRoute.is_known_longest(self) -> Bool { @route.size == @limit }

// A move that's still to be tried, after the first `index` places of the trail. No route that
// starts that way has more moves than `limit`.
type Choice { place: Place, index: Int, limit: Int }

// The trail starts with the skater's own place, and is blocked in the grid. The next choice to try
// is the last. `stack` and `visited` are room for a walk, and are empty between steps.
type Explorer<width, height> {
  grid: Grid<width, height>,
  trail: List<Place>,
  choices: List<Choice>,
  is_sideways_first: Bool,
  stack: Stack<Tally>,
  visited: List<Place>,
  pocket: ProofOnly<Pocket>,
}

// The explorer never sees the best route, so a longer one can only drop choices, and can't change
// their order or their cost. That's why a plan never sets a search back.
type Endgame<width, height> { explorer: Explorer<width, height>, best: List<Cell>, work: i128 }

// Starts from `survival_route` and `survival_bound`, and brings them as close together as the
// effort allows. The route only changes if a longer one is found.
//
// A plan is the cells to move to, in order, such as the rest of last turn's route. If it starts
// with the skater's own cell, that's skipped. It counts up to its first move that isn't legal. The
// search starts from that, unless the quick route is longer.
pub fn search_route<width, height>(
  ice: Cells<width, height>,
  skater: Cell,
  effort: Effort,
  plan: [Cell] = [],
) -> SearchedRoute {
  require 0 <= skater.x < width, 0 <= skater.y < height
  spec moves = planned_moves(plan, skater)
  claim never panics except [Cell.check_is_on_rink, "deep recursion"]
  claim terminates
  claim is_legal_route(ice.members(), point_of(skater), points_of(result.route))
  claim is_dead_end(ice.members(), point_of(skater), points_of(result.route))
  claim is_upper_bound(ice.members(), point_of(skater), result.limit)
  claim result.route.size <= result.limit <= survival_bound(ice, skater)
  claim result.route == head_start(ice, skater, moves)
    or result.route.size > head_start(ice, skater, moves).size
  claim if effort == 0 {
    result.route == head_start(ice, skater, moves) and result.limit == survival_bound(ice, skater)
  }

  claim if is_legal_route(ice.members(), point_of(skater), points_of(plan)) {
    result.route.size >= plan.size
  }

  // Whatever the effort, it's the same search, stopped at that point.
  claim head_start(ice, skater, moves) returns _, survival_bound(ice, skater) returns _
  claim if effort > 0 and head_start(ice, skater, moves).size < survival_bound(ice, skater) {
    Endgame.new(ice, skater, head_start(ice, skater, moves), survival_bound(ice, skater)) returns _
      and Endgame.new(ice, skater, head_start(ice, skater, moves), survival_bound(ice, skater))
        .leads_to(result, effort * work_per_effort)
  }

  route = head_start(ice, skater, planned_moves(plan, skater))
  bound = survival_bound(ice, skater)
  if effort == 0 or route.size == bound { return SearchedRoute { route, limit: bound } }

  budget = i128(effort) * work_per_effort
  var endgame = Endgame.new(ice, skater, route, bound)
  spec first = endgame
  while endgame.work < budget and not endgame.explorer.choices.is_empty() {
    invariant identical(endgame.after(budget), first.after(budget))
    invariant endgame.is_sound(), endgame.explorer.pocket == first.explorer.pocket
    invariant endgame.is_no_worse_than(first)
    decreases budget - endgame.work

    endgame = endgame.advanced()
  }

  prove every less in 0..budget + 1, behind: Endgame<width, height> {
    if behind.is_sound() and first.is_ahead_of(behind) {
      first.after(budget).is_as_good_as(behind.after(less))
    }
  } by {
    ends_ahead(first, behind, budget, less)
  }

  limit = endgame.limit()
  spec last = endgame.explorer
  proof choices_limit_routes(last.pocket, last.trail, last.choices, endgame.best.size, limit)
  SearchedRoute { route: take endgame.best, limit }
}

fn Endgame.new<width, height>(
  ice: Cells<width, height>,
  skater: Cell,
  take route: List<Cell>,
  bound: Int,
) -> Endgame<width, height> {
  require 0 <= skater.x < width, 0 <= skater.y < height
  proved require is_legal_route(ice.members(), point_of(skater), points_of(route)),
    is_dead_end(ice.members(), point_of(skater), points_of(route)),
    is_upper_bound(ice.members(), point_of(skater), bound)
  claim result.is_sound(),
    result.explorer.pocket.ice == ice.members(),
    result.explorer.pocket.skater == point_of(skater)
  claim result.best == route, every choice in result.explorer.choices { choice.limit <= bound }

  // Nothing else depends on the route.
  claim Explorer.new(ice, skater) returns _, Explorer.new(ice, skater).branched(bound) returns _
  claim identical(result.explorer, Explorer.new(ice, skater).branched(bound).0),
    result.work == Explorer.new(ice, skater).branched(bound).1

  spec first = Explorer.new(ice, skater)
  proof bound_limits_paths(first.pocket, first.trail, bound)
  (explorer, work) = Explorer.new(ice, skater).branched(bound)
  proof branching_is_sound(first, explorer, route.size, bound)
  Endgame { explorer, best: route, work }
}

fn Explorer.new<width, height>(ice: Cells<width, height>, skater: Cell) -> Explorer<width, height> {
  require 0 <= skater.x < width, 0 <= skater.y < height
  claim result.is_in_order(), result.trail.size == 1, result.choices.is_empty()
  claim result.pocket.ice == ice.members(), result.pocket.skater == point_of(skater)

  var grid = Grid.new(ice)
  spec course = Course { layout: layout_of(width, height), ice: grid.marks }
  start = grid.place_of(skater)
  grid.block(start)
  Explorer {
    grid,
    trail: [start],
    choices: [],
    is_sideways_first: leans_sideways(ice, skater),
    stack: Stack<Tally>.new(width * height),
    visited: [],
    pocket: proof_only(Pocket { course, ice: ice.members(), skater: point_of(skater) }),
  }
}

// Says which moves win a tie. Nothing else in a search depends on which way the ice lies, and a
// pocket leans the opposite way from its swap, so the two are searched in step. If it's the same as
// its swap, either answer will do.
fn leans_sideways<width, height>(ice: Cells<width, height>, skater: Cell) -> Bool {
  require 0 <= skater.x < width, 0 <= skater.y < height

  // Of the cells with no twin across the skater's diagonal, pick one by a rule that treats x and y
  // alike, and see which side it's on.
  pocket = reachable(ice, skater)
  var least = (width + height, 0), leans = true
  for y in 0..height {
    for x in 0..width {
      (dx, dy) = (x - skater.x, y - skater.y)
      twin = Cell { x: skater.x + dy, y: skater.y + dx }
      rank = (min(dx, dy), max(dx, dy))
      if pocket.has(Cell { x, y }) and not pocket.has(twin) and rank < least {
        (least, leans) = (rank, dx > dy)
      }
    }
  }

  leans
}

// A route that beats the best has to start with one of the choices.
fn Endgame.limit<width, height>(self) -> Int {
  claim result >= @best.size, every choice in @explorer.choices { choice.limit <= result }
  claim result == @best.size or any choice in @explorer.choices { choice.limit == result }

  var limit = @best.size
  for choice in @explorer.choices { limit = max(limit, choice.limit) }
  limit
}

// Tries the next choice. This and the next two return the new state, since a claim can't call a
// method that edits.
fn Endgame.advanced<width, height>(take self) -> Endgame<width, height> {
  require not @explorer.choices.is_empty()
  proved require @is_sound(), @work < 1 << 100
  claim result.is_sound(), result.explorer.pocket == old @explorer.pocket
  claim result.is_no_worse_than(old self), result.work > old @work, result.comes_after(old self)

  spec before = @explorer
  spec (earlier, choice) =
    (before.choices[..before.choices.size - 1], before.choices[before.choices.size - 1])
  prove before.choices == earlier + [choice]
  limit = @explorer.choices[@explorer.choices.size - 1].limit
  @work += overhead
  if limit <= @best.size {
    @explorer.choices.truncate(@explorer.choices.size - 1)
    proof dropping_loses_nothing(before.pocket, before.trail, earlier, choice, @best.size)
    return self
  }

  @explorer = (take @explorer).moved()
  spec moved = @explorer
  proof moving_loses_nothing(before.pocket, before.trail, earlier, choice, @best.size, moved.trail)
  proof moving_keeps_limits(before.pocket, before.trail, earlier, choice, moved.trail)
  (explorer, work) = (take @explorer).branched(limit)
  @explorer = explorer
  @work += work
  proof branching_is_sound(moved, @explorer, @best.size, limit)

  // If there's no move, the trail is a whole route.
  trail = @explorer.trail
  if trail.size - 1 > @best.size and not @explorer.grid.has_open_neighbor(trail[trail.size - 1]) {
    @best = trail[1..].map(place => cell_at(place, width))
    @work += trail.size
    spec pocket = before.pocket
    prove every k in 0..@best.size {
      points_of(@best)[k] == pocket.course.layout.point_at(trail[k + 1])
    }

    proof path_is_legal(pocket.course, trail, pocket.ice, points_of(@best))
    proof path_is_stuck(pocket.course, moved.grid.marks, trail, pocket.ice, points_of(@best))
  }

  self
}

// Takes the trail back to where the next choice branches off, and makes that move.
fn Explorer.moved<width, height>(take self) -> Explorer<width, height> {
  require not @choices.is_empty()
  proved require @is_in_order()
  claim result.is_in_order(), result.has_moved_from(old self)

  choice = @choices.remove(@choices.size - 1)
  prove old @choices == @choices + [choice]
  @grid.set_all(@trail[choice.index..], open)
  @trail.truncate(choice.index)
  @grid.block(choice.place)
  @trail.push(choice.place)
  proof moving_lays_trail(@pocket.course, old @grid.marks, @grid.marks, old @trail, choice, @trail)
  self
}

// Lists the moves from the end of the trail, and also returns the work that it took.
fn Explorer.branched<width, height>(take self, limit: Int) -> (Explorer<width, height>, Int) {
  require width > 0, height > 0
  proved require @is_in_order()
  claim result.0.is_in_order(), result.0.has_branched_from(old self, limit)
  claim 0 <= result.1 <= 1 << 51

  (here, index, first) = (@trail[@trail.size - 1], @trail.size, @choices.size)
  exits = @grid.open_neighbor_count(here)
  if exits == 0 { return (self, 0) }

  [right, left, below, above] = neighbors(here, width)
  places = if @is_sideways_first {
    [above, below, left, right]
  } else {
    [left, right, above, below]
  }

  var work = 0
  for done, place in places {
    invariant @grid == old @grid, @stack.frames.is_empty(), 0 <= work <= done << 49
    invariant @choices.size >= first, @choices[..first] == old @choices
    invariant every choice in @choices[first..] { @pocket.offers(@trail, choice, limit) }
    invariant every k in 0..done {
      if @grid.marks[places[k]] == open {
        any choice in @choices[first..] { choice.place == places[k] }
      }
    }

    if not @grid.is_open(place) { continue }

    // A forced move can't lower the bound, so a corridor takes no walks.
    var most = limit
    if exits > 1 {
      onward = bound_from(edit @grid, edit @stack, edit @visited, place)
      proof bound_limits_choice(@pocket, @grid.marks, @grid.members(), @trail, place, onward)
      most = min(limit, index + onward)
      work += @visited.size + overhead
    }

    @choices.push(Choice { place, index, limit: most })
  }

  // Of two moves with the same limit, the one that hugs a wall is likelier to meet it.
  spec listed = @choices[first..]
  @choices[first..].sort_by(choice => (choice.limit, -@grid.open_neighbor_count(choice.place)))
  prove @choices == old @choices + @choices[first..]
  prove every choice in listed { @choices[first..].has(choice) }
  prove every k in 0..4 {
    if @grid.marks[places[k]] == open {
      any choice in @choices[first..] { choice.place == places[k] }
    }
  }

  prove every place: Place {
    if @pocket.course.layout.joins(here, place) {
      place == places[0] or place == places[1] or place == places[2] or place == places[3]
    }
  }

  @visited.clear()
  (self, work)
}
