// Limits how long a skater can keep moving.
//
// A route can't go back through a chokepoint, so it follows one chain of chambers. And each move
// changes the color of the skater's cell, as on a checkerboard, so within a chamber a route ends
// once either color runs out.
part of territory

// Where a route that meets a bound would end. The high half has the moves, and the low half the
// place, so the larger of two endings is the better.
type Ending = u64

const one_move: Ending = 1 << 32

// The cells of one color, in the part of a chamber that a walk has finished with. `ending` is the
// best that later chambers allow, after leaving this one at any of those cells.
type ColorTally { count: u32 = 0, ending: Ending = 0 }

// The colors are relative to the cell whose summary this is.
type Tally { same: ColorTally = ColorTally {}, opposite: ColorTally = ColorTally {} }

// Returns a number of moves that no legal route from the skater's cell can exceed.
pub simd fn survival_bound<width, height>(ice: Cells<width, height>, skater: Cell) -> Int {
  require 0 <= skater.x < width, 0 <= skater.y < height
  claim never panics except [Cell.check_is_on_rink, "deep recursion"]
  claim terminates
  claim is_upper_bound(ice.members(), point_of(skater), result)

  // A survey fills the whole bitboard for each room, which only pays if that's small.
  if fits_registers(width, height) {
    if survey.survival_bound(ice, skater) is some(bound) { return bound }
  }

  bound_by_walk(ice, skater)
}

simd fn bound_by_walk<width, height>(ice: Cells<width, height>, skater: Cell) -> Int {
  require 0 <= skater.x < width, 0 <= skater.y < height
  claim is_upper_bound(ice.members(), point_of(skater), result)

  var grid = Grid.new(ice)
  spec arena = Arena { ice: ice.members(), skater: point_of(skater), bonus: [] }
  bound = Int(best_ending(edit grid, skater, proof_only(arena)).0 / one_move)
  proof limit_is_upper_bound(arena, bound)
  bound
}

// The survival bound from an open place. This lists the places that it visits and opens them again,
// so that its time depends on the pocket and not on the rink.
fn bound_from<width, height>(
  edit grid: Grid<width, height>,
  edit stack: Stack<Tally>,
  edit visited: List<Place>,
  start: Place,
) -> Int {
  require width > 0, height > 0
  spec layout = layout_of(width, height)
  proved require layout.is_clean(grid.marks), grid.marks.get(start) == open
  claim never panics
  claim grid == old grid, stack.frames.is_empty(), 0 <= result < one_move
  claim is_upper_bound((old grid).members(), layout.point_at(start), result)

  spec arena = Arena { ice: grid.members(), skater: layout.point_at(start), bonus: [] }
  visited.clear()
  (ending, state) =
    tally_chambers(edit grid, edit stack, edit visited, start, :list_visits, proof_only(arena))
  bound = Int(ending / one_move)
  proof limit_is_upper_bound(arena, bound)
  visited.push(start)
  grid.set_all(visited, open)
  prove every place in 0..layout.size { grid.marks[place] == state.ice[place] } by {
    prove state.is_marked_right(place)
  }

  bound
}

// Leaves the walk's marks on the grid, so that the trail to the ending can be read from them.
inline fn best_ending<width, height>(
  edit grid: Grid<width, height>,
  skater: Cell,
  arena: ProofOnly<Arena>,
) -> (Ending, ProofOnly<WalkState>) {
  spec layout = layout_of(width, height)
  proved require layout.is_clean(grid.marks)
  proved require layout.shows(grid.marks, arena.ice),
    arena.skater == point_of(skater),
    arena.bonus.size == 0

  var stack = Stack<Tally>.new(width * height), unused = List<Place>()
  tally_chambers(edit grid, edit stack, edit unused, grid.place_of(skater), :list_nothing, arena)
}

// Only `bound_from` needs a list of the places that were visited, and it would slow the others.
// It's an argument and not a closure so that the walk's claims can say what's in the list.
type Listing = list_visits | list_nothing

// Walks all the ice that can be reached from `start`, and returns the best ending. `start` itself
// is never added to `visited`.
inline fn tally_chambers<width, height>(
  edit grid: Grid<width, height>,
  edit stack: Stack<Tally>,
  edit visited: List<Place>,
  start: Place,
  listing: Listing,
  arena: ProofOnly<Arena>,
) -> (Ending, ProofOnly<WalkState>) {
  spec layout = layout_of(width, height)
  proved require layout.is_clean(grid.marks), layout.has(start), visited.is_empty()
  proved require layout.shows(grid.marks, arena.ice),
    arena.skater == layout.point_at(start),
    arena.bonus.size == 0
  claim arena.is_limited_to(result.0 / one_move)
  claim result.0 == 0 or ends_on_visited(result.1, result.0)
  claim result.1.is_over(),
    result.1.layout == layout,
    result.1.ice == old grid.marks,
    result.1.marks == grid.marks
  claim result.1.start() == start, stack.frames.is_empty()
  claim if listing is :list_visits { result.1.has_finished_just(visited) }

  var walk = Walk.new(edit grid, edit stack, start, Tally {})
  spec first = walk.state
  proof tallies_start(first, arena, stack.frames, walk.here.summary)
  prove first.steps_left() <= 2 * layout.size + 1
  loop {
    invariant walk.is_on(grid, stack), walk.state.is_run_of(first)
    invariant is_tallied(walk.state, arena, stack.frames, walk.here.summary)
    invariant walk.here.summary.ends_in(walk.state),
      every frame in stack.frames { frame.summary.ends_in(walk.state) }
    invariant stack.frames.sum(frame => frame.summary.weight())
        + walk.here.summary.weight()
        + walk.state.steps_left()
      <= first.steps_left()
    invariant if listing is :list_visits { walk.state.has_finished_just(visited) }
    decreases walk.state.steps_left()

    spec (before, frames, last) = (walk.state, stack.frames, walk.here)
    if walk.go_on(edit grid, edit stack, Tally {}) {
      proof tallies_go_on(before, walk.state, arena, frames, last, walk.here.summary)
      proof going_on_finishes_nothing(before, walk.state)
      continue
    }

    (visit, beyond) = walk.back_out(grid, edit stack) else break
    proof backing_out_finishes_one(before, walk.state)
    prove before.has_frame(before.depth()) and before.is_marked_right(before.here())
    prove frames == stack.frames + [frames[frames.size - 1]]
    prove stack.frames.sum(frame => frame.summary.weight()) >= 0
    prove walk.here.summary.weight() + beyond.weight() <= 2 * layout.size
    if listing is :list_visits { visited.push(visit.place) }
    walk.here.summary.add(visit, beyond, walk.state)
    proof tallies_back_out(before, walk.state, arena, frames, last.summary, walk.here.summary)
  }

  proof tallies_end(walk.state, arena, stack.frames, walk.here.summary)
  (walk.here.summary.same.ending, walk.state)
}

// Adds what's beyond one of this cell's neighbors.
inline fn Tally.add(edit self, visit: Visit, beyond: Tally, state: ProofOnly<WalkState>) {
  proved require @ends_in(state), beyond.ends_in(state), ends_on_visited(state, visit.place)
  proved require @weight() + beyond.weight() < 1 << 30
  claim never panics
  claim @ends_in(state), @weight() <= (old self).weight() + beyond.weight() + 1
  claim @has_added(old self, beyond, visit.opens_chamber)

  same = beyond.same.merged(ColorTally { count: 1, ending: visit.place })
  if visit.opens_chamber {
    @same.ending = max(@same.ending, through_chamber(same, beyond.opposite))
  } else {
    @same = @same.merged(beyond.opposite)
    @opposite = @opposite.merged(same)
  }
}

inline fn ColorTally.merged(self, other: ColorTally) -> ColorTally {
  ColorTally { count: @count + other.count, ending: max(@ending, other.ending) }
}

// Returns the best ending from a chamber's entrance on. The `even` cells have the entrance's color.
inline fn through_chamber(odd: ColorTally, even: ColorTally) -> Ending {
  require odd.count > 0

  to_odd_cell = u64(moves_to_odd_cell(odd.count, even.count))
  to_even_cell = u64(moves_to_even_cell(odd.count, even.count))
  max(to_odd_cell * one_move + odd.ending, to_even_cell * one_move + even.ending)
}
