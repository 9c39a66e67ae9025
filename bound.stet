// Limits how long a skater can keep moving.
//
// A route can't go back through a chokepoint, so it follows one chain of chambers. And each move
// changes the color of the skater's cell, as on a checkerboard, so within a chamber a route ends
// once either color runs out.
part of territory

// Where a route that meets a bound would end. The high half has the moves, and the low half the
// place, so the larger of two endings is the better.
type Ending = u64

const one_move: Ending = 1 << 32

// The cells of one color, in the part of a chamber that a walk has finished with. `ending` is the
// best that later chambers allow, after leaving this one at any of those cells.
type ColorTally { count: u32 = 0, ending: Ending = 0 }

// The colors are relative to the cell whose summary this is.
type Tally { same: ColorTally = ColorTally {}, opposite: ColorTally = ColorTally {} }

// Returns a number of moves that no legal route from the skater's cell can exceed.
pub simd fn survival_bound<width, height>(ice: Cells<width, height>, skater: Cell) -> Int {
  require 0 <= skater.x < width, 0 <= skater.y < height
  claim never panics except [Cell.check_is_on_rink, "deep recursion"]
  claim terminates
  claim is_upper_bound(ice.members(), point_of(skater), result)

  // A survey fills the whole bitboard for each room, which only pays if that's small.
  if fits_registers(width, height) {
    if survey.survival_bound(ice, skater) is some(bound) { return bound }
  }

  bound_by_walk(ice, skater)
}

simd fn bound_by_walk<width, height>(ice: Cells<width, height>, skater: Cell) -> Int {
  require 0 <= skater.x < width, 0 <= skater.y < height
  claim is_upper_bound(ice.members(), point_of(skater), result)

  var grid = Grid.new(ice)
  spec arena = Arena { ice: ice.members(), skater: point_of(skater), bonus: [] }
  bound = Int(best_ending(edit grid, skater, proof_only(arena)).0 / one_move)
  proof limit_is_upper_bound(arena, bound)
  bound
}

inline fn best_ending<width, height>(
  edit grid: Grid<width, height>,
  skater: Cell,
  arena: ProofOnly<Arena>,
) -> (Ending, ProofOnly<WalkState>) {
  spec layout = layout_of(width, height)
  proved require layout.is_clean(grid.marks)
  proved require layout.shows(grid.marks, arena.ice),
    arena.skater == point_of(skater),
    arena.bonus.size == 0
  claim arena.is_limited_to(result.0 / one_move)
  claim result.0 == 0 or ends_on_visited(result.1, result.0)
  claim result.1.is_over(),
    result.1.layout == layout,
    result.1.ice == old grid.marks,
    result.1.marks == grid.marks
  claim layout.has(result.1.start()), layout.point_at(result.1.start()) == point_of(skater)

  var stack = Stack<Tally>.new(width * height)
  var walk = Walk.new(edit grid, edit stack, grid.place_of(skater), Tally {})
  spec first = walk.state
  proof tallies_start(first, arena, stack.frames, walk.here.summary)
  prove first.steps_left() <= 2 * layout.size + 1
  loop {
    invariant walk.is_on(grid, stack), walk.state.is_run_of(first)
    invariant is_tallied(walk.state, arena, stack.frames, walk.here.summary)
    invariant walk.here.summary.ends_in(walk.state),
      every frame in stack.frames { frame.summary.ends_in(walk.state) }
    invariant stack.frames.sum(frame => frame.summary.weight())
        + walk.here.summary.weight()
        + walk.state.steps_left()
      <= first.steps_left()
    decreases walk.state.steps_left()

    spec (before, frames, last) = (walk.state, stack.frames, walk.here)
    if walk.go_on(edit grid, edit stack, Tally {}) {
      proof tallies_go_on(before, walk.state, arena, frames, last, walk.here.summary)
      continue
    }

    (visit, beyond) = walk.back_out(grid, edit stack) else break
    prove before.has_frame(before.depth()) and before.is_marked_right(before.here())
    prove frames == stack.frames + [frames[frames.size - 1]]
    prove stack.frames.sum(frame => frame.summary.weight()) >= 0
    prove walk.here.summary.weight() + beyond.weight() <= 2 * layout.size
    walk.here.summary.add(visit, beyond, walk.state)
    proof tallies_back_out(before, walk.state, arena, frames, last.summary, walk.here.summary)
  }

  proof tallies_end(walk.state, arena, stack.frames, walk.here.summary)
  (walk.here.summary.same.ending, walk.state)
}

// Adds what's beyond one of this cell's neighbors.
inline fn Tally.add(edit self, visit: Visit, beyond: Tally, state: ProofOnly<WalkState>) {
  proved require @ends_in(state), beyond.ends_in(state), ends_on_visited(state, visit.place)
  proved require @weight() + beyond.weight() < 1 << 30
  claim never panics
  claim @ends_in(state), @weight() <= (old self).weight() + beyond.weight() + 1
  claim @has_added(old self, beyond, visit.opens_chamber)

  same = beyond.same.merged(ColorTally { count: 1, ending: visit.place })
  if visit.opens_chamber {
    @same.ending = max(@same.ending, through_chamber(same, beyond.opposite))
  } else {
    @same = @same.merged(beyond.opposite)
    @opposite = @opposite.merged(same)
  }
}

inline fn ColorTally.merged(self, other: ColorTally) -> ColorTally {
  ColorTally { count: @count + other.count, ending: max(@ending, other.ending) }
}

// Returns the best ending from a chamber's entrance on. The `even` cells have the entrance's color.
inline fn through_chamber(odd: ColorTally, even: ColorTally) -> Ending {
  require odd.count > 0

  to_odd_cell = u64(moves_to_odd_cell(odd.count, even.count))
  to_even_cell = u64(moves_to_even_cell(odd.count, even.count))
  max(to_odd_cell * one_move + odd.ending, to_even_cell * one_move + even.ending)
}
