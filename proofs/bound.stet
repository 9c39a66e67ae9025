// Why a walk's bound is never below a legal route: each frame's tally, with its own cell, covers
// all that the frame owns.
part of territory

spec fn ColorTally.limit(self, more_cells: Int) -> Limit {
  Limit { count: @count + more_cells, onward: @ending / one_move }
}

spec fn Tally.limits(self, cell: Point) -> Limits {
  limits_from(cell.shade(), @same.limit(1), @opposite.limit(0))
}

spec fn Tally.has_added(self, before: Tally, beyond: Tally, opens_chamber: Bool) -> Bool {
  (odd, even) = (beyond.same.limit(1), beyond.opposite.limit(0))
  if opens_chamber {
    through = limits_from(0, even, odd).through(Point { x: 0, y: 0 })
    @opposite == before.opposite
      and @same.limit(1) == before.same.limit(1).plus(Limit { count: 0, onward: through })
  } else {
    @same.limit(1) == before.same.limit(1).plus(even)
      and @opposite.limit(0) == before.opposite.limit(0).plus(odd)
  }
}

spec fn ends_on_visited(state: WalkState, ending: Int) -> Bool {
  open < state.mark(ending % one_move) < blocked
}

spec fn ColorTally.ends_in(self, state: WalkState) -> Bool {
  self == ColorTally {} or ends_on_visited(state, @ending)
}

// Whether the endings that a tally has are at cells that the walk has visited.
spec fn Tally.ends_in(self, state: WalkState) -> Bool {
  @same.ends_in(state) and @opposite.ends_in(state)
}

// This grows by at most one for each cell, so no sum overflows.
spec fn Tally.weight(self) -> Int {
  claim result >= 0

  @same.count + @opposite.count + max(@same.ending, @opposite.ending) / one_move
}

spec fn tally_at(frames: [Frame<Tally>], last: Tally, depth: Int) -> Tally {
  if 1 <= depth <= frames.size { frames[depth - 1].summary } else { last }
}

spec fn is_covered(state: WalkState, arena: Arena, depth: Int, tally: Tally) -> Bool {
  opaque

  arena.covers(state.owned_by(depth), tally.limits(state.cell_at(depth)))
}

spec fn is_tallied(state: WalkState, arena: Arena, frames: [Frame<Tally>], last: Tally) -> Bool {
  opaque

  state.explores(arena)
    and state.has_whole_trail()
    and arena.bonus.size == 0
    and frames.size == state.depth() - 1
    and tally_at(frames, last, 1).opposite.count == 0
    and every depth in 1..state.depth() + 1 {
      is_covered(state, arena, depth, tally_at(frames, last, depth))
    }
}

proof fn new_frame_is_covered(state: WalkState, arena: Arena, depth: Int) {
  require depth >= 1,
    arena.bonus.size == 0,
    every point: Point {
      (state.owner_of(point) == depth) == (point == state.cell_at(depth))
    }

  claim is_covered(state, arena, depth, Tally {})

  cell = state.cell_at(depth)
  cover_one(arena, cell, 0)
  cover_again(arena, state.owned_by(depth), Tally {}.limits(cell), [cell], Tally {}.limits(cell))
}

proof fn old_frame_is_covered(
  before: WalkState,
  after: WalkState,
  arena: Arena,
  depth: Int,
  tally: Tally,
) {
  require is_covered(before, arena, depth, tally), after.cell_at(depth) == before.cell_at(depth)
  require every point: Point {
    (after.owner_of(point) == depth) == (before.owner_of(point) == depth)
  }

  claim is_covered(after, arena, depth, tally)

  limits = tally.limits(before.cell_at(depth))
  cover_again(arena, after.owned_by(depth), limits, before.owned_by(depth), limits)
}

proof fn tallies_start(state: WalkState, arena: Arena, frames: [Frame<Tally>], last: Tally) {
  require state.has_shape(),
    state == first_state(state.layout, state.ice, state.start()),
    state.explores(arena)
  require arena.bonus.size == 0, frames.size == 0, last == Tally {}
  claim is_tallied(state, arena, frames, last)

  new_frame_is_covered(state, arena, 1)
}

proof fn tallies_go_on(
  before: WalkState,
  after: WalkState,
  arena: Arena,
  frames: [Frame<Tally>],
  parent: Frame<Tally>,
  last: Tally,
) {
  require before.has_shape(), after.has_shape(), before.goes_on_to(after)
  require is_tallied(before, arena, frames, parent.summary), last == Tally {}
  claim is_tallied(after, arena, frames + [parent], last)

  going_on_by_cell(before, after)
  new_frame_is_covered(after, arena, after.depth())
  prove every depth in 1..before.depth() + 1 {
    is_covered(after, arena, depth, tally_at(frames + [parent], last, depth))
  } by {
    old_frame_is_covered(before, after, arena, depth, tally_at(frames, parent.summary, depth))
  }
}

proof fn tallies_back_out(
  before: WalkState,
  after: WalkState,
  arena: Arena,
  frames: [Frame<Tally>],
  beyond: Tally,
  last: Tally,
) {
  require before.is_valid(), before.backs_out_to(after), is_tallied(before, arena, frames, beyond)
  require frames.size == after.depth(),
    last.has_added(frames[frames.size - 1].summary, beyond, before.opens_chamber())
  claim is_tallied(after, arena, frames[..frames.size - 1], last)

  owners_by_cell(before)
  depth = after.depth()
  (entrance, cell) = (before.cell_at(depth), before.cell_at(depth + 1))
  prove cell.shade() == 1 - entrance.shade() by { prove cell.is_beside(entrance) }
  parent = frames[depth - 1].summary
  (outer, inner) = (before.owned_by(depth), before.owned_by(depth + 1))

  prove arena.covers(inner, beyond.limits(cell)) by {
    prove is_covered(before, arena, depth + 1, beyond)
  }

  if before.opens_chamber() {
    last_frame_is_sealed(before, arena)
    cover_chamber(
      arena,
      after.owned_by(depth),
      last.limits(entrance),
      outer,
      parent.limits(entrance),
      inner,
      beyond.limits(cell),
      entrance,
    )
  } else {
    cover_both(
      arena,
      after.owned_by(depth),
      last.limits(entrance),
      outer,
      parent.limits(entrance),
      inner,
      beyond.limits(cell),
    )
  }

  prove every earlier in 1..depth {
    is_covered(after, arena, earlier, tally_at(frames[..frames.size - 1], last, earlier))
  } by {
    old_frame_is_covered(before, after, arena, earlier, tally_at(frames, beyond, earlier))
  }

  prove after.has_whole_trail()
}

proof fn tallies_end(state: WalkState, arena: Arena, frames: [Frame<Tally>], last: Tally) {
  require state.is_over(), is_tallied(state, arena, frames, last)
  claim arena.is_limited_to(last.same.ending / one_move)

  last_frame_is_sealed(state, arena)
  cover_all(arena, state.owned_by(1), last.limits(arena.skater))
}
