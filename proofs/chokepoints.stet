// Why a walk finds exactly the chokepoints. A cell that a chamber opens from seals it off. For any
// other cell, all that the walk has visited is known to have a way around it, or is still waiting
// to find one.
part of territory

spec fn gets_around(arena: Arena, gate: Point, to: Point) -> Bool {
  can_reach(intact_ice(arena.ice, [gate]), [arena.skater], to)
}

spec fn has_reached(state: WalkState, arena: Arena) -> Bool {
  state.explores(arena) and every cell: Point {
    if state.owner_of(cell) > 0 {
      arena.has(cell) and can_reach(arena.ice, [arena.skater], cell)
    }
  }
}

// A cell that's beyond a gate on the trail has a way around it if the trail's next cell does.
spec fn is_joined(state: WalkState, arena: Arena, gate: Point, cell: Point) -> Bool {
  depth = state.owner_of(gate)
  if depth > 0 and state.cell_at(depth) == gate and state.owner_of(cell) > depth {
    gets_around(arena, gate, cell) == gets_around(arena, gate, state.cell_at(depth + 1))
  } else {
    gets_around(arena, gate, cell)
  }
}

// Whether it's right, so far, to have found this cell or not to have.
spec fn is_judged(state: WalkState, arena: Arena, gate: Point, is_found: Bool) -> Bool {
  opaque

  if gate == arena.skater { return true }
  if is_found { return is_chokepoint(arena.ice, arena.skater, gate) }
  every cell: Point {
    if state.owner_of(cell) > 0 and cell != gate { is_joined(state, arena, gate, cell) }
  }
}

proof fn neighbors_get_around(arena: Arena, gate: Point, one: Point, other: Point) {
  require one.is_beside(other), arena.has(one), arena.has(other)
  claim if one != gate and other != gate {
    gets_around(arena, gate, one) == gets_around(arena, gate, other)
  }

  distance_at(intact_ice(arena.ice, [gate]), [arena.skater], one)
  distance_at(intact_ice(arena.ice, [gate]), [arena.skater], other)
}

// No way that avoids a sealed part's entrance gets into it.
proof fn sealed_off(arena: Arena, part: [Point], gate: Point, cell: Point) {
  require arena.is_sealed(part, gate), gate != arena.skater, not part.has(arena.skater)

  spec ice = intact_ice(arena.ice, [gate])

  decreases distance(intact_ice(arena.ice, [gate]), [arena.skater], cell) + 1

  claim if gets_around(arena, gate, cell) { not part.has(cell) }

  if distance(ice, [arena.skater], cell) > 0 {
    before = step_back(ice, [arena.skater], cell)
    sealed_off(arena, part, gate, before)
    prove cell.is_beside(before)
  }
}

// No way gets out of a sealed part that the skater starts in.
proof fn sealed_in(arena: Arena, part: [Point], cell: Point) {
  require arena.is_sealed(part, arena.skater), part.has(arena.skater)
  decreases distance(arena.ice, [arena.skater], cell) + 1
  claim if can_reach(arena.ice, [arena.skater], cell) { part.has(cell) }

  if distance(arena.ice, [arena.skater], cell) > 0 {
    before = step_back(arena.ice, [arena.skater], cell)
    sealed_in(arena, part, before)
  }
}

proof fn gates_start(state: WalkState, arena: Arena) {
  require state.has_shape(),
    state == first_state(state.layout, state.ice, state.start()),
    state.explores(arena)
  claim has_reached(state, arena)
  claim every gate: Point { is_judged(state, arena, gate, false) }
}

proof fn reach_goes_on(before: WalkState, after: WalkState, arena: Arena) {
  require before.has_shape(),
    after.has_shape(),
    before.goes_on_to(after),
    has_reached(before, arena)
  claim has_reached(after, arena)

  going_on_by_cell(before, after)
  owners_by_cell(before)
  (here, next) = (before.cell_at(before.depth()), after.cell_at(after.depth()))
  distance_at(arena.ice, [arena.skater], next)
}

proof fn gates_go_on(
  before: WalkState,
  after: WalkState,
  arena: Arena,
  gate: Point,
  is_found: Bool,
) {
  require before.has_shape(),
    after.has_shape(),
    before.goes_on_to(after),
    has_reached(before, arena)
  require is_judged(before, arena, gate, is_found)
  claim is_judged(after, arena, gate, is_found)

  if gate != arena.skater and not is_found {
    going_on_by_cell(before, after)
    owners_by_cell(before)
    (here, next) = (before.cell_at(before.depth()), after.cell_at(after.depth()))
    neighbors_get_around(arena, gate, next, here)
  }
}

proof fn gates_back_out(
  before: WalkState,
  after: WalkState,
  arena: Arena,
  gate: Point,
  was_found: Bool,
  is_found: Bool,
) {
  require before.is_valid(),
    before.backs_out_to(after),
    has_reached(before, arena),
    is_judged(before, arena, gate, was_found)
  require is_found
    == (was_found or (before.opens_chamber() and gate == after.cell_at(after.depth())))
  claim is_judged(after, arena, gate, is_found)

  owners_by_cell(before)
  here = before.cell_at(before.depth())
  if gate == arena.skater or was_found { return }
  if is_found {
    last_frame_is_sealed(before, arena)
    sealed_off(arena, before.owned_by(before.depth()), gate, here)
    return
  }

  if gate == before.cell_at(after.depth()) {
    last_frame_leads_back(before)
    earlier = before.cell_at(before.last_low())
    prove every cell: Point {
      if before.owner_of(cell) == before.depth() and cell.is_beside(earlier) {
        gets_around(arena, gate, here)
      }
    } by {
      neighbors_get_around(arena, gate, cell, earlier)
    }
  }
}

proof fn gates_end(state: WalkState, arena: Arena, gate: Point, is_found: Bool) {
  require state.is_over(), has_reached(state, arena), is_judged(state, arena, gate, is_found)
  claim gate == arena.skater or is_found == is_chokepoint(arena.ice, arena.skater, gate)

  last_frame_is_sealed(state, arena)
  prove every cell: Point {
    if can_reach(arena.ice, [arena.skater], cell) { state.owner_of(cell) == 1 }
  } by {
    sealed_in(arena, state.owned_by(1), cell)
  }
}
