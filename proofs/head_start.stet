// Why a plan's legal part is found, and why a route from its end makes a whole one with it.
part of territory

// Whether these moves are legal, end on `here`, and leave just the ice that's `intact`.
spec fn has_skated(
  ice: [Point],
  skater: Point,
  moves: [Point],
  intact: [Point],
  here: Point,
) -> Bool {
  is_legal_route(ice, skater, moves) and here == (moves.last() else skater) and every cell: Point {
    intact.has(cell) == (ice.has(cell) and cell != skater and not moves.has(cell))
  }
}

proof fn skates_on(
  ice: [Point],
  skater: Point,
  plan: [Point],
  count: Int,
  before: [Point],
  here: Point,
  after: [Point],
) {
  require 0 <= count < plan.size, has_skated(ice, skater, plan[..count], before, here)
  require before.has(plan[count]), plan[count].is_beside(here)
  require every cell: Point {
    after.has(cell) == (before.has(cell) and cell != plan[count])
  }

  claim has_skated(ice, skater, plan[..count + 1], after, plan[count])
}

proof fn stops_there(
  ice: [Point],
  skater: Point,
  plan: [Point],
  count: Int,
  intact: [Point],
  here: Point,
) {
  require 0 <= count <= plan.size, has_skated(ice, skater, plan[..count], intact, here)
  require count == plan.size or not intact.has(plan[count]) or not plan[count].is_beside(here)
  claim every other in 0..plan.size + 1 {
    is_legal_up_to(ice, skater, plan, other) == (other == count)
  }
}

proof fn finishes(
  ice: [Point],
  skater: Point,
  moves: [Point],
  intact: [Point],
  here: Point,
  rest: [Point],
) {
  require has_skated(ice, skater, moves, intact, here)
  require is_legal_route(intact, here, rest), is_dead_end(intact, here, rest)
  claim is_legal_route(ice, skater, moves + rest), is_dead_end(ice, skater, moves + rest)
  claim if is_dead_end(ice, skater, moves) { rest.size == 0 }
}
