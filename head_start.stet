// Picks the route that a search begins from. All the rules for a plan are in `head_start`.
//
// A bot passes its plan on every turn, so a rival may have cracked it, or the bot may have left it.
part of territory

// Returns as much of the plan as can be skated, or the quick route if that's longer. If the plan
// stops with a move left, the quick route from there finishes it.
fn head_start<width, height>(ice: Cells<width, height>, skater: Cell, plan: [Cell]) -> List<Cell> {
  require 0 <= skater.x < width, 0 <= skater.y < height
  spec moves = planned_moves(plan, skater)
  claim never panics
  claim is_legal_route(ice.members(), point_of(skater), points_of(result))
  claim is_dead_end(ice.members(), point_of(skater), points_of(result))
  claim survival_route(ice, skater) returns _, result.size >= survival_route(ice, skater).size
  claim if moves.is_empty() { result == survival_route(ice, skater) }
  claim if is_legal_route(ice.members(), point_of(skater), points_of(plan)) {
    result.size >= plan.size
  }

  claim every count in 0..moves.size + 1 {
    if is_legal_up_to(ice.members(), point_of(skater), points_of(moves), count) {
      if survival_route(ice, skater).size > count {
        result == survival_route(ice, skater)
      } else if is_dead_end(ice.members(), point_of(skater), points_of(moves)[..count]) {
        result == moves[..count]
      } else {
        moves[..count].is_prefix_of(result)
      }
    }
  }

  // A bot may hand back last turn's route with the move that it has just made still on it.
  ahead = if plan.first() == skater { plan[1..] } else { plan }
  quick = survival_route(ice, skater)
  if ahead.is_empty() { return quick }

  Skated { count, here, intact } = skate_along(ice, skater, ahead)
  prove points_of(ahead)[..ahead.size] == points_of(ahead)
  if quick.size > count { return quick }

  rest = survival_route(intact, here)
  spec made = points_of(ahead)[..count]
  proof finishes(
    ice.members(),
    point_of(skater),
    made,
    intact.members(),
    point_of(here),
    points_of(rest),
  )
  prove points_of(ahead[..count] + rest) == made + points_of(rest)
  ahead[..count] + rest
}

// After `count` moves, a skater is on `here`, and this ice is still `intact`.
type Skated<width, height> { count: Int, here: Cell, intact: Cells<width, height> }

// Makes these moves, up to the first that isn't legal.
inline fn skate_along<width, height>(
  ice: Cells<width, height>,
  skater: Cell,
  cells: [Cell],
) -> Skated<width, height> {
  require 0 <= skater.x < width, 0 <= skater.y < height
  spec rink = ice.members()
  spec start = point_of(skater)
  spec moves = points_of(cells)
  claim 0 <= result.count <= cells.size, 0 <= result.here.x < width, 0 <= result.here.y < height
  claim has_skated(
    rink,
    start,
    moves[..result.count],
    result.intact.members(),
    point_of(result.here),
  )
  claim every other in 0..cells.size + 1 {
    is_legal_up_to(rink, start, moves, other) == (other == result.count)
  }

  var intact = copy ice, here = skater, count = 0
  intact.remove(here)
  for index, next in cells {
    invariant count == index, 0 <= here.x < width, 0 <= here.y < height
    invariant has_skated(rink, start, moves[..count], intact.members(), point_of(here))

    if not intact.has(next) or here.direction_to(next) is none { break }
    spec before = intact.members()
    intact.remove(next)
    proof skates_on(rink, start, moves, count, before, point_of(here), intact.members())
    here = next
    count += 1
  }

  proof stops_there(rink, start, moves, count, intact.members(), point_of(here))
  Skated { count, here, intact }
}
