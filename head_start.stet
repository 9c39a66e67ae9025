// Picks the route that a search begins from.
//
// A bot passes its plan on every turn, so a rival may have cracked it, or the bot may have left it.
part of territory

// A bot may hand back last turn's route with the move that it has just made still on it.
fn planned_moves(plan: [Cell], skater: Cell) -> [Cell] {
  claim plan == if plan.first() == skater { [skater] + result } else { result }

  if plan.first() == skater { plan[1..] } else { plan }
}

// Returns as much of the plan as can be skated, or the quick route if that's longer. If the plan
// stops with a move left, the quick route from there finishes it.
fn head_start<width, height>(ice: Cells<width, height>, skater: Cell, plan: [Cell]) -> List<Cell> {
  require 0 <= skater.x < width, 0 <= skater.y < height
  claim never panics
  claim is_legal_route(ice.members(), point_of(skater), points_of(result))
  claim is_dead_end(ice.members(), point_of(skater), points_of(result))
  claim survival_route(ice, skater) returns _, result.size >= survival_route(ice, skater).size
  claim if plan.is_empty() { result == survival_route(ice, skater) }
  claim if is_legal_route(ice.members(), point_of(skater), points_of(plan)) {
    result.size >= plan.size
  }

  claim every count in 0..plan.size + 1 {
    if is_legal_up_to(ice.members(), point_of(skater), points_of(plan), count) {
      if survival_route(ice, skater).size > count {
        result == survival_route(ice, skater)
      } else if is_dead_end(ice.members(), point_of(skater), points_of(plan)[..count]) {
        result == plan[..count]
      } else {
        plan[..count].is_prefix_of(result)
      }
    }
  }

  quick = survival_route(ice, skater)
  if plan.is_empty() { return quick }

  spec (rink, start, moves) = (ice.members(), point_of(skater), points_of(plan))
  var intact = copy ice, here = skater, count = 0
  intact.remove(here)
  for index, next in plan {
    invariant count == index, 0 <= here.x < width, 0 <= here.y < height
    invariant has_skated(rink, start, moves[..count], intact.members(), point_of(here))

    if not intact.has(next) or here.direction_to(next) is none { break }
    spec before = intact.members()
    intact.remove(next)
    proof skates_on(rink, start, moves, count, before, point_of(here), intact.members())
    here = next
    count += 1
  }

  proof stops_there(rink, start, moves, count, intact.members(), point_of(here))
  prove moves[..plan.size] == moves
  if quick.size > count { return quick }
  rest = survival_route(intact, here)
  proof finishes(rink, start, moves[..count], intact.members(), point_of(here), points_of(rest))
  prove points_of(plan[..count] + rest) == moves[..count] + points_of(rest)
  plan[..count] + rest
}
