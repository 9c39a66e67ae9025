// Picks the route that a search begins from.
//
// A bot passes its plan on every turn, so a rival may have cracked it, or the bot may have left it.
part of territory

// Returns as much of the plan as can be skated, or the quick route if that's longer. If the plan
// stops with a move left, the quick route from there finishes it.
fn head_start<width, height>(ice: Cells<width, height>, skater: Cell, plan: [Cell]) -> List<Cell> {
  require 0 <= skater.x < width, 0 <= skater.y < height
  claim is_legal_route(ice.members(), point_of(skater), points_of(result))
  claim is_dead_end(ice.members(), point_of(skater), points_of(result))

  quick = survival_route(ice, skater)
  if plan.is_empty() { return quick }

  var intact = copy ice, here = skater, route = List<Cell>()
  intact.remove(here)
  for next in plan {
    if not intact.has(next) or here.direction_to(next) is none { break }
    intact.remove(next)
    route.push(next)
    here = next
  }

  if quick.size > route.size { return quick }
  route + survival_route(intact, here)
}
