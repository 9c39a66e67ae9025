// The call that searches for the longest route of a skater that has its ice to itself.
//
// head_start.stet picks the route to begin from, and endgame.stet takes each step. More effort only
// takes the same search further.
part of territory

// How much work a search may do.
pub type Effort = Int where it >= 0

// It settles any rink of 6 by 5, and takes at most about 20 ms at 30 by 20.
pub const standard_effort = 1000

// Work is counted in the cells that a search visits.
const work_per_effort = 2000

// The cells to move to, in order, and a number of moves that no legal route can exceed.
pub data SearchedRoute { route: List<Cell>, limit: Int }

pub fn SearchedRoute.is_known_longest(self) -> Bool { @route.size == @limit }

// Starts from `survival_route` and `survival_bound`, and brings them as close together as the
// effort allows. The route only changes if a longer one is found.
//
// A plan is the cells to move to, in order, such as the rest of last turn's route. If it starts
// with the skater's own cell, that's skipped. It counts up to its first move that isn't legal. The
// search starts from that, unless the quick route is longer.
pub fn search_route<width, height>(
  ice: Cells<width, height>,
  skater: Cell,
  effort: Effort,
  plan: [Cell] = [],
) -> SearchedRoute {
  require 0 <= skater.x < width, 0 <= skater.y < height
  spec first_route = head_start(ice, skater, plan)
  spec first_limit = survival_bound(ice, skater)
  claim never panics except [Cell.check_is_on_rink, "deep recursion"]
  claim terminates
  claim is_legal_route(ice.members(), point_of(skater), points_of(result.route))
  claim is_dead_end(ice.members(), point_of(skater), points_of(result.route))
  claim is_upper_bound(ice.members(), point_of(skater), result.limit)
  claim result.route.size <= result.limit <= first_limit
  claim result.route == first_route or result.route.size > first_route.size
  claim if effort == 0 { result.route == first_route and result.limit == first_limit }
  claim if is_legal_route(ice.members(), point_of(skater), points_of(plan)) {
    result.route.size >= plan.size
  }

  // Whatever the effort, it's the same search, stopped at that point.
  claim head_start(ice, skater, plan) returns _, survival_bound(ice, skater) returns _
  claim if effort > 0 and first_route.size < first_limit {
    Endgame.new(ice, skater, first_route, first_limit) returns _
      and Endgame.new(ice, skater, first_route, first_limit)
        .leads_to(result, effort * work_per_effort)
  }

  route = head_start(ice, skater, plan)
  bound = survival_bound(ice, skater)
  if effort == 0 or route.size == bound { return SearchedRoute { route, limit: bound } }

  budget = i128(effort) * work_per_effort
  var endgame = Endgame.new(ice, skater, route, bound)
  spec first = endgame
  while endgame.work < budget and not endgame.explorer.choices.is_empty() {
    invariant identical(endgame.after(budget), first.after(budget))
    invariant endgame.is_sound(), endgame.explorer.pocket == first.explorer.pocket
    invariant endgame.is_no_worse_than(first)
    decreases budget - endgame.work

    endgame = endgame.advanced()
  }

  prove every less in 0..budget + 1, behind: Endgame<width, height> {
    if behind.is_sound() and first.is_ahead_of(behind) {
      first.after(budget).is_as_good_as(behind.after(less))
    }
  } by {
    ends_ahead(first, behind, budget, less)
  }

  limit = endgame.limit()
  spec last = endgame.explorer
  proof choices_limit_routes(last.pocket, last.trail, last.choices, endgame.best.size, limit)
  SearchedRoute { route: take endgame.best, limit }
}
