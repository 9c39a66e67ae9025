// The spec's rules that are about more than one answer, or that follow from the claims on the
// calls.
//
// A proof covers one size of rink. Every claim in the package is proved for the sizes at the end of
// this file, and for those of the programs in bench/, demo/ and test/.
import ./proofs/distance { distance, distance_at, intact_ice, same_distance, step_back }
import ./grid { Grid, same_grid }
import ./proofs/point { Point, point_of, points_of }
import ./rules { gets_first, is_legal_route, is_tie }
import ./territory { Cell, Cells, Effort, Rink }

// A legal route to a cell is never shorter than its distance.
pub proof fn no_route_is_shorter(ice: [Point], skater: Point, route: [Point], index: Int) {
  require is_legal_route(ice, skater, route), 0 <= index < route.size
  decreases index
  claim 0 < distance(ice, [skater], route[index]) <= index + 1

  if index > 0 { no_route_is_shorter(ice, skater, route, index - 1) }
  (cell, before) = (route[index], if index == 0 { skater } else { route[index - 1] })
  distance_at(ice, [skater], skater)
  distance_at(ice, [skater], cell)
}

// There's a legal route that's exactly as long as the distance. This is one.
spec fn shortest_route(ice: [Point], skater: Point, to: Point) -> [Point] {
  decreases distance(ice, [skater], to) + 1

  if distance(ice, [skater], to) <= 0 { return [] }
  shortest_route(ice, skater, step_back(ice, [skater], to)) + [to]
}

pub proof fn shortest_route_is_legal(ice: [Point], skater: Point, to: Point) {
  require distance(ice, [skater], to) >= 0

  spec route = shortest_route(ice, skater, to)

  decreases distance(ice, [skater], to)

  claim route.size == distance(ice, [skater], to), (route.last() else skater) == to
  claim every k in 0..route.size { distance(ice, [skater], route[k]) == k + 1 }
  claim is_legal_route(ice, skater, route)

  if distance(ice, [skater], to) > 0 {
    shortest_route_is_legal(ice, skater, step_back(ice, [skater], to))
  }
}

// A cell is in a territory or tied exactly if some skater can get there. `race` itself claims that
// it's never in two of those.
pub proof fn every_cell_is_awarded<width, height>(
  ice: Cells<width, height>,
  skaters: [Cell],
  cell: Point,
) {
  require width > 0, height > 0, ice.is_tidy()

  spec starts = points_of(skaters)
  spec rink = intact_ice(ice.points(), starts)
  claim if territory.race(ice, skaters) returns race {
    (race.tied.holds(cell) or any index in 0..skaters.size { race.territories[index].holds(cell) })
      == any index in 0..skaters.size { distance(rink, [starts[index]], cell) > 0 }
  }
}

// Whether `shuffled` is the same skaters, and `order` has the position that each had in `listed`.
spec fn is_shuffle<T: Exact>(shuffled: [T], listed: [T], order: [Int]) -> Bool {
  shuffled.size == listed.size
    and order.size == listed.size
    and order.all_distinct(index => index)
    and every k in 0..order.size {
      0 <= order[k] < listed.size and identical(shuffled[k], listed[order[k]])
    }
}

// The order of the skaters changes nobody's territory, and no tie.
pub proof fn order_changes_nothing<width, height>(
  ice: Cells<width, height>,
  listed: [Cell],
  shuffled: [Cell],
  order: [Int],
  cell: Point,
) {
  require width > 0, height > 0, ice.is_tidy(), is_shuffle(shuffled, listed, order)
  claim if territory.race(ice, listed) returns first
      and territory.race(ice, shuffled) returns second {
    second.tied.holds(cell) == first.tied.holds(cell) and every k in 0..order.size {
      second.territories[k].holds(cell) == first.territories[order[k]].holds(cell)
    }
  }

  rules_ignore_order(ice.points(), points_of(listed), points_of(shuffled), order, cell)
}

proof fn rules_ignore_order(
  ice: [Point],
  listed: [Point],
  shuffled: [Point],
  order: [Int],
  cell: Point,
) {
  require is_shuffle(shuffled, listed, order)

  spec first = intact_ice(ice, listed)
  spec second = intact_ice(ice, shuffled)
  claim every k in 0..order.size {
    gets_first(second, shuffled, k, cell) == gets_first(first, listed, order[k], cell)
  }

  claim is_tie(second, shuffled, cell) == is_tie(first, listed, cell)

  pigeonhole_in_range(order, index => index, 0, order.size)

  prove every k in 0..order.size {
    distance(second, [shuffled[k]], cell) == distance(first, [listed[order[k]]], cell)
  } by {
    same_distance(second, [shuffled[k]], first, [listed[order[k]]], cell)
  }
}

// A suggested route is never longer than the bound.
pub proof fn route_is_within_bound<width, height>(ice: Cells<width, height>, skater: Cell) {
  require 0 <= skater.x < width, 0 <= skater.y < height
  claim if territory.survival_route(ice, skater) returns route
      and territory.survival_bound(ice, skater) returns bound {
    route.size <= bound
  }
}

// Swapping a rink's rows and columns never changes how many moves a route has.
pub proof fn swap_keeps_route_length<width, height>(
  ice: Cells<width, height>,
  swapped: Cells<height, width>,
  skater: Cell,
) {
  require 0 <= skater.x < width, 0 <= skater.y < height
  claim if every cell: Point {
    swapped.members().has(cell.swapped()) == ice.members().has(cell)
  } {
    territory.survival_route(swapped, Cell { x: skater.y, y: skater.x }).size
      == territory.survival_route(ice, skater).size
  } by {
    same_grid(Grid.new(swapped), Grid.new(ice).swapped())
    same_grid(Grid.new(swapped).swapped(), Grid.new(ice))
  }
}

// More effort never gives a shorter route or a higher limit.
pub proof fn more_effort_is_no_worse<width, height>(
  ice: Cells<width, height>,
  skater: Cell,
  less: Effort,
  more: Effort,
  plan: [Cell],
) {
  require 0 <= skater.x < width, 0 <= skater.y < height, less <= more
  claim if territory.search_route(ice, skater, less, plan) returns first
      and territory.search_route(ice, skater, more, plan) returns second {
    second.route.size >= first.route.size and second.limit <= first.limit
  }
}

// A plan never gives a shorter route or a higher limit than the same effort gives without it.
pub proof fn plan_is_no_worse<width, height>(
  ice: Cells<width, height>,
  skater: Cell,
  effort: Effort,
  plan: [Cell],
) {
  require 0 <= skater.x < width, 0 <= skater.y < height
  claim if territory.search_route(ice, skater, effort) returns unplanned
      and territory.search_route(ice, skater, effort, plan) returns planned {
    planned.route.size >= unplanned.route.size and planned.limit <= unplanned.limit
  }
}

// Putting the skater's own cell in front of a plan changes nothing, unless it's there already.
pub proof fn own_cell_changes_nothing<width, height>(
  ice: Cells<width, height>,
  skater: Cell,
  effort: Effort,
  plan: [Cell],
  with_own_cell: [Cell],
) {
  require 0 <= skater.x < width, 0 <= skater.y < height
  require plan.first() != skater, with_own_cell == [skater] + plan
  claim if territory.search_route(ice, skater, effort, plan) returns first
      and territory.search_route(ice, skater, effort, with_own_cell) returns second {
    second == first
  }
}

// What a bot passed to a search, and the route that it got.
pub data Turn<width, height> {
  ice: Cells<width, height>,
  skater: Cell,
  effort: Effort,
  plan: List<Cell>,
  route: List<Cell>,
}

// Whether the skater has made its route's first move and handed back the rest. It's walled in, so
// nobody else has cracked any ice that it could reach.
spec fn Turn.follows<width, height>(self, last: Turn<width, height>) -> Bool {
  last.route.first() == @skater
    and last.route.size > 0
    and @plan == last.route[1..]
    and every cell: Point {
      if distance(last.ice.members(), [point_of(last.skater)], cell) > 0
          and cell != point_of(@skater) {
        @ice.members().has(cell)
      }
    }
}

// A skater that plays such turns until its route is empty makes as many moves as any route
// promised.
pub proof fn promise_is_kept<width, height>(turns: [Turn<width, height>], index: Int) {
  require every turn in turns {
    0 <= turn.skater.x < width
      and 0 <= turn.skater.y < height
      and territory.search_route(turn.ice, turn.skater, turn.effort, turn.plan) returns _
      and territory.search_route(turn.ice, turn.skater, turn.effort, turn.plan).route == turn.route
  }

  require every k in 1..turns.size { turns[k].follows(turns[k - 1]) }
  decreases turns.size - index
  claim if 0 <= index < turns.size and turns[turns.size - 1].route.is_empty() {
    turns[index].route.size <= turns.size - 1 - index
  }

  if 0 <= index < turns.size - 1 {
    promise_is_kept(turns, index + 1)
    (now, next) = (turns[index], turns[index + 1])
    rest_is_legal(now.ice.members(), point_of(now.skater), points_of(now.route), next.ice.members())
    prove points_of(next.plan) == points_of(now.route)[1..]
  }
}

proof fn rest_is_legal(ice: [Point], skater: Point, route: [Point], later: [Point]) {
  require is_legal_route(ice, skater, route), route.size > 0
  require every cell: Point {
    if distance(ice, [skater], cell) > 0 and cell != route[0] { later.has(cell) }
  }

  claim is_legal_route(later, route[0], route[1..])

  prove every k in 1..route.size { later.has(route[k]) } by {
    no_route_is_shorter(ice, skater, route, k)
  }
}

// More effort can only change a verdict that's undecided.
pub proof fn decided_stays_decided<width, height>(
  ice: Cells<width, height>,
  skater: Cell,
  rival: Cell,
  less: Effort,
  more: Effort,
) {
  require 0 <= skater.x < width, 0 <= skater.y < height
  require 0 <= rival.x < width, 0 <= rival.y < height, less <= more
  claim if territory.verdict(ice, skater, rival, less) returns first
      and territory.verdict(ice, skater, rival, more) returns second {
    first is :undecided or second == first
  }

  intact = territory.without_skaters(ice, skater, rival)
  more_effort_is_no_worse(intact, skater, less, more, [])
  more_effort_is_no_worse(intact, rival, less, more, [])
}

// A race's claims are about ice that has no bit set off the rink, and a caller can't get any other.
// `of`, `add`, `remove`, `chokepoints` and `Rink.parse` claim that themselves. These are the rest.
pub proof fn sets_stay_tidy<width, height>(ice: Cells<width, height>, other: Cells<width, height>) {
  require ice.is_tidy(), other.is_tidy()
  claim Cells<width, height>.empty().is_tidy(), Cells<width, height>.full().is_tidy()
  claim ice.union(other).is_tidy(),
    ice.intersection(other).is_tidy(),
    ice.difference(other).is_tidy(),
    ice.neighbors_in(other).is_tidy()
}

pub proof fn floods_stay_tidy<width, height>(
  ice: Cells<width, height>,
  skaters: [Cell],
  skater: Cell,
) {
  require ice.is_tidy(), 0 <= skater.x < width, 0 <= skater.y < height
  claim if territory.race(ice, skaters) returns race {
    race.tied.is_tidy() and every index in 0..skaters.size { race.territories[index].is_tidy() }
  }

  claim territory.reachable(ice, skater).is_tidy()

  rink = intact_ice(ice.points(), points_of(skaters))
  prove every index in 0..skaters.size, cell: Point {
    if distance(rink, [points_of(skaters)[index]], cell) > 0 { ice.holds(cell) }
  } by {
    distance_at(rink, [points_of(skaters)[index]], cell)
  }

  prove every cell: Point {
    if distance(ice.points(), [point_of(skater)], cell) > 0 { ice.holds(cell) }
  } by {
    distance_at(ice.points(), [point_of(skater)], cell)
  }
}

// `race` and `is_walled_in` can only panic in this check, and claim that they only apply it to
// their skaters. So they never refuse skaters that are on the rink.
pub fn check_passes_on_rink(cell: Cell, width: Size, height: Size) {
  require 0 <= cell.x < width, 0 <= cell.y < height
  claim never panics

  cell.check_is_on_rink(width, height)
}

// Makes each call, so that its claims are proved at this size, along with the rules above.
fn prove_at<width, height>(ice: Cells<width, height>, skater: Cell, skaters: [Cell]) {
  if not (0 <= skater.x < width and 0 <= skater.y < height) { return }
  var set = Cells<width, height>.of(skaters).union(Cells<width, height>.full())
  set.remove(skater)
  _ = set.has(skater)
  _ = Rink<width, height>.parse("") catch _ { return }
  _ = territory.lead(ice, skater, skater)
  _ = territory.reachable(ice, skater)
  _ = territory.race(ice, skaters)
  _ = territory.is_walled_in(ice, skater, skaters)
  _ = territory.chambers(ice, skater)
  _ = territory.chokepoints(ice, skater)
  _ = territory.survival_bound(ice, skater)
  _ = territory.survival_route(ice, skater)
  _ = territory.search_route(ice, skater, territory.standard_effort, skaters)
  _ = territory.verdict(ice, skater, skater, territory.standard_effort)

  // Nothing here needs these. Citing them is what has them proved at this size.
  proof if ice.is_tidy() {
    every_cell_is_awarded(ice, skaters, point_of(skater))
    order_changes_nothing(ice, [], [], [], point_of(skater))
    route_is_within_bound(ice, skater)
    swap_keeps_route_length(ice, Cells<height, width>.empty(), skater)
    more_effort_is_no_worse(ice, skater, 0, 1, skaters)
    plan_is_no_worse(ice, skater, 0, skaters)
    own_cell_changes_nothing(ice, skater, 0, [], [skater])
    promise_is_kept(List<Turn<width, height>>(), 0)
    decided_stays_decided(ice, skater, skater, 0, 1)
    sets_stay_tidy(ice, ice)
    floods_stay_tidy(ice, skaters, skater)
  }
}

// This is the widest rink whose floods share words.
pub fn prove_narrow(ice: Cells<30, 20>, skater: Cell, skaters: [Cell]) {
  prove_at(ice, skater, skaters)
}

// This one has several strips and blocks, and is as large as a survey takes.
pub fn prove_wide(ice: Cells<128, 128>, skater: Cell, skaters: [Cell]) {
  prove_at(ice, skater, skaters)
}
