// The rules of the game, as the claims state them. Nothing here knows how an answer is found.
import ./cell { Cell }
import ./proofs/distance { can_reach, distance, intact_ice }
import ./proofs/point { Point }

// Whether a skater can get to a cell in fewer moves than each of the others.
internal spec fn gets_first(ice: [Point], skaters: [Point], index: Int, cell: Point) -> Bool {
  require 0 <= index < skaters.size

  moves = distance(ice, [skaters[index]], cell)
  moves > 0 and every other in 0..skaters.size {
    other == index or not (0 <= distance(ice, [skaters[other]], cell) <= moves)
  }
}

// Whether some skater can get to a cell, but none gets there first.
internal spec fn is_tie(ice: [Point], skaters: [Point], cell: Point) -> Bool {
  (any index in 0..skaters.size { distance(ice, [skaters[index]], cell) > 0 })
    and every index in 0..skaters.size { not gets_first(ice, skaters, index, cell) }
}

// Whether a skater could make these moves: each is one step, onto ice that it hasn't been on.
internal spec fn is_legal_route(ice: [Point], skater: Point, route: [Point]) -> Bool {
  (every k in 0..route.size { ice.has(route[k]) and route[k] != skater })
    and (every k in 0..route.size {
      route[k].is_beside(if k == 0 { skater } else { route[k - 1] })
    })
    and every k in 0..route.size, earlier in 0..k { route[earlier] != route[k] }
}

// Whether a skater that has made these moves has no other left.
internal spec fn is_dead_end(ice: [Point], skater: Point, route: [Point]) -> Bool {
  every cell: Point {
    if ice.has(cell) and cell.is_beside(route.last() else skater) {
      cell == skater or route.has(cell)
    }
  }
}

// The moves that a plan asks for. The skater's own cell isn't one, if it comes first.
internal spec fn planned_moves(plan: [Cell], skater: Cell) -> [Cell] {
  if plan.size > 0 and plan[0] == skater { plan[1..] } else { plan }
}

// Whether a skater could make a plan's first `count` moves, and no more of them.
internal spec fn is_legal_up_to(ice: [Point], skater: Point, plan: [Point], count: Int) -> Bool {
  0 <= count <= plan.size
    and is_legal_route(ice, skater, plan[..count])
    and (count == plan.size or not is_legal_route(ice, skater, plan[..count + 1]))
}

// The cells that a skater moves to, in order. There may be any number of them.
internal spec data Route { moves: [Point] }

// Whether no legal route has more moves than `bound`.
internal spec fn is_upper_bound(ice: [Point], skater: Point, bound: Int) -> Bool {
  every route: Route {
    if is_legal_route(ice, skater, route.moves) { route.moves.size <= bound }
  }
}

// Whether a skater has a legal route that's longer than any of its rival's.
internal spec fn outlasts(ice: [Point], skater: Point, rival: Point) -> Bool {
  any route: Route {
    is_legal_route(ice, skater, route.moves) and is_upper_bound(ice, rival, route.moves.size - 1)
  }
}

// Whether losing a cell would cut a skater off from some other ice.
internal spec fn is_chokepoint(ice: [Point], skater: Point, cell: Point) -> Bool {
  cell != skater and any other: Point {
    other != cell
      and can_reach(ice, [skater], other)
      and not can_reach(intact_ice(ice, [cell]), [skater], other)
  }
}
