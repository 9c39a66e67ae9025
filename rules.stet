// The rules of the game, as the claims state them. Nothing here knows how an answer is found.
import ./distance { distance }
import ./point { Point }

// Whether a skater can get to a cell in fewer moves than each of the others.
internal spec fn gets_first(ice: [Point], skaters: [Point], index: Int, cell: Point) -> Bool {
  require 0 <= index < skaters.size

  moves = distance(ice, [skaters[index]], cell)
  moves > 0 and every other in 0..skaters.size {
    other == index or not (0 <= distance(ice, [skaters[other]], cell) <= moves)
  }
}

// Whether some skater can get to a cell, but none gets there first.
internal spec fn is_tie(ice: [Point], skaters: [Point], cell: Point) -> Bool {
  (any index in 0..skaters.size { distance(ice, [skaters[index]], cell) > 0 })
    and every index in 0..skaters.size { not gets_first(ice, skaters, index, cell) }
}

// Whether a skater could make these moves: each is one step, onto ice that it hasn't been on.
internal spec fn is_legal_route(ice: [Point], skater: Point, route: [Point]) -> Bool {
  (every k in 0..route.size { ice.has(route[k]) and route[k] != skater })
    and (every k in 0..route.size {
      route[k].is_beside(if k == 0 { skater } else { route[k - 1] })
    })
    and every k in 0..route.size, earlier in 0..k { route[earlier] != route[k] }
}
