// The rules of the game, as the claims state them. Nothing here knows how an answer is found.
import ./distance { distance }
import ./point { Point }

// Whether a skater can get to a cell in fewer moves than each of the others.
internal spec fn gets_first(ice: [Point], skaters: [Point], index: Int, cell: Point) -> Bool {
  require 0 <= index < skaters.size

  moves = distance(ice, [skaters[index]], cell)
  moves > 0 and every other in 0..skaters.size {
    other == index or not (0 <= distance(ice, [skaters[other]], cell) <= moves)
  }
}

// Whether some skater can get to a cell, but none gets there first.
internal spec fn is_tie(ice: [Point], skaters: [Point], cell: Point) -> Bool {
  (any index in 0..skaters.size { distance(ice, [skaters[index]], cell) > 0 })
    and every index in 0..skaters.size { not gets_first(ice, skaters, index, cell) }
}
