// Decides whether a search tries sideways or upright moves first, where they look equally good.
part of territory

// Says which moves win a tie. Nothing else in a search depends on which way the ice lies, and a
// pocket leans the opposite way from its swap, so the two are searched in step. If it's the same as
// its swap, either answer will do.
fn leans_sideways<width, height>(ice: Cells<width, height>, skater: Cell) -> Bool {
  require 0 <= skater.x < width, 0 <= skater.y < height

  // Of the cells with no twin across the skater's diagonal, pick one by a rule that treats x and y
  // alike, and see which side it's on.
  pocket = reachable(ice, skater)
  var least = (width + height, 0), leans = true
  for y in 0..height {
    for x in 0..width {
      (dx, dy) = (x - skater.x, y - skater.y)
      twin = Cell { x: skater.x + dy, y: skater.y + dx }
      rank = (min(dx, dy), max(dx, dy))
      if pocket.has(Cell { x, y }) and not pocket.has(twin) and rank < least {
        (least, leans) = (rank, dx > dy)
      }
    }
  }

  leans
}
