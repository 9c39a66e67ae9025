// Plans a long route for a skater that has its ice to itself.
//
// Finding the longest is NP-hard. So this takes a trail through the chain of chambers that has the
// best bound, and then stretches it over the ice that it missed.
part of territory

// Returns the cells to move to, in order. It never repeats one, or includes the skater's own.
pub simd fn survival_route<width, height>(ice: Cells<width, height>, skater: Cell) -> List<Cell> {
  var scouted = Grid.new(ice)
  var grid = copy scouted
  ending = best_ending(edit scouted, skater)
  if ending < one_move { return [] }

  // The route's cells are always blocked in the grid, and it only gains open ones.
  var route = [grid.place_of(skater)] + scouted.trail_to(u32(ending % one_move))
  for place in route { grid.block(place) }
  route = widened(edit grid, route)

  route[1..].map(place => cell_at(place, width))
}

// Wherever a move has two open cells along one side, bends the route to go through them.
fn widened<width, height>(edit grid: Grid<width, height>, route: [Place]) -> List<Place> {
  var here = route[0], ahead = route[1..].reversed()
  var done: List<Place> = [here]
  while ahead.last() is some(next) {
    sideways = if next == here + 1 or here == next + 1 { u32(width + 1) } else { 1 }
    (first, second) = if grid.is_open(here + sideways) & grid.is_open(next + sideways) {
      (here + sideways, next + sideways)
    } else {
      (here - sideways, next - sideways)
    }

    if grid.is_open(first) & grid.is_open(second) {
      grid.block(first)
      grid.block(second)
      ahead.push(second)
      ahead.push(first)
    } else {
      _ = ahead.pop()
      done.push(next)
      here = next
    }
  }

  done
}
