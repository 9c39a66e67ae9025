// Plans a long route for a skater that has its ice to itself.
//
// Finding the longest is NP-hard. So this takes a trail through the chain of chambers that has the
// best bound, and then stretches it over the ice that it missed.
part of territory

// A trail over open ice that leaves the route, and comes back to it at the index `rejoin`. If
// that's the route's size, it never comes back. `gain` is the number of moves that it adds.
type Detour { end: Place, rejoin: Int, gain: Int }

// Returns the cells to move to, in order. It never repeats one, or includes the skater's own.
pub simd fn survival_route<width, height>(ice: Cells<width, height>, skater: Cell) -> List<Cell> {
  require 0 <= skater.x < width, 0 <= skater.y < height
  tested claim Set.of(result).size == result.size and not result.has(skater)
  tested claim every index, cell in result {
    ice.has(cell) and (result.get(index - 1) else skater).direction_to(cell) is not none
  }

  var scouted = Grid.new(ice)
  var grid = copy scouted
  ending = best_ending(edit scouted, skater)
  if ending < one_move { return [] }

  // The route's cells are always blocked in the grid, and it only gains open ones.
  var route: List<Place> = [grid.place_of(skater)]
  scouted.add_trail_to(u32(ending % one_move), edit route)
  for place in route { grid.block(place) }
  loop {
    wide = widened(edit grid, route)
    route = with_detours(edit grid, wide)
    if route.size == wide.size { return route[1..].map(place => cell_at(place, width)) }
  }
}

// Wherever a move has two open cells along one side, bends the route to go through them.
fn widened<width, height>(edit grid: Grid<width, height>, route: [Place]) -> List<Place> {
  require width > 0, height > 0

  // `later` has the cells that bends have put off, with the next one last.
  var here = route[0], later = List<Place>(), done = List<Place>()
  done.reserve(2 * route.size)
  done.push(here)
  for planned in route[1..] {
    var next = planned
    loop {
      sideways = if (next == here + 1) | (here == next + 1) { u32(width + 1) } else { 1 }
      (first, second) = if grid.is_open(here + sideways) & grid.is_open(next + sideways) {
        (here + sideways, next + sideways)
      } else {
        (here - sideways, next - sideways)
      }

      if grid.is_open(first) & grid.is_open(second) {
        grid.block(first)
        grid.block(second)
        later.push(next)
        later.push(second)
        next = first
      } else {
        done.push(next)
        here = next
        next = later.pop() else break
      }
    }
  }

  done
}

// Replaces stretches of the route with longer ones. This reaches ice that's behind an obstacle,
// which widening can't.
fn with_detours<width, height>(edit grid: Grid<width, height>, route: [Place]) -> List<Place> {
  // Cells that are off the route get index 0, like its start, which no detour can rejoin.
  var index_at = List.filled(grid.place_count(), u32(0))
  for index, place in route { index_at[place] = u32(index) }

  var stack = Stack<()>.new(width * height), visited = List<Place>()
  var done = List<Place>(), index = 0
  done.reserve(route.size + route.size / 4)
  while index < route.size {
    here = route[index]
    done.push(here)
    if not grid.has_open_neighbor(here) {
      index += 1
      continue
    }

    var best = Detour { end: here, rejoin: index + 1, gain: 0 }
    visited.clear()
    grid.walk_with(edit stack, here, (), (visit, _, edit _) => {
      visited.push(visit.place)
      var rejoin = route.size
      for place in neighbors(visit.place, width) {
        other = Int(index_at[place])
        rejoin = min(rejoin, if other > index { other } else { route.size })
      }

      gain = visit.moves - (rejoin - index - 1)
      if gain > best.gain { best = Detour { end: visit.place, rejoin, gain } }
    })

    trail_start = done.size
    grid.add_trail_to(best.end, edit done)
    for place in visited { grid.reopen(place) }
    for place in route[index + 1..best.rejoin] { grid.reopen(place) }
    for place in done[trail_start..] { grid.block(place) }
    grid.block(here)
    index = best.rejoin
  }

  done
}
