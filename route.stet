// Finds the quick route: a long one, for a skater that has its ice to itself.
//
// Finding the longest is NP-hard. So this takes a trail through the chain of chambers that has the
// best bound, and then stretches it over the ice that it missed. The trail tries sideways moves
// first, so it can do far better once the rink's rows and columns are swapped. Each way gets a
// pass.
part of territory

// The package is for rinks of up to this many cells a side.
const longest_side = 257

// Looking for a detour counts as the cells that it visits, and this many more.
const detour_overhead = 4

// A trail over open ice that leaves the route, and comes back to it at the index `rejoin`. If
// that's the route's size, it never comes back. `gain` is the number of moves that it adds.
type Detour { end: Place, rejoin: Int, gain: Int }

// What one pass finds: a route, and a number of moves that no other can exceed.
internal data Pass { route: List<Cell>, bound: Int }

// Returns the cells to move to, in order. It never repeats one, or includes the skater's own.
// Swapping the rink's rows and columns doesn't change how many there are.
pub simd fn survival_route<width, height>(ice: Cells<width, height>, skater: Cell) -> List<Cell> {
  require 0 <= skater.x < width, 0 <= skater.y < height
  spec allowed = work_per_pass(width, height)
  claim never panics
  claim terminates
  claim is_legal_route(ice.members(), point_of(skater), points_of(result))
  claim is_dead_end(ice.members(), point_of(skater), points_of(result))

  // It's as long as the better of the two passes, even where the second isn't made.
  claim make_pass(Grid.new(ice), skater, allowed) returns _
  claim if make_pass(Grid.new(ice).swapped(), skater.swapped(), allowed) returns second {
    result.size == max(make_pass(Grid.new(ice), skater, allowed).route.size, second.route.size)
  }

  work = work_per_pass(width, height)
  first = make_pass(Grid.new(ice), skater, work)
  proof swap_is_bounded(Grid.new(ice), skater, work, first.bound)
  if first.route.size == first.bound { return first.route }

  // A tie goes to the first pass, so that recorded duels only change where a skater gains.
  swap = Grid.new(ice).swapped()
  spec swap_cells = swap.members()
  other = make_pass(swap, skater.swapped(), work).route
  if other.size <= first.route.size { return first.route }

  route = other.map(cell => cell.swapped())
  proof swap_back(ice.members(), point_of(skater), points_of(route), swap_cells, points_of(other))
  route
}

// How much work a pass may do, counted in the cells that it visits. Scattered cracks need under a
// tenth of it. The two passes can't share it, or a route's length would depend on which came first.
// A larger rink than the package is for has no promise of speed, so its route is never cut short.
internal inline fn work_per_pass(width: Size, height: Size) -> Int {
  if max(width, height) <= longest_side { 32_000_000 } else { Int.max_value() }
}

// Finds a route for the ice as it lies. It takes no more detours once it has done this much work.
internal simd fn make_pass<width, height>(
  take ice: Grid<width, height>,
  skater: Cell,
  work: Int,
) -> Pass {
  require 0 <= skater.x < width, 0 <= skater.y < height
  proved require layout_of(width, height).is_clean(ice.marks)
  claim never panics
  claim terminates
  claim is_legal_route(ice.members(), point_of(skater), points_of(result.route))
  claim is_dead_end(ice.members(), point_of(skater), points_of(result.route))
  claim is_upper_bound(ice.members(), point_of(skater), result.bound)

  var scouted = ice
  var grid = copy scouted
  spec course = Course { layout: layout_of(width, height), ice: grid.marks }
  spec arena = Arena { ice: grid.members(), skater: point_of(skater), bonus: [] }
  (ending, state) = best_ending(edit scouted, skater, proof_only(arena))
  bound = Int(ending / one_move)
  proof limit_is_upper_bound(arena, bound)
  if bound == 0 {
    prove every cell: Point {
      if cell.is_beside(arena.skater) { not arena.ice.has(cell) }
    } by {
      limit_holds(arena, 0, Route { moves: [cell] })
    }

    return Pass { route: [], bound }
  }

  // The route's cells are always blocked in the grid, and it only gains open ones.
  var route: List<Place> = [grid.place_of(skater)]
  spec start = route[0]
  proof places_are_cells(course.layout, start, state.start())
  scouted.add_trail_to(u32(ending % one_move), edit route, state)
  prove course.has_path(route) by { trail_is_path(state, ending % one_move, route) }
  grid.set_all(route, blocked)
  stretch(edit grid, edit route, work, proof_only(course))
  skate_on(edit grid, edit route, proof_only(course))

  cells = route[1..].map(place => cell_at(place, width))
  prove every k in 0..cells.size { points_of(cells)[k] == course.layout.point_at(route[k + 1]) }
  proof path_is_legal(course, route, arena.ice, points_of(cells))
  proof path_is_stuck(course, grid.marks, route, arena.ice, points_of(cells))
  Pass { route: cells, bound }
}

// Widens the route and adds detours, in rounds, until they gain nothing or the work runs out.
fn stretch<width, height>(
  edit grid: Grid<width, height>,
  edit route: List<Place>,
  work: Int,
  course: ProofOnly<Course>,
) {
  require width > 0, height > 0
  proved require course.layout == layout_of(width, height), course.is_laid(grid.marks, route)
  claim course.is_laid(grid.marks, route), route[0] == old route[0]

  var work_left = work
  loop {
    invariant course.is_laid(grid.marks, route), route[0] == old route[0]
    decreases grid.place_count() - route.size

    route = widened(edit grid, route, course)
    if work_left <= 0 { return }
    widened_size = route.size
    route = with_detours(edit grid, route, edit work_left, course)
    proof path_fits(course, route)
    if route.size == widened_size { return }
  }
}

// Moves on from the route's end until it's stuck. It already is, unless the work ran out.
fn skate_on<width, height>(
  edit grid: Grid<width, height>,
  edit route: List<Place>,
  course: ProofOnly<Course>,
) {
  require width > 0, height > 0
  proved require course.layout == layout_of(width, height), course.is_laid(grid.marks, route)
  claim course.is_laid(grid.marks, route), route[0] == old route[0]
  claim not course.layout.has_open_neighbor(grid.marks, route[route.size - 1])

  loop {
    invariant course.is_laid(grid.marks, route), route[0] == old route[0]
    decreases grid.place_count() - route.size

    around = neighbors(route[route.size - 1], width)
    next = around.first_where(place => grid.is_open(place)) else return
    grid.block(next)
    route.push(next)
    proof path_fits(course, route)
  }
}

// Wherever a move has two open cells along one side, bends the route to go through them.
fn widened<width, height>(
  edit grid: Grid<width, height>,
  route: [Place],
  course: ProofOnly<Course>,
) -> List<Place> {
  require width > 0, height > 0
  proved require course.layout == layout_of(width, height), course.is_laid(grid.marks, route)
  claim course.is_laid(grid.marks, result), result[0] == route[0], result.size >= route.size

  // `later` has the cells that bends have put off, with the next one last.
  var here = route[0], later = List<Place>(), done = List<Place>()
  done.reserve(2 * route.size)
  done.push(here)
  for index, target in route[1..] {
    invariant later.is_empty(), done.size > index, done[0] == route[0], done[done.size - 1] == here

    // What's done and what's left always make one legal route.
    invariant course.is_laid(grid.marks, done + route[index + 1..])

    var next = target
    spec var rest = route[index + 2..]
    loop {
      invariant done.size > index, done[0] == route[0], done[done.size - 1] == here
      invariant rest == later.reversed() + route[index + 2..]
      invariant course.is_laid(grid.marks, done + [next] + rest)
      decreases (course.layout.size - done.size - rest.size, later.size)

      spec before = grid.marks
      proof path_fits(course, done + [next] + rest)

      sideways = if (next == here + 1) | (here == next + 1) { u32(width + 1) } else { 1 }
      (first, second) = if grid.is_open(here + sideways) & grid.is_open(next + sideways) {
        (here + sideways, next + sideways)
      } else {
        (here - sideways, next - sideways)
      }

      if grid.is_open(first) & grid.is_open(second) {
        grid.block(first)
        grid.block(second)
        proof bend(course, before, grid.marks, done, first, second, next, rest)
        spec rest = [second, next] + rest
        later.push(next)
        later.push(second)
        next = first
      } else {
        done.push(next)
        here = next
        next = later.pop() else break
        spec rest = rest[1..]
      }
    }
  }

  done
}

// Replaces stretches of the route with longer ones. This reaches ice that's behind an obstacle,
// which widening can't. If the work runs out, the rest of the route is left as it is.
fn with_detours<width, height>(
  edit grid: Grid<width, height>,
  route: [Place],
  edit work_left: Int,
  course: ProofOnly<Course>,
) -> List<Place> {
  require width > 0, height > 0
  proved require course.layout == layout_of(width, height), course.is_laid(grid.marks, route)
  proved require work_left > 0
  claim course.is_laid(grid.marks, result), result[0] == route[0], result.size >= route.size

  proof path_fits(course, route)
  work_left -= route.size

  // Cells that are off the route get index 0, like its start, which no detour can rejoin.
  var index_at = List.filled(grid.place_count(), u32(0))
  for index, place in route {
    invariant is_index_of(index_at, route)

    index_at[place] = u32(index)
  }

  var stack = Stack<()>.new(width * height), visited = List<Place>()
  var done = List<Place>(), index = 0
  done.reserve(route.size + route.size / 4)
  while index < route.size {
    invariant 0 <= index <= route.size, done.size >= index, (done + route[index..])[0] == route[0]
    invariant course.is_laid(grid.marks, done + route[index..])
    decreases route.size - index

    here = route[index]
    prove done + route[index..] == done + [here] + route[index + 1..]
    prove course.layout.has(here)
    done.push(here)
    if not grid.has_open_neighbor(here) or work_left <= 0 {
      index += 1
      continue
    }

    spec before = grid.marks
    prove (done + route[index + 1..])[done.size - 1] == here
    prove course.layout.is_clean(before), course.layout.has(here), before[here] == blocked
    (best, state) = best_detour(edit grid, edit stack, edit visited, route, index, index_at)
    work_left -= visited.size + detour_overhead
    prove state.has_frame(1)
    spec front = done
    trail_start = done.size
    grid.add_trail_to(best.end, edit done, state)
    spec trail = done[trail_start..]
    prove every k in 0..trail.size { state.mark(trail[k]) < blocked }
    grid.set_all(visited, open)
    grid.set_all(route[index + 1..best.rejoin], open)
    grid.set_all(done[trail_start..], blocked)
    grid.block(here)
    prove done == front + trail
    prove front + route[index + 1..] == front + route[index + 1..best.rejoin] + route[best.rejoin..]
    proof detour(
      course,
      state,
      grid.marks,
      front,
      route[index + 1..best.rejoin],
      route[best.rejoin..],
      best.end,
      trail,
    )
    index = best.rejoin
  }

  done
}

// Walks the open ice beside one of the route's cells, and lists the places that it has marked.
inline fn best_detour<width, height>(
  edit grid: Grid<width, height>,
  edit stack: Stack<()>,
  edit visited: List<Place>,
  route: [Place],
  index: Size,
  index_at: [u32],
) -> (Detour, ProofOnly<WalkState>) {
  require width > 0, height > 0, index < route.size
  spec layout = layout_of(width, height)
  proved require layout.is_clean(grid.marks),
    layout.has(route[index]),
    is_index_of(index_at, route),
    index_at.size == layout.size
  claim result.1.layout == layout,
    result.1.marks == grid.marks,
    result.1.is_over(),
    result.1.ice == old grid.marks,
    result.1.start() == route[index]
  claim result.1.has_finished_just(visited)
  claim result.0.fits(result.1, route, index)

  var best = Detour { end: route[index], rejoin: index + 1, gain: 0 }
  visited.clear()
  var walk = Walk.new(edit grid, edit stack, route[index], ())
  spec first = walk.state
  loop {
    invariant walk.is_on(grid, stack), walk.state.is_run_of(first)

    invariant best.fits(walk.state, route, index)
    decreases walk.state.steps_left()

    spec before = walk.state
    if walk.go_on(edit grid, edit stack, ()) { continue }

    (visit, _) = walk.back_out(grid, edit stack) else return (best, walk.state)
    proof backing_out_finishes_one(before, walk.state)
    proof trail_is_on_rink(before)
    visited.push(visit.place)
    var rejoin = route.size
    for place in neighbors(visit.place, width) {
      invariant index < rejoin <= route.size
      invariant if rejoin < route.size { layout.joins(visit.place, route[rejoin]) }

      other = Int(index_at[place])
      rejoin = min(rejoin, if other > index { other } else { route.size })
    }

    gain = visit.moves - (rejoin - index - 1)
    if gain > best.gain { best = Detour { end: visit.place, rejoin, gain } }
  }
}
