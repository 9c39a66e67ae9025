// Why a route stays legal as it's stretched: its cells are blocked in the grid, and each change
// replaces a part of it with a trail over open cells.
part of territory

// The grid's marks before any route was laid.
spec data Course { layout: Layout, ice: [u32] }

// Whether a skater that's on the first of these places could move to each of the others in turn.
spec fn Course.has_path(self, path: [Place]) -> Bool {
  @layout.is_clean(@ice)
    and path.size >= 1
    and (every k in 0..path.size { @layout.has(path[k]) })
    and (every k in 1..path.size {
      @ice[path[k]] == open and @layout.joins(path[k - 1], path[k])
    })
    and every k in 0..path.size, earlier in 0..k { path[earlier] != path[k] }
}

// Whether the open places are just the ice that's off the path.
spec fn Course.is_laid(self, marks: [u32], path: [Place]) -> Bool {
  @has_path(path) and marks.size == @layout.size and every place in 0..@layout.size {
    marks[place] == if path.has(u32(place)) { blocked } else { @ice[place] }
  }
}

spec fn is_index_of(index_at: [u32], route: [Place]) -> Bool {
  every place in 0..index_at.size {
    index_at[place] == 0 or (index_at[place] < route.size and route[index_at[place]] == place)
  }
}

spec fn Detour.fits(self, state: WalkState, route: [Place], index: Int) -> Bool {
  if not (0 <= index < @rejoin <= route.size) { return false }
  if @gain <= 0 {
    return @gain == 0 and @end == route[index] and @rejoin == index + 1
  }

  state.has_finished(@end)
    and @gain == state.mark(@end) - (@rejoin - index)
    and (@rejoin == route.size or state.layout.joins(@end, route[@rejoin]))
}

proof fn path_fits(course: Course, path: [Place]) {
  require course.has_path(path)
  claim path.size <= course.layout.size

  pigeonhole_in_range(path, place => Int(place), 0, course.layout.size)
}

proof fn trail_is_path(state: WalkState, end: Int, path: [Place]) {
  require state.is_valid(), path.size >= 1, path[0] == state.start(), state.leads_to(end, path[1..])
  claim Course { layout: state.layout, ice: state.ice }.has_path(path)
}

// A path is still one if `dropped` gives way to a trail over open places that joins up with it.
proof fn splice(
  course: Course,
  before: [u32],
  after: [u32],
  front: [Place],
  dropped: [Place],
  back: [Place],
  trail: [Place],
) {
  require course.is_laid(before, front + dropped + back), front.size >= 1, trail.size >= 1
  require every k in 0..trail.size { before.get(trail[k]) == open }
  require every k in 1..trail.size { course.layout.joins(trail[k - 1], trail[k]) }
  require every k in 0..trail.size, earlier in 0..k { trail[earlier] != trail[k] }
  require course.layout.joins(front[front.size - 1], trail[0])
  require back.size == 0 or course.layout.joins(trail[trail.size - 1], back[0])
  require after.size == before.size
  require every place in 0..course.layout.size {
    after[place]
      == if trail.has(u32(place)) {
        blocked
      } else if dropped.has(u32(place)) {
        open
      } else {
        before[place]
      }
  }

  claim course.is_laid(after, front + trail + back)

  was = front + dropped + back
  prove every k in 0..trail.size { not was.has(trail[k]) and course.ice[trail[k]] == open }
}

proof fn bend(
  course: Course,
  before: [u32],
  after: [u32],
  front: [Place],
  first: Place,
  second: Place,
  next: Place,
  rest: [Place],
) {
  require course.is_laid(before, front + [next] + rest), front.size >= 1
  require before.get(first) == open, before.get(second) == open
  require course.layout.joins(front[front.size - 1], first),
    course.layout.joins(first, second),
    course.layout.joins(second, next)
  require after == before.with_item_at(first, blocked).with_item_at(second, blocked)
  claim course.is_laid(after, front + [first] + ([second, next] + rest))
}

proof fn detour(
  course: Course,
  state: WalkState,
  after: [u32],
  front: [Place],
  dropped: [Place],
  back: [Place],
  end: Int,
  trail: [Place],
) {
  require state.is_over(), state.layout == course.layout, state.leads_to(end, trail)
  require course.is_laid(state.ice, front + dropped + back),
    front.size >= 1,
    front[front.size - 1] == state.start()
  require if trail.size == 0 {
    dropped.size == 0
  } else {
    back.size == 0 or course.layout.joins(end, back[0])
  }

  require after.size == course.layout.size
  require every place in 0..course.layout.size {
    after[place]
      == if place == state.start() or trail.has(u32(place)) {
        blocked
      } else if dropped.has(u32(place)) or state.has_finished(place) {
        open
      } else {
        state.marks[place]
      }
  }

  claim course.is_laid(after, front + trail + back)

  prove state.has_frame(1)

  if trail.size > 0 {
    splice(course, state.ice, after, front, dropped, back, trail)
  }
}

proof fn path_is_legal(course: Course, path: [Place], ice: [Point], moves: [Point]) {
  require course.has_path(path), moves.size == path.size - 1
  require every k in 0..moves.size { moves[k] == course.layout.point_at(path[k + 1]) }
  require every place in 0..course.layout.size {
    if course.ice[place] == open { ice.has(course.layout.point_at(place)) }
  }

  claim is_legal_route(ice, course.layout.point_at(path[0]), moves)

  prove every k in 0..moves.size { moves[k].is_beside(course.layout.point_at(path[k])) }
}

proof fn path_is_stuck(course: Course, marks: [u32], path: [Place], ice: [Point], moves: [Point]) {
  require course.is_laid(marks, path),
    course.layout.shows(course.ice, ice),
    moves.size == path.size - 1
  require every k in 0..moves.size { moves[k] == course.layout.point_at(path[k + 1]) }
  require not course.layout.has_open_neighbor(marks, path[path.size - 1])

  spec layout = course.layout
  claim every cell: Point {
    if ice.has(cell) and cell.is_beside(layout.point_at(path[moves.size])) {
      cell == layout.point_at(path[0]) or moves.has(cell)
    }
  } by {
    point_is_place(layout, cell)
    prove path.has(u32(layout.place_of(cell)))
  }
}

// A route on a rink's swap is one on the rink, once its own cells are swapped back.
proof fn swap_back(ice: [Point], skater: Point, moves: [Point], swap: [Point], on_swap: [Point]) {
  require every cell: Point { swap.has(cell) == ice.has(cell.swapped()) }
  require moves.size == on_swap.size, every k in 0..moves.size { moves[k] == on_swap[k].swapped() }
  require is_legal_route(swap, skater.swapped(), on_swap),
    is_dead_end(swap, skater.swapped(), on_swap)
  claim is_legal_route(ice, skater, moves)
  claim every cell: Point {
    if ice.has(cell) and cell.is_beside(moves.last() else skater) {
      cell == skater or moves.has(cell)
    }
  } by {
    prove swap.has(cell.swapped())
  }
}

// So the swap's route can't beat the rink's bound either.
proof fn swap_is_bounded<width, height>(
  ice: Grid<width, height>,
  skater: Cell,
  work: Int,
  bound: Int,
) {
  require 0 <= skater.x < width,
    0 <= skater.y < height,
    layout_of(width, height).is_clean(ice.marks)
  require is_upper_bound(ice.members(), point_of(skater), bound)
  claim if make_pass(ice.swapped(), skater.swapped(), work) returns pass {
    pass.route.size <= bound
  }

  if make_pass(ice.swapped(), skater.swapped(), work) returns pass {
    route = Route { moves: points_of(pass.route).map(cell => cell.swapped()) }
    prove is_legal_route(ice.members(), point_of(skater), route.moves)
  }
}
