// Why a search's limit is never below a legal route: each path that's longer than the best route
// goes the way of a choice that's still to be tried, and is within that choice's limit.
part of territory

// What's being searched, both as a grid and as cells.
spec data Pocket { course: Course, ice: [Point], skater: Point }

// The places of a route, starting with the skater's own. There may be any number of them.
spec data Way { places: [Place] }

spec fn Pocket.allows(self, path: [Place]) -> Bool {
  @course.has_path(path) and @course.layout.point_at(path[0]) == @skater
}

// Whether two paths are the same for as long as both last, up to their first `count` places.
spec fn agree(one: [Place], other: [Place], count: Int) -> Bool {
  every k in 0..min(count, min(one.size, other.size)) { one[k] == other[k] }
}

spec fn Choice.is_taken_by(self, trail: [Place], path: [Place]) -> Bool {
  agree(trail, path, @index) and (path.size <= @index or path.get(@index) == @place)
}

spec fn Choice.covers(self, trail: [Place], path: [Place]) -> Bool {
  @is_taken_by(trail, path) and path.size - 1 <= @limit
}

// Whether a choice is a legal move.
spec fn Choice.fits(self, course: Course, trail: [Place]) -> Bool {
  1 <= @index <= trail.size
    and course.layout.has(@place)
    and course.ice.get(@place) == open
    and course.layout.joins(trail[@index - 1], @place)
    and every k in 0..@index { trail[k] != @place }
}

// Whether each path is within `best`, or is covered by a choice, or follows the whole trail and is
// within `pending`. That's for a trail whose next moves have yet to be listed.
spec fn Pocket.is_covered(
  self,
  trail: [Place],
  choices: [Choice],
  best: Int,
  pending: Int,
) -> Bool {
  opaque

  every way: Way {
    if @allows(way.places) {
      way.places.size - 1 <= best
        or (agree(trail, way.places, trail.size) and way.places.size - 1 <= pending)
        or any choice in choices { choice.covers(trail, way.places) }
    }
  }
}

// Whether no path that makes this move from the end of the trail has more moves than `limit`.
spec fn Pocket.is_limited_after(self, trail: [Place], place: Place, limit: Int) -> Bool {
  opaque

  every way: Way {
    if @allows(way.places)
        and agree(trail, way.places, trail.size)
        and way.places.get(trail.size) == place {
      way.places.size - 1 <= limit
    }
  }
}

// Whether no path that follows the whole trail has more moves than `limit`.
spec fn Pocket.is_limited_along(self, trail: [Place], limit: Int) -> Bool {
  opaque

  every way: Way {
    if @allows(way.places)
        and way.places.size >= trail.size
        and agree(trail, way.places, trail.size) {
      way.places.size - 1 <= limit
    }
  }
}

// Whether each path that makes a choice's move is within its limit, even one that's within the
// best.
spec fn Pocket.has_true_limits(self, trail: [Place], choices: [Choice]) -> Bool {
  opaque

  every choice in choices, way: Way {
    if @allows(way.places)
        and way.places.size > choice.index
        and choice.is_taken_by(trail, way.places) {
      way.places.size - 1 <= choice.limit
    }
  }
}

// Whether a choice is a move from the end of the trail, and has good reason if its limit is lower.
spec fn Pocket.offers(self, trail: [Place], choice: Choice, limit: Int) -> Bool {
  choice.index == trail.size
    and choice.fits(@course, trail)
    and choice.limit <= limit
    and (choice.limit == limit
      or (choice.limit >= trail.size and @is_limited_after(trail, choice.place, choice.limit)))
}

spec fn are_stacked(course: Course, trail: [Place], choices: [Choice]) -> Bool {
  (every choice in choices { choice.fits(course, trail) })
    and every k in 0..choices.size, earlier in 0..k { choices[earlier].index <= choices[k].index }
}

spec fn Explorer.is_in_order<width, height>(self) -> Bool {
  width > 0
    and height > 0
    and @pocket.course.layout == layout_of(width, height)
    and @pocket.course.layout.shows(@pocket.course.ice, @pocket.ice)
    and @pocket.course.is_laid(@grid.marks, @trail)
    and @pocket.course.layout.point_at(@trail[0]) == @pocket.skater
    and are_stacked(@pocket.course, @trail, @choices)
    and @stack.frames.is_empty()
    and @visited.is_empty()
}

spec fn Explorer.has_moved_from<width, height>(self, before: Explorer<width, height>) -> Bool {
  choice = before.choices.last() else return false
  @pocket == before.pocket
    and @is_sideways_first == before.is_sideways_first
    and before.choices == @choices + [choice]
    and 0 <= choice.index <= before.trail.size
    and @trail == before.trail[..choice.index] + [choice.place]
}

// Whether there's now a choice for each move from the end of the trail.
spec fn Explorer.has_branched_from<width, height>(
  self,
  before: Explorer<width, height>,
  limit: Int,
) -> Bool {
  if not before.choices.is_prefix_of(@choices) { return false }
  added = @choices[before.choices.size..]
  @pocket == before.pocket
    and @is_sideways_first == before.is_sideways_first
    and @grid == before.grid
    and @trail == before.trail
    and (every choice in added { @pocket.offers(@trail, choice, limit) })
    and every place: Place {
      if @grid.marks.get(place) == open
          and @pocket.course.layout.joins(@trail.last() else 0, place) {
        any choice in added { choice.place == place }
      }
    }
}

spec fn Explorer.is_stuck<width, height>(self) -> Bool {
  not @pocket.course.layout.has_open_neighbor(@grid.marks, @trail.last() else 0)
}

spec fn Endgame.is_sound<width, height>(self) -> Bool {
  pocket = @explorer.pocket
  @explorer.is_in_order()
    and is_legal_route(pocket.ice, pocket.skater, points_of(@best))
    and is_dead_end(pocket.ice, pocket.skater, points_of(@best))
    and pocket.is_covered(@explorer.trail, @explorer.choices, @best.size, -1)
    and pocket.has_true_limits(@explorer.trail, @explorer.choices)
}

spec fn Endgame.is_no_worse_than<width, height>(self, earlier: Endgame<width, height>) -> Bool {
  (@best == earlier.best or @best.size > earlier.best.size) and every choice in @explorer.choices {
    any other in earlier.explorer.choices { choice.limit <= other.limit }
  }
}

// A bound on the routes over some cells is one on the paths over their grid.
proof fn path_is_limited(course: Course, ice: [Point], path: [Place], bound: Int) {
  require course.has_path(path), course.layout.shows(course.ice, ice)
  require is_upper_bound(ice, course.layout.point_at(path[0]), bound)
  claim path.size - 1 <= bound

  moves = path[1..].map(place => course.layout.point_at(place))
  path_is_legal(course, path, ice, moves)
}

proof fn bound_limits_paths(pocket: Pocket, trail: [Place], bound: Int) {
  require pocket.allows(trail),
    trail.size == 1,
    pocket.course.layout.shows(pocket.course.ice, pocket.ice)
  require is_upper_bound(pocket.ice, pocket.skater, bound)
  claim every best: Int { pocket.is_covered(trail, [], best, bound) }
  claim pocket.is_limited_along(trail, bound), pocket.has_true_limits(trail, [])

  prove every way: Way {
    if pocket.allows(way.places) { way.places[0] == trail[0] and way.places.size - 1 <= bound }
  } by {
    path_is_limited(pocket.course, pocket.ice, way.places, bound)
  }
}

// What a path does after it leaves the trail is a path over the ice that the trail has left.
proof fn bound_limits_choice(
  pocket: Pocket,
  marks: [u32],
  ice: [Point],
  trail: [Place],
  place: Place,
  bound: Int,
) {
  spec layout = pocket.course.layout

  require pocket.course.is_laid(marks, trail), layout.shows(marks, ice)
  require is_upper_bound(ice, layout.point_at(place), bound)

  claim pocket.is_limited_after(trail, place, trail.size + bound)

  rest = Course { layout, ice: marks }
  prove every way: Way {
    if pocket.allows(way.places)
        and agree(trail, way.places, trail.size)
        and way.places.get(trail.size) == place {
      way.places.size - 1 <= trail.size + bound
    }
  } by {
    path_is_limited(rest, ice, way.places[trail.size..], bound)
  }
}

proof fn dropping_loses_nothing(
  pocket: Pocket,
  trail: [Place],
  choices: [Choice],
  last: Choice,
  best: Int,
) {
  require pocket.is_covered(trail, choices + [last], best, -1), last.limit <= best
  require pocket.has_true_limits(trail, choices + [last])
  claim pocket.is_covered(trail, choices, best, -1), pocket.has_true_limits(trail, choices)
}

proof fn moving_lays_trail(
  course: Course,
  before: [u32],
  after: [u32],
  trail: [Place],
  choice: Choice,
  moved: [Place],
) {
  require course.is_laid(before, trail), choice.fits(course, trail)
  require moved == trail[..choice.index] + [choice.place], after.size == before.size
  require every place in 0..course.layout.size {
    after[place]
      == if place == choice.place {
        blocked
      } else if trail[choice.index..].has(u32(place)) {
        open
      } else {
        before[place]
      }
  }

  claim course.is_laid(after, moved)
}

proof fn moving_loses_nothing(
  pocket: Pocket,
  trail: [Place],
  choices: [Choice],
  last: Choice,
  best: Int,
  moved: [Place],
) {
  require are_stacked(pocket.course, trail, choices + [last]),
    pocket.is_covered(trail, choices + [last], best, -1)
  require 1 <= last.index <= trail.size, moved == trail[..last.index] + [last.place]
  claim are_stacked(pocket.course, moved, choices)
  claim pocket.is_covered(moved, choices, best, last.limit)
}

proof fn moving_keeps_limits(
  pocket: Pocket,
  trail: [Place],
  choices: [Choice],
  last: Choice,
  moved: [Place],
) {
  require are_stacked(pocket.course, trail, choices + [last]),
    pocket.has_true_limits(trail, choices + [last])
  require 1 <= last.index <= trail.size,
    moved == trail[..last.index] + [last.place],
    pocket.allows(moved)
  claim pocket.has_true_limits(moved, choices), pocket.is_limited_along(moved, last.limit)
  claim moved.size - 1 <= last.limit
}

// A path that follows the whole trail and goes on does so to an open place.
proof fn next_is_open(course: Course, marks: [u32], trail: [Place], path: [Place]) {
  require course.is_laid(marks, trail), course.has_path(path), agree(trail, path, trail.size)
  claim if path.size > trail.size {
    marks.get(path[trail.size]) == open
      and course.layout.joins(trail[trail.size - 1], path[trail.size])
  }
}

proof fn dead_end_loses_nothing(
  pocket: Pocket,
  marks: [u32],
  trail: [Place],
  choices: [Choice],
  best: Int,
  limit: Int,
) {
  require pocket.course.is_laid(marks, trail), pocket.is_covered(trail, choices, best, limit)
  require not pocket.course.layout.has_open_neighbor(marks, trail[trail.size - 1])
  claim pocket.is_covered(trail, choices, max(best, trail.size - 1), -1)

  prove every way: Way {
    if pocket.allows(way.places) and agree(trail, way.places, trail.size) {
      way.places.size <= trail.size
    }
  } by {
    next_is_open(pocket.course, marks, trail, way.places)
  }
}

proof fn branching_loses_nothing(
  pocket: Pocket,
  marks: [u32],
  trail: [Place],
  choices: [Choice],
  added: [Choice],
  best: Int,
  limit: Int,
) {
  require pocket.course.is_laid(marks, trail), pocket.is_covered(trail, choices, best, limit)
  require are_stacked(pocket.course, trail, choices)
  require added.size > 0, every choice in added { pocket.offers(trail, choice, limit) }
  require every place: Place {
    if marks.get(place) == open and pocket.course.layout.joins(trail[trail.size - 1], place) {
      any choice in added { choice.place == place }
    }
  }

  claim are_stacked(pocket.course, trail, choices + added)
  claim pocket.is_covered(trail, choices + added, best, -1)

  prove every way: Way {
    if pocket.allows(way.places)
        and agree(trail, way.places, trail.size)
        and way.places.size - 1 <= limit {
      any choice in added { choice.covers(trail, way.places) }
    }
  }
}

proof fn branching_is_sound<width, height>(
  before: Explorer<width, height>,
  after: Explorer<width, height>,
  best: Int,
  limit: Int,
) {
  require before.is_in_order(), after.has_branched_from(before, limit)
  require before.pocket.is_covered(before.trail, before.choices, best, limit)
  require before.pocket.has_true_limits(before.trail, before.choices),
    before.pocket.is_limited_along(before.trail, limit)

  spec longest = if after.is_stuck() { max(best, after.trail.size - 1) } else { best }
  claim after.pocket.is_covered(after.trail, after.choices, longest, -1)
  claim after.pocket.has_true_limits(after.trail, after.choices)

  added = after.choices[before.choices.size..]
  prove after.choices == before.choices + added
  if after.is_stuck() {
    dead_end_loses_nothing(
      before.pocket, before.grid.marks, before.trail, before.choices, best, limit,
    )
  } else {
    branching_loses_nothing(
      before.pocket, before.grid.marks, before.trail, before.choices, added, best, limit,
    )
  }
}

spec fn place_at(layout: Layout, point: Point) -> Place {
  opaque

  claim if layout.has_point(point) and layout.size < blocked { result == layout.place_of(point) }

  place = layout.place_of(point)
  if 0 <= place < blocked { u32(place) } else { 0 }
}

// A legal route is a path over the grid.
proof fn route_is_path(pocket: Pocket, start: Place, moves: [Point], path: [Place]) {
  spec layout = pocket.course.layout

  require pocket.allows([start]), layout.shows(pocket.course.ice, pocket.ice)
  require is_legal_route(pocket.ice, pocket.skater, moves)
  require path == [start] + moves.map(point => place_at(layout, point))

  claim pocket.allows(path)

  prove every k in 1..path.size {
    layout.has(path[k])
      and pocket.course.ice[path[k]] == open
      and layout.point_at(path[k]) == moves[k - 1]
  }
}

proof fn choices_limit_routes(
  pocket: Pocket,
  trail: [Place],
  choices: [Choice],
  best: Int,
  limit: Int,
) {
  spec layout = pocket.course.layout

  require pocket.allows(trail), layout.shows(pocket.course.ice, pocket.ice)
  require pocket.is_covered(trail, choices, best, -1)
  require best <= limit, every choice in choices { choice.limit <= limit }

  claim is_upper_bound(pocket.ice, pocket.skater, limit)

  prove every route: Route {
    if is_legal_route(pocket.ice, pocket.skater, route.moves) { route.moves.size <= limit }
  } by {
    way = Way { places: [trail[0]] + route.moves.map(point => place_at(layout, point)) }
    route_is_path(pocket, trail[0], route.moves, way.places)
  }
}

spec fn Endgame.has_stopped<width, height>(self, budget: Int) -> Bool {
  @work >= budget or @explorer.choices.is_empty()
}

spec fn Endgame.goes_on<width, height>(self, budget: Int) -> Bool {
  not @has_stopped(budget) and @is_sound() and @work < 1 << 100 and @advanced() returns _
}

// Where a search gets to, by the time that it has done this much work in all.
spec fn Endgame.after<width, height>(self, budget: Int) -> Endgame<width, height> {
  decreases budget - @work

  if @goes_on(budget) { @advanced().after(budget) } else { self }
}

spec fn Endgame.gives<width, height>(self, found: SearchedRoute, budget: Int) -> Bool {
  choices = @explorer.choices
  @has_stopped(budget)
    and found.route == @best
    and (every choice in choices { choice.limit <= found.limit })
    and (found.limit == @best.size or any choice in choices { choice.limit == found.limit })
}
