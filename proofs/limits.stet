// Why chambers and parity limit a route, for claims to use. Both ways of finding the bound rest on
// this: each keeps `Limits` that cover what it has explored, and joins and closes them as it goes.
import ./point { Point }
import ../rules { Route, is_legal_route, is_upper_bound }

// A route that ends on a cell of `bonus` is counted as one move longer.
pub spec data Arena { ice: [Point], skater: Point, bonus: [Point] }

// A route's cells, starting with the skater's own.
pub spec data Path { cells: [Point] }

pub spec fn Arena.has(self, cell: Point) -> Bool { @ice.has(cell) or cell == @skater }

pub spec fn Path.at(self, index: Int) -> Point { @cells.get(index) else Point { x: 0, y: 0 } }
pub spec fn Path.moves(self) -> Int { @cells.size - 1 }

pub spec fn Arena.allows(self, path: Path) -> Bool {
  opaque

  path.moves() >= 0
    and path.at(0) == @skater
    and (every k in 1..path.moves() + 1 {
      @ice.has(path.at(k)) and path.at(k).is_beside(path.at(k - 1))
    })
    and every k in 0..path.moves() + 1, earlier in 0..k { path.at(earlier) != path.at(k) }
}

pub spec fn Arena.length(self, path: Path) -> Int {
  path.moves() + Int(@bonus.has(path.at(path.moves())))
}

// Whether no route is longer than this.
pub spec fn Arena.is_limited_to(self, moves: Int) -> Bool {
  opaque

  every path: Path {
    if @allows(path) { @length(path) <= moves }
  }
}

// How many cells of one color a route can use in a chamber, and how many moves it can make after
// leaving by one of them.
pub spec data Limit { count: Int, onward: Int }

pub spec data Limits { dark: Limit, light: Limit }

pub spec fn Limit.plus(self, other: Limit) -> Limit {
  Limit { count: @count + other.count, onward: max(@onward, other.onward) }
}

pub spec fn Limit.is_within(self, other: Limit) -> Bool {
  @count <= other.count and @onward <= other.onward
}

// `same` is for the color that's `shade`.
pub spec fn limits_from(shade: Int, same: Limit, opposite: Limit) -> Limits {
  if shade == 0 {
    Limits { dark: same, light: opposite }
  } else {
    Limits { dark: opposite, light: same }
  }
}

pub spec fn no_limit() -> Limit { Limit { count: 0, onward: 0 } }

pub spec fn Limits.of(self, shade: Int) -> Limit {
  if shade == 0 { @dark } else { @light }
}

pub spec fn Limits.plus(self, other: Limits) -> Limits {
  Limits { dark: @dark.plus(other.dark), light: @light.plus(other.light) }
}

pub spec fn Limits.is_within(self, other: Limits) -> Bool {
  @dark.is_within(other.dark) and @light.is_within(other.light)
}

// The most moves from a chamber's entrance on.
pub spec fn Limits.through(self, entrance: Point) -> Int {
  (odd, even) = (@of(1 - entrance.shade()), @of(entrance.shade()))
  max(
    2 * min(odd.count, even.count + 1) - 1 + odd.onward,
    2 * min(odd.count, even.count) + even.onward,
  )
}

// How many of a path's first `end` cells are in `part`, and of this color.
spec fn Path.uses(self, part: [Point], shade: Int, end: Int) -> Int {
  decreases end
  claim result >= 0

  if end <= 0 { return 0 }
  @uses(part, shade, end - 1) + Int(part.has(@at(end - 1)) and @at(end - 1).shade() == shade)
}

// Whether a path keeps to the counts as far as `last`, and the rest of it is within `onward`.
spec fn Arena.is_cut(self, part: [Point], limits: Limits, path: Path, last: Int) -> Bool {
  opaque

  0 <= last <= path.moves()
    and path.uses(part, 0, last + 1) <= limits.dark.count
    and path.uses(part, 1, last + 1) <= limits.light.count
    and if part.has(path.at(last)) {
      @length(path) - last <= limits.of(path.at(last).shade()).onward
    } else {
      last == path.moves()
    }
}

// Whether `limits` are true of what each route does in a part of the ice.
pub spec fn Arena.covers(self, part: [Point], limits: Limits) -> Bool {
  opaque

  every path: Path {
    if @allows(path) {
      any last in 0..path.cells.size { @is_cut(part, limits, path, last) }
    }
  }
}

// Whether no move leads out of a part, other than to `entrance`.
pub spec fn Arena.is_sealed(self, part: [Point], entrance: Point) -> Bool {
  opaque

  every cell: Point, other: Point {
    if part.has(cell) and @has(cell) and @has(other) and cell.is_beside(other) {
      part.has(other) or other == entrance
    }
  }
}

pub spec fn is_union(whole: [Point], one: [Point], other: [Point]) -> Bool {
  every cell: Point { whole.has(cell) == (one.has(cell) or other.has(cell)) }
}

// A path never repeats a cell, so it can't use more of them than a list of them has.
proof fn uses_fits(arena: Arena, path: Path, part: [Point], shade: Int, listed: [Point], end: Int) {
  require arena.allows(path), end <= path.cells.size
  require every k in 0..end {
    if part.has(path.at(k)) and path.at(k).shade() == shade { listed.has(path.at(k)) }
  }

  decreases end
  claim path.uses(part, shade, end) <= listed.size

  if end > 0 {
    if listed.find(path.at(end - 1)) is some(index) {
      uses_fits(arena, path, part, shade, listed.without(index), end - 1)
    } else {
      uses_fits(arena, path, part, shade, listed, end - 1)
    }
  }
}

// To start with, any cells are covered by counting them.
pub proof fn cover_by_counting(
  arena: Arena,
  part: [Point],
  dark: [Point],
  light: [Point],
  limits: Limits,
) {
  require every cell: Point {
    if part.has(cell) {
      (if cell.shade() == 0 { dark.has(cell) } else { light.has(cell) })
        and Int(arena.bonus.has(cell)) <= limits.of(cell.shade()).onward
    }
  }

  require dark.size <= limits.dark.count, light.size <= limits.light.count
  claim arena.covers(part, limits)

  prove every path: Path {
    if arena.allows(path) {
      0 <= path.moves() and arena.is_cut(part, limits, path, path.moves())
    }
  } by {
    uses_fits(arena, path, part, 0, dark, path.cells.size)
    uses_fits(arena, path, part, 1, light, path.cells.size)
  }
}

pub proof fn cover_one(arena: Arena, cell: Point, onward: Int) {
  require onward >= Int(arena.bonus.has(cell))

  spec limits = limits_from(cell.shade(), Limit { count: 1, onward }, no_limit())
  claim arena.covers([cell], limits)

  if cell.shade() == 0 {
    cover_by_counting(arena, [cell], [cell], [], limits)
  } else {
    cover_by_counting(arena, [cell], [], [cell], limits)
  }
}

pub proof fn cover_nothing(arena: Arena) {
  claim arena.covers([], Limits { dark: no_limit(), light: no_limit() })

  cover_by_counting(arena, [], [], [], Limits { dark: no_limit(), light: no_limit() })
}

// Where a route leaves a covered part for good.
spec fn Arena.cut_of(self, part: [Point], limits: Limits, path: Path) -> Int {
  opaque

  claim if @covers(part, limits) and @allows(path) { @is_cut(part, limits, path, result) } by {
    unfold @covers(part, limits)
  }

  range_list(0, path.cells.size).first_where(last => @is_cut(part, limits, path, last)) else 0
}

// Two parts of one chamber are covered by the sum of their limits.
pub proof fn cover_both(
  arena: Arena,
  whole: [Point],
  limits: Limits,
  one: [Point],
  one_limits: Limits,
  other: [Point],
  other_limits: Limits,
) {
  require arena.covers(one, one_limits), arena.covers(other, other_limits)
  require is_union(whole, one, other), one_limits.plus(other_limits).is_within(limits)
  claim arena.covers(whole, limits)

  prove every path: Path {
    if arena.allows(path) {
      any last in 0..path.cells.size { arena.is_cut(whole, limits, path, last) }
    }
  } by {
    (first, second) = (arena.cut_of(one, one_limits, path), arena.cut_of(other, other_limits, path))
    last = min(first, second)
    prove every shade in 0..2 {
      path.uses(whole, shade, last + 1)
        <= path.uses(one, shade, first + 1) + path.uses(other, shade, second + 1)
    }

    prove arena.is_cut(whole, limits, path, last)
  }
}

// Limits that cover a part still do if they're larger, or its cells are listed another way.
pub proof fn cover_again(
  arena: Arena,
  part: [Point],
  limits: Limits,
  was: [Point],
  was_limits: Limits,
) {
  require arena.covers(was, was_limits),
    was_limits.is_within(limits),
    limits.dark.onward >= 0,
    limits.light.onward >= 0
  require every cell: Point { part.has(cell) == was.has(cell) }
  claim arena.covers(part, limits)

  cover_nothing(arena)
  cover_both(arena, part, limits, was, was_limits, [], Limits {
    dark: no_limit(),
    light: no_limit(),
  })
}

// A path that goes into a sealed part stays there, and takes its two colors in turn.
proof fn stays_inside(
  arena: Arena,
  path: Path,
  part: [Point],
  entrance: Point,
  at: Int,
  last: Int,
) {
  require arena.allows(path), arena.is_sealed(part, entrance), 0 <= at < last <= path.moves()
  require path.at(at) == entrance, part.has(path.at(at + 1))
  decreases last
  claim part.has(path.at(last)),
    path.at(last).shade() == (entrance.shade() + last - at).floor_mod(2)
  claim path.uses(part, entrance.shade(), last + 1) >= (last - at) / 2
  claim path.uses(part, 1 - entrance.shade(), last + 1) >= (last - at + 1) / 2

  if last > at + 1 { stays_inside(arena, path, part, entrance, at, last - 1) }
  prove path.at(last).is_beside(path.at(last - 1))
    and path.at(last) != entrance
    and arena.has(path.at(last))
    and arena.has(path.at(last - 1))
}

// A route that goes into a chamber never comes back, so the chamber only adds to `onward`.
pub proof fn cover_chamber(
  arena: Arena,
  whole: [Point],
  limits: Limits,
  outer: [Point],
  outer_limits: Limits,
  chamber: [Point],
  chamber_limits: Limits,
  entrance: Point,
) {
  require arena.covers(outer, outer_limits), arena.covers(chamber, chamber_limits)
  require is_union(whole, outer, chamber),
    outer.has(entrance),
    not chamber.has(arena.skater),
    arena.is_sealed(chamber, entrance)
  require outer_limits.is_within(limits),
    chamber_limits.through(entrance) <= limits.of(entrance.shade()).onward
  claim arena.covers(whole, limits)

  prove every path: Path {
    if arena.allows(path) {
      any last in 0..path.cells.size { arena.is_cut(whole, limits, path, last) }
    }
  } by {
    inside = path.cells.find_where(cell => chamber.has(cell)) else path.cells.size
    first = arena.cut_of(outer, outer_limits, path)
    last = min(first, inside - 1)
    if inside < path.cells.size {
      goes_through(arena, path, chamber, chamber_limits, entrance, inside - 1)
    }

    prove every shade in 0..2 {
      path.uses(whole, shade, last + 1) <= path.uses(outer, shade, first + 1)
    }

    prove arena.is_cut(whole, limits, path, last)
  }
}

proof fn goes_through(
  arena: Arena,
  path: Path,
  chamber: [Point],
  limits: Limits,
  entrance: Point,
  at: Int,
) {
  require arena.allows(path), arena.covers(chamber, limits), arena.is_sealed(chamber, entrance)
  require 0 <= at < path.moves(),
    chamber.has(path.at(at + 1)),
    every k in 0..at + 1 { not chamber.has(path.at(k)) }
  claim path.at(at) == entrance, arena.length(path) - at <= limits.through(entrance)

  last = arena.cut_of(chamber, limits, path)
  stays_inside(arena, path, chamber, entrance, at, last)
}

// Once all the ice is covered, and only the skater's own cell is still counted, that's the bound.
pub proof fn cover_all(arena: Arena, part: [Point], limits: Limits) {
  require arena.covers(part, limits), part.has(arena.skater), arena.is_sealed(part, arena.skater)
  require limits.of(1 - arena.skater.shade()).count == 0

  spec bound = limits.of(arena.skater.shade()).onward
  claim arena.is_limited_to(bound)

  prove every path: Path {
    if arena.allows(path) { arena.length(path) <= bound }
  } by {
    last = arena.cut_of(part, limits, path)
    if last > 0 { stays_inside(arena, path, part, arena.skater, 0, last) }
  }
}

// A limit on an arena with no bonus is a limit on the legal routes.
pub proof fn limit_holds(arena: Arena, bound: Int, route: Route) {
  require arena.is_limited_to(bound), is_legal_route(arena.ice, arena.skater, route.moves)
  claim route.moves.size + Int(arena.bonus.has(route.moves.last() else arena.skater)) <= bound

  path = Path { cells: [arena.skater] + route.moves }
  prove every k in 1..path.cells.size { path.at(k) == route.moves[k - 1] }
  prove arena.allows(path) by { unfold arena.allows(path) }
  unfold arena.is_limited_to(bound)
}

pub proof fn limit_is_upper_bound(arena: Arena, bound: Int) {
  require arena.is_limited_to(bound)
  claim is_upper_bound(arena.ice, arena.skater, bound)

  prove every route: Route {
    if is_legal_route(arena.ice, arena.skater, route.moves) { route.moves.size <= bound }
  } by {
    limit_holds(arena, bound, route)
  }
}
