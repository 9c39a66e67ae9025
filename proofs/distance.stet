// How far a cell is from the skaters, for claims to use. Nothing here knows about bitboards.
import ./point { Point }

// Whether a skater on one of `starts` can get to `to` in at most this many moves over `ice`.
pub spec fn is_within(ice: [Point], starts: [Point], to: Point, moves: Int) -> Bool {
  decreases moves

  if moves < 0 { return false }
  starts.has(to)
    or (ice.has(to)
      and (is_within(ice, starts, to.left(), moves - 1)
        or is_within(ice, starts, to.right(), moves - 1)
        or is_within(ice, starts, to.above(), moves - 1)
        or is_within(ice, starts, to.below(), moves - 1)))
}

spec fn fewest_up_to(ice: [Point], starts: [Point], to: Point, most: Int) -> Int {
  decreases most + 1
  claim -1 <= result <= max(most, -1)
  claim every moves in 0..most + 1 {
    is_within(ice, starts, to, moves) == (0 <= result <= moves)
  } by {
    more_moves(ice, starts, to, moves - 1)
  }

  if most < 0 { return -1 }
  fewer = fewest_up_to(ice, starts, to, most - 1)
  if fewer >= 0 { fewer } else if is_within(ice, starts, to, most) { most } else { -1 }
}

proof fn more_moves(ice: [Point], starts: [Point], to: Point, moves: Int) {
  decreases moves + 1
  claim if is_within(ice, starts, to, moves) { is_within(ice, starts, to, moves + 1) }

  if moves >= 0 {
    more_moves(ice, starts, to.left(), moves - 1)
    more_moves(ice, starts, to.right(), moves - 1)
    more_moves(ice, starts, to.above(), moves - 1)
    more_moves(ice, starts, to.below(), moves - 1)
  }
}

// A shortest way has a different cell for each move, so it's no longer than the ice is large.
proof fn shortest_fits(ice: [Point], starts: [Point], to: Point, moves: Int) {
  require is_within(ice, starts, to, moves), not is_within(ice, starts, to, moves - 1)
  decreases moves
  claim moves <= ice.count(point => is_within(ice, starts, point, moves))

  if moves > 0 {
    before = if is_within(ice, starts, to.left(), moves - 1) {
      to.left()
    } else if is_within(ice, starts, to.right(), moves - 1) {
      to.right()
    } else if is_within(ice, starts, to.above(), moves - 1) {
      to.above()
    } else {
      to.below()
    }

    shortest_fits(ice, starts, before, moves - 1)
    prove every point in ice {
      if is_within(ice, starts, point, moves - 1) { is_within(ice, starts, point, moves) }
    } by {
      more_moves(ice, starts, point, moves - 1)
    }
  }
}

// The fewest moves to a cell from any of `starts`, or -1 if there's no way.
pub spec fn distance(ice: [Point], starts: [Point], to: Point) -> Int {
  opaque

  claim -1 <= result <= ice.size

  fewest_up_to(ice, starts, to, ice.size)
}

pub proof fn distance_is_fewest(ice: [Point], starts: [Point], to: Point, moves: Int) {
  decreases moves + 1
  claim is_within(ice, starts, to, moves) == (0 <= distance(ice, starts, to) <= moves)

  if moves > ice.size {
    distance_is_fewest(ice, starts, to, moves - 1)
    if is_within(ice, starts, to, moves) and not is_within(ice, starts, to, moves - 1) {
      shortest_fits(ice, starts, to, moves)
    }
  }
}

// Whether `to` is at most one move further than `from`, if there's a way to that.
pub spec fn follows(to: Int, from: Int) -> Bool { from < 0 or 0 <= to <= from + 1 }

// How a cell's distance depends on its neighbors'. This is all that the proofs need to know of it.
pub proof fn distance_at(ice: [Point], starts: [Point], to: Point) {
  spec here = distance(ice, starts, to)
  spec left = distance(ice, starts, to.left())
  spec right = distance(ice, starts, to.right())
  spec above = distance(ice, starts, to.above())
  spec below = distance(ice, starts, to.below())
  claim (here == 0) == starts.has(to)
  claim if here > 0 { ice.has(to) }
  claim if here > 0 {
    left == here - 1 or right == here - 1 or above == here - 1 or below == here - 1
  }

  claim if ice.has(to) {
    follows(here, left) and follows(here, right) and follows(here, above) and follows(here, below)
  }

  distance_is_fewest(ice, starts, to, 0)
  distance_is_fewest(ice, starts, to, here)
  one_more_move(ice, starts, to, to.left())
  one_more_move(ice, starts, to, to.right())
  one_more_move(ice, starts, to, to.above())
  one_more_move(ice, starts, to, to.below())
}

proof fn one_more_move(ice: [Point], starts: [Point], to: Point, from: Point) {
  require from == to.left() or from == to.right() or from == to.above() or from == to.below()

  spec here = distance(ice, starts, to)
  spec there = distance(ice, starts, from)
  claim if ice.has(to) { follows(here, there) }
  claim if ice.has(to) and is_within(ice, starts, from, here - 1) { there == here - 1 }

  distance_is_fewest(ice, starts, to, there + 1)
}

pub spec fn can_reach(ice: [Point], starts: [Point], to: Point) -> Bool {
  distance(ice, starts, to) >= 0
}

// A set that has the starts, and that no move leads out of, has every cell that can be reached.
pub proof fn closed_set_has(ice: [Point], starts: [Point], set: [Point], to: Point) {
  require every point: Point {
    if starts.has(point) { set.has(point) }
  }

  require every point: Point {
    if ice.has(point) and touches(set, point) { set.has(point) }
  }

  decreases distance(ice, starts, to) + 1
  claim if can_reach(ice, starts, to) { set.has(to) }

  if distance(ice, starts, to) > 0 { closed_set_has(ice, starts, set, step_back(ice, starts, to)) }
}

pub spec fn touches(set: [Point], point: Point) -> Bool {
  set.has(point.left())
    or set.has(point.right())
    or set.has(point.above())
    or set.has(point.below())
}

// The cell before this one on a shortest way to it.
pub spec fn step_back(ice: [Point], starts: [Point], to: Point) -> Point {
  opaque

  claim result == to.left() or result == to.right() or result == to.above() or result == to.below()
  claim if distance(ice, starts, to) > 0 {
    distance(ice, starts, result) == distance(ice, starts, to) - 1
  } by {
    distance_at(ice, starts, to)
  }

  before = distance(ice, starts, to) - 1
  if distance(ice, starts, to.left()) == before { return to.left() }
  if distance(ice, starts, to.right()) == before { return to.right() }
  if distance(ice, starts, to.above()) == before { to.above() } else { to.below() }
}

// Distances don't depend on the order of the lists, or on whether the starts are on the ice.
pub proof fn same_distance(
  ice: [Point],
  starts: [Point],
  other_ice: [Point],
  other_starts: [Point],
  to: Point,
) {
  require every point: Point { starts.has(point) == other_starts.has(point) }
  require every point: Point { starts.has(point) or ice.has(point) == other_ice.has(point) }
  claim distance(ice, starts, to) == distance(other_ice, other_starts, to)

  one = distance(ice, starts, to)
  other = distance(other_ice, other_starts, to)
  same_ways(ice, starts, other_ice, other_starts, to, one)
  same_ways(ice, starts, other_ice, other_starts, to, other)
  distance_is_fewest(ice, starts, to, one)
}

proof fn same_ways(
  ice: [Point],
  starts: [Point],
  other_ice: [Point],
  other_starts: [Point],
  to: Point,
  moves: Int,
) {
  require every point: Point { starts.has(point) == other_starts.has(point) }
  require every point: Point { starts.has(point) or ice.has(point) == other_ice.has(point) }
  decreases moves + 1
  claim is_within(ice, starts, to, moves) == is_within(other_ice, other_starts, to, moves)

  if moves >= 0 {
    same_ways(ice, starts, other_ice, other_starts, to.left(), moves - 1)
    same_ways(ice, starts, other_ice, other_starts, to.right(), moves - 1)
    same_ways(ice, starts, other_ice, other_starts, to.above(), moves - 1)
    same_ways(ice, starts, other_ice, other_starts, to.below(), moves - 1)
  }
}

// The ice that's left once the skaters' own cells have cracked.
pub spec fn intact_ice(ice: [Point], skaters: [Point]) -> [Point] {
  opaque

  claim every point: Point {
    result.has(point) == (ice.has(point) and not skaters.has(point))
  }

  ice.filter(point => not skaters.has(point))
}

// Whether a skater can get to a cell, and none of the others can get there sooner.
pub spec fn is_nearest(ice: [Point], skaters: [Point], skater: Point, to: Point) -> Bool {
  can_reach(ice, [skater], to) and distance(ice, [skater], to) == distance(ice, skaters, to)
}

// No skater is nearer to a cell than all of them together.
pub proof fn none_is_nearer(ice: [Point], skaters: [Point], skater: Point, to: Point) {
  require skaters.has(skater)

  spec alone = distance(ice, [skater], to)

  decreases distance(ice, [skater], to) + 1

  claim if alone >= 0 { 0 <= distance(ice, skaters, to) <= alone }

  if alone > 0 {
    none_is_nearer(ice, skaters, skater, step_back(ice, [skater], to))
  }
}

// The start of a shortest way to a cell.
pub spec fn origin(ice: [Point], skaters: [Point], to: Point) -> Point {
  opaque

  decreases distance(ice, skaters, to) + 1

  if distance(ice, skaters, to) > 0 {
    origin(ice, skaters, step_back(ice, skaters, to))
  } else {
    to
  }
}

pub proof fn one_is_nearest(ice: [Point], skaters: [Point], to: Point) {
  spec skater = origin(ice, skaters, to)

  decreases distance(ice, skaters, to) + 1

  claim if can_reach(ice, skaters, to) {
    skaters.has(skater) and is_nearest(ice, skaters, skater, to)
  }

  if distance(ice, skaters, to) > 0 { one_is_nearest(ice, skaters, step_back(ice, skaters, to)) }
  distance_at(ice, [skater], to)
  distance_at(ice, skaters, to)
  if skaters.has(skater) { none_is_nearer(ice, skaters, skater, to) }
}

// Each move changes the color of a skater's cell.
pub proof fn moves_change_shade(ice: [Point], skater: Point, to: Point) {
  spec moves = distance(ice, [skater], to)

  decreases distance(ice, [skater], to) + 1

  claim if moves >= 0 { to.shade() == (skater.shade() + moves).floor_mod(2) }

  if moves > 0 {
    moves_change_shade(ice, skater, step_back(ice, [skater], to))
  }
}
