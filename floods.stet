// Floods the ice from the skaters, a whole bitboard at a time.
part of territory

// Who gets to each cell first. There's a territory for each skater, in the order they were listed.
pub data Race<width, height> { territories: List<Cells<width, height>>, tied: Cells<width, height> }

// Returns the number of cells that each skater gets to first.
pub simd fn Race.scores<width, height>(self) -> List<Int> {
  @territories.map(cells => cells.count())
}

// Floods outward from all the skaters together. A cell goes to the one that's nearest to it, or is
// tied if several are. Cells that skaters stand on count as cracked, even if `ice` has them.
pub simd fn race<width, height>(ice: Cells<width, height>, skaters: [Cell]) -> Race<width, height> {
  require width > 0, height > 0
  claim never panics except [Cell.check_is_on_rink, "deep recursion"]
  claim terminates
  claim before Cell.check_is_on_rink(cell, columns, rows) {
    skaters.has(cell) and columns == width and rows == height
  }

  spec starts = points_of(skaters)
  spec rink = intact_ice(ice.points(), starts)
  claim result.territories.size == skaters.size

  // A cell is a skater's exactly if it can get there in fewer moves than each of the others.
  claim every index in 0..skaters.size, point: Point {
    if ice.is_tidy() {
      result.territories[index].holds(point) == gets_first(rink, starts, index, point)
    }
  } by {
    nearest_decides(rink, starts, point)
  }

  // It's tied exactly if someone can get there, and nobody gets there first.
  claim every point: Point {
    if ice.is_tidy() { result.tied.holds(point) == is_tie(rink, starts, point) }
  } by {
    nearest_decides(rink, starts, point)
  }

  // No cell is awarded twice, or both awarded and tied.
  claim every index in 0..skaters.size, earlier in 0..index, point: Point {
    not (result.territories[index].holds(point) and result.territories[earlier].holds(point))
  }

  claim every index in 0..skaters.size, point: Point {
    not (result.territories[index].holds(point) and result.tied.holds(point))
  }

  if skaters is [skater, rival] {
    skater.check_is_on_rink(width, height)
    rival.check_is_on_rink(width, height)
    (ours, theirs) = racing.race_two(ice, skater, rival)
    prove starts == [point_of(skater), point_of(rival)]
    return Race {
      territories: [ours.difference(theirs), theirs.difference(ours)],
      tied: ours.intersection(theirs),
    }
  }

  award(racing.race_many(ice, skaters))
}

// Floods only overlap where they arrived in the same step, so those cells are the tied ones.
inline fn award<width, height>(take floods: List<Cells<width, height>>) -> Race<width, height> {
  claim result.territories.size == floods.size
  claim every point: Point {
    result.tied.holds(point) == is_in_two(floods, floods.size, point)
  }

  claim every index in 0..floods.size, point: Point {
    result.territories[index].holds(point)
      == (floods[index].holds(point) and not result.tied.holds(point))
  }

  var reached = Cells<width, height>.empty(), tied = Cells<width, height>.empty()
  for index, flood in floods {
    invariant every point: Point {
      reached.holds(point) == any k in 0..index { floods[k].holds(point) }
    }

    tied = tied.union(flood.intersection(reached))
    reached = reached.union(flood)
  }

  spec whole = floods
  for index, edit flood in floods {
    invariant every k in 0..index, point: Point {
      floods[k].holds(point) == (whole[k].holds(point) and not tied.holds(point))
    }

    flood = flood.difference(tied)
  }

  Race { territories: floods, tied }
}

// Whether two of the first `count` floods have a cell.
spec fn is_in_two<width, height>(floods: [Cells<width, height>], count: Int, point: Point) -> Bool {
  require count <= floods.size

  any later in 0..count, earlier in 0..later {
    floods[later].holds(point) and floods[earlier].holds(point)
  }
}

// Returns the skater's score minus the rival's, in a race between just those two. It's quicker than
// `race`, so use it at the leaves of a search.
pub simd fn lead<width, height>(ice: Cells<width, height>, skater: Cell, rival: Cell) -> Int {
  require 0 <= skater.x < width, 0 <= skater.y < height
  require 0 <= rival.x < width, 0 <= rival.y < height
  claim never panics except ["deep recursion"]
  claim terminates
  claim never allocates

  // Each flood has the tied cells, so those cancel out.
  (ours, theirs) = racing.race_two(ice, skater, rival)
  ours.count() - theirs.count()
}

// Returns the ice that a skater could get to if nobody else moved, without its own cell.
pub simd fn reachable<width, height>(
  ice: Cells<width, height>,
  skater: Cell,
) -> Cells<width, height> {
  require 0 <= skater.x < width, 0 <= skater.y < height
  claim never panics except ["deep recursion"]
  claim terminates
  claim never allocates
  claim every point: Point {
    result.holds(point) == (distance(ice.points(), [point_of(skater)], point) > 0)
  }

  start = Cells<width, height>.only(skater)
  passable = ice.union(start)
  prove every point: Point {
    (can_reach(passable.points(), start.points(), point) and not start.holds(point))
      == (distance(ice.points(), [point_of(skater)], point) > 0)
  } by {
    same_distance(passable.points(), start.points(), ice.points(), [point_of(skater)], point)
    distance_at(passable.points(), start.points(), point)
  }

  fill.filled(passable, start).difference(start)
}

// Whether no rival can get to any ice that the skater can, so that all that's left is to survive.
pub simd fn is_walled_in<width, height>(
  ice: Cells<width, height>,
  skater: Cell,
  rivals: [Cell],
) -> Bool {
  require 0 <= skater.x < width, 0 <= skater.y < height
  claim never panics except [Cell.check_is_on_rink, "deep recursion"]
  claim terminates
  claim never allocates
  claim before Cell.check_is_on_rink(cell, columns, rows) {
    rivals.has(cell) and columns == width and rows == height
  }

  spec rink = intact_ice(ice.points(), [point_of(skater)] + points_of(rivals))
  claim result == every point: Point {
    not (distance(rink, [point_of(skater)], point) > 0
      and distance(rink, points_of(rivals), point) > 0)
  }

  start = Cells<width, height>.only(skater)
  var others = Cells<width, height>.empty()
  for index, rival in rivals {
    invariant every point: Point { others.holds(point) == points_of(rivals)[..index].has(point) }

    rival.check_is_on_rink(width, height)
    others = others.union(Cells<width, height>.only(rival))
  }

  intact = ice.difference(others).difference(start)
  var reached = copy start
  (targets, passable) = (others.neighbors_in(intact), intact.union(start))
  prove every point: Point {
    distance(passable.points(), start.points(), point) == distance(rink, [point_of(skater)], point)
  } by {
    same_distance(passable.points(), start.points(), rink, [point_of(skater)], point)
  }

  prove every point: Point {
    targets.holds(point) == (distance(rink, points_of(rivals), point) == 1)
  } by {
    first_move(rink, points_of(rivals), point)
  }

  proof floods_meet(rink, point_of(skater), points_of(rivals))
  not fill.fill_to(targets, passable, edit reached)
}
