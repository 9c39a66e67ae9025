// Floods the ice from the skaters, a whole bitboard at a time.
part of territory

// Who gets to each cell first. There's a territory for each skater, in the order they were listed.
pub data Race<width, height> { territories: List<Cells<width, height>>, tied: Cells<width, height> }

// Returns the number of cells that each skater gets to first.
pub simd fn Race.scores<width, height>(self) -> List<Int> {
  @territories.map(cells => cells.count())
}

// Floods outward from all the skaters together. A cell goes to the one that's nearest to it, or is
// tied if several are. Cells that skaters stand on count as cracked, even if `ice` has them.
pub simd fn race<width, height>(ice: Cells<width, height>, skaters: [Cell]) -> Race<width, height> {
  require width > 0, height > 0

  // No cell is awarded twice, or both awarded and tied.
  tested claim every index, cells in result.territories {
    cells.intersection(result.tied).is_empty()
      and result.territories[..index].all(earlier => cells.intersection(earlier).is_empty())
  }

  if skaters is [skater, rival] {
    (ours, theirs) = racing.race_two(ice, skater, rival)
    return Race {
      territories: [ours.difference(theirs), theirs.difference(ours)],
      tied: ours.intersection(theirs),
    }
  }

  award(racing.race_many(ice, skaters))
}

// Floods only overlap where they arrived in the same step, so those cells are the tied ones.
inline fn award<width, height>(take floods: List<Cells<width, height>>) -> Race<width, height> {
  var reached = Cells<width, height>.empty(), tied = Cells<width, height>.empty()
  for flood in floods {
    tied = tied.union(flood.intersection(reached))
    reached = reached.union(flood)
  }

  for edit flood in floods { flood = flood.difference(tied) }
  Race { territories: floods, tied }
}

// Returns the skater's score minus the rival's, in a race between just those two. It's quicker than
// `race`, so use it at the leaves of a search.
pub simd fn lead<width, height>(ice: Cells<width, height>, skater: Cell, rival: Cell) -> Int {
  require 0 <= skater.x < width, 0 <= skater.y < height
  require 0 <= rival.x < width, 0 <= rival.y < height
  claim never allocates

  // Each flood has the tied cells, so those cancel out.
  (ours, theirs) = racing.race_two(ice, skater, rival)
  ours.count() - theirs.count()
}

// Returns the ice that a skater could get to if nobody else moved, without its own cell.
pub simd fn reachable<width, height>(
  ice: Cells<width, height>,
  skater: Cell,
) -> Cells<width, height> {
  require 0 <= skater.x < width, 0 <= skater.y < height
  claim never allocates
  claim every point: Point {
    result.holds(point) == (distance(ice.points(), [point_of(skater)], point) > 0)
  }

  start = Cells<width, height>.only(skater)
  open = ice.union(start)
  prove every point: Point {
    (can_reach(open.points(), start.points(), point) and not start.holds(point))
      == (distance(ice.points(), [point_of(skater)], point) > 0)
  } by {
    same_distance(open.points(), start.points(), ice.points(), [point_of(skater)], point)
    distance_at(open.points(), start.points(), point)
  }

  fill.filled(open, start).difference(start)
}

// Whether no rival can get to any ice that the skater can, so that all that's left is to survive.
pub simd fn is_walled_in<width, height>(
  ice: Cells<width, height>,
  skater: Cell,
  rivals: [Cell],
) -> Bool {
  require 0 <= skater.x < width, 0 <= skater.y < height
  claim never allocates

  start = Cells<width, height>.only(skater)
  var others = Cells<width, height>.empty()
  for rival in rivals { others = others.union(Cells<width, height>.only(rival)) }
  intact = ice.difference(others).difference(start)
  var reached = copy start
  not fill.fill_to(others.neighbors_in(intact), intact.union(start), edit reached)
}
