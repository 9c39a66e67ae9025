// Floods the ice from the skaters, a whole bitboard at a time.
part of territory

// Who gets to each cell first. There's a territory for each skater, in the order they were listed.
pub data Race<width, height> { territories: List<Cells<width, height>>, tied: Cells<width, height> }

// Returns the number of cells that each skater gets to first.
pub simd fn Race.scores<width, height>(self) -> List<Int> {
  @territories.map(cells => cells.count())
}

// Floods outward from all the skaters together. A cell goes to the one that's nearest to it, or is
// tied if several are. Cells that skaters stand on count as cracked, even if `ice` has them.
pub simd fn race<width, height>(ice: Cells<width, height>, skaters: [Cell]) -> Race<width, height> {
  // No cell is awarded twice, or both awarded and tied.
  tested claim every index, cells in result.territories {
    cells.intersection(result.tied).is_empty()
      and result.territories[..index].all(earlier => cells.intersection(earlier).is_empty())
  }

  intact = ice.difference(Cells<width, height>.of(skaters))
  var floods = skaters.map(skater => Cells<width, height>.of([skater]))
  var unreached = intact
  loop {
    // A cell isn't closed until every flood has had its step, so their order can't matter.
    var arrivals = Cells<width, height>.empty()
    for edit flood in floods {
      front = flood.neighbors_in(unreached)
      flood = flood.union(front)
      arrivals = arrivals.union(front)
    }

    if arrivals.is_empty() { return award(floods, intact) }
    unreached = unreached.difference(arrivals)
  }
}

// Floods only overlap where they arrived in the same step, so those cells are the tied ones.
inline fn award<width, height>(
  take floods: List<Cells<width, height>>,
  intact: Cells<width, height>,
) -> Race<width, height> {
  var reached = Cells<width, height>.empty(), tied = Cells<width, height>.empty()
  for flood in floods {
    tied = tied.union(flood.intersection(reached))
    reached = reached.union(flood.intersection(intact))
  }

  won = reached.difference(tied)
  for edit flood in floods { flood = flood.intersection(won) }
  Race { territories: floods, tied }
}

// Returns the skater's score minus the rival's, in a race between just those two. It's quicker than
// `race`, so use it at the leaves of a search.
pub simd fn lead<width, height>(ice: Cells<width, height>, skater: Cell, rival: Cell) -> Int {
  require 0 <= skater.x < width, 0 <= skater.y < height
  require 0 <= rival.x < width, 0 <= rival.y < height
  claim never allocates

  var ours = Cells<width, height>.of([skater]), theirs = Cells<width, height>.of([rival])
  var unreached = ice.difference(ours.union(theirs))
  loop {
    our_front = ours.neighbors_in(unreached)
    their_front = theirs.neighbors_in(unreached)
    arrivals = our_front.union(their_front)

    // Each flood has the tied cells and one starting cell, so those cancel out.
    if arrivals.is_empty() { return ours.count() - theirs.count() }
    ours = ours.union(our_front)
    theirs = theirs.union(their_front)
    unreached = unreached.difference(arrivals)
  }
}

// Returns the ice that a skater could get to if nobody else moved, without its own cell.
pub simd fn reachable<width, height>(
  ice: Cells<width, height>,
  skater: Cell,
) -> Cells<width, height> {
  require 0 <= skater.x < width, 0 <= skater.y < height
  claim never allocates

  start = Cells<width, height>.only(skater)
  fill.filled(ice.union(start), start).difference(start)
}

// Whether no rival can get to any ice that the skater can, so that all that's left is to survive.
pub simd fn is_walled_in<width, height>(
  ice: Cells<width, height>,
  skater: Cell,
  rivals: [Cell],
) -> Bool {
  require 0 <= skater.x < width, 0 <= skater.y < height
  claim never allocates

  start = Cells<width, height>.only(skater)
  var others = Cells<width, height>.empty()
  for rival in rivals { others = others.union(Cells<width, height>.only(rival)) }
  intact = ice.difference(others).difference(start)
  var reached = copy start
  not fill.fill_to(others.neighbors_in(intact), intact.union(start), edit reached)
}
