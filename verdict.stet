// Says who has won, once two skaters are walled off from each other.
part of territory

// It's `contested` while the two can reach some of the same ice, and `undecided` if the searches
// haven't got far enough to tell.
pub type Verdict = contested | win | loss | draw | undecided

// Whoever can make more moves wins. Each skater's search gets the whole effort. Both of their cells
// count as cracked, even if `ice` has them.
pub fn verdict<width, height>(
  ice: Cells<width, height>,
  skater: Cell,
  rival: Cell,
  effort: Effort,
) -> Verdict {
  require 0 <= skater.x < width, 0 <= skater.y < height
  require 0 <= rival.x < width, 0 <= rival.y < height

  if not is_walled_in(ice, skater, [rival]) { return :contested }

  // More effort can't change a verdict that's decided.
  intact = ice.difference(Cells<width, height>.of([skater, rival]))
  quick = verdict_of(search_route(intact, skater, 0), search_route(intact, rival, 0))
  if effort == 0 or quick is not :undecided { return quick }
  verdict_of(search_route(intact, skater, effort), search_route(intact, rival, effort))
}

fn verdict_of(ours: SearchedRoute, theirs: SearchedRoute) -> Verdict {
  if ours.route.size > theirs.limit { return :win }
  if theirs.route.size > ours.limit { return :loss }

  // Neither is longer than the other, or it would have won.
  if ours.is_known_longest() and theirs.is_known_longest() { :draw } else { :undecided }
}
