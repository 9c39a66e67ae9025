// Says who has won, once two skaters are walled off from each other.
part of territory

// It's `contested` while the two can reach some of the same ice, and `undecided` if the searches
// haven't got far enough to tell.
pub type Verdict = contested | win | loss | draw | undecided

internal spec fn Verdict.is_true_of(self, ice: [Point], skater: Point, rival: Point) -> Bool {
  rink = intact_ice(ice, [skater, rival])
  match self {
    :win => outlasts(rink, skater, rival)
    :loss => outlasts(rink, rival, skater)
    :draw => not outlasts(rink, skater, rival) and not outlasts(rink, rival, skater)
    :contested | :undecided => true
  }
}

// Whoever can make more moves wins. Each skater's search gets the whole effort. Both of their cells
// count as cracked, even if `ice` has them.
pub fn verdict<width, height>(
  ice: Cells<width, height>,
  skater: Cell,
  rival: Cell,
  effort: Effort,
) -> Verdict {
  require 0 <= skater.x < width, 0 <= skater.y < height
  require 0 <= rival.x < width, 0 <= rival.y < height
  claim never panics except [Cell.check_is_on_rink, "deep recursion"]
  claim terminates
  claim (result is :contested) == not is_walled_in(ice, skater, [rival])
  claim result.is_true_of(ice.members(), point_of(skater), point_of(rival))

  if not is_walled_in(ice, skater, [rival]) { return :contested }

  // More effort can't change a verdict that's decided.
  quick = verdict_at(ice, skater, rival, 0)
  if effort == 0 or quick is not :undecided { return quick }
  verdict_at(ice, skater, rival, effort)
}

fn verdict_at<width, height>(
  ice: Cells<width, height>,
  skater: Cell,
  rival: Cell,
  effort: Effort,
) -> Verdict {
  require 0 <= skater.x < width, 0 <= skater.y < height
  require 0 <= rival.x < width, 0 <= rival.y < height
  claim result.is_true_of(ice.members(), point_of(skater), point_of(rival)),
    result is not :contested

  intact = without_skaters(ice, skater, rival)
  (ours, theirs) = (search_route(intact, skater, effort), search_route(intact, rival, effort))
  spec rink = intact_ice(ice.members(), [point_of(skater), point_of(rival)])
  proof searches_compare(rink, intact.members(), point_of(skater), point_of(rival), ours, theirs)
  proof searches_compare(rink, intact.members(), point_of(rival), point_of(skater), theirs, ours)
  if ours.route.size > theirs.limit { return :win }
  if theirs.route.size > ours.limit { return :loss }

  // If both are the longest, they're equally long, or one would have won.
  if ours.is_known_longest() and theirs.is_known_longest() { :draw } else { :undecided }
}

internal fn without_skaters<width, height>(
  ice: Cells<width, height>,
  skater: Cell,
  rival: Cell,
) -> Cells<width, height> {
  var intact = copy ice
  intact.remove(skater)
  intact.remove(rival)
  intact
}
