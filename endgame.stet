// A search in progress, and the step that takes it further.
//
// It tries routes depth first, and drops a move once the bound from there shows that it can't beat
// the best route so far. The moves that are still to be tried give the limit, so it can stop at any
// point.
part of territory

// Trying a choice counts as visiting this many cells, even if it's dropped.
const work_per_choice = 4

// The explorer never sees the best route, so a longer one can only drop choices, and can't change
// their order or their cost. That's why a plan never sets a search back.
type Endgame<width, height> { explorer: Explorer<width, height>, best: List<Cell>, work: i128 }

fn Endgame.new<width, height>(
  ice: Cells<width, height>,
  skater: Cell,
  take route: List<Cell>,
  bound: Int,
) -> Endgame<width, height> {
  require 0 <= skater.x < width, 0 <= skater.y < height
  proved require is_legal_route(ice.members(), point_of(skater), points_of(route)),
    is_dead_end(ice.members(), point_of(skater), points_of(route)),
    is_upper_bound(ice.members(), point_of(skater), bound)
  claim result.is_sound(),
    result.explorer.pocket.ice == ice.members(),
    result.explorer.pocket.skater == point_of(skater)
  claim result.best == route, every choice in result.explorer.choices { choice.limit <= bound }

  // Nothing else depends on the route.
  claim Explorer.new(ice, skater) returns _, Explorer.new(ice, skater).branched(bound) returns _
  claim identical(result.explorer, Explorer.new(ice, skater).branched(bound).0),
    result.work == Explorer.new(ice, skater).branched(bound).1

  spec first = Explorer.new(ice, skater)
  proof bound_limits_paths(first.pocket, first.trail, bound)
  (explorer, work) = Explorer.new(ice, skater).branched(bound)
  proof branching_is_sound(first, explorer, route.size, bound)
  Endgame { explorer, best: route, work }
}

// A route that beats the best has to start with one of the choices.
fn Endgame.limit<width, height>(self) -> Int {
  claim result >= @best.size, every choice in @explorer.choices { choice.limit <= result }
  claim result == @best.size or any choice in @explorer.choices { choice.limit == result }

  var limit = @best.size
  for choice in @explorer.choices { limit = max(limit, choice.limit) }
  limit
}

// Tries the next choice. This and the explorer's steps return the new state, since a claim can't
// call a method that edits.
fn Endgame.advanced<width, height>(take self) -> Endgame<width, height> {
  require not @explorer.choices.is_empty()
  proved require @is_sound(), @work < 1 << 100
  claim result.is_sound(), result.explorer.pocket == old @explorer.pocket
  claim result.is_no_worse_than(old self), result.work > old @work, result.comes_after(old self)

  spec before = @explorer
  spec (earlier, choice) =
    (before.choices[..before.choices.size - 1], before.choices[before.choices.size - 1])
  prove before.choices == earlier + [choice]
  limit = @explorer.choices[@explorer.choices.size - 1].limit
  @work += work_per_choice
  if limit <= @best.size {
    @explorer.choices.truncate(@explorer.choices.size - 1)
    proof dropping_loses_nothing(before.pocket, before.trail, earlier, choice, @best.size)
    return self
  }

  @explorer = (take @explorer).moved()
  spec moved = @explorer
  proof moving_loses_nothing(before.pocket, before.trail, earlier, choice, @best.size, moved.trail)
  proof moving_keeps_limits(before.pocket, before.trail, earlier, choice, moved.trail)
  (explorer, work) = (take @explorer).branched(limit)
  @explorer = explorer
  @work += work
  proof branching_is_sound(moved, @explorer, @best.size, limit)

  // If there's no move, the trail is a whole route.
  trail = @explorer.trail
  if trail.size - 1 > @best.size and not @explorer.grid.has_open_neighbor(trail[trail.size - 1]) {
    @best = trail[1..].map(place => cell_at(place, width))
    @work += trail.size
    spec pocket = before.pocket
    prove every k in 0..@best.size {
      points_of(@best)[k] == pocket.course.layout.point_at(trail[k + 1])
    }

    proof path_is_legal(pocket.course, trail, pocket.ice, points_of(@best))
    proof path_is_stuck(pocket.course, moved.grid.marks, trail, pocket.ice, points_of(@best))
  }

  self
}
