// Why a race of any number of skaters finds the cells that each is nearest to: after each step, a
// flood has just those of them that are no more moves away than there have been steps.
part of racing

// A race after `time` steps. `ice` doesn't have the skaters' cells.
spec data Crowd { ice: [Point], skaters: [Point], time: Int }

spec fn Crowd.next(self) -> Crowd { Crowd { ..self, time: @time + 1 } }

spec fn Crowd.leads_at(self, index: Int, point: Point) -> Bool {
  0 <= index < @skaters.size and is_nearest(@ice, @skaters, @skaters[index], point)
}

spec fn Crowd.has_taken(self, index: Int, point: Point) -> Bool {
  @leads_at(index, point) and distance(@ice, @skaters, point) <= @time
}

spec fn Crowd.just_took(self, index: Int, point: Point) -> Bool {
  @leads_at(index, point) and distance(@ice, @skaters, point) == @time
}

// Whether one of the first `count` skaters took a cell in the last step.
spec fn Crowd.any_just_took(self, count: Int, point: Point) -> Bool {
  decreases count

  count > 0 and (@just_took(count - 1, point) or @any_just_took(count - 1, point))
}

spec fn Crowd.is_unreached(self, point: Point) -> Bool {
  @ice.has(point) and not (0 <= distance(@ice, @skaters, point) <= @time)
}

// Whether a flood has all that it will ever take.
spec fn Crowd.is_over(self, index: Int) -> Bool {
  every point: Point {
    if @leads_at(index, point) { distance(@ice, @skaters, point) <= @time }
  }
}

spec fn Crowd.has_flood<width, height>(
  self,
  index: Int,
  flood: Cells<width, height>,
  runner: Runner,
) -> Bool {
  if not (0 <= index < @skaters.size) { return not runner.is_growing }
  runner.start.shade() == @skaters[index].shade()
    and (runner.is_growing or @is_over(index))
    and every point: Point { flood.holds(point) == @has_taken(index, point) }
}

spec fn Crowd.matches<width, height>(
  self,
  floods: [Cells<width, height>],
  runners: [Runner],
  unreached: Cells<width, height>,
) -> Bool {
  @time >= 0
    and @skaters.size <= floods.size
    and floods.size == runners.size
    and (every index in 0..floods.size { @has_flood(index, floods[index], runners[index]) })
    and every point: Point { unreached.holds(point) == @is_unreached(point) }
}

spec fn is_step<width, height>(
  flood: Cells<width, height>,
  open: Cells<width, height>,
  to: Color,
  point: Point,
) -> Bool {
  opaque

  point.shade() == to.shade() and open.holds(point) and flood.touches(point)
}

proof fn crowd_starts(crowd: Crowd) {
  require crowd.time == 0
  claim every index in 0..crowd.skaters.size, point: Point {
    crowd.has_taken(index, point) == (point == crowd.skaters[index])
  }

  claim every point: Point {
    crowd.is_unreached(point) == (crowd.ice.has(point) and not crowd.skaters.has(point))
  }
}

// If a skater is nearest to a cell, it's nearest to the one that it comes from too.
proof fn leads_all_the_way(crowd: Crowd, index: Int, point: Point) {
  require 0 <= index < crowd.skaters.size

  spec before = step_back(crowd.ice, [crowd.skaters[index]], point)
  spec moves = distance(crowd.ice, crowd.skaters, point)
  claim if crowd.leads_at(index, point) and moves > 0 {
    crowd.ice.has(point)
      and crowd.leads_at(index, before)
      and distance(crowd.ice, crowd.skaters, before) == moves - 1
  }

  distance_at(crowd.ice, crowd.skaters, point)
  none_is_nearer(crowd.ice, crowd.skaters, crowd.skaters[index], before)
}

proof fn crowd_step<width, height>(
  crowd: Crowd,
  index: Int,
  flood: Cells<width, height>,
  runner: Runner,
  open: Cells<width, height>,
  to: Color,
) {
  require crowd.time >= 0, crowd.has_flood(index, flood, runner), runner.is_growing
  require every point: Point { open.holds(point) == crowd.is_unreached(point) }
  require to.shade() == (runner.start.shade() + crowd.time + 1).floor_mod(2)
  claim every point: Point {
    is_step(flood, open, to, point) == crowd.next().just_took(index, point)
  } by {
    leads_all_the_way(crowd, index, point)
    moves_change_shade(crowd.ice, crowd.skaters[index], point)
    none_is_nearer(crowd.ice, crowd.skaters, crowd.skaters[index], point)
    distance_at(crowd.ice, [crowd.skaters[index]], point)
  }
}

// If a runner's next step takes nothing, no later one will.
proof fn runner_stops(crowd: Crowd, index: Int) {
  require crowd.time >= 0, 0 <= index < crowd.skaters.size
  require every point: Point { not crowd.next().just_took(index, point) }
  claim every point: Point {
    if crowd.leads_at(index, point) { crowd.has_taken(index, point) }
  } by {
    none_further(crowd, index, point)
  }
}

proof fn none_further(crowd: Crowd, index: Int, point: Point) {
  require crowd.time >= 0, 0 <= index < crowd.skaters.size
  require every other: Point { not crowd.next().just_took(index, other) }
  decreases distance(crowd.ice, [crowd.skaters[index]], point) + 1
  claim if crowd.leads_at(index, point) { crowd.has_taken(index, point) }

  skater = crowd.skaters[index]
  if distance(crowd.ice, [skater], point) > 0 {
    none_further(crowd, index, step_back(crowd.ice, [skater], point))
  }

  leads_all_the_way(crowd, index, point)
}

proof fn someone_takes(crowd: Crowd, count: Int, point: Point) {
  require count >= crowd.skaters.size, crowd.time >= 0
  claim crowd.any_just_took(count, point)
    == (distance(crowd.ice, crowd.skaters, point) == crowd.time)

  one_is_nearest(crowd.ice, crowd.skaters, point)
}

proof fn two_count_twice(runners: [Runner], one: Int, other: Int) {
  require 0 <= one < runners.size, 0 <= other < runners.size
  claim if one != other and runners[one].is_growing and runners[other].is_growing {
    runners.count(runner => runner.is_growing) > 1
  }
}

// Once the others have stopped, the last runner is nearest to all that's left.
proof fn last_takes_rest<width, height>(
  crowd: Crowd,
  floods: [Cells<width, height>],
  runners: [Runner],
  unreached: Cells<width, height>,
  last: Int,
  point: Point,
) {
  require crowd.matches(floods, runners, unreached), 0 <= last < crowd.skaters.size
  require every index in 0..runners.size { index == last or not runners[index].is_growing }
  claim (floods[last].holds(point)
      or (unreached.holds(point) and can_reach(crowd.ice, crowd.skaters, point)))
    == crowd.leads_at(last, point)
  claim can_finish_at(floods[last], unreached, crowd.ice, crowd.skaters, point)

  one_is_nearest(crowd.ice, crowd.skaters, point)

  leads_all_the_way(crowd, last, point)
  distance_at(crowd.ice, crowd.skaters, step_back(crowd.ice, crowd.skaters, point))
}
