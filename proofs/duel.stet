// Why a race of two finds the cells that each skater is nearest to.
//
// A skater on a light cell has a head start, so it's one move ahead of the clock. A flood takes
// just the cells that it comes to no later than the other by that clock, and head starts are undone
// last.
part of racing

// A race of two, as `skater` sees it after `time` steps. `ice` doesn't have the skaters' cells.
spec data Contest { ice: [Point], skater: Point, rival: Point, time: Int }

spec fn Contest.swapped(self) -> Contest { Contest { ..self, skater: @rival, rival: @skater } }
spec fn Contest.next(self) -> Contest { Contest { ..self, time: @time + 1 } }

spec fn Contest.is_valid(self) -> Bool {
  @time >= 0 and not @ice.has(@skater) and not @ice.has(@rival)
}

spec fn Contest.follows(self, earlier: Contest) -> Bool {
  self == Contest { ..earlier, time: @time } and @time >= earlier.time
}

spec fn Contest.fits_half_word(self) -> Bool {
  0 <= @skater.x < 30 and 0 <= @rival.x < 30 and every point: Point {
    if @ice.has(point) { 0 <= point.x < 30 }
  }
}

spec fn Contest.arrival(self, point: Point) -> Int {
  distance(@ice, [@skater], point) - @skater.shade()
}

// Whether the skater's flood will take this cell, sooner or later.
spec fn Contest.leads_at(self, point: Point) -> Bool {
  can_reach(@ice, [@skater], point)
    and (not can_reach(@ice, [@rival], point) or @arrival(point) <= @swapped().arrival(point))
}

spec fn Contest.has_taken(self, point: Point) -> Bool {
  @leads_at(point) and @arrival(point) <= @time
}

spec fn Contest.just_took(self, point: Point) -> Bool {
  @leads_at(point) and @arrival(point) == @time
}

spec fn Contest.is_unclaimed(self, point: Point) -> Bool {
  @ice.has(point) and not @has_taken(point)
}

// Whether the skater's flood has all that it will ever take.
spec fn Contest.is_over(self) -> Bool {
  every point: Point {
    if @leads_at(point) { @arrival(point) < @time }
  }
}

// Whether it's right for the skater's front to have this cell, or to lack it.
spec fn Contest.is_front(self, point: Point, is_in: Bool) -> Bool {
  if is_in { @has_taken(point) } else { not @just_took(point) }
}

spec fn Contest.has_front<width, height>(self, front: Half<width, height>, color: Color) -> Bool {
  @is_valid()
    and color.shade() == @time.floor_mod(2)
    and every point: Point { @is_front(point, front.holds(color, point)) }
}

spec fn Duel.has_claimed(self, contest: Contest) -> Bool {
  (every point: Point { @ours.unclaimed.holds(point) == contest.is_unclaimed(point) })
    and (every point: Point {
      @theirs.unclaimed.holds(point) == contest.swapped().is_unclaimed(point)
    })
}

spec fn Duel.is_at(self, contest: Contest, color: Color) -> Bool {
  @has_claimed(contest)
    and contest.has_front(@ours.front, color)
    and contest.swapped().has_front(@theirs.front, color)
}

// The fronts have taken a step, but haven't claimed their cells yet.
spec fn Duel.is_moving(self, contest: Contest, color: Color) -> Bool {
  contest.is_valid()
    and @has_claimed(contest)
    and contest.next().has_front(@ours.front, color)
    and contest.swapped().next().has_front(@theirs.front, color)
}

spec fn Duel.has_stopped(self, opening: Contest, ours_grew: Bool, theirs_grew: Bool) -> Bool {
  @contest.follows(opening)
    and @contest.time >= 1
    and @has_claimed(@contest)
    and not (ours_grew and theirs_grew)
    and (ours_grew or @contest.next().is_over())
    and (theirs_grew or @contest.swapped().next().is_over())
}

// The first half of each word has our front and the ice that's open to it, and the second has
// theirs.
spec fn is_packed<width, height>(
  fronts: Half<width, height>,
  open: Cells<width, height>,
  contest: Contest,
  color: Color,
) -> Bool {
  contest.is_valid()
    and contest.fits_half_word()
    and color.shade() == contest.time.floor_mod(2)
    and has_packed_fronts(fronts, contest, color)
    and (every point: Point {
      if point.x < 32 { open.holds(point) == contest.swapped().is_unclaimed(point) }
    })
    and (every point: Point {
      if 0 <= point.x < 32 {
        open.holds(point.in_second_half()) == contest.is_unclaimed(point)
      }
    })
}

spec fn has_packed_fronts<width, height>(
  fronts: Half<width, height>,
  contest: Contest,
  color: Color,
) -> Bool {
  (every point: Point {
    if 0 <= point.x < 32 { contest.is_front(point, fronts.holds(color, point)) }
  })
    and (every point: Point {
      if 0 <= point.x < 32 {
        contest.swapped().is_front(point, fronts.holds(color, point.in_second_half()))
      }
    })
}

proof fn stays_in_half(contest: Contest, point: Point) {
  require contest.fits_half_word()
  claim if can_reach(contest.ice, [contest.skater], point)
      or can_reach(contest.ice, [contest.rival], point) {
    0 <= point.x < 30
  }
}

proof fn packing_is_right<width, height>(
  duel: Duel<width, height>,
  fronts: Half<width, height>,
  open: Cells<width, height>,
) {
  require duel.is_at(duel.contest, :dark), duel.contest.fits_half_word()
  require fronts == duel.ours.front.beside(duel.theirs.front),
    open == duel.theirs.unclaimed.beside(duel.ours.unclaimed)
  claim is_packed(fronts, open, duel.contest, :dark)

  prove every point: Point {
    if point.x >= 32 {
      not duel.ours.front.holds(:dark, point) and not duel.theirs.front.holds(:dark, point)
    }
  } by {
    stays_in_half(duel.contest, point)
  }
}

// The spare columns after each half keep a step from crossing into the other.
proof fn packed_step<width, height>(
  before: Half<width, height>,
  after: Half<width, height>,
  open: Cells<width, height>,
  contest: Contest,
  to: Color,
) {
  require is_packed(before, open, contest, to.other())
  require every point: Point {
    after.holds(to, point) == (open.holds(point) and before.touches(to.other(), point))
  }

  spec from = to.other()
  claim every point: Point {
    if 0 <= point.x < 32 { contest.next().is_front(point, after.holds(to, point)) }
  } by {
    step_at(contest, point)
    stays_in_half(contest, point.left())
  }

  claim every point: Point {
    if 0 <= point.x < 32 {
      contest.swapped().next().is_front(point, after.holds(to, point.in_second_half()))
    }
  } by {
    step_at(contest.swapped(), point)
    stays_in_half(contest, point.left())
    stays_in_half(contest, point.in_second_half().left())
    if contest.ice.has(point) {
      prove contest.swapped()
        .is_front(point.left(), before.holds(from, point.in_second_half().left()))
      prove contest.swapped()
        .is_front(point.right(), before.holds(from, point.in_second_half().right()))
      prove contest.swapped()
        .is_front(point.above(), before.holds(from, point.in_second_half().above()))
      prove contest.swapped()
        .is_front(point.below(), before.holds(from, point.in_second_half().below()))
    }
  }
}

proof fn opening_at(contest: Contest, point: Point) {
  require contest.is_valid(), contest.time == 0

  spec is_next =
    contest.skater.shade() == 1 and contest.ice.has(point) and point.is_beside(contest.skater)
  claim contest.has_taken(point) == (point == contest.skater or is_next)
  claim contest.just_took(point)
    == if contest.skater.shade() == 0 { point == contest.skater } else { is_next }

  distance_at(contest.ice, [contest.skater], point)
  distance_at(contest.ice, [contest.rival], point)
  prove every other: Point {
    (distance(contest.ice, [contest.skater], other) == 0) == (other == contest.skater)
  }
}

// A step takes a cell if the flood touches it, and the other flood hasn't taken it already.
proof fn step_at(contest: Contest, point: Point) {
  require contest.is_valid()

  spec is_open = contest.swapped().is_unclaimed(point)
  claim if is_open
      and (contest.has_taken(point.left())
        or contest.has_taken(point.right())
        or contest.has_taken(point.above())
        or contest.has_taken(point.below())) {
    contest.next().has_taken(point)
  }

  claim if contest.next().just_took(point) {
    is_open
      and (contest.just_took(point.left())
        or contest.just_took(point.right())
        or contest.just_took(point.above())
        or contest.just_took(point.below()))
  }

  distance_at(contest.ice, [contest.skater], point)
  distance_at(contest.ice, [contest.rival], point)
}

// If the next step takes nothing, no later one will.
proof fn flood_stops(contest: Contest) {
  require contest.is_valid()
  claim if (every point: Point {
    not (contest.next().just_took(point) and contest.ice.has(point))
  }) {
    contest.next().is_over()
  }

  if every point: Point {
    not (contest.next().just_took(point) and contest.ice.has(point))
  } {
    prove every point: Point {
      if contest.leads_at(point) { contest.arrival(point) <= contest.time }
    } by {
      nothing_later(contest, point)
    }
  }
}

proof fn nothing_later(contest: Contest, point: Point) {
  require contest.is_valid()
  require every other: Point {
    not (contest.next().just_took(other) and contest.ice.has(other))
  }

  decreases distance(contest.ice, [contest.skater], point) + 1
  claim if contest.leads_at(point) { contest.arrival(point) <= contest.time }

  if distance(contest.ice, [contest.skater], point) > 0 {
    nothing_later(contest, step_back(contest.ice, [contest.skater], point))
  }

  distance_at(contest.ice, [contest.rival], point)
}

// Two skaters are as near to a cell as the nearer of them is.
proof fn nearer_of_two(ice: [Point], skater: Point, rival: Point, point: Point) {
  spec ours = distance(ice, [skater], point)
  spec theirs = distance(ice, [rival], point)
  claim distance(ice, [skater, rival], point)
    == if ours < 0 { theirs } else if theirs < 0 { ours } else { min(ours, theirs) }

  none_is_nearer(ice, [skater, rival], skater, point)
  none_is_nearer(ice, [skater, rival], rival, point)
  one_is_nearest(ice, [skater, rival], point)
}

// Leading by the clock is being nearest, except that a head start mustn't win a tie.
spec fn Contest.is_fair_at(self, point: Point) -> Bool {
  ours = distance(@ice, [@skater], point)
  theirs = distance(@ice, [@rival], point)
  (ours >= 0 and (theirs < 0 or ours <= theirs))
    == (@leads_at(point) and not (@skater.shade() > @rival.shade() and @swapped().leads_at(point)))
}

proof fn head_starts_cancel(contest: Contest, point: Point) {
  claim contest.is_fair_at(point), contest.swapped().is_fair_at(point)

  moves_change_shade(contest.ice, contest.skater, point)
}

// What a fill from `flood` needs at each cell, if it's to take the rest of the skaters' ice.
spec fn can_finish_at<width, height>(
  flood: Cells<width, height>,
  unreached: Cells<width, height>,
  ice: [Point],
  skaters: [Point],
  point: Point,
) -> Bool {
  (not flood.holds(point) or can_reach(ice, skaters, point))
    and (not unreached.holds(point) or ice.has(point))
    and (not (unreached.holds(point) and can_reach(ice, skaters, point))
      or flood.touches(point)
      or (distance(ice, skaters, point) > 0 and unreached.holds(step_back(ice, skaters, point))))
}

proof fn fill_can_finish(contest: Contest, point: Point) {
  spec skaters = [contest.skater, contest.rival]
  spec before = step_back(contest.ice, skaters, point)
  claim can_reach(contest.ice, skaters, point)
    == (contest.leads_at(point) or contest.swapped().leads_at(point))
  claim if contest.time >= 1
      and can_reach(contest.ice, skaters, point)
      and contest.is_unclaimed(point)
      and contest.swapped().is_unclaimed(point) {
    distance(contest.ice, skaters, point) > 1 and contest.ice.has(before)
  }

  nearer_of_two(contest.ice, contest.skater, contest.rival, point)
}

proof fn fill_finds_all<width, height>(
  flood: Cells<width, height>,
  unreached: Cells<width, height>,
  seeds: [Point],
  ice: [Point],
  skaters: [Point],
  point: Point,
) {
  require every other: Point { can_finish_at(flood, unreached, ice, skaters, other) }
  require every other: Point {
    seeds.has(other) == (unreached.holds(other) and flood.touches(other))
  }

  decreases distance(ice, skaters, point) + 1
  claim if unreached.holds(point) and can_reach(ice, skaters, point) {
    can_reach(unreached.points(), seeds, point)
  }

  if distance(ice, skaters, point) > 0 {
    fill_finds_all(flood, unreached, seeds, ice, skaters, step_back(ice, skaters, point))
  }

  distance_at(unreached.points(), seeds, point)
}

proof fn fill_finds_no_more<width, height>(
  flood: Cells<width, height>,
  unreached: Cells<width, height>,
  seeds: [Point],
  ice: [Point],
  skaters: [Point],
  point: Point,
) {
  require every other: Point {
    if flood.holds(other) { can_reach(ice, skaters, other) }
  }

  require every other: Point {
    if unreached.holds(other) { ice.has(other) }
  }

  require every other: Point {
    seeds.has(other) == (unreached.holds(other) and flood.touches(other))
  }

  spec rest = unreached.points()

  decreases distance(unreached.points(), seeds, point) + 1

  claim if can_reach(rest, seeds, point) {
    unreached.holds(point) and can_reach(ice, skaters, point)
  }

  if distance(rest, seeds, point) > 0 {
    fill_finds_no_more(flood, unreached, seeds, ice, skaters, step_back(rest, seeds, point))
  }

  distance_at(rest, seeds, point)
  distance_at(ice, skaters, point)
}
