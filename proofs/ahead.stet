// Why more effort or a plan never makes an answer worse: a search with a longer route tries the
// same choices in the same order, but for some that can't beat that route. So it's always ahead.
part of territory

// What trying the next choice does.
spec fn Endgame.comes_after<width, height>(self, before: Endgame<width, height>) -> Bool {
  was = before.explorer
  choice = was.choices.last() else return false
  if choice.limit <= before.best.size {
    return was.choices == @explorer.choices + [choice]
      and @explorer.trail == was.trail
      and @explorer.is_sideways_first == was.is_sideways_first
      and @best == before.best
      and @work == before.work + work_per_choice
  }

  gains = @explorer.is_stuck() and choice.index > before.best.size
  was.is_in_order()
    and was.moved() returns _
    and was.moved().branched(choice.limit) returns _
    and identical(@explorer, was.moved().branched(choice.limit).0)
    and choice.index <= choice.limit
    and @best.size == (if gains { choice.index } else { before.best.size })
    and @work
      == before.work
        + work_per_choice
        + was.moved().branched(choice.limit).1
        + (if gains { choice.index + 1 } else { 0 })
}

// Whether this search has done no more work than the other, and has the same choices left, apart
// from some that can't beat its route.
spec fn Endgame.is_ahead_of<width, height>(self, other: Endgame<width, height>) -> Bool {
  (ours, theirs) = (@explorer, other.explorer)
  ours.pocket == theirs.pocket
    and ours.is_sideways_first == theirs.is_sideways_first
    and @best.size >= other.best.size
    and @work <= other.work
    and ours.choices.is_prefix_of(theirs.choices)
    and (every k in ours.choices.size..theirs.choices.size {
      theirs.choices[k].limit <= @best.size
    })
    and every choice in ours.choices { agree(ours.trail, theirs.trail, choice.index) }
}

spec fn Endgame.is_as_good_as<width, height>(self, other: Endgame<width, height>) -> Bool {
  @best.size >= other.best.size and every choice in @explorer.choices {
    any theirs in other.explorer.choices { choice.limit <= theirs.limit }
  }
}

// Whether `found` is where the search gets to with this budget, and no search that's behind it does
// better with as much or less.
spec fn Endgame.leads_to<width, height>(self, found: SearchedRoute, budget: Int) -> Bool {
  @after(budget).gives(found, budget)
    and every less in 0..budget + 1, behind: Endgame<width, height> {
      if behind.is_sound() and @is_ahead_of(behind) {
        @after(budget).is_as_good_as(behind.after(less))
      }
    }
}

// What any step does, whether it drops its choice or takes it.
proof fn step_stays_within<width, height>(
  before: Endgame<width, height>,
  after: Endgame<width, height>,
) {
  require before.explorer.is_in_order(), before.explorer.choices.size > 0, after.comes_after(before)

  spec left = before.explorer.choices.size - 1
  spec choice = before.explorer.choices[left]
  claim before.explorer.choices[..left].is_prefix_of(after.explorer.choices)
  claim every k in left..after.explorer.choices.size {
    after.explorer.choices[k].limit <= choice.limit
  }

  claim after.explorer.trail.size >= choice.index,
    agree(before.explorer.trail, after.explorer.trail, choice.index)
  claim after.explorer.is_sideways_first == before.explorer.is_sideways_first
  claim after.best.size <= max(before.best.size, choice.limit),
    after.work >= before.work + work_per_choice
}

// The other search tries a choice that this one has already ruled out.
proof fn stays_ahead<width, height>(
  ahead: Endgame<width, height>,
  behind: Endgame<width, height>,
  next: Endgame<width, height>,
) {
  require behind.explorer.is_in_order(), ahead.is_ahead_of(behind)
  require ahead.explorer.choices.size < behind.explorer.choices.size
  require next.comes_after(behind), next.explorer.pocket == behind.explorer.pocket
  claim ahead.is_ahead_of(next)

  step_stays_within(behind, next)
}

proof fn same_explorer<width, height>(
  one: Explorer<width, height>,
  other: Explorer<width, height>,
) {
  require one.is_in_order(), other.is_in_order(), one.pocket == other.pocket
  require one.trail == other.trail,
    one.choices == other.choices,
    one.is_sideways_first == other.is_sideways_first
  claim identical(one, other)

  prove one.grid.marks == other.grid.marks
}

// Both try the same choice.
proof fn moves_ahead<width, height>(
  ahead: Endgame<width, height>,
  behind: Endgame<width, height>,
  ours: Endgame<width, height>,
  theirs: Endgame<width, height>,
) {
  require ahead.explorer.is_in_order(), behind.explorer.is_in_order(), ahead.is_ahead_of(behind)
  require ahead.explorer.choices.size == behind.explorer.choices.size,
    ahead.explorer.choices.size > 0
  require ours.comes_after(ahead), ours.explorer.pocket == ahead.explorer.pocket
  require theirs.comes_after(behind), theirs.explorer.pocket == behind.explorer.pocket
  claim ours.is_ahead_of(theirs)

  choice = ahead.explorer.choices[ahead.explorer.choices.size - 1]
  prove ahead.explorer.choices == behind.explorer.choices
  if choice.limit <= ahead.best.size {
    step_stays_within(behind, theirs)
  } else {
    prove ahead.explorer.trail[..choice.index] == behind.explorer.trail[..choice.index]
    same_explorer(ahead.explorer.moved(), behind.explorer.moved())
    prove identical(ours.explorer, theirs.explorer)
  }
}

proof fn later_is_no_worse<width, height>(endgame: Endgame<width, height>, budget: Int) {
  decreases budget - endgame.work
  claim endgame.after(budget).is_no_worse_than(endgame)

  if endgame.goes_on(budget) { later_is_no_worse(endgame.advanced(), budget) }
}

proof fn ends_ahead<width, height>(
  ahead: Endgame<width, height>,
  behind: Endgame<width, height>,
  more: Int,
  less: Int,
) {
  require ahead.is_sound(), behind.is_sound(), ahead.is_ahead_of(behind), less <= more
  require ahead.after(more).has_stopped(more)
  decreases less - behind.work
  claim ahead.after(more).is_as_good_as(behind.after(less))

  if not behind.goes_on(less) {
    later_is_no_worse(ahead, more)
  } else if ahead.explorer.choices.size < behind.explorer.choices.size {
    stays_ahead(ahead, behind, behind.advanced())
    ends_ahead(ahead, behind.advanced(), more, less)
  } else {
    prove ahead.goes_on(more)
    moves_ahead(ahead, behind, ahead.advanced(), behind.advanced())
    ends_ahead(ahead.advanced(), behind.advanced(), more, less)
  }
}
