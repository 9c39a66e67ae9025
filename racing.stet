// Races floods a step at a time, to find the cells that each gets to no later than any other.
//
// Once only one flood is still growing, distances no longer matter, so a fill finishes it.
part proofs/crowd, proofs/duel

import ./cell { Cell }
import ./cells { Cells, set_grows }
import ./colors { Color, Half }
import ./proofs/distance {
  can_reach, distance, distance_at, intact_ice, is_nearest, moves_change_shade, none_is_nearer,
  one_is_nearest, step_back,
}
import ./fill { filled }
import ./plane { Plane, across_word, fits_half_word }
import ./proofs/point { Point, point_of, points_of }

// The floods of this many skaters are kept on the stack, where their vectors are aligned.
const few_skaters = 4

// One of two floods. `unclaimed` is the ice that it hasn't got to, which is where the other may go.
// `front` has the cells that it came to in the last step, and may have earlier ones of that color.
type Side<width, height> { front: Half<width, height>, unclaimed: Cells<width, height> }

type Duel<width, height> {
  ours: Side<width, height>,
  theirs: Side<width, height>,
  contest: ProofOnly<Contest>,
}

// Returns the floods of two skaters. A cell that's in both is tied.
internal inline fn race_two<width, height>(
  ice: Cells<width, height>,
  skater: Cell,
  rival: Cell,
) -> (Cells<width, height>, Cells<width, height>) {
  require 0 <= skater.x < width, 0 <= skater.y < height
  require 0 <= rival.x < width, 0 <= rival.y < height
  spec skaters = [point_of(skater), point_of(rival)]
  spec rink = intact_ice(ice.points(), skaters)
  claim if ice.is_tidy() {
    every point: Point {
      result.0.holds(point) == (rink.has(point) and is_nearest(rink, skaters, skaters[0], point))
        and result.1.holds(point)
          == (rink.has(point) and is_nearest(rink, skaters, skaters[1], point))
    }
  }

  (our_start, their_start) = (Cells<width, height>.only(skater), Cells<width, height>.only(rival))
  intact = ice.difference(our_start).difference(their_start)
  (our_color, their_color) = (Color.of_cell(skater), Color.of_cell(rival))
  spec opening = Contest { ice: rink, skater: skaters[0], rival: skaters[1], time: 0 }
  var duel = Duel {
    ours: Side.new(our_start, our_color, intact, proof_only(opening)),
    theirs: Side.new(their_start, their_color, intact, proof_only(opening.swapped())),
    contest: proof_only(opening),
  }

  (ours_grew, theirs_grew) = if fits_half_word(width) { duel.run_packed() } else { duel.run() }
  var ours = intact.difference(duel.ours.unclaimed)
  var theirs = intact.difference(duel.theirs.unclaimed)
  spec contest = duel.contest
  spec is_right = duel.has_stopped(opening, ours_grew, theirs_grew)
  prove if ice.is_tidy() { is_right }
  if ours_grew or theirs_grew {
    (claimed, unreached) =
      (ours.union(theirs), duel.ours.unclaimed.intersection(duel.theirs.unclaimed))
    prove every point: Point {
      if is_right { can_finish_at(claimed, unreached, rink, skaters, point) }
    } by {
      fill_can_finish(contest, point)
    }

    rest = beyond(claimed, unreached, proof_only(rink), proof_only(skaters))
    prove every point: Point {
      if is_right {
        rest.holds(point)
          == (unreached.holds(point)
            and (contest.leads_at(point) or contest.swapped().leads_at(point)))
      }
    } by {
      fill_can_finish(contest, point)
    }

    if ours_grew { ours = ours.union(rest) } else { theirs = theirs.union(rest) }
  }

  prove every point: Point {
    if is_right {
      ours.holds(point) == (rink.has(point) and contest.leads_at(point))
        and theirs.holds(point) == (rink.has(point) and contest.swapped().leads_at(point))
    }
  }

  prove every point: Point {
    contest.is_fair_at(point) and contest.swapped().is_fair_at(point)
  } by {
    head_starts_cancel(contest, point)
  }

  // If just one side had a head start, it was really a move later wherever the two seemed to tie.
  match (our_color, their_color) {
    (:light, :dark) => (ours.difference(theirs), theirs)
    (:dark, :light) => (ours, theirs.difference(ours))
    (:dark, :dark) | (:light, :light) => (ours, theirs)
  }
}

// A side that starts on a light cell gets a head start of one step, so that both fronts are dark.
inline fn Side.new(
  start: Cells<width, height>,
  color: Color,
  intact: Cells<width, height>,
  contest: ProofOnly<Contest>,
) -> Side<width, height> {
  proved require contest.time == 0, contest.is_valid(), color.shade() == contest.skater.shade()
  proved require every point: Point { start.holds(point) == (point == contest.skater) }
  proved require every point: Point { intact.holds(point) == contest.ice.has(point) }
  claim every point: Point { contest.is_front(point, result.front.holds(:dark, point)) } by {
    opening_at(contest, point)
  }

  claim every point: Point { result.unclaimed.holds(point) == contest.is_unclaimed(point) }

  var side = Side { front: Half.of(start, :dark), unclaimed: intact }
  if color is :light {
    side.front = Half.of(start, :light).step(intact, :dark)
    side.front.remove_from(edit side.unclaimed, :dark)
  }

  side
}

inline fn Side.has_new_cells(self) -> Bool { @front.overlaps(Half.of(@unclaimed, :dark)) }

// Runs until either flood has stopped, and says whether each one is still growing.
inline fn Duel.run(edit self) -> (Bool, Bool) {
  proved require @is_at(@contest, :dark), @contest.time == 0
  claim @has_stopped(old @contest, result.0, result.1)

  // Testing on every other pass is quicker than unrolling the loop, which runs out of registers.
  var tests = false
  loop {
    invariant @is_at(@contest, :dark), @contest.follows(old @contest)
    decreases (@ours.unclaimed.size(), Int(not tests))

    spec before = @ours.unclaimed
    @advance(:light)
    @claim_fronts(:light)
    proof set_grows(@ours.unclaimed, before)
    @advance(:dark)
    if tests {
      (ours_grew, theirs_grew) = (@ours.has_new_cells(), @theirs.has_new_cells())
      proof flood_stops(@contest)
      proof flood_stops(@contest.swapped())
      if not (ours_grew and theirs_grew) { return (ours_grew, theirs_grew) }
    }

    spec halfway = @ours.unclaimed
    @claim_fronts(:dark)
    proof set_grows(@ours.unclaimed, halfway)
    tests = not tests
  }
}

inline fn Duel.advance(edit self, to: Color) {
  proved require @is_at(@contest, to.other())
  claim @is_moving(@contest, to), @contest == old @contest
  claim @ours.unclaimed == old @ours.unclaimed

  @ours.front = @ours.front.step(@theirs.unclaimed, to)
  @theirs.front = @theirs.front.step(@ours.unclaimed, to)
  prove every point: Point {
    @contest.next().is_front(point, @ours.front.holds(to, point))
  } by {
    step_at(@contest, point)
  }

  prove every point: Point {
    @contest.swapped().next().is_front(point, @theirs.front.holds(to, point))
  } by {
    step_at(@contest.swapped(), point)
  }
}

inline fn Duel.claim_fronts(edit self, color: Color) {
  proved require @is_moving(@contest, color)
  claim @is_at(@contest, color), @contest == (old @contest).next()
  claim every point: Point {
    @ours.unclaimed.holds(point)
      == ((old self).ours.unclaimed.holds(point) and not (old self).ours.front.holds(color, point))
  }

  @ours.front.remove_from(edit @ours.unclaimed, color)
  @theirs.front.remove_from(edit @theirs.unclaimed, color)
  @contest = proof_only(@contest.next())
}

// The same as `run`, for a rink so narrow that both floods fit side by side in each word.
inline fn Duel.run_packed(edit self) -> (Bool, Bool) {
  proved require @is_at(@contest, :dark), @contest.time == 0
  spec fits = width <= 64 and (old @contest).fits_half_word()
  claim if fits { @has_stopped(old @contest, result.0, result.1) }

  var fronts = @ours.front.beside(@theirs.front), open = @theirs.unclaimed.beside(@ours.unclaimed)
  proof if fits { packing_is_right(self, fronts, open) }
  prove if fits { is_packed(fronts, open, @contest, :dark) }
  loop {
    invariant @contest.follows(old @contest)
    invariant if fits { is_packed(fronts, open, @contest, :dark) }
    decreases open.size()

    _ = step_packed(edit fronts, edit open, :light, edit @contest)
    _ = step_packed(edit fronts, edit open, :dark, edit @contest)
    _ = step_packed(edit fronts, edit open, :light, edit @contest)
    closed = step_packed(edit fronts, edit open, :dark, edit @contest)
    (ours_grew, theirs_grew) =
      (not closed.second_half().is_empty(), not closed.first_half().is_empty())
    prove every tile: Point {
      if closed.has(tile) {
        if tile.x % 32 < 16 { theirs_grew } else { ours_grew }
      }
    } by {
      prove across_word(across_word(tile)) == tile
    }

    if not (ours_grew and theirs_grew) {
      @theirs.unclaimed = open.first_half()
      @ours.unclaimed = open.second_half()
      return (ours_grew, theirs_grew)
    }
  }
}

// Each front closes its cells to the other. This returns the tiles where that was new.
inline fn step_packed<width, height>(
  edit fronts: Half<width, height>,
  edit open: Cells<width, height>,
  to: Color,
  edit contest: ProofOnly<Contest>,
) -> Plane<width, height> {
  spec was_packed = is_packed(old fronts, old open, old contest, to.other())
  claim contest == (old contest).next()
  claim if was_packed { is_packed(fronts, open, contest, to) }
  claim if was_packed and (every tile: Point { not result.has(tile) or tile.x % 32 < 16 }) {
    contest.is_over()
  }

  claim if was_packed and (every tile: Point { not result.has(tile) or tile.x % 32 >= 16 }) {
    contest.swapped().is_over()
  }

  claim open.size() <= (old open).size()
  claim every tile: Point {
    if result.has(tile) { open.size() < (old open).size() }
  }

  fronts = fronts.step(open, to)
  prove if was_packed { has_packed_fronts(fronts, contest.next(), to) } by {
    packed_step(old fronts, fronts, open, contest, to)
  }

  swapped = fronts.with_halves_swapped()
  closed = swapped.tiles_shared_with(Half.of(open, to))
  prove every point: Point {
    if was_packed and contest.ice.has(point) {
      (not contest.next().just_took(point) or closed.has(point.in_second_half().tile()))
        and (not contest.swapped().next().just_took(point) or closed.has(point.tile()))
    }
  }

  swapped.remove_from(edit open, to)
  proof set_grows(open, old open)
  proof if was_packed {
    flood_stops(contest)
    flood_stops(contest.swapped())
  }

  contest = proof_only(contest.next())
  closed
}

// Returns the unreached ice that a flood can still get to.
inline fn beyond<width, height>(
  flood: Cells<width, height>,
  unreached: Cells<width, height>,
  ice: ProofOnly<List<Point>>,
  skaters: ProofOnly<List<Point>>,
) -> Cells<width, height> {
  claim if (every point: Point { can_finish_at(flood, unreached, ice, skaters, point) }) {
    every point: Point {
      result.holds(point) == (unreached.holds(point) and can_reach(ice, skaters, point))
    }
  }

  seeds = flood.neighbors_in(unreached)
  prove every point: Point {
    if (every other: Point { can_finish_at(flood, unreached, ice, skaters, other) }) {
      can_reach(unreached.points(), seeds.points(), point)
        == (unreached.holds(point) and can_reach(ice, skaters, point))
    }
  } by {
    fill_finds_all(flood, unreached, seeds.points(), ice, skaters, point)
    fill_finds_no_more(flood, unreached, seeds.points(), ice, skaters, point)
  }

  filled(unreached, seeds)
}

// The color that a flood started on, and whether it's still growing.
type Runner { start: Color, is_growing: Bool }

// Returns the floods of any number of skaters. A cell that's in several is tied.
internal simd fn race_many<width, height>(
  ice: Cells<width, height>,
  skaters: [Cell],
) -> List<Cells<width, height>> {
  require width > 0, height > 0
  spec starts = points_of(skaters)
  spec rink = intact_ice(ice.points(), starts)
  claim result.size == skaters.size
  claim every index in 0..skaters.size, point: Point {
    result[index].holds(point)
      == (rink.has(point) and is_nearest(rink, starts, starts[index], point))
  }

  if skaters.size <= few_skaters {
    var floods = [Cells<width, height>.empty(); few_skaters]
    var runners = [Runner { start: :dark, is_growing: false }; few_skaters]
    run_all(ice, skaters, edit floods, edit runners)
    copy floods[..skaters.size]
  } else {
    var floods = List.filled(skaters.size, Cells<width, height>.empty())
    var runners = List.filled(skaters.size, Runner { start: :dark, is_growing: false })
    run_all(ice, skaters, edit floods, edit runners)
    floods
  }
}

// The floods start empty, and any that are spare stay so.
inline fn run_all<width, height>(
  ice: Cells<width, height>,
  skaters: [Cell],
  edit floods: [Cells<width, height>],
  edit runners: [Runner],
) {
  require skaters.size <= floods.size, runners.size == floods.size
  proved require every index in 0..runners.size { not runners[index].is_growing }
  spec starts = points_of(skaters)
  spec rink = intact_ice(ice.points(), starts)
  claim floods.size == (old floods).size
  claim every index in 0..skaters.size, point: Point {
    floods[index].holds(point)
      == (rink.has(point) and is_nearest(rink, starts, starts[index], point))
  }

  var intact = ice
  for index, skater in skaters {
    invariant every point: Point {
      intact.holds(point) == (ice.holds(point) and not starts[..index].has(point))
    }

    invariant every k in 0..index, point: Point { floods[k].holds(point) == (point == starts[k]) }
    invariant every k in 0..runners.size { runners[k].is_growing == (k < index) }

    skater.check_is_on_rink(width, height)
    start = Cells<width, height>.only(skater)
    floods[index] = start
    intact = intact.difference(start)
    runners[index] = Runner { start: Color.of_cell(skater), is_growing: true }
  }

  var unreached = copy intact
  spec var crowd = Crowd { ice: rink, skaters: starts, time: 0 }
  proof crowd_starts(crowd)
  prove crowd.matches(floods, runners, unreached)
  while runners.count(runner => runner.is_growing) > 1 {
    invariant crowd.ice == rink, crowd.skaters == starts, crowd.time.floor_mod(2) == 0

    // The bitboards are always the race that `crowd` describes.
    invariant crowd.matches(floods, runners, unreached)
    invariant crowd.time <= rink.size + 2
    invariant every k in 0..runners.size {
      if runners[k].is_growing { crowd.time <= rink.size }
    }

    decreases rink.size + 2 - crowd.time

    step_all(edit floods, edit runners, edit unreached, :dark, false, proof_only(crowd))
    step_all(edit floods, edit runners, edit unreached, :light, true, proof_only(crowd.next()))
    spec crowd = crowd.next().next()
  }

  if runners.find_where(runner => runner.is_growing) is some(last) {
    prove every k in 0..runners.size { k == last or not runners[k].is_growing } by {
      two_count_twice(runners, k, last)
    }

    prove every point: Point { can_finish_at(floods[last], unreached, rink, starts, point) } by {
      last_takes_rest(crowd, floods, runners, unreached, last, point)
    }

    floods[last] =
      floods[last].union(beyond(floods[last], unreached, proof_only(rink), proof_only(starts)))
    prove every point: Point { floods[last].holds(point) == crowd.leads_at(last, point) }
  }

  spec finished = floods
  for index, edit flood in floods {
    invariant every k in 0..index, point: Point {
      floods[k].holds(point) == (finished[k].holds(point) and intact.holds(point))
    }

    flood = flood.intersection(intact)
  }
}

// Takes a step with each runner. The ones that started on `going_light` move to light cells.
// With `tests`, it also notes which have stopped.
inline fn step_all<width, height>(
  edit floods: [Cells<width, height>],
  edit runners: [Runner],
  edit unreached: Cells<width, height>,
  going_light: Color,
  tests: Bool,
  crowd: ProofOnly<Crowd>,
) {
  require runners.size == floods.size
  proved require crowd.matches(floods, runners, unreached),
    going_light.shade() == crowd.time.floor_mod(2)
  claim crowd.next().matches(floods, runners, unreached)
  claim every k in 0..runners.size {
    if tests and runners[k].is_growing { crowd.time < crowd.ice.size }
  }

  // A cell isn't closed until every flood has had its step, so their order can't matter.
  open = unreached
  for index in 0..floods.size {
    invariant every k in index..floods.size {
      floods[k] == (old floods)[k] and runners[k] == (old runners)[k]
    }

    invariant every k in 0..index { crowd.next().has_flood(k, floods[k], runners[k]) }

    invariant every point: Point {
      unreached.holds(point) == (open.holds(point) and not crowd.next().any_just_took(index, point))
    }

    spec before = floods[index]
    if runners[index].is_growing {
      spec to = if runners[index].start == going_light { Color.light } else { Color.dark }
      proof crowd_step(crowd, index, before, runners[index], open, to)
      grew = if runners[index].start == going_light {
        step_one(edit floods[index], open, edit unreached, :light)
      } else {
        step_one(edit floods[index], open, edit unreached, :dark)
      }

      prove if not grew { crowd.is_over(index) } by { runner_stops(crowd, index) }
      if tests { runners[index].is_growing = grew }
    }
  }

  prove every point: Point { unreached.holds(point) == crowd.next().is_unreached(point) } by {
    someone_takes(crowd.next(), floods.size, point)
  }
}

// Returns whether the flood grew.
inline fn step_one<width, height>(
  edit flood: Cells<width, height>,
  open: Cells<width, height>,
  edit unreached: Cells<width, height>,
  to: Color,
) -> Bool {
  claim every point: Point {
    flood.holds(point) == ((old flood).holds(point) or is_step(old flood, open, to, point))
  }

  claim every point: Point {
    unreached.holds(point)
      == ((old unreached).holds(point) and not is_step(old flood, open, to, point))
  }

  claim result == any point: Point { is_step(old flood, open, to, point) }

  front = Half.of(flood, to.other()).step(open, to)
  front.add_to(edit flood, to)
  front.remove_from(edit unreached, to)
  not front.is_empty()
}
