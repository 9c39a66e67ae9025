// Races floods a step at a time, to find the cells that each gets to no later than any other.
//
// Once only one flood is still growing, distances no longer matter, so a fill finishes it.
import ./cell { Cell }
import ./cells { Cells }
import ./colors { Color, Half }
import ./fill { filled }
import ./plane { Plane, fits_half_word }

// The floods of this many skaters are kept on the stack, where their vectors are aligned.
const few_skaters = 4

// One of two floods. `unclaimed` is the ice that it hasn't got to, which is where the other may go.
// `front` has the cells that it came to in the last step, and may have earlier ones of that color.
type Side<width, height> { front: Half<width, height>, unclaimed: Cells<width, height> }

type Duel<width, height> { ours: Side<width, height>, theirs: Side<width, height> }

// Returns the floods of two skaters. A cell that's in both is tied.
internal inline fn race_two<width, height>(
  ice: Cells<width, height>,
  skater: Cell,
  rival: Cell,
) -> (Cells<width, height>, Cells<width, height>) {
  require 0 <= skater.x < width, 0 <= skater.y < height
  require 0 <= rival.x < width, 0 <= rival.y < height

  (our_start, their_start) = (Cells<width, height>.only(skater), Cells<width, height>.only(rival))
  intact = ice.difference(our_start).difference(their_start)
  (our_color, their_color) = (Color.of_cell(skater), Color.of_cell(rival))
  var duel = Duel {
    ours: Side.new(our_start, our_color, intact),
    theirs: Side.new(their_start, their_color, intact),
  }

  (ours_grew, theirs_grew) = if fits_half_word(width) { duel.run_packed() } else { duel.run() }
  var ours = intact.difference(duel.ours.unclaimed)
  var theirs = intact.difference(duel.theirs.unclaimed)
  if ours_grew or theirs_grew {
    rest = beyond(ours.union(theirs), duel.ours.unclaimed.intersection(duel.theirs.unclaimed))
    if ours_grew { ours = ours.union(rest) } else { theirs = theirs.union(rest) }
  }

  // If just one side had a head start, it was really a move later wherever the two seemed to tie.
  match (our_color, their_color) {
    (:light, :dark) => (ours.difference(theirs), theirs)
    (:dark, :light) => (ours, theirs.difference(ours))
    (:dark, :dark) | (:light, :light) => (ours, theirs)
  }
}

// A side that starts on a light cell gets a head start of one step, so that both fronts are dark.
inline fn Side.new(
  start: Cells<width, height>,
  color: Color,
  intact: Cells<width, height>,
) -> Side<width, height> {
  var side = Side { front: Half.of(start, :dark), unclaimed: intact }
  if color is :light {
    side.front = Half.of(start, :light).step(intact, :dark)
    side.front.remove_from(edit side.unclaimed, :dark)
  }

  side
}

inline fn Side.has_new_cells(self) -> Bool { @front.overlaps(Half.of(@unclaimed, :dark)) }

// Runs until either flood has stopped, and says whether each one is still growing.
inline fn Duel.run(edit self) -> (Bool, Bool) {
  // Testing on every other pass is quicker than unrolling the loop, which runs out of registers.
  var tests = false
  loop {
    @advance(:light)
    @claim_fronts(:light)
    @advance(:dark)
    if tests {
      (ours_grew, theirs_grew) = (@ours.has_new_cells(), @theirs.has_new_cells())
      if not (ours_grew and theirs_grew) { return (ours_grew, theirs_grew) }
    }

    @claim_fronts(:dark)
    tests = not tests
  }
}

inline fn Duel.advance(edit self, to: Color) {
  @ours.front = @ours.front.step(@theirs.unclaimed, to)
  @theirs.front = @theirs.front.step(@ours.unclaimed, to)
}

inline fn Duel.claim_fronts(edit self, color: Color) {
  @ours.front.remove_from(edit @ours.unclaimed, color)
  @theirs.front.remove_from(edit @theirs.unclaimed, color)
}

// The same as `run`, for a rink so narrow that both floods fit side by side in each word.
inline fn Duel.run_packed(edit self) -> (Bool, Bool) {
  var fronts = Half {
    top: @ours.front.top.beside(@theirs.front.top),
    bottom: @ours.front.bottom.beside(@theirs.front.bottom),
  }

  var open = Cells.by_corner(
    corner => @theirs.unclaimed.corners[corner].beside(@ours.unclaimed.corners[corner])
  )
  loop {
    _ = step_packed(edit fronts, edit open, :light)
    _ = step_packed(edit fronts, edit open, :dark)
    _ = step_packed(edit fronts, edit open, :light)
    closed = step_packed(edit fronts, edit open, :dark)
    (ours_grew, theirs_grew) =
      (not closed.second_half().is_empty(), not closed.first_half().is_empty())
    if not (ours_grew and theirs_grew) {
      @theirs.unclaimed = Cells.by_corner(corner => open.corners[corner].first_half())
      @ours.unclaimed = Cells.by_corner(corner => open.corners[corner].second_half())
      return (ours_grew, theirs_grew)
    }
  }
}

// Each front closes its cells to the other. This returns the tiles where that was new.
inline fn step_packed<width, height>(
  edit fronts: Half<width, height>,
  edit open: Cells<width, height>,
  to: Color,
) -> Plane<width, height> {
  fronts = fronts.step(open, to)
  swapped = Half {
    top: fronts.top.with_halves_swapped(),
    bottom: fronts.bottom.with_halves_swapped(),
  }

  closed = swapped.tiles_shared_with(Half.of(open, to))
  swapped.remove_from(edit open, to)
  closed
}

// Returns the unreached ice that a flood can still get to.
inline fn beyond<width, height>(
  flood: Cells<width, height>,
  unreached: Cells<width, height>,
) -> Cells<width, height> {
  filled(unreached, flood.neighbors_in(unreached))
}

// The color that a flood started on, and whether it's still growing.
type Runner { start: Color, is_growing: Bool }

// Returns the floods of any number of skaters. A cell that's in several is tied.
internal simd fn race_many<width, height>(
  ice: Cells<width, height>,
  skaters: [Cell],
) -> List<Cells<width, height>> {
  require width > 0, height > 0

  if skaters.size <= few_skaters {
    var floods = [Cells<width, height>.empty(); few_skaters]
    var runners = [Runner { start: :dark, is_growing: false }; few_skaters]
    run_all(ice, skaters, edit floods, edit runners)
    copy floods[..skaters.size]
  } else {
    var floods = List.filled(skaters.size, Cells<width, height>.empty())
    var runners = List.filled(skaters.size, Runner { start: :dark, is_growing: false })
    run_all(ice, skaters, edit floods, edit runners)
    floods
  }
}

// The floods start empty, and any that are spare stay so.
inline fn run_all<width, height>(
  ice: Cells<width, height>,
  skaters: [Cell],
  edit floods: [Cells<width, height>],
  edit runners: [Runner],
) {
  require skaters.size <= floods.size, runners.size == floods.size

  var intact = ice
  for index, skater in skaters {
    start = Cells<width, height>.only(skater)
    floods[index] = start
    intact = intact.difference(start)
    runners[index] = Runner { start: Color.of_cell(skater), is_growing: true }
  }

  var unreached = copy intact
  while runners.count(runner => runner.is_growing) > 1 {
    step_all(edit floods, edit runners, edit unreached, :dark, false)
    step_all(edit floods, edit runners, edit unreached, :light, true)
  }

  if runners.find_where(runner => runner.is_growing) is some(last) {
    floods[last] = floods[last].union(beyond(floods[last], unreached))
  }

  for edit flood in floods { flood = flood.intersection(intact) }
}

// Takes a step with each runner. The ones that started on `going_light` move to light cells.
// With `tests`, it also notes which have stopped.
inline fn step_all<width, height>(
  edit floods: [Cells<width, height>],
  edit runners: [Runner],
  edit unreached: Cells<width, height>,
  going_light: Color,
  tests: Bool,
) {
  require runners.size == floods.size

  // A cell isn't closed until every flood has had its step, so their order can't matter.
  open = unreached
  for index in 0..floods.size {
    if runners[index].is_growing {
      grew = if runners[index].start == going_light {
        step_one(edit floods[index], open, edit unreached, :light)
      } else {
        step_one(edit floods[index], open, edit unreached, :dark)
      }

      if tests { runners[index].is_growing = grew }
    }
  }
}

// Returns whether the flood grew.
inline fn step_one<width, height>(
  edit flood: Cells<width, height>,
  open: Cells<width, height>,
  edit unreached: Cells<width, height>,
  to: Color,
) -> Bool {
  front = Half.of(flood, to.other()).step(open, to)
  front.add_to(edit flood, to)
  front.remove_from(edit unreached, to)
  not front.is_empty()
}
