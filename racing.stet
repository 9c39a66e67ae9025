// Races floods a step at a time, to find the cells that each gets to no later than any other.
//
// Once only one flood is still growing, distances no longer matter, so a fill finishes it.
import ./cell { Cell }
import ./cells { Cells }
import ./colors { Color, Half }
import ./fill { filled }

// The floods of this many skaters are kept on the stack, where their vectors are aligned.
const few_skaters = 4

// One of two floods. `unclaimed` is the ice that it hasn't got to, which is where the other may go.
// `front` has the cells that it came to in the last step, and may have earlier ones of that color.
type Side<width, height> { front: Half<width, height>, unclaimed: Cells<width, height> }

type Duel<width, height> { ours: Side<width, height>, theirs: Side<width, height> }

// Returns the floods of two skaters. A cell that's in both is tied.
internal inline fn race_two<width, height>(
  ice: Cells<width, height>,
  skater: Cell,
  rival: Cell,
) -> (Cells<width, height>, Cells<width, height>) {
  require 0 <= skater.x < width, 0 <= skater.y < height
  require 0 <= rival.x < width, 0 <= rival.y < height

  (our_start, their_start) = (Cells<width, height>.only(skater), Cells<width, height>.only(rival))
  intact = ice.difference(our_start).difference(their_start)
  var duel = Duel {
    ours: Side { front: Half.of_one_color(our_start), unclaimed: intact },
    theirs: Side { front: Half.of_one_color(their_start), unclaimed: intact },
  }

  // Each call gets its own copy of the loop, in which the colors are constants.
  color = Color.of_cell(skater)
  (ours_grew, theirs_grew) = if color == Color.of_cell(rival) {
    duel.run(color, :dark)
  } else {
    duel.run(color, :light)
  }

  var ours = intact.difference(duel.ours.unclaimed)
  var theirs = intact.difference(duel.theirs.unclaimed)
  if ours_grew or theirs_grew {
    rest = beyond(ours.union(theirs), duel.ours.unclaimed.intersection(duel.theirs.unclaimed))
    if ours_grew { ours = ours.union(rest) } else { theirs = theirs.union(rest) }
  }

  (ours, theirs)
}

// Runs until either flood has stopped, and says whether each one grew in the last step.
// `their_color` is the color of their front whenever ours is dark.
inline fn Duel.run(edit self, our_color: Color, their_color: Color) -> (Bool, Bool) {
  if our_color is :light { _ = @step(:dark, their_color) }
  loop {
    _ = @step(:light, their_color.other())
    _ = @step(:dark, their_color)
    _ = @step(:light, their_color.other())
    (ours_grew, theirs_grew) = @step(:dark, their_color)
    if not (ours_grew and theirs_grew) { return (ours_grew, theirs_grew) }
  }
}

// Moves each front to cells of the given color, and says whether it came to any new ones.
inline fn Duel.step(edit self, our_color: Color, their_color: Color) -> (Bool, Bool) {
  @ours.front = @ours.front.step(@theirs.unclaimed, our_color)
  @theirs.front = @theirs.front.step(@ours.unclaimed, their_color)
  (@ours.claim_front(our_color), @theirs.claim_front(their_color))
}

inline fn Side.claim_front(edit self, color: Color) -> Bool {
  grew = @front.overlaps(Half.of(@unclaimed, color))
  @front.remove_from(edit @unclaimed, color)
  grew
}

// Returns the unreached ice that a flood can still get to.
inline fn beyond<width, height>(
  flood: Cells<width, height>,
  unreached: Cells<width, height>,
) -> Cells<width, height> {
  filled(unreached, flood.neighbors_in(unreached))
}

// The color that a flood started on, and whether it's still growing.
type Runner { start: Color, is_growing: Bool }

// Returns the floods of any number of skaters. A cell that's in several is tied.
internal simd fn race_many<width, height>(
  ice: Cells<width, height>,
  skaters: [Cell],
) -> List<Cells<width, height>> {
  if skaters.size <= few_skaters {
    var floods = [Cells<width, height>.empty(); few_skaters]
    var runners = [Runner { start: :dark, is_growing: false }; few_skaters]
    run_all(ice, skaters, edit floods, edit runners)
    copy floods[..skaters.size]
  } else {
    var floods = List.filled(skaters.size, Cells<width, height>.empty())
    var runners = List.filled(skaters.size, Runner { start: :dark, is_growing: false })
    run_all(ice, skaters, edit floods, edit runners)
    floods
  }
}

// The floods start empty, and any that are spare stay so.
inline fn run_all<width, height>(
  ice: Cells<width, height>,
  skaters: [Cell],
  edit floods: [Cells<width, height>],
  edit runners: [Runner],
) {
  require skaters.size <= floods.size, runners.size == floods.size

  var intact = ice
  for index, skater in skaters {
    start = Cells<width, height>.only(skater)
    floods[index] = start
    intact = intact.difference(start)
    runners[index] = Runner { start: Color.of_cell(skater), is_growing: true }
  }

  var unreached = copy intact
  while runners.count(runner => runner.is_growing) > 1 {
    step_all(edit floods, edit runners, edit unreached, :dark, false)
    step_all(edit floods, edit runners, edit unreached, :light, true)
  }

  if runners.find_where(runner => runner.is_growing) is some(last) {
    floods[last] = floods[last].union(beyond(floods[last], unreached))
  }

  for edit flood in floods { flood = flood.intersection(intact) }
}

// Takes a step with each runner. The ones that started on `going_light` move to light cells.
inline fn step_all<width, height>(
  edit floods: [Cells<width, height>],
  edit runners: [Runner],
  edit unreached: Cells<width, height>,
  going_light: Color,
  tests: Bool,
) {
  require runners.size == floods.size

  // A cell isn't closed until every flood has had its step, so their order can't matter.
  open = unreached
  for index in 0..floods.size {
    if runners[index].is_growing {
      grew = if runners[index].start == going_light {
        step_one(edit floods[index], open, edit unreached, :light)
      } else {
        step_one(edit floods[index], open, edit unreached, :dark)
      }

      if tests { runners[index].is_growing = grew }
    }
  }
}

inline fn step_one<width, height>(
  edit flood: Cells<width, height>,
  open: Cells<width, height>,
  edit unreached: Cells<width, height>,
  to: Color,
) -> Bool {
  front = Half.of(flood, to.other()).step(open, to)
  front.add_to(edit flood, to)
  front.remove_from(edit unreached, to)
  front.overlaps(front)
}
