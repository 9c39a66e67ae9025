// The trail that a search is on, and the moves that it has yet to try, each with its limit.
part of territory

// Finding a move's bound counts as the cells that it visits, and this many more.
const bound_overhead = 4

// A move that's still to be tried, after the first `index` places of the trail. No route that
// starts that way has more moves than `limit`.
type Choice { place: Place, index: Int, limit: Int }

// The trail starts with the skater's own place, and is blocked in the grid. The next choice to try
// is the last. `stack` and `visited` are room for a walk, and are empty between steps.
type Explorer<width, height> {
  grid: Grid<width, height>,
  trail: List<Place>,
  choices: List<Choice>,
  is_sideways_first: Bool,
  stack: Stack<Tally>,
  visited: List<Place>,
  pocket: ProofOnly<Pocket>,
}

fn Explorer.new<width, height>(ice: Cells<width, height>, skater: Cell) -> Explorer<width, height> {
  require 0 <= skater.x < width, 0 <= skater.y < height
  claim result.is_in_order(), result.trail.size == 1, result.choices.is_empty()
  claim result.pocket.ice == ice.members(), result.pocket.skater == point_of(skater)

  var grid = Grid.new(ice)
  spec course = Course { layout: layout_of(width, height), ice: grid.marks }
  start = grid.place_of(skater)
  grid.block(start)
  Explorer {
    grid,
    trail: [start],
    choices: [],
    is_sideways_first: leans_sideways(ice, skater),
    stack: Stack<Tally>.new(width * height),
    visited: [],
    pocket: proof_only(Pocket { course, ice: ice.members(), skater: point_of(skater) }),
  }
}

// Takes the trail back to where the next choice branches off, and makes that move.
fn Explorer.moved<width, height>(take self) -> Explorer<width, height> {
  require not @choices.is_empty()
  proved require @is_in_order()
  claim result.is_in_order(), result.has_moved_from(old self)

  choice = @choices.remove(@choices.size - 1)
  prove old @choices == @choices + [choice]
  @grid.set_all(@trail[choice.index..], open)
  @trail.truncate(choice.index)
  @grid.block(choice.place)
  @trail.push(choice.place)
  proof moving_lays_trail(@pocket.course, old @grid.marks, @grid.marks, old @trail, choice, @trail)
  self
}

// Lists the moves from the end of the trail, and also returns the work that it took.
fn Explorer.branched<width, height>(take self, limit: Int) -> (Explorer<width, height>, Int) {
  require width > 0, height > 0
  proved require @is_in_order()
  claim result.0.is_in_order(), result.0.has_branched_from(old self, limit)
  claim 0 <= result.1 <= 1 << 51

  (here, index, first) = (@trail[@trail.size - 1], @trail.size, @choices.size)
  exits = @grid.open_neighbor_count(here)
  if exits == 0 { return (self, 0) }

  [right, left, below, above] = neighbors(here, width)
  places = if @is_sideways_first {
    [above, below, left, right]
  } else {
    [left, right, above, below]
  }

  var work = 0
  for done, place in places {
    invariant @grid == old @grid, @stack.frames.is_empty(), 0 <= work <= done << 49
    invariant @choices.size >= first, @choices[..first] == old @choices
    invariant every choice in @choices[first..] { @pocket.offers(@trail, choice, limit) }
    invariant every k in 0..done {
      if @grid.marks[places[k]] == open {
        any choice in @choices[first..] { choice.place == places[k] }
      }
    }

    if not @grid.is_open(place) { continue }

    // A forced move can't lower the bound, so a corridor takes no walks.
    var most = limit
    if exits > 1 {
      onward = bound_from(edit @grid, edit @stack, edit @visited, place)
      proof bound_limits_choice(@pocket, @grid.marks, @grid.members(), @trail, place, onward)
      most = min(limit, index + onward)
      work += @visited.size + bound_overhead
    }

    @choices.push(Choice { place, index, limit: most })
  }

  // Of two moves with the same limit, the one that hugs a wall is likelier to meet it.
  spec listed = @choices[first..]
  @choices[first..].sort_by(choice => (choice.limit, -@grid.open_neighbor_count(choice.place)))
  prove @choices == old @choices + @choices[first..]
  prove every choice in listed { @choices[first..].has(choice) }
  prove every k in 0..4 {
    if @grid.marks[places[k]] == open {
      any choice in @choices[first..] { choice.place == places[k] }
    }
  }

  prove every place: Place {
    if @pocket.course.layout.joins(here, place) {
      place == places[0] or place == places[1] or place == places[2] or place == places[3]
    }
  }

  @visited.clear()
  (self, work)
}
