// The ice as a number for each cell, for the analyses that go one cell at a time.
import ./cell { Cell }
import ./cells { Cells }
import ./proofs/point { Point, point_of, rectangle }
import ./proofs/walk_state {
  WalkState, backing_out_is_valid, going_on_is_valid, has_parent, layout_of, place_is_point,
  point_is_place, first_state,
}

// A cell that a walk has visited is marked with its depth, which is between these two. So once a
// cell has no open neighbor, the least mark around it says how far back along the walk it touches.
internal const open: u32 = 0
internal const blocked = u32.max_value()

const start_depth: u32 = 1

// A walk's stack starts with this much room, and grows if it has to.
const usual_depth = 4096

// A cell's index in the grid. There's a blocked row above the rink and another below it, and a
// blocked cell after each row, so no step has to test for an edge.
internal type Place = u32

internal type Grid<width, height> { internal readonly marks: List<u32> }
  where marks.size == (width + 1) * (height + 2)

// A cell that a walk has finished with, and the one that it came from. If `opens_chamber`, then all
// that the walk found from here on can only be reached through `parent`.
internal data Visit { place: Place, parent: Place, moves: u32, opens_chamber: Bool }

// `low` is the least depth that this cell touches, or any cell that the walk went on to from it.
internal data Frame<Summary> { place: Place, low: u32, summary: Summary }

// The cells that a walk has yet to back out of. Many walks can use one, one after another. It isn't
// part of the Walk, since that would keep the rest of it out of registers.
internal type Stack<Summary> { internal readonly frames: List<Frame<Summary>> }

// A depth-first walk over the open cells that can be reached from a start, which finds the chambers
// by Hopcroft and Tarjan's method for biconnected components. Call `go_on` until it returns false,
// then `back_out` once, and repeat that until `back_out` returns none.
//
// Each cell has a summary, which begins as `empty`. Once the walk has backed out of a cell, the
// caller adds that cell's summary to its parent's, which is then `here`.
internal type Walk<Summary> {
  internal here: Frame<Summary>,
  internal readonly depth: u32,
  internal readonly state: ProofOnly<WalkState>,
}

internal inline fn Stack.new(cell_count: Size) -> Stack<Summary> {
  var frames = List<Frame<Summary>>()
  frames.reserve(min(cell_count, usual_depth))
  Stack { frames }
}

internal inline fn Grid.new<width, height>(ice: Cells<width, height>) -> Grid<width, height> {
  spec layout = layout_of(width, height)
  claim layout.is_clean(result.marks)
  claim layout.shows(result.marks, ice.members()) by {
    prove every point: Point {
      if layout.has_point(point) { layout.point_at(layout.place_of(point)) == point }
    }
  }

  claim every place in 0..layout.size {
    (result.marks[place] == open) == (layout.has(place) and ice.holds(layout.point_at(place)))
  }

  var marks = List.filled((width + 1) * (height + 2), blocked)
  for y in 0..height {
    invariant every place in 0..layout.size {
      marks[place]
        == if place < (y + 1) * (width + 1)
            and layout.has(place)
            and ice.holds(layout.point_at(place)) {
              open
            } else {
              blocked
            }
    }

    left = (y + 1) * (width + 1)
    ice.unpack_row(y, blocked, edit marks[left..left + width])
  }

  Grid { marks }
}

// The cells that are open.
internal spec fn Grid.members<width, height>(self) -> [Point] {
  opaque

  claim layout_of(width, height).shows(@marks, result)

  layout = layout_of(width, height)
  rectangle(layout.stride, layout.size)
    .filter(point => layout.has_point(point) and @marks.get(layout.place_of(point)) == open)
}

// Returns the same ice, with its rows and columns swapped.
internal fn Grid.swapped<width, height>(self) -> Grid<height, width> {
  spec layout = layout_of(height, width)
  proved require layout_of(width, height).is_clean(@marks)
  claim layout.is_clean(result.marks)
  claim every point: Point {
    result.members().has(point) == @members().has(point.swapped())
  } by {
    // Without these, the proof takes a long search.
    point_is_place(layout, point)
    prove layout.has_point(point) == layout_of(width, height).has_point(point.swapped())
  }

  var marks = List.filled((height + 1) * (width + 2), blocked)
  for x in 0..width {
    for y in 0..height {
      invariant every place in 0..layout.size {
        marks[place]
          == if place < (x + 1) * (height + 1) + y and layout.has(place) {
            @marks[layout_of(width, height).place_of(layout.point_at(place).swapped())]
          } else {
            blocked
          }
      }

      marks[(x + 1) * (height + 1) + y] = @marks[(y + 1) * (width + 1) + x]
    }
  }

  Grid { marks }
}

internal inline fn Grid.place_count<width, height>(self) -> Size { @marks.size }

internal inline fn Grid.place_of<width, height>(self, cell: Cell) -> Place {
  require 0 <= cell.x < width, 0 <= cell.y < height
  claim layout_of(width, height).has(result),
    layout_of(width, height).point_at(result) == point_of(cell)

  u32((cell.y + 1) * (width + 1) + cell.x)
}

internal inline fn cell_at(place: Place, width: Size) -> Cell {
  Cell { x: Int(place) % (width + 1), y: Int(place) / (width + 1) - 1 }
}

internal inline fn neighbors(place: Place, width: Size) -> [Place; 4] {
  proved require width < place < u32.max_value() - width

  [place + 1, place - 1, place + u32(width + 1), place - u32(width + 1)]
}

internal inline fn Grid.is_open<width, height>(self, place: Place) -> Bool { @marks[place] == open }

internal inline fn Grid.has_open_neighbor<width, height>(self, place: Place) -> Bool {
  require width > 0, height > 0
  claim result == (layout_of(width, height).has_open_neighbor(@marks, place))

  stride = width + 1
  first = Int(place) - stride
  around = @marks[first..first + 2 * stride + 1]
  min(min(around[stride + 1], around[stride - 1]), min(around[2 * stride], around[0])) == open
}

internal inline fn Grid.open_neighbor_count<width, height>(self, place: Place) -> Int {
  require width > 0, height > 0
  claim 0 <= result <= 4, (result > 0) == layout_of(width, height).has_open_neighbor(@marks, place)

  stride = width + 1
  first = Int(place) - stride
  around = @marks[first..first + 2 * stride + 1]
  Int(around[stride + 1] == open)
    + Int(around[stride - 1] == open)
    + Int(around[2 * stride] == open)
    + Int(around[0] == open)
}

internal inline fn Grid.block<width, height>(edit self, place: Place) { @marks[place] = blocked }

internal inline fn Grid.set_all<width, height>(edit self, places: [Place], mark: u32) {
  claim every place in 0..@marks.size {
    @marks[place] == if places.has(u32(place)) { mark } else { (old @marks)[place] }
  }

  for index, place in places {
    invariant every other in 0..@marks.size {
      @marks[other] == if places[..index].has(u32(other)) { mark } else { (old @marks)[other] }
    }

    @marks[place] = mark
  }
}

// Before any walk, a grid is no more than its open cells.
internal proof fn same_grid<width, height>(one: Grid<width, height>, other: Grid<width, height>) {
  spec layout = layout_of(width, height)

  require layout.is_clean(one.marks), layout.is_clean(other.marks)
  require every point: Point { one.members().has(point) == other.members().has(point) }

  claim one == other

  prove every place in 0..layout.size { one.marks[place] == other.marks[place] } by {
    place_is_point(layout, place)
    prove one.members().has(layout.point_at(place)) == other.members().has(layout.point_at(place))
  }
}

// Whether the walk and its grid are at the point that `state` describes.
internal spec fn Walk.is_on<Summary, width, height>(
  self,
  grid: Grid<width, height>,
  stack: Stack<Summary>,
) -> Bool {
  @state.is_valid()
    and @state.layout == layout_of(width, height)
    and @state.marks == grid.marks
    and @depth == @state.depth()
    and stack.frames.size == @depth - 1
    and @here.place == @state.here()
    and @here.low == @state.low_at(@depth)
    and every k in 0..stack.frames.size {
      stack.frames[k].place == @state.place_at(k + 1)
        and stack.frames[k].low == @state.low_at(k + 1)
    }
}

internal inline fn Walk.new<Summary: Plain, width, height>(
  edit grid: Grid<width, height>,
  edit stack: Stack<Summary>,
  start: Place,
  empty: Summary,
) -> Walk<Summary> {
  spec layout = layout_of(width, height)
  proved require layout.is_clean(grid.marks), layout.has(start)
  claim result.is_on(grid, stack), result.state == first_state(layout, old grid.marks, start)
  claim identical(result.here.summary, empty)

  state: ProofOnly<WalkState> = proof_only(first_state(layout, grid.marks, start))
  stack.frames.clear()
  grid.marks[start] = start_depth
  Walk { here: Frame { place: start, low: start_depth, summary: empty }, depth: start_depth, state }
}

// Moves to an open neighbor, if there is one.
internal inline fn Walk.go_on<Summary: Plain, width, height>(
  edit self,
  edit grid: Grid<width, height>,
  edit stack: Stack<Summary>,
  empty: Summary,
) -> Bool {
  require width > 0, height > 0
  proved require @is_on(grid, stack)
  claim @is_on(grid, stack)
  claim if not result {
    @state.is_stuck()
      and identical(self, old self)
      and identical(stack, old stack)
      and grid == old grid
  }

  claim if result {
    (old @state).goes_on_to(@state) and 0 <= @state.steps_left() < (old @state).steps_left()
  }

  claim if result {
    identical(stack.frames, old stack.frames + [old @here]) and identical(@here.summary, empty)
  }

  // One slice from the cell above to the cell below takes the place of a guard on each neighbor.
  stride = width + 1
  first = Int(@here.place) - stride
  edit around = grid.marks[first..first + 2 * stride + 1]
  (right, left, below, above) = (stride + 1, stride - 1, 2 * stride, 0)
  next = if around[right] == open {
    right
  } else if around[left] == open {
    left
  } else if around[below] == open {
    below
  } else {
    above
  }

  if around[next] != open { return false }
  stack.frames.push(@here)
  @depth += 1
  around[next] = @depth
  @here = Frame { place: u32(first + next), low: @depth, summary: empty }

  @state = proof_only(@state.entered(first + next, grid.marks))
  proof going_on_is_valid(old @state, @state)
  true
}

// Backs out of a cell that has no open neighbor, and returns its summary. It's none at the start.
internal inline fn Walk.back_out<Summary: Plain, width, height>(
  edit self,
  grid: Grid<width, height>,
  edit stack: Stack<Summary>,
) -> (Visit, Summary)? {
  require width > 0, height > 0
  spec before = old @state
  proved require @is_on(grid, stack), @state.is_stuck()
  claim @is_on(grid, stack)
  claim if result is none {
    identical(self, old self) and identical(stack, old stack) and @state.is_over()
  }

  claim if result is some((visit, summary)) {
    before.backs_out_to(@state)
      and 0 <= @state.steps_left() < before.steps_left()
      and visit.place == before.here()
      and visit.parent == @state.here()
      and visit.moves == @depth
      and visit.opens_chamber == before.opens_chamber()
      and identical(summary, (old @here).summary)
      and identical(stack.frames, (old stack.frames)[..@depth - 1])
      and identical(@here.summary, (old stack.frames)[@depth - 1].summary)
  }

  stride = width + 1
  first = Int(@here.place) - stride
  around = grid.marks[first..first + 2 * stride + 1]
  least = min(min(around[stride + 1], around[stride - 1]), min(around[2 * stride], around[0]))
  var parent = try stack.frames.pop()
  low = min(@here.low, least)
  @depth -= 1
  visit = Visit {
    place: @here.place,
    parent: parent.place,
    moves: @depth,
    opens_chamber: low >= @depth,
  }

  parent.low = min(parent.low, low)

  @state = proof_only(before.backed_out())
  proof backing_out_is_valid(before, @state)
  (visit, replace(edit @here, parent).summary)
}

// Adds the moves by which the last walk got to a cell.
internal inline fn Grid.add_trail_to<width, height>(
  self,
  end: Place,
  edit route: List<Place>,
  state: ProofOnly<WalkState>,
) {
  require width > 0, height > 0
  require start_depth <= @marks[end] < blocked
  proved require state.is_valid(), state.layout == layout_of(width, height), state.marks == @marks
  claim (old route).is_prefix_of(route), state.leads_to(end, route[(old route).size..])

  first = route.size
  route.grow_by(@marks[end] - start_depth, end)
  edit trail = route[first..]
  for index in reverse 1..trail.size {
    invariant trail.size == 0 or trail[trail.size - 1] == end
    invariant every k in max(index - 1, 0)..trail.size { state.mark(trail[k]) == k + 2 }
    invariant every k in max(index, 1)..trail.size { state.layout.joins(trail[k - 1], trail[k]) }

    proof has_parent(state, trail[index])
    trail[index - 1] = @neighbor_marked(trail[index], u32(index) + start_depth)
  }

  proof if trail.size > 0 { has_parent(state, trail[0]) }
}

// A visited neighbor is always an ancestor or a descendant, so only a cell's parent has the depth
// before its own.
inline fn Grid.neighbor_marked(self, place: Place, depth: u32) -> Place {
  require width > 0, height > 0
  spec layout = layout_of(width, height)
  proved require layout.has(place), @marks.size < blocked
  claim if @marks.get(place + 1) == depth
      or @marks.get(place - 1) == depth
      or @marks.get(place + layout.stride) == depth
      or @marks.get(place - layout.stride) == depth {
    @marks.get(result) == depth and layout.joins(result, place)
  }

  // With `neighbors`, the compiler may work the four out in a vector, which is much slower.
  stride = width + 1
  first = Int(place) - stride
  around = @marks[first..first + 2 * stride + 1]
  var found = stride
  for offset in [stride + 1, stride - 1, 2 * stride, 0] {
    if around[offset] == depth { found = offset }
  }

  u32(first + found)
}
