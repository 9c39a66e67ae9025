// The ice as a number for each cell, for the searches that go one cell at a time.
import ./cell { Cell }
import ./cells { Cells }

// A cell that a walk has visited is marked with its depth, which is between these two. So once a
// cell has no open neighbor, the least mark around it says how far back along the walk it touches.
const open: u32 = 0
const blocked = u32.max_value()

const start_depth: u32 = 1

// A walk's stack starts with this much room, and grows if it has to.
const usual_depth = 4096

// A cell's index in the grid. There's a blocked row above the rink and another below it, and a
// blocked cell after each row, so no step has to test for an edge.
internal type Place = u32

internal type Grid<width, height> { marks: List<u32> }
  where marks.size == (width + 1) * (height + 2)

// A cell that a walk has finished with, and the one that it came from. If `opens_chamber`, then all
// that the walk found from here on can only be reached through `parent`.
internal data Visit { place: Place, parent: Place, moves: u32, opens_chamber: Bool }

// `low` is the least depth that this cell touches, or any cell that the walk went on to from it.
type Frame<Summary> { place: Place, low: u32, summary: Summary }

// The cells that a walk has yet to back out of. It's left empty, so many walks can share one.
internal type Stack<Summary> { frames: List<Frame<Summary>> }

internal inline fn Stack.new(cell_count: Size) -> Stack<Summary> {
  var frames = List<Frame<Summary>>()
  frames.reserve(min(cell_count, usual_depth))
  Stack { frames }
}

internal inline fn Grid.new<width, height>(ice: Cells<width, height>) -> Grid<width, height> {
  var marks = List.filled((width + 1) * (height + 2), blocked)
  for y in 0..height {
    left = (y + 1) * (width + 1)
    ice.unpack_row(y, blocked, edit marks[left..left + width])
  }

  Grid { marks }
}

internal inline fn Grid.place_count<width, height>(self) -> Size { @marks.size }

internal inline fn Grid.place_of<width, height>(self, cell: Cell) -> Place {
  require 0 <= cell.x < width, 0 <= cell.y < height

  u32((cell.y + 1) * (width + 1) + cell.x)
}

internal inline fn cell_at(place: Place, width: Size) -> Cell {
  Cell { x: Int(place) % (width + 1), y: Int(place) / (width + 1) - 1 }
}

internal inline fn neighbors(place: Place, width: Size) -> [Place; 4] {
  [place + 1, place - 1, place + u32(width + 1), place - u32(width + 1)]
}

internal inline fn Grid.is_open<width, height>(self, place: Place) -> Bool { @marks[place] == open }

internal inline fn Grid.has_open_neighbor<width, height>(self, place: Place) -> Bool {
  require width > 0, height > 0

  stride = width + 1
  first = Int(place) - stride
  around = @marks[first..first + 2 * stride + 1]
  min(min(around[stride + 1], around[stride - 1]), min(around[2 * stride], around[0])) == open
}

internal inline fn Grid.block<width, height>(edit self, place: Place) { @marks[place] = blocked }

internal inline fn Grid.reopen<width, height>(edit self, place: Place) { @marks[place] = open }

// Walks depth first over the open cells that can be reached from `start`, and finds the chambers by
// Hopcroft and Tarjan's method for biconnected components.
//
// Each cell has a summary, which begins as `empty`. As the walk backs out of a cell, `finish` gets
// that cell's summary, and adds it to the parent's. The result is the start's summary.
internal inline fn Grid.walk<width, height, Summary: Plain>(
  edit self,
  start: Place,
  empty: Summary,
  finish: fn(Visit, Summary, edit Summary),
) -> Summary {
  var stack = Stack<Summary>.new(width * height)
  @walk_with(edit stack, start, empty, finish)
}

internal inline fn Grid.walk_with<width, height, Summary: Plain>(
  edit self,
  edit stack: Stack<Summary>,
  start: Place,
  empty: Summary,
  finish: fn(Visit, Summary, edit Summary),
) -> Summary {
  edit ancestors = stack.frames
  var here = Frame { place: start, low: start_depth, summary: empty }, depth = start_depth
  @marks[start] = depth
  loop {
    // One slice from the cell above to the cell below takes the place of a guard on each neighbor.
    stride = width + 1
    first = Int(here.place) - stride
    edit around = @marks[first..first + 2 * stride + 1]
    (right, left, below, above) = (stride + 1, stride - 1, 2 * stride, 0)
    next = if around[right] == open {
      right
    } else if around[left] == open {
      left
    } else if around[below] == open {
      below
    } else {
      above
    }

    if around[next] == open {
      ancestors.push(here)
      depth += 1
      around[next] = depth
      here = Frame { place: u32(first + next), low: depth, summary: empty }
      continue
    }

    least = min(min(around[right], around[left]), min(around[below], around[above]))
    var parent = ancestors.pop() else return here.summary
    low = min(here.low, least)
    depth -= 1
    visit = Visit {
      place: here.place,
      parent: parent.place,
      moves: depth,
      opens_chamber: low >= depth,
    }

    finish(visit, here.summary, edit parent.summary)
    parent.low = min(parent.low, low)
    here = parent
  }
}

// Adds the moves by which the last walk got to a cell.
internal inline fn Grid.add_trail_to<width, height>(self, end: Place, edit route: List<Place>) {
  require width > 0, height > 0
  require start_depth <= @marks[end] < blocked

  first = route.size
  route.grow_by(@marks[end] - start_depth, end)
  edit trail = route[first..]
  for index in reverse 1..trail.size {
    // A visited neighbor is always an ancestor or a descendant, so only the parent has this depth.
    parent_depth = u32(index) + start_depth
    for place in neighbors(trail[index], width) {
      if @marks[place] == parent_depth { trail[index - 1] = place }
    }
  }
}
