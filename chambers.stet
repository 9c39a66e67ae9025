// Splits the ice that a skater can reach at its chokepoints.
part of territory

// A stretch of ice that no single cell divides. The only way in is from `entrance`, which is the
// skater's cell or a chokepoint, and isn't one of its `cells`. Each cell of a dead-end corridor is
// a chamber of its own.
pub data Chamber { entrance: Cell, cells: List<Cell> }

// Returns the chambers, each after the one that leads to it. Every cell that the skater can reach
// is in exactly one.
pub simd fn chambers<width, height>(ice: Cells<width, height>, skater: Cell) -> List<Chamber> {
  require 0 <= skater.x < width, 0 <= skater.y < height
  claim never panics
  claim terminates

  var grid = Grid.new(ice), found = List<Chamber>(), unassigned = List<Place>()

  // A cell's summary counts the cells beyond it that are still unassigned.
  var stack = Stack<Int>.new(width * height)
  var walk = Walk.new(edit grid, edit stack, grid.place_of(skater), 0)
  loop {
    invariant walk.here.summary >= 0, every frame in stack.frames { frame.summary >= 0 }
    invariant stack.frames.sum(frame => frame.summary) + walk.here.summary == unassigned.size
    decreases walk.state.steps_left()

    if walk.go_on(edit grid, edit stack, 0) { continue }
    (visit, beyond) = walk.back_out(grid, edit stack) else break
    unassigned.push(visit.place)
    if visit.opens_chamber {
      first = unassigned.size - beyond - 1
      cells = unassigned[first..].map(place => cell_at(place, width))
      unassigned.truncate(first)
      found.push(Chamber { entrance: cell_at(visit.parent, width), cells })
    } else {
      walk.here.summary += beyond + 1
    }
  }

  found.reverse()
  found
}

// Returns the cells that would cut the skater off from some other ice if they cracked.
pub simd fn chokepoints<width, height>(
  ice: Cells<width, height>,
  skater: Cell,
) -> Cells<width, height> {
  require 0 <= skater.x < width, 0 <= skater.y < height
  claim never panics
  claim terminates
  claim result.is_tidy()
  claim every point: Point {
    result.holds(point) == is_chokepoint(ice.members(), point_of(skater), point)
  }

  var grid = Grid.new(ice), found = Cells<width, height>.empty()
  var stack = Stack<()>.new(width * height)
  var walk = Walk.new(edit grid, edit stack, grid.place_of(skater), ())
  spec first = walk.state
  spec arena = Arena { ice: ice.members(), skater: point_of(skater), bonus: [] }
  proof gates_start(first, arena)
  loop {
    // The walk has only visited cells that the skater can reach.
    invariant walk.is_on(grid, stack), walk.state.is_run_of(first), has_reached(walk.state, arena)
    decreases walk.state.steps_left()

    spec (before, earlier) = (walk.state, found)
    if walk.go_on(edit grid, edit stack, ()) {
      proof reach_goes_on(before, walk.state, arena)
      prove every gate: Point { is_judged(walk.state, arena, gate, found.holds(gate)) } by {
        gates_go_on(before, walk.state, arena, gate, found.holds(gate))
      }

      continue
    }

    (visit, _) = walk.back_out(grid, edit stack) else break
    parent = cell_at(visit.parent, width)
    prove point_of(parent) == walk.state.cell_at(walk.depth)
    proof trail_is_on_rink(walk.state)
    if visit.opens_chamber { found.add(parent) }
    prove every gate: Point { is_judged(walk.state, arena, gate, found.holds(gate)) } by {
      gates_back_out(before, walk.state, arena, gate, earlier.holds(gate), found.holds(gate))
    }
  }

  prove every gate: Point {
    gate == arena.skater or found.holds(gate) == is_chokepoint(arena.ice, arena.skater, gate)
  } by {
    gates_end(walk.state, arena, gate, found.holds(gate))
  }

  found.remove(skater)
  found
}
