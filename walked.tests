// Plain versions of the answers that depend on the order of a depth-first walk. They pin down which
// route is suggested and how chambers are listed, and are quick enough for rinks of a real size.
import ./territory { Cell, Chamber }

type Walk {
  open: Set<Cell>,
  depths: Map<Cell, Int> = Map(),
  parents: Map<Cell, Cell> = Map(),
  finished: List<Cell> = [],
  unassigned: List<Cell> = [],
  chambers: List<Chamber> = [],
}

fn right_left_down_up(cell: Cell) -> [Cell; 4] {
  Cell { x, y } = cell
  [Cell { x: x + 1, y }, Cell { x: x - 1, y }, Cell { x, y: y + 1 }, Cell { x, y: y - 1 }]
}

fn walk(open: Set<Cell>, start: Cell) -> Walk {
  var state = Walk { open }
  _ = state.visit(start, 0)
  state
}

// Returns the least depth that the walk touches from this cell on.
fn Walk.visit(edit self, cell: Cell, depth: Int) -> Int {
  @depths[cell] = depth
  var low = depth
  for next in right_left_down_up(cell) {
    if @depths.get(next) is some(other) {
      low = min(low, other)
    } else if @open.has(next) {
      @parents[next] = cell
      earlier = @unassigned.size
      next_low = @visit(next, depth + 1)
      @finished.push(next)
      @unassigned.push(next)
      low = min(low, next_low)
      if next_low >= depth {
        @chambers.push(Chamber { entrance: cell, cells: @unassigned.split_off(earlier) })
      }
    }
  }

  low
}

fn Walk.trail_to(self, end: Cell) -> List<Cell> {
  var trail = List<Cell>(), cell = end
  while @parents.get(cell) is some(parent) {
    trail.push(cell)
    cell = parent
  }

  trail.reversed()
}

pub fn chambers(ice: Set<Cell>, skater: Cell) -> List<Chamber> {
  walk(ice, skater).chambers.reversed()
}

// Returns the bound, and the y and x where a route that met it would end.
fn Walk.best_ending(self, skater: Cell) -> (Int, Int, Int) {
  var best = Map<Cell, (Int, Int, Int)>()
  for Chamber { entrance, cells } in @chambers {
    odd = cells.count(cell => differ_in_color(cell, entrance))
    even = cells.size - odd
    for exit in cells {
      moves = if differ_in_color(exit, entrance) {
        2 * min(odd, even + 1) - 1
      } else {
        2 * min(odd, even)
      }

      (onward, y, x) = best.get(exit) else (0, exit.y, exit.x)
      ending = (moves + onward, y, x)
      if ending > (best.get(entrance) else (0, 0, 0)) { best[entrance] = ending }
    }
  }

  best.get(skater) else (0, skater.y, skater.x)
}

fn differ_in_color(a: Cell, b: Cell) -> Bool { (a.x + a.y + b.x + b.y) % 2 == 1 }

pub fn survival_bound(ice: Set<Cell>, skater: Cell) -> Int {
  walk(ice, skater).best_ending(skater).0
}

// Makes a pass for the rink and one for its swap, and only takes the second route if it's longer.
// It never runs out of work, as the package mustn't on any ordinary rink.
pub fn survival_route(ice: Set<Cell>, skater: Cell) -> List<Cell> {
  route = route_as_it_lies(ice, skater, Int.max_value())
  other = route_as_it_lies(Set.of(ice.map(swap_of)), swap_of(skater), Int.max_value())
  if other.size > route.size { other.map(swap_of) } else { route }
}

fn swap_of(cell: Cell) -> Cell { Cell { x: cell.y, y: cell.x } }

pub fn route_as_it_lies(ice: Set<Cell>, skater: Cell, work: Int) -> List<Cell> {
  scouted = walk(ice, skater)
  (_, y, x) = scouted.best_ending(skater)
  var route = [skater] + scouted.trail_to(Cell { x, y })
  var open = ice.difference(Set.of(route)), work_left = work
  loop {
    widen(edit route, edit open)
    widened_size = route.size
    add_detours(edit route, edit open, edit work_left)
    if route.size == widened_size { break }
  }

  loop {
    around = right_left_down_up(route[route.size - 1])
    next = around.first_where(cell => open.has(cell)) else return route.split_off(1)
    route.push(next)
    open.swap_remove(next)
  }
}

fn widen(edit route: List<Cell>, edit open: Set<Cell>) {
  var index = 0
  while index + 1 < route.size {
    move = [route[index], route[index + 1]]
    (dx, dy) = if move[0].y == move[1].y { (0, 1) } else { (1, 0) }
    sides =
      [1, -1].map(sign => move.map(cell => Cell { x: cell.x + sign * dx, y: cell.y + sign * dy }))
    if sides.first_where(side => side.all(cell => open.has(cell))) is some(side) {
      for offset, cell in side {
        route.insert(index + 1 + offset, cell)
        open.swap_remove(cell)
      }
    } else {
      index += 1
    }
  }
}

fn add_detours(edit route: List<Cell>, edit open: Set<Cell>, edit work_left: Int) {
  work_left -= route.size
  before = replace(edit route, [])
  var index_of = Map<Cell, Int>(), index = 0
  for position, cell in before { index_of[cell] = position }
  while index < before.size {
    here = before[index]
    route.push(here)
    var best_end = here, best_rejoin = index + 1, best_gain = 0
    if work_left > 0 and right_left_down_up(here).any(cell => open.has(cell)) {
      scouted = walk(open, here)
      work_left -= scouted.finished.size + 4
      for end in scouted.finished {
        touched = right_left_down_up(end).filter_map(cell => index_of.get(cell))
        rejoin = touched.filter(other => other > index).min() else before.size
        gain = (scouted.depths.get(end) else panic("it was visited")) - (rejoin - index - 1)
        if gain > best_gain { (best_end, best_rejoin, best_gain) = (end, rejoin, gain) }
      }

      open.extend(before[index + 1..best_rejoin])
      for cell in scouted.trail_to(best_end) {
        route.push(cell)
        open.swap_remove(cell)
      }
    }

    index = best_rejoin
  }
}
