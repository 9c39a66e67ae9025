// Slow and obvious versions of the package's answers, written from the spec. They use no bitboards.
import ./cell { Cell }

pub fn neighbors(cell: Cell) -> [Cell; 4] {
  Cell { x, y } = cell
  [Cell { x: x - 1, y }, Cell { x: x + 1, y }, Cell { x, y: y - 1 }, Cell { x, y: y + 1 }]
}

// Returns the fewest moves to each cell that can be reached, apart from the start.
pub fn distances(ice: Set<Cell>, start: Cell) -> Map<Cell, Int> {
  var found = Map<Cell, Int>(), queue = Deque<(Cell, Int)>()
  queue.push_back((start, 0))
  while queue.pop_front() is some((cell, moves)) {
    for next in neighbors(cell) {
      if next == start or not ice.has(next) or found.has(next) { continue }
      found[next] = moves + 1
      queue.push_back((next, moves + 1))
    }
  }

  found
}

// Returns the skaters that get to each cell first, for the cells that any of them can reach.
pub fn first_arrivals(ice: Set<Cell>, skaters: [Cell]) -> Map<Cell, List<Int>> {
  intact = ice.difference(Set.of(skaters))
  by_skater = skaters.map(skater => distances(intact, skater))
  var arrivals = Map<Cell, List<Int>>()
  for cell in intact {
    fewest = by_skater.filter_map(moves => moves.get(cell)).min() else continue
    for index, moves in by_skater {
      if moves.get(cell) == fewest { arrivals.get_or_insert(cell, []).push(index) }
    }
  }

  arrivals
}

// Returns, for each cell that can be reached, the other cells that every way to it goes through.
// They're in the order that a skater would meet them.
pub fn gates(ice: Set<Cell>, skater: Cell) -> Map<Cell, List<Cell>> {
  nearest_first = distances(ice, skater).keys()
  var found = Map.of(nearest_first, cell => (cell, List<Cell>()))
  for gate in nearest_first {
    without_gate = distances(ice.difference(Set.of([gate])), skater)
    for cell in nearest_first {
      if cell != gate and not without_gate.has(cell) { found.get_or_insert(cell, []).push(gate) }
    }
  }

  found
}

// Returns each chamber's entrance and cells. Two cells share a chamber if they're behind the same
// last gate, and there's a way between them that doesn't use it.
pub fn chambers(ice: Set<Cell>, skater: Cell) -> List<(Cell, Set<Cell>)> {
  entrances =
    Map.of_pairs(gates(ice, skater).map((cell, before) => (cell, before.last() else skater)))
  var found = List<(Cell, Set<Cell>)>()
  for cell, entrance in entrances {
    if found.any(((_, cells)) => cells.has(cell)) { continue }
    joined = distances(ice.difference(Set.of([entrance])), cell).keys() + [cell]
    found.push((entrance, Set.of(joined.filter(other => entrances.get(other) == entrance))))
  }

  found
}

// Returns a plan's moves, up to the first that a skater couldn't make.
pub fn legal_part(ice: Set<Cell>, skater: Cell, plan: [Cell]) -> List<Cell> {
  var trail: List<Cell> = [skater]
  for next in plan {
    if not neighbors(trail[trail.size - 1]).has(next) or not ice.has(next) or trail.has(next) {
      break
    }

    trail.push(next)
  }

  copy trail[1..]
}

// Returns the part of a plan that counts. Its first cell is skipped if the skater is on it.
pub fn counted_part(ice: Set<Cell>, skater: Cell, plan: [Cell]) -> List<Cell> {
  skipped = Int(plan.size > 0 and plan[0] == skater)
  legal_part(ice, skater, plan[skipped..])
}

// Tries every legal route, and returns the length of the longest.
pub fn longest_route(ice: Set<Cell>, skater: Cell) -> Int {
  var intact = ice.difference(Set.of([skater]))
  longest_from(edit intact, skater)
}

fn longest_from(edit intact: Set<Cell>, cell: Cell) -> Int {
  var longest = 0
  for next in neighbors(cell) {
    if not intact.has(next) { continue }
    intact.swap_remove(next)
    longest = max(longest, 1 + longest_from(edit intact, next))
    intact.add(next)
  }

  longest
}

// Tries every chain of chambers, and every cell to leave each one by.
pub fn survival_bound(all_chambers: [(Cell, Set<Cell>)], from: Cell) -> Int {
  var bound = 0
  for (entrance, cells) in all_chambers {
    if entrance != from { continue }
    even_cells = cells.count(cell => have_same_color(cell, from))
    for exit in cells {
      onward = survival_bound(all_chambers, exit)
      for moves in 1..=cells.size {
        has_enough = moves / 2 <= even_cells and moves - moves / 2 <= cells.size - even_cells
        if has_enough and (moves % 2 == 0) == have_same_color(exit, from) {
          bound = max(bound, moves + onward)
        }
      }
    }
  }

  bound
}

fn have_same_color(a: Cell, b: Cell) -> Bool { (a.x + a.y) % 2 == (b.x + b.y) % 2 }
