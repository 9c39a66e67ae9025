// Slow and obvious versions of the package's answers, written from the spec. They use no bitboards.
import ./cell { Cell }

pub fn neighbors(cell: Cell) -> [Cell; 4] {
  Cell { x, y } = cell
  [Cell { x: x - 1, y }, Cell { x: x + 1, y }, Cell { x, y: y - 1 }, Cell { x, y: y + 1 }]
}

// Returns the fewest moves to each cell that can be reached, apart from the start.
pub fn distances(ice: Set<Cell>, start: Cell) -> Map<Cell, Int> {
  var found = Map<Cell, Int>(), queue = Deque<(Cell, Int)>()
  queue.push_back((start, 0))
  while queue.pop_front() is some((cell, moves)) {
    for next in neighbors(cell) {
      if next == start or not ice.has(next) or found.has(next) { continue }
      found[next] = moves + 1
      queue.push_back((next, moves + 1))
    }
  }

  found
}

// Returns the skaters that get to each cell first, for the cells that any of them can reach.
pub fn first_arrivals(ice: Set<Cell>, skaters: [Cell]) -> Map<Cell, List<Int>> {
  intact = ice.difference(Set.of(skaters))
  by_skater = skaters.map(skater => distances(intact, skater))
  var arrivals = Map<Cell, List<Int>>()
  for cell in intact {
    fewest = by_skater.filter_map(moves => moves.get(cell)).min() else continue
    for index, moves in by_skater {
      if moves.get(cell) == fewest { arrivals.get_or_insert(cell, []).push(index) }
    }
  }

  arrivals
}
