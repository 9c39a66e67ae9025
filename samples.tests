// Rinks and routes for the tests to try.
import random
import ./territory { Cell, Cells, Direction, Rink }

// Up to half of the ice is cracked. The skaters are anywhere, even on intact ice or on each other.
pub fn scattered<width, height>(seed: u64, skater_count: Size) -> Rink<width, height> {
  var rng = random.new(seed), ice = Cells<width, height>.full()
  cracked_share = rng.float() / 2.0
  for cell in ice.list() {
    if rng.chance(cracked_share) { ice.remove(cell) }
  }

  skaters = List.filled_by(skater_count, _ => Cell { x: rng.below(width), y: rng.below(height) })
  Rink { ice, skaters }
}

// The same as `after_duel`, on a rink that had up to a fifth of its ice cracked at the start.
pub fn after_cracked_duel<width, height>(seed: u64) -> Rink<width, height> {
  var rng = random.new(~seed), rink = after_duel<width, height>(seed)
  for _ in 0..rng.below(width * height / 5) {
    rink.ice.remove(Cell { x: rng.below(width), y: rng.below(height) })
  }

  rink
}

// Each bit of the pattern says whether a cell is intact, in reading order.
pub fn patterned<width, height>(pattern: Size) -> Cells<width, height> {
  var ice = Cells<width, height>.empty()
  for index, cell in Cells<width, height>.full().list() {
    if (pattern >> index) & 1 == 1 { ice.add(cell) }
  }

  ice
}

// Upright lanes that are one cell wide, joined by the top and bottom rows. The skater is at the top
// left.
pub fn upright_lanes<width, height>() -> Rink<width, height> {
  rink = Cells<width, height>.full().list()
  intact = rink.filter(cell => cell.y == 0 or cell.y == height - 1 or cell.x % 2 == 0)
  Rink { ice: Cells<width, height>.of(intact), skaters: [Cell { x: 0, y: 0 }] }
}

// The same ice and skaters, with the rows and columns swapped.
pub fn swapped<width, height>(rink: Rink<width, height>) -> Rink<height, width> {
  ice = Cells<height, width>.of(rink.ice.list().map(cell => Cell { x: cell.y, y: cell.x }))
  Rink { ice, skaters: rink.skaters.map(cell => Cell { x: cell.y, y: cell.x }) }
}

// The ice that's left after some skaters have wandered over it, mostly in straight lines. The one
// skater that's listed is on a random cell.
pub fn after_duel<width, height>(seed: u64) -> Rink<width, height> {
  var rng = random.new(seed), ice = Cells<width, height>.full()
  for _ in 0..3 {
    var cell = Cell { x: rng.below(width), y: rng.below(height) }, heading = Direction.right
    for _ in 0..width * height / 10 {
      ice.remove(cell)
      if not ice.has(cell.step(heading)) or rng.chance(0.25) {
        heading = rng.choice(Direction.all.filter(way => ice.has(cell.step(way)))) else break
      }

      cell = cell.step(heading)
    }
  }

  Rink { ice, skaters: [Cell { x: rng.below(width), y: rng.below(height) }] }
}

// Rooms with up to `longest_side` cells a side, joined by corridors. They may overlap, or touch at
// a side or a corner, and some have a crack or two. The skaters are on the ice.
pub fn joined_rooms<width, height>(
  seed: u64,
  room_count: Size,
  longest_side: Size,
  skater_count: Size = 1,
) -> Rink<width, height> {
  var rng = random.new(seed)
  var intact: List<Cell> = [Cell { x: rng.below(width), y: rng.below(height) }]
  for _ in 0..room_count {
    // Branching from a recent cell spreads the rooms across the rink.
    recent = intact.last_items(4 * longest_side * longest_side)
    var door = recent[rng.below(recent.size)]
    for _ in 0..2 {
      way = Direction.all[rng.below(4)]
      for _ in 0..rng.below(2 * longest_side) {
        next = door.step(way)
        if 0 <= next.x < width and 0 <= next.y < height { door = next }
        intact.push(door)
      }
    }

    (across, down) = (2 + rng.below(longest_side - 1), 2 + rng.below(longest_side - 1))
    (left, top) = (door.x - rng.below(across), door.y - rng.below(down))
    for y in max(top, 0)..min(top + down, height) {
      for x in max(left, 0)..min(left + across, width) { intact.push(Cell { x, y }) }
    }
  }

  var ice = Cells<width, height>.of(intact)
  for _ in 0..rng.below(room_count * longest_side / 4 + 1) {
    crack = intact[rng.below(intact.size)]
    ice.remove(crack)
    if rng.chance(0.5) {
      ice.remove(Cell { x: crack.x + rng.below(3) - 1, y: crack.y + rng.below(3) - 1 })
    }
  }

  Rink { ice, skaters: List.filled_by(skater_count, _ => intact[rng.below(intact.size)]) }
}

table way_of(letter: Char) -> Direction {
  'U'  => :up
  'D'  => :down
  'L'  => :left
  else => :right
}

// The cells that these moves lead to, from the first skater's.
pub fn cells_of<width, height>(rink: Rink<width, height>, moves: Str) -> List<Cell> {
  var here = rink.skaters[0], cells = List<Cell>()
  for letter in moves.chars {
    here = here.step(way_of(letter))
    cells.push(here)
  }

  cells
}
