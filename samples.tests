// Rinks for the tests to try.
import random
import ./territory { Cell, Cells, Direction, Rink }

// Up to half of the ice is cracked. The skaters are anywhere, even on intact ice or on each other.
pub fn scattered<width, height>(seed: u64, skater_count: Size) -> Rink<width, height> {
  var rng = random.new(seed), ice = Cells<width, height>.full()
  cracked_share = rng.float() / 2.0
  for cell in ice.list() {
    if rng.chance(cracked_share) { ice.remove(cell) }
  }

  skaters = List.filled_by(skater_count, _ => Cell { x: rng.below(width), y: rng.below(height) })
  Rink { ice, skaters }
}

// The same as `after_duel`, on a rink that had up to a fifth of its ice cracked at the start.
pub fn after_cracked_duel<width, height>(seed: u64) -> Rink<width, height> {
  var rng = random.new(~seed), rink = after_duel<width, height>(seed)
  for _ in 0..rng.below(width * height / 5) {
    rink.ice.remove(Cell { x: rng.below(width), y: rng.below(height) })
  }

  rink
}

// Each bit of the pattern says whether a cell is intact, in reading order.
pub fn patterned<width, height>(pattern: Size) -> Cells<width, height> {
  var ice = Cells<width, height>.empty()
  for index, cell in Cells<width, height>.full().list() {
    if (pattern >> index) & 1 == 1 { ice.add(cell) }
  }

  ice
}

// The ice that's left after some skaters have wandered over it, mostly in straight lines. The one
// skater that's listed is on a random cell.
pub fn after_duel<width, height>(seed: u64) -> Rink<width, height> {
  var rng = random.new(seed), ice = Cells<width, height>.full()
  for _ in 0..3 {
    var cell = Cell { x: rng.below(width), y: rng.below(height) }, heading = Direction.right
    for _ in 0..width * height / 10 {
      ice.remove(cell)
      if not ice.has(cell.step(heading)) or rng.chance(0.25) {
        heading = rng.choice(Direction.all.filter(way => ice.has(cell.step(way)))) else break
      }

      cell = cell.step(heading)
    }
  }

  Rink { ice, skaters: [Cell { x: rng.below(width), y: rng.below(height) }] }
}
