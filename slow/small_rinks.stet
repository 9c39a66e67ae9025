// Runs the built package on every rink of 5 by 4, and compares it with trying every route.
//
// Unlike the rinks of 4 by 3 in the other tests, these can have a room with a corridor around it.
import territory { Cell, Cells }

const width = 5
const height = 4

// A pattern has a bit for each cell, with a spare one after each row so that no move wraps around.
const stride = width + 1

data WrongAnswer { what: Text, pattern: u64, skater: Cell }

fn bit_of(cell: Cell) -> u64 { u64(1) << (cell.y * stride + cell.x) }

fn beside(bits: u64) -> u64 {
  (bits << 1) | (bits >> 1) | (bits << stride) | (bits >> stride)
}

// Whether any legal route has this many moves.
fn has_route(intact: u64, here: u64, moves: Int) -> Bool {
  decreases moves

  if moves <= 0 { return true }
  var choices = beside(here) & intact
  while choices != 0 {
    next = u64(1) << choices.trailing_zeros()

    // allow(deep-input): each call takes a cell from the rink's 20.
    if has_route(intact ^ next, next, moves - 1) { return true }
    choices &= choices - 1
  }

  false
}

fn try_skater(ice: Cells<width, height>, pattern: u64, skater: Cell) {
  var here = bit_of(skater), intact = pattern & ~here
  bound = territory.survival_bound(ice, skater)
  if has_route(intact, here, bound + 1) {
    fail WrongAnswer { what: "a route beats the bound", pattern, skater }
  }

  route = territory.survival_route(ice, skater)
  if route.size > bound {
    fail WrongAnswer { what: "the route beats the bound", pattern, skater }
  }

  for cell in route {
    here = bit_of(cell) & beside(here) & intact
    if here == 0 {
      fail WrongAnswer { what: "an illegal move", pattern, skater }
    }

    intact ^= here
  }
}

fn main() {
  rink = Cells<width, height>.full().list()
  for choice in 0..1 << rink.size {
    var intact = List<Cell>(), pattern: u64 = 0
    for index, cell in rink {
      if (choice >> index) & 1 == 1 {
        intact.push(cell)
        pattern |= bit_of(cell)
      }
    }

    ice = Cells<width, height>.of(intact)
    for skater in intact { try_skater(ice, pattern, skater) }
  }
}
