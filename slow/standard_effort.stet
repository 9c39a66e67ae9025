// Checks that the standard effort settles every rink of 6 by 5, and prints the most that any needs.
//
// A search only depends on the skater's pocket, wherever that is. So this tries each connected
// shape that touches the top and the left, with the skater on each of its cells.
import cores
import territory { Cell, Cells, standard_effort }

const width = 6
const height = 5

// A pattern has a bit for each cell, in reading order.
const top_row: u64 = (1 << width) - 1
const left_column: u64 = 0b000001_000001_000001_000001_000001

// Each batch has the patterns that agree in their high bits.
const batch_bits = 20

data Unsettled { pattern: u64, skater: Cell }

fn is_connected(pattern: u64) -> Bool {
  var reached = pattern & ~(pattern - 1)
  for _ in 0..width * height {
    sideways = ((reached << 1) & ~left_column) | ((reached & ~left_column) >> 1)
    more = pattern & (reached | sideways | (reached << width) | (reached >> width))
    if more == reached { break }
    reached = more
  }

  reached == pattern
}

// Returns the number of searches, and the least effort that settles them all.
fn try_batch(batch: Int) -> (Int, Int) {
  rink = Cells<width, height>.full().list()
  var searches = 0, effort = 0
  for low_bits in 0..1 << batch_bits {
    pattern = u64((batch << batch_bits) + low_bits)
    if pattern & top_row == 0 or pattern & left_column == 0 or not is_connected(pattern) {
      continue
    }

    intact = rink.filter(cell => (pattern >> (cell.y * width + cell.x)) & 1 == 1)
    ice = Cells<width, height>.of(intact)
    for skater in intact {
      searches += 1
      while not territory.search_route(ice, skater, effort).is_known_longest() {
        decreases standard_effort - effort

        if effort >= standard_effort { fail Unsettled { pattern, skater } }
        effort += 1
      }
    }
  }

  (searches, effort)
}

fn main() {
  batches = List.filled_by(1 << (width * height - batch_bits), batch => batch)
  found = cores.map(batches, batch => try_batch(batch))
  effort = found.map(each => each.1).max() else panic("there's always a batch")
  Console.print("An effort of {effort} settles all {found.sum(each => each.0)} searches.")
}
