// Limits how long a skater can keep moving.
//
// A route can't go back through a chokepoint, so it follows one chain of chambers. And each move
// changes the color of the skater's cell, as on a checkerboard, so within a chamber a route ends
// once either color runs out.
part of territory

// The cells of one color, in the part of a chamber that a walk has finished with. `onward` is the
// most moves that can be made in later chambers, by leaving this one at any of those cells.
type ColorTally { count: u32 = 0, onward: u32 = 0 }

// The colors are relative to the cell whose summary this is.
type Tally { same: ColorTally, opposite: ColorTally }

// Returns a number of moves that no legal route from the skater's cell can exceed.
pub simd fn survival_bound<width, height>(ice: Cells<width, height>, skater: Cell) -> Int {
  var grid = Grid.new(ice)
  one_cell = Tally { same: ColorTally { count: 1 }, opposite: ColorTally {} }
  total = grid.walk(grid.place_of(skater), one_cell, (visit, tally, edit parent) => {
    if visit.opens_chamber {
      parent.same.onward = max(parent.same.onward, chamber_bound(tally.same, tally.opposite))
    } else {
      parent.same.merge(tally.opposite)
      parent.opposite.merge(tally.same)
    }
  })

  total.same.onward
}

inline fn ColorTally.merge(edit self, other: ColorTally) {
  @count += other.count
  @onward = max(@onward, other.onward)
}

// Bounds the moves from a chamber's entrance on. The first move lands on an `odd` cell, as does
// every other one after it.
inline fn chamber_bound(odd: ColorTally, even: ColorTally) -> u32 {
  require odd.count > 0

  to_odd_cell = 2 * min(odd.count, even.count + 1) - 1
  to_even_cell = 2 * min(odd.count, even.count)
  max(to_odd_cell + odd.onward, to_even_cell + even.onward)
}
