// How the checkerboard limits the moves that a route can make within one chamber.
//
// The first move from the entrance lands on an odd cell, which has the other color, and the second
// on an even one. They go on alternating, so the scarcer color sets the limit.

// The most moves that can end on an odd cell, in a chamber with this many cells of each kind.
internal inline fn moves_to_odd_cell(odd_count: Int, even_count: Int) -> Int {
  2 * min(odd_count, even_count + 1) - 1
}

// The most moves that can end on an even cell.
internal inline fn moves_to_even_cell(odd_count: Int, even_count: Int) -> Int {
  2 * min(odd_count, even_count)
}

expect (moves_to_odd_cell(4, 4), moves_to_even_cell(4, 4)) == (7, 8)
expect (moves_to_odd_cell(5, 2), moves_to_even_cell(5, 2)) == (5, 4)
expect (moves_to_odd_cell(3, 5), moves_to_even_cell(3, 5)) == (5, 6)
