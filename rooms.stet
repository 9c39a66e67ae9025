// Sums the ice up as a few rooms and the narrow passages between them, a whole bitboard at a time.
//
// No single cell can divide a square of 2 by 2, or any number of them that are joined side to side.
// Those make a room. So a room lies within one chamber, and a survey can take it in one step.
import ./cell { Cell }
import ./cells { Cells, has_bit_for }
import ./proofs/distance { can_reach, same_distance }
import ./fill { filled_by_tiles, has_no_strays, without_strays }
import ./flat { Flat }
import ./proofs/floor { Floor, are_linked, leaves_out_nooks, squares_at }
import ./proofs/limits { Arena }
import ./proofs/point { Point, point_of }

// - `squares` has the top left cell of each square that's in a room.
// - `exits` has, for each Direction, the cells from which that move isn't within a room.
// - A nook is a cell with just one neighbor. No exit leads to one, since there are many of them and
//   each only adds a last move.
internal data FloorMap<width, height> {
  squares: Cells<width, height>,
  in_rooms: Flat<width, height>,
  exits: [Flat<width, height>; 4],
  beside_nooks: Flat<width, height>,
  floor: ProofOnly<Floor>,
}

// Whether the map is its `floor`, in bits.
internal spec fn FloorMap.is_right(self) -> Bool {
  opaque

  @floor.arena.ice.size <= 2048 * ((width + 63) / 64) * ((height + 31) / 32)
    and @floor.is_right()
    and has_no_strays(@squares)
    and @floor.squares == @squares.points()
    and (every cell: Point {
      if @floor.arena.ice.has(cell) { has_bit_for(width, height, cell) }
    })
    and (every cell: Point { @in_rooms.holds(cell) == @floor.in_rooms.has(cell) })
    and (every cell: Point { @beside_nooks.holds(cell) == @floor.arena.bonus.has(cell) })
    and every way in 0..4, cell: Point { @exits[way].holds(cell) == @floor.has_exit(cell, way) }
}

// The map includes the skater's cell.
internal inline fn FloorMap.new(
  ice: Cells<width, height>,
  skater: Cell,
) -> FloorMap<width, height> {
  require 0 <= skater.x < width, 0 <= skater.y < height
  claim result.is_right()
  claim result.floor.arena.skater == point_of(skater),
    leaves_out_nooks(result.floor.arena, ice.members())

  start = Cells<width, height>.only(skater)
  open = ice.union(start)
  without_nooks = with_two_neighbors(open).union(start)
  beside_nooks = open.difference(without_nooks).neighbors_in(open)

  squares = squares_in(patched(open))
  (tops_and_bottoms, sides) =
    (squares.union(squares.from_above()), squares.union(squares.from_left()))
  in_rooms = sides.union(sides.from_above()).intersection(open).difference(shared_corners(squares))

  right =
    pairs_across(without_nooks).difference(pairs_across(in_rooms).intersection(tops_and_bottoms))
  down = pairs_down(without_nooks).difference(pairs_down(in_rooms).intersection(sides))
  (up, left) = (down.from_above(), right.from_left())

  spec arena = Arena {
    ice: without_nooks.points(),
    skater: point_of(skater),
    bonus: beside_nooks.points(),
  }

  spec exits = [up.points(), right.points(), down.points(), left.points()]
  spec floor = Floor { arena, squares: squares.points(), in_rooms: in_rooms.points(), exits }
  prove every cell: Point {
    floor.has_exit(cell, 0) == down.holds(cell.above())
      and floor.has_exit(cell, 1) == right.holds(cell)
      and floor.has_exit(cell, 2) == down.holds(cell)
      and floor.has_exit(cell, 3) == right.holds(cell.left())
  }

  prove every way in 0..4, cell: Point { floor.is_right_at(cell, way) }

  prove floor.is_right()
  FloorMap {
    squares,
    in_rooms: Flat.of(in_rooms),
    exits: [Flat.of(up), Flat.of(right), Flat.of(down), Flat.of(left)],
    beside_nooks: Flat.of(beside_nooks),
    floor: proof_only(floor),
  }
}

// Returns the room that a cell of `in_rooms` belongs to.
internal inline fn FloorMap.room_of(self, cell: Cell) -> Cells<width, height> {
  require 0 <= cell.x < width, 0 <= cell.y < height
  proved require @is_right(), @floor.in_rooms.has(point_of(cell))
  claim every other: Point {
    result.holds(other) == @floor.share_room(point_of(cell), other)
  } by {
    unfold @floor.share_room(point_of(cell), other)
    unfold are_linked(@floor.squares, point_of(cell), other)
  }

  start = Cells<width, height>.only(cell)
  row = start.union(start.from_right())
  seeds = row.union(row.from_below()).intersection(@squares)
  squares = filled_by_tiles(@squares, seeds)
  spec first = squares_at(@floor.squares, point_of(cell))
  prove every square: Point { seeds.points().has(square) == first.has(square) }
  prove every square: Point {
    squares.holds(square) == can_reach(@floor.squares, first, square)
  } by {
    same_distance(@floor.squares, first, @floor.squares, seeds.points(), square)
  }

  sides = squares.union(squares.from_left())
  sides.union(sides.from_above()).intersection(@in_rooms.cells())
}

// Mends each crack, or pair of touching cracks, that has ice all around it. There's a way around it
// whichever cell is lost, so this changes no chamber, and scattered cracks break up far fewer
// rooms.
inline fn patched<width, height>(open: Cells<width, height>) -> Cells<width, height> {
  (left, right) = (open.from_left(), open.from_right())
  (both_sides, either_side) = (left.intersection(right), left.union(right))

  // These are the middles of rows of three cells that have no crack.
  whole = both_sides.intersection(open)
  between_whole = whole.from_above().intersection(whole.from_below())

  // Ice without one lone crack has only trails on it, and isn't worth the rest.
  if between_whole.intersection(both_sides).difference(open).is_empty() { return open }

  nearly_whole = either_side.intersection(open).union(both_sides)
  crack_above = nearly_whole.from_above().intersection(whole.from_below())
  crack_below = whole.from_above().intersection(nearly_whole.from_below())
  crack_beside = between_whole.intersection(either_side)
  touches_at_most_one = crack_above.union(crack_below).intersection(both_sides).union(crack_beside)

  harmless = touches_at_most_one.union(open)
  threes = harmless.from_left().intersection(harmless).intersection(harmless.from_right())
  threes.from_above().intersection(threes).intersection(threes.from_below()).union(open)
}

// Any squares can be left out without changing the answer. This leaves out those that would make
// rooms too small to be worth a fill, and the strays that would slow one.
inline fn squares_in<width, height>(open: Cells<width, height>) -> Cells<width, height> {
  claim has_no_strays(result)

  squares = pairs_down(pairs_across(open))
  without_strays(squares.neighbors_in(squares))
}

// Returns the cells where two squares touch only by their corners. They're in neither's room.
inline fn shared_corners<width, height>(squares: Cells<width, height>) -> Cells<width, height> {
  claim every cell: Point {
    (here, left) = (squares.holds(cell), squares.holds(cell.left()))
    (above, diagonal) = (squares.holds(cell.above()), squares.holds(cell.left().above()))
    result.holds(cell)
      == (has_bit_for(width, height, cell) and here == diagonal and left == above and here != left)
  }

  changes = squares.exclusive_or(squares.from_left())
  changes
    .intersection(changes.from_above())
    .intersection(squares.exclusive_or(squares.from_above()))
}

inline fn with_two_neighbors<width, height>(cells: Cells<width, height>) -> Cells<width, height> {
  claim every cell: Point {
    count = Int(cells.holds(cell.left()))
      + Int(cells.holds(cell.right()))
      + Int(cells.holds(cell.above()))
      + Int(cells.holds(cell.below()))
    result.holds(cell) == (cells.holds(cell) and count >= 2)
  }

  (left, right, above, below) =
    (cells.from_left(), cells.from_right(), cells.from_above(), cells.from_below())
  straight = left.intersection(right).union(above.intersection(below))
  bent = left.union(right).intersection(above.union(below))
  straight.union(bent).intersection(cells)
}

// These return the first cell of each pair.
inline fn pairs_across<width, height>(cells: Cells<width, height>) -> Cells<width, height> {
  claim every cell: Point {
    result.holds(cell) == (cells.holds(cell) and cells.holds(cell.right()))
  }

  cells.intersection(cells.from_right())
}

inline fn pairs_down<width, height>(cells: Cells<width, height>) -> Cells<width, height> {
  claim every cell: Point {
    result.holds(cell) == (cells.holds(cell) and cells.holds(cell.below()))
  }

  cells.intersection(cells.from_below())
}
