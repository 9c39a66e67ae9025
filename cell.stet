// Cells of the rink, and the moves between them.

// The top left cell has x and y of 0.
pub data Cell { x: Int, y: Int }

pub table Direction | dx: Int | dy: Int {
  up                | 0       | -1
  right             | 1       | 0
  down              | 0       | 1
  left              | -1      | 0
}

// Returns the cell that's one move away, which may be off the rink.
pub fn Cell.step(self, direction: Direction) -> Cell {
  Cell { x: @x + direction.dx, y: @y + direction.dy }
}

// Returns the move that leads to `next`, or none if no single move does.
pub fn Cell.direction_to(self, next: Cell) -> Direction? {
  claim never panics
  claim (result is not none) == ((@x - next.x).abs() + (@y - next.y).abs() == 1)
  claim if result is some(direction) { @step(direction) == next }

  (dx, dy) = (try next.x.checked_sub(@x), try next.y.checked_sub(@y))
  for direction in Direction.all {
    if direction.dx == dx and direction.dy == dy { return direction }
  }

  none
}

// Where the cell is once the rink's rows and columns have been swapped.
internal inline fn Cell.swapped(self) -> Cell { Cell { x: @y, y: @x } }

// This is for the cells that a `require` can't cover without a loop of its own.
internal inline fn Cell.check_is_on_rink(self, width: Size, height: Size) {
  claim 0 <= @x < width, 0 <= @y < height

  if not (0 <= @x < width and 0 <= @y < height) { panic("a cell is off the rink") }
}

expect Cell { x: 2, y: 2 }.direction_to(Cell { x: 2, y: 1 }) == :up
expect Cell { x: 2, y: 2 }.direction_to(Cell { x: 3, y: 2 }) == :right
expect Cell { x: 2, y: 2 }.direction_to(Cell { x: 2, y: 3 }) == :down
expect Cell { x: 2, y: 2 }.direction_to(Cell { x: 3, y: 3 }) is none
expect Cell { x: 0, y: Int.max_value() }.direction_to(Cell { x: 0, y: 0 }) is none
