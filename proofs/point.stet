// Positions of cells and tiles, for claims to use.
import ../cell { Cell }

// A cell's position, in numbers that have no limit.
pub spec data Point { x: Int, y: Int }

pub spec fn point_of(cell: Cell) -> Point { Point { x: cell.x, y: cell.y } }

pub spec fn points_of(cells: [Cell]) -> [Point] { cells.map(cell => point_of(cell)) }

pub spec fn Point.left(self) -> Point { Point { x: @x - 1, y: @y } }
pub spec fn Point.right(self) -> Point { Point { x: @x + 1, y: @y } }
pub spec fn Point.above(self) -> Point { Point { x: @x, y: @y - 1 } }
pub spec fn Point.below(self) -> Point { Point { x: @x, y: @y + 1 } }

// Where a cell is once the rink's rows and columns have been swapped.
pub spec fn Point.swapped(self) -> Point { Point { x: @y, y: @x } }

// `way` is the position of a Direction.
pub spec fn Point.moved(self, way: Int) -> Point {
  if way == 0 {
    @above()
  } else if way == 1 {
    @right()
  } else if way == 2 {
    @below()
  } else {
    @left()
  }
}

pub spec fn Point.is_beside(self, other: Point) -> Bool {
  (@x - other.x).abs() + (@y - other.y).abs() == 1
}

pub spec fn Point.is_on_rink(self, width: Int, height: Int) -> Bool {
  0 <= @x < width and 0 <= @y < height
}

// 0 for a dark cell of the checkerboard, and 1 for a light one.
pub spec fn Point.shade(self) -> Int { (@x + @y).floor_mod(2) }

// The tile of 2 by 2 cells that a cell is in.
pub spec fn Point.tile(self) -> Point { Point { x: @x.floor_div(2), y: @y.floor_div(2) } }

// The cell that's at the same place in the second half of a word, where a word has 64 columns.
pub spec fn Point.in_second_half(self) -> Point { Point { x: @x + 32, y: @y } }

// One of a tile's four cells.
pub spec fn Point.corner(self, across: Int, down: Int) -> Point {
  Point { x: 2 * @x + across, y: 2 * @y + down }
}

// Lists the points of a rectangle whose top left corner is at 0.
pub spec fn rectangle(columns: Int, rows: Int) -> [Point] {
  opaque

  decreases rows
  claim result.size == max(columns, 0) * max(rows, 0)
  claim every point: Point { result.has(point) == point.is_on_rink(columns, rows) }

  if rows <= 0 { [] } else { rectangle(columns, rows - 1) + row_of(columns, rows - 1) }
}

spec fn row_of(columns: Int, y: Int) -> [Point] {
  decreases columns
  claim result.size == max(columns, 0)
  claim every point: Point {
    result.has(point) == (0 <= point.x < columns and point.y == y)
  }

  if columns <= 0 { [] } else { row_of(columns - 1, y) + [Point { x: columns - 1, y }] }
}

// A test that passes all that another does, and one more, has a larger count.
pub proof fn count_grows(points: [Point], before: fn(Point) -> Bool, after: fn(Point) -> Bool) {
  require every point in points {
    if before(point) { after(point) }
  }

  decreases points.size
  claim points.count(before) <= points.count(after)
  claim every point in points {
    if after(point) and not before(point) { points.count(before) < points.count(after) }
  }

  if points.size > 0 { count_grows(points[..points.size - 1], before, after) }
}
