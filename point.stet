// Positions of cells and tiles, for claims to use.
import ./cell { Cell }

// A cell's position, in numbers that have no limit.
internal spec data Point { x: Int, y: Int }

internal spec fn point_of(cell: Cell) -> Point { Point { x: cell.x, y: cell.y } }

internal spec fn Point.left(self) -> Point { Point { x: @x - 1, y: @y } }
internal spec fn Point.right(self) -> Point { Point { x: @x + 1, y: @y } }
internal spec fn Point.above(self) -> Point { Point { x: @x, y: @y - 1 } }
internal spec fn Point.below(self) -> Point { Point { x: @x, y: @y + 1 } }

internal spec fn Point.is_beside(self, other: Point) -> Bool {
  (@x - other.x).abs() + (@y - other.y).abs() == 1
}

internal spec fn Point.is_on_rink(self, width: Int, height: Int) -> Bool {
  0 <= @x < width and 0 <= @y < height
}

// The tile of 2 by 2 cells that a cell is in.
internal spec fn Point.tile(self) -> Point { Point { x: @x.floor_div(2), y: @y.floor_div(2) } }

// One of a tile's four cells.
internal spec fn Point.corner(self, across: Int, down: Int) -> Point {
  Point { x: 2 * @x + across, y: 2 * @y + down }
}
