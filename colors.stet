// Each move changes the color of a skater's cell, as on a checkerboard. So a step of a flood only
// has to read the cells of one color and write those of the other, which halves its work.
import ./cell { Cell }
import ./cells { Cells, bottom_left, bottom_right, has_bit_for, top_left, top_right }
import ./plane { Plane, tile_is_listed }
import ./proofs/point { Point, point_of }

// The rink's top left cell is dark.
internal type Color = dark | light

// Some cells of one color. Each tile has one such cell in its top row, and one in its bottom row.
internal data Half<width, height> { top: Plane<width, height>, bottom: Plane<width, height> }

internal spec fn Color.shade(self) -> Int {
  if self is :dark { 0 } else { 1 }
}

// Whether a half has a cell, given that it's of this color.
internal spec fn Half.holds(self, color: Color, point: Point) -> Bool {
  opaque

  claim if result {
    point.shade() == color.shade() and has_bit_for(width, height, point)
  }

  point.shade() == color.shade()
    and if point.y.floor_mod(2) == 0 { @top.has(point.tile()) } else { @bottom.has(point.tile()) }
}

internal spec fn Half.touches(self, color: Color, point: Point) -> Bool {
  @holds(color, point.left())
    or @holds(color, point.right())
    or @holds(color, point.above())
    or @holds(color, point.below())
}

// The cell of this color in a tile's top row, if `down` is 0, or in its bottom row, if it's 1.
internal spec fn cell_in(tile: Point, color: Color, down: Int) -> Point {
  tile.corner(if down == 0 { color.shade() } else { 1 - color.shade() }, down)
}

internal proof fn rows_of_tile<width, height>(
  half: Half<width, height>,
  color: Color,
  tile: Point,
) {
  claim half.top.has(tile) == half.holds(color, cell_in(tile, color, 0))
  claim half.bottom.has(tile) == half.holds(color, cell_in(tile, color, 1))
}

internal inline fn Color.of_cell(cell: Cell) -> Color {
  claim if cell.x >= 0 and cell.y >= 0 { result.shade() == point_of(cell).shade() }

  if (cell.x ^ cell.y) & 1 == 0 { :dark } else { :light }
}

internal inline fn Color.other(self) -> Color {
  if self is :dark { :light } else { :dark }
}

internal inline fn Half.of(cells: Cells<width, height>, color: Color) -> Half<width, height> {
  claim every point: Point {
    result.holds(color, point) == (cells.holds(point) and point.shade() == color.shade())
  }

  match color {
    :dark => Half { top: cells.corners[top_left], bottom: cells.corners[bottom_right] }
    :light => Half { top: cells.corners[top_right], bottom: cells.corners[bottom_left] }
  }
}

// Replaces all the cells of this half's color.
internal inline fn Half.store(self, edit cells: Cells<width, height>, color: Color) {
  claim every point: Point {
    cells.holds(point)
      == if point.shade() == color.shade() {
        @holds(color, point)
      } else {
        (old cells).holds(point)
      }
  }

  match color {
    :dark => {
      cells.corner(top_left) = @top
      cells.corner(bottom_right) = @bottom
    }
    :light => {
      cells.corner(top_right) = @top
      cells.corner(bottom_left) = @bottom
    }
  }
}

internal inline fn Half.add_to(self, edit cells: Cells<width, height>, color: Color) {
  claim every point: Point {
    cells.holds(point) == ((old cells).holds(point) or @holds(color, point))
  }

  cells.corner(if color is :dark { top_left } else { top_right }).add_all(@top)
  cells.corner(if color is :dark { bottom_right } else { bottom_left }).add_all(@bottom)
}

internal inline fn Half.remove_from(self, edit cells: Cells<width, height>, color: Color) {
  claim every point: Point {
    cells.holds(point) == ((old cells).holds(point) and not @holds(color, point))
  }

  Half.of(cells, color).difference(self).store(edit cells, color)
}

internal inline fn Half.union(self, other: Half<width, height>) -> Half<width, height> {
  Half { top: @top.or(other.top), bottom: @bottom.or(other.bottom) }
}

internal inline fn Half.difference(self, other: Half<width, height>) -> Half<width, height> {
  claim every color: Color, point: Point {
    result.holds(color, point) == (@holds(color, point) and not other.holds(color, point))
  }

  Half { top: @top.and_not(other.top), bottom: @bottom.and_not(other.bottom) }
}

internal inline fn Half.beside(self, second: Half<width, height>) -> Half<width, height> {
  claim every color: Color, point: Point {
    if 0 <= point.x < 32 {
      result.holds(color, point)
          == (@holds(color, point) or second.holds(color, point.in_second_half()))
        and result.holds(color, point.in_second_half())
          == (@holds(color, point.in_second_half()) or second.holds(color, point))
    }
  }

  Half { top: @top.beside(second.top), bottom: @bottom.beside(second.bottom) }
}

internal inline fn Half.with_halves_swapped(self) -> Half<width, height> {
  claim every color: Color, point: Point {
    if 0 <= point.x < 32 {
      result.holds(color, point) == @holds(color, point.in_second_half())
        and result.holds(color, point.in_second_half()) == @holds(color, point)
    }
  }

  Half { top: @top.with_halves_swapped(), bottom: @bottom.with_halves_swapped() }
}

// A list that has each of a half's cells.
internal spec fn Half.listed(self, color: Color) -> [Point] {
  opaque

  claim result.size == @top.listed().size + @bottom.listed().size
  claim every point: Point {
    if @holds(color, point) { result.has(point) }
  } by {
    unfold @holds(color, point)
    tile_is_listed(@top, point.tile())
    tile_is_listed(@bottom, point.tile())
    prove point == cell_in(point.tile(), color, point.y.floor_mod(2))
  }

  @top.listed().map(tile => cell_in(tile, color, 0))
    + @bottom.listed().map(tile => cell_in(tile, color, 1))
}

internal inline fn Half.count(self) -> Int {
  claim 0 <= result <= 2048 * ((width + 63) / 64) * ((height + 31) / 32)

  claim every color: Color { result == @listed(color).size }

  @top.count_with(@bottom)
}

internal inline fn Half.is_empty(self) -> Bool {
  claim every color: Color {
    result == every point: Point { not @holds(color, point) }
  } by {
    prove every tile: Point {
      if @top.has(tile) or @bottom.has(tile) {
        any point: Point { @holds(color, point) }
      }
    } by {
      rows_of_tile(self, color, tile)
    }
  }

  @top.or(@bottom).is_empty()
}

internal inline fn Half.overlaps(self, other: Half<width, height>) -> Bool {
  claim every color: Color {
    result == any point: Point { @holds(color, point) and other.holds(color, point) }
  }

  not @tiles_shared_with(other).is_empty()
}

internal inline fn Half.tiles_shared_with(
  self,
  other: Half<width, height>,
) -> Plane<width, height> {
  claim every color: Color, point: Point {
    if @holds(color, point) and other.holds(color, point) { result.has(point.tile()) }
  }

  claim every color: Color, tile: Point {
    if result.has(tile) {
      any point: Point {
        point.tile() == tile and @holds(color, point) and other.holds(color, point)
      }
    }
  } by {
    rows_of_tile(self, color, tile)
  }

  @top.and(other.top).or(@bottom.and(other.bottom))
}

// Returns the cells of `open` that are one move from these. `to` is their color.
internal inline fn Half.step(self, open: Cells<width, height>, to: Color) -> Half<width, height> {
  claim every point: Point {
    result.holds(to, point) == (open.holds(point) and @touches(to.other(), point))
  } by {
    neighbors_by_tile(self, to, point)
  }

  (beside_top, beside_bottom) = match to {
    :dark => (@top.from_left(), @bottom.from_right())
    :light => (@top.from_right(), @bottom.from_left())
  }

  allowed = Half.of(open, to)
  Half {
    top: beside_top.or(@top).or(@bottom).or(@bottom.from_above()).and(allowed.top),
    bottom: beside_bottom.or(@bottom).or(@top).or(@top.from_below()).and(allowed.bottom),
  }
}

// The tiles that a cell's neighbors are in.
proof fn neighbors_by_tile<width, height>(half: Half<width, height>, to: Color, point: Point) {
  spec tile = point.tile()
  spec is_top = point.y.floor_mod(2) == 0
  spec sideways = if is_top == (to is :dark) { tile.left() } else { tile.right() }
  claim if point.shade() == to.shade() {
    half.touches(to.other(), point)
      == (half.top.has(tile)
        or half.bottom.has(tile)
        or if is_top {
          half.top.has(sideways) or half.bottom.has(tile.above())
        } else {
          half.bottom.has(sideways) or half.top.has(tile.below())
        })
  } by {
    rows_of_tile(half, to.other(), tile)
    rows_of_tile(half, to.other(), sideways)
    rows_of_tile(half, to.other(), tile.above())
    rows_of_tile(half, to.other(), tile.below())
  }
}
