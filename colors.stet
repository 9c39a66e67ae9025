// Each move changes the color of a skater's cell, as on a checkerboard. So a step of a flood only
// has to read the cells of one color and write those of the other, which halves its work.
import ./cell { Cell }
import ./cells { Cells, bottom_left, bottom_right, top_left, top_right }
import ./plane { Plane }

// The rink's top left cell is dark.
internal type Color = dark | light

// Some cells of one color. Each tile has one such cell in its top row, and one in its bottom row.
internal data Half<width, height> { top: Plane<width, height>, bottom: Plane<width, height> }

internal inline fn Color.of_cell(cell: Cell) -> Color {
  if (cell.x ^ cell.y) & 1 == 0 { :dark } else { :light }
}

internal inline fn Color.other(self) -> Color {
  if self is :dark { :light } else { :dark }
}

internal inline fn Half.of(cells: Cells<width, height>, color: Color) -> Half<width, height> {
  match color {
    :dark => Half { top: cells.corners[top_left], bottom: cells.corners[bottom_right] }
    :light => Half { top: cells.corners[top_right], bottom: cells.corners[bottom_left] }
  }
}

// Replaces all the cells of this half's color.
internal inline fn Half.store(self, edit cells: Cells<width, height>, color: Color) {
  match color {
    :dark => (cells.corners[top_left], cells.corners[bottom_right]) = (@top, @bottom)
    :light => (cells.corners[top_right], cells.corners[bottom_left]) = (@top, @bottom)
  }
}

internal inline fn Half.add_to(self, edit cells: Cells<width, height>, color: Color) {
  cells.corners[if color is :dark { top_left } else { top_right }].add_all(@top)
  cells.corners[if color is :dark { bottom_right } else { bottom_left }].add_all(@bottom)
}

internal inline fn Half.remove_from(self, edit cells: Cells<width, height>, color: Color) {
  Half.of(cells, color).difference(self).store(edit cells, color)
}

internal inline fn Half.union(self, other: Half<width, height>) -> Half<width, height> {
  Half { top: @top.or(other.top), bottom: @bottom.or(other.bottom) }
}

internal inline fn Half.difference(self, other: Half<width, height>) -> Half<width, height> {
  Half { top: @top.and_not(other.top), bottom: @bottom.and_not(other.bottom) }
}

internal inline fn Half.count(self) -> Int { @top.count_with(@bottom) }

internal inline fn Half.is_empty(self) -> Bool { @top.or(@bottom).is_empty() }

internal inline fn Half.overlaps(self, other: Half<width, height>) -> Bool {
  not @tiles_shared_with(other).is_empty()
}

internal inline fn Half.tiles_shared_with(
  self,
  other: Half<width, height>,
) -> Plane<width, height> {
  @top.and(other.top).or(@bottom.and(other.bottom))
}

// Returns the cells of `open` that are one move from these. `to` is their color.
internal inline fn Half.step(self, open: Cells<width, height>, to: Color) -> Half<width, height> {
  (beside_top, beside_bottom) = match to {
    :dark => (@top.from_left(), @bottom.from_right())
    :light => (@top.from_right(), @bottom.from_left())
  }

  allowed = Half.of(open, to)
  Half {
    top: beside_top.or(@top).or(@bottom).or(@bottom.from_above()).and(allowed.top),
    bottom: beside_bottom.or(@bottom).or(@top).or(@top.from_below()).and(allowed.bottom),
  }
}
