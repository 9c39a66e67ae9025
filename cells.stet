// A bitboard: a set of cells on a rink whose size is known when the program is built.
//
// The rink is cut into tiles of 2 by 2 cells, and each corner of a tile has a plane of bits to
// itself. So a fill can work on whole tiles, and a race on just one color of the checkerboard.
import ./cell { Cell }
import ./proofs/point { Point, count_grows, point_of, rectangle }
import ./plane { Plane }

// The order of a set's planes.
type Corner = Int where 0 <= it < 4

internal const top_left = 0
internal const top_right = 1
internal const bottom_left = 2
internal const bottom_right = 3

const mask_if_zero = [u32.max_value(), 0, 0, 0]

// A plain value, so a search can copy it to try a move. Bits that are off the rink are always 0.
// Without `readonly`, a user's generated tests would be given sets with any bits at all.
pub type Cells<width, height> { internal readonly corners: [Plane<width, height>; 4] }

pub Cells is Equal

// Whether a cell's bit is set, even if it's off the rink, as it may be partway through an analysis.
internal spec fn Cells.holds(self, point: Point) -> Bool {
  opaque

  claim if result { has_bit_for(width, height, point) }

  @corners[2 * point.y.floor_mod(2) + point.x.floor_mod(2)].has(point.tile())
}

// Whether one of a cell's neighbors is in the set.
internal spec fn Cells.touches(self, point: Point) -> Bool {
  @holds(point.left()) or @holds(point.right()) or @holds(point.above()) or @holds(point.below())
}

// Whether no bit is set off the rink. That's true of every set that a caller can get.
internal spec fn Cells.is_tidy(self) -> Bool {
  every point: Point {
    if @holds(point) { point.is_on_rink(width, height) }
  }
}

// Whether a set has a bit for this cell.
internal spec fn has_bit_for(width: Int, height: Int, point: Point) -> Bool {
  0 <= point.x < 64 * ((width + 63) / 64) and 0 <= point.y < 32 * ((height + 31) / 32)
}

internal spec fn all_bits(width: Int, height: Int) -> [Point] {
  rectangle(64 * ((width + 63) / 64), 32 * ((height + 31) / 32))
}

internal spec fn Cells.points(self) -> [Point] {
  opaque

  claim result.size <= all_bits(width, height).size
  claim every point: Point { result.has(point) == @holds(point) }

  all_bits(width, height).filter(point => @holds(point))
}

// The cells that `has` is true of.
internal spec fn Cells.members(self) -> [Point] {
  opaque

  claim every point: Point {
    result.has(point) == (@holds(point) and point.is_on_rink(width, height))
  }

  @points().filter(point => point.is_on_rink(width, height))
}

// The number of cells that a set doesn't have, which falls as a flood goes on.
internal spec fn Cells.missing(self) -> Int {
  opaque

  claim 0 <= result <= all_bits(width, height).size

  all_bits(width, height).count(point => not @holds(point))
}

internal spec fn Cells.size(self) -> Int { all_bits(width, height).size - @missing() }

internal proof fn set_grows<width, height>(
  before: Cells<width, height>,
  after: Cells<width, height>,
) {
  require every point: Point {
    if before.holds(point) { after.holds(point) }
  }

  claim after.missing() <= before.missing()
  claim every point: Point {
    if after.holds(point) and not before.holds(point) { after.missing() < before.missing() }
  }

  count_grows(
    all_bits(width, height),
    point => not after.holds(point),
    point => not before.holds(point),
  )
}

pub inline fn Cells.empty<width, height>() -> Cells<width, height> {
  claim every point: Point { not result.holds(point) }

  Cells { corners: [Plane<width, height>.empty(); 4] }
}

// Returns every cell of the rink.
pub fn Cells.full<width, height>() -> Cells<width, height> {
  claim every point: Point { result.holds(point) == point.is_on_rink(width, height) }

  var all = Cells<width, height>.empty()
  for y in 0..height {
    for x in 0..width {
      invariant every point: Point {
        all.holds(point) == (point.is_on_rink(width, y) or (point.y == y and 0 <= point.x < x))
      }

      all.add(Cell { x, y })
    }
  }

  all
}

// The cells have to be on the rink.
pub inline fn Cells.of<width, height>(members: [Cell]) -> Cells<width, height> {
  require width > 0, height > 0
  claim every point: Point {
    result.holds(point) == members.any(cell => point_of(cell) == point)
  }

  claim result.is_tidy()

  var set = Cells<width, height>.empty()
  for index, cell in members {
    invariant set.is_tidy()
    invariant every point: Point {
      set.holds(point) == members[..index].any(member => point_of(member) == point)
    }

    cell.check_is_on_rink(width, height)
    set.add(cell)
  }

  set
}

// Unlike `of`, this builds the set in registers.
internal inline fn Cells.only(cell: Cell) -> Cells<width, height> {
  require 0 <= cell.x < width, 0 <= cell.y < height
  claim every point: Point { result.holds(point) == (point == point_of(cell)) }

  tile = Plane<width, height>.one_tile(cell.x >> 1, cell.y >> 1)
  prove every corner in 0..4, k in 0..32 {
    has_bit32(mask_if_zero[corner ^ corner_of(cell)], k) == (corner == corner_of(cell))
  }

  Cells.by_corner(corner => tile.masked(mask_if_zero[corner ^ corner_of(cell)]))
}

internal inline fn Cells.of_corners(corners: [Plane<width, height>; 4]) -> Cells<width, height> {
  Cells { corners }
}

internal inline fn Cells.by_corner(
  plane: fn(Corner) -> Plane<width, height>,
) -> Cells<width, height> {
  Cells { corners: [plane(top_left), plane(top_right), plane(bottom_left), plane(bottom_right)] }
}

internal inline fn Cells.corner(self, corner: Corner) -> edit Plane<width, height> {
  @corners[corner]
}

// A cell that's off the rink isn't in any set, so `ice.has(cell)` is all that a move has to test.
pub inline fn Cells.has<width, height>(self, cell: Cell) -> Bool {
  claim result == (point_of(cell).is_on_rink(width, height) and @holds(point_of(cell)))

  if not (0 <= cell.x < width and 0 <= cell.y < height) { return false }
  @corners[corner_of(cell)].word(cell.x / 64, cell.y / 2) & column_bit(cell) != 0
}

pub inline fn Cells.add<width, height>(edit self, cell: Cell) {
  require 0 <= cell.x < width, 0 <= cell.y < height
  claim if (old self).is_tidy() { @is_tidy() }

  claim every point: Point {
    @holds(point) == ((old self).holds(point) or point == point_of(cell))
  }

  @corners[corner_of(cell)].word(cell.x / 64, cell.y / 2) |= column_bit(cell)
}

pub inline fn Cells.remove<width, height>(edit self, cell: Cell) {
  claim if (old self).is_tidy() { @is_tidy() }

  claim every point: Point {
    @holds(point)
      == ((old self).holds(point)
        and not (point == point_of(cell) and point.is_on_rink(width, height)))
  }

  if not (0 <= cell.x < width and 0 <= cell.y < height) { return }
  @corners[corner_of(cell)].word(cell.x / 64, cell.y / 2) &= ~column_bit(cell)
}

pub inline fn Cells.count<width, height>(self) -> Int {
  @corners[top_left].count_with(@corners[top_right])
    + @corners[bottom_left].count_with(@corners[bottom_right])
}

pub inline fn Cells.is_empty<width, height>(self) -> Bool {
  claim result == every point: Point { not @holds(point) }

  @tiles().is_empty()
}

// Returns the tiles that have any of these cells.
internal inline fn Cells.tiles(self) -> Plane<width, height> {
  claim every tile: Point {
    result.has(tile)
      == (@holds(tile.corner(0, 0))
        or @holds(tile.corner(1, 0))
        or @holds(tile.corner(0, 1))
        or @holds(tile.corner(1, 1)))
  }

  claim every point: Point {
    if @holds(point) { result.has(point.tile()) }
  }

  @corners[top_left].or(@corners[top_right]).or(@corners[bottom_left]).or(@corners[bottom_right])
}

internal inline fn Cells.in_tiles(self, tiles: Plane<width, height>) -> Cells<width, height> {
  claim every point: Point {
    result.holds(point) == (@holds(point) and tiles.has(point.tile()))
  }

  Cells.by_corner(corner => @corners[corner].and(tiles))
}

pub inline fn Cells.union<width, height>(
  self,
  other: Cells<width, height>,
) -> Cells<width, height> {
  claim every point: Point { result.holds(point) == (@holds(point) or other.holds(point)) }

  Cells.by_corner(corner => @corners[corner].or(other.corners[corner]))
}

pub inline fn Cells.intersection<width, height>(
  self,
  other: Cells<width, height>,
) -> Cells<width, height> {
  claim every point: Point {
    result.holds(point) == (@holds(point) and other.holds(point))
  }

  Cells.by_corner(corner => @corners[corner].and(other.corners[corner]))
}

pub inline fn Cells.difference<width, height>(
  self,
  other: Cells<width, height>,
) -> Cells<width, height> {
  claim every point: Point {
    result.holds(point) == (@holds(point) and not other.holds(point))
  }

  Cells.by_corner(corner => @corners[corner].and_not(other.corners[corner]))
}

internal inline fn Cells.exclusive_or(self, other: Cells<width, height>) -> Cells<width, height> {
  claim every point: Point { result.holds(point) == (@holds(point) != other.holds(point)) }

  Cells.by_corner(corner => @corners[corner].xor(other.corners[corner]))
}

// Returns the cells of `open` that are one move from any of these. This is one step of a flood.
pub inline fn Cells.neighbors_in<width, height>(
  self,
  open: Cells<width, height>,
) -> Cells<width, height> {
  claim every point: Point {
    result.holds(point) == (open.holds(point) and @touches(point))
  }

  @from_left().union(@from_right()).union(@from_above()).union(@from_below()).intersection(open)
}

// Returns the cells that have one of these on their left. Like the next three, it may include cells
// that are off the rink.
internal inline fn Cells.from_left(self) -> Cells<width, height> {
  claim every point: Point {
    result.holds(point) == (has_bit_for(width, height, point) and @holds(point.left()))
  }

  Cells {
    corners: [
      @corners[top_right].from_left(),
      @corners[top_left],
      @corners[bottom_right].from_left(),
      @corners[bottom_left],
    ],
  }
}

internal inline fn Cells.from_right(self) -> Cells<width, height> {
  claim every point: Point {
    result.holds(point) == (has_bit_for(width, height, point) and @holds(point.right()))
  }

  Cells {
    corners: [
      @corners[top_right],
      @corners[top_left].from_right(),
      @corners[bottom_right],
      @corners[bottom_left].from_right(),
    ],
  }
}

internal inline fn Cells.from_above(self) -> Cells<width, height> {
  claim every point: Point {
    result.holds(point) == (has_bit_for(width, height, point) and @holds(point.above()))
  }

  Cells {
    corners: [
      @corners[bottom_left].from_above(),
      @corners[bottom_right].from_above(),
      @corners[top_left],
      @corners[top_right],
    ],
  }
}

internal inline fn Cells.from_below(self) -> Cells<width, height> {
  claim every point: Point {
    result.holds(point) == (has_bit_for(width, height, point) and @holds(point.below()))
  }

  Cells {
    corners: [
      @corners[bottom_left],
      @corners[bottom_right],
      @corners[top_left].from_below(),
      @corners[top_right].from_below(),
    ],
  }
}

// Puts a second set in the unused half of each word. Like the next two, it's for narrow rinks.
internal inline fn Cells.beside(self, second: Cells<width, height>) -> Cells<width, height> {
  claim every point: Point {
    if 0 <= point.x < 32 {
      result.holds(point) == (@holds(point) or second.holds(point.in_second_half()))
        and result.holds(point.in_second_half())
          == (@holds(point.in_second_half()) or second.holds(point))
    }
  }

  Cells.by_corner(corner => @corners[corner].beside(second.corners[corner]))
}

internal inline fn Cells.first_half(self) -> Cells<width, height> {
  claim every point: Point {
    if point.x < 64 { result.holds(point) == (point.x < 32 and @holds(point)) }
  }

  Cells.by_corner(corner => @corners[corner].first_half())
}

internal inline fn Cells.second_half(self) -> Cells<width, height> {
  claim every point: Point {
    if point.x < 64 {
      result.holds(point) == (0 <= point.x < 32 and @holds(point.in_second_half()))
    }
  }

  Cells.by_corner(corner => @corners[corner].second_half())
}

// Visits the cells in reading order.
pub fn Cells.each<width, height>(self, visit: fn(Cell)) {
  for y in 0..height {
    for left in 0..width by 64 {
      var bits = @row_bits(left, y)
      while bits != 0 {
        visit(Cell { x: left + bits.trailing_zeros(), y })
        bits &= bits - 1
      }
    }
  }
}

// Returns a bit for each of 64 cells in a row.
inline fn Cells.row_bits(self, left: Size, y: Size) -> u64 {
  require left < width, left % 64 == 0, y < height
  claim every column in 0..64 {
    has_bit(result, column) == @holds(Point { x: left + column, y })
  }

  even = @corners[y % 2 * 2].word(left / 64, y / 2)
  odd = @corners[y % 2 * 2 + 1].word(left / 64, y / 2)
  interleaved(even, odd)
}

inline fn interleaved(even: u32, odd: u32) -> u64 {
  claim every k in 0..64 {
    has_bit(result, k) == has_bit32(if k % 2 == 0 { even } else { odd }, k / 2)
  }

  spaced_out(even) | (spaced_out(odd) << 1)
}

// Moves each bit to twice its position.
inline fn spaced_out(word: u32) -> u64 {
  var bits = u64(word)
  bits = (bits | (bits << 16)) & 0x0000_ffff_0000_ffff
  bits = (bits | (bits << 8)) & 0x00ff_00ff_00ff_00ff
  bits = (bits | (bits << 4)) & 0x0f0f_0f0f_0f0f_0f0f
  bits = (bits | (bits << 2)) & 0x3333_3333_3333_3333
  (bits | (bits << 1)) & 0x5555_5555_5555_5555
}

// Writes a row out as a number for each cell: 0 if it's in the set, and `absent` if it isn't.
internal inline fn Cells.unpack_row<width, height>(self, y: Size, absent: u32, edit out: [u32]) {
  require y < height, out.size == width
  claim @is_unpacked(y, absent, out, width)

  for left in 0..width by 64 {
    row = @row_bits(left, y)
    for half in 0..2 {
      invariant @is_unpacked(y, absent, out, left + 32 * half)

      (start, bits) = (left + 32 * half, u32.wrap(row >> (32 * half)))
      for column in 0..min(32, width - start) {
        out[start + column] = if (bits >> column) & 1 == 1 { 0 } else { absent }
      }
    }
  }
}

spec fn Cells.is_unpacked(self, y: Int, absent: u32, out: [u32], columns: Int) -> Bool {
  every x in 0..min(columns, out.size) {
    out[x] == if @holds(Point { x, y }) { 0 } else { absent }
  }
}

// Returns the cells in reading order.
pub fn Cells.list<width, height>(self) -> List<Cell> {
  var members = List<Cell>()
  @each(cell => members.push(cell))
  members
}

internal inline fn corner_of(cell: Cell) -> Corner {
  require 0 <= cell.x, 0 <= cell.y

  (cell.y & 1) * 2 + (cell.x & 1)
}

inline fn column_bit(cell: Cell) -> u32 {
  require 0 <= cell.x

  u32(1) << (cell.x / 2 % 32)
}
