// A bitboard: a set of cells on a rink whose size is known when the program is built.
//
// The rink is cut into strips of 32 columns, so that a row of a strip is one u32. A strip's rows
// are dealt out in turn to blocks of 8 lanes, each of which fits a vector register. With 3 blocks,
// the first has rows 0, 3, 6 and so on, and the second has rows 1, 4 and 7. So the rows above and
// below a block's are in the same lanes of the blocks beside it, and a flood seldom moves data
// across lanes.
import ./cell { Cell }

const lanes = 8
const strip_width = 32

type Block = [u32; lanes]

// A plain value, so a search can copy it to try a move. Bits that are off the rink are always 0.
pub type Cells<width, height> {
  strips: [[Block; (height + lanes - 1) / lanes]; (width + strip_width - 1) / strip_width],
}

pub Cells is Equal

pub inline fn Cells.empty<width, height>() -> Cells<width, height> {
  Cells {
    strips: [[[u32(0); lanes]; (height + lanes - 1) / lanes]; (width + strip_width - 1)
      / strip_width],
  }
}

// Returns every cell of the rink.
pub fn Cells.full<width, height>() -> Cells<width, height> {
  var all = Cells<width, height>.empty()
  for y in 0..height {
    for x in 0..width { all.add(Cell { x, y }) }
  }

  all
}

// The cells have to be on the rink.
pub inline fn Cells.of<width, height>(members: [Cell]) -> Cells<width, height> {
  require width > 0, height > 0

  var set = Cells<width, height>.empty()
  for cell in members { set.add(cell) }
  set
}

// A cell that's off the rink isn't in any set, so `ice.has(cell)` is all that a move has to test.
pub inline fn Cells.has<width, height>(self, cell: Cell) -> Bool {
  if not (0 <= cell.x < width and 0 <= cell.y < height) { return false }
  (strip, block, lane) = locate(cell, height)
  @strips[strip][block][lane] & column_bit(cell) != 0
}

pub inline fn Cells.add<width, height>(edit self, cell: Cell) {
  require 0 <= cell.x < width, 0 <= cell.y < height

  (strip, block, lane) = locate(cell, height)
  @strips[strip][block][lane] |= column_bit(cell)
}

pub inline fn Cells.remove<width, height>(edit self, cell: Cell) {
  if not @has(cell) { return }
  (strip, block, lane) = locate(cell, height)
  @strips[strip][block][lane] &= ~column_bit(cell)
}

pub inline fn Cells.count<width, height>(self) -> Int {
  var total = 0
  for strip in 0..@strips.size {
    for block in 0..block_count(height) {
      for lane in 0..lanes { total += @strips[strip][block][lane].count_ones() }
    }
  }

  total
}

pub inline fn Cells.is_empty<width, height>(self) -> Bool {
  // Merging whole blocks first leaves just one vector to be reduced.
  var merged = [u32(0); lanes]
  for strip in 0..@strips.size {
    for block in 0..block_count(height) {
      for lane in 0..lanes { merged[lane] |= @strips[strip][block][lane] }
    }
  }

  var bits: u32 = 0
  for lane in 0..lanes { bits |= merged[lane] }
  bits == 0
}

pub inline fn Cells.union<width, height>(
  self,
  other: Cells<width, height>,
) -> Cells<width, height> {
  @combine(other, (ours, theirs) => ours | theirs)
}

pub inline fn Cells.intersection<width, height>(
  self,
  other: Cells<width, height>,
) -> Cells<width, height> {
  @combine(other, (ours, theirs) => ours & theirs)
}

pub inline fn Cells.difference<width, height>(
  self,
  other: Cells<width, height>,
) -> Cells<width, height> {
  @combine(other, (ours, theirs) => ours & ~theirs)
}

// Returns the cells of `open` that are one move from any of these. This is one step of a flood.
pub inline fn Cells.neighbors_in<width, height>(
  self,
  open: Cells<width, height>,
) -> Cells<width, height> {
  last_block = block_count(height) - 1
  var out = Cells<width, height>.empty()
  for strip in 0..@strips.size {
    for block in 0..block_count(height) {
      for lane in 0..lanes {
        row = @strips[strip][block][lane]
        var near = (row <<% 1) | (row >> 1)
        if strip > 0 { near |= @strips[strip - 1][block][lane] >> (strip_width - 1) }
        if strip + 1 < @strips.size {
          near |= @strips[strip + 1][block][lane] <<% (strip_width - 1)
        }

        if block > 0 {
          near |= @strips[strip][block - 1][lane]
        } else if lane > 0 {
          near |= @strips[strip][last_block][lane - 1]
        }

        if block < last_block {
          near |= @strips[strip][block + 1][lane]
        } else if lane + 1 < lanes {
          near |= @strips[strip][0][lane + 1]
        }

        out.strips[strip][block][lane] = near & open.strips[strip][block][lane]
      }
    }
  }

  out
}

// Visits the cells in reading order.
pub fn Cells.each<width, height>(self, visit: fn(Cell)) {
  for y in 0..height {
    for left in 0..width by strip_width {
      (strip, block, lane) = locate(Cell { x: left, y }, height)
      var bits = @strips[strip][block][lane]
      while bits != 0 {
        visit(Cell { x: left + bits.trailing_zeros(), y })
        bits &= bits - 1
      }
    }
  }
}

// Writes a row out as a number for each cell: 0 if it's in the set, and `absent` if it isn't.
internal inline fn Cells.unpack_row<width, height>(self, y: Size, absent: u32, edit out: [u32]) {
  require y < height, out.size == width

  (_, block, lane) = locate(Cell { x: 0, y }, height)
  for strip in 0..@strips.size {
    bits = @strips[strip][block][lane]
    left = strip * strip_width
    for column in 0..min(strip_width, width - left) {
      out[left + column] = if (bits >> column) & 1 == 1 { 0 } else { absent }
    }
  }
}

// Returns the cells in reading order.
pub fn Cells.list<width, height>(self) -> List<Cell> {
  var members = List<Cell>()
  @each(cell => members.push(cell))
  members
}

inline fn Cells.combine<width, height>(
  self,
  other: Cells<width, height>,
  merge: fn(u32, u32) -> u32,
) -> Cells<width, height> {
  var out = Cells<width, height>.empty()
  for strip in 0..@strips.size {
    for block in 0..block_count(height) {
      for lane in 0..lanes {
        out.strips[strip][block][lane] =
          merge(@strips[strip][block][lane], other.strips[strip][block][lane])
      }
    }
  }

  out
}

inline fn block_count(height: Size) -> Size { (height + lanes - 1) / lanes }

// Returns the strip, block and lane that hold a cell.
inline fn locate(cell: Cell, height: Size) -> (Size, Size, Size) {
  require 0 <= cell.x, 0 <= cell.y < height

  (cell.x / strip_width, cell.y % block_count(height), cell.y / block_count(height))
}

inline fn column_bit(cell: Cell) -> u32 {
  require 0 <= cell.x

  u32(1) << (cell.x % strip_width)
}
