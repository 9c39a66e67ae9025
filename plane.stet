// A bit for each tile of a rink, where a tile is 2 by 2 cells.
//
// The tiles are cut into strips of 32 columns, so that a row of a strip is one u32. A strip's rows
// are dealt out in turn to blocks of 16 lanes, each of which is a vector. With 2 blocks, the first
// has rows 0, 2, 4 and so on, and the second has rows 1, 3 and 5. So the rows above and below a
// block's are mostly in the same lanes of the blocks beside it.
import masks

internal const lanes = 16
internal const strip_width = 32
const half_word = 16

type Block = [u32; lanes]
type Distance = Int where 0 < it < strip_width

// The sizes are the rink's, in cells.
internal type Plane<width, height> {
  internal strips: [[Block; (height + 31) / 32]; (width + 63) / 64],
}

Plane is Equal

internal inline fn strip_count(width: Size) -> Size { (width + 63) / 64 }
internal inline fn block_count(height: Size) -> Size { (height + 31) / 32 }

internal inline fn Plane.empty() -> Plane<width, height> {
  Plane { strips: [[[u32(0); lanes]; (height + 31) / 32]; (width + 63) / 64] }
}

internal inline fn Plane.has_several_strips() -> Bool { strip_count(width) > 1 }

// Unlike editing a `word`, this leaves the plane in registers.
internal inline fn Plane.one_tile(column: Size, row: Size) -> Plane<width, height> {
  require 2 * column < width, 2 * row < height

  var out = Plane<width, height>.empty()
  for strip in 0..strip_count(width) {
    bit = u32(strip == column / strip_width) << (column % strip_width)
    for block in 0..block_count(height) {
      for lane in 0..lanes {
        is_row = u32(lane * block_count(height) + block) == u32(row)
        out.strips[strip][block][lane] = if is_row { bit } else { 0 }
      }
    }
  }

  out
}

// Returns the 32 tiles of a row that are in one strip.
internal inline fn Plane.word(self, strip: Size, row: Size) -> edit u32 {
  require 64 * strip < width, 2 * row < height

  @strips[strip][row % block_count(height)][row / block_count(height)]
}

internal inline fn Plane.or(self, other: Plane<width, height>) -> Plane<width, height> {
  @zip(other, (ours, theirs) => ours | theirs)
}

internal inline fn Plane.and(self, other: Plane<width, height>) -> Plane<width, height> {
  @zip(other, (ours, theirs) => ours & theirs)
}

internal inline fn Plane.and_not(self, other: Plane<width, height>) -> Plane<width, height> {
  @zip(other, (ours, theirs) => ours & ~theirs)
}

internal inline fn Plane.xor(self, other: Plane<width, height>) -> Plane<width, height> {
  @zip(other, (ours, theirs) => ours ^ theirs)
}

// For a plane that's in memory, this saves the copy that `or` would make.
internal inline fn Plane.add_all(edit self, other: Plane<width, height>) {
  for strip in 0..strip_count(width) {
    for block in 0..block_count(height) {
      for lane in 0..lanes {
        @strips[strip][block][lane] |= other.strips[strip][block][lane]
      }
    }
  }
}

// Carries each bit rightward along a run of `links`, as far as the end of its strip, where the
// carry is dropped. The result may leave out the bits that it started from.
internal inline fn Plane.carried_along(self, links: Plane<width, height>) -> Plane<width, height> {
  @zip(links, (bits, runs) => ((bits & runs) +% runs) ^ runs)
}

internal inline fn Plane.masked(self, mask: u32) -> Plane<width, height> {
  @map(word => word & mask)
}

// Gives each tile the bit of the one that's `distance` tiles to its left.
internal inline fn Plane.from_left(self, distance: Distance = 1) -> Plane<width, height> {
  Plane.of((strip, block, lane) => {
    entering = if strip > 0 { @strips[strip - 1][block][lane] } else { 0 }
    (@strips[strip][block][lane] <<% distance) | (entering >> (strip_width - distance))
  })
}

internal inline fn Plane.from_right(self, distance: Distance = 1) -> Plane<width, height> {
  Plane.of((strip, block, lane) => {
    entering = if strip + 1 < strip_count(width) { @strips[strip + 1][block][lane] } else { 0 }
    (@strips[strip][block][lane] >> distance) | (entering <<% (strip_width - distance))
  })
}

internal inline fn Plane.from_above(self, distance: Distance = 1) -> Plane<width, height> {
  Plane.of((strip, block, lane) => {
    blocks = block_count(height)
    lanes_back = (blocks - 1 - block + distance) / blocks
    source = block + lanes_back * blocks - distance
    if lane >= lanes_back { @strips[strip][source][lane - lanes_back] } else { 0 }
  })
}

internal inline fn Plane.from_below(self, distance: Distance = 1) -> Plane<width, height> {
  Plane.of((strip, block, lane) => {
    blocks = block_count(height)
    (source, lanes_on) = ((block + distance) % blocks, (block + distance) / blocks)
    if lane + lanes_on < lanes { @strips[strip][source][lane + lanes_on] } else { 0 }
  })
}

// Whether two planes can share their words, with a column of zeros after each.
internal inline fn fits_half_word(width: Size) -> Bool { width <= 2 * (half_word - 1) }

internal inline fn Plane.beside(self, second: Plane<width, height>) -> Plane<width, height> {
  @zip(second, (low, high) => low | high.rotate_left(half_word))
}

internal inline fn Plane.first_half(self) -> Plane<width, height> { @masked((1 << half_word) - 1) }

internal inline fn Plane.second_half(self) -> Plane<width, height> {
  @map(word => word >> half_word)
}

internal inline fn Plane.with_halves_swapped(self) -> Plane<width, height> {
  @map(word => word.rotate_left(half_word))
}

inline fn Plane.map(self, change: fn(u32) -> u32) -> Plane<width, height> {
  Plane.of((strip, block, lane) => change(@strips[strip][block][lane]))
}

inline fn Plane.zip(
  self,
  other: Plane<width, height>,
  merge: fn(u32, u32) -> u32,
) -> Plane<width, height> {
  Plane.of(
    (strip, block, lane) => merge(@strips[strip][block][lane], other.strips[strip][block][lane])
  )
}

// A small plane stays in registers, so its operations are inlined. Inlining a large one's would
// take minutes to compile.
internal inline fn fits_registers(width: Size, height: Size) -> Bool {
  strip_count(width) * block_count(height) <= 8
}

// Builds a plane from a word for each strip, block and lane.
internal inline fn Plane.of(word: fn(Size, Size, Size) -> u32) -> Plane<width, height> {
  var out = Plane<width, height>.empty()
  if fits_registers(width, height) {
    for strip in 0..strip_count(width) { out.set_strip(strip, word) }
  } else {
    out.set_first_strips(strip_count(width), word)
  }

  out
}

// This is recursive so that the compiler neither inlines nor unrolls it.
simd fn Plane.set_first_strips(edit self, count: Size, word: fn(Size, Size, Size) -> u32) {
  require count <= strip_count(width)

  if count == 0 { return }

  // allow(may-not-terminate): each call takes one from the count, and stops at 0.
  @set_first_strips(count - 1, word)
  @set_strip(count - 1, word)
}

inline fn Plane.set_strip(edit self, strip: Size, word: fn(Size, Size, Size) -> u32) {
  require strip < strip_count(width)

  for block in 0..block_count(height) {
    for lane in 0..lanes { @strips[strip][block][lane] = word(strip, block, lane) }
  }
}

internal inline fn Plane.is_empty(self) -> Bool {
  // Merging whole blocks first leaves just one vector to be tested.
  var merged = [u32(0); lanes]
  for strip in 0..strip_count(width) {
    for block in 0..block_count(height) {
      for lane in 0..lanes { merged[lane] |= @strips[strip][block][lane] }
    }
  }

  masks.bitmask_x16(lane => merged[lane] != 0) == 0
}

// Counts two planes at once, since adding up a vector's lanes is the slow part.
internal inline fn Plane.count_with(self, other: Plane<width, height>) -> Int {
  var total = 0
  for strip in 0..strip_count(width) {
    for first in 0..block_count(height) by 2 {
      var counts = [u32(0); lanes]
      for lane in 0..lanes {
        counts[lane] = @count_rows(strip, first, lane) + other.count_rows(strip, first, lane)
      }

      var sum = 0
      for lane in 0..lanes { sum += counts[lane] }
      total += sum
    }
  }

  total
}

// Counts a lane of one block, and of the next if there is one.
inline fn Plane.count_rows(self, strip: Size, block: Size, lane: Size) -> u32 {
  require strip < strip_count(width), block < block_count(height), lane < lanes

  next = if block + 1 < block_count(height) { @strips[strip][block + 1][lane] } else { 0 }
  u32(@strips[strip][block][lane].count_ones()) + u32(next.count_ones())
}
