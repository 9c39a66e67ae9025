// A bit for each tile of a rink, where a tile is 2 by 2 cells.
//
// The tiles are cut into strips of 32 columns, so that a row of a strip is one u32. A strip's rows
// are dealt out in turn to blocks of 16 lanes, each of which is a vector. With 2 blocks, the first
// has rows 0, 2, 4 and so on, and the second has rows 1, 3 and 5. So the rows above and below a
// block's are mostly in the same lanes of the blocks beside it.
part proofs/counts

import masks
import ./proofs/point { Point, count_grows, rectangle }

internal const lanes = 16
internal const strip_width = 32
const half_word = 16

type Block = [u32; lanes]
type Distance = Int where 0 < it < strip_width

// The sizes are the rink's, in cells.
internal type Plane<width, height> {
  internal strips: [[Block; (height + 31) / 32]; (width + 63) / 64],
}

Plane is Equal

internal inline fn strip_count(width: Size) -> Size { (width + 63) / 64 }
internal inline fn block_count(height: Size) -> Size { (height + 31) / 32 }

// Whether a plane has a bit for this tile. Its last strip and lanes may go past the rink's edges.
internal spec fn has_room_for(width: Int, height: Int, tile: Point) -> Bool {
  0 <= tile.x < strip_width * ((width + 63) / 64) and 0 <= tile.y < lanes * ((height + 31) / 32)
}

internal spec fn Plane.has(self, tile: Point) -> Bool {
  opaque

  claim if result { has_room_for(width, height, tile) }

  blocks = (height + 31) / 32
  has_room_for(width, height, tile)
    and has_bit32(
      @strips[tile.x / strip_width][tile.y % blocks][tile.y / blocks],
      tile.x % strip_width,
    )
}

internal spec fn all_tiles(width: Int, height: Int) -> [Point] {
  rectangle(strip_width * ((width + 63) / 64), lanes * ((height + 31) / 32))
}

// The number of tiles that a plane doesn't have, which falls as a fill goes on.
internal spec fn Plane.missing(self) -> Int {
  opaque

  claim result >= 0

  all_tiles(width, height).count(tile => not @has(tile))
}

internal proof fn plane_grows<width, height>(
  before: Plane<width, height>,
  after: Plane<width, height>,
) {
  require every tile: Point {
    if before.has(tile) { after.has(tile) }
  }

  claim every tile: Point {
    if after.has(tile) and not before.has(tile) { after.missing() < before.missing() }
  }

  count_grows(all_tiles(width, height), tile => not after.has(tile), tile => not before.has(tile))
}

internal inline fn Plane.empty() -> Plane<width, height> {
  claim every tile: Point { not result.has(tile) }

  Plane { strips: [[[u32(0); lanes]; (height + 31) / 32]; (width + 63) / 64] }
}

internal inline fn Plane.has_several_strips() -> Bool { strip_count(width) > 1 }

// Unlike editing a `word`, this leaves the plane in registers.
internal inline fn Plane.one_tile(column: Size, row: Size) -> Plane<width, height> {
  require 2 * column < width, 2 * row < height
  claim every tile: Point { result.has(tile) == (tile == Point { x: column, y: row }) }

  wanted_row = u32(row)
  Plane.of((strip, block, lane) => {
    bit = u32(strip == column / strip_width) << (column % strip_width)
    is_row = u32(lane * block_count(height) + block) == wanted_row
    if is_row { bit } else { 0 }
  })
}

// Returns the 32 tiles of a row that are in one strip.
internal inline fn Plane.word(self, strip: Size, row: Size) -> edit u32 {
  require 64 * strip < width, 2 * row < height

  @strips[strip][row % block_count(height)][row / block_count(height)]
}

internal inline fn Plane.or(self, other: Plane<width, height>) -> Plane<width, height> {
  claim every tile: Point { result.has(tile) == (@has(tile) or other.has(tile)) }

  @zip(other, (ours, theirs) => ours | theirs)
}

internal inline fn Plane.and(self, other: Plane<width, height>) -> Plane<width, height> {
  claim every tile: Point { result.has(tile) == (@has(tile) and other.has(tile)) }

  @zip(other, (ours, theirs) => ours & theirs)
}

internal inline fn Plane.and_not(self, other: Plane<width, height>) -> Plane<width, height> {
  claim every tile: Point { result.has(tile) == (@has(tile) and not other.has(tile)) }

  @zip(other, (ours, theirs) => ours & ~theirs)
}

internal inline fn Plane.xor(self, other: Plane<width, height>) -> Plane<width, height> {
  claim every tile: Point { result.has(tile) == (@has(tile) != other.has(tile)) }

  @zip(other, (ours, theirs) => ours ^ theirs)
}

// For a plane that's in memory, this saves the copy that `or` would make.
internal inline fn Plane.add_all(edit self, other: Plane<width, height>) {
  claim every tile: Point { @has(tile) == ((old self).has(tile) or other.has(tile)) }

  for strip in 0..strip_count(width) {
    invariant @has_merged(old self, other, strip, 0, 0)

    for block in 0..block_count(height) {
      for lane in 0..lanes {
        invariant @has_merged(old self, other, strip, block, lane)

        @strips[strip][block][lane] |= other.strips[strip][block][lane]
      }
    }
  }
}

// Whether the words before this one have had `other`'s added, and the rest are as they were.
spec fn Plane.has_merged(
  self,
  before: Plane<width, height>,
  other: Plane<width, height>,
  strip: Int,
  block: Int,
  lane: Int,
) -> Bool {
  every s in 0..strip_count(width), b in 0..block_count(height), l in 0..lanes {
    is_done = s < strip or (s == strip and (b < block or (b == block and l < lane)))
    @strips[s][b][l]
      == if is_done {
        before.strips[s][b][l] | other.strips[s][b][l]
      } else {
        before.strips[s][b][l]
      }
  }
}

// Carries each bit rightward along a run of `links`, as far as the end of its strip, where the
// carry is dropped. The result may leave out the bits that it started from.
internal inline fn Plane.carried_along(self, links: Plane<width, height>) -> Plane<width, height> {
  claim every tile: Point {
    if @has(tile.left()) and links.has(tile.left()) and tile.x % strip_width > 0 {
      result.has(tile) or @has(tile)
    }
  } by {
    same_word(self, tile)
    same_word(result, tile)
  }

  claim every tile: Point {
    if result.has(tile) and not @has(tile) {
      links.has(tile.left()) and (@has(tile.left()) or result.has(tile.left()))
    }
  }

  @zip(links, (bits, runs) => carried(bits, runs))
}

// A tile and the one on its left are in the same word, unless that's in another strip.
proof fn same_word<width, height>(plane: Plane<width, height>, tile: Point) {
  spec blocks = (height + 31) / 32
  claim if has_room_for(width, height, tile) {
    word = plane.strips[tile.x / strip_width][tile.y % blocks][tile.y / blocks]
    bit = tile.x % strip_width
    plane.has(tile) == has_bit32(word, bit)
      and (bit == 0 or plane.has(tile.left()) == has_bit32(word, bit - 1))
  }
}

inline fn carried(bits: u32, runs: u32) -> u32 {
  claim every k in 1..32 {
    if has_bit32(bits, k - 1) and has_bit32(runs, k - 1) {
      has_bit32(result, k) or has_bit32(bits, k)
    }
  }

  claim every k in 0..32 {
    if has_bit32(result, k) and not has_bit32(bits, k) {
      has_bit32(runs, k - 1) and (has_bit32(bits, k - 1) or has_bit32(result, k - 1))
    }
  }

  ((bits & runs) +% runs) ^ runs
}

internal inline fn Plane.masked(self, mask: u32) -> Plane<width, height> {
  claim every tile: Point {
    result.has(tile) == (@has(tile) and has_bit32(mask, tile.x % strip_width))
  }

  @map(word => word & mask)
}

// Gives each tile the bit of the one that's `distance` tiles to its left.
internal inline fn Plane.from_left(self, distance: Distance = 1) -> Plane<width, height> {
  claim every tile: Point {
    result.has(tile)
      == (has_room_for(width, height, tile) and @has(Point { x: tile.x - distance, y: tile.y }))
  }

  Plane.of((strip, block, lane) => {
    entering = if strip > 0 { @strips[strip - 1][block][lane] } else { 0 }
    (@strips[strip][block][lane] <<% distance) | (entering >> (strip_width - distance))
  })
}

internal inline fn Plane.from_right(self, distance: Distance = 1) -> Plane<width, height> {
  claim every tile: Point {
    result.has(tile)
      == (has_room_for(width, height, tile) and @has(Point { x: tile.x + distance, y: tile.y }))
  }

  Plane.of((strip, block, lane) => {
    entering = if strip + 1 < strip_count(width) { @strips[strip + 1][block][lane] } else { 0 }
    (@strips[strip][block][lane] >> distance) | (entering <<% (strip_width - distance))
  })
}

internal inline fn Plane.from_above(self, distance: Distance = 1) -> Plane<width, height> {
  claim every tile: Point {
    result.has(tile)
      == (has_room_for(width, height, tile) and @has(Point { x: tile.x, y: tile.y - distance }))
  }

  Plane.of((strip, block, lane) => {
    blocks = block_count(height)
    lanes_back = (blocks - 1 - block + distance) / blocks
    source = block + lanes_back * blocks - distance
    if lane >= lanes_back { @strips[strip][source][lane - lanes_back] } else { 0 }
  })
}

internal inline fn Plane.from_below(self, distance: Distance = 1) -> Plane<width, height> {
  claim every tile: Point {
    result.has(tile)
      == (has_room_for(width, height, tile) and @has(Point { x: tile.x, y: tile.y + distance }))
  }

  Plane.of((strip, block, lane) => {
    blocks = block_count(height)
    (source, lanes_on) = ((block + distance) % blocks, (block + distance) / blocks)
    if lane + lanes_on < lanes { @strips[strip][source][lane + lanes_on] } else { 0 }
  })
}

// Whether two planes can share their words, with a column of zeros after each.
internal inline fn fits_half_word(width: Size) -> Bool { width <= 2 * (half_word - 1) }

// The tile that's at the same place in the other half of its word.
internal spec fn across_word(tile: Point) -> Point {
  Point {
    x: if tile.x.floor_mod(strip_width) < half_word {
      tile.x + half_word
    } else {
      tile.x - half_word
    },
    y: tile.y,
  }
}

proof fn other_half_of_word<width, height>(plane: Plane<width, height>, tile: Point) {
  spec blocks = (height + 31) / 32
  claim plane.has(across_word(tile))
    == (has_room_for(width, height, tile)
      and has_bit32(
        plane.strips[tile.x / strip_width][tile.y % blocks][tile.y / blocks].rotate_left(half_word),
        tile.x % strip_width,
      ))
}

internal inline fn Plane.beside(self, second: Plane<width, height>) -> Plane<width, height> {
  claim every tile: Point {
    result.has(tile) == (@has(tile) or second.has(across_word(tile)))
  } by {
    other_half_of_word(second, tile)
  }

  @zip(second, (low, high) => low | high.rotate_left(half_word))
}

internal inline fn Plane.first_half(self) -> Plane<width, height> {
  claim every tile: Point {
    result.has(tile) == (@has(tile) and tile.x % strip_width < half_word)
  }

  @masked((1 << half_word) - 1)
}

internal inline fn Plane.second_half(self) -> Plane<width, height> {
  claim every tile: Point {
    result.has(tile) == (@has(across_word(tile)) and tile.x % strip_width < half_word)
  }

  @map(word => word >> half_word)
}

internal inline fn Plane.with_halves_swapped(self) -> Plane<width, height> {
  claim every tile: Point { result.has(tile) == @has(across_word(tile)) } by {
    other_half_of_word(self, tile)
  }

  @map(word => word.rotate_left(half_word))
}

inline fn Plane.map(self, change: fn(u32) -> u32) -> Plane<width, height> {
  Plane.of((strip, block, lane) => change(@strips[strip][block][lane]))
}

inline fn Plane.zip(
  self,
  other: Plane<width, height>,
  merge: fn(u32, u32) -> u32,
) -> Plane<width, height> {
  Plane.of(
    (strip, block, lane) => merge(@strips[strip][block][lane], other.strips[strip][block][lane])
  )
}

// A small plane stays in registers, so its operations are inlined. Inlining a large one's would
// take minutes to compile.
internal inline fn fits_registers(width: Size, height: Size) -> Bool {
  strip_count(width) * block_count(height) <= 8
}

// Builds a plane from a word for each strip, block and lane.
internal inline fn Plane.of(word: fn(Size, Size, Size) -> u32) -> Plane<width, height> {
  claim every strip in 0..strip_count(width), block in 0..block_count(height), lane in 0..lanes {
    result.strips[strip][block][lane] == word(strip, block, lane)
  }

  var out = Plane<width, height>.empty()
  if fits_registers(width, height) {
    for strip in 0..strip_count(width) { out.set_strip(strip, word) }
  } else {
    out.set_first_strips(strip_count(width), word)
  }

  out
}

// This is recursive so that the compiler neither inlines nor unrolls it.
simd fn Plane.set_first_strips(edit self, count: Size, word: fn(Size, Size, Size) -> u32) {
  require count <= strip_count(width)
  decreases count
  claim every strip in 0..count, block in 0..block_count(height), lane in 0..lanes {
    @strips[strip][block][lane] == word(strip, block, lane)
  }

  if count == 0 { return }

  @set_first_strips(count - 1, word)
  @set_strip(count - 1, word)
}

inline fn Plane.set_strip(edit self, strip: Size, word: fn(Size, Size, Size) -> u32) {
  require strip < strip_count(width)
  claim every block in 0..block_count(height), lane in 0..lanes {
    @strips[strip][block][lane] == word(strip, block, lane)
  }

  claim every other in 0..strip_count(width) {
    other == strip or @strips[other] == (old self).strips[other]
  }

  for block in 0..block_count(height) {
    for lane in 0..lanes { @strips[strip][block][lane] = word(strip, block, lane) }
  }
}

internal inline fn Plane.is_empty(self) -> Bool {
  claim result == every tile: Point { not @has(tile) }

  // Merging whole blocks first leaves just one vector to be tested.
  var merged = [u32(0); lanes]
  for strip in 0..strip_count(width) {
    for block in 0..block_count(height) {
      invariant every lane in 0..lanes {
        (merged[lane] == 0) == @is_clear_before(strip, block, lane)
      }

      for lane in 0..lanes { merged[lane] |= @strips[strip][block][lane] }
    }
  }

  prove every strip in 0..strip_count(width), block in 0..block_count(height), lane in 0..lanes {
    if @strips[strip][block][lane] != 0 {
      any tile: Point { @has(tile) }
    }
  } by {
    word_has_tile(self, strip, block, lane)
  }

  masks.bitmask_x16(lane => merged[lane] != 0) == 0
}

// Whether a lane is 0 in all the blocks before this one.
spec fn Plane.is_clear_before(self, strip: Int, block: Int, lane: Int) -> Bool {
  require 0 <= lane < lanes

  every s in 0..strip_count(width), b in 0..block_count(height) {
    if s < strip or (s == strip and b < block) { @strips[s][b][lane] == 0 }
  }
}

proof fn word_has_tile<width, height>(
  plane: Plane<width, height>,
  strip: Int,
  block: Int,
  lane: Int,
) {
  require 0 <= strip < strip_count(width), 0 <= block < block_count(height), 0 <= lane < lanes

  spec word = plane.strips[strip][block][lane]
  claim if word != 0 {
    plane.has(Point {
      x: strip_width * strip + word.trailing_zeros(),
      y: lane * block_count(height) + block,
    })
  }
}

// Counts two planes at once, since adding up a vector's lanes is the slow part.
internal inline fn Plane.count_with(self, other: Plane<width, height>) -> Int {
  claim result == @listed().size + other.listed().size

  var total = 0
  for strip in 0..strip_count(width) {
    invariant total == @in_strips(strip).size + other.in_strips(strip).size

    spec earlier = total
    for first in 0..block_count(height) by 2 {
      invariant total
        == earlier + @in_pairs(strip, first / 2).size + other.in_pairs(strip, first / 2).size

      var counts = [u32(0); lanes]
      for lane in 0..lanes {
        // Without this, the proof takes a long search.
        invariant every k in 0..lane {
          counts[k] == @in_lane(strip, first, k).size + other.in_lane(strip, first, k).size
        }

        counts[lane] = @count_rows(strip, first, lane) + other.count_rows(strip, first, lane)
      }

      var sum = 0
      for lane in 0..lanes {
        invariant sum
          == @in_lanes(strip, first, lane).size + other.in_lanes(strip, first, lane).size

        sum += counts[lane]
      }

      total += sum
    }
  }

  total
}

// Counts a lane of one block, and of the next if there is one.
inline fn Plane.count_rows(self, strip: Size, block: Size, lane: Size) -> u32 {
  require strip < strip_count(width), block < block_count(height), lane < lanes
  claim result == @in_lane(strip, block, lane).size

  next = if block + 1 < block_count(height) { @strips[strip][block + 1][lane] } else { 0 }
  u32(@strips[strip][block][lane].count_ones()) + u32(next.count_ones())
}
