// How spots and cells correspond.
part of flat

internal spec fn is_spot(spot: Int, width: Int, height: Int) -> Bool {
  0 <= spot < spots_per_panel * ((height + 31) / 32) * ((width + 63) / 64)
}

internal spec fn spot_at(point: Point, width: Int, height: Int) -> Int {
  opaque

  (blocks, strips) = (max((height + 31) / 32, 1), (width + 63) / 64)
  (corner, row) = (2 * (point.y % 2) + point.x % 2, point.y / 2)
  ((corner * blocks + row % blocks) * lanes + row / blocks) * strip_width * strips + point.x / 2
}

internal spec fn point_at(spot: Int, width: Int, height: Int) -> Point {
  opaque

  (blocks, per_row) = (max((height + 31) / 32, 1), strip_width * max((width + 63) / 64, 1))
  (block, lane) = (spot / (lanes * per_row), spot / per_row % lanes)
  (corner, row) = (block / blocks, lane * blocks + block % blocks)
  Point { x: 2 * (spot % per_row) + corner % 2, y: 2 * row + corner / 2 }
}

internal proof fn cell_has_spot<width, height>(point: Point) {
  spec spot = spot_at(point, width, height)
  claim if has_bit_for(width, height, point) {
    is_spot(spot, width, height) and point_at(spot, width, height) == point
  }

  unfold point_at(spot, width, height)
}

internal proof fn spot_has_cell<width, height>(spot: Int) {
  spec point = point_at(spot, width, height)
  claim if is_spot(spot, width, height) {
    has_bit_for(width, height, point) and spot_at(point, width, height) == spot
  }
}

internal spec fn Flat.has_spot(self, spot: Int) -> Bool {
  opaque

  claim if result { is_spot(spot, width, height) }

  is_spot(spot, width, height) and has_bit32(@words[spot / 32], spot % 32)
}

internal spec fn Flat.holds(self, point: Point) -> Bool {
  has_bit_for(width, height, point) and @has_spot(spot_at(point, width, height))
}

// Whether the words that come before `next`, by corner, block, strip and lane, are the set's.
spec fn is_copied<width, height>(
  words: [u32],
  cells: Cells<width, height>,
  next: (Int, Int, Int, Int),
) -> Bool {
  (blocks, strips) = ((height + 31) / 32, (width + 63) / 64)
  words.size == 4 * lanes * blocks * strips
    and every corner in 0..4, block in 0..blocks, strip in 0..strips, lane in 0..lanes {
      if (corner, block, strip, lane) < next {
        words[((corner * blocks + block) * lanes + lane) * strips + strip]
          == cells.corners[corner].strips[strip][block][lane]
      }
    }
}

proof fn same_word<width, height>(
  flat: Flat<width, height>,
  cells: Cells<width, height>,
  corner: Int,
  block: Int,
  strip: Int,
  lane: Int,
) {
  spec blocks = (height + 31) / 32
  spec strips = (width + 63) / 64

  require is_copied(flat.words, cells, (4, 0, 0, 0))
  require 0 <= corner < 4, 0 <= block < blocks, 0 <= strip < strips, 0 <= lane < lanes

  claim flat.words[((corner * blocks + block) * lanes + lane) * strips + strip]
    == cells.corners[corner].strips[strip][block][lane]
}

proof fn same_cell<width, height>(
  flat: Flat<width, height>,
  cells: Cells<width, height>,
  point: Point,
) {
  require is_copied(flat.words, cells, (4, 0, 0, 0))
  claim flat.holds(point) == cells.holds(point)

  if has_bit_for(width, height, point) {
    (blocks, strips) = ((height + 31) / 32, (width + 63) / 64)
    (corner, tile, spot) =
      (2 * (point.y % 2) + point.x % 2, point.tile(), spot_at(point, width, height))
    (strip, block, lane) = (tile.x / strip_width, tile.y % blocks, tile.y / blocks)
    index = ((corner * blocks + block) * lanes + lane) * strips + strip
    prove spot == 32 * index + tile.x % 32 by { unfold spot_at(point, width, height) }
    same_word(flat, cells, corner, block, strip, lane)
    unfold flat.has_spot(spot)
    unfold cells.holds(point)
    unfold cells.corners[corner].has(tile)
  }
}

// What a move adds to a spot, in the block that has this index.
spec fn offset_in(index: Int, way: Int, width: Int, height: Int) -> Int {
  blocks = max((height + 31) / 32, 1)
  sample = Point {
    x: 2 + index / blocks % 2,
    y: 2 * (blocks + index % blocks) + index / blocks / 2,
  }

  spot_at(sample.moved(way), width, height) - spot_at(sample, width, height)
}

internal spec fn Moves.are_right(self) -> Bool {
  every index in 0..@offsets.size, way in 0..4 {
    @offsets[index][way] == offset_in(index, way, width, height)
  }
}

proof fn offset_is_right<width, height>(spot: Int, way: Int) {
  require 0 <= way < 4

  spec point = point_at(spot, width, height)
  spec index = spot / (lanes * strip_width * max((width + 63) / 64, 1))
  claim if is_spot(spot, width, height) and has_bit_for(width, height, point.moved(way)) {
    spot_at(point.moved(way), width, height) == spot + offset_in(index, way, width, height)
  }

  if is_spot(spot, width, height) and has_bit_for(width, height, point.moved(way)) {
    spot_has_cell<width, height>(spot)

    move_adds<width, height>(point, way)
  }
}

proof fn move_adds<width, height>(point: Point, way: Int) {
  require 0 <= way < 4,
    point.x >= 0,
    point.y >= 0,
    point.moved(way).x >= 0,
    point.moved(way).y >= 0,
    height > 0

  spec blocks = (height + 31) / 32
  spec per_row = strip_width * ((width + 63) / 64)
  spec per_block = lanes * per_row
  spec per_corner = blocks * per_block
  spec block = point.y / 2 % blocks
  claim spot_at(point.moved(way), width, height) - spot_at(point, width, height)
    == if way % 2 == 1 {
      if point.x % 2 == 0 { per_corner - Int(way == 3) } else { Int(way == 1) - per_corner }
    } else if point.y % 2 == 0 {
      2 * per_corner
        - if way == 2 {
          0
        } else if block > 0 {
          per_block
        } else {
          per_row - (blocks - 1) * per_block
        }
    } else {
      -2 * per_corner
        + if way == 0 {
          0
        } else if block < blocks - 1 {
          per_block
        } else {
          per_row - (blocks - 1) * per_block
        }
    }
}

// Whether a list has each of the set's spots once.
internal spec fn Flat.is_listed_in(self, spots: [Int]) -> Bool {
  spots.all_distinct(spot => spot)
    and (every spot in spots { @has_spot(spot) })
    and every spot in 0..32 * @words.size {
      if @has_spot(spot) { spots.has(spot) }
    }
}

// The same for the words before `end`, but for the `busy` ones among the last 64, and `bits` of
// one.
spec fn Flat.has_listed(self, spots: [Int], end: Int, busy: u64, index: Int, bits: u32) -> Bool {
  spots.all_distinct(spot => spot)
    and (every spot in spots { @has_spot(spot) })
    and every spot in 0..32 * @words.size {
      spots.has(spot)
        == (@has_spot(spot)
          and spot / 32 < end
          and not has_bit(busy, spot / 32 - end + 64)
          and not (spot / 32 == index and has_bit32(bits, spot % 32)))
    }
}

spec fn is_written(out: [u32], before: [u32], start: Int, end: Int, spots: [Int]) -> Bool {
  start >= 0
    and end == start + spots.size
    and out.size == before.size
    and (every k in 0..min(start, out.size) { out[k] == before[k] })
    and every k in start..min(end, out.size) { out[k] == spots[k - start] }
}

proof fn first_word_goes(busy: u64) {
  require busy != 0
  claim has_bit(busy, busy.trailing_zeros())
  claim every k in 0..64 {
    has_bit(busy & (busy - 1), k) == (has_bit(busy, k) and k != busy.trailing_zeros())
  }
}

internal proof fn first_bit_goes(bits: u32) {
  require bits != 0
  claim has_bit32(bits, bits.trailing_zeros())
  claim every k in 0..32 {
    has_bit32(bits & (bits - 1), k) == (has_bit32(bits, k) and k != bits.trailing_zeros())
  }
}
