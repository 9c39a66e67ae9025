// Lists a plane's tiles in the order that they're counted, to show that a count misses none.
part of plane

spec fn in_word(word: u32, strip: Int, row: Int) -> [Point] {
  opaque

  decreases word
  claim result.size == word.count_ones() by {
    if word != 0 { lowest_bit_goes(word) }
  }

  claim every bit in 0..32 {
    if has_bit32(word, bit) { result.has(Point { x: strip_width * strip + bit, y: row }) }
  } by {
    if word != 0 { lowest_bit_goes(word) }
  }

  if word == 0 { return [] }
  in_word(word & (word - 1), strip, row)
    + [Point { x: strip_width * strip + word.trailing_zeros(), y: row }]
}

proof fn lowest_bit_goes(word: u32) {
  require word != 0
  claim (word & (word - 1)).count_ones() == word.count_ones() - 1
  claim every bit in 0..32 {
    has_bit32(word, bit) == (has_bit32(word & (word - 1), bit) or bit == word.trailing_zeros())
  }
}

spec fn Plane.in_row(self, strip: Int, block: Int, lane: Int) -> [Point] {
  blocks = (height + 31) / 32
  if not (0 <= strip < (width + 63) / 64 and 0 <= block < blocks and 0 <= lane < lanes) {
    return []
  }

  in_word(@strips[strip][block][lane], strip, lane * blocks + block)
}

spec fn Plane.in_lane(self, strip: Int, first: Int, lane: Int) -> [Point] {
  opaque

  claim result.size <= 2 * strip_width

  @in_row(strip, first, lane) + @in_row(strip, first + 1, lane)
}

spec fn Plane.in_lanes(self, strip: Int, first: Int, count: Int) -> [Point] {
  decreases count
  claim result.size <= 2 * strip_width * max(count, 0)

  if count <= 0 {
    []
  } else {
    @in_lanes(strip, first, count - 1) + @in_lane(strip, first, count - 1)
  }
}

spec fn Plane.in_pairs(self, strip: Int, count: Int) -> [Point] {
  decreases count
  claim result.size <= 2 * strip_width * lanes * max(count, 0)

  if count <= 0 {
    []
  } else {
    @in_pairs(strip, count - 1) + @in_lanes(strip, 2 * (count - 1), lanes)
  }
}

spec fn Plane.in_strips(self, count: Int) -> [Point] {
  decreases count
  claim result.size <= 2 * strip_width * lanes * ((height + 31) / 32) * max(count, 0)

  if count <= 0 {
    []
  } else {
    @in_strips(count - 1) + @in_pairs(count - 1, ((height + 31) / 32 + 1) / 2)
  }
}

// A list that has each of a plane's tiles.
internal spec fn Plane.listed(self) -> [Point] { @in_strips((width + 63) / 64) }

proof fn lane_is_listed<width, height>(
  plane: Plane<width, height>,
  tile: Point,
  strip: Int,
  first: Int,
  lane: Int,
  count: Int,
) {
  require plane.in_lane(strip, first, lane).has(tile), 0 <= lane < count
  decreases count
  claim plane.in_lanes(strip, first, count).has(tile)

  if lane < count - 1 { lane_is_listed(plane, tile, strip, first, lane, count - 1) }
}

proof fn pair_is_listed<width, height>(
  plane: Plane<width, height>,
  tile: Point,
  strip: Int,
  pair: Int,
  count: Int,
) {
  require plane.in_lanes(strip, 2 * pair, lanes).has(tile), 0 <= pair < count
  decreases count
  claim plane.in_pairs(strip, count).has(tile)

  if pair < count - 1 { pair_is_listed(plane, tile, strip, pair, count - 1) }
}

proof fn strip_is_listed<width, height>(
  plane: Plane<width, height>,
  tile: Point,
  strip: Int,
  count: Int,
) {
  require plane.in_pairs(strip, ((height + 31) / 32 + 1) / 2).has(tile), 0 <= strip < count
  decreases count
  claim plane.in_strips(count).has(tile)

  if strip < count - 1 { strip_is_listed(plane, tile, strip, count - 1) }
}

internal proof fn tile_is_listed<width, height>(plane: Plane<width, height>, tile: Point) {
  claim if plane.has(tile) { plane.listed().has(tile) }

  if plane.has(tile) {
    blocks = (height + 31) / 32
    (strip, block, lane) = (tile.x / strip_width, tile.y % blocks, tile.y / blocks)
    unfold plane.has(tile)
    prove tile == Point { x: strip_width * strip + tile.x % strip_width, y: lane * blocks + block }
    prove plane.in_row(strip, block, lane).has(tile)
    unfold plane.in_lane(strip, 2 * (block / 2), lane)
    lane_is_listed(plane, tile, strip, 2 * (block / 2), lane, lanes)
    pair_is_listed(plane, tile, strip, block / 2, (blocks + 1) / 2)
    strip_is_listed(plane, tile, strip, (width + 63) / 64)
  }
}
