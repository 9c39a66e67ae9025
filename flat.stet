// A bitboard as one array of words, for a survey, which tests a cell at a time. A cell is known by
// its spot, which is the index of its bit, so a test is just a load and a shift.
//
// The words are in a bitboard's own order, except that the strips of a row are together.
part proofs/flat

import masks
import ./cell { Cell }
import ./cells { Cells, corner_of, has_bit_for }
import ./plane { Plane, block_count, lanes, strip_count, strip_width }
import ./proofs/point { Point, point_of }

internal type Spot = Int

// A panel is one block of each corner, which is 64 by 32 cells.
internal const spots_per_panel = 4 * lanes * strip_width

internal type Flat<width, height> {
  words: [u32; 4 * lanes * ((height + 31) / 32) * ((width + 63) / 64)],
}

// What each Direction adds to a spot. That depends only on the spot's corner and block.
internal type Moves<width, height> { offsets: [[i32; 4]; 4 * ((height + 31) / 32)] }

inline fn spots_per_row(width: Size) -> Size { strip_width * strip_count(width) }
inline fn spots_per_block(width: Size) -> Size { lanes * spots_per_row(width) }

internal inline fn Flat.of(cells: Cells<width, height>) -> Flat<width, height> {
  claim every point: Point { result.holds(point) == cells.holds(point) } by {
    same_cell(result, cells, point)
  }

  var words = [u32(0); 4 * lanes * ((height + 31) / 32) * ((width + 63) / 64)]
  for corner in 0..4 {
    invariant is_copied(words, cells, (corner, 0, 0, 0))

    for block in 0..block_count(height) {
      invariant is_copied(words, cells, (corner, block, 0, 0))

      first_row = (corner * block_count(height) + block) * lanes
      for strip in 0..strip_count(width) {
        invariant is_copied(words, cells, (corner, block, strip, 0))

        for lane in 0..lanes {
          invariant is_copied(words, cells, (corner, block, strip, lane))

          words[(first_row + lane) * strip_count(width) + strip] =
            cells.corners[corner].strips[strip][block][lane]
        }
      }
    }
  }

  Flat { words }
}

internal inline fn Flat.cells(self) -> Cells<width, height> {
  claim every point: Point { result.holds(point) == @holds(point) }

  Cells.by_corner(
    corner => Plane<width, height>.of(
      (strip, block, lane) => @words[
        ((corner * block_count(height) + block) * lanes + lane) * strip_count(width) + strip
      ]
    )
  )
}

// Returns 1 if the set has the cell, and 0 if it doesn't.
internal inline fn Flat.bit(self, spot: Spot) -> u32 {
  require width > 0, height > 0
  proved require is_spot(spot, width, height)
  claim result == Int(@has_spot(spot))

  (@words[spot >> 5] >> (spot & 31)) & 1
}

// Writes each spot once, from `start` on, and returns where they end. That's past the end of `out`
// if they didn't all fit.
internal inline fn Flat.write_spots(self, edit out: [u32], start: Size) -> Int {
  claim result >= start, every k in 0..min(start, out.size) { out[k] == (old out)[k] }
  claim if result <= out.size { @is_listed_in(out[start..result].map(spot => Int(spot))) }

  var end = start
  spec var spots: [Int] = []
  for first in 0..@words.size by 64 {
    invariant is_written(out, old out, start, end, spots), @has_listed(spots, first, 0, 0, 0)

    var busy_words: u64 = 0
    for offset in 0..64 by lanes {
      invariant every k in 0..64 {
        has_bit(busy_words, k) == (k < offset and @words[first + k] != 0)
      }

      busy_words |= u64(masks.bitmask_x16(lane => @words[first + offset + lane] != 0)) << offset
    }

    while busy_words != 0 {
      invariant is_written(out, old out, start, end, spots),
        @has_listed(spots, first + 64, busy_words, 0, 0)
      invariant every k in 0..64 {
        if has_bit(busy_words, k) { @words[first + k] != 0 }
      }

      decreases busy_words

      index = first + masks.first_set_bit(busy_words)
      proof first_word_goes(busy_words)
      busy_words = masks.clear_first_set_bit(busy_words)
      var bits = @words[index]
      loop {
        invariant is_written(out, old out, start, end, spots),
          @has_listed(spots, first + 64, busy_words, index, bits)
        invariant bits != 0,
          every k in 0..32 {
            if has_bit32(bits, k) { has_bit32(@words[index], k) }
          }

        decreases bits

        spot = 32 * index + bits.trailing_zeros()
        proof first_bit_goes(bits)
        if end < out.size { out[end] = u32(spot) }
        proof pigeonhole_in_range(spots, listed => listed, 0, 32 * @words.size)
        end += 1
        prove not spots.has(spot)
        spec spots = spots + [spot]
        prove bits != 0
        bits &= bits - 1
        if bits == 0 { break }
      }
    }
  }

  prove if end <= out.size { out[start..end].map(spot => Int(spot)) == spots }
  end
}

internal inline fn spot_of<width, height>(cell: Cell) -> Spot {
  require 0 <= cell.x < width + 5, 0 <= cell.y < height + 5, height > 0
  claim result == spot_at(point_of(cell), width, height)

  (column, row, blocks) = (cell.x >> 1, cell.y >> 1, block_count(height))
  ((corner_of(cell) * blocks + row % blocks) * lanes + row / blocks) * spots_per_row(width) + column
}

internal inline fn cell_of(spot: Spot, width: Size, height: Size) -> Cell {
  require spot >= 0, width > 0, height > 0
  claim point_of(result) == point_at(spot, width, height)

  (block, lane) = (spot / spots_per_block(width), spot / spots_per_row(width) % lanes)
  (corner, row) =
    (block / block_count(height), lane * block_count(height) + block % block_count(height))
  Cell { x: 2 * (spot % spots_per_row(width)) + corner % 2, y: 2 * row + corner / 2 }
}

internal inline fn is_dark<width, height>(spot: Spot) -> Bool {
  require spot >= 0, width > 0, height > 0
  claim if is_spot(spot, width, height) { result == (point_at(spot, width, height).shade() == 0) }

  corner = spot / (spots_per_block(width) * block_count(height))
  (corner + 1) & 2 == 0
}

internal inline fn Moves.new() -> Moves<width, height> {
  claim result.are_right()

  blocks = block_count(height)
  var offsets = [[i32(0); 4]; 4 * ((height + 31) / 32)]
  for index in 0..offsets.size {
    // This is any cell of the block that isn't at an edge.
    x = 2 + index / blocks % 2
    y = 2 * (blocks + index % blocks) + index / blocks / 2
    here = spot_of<width, height>(Cell { x, y })
    offsets[index] = [
      i32(spot_of<width, height>(Cell { x, y: y - 1 }) - here),
      i32(spot_of<width, height>(Cell { x: x + 1, y }) - here),
      i32(spot_of<width, height>(Cell { x, y: y + 1 }) - here),
      i32(spot_of<width, height>(Cell { x: x - 1, y }) - here),
    ]
  }

  Moves { offsets }
}

// `way` is the position of a Direction. The move has to stay on the rink.
internal inline fn Moves.step(self, spot: Spot, way: Int) -> Spot {
  require spot >= 0, width > 0
  proved require is_spot(spot, width, height), 0 <= way < 4
  spec next = point_at(spot, width, height).moved(way)
  claim if @are_right() and has_bit_for(width, height, next) {
    result == spot_at(next, width, height)
  } by {
    if 0 <= way < 4 { offset_is_right<width, height>(spot, way) }
  }

  spot + @offsets[spot / spots_per_block(width)][way]
}
