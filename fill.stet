// Fills connected ice. A fill needn't keep track of distance, so it works on whole tiles, and
// slides along many of them in each round.
import ./cells { Cells }
import ./plane { Plane }

// A round slides by 1, 2, 4 and 8 tiles sideways, and by 1, 2 and 4 up and down.
const sideways_slides = 4
const vertical_slides = 3

// For each slide, the tiles from which a straight line of ice leads that far.
internal type Links<width, height> {
  right: [Plane<width, height>; sideways_slides],
  up: [Plane<width, height>; vertical_slides],
  down: [Plane<width, height>; vertical_slides],
}

// Two cells that are diagonal in a tile, with the others cracked, aren't connected within it. The
// lower of them is a stray. Without the strays, what's left of each tile is in one piece.
internal inline fn without_strays<width, height>(
  open: Cells<width, height>,
) -> Cells<width, height> {
  [top_left, top_right, bottom_left, bottom_right] = open.corners
  Cells {
    corners: [
      top_left,
      top_right,
      bottom_left.and_not(top_right.and_not(top_left.or(bottom_right))),
      bottom_right.and_not(top_left.and_not(top_right.or(bottom_left))),
    ],
  }
}

// `open` can't have strays.
internal inline fn Links.new(open: Cells<width, height>) -> Links<width, height> {
  [top_left, top_right, bottom_left, bottom_right] = open.corners
  one_right = top_right.and(top_left.from_right()).or(bottom_right.and(bottom_left.from_right()))
  one_down = bottom_left.and(top_left.from_below()).or(bottom_right.and(top_right.from_below()))

  two_right = one_right.and(one_right.from_right())
  four_right = two_right.and(two_right.from_right(2))
  two_down = one_down.and(one_down.from_below())
  four_down = two_down.and(two_down.from_below(2))
  Links {
    right: [one_right, two_right, four_right, four_right.and(four_right.from_right(4))],
    up: [one_down.from_above(), two_down.from_above(2), four_down.from_above(4)],
    down: [one_down, two_down, four_down],
  }
}

// Slides sideways from these tiles, and then up and down.
inline fn Links.spread(self, tiles: Plane<width, height>) -> Plane<width, height> {
  var leftward = tiles
  for slide in 0..sideways_slides {
    leftward = leftward.or(leftward.from_right(1 << slide).and(@right[slide]))
  }

  // Crossing to the next strip takes a step of its own.
  var rightward = tiles.carried_along(@right[0])
  if Plane<width, height>.has_several_strips() {
    rightward = rightward.or(rightward.or(tiles).and(@right[0]).from_left())
  }

  var upward = leftward.or(rightward), downward = upward
  for slide in 0..vertical_slides {
    upward = upward.or(upward.from_below(1 << slide).and(@down[slide]))
    downward = downward.or(downward.from_above(1 << slide).and(@up[slide]))
  }

  upward.or(downward)
}

// Adds all the tiles that are linked to these. If it comes to a target, it stops and returns true.
internal inline fn Links.fill(
  self,
  edit tiles: Plane<width, height>,
  targets: Plane<width, height>,
) -> Bool {
  loop {
    before = tiles
    tiles = @spread(before)
    if not tiles.and(targets).is_empty() { return true }
    if tiles.xor(before).is_empty() { return false }
  }
}

// Returns the cells of `open` that are connected to `seeds`, which have to be in it.
internal inline fn filled<width, height>(
  open: Cells<width, height>,
  seeds: Cells<width, height>,
) -> Cells<width, height> {
  var reached = seeds
  _ = fill_to(Cells<width, height>.empty(), open, edit reached)
  reached
}

// Spreads `reached` over `open` until it comes to a target, and returns whether it did.
internal inline fn fill_to<width, height>(
  targets: Cells<width, height>,
  open: Cells<width, height>,
  edit reached: Cells<width, height>,
) -> Bool {
  tiled = without_strays(open)
  links = Links.new(tiled)
  target_tiles = targets.intersection(tiled).tiles()
  loop {
    var tiles = reached.intersection(tiled).tiles()
    if links.fill(edit tiles, target_tiles) { return true }
    reached = reached.union(tiled.in_tiles(tiles))

    // Single steps cross the strays, until they come to a new tile.
    loop {
      front = reached.neighbors_in(open).difference(reached)
      if front.is_empty() { return not reached.intersection(targets).is_empty() }
      reached = reached.union(front)
      if not front.intersection(tiled).is_empty() { break }
    }
  }
}
