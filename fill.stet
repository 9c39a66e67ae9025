// Fills connected ice. A fill needn't keep track of distance, so it works on whole tiles, and
// slides along many of them in each round.
part proofs/fill

import ./cells { Cells, set_grows }
import ./proofs/distance { can_reach, closed_set_has, distance_at }
import ./plane { Plane, all_tiles, has_room_for, plane_grows }
import ./proofs/point { Point }

// A round slides by 1, 2, 4 and 8 tiles sideways, and by 1, 2 and 4 up and down.
const sideways_slides = 4
const vertical_slides = 3

// For each slide, the tiles from which a straight line of ice leads that far.
type Links<width, height> {
  right: [Plane<width, height>; sideways_slides],
  up: [Plane<width, height>; vertical_slides],
  down: [Plane<width, height>; vertical_slides],
}

// Two cells that are diagonal in a tile, with the others cracked, aren't connected within it. The
// lower of them is a stray. Without the strays, what's left of each tile is in one piece.
internal inline fn without_strays<width, height>(
  open: Cells<width, height>,
) -> Cells<width, height> {
  claim every point: Point {
    if result.holds(point) { open.holds(point) }
  }

  claim has_no_strays(result)

  [top_left, top_right, bottom_left, bottom_right] = open.corners
  Cells.of_corners([
    top_left,
    top_right,
    bottom_left.and_not(top_right.and_not(top_left.or(bottom_right))),
    bottom_right.and_not(top_left.and_not(top_right.or(bottom_left))),
  ])
}

// `open` can't have strays.
inline fn Links.new(open: Cells<width, height>) -> Links<width, height> {
  claim every tile: Point { result.are_right_at(open, tile) }

  claim every region: Region {
    if region.is_closed_in(open) { result.keep_to(region) }
  }

  [top_left, top_right, bottom_left, bottom_right] = open.corners
  one_right = top_right.and(top_left.from_right()).or(bottom_right.and(bottom_left.from_right()))
  one_down = bottom_left.and(top_left.from_below()).or(bottom_right.and(top_right.from_below()))

  two_right = one_right.and(one_right.from_right())
  four_right = two_right.and(two_right.from_right(2))
  two_down = one_down.and(one_down.from_below())
  four_down = two_down.and(two_down.from_below(2))
  Links {
    right: [one_right, two_right, four_right, four_right.and(four_right.from_right(4))],
    up: [one_down.from_above(), two_down.from_above(2), four_down.from_above(4)],
    down: [one_down, two_down, four_down],
  }
}

// Slides sideways from these tiles, and then up and down.
inline fn Links.spread(self, tiles: Plane<width, height>) -> Plane<width, height> {
  claim every tile: Point {
    if @stay_in_plane() { @are_followed_at(tiles, result, tile) }
  }

  claim every tile: Point {
    if tiles.has(tile) { result.has(tile) }
  }

  claim every region: Region {
    if @keep_to(region) and region.has_all(tiles) { region.has_all(result) }
  }

  var leftward = tiles
  for slide in 0..sideways_slides {
    invariant every tile: Point {
      if slide > 0 and tiles.has(tile.right()) and @right[0].has(tile) { leftward.has(tile) }
    }

    invariant every tile: Point {
      if tiles.has(tile) { leftward.has(tile) }
    }

    invariant every region: Region {
      if @keep_to(region) and region.has_all(tiles) { region.has_all(leftward) }
    }

    leftward = leftward.or(leftward.from_right(1 << slide).and(@right[slide]))
  }

  // Crossing to the next strip takes a step of its own.
  var rightward = tiles.carried_along(@right[0])
  prove every region: Region {
    if @keep_to(region) and region.has_all(tiles) { region.has_all(rightward) }
  } by {
    prove every tile: Point {
      if rightward.has(tile) { region.has(tile) }
    } by {
      carry_keeps_to(region, tiles, @right[0], rightward, tile)
    }
  }

  if Plane<width, height>.has_several_strips() {
    rightward = rightward.or(rightward.or(tiles).and(@right[0]).from_left())
  }

  var upward = leftward.or(rightward), downward = upward
  spec sideways = upward

  for slide in 0..vertical_slides {
    invariant every tile: Point {
      if sideways.has(tile) { upward.has(tile) and downward.has(tile) }
    }

    invariant every tile: Point {
      if slide > 0 and tiles.has(tile.below()) and @down[0].has(tile) { upward.has(tile) }
    }

    invariant every tile: Point {
      if slide > 0 and tiles.has(tile) and @up[0].has(tile.below()) { downward.has(tile.below()) }
    }

    invariant every tile: Point {
      if tiles.has(tile) { upward.has(tile) }
    }

    invariant every region: Region {
      if @keep_to(region) and region.has_all(tiles) {
        region.has_all(upward) and region.has_all(downward)
      }
    }

    upward = upward.or(upward.from_below(1 << slide).and(@down[slide]))
    downward = downward.or(downward.from_above(1 << slide).and(@up[slide]))
  }

  upward.or(downward)
}

// Adds all the tiles that are linked to these. If it comes to a target, it stops and returns true.
inline fn Links.fill(
  self,
  edit tiles: Plane<width, height>,
  targets: Plane<width, height>,
) -> Bool {
  claim every tile: Point {
    if (old tiles).has(tile) { tiles.has(tile) }
  }

  claim every tile: Point {
    if @stay_in_plane() and not result { @are_followed_at(tiles, tiles, tile) }
  }

  claim every region: Region {
    if @keep_to(region) and region.has_all(old tiles) { region.has_all(tiles) }
  }

  claim if result {
    any tile: Point { tiles.has(tile) and targets.has(tile) }
  }

  loop {
    // A round never loses a tile.
    invariant every tile: Point {
      if (old tiles).has(tile) { tiles.has(tile) }
    }

    decreases tiles.missing()

    before = tiles
    tiles = @spread(before)
    proof plane_grows(before, tiles)
    if not tiles.and(targets).is_empty() { return true }
    if tiles.xor(before).is_empty() { return false }
  }
}

// Returns the cells of `open` that are connected to `seeds`, which have to be in it.
internal inline fn filled<width, height>(
  open: Cells<width, height>,
  seeds: Cells<width, height>,
) -> Cells<width, height> {
  claim every point: Point {
    result.holds(point) == can_reach(open.points(), seeds.points(), point)
  }

  var reached = seeds
  _ = fill_to(Cells<width, height>.empty(), open, edit reached)
  reached
}

// The same as `filled`, but quicker, for an `open` that has no strays.
internal inline fn filled_by_tiles<width, height>(
  open: Cells<width, height>,
  seeds: Cells<width, height>,
) -> Cells<width, height> {
  proved require has_no_strays(open),
    every point: Point {
      if seeds.holds(point) { open.holds(point) }
    }

  claim every point: Point {
    result.holds(point) == can_reach(open.points(), seeds.points(), point)
  }

  links = Links.new(open)
  spec region = reached_tiles(open, open.points(), seeds.points())
  proof reached_tiles_are_closed(open, open.points(), seeds.points())
  prove every point: Point {
    if seeds.holds(point) { can_reach(open.points(), seeds.points(), point) }
  } by {
    distance_at(open.points(), seeds.points(), point)
  }

  prove links.keep_to(region), links.stay_in_plane()
  var tiles = seeds.tiles()
  prove region.has_all(tiles)
  _ = links.fill(edit tiles, Plane<width, height>.empty())
  reached = open.in_tiles(tiles)
  prove every point: Point {
    if open.holds(point) and reached.touches(point) { reached.holds(point) }
  } by {
    move_follows_link(links, open, tiles, point)
    move_follows_link(links, open, tiles, point.left())
    move_follows_link(links, open, tiles, point.above())
  }

  prove every point: Point {
    if can_reach(open.points(), seeds.points(), point) { reached.holds(point) }
  } by {
    closed_set_has(open.points(), seeds.points(), reached.points(), point)
  }

  reached
}

// Spreads `reached` over `open` until it comes to a target, and returns whether it did.
internal inline fn fill_to<width, height>(
  targets: Cells<width, height>,
  open: Cells<width, height>,
  edit reached: Cells<width, height>,
) -> Bool {
  spec ice = open.points()
  spec seeds = (old reached).points()
  claim result == any point: Point { targets.holds(point) and can_reach(ice, seeds, point) }
  claim if not result {
    every point: Point { reached.holds(point) == can_reach(ice, seeds, point) }
  }

  tiled = without_strays(open)
  links = Links.new(tiled)
  target_tiles = targets.intersection(tiled).tiles()
  spec region = reached_tiles(tiled, ice, seeds)
  proof reached_tiles_are_closed(tiled, ice, seeds)
  prove links.keep_to(region)
  prove is_part_of_fill(reached, ice, seeds) by {
    prove every point: Point {
      if reached.holds(point) { can_reach(ice, seeds, point) }
    } by {
      distance_at(ice, seeds, point)
    }
  }

  loop {
    invariant is_part_of_fill(reached, ice, seeds)
    decreases reached.missing()

    spec at_first = reached
    var tiles = reached.intersection(tiled).tiles()
    prove region.has_all(tiles)
    if links.fill(edit tiles, target_tiles) { return true }
    reached = reached.union(tiled.in_tiles(tiles))

    // Single steps cross the strays, until they come to a new tile.
    loop {
      invariant is_part_of_fill(reached, ice, seeds)
      invariant reached.missing() <= at_first.missing()
      decreases reached.missing()

      front = reached.neighbors_in(open).difference(reached)
      if front.is_empty() {
        prove every point: Point { reached.holds(point) == can_reach(ice, seeds, point) } by {
          closed_set_has(ice, seeds, reached.points(), point)
        }

        return not reached.intersection(targets).is_empty()
      }

      prove every point: Point {
        if front.holds(point) { can_reach(ice, seeds, point) }
      } by {
        distance_at(ice, seeds, point)
      }

      spec before = reached
      reached = reached.union(front)
      proof set_grows(before, reached)
      if not front.intersection(tiled).is_empty() { break }
    }
  }
}
