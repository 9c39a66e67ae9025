// Why a fill by tiles only takes ice that can be reached: a tile without strays is in one piece,
// and a link only joins tiles that a skater could move between.
part of fill

// A set of tiles.
spec data Region { tiles: [Point] }

spec fn Region.has(self, tile: Point) -> Bool { @tiles.has(tile) }

spec fn Region.has_all<width, height>(self, plane: Plane<width, height>) -> Bool {
  every tile: Point {
    if plane.has(tile) { @has(tile) }
  }
}

// Whether no move over `open` goes into the region, or out of it.
spec fn Region.is_closed_in<width, height>(self, open: Cells<width, height>) -> Bool {
  every tile: Point { @is_closed_at(open, tile) }
}

spec fn Region.is_closed_at<width, height>(self, open: Cells<width, height>, tile: Point) -> Bool {
  (not leads_right(open, tile) or @has(tile) == @has(tile.right()))
    and (not leads_down(open, tile) or @has(tile) == @has(tile.below()))
}

spec fn leads_right<width, height>(open: Cells<width, height>, tile: Point) -> Bool {
  [top_left, top_right, bottom_left, bottom_right] = open.corners
  (top_right.has(tile) and top_left.has(tile.right()))
    or (bottom_right.has(tile) and bottom_left.has(tile.right()))
}

spec fn leads_down<width, height>(open: Cells<width, height>, tile: Point) -> Bool {
  [top_left, top_right, bottom_left, bottom_right] = open.corners
  (bottom_left.has(tile) and top_left.has(tile.below()))
    or (bottom_right.has(tile) and top_right.has(tile.below()))
}

spec fn Links.are_right_at(self, open: Cells<width, height>, tile: Point) -> Bool {
  @right[0].has(tile) == leads_right(open, tile)
    and @down[0].has(tile) == leads_down(open, tile)
    and @up[0].has(tile.below()) == leads_down(open, tile)
}

spec fn Links.stay_in_plane(self) -> Bool {
  every tile: Point {
    if @right[0].has(tile) { has_room_for(width, height, tile.right()) }
  }
}

// Whether `after` has followed each link between this tile and the next, from a tile of `before`.
spec fn Links.are_followed_at(
  self,
  before: Plane<width, height>,
  after: Plane<width, height>,
  tile: Point,
) -> Bool {
  (not (@right[0].has(tile) and before.has(tile)) or after.has(tile.right()))
    and (not (@right[0].has(tile) and before.has(tile.right())) or after.has(tile))
    and (not (@up[0].has(tile.below()) and before.has(tile)) or after.has(tile.below()))
    and (not (@down[0].has(tile) and before.has(tile.below())) or after.has(tile))
}

proof fn move_follows_link<width, height>(
  links: Links<width, height>,
  open: Cells<width, height>,
  tiles: Plane<width, height>,
  point: Point,
) {
  require links.are_right_at(open, point.tile()), links.are_followed_at(tiles, tiles, point.tile())
  claim if open.holds(point) and open.holds(point.right()) {
    tiles.has(point.tile()) == tiles.has(point.right().tile())
  }

  claim if open.holds(point) and open.holds(point.below()) {
    tiles.has(point.tile()) == tiles.has(point.below().tile())
  }
}

// Whether a slide by this much from any of `starts` stays on its side of the region's edge.
spec fn Region.keeps_slide<width, height>(
  self,
  starts: Plane<width, height>,
  across: Int,
  down: Int,
) -> Bool {
  every tile: Point {
    if starts.has(tile) {
      @has(tile) == @has(Point { x: tile.x + across, y: tile.y + down })
    }
  }
}

spec fn Links.keep_to(self, region: Region) -> Bool {
  (every slide in 0..sideways_slides { region.keeps_slide(@right[slide], 1 << slide, 0) })
    and (every slide in 0..vertical_slides { region.keeps_slide(@down[slide], 0, 1 << slide) })
    and (every slide in 0..vertical_slides { region.keeps_slide(@up[slide], 0, -(1 << slide)) })
}

proof fn carry_keeps_to<width, height>(
  region: Region,
  tiles: Plane<width, height>,
  links: Plane<width, height>,
  carried: Plane<width, height>,
  tile: Point,
) {
  require region.has_all(tiles), region.keeps_slide(links, 1, 0)
  require every other: Point {
    if carried.has(other) and not tiles.has(other) {
      links.has(other.left()) and (tiles.has(other.left()) or carried.has(other.left()))
    }
  }

  decreases tile.x + 1
  claim if carried.has(tile) { region.has(tile) }

  if carried.has(tile) { carry_keeps_to(region, tiles, links, carried, tile.left()) }
}

// Whether a tile has anything but just two cells that are diagonal to each other.
spec fn is_one_piece<width, height>(cells: Cells<width, height>, tile: Point) -> Bool {
  [top_left, top_right, bottom_left, bottom_right] = cells.corners
  not (top_left.has(tile) == bottom_right.has(tile)
    and top_right.has(tile) == bottom_left.has(tile)
    and top_left.has(tile) != top_right.has(tile))
}

internal spec fn has_no_strays<width, height>(cells: Cells<width, height>) -> Bool {
  every tile: Point { is_one_piece(cells, tile) }
}

// Whether a set has the seeds, and only cells that can be reached from them.
spec fn is_part_of_fill<width, height>(
  cells: Cells<width, height>,
  ice: [Point],
  seeds: [Point],
) -> Bool {
  (every point: Point {
    if seeds.has(point) { cells.holds(point) }
  })
    and (every point: Point {
      if cells.holds(point) { can_reach(ice, seeds, point) }
    })
}

// The tiles that have a cell of `tiled` that can be reached.
spec fn reached_tiles<width, height>(
  tiled: Cells<width, height>,
  ice: [Point],
  seeds: [Point],
) -> Region {
  opaque

  claim every tile: Point { result.has(tile) == is_reached_tile(tiled, ice, seeds, tile) }

  Region {
    tiles: all_tiles(width, height).filter(tile => is_reached_tile(tiled, ice, seeds, tile)),
  }
}

spec fn is_reached_tile<width, height>(
  tiled: Cells<width, height>,
  ice: [Point],
  seeds: [Point],
  tile: Point,
) -> Bool {
  (tiled.corners[0].has(tile) and can_reach(ice, seeds, tile.corner(0, 0)))
    or (tiled.corners[1].has(tile) and can_reach(ice, seeds, tile.corner(1, 0)))
    or (tiled.corners[2].has(tile) and can_reach(ice, seeds, tile.corner(0, 1)))
    or (tiled.corners[3].has(tile) and can_reach(ice, seeds, tile.corner(1, 1)))
}

proof fn tile_is_reached_whole<width, height>(
  tiled: Cells<width, height>,
  ice: [Point],
  seeds: [Point],
  tile: Point,
) {
  require is_one_piece(tiled, tile),
    every point: Point {
      if tiled.holds(point) { ice.has(point) }
    }

  spec is_in = reached_tiles(tiled, ice, seeds).has(tile)
  claim if tiled.corners[0].has(tile) { is_in == can_reach(ice, seeds, tile.corner(0, 0)) }
  claim if tiled.corners[1].has(tile) { is_in == can_reach(ice, seeds, tile.corner(1, 0)) }
  claim if tiled.corners[2].has(tile) { is_in == can_reach(ice, seeds, tile.corner(0, 1)) }
  claim if tiled.corners[3].has(tile) { is_in == can_reach(ice, seeds, tile.corner(1, 1)) }

  corners_of_tile(tiled, tile)
  moves_go_both_ways(ice, seeds, tile.corner(0, 0), tile.corner(1, 0))
  moves_go_both_ways(ice, seeds, tile.corner(0, 1), tile.corner(1, 1))
  moves_go_both_ways(ice, seeds, tile.corner(1, 0), tile.corner(1, 1))
}

proof fn corners_of_tile<width, height>(cells: Cells<width, height>, tile: Point) {
  claim cells.holds(tile.corner(0, 0)) == cells.corners[0].has(tile)
  claim cells.holds(tile.corner(1, 0)) == cells.corners[1].has(tile)
  claim cells.holds(tile.corner(0, 1)) == cells.corners[2].has(tile)
  claim cells.holds(tile.corner(1, 1)) == cells.corners[3].has(tile)
}

proof fn reached_tiles_are_closed<width, height>(
  tiled: Cells<width, height>,
  ice: [Point],
  seeds: [Point],
) {
  require has_no_strays(tiled)
  require every point: Point {
    if tiled.holds(point) { ice.has(point) }
  }

  spec region = reached_tiles(tiled, ice, seeds)
  claim every point: Point {
    if tiled.holds(point) { region.has(point.tile()) == can_reach(ice, seeds, point) }
  } by {
    tile_is_reached_whole(tiled, ice, seeds, point.tile())
  }

  claim every tile: Point { region.is_closed_at(tiled, tile) } by {
    tile_is_reached_whole(tiled, ice, seeds, tile)
    tile_is_reached_whole(tiled, ice, seeds, tile.right())
    tile_is_reached_whole(tiled, ice, seeds, tile.below())
    corners_of_tile(tiled, tile)
    corners_of_tile(tiled, tile.right())
    corners_of_tile(tiled, tile.below())

    // There are two ways into the tile on the right, and two into the one below.
    moves_go_both_ways(ice, seeds, tile.corner(1, 0), tile.right().corner(0, 0))
    moves_go_both_ways(ice, seeds, tile.corner(1, 1), tile.right().corner(0, 1))
    moves_go_both_ways(ice, seeds, tile.corner(0, 1), tile.below().corner(0, 0))
    moves_go_both_ways(ice, seeds, tile.corner(1, 1), tile.below().corner(1, 0))
  }
}

proof fn moves_go_both_ways(ice: [Point], seeds: [Point], one: Point, other: Point) {
  require other == one.right() or other == one.below()
  claim if ice.has(one) and ice.has(other) {
    can_reach(ice, seeds, one) == can_reach(ice, seeds, other)
  }

  distance_at(ice, seeds, one)
  distance_at(ice, seeds, other)
}
