// What a survey relies on in a floor map, for claims to use.
import ./distance { can_reach, distance, distance_at, step_back }
import ./limits { Arena, limit_holds }
import ./point { Point }
import ../rules { Route, is_legal_route, is_upper_bound }

// The arena leaves out the nooks, and has a bonus for ending beside one. The rest is as in
// FloorMap.
pub spec data Floor { arena: Arena, squares: [Point], in_rooms: [Point], exits: [[Point]] }

// `way` is the position of a Direction.
pub spec fn Floor.has_exit(self, cell: Point, way: Int) -> Bool {
  opaque

  0 <= way < min(@exits.size, 4) and @exits[way].has(cell)
}

pub spec fn reverse_of(way: Int) -> Int {
  if way < 2 { way + 2 } else { way - 2 }
}

pub spec fn is_in_square(cell: Point, square: Point) -> Bool {
  opaque

  claim result == (0 <= cell.x - square.x <= 1 and 0 <= cell.y - square.y <= 1)

  square == cell or square == cell.left() or square == cell.above() or square == cell.left().above()
}

// The squares that a cell is in.
pub spec fn squares_at(squares: [Point], cell: Point) -> [Point] {
  opaque

  claim every square: Point {
    result.has(square) == (squares.has(square) and is_in_square(cell, square))
  }

  squares.filter(square => is_in_square(cell, square))
}

// Whether a cell is in a square, and its squares don't just touch by their corners.
pub spec fn is_inside(squares: [Point], cell: Point) -> Bool {
  (here, left) = (squares.has(cell), squares.has(cell.left()))
  (above, diagonal) = (squares.has(cell.above()), squares.has(cell.left().above()))
  (here or left or above or diagonal) and not (here == diagonal and left == above and here != left)
}

// Whether there's a way from square to square between two cells.
pub spec fn are_linked(squares: [Point], from: Point, to: Point) -> Bool {
  opaque

  first = squares_at(squares, from)
  can_reach(squares, first, to)
    or can_reach(squares, first, to.left())
    or can_reach(squares, first, to.above())
    or can_reach(squares, first, to.left().above())
}

pub spec fn Floor.share_room(self, one: Point, other: Point) -> Bool {
  opaque

  @in_rooms.has(one) and @in_rooms.has(other) and are_linked(@squares, one, other)
}

pub spec fn Floor.is_right_at(self, cell: Point, way: Int) -> Bool {
  next = cell.moved(way)
  is_move = @arena.ice.has(cell) and @arena.ice.has(next)
  if @has_exit(cell, way) { return is_move and @has_exit(next, reverse_of(way)) }
  not is_move or (@in_rooms.has(cell) and @in_rooms.has(next) and have_square(@squares, cell, next))
}

// Whether two cells that are side by side are in one square.
pub spec fn have_square(squares: [Point], one: Point, other: Point) -> Bool {
  first = Point { x: min(one.x, other.x), y: min(one.y, other.y) }
  squares.has(first) or squares.has(if one.y == other.y { first.above() } else { first.left() })
}

// Whether each move is either by an exit, which leads both ways, or within a square of a room.
pub spec fn Floor.is_right(self) -> Bool {
  opaque

  @arena.ice.has(@arena.skater)
    and (every way in 0..4, cell: Point { @is_right_at(cell, way) })
    and every cell: Point {
      if @in_rooms.has(cell) { is_inside(@squares, cell) }
    }
}

pub proof fn exit_leads_back(floor: Floor, cell: Point, way: Int) {
  require floor.is_right(), 0 <= way < 4

  spec next = cell.moved(way)
  claim floor.has_exit(cell, way) == floor.has_exit(next, reverse_of(way)),
    next.moved(reverse_of(way)) == cell
  claim if floor.has_exit(cell, way) { floor.arena.ice.has(cell) and floor.arena.ice.has(next) }
}

// A way to one of a cell's squares is a way to them all.
proof fn squares_join(squares: [Point], from: Point, cell: Point, square: Point) {
  require is_inside(squares, cell), are_linked(squares, from, cell)

  spec first = squares_at(squares, from)
  claim if squares.has(square) and is_in_square(cell, square) { can_reach(squares, first, square) }

  distance_at(squares, first, cell)
  distance_at(squares, first, cell.left())
  distance_at(squares, first, cell.above())
  distance_at(squares, first, cell.left().above())
}

proof fn links_go_on(squares: [Point], from: Point, middle: Point, square: Point) {
  require is_inside(squares, middle), are_linked(squares, from, middle)

  spec (first, second) = (squares_at(squares, from), squares_at(squares, middle))

  decreases distance(squares, squares_at(squares, middle), square) + 1

  claim if can_reach(squares, second, square) { can_reach(squares, first, square) }

  if distance(squares, second, square) > 0 {
    links_go_on(squares, from, middle, step_back(squares, second, square))
  }

  squares_join(squares, from, middle, square)
  distance_at(squares, first, square)
  distance_at(squares, second, square)
}

proof fn links_go_back(squares: [Point], from: Point, to: Point, square: Point) {
  spec (first, second) = (squares_at(squares, from), squares_at(squares, to))

  decreases distance(squares, squares_at(squares, from), square) + 1

  claim if can_reach(squares, first, square) and can_reach(squares, second, square) {
    are_linked(squares, to, from)
  }

  if distance(squares, first, square) > 0 {
    before = step_back(squares, first, square)
    links_go_back(squares, from, to, before)
    distance_at(squares, second, before)
  }

  distance_at(squares, first, square)
}

// One of the squares that links a cell to another.
spec fn linking_square(squares: [Point], from: Point, to: Point) -> Point {
  opaque

  claim is_in_square(to, result)
  claim if are_linked(squares, from, to) {
    can_reach(squares, squares_at(squares, from), result)
  } by {
    unfold are_linked(squares, from, to)
  }

  [to, to.left(), to.above()].first_where(
    square => can_reach(squares, squares_at(squares, from), square)
  ) else to.left().above()
}

pub proof fn room_is_mutual(floor: Floor, one: Point, other: Point) {
  claim if floor.share_room(one, other) {
    floor.share_room(other, one) and floor.in_rooms.has(one) and floor.in_rooms.has(other)
  }

  square = linking_square(floor.squares, one, other)
  distance_at(floor.squares, squares_at(floor.squares, other), square)
  links_go_back(floor.squares, one, other, square)
}

pub proof fn room_is_whole(floor: Floor, one: Point, middle: Point, other: Point) {
  require floor.is_right()
  claim if floor.share_room(one, middle) and floor.share_room(middle, other) {
    floor.share_room(one, other)
  }

  if floor.share_room(one, middle) {
    square = linking_square(floor.squares, middle, other)
    links_go_on(floor.squares, one, middle, square)
  }
}

// A move that isn't by an exit stays in one room.
pub proof fn move_stays_in_room(floor: Floor, cell: Point, way: Int) {
  require floor.is_right(), 0 <= way < 4

  spec next = cell.moved(way)
  claim if floor.arena.has(cell) and floor.arena.has(next) {
    floor.has_exit(cell, way) or floor.share_room(cell, next)
  }
}

// Whether an arena has all of the ice but its nooks, and a bonus beside each of those.
pub spec fn leaves_out_nooks(arena: Arena, ice: [Point]) -> Bool {
  opaque

  every cell: Point, one: Point {
    if ice.has(cell)
        and not arena.has(cell)
        and cell.is_beside(one)
        and (ice.has(one) or one == arena.skater) {
      arena.bonus.has(one) and every other: Point {
        if cell.is_beside(other) and ice.has(other) { other == one }
      }
    }
  }
}

// Only a route's last cell can be a nook.
pub proof fn nooks_add_one(arena: Arena, ice: [Point], bound: Int) {
  require leaves_out_nooks(arena, ice), arena.is_limited_to(bound)
  claim is_upper_bound(ice, arena.skater, bound)

  prove every route: Route {
    if is_legal_route(ice, arena.skater, route.moves) { route.moves.size <= bound }
  } by {
    moves = route.moves

    if moves.size == 0 or arena.ice.has(moves[moves.size - 1]) {
      limit_holds(arena, bound, route)
    } else {
      shorter = moves[..moves.size - 1]
      limit_holds(arena, bound, Route { moves: shorter })
    }
  }
}
