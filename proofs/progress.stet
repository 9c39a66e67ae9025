// What's true all through a survey, for claims to use.
import ./floor {
  Floor, exit_leads_back, move_stays_in_room, reverse_of, room_is_mutual, room_is_whole,
}
import ./limits { Limit, Limits, cover_both, cover_nothing, cover_one, limits_from, no_limit }
import ./point { Point }

// `seen` has the cells that the survey has counted. Only some of those have marks.
pub spec data Progress { floor: Floor, seen: [Point], marks: [Mark] }

// A mark replaces any earlier one for its cell.
pub spec data Mark { cell: Point, value: Int }

pub spec fn Progress.mark(self, cell: Point) -> Int {
  opaque

  latest_mark(@marks, cell)
}

spec fn latest_mark(marks: [Mark], cell: Point) -> Int {
  last = marks.last() else return 0
  if last.cell == cell { last.value } else { latest_mark(marks[..marks.size - 1], cell) }
}

pub spec fn Progress.with_mark(self, marked: Point, mark: Int) -> Progress {
  opaque

  claim result.floor == @floor, result.seen == @seen, result.unseen_count() == @unseen_count()
  claim every cell: Point {
    result.mark(cell) == if cell == marked { mark } else { @mark(cell) }
  }

  Progress { ..self, marks: @marks + [Mark { cell: marked, value: mark }] }
}

pub spec fn Progress.with_seen(self, more: [Point]) -> Progress {
  opaque

  claim result.floor == @floor
  claim every cell: Point { result.seen.has(cell) == (@seen.has(cell) or more.has(cell)) }
  claim every cell: Point { result.mark(cell) == @mark(cell) }

  Progress { ..self, seen: @seen + more }
}

// The cells that have been seen, other than these.
pub spec fn Progress.beyond(self, outside: [Point]) -> [Point] {
  opaque

  claim every cell: Point {
    result.has(cell) == (@seen.has(cell) and not outside.has(cell))
  }

  @seen.filter(cell => not outside.has(cell))
}

pub spec fn Progress.unseen_count(self) -> Int {
  opaque

  claim 0 <= result <= @floor.arena.ice.size

  @floor.arena.ice.count(cell => not @seen.has(cell))
}

pub proof fn fewer_are_unseen(before: Progress, after: Progress) {
  require after.floor == before.floor,
    every cell: Point {
      if before.seen.has(cell) { after.seen.has(cell) }
    }

  claim after.unseen_count() <= before.unseen_count()
  claim every cell: Point {
    if after.floor.arena.ice.has(cell) and after.is_new(before, cell) {
      after.unseen_count() < before.unseen_count()
    }
  }
}

// Whether only cells that have been seen have marks, and no room has been seen in part.
pub spec fn Progress.is_sound(self) -> Bool {
  opaque

  @floor.is_right()
    and (every cell: Point { @mark(cell) == 0 or (@mark(cell) > 0 and @seen.has(cell)) })
    and every cell: Point, other: Point {
      if @floor.share_room(cell, other) { @seen.has(cell) == @seen.has(other) }
    }
}

// Whether an exit leads from a cell that has been seen to one that hasn't.
pub spec fn Progress.leads_on(self, cell: Point, way: Int) -> Bool {
  @floor.has_exit(cell, way) and @seen.has(cell) and not @seen.has(cell.moved(way))
}

pub spec fn has_way(ways: u32, way: Int) -> Bool {
  opaque

  claim result == has_bit32(ways, way)

  has_bit32(ways, way)
}

// Whether the survey can follow these exits from a cell. Any other cell that leads on is shallower.
pub spec fn Progress.can_follow(self, from: Point, ways: u32, depth: Int) -> Bool {
  opaque

  @is_sound()
    and @seen.has(from)
    and @seen.has(@floor.arena.skater)
    and @mark(from) == depth
    and depth >= 1
    and ways < 16
    and (every way in 0..4 {
      if has_way(ways, way) { @floor.has_exit(from, way) and @can_enter(from.moved(way)) }
    })
    and every way in 0..4, cell: Point {
      if @leads_on(cell, way) { cell == from or 1 <= @mark(cell) < depth }
    }
}

// Whether a cell's mark tells if it has been seen.
pub spec fn Progress.can_enter(self, cell: Point) -> Bool { @mark(cell) > 0 or not @seen.has(cell) }

// Whether the survey can visit a cell that it has come to by `entry`, or started on if that's -1.
pub spec fn Progress.can_visit(self, cell: Point, entry: Int, depth: Int) -> Bool {
  opaque

  @is_sound()
    and not @seen.has(cell)
    and @floor.arena.ice.has(cell)
    and depth >= 1
    and -1 <= entry < 4
    and (cell == @floor.arena.skater or @seen.has(@floor.arena.skater))
    and (entry < 0 or @seen.has(cell.moved(reverse_of(entry))))
    and every way in 0..4, other: Point {
      if @leads_on(other, way) {
        (way == entry and other.moved(way) == cell) or 1 <= @mark(other) < depth
      }
    }
}

// Whether `ways` are all of a cell's exits, other than the way back from `entry`.
pub spec fn are_ways_on(floor: Floor, cell: Point, entry: Int, ways: u32) -> Bool {
  ways < 16 and every way in 0..4 {
    has_way(ways, way) == (floor.has_exit(cell, way) and reverse_of(way) != entry)
  }
}

pub spec fn Progress.extends(self, before: Progress) -> Bool {
  @is_sound() and @floor == before.floor and every cell: Point {
    if before.seen.has(cell) { @seen.has(cell) and @mark(cell) == before.mark(cell) }
  }
}

pub spec fn Progress.is_new(self, before: Progress, cell: Point) -> Bool {
  @seen.has(cell) and not before.seen.has(cell)
}

// Whether the survey has seen all that's beyond some exits of `from`, and `low` is no more than the
// mark of any older cell that it has touched in another way.
pub spec fn Progress.has_explored(
  self,
  before: Progress,
  from: Point,
  ways: u32,
  low: Int,
) -> Bool {
  opaque

  @extends(before)
    and (every way in 0..4, cell: Point {
      if @leads_on(cell, way) { before.seen.has(cell) }
    })
    and (every way in 0..4, cell: Point {
      if @floor.has_exit(cell, way) and before.seen.has(cell) and @is_new(before, cell.moved(way)) {
        (cell == from and has_way(ways, way))
          or (@mark(cell.moved(way)) > 0 and low <= before.mark(cell))
      }
    })
    and every way in 0..4 {
      if has_way(ways, way) {
        @seen.has(from.moved(way))
          and (not before.seen.has(from.moved(way)) or low <= before.mark(from.moved(way)))
      }
    }
}

pub spec fn only_way(way: Int) -> u32 {
  opaque

  claim result < 16, every other in 0..4 { has_way(result, other) == (other == way) }

  if way == 0 { 1 } else if way == 1 { 2 } else if way == 2 { 4 } else if way == 3 { 8 } else { 0 }
}

// What's been explored doesn't get in the way of a cell's other exits.
pub proof fn can_follow_next(
  first: Progress,
  now: Progress,
  from: Point,
  ways: u32,
  done: u32,
  depth: Int,
  low: Int,
  next: Int,
) {
  require first.can_follow(from, ways, depth), now.has_explored(first, from, done, low)
  require 0 <= next < 4, has_way(ways, next), not has_way(done, next)
  claim now.can_follow(from, only_way(next), depth)
}

pub proof fn explored_both(
  first: Progress,
  middle: Progress,
  last: Progress,
  from: Point,
  done: u32,
  way: Int,
  both: u32,
  low: Int,
  next_low: Int,
  least: Int,
) {
  require middle.has_explored(first, from, done, low),
    last.has_explored(middle, from, only_way(way), next_low)
  require least <= low,
    least <= next_low,
    every other in 0..4 {
      has_way(both, other) == (has_way(done, other) or other == way)
    }

  claim last.has_explored(first, from, both, least)
}

// Whether all the exits between a part and the rest of the ice are `entrance`'s.
spec fn has_one_door(floor: Floor, part: [Point], entrance: Point) -> Bool {
  (every way in 0..4, cell: Point {
    if part.has(cell) and floor.has_exit(cell, way) {
      part.has(cell.moved(way)) or cell.moved(way) == entrance
    }
  })
    and every cell: Point, other: Point {
      if part.has(cell) and floor.share_room(cell, other) { part.has(other) or other == entrance }
    }
}

proof fn one_door_seals(floor: Floor, part: [Point], entrance: Point) {
  require floor.is_right(), has_one_door(floor, part, entrance)
  claim floor.arena.is_sealed(part, entrance)

  prove every cell: Point, other: Point {
    if part.has(cell)
        and floor.arena.has(cell)
        and floor.arena.has(other)
        and cell.is_beside(other) {
      part.has(other) or other == entrance
    }
  } by {
    way = if other.y < cell.y {
      0
    } else if other.x > cell.x {
      1
    } else if other.y > cell.y {
      2
    } else {
      3
    }

    move_stays_in_room(floor, cell, way)
  }
}

// If what's beyond an exit touches nothing shallower, there's no other way into it.
pub proof fn branch_is_sealed(
  before: Progress,
  after: Progress,
  from: Point,
  ways: u32,
  depth: Int,
  low: Int,
) {
  require before.can_follow(from, ways, depth),
    after.has_explored(before, from, ways, low),
    low >= depth

  spec part = after.beyond(before.seen)
  claim before.floor.arena.is_sealed(part, from)

  prove every way in 0..4, cell: Point {
    if part.has(cell) and before.floor.has_exit(cell, way) {
      part.has(cell.moved(way)) or cell.moved(way) == from
    }
  } by {
    exit_leads_back(before.floor, cell, way)
  }

  one_door_seals(before.floor, part, from)
}

pub proof fn all_is_sealed(before: Progress, after: Progress, from: Point, ways: u32, low: Int) {
  require after.has_explored(before, from, ways, low), before.seen.size == 0
  claim after.floor.arena.is_sealed(after.beyond(before.seen), after.floor.arena.skater)

  one_door_seals(after.floor, after.beyond(before.seen), after.floor.arena.skater)
}

// The survey has gone `length` cells down the corridor that leaves `from` by `first`. It's on
// `cell`, and will go on by `way`.
pub spec data Corridor { from: Point, first: Int, depth: Int, cell: Point, way: Int, length: Int }

pub spec fn Corridor.next(self) -> Point { @cell.moved(@way) }

pub spec fn Corridor.limits(self) -> Limits {
  limits_from(
    @from.shade(),
    Limit { count: @length / 2, onward: 0 },
    Limit { count: (@length + 1) / 2, onward: 0 },
  )
}

pub spec fn Progress.is_in(self, before: Progress, corridor: Corridor) -> Bool {
  opaque

  Corridor { from, first, depth, cell, way, length } = corridor
  before.can_follow(from, only_way(first), depth)
    and @extends(before)
    and 0 <= first < 4
    and 0 <= way < 4
    and length >= 0
    and @floor.has_exit(cell, way)
    and @can_enter(corridor.next())
    and cell.shade() == (from.shade() + length).floor_mod(2)
    and @floor.arena.covers(@beyond(before.seen), corridor.limits())
    and (every other: Point { @mark(other) == before.mark(other) })
    and (if length == 0 {
      self == before and cell == from and way == first
    } else {
      @is_new(before, cell) and @is_new(before, from.moved(first))
    })
    and (every turn in 0..4, other: Point {
      if @leads_on(other, turn) { before.seen.has(other) or (other == cell and turn == way) }
    })
    and every turn in 0..4, other: Point {
      if @floor.has_exit(other, turn)
          and before.seen.has(other)
          and @is_new(before, other.moved(turn)) {
        (other == from and turn == first)
          or (other == corridor.next() and other.moved(turn) == cell)
      }
    }
}

pub proof fn corridor_starts(progress: Progress, corridor: Corridor) {
  require progress.can_follow(corridor.from, only_way(corridor.first), corridor.depth),
    0 <= corridor.first < 4
  require corridor.cell == corridor.from, corridor.way == corridor.first, corridor.length == 0
  claim progress.is_in(progress, corridor)

  none_at_all = Limits { dark: no_limit(), light: no_limit() }
  cover_nothing(progress.floor.arena)
  cover_both(
    progress.floor.arena,
    progress.beyond(progress.seen),
    corridor.limits(),
    [],
    none_at_all,
    [],
    none_at_all,
  )
}

// What the survey needs to know to take a step.
pub proof fn corridor_leads_on(before: Progress, now: Progress, corridor: Corridor) {
  require now.is_in(before, corridor)
  claim now.floor == before.floor,
    0 <= corridor.way < 4,
    corridor.length >= 0,
    now.mark(corridor.next()) >= 0
  claim now.floor.arena.ice.has(corridor.cell), now.floor.arena.ice.has(corridor.next())
  claim now.floor.has_exit(corridor.next(), reverse_of(corridor.way))
}

pub proof fn corridor_goes_on(before: Progress, now: Progress, corridor: Corridor, way: Int) {
  require now.is_in(before, corridor), now.mark(corridor.next()) == 0, 0 <= way < 4
  require not now.floor.in_rooms.has(corridor.next()),
    not now.floor.arena.bonus.has(corridor.next())
  require are_ways_on(now.floor, corridor.next(), corridor.way, only_way(way))

  spec after = now.with_seen([corridor.next()])
  spec longer = Corridor { ..corridor, cell: corridor.next(), way, length: corridor.length + 1 }
  claim after.is_in(before, longer), after.unseen_count() < now.unseen_count()

  (floor, next) = (now.floor, corridor.next())
  exit_leads_back(floor, corridor.cell, corridor.way)
  exit_leads_back(floor, next, way)
  prove after.is_sound()

  prove next.shade() == 1 - corridor.cell.shade()
  cover_one(floor.arena, next, 0)
  cover_both(
    floor.arena,
    after.beyond(before.seen),
    longer.limits(),
    now.beyond(before.seen),
    corridor.limits(),
    [next],
    limits_from(next.shade(), Limit { count: 1, onward: 0 }, no_limit()),
  )
  prove has_way(only_way(way), way)
  prove after.can_enter(longer.next()) by {
    if now.seen.has(longer.next()) { prove now.leads_on(longer.next(), reverse_of(way)) }
  }

  prove every turn in 0..4, other: Point {
    if after.leads_on(other, turn) { before.seen.has(other) or (other == next and turn == way) }
  } by {
    prove has_way(only_way(way), turn) == (turn == way)
  }

  prove every turn in 0..4, other: Point {
    if floor.has_exit(other, turn)
        and before.seen.has(other)
        and after.is_new(before, other.moved(turn)) {
      (other == corridor.from and turn == corridor.first)
        or (other == longer.next() and other.moved(turn) == next)
    }
  } by {
    exit_leads_back(floor, other, turn)
  }

  fewer_are_unseen(now, after)
}

// A corridor ends at a cell that has a mark. Its own last cell then gets one too.
pub proof fn corridor_meets_mark(
  before: Progress,
  now: Progress,
  after: Progress,
  corridor: Corridor,
  passed: Int,
) {
  require now.is_in(before, corridor), now.mark(corridor.next()) > 0, passed > 0
  require after == if corridor.length > 0 { now.with_mark(corridor.cell, passed) } else { now }

  spec low = now.mark(corridor.next())
  claim after.has_explored(before, corridor.from, only_way(corridor.first), low)
  claim after.floor.arena.covers(after.beyond(before.seen), corridor.limits())
  claim corridor.length == 0 or low <= corridor.depth

  unfold now.is_in(before, corridor)
  exit_leads_back(now.floor, corridor.cell, corridor.way)
  prove after.is_sound()
}

pub proof fn corridor_meets_junction(before: Progress, now: Progress, corridor: Corridor) {
  require now.is_in(before, corridor), now.mark(corridor.next()) == 0
  claim now.can_visit(corridor.next(), corridor.way, corridor.depth + 1)
}

// What a visit of a cell has done, if it came there by `entry`.
pub spec fn Progress.has_visited(
  self,
  before: Progress,
  cell: Point,
  entry: Int,
  low: Int,
) -> Bool {
  @seen.has(cell) and @has_explored(before, cell.moved(reverse_of(entry)), only_way(entry), low)
}

pub proof fn corridor_is_explored(
  before: Progress,
  now: Progress,
  after: Progress,
  corridor: Corridor,
  low: Int,
  limits: Limits,
) {
  require now.is_in(before, corridor),
    now.mark(corridor.next()) == 0,
    after.has_visited(now, corridor.next(), corridor.way, low)
  require now.floor.arena.covers(after.beyond(now.seen), limits)
  claim after.has_explored(before, corridor.from, only_way(corridor.first), low)
  claim after.floor.arena.covers(after.beyond(before.seen), corridor.limits().plus(limits))
  claim corridor.next().shade() == (corridor.from.shade() + corridor.length + 1).floor_mod(2)

  exit_leads_back(now.floor, corridor.cell, corridor.way)
  cover_both(
    now.floor.arena,
    after.beyond(before.seen),
    corridor.limits().plus(limits),
    now.beyond(before.seen),
    corridor.limits(),
    after.beyond(now.seen),
    limits,
  )
}

// A visit of `cell` and of its room, if it has one. It came there by `entry`.
pub spec data Stop { before: Progress, cell: Point, entry: Int, depth: Int }

pub spec fn Stop.is_possible(self) -> Bool { @before.can_visit(@cell, @entry, @depth) }

pub spec fn Stop.is_way_back(self, cell: Point, way: Int) -> Bool {
  cell == @cell and reverse_of(way) == @entry
}

// Whether the survey has followed all the exits of a stop's cells, other than the `waiting` ones'.
pub spec fn Progress.is_at(self, stop: Stop, waiting: [Point], low: Int) -> Bool {
  opaque

  before = stop.before
  stop.is_possible()
    and @extends(before)
    and @seen.has(stop.cell)
    and (every cell: Point {
      if waiting.has(cell) { @is_new(before, cell) and @mark(cell) == stop.depth }
    })
    and (every way in 0..4, cell: Point {
      if waiting.has(cell) and @floor.has_exit(cell, way) {
        stop.is_way_back(cell, way) or @can_enter(cell.moved(way))
      }
    })
    and (every way in 0..4, cell: Point {
      if @leads_on(cell, way) { before.seen.has(cell) or waiting.has(cell) }
    })
    and every way in 0..4, cell: Point {
      if @floor.has_exit(cell, way) and before.seen.has(cell) and @is_new(before, cell.moved(way)) {
        (way == stop.entry and cell.moved(way) == stop.cell)
          or (@mark(cell.moved(way)) > 0
            and (low <= before.mark(cell) or waiting.has(cell.moved(way))))
      }
    }
}

// A stop begins once all of its cells have been seen, and those that have exits are marked.
pub proof fn stop_begins(stop: Stop, now: Progress, waiting: [Point]) {
  spec floor = stop.before.floor

  require stop.is_possible(), now.floor == floor, waiting.has(stop.cell)
  require every cell: Point {
    now.seen.has(cell)
      == (stop.before.seen.has(cell) or cell == stop.cell or floor.share_room(stop.cell, cell))
  }

  require every cell: Point {
    now.mark(cell) == if waiting.has(cell) { stop.depth } else { stop.before.mark(cell) }
  }

  require every cell: Point {
    if waiting.has(cell) { cell == stop.cell or floor.share_room(stop.cell, cell) }
  }

  require every way in 0..4, cell: Point {
    if floor.share_room(stop.cell, cell) and floor.has_exit(cell, way) { waiting.has(cell) }
  }

  claim now.is_at(stop, waiting, stop.depth)

  prove now.is_sound() by {
    prove every cell: Point, other: Point {
      if floor.share_room(cell, other) { now.seen.has(cell) == now.seen.has(other) }
    } by {
      room_is_mutual(floor, cell, other)
      room_is_whole(floor, stop.cell, cell, other)
      room_is_whole(floor, stop.cell, other, cell)
    }
  }

  prove every way in 0..4, cell: Point {
    if waiting.has(cell) and floor.has_exit(cell, way) {
      stop.is_way_back(cell, way) or now.can_enter(cell.moved(way))
    }
  } by {
    exit_leads_back(floor, cell, way)
  }
}

// The exits of one waiting cell, which is marked deeper than any other that's waiting.
pub spec data Turn { cell: Point, ways: u32, depth: Int }

pub spec fn Turn.is_next(self, stop: Stop, waiting: [Point], rest: [Point]) -> Bool {
  waiting.has(@cell)
    and (every cell: Point { rest.has(cell) == (waiting.has(cell) and cell != @cell) })
    and are_ways_on(
      stop.before.floor,
      @cell,
      if @cell == stop.cell { stop.entry } else { -1 },
      @ways,
    )
    and (@depth == stop.depth + 1 or (@depth == stop.depth and rest.size == 0))
}

pub spec fn Turn.marks(self, now: Progress, marked: Progress) -> Bool {
  marked.floor == now.floor and marked.seen == now.seen and every cell: Point {
    marked.mark(cell) == if cell == @cell { @depth } else { now.mark(cell) }
  }
}

pub proof fn turn_ends(
  stop: Stop,
  now: Progress,
  marked: Progress,
  after: Progress,
  waiting: [Point],
  rest: [Point],
  low: Int,
  turn: Turn,
  turn_low: Int,
) {
  require now.is_at(stop, waiting, low), turn.is_next(stop, waiting, rest), turn.marks(now, marked)
  require after.has_explored(marked, turn.cell, turn.ways, turn_low)
  claim after.is_at(stop, rest, min(low, turn_low))

  (before, floor, least) = (stop.before, now.floor, min(low, turn_low))

  prove every way in 0..4, cell: Point {
    if floor.has_exit(cell, way)
        and before.seen.has(cell)
        and after.is_new(before, cell.moved(way)) {
      (way == stop.entry and cell.moved(way) == stop.cell)
        or (after.mark(cell.moved(way)) > 0
          and (least <= before.mark(cell) or rest.has(cell.moved(way))))
    }
  } by {
    exit_leads_back(floor, cell, way)
  }
}

// If a room's doors lead to nothing shallower, the only way into it is by the stop's own cell.
pub proof fn room_is_sealed(stop: Stop, now: Progress, low: Int) {
  require now.is_at(stop, [stop.cell], low), low >= stop.depth

  spec part = now.beyond(stop.before.seen + [stop.cell])
  claim now.floor.arena.is_sealed(part, stop.cell), not part.has(now.floor.arena.skater)

  prove every way in 0..4, cell: Point {
    if part.has(cell) and now.floor.has_exit(cell, way) {
      part.has(cell.moved(way)) or cell.moved(way) == stop.cell
    }
  } by {
    exit_leads_back(now.floor, cell, way)
  }

  one_door_seals(now.floor, part, stop.cell)
}

pub proof fn stop_ends(stop: Stop, now: Progress, low: Int) {
  require now.is_at(stop, [], low)
  claim now.has_visited(stop.before, stop.cell, stop.entry, low)
}
