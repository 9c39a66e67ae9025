// Why a survey's bound is never below a legal route: the findings at each stop cover all that the
// survey has seen since it got there, and it only closes a chamber that's sealed.
part of survey

spec fn Survey.cell(self, spot: Int) -> Point { point_at(spot, width, height) }

// Whether the survey is at the point that `progress` describes.
spec fn Survey.is_on(self) -> Bool {
  @floor_map.is_right()
    and @moves.are_right()
    and @progress.floor == @floor_map.floor
    and 0 <= @door_count <= max_doors
    and 0 <= @room_count <= max_rooms
    and every spot in 0..@marks.size { @marks[spot] == @progress.mark(@cell(spot)) }
}

// This grows by at least as much as any findings do. It has a limit, so no sum overflows.
spec fn Survey.work(self) -> Int {
  2 * (@progress.floor.arena.ice.size - @progress.unseen_count())
    + (2 * @marks.size + 1) * @room_count
}

spec fn Findings.weight(self) -> Int {
  @same.count + @opposite.count + max(@same.onward, @opposite.onward)
}

spec fn Survey.has_paid_for(self, before: Survey<width, height>, weight: Int) -> Bool {
  before.work() + max(weight, 0) <= @work()
}

proof fn work_is_limited<width, height>(survey: Survey<width, height>) {
  require survey.is_on()
  claim 0 <= survey.work() < 1 << 60
}

spec fn Survey.keeps(self, before: Survey<width, height>) -> Bool {
  @floor_map == before.floor_map
    and @moves == before.moves
    and @door_count == before.door_count
    and every k in 0..min(@door_count, max_doors) { @doors[k] == before.doors[k] }
}

spec fn Survey.door_cells(self, first: Int, end: Int) -> [Point] {
  opaque

  claim if 0 <= first <= end <= max_doors {
    result.size == end - first
      and every k in 0..result.size { result[k] == point_at(@doors[first + k], width, height) }
  }

  if 0 <= first <= end <= max_doors {
    @doors[first..end].map(spot => point_at(spot, width, height))
  } else {
    []
  }
}

proof fn map_at<width, height>(survey: Survey<width, height>, spot: Int) {
  require survey.floor_map.is_right(), is_spot(spot, width, height)

  spec (floor_map, cell) = (survey.floor_map, point_at(spot, width, height))
  claim floor_map.in_rooms.has_spot(spot) == floor_map.floor.in_rooms.has(cell)
  claim floor_map.beside_nooks.has_spot(spot) == floor_map.floor.arena.bonus.has(cell)
  claim every way in 0..4 {
    floor_map.exits[way].has_spot(spot) == floor_map.floor.has_exit(cell, way)
  }

  spot_has_cell<width, height>(spot)
}

spec fn ColorFindings.limit(self) -> Limit { Limit { count: @count, onward: @onward } }

// `shade` is that of the cell whose findings these are.
spec fn Findings.limits(self, shade: Int) -> Limits {
  limits_from(shade, @same.limit(), @opposite.limit())
}

spec fn Findings.is_sane(self) -> Bool {
  @low >= 1
    and @same.count >= 0
    and @same.onward >= 0
    and @opposite.count >= 0
    and @opposite.onward >= 0
}

// Only what leads back is ever counted.
spec fn Findings.follows(self, before: Findings, depth: Int) -> Bool {
  @is_sane()
    and @low <= before.low
    and @same.count >= before.same.count
    and (@low < depth or (@same.count == before.same.count and @opposite == before.opposite))
}

spec fn Findings.is_of_visit(self, depth: Int) -> Bool {
  @is_sane()
    and @low <= depth
    and @same.count >= 1
    and (@low < depth or (@same.count == 1 and @opposite == ColorFindings {}))
}

// The limits are those of a dark cell.
spec fn Findings.has_added(self, before: Findings, low: Int, limits: Limits, depth: Int) -> Bool {
  if low < depth {
    return @low == min(before.low, low) and @limits(0) == before.limits(0).plus(limits)
  }

  @low == before.low
    and @opposite == before.opposite
    and @same.count == before.same.count
    and @same.onward == max(before.same.onward, limits.through(Point { x: 0, y: 0 }))
}

// The limits of a corridor and what's at its end, if it leaves a cell of this shade.
spec fn branch_limits(shade: Int, beyond: Findings, length: Int) -> Limits {
  corridor = limits_from(
    shade,
    Limit { count: length / 2, onward: 0 },
    Limit { count: (length + 1) / 2, onward: 0 },
  )
  corridor.plus(beyond.limits((shade + length + 1).floor_mod(2)))
}

spec fn Findings.has_added_branch(
  self,
  before: Findings,
  beyond: Findings,
  length: Int,
  depth: Int,
) -> Bool {
  if beyond.low <= depth {
    return @has_added(before, beyond.low, branch_limits(0, beyond, length), depth)
  }

  @low == before.low
    and @opposite == before.opposite
    and @same.count == before.same.count
    and @same.onward
      == if beyond.same.count > 0 {
        max(before.same.onward, length + 1 + beyond.same.onward)
      } else {
        before.same.onward
      }
}

spec fn is_branch(
  before: Progress,
  after: Progress,
  from: Point,
  way: Int,
  depth: Int,
  beyond: Findings,
  length: Int,
) -> Bool {
  after.has_explored(before, from, only_way(way), beyond.low)
    and length >= 0
    and beyond.is_sane()
    and before.floor.arena.covers(
      after.beyond(before.seen),
      branch_limits(from.shade(), beyond, length),
    )
    and (beyond.low <= depth
      or beyond.is_of_visit(depth + 1)
      or (length == 0 and beyond == Findings { low: beyond.low }))
}

// A cell's findings, with `base` added, cover all that has been seen apart from `outside`.
spec data Account { outside: [Point], base: Limits }

spec fn Account.is_kept(self, progress: Progress, from: Point, findings: Findings) -> Bool {
  opaque

  not @outside.has(from)
    and (every cell: Point {
      if @outside.has(cell) { progress.seen.has(cell) }
    })
    and progress.floor.arena.covers(
      progress.beyond(@outside),
      findings.limits(from.shade()).plus(@base),
    )
}

spec fn Survey.can_follow(
  self,
  from: Int,
  exits: u32,
  depth: Int,
  findings: Findings,
  account: Account,
) -> Bool {
  @is_on()
    and is_spot(from, width, height)
    and @progress.can_follow(@cell(from), exits, depth)
    and findings.is_sane()
    and findings.low <= depth <= max_depth + 1
    and findings.weight() <= @work()
    and account.is_kept(@progress, @cell(from), findings)
}

spec fn Survey.has_followed(
  self,
  before: Survey<width, height>,
  from: Int,
  exits: u32,
  findings: Findings,
  account: Account,
) -> Bool {
  @is_on()
    and @keeps(before)
    and @progress.has_explored(before.progress, @cell(from), exits, findings.low)
    and account.is_kept(@progress, @cell(from), findings)
}

proof fn way_back_goes(floor: Floor, cell: Point, way: Int, exits: u32) {
  require 0 <= way < 4, are_ways_on(floor, cell, -1, exits), floor.has_exit(cell, reverse_of(way))
  claim are_ways_on(floor, cell, way, exits ^ (u32(1) << (way ^ 2)))
}

proof fn one_way_on(ahead: u32, way: Int) {
  require ahead < 16,
    (0 <= way < 4 and ahead == u32(1) << way)
      or (ahead.count_ones() == 1 and way == ahead.trailing_zeros())
  claim 0 <= way < 4, ahead == only_way(way)
}

proof fn branch_is_added(
  before: Progress,
  after: Progress,
  from: Point,
  way: Int,
  depth: Int,
  account: Account,
  earlier: Findings,
  findings: Findings,
  beyond: Findings,
  length: Int,
) {
  require before.can_follow(from, only_way(way), depth),
    is_branch(before, after, from, way, depth, beyond, length)
  require account.is_kept(before, from, earlier), earlier.is_sane(), earlier.low <= depth
  require findings.has_added_branch(earlier, beyond, length, depth)
  claim account.is_kept(after, from, findings),
    findings.follows(earlier, depth),
    findings.low <= beyond.low

  prove after.extends(before)

  (whole, outer, branch) =
    (after.beyond(account.outside), before.beyond(account.outside), after.beyond(before.seen))
  limits = findings.limits(from.shade()).plus(account.base)
  outer_limits = earlier.limits(from.shade()).plus(account.base)
  inner_limits = branch_limits(from.shade(), beyond, length)

  if beyond.low < depth {
    cover_both(before.floor.arena, whole, limits, outer, outer_limits, branch, inner_limits)
  } else {
    branch_is_sealed(before, after, from, only_way(way), depth, beyond.low)

    cover_chamber(
      before.floor.arena, whole, limits, outer, outer_limits, branch, inner_limits, from,
    )
  }
}

// The survey has marked and counted a stop's own cell, and nothing else.
spec fn has_arrived(stop: Stop, now: Progress, findings: Findings) -> Bool {
  stop.is_possible()
    and now == stop.before.with_mark(stop.cell, stop.depth).with_seen([stop.cell])
    and findings == Findings {
      low: stop.depth,
      same: ColorFindings { count: 1, onward: Int(now.floor.arena.bonus.has(stop.cell)) },
    }
}

// All that's left of a stop is to follow its own cell's exits.
spec fn has_only_own_exits(stop: Stop, now: Progress, findings: Findings) -> Bool {
  now.is_at(stop, [stop.cell], findings.low)
    and findings.is_of_visit(stop.depth)
    and now.floor.arena.covers(now.beyond(stop.before.seen), findings.limits(stop.cell.shade()))
}

proof fn visit_begins(stop: Stop, now: Progress, findings: Findings) {
  require has_arrived(stop, now, findings)
  claim now.floor.in_rooms.has(stop.cell) or has_only_own_exits(stop, now, findings)

  if not now.floor.in_rooms.has(stop.cell) {
    stop_begins(stop, now, [stop.cell])
    limits = findings.limits(stop.cell.shade())
    cover_one(now.floor.arena, stop.cell, findings.same.onward)
    cover_again(now.floor.arena, now.beyond(stop.before.seen), limits, [stop.cell], limits)
  }
}

proof fn own_exits_can_begin(stop: Stop, now: Progress, findings: Findings, turn: Turn) {
  require has_only_own_exits(stop, now, findings), turn.cell == stop.cell, turn.depth == stop.depth
  require are_ways_on(stop.before.floor, stop.cell, stop.entry, turn.ways)

  spec account = Account { outside: stop.before.seen, base: limits_from(0, no_limit(), no_limit()) }
  claim turn.marks(now, now),
    now.can_follow(stop.cell, turn.ways, stop.depth),
    account.is_kept(now, stop.cell, findings)
  claim now.has_explored(now, stop.cell, 0, findings.low)
}

spec fn is_rest_of_room(stop: Stop, room: [Point]) -> Bool {
  every cell: Point {
    room.has(cell) == (stop.before.floor.share_room(stop.cell, cell) and cell != stop.cell)
  }
}

// Whether a list has each of a room's cells that has an exit, and has no cell twice.
spec fn are_doors_of(floor: Floor, room: [Point], doors: [Point]) -> Bool {
  doors.all_distinct(cell => cell)
    and (every cell: Point {
      if doors.has(cell) { room.has(cell) }
    })
    and every way in 0..4, cell: Point {
      if room.has(cell) and floor.has_exit(cell, way) { doors.has(cell) }
    }
}

proof fn doors_are_listed<width, height>(flat: Flat<width, height>, spots: [Int], cells: [Point]) {
  require flat.is_listed_in(spots),
    cells.size == spots.size,
    every k in 0..cells.size { cells[k] == point_at(spots[k], width, height) }
  claim cells.all_distinct(cell => cell)
  claim every cell: Point { cells.has(cell) == flat.holds(cell) } by {
    cell_has_spot<width, height>(cell)
  }

  prove every k in 0..cells.size {
    flat.holds(cells[k]) and spot_at(cells[k], width, height) == spots[k]
  } by {
    spot_has_cell<width, height>(spots[k])
  }
}

// Whether this tallies a room's cells of one color, all of which are `listed`.
spec fn ColorFindings.is_of(
  self,
  floor: Floor,
  room: [Point],
  shade: Int,
  listed: [Point],
) -> Bool {
  @count == listed.size and @onward >= 0 and every cell: Point {
    if room.has(cell) and cell.shade() == shade {
      listed.has(cell) and Int(floor.arena.bonus.has(cell)) <= @onward
    }
  }
}

// The survey is in a stop's room, and has yet to follow the exits of `doors`.
spec fn is_in_room(stop: Stop, now: Progress, doors: [Point], inside: Findings) -> Bool {
  opaque

  now.is_at(stop, doors + [stop.cell], inside.low)
    and inside.is_sane()
    and inside.low <= stop.depth
    and doors.all_distinct(cell => cell)
    and not doors.has(stop.cell)
    and now.floor.arena.covers(now.beyond(stop.before.seen + [stop.cell]), inside.limits(0))
}

proof fn room_begins(
  stop: Stop,
  arrived: Progress,
  now: Progress,
  findings: Findings,
  room: [Point],
  doors: [Point],
  inside: Findings,
  dark: [Point],
  light: [Point],
) {
  spec floor = stop.before.floor

  require has_arrived(stop, arrived, findings),
    is_rest_of_room(stop, room),
    are_doors_of(floor, room, doors),
    now.floor == floor
  require every cell: Point {
    now.seen.has(cell) == (arrived.seen.has(cell) or room.has(cell))
  }

  require every cell: Point {
    now.mark(cell) == if doors.has(cell) { stop.depth } else { arrived.mark(cell) }
  }

  require inside.low == stop.depth,
    inside.same.is_of(floor, room, 0, dark),
    inside.opposite.is_of(floor, room, 1, light)

  claim is_in_room(stop, now, doors, inside)

  stop_begins(stop, now, doors + [stop.cell])
  cover_by_counting(
    floor.arena,
    now.beyond(stop.before.seen + [stop.cell]),
    dark,
    light,
    inside.limits(0),
  )
}

spec fn is_door_turn(
  stop: Stop,
  now: Progress,
  marked: Progress,
  doors: [Point],
  turn: Turn,
) -> Bool {
  doors.size > 0
    and turn.cell == doors[0]
    and turn.depth == stop.depth + 1
    and marked == now.with_mark(turn.cell, turn.depth)
    and are_ways_on(now.floor, turn.cell, -1, turn.ways)
}

proof fn door_can_begin(
  stop: Stop,
  now: Progress,
  marked: Progress,
  doors: [Point],
  inside: Findings,
  turn: Turn,
  first: Findings,
) {
  require first.limits(0) == limits_from(0, no_limit(), no_limit())
  require is_in_room(stop, now, doors, inside), is_door_turn(stop, now, marked, doors, turn)

  spec account = Account { outside: stop.before.seen + [stop.cell], base: inside.limits(0) }
  claim turn.is_next(stop, doors + [stop.cell], doors[1..] + [stop.cell]), stop.depth >= 1
  claim marked.can_follow(turn.cell, turn.ways, turn.depth),
    account.is_kept(marked, turn.cell, first)

  unfold is_in_room(stop, now, doors, inside)
}

proof fn door_ends(
  stop: Stop,
  now: Progress,
  marked: Progress,
  after: Progress,
  doors: [Point],
  earlier: Findings,
  turn: Turn,
  beyond: Findings,
  inside: Findings,
) {
  require is_in_room(stop, now, doors, earlier), is_door_turn(stop, now, marked, doors, turn)

  spec account = Account { outside: stop.before.seen + [stop.cell], base: earlier.limits(0) }

  require after.has_explored(marked, turn.cell, turn.ways, beyond.low),
    account.is_kept(after, turn.cell, beyond),
    beyond.is_sane()
  require inside.low == min(earlier.low, beyond.low),
    inside.limits(0) == beyond.limits(turn.cell.shade()).plus(earlier.limits(0))

  claim is_in_room(stop, after, doors[1..], inside)

  turn_ends(
    stop,
    now,
    marked,
    after,
    doors + [stop.cell],
    doors[1..] + [stop.cell],
    earlier.low,
    turn,
    beyond.low,
  )
}

proof fn room_ends(
  stop: Stop,
  arrived: Progress,
  now: Progress,
  earlier: Findings,
  inside: Findings,
  beyond: Findings,
  findings: Findings,
) {
  require has_arrived(stop, arrived, earlier), is_in_room(stop, now, [], inside)
  require beyond.limits(stop.cell.shade()) == inside.limits(0),
    findings.has_added(earlier, inside.low, beyond.limits(0), stop.depth)
  claim has_only_own_exits(stop, now, findings)

  (arena, shade) = (now.floor.arena, stop.cell.shade())
  (whole, room) = (now.beyond(stop.before.seen), now.beyond(stop.before.seen + [stop.cell]))
  cover_one(arena, stop.cell, earlier.same.onward)
  if inside.low < stop.depth {
    cover_both(
      arena,
      whole,
      findings.limits(shade),
      [stop.cell],
      earlier.limits(shade),
      room,
      inside.limits(0),
    )
  } else {
    room_is_sealed(stop, now, inside.low)
    cover_chamber(
      arena,
      whole,
      findings.limits(shade),
      [stop.cell],
      earlier.limits(shade),
      room,
      inside.limits(0),
      stop.cell,
    )
  }
}

proof fn survey_starts(blank: Progress) {
  require blank.floor.is_right(), blank.seen.size == 0, blank.marks.size == 0
  claim every cell: Point { blank.mark(cell) == 0 }
  claim blank.can_visit(blank.floor.arena.skater, -1, 1)
}

proof fn survey_ends(blank: Progress, last: Progress, findings: Findings) {
  spec arena = blank.floor.arena

  require blank.seen.size == 0,
    last.floor == blank.floor,
    last.has_visited(blank, arena.skater, -1, findings.low),
    findings.is_of_visit(1)
  require arena.covers(last.beyond(blank.seen), findings.limits(arena.skater.shade()))

  claim arena.is_limited_to(findings.same.onward)

  all_is_sealed(blank, last, arena.skater.moved(reverse_of(-1)), only_way(-1), findings.low)
  cover_all(arena, last.beyond(blank.seen), findings.limits(arena.skater.shade()))
}
