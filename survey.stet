// Finds the survival bound from a floor map.
//
// It finds the same chambers as a Walk, but it takes a whole room or corridor in one step, and only
// stops at junctions and at the doors of rooms.
part proofs/survey

import ./cell { Cell }
import ./cells { Cells, has_bit_for }
import ./colors { Color, Half }
import ./flat {
  Flat, Moves, Spot, cell_has_spot, cell_of, is_dark, is_spot, point_at, spot_at, spot_has_cell,
  spot_of, spots_per_panel,
}
import ./parity { moves_to_even_cell, moves_to_odd_cell }
import ./proofs/floor { Floor, nooks_add_one, reverse_of }
import ./proofs/limits {
  Limit, Limits, cover_again, cover_all, cover_both, cover_by_counting, cover_chamber, cover_one,
  limits_from, no_limit,
}
import ./proofs/point { Point, point_of }
import ./proofs/progress {
  Corridor, Progress, Stop, Turn, all_is_sealed, are_ways_on, branch_is_sealed, can_follow_next,
  corridor_goes_on, corridor_is_explored, corridor_leads_on, corridor_meets_junction,
  corridor_meets_mark, corridor_starts, explored_both, fewer_are_unseen, only_way, room_is_sealed,
  stop_begins, stop_ends, turn_ends,
}
import ./rooms { FloorMap }
import ./rules { is_upper_bound }

// On ice that's more broken up than this, a survey gives up, and leaves it to a walk.
const max_rooms = 48
const max_doors = 128
const max_depth = 250

type TooIntricate {}

// A cell's mark is one of these, or else the depth at which the survey came to it.
const unvisited: u8 = 0
const passed: u8 = 255

// What the survey has found beyond a cell, in the chamber that it hasn't finished with. `low` is
// the least depth that any of that touches, and the colors are relative to the cell.
type Findings {
  low: Int,
  same: ColorFindings = ColorFindings {},
  opposite: ColorFindings = ColorFindings {},
}

// `onward` is the most moves that later chambers allow, after leaving by a cell of this color.
type ColorFindings { count: Int = 0, onward: Int = 0 }

// `doors` is a stack of the cells that have exits, in the rooms that the survey is in.
type Survey<width, height> {
  floor_map: FloorMap<width, height>,
  marks: [u8; spots_per_panel * ((height + 31) / 32) * ((width + 63) / 64)],
  moves: Moves<width, height>,
  doors: [u32; max_doors],
  door_count: Int = 0,
  room_count: Int = 0,
  progress: ProofOnly<Progress>,
}

// Returns none if the ice is too broken up.
internal inline fn survival_bound<width, height>(ice: Cells<width, height>, skater: Cell) -> Int? {
  require 0 <= skater.x < width, 0 <= skater.y < height
  claim if result is some(bound) { is_upper_bound(ice.members(), point_of(skater), bound) }

  floor_map = FloorMap.new(ice, skater)
  spec blank = Progress { floor: floor_map.floor, seen: [], marks: [] }
  var survey = Survey<width, height> {
    marks: [unvisited; spots_per_panel * ((height + 31) / 32) * ((width + 63) / 64)],
    moves: Moves.new(),
    doors: [u32(0); max_doors],
    floor_map,
    progress: proof_only(blank),
  }

  start = spot_of<width, height>(skater)
  proof cell_has_spot<width, height>(point_of(skater))
  prove blank.floor.is_right() by { unfold floor_map.is_right() }
  proof survey_starts(blank)
  findings = survey.visit(start, survey.exits_at(start), 1, proof_only(-1)) catch _ { return none }
  proof survey_ends(blank, survey.progress, findings)
  proof nooks_add_one(blank.floor.arena, ice.members(), findings.same.onward)
  findings.same.onward
}

// Returns a bit for each Direction.
inline fn Survey.exits_at(self, spot: Spot) -> u32 {
  require width > 0, height > 0
  proved require @is_on(), is_spot(spot, width, height)
  claim are_ways_on(@progress.floor, @cell(spot), -1, result)

  proof map_at(self, spot)
  var exits: u32 = 0
  for way in 0..4 {
    invariant exits < 16,
      every k in 0..4 {
        has_bit32(exits, k) == (k < way and @floor_map.exits[k].has_spot(spot))
      }

    exits |= @floor_map.exits[way].bit(spot) << way
  }

  exits
}

inline fn Survey.set_mark(edit self, spot: Spot, mark: u8) {
  proved require @is_on(), is_spot(spot, width, height)
  claim @is_on(), @keeps(old self), @doors == old @doors, @work() == (old self).work()
  claim @progress == (old @progress).with_mark(@cell(spot), mark)

  @marks[spot] = mark
  @progress = proof_only(@progress.with_mark(@cell(spot), mark))
  prove every other in 0..@marks.size { (@cell(other) == @cell(spot)) == (other == spot) }
}

// `entry` is the position of the Direction that led here.
inline fn Survey.visit(
  edit self,
  spot: Spot,
  exits: u32,
  depth: Int,
  entry: ProofOnly<Int>,
) -> Findings {
  spec before = old @progress
  spec cell = point_at(spot, width, height)
  proved require @is_on(), is_spot(spot, width, height), @progress.can_visit(cell, entry, depth)
  proved require are_ways_on(@progress.floor, cell, entry, exits), depth >= 1
  claim if succeeds { @has_paid_for(old self, result.weight()) }
  claim if succeeds {
    @is_on() and @keeps(old self) and @progress.has_visited(before, cell, entry, result.low)
  }

  claim if succeeds {
    result.is_of_visit(depth)
      and before.floor.arena.covers(@progress.beyond(before.seen), result.limits(cell.shade()))
  }

  if depth > max_depth { fail TooIntricate {} }
  spec stop = Stop { before, cell, entry, depth }
  proof map_at(self, spot)
  @set_mark(spot, u8(depth))
  @progress = proof_only(@progress.with_seen([cell]))
  var findings = Findings {
    low: depth,
    same: ColorFindings { count: 1, onward: @floor_map.beside_nooks.bit(spot) },
  }

  proof visit_begins(stop, @progress, findings)
  prove @has_paid_for(old self, 2) by { fewer_are_unseen(before, @progress) }

  // allow(may-not-terminate): each visit is deeper than the last, and none is below `max_depth`.
  if @floor_map.in_rooms.bit(spot) == 1 {
    @visit_room(spot, depth, edit findings, proof_only(stop))
  }

  spec (arrived, low, turn) = (@progress, findings.low, Turn { cell, ways: exits, depth })
  spec account = Account { outside: before.seen, base: limits_from(0, no_limit(), no_limit()) }
  proof own_exits_can_begin(stop, arrived, findings, turn)
  if exits != 0 {
    @follow(spot, exits, depth, edit findings, proof_only(account))
  }

  proof turn_ends(stop, arrived, arrived, @progress, [cell], [], low, turn, findings.low)
  proof stop_ends(stop, @progress, findings.low)
  findings
}

// The survey recurses through this. A room's doors use the inline copy, to save a call each.
simd fn Survey.follow(
  edit self,
  from: Spot,
  exits: u32,
  depth: Int,
  edit findings: Findings,
  account: ProofOnly<Account>,
) {
  require width > 0, height > 0
  proved require @can_follow(from, exits, depth, findings, account)
  claim if succeeds {
    @has_followed(old self, from, exits, findings, account)
      and findings.follows(old findings, depth)
      and @has_paid_for(old self, findings.weight() - (old findings).weight())
  }

  @follow_inline(from, exits, depth, edit findings, account)
}

// Follows each exit to the end of its corridor, and searches on from there.
inline fn Survey.follow_inline(
  edit self,
  from: Spot,
  exits: u32,
  depth: Int,
  edit findings: Findings,
  account: ProofOnly<Account>,
) {
  spec first = old @progress
  spec cell = point_at(from, width, height)
  proved require @can_follow(from, exits, depth, findings, account)
  claim if succeeds {
    @has_followed(old self, from, exits, findings, account)
      and findings.follows(old findings, depth)
      and @has_paid_for(old self, findings.weight() - (old findings).weight())
  }

  prove first.is_sound() and exits < 16
  var remaining = exits
  while remaining != 0 {
    invariant remaining & exits == remaining
    invariant @has_followed(old self, from, exits ^ remaining, findings, account),
      findings.follows(old findings, depth)
    invariant @has_paid_for(old self, findings.weight() - (old findings).weight())
    decreases remaining

    spec (before, earlier, done) = (@progress, findings, exits ^ remaining)
    way = remaining.trailing_zeros()
    proof can_follow_next(first, before, cell, exits, done, depth, findings.low, way)
    remaining &= remaining - 1
    (length, beyond) = @follow_corridor(from, way, depth)
    findings.add_branch(beyond, length, depth)
    proof branch_is_added(
      before, @progress, cell, way, depth, account, earlier, findings, beyond, length,
    )
    proof explored_both(
      first,
      before,
      @progress,
      cell,
      done,
      way,
      exits ^ remaining,
      earlier.low,
      beyond.low,
      findings.low,
    )
  }
}

// Returns the number of cells in the corridor, and what's at its end.
inline fn Survey.follow_corridor(
  edit self,
  from: Spot,
  first_way: Int,
  depth: Int,
) -> (Int, Findings) {
  spec before = old @progress
  spec start = point_at(from, width, height)
  proved require @is_on(),
    is_spot(from, width, height),
    0 <= first_way < 4,
    1 <= depth <= max_depth + 1,
    @progress.can_follow(start, only_way(first_way), depth)
  claim if succeeds {
    @is_on()
      and @keeps(old self)
      and is_branch(before, @progress, start, first_way, depth, result.1, result.0)
      and @has_paid_for(old self, result.0 + result.1.weight())
  }

  var way = first_way, spot = from, length = 0
  spec var corridor = Corridor { from: start, first: way, depth, cell: start, way, length }
  proof corridor_starts(before, corridor)
  loop {
    invariant @is_on(),
      @keeps(old self),
      is_spot(spot, width, height),
      @progress.is_in(before, corridor)
    invariant corridor
      == Corridor { from: start, first: first_way, depth, cell: @cell(spot), way, length }
    invariant @has_paid_for(old self, length)
    decreases @progress.unseen_count()

    spec now = @progress
    proof work_is_limited(self)
    proof corridor_leads_on(before, now, corridor)
    prove has_bit_for(width, height, corridor.next())
    proof cell_has_spot<width, height>(corridor.next())
    previous = spot
    spot = @moves.step(spot, way)
    mark = @marks[spot]
    prove mark == now.mark(corridor.next())
    if mark != unvisited {
      // This keeps the survey from following the corridor again from its other end.
      if length > 0 { @set_mark(previous, passed) }
      proof corridor_meets_mark(before, now, @progress, corridor, passed)
      return (length, Findings { low: mark })
    }

    // Opposite Directions are two apart, so this leaves out the way back.
    exits = @exits_at(spot)
    ahead = exits ^ (u32(1) << (way ^ 2))
    proof way_back_goes(now.floor, corridor.next(), way, exits)
    if (@floor_map.in_rooms.bit(spot) | @floor_map.beside_nooks.bit(spot)) == 0 {
      // Going straight on is a case of its own, so that the next step needn't wait for `ahead`.
      is_straight = ahead == u32(1) << way
      if is_straight or ahead.count_ones() == 1 {
        if not is_straight { way = ahead.trailing_zeros() }
        length += 1
        prove not @floor_map.in_rooms.has_spot(spot), not @floor_map.beside_nooks.has_spot(spot)
        proof one_way_on(ahead, way)
        proof corridor_goes_on(before, now, corridor, way)
        @progress = proof_only(now.with_seen([corridor.next()]))
        spec corridor = Corridor { ..corridor, cell: corridor.next(), way, length }
        continue
      }
    }

    proof corridor_meets_junction(before, now, corridor)
    beyond = @visit(spot, ahead, depth + 1, proof_only(way))
    proof corridor_is_explored(
      before,
      now,
      @progress,
      corridor,
      beyond.low,
      beyond.limits(corridor.next().shade()),
    )
    return (length, beyond)
  }
}

// The whole room counts as being at its entrance's depth. A door is one deeper while its exits are
// followed, so that a way back to any other cell of the room is a way around that door.
simd fn Survey.visit_room(
  edit self,
  entrance: Spot,
  depth: Int,
  edit findings: Findings,
  stop: ProofOnly<Stop>,
) {
  require width > 0, height > 0
  proved require @is_on(),
    is_spot(entrance, width, height),
    stop.cell == @cell(entrance),
    stop.depth == depth,
    1 <= depth <= max_depth,
    findings.weight() <= @work()
  proved require has_arrived(stop, @progress, findings), @progress.floor.in_rooms.has(stop.cell)
  claim if succeeds {
    @is_on()
      and @keeps(old self)
      and has_only_own_exits(stop, @progress, findings)
      and @has_paid_for(old self, findings.weight() - (old findings).weight())
  }

  @room_count += 1
  if @room_count > max_rooms { fail TooIntricate {} }

  cell = cell_of(entrance, width, height)
  cell.check_is_on_rink(width, height)
  room = @floor_map.room_of(cell).difference(Cells<width, height>.only(cell))
  prove is_rest_of_room(stop, room.points())

  // Until the end, these colors are relative to a dark cell.
  var inside = Findings {
    low: depth,
    same: @findings_in(room, :dark),
    opposite: @findings_in(room, :light),
  }

  first_door = @door_count
  end = @push_doors(room)
  spec doors = @door_cells(first_door, end)
  spec arrived = @progress
  @mark_doors(first_door, u8(depth))
  @progress = proof_only(@progress.with_seen(room.points()))
  proof room_begins(
    stop,
    arrived,
    @progress,
    findings,
    room.points(),
    doors,
    inside,
    Half.of(room, :dark).listed(:dark),
    Half.of(room, :light).listed(:light),
  )

  proof fewer_are_unseen(arrived, @progress)
  spec entered = self
  for index in first_door..end {
    invariant @is_on(),
      @keeps(entered),
      is_in_room(stop, @progress, doors[index - first_door..], inside)
    invariant inside.is_sane(), @has_paid_for(old self, inside.weight())

    door = Int(@doors[index])
    spec (now, rest, earlier) = (@progress, doors[index - first_door..], inside)
    prove is_spot(door, width, height)
      and rest[0] == @cell(door)
      and rest[1..] == doors[index - first_door + 1..]
    @set_mark(door, u8(depth + 1))
    exits = @exits_at(door)
    spec (marked, turn) = (@progress, Turn { cell: rest[0], ways: exits, depth: depth + 1 })
    spec account = Account { outside: stop.before.seen + [stop.cell], base: inside.limits(0) }
    var beyond = Findings { low: depth }
    proof door_can_begin(stop, now, marked, rest, inside, turn, beyond)
    @follow_inline(door, exits, depth + 1, edit beyond, proof_only(account))
    inside.merge(if is_dark<width, height>(door) { beyond } else { beyond.flipped() })
    proof door_ends(stop, now, marked, @progress, rest, earlier, turn, beyond, inside)
  }

  @door_count = first_door
  whole = if is_dark<width, height>(entrance) { inside } else { inside.flipped() }
  findings.add(whole, depth)
  proof room_ends(stop, arrived, @progress, old findings, inside, whole, findings)
}

// Adds a room's doors to the stack, and returns its new size.
inline fn Survey.push_doors(edit self, room: Cells<width, height>) -> Int {
  proved require @is_on()
  spec first = old @door_count
  claim if succeeds {
    @is_on()
      and @work() == (old self).work()
      and @progress == old @progress
      and @floor_map == old @floor_map
      and @moves == old @moves
  }

  claim if succeeds {
    result == @door_count
      and first <= result
      and every k in 0..first { @doors[k] == (old @doors)[k] }
  }

  claim if succeeds {
    every k in first..result { is_spot(@doors[k], width, height) }
  }

  claim if succeeds {
    are_doors_of(@progress.floor, room.points(), @door_cells(first, result))
  }

  [up, right, down, left] = @floor_map.exits
  has_exits = up.cells().union(right.cells()).union(down.cells()).union(left.cells())
  doors = Flat.of(room.intersection(has_exits))
  prove every way in 0..4, cell: Point {
    if @progress.floor.has_exit(cell, way) { has_exits.holds(cell) }
  } by {
    unfold @floor_map.is_right()
    cases way
  }

  end = doors.write_spots(edit @doors, @door_count)
  if end > max_doors { fail TooIntricate {} }
  @door_count = end
  proof doors_are_listed(doors, @doors[first..end].map(spot => Int(spot)), @door_cells(first, end))
  prove every k in first..end {
    doors.has_spot(@doors[first..end].map(spot => Int(spot))[k - first])
  }

  end
}

inline fn Survey.mark_doors(edit self, first: Int, mark: u8) {
  spec doors = (old self).door_cells(first, old @door_count)
  proved require @is_on(),
    0 <= first <= @door_count,
    every k in first..@door_count { is_spot(@doors[k], width, height) }
  claim @is_on(),
    @keeps(old self),
    @progress.seen == (old @progress).seen,
    @work() == (old self).work()
  claim every cell: Point {
    @progress.mark(cell) == if doors.has(cell) { mark } else { (old @progress).mark(cell) }
  }

  for index in first..@door_count {
    invariant every cell: Point {
      @progress.mark(cell)
        == if doors[..index - first].has(cell) { mark } else { (old @progress).mark(cell) }
    }

    @set_mark(@doors[index], mark)
  }
}

inline fn Survey.findings_in(self, room: Cells<width, height>, color: Color) -> ColorFindings {
  proved require @is_on()
  claim result.count <= @marks.size, result.onward <= 1
  claim result.is_of(
    @progress.floor,
    room.points(),
    color.shade(),
    Half.of(room, color).listed(color),
  )

  half = Half.of(room, color)
  ColorFindings {
    count: half.count(),
    onward: Int(half.overlaps(Half.of(@floor_map.beside_nooks.cells(), color))),
  }
}

// Adds a corridor of `length` cells, and what's at its end.
inline fn Findings.add_branch(edit self, beyond: Findings, length: Int, depth: Int) {
  proved require length >= 0,
    @is_sane(),
    beyond.is_sane(),
    @weight() + length + beyond.weight() < 1 << 60
  claim @weight() <= (old self).weight() + length + beyond.weight()
  claim @has_added_branch(old self, beyond, length, depth)

  // If nothing leads back, each cell of the corridor is a chamber of its own. A count of 0 means
  // that the corridor was already followed from its other end.
  if beyond.low > depth {
    if beyond.same.count > 0 {
      @same.onward = max(@same.onward, length + 1 + beyond.same.onward)
    }
  } else {
    var whole = if length & 1 == 0 { beyond.flipped() } else { beyond }
    whole.opposite.count += (length + 1) >> 1
    whole.same.count += length >> 1
    @add(whole, depth)
  }
}

inline fn Findings.flipped(self) -> Findings {
  Findings { low: @low, same: @opposite, opposite: @same }
}

// If what's beyond a cell touches nothing before it, it's a whole chamber with that entrance.
inline fn Findings.add(edit self, beyond: Findings, depth: Int) {
  proved require @is_sane(), beyond.is_sane(), @weight() + beyond.weight() < 1 << 60
  claim @weight() <= (old self).weight() + beyond.weight()
  claim @has_added(old self, beyond.low, beyond.limits(0), depth)

  if beyond.low < depth {
    @merge(beyond)
  } else {
    (odd, even) = (beyond.opposite, beyond.same)
    to_odd = moves_to_odd_cell(odd.count, even.count) + odd.onward
    to_even = moves_to_even_cell(odd.count, even.count) + even.onward
    @same.onward = max(@same.onward, max(to_odd, to_even))
  }
}

inline fn Findings.merge(edit self, other: Findings) {
  @low = min(@low, other.low)
  @same.merge(other.same)
  @opposite.merge(other.opposite)
}

inline fn ColorFindings.merge(edit self, other: ColorFindings) {
  @count += other.count
  @onward = max(@onward, other.onward)
}
