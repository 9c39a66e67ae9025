// Finds the survival bound from a floor plan.
//
// It's the same search for chambers as a Walk's, but it takes a whole room or corridor in one
// step, and only stops at junctions and at the doors of rooms.
import ./cell { Cell }
import ./cells { Cells }
import ./colors { Color, Half }
import ./flat { Flat, Moves, Spot, cell_of, is_dark, spot_of, spots_per_panel }
import ./rooms { FloorPlan }

// On ice that's more broken up than this, a survey gives up, and leaves it to a walk.
const max_rooms = 48
const max_doors = 128
const max_depth = 250

type TooIntricate {}

// A cell's mark is one of these, or else the depth at which the search came to it.
const unvisited: u8 = 0
const passed: u8 = 255

// What the search has found beyond a cell, in the chamber that it hasn't finished with. `low` is
// the least depth that any of that touches, and the colors are relative to the cell.
type Findings { low: Int, same: ColorTally = ColorTally {}, opposite: ColorTally = ColorTally {} }

// `onward` is the most moves that later chambers allow, after leaving by a cell of this color.
type ColorTally { count: Int = 0, onward: Int = 0 }

// `doors` is a stack of the cells that have exits, in the rooms that the search is in.
type Survey<width, height> {
  plan: FloorPlan<width, height>,
  marks: [u8; spots_per_panel * ((height + 31) / 32) * ((width + 63) / 64)],
  moves: Moves<width, height>,
  doors: [u16; max_doors],
  door_count: Int = 0,
  room_count: Int = 0,
}

// Returns none if the ice is too broken up.
internal inline fn survival_bound<width, height>(ice: Cells<width, height>, skater: Cell) -> Int? {
  require 0 <= skater.x < width, 0 <= skater.y < height

  var survey = Survey<width, height> {
    marks: [unvisited; spots_per_panel * ((height + 31) / 32) * ((width + 63) / 64)],
    moves: Moves.new(),
    doors: [u16(0); max_doors],
    plan: FloorPlan.new(ice, skater),
  }

  start = spot_of(skater, width, height)
  findings = survey.visit(start, survey.exits_at(start), 1) catch _ { return none }
  findings.same.onward
}

// Returns a bit for each Direction.
inline fn Survey.exits_at(self, spot: Spot) -> u32 {
  require width > 0, height > 0

  var exits: u32 = 0
  for way in 0..4 { exits |= @plan.exits[way].bit(spot) << way }
  exits
}

inline fn Survey.visit(edit self, spot: Spot, exits: u32, depth: Int) -> Findings {
  if depth > max_depth { fail TooIntricate {} }
  @marks[spot] = u8(depth)
  var findings = Findings {
    low: depth,
    same: ColorTally { count: 1, onward: @plan.beside_nooks.bit(spot) },
  }

  // allow(may-not-terminate): each visit is deeper than the last, and none is below `max_depth`.
  if @plan.in_rooms.bit(spot) == 1 { @visit_room(spot, depth, edit findings) }
  if exits != 0 { @follow(spot, exits, depth, edit findings) }
  findings
}

// The search recurses through this. A room's doors use the inline copy, to save a call each.
simd fn Survey.follow(edit self, from: Spot, exits: u32, depth: Int, edit findings: Findings) {
  require width > 0, height > 0

  @follow_inline(from, exits, depth, edit findings)
}

// Follows each exit to the end of its corridor, and searches on from there.
inline fn Survey.follow_inline(
  edit self,
  from: Spot,
  exits: u32,
  depth: Int,
  edit findings: Findings,
) {
  var remaining = exits
  while remaining != 0 {
    var way = remaining.trailing_zeros(), spot = from, length = 0
    var beyond = Findings { low: 0 }
    remaining &= remaining - 1
    loop {
      previous = spot
      spot = @moves.step(spot, way)
      mark = @marks[spot]
      if mark != unvisited {
        // This keeps the search from following the corridor again from its other end.
        if length > 0 { @marks[previous] = passed }
        beyond.low = mark
        break
      }

      // Opposite Directions are two apart, so this leaves out the way back.
      ahead = @exits_at(spot) ^ (u32(1) << (way ^ 2))
      if (@plan.in_rooms.bit(spot) | @plan.beside_nooks.bit(spot)) == 0 {
        // Going straight on is a case of its own, so that the next step needn't wait for `ahead`.
        if ahead == u32(1) << way {
          length += 1
          continue
        }

        if ahead.count_ones() == 1 {
          way = ahead.trailing_zeros()
          length += 1
          continue
        }
      }

      beyond = @visit(spot, ahead, depth + 1)
      break
    }

    // If nothing leads back, each cell of the corridor is a chamber of its own. A count of 0 means
    // that the corridor was already followed from its other end.
    if beyond.low > depth {
      if beyond.same.count > 0 {
        findings.same.onward = max(findings.same.onward, length + 1 + beyond.same.onward)
      }
    } else {
      if length & 1 == 0 { beyond = beyond.flipped() }
      beyond.opposite.count += (length + 1) >> 1
      beyond.same.count += length >> 1
      findings.add(beyond, depth)
    }
  }
}

// The whole room counts as being at its entrance's depth. A door is one deeper while its exits are
// followed, so that a way back to any other cell of the room is a way around that door.
simd fn Survey.visit_room(edit self, entrance: Spot, depth: Int, edit findings: Findings) {
  require width > 0, height > 0

  @room_count += 1
  if @room_count > max_rooms { fail TooIntricate {} }

  cell = cell_of(entrance, width, height)
  room = @plan.room_of(cell).difference(Cells<width, height>.only(cell))

  // Until the end, these colors are relative to a dark cell.
  var inside = Findings { low: depth, same: @tally(room, :dark), opposite: @tally(room, :light) }

  first_door = @door_count
  var end = first_door
  [up, right, down, left] = @plan.exits
  has_exits = up.cells().union(right.cells()).union(down.cells()).union(left.cells())
  Flat.of(room.intersection(has_exits)).each(door => {
    @marks[door] = u8(depth)
    if end < max_doors { @doors[end] = u16(door) }
    end += 1
  })

  if end > max_doors { fail TooIntricate {} }
  @door_count = end
  for index in first_door..end {
    door = Int(@doors[index])
    @marks[door] = u8(depth + 1)
    var beyond = Findings { low: depth }
    @follow_inline(door, @exits_at(door), depth + 1, edit beyond)
    inside.merge(if is_dark(door, width, height) { beyond } else { beyond.flipped() })
  }

  @door_count = first_door
  findings.add(if is_dark(entrance, width, height) { inside } else { inside.flipped() }, depth)
}

inline fn Survey.tally(self, room: Cells<width, height>, color: Color) -> ColorTally {
  half = Half.of(room, color)
  ColorTally {
    count: half.count(),
    onward: Int(half.overlaps(Half.of(@plan.beside_nooks.cells(), color))),
  }
}

inline fn Findings.flipped(self) -> Findings {
  Findings { low: @low, same: @opposite, opposite: @same }
}

// If what's beyond a cell touches nothing before it, it's a whole chamber with that entrance.
inline fn Findings.add(edit self, beyond: Findings, depth: Int) {
  if beyond.low < depth {
    @merge(beyond)
  } else {
    (odd, even) = (beyond.opposite, beyond.same)
    to_odd = 2 * min(odd.count, even.count + 1) - 1 + odd.onward
    to_even = 2 * min(odd.count, even.count) + even.onward
    @same.onward = max(@same.onward, max(to_odd, to_even))
  }
}

inline fn Findings.merge(edit self, other: Findings) {
  @low = min(@low, other.low)
  @same.merge(other.same)
  @opposite.merge(other.opposite)
}

inline fn ColorTally.merge(edit self, other: ColorTally) {
  @count += other.count
  @onward = max(@onward, other.onward)
}
