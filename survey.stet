// Finds the survival bound from a floor plan.
//
// It's the same search for chambers as Grid.walk, but it takes a whole room or corridor in one
// step, and only stops at junctions and at the doors of rooms.
import hint
import ./cell { Cell, Direction }
import ./cells { Cells }
import ./colors { Color, Half }
import ./rooms { FloorPlan }

// On ice that's more broken up than this, a survey gives up, and leaves it to a walk.
const max_rooms = 48
const max_doors = 255
const max_depth = 250

type TooIntricate {}

// A cell's mark is one of these, or else the depth at which the search came to it.
const unvisited: u8 = 0
const passed: u8 = 255

// What the search has found beyond a cell, in the chamber that it hasn't finished with. `low` is
// the least depth that any of that touches, and the colors are relative to the cell.
type Findings { low: Int, same: ColorTally = ColorTally {}, opposite: ColorTally = ColorTally {} }

// `onward` is the most moves that later chambers allow, after leaving by a cell of this color.
type ColorTally { count: Int = 0, onward: Int = 0 }

// `doors` is a stack of the cells that have exits, in the rooms that the search is in.
type Survey<width, height> {
  plan: FloorPlan<width, height>,
  marks: [[u8; width]; height],
  doors: [(u16, u16); max_doors],
  door_count: Int = 0,
  room_count: Int = 0,
}

// Returns none if the ice is too broken up.
internal inline fn survival_bound<width, height>(ice: Cells<width, height>, skater: Cell) -> Int? {
  require 0 <= skater.x < width, 0 <= skater.y < height

  var survey = Survey<width, height> {
    plan: FloorPlan.new(ice, skater),
    marks: [[unvisited; width]; height],
    doors: [(u16(0), u16(0)); max_doors],
  }

  findings = survey.visit(skater, survey.exits_at(skater), 1) catch _ { return none }
  findings.same.onward
}

// Returns a bit for each Direction.
inline fn Survey.exits_at(self, cell: Cell) -> u32 {
  require 0 <= cell.x < width, 0 <= cell.y < height

  var exits: u32 = 0
  for way in 0..4 { exits |= @plan.exits[way].bit(cell) << way }
  exits
}

inline fn Survey.visit(edit self, cell: Cell, exits: u32, depth: Int) -> Findings {
  require 0 <= cell.x < width, 0 <= cell.y < height

  if depth > max_depth { fail TooIntricate {} }
  @marks[cell.y][cell.x] = u8(depth)
  var findings = Findings {
    low: depth,
    same: ColorTally { count: 1, onward: @plan.beside_nooks.bit(cell) },
  }

  if @plan.in_rooms.bit(cell) == 1 { @visit_room(cell, depth, edit findings) }
  if exits != 0 { @follow(cell, exits, depth, edit findings) }
  findings
}

// Follows each exit to the end of its corridor, and searches on from there.
simd fn Survey.follow(edit self, from: Cell, exits: u32, depth: Int, edit findings: Findings) {
  require 0 <= from.x < width, 0 <= from.y < height

  var remaining = exits
  while remaining != 0 {
    var way = remaining.trailing_zeros(), cell = from, length = 0
    var beyond = Findings { low: 0 }
    remaining &= remaining - 1
    loop {
      previous = cell
      cell = cell.step(Direction.all[way])
      mark = @marks[cell.y][cell.x]
      if mark != unvisited {
        // This keeps the search from following the corridor again from its other end.
        if length > 0 { @marks[previous.y][previous.x] = passed }
        beyond.low = mark
        break
      }

      ahead = @exits_at(cell) ^ (u32(1) << (way ^ 2))
      if (@plan.in_rooms.bit(cell) | @plan.beside_nooks.bit(cell)) == 0 {
        if ahead == u32(1) << way {
          length += 1
          continue
        }

        if ahead.count_ones() == 1 {
          way = ahead.trailing_zeros()
          length += 1
          continue
        }
      }

      beyond = @visit(cell, ahead, depth + 1)
      break
    }

    // If nothing leads back, each cell of the corridor is a chamber of its own.
    if beyond.low > depth {
      if beyond.same.count > 0 {
        findings.same.onward = max(findings.same.onward, length + 1 + beyond.same.onward)
      }
    } else {
      if length & 1 == 0 { beyond = beyond.flipped() }
      beyond.opposite.count += (length + 1) >> 1
      beyond.same.count += length >> 1
      findings.add(beyond, depth)
    }
  }
}

// The whole room counts as being at its entrance's depth. A door is one deeper while its exits are
// followed, so that a way back to any other cell of the room is a way around that door.
simd fn Survey.visit_room(edit self, entrance: Cell, depth: Int, edit findings: Findings) {
  require 0 <= entrance.x < width, 0 <= entrance.y < height

  hint.no_inline()
  @room_count += 1
  if @room_count > max_rooms { fail TooIntricate {} }

  room = @plan.room_of(entrance).difference(Cells<width, height>.only(entrance))
  var inside = Findings { low: depth, same: @tally(room, :dark), opposite: @tally(room, :light) }

  first_door = @door_count
  var end = first_door
  room.intersection(
    @plan.exits[0].union(@plan.exits[1]).union(@plan.exits[2]).union(@plan.exits[3])
  )
    .each_unordered(door => {
      @marks[door.y][door.x] = u8(depth)
      if end < max_doors { @doors[end] = (u16(door.x), u16(door.y)) }
      end += 1
    })

  if end > max_doors { fail TooIntricate {} }
  @door_count = end
  for index in first_door..end {
    door = Cell { x: @doors[index].0, y: @doors[index].1 }
    @marks[door.y][door.x] = u8(depth + 1)
    var beyond = Findings { low: depth }
    @follow(door, @exits_at(door), depth + 1, edit beyond)
    inside.merge(if Color.of_cell(door) is :dark { beyond } else { beyond.flipped() })
  }

  @door_count = first_door
  findings.add(if Color.of_cell(entrance) is :dark { inside } else { inside.flipped() }, depth)
}

inline fn Survey.tally(self, room: Cells<width, height>, color: Color) -> ColorTally {
  half = Half.of(room, color)
  ColorTally { count: half.count(), onward: Int(half.overlaps(Half.of(@plan.beside_nooks, color))) }
}

inline fn Findings.flipped(self) -> Findings {
  Findings { low: @low, same: @opposite, opposite: @same }
}

// If what's beyond a cell touches nothing before it, it's a whole chamber with that entrance.
inline fn Findings.add(edit self, beyond: Findings, depth: Int) {
  if beyond.low < depth {
    @merge(beyond)
  } else {
    (odd, even) = (beyond.opposite, beyond.same)
    to_odd = 2 * min(odd.count, even.count + 1) - 1 + odd.onward
    to_even = 2 * min(odd.count, even.count) + even.onward
    @same.onward = max(@same.onward, max(to_odd, to_even))
  }
}

inline fn Findings.merge(edit self, other: Findings) {
  @low = min(@low, other.low)
  @same.merge(other.same)
  @opposite.merge(other.opposite)
}

inline fn ColorTally.merge(edit self, other: ColorTally) {
  @count += other.count
  @onward = max(@onward, other.onward)
}
