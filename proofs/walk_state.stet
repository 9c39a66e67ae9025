// What's true all through a depth-first walk of a Grid, for claims to use.
import ../grid { blocked, open }
import ./limits { Arena }
import ./point { Point, rectangle }

// The shape of a grid. A row has `stride` places, the last of which is off the rink.
pub spec data Layout { stride: Int, size: Int }

pub spec fn layout_of(width: Int, height: Int) -> Layout {
  Layout { stride: width + 1, size: (width + 1) * (height + 2) }
}

pub spec fn Layout.has(self, place: Int) -> Bool {
  opaque

  claim if result { 2 <= @stride <= place < @size - @stride }

  2 <= @stride <= place < @size - @stride and place % @stride != @stride - 1
}

pub spec fn Layout.joins(self, one: Int, other: Int) -> Bool {
  opaque

  claim result
    == (other == one + 1 or other == one - 1 or other == one + @stride or other == one - @stride)

  (one - other).abs() == 1 or other == one + @stride or other == one - @stride
}

pub spec fn Layout.point_at(self, place: Int) -> Point {
  opaque

  if @stride < 1 {
    Point { x: 0, y: 0 }
  } else {
    Point { x: place % @stride, y: place / @stride - 1 }
  }
}

pub spec fn Layout.place_of(self, point: Point) -> Int { (point.y + 1) * @stride + point.x }

pub spec fn Layout.has_point(self, point: Point) -> Bool {
  point.is_on_rink(@stride - 1, @size) and @has(@place_of(point))
}

pub proof fn point_is_place(layout: Layout, point: Point) {
  claim if layout.has_point(point) { layout.point_at(layout.place_of(point)) == point }
}

pub proof fn place_is_point(layout: Layout, place: Int) {
  claim if layout.has(place) {
    layout.has_point(layout.point_at(place)) and layout.place_of(layout.point_at(place)) == place
  }
}

// Whether a grid's open places are just these cells.
pub spec fn Layout.shows(self, marks: [u32], ice: [Point]) -> Bool {
  every point: Point {
    ice.has(point) == (@has_point(point) and marks.get(@place_of(point)) == open)
  }
}

pub proof fn places_are_cells(layout: Layout, one: Int, other: Int) {
  require layout.has(one), layout.has(other)
  claim layout.joins(one, other) == layout.point_at(one).is_beside(layout.point_at(other))
  claim (one == other) == (layout.point_at(one) == layout.point_at(other))
}

pub spec fn Layout.has_open_neighbor(self, marks: [u32], place: Int) -> Bool {
  marks.get(place + 1) == open
    or marks.get(place - 1) == open
    or marks.get(place + @stride) == open
    or marks.get(place - @stride) == open
}

// Whether no walk has left its marks, and all the open places are on the rink.
pub spec fn Layout.is_clean(self, marks: [u32]) -> Bool {
  marks.size == @size and @size < blocked and every place in 0..@size {
    marks[place] == blocked or (marks[place] == open and @has(place))
  }
}

// A walk that began with the marks `ice`. `trail` has the cells that it has yet to back out of, and
// `lows` has their frames' `low`. Each other cell that it has visited is *finished*. A cell's owner
// is the depth of the last cell of the trail that the walk went through to get to it, or else 0.
pub spec data WalkState {
  layout: Layout,
  ice: [u32],
  marks: [u32],
  owners: [Int],
  trail: [Int],
  lows: [Int],
}

pub spec fn WalkState.mark(self, place: Int) -> Int { @marks.get(place) else blocked }
pub spec fn WalkState.owner(self, place: Int) -> Int { @owners.get(place) else 0 }
pub spec fn WalkState.depth(self) -> Int { @trail.size }
pub spec fn WalkState.start(self) -> Int { @trail.get(0) else 0 }
pub spec fn WalkState.here(self) -> Int { @trail.get(@trail.size - 1) else 0 }
pub spec fn WalkState.low_at(self, depth: Int) -> Int { @lows.get(depth - 1) else 0 }
pub spec fn WalkState.place_at(self, depth: Int) -> Int { @trail.get(depth - 1) else 0 }
pub spec fn WalkState.has_finished(self, place: Int) -> Bool { 0 < @owner(place) < @mark(place) }

// Whether these are all the finished places, and no others.
pub spec fn WalkState.has_finished_just(self, places: [u32]) -> Bool {
  @layout.size < blocked
    and (every place in 0..@layout.size { @has_finished(place) == places.has(u32(place)) })
    and every place in places { place < @layout.size }
}

pub spec fn WalkState.steps_left(self) -> Int { 2 * @marks.count(mark => mark == open) + @depth() }

pub spec fn WalkState.is_run_of(self, other: WalkState) -> Bool {
  @layout == other.layout and @ice == other.ice and @start() == other.start()
}

pub spec fn WalkState.least_around(self, place: Int) -> Int {
  min(
    min(@mark(place + 1), @mark(place - 1)),
    min(@mark(place + @layout.stride), @mark(place - @layout.stride)),
  )
}

// Whether each cell that's marked with a depth is beside one that's marked with the depth before.
pub spec fn WalkState.has_trails(self) -> Bool {
  opaque

  every place in 0..@layout.size {
    if 1 < @mark(place) < blocked {
      any other in 0..@layout.size {
        @layout.joins(place, other) and @mark(other) == @mark(place) - 1
      }
    }
  }
}

// Whether what a frame owns and has finished only touches the rest of the walk at cells of the
// trail, no further back than its `low`.
pub spec fn WalkState.has_no_shortcuts(self) -> Bool {
  opaque

  every place in 0..@layout.size, other in 0..@layout.size {
    if @layout.joins(place, other) and @has_finished(place) { @may_touch(@owner(place), other) }
  }
}

pub spec fn WalkState.may_touch(self, depth: Int, place: Int) -> Bool {
  @mark(place) == blocked
    or @owner(place) == depth
    or (@owner(place) == @mark(place) and 1 <= @low_at(depth) <= @mark(place) < depth)
}

// Whether each frame owns a cell that really does touch the trail as far back as its `low`.
pub spec fn WalkState.has_true_lows(self) -> Bool {
  opaque

  every depth in 1..@depth() + 1 {
    if @low_at(depth) < depth {
      any place in 0..@layout.size {
        @owner(place) == depth and @layout.joins(place, @place_at(@low_at(depth)))
      }
    }
  }
}

pub spec fn WalkState.has_shape(self) -> Bool {
  @layout.is_clean(@ice)
    and @marks.size == @layout.size
    and @owners.size == @layout.size
    and @depth() >= 1
    and @lows.size == @depth()
    and (every place in 0..@layout.size { @is_marked_right(place) })
    and every depth in 1..@depth() + 1 { @has_frame(depth) }
}

pub spec fn WalkState.is_marked_right(self, place: Int) -> Bool {
  if @owner(place) == 0 { return @ice.get(place) == @marks.get(place) }
  1 <= @owner(place) <= @depth()
    and @owner(place) <= @mark(place) < blocked
    and @layout.has(place)
    and (@ice.get(place) == open or place == @start())
    and (@owner(place) < @mark(place) or @place_at(@owner(place)) == place)
}

pub spec fn WalkState.has_frame(self, depth: Int) -> Bool {
  @mark(@place_at(depth)) == depth
    and @owner(@place_at(depth)) == depth
    and 1 <= @low_at(depth) <= depth
}

// Whether each cell of the trail is beside the one before it.
pub spec fn WalkState.has_whole_trail(self) -> Bool {
  every depth in 2..@depth() + 1 { @cell_at(depth).is_beside(@cell_at(depth - 1)) }
}

pub spec fn WalkState.is_valid(self) -> Bool {
  @has_shape() and @has_trails() and @has_no_shortcuts() and @has_true_lows()
}

pub spec fn first_state(layout: Layout, ice: [u32], start: Int) -> WalkState {
  if not (0 <= start < ice.size) {
    return WalkState { layout, ice, marks: ice, owners: [], trail: [], lows: [] }
  }

  WalkState {
    layout,
    ice,
    marks: ice.with_item_at(start, 1),
    owners: ice.map(_ => 0).with_item_at(start, 1),
    trail: [start],
    lows: [1],
  }
}

// Whether `after` is this walk, once it has gone on to an open neighbor.
pub spec fn WalkState.goes_on_to(self, after: WalkState) -> Bool {
  next = after.here()
  after.is_run_of(self)
    and @layout.joins(@here(), next)
    and @mark(next) == open
    and after.trail == @trail + [next]
    and after.lows == @lows + [@depth() + 1]
    and after.marks.size == @marks.size
    and after.owners.size == @owners.size
    and (every place in 0..@layout.size {
      after.mark(place) == if place == next { @depth() + 1 } else { @mark(place) }
    })
    and (every place in 0..@layout.size {
      after.owner(place) == if place == next { @depth() + 1 } else { @owner(place) }
    })
}

pub spec fn WalkState.entered(self, next: Int, marks: [u32]) -> WalkState {
  if not (0 <= next < @owners.size) { return self }
  WalkState {
    ..self,
    marks,
    owners: @owners.with_item_at(next, @depth() + 1),
    trail: @trail + [next],
    lows: @lows + [@depth() + 1],
  }
}

pub proof fn trail_fits(state: WalkState) {
  require state.has_shape()
  claim state.depth() < state.layout.size - 2

  pigeonhole_in_range(state.trail, place => place, 2, state.layout.size - 2)
}

pub proof fn going_on_is_valid(before: WalkState, after: WalkState) {
  require before.is_valid(), before.goes_on_to(after)
  claim after.has_shape()
  claim after.has_trails()

  claim after.has_no_shortcuts()

  claim after.has_true_lows()

  trail_fits(before)
  prove every depth in 1..before.depth() + 1 {
    after.place_at(depth) == before.place_at(depth) and after.low_at(depth) == before.low_at(depth)
  }
}

// The least depth that's touched from the last cell of the trail on.
pub spec fn WalkState.last_low(self) -> Int { min(@low_at(@depth()), @least_around(@here())) }

// Whether all that the last frame owns can only be reached through the cell before it.
pub spec fn WalkState.opens_chamber(self) -> Bool { @last_low() >= @depth() - 1 }

pub spec fn WalkState.is_stuck(self) -> Bool { @least_around(@here()) != open }

// This walk, once it has backed out of the last cell of its trail.
pub spec fn WalkState.backed_out(self) -> WalkState {
  opaque

  depth = @depth() - 1
  if depth < 1 or @lows.size != @depth() { return self }
  WalkState {
    ..self,
    owners: @owners.map(owner => min(owner, depth)),
    trail: @trail[..depth],
    lows: @lows[..depth - 1] + [min(@low_at(depth), @last_low())],
  }
}

pub spec fn WalkState.backs_out_to(self, after: WalkState) -> Bool {
  depth = @depth() - 1
  after.is_run_of(self)
    and after.marks == @marks
    and @is_stuck()
    and depth >= 1
    and after.depth() == depth
    and after.lows.size == depth
    and after.owners.size == @owners.size
    and (every k in 1..depth + 1 { after.place_at(k) == @place_at(k) })
    and (every k in 1..depth { after.low_at(k) == @low_at(k) })
    and after.low_at(depth) == min(@low_at(depth), @last_low())
    and every place in 0..@layout.size { after.owner(place) == min(@owner(place), depth) }
}

// Once the walk is stuck, a neighbor of what the last frame owns is also its own, or is on the
// trail.
pub proof fn last_frame_touches(state: WalkState, place: Int, other: Int) {
  require state.is_valid(), state.is_stuck()
  claim if state.owner(place) == state.depth() and state.layout.joins(place, other) {
    state.mark(other) == blocked
      or state.owner(other) == state.depth()
      or (state.owner(other) == state.mark(other)
        and 1 <= state.last_low() <= state.mark(other) < state.depth())
  }
}

// The last frame does own a cell that touches the trail as far back as `last_low`.
pub proof fn last_low_is_touched(state: WalkState) {
  require state.is_valid(), state.is_stuck()

  spec low = state.last_low()
  claim low >= 1
  claim if low < state.depth() {
    any place in 0..state.layout.size {
      state.owner(place) == state.depth() and state.layout.joins(place, state.place_at(low))
    }
  }
}

pub proof fn backing_out_is_valid(before: WalkState, after: WalkState) {
  require before.is_valid(), before.backs_out_to(after)
  claim after.has_shape()
  claim after.has_trails() by { unfold before.has_trails() }

  claim after.has_no_shortcuts()
  claim after.has_true_lows()

  last_low_is_touched(before)

  prove every depth in 1..after.depth() + 1 { after.has_frame(depth) }

  prove every place in 0..after.layout.size, other in 0..after.layout.size {
    if after.layout.joins(place, other) and after.has_finished(place) {
      after.may_touch(after.owner(place), other)
    }
  }

  prove every depth in 1..after.depth() + 1 {
    if after.low_at(depth) < depth {
      any place in 0..after.layout.size {
        after.owner(place) == depth
          and after.layout.joins(place, after.place_at(after.low_at(depth)))
      }
    }
  }
}

// A walk that's back at its start, and stuck, has visited all that it can.
pub spec fn WalkState.is_over(self) -> Bool { @is_valid() and @depth() == 1 and @is_stuck() }

// Whether these are moves by which the walk could have got to a cell.
pub spec fn WalkState.leads_to(self, end: Int, moves: [u32]) -> Bool {
  moves.size == @mark(end) - 1
    and @mark(end) < blocked
    and (moves.size == 0 or (moves[moves.size - 1] == end and @layout.joins(@start(), moves[0])))
    and (every k in 0..moves.size { @mark(moves[k]) == k + 2 })
    and every k in 1..moves.size { @layout.joins(moves[k - 1], moves[k]) }
}

pub proof fn has_parent(state: WalkState, place: Int) {
  require state.is_valid(), 1 < state.mark(place) < blocked

  spec stride = state.layout.stride
  spec depth = state.mark(place) - 1
  claim state.layout.has(place)
  claim state.mark(place + 1) == depth
    or state.mark(place - 1) == depth
    or state.mark(place + stride) == depth
    or state.mark(place - stride) == depth
  claim if depth == 1 { state.layout.joins(state.start(), place) }
}

pub proof fn going_on_finishes_nothing(before: WalkState, after: WalkState) {
  require before.has_shape(), before.goes_on_to(after)
  claim every place in 0..before.layout.size {
    after.has_finished(place) == before.has_finished(place)
  }
}

pub proof fn backing_out_finishes_one(before: WalkState, after: WalkState) {
  require before.has_shape(), before.backs_out_to(after)
  claim before.has_frame(before.depth()), after.has_finished(before.here())
  claim every place in 0..before.layout.size {
    after.has_finished(place) == (before.has_finished(place) or place == before.here())
  }
}

pub spec fn WalkState.owner_of(self, point: Point) -> Int {
  if @layout.has_point(point) { @owner(@layout.place_of(point)) } else { 0 }
}

// The cell of the trail that's at this depth.
pub spec fn WalkState.cell_at(self, depth: Int) -> Point { @layout.point_at(@place_at(depth)) }

pub spec fn WalkState.owned_by(self, depth: Int) -> [Point] {
  opaque

  claim every point: Point {
    result.has(point) == (depth >= 1 and @owner_of(point) == depth)
  }

  rectangle(@layout.stride, @layout.size).filter(point => depth >= 1 and @owner_of(point) == depth)
}

pub spec fn WalkState.explores(self, arena: Arena) -> Bool {
  @layout.shows(@ice, arena.ice) and arena.skater == @cell_at(1)
}

// What a step onward does, in terms of cells.
pub proof fn going_on_by_cell(before: WalkState, after: WalkState) {
  require before.has_shape(), after.has_shape(), before.goes_on_to(after)

  spec next = after.cell_at(after.depth())
  claim next.is_beside(before.cell_at(before.depth())), before.owner_of(next) == 0
  claim after.layout.has_point(next), after.ice.get(after.layout.place_of(next)) == open
  claim every depth in 1..before.depth() + 1 { after.cell_at(depth) == before.cell_at(depth) }
  claim every point: Point {
    after.owner_of(point) == if point == next { after.depth() } else { before.owner_of(point) }
  } by {
    point_is_place(after.layout, point)
  }

  places_are_cells(after.layout, before.here(), after.here())
}

pub proof fn owners_by_cell(state: WalkState) {
  require state.has_shape()
  claim every point: Point { 0 <= state.owner_of(point) <= state.depth() }

  claim every depth in 1..state.depth() + 1 { state.owner_of(state.cell_at(depth)) == depth }
}

// Once the walk is stuck, all that the last frame touches is its own, or on the trail from
// `last_low` on.
pub proof fn last_frame_touches_cell(state: WalkState, arena: Arena, cell: Point, other: Point) {
  require state.is_valid(), state.is_stuck(), state.explores(arena)
  claim if state.owner_of(cell) == state.depth() and arena.has(other) and cell.is_beside(other) {
    state.owner_of(other) == state.depth()
      or (1 <= state.last_low() <= state.owner_of(other) < state.depth()
        and other == state.cell_at(state.owner_of(other)))
  }

  if state.owner_of(cell) == state.depth() and arena.has(other) and cell.is_beside(other) {
    layout = state.layout
    last_frame_touches(state, layout.place_of(cell), layout.place_of(other))
  }
}

pub proof fn last_frame_is_sealed(state: WalkState, arena: Arena) {
  require state.is_valid(),
    state.is_stuck(),
    state.explores(arena),
    state.depth() == 1 or state.opens_chamber()

  spec part = state.owned_by(state.depth())
  spec entrance = state.cell_at(max(state.depth() - 1, 1))
  claim arena.is_sealed(part, entrance)

  prove every cell: Point, other: Point {
    if part.has(cell) and arena.has(other) and cell.is_beside(other) {
      part.has(other) or other == entrance
    }
  } by {
    last_frame_touches_cell(state, arena, cell, other)
  }
}

// If the last frame doesn't open a chamber, one of its cells is beside an earlier cell of the
// trail.
pub proof fn last_frame_leads_back(state: WalkState) {
  require state.is_valid(), state.is_stuck(), not state.opens_chamber()
  claim 1 <= state.last_low() < state.depth() - 1
  claim any cell: Point {
    state.owner_of(cell) == state.depth() and cell.is_beside(state.cell_at(state.last_low()))
  }

  last_low_is_touched(state)
  earlier = state.place_at(state.last_low())
  prove every place in 0..state.layout.size {
    if state.owner(place) == state.depth() and state.layout.joins(place, earlier) {
      state.owner_of(state.layout.point_at(place)) == state.depth()
        and state.layout.point_at(place).is_beside(state.cell_at(state.last_low()))
    }
  } by {
    places_are_cells(state.layout, place, earlier)
  }
}

pub proof fn trail_is_on_rink(state: WalkState) {
  require state.has_shape()

  spec layout = state.layout
  spec cell = state.cell_at(state.depth())
  claim layout.has(state.here()), state.depth() < layout.size
  claim layout.has_point(cell), layout.place_of(cell) == state.here()

  trail_fits(state)
}
