// Plays whole duels between searching bots, and times each kind of duel.
//
// The answers go into a checksum, so two builds that print the same ones have agreed throughout.
// The times go to standard error.
import random
import territory { Cell, Cells, Direction }

const duel_count = 20

// The bots share these out. Each looks one move deeper until it has scored its share.
const positions_per_turn = 2000
const max_depth = 16

// No score can be as large as this.
const win = 1_000_000

type Checksum { value: u64 = 0, positions: Int = 0 }

fn Checksum.add(edit self, answer: Int) { @value = @value *% 1_000_003 +% u64.wrap(answer) }

fn Checksum.add_cells(edit self, cells: [Cell]) {
  for cell in cells { @add(cell.x + 1000 * cell.y) }
}

// The skater whose bot is searching comes first.
type Position<width, height> { ice: Cells<width, height>, skaters: List<Cell> }

// Returns the first skater's score minus the best of the others'.
fn margin(skater_count: Size, score_of: fn(Size) -> Int) -> Int {
  var best_rival = 0
  for rival in 1..skater_count { best_rival = max(best_rival, score_of(rival)) }
  score_of(0) - best_rival
}

fn Position.score<width, height>(self, edit checksum: Checksum) -> Int {
  checksum.positions += 1
  count = @skaters.size
  if territory.is_walled_in(@ice, @skaters[0], @skaters[1..]) {
    return margin(count, index => territory.survival_bound(@ice, @skaters[index]))
  }

  if checksum.positions % 10 == 0 {
    race = territory.race(@ice, @skaters)
    for index, cells in race.territories {
      checksum.add(territory.survival_bound(cells, @skaters[index]))
    }
  }

  if count == 2 { return territory.lead(@ice, @skaters[0], @skaters[1]) }
  scores = territory.race(@ice, @skaters).scores()
  margin(count, index => scores[index])
}

// An alpha-beta search in which the skaters move in turn, and all the rivals play against the
// first. It returns the position's value, and the cell that the mover should go to.
fn Position.search<width, height>(
  edit self,
  mover: Size,
  depth: Size,
  window: (Int, Int),
  edit checksum: Checksum,
) -> (Int, Cell) {
  from = @skaters[mover]
  if depth == 0 {
    score = @score(edit checksum)
    checksum.add(score)
    return (score, from)
  }

  next_mover = if mover + 1 == @skaters.size { 0 } else { mover + 1 }
  var alpha = window.0, beta = window.1, choice = from
  for way in Direction.all {
    to = from.step(way)
    if not @ice.has(to) { continue }
    @ice.remove(to)
    @skaters[mover] = to

    // allow(may-not-terminate): each call takes one from the depth, and stops at 0.
    (value, _) = @search(next_mover, depth - 1, (alpha, beta), edit checksum)
    @skaters[mover] = from
    @ice.add(to)

    if choice == from or value > alpha { choice = to }
    if mover == 0 { alpha = max(alpha, value) } else { beta = min(beta, value) }
    if alpha >= beta { break }
  }

  if mover == 0 { return (alpha, choice) }
  if choice == from {
    @search(next_mover, depth - 1, window, edit checksum)
  } else {
    (beta, choice)
  }
}

// Returns the cell that the first skater moves to, which is its own if it's stuck. Once they're
// walled in, some bots follow the survival route, and the others trust their search.
fn Position.choose<width, height>(edit self, follows_route: Bool, edit checksum: Checksum) -> Cell {
  skater = @skaters[0]
  checksum.add_cells(territory.chokepoints(@ice, skater).list())
  for chamber in territory.chambers(@ice, skater) {
    checksum.add_cells([chamber.entrance])
    checksum.add_cells(chamber.cells)
  }

  route = territory.survival_route(@ice, skater)
  checksum.add_cells(route)
  if route.is_empty() { return skater }

  enough = checksum.positions + positions_per_turn / @skaters.size
  var choice = skater
  for depth in 1..=max_depth {
    choice = @search(0, depth, (-win, win), edit checksum).1
    if checksum.positions >= enough { break }
  }

  if follows_route and territory.is_walled_in(@ice, skater, @skaters[1..]) {
    route[0]
  } else {
    choice
  }
}

// The skaters start on cells that mirror each other.
fn opening<width, height>(
  seed: Int,
  is_cracked: Bool,
  skater_count: Size,
) -> Position<width, height> {
  var rng = random.new(seed), ice = Cells<width, height>.full()
  for cell in ice.list() {
    if is_cracked and rng.chance(0.1) { ice.remove(cell) }
  }

  (left, top) = (rng.below(width / 2), rng.below(height / 2))
  (right, bottom) = (width - 1 - left, height - 1 - top)
  corners = [(left, top), (right, bottom), (right, top), (left, bottom)]
  skaters = corners[..skater_count].map(((x, y)) => Cell { x, y })
  for skater in skaters { ice.remove(skater) }
  Position { ice, skaters }
}

// Plays until every skater is stuck. If two choose the same cell, they both get it.
fn play<width, height>(duel: Size) {
  (is_cracked, skater_count) = (duel / 4 % 2 == 1, if duel % 5 == 4 { 4 } else { 2 })
  var rink = opening<width, height>(duel, is_cracked, skater_count), checksum = Checksum {}
  start = Clock.monotonic()
  for turn in 0..width * height {
    var moves = List<Cell>()
    for index in 0..skater_count {
      var view = Position { ice: rink.ice, skaters: rink.skaters[index..] + rink.skaters[..index] }
      moves.push(view.choose(index % 2 == 0, edit checksum))
    }

    if moves == rink.skaters {
      kind = "{width} by {height}, {if is_cracked { "cracked" } else { "clear" }}, {skater_count} skaters"
      Console.print(
        "{kind}: {turn} turns, {checksum.positions} positions, {checksum.value.hex(16)}"
      )
      Log.line("duel {duel} took {Clock.monotonic() - start}")
      return
    }

    for cell in moves { rink.ice.remove(cell) }
    rink.skaters = moves
  }
}

fn main() {
  for duel in 0..duel_count {
    match duel % 4 {
      0 => play<15, 15>(duel)
      2 => play<50, 50>(duel)
      else => play<30, 20>(duel)
    }
  }
}
