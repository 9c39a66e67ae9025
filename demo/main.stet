// A bot to start from, and a duel between two copies of it. A looks further ahead than B.
import territory { Cell, Cells, Direction, Rink, standard_effort }

const width = 24
const height = 10

type Ice = Cells<width, height>

// No lead in cells can be as large as this.
const win = width * height

const opening = """
  ........................
  ........................
  .......#........#.......
  .......#........#.......
  ..A....#................
  ................#....B..
  .......#........#.......
  .......#........#.......
  ........................
  ........................
  """

// `plan` is the rest of the route that it found last turn.
type Bot { depth: Size, plan: List<Cell> = [] }

// Returns the cell to move to, or none if there's nowhere to go.
fn Bot.choose(edit self, ice: Ice, skater: Cell, rival: Cell) -> Cell? {
  if territory.is_walled_in(ice, skater, [rival]) {
    @plan = territory.search_route(ice, skater, standard_effort, @plan).route
    return if @plan.is_empty() { none } else { @plan.remove(0) }
  }

  moves = Direction.all.map(way => skater.step(way)).filter(next => ice.has(next))
  moves.max_by(next => value_of_move(ice, next, rival, @depth, -win, win))
}

// An alpha-beta search. The skaters really move at once, so it's cautious to let the rival reply.
fn value_of_move(ice: Ice, next: Cell, rival: Cell, depth: Size, alpha: Int, beta: Int) -> Int {
  var worst = beta
  for way in Direction.all {
    reply = rival.step(way)
    if not ice.has(reply) { continue }
    rest = ice.difference(Ice.of([next, reply]))

    // allow(may-not-terminate): `value` takes one from the depth, and stops at 0.
    outcome = if reply == next { 0 } else { value(rest, next, reply, depth, alpha, worst) }
    worst = min(worst, outcome)
    if worst <= alpha { break }
  }

  worst
}

fn value(ice: Ice, skater: Cell, rival: Cell, depth: Size, alpha: Int, beta: Int) -> Int {
  if territory.is_walled_in(ice, skater, [rival]) {
    return territory.survival_bound(ice, skater) - territory.survival_bound(ice, rival)
  }

  if depth == 0 { return territory.lead(ice, skater, rival) }

  var best = alpha
  for way in Direction.all {
    next = skater.step(way)
    if not ice.has(next) { continue }
    best = max(best, value_of_move(ice, next, rival, depth - 1, best, beta))
    if best >= beta { break }
  }

  best
}

fn show(title: Str, rink: Rink<width, height>) {
  race = territory.race(rink.ice, rink.skaters)
  chokepoints = rink.skaters.map(skater => territory.chokepoints(rink.ice, skater))
  bounds = rink.skaters.map(skater => territory.survival_bound(rink.ice, skater))
  drawing = rink.draw(cell => {
    if chokepoints.any(cells => cells.has(cell)) { return '!' }
    if race.territories[0].has(cell) { return 'a' }
    if race.territories[1].has(cell) { return 'b' }
    if race.tied.has(cell) { '=' } else { '.' }
  })

  Console.print("{title}: territory {race.scores()}, at most {bounds} moves left\n{drawing}\n")
}

// Plays until a skater is stuck or the two collide, and returns the outcome.
fn play(edit rink: Rink<width, height>) -> Text {
  require rink.skaters.size == 2

  var bot_a = Bot { depth: 4 }, bot_b = Bot { depth: 0 }, were_apart = false
  loop {
    (a, b) = (rink.skaters[0], rink.skaters[1])
    if not were_apart and territory.is_walled_in(rink.ice, a, [b]) {
      show("Walled in", rink)
      Console.print("The verdict for A: {territory.verdict(rink.ice, a, b, standard_effort)}\n")
      were_apart = true
    }

    match (bot_a.choose(rink.ice, a, b), bot_b.choose(rink.ice, b, a)) {
      (some(_), none) => return "A wins"
      (none, some(_)) => return "B wins"
      (some(next_a), some(next_b)) if next_a != next_b => rink.skaters = [next_a, next_b]
      else => return "A draw"
    }

    rink.ice = rink.ice.difference(Ice.of(rink.skaters))
  }
}

fn main() {
  var rink = Rink<width, height>.parse(opening)
  Console.print("a and b show who gets there first, = is a tie, and ! is a chokepoint.\n")
  show("The start", rink)
  outcome = play(edit rink)
  show(outcome, rink)
}
