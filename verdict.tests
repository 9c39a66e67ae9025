import sim
import tasks
import ./plain
import ./samples
import ./test/drawings { two_rooms }

const any_effort = [0, 1, standard_effort, Int.max_value()]

const lanes_and_room = """
  A........#B.....
  .#.#.#.#.#......
  .#.#.#.#.#......
  .#.#.#.#.#......
  .#.#.#.#.#......
  .........#......
  """

// Returns A's verdict, and then B's.
fn verdicts<width, height>(rink: Rink<width, height>, effort: Effort) -> (Verdict, Verdict) {
  (a, b) = (rink.skaters[0], rink.skaters[1])
  (verdict(rink.ice, a, b, effort), verdict(rink.ice, b, a, effort))
}

// Returns the length of each skater's route, and its limit.
fn lengths<width, height>(rink: Rink<width, height>, effort: Effort) -> List<(Int, Int)> {
  ice = rink.ice.difference(Cells<width, height>.of(rink.skaters))
  rink.skaters.map(skater => {
    found = search_route(ice, skater, effort)
    (found.route.size, found.limit)
  })
}

test "a longer route turns an undecided duel into a win" {
  rink = Rink<11, 5>.parse("...A..#B...\n......#....\n##..#.#....\n......#....\n...#..#....")
  expect lengths(rink, 0) == [(15, 25), (19, 19)]
  expect verdicts(rink, 0) == (:undecided, :undecided)
  expect verdicts(rink, standard_effort) == (:win, :loss)
}

test "the skater with the higher bound can lose" {
  rink = Rink<16, 6>.parse(lanes_and_room)
  expect lengths(rink, 0) == [(34, 37), (35, 35)]
  expect verdicts(rink, 0) == (:undecided, :undecided)
  expect lengths(rink, standard_effort) == [(34, 34), (35, 35)]
  expect verdicts(rink, standard_effort) == (:loss, :win)
}

test "routes of the same length only draw once both are known to be the longest" {
  var rink = Rink<16, 6>.parse(lanes_and_room)
  rink.ice.remove(Cell { x: 15, y: 0 })
  expect verdicts(rink, 0) == (:undecided, :undecided)
  expect lengths(rink, standard_effort) == [(34, 34), (34, 34)]
  expect verdicts(rink, standard_effort) == (:draw, :draw)
}

test "neither skater can cross the other's cell" {
  effort = any_effort[each(0..4)]
  rink = Rink<4, 1>.parse("AB..")
  expect verdicts(rink, effort) == (:loss, :win)
  expect verdicts(Rink { ice: Cells<4, 1>.full(), skaters: rink.skaters }, effort) == (:loss, :win)
}

test "two stuck skaters draw" {
  expect verdicts(Rink<3, 1>.parse("A#B"), any_effort[each(0..4)]) == (:draw, :draw)
}

test "ice that both can reach is contested" {
  effort = any_effort[each(0..4)]
  expect verdicts(Rink<7, 3>.parse(two_rooms), effort) == (:contested, :contested)

  middle = Cell { x: 1, y: 0 }
  expect verdict(Cells<3, 1>.full(), middle, middle, effort) == :contested
}

test "a verdict knows nothing of a third skater" {
  rink = Rink<9, 1>.parse("A...C#B..")
  (a, b, c) = (rink.skaters[0], rink.skaters[1], rink.skaters[2])
  expect (verdict(rink.ice, a, b, 0), verdict(rink.ice, a, c, 0)) == (:win, :contested)
  expect is_walled_in(rink.ice, a, [b]) and not is_walled_in(rink.ice, a, [b, c])
}

// Searching this ice at the largest effort would never end.
test "there's no search if the ice is contested, or effort 0 decides" {
  var ice = Cells<30, 20>.full()
  for cell in ice.list() {
    if (cell.x * cell.x + 3 * cell.y) % 7 == 5 { ice.remove(cell) }
  }

  (corner, middle) = (Cell { x: 0, y: 0 }, Cell { x: 14, y: 10 })
  expect not search_route(ice, middle, 100).is_known_longest()
  expect verdict(ice, middle, corner, Int.max_value()) == :contested

  for cell in plain.neighbors(corner) { ice.remove(cell) }
  expect verdicts(Rink { ice, skaters: [middle, corner] }, Int.max_value()) == (:win, :loss)
}

// A wall runs down the middle, so the skaters are usually apart. They may stand on it.
fn divided<width, height>(seed: u64) -> Rink<width, height> {
  var rink = samples.scattered<width, height>(seed, 2)
  for y in 0..height { rink.ice.remove(Cell { x: width / 2, y }) }
  rink.skaters[0].x /= 2
  rink.skaters[1].x = width - 1 - rink.skaters[1].x / 2
  rink
}

// Works out both verdicts the plain way, from each skater's route and limit.
fn shown<width, height>(rink: Rink<width, height>, effort: Effort) -> (Verdict, Verdict) {
  intact = Set.of(rink.ice.list()).difference(Set.of(rink.skaters))
  reached = rink.skaters.map(skater => Set.of(plain.distances(intact, skater).keys()))
  if reached[0].has_any(reached[1]) { return (:contested, :contested) }

  [(a_moves, a_limit), (b_moves, b_limit)] = lengths(rink, effort) else panic("there are two")
  if a_moves > b_limit { return (:win, :loss) }
  if b_moves > a_limit { return (:loss, :win) }
  if a_limit == a_moves == b_moves == b_limit { (:draw, :draw) } else { (:undecided, :undecided) }
}

test "the verdict is what the searches show at that effort" (seed: u64) {
  set_time_limit(120s)
  for effort in [0, 1, 5, 30] {
    expect verdicts(divided<15, 7>(seed), effort) == shown(divided<15, 7>(seed), effort)
    anywhere = samples.scattered<5, 3>(seed, 2)
    expect verdicts(anywhere, effort) == shown(anywhere, effort)
  }
}

test "a win, a loss or a draw is never wrong" (seed: u64) {
  set_time_limit(120s)
  rink = divided<9, 5>(seed)
  intact = Set.of(rink.ice.list()).difference(Set.of(rink.skaters))
  margin =
    plain.longest_route(intact, rink.skaters[0]) - plain.longest_route(intact, rink.skaters[1])
  truth: Verdict = if margin > 0 { :win } else if margin < 0 { :loss } else { :draw }
  for effort in any_effort {
    match verdicts(rink, effort).0 {
      :contested => expect not is_walled_in(rink.ice, rink.skaters[0], rink.skaters[1..])
      :undecided => expect effort < standard_effort
      :win | :loss | :draw => expect verdicts(rink, effort).0 == truth
    }
  }
}

fn is_refused(skater: Cell, rival: Cell, effort: Int) -> (Bool, Bool) {
  ice = Cells<3, 1>.full()
  (
    tasks.isolated(() => search_route(ice, skater, effort).limit < 0) catch _ { true },
    tasks.isolated(() => verdict(ice, skater, rival, effort) != :contested) catch _ { true },
  )
}

test "a skater off the rink is refused, and so is a negative effort" {
  sim.allow_panics(5)
  (left, right, off) = (Cell { x: 0, y: 0 }, Cell { x: 2, y: 0 }, Cell { x: 3, y: 0 })
  expect is_refused(left, right, 0) == (false, false)
  expect is_refused(off, right, 0) == (true, true)
  expect is_refused(left, off, 0) == (false, true)
  expect is_refused(left, right, -1) == (true, true)
}
