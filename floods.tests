import random
import ./plain
import ./samples
import ./test/drawings { two_rooms }

type SkaterCount = Int where 0 <= it <= 5

// Draws each skater's territory in its lower-case letter, and ties as equals signs.
fn owners<width, height>(drawing: Str) -> Text {
  rink = Rink<width, height>.parse(drawing)
  outcome = race(rink.ice, rink.skaters)
  rink.draw(cell => {
    if outcome.tied.has(cell) { return '=' }
    owner = outcome.territories.find_where(cells => cells.has(cell)) else return '.'
    skater_letter(owner).lower_ascii()
  })
}

test "the nearest skater gets a cell, and nobody gets one that can't be reached" {
  expect owners<7, 1>("A...B#.") == "Aa=bB#."
  expect owners<7, 1>("A..B..C") == "AabBbcC"
}

test "the ice behind a tied doorway is tied too" {
  expect owners<3, 3>("A.B\n#.#\n...") == "A=B\n#=#\n==="
}

test "a third skater doesn't gain from a tie between two others" {
  expect owners<6, 3>("A.B###\n#.####\n#....C") == "A=B###\n#=####\n#=cccC"
}

test "two skaters on one cell tie everywhere" {
  middle = Cell { x: 1, y: 1 }
  outcome = race(Cells<3, 3>.full(), [middle, middle])
  expect outcome.scores() == [0, 0] and outcome.tied.count() == 8
}

test "a skater is walled in once it shares no ice, even if a rival is beside it" {
  (drawing, expected) = each(("A.B.", false), (".AB.", true), ("A.#B", true))
  rink = Rink<4, 1>.parse(drawing)
  expect is_walled_in(rink.ice, rink.skaters[0], rink.skaters[1..]) == expected
}

test "a lead is the difference of two scores, and a territory can be passed as the ice" {
  rink = Rink<7, 3>.parse(two_rooms)
  (a, b) = (rink.skaters[0], rink.skaters[1])
  expect (lead(rink.ice, a, b), lead(rink.ice, b, a), lead(rink.ice, a, a)) == (-1, 1, 0)

  territories = race(rink.ice, [a, b]).territories
  expect (survival_bound(territories[0], a), survival_bound(territories[1], b)) == (8, 7)
}

fn compare_race<width, height>(rink: Rink<width, height>) {
  outcome = race(rink.ice, rink.skaters)
  var territories = List.filled(rink.skaters.size, Set<Cell>()), tied = Set<Cell>()
  for cell, first in plain.first_arrivals(Set.of(rink.ice.list()), rink.skaters) {
    if first is [only] { territories[only].add(cell) } else { tied.add(cell) }
  }

  expect outcome.territories.map(cells => Set.of(cells.list())) == territories
  expect Set.of(outcome.tied.list()) == tied
  expect outcome.scores() == territories.map(cells => cells.size)
}

test "every reachable cell goes to its one nearest skater, or is tied" (
  seed: u64,
  count: SkaterCount,
) {
  compare_race(samples.scattered<5, 4>(seed, count))
  compare_race(samples.scattered<32, 8>(seed, count))
  compare_race(samples.scattered<6, 24>(seed, count))
  compare_race(samples.scattered<66, 9>(seed, count))
  compare_race(samples.scattered<6, 70>(seed, count))
}

test "a race is right on a rink with several strips and several blocks" (
  seed: u64,
  count: SkaterCount,
) {
  set_time_limit(120s)
  compare_race(samples.scattered<70, 40>(seed, count))
  compare_race(samples.joined_rooms<128, 128>(seed, 16, 14, count))
}

test "a race is right on a rink that's too large for registers" (seed: u64, count: SkaterCount) {
  set_time_limit(120s)
  compare_race(samples.scattered<130, 70>(seed, count))
  compare_race(samples.joined_rooms<130, 70>(seed, 16, 10, count))
}

fn compare_shuffled<width, height>(rink: Rink<width, height>, seed: u64) {
  var rng = random.new(seed), order = List.filled_by(rink.skaters.size, index => index)
  rng.shuffle(edit order)
  listed = race(rink.ice, rink.skaters)
  shuffled = race(rink.ice, order.map(index => rink.skaters[index]))
  expect shuffled.territories == order.map(index => listed.territories[index])
  expect shuffled.tied == listed.tied
}

test "the order of the skaters changes nothing" (seed: u64, count: SkaterCount) {
  compare_shuffled(samples.scattered<12, 10>(seed, count), seed)
  compare_shuffled(samples.scattered<70, 40>(seed, count), seed)
}

fn compare_duel<width, height>(rink: Rink<width, height>) {
  (skater, rival) = (rink.skaters[0], rink.skaters[1])
  scores = race(rink.ice, rink.skaters).scores()
  expect lead(rink.ice, skater, rival) == scores[0] - scores[1]

  ice = Set.of(rink.ice.list())
  expect Set.of(reachable(rink.ice, skater).list()) == Set.of(plain.distances(ice, skater).keys())

  intact = ice.difference(Set.of(rink.skaters))
  theirs = plain.distances(intact, rival)
  shares_ice = plain.distances(intact, skater).any((cell, _) => theirs.has(cell))
  expect is_walled_in(rink.ice, skater, [rival]) == not shares_ice
}

test "lead, reachable and is_walled_in agree with the slower ways" (seed: u64) {
  compare_duel(samples.scattered<5, 4>(seed, 2))
  compare_duel(samples.scattered<34, 17>(seed, 2))
  compare_duel(samples.scattered<130, 5>(seed, 2))
  compare_duel(samples.scattered<6, 70>(seed, 2))
}

test "they agree on large rinks too" (seed: u64) {
  set_time_limit(120s)
  compare_duel(samples.scattered<70, 40>(seed, 2))
  compare_duel(samples.joined_rooms<128, 128>(seed, 16, 14, 2))
  compare_duel(samples.scattered<130, 70>(seed, 2))
}

test "a skater is walled in only if it shares no ice with any of its rivals" (
  seed: u64,
  count: SkaterCount,
) {
  rink = samples.scattered<9, 7>(seed, count + 1)
  (skater, rivals) = (rink.skaters[0], rink.skaters[1..])
  ours = plain.distances(Set.of(rink.ice.list()).difference(Set.of(rivals)), skater)
  shares_ice = rivals.any(rival => plain.neighbors(rival).any(cell => ours.has(cell)))
  expect is_walled_in(rink.ice, skater, rivals) == not shares_ice
}

test "a race of two is right on both sides of the widest rink whose floods share words" (
  seed: u64,
) {
  compare_race(samples.scattered<30, 5>(seed, 2))
  compare_race(samples.scattered<31, 5>(seed, 2))
  compare_race(samples.joined_rooms<30, 70>(seed, 16, 7, 2))
}
