import random
import ./checks { expect_whole_route }
import ./plain
import ./samples { cells_of }
import ./test/drawings { few_lanes, poor_quick_route }

const any_effort = [0, 1, 10, standard_effort, Int.max_value()]

const one_good_route = "..#.A#\n......\n......\n.#....\n##...."

fn with_plan<width, height>(
  rink: Rink<width, height>,
  effort: Effort,
  moves: Str,
) -> SearchedRoute {
  search_route(rink.ice, rink.skaters[0], effort, cells_of(rink, moves))
}

fn answer<width, height>(rink: Rink<width, height>, moves: Str, limit: Int) -> SearchedRoute {
  SearchedRoute { route: cells_of(rink, moves), limit }
}

test "a plan that meets the bound is the answer at every effort" {
  rink = Rink<6, 5>.parse(one_good_route)
  unplanned = search_route(rink.ice, rink.skaters[0], 0)
  expect (unplanned.route.size, unplanned.limit) == (16, 23)

  plan = "LDLLULDDRRDDRRULURURDDD"
  found = with_plan(rink, each(any_effort), plan)
  expect found == answer(rink, plan, 23) and found.is_known_longest()
}

test "with an empty plan, the search begins from the quick route" {
  rink = Rink<6, 5>.parse(poor_quick_route)
  expect with_plan(rink, 0, "") == answer(rink, "RRDLLLDRDLLLDRR", 25)
  expect with_plan(rink, standard_effort, "") == answer(rink, "LLLDRRDRURURDDDDLULLDLULD", 25)
}

test "a plan gives way to a quick route that's longer" {
  rink = Rink<6, 5>.parse(poor_quick_route)
  expect with_plan(rink, 0, "RRDLLLDRDRRU").route == survival_route(rink.ice, rink.skaters[0])
}

test "the search begins from a longer plan, and goes on to beat it" {
  (rink, plan) = (Rink<6, 5>.parse(poor_quick_route), "LLLDRRRRRDDLLULDLDLU")
  expect with_plan(rink, 0, plan) == answer(rink, plan, 25)
  expect not with_plan(rink, 0, plan).is_known_longest()

  found = with_plan(rink, standard_effort, plan)
  expect (found.route.size, found.limit, found.is_known_longest()) == (25, 25, true)
}

test "a plan wins a tie with the quick route" {
  rink = Rink<2, 2>.parse("A.\n..")
  expect survival_route(rink.ice, rink.skaters[0]) == cells_of(rink, "RDL")
  expect with_plan(rink, each(any_effort), "DRU") == answer(rink, "DRU", 3)
}

test "the search keeps a plan that it can only equal" {
  (rink, plan) = (Rink<9, 6>.parse(few_lanes), "DDDDDRRUUUUURRDDDDDRRRRUUUUULLDDDD")
  expect with_plan(rink, 0, plan) == answer(rink, plan, 37)
  expect with_plan(rink, standard_effort, plan) == answer(rink, plan, 34)
  expect with_plan(rink, standard_effort, plan).is_known_longest()
}

test "a plan counts up to a move off the rink, onto a crack or back onto itself" {
  (rink, plan) = (Rink<6, 5>.parse(poor_quick_route), "LLLDRRRRRDDLLULDLDLU")
  expect with_plan(rink, 0, plan + each("LR", "UUU", "DRR")) == answer(rink, plan, 25)
}

test "a plan counts up to a jump, however far" {
  (rink, moves) = (Rink<6, 5>.parse(poor_quick_route), "LLLDRRRRRDDLLULDLDLU")
  far = Cell { x: each(4, Int.min_value(), Int.max_value()), y: 0 }
  expect search_route(rink.ice, rink.skaters[0], 0, cells_of(rink, moves) + [far])
    == answer(rink, moves, 25)
}

test "a plan can't use the skater's own cell, even if the ice has it" {
  var rink = Rink<2, 2>.parse("A.\n..")
  rink.ice.add(rink.skaters[0])
  expect with_plan(rink, 0, "DRUL") == answer(rink, "DRU", 3)
  expect search_route(rink.ice, rink.skaters[0], 0, rink.skaters + cells_of(rink, "DRU"))
    == answer(rink, "DRU", 3)
}

test "a plan that starts with the skater's own cell counts from its second" {
  (rink, plan) = (Rink<6, 5>.parse(poor_quick_route), "LLLDRRDRURURDDDDLULLDLULD")
  found = search_route(rink.ice, rink.skaters[0], 0, rink.skaters + cells_of(rink, plan))
  expect found == answer(rink, plan, 25) and found.is_known_longest()
}

test "the skater's own cell is only skipped once, and only at the start" {
  rink = Rink<6, 5>.parse(one_good_route)
  (ice, skater, plan) = (rink.ice, rink.skaters[0], cells_of(rink, "LDLLULDDRRDDRRULURURDDD"))
  expect search_route(ice, skater, 0, [skater] + plan) == SearchedRoute { route: plan, limit: 23 }

  quick = SearchedRoute { route: survival_route(ice, skater), limit: 23 }
  expect quick.route.size == 16
  expect search_route(ice, skater, 0, [skater, skater] + plan) == quick
  expect search_route(ice, skater, 0, [skater]) == quick
  expect search_route(ice, skater, 0, [plan[0], skater] + plan[1..]) == quick
}

test "a plan that stops with a move left is finished, unless the quick route is longer" {
  rink = Rink<6, 5>.parse(poor_quick_route)
  route = with_plan(rink, 0, "LLLDRRRRRDDLLUL").route
  expect route.size == 21 and route[..15] == cells_of(rink, "LLLDRRRRRDDLLUL")
  expect with_plan(rink, 0, "LLLDRRRRRDDLLU") == with_plan(rink, 0, "")
}

test "the skater's own cell isn't a move, when a plan is compared with the quick route" {
  rink = Rink<6, 5>.parse(poor_quick_route)
  (ice, skater) = (rink.ice, rink.skaters[0])
  expect search_route(ice, skater, 0, [skater] + cells_of(rink, "LLLDRRRRRDDLLUL"))
    == answer(rink, "LLLDRRRRRDDLLULDLLDRR", 25)
  expect search_route(ice, skater, 0, [skater] + cells_of(rink, "LLLDRRRRRDDLLU"))
    == answer(rink, "RRDLLLDRDLLLDRR", 25)
}

test "a stuck skater's plan is ignored" {
  rink = Rink<3, 1>.parse("A#.")
  expect with_plan(rink, each(any_effort), "RR") == answer(rink, "", 0)
}

test "a stuck skater whose plan is just its own cell has an empty route" {
  rink = Rink<3, 1>.parse("A#.")
  found = search_route(rink.ice, rink.skaters[0], each(0, standard_effort), rink.skaters)
  expect found == answer(rink, "", 0) and found.is_known_longest()
}

// The first skater's searched route, and that route cut short, with a stray cell in it, with more
// after its end, and with the skater's own cell in front. The stray cell may be off the rink.
fn plans_for<width, height>(rink: Rink<width, height>, seed: u64) -> List<List<Cell>> {
  var rng = random.new(seed)
  route = search_route(rink.ice, rink.skaters[0], rng.below(60)).route
  at = route.size - min(route.size, rng.below(8))
  stray = Cell { x: rng.below(width + 2) - 1, y: rng.below(height + 2) - 1 }
  [
    route,
    copy route[..at],
    route[..at] + [stray] + route[at..],
    route + route.reversed(),
    [rink.skaters[0]] + route,
  ]
}

fn expect_head_start<width, height>(rink: Rink<width, height>, seed: u64) {
  (ice, skater) = (rink.ice, rink.skaters[0])
  quick = survival_route(ice, skater)
  for plan in plans_for(rink, seed) {
    legal = plain.counted_part(Set.of(ice.list()), skater, plan)
    first = search_route(ice, skater, 0, plan)
    expect first.limit == survival_bound(ice, skater)
    if quick.size > legal.size {
      expect first.route == quick
    } else {
      expect first.route.first_items(legal.size) == legal
    }

    var before = first
    for effort in [0, 1, 3, 10] {
      found = search_route(ice, skater, effort, plan)
      expect_whole_route(rink, found.route)
      expect before.route.size <= found.route.size <= found.limit <= before.limit
      expect found.route.size > first.route.size or found.route == first.route
      before = found
    }
  }
}

test "whatever the plan, the route is legal, and only changes for a longer one" (seed: u64) {
  set_time_limit(120s)
  expect_head_start(samples.scattered<1, 6>(seed, 1), seed)
  expect_head_start(samples.scattered<7, 7>(seed, 1), seed)
  expect_head_start(samples.scattered<10, 10>(seed, 1), seed)
  expect_head_start(samples.joined_rooms<15, 15>(seed, 6, 4), seed)
}

test "whatever the plan, enough effort finds the longest route" (seed: u64) {
  set_time_limit(120s)
  rink = samples.scattered<5, 5>(seed, 1)
  longest = plain.longest_route(Set.of(rink.ice.list()), rink.skaters[0])
  for plan in plans_for(rink, seed) {
    found = search_route(rink.ice, rink.skaters[0], Int.max_value(), plan)
    expect (found.route.size, found.limit) == (longest, longest)
  }
}

fn expect_no_harm<width, height>(rink: Rink<width, height>, seed: u64) {
  plans = plans_for(rink, seed)
  for effort in [0, 1, 2, 3, 4, 6, 9, 15, 40] {
    unplanned = search_route(rink.ice, rink.skaters[0], effort)
    for plan in plans[..2] {
      found = search_route(rink.ice, rink.skaters[0], effort, plan)
      expect found.route.size >= unplanned.route.size and found.limit <= unplanned.limit
    }
  }
}

test "a plan never gives a shorter route or a higher limit" (seed: u64) {
  set_time_limit(120s)
  expect_no_harm(samples.scattered<7, 7>(seed, 1), seed)
  expect_no_harm(samples.scattered<10, 10>(seed, 1), seed)
  expect_no_harm(samples.after_cracked_duel<15, 15>(seed), seed)
}

fn expect_same_with_swapped_plan<width, height>(rink: Rink<width, height>, seed: u64) {
  swap = samples.swapped(rink)
  for plan in plans_for(rink, seed) {
    for effort in [0, 1, 5] {
      found = search_route(rink.ice, rink.skaters[0], effort, plan)
      other = search_route(swap.ice, swap.skaters[0], effort, plan.map(cell => cell.swapped()))
      expect (other.route.size, other.limit) == (found.route.size, found.limit)
    }
  }
}

test "a rink and its swap get the same length and limit, if the plan is swapped too" (seed: u64) {
  set_time_limit(120s)
  expect_same_with_swapped_plan(samples.scattered<6, 5>(seed, 1), seed)
  expect_same_with_swapped_plan(samples.scattered<10, 10>(seed, 1), seed)
}

// Searches before each move, with the efforts in rotation, and returns each turn's answer. The last
// has an empty route. `taken_off` is how many moves it takes off a route before it hands it back.
fn skate_out<width, height>(
  rink: Rink<width, height>,
  efforts: [Int],
  taken_off: Size = 1,
) -> List<SearchedRoute> {
  var ice = copy rink.ice, here = rink.skaters[0], plan = List<Cell>()
  var answers = List<SearchedRoute>()
  loop {
    found = search_route(ice, here, efforts[answers.size % efforts.size], plan)
    answers.push(found)
    ice.remove(here)
    here = found.route.first() else return answers
    plan = copy found.route[taken_off..]
  }
}

test "a bot that hands back the rest of its route gains moves, even at effort 0" {
  rink = Rink<6, 5>.parse("..#..A\n......\n......\n.#....\n##....")
  answers = skate_out(rink, [0])
  expect answers.filter_map(found => found.route.first())
    == cells_of(rink, "LLDLLULDDRRDDRRULURURDDD")
  expect answers.last() == answer(rink, "", 0)
}

test "a bot that forgets to take its move off the route makes the same moves" {
  rink = Rink<6, 5>.parse("..#..A\n......\n......\n.#....\n##....")
  expect skate_out(rink, [0], taken_off: 0).filter_map(found => found.route.first())
    == cells_of(rink, "LLDLLULDDRRDDRRULURURDDD")
}

fn expect_promises_kept<width, height>(rink: Rink<width, height>, efforts: [Int]) {
  answers = skate_out(rink, efforts)
  for turn, found in answers {
    expect found.route.size <= answers.size - 1 - turn <= found.limit
  }
}

test "a bot that hands back the rest makes as many moves as any route promised" (seed: u64) {
  set_time_limit(120s)
  var rng = random.new(seed)
  efforts = List.filled_by(7, _ => [0, 0, 1, 2, 20][rng.below(5)])
  expect_promises_kept(samples.scattered<10, 10>(seed, 1), efforts)
  expect_promises_kept(samples.joined_rooms<15, 15>(seed, 6, 4), efforts)
}

test "two bots can pass their plans on every turn of a duel" (seed: u64) {
  set_time_limit(120s)
  var rink = samples.scattered<10, 10>(seed, 2), plans: List<List<Cell>> = [[], []]
  loop {
    rink.ice = rink.ice.difference(Cells<10, 10>.of(rink.skaters))
    for index in 0..2 {
      skater = rink.skaters[index]
      route = search_route(rink.ice, skater, index, plans[index]).route
      expect_whole_route(Rink { ice: rink.ice, skaters: [skater] }, route)
      expect route.size >= plain.legal_part(Set.of(rink.ice.list()), skater, plans[index]).size
      rink.skaters[index] = route.first() else return
      plans[index] = copy route[1..]
    }
  }
}
