const any_effort = [0, 1, 10, standard_effort, Int.max_value()]

const one_good_route = "..#.A#\n......\n......\n.#....\n##...."
const poor_quick_route = "...A..\n......\n##..#.\n......\n...#.."
const joined_lanes = "A........\n.#.#.#.#.\n.#.#.#.#.\n.#.#.#.#.\n.#.#.#.#.\n........."

table way_of(letter: Char) -> Direction {
  'U'  => :up
  'D'  => :down
  'L'  => :left
  else => :right
}

// The cells that these moves lead to, from the first skater's.
fn cells_of<width, height>(rink: Rink<width, height>, moves: Str) -> List<Cell> {
  var here = rink.skaters[0], cells = List<Cell>()
  for letter in moves.chars {
    here = here.step(way_of(letter))
    cells.push(here)
  }

  cells
}

fn with_plan<width, height>(
  rink: Rink<width, height>,
  effort: Effort,
  moves: Str,
) -> SearchedRoute {
  search_route(rink.ice, rink.skaters[0], effort, cells_of(rink, moves))
}

fn answer<width, height>(rink: Rink<width, height>, moves: Str, limit: Int) -> SearchedRoute {
  SearchedRoute { route: cells_of(rink, moves), limit }
}

test "a plan that meets the bound is the answer at every effort" {
  rink = Rink<6, 5>.parse(one_good_route)
  unplanned = search_route(rink.ice, rink.skaters[0], 0)
  expect (unplanned.route.size, unplanned.limit) == (16, 23)

  plan = "LDLLULDDRRDDRRULURURDDD"
  found = with_plan(rink, each(any_effort), plan)
  expect found == answer(rink, plan, 23) and found.is_known_longest()
}

test "an empty plan gives the answer from before there were plans" {
  rink = Rink<6, 5>.parse(poor_quick_route)
  expect with_plan(rink, 0, "") == answer(rink, "RRDLLLDRDLLLDRR", 25)
  expect with_plan(rink, standard_effort, "") == answer(rink, "LLLDRRDRURURDDDDLULLDLULD", 25)
}

test "a plan gives way to a quick route that's longer" {
  rink = Rink<6, 5>.parse(poor_quick_route)
  expect with_plan(rink, 0, "RRDLLLDRDRRU").route == survival_route(rink.ice, rink.skaters[0])
}

test "the search begins from a longer plan, and goes on to beat it" {
  (rink, plan) = (Rink<6, 5>.parse(poor_quick_route), "LLLDRRRRRDDLLULDLDLU")
  expect with_plan(rink, 0, plan) == answer(rink, plan, 25)
  expect not with_plan(rink, 0, plan).is_known_longest()

  found = with_plan(rink, standard_effort, plan)
  expect (found.route.size, found.limit, found.is_known_longest()) == (25, 25, true)
}

test "a plan wins a tie with the quick route" {
  rink = Rink<2, 2>.parse("A.\n..")
  expect survival_route(rink.ice, rink.skaters[0]) == cells_of(rink, "RDL")
  expect with_plan(rink, each(any_effort), "DRU") == answer(rink, "DRU", 3)
}

test "the search keeps a plan that it can only equal" {
  (rink, plan) = (Rink<9, 6>.parse(joined_lanes), "DDDDDRRUUUUURRDDDDDRRRRUUUUULLDDDD")
  expect with_plan(rink, 0, plan) == answer(rink, plan, 37)
  expect with_plan(rink, standard_effort, plan) == answer(rink, plan, 34)
  expect with_plan(rink, standard_effort, plan).is_known_longest()
}

test "a plan counts up to a move off the rink, onto a crack or back onto itself" {
  (rink, plan) = (Rink<6, 5>.parse(poor_quick_route), "LLLDRRRRRDDLLULDLDLU")
  expect with_plan(rink, 0, plan + each("LR", "UUU", "DRR")) == answer(rink, plan, 25)
}

test "a plan counts up to a jump, however far" {
  (rink, moves) = (Rink<6, 5>.parse(poor_quick_route), "LLLDRRRRRDDLLULDLDLU")
  far = Cell { x: each(4, Int.min_value(), Int.max_value()), y: 0 }
  expect search_route(rink.ice, rink.skaters[0], 0, cells_of(rink, moves) + [far])
    == answer(rink, moves, 25)
}

test "a plan can't use the skater's own cell, even if the ice has it" {
  var rink = Rink<2, 2>.parse("A.\n..")
  rink.ice.add(rink.skaters[0])
  expect with_plan(rink, 0, "DRUL") == answer(rink, "DRU", 3)
  expect search_route(rink.ice, rink.skaters[0], 0, rink.skaters + cells_of(rink, "DRU"))
    == answer(rink, "RDL", 3)
}

test "a plan that stops with a move left is finished, unless the quick route is longer" {
  rink = Rink<6, 5>.parse(poor_quick_route)
  route = with_plan(rink, 0, "LLLDRRRRRDDLLUL").route
  expect route.size == 21 and route[..15] == cells_of(rink, "LLLDRRRRRDDLLUL")
  expect with_plan(rink, 0, "LLLDRRRRRDDLLU") == with_plan(rink, 0, "")
}

test "a stuck skater's plan is ignored" {
  rink = Rink<3, 1>.parse("A#.")
  expect with_plan(rink, each(any_effort), "RR") == answer(rink, "", 0)
}
