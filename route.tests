import ./checks { expect_whole_route }
import ./plain
import ./samples { cells_of }
import ./test/drawings { few_lanes, poor_quick_route, two_rooms }
import ./walked

fn check_quick_route<width, height>(rink: Rink<width, height>) {
  expect_whole_route(rink, survival_route(rink.ice, rink.skaters[0]))
}

test "a route is legal and never revisits a cell" (seed: u64) {
  check_quick_route(samples.scattered<1, 6>(seed, 1))
  check_quick_route(samples.scattered<6, 1>(seed, 1))
  check_quick_route(samples.scattered<7, 7>(seed, 1))
  check_quick_route(samples.scattered<40, 17>(seed, 1))
  check_quick_route(samples.after_duel<30, 20>(seed))
}

test "a route is legal on large rinks, and through many rooms" (seed: u64) {
  set_time_limit(120s)
  check_quick_route(samples.scattered<70, 40>(seed, 1))
  check_quick_route(samples.joined_rooms<15, 15>(seed, 12, 4))
  check_quick_route(samples.joined_rooms<130, 70>(seed, 16, 10))
}

test "a route is legal on any rink of 4 by 3" {
  for pattern in 0..1 << 12 {
    ice = samples.patterned<4, 3>(pattern)
    for skater in ice.list() { check_quick_route(Rink { ice, skaters: [skater] }) }
  }
}

test "it picks a room over a larger maze of dead ends" {
  rink = Rink<10, 3>.parse("""
    .#.#.##...
    ......A...
    .#.#.##...
    """)
  route = survival_route(rink.ice, rink.skaters[0])
  expect route.size == 8 and route.all(cell => cell.x > 6)
}

test "after a duel, routes come close to the bound" {
  var moves = 0, bounds = 0
  for seed in 0..200 {
    rink = samples.after_duel<30, 20>(u64(seed))
    moves += survival_route(rink.ice, rink.skaters[0]).size
    bounds += survival_bound(rink.ice, rink.skaters[0])
  }

  expect 100 * moves >= 99 * bounds
}

test "among scattered cracks, routes stay near the bound" {
  var moves = 0, bounds = 0
  for seed in 0..200 {
    rink = samples.scattered<30, 20>(u64(seed), 1)
    moves += survival_route(rink.ice, rink.skaters[0]).size
    bounds += survival_bound(rink.ice, rink.skaters[0])
  }

  expect 100 * moves >= 92 * bounds
}

test "on small rinks, routes come close to the longest" {
  var moves = 0, longest = 0
  for seed in 0..200 {
    rink = samples.scattered<5, 5>(u64(seed), 1)
    moves += survival_route(rink.ice, rink.skaters[0]).size
    longest += plain.longest_route(Set.of(rink.ice.list()), rink.skaters[0])
  }

  expect 100 * moves >= 99 * longest
}

test "it goes the long way around an island" {
  rink = Rink<5, 3>.parse(".....\n.###.\n.....")
  for skater in rink.ice.list() { expect survival_route(rink.ice, skater).size == 11 }
}

fn route_of<width, height>(rink: Rink<width, height>) -> List<Cell> {
  survival_route(rink.ice, rink.skaters[0])
}

fn expect_moves_both_ways<width, height>(rink: Rink<width, height>, moves: Int) {
  expect route_of(rink).size == moves
  expect route_of(samples.swapped(rink)).size == moves
}

test "it takes lanes as well whether they're upright or level" {
  upright = samples.upright_lanes<30, 20>()
  expect survival_bound(upright.ice, upright.skaters[0]) == 328
  expect_moves_both_ways(upright, 314)

  level = samples.swapped(samples.upright_lanes<20, 30>())
  expect survival_bound(level.ice, level.skaters[0]) == 318
  expect_moves_both_ways(level, 309)
}

test "it finds the longest route through a few lanes, though the bound is higher" {
  rink = Rink<9, 6>.parse(few_lanes)
  expect survival_bound(rink.ice, rink.skaters[0]) == 37
  expect plain.longest_route(Set.of(rink.ice.list()), rink.skaters[0]) == 34
  expect_moves_both_ways(rink, 34)
}

test "it meets the bound among a few cracks, whichever way they lie" {
  rink = Rink<6, 5>.parse("......\n..A#..\n......\n.#...#\n......")
  expect survival_bound(rink.ice, rink.skaters[0]) == 24
  expect_moves_both_ways(rink, 24)
}

test "a rink's swap gets as long a route as the rink does" {
  rink = Rink<6, 5>.parse(".#....\n.A....\n..#...\n..#..#\n......")
  expect samples.swapped(rink) == Rink<5, 6>.parse(".....\n#A...\n..##.\n.....\n.....\n...#.")
  expect route_of(rink)[..2] == [Cell { x: 2, y: 1 }, Cell { x: 2, y: 0 }]
  expect_moves_both_ways(rink, 24)
}

test "a mirror image may get a route of another length" {
  expect route_of(Rink<6, 5>.parse(poor_quick_route)).size == 15

  mirrored = Rink<6, 5>.parse("..A...\n......\n.#..##\n......\n..#...")
  expect route_of(mirrored) == cells_of(mirrored, "RRRDLLDLULULDDDDRURRDRURD")
  expect survival_bound(mirrored.ice, mirrored.skaters[0]) == 25
}

test "where neither way gains, the route is the one for the rink as it lies" {
  ring = route_of(Rink<5, 3>.parse("A....\n.###.\n....."))
  expect ring.size == 11 and ring[0] == Cell { x: 1, y: 0 }

  rink = Rink<7, 3>.parse(two_rooms)
  route = route_of(rink)
  expect route.size == 14 and rink.skaters[0].direction_to(route[0]) == :down
}

test "a stuck skater has an empty route either way" {
  expect_moves_both_ways(Rink<3, 1>.parse("A#."), 0)
}

fn expect_swap_keeps_length<width, height>(rink: Rink<width, height>) {
  expect route_of(samples.swapped(rink)).size == route_of(rink).size
}

test "swapping rows and columns never changes a route's length" (seed: u64) {
  expect_swap_keeps_length(samples.scattered<1, 6>(seed, 1))
  expect_swap_keeps_length(samples.scattered<6, 5>(seed, 1))
  expect_swap_keeps_length(samples.scattered<7, 7>(seed, 1))
  expect_swap_keeps_length(samples.scattered<70, 3>(seed, 1))
  expect_swap_keeps_length(samples.after_duel<30, 20>(seed))
  expect_swap_keeps_length(samples.joined_rooms<70, 40>(seed, 8, 6))
}

fn compare_route<width, height>(rink: Rink<width, height>) {
  skater = rink.skaters[0]
  expect survival_route(rink.ice, skater) == walked.survival_route(Set.of(rink.ice.list()), skater)
}

test "the route is the one that the plain version finds" (seed: u64) {
  compare_route(samples.scattered<1, 6>(seed, 1))
  compare_route(samples.scattered<7, 7>(seed, 1))
  compare_route(samples.scattered<30, 20>(seed, 1))
  compare_route(samples.after_duel<30, 20>(seed))
}

fn route_with_work<width, height>(rink: Rink<width, height>, work: Int) -> List<Cell> {
  make_pass(Grid.new(rink.ice), rink.skaters[0], work).route
}

fn compare_hurried_routes<width, height>(rink: Rink<width, height>) {
  for work in [0, 10, 40, 100, 400, 1000] {
    route = route_with_work(rink, work)
    expect_whole_route(rink, route)
    expect route == walked.route_as_it_lies(Set.of(rink.ice.list()), rink.skaters[0], work)
  }
}

test "wherever the work runs out, the route is legal and has no move left" (seed: u64) {
  set_time_limit(120s)
  compare_hurried_routes(samples.scattered<7, 7>(seed, 1))
  compare_hurried_routes(samples.scattered<20, 15>(seed, 1))
  compare_hurried_routes(samples.joined_rooms<15, 15>(seed, 6, 4))
}

test "with no work at all, a route is legal on any rink of 4 by 3" {
  for pattern in 0..1 << 12 {
    ice = samples.patterned<4, 3>(pattern)
    for skater in ice.list() {
      rink = Rink { ice, skaters: [skater] }
      expect_whole_route(rink, route_with_work(rink, 0))
    }
  }
}

test "work only runs out on a rink of up to 257 by 257" {
  expect work_per_pass(each(1, 257), each(1, 257)) == 32_000_000
  expect work_per_pass(258, 6) == Int.max_value() and work_per_pass(9, 258) == Int.max_value()
}

fn expect_work_decides<width, height>() {
  rink = Rink<width, height>.parse(few_lanes)
  unhurried = route_with_work(Rink<257, 6>.parse(few_lanes), Int.max_value())
  expect route_with_work(rink, work_per_pass(width, height)) == unhurried
  expect route_with_work(rink, 0).size < unhurried.size
}

test "a pass keeps to the work that it's given, whatever the rink's size" {
  expect_work_decides<257, 6>()
  expect_work_decides<258, 6>()
  expect_work_decides<9, 258>()
}
