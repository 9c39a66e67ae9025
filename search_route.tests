import ./checks { expect_whole_route }
import ./plain
import ./samples
import ./test/drawings { few_lanes, poor_quick_route }

const most_effort = Int.max_value()
const rising_efforts = [0, 1, 2, 3, 5, 10, 30]

fn searched<width, height>(rink: Rink<width, height>, effort: Effort) -> SearchedRoute {
  search_route(rink.ice, rink.skaters[0], effort)
}

// The route's length, the limit, and whether the route is known to be the longest.
fn numbers<width, height>(rink: Rink<width, height>, effort: Effort) -> (Int, Int, Bool) {
  found = searched(rink, effort)
  (found.route.size, found.limit, found.is_known_longest())
}

test "it finds the moves that the quick route gives away" {
  rink = Rink<6, 5>.parse(poor_quick_route)
  expect numbers(rink, 0) == (15, 25, false)
  expect numbers(rink, standard_effort) == (25, 25, true)
  expect numbers(samples.swapped(rink), 0) == (15, 25, false)
  expect numbers(samples.swapped(rink), standard_effort) == (25, 25, true)
}

test "it finds the longest route where the quick one has under half its moves" {
  rink = Rink<10, 10>.parse("""
    ....#.....
    .#..#.....
    ...#....#.
    #..A..#..#
    ...#..##..
    ..........
    #...#.....
    ...#..##.#
    ....#....#
    ##.##.##..
    """)
  expect numbers(rink, 0) == (26, 68, false)
  expect numbers(rink, standard_effort) == (66, 66, true)
}

test "it lowers the limit to a quick route that was already the longest" {
  rink = Rink<9, 6>.parse(few_lanes)
  expect numbers(rink, 0) == (34, 37, false)
  expect numbers(rink, standard_effort) == (34, 34, true)
  expect searched(rink, standard_effort).route == searched(rink, 0).route
}

test "a stuck skater's empty route is known to be the longest" {
  rink = Rink<3, 1>.parse("A#B")
  expect numbers(rink, each(0, 1, standard_effort, most_effort)) == (0, 0, true)
}

test "the skater's own cell counts as cracked" {
  var rink = Rink<6, 5>.parse(poor_quick_route)
  found = searched(rink, standard_effort)
  rink.ice.add(rink.skaters[0])
  expect searched(rink, standard_effort) == found
}

fn expect_steady_gains<width, height>(rink: Rink<width, height>, efforts: [Int]) {
  quick = survival_route(rink.ice, rink.skaters[0])
  var before = SearchedRoute { route: quick, limit: survival_bound(rink.ice, rink.skaters[0]) }
  expect searched(rink, 0) == before

  for effort in efforts {
    found = searched(rink, effort)
    expect_whole_route(rink, found.route)
    expect before.route.size <= found.route.size <= found.limit <= before.limit
    expect found.route.size > quick.size or found.route == quick
    before = found
  }
}

test "at each effort, the route is legal and the answer is no worse" (seed: u64) {
  set_time_limit(120s)
  expect_steady_gains(samples.scattered<1, 6>(seed, 1), rising_efforts)
  expect_steady_gains(samples.scattered<7, 7>(seed, 1), rising_efforts)
  expect_steady_gains(samples.scattered<10, 10>(seed, 1), rising_efforts)
  expect_steady_gains(samples.joined_rooms<15, 15>(seed, 6, 4), rising_efforts)
  expect_steady_gains(samples.after_duel<30, 20>(seed), rising_efforts)
}

test "through many lanes, more effort is never worse" {
  rink = samples.upright_lanes<30, 20>()
  expect numbers(rink, 0) == (314, 328, false)
  expect_steady_gains(rink, [1, 10, 100, standard_effort])
}

fn compare_with_longest<width, height>(rink: Rink<width, height>) {
  longest = plain.longest_route(Set.of(rink.ice.list()), rink.skaters[0])
  for effort in rising_efforts { expect searched(rink, effort).limit >= longest }
  expect numbers(rink, most_effort) == (longest, longest, true)
}

test "the limit is never below the longest route, and enough effort finds that" (seed: u64) {
  set_time_limit(120s)
  compare_with_longest(samples.scattered<5, 5>(seed, 1))
  compare_with_longest(samples.scattered<8, 3>(seed, 1))
  compare_with_longest(samples.joined_rooms<15, 15>(seed, 4, 3))
  compare_with_longest(samples.joined_rooms<15, 15>(seed, 8, 2))
}

test "the standard effort settles a rink of 6 by 5" (seed: u64) {
  expect searched(samples.scattered<6, 5>(seed, 1), standard_effort).is_known_longest()
}

fn expect_same_for_swap<width, height>(rink: Rink<width, height>, efforts: [Int]) {
  swap = samples.swapped(rink)
  for effort in efforts { expect numbers(swap, effort) == numbers(rink, effort) }
}

test "a rink and its swap get the same length and limit" (seed: u64) {
  set_time_limit(120s)
  expect_same_for_swap(samples.scattered<6, 5>(seed, 1), rising_efforts)
  expect_same_for_swap(samples.scattered<10, 10>(seed, 1), rising_efforts)
  expect_same_for_swap(samples.scattered<40, 4>(seed, 1), rising_efforts)
  expect_same_for_swap(samples.after_cracked_duel<15, 15>(seed), rising_efforts)
}

test "they do through many lanes too" {
  expect_same_for_swap(samples.upright_lanes<30, 20>(), [0, 1, 10, 100, standard_effort])
}

test "they do where just one crack tells them apart" {
  set_time_limit(120s)
  half = samples.scattered<9, 9>(u64(each(0..40)), 1)
  var ice = half.ice.union(samples.swapped(half).ice)
  ice.remove(Cell { x: 2, y: each(5, 8) })
  expect_same_for_swap(Rink { ice, skaters: [Cell { x: 4, y: 4 }] }, rising_efforts)
}

test "only the pocket matters, and not where it is or what's beyond it" (seed: u64) {
  set_time_limit(120s)
  rink = samples.scattered<9, 8>(seed, 1)
  pocket = reachable(rink.ice, rink.skaters[0]).list()
  ice = Cells<70, 12>.of(pocket.map(shifted) + [Cell { x: 0, y: 0 }])
  for effort in rising_efforts {
    found = searched(rink, effort)
    expect search_route(ice, shifted(rink.skaters[0]), effort)
      == SearchedRoute { route: found.route.map(shifted), limit: found.limit }
  }
}

fn shifted(cell: Cell) -> Cell { Cell { x: cell.x + 60, y: cell.y + 3 } }
