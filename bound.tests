import ./plain
import ./samples
import ./walked

fn bound_of(drawing: Str) -> Int {
  rink = Rink<9, 5>.parse(drawing)
  survival_bound(rink.ice, rink.skaters[0])
}

test "only one branch of a fork counts" {
  expect bound_of("A") == 0
  expect bound_of("..A...") == 3
  expect bound_of("##A\n......") == 4
}

test "the scarcer color limits a room" {
  expect bound_of("A..\n...\n...") == 8
  expect bound_of(".A.\n...\n...") == 7
}

test "the color of a room's exit limits it too" {
  expect bound_of("A....\n..###") == 6
  expect bound_of("A.###\n.....") == 5
}

test "the bound is never below a legal route, on any rink of 4 by 3" {
  set_time_limit(120s)
  for pattern in 0..1 << 12 {
    ice = samples.patterned<4, 3>(pattern)
    for skater in ice.list() {
      expect survival_bound(ice, skater) >= plain.longest_route(Set.of(ice.list()), skater)
    }
  }
}

fn compare_with_longest<width, height>(rink: Rink<width, height>) {
  skater = rink.skaters[0]
  longest = plain.longest_route(Set.of(rink.ice.list()), skater)
  expect longest <= survival_bound(rink.ice, skater) <= reachable(rink.ice, skater).count()
}

test "the bound is never below a legal route, on larger rinks" (seed: u64) {
  compare_with_longest(samples.scattered<5, 5>(seed, 1))
  compare_with_longest(samples.scattered<8, 3>(seed, 1))
}

test "the bound is never below a legal route through several rooms" (seed: u64) {
  set_time_limit(120s)
  compare_with_longest(samples.joined_rooms<15, 15>(seed, 4, 3))
  compare_with_longest(samples.joined_rooms<15, 15>(seed, 8, 2))
}

fn compare_bound<width, height>(rink: Rink<width, height>) {
  skater = rink.skaters[0]
  expected = plain.survival_bound(plain.chambers(Set.of(rink.ice.list()), skater), skater)
  expect survival_bound(rink.ice, skater) == expected
}

test "the bound is as tight as chambers and parity can make it" (seed: u64) {
  compare_bound(samples.scattered<9, 7>(seed, 1))
  compare_bound(samples.scattered<34, 2>(seed, 1))
  compare_bound(samples.joined_rooms<15, 15>(seed, 6, 4))
}

fn compare_with_walk<width, height>(rink: Rink<width, height>) {
  skater = rink.skaters[0]
  expect survival_bound(rink.ice, skater) == walked.survival_bound(Set.of(rink.ice.list()), skater)
}

test "on rinks of a real size, the bound is the one that a plain walk finds" (seed: u64) {
  compare_with_walk(samples.scattered<15, 15>(seed, 1))
  compare_with_walk(samples.scattered<66, 9>(seed, 1))
  compare_with_walk(samples.scattered<12, 50>(seed, 1))
  compare_with_walk(samples.scattered<7, 70>(seed, 1))
  compare_with_walk(samples.scattered<70, 40>(seed, 1))
  compare_with_walk(samples.after_duel<30, 20>(seed))
  compare_with_walk(samples.after_cracked_duel<50, 50>(seed))
}

// `survival_bound` would hide a survey that gave up, so this calls the survey itself.
fn compare_survey<width, height>(rink: Rink<width, height>) {
  skater = rink.skaters[0]
  expected = walked.survival_bound(Set.of(rink.ice.list()), skater)
  expect survey.survival_bound(rink.ice, skater) == some(expected)
}

test "a survey answers for rooms and corridors, up to its largest rinks" (seed: u64) {
  set_time_limit(120s)
  compare_survey(samples.joined_rooms<15, 15>(seed, 12, 4))
  compare_survey(samples.joined_rooms<70, 40>(seed, 16, 7))
  compare_survey(samples.joined_rooms<128, 128>(seed, 16, 14))
  compare_survey(samples.joined_rooms<512, 32>(seed, 12, 20))
  compare_survey(samples.joined_rooms<64, 256>(seed, 12, 20))
}

test "a survey answers for the ice that a duel leaves" {
  set_time_limit(120s)
  seed = u64(each(0..20))
  compare_survey(samples.after_duel<30, 20>(seed))
  compare_survey(samples.after_duel<70, 40>(seed))
}

test "a survey answers for the whole of its largest rinks" {
  far_corner = Cell { x: 127, y: 127 }
  expect survey.survival_bound(Cells<128, 128>.full(), far_corner) == 128 * 128 - 1
  expect survey.survival_bound(Cells<512, 32>.full(), Cell { x: 511, y: 31 }) == 512 * 32 - 1
  expect survey.survival_bound(Cells<64, 256>.full(), Cell { x: 63, y: 255 }) == 64 * 256 - 1
}

test "the bound is the plain walk's on a rink that's too large for a survey" (seed: u64) {
  set_time_limit(120s)
  compare_with_walk(samples.joined_rooms<130, 70>(seed, 16, 10))
}

fn expect_fallback(is_intact: fn(Int, Int) -> Bool) {
  ice = Cells<50, 50>.of(Cells<50, 50>.full().list().filter(cell => is_intact(cell.x, cell.y)))
  skater = Cell { x: 0, y: 0 }
  expect survey.survival_bound(ice, skater) is none
  compare_with_walk(Rink { ice, skaters: [skater] })
}

test "ice with too many rooms, doors or junctions for a survey still gets its bound" {
  expect_fallback((x, y) => (x % 5 < 3 and y % 5 < 3) or x % 5 == 1 or y % 5 == 1)
  expect_fallback((x, y) => x < 2 or y % 7 < 2 or (x % 2 == 1 and y % 7 != 4))
  expect_fallback((x, y) => x % 4 == 0 or y % 2 == 0)
}
