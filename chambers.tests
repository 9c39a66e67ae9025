import ./plain
import ./samples
import ./test/drawings { two_rooms }
import ./walked

fn marked_chokepoints<width, height>(drawing: Str) -> Text {
  rink = Rink<width, height>.parse(drawing)
  found = chokepoints(rink.ice, rink.skaters[0])
  rink.draw(cell => if found.has(cell) { '!' } else { '.' })
}

test "a doorway is a chokepoint, unless there's another way around" {
  expect marked_chokepoints<5, 3>("A.#..\n.....\n..#..") == "A.#..\n.!!!.\n..#.."
  expect marked_chokepoints<5, 3>("A....\n..#..\n.....") == "A....\n..#..\n....."
}

test "a skater with nowhere to go has no chambers" {
  rink = Rink<3, 1>.parse("A#.")
  expect chambers(rink.ice, rink.skaters[0]).is_empty()
}

test "each chamber comes after the one that leads to it" {
  rink = Rink<7, 3>.parse(two_rooms)
  found = chambers(rink.ice, rink.skaters[0])
  expect found.map(chamber => (chamber.entrance.x, chamber.entrance.y))
    == [(0, 0), (2, 1), (3, 1), (4, 1), (5, 0), (5, 2)]
  expect found.map(chamber => chamber.cells.size) == [8, 1, 1, 5, 1, 1]
}

fn compare_chambers<width, height>(rink: Rink<width, height>) {
  (ice, skater) = (Set.of(rink.ice.list()), rink.skaters[0])
  gates = plain.gates(ice, skater).values().flat_map(before => before)
  expect Set.of(chokepoints(rink.ice, skater).list()) == Set.of(gates)

  found = chambers(rink.ice, skater)
  expected = plain.chambers(ice, skater)
  expect found.size == expected.size

  var seen = Set.of([skater])
  for chamber in found {
    expect expected.has((chamber.entrance, Set.of(chamber.cells)))
    expect seen.has(chamber.entrance)
    for cell in chamber.cells {
      expect not seen.has(cell)
      seen.add(cell)
    }
  }
}

test "chokepoints and chambers are the ones found by cracking each cell in turn" (seed: u64) {
  compare_chambers(samples.scattered<7, 6>(seed, 1))
  compare_chambers(samples.scattered<1, 5>(seed, 1))
  compare_chambers(samples.scattered<34, 2>(seed, 1))
  compare_chambers(samples.joined_rooms<15, 15>(seed, 6, 4))
}

fn compare_order<width, height>(rink: Rink<width, height>) {
  skater = rink.skaters[0]
  expected = walked.chambers(Set.of(rink.ice.list()), skater)
  expect chambers(rink.ice, skater) == expected

  entrances = expected.map(chamber => chamber.entrance).filter(cell => cell != skater)
  expect Set.of(chokepoints(rink.ice, skater).list()) == Set.of(entrances)
}

test "chambers and their cells come in the order of a plain walk" (seed: u64) {
  compare_order(samples.scattered<66, 9>(seed, 1))
  compare_order(samples.after_duel<30, 20>(seed))
  compare_order(samples.joined_rooms<130, 70>(seed, 16, 10))
}
