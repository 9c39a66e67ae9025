import random

fn random_cells(width: Int, height: Int, edit rng: random.Rng) -> List<Cell> {
  List.filled_by(rng.below(150), _ => Cell { x: rng.below(width), y: rng.below(height) })
}

fn expect_same<width, height>(set: Cells<width, height>, model: Set<Cell>) {
  expect set.list() == model.keys().sorted_by(cell => (cell.y, cell.x))
  expect set.count() == model.size and set.is_empty() == model.is_empty()
  for y in -1..=height {
    for x in -1..=width { expect set.has(Cell { x, y }) == model.has(Cell { x, y }) }
  }
}

fn compare_with_set<width, height>(seed: u64) {
  var rng = random.new(seed)
  first = random_cells(width, height, edit rng)
  second = random_cells(width, height, edit rng)
  var ours = Cells<width, height>.of(first)
  theirs = Cells<width, height>.of(second)
  expect_same(ours.union(theirs), Set.of(first).union(Set.of(second)))
  expect_same(ours.intersection(theirs), Set.of(first).intersection(Set.of(second)))
  expect_same(ours.difference(theirs), Set.of(first).difference(Set.of(second)))

  for cell in second { ours.remove(cell) }
  expect_same(ours, Set.of(first).difference(Set.of(second)))
}

test "it behaves like the built-in Set, on both sides of a strip's and a block's edge" (seed: u64) {
  compare_with_set<1, 1>(seed)
  compare_with_set<32, 8>(seed)
  compare_with_set<33, 9>(seed)
  compare_with_set<65, 17>(seed)
  compare_with_set<64, 32>(seed)
  compare_with_set<3, 65>(seed)
}

test "a full rink has no cell beyond its edges" {
  expect Cells<33, 9>.full().count() == 33 * 9
  expect Cells<0, 0>.full().is_empty()
}

test "removing a cell that's off the rink changes nothing" {
  var ice = Cells<3, 3>.full()
  ice.remove(Cell { x: each(-1, 3, Int.max_value()), y: each(0, Int.min_value()) })
  expect ice == Cells<3, 3>.full()
}
