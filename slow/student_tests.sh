#!/bin/sh
# Adds the package to a new project, as a student would, and runs README.md's example and generated
# tests there.
set -eu

package=$(cd "$(dirname "$0")/.." && pwd)
project=$(mktemp -d)
trap 'rm -rf "$project"' EXIT

stet new "$project" tool empty > /dev/null
cd "$project"
stet add "$package" course/territory

# Prints README.md's block of code in this language.
readme_block() {
  sed -n '/^```'"$1"'$/,/^```$/p' "$package/README.md" | sed '/^```/d'
}

readme_block stet > src/main.stet
stet run src/main.stet > printed
readme_block text | diff - printed

# Stet makes a test's values field by field, which for a set would put cells off the rink. So it has
# to refuse, and tell the student to build the set from plain values.
cat > src/main.tests <<'TESTS'
import course/territory { Cell, Cells, Race, Rink }

test "generated ice" (ice: Cells<5, 4>) {
  expect territory.survival_bound(ice, Cell { x: 4, y: 3 }) < 5 * 4
}

test "generated rink" (rink: Rink<70, 40>) {
  expect rink.ice.list().all(cell => rink.ice.has(cell))
}

test "generated race" (race: Race<30, 20>) { expect race.tied.count() == race.tied.list().size }

type Crack = Int where 0 <= it < 5 * 4

test "ice built from generated cracks" (cracks: List<Crack>) {
  var ice = Cells<5, 4>.full()
  for crack in cracks { ice.remove(Cell { x: crack % 5, y: crack / 5 }) }
  expect territory.survival_bound(ice, Cell { x: 4, y: 3 }) < 5 * 4
}
TESTS

stet test --only "built from"

for kind in ice rink race; do
  stet test --only "generated $kind" > report 2>&1 || true
  if ! grep -q "not-tested: .test \"generated $kind\"" report; then
    cat report
    exit 1
  fi
done
