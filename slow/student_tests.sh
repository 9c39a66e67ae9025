#!/bin/sh
# Adds the package to a new project, as a student would, and runs generated tests there.
#
# Stet makes a test's values field by field, which for a set would put cells off the rink. So it has
# to refuse, and tell the student to build the set from plain values.
set -eu

package=$(cd "$(dirname "$0")/.." && pwd)
project=$(mktemp -d)
trap 'rm -rf "$project"' EXIT

stet new "$project" tool empty > /dev/null
cd "$project"
stet add "$package" course/territory

cat > src/main.tests <<'TESTS'
import course/territory { Cell, Cells }

test "generated ice" (ice: Cells<5, 4>) {
  expect territory.survival_bound(ice, Cell { x: 4, y: 3 }) < 5 * 4
}
TESTS

stet test > report 2>&1 || true
if ! grep -q 'not-tested: `test "generated ice"' report; then
  cat report
  exit 1
fi
