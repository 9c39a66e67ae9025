#!/bin/sh
# The analyses rely on a set having no bit off the rink. So code outside cells.stet mustn't be able
# to put one together from its fields. That's also what keeps Stet from generating one in a
# student's tests, which slow/student_tests.sh tries for real.
set -eu

mkdir -p tmp
trap 'rm -f tmp/forged.stet' EXIT
cat > tmp/forged.stet <<'PROGRAM'
import ../cells { Cells }

fn main() {
  ice = Cells<5, 4>.full()
  Console.print("{Cells<5, 4> { corners: ice.corners }.count()}")
}
PROGRAM

if report=$(stet check tmp/forged.stet 2>&1); then
  echo "a set was built from its fields outside cells.stet"
  exit 1
fi

echo "$report" | grep -q 'error: private-field' || { echo "$report"; exit 1; }
