#!/bin/sh
# Times writes at full size, after a history and on a new database. None may take over twice as long,
# give or take 5 ms. Run it on a quiet machine.
set -e
. "$(dirname "$0")/support/alone.sh"

timed() { alone "$top/slow/support/$@" 2> "$top/tmp/age.log"; }

# compare NEW OLD
compare() {
  printf '%s\n%s\n' "$1" "$2" | awk '
    $1 == "ready" { next }
    $1 in new { print $1, new[$1], $2; if ($2 > 2 * new[$1] + 0.005) is_slower = 1; compared++ }
    { new[$1] = $2; lines++ }
    END { exit is_slower || !compared || compared * 2 != lines }'
}

for target in 1000 1; do
  echo "Three years of 24,000 bundles, with a target of $target"
  compare "$(timed month.sh 0 $target)" "$(timed month.sh 36 $target)"

  new=$(timed rollout.sh $target 3 0 3)
  for pilot in "3 24 3" "1 1000 1" "3 365 3" "1000 1 1000"; do
    echo "49,000 bundles with a target of $target, after the pilot $pilot"
    compare "$new" "$(timed rollout.sh $target $pilot)"
  done
done
