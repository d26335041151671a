#!/bin/sh
# Times writes at full size, after a history and on a new database. None may take over twice as long,
# give or take 5 ms. Run it on a quiet machine.
set -e
. "$(dirname "$0")/support/alone.sh"

timed() { alone "$top/slow/support/$@" 2> "$top/tmp/time_taken.log"; }

# compare NEW OLD
compare() {
  printf '%s\n%s\n' "$1" "$2" | awk '
    $1 == "ready" { next }
    $1 in new { print $1, new[$1], $2; if ($2 > 2 * new[$1] + 0.005) is_slower = 1; compared++ }
    { new[$1] = $2; lines++ }
    END { exit is_slower || !compared || compared * 2 != lines }'
}

for target in 1000 1; do
  echo "Three years of 24,000 bundles, with a target of $target"
  compare "$(timed time_a_month.sh months=0 target=$target)" "$(timed time_a_month.sh months=36 target=$target)"

  new=$(timed time_a_rollout.sh target=$target bundles=3 months=0 per_batch=3)
  for pilot in \
    "bundles=3 months=24 per_batch=3" \
    "bundles=1 months=1000 per_batch=1" \
    "bundles=3 months=365 per_batch=3" \
    "bundles=1000 months=1 per_batch=1000"
  do
    echo "49,000 bundles with a target of $target, after the pilot $pilot"
    compare "$new" "$(timed time_a_rollout.sh target=$target $pilot)"
  done
done
