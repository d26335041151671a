#!/bin/sh
# time_a_rollout.sh target=N bundles=N months=N per_batch=N times the issue of 49,000 more bundles after
# that pilot.
set -e
export "$@"
. "$(dirname "$0")/../../test/support/server.sh"
. "$(dirname "$0")/../../test/support/history.sh"
open_embassy 1000000

add_bundles 1 "$bundles"
add_history bundles="$bundles" months="$months" per_batch="$per_batch" status=removed
add_bundles 1001 50000
sql "vacuum analyze"

expect "$(status "$admin" POST /batches "{\"target_bytes\":$target}")" 200
echo issue "$(seconds_taken)"
