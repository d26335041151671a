#!/bin/sh
# rollout.sh TARGET BUNDLES MONTHS PER_BATCH times the issue of 49,000 more bundles after that pilot.
set -e
. "$(dirname "$0")/../../test/support/server.sh"
. "$(dirname "$0")/../../test/support/history.sh"
open_embassy 1000000

add_bundles 1 "$2"
add_history "$2" "$3" "$4" removed
add_bundles 1001 50000
sql "vacuum analyze"

expect "$(status "$admin" POST /batches "{\"target_bytes\":$1}")" 200
echo issue "$(cut -d ' ' -f 2 last | tr -d s)"
