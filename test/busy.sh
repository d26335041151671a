#!/bin/sh
# The health check passes all through a long issue, while more writes wait than there are connections.
set -e
. "$(dirname "$0")/support/server.sh"
. "$(dirname "$0")/support/callers.sh"
open_embassy 1000000

bundles=${BUNDLES:-5000}
add_bundles 1 "$bundles"

issue() { call "$admin" POST /batches '{"target_bytes":1}' || true; touch ../issued; }
register() { status "$health" PUT "/bundles/health/late-$1" "$one_byte"; }

start_callers 1 issue
sleep 0.3
start_callers 20 register

while
  expect "$(curl -sS -m 10 "$URL/healthz")" ok
  [ ! -e issued ]
do sleep 0.1; done

wait_for_callers
expect "$(replies issue | jq '.batches | length')" "$bundles"
expect "$(replies register | sort -u)" 204
