#!/bin/sh
# Three bundles are deposited 24 times, and then 49,000 more are issued at once. If Postgres planned
# that from its statistics on the small batches, it would run out of time.
set -e
. "$(dirname "$0")/support/server.sh"
open_embassy 1000000

add_bundles 1 3
for month in $(seq 24); do
  for n in $([ "$month" = 1 ] || seq 3); do
    expect "$(status "$health" POST "/bundles/health/$n/editions" "$one_byte")" 201
  done
  expect "$(call "$admin" POST /batches '{"target_bytes":1000}' | jq -c .batches)" "[$month]"
  expect "$(status "$embassy" POST "/batches/$month/confirm")" 204
  [ "$month" = 1 ] || expect "$(status "$embassy" POST "/batches/$((month - 1))/remove")" 204
done

add_bundles 4 49003
sql "vacuum analyze bundle, batch, cargo"  # as Postgres would have by now
expect "$(call "$admin" POST /batches '{"target_bytes":1000}' | jq -c .batches)" "$(jq -cn '[range(25; 74)]')"
expect "$(call "$admin" GET /plan | jq .selected_bytes)" 49003
