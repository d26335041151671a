#!/bin/sh
# Two copies of the server share a database, while many callers register and send at once.
set -e
. "$(dirname "$0")/support/server.sh"
. "$(dirname "$0")/support/callers.sh"
open_embassy 125
start_server $((PORT + 1))

# at_once FUNCTION prints what 16 callers get, half of them from each copy.
at_once() { start_callers 16 "$1"; wait_for_callers; replies "$1"; }

# Each caller's ten bundles form a circle, and its service needs one of them.
register() {
  for n in $(seq 0 9); do
    status "$health" PUT "/bundles/health/b$1-$n" "{\"bytes\":1,\"refers_to\":[\"health/b$1-$(((n + 1) % 10))\"]}"
  done
  status "$admin" PUT "/services/s$1" "{\"needs\":[\"health/b$1-0\"]}"
}
send() { call "$admin" POST /batches '{"target_bytes":3}' | jq '.batches[]'; }
confirm() { status "$embassy" POST "/batches/$((($1 - 1) % 12 + 1))/confirm"; }

expect "$(at_once register | sort -u)" 204
expect "$(at_once send | sort -n)" "$(seq 12)"
expect "$(call "$admin" GET /batches | jq -c '[.items[].bytes] | unique')" "[10]"
expect "$(at_once confirm | sort -u)" 204
expect "$(call "$admin" GET /recovery | jq -c '[.services[].is_recoverable] | indices(true)')" \
  "$(jq -cn '[range(12)]')"
