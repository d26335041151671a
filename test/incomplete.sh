#!/bin/sh
# Calls the costly routes with the largest sizes, and an unregistered bundle for most references.
set -e
. "$(dirname "$0")/support/server.sh"
open_embassy 0
. "$(dirname "$0")/support/full_quotas.sh"

sql "
  update bundle set bytes = 100000000000000, refers_to = array(
    select named(right(name, 5)::int * 5 + 100000 + m) from generate_series(1, 3) m)
    || named(right(name, 5)::int % 50000 + 1)"
longest=$(jq -cn --arg name "$ministry" \
  '{bytes: 100000000000000, refers_to: [range(1; 1001) | "\($name)/\("0" * 40 + tostring | .[-40:])"]}')
expect "$(status "$owner" PUT "/bundles/$(bundle 1)" "$longest")" 204
expect "$(call "$admin" GET /plan | jq -c '.services[0] | [.outcome, .needed_bytes == 5e18]')" '["incomplete",true]'
expect "$(call "$admin" GET /recovery/s1 | jq '.bundles | length')" 199997
expect "$(call "$admin" POST /batches '{"target_bytes":1}' | jq -c .batches)" "[]"
expect "$(call "$admin" GET /stranded)" '{"stranded":[],"missing":[]}'
