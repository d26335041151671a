#!/bin/sh
# Fills every quota with the longest names, and calls the costly routes.
set -e

# The first service needs 49,501 bundles. Each of the other 499 adds one, in a batch of its own.
per_batch=${BUNDLES_PER_BATCH:-10}
last_batch=$(((49501 + per_batch - 1) / per_batch + 499))
circle_batch=$((last_batch + 1))

. "$(dirname "$0")/support/server.sh"
open_embassy 0
. "$(dirname "$0")/support/full_quotas.sh"

refusal() { call "$@" | jq -r .error; }
expect "$(refusal "$owner" PUT "/bundles/$ministry/extra" "$one_byte")" \
  "There can be 50000 bundles at most."
expect "$(refusal "$admin" PUT /services/extra '{"needs":["a/b"]}')" \
  "There can be 500 services at most."
expect "$(refusal "$admin" PUT /services/s1 '{"needs":["a/b","a/c"]}')" \
  "There can be 250000 references at most."
expect "$(status "$admin" PUT /ranking "$(jq -cn '{services: [range(1; 501) | "s\(.)"]}')")" 204

expect "$(call "$admin" GET /plan | jq -c '[.selected_bytes == .capacity_bytes, (.bundles | length)]')" "[true,50000]"
order="{\"target_bytes\":$((per_batch * 20000000000))}"
expect "$(call "$admin" POST /batches "$order" | jq '.batches | length')" $last_batch
expect "$(status "$embassy" POST /batches/1/confirm)" 204
expect "$(call "$admin" GET /recovery/s500 | jq '.bundles | length')" 50000
expect "$(status "$owner" DELETE "/bundles/$(bundle 7)")" 409
expect "$(call "$admin" GET /batches | jq '.items | length')" 1000

# correct N REFERENCE… prints the refusal, if there is one.
correct() {
  path=/bundles/$(bundle "$1")
  shift
  refusal "$owner" PUT "$path" "$(described "$@")"
}
expect "$(correct 1 50000 50001)" "It would lead to a bundle that isn't registered: $(bundle 50001)."
expect "$(correct 1 50000 | cut -d : -f 2)" " 1, 2, 3, 4, 5, 6, 7, 8, 9, 10."
expect "$(correct 1 1)" "There can be 250000 references at most."

# Losing the end of the chain strands all the rest.
expect "$(status "$embassy" POST /batches/1/remove)" 204
expect "$(call "$owner" GET /stranded | jq -c 'map(map(select(.is_planned)) | length)')" \
  "[$((50000 - per_batch)),$per_batch]"

# give_up BATCH N prints the refusal's code, if there is one.
give_up() {
  call "$embassy" POST "/batches/$1/erase" "{\"name\":\"$(bundle "$2")\",\"even_if_current\":true}" | jq -r .code
}

# The start of the chain leads to all the rest.
expect "$(status "$embassy" POST /batches/$last_batch/confirm)" 204
expect "$(give_up $last_batch 50000)" ""
expect "$(call "$owner" GET "/bundles/$(bundle 50000)" | jq -r .place)" at_home

# The same bundles as one circle, which is one batch.
sql "
  update bundle set batch_id = null;
  update batch set status = 'canceled' where status = 'in_transit';
  update bundle set refers_to = array[named(50000)] where name = named(1);
  update bundle set refers_to = array[named(1)] where name = named(2)"
expect "$(call "$admin" POST /batches '{"target_bytes":1}' | jq -c .batches)" "[$circle_batch]"
expect "$(call "$admin" GET /batches/$circle_batch | jq '.bundles | length')" 50000
expect "$(status "$embassy" POST /batches/$circle_batch/confirm)" 204
expect "$(give_up $circle_batch 25000)" split_circle
expect "$(call "$admin" GET /recovery | jq '[.services[] | select(.is_recoverable)] | length')" 500
for service in s2 s3; do expect "$(status "$admin" DELETE /services/$service)" 204; done
expect "$(correct 2 1 50000)" ""
expect "$(call "$owner" GET "/bundles/$(bundle 2)" | jq '.refers_to | length')" 2
expect "$(status "$embassy" POST /batches/$circle_batch/remove)" 204
