#!/bin/sh
# Renews the largest circle that the quotas allow, with the longest names. One connection does that
# after a few small editions, as in issue_on_a_used_connection.sh.
set -e
. "$(dirname "$0")/support/server.sh"
export SQL_POOL=1
open_embassy 0

no_bytes='{"bytes":0,"refers_to":[]}'
call "$health" PUT /bundles/health/note "$no_bytes"
call "$admin" PUT /services/notes '{"needs":["health/note"]}'
for n in $(seq 10); do
  expect "$(status "$admin" POST /batches '{"target_bytes":1}')" 200
  expect "$(status "$health" POST /bundles/health/note/editions "$no_bytes")" 201
  if [ "$n" = 1 ]; then sql "analyze batch, cargo, old_copy, erasure"; fi
  expect "$(status "$admin" POST "/batches/$n/cancel")" 204
done
sql "delete from service; delete from bundle"
. "$(dirname "$0")/support/full_quotas.sh"

# Half of the chain, closed as a circle. With its old copies and the services, that fills the quotas.
sql "
  delete from bundle where name > named(25000);
  update bundle set refers_to = array(select named(n) from generate_series(24751, 25000) n)
    where name = named(1);
  update service set needs = array[named(rank)]"

publish() { call "$owner" POST "/bundles/$(bundle "$1")/editions" "$2"; }
deposit() {
  batch=$(call "$admin" POST /batches '{"target_bytes":1}' | jq '.batches[]')
  expect "$(status "$embassy" POST "/batches/$batch/confirm")" 204
}
erase() { status "$embassy" POST "/batches/$1/erase" "{\"name\":\"$(bundle "$2")\"}"; }
sources() { call "$owner" GET /recovery/s1 | jq -c '[.restore_from[].edition] | [length, unique]'; }
spare() { call "$embassy" GET /old-copies | jq -c '[.copies[].is_spare] | [length, unique]'; }

deposit
same=$(described $(seq 24751 25000))
expect "$(key=january publish 1 "$same" | jq -c '[.edition, (.renewed | length)]')" "[2,24999]"

# That reply is too large to be kept, but a retry still publishes nothing.
expect "$(key=january publish 1 "$same" | jq -r .code)" already_done
expect "$(call "$owner" PUT "/bundles/$ministry/extra" "$one_byte" | jq -r .error)" \
  "There can be 50000 bundles at most."
expect "$(publish 1 "$(described $(seq 24750 25000))" | jq -r .error)" "There can be 250000 references at most."

expect "$(call "$admin" GET /plan | jq '.old_bytes == 5e14 and .selected_bytes == 1e15')" true
expect "$(call "$admin" GET /recovery | jq -c '[.services[] | [.is_recoverable, .is_current]] | unique')" "[[true,false]]"
expect "$(sources) $(spare)" "[25000,[1]] [25000,[false]]"

deposit
expect "$(sources) $(spare)" "[25000,[2]] [25000,[true]]"
expect "$(call "$admin" GET /stranded)" '{"stranded":[],"missing":[]}'
expect "$(publish 1 "$(described)" | jq -r .error)" "There can be 50000 bundles at most."

expect "$(erase 11 1)" 204
expect "$(call "$admin" GET /batches/11 | jq -c '[.bundles[].is_erased] | indices(true)')" "[0]"
expect "$(publish 1 "$(described)")" '{"edition":3,"renewed":[]}'
expect "$(call "$owner" GET /stranded | jq '[.stranded[] | select(.is_usable)] | length')" 24999
expect "$(status "$owner" DELETE "/bundles/$(bundle 1)")" 409
expect "$(status "$embassy" POST /batches/11/remove)" 204
expect "$(spare)" "[1,[false]]"
