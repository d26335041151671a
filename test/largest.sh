#!/bin/sh
# Fills every quota with the longest names and the largest sizes, and calls the costly routes.
set -e
. "$(dirname "$0")/support/server.sh"
start_server "$PORT"

admin=$ADMIN_TOKEN
ministry=$(printf 'm%039d' 0)
owner=$(add_account "$ministry" ministry)
embassy=$(add_account embassy custodian)
bundle() { printf '%s/%040d' "$ministry" "$1"; }

# 50,000 bundles in a chain, each referring to the five before it, and 500 services that each need
# nearly all of them. With 485 references taken from the first few, that's 250,000 in all.
sql "
  create function named(n bigint) returns text return '$ministry/' || lpad(n::text, 40, '0');
  insert into bundle (name, ministry, bytes, refers_to)
    select named(n), '$ministry', 20000000000, array(
      select named(m) from generate_series(greatest(n - case when n between 6 and 490 then 4 else 5 end, 1), n - 1) m)
    from generate_series(1, 50000) n;
  insert into service select 's' || n, n, array[named(49500 + n)] from generate_series(1, 500) n;
  analyze bundle, service"

refusal() { call "$@" | jq -r .error; }
expect "$(refusal "$owner" PUT "/bundles/$ministry/extra" '{"bytes":1,"refers_to":[]}')" \
  "There can be 50000 bundles at most."
expect "$(refusal "$admin" PUT /services/extra '{"needs":["a/b"]}')" \
  "There can be 500 services at most."
expect "$(refusal "$admin" PUT /services/s1 '{"needs":["a/b","a/c"]}')" \
  "There can be 250000 references at most."
expect "$(status "$admin" PUT /ranking "$(jq -cn '{services: [range(1; 501) | "s\(.)"]}')")" 204

expect "$(status "$admin" PUT /capacity '{"bytes":1000000000000000}')" 204
expect "$(call "$admin" GET /plan | jq -c '[.selected_bytes == .capacity_bytes, (.bundles | length)]')" "[true,50000]"
expect "$(call "$admin" POST /batches '{"target_bytes":1}' | jq '.batches | length')" 50000
expect "$(status "$embassy" POST /batches/1/confirm)" 204
expect "$(call "$admin" GET /recovery/s500 | jq '.bundles | length')" 50000
expect "$(status "$owner" DELETE "/bundles/$(bundle 7)")" 409
expect "$(call "$admin" GET /batches | jq '.items | length')" 1000

# correct N REFERENCE… prints the refusal, if there is one.
correct() {
  path=/bundles/$(bundle "$1")
  shift
  refusal "$owner" PUT "$path" \
    "$(for n; do bundle "$n"; echo; done | jq -cRn '{bytes: 20000000000, refers_to: [inputs]}')"
}
expect "$(correct 1 50000 50001)" "It would lead to a bundle that isn't registered: $(bundle 50001)."
expect "$(correct 1 50000 | cut -d : -f 2)" " 1, 2, 3, 4, 5, 6, 7, 8, 9, 10."
expect "$(correct 1 1)" "There can be 250000 references at most."

# Losing the end of the chain strands all the rest.
expect "$(status "$embassy" POST /batches/1/remove)" 204
expect "$(call "$owner" GET /stranded | jq -c 'map(map(select(.is_planned)) | length)')" "[49999,1]"

# The same bundles as one circle, which is one batch.
sql "
  update bundle set batch_id = null;
  update batch set status = 'canceled' where status = 'in_transit';
  update bundle set refers_to = array[named(50000)] where name = named(1);
  update bundle set refers_to = array[named(1)] where name = named(2)"
expect "$(call "$admin" POST /batches '{"target_bytes":1}' | jq -c .batches)" "[50001]"
expect "$(call "$admin" GET /batches/50001 | jq '.bundles | length')" 50000
expect "$(status "$embassy" POST /batches/50001/confirm)" 204
expect "$(call "$admin" GET /recovery | jq '[.services[] | select(.is_recoverable)] | length')" 500
for service in s2 s3; do expect "$(status "$admin" DELETE /services/$service)" 204; done
expect "$(correct 2 1 50000)" ""
expect "$(call "$owner" GET "/bundles/$(bundle 2)" | jq '.refers_to | length')" 2
expect "$(status "$embassy" POST /batches/50001/remove)" 204

# The largest sizes, and an unregistered bundle for most references.
sql "
  update bundle set bytes = 100000000000000, refers_to = array(
    select named(right(name, 5)::int * 5 + 100000 + m) from generate_series(1, 3) m)
    || named(right(name, 5)::int % 50000 + 1)"
longest=$(jq -cn --arg name "$ministry" \
  '{bytes: 100000000000000, refers_to: [range(1; 1001) | "\($name)/\("0" * 40 + tostring | .[-40:])"]}')
expect "$(status "$owner" PUT "/bundles/$(bundle 1)" "$longest")" 204
expect "$(call "$admin" GET /plan | jq -c '.services[0] | [.outcome, .needed_bytes == 5e18]')" '["incomplete",true]'
expect "$(call "$admin" GET /recovery/s1 | jq '.bundles | length')" 199997
expect "$(call "$admin" POST /batches '{"target_bytes":1}' | jq -c .batches)" "[]"
expect "$(call "$admin" GET /stranded)" '{"stranded":[],"missing":[]}'
