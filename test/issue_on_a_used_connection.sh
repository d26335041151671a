#!/bin/sh
# One connection issues a few small batches, and then 50,000 bundles. If Postgres checked those by the
# plans that it made for the small tables, it would scan them for each row, and run out of time.
set -e
. "$(dirname "$0")/support/server.sh"
export SQL_POOL=1
open_embassy 50000

# Each bundle refers to the one before it.
sql "
  insert into bundle (name, ministry, bytes, refers_to)
    select 'health/' || n, 'health', 1, array['health/' || greatest(n - 1, 1)]
    from generate_series(1, 50000) n"

# send_up_to N prints the number of new batches.
send_up_to() {
  call "$admin" PUT /services/registry "{\"needs\":[\"health/$1\"]}"
  call "$admin" POST /batches '{"target_bytes":10}' | jq '.batches | length'
}

expect "$(send_up_to 1)" 1
sql "analyze bundle, batch, cargo"
for n in $(seq 2 10); do expect "$(send_up_to "$n")" 1; done
expect "$(send_up_to 50000)" 4999
