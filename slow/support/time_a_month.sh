#!/bin/sh
# time_a_month.sh months=N target=N times a month's writes on 24,000 bundles, after that many
# earlier months.
set -e
export "$@"
. "$(dirname "$0")/../../test/support/server.sh"
. "$(dirname "$0")/../../test/support/history.sh"
open_embassy 1000000

add_bundles 1 24000
add_history bundles=24000 months="$months" per_batch="$target" status=confirmed
sql "vacuum analyze"

# time_request LABEL TOKEN METHOD PATH [BODY] adds the request's time to the file LABEL.times.
time_request() {
  label=$1
  shift
  succeed "$@"
  seconds_taken >> "$label.times"
}

time_request issue "$admin" POST /batches "{\"target_bytes\":$target}"
first=$(jq '.batches[0]' reply)
expect "$(status "$admin" PUT /capacity '{"bytes":23999}') $(status "$admin" PUT /capacity '{"bytes":24000}')" "409 204"
if [ "$months" != 0 ]; then
  expect "$(call "$admin" GET /batches/1 | jq -c '[.batch.status, (.bundles | length), all(.bundles[]; .is_erased)]')" \
    "[\"confirmed\",$target,true]"
fi

name_in() { call "$admin" GET "/batches/$1" | jq -r '.bundles[0].name'; }
for n in $(seq 0 2 20); do
  one=$((first + n)) two=$((first + n + 1))
  time_request confirm "$embassy" POST "/batches/$one/confirm"
  time_request confirm "$embassy" POST "/batches/$two/confirm"
  time_request publish "$health" POST "/bundles/$(name_in $one)/editions" "$one_byte"
  time_request erase "$embassy" POST "/batches/$one/erase" "{\"name\":\"$(name_in $one)\"}"
  time_request give_up "$embassy" POST "/batches/$two/erase" "{\"name\":\"$(name_in $two)\",\"even_if_current\":true}"
  time_request remove "$embassy" POST "/batches/$two/remove"
  time_request capacity "$admin" PUT /capacity "{\"bytes\":$((1000000 + n))}"
  time_request register "$health" PUT "/bundles/health/extra-$n" "$one_byte"
done

for file in *.times; do
  echo "${file%.times}" "$(jq -s 'sort | .[length / 2 | floor]' "$file")"
done
