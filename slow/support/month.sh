#!/bin/sh
# month.sh MONTHS TARGET times a month's writes on 24,000 bundles, after that many earlier months.
set -e
. "$(dirname "$0")/../../test/support/server.sh"
. "$(dirname "$0")/../../test/support/history.sh"
open_embassy 1000000

add_bundles 1 24000
add_history 24000 "$1" "$2" confirmed
sql "vacuum analyze"

# measure LABEL TOKEN METHOD PATH [BODY] adds the request's time to the file LABEL.times.
measure() {
  label=$1
  shift
  call "$@" > reply
  expect "$(cut -c 1 last)" 2
  cut -d ' ' -f 2 last | tr -d s >> "$label.times"
}

measure issue "$admin" POST /batches "{\"target_bytes\":$2}"
first=$(jq '.batches[0]' reply)
expect "$(status "$admin" PUT /capacity '{"bytes":23999}') $(status "$admin" PUT /capacity '{"bytes":24000}')" "409 204"
if [ "$1" != 0 ]; then
  expect "$(call "$admin" GET /batches/1 | jq -c '[.batch.status, (.bundles | length), all(.bundles[]; .is_erased)]')" \
    "[\"confirmed\",$2,true]"
fi

name_in() { call "$admin" GET "/batches/$1" | jq -r '.bundles[0].name'; }
for n in $(seq 0 2 20); do
  one=$((first + n)) two=$((first + n + 1))
  measure confirm "$embassy" POST "/batches/$one/confirm"
  measure confirm "$embassy" POST "/batches/$two/confirm"
  measure publish "$health" POST "/bundles/$(name_in $one)/editions" "$one_byte"
  measure erase "$embassy" POST "/batches/$one/erase" "{\"name\":\"$(name_in $one)\"}"
  measure give_up "$embassy" POST "/batches/$two/erase" "{\"name\":\"$(name_in $two)\",\"even_if_current\":true}"
  measure remove "$embassy" POST "/batches/$two/remove"
  measure capacity "$admin" PUT /capacity "{\"bytes\":$((1000000 + n))}"
  measure register "$health" PUT "/bundles/health/extra-$n" "$one_byte"
done

for file in *.times; do
  echo "${file%.times}" "$(jq -s 'sort | .[length / 2 | floor]' "$file")"
done
