#!/bin/sh
# After any history, each write that touches a bundle or a batch does about as much work as on a new
# database. This counts the pages that Postgres reads, which other load doesn't change.
set -e
. "$(dirname "$0")/support/server.sh"
. "$(dirname "$0")/support/history.sh"
open_embassy 1000000

value() { psql -qAt -v ON_ERROR_STOP=1 "$DATABASE_URL" -c "$1"; }
if [ "$(value "select to_regproc('pg_stat_force_next_flush') is null")" = t ]; then
  echo "It needs Postgres 15 or later." > "$SKIP_FILE"
  exit
fi

tables="bundle, service, embassy, batch, cargo, old_copy, erasure"

# The set-up's counts are published at once, so that they aren't taken for a request's.
after_sql="select pg_stat_force_next_flush()"

# Each write's counts are published as it commits, and Postgres analyzes nothing by itself.
sql "create function flush() returns trigger language plpgsql
  as 'begin perform pg_stat_force_next_flush(); return null; end'"
for table in $(echo "$tables" | tr -d ,); do
  sql "
    create trigger flush after insert or update or delete on $table execute function flush();
    alter table $table set (autovacuum_enabled = false)"
done

# tally LABEL prints the work so far on each table.
tally() {
  value "
    select '$1', relname, heap_blks_read + heap_blks_hit + idx_blks_read + idx_blks_hit
    from pg_statio_user_tables where relname = any(string_to_array('$tables', ', ')) order by 2"
}

# count_pages LABEL TOKEN METHOD PATH [BODY] makes that request, and then a tally.
count_pages() {
  label=$1
  shift
  succeed "$@"
  tally "$label"
}

batch_of() { call "$admin" GET "/bundles/health/$1" | jq .batch_id; }

# small_writes N M ends the batches of those two bundles.
small_writes() {
  first=$(batch_of "$1") second=$(batch_of "$2")
  count_pages confirm "$embassy" POST "/batches/$first/confirm"
  count_pages publish "$health" POST "/bundles/health/$1/editions" "$one_byte"
  count_pages erase "$embassy" POST "/batches/$first/erase" "{\"name\":\"health/$1\"}"
  count_pages remove "$embassy" POST "/batches/$first/remove"
  count_pages confirm "$embassy" POST "/batches/$second/confirm"
  count_pages give_up "$embassy" POST "/batches/$second/erase" "{\"name\":\"health/$2\",\"even_if_current\":true}"
  count_pages reissue "$admin" POST /batches '{"target_bytes":1000}'
  count_pages cancel "$admin" POST "/batches/$(batch_of "$2")/cancel"
  count_pages capacity "$admin" PUT /capacity "{\"bytes\":$((1000000 + $1))}"
  count_pages register "$health" PUT /bundles/health/extra "$one_byte"
  count_pages correct "$health" PUT /bundles/health/extra '{"bytes":2,"refers_to":["health/1"]}'
  count_pages delete "$health" DELETE /bundles/health/extra
}

# writes_after SETTING… takes a history, as add_history does. It prints each request's work on each
# table.
writes_after() {
  unchecked "truncate bundle, service, batch, cargo, old_copy, erasure"
  add_bundles 1 10000
  add_history "$@"
  sql "vacuum analyze $tables"
  {
    # These are planned from what Postgres saw of the history alone.
    tally set_up
    count_pages issue_large "$admin" POST /batches '{"target_bytes":1000}'
    add_bundles 10001 11000
    tally set_up
    count_pages issue_many "$admin" POST /batches '{"target_bytes":1}'
    small_writes 10001 10002

    sql "vacuum analyze $tables"
    tally set_up
    small_writes 10003 10004
  } > tallies
  awk -F '|' '$1 != "set_up" { print $1, $2, $3 - last[$2] } { last[$2] = $3 }' tallies
}

# compare HISTORY… prints each count that one of those has more than doubled.
compare() {
  writes_after bundles=0 months=0 per_batch=1 status=removed > new
  for history; do
    writes_after $history > old
    paste new old | awk -v history="$history" \
      '$6 > 2 * $3 + 100 { print "after " history ": " $1 " on " $2 " went from " $3 " to " $6 }'
  done
}

compare \
  "bundles=3 months=24 per_batch=3 status=removed" \
  "bundles=1 months=1000 per_batch=1 status=canceled" \
  "bundles=1000 months=36 per_batch=1 status=confirmed" > slower

# Many hosts tell Postgres that their disks are fast, and it then makes other plans.
DATABASE_URL="$DATABASE_URL&options=-c%20random_page_cost%3D1.1" start_server $((PORT + 1))
URL=http://127.0.0.1:$((PORT + 1))
compare "bundles=30000 months=1 per_batch=30000 status=removed" >> slower

expect "$(cat slower)" ""
