# Shared by the scripts in test/ and slow/. It stops the servers that it started when the script ends.
export ADMIN_TOKEN=a-token-for-the-test-scripts
admin=$ADMIN_TOKEN
one_byte='{"bytes":1,"refers_to":[]}'
servers=
trap 'kill $servers; wait' EXIT

# start_server PORT
start_server() {
  PORT=$1 "$PROGRAM" 2>> server.log &
  servers="$servers $!"
  curl -fs --retry 60 --retry-delay 1 --retry-all-errors -o /dev/null "http://127.0.0.1:$1/healthz"
}

# call TOKEN METHOD PATH [BODY] prints the reply, and leaves its status and time in the file last.
# If $key is set, it's sent as the Idempotency-Key.
call() {
  curl -sS -m 60 -X "$2" "$URL$3" -H "Authorization: Bearer $1" ${4:+--json "$4"} \
    ${key:+-H "Idempotency-Key: $key"} -w '%{stderr}%{http_code} %{time_total}s\n' 2> last
  echo "$2 $3 $(cat last)" >&2
}

# status TOKEN METHOD PATH [BODY]
status() { call "$@" > /dev/null; cut -d ' ' -f 1 last; }

# succeed TOKEN METHOD PATH [BODY] expects a 2xx status, and leaves the reply in the file reply.
succeed() { call "$@" > reply; expect "$(cut -c 1 last)" 2 >&2; }

# Prints how long the last call took.
seconds_taken() { cut -d ' ' -f 2 last | tr -d s; }

# add_account NAME ROLE prints its token.
add_account() {
  call "$admin" POST /accounts "{\"name\":\"$1\",\"role\":\"$2\"}" | jq -r .token
}

# sql STATEMENTS runs them in one transaction. If $after_sql is set, that runs next on their connection.
sql() { psql -q -v ON_ERROR_STOP=1 "$DATABASE_URL" -c "$1" ${after_sql:+-c "$after_sql"} > /dev/null; }

# expect ACTUAL WANTED
expect() {
  [ "$1" = "$2" ] || { echo "expected $2, but got $1"; tail -n 20 server.log; exit 1; }
}

# set_capacity BYTES
set_capacity() { expect "$(status "$admin" PUT /capacity "{\"bytes\":$1}")" 204; }

# open_embassy CAPACITY starts a server, and leaves a ministry's token in $health and a custodian's
# in $embassy.
open_embassy() {
  start_server "$PORT"
  health=$(add_account health ministry)
  embassy=$(add_account embassy custodian)
  set_capacity "$1"
}

# add_bundles FIRST LAST registers health/FIRST and so on, of one byte each, and a service for each
# thousand of them.
add_bundles() {
  sql "
    insert into bundle (name, ministry, bytes, refers_to)
      select 'health/' || n, 'health', 1, array[]::text[] from generate_series($1, $2) n;
    insert into service
      select 's' || min(n), (select count(*) from service) + (n - $1) / 1000 + 1, array_agg('health/' || n)
      from generate_series($1, $2) n group by (n - $1) / 1000"
}
