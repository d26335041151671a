#!/bin/sh
# One ministry asks for more reports at once than the server's memory could hold.
set -e
. "$(dirname "$0")/support/server.sh"
export STET_MEMORY=1G
open_embassy 0

# The full quota of references, with the longest names.
sql "
  insert into bundle (name, ministry, bytes, refers_to)
    select 'health/' || n, 'health', 1, array(
      select lpad(n::text, 40, '0') || '/' || lpad(m::text, 40, '0') from generate_series(1, 1000) m)
    from generate_series(1, 250) n"

callers=
for caller in $(seq 20); do
  mkdir "$caller"
  (cd "$caller"; for path in /plan /stranded; do status "$health" GET $path; done 2> calls > reply) &
  callers="$callers $!"
done

expect "$(status "$admin" GET /recovery)" 200
expect "$(status "$admin" POST /batches '{"target_bytes":1}')" 200
wait $callers
expect "$(sort -u ./*/reply)" 200
