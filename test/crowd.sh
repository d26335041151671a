#!/bin/sh
# One ministry asks for more reports at once than the server's memory could hold.
set -e
. "$(dirname "$0")/support/server.sh"
. "$(dirname "$0")/support/callers.sh"
export STET_MEMORY=1G
open_embassy 0

# The full quota of references, with the longest names.
sql "
  insert into bundle (name, ministry, bytes, refers_to)
    select 'health/' || n, 'health', 1, array(
      select lpad(n::text, 40, '0') || '/' || lpad(m::text, 40, '0') from generate_series(1, 1000) m)
    from generate_series(1, 250) n"

ask() { for path in /plan /stranded; do status "$health" GET $path; done; }

start_callers 20 ask
expect "$(status "$admin" GET /recovery)" 200
expect "$(status "$admin" POST /batches '{"target_bytes":1}')" 200
wait_for_callers
expect "$(replies ask | sort -u)" 200
