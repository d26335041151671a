#!/bin/sh
# The health check passes all through a long issue, while more writes wait than there are connections.
set -e
. "$(dirname "$0")/support/server.sh"
open_embassy 1000000

bundles=${BUNDLES:-5000}
add_bundles 1 "$bundles"

mkdir issue
(cd issue; call "$admin" POST /batches '{"target_bytes":1}' > reply || true; touch done) &
callers=$!
sleep 0.3
for caller in $(seq 20); do
  mkdir "$caller"
  (cd "$caller"; status "$health" PUT "/bundles/health/late-$caller" "$one_byte" > status) &
  callers="$callers $!"
done

while
  expect "$(curl -sS -m 10 "$URL/healthz")" ok
  [ ! -e issue/done ]
do sleep 0.1; done

wait $callers
expect "$(jq '.batches | length' issue/reply)" "$bundles"
expect "$(sort -u ./*/status)" 204
