#!/bin/sh
# The health check passes all through a long issue, while more writes wait than there are connections.
set -e
. "$(dirname "$0")/support/server.sh"
start_server "$PORT"

bundles=${BUNDLES:-5000}
health=$(add_account health ministry)
add_bundles 1 "$bundles"
expect "$(status "$ADMIN_TOKEN" PUT /capacity '{"bytes":1000000}')" 204

mkdir issue
(cd issue; call "$ADMIN_TOKEN" POST /batches '{"target_bytes":1}' > reply || true; touch done) &
callers=$!
sleep 0.3
for caller in $(seq 20); do
  mkdir "$caller"
  (cd "$caller"; status "$health" PUT "/bundles/health/late-$caller" '{"bytes":1,"refers_to":[]}' > status) &
  callers="$callers $!"
done

while
  expect "$(curl -sS -m 10 "$URL/healthz")" ok
  [ ! -e issue/done ]
do sleep 0.1; done

wait $callers
expect "$(jq '.batches | length' issue/reply)" "$bundles"
expect "$(sort -u ./*/status)" 204
