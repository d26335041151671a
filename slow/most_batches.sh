#!/bin/sh
# Runs test/largest.sh with a batch for each bundle, which takes over a minute. Run `stet build` first.
set -e
top=$(cd "$(dirname "$0")/.." && pwd)
scratch=$(mktemp -d)
trap 'rm -rf "$scratch"' EXIT
cd "$scratch"

unset DATABASE_URL  # so that it gets an empty database of its own
export PORT=${PORT:-8091}
export URL=http://127.0.0.1:$PORT PROGRAM="$top/tmp/main" DATA="$scratch/data" BUNDLES_PER_BATCH=1
"$top/kit/bin/with-database" "$top/test/largest.sh"
