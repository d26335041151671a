#!/bin/sh
# Runs test/largest.sh with a batch for each bundle, and test/busy.sh with 49,000 bundles.
set -e
. "$(dirname "$0")/support/alone.sh"

export BUNDLES_PER_BATCH=1 BUNDLES=49000
alone "$top/test/largest.sh"
alone "$top/test/busy.sh"
