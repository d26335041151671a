# Shared by the scripts in slow/, which are run by hand after `stet build`.
top=$(cd "$(dirname "$0")/.." && pwd)

# alone SCRIPT [ARGUMENT…] runs it as `stet test --scripts` would, in an empty folder and database.
alone() (
  scratch=$(mktemp -d)
  trap 'rm -rf "$scratch"' EXIT
  cd "$scratch"

  unset DATABASE_URL  # so that it gets an empty database of its own
  export PORT=${PORT:-8091}
  export URL=http://127.0.0.1:$PORT PROGRAM="${PROGRAM:-$top/tmp/main}" DATA="$scratch/data"
  "$top/kit/bin/with-database" "$@"
)
