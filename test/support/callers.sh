# Runs callers at once, each in a folder of its own. If several servers were started, on the ports
# from $PORT up, the callers are shared out among them.
callers=

# start_callers COUNT FUNCTION runs `FUNCTION N` in the background, for each N from 1 to COUNT.
start_callers() {
  copies=$(echo $servers | wc -w)
  for caller in $(seq "$1"); do
    mkdir "$2-$caller"
    (cd "$2-$caller"; URL=http://127.0.0.1:$((PORT + caller % copies)); "$2" "$caller" 2> calls > replies) &
    callers="$callers $!"
  done
}

wait_for_callers() { wait $callers; callers=; }

# replies FUNCTION prints all that its callers printed.
replies() { cat "$1"-*/replies; }
