# What the shell scripts share. Each runs in an empty folder, and keeps its standby in s/.

long_ago=2020-01-01T00:00:00Z

fail() { echo "$1"; exit 1; }

# ship STREAM NUMBER TIME REST [SIZE] puts a change in the inbox, padded with spaces to any SIZE.
ship() {
  printf '{"stream":"%s","number":%s,"time":"%s",%s}' "$1" "$2" "$3" "$4" > s/inbox/.part
  if [ $# = 5 ]; then
    head -c $(($5 - $(wc -c < s/inbox/.part))) /dev/zero | tr '\0' ' ' >> s/inbox/.part
  fi
  mv s/inbox/.part "s/inbox/$1-$2.json"
}

# eventually SECONDS COMMAND... waits that long for the command to succeed.
eventually() {
  tries=$(($1 * 10))
  shift
  for _ in $(seq $tries); do
    if "$@"; then return; fi
    sleep 0.1
  done
  fail "never true: $*"
}

# Starts the program's run as $daemon, which logs to the file log and ends with the script.
start_daemon() {
  timeout 120 "$PROGRAM" run s 2> log &
  daemon=$!
  trap 'kill $daemon 2> /dev/null || true' EXIT
}
