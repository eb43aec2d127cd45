#!/bin/sh
# Tries the built program, $PROGRAM, with real signals, locks and inotify. It runs in an empty folder.
set -eu
. "$(dirname "$0")/helpers.sh"

# This many seconds is less than the daemon waits before it looks again unprompted.
soon=8

expect_text() { grep -qF -- "$2" "$1" || fail "expected '$2' in $1, but got: $(cat "$1")"; }

"$PROGRAM" init s --delay 2s
start_daemon

# A change waits for the one that it needs, which waits out the delay.
made=$(date +%s)
ship claims 1 $long_ago '"needs":{"policies":1},"put":{"C-1":null}'
ship policies 1 "$(date -u -d "@$made" +%FT%TZ)" '"needs":{},"put":{"P-1":{"holder": "Ada"}}'
eventually $soon test -e s/records/claims/C-1.json
[ "$(date +%s)" -ge $((made + 2)) ] || fail "applied too early"
"$PROGRAM" export s > out
expect_text out '{"stream":"policies","key":"P-1","value":{"holder":"Ada"}}'
expect_text out '{"stream":"claims","key":"C-1","value":null}'

# A reader that holds the records keeps a commit out, but not a stop order, which then wins.
exec 9< s/records
flock --shared 9
ship policies 2 $long_ago '"needs":{},"delete":["P-1"]'
ship claims 2 $long_ago '"needs":{},"put":{"C-2":2}'
sleep 1
timeout 8 "$PROGRAM" stop s --before policies-2 > out
expect_text out 'applied policies-1 claims-1 payments-0'
exec 9<&-
eventually $soon test -e s/records/claims/C-2.json

# Neither a pipe nor a link in the inbox is read.
mkfifo s/inbox/payments-1.json
ln -s ../state.json s/inbox/claims-3.json
eventually $soon grep -q 'payments-1, which is damaged' log
eventually $soon grep -q 'claims-3, which is damaged' log

"$PROGRAM" promote s > out
expect_text out 'applied policies-1 claims-2 payments-0'
expect_text out 'deletes 1, held by a stop order'
wait $daemon
[ -e s/records/policies/P-1.json ] || fail "the deletion got through"
