#!/bin/sh
# Gives the built program, $PROGRAM, nearly as many stop orders as fit in Linux's usual 2 MiB of
# arguments. It runs in an empty folder.
set -eu
. "$(dirname "$0")/helpers.sh"

"$PROGRAM" init s
for number in 1 2; do ship claims $number $long_ago '"needs":{}'; done

# The first order is the only one that holds a change in the inbox.
"$PROGRAM" stop s $(seq -f '--before=claims-%.0f' 2 60001) > out
seq -f 'stop before claims-%.0f' 2 60001 > expected
tail -n +3 out | cmp - expected
"$PROGRAM" apply s > out
grep -qx 'applied policies-0 claims-1 payments-0' out || fail "wrong positions: $(cat out)"

# The last order is too late, so none of these is saved.
code=0
"$PROGRAM" stop s $(seq -f '--before=policies-%.0f' 1 59999) --before=claims-1 2> err || code=$?
[ $code = 1 ] && grep -q 'claims-1 is too late' err || fail "exit code $code: $(cat err)"
"$PROGRAM" status s | grep '^stop' | cmp - expected
