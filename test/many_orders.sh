#!/bin/sh
# Gives the built program, $PROGRAM, nearly as many stop orders as fit in Linux's usual 2 MiB of
# arguments. It runs in an empty folder.
set -eu

fail() { echo "$1"; exit 1; }

"$PROGRAM" init s
for number in 1 2; do
  printf '{"stream":"claims","number":%s,"time":"2020-01-01T00:00:00Z","needs":{}}' $number \
    > s/inbox/claims-$number.json
done

# The first order is the only one that holds a change in the inbox.
"$PROGRAM" stop s $(seq -f '--before=claims-%.0f' 2 60001) > out
seq -f 'stop before claims-%.0f' 2 60001 > expected
tail -n +3 out | cmp - expected
"$PROGRAM" apply s > out
grep -qx 'applied policies-0 claims-1 payments-0' out || fail "wrong positions: $(cat out)"

# The last order is too late, so none of these is saved.
code=0
"$PROGRAM" stop s $(seq -f '--before=policies-%.0f' 1 59999) --before=claims-1 2> err || code=$?
[ $code = 1 ] && grep -q 'claims-1 is too late' err || fail "exit code $code: $(cat err)"
"$PROGRAM" status s | grep '^stop' | cmp - expected
