#!/bin/sh
# Gives the built program, $PROGRAM, change files at and over the limit of 256 MiB. It runs in an
# empty folder.
set -eu
. "$(dirname "$0")/helpers.sh"

max_bytes=268435456
damaged="damaged (it's larger than 256 MiB)"
put='"needs":{},"put":{"K":1}'

# expect_exit CODE COMMAND leaves the command's output in the file out.
expect_exit() {
  code=0
  "$PROGRAM" "$2" s > out || code=$?
  [ $code = "$1" ] || fail "$2 exited with $code, and not $1"
}

expect_line() { grep -qxF -- "$1" out || fail "expected '$1', but got: $(cat out)"; }

# new_standby SIZE makes one whose claims-1 has that size, and is needed by payments-1.
new_standby() {
  rm -rf s
  "$PROGRAM" init s
  ship policies 1 $long_ago "$put"
  truncate -s "$1" s/inbox/claims-1.json
  ship payments 1 $long_ago '"needs":{"claims":1},"put":{"K":1}'
}

for size in 1T 4G $((max_bytes + 1)); do
  new_standby $size
  expect_exit 0 status
  expect_line "claims-1: $damaged"
  expect_exit 3 apply
  expect_line 'applied policies-1 claims-0 payments-0'
  expect_line "claims: waiting for claims-1, which is $damaged"
  expect_line "payments: waiting for claims-1, which is $damaged"
  expect_exit 0 promote
  expect_line "claims-1: $damaged"
done

# One byte decides, even if the change is sound.
new_standby 0
ship claims 1 $long_ago "$put" $((max_bytes + 1))
expect_exit 3 apply
expect_line "claims: waiting for claims-1, which is $damaged"
truncate -s $max_bytes s/inbox/claims-1.json
expect_exit 0 apply
expect_line 'applied policies-1 claims-1 payments-1'

# An applied change's file is ignored and pruned, whatever its size.
truncate -s 1T s/inbox/claims-1.json
expect_exit 0 apply
expect_exit 0 status
[ "$(wc -l < out)" = 2 ] || fail "an applied change is listed: $(cat out)"
expect_exit 0 prune
expect_line 'removed 3 files'

# The daemon names the file once in several rounds, and goes on when it's replaced.
new_standby 1T
rm s/inbox/policies-1.json
start_daemon
eventually 30 grep -qF "$damaged" log
ship policies 1 $long_ago "$put"
eventually 30 grep -q 'applied policies-1 claims-0 payments-0' log
ship claims 1 $long_ago "$put"
eventually 30 grep -q 'applied policies-1 claims-1 payments-1' log
expect_exit 0 promote
wait $daemon
[ "$(grep -cF "claims: waiting for claims-1, which is $damaged" log)" = 1 ] || fail "$(cat log)"
