#!/bin/sh
# Tries the built program, $PROGRAM, on a real disk. It runs in an empty folder.
set -eu

"$PROGRAM" init s
"$PROGRAM" status s | grep -qx 'applied policies-0 claims-0 payments-0'
