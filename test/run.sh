#!/bin/sh
# Tries the built program, $PROGRAM, on real folders. It runs in an empty one.
set -e

mkdir a b
"$PROGRAM" init spare
"$PROGRAM" add spare a a
"$PROGRAM" add spare b b
test "$(stat -c %a spare/catalog)" = 600
