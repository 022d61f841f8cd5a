#!/bin/sh
# Runs the built program, $PROGRAM, on real files.
set -eu
project=$(cd "$(dirname "$0")/.." && pwd)

printf 'system x11\n0 down 38\n80 up 38\n' > quiet.keys
"$PROGRAM" -p "$project/profiles" quiet.keys > out
grep -q '^quiet.keys (x11)' out
