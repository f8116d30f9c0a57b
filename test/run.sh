#!/bin/sh
# Runs the built program, $PROGRAM, on a plan that was checked by hand.
set -e

golden=$(dirname "$0")/golden
"$PROGRAM" "$golden/small.quilt" "$golden/small.txt" > out
diff "$golden/small.out" out
