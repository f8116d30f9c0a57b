#!/bin/sh
# Runs the built program, $PROGRAM, on a plan that was checked by hand, and on the examples.
set -e

golden=$(dirname "$0")/golden
"$PROGRAM" "$golden/small.quilt" "$golden/small.txt" > out
diff "$golden/small.out" out

examples=$(dirname "$0")/../examples
"$PROGRAM" "$examples/mountains.quilt" "$examples/mountains.png" --preview mountains.png > out
grep -q '150 cm wide and 104 cm tall' out
test -s mountains.png

"$PROGRAM" "$examples/wave.quilt" "$examples/wave.txt" > out
grep -q '36 in wide and 40 1/2 in tall' out
