#!/bin/sh
# Runs README.md's example through the built program, $PROGRAM, with its Python.
set -eu

example=$(dirname "$0")/../example
"$PROGRAM" "$example/script.txt" "$example/takes.json" > out
diff "$example/report.txt" out

code=0
"$PROGRAM" "$example/script.txt" "$example/script.txt" > out 2> err || code=$?
test "$code" = 2
test ! -s out
grep -q '^best-takes: ' err
