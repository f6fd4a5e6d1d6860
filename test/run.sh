#!/bin/sh
# Runs the built program, $PROGRAM, in an empty folder.
set -eu

echo 'The cat sat.' > script
echo '[]' > takes
test "$("$PROGRAM" script takes)" = 'Words: 3, takes: 0'
