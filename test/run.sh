#!/bin/sh
# Runs the built program, $PROGRAM, in an empty folder.
set -eu

echo 'The cat sat.' > script
test "$("$PROGRAM" script)" = 'Script: 3 words'
