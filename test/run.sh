#!/bin/sh
# Runs the built program, $PROGRAM, with its Python, in an empty folder.
set -eu

echo 'Go.' > script
echo '[{"name": "a", "day": "2027-01-04", "length_ms": 1000,
        "words": [{"text": "go", "start_ms": 400, "end_ms": 600}]}]' > takes
"$PROGRAM" script takes > out
grep -qx '1      a     0:00.200  0:00.800  Go.' out
