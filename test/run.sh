#!/bin/sh
# Checks that the built program, $PROGRAM, explains itself and refuses a missing file.
set -e

"$PROGRAM" --help | grep -q PERIODS

code=0
"$PROGRAM" missing.csv 2> err || code=$?
[ "$code" = 2 ]
grep -q 'no such file or folder' err
