#!/bin/sh
# Tries the built program, $PROGRAM, in an empty folder.
set -e

"$PROGRAM" --help | grep -q usage

code=0
"$PROGRAM" list days missing 2> error || code=$?
test "$code" = 2
grep -q 'no such file or folder' error
