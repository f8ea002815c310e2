#!/bin/sh
# Runs a day through the built program, $PROGRAM, in an empty folder.
set -eu

printf 'series,account,contracts\nCALL,A,60\nCALL,B,40\n' | "$PROGRAM" day open -
"$PROGRAM" day record N1 CALL Ann 70
code=0
"$PROGRAM" day record N2 CALL Bob 31 || code=$?
test "$code" = 1
"$PROGRAM" day series | grep -x 'CALL,100,0,70,30'
