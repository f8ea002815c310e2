#!/bin/sh
# Runs a small day through $PROGRAM, with a closed output, and checks who can read its journal.
set -eu

printf 'series,account,contracts\nCALL,A,60\nCALL,B,40\n' | "$PROGRAM" day open -
"$PROGRAM" day record N1 CALL Ann 70
code=0
"$PROGRAM" day record N2 CALL Bob 31 || code=$?
test "$code" = 1
"$PROGRAM" day series | grep -x 'CALL,100,0,70,30'

# A command whose output is closed still does its work, and mustn't print into the journal instead.
code=0
"$PROGRAM" day record N2 CALL Bob 30 >&- || code=$?
test "$code" = 3
"$PROGRAM" day series | grep -x 'CALL,100,0,100,0'

# Only the user who opened the day can read its journal.
test "$(ls -l day/journal.0 day/journal.1 | cut -c 1-10 | sort -u)" = -rw-------
