#!/bin/sh
# Runs a small script through the built program, $PROGRAM, in an empty folder.
set -eu

printf 'begin a\nadd a duty 30\ncommit a\n' > script
"$PROGRAM" run db script > out
grep -qx '3: commit a -> saved' out

code=0
"$PROGRAM" run db missing 2> err || code=$?
test "$code" = 2
grep -q 'no such file or folder' err

"$PROGRAM" run db script > out
test "$("$PROGRAM" show db)" = 'duty 60'
test "$("$PROGRAM" show db/.)" = 'duty 60'
