#!/bin/sh
# Runs the built program, $PROGRAM, in an empty folder and with no terminal.
set -eu

"$PROGRAM" --help | grep -q 'DRAFT BOOKMARK'

echo '[1 2 [3 4] x2] x10' > scarf.draft
code=0
"$PROGRAM" scarf.draft scarf.bookmark < /dev/null 2> err || code=$?
[ "$code" = 1 ]
grep -q 'needs a terminal' err
[ ! -e scarf.bookmark ]
