#!/bin/sh
# Runs the built program, $PROGRAM, in an empty folder.
set -eu

echo '[1 2 [3 4] x2] x10' > scarf.draft
[ "$("$PROGRAM" scarf.draft)" = "60 picks" ]
