#!/bin/sh
# Tests the built program, $PROGRAM. It runs in an empty folder.
set -eu

echo 'router a mx' > lab
[ "$("$PROGRAM" status --lab lab)" = 'a mx' ]
