#!/bin/sh
# Tests the built program, $PROGRAM. It runs in an empty folder.
set -eu

echo 'router a mx' > lab
mkdir locks
[ "$("$PROGRAM" status --lab lab --locks locks)" = 'a  mx  free' ]
[ "$(flock locks/a.lock "$PROGRAM" status --lab lab --locks locks)" = 'a  mx  taken' ]
