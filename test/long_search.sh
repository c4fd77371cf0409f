#!/bin/bash
# Changes the lab during long searches that end in a refusal, through the built program, $PROGRAM.
set -eu
. "$(dirname "$0")/helpers.sh"
. "$(dirname "$0")/fabric_helpers.sh"

echo "A refusal goes by the lab as it is when a long search ends."
for edit in '5 20 0' '4 19 69'; do
  set -- $edit
  fabric 4 14 uneven
  "$PROGRAM" run $huge five true 2> log &
  sleep 0.4
  fabric $1 $2
  wait $! && code=0 || code=$?
  same $code $3
done

echo "A long search still ends, while a router is withdrawn and restored and another is in and out of use."
fabric 4 20 uneven
"$PROGRAM" run --wait 2m five true 2> log &
while kill -0 $! 2> /dev/null; do
  "$PROGRAM" withdraw --reason fan l1
  flock locks/l2.lock sleep 0.3
  "$PROGRAM" restore l1
  sleep 0.3
done
wait $! && fail "it ran" || same $? 69
