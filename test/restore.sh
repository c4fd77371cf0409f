#!/bin/bash
# Restores pieces that real scripts are waiting for, through the built program, $PROGRAM.
set -eu
. "$(dirname "$0")/helpers.sh"

printf 'router a1 mx204\nrouter a2 ptx1000\ncable a1:et0 a2:et0\n' > lab
echo 'router a mx204' > mx
echo 'router a ptx1000' > ptx
printf 'router a mx204\nrouter b ptx1000\ncable a b\n' > pair
trap 'touch enough; kill -KILL $(jobs -p) 2> /dev/null || true' EXIT

withdraw() { "$PROGRAM" withdraw --reason broken "$@"; }
try() { "$PROGRAM" run --wait 0s "$1" -- printenv TESTBED_ROUTERS 2> err || echo "exit $?"; }

# Starts a job, and waits for its mark. Once it's granted, it notes that and runs until `finish`.
queued=0
queue() {
  "$PROGRAM" run --wait 1m --mark-after 0s "$1" -- sh -c \
    'echo "$0:$TESTBED_ROUTERS" >> ran; until [ -e enough ]; do sleep 0.02; done' "$2" 2>> log 8>&- &
  queued=$((queued + 1))
  within 20 has_marks $queued
}
finish() {
  touch enough
  wait
  same "$(xargs < ran)" "$1"
  rm enough ran
  queued=0
}

echo "Four jobs get a restored router in their order, ahead of a newcomer."
withdraw a2
for job in 1 2 3 4; do queue ptx $job; done
"$PROGRAM" restore a2
same "$(try ptx)" 'exit 75'
finish '1:a2 2:a2 3:a2 4:a2'

echo "So do three that need a port, and until then they keep nobody from its routers."
withdraw a2:et0
for job in 1 2 3; do queue pair $job; done
same "$(try mx)" a1
"$PROGRAM" restore a2:et0
same "$(try pair)" 'exit 75'
finish '1:a1 a2 2:a1 a2 3:a1 a2'

echo "A job that still has no match keeps nobody from a restored router."
withdraw a1 a2
queue pair 1
"$PROGRAM" restore a2
same "$(try ptx)" a2
"$PROGRAM" restore a1
same "$(try ptx)" 'exit 75'
finish '1:a1 a2'

echo "A restored router that no mark needs can be had at once."
withdraw a1 a2
queue ptx 1
"$PROGRAM" restore a1 a2
same "$(try ptx) $(try mx)" 'exit 75 a1'
finish '1:a2'

echo "A job that has to wait for a stranger too keeps the restored router from a later, smaller one."
exec 8> locks/a1.lock
flock 8
withdraw a2
queue pair large
queue ptx small
"$PROGRAM" restore a2
same "$(try ptx)" 'exit 75'
sleep 0.5
exec 8>&-
finish 'large:a1 a2 small:a2'

echo "A suspended job is passed, and those behind it keep their order."
withdraw a2
queue ptx suspended
suspended=$!
kill -STOP $suspended
for job in 1 2 3; do queue ptx $job; done
timeout 4 "$PROGRAM" restore a2
same "$(try ptx)" 'exit 75'
kill -KILL $suspended
finish '1:a2 2:a2 3:a2'

echo "A restore that's killed as it waits changes nothing, and leaves nothing in the way."
withdraw a2
queue ptx suspended
suspended=$!
kill -STOP $suspended
queue pair 1
"$PROGRAM" restore a2 &
within 20 grep -q '^plan: ' locks/2-*.mark
kill -KILL $!
wait $! || true
same "$(try ptx) $(try mx)" 'exit 75 a1'
kill -KILL $suspended
"$PROGRAM" restore a2
finish '1:a1 a2'

echo "A restore that's suspended costs no job its turn at another's router, and finishes when it's resumed."
echo 'router a' > any
withdraw a1 a2
queue any suspended
suspended=$!
kill -STOP $suspended
queue any 1
queue any 2
"$PROGRAM" restore a1 &
stalled=$!
within 20 grep -q '^plan: ' locks/3-*.mark
kill -STOP $stalled
timeout 4 "$PROGRAM" restore a2
same "$(try any)" 'exit 75'
within 20 test -s ran
kill -CONT $stalled
wait $stalled
same "$(try any)" 'exit 75'
kill -KILL $suspended
finish '1:a2 2:a1'

echo "Nor does one that's killed just as the other returns."
withdraw a1 a2
queue any suspended
suspended=$!
kill -STOP $suspended
queue any 1
"$PROGRAM" restore a2 &
finishing=$!
sleep 1
"$PROGRAM" restore a1 &
wait $finishing
kill -TERM $!
same "$(try any)" 'exit 75'
kill -KILL $suspended
finish '1:a2'
"$PROGRAM" restore a1

echo "A restore that's suspended keeps nobody from a router that another restores, if no mark can use it yet."
withdraw a1 a2
queue pair 1
queue ptx suspended
suspended=$!
kill -STOP $suspended
"$PROGRAM" restore a1 a2 &
stalled=$!
within 20 grep -q '^plan: ' locks/1-*.mark
kill -STOP $stalled
kill -KILL $suspended
"$PROGRAM" restore a1
same "$("$PROGRAM" run --wait 2s mx -- printenv TESTBED_ROUTERS 2> err)" a1
kill -CONT $stalled
finish '1:a1 a2'

same "$(try ptx)" a2
same "$(ls -A locks | xargs)" 'a1.lock a2.lock'
