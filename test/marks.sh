#!/bin/bash
# Queues real scripts behind a stranger, through the built program, $PROGRAM.
set -eu
. "$(dirname "$0")/helpers.sh"

printf 'router r1 mx204\nrouter r2 ptx1000\ncable r1:1 r2:1\n' > lab
echo 'router a mx204' > mx
echo 'router a ptx1000' > ptx
printf 'router a mx204\nrouter b ptx1000\ncable a b\n' > pair
trap 'kill -KILL $(jobs -p) 2> /dev/null || true' EXIT

exec 8> locks/r1.lock
flock 8
queue() { "$PROGRAM" run --wait 1m --mark-after 0s "$@" >> ran 2>> log 8>&- & }

echo "A mark keeps a smaller test off its routers, until its waiter is killed."
queue pair -- echo pair
within 20 has_marks 1
same "$(code_of "$PROGRAM" run --wait 0s ptx true)" 75
kill -KILL $!
wait $! || true
same "$("$PROGRAM" run --wait 0s ptx printenv TESTBED_ROUTERS)" r2
has_marks 0

echo "A waiter that sees an edit to the lab stays ahead of one that doesn't."
cp lab unedited
queue mx -- echo first
within 20 has_marks 1
queue --lab unedited mx -- echo second
within 20 has_marks 2
{ echo 'router spare ex4300'; cat lab; } > new
mv new lab
sleep 2
exec 8>&-
wait
same "$(xargs < ran)" 'first second'
