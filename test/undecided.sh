#!/bin/bash
# Changes the lab under a waiter whose search stays undecided, through the built program, $PROGRAM.
set -eu
. "$(dirname "$0")/helpers.sh"
. "$(dirname "$0")/fabric_helpers.sh"

echo 'router a spine' > spine
marked() { [ "$("$PROGRAM" status | grep -c marked)" = "$1" ]; }

echo "A job starts after the restore that it needs, whether or not it has decided that it does."
for kind in even uneven; do
  fabric 6 48 $kind
  "$PROGRAM" withdraw --reason fan s6
  "$PROGRAM" run --mark-after 0s six -- touch ran 2> log &
  within 30 test -s log
  "$PROGRAM" restore s6
  within 5 test -e ran
  wait $!
  rm log ran
done

echo "A mark leaves a withdrawn router even if its waiter's effort would last for hours."
fabric 6 48 uneven
exec 8> locks/s1.lock
flock 8
"$PROGRAM" withdraw --reason fan $(seq -f l%g 48)
"$PROGRAM" run $huge --mark-after 0s six true 2> log 8>&- &
within 30 compgen -G 'locks/*.mark' > /dev/null
"$PROGRAM" restore $(seq -f l%g 48)
within 5 marked 12
sleep 2
"$PROGRAM" withdraw --reason fan s6
within 5 marked 0
kill $!
wait $! || true
"$PROGRAM" restore s6
exec 8>&-

echo "A mark follows a restore and a withdrawal, however long its waiter has been undecided."
fabric 6 48 uneven
exec 9> locks/s1.lock
flock 9
"$PROGRAM" run --mark-after 0s six -- touch ran 2> log 9>&- &
within 30 marked 12
for undecided_for in 15 5; do
  "$PROGRAM" withdraw --reason fan s6
  within 5 marked 0
  same "$(code_of "$PROGRAM" run --wait 0s spine true)" 0
  sleep $undecided_for
  "$PROGRAM" restore s6
  within 5 marked 12
done

echo "It takes the routers that an edit gives it."
"$PROGRAM" withdraw --reason fan s6
sleep 3
fabric 8 48 uneven
within 5 test -e ran
wait $!
"$PROGRAM" restore s6
exec 9>&-
