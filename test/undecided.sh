#!/bin/bash
# Changes the lab under a waiter whose search stays undecided, through the built program, $PROGRAM.
set -eu
. "$(dirname "$0")/helpers.sh"

trap 'kill -KILL $(jobs -p) 2> /dev/null || true' EXIT

marked() { [ "$("$PROGRAM" status | grep -c marked)" = "$1" ]; }

# Replaces the lab with so many spines, each cabled to so many leaves. If it's `uneven`, each leaf
# lacks a cable, so that the search can't take it for the one before.
fabric() {
  {
    seq -f 'router s%g spine' $1
    seq -f 'router l%g leaf' $2
    for s in $(seq $1); do for l in $(seq $2); do
      if [ "${3-}" != uneven ] || [ $((l % $1 + 1)) != $s ]; then echo "cable s$s:$l l$l:$s"; fi
    done; done
  } > new
  mv new lab
}
pairs() { for i in $(seq $1); do printf 'router a%s\nrouter b%s\ncable a%s b%s\n' $i $i $i $i; done; }
pairs 5 > five
pairs 6 > six
echo 'router a spine' > spine

echo "A mark follows a restore and a withdrawal, however long its waiter has been undecided."
fabric 6 48 uneven
exec 9> locks/s1.lock
flock 9
"$PROGRAM" run --mark-after 0s six -- touch ran 2> log 9>&- &
within 30 marked 12
for undecided_for in 15 5; do
  "$PROGRAM" withdraw --reason fan s6
  within 5 marked 0
  same "$(code_of "$PROGRAM" run --wait 0s spine true)" 0
  sleep $undecided_for
  "$PROGRAM" restore s6
  within 5 marked 12
done

echo "It takes the routers that an edit gives it."
"$PROGRAM" withdraw --reason fan s6
sleep 3
fabric 8 48 uneven
within 5 test -e ran
wait $!
"$PROGRAM" restore s6
exec 9>&-

echo "A long search still ends, while a router is withdrawn and restored and another is in and out of use."
fabric 4 20 uneven
"$PROGRAM" run --wait 2m five true 2> log &
while kill -0 $! 2> /dev/null; do
  "$PROGRAM" withdraw --reason fan l1
  flock locks/l2.lock sleep 0.3
  "$PROGRAM" restore l1
  sleep 0.3
done
wait $! && fail "it ran" || same $? 69
