#!/bin/bash
# Runs requests that are hard to search for in leaf-spine labs, through the built program, $PROGRAM.
set -eu
. "$(dirname "$0")/helpers.sh"

trap 'kill -KILL $(jobs -p) 2> /dev/null || true' EXIT

marked() { [ "$("$PROGRAM" status | grep -c marked)" = "$1" ]; }

# Replaces the lab with so many spines, each cabled to so many leaves. If it's `uneven`, each leaf
# lacks a cable, so that the search can't take it for the one before.
fabric() {
  {
    seq -f 'router s%g spine' $1
    seq -f 'router l%g leaf' $2
    for s in $(seq $1); do for l in $(seq $2); do
      if [ "${3-}" != uneven ] || [ $((l % $1 + 1)) != $s ]; then echo "cable s$s:$l l$l:$s"; fi
    done; done
  } > new
  mv new lab
}
pairs() { for i in $(seq $1); do printf 'router a%s\nrouter b%s\ncable a%s b%s\n' $i $i $i $i; done; }
pairs 5 > five
pairs 6 > six

huge='--effort 100000000000'

echo "A job starts after the restore that it needs, whether or not it has decided that it does."
for kind in even uneven; do
  fabric 6 48 $kind
  "$PROGRAM" withdraw --reason fan s6
  "$PROGRAM" run --mark-after 0s six -- touch ran 2> log &
  within 30 test -s log
  "$PROGRAM" restore s6
  within 5 test -e ran
  wait $!
  rm log ran
done

echo "A mark leaves a withdrawn router even if its waiter's effort would last for hours."
exec 8> locks/s1.lock
flock 8
"$PROGRAM" withdraw --reason fan $(seq -f l%g 48)
"$PROGRAM" run $huge --mark-after 0s six true 2> log 8>&- &
within 30 compgen -G 'locks/*.mark' > /dev/null
"$PROGRAM" restore $(seq -f l%g 48)
within 5 marked 12
sleep 2
"$PROGRAM" withdraw --reason fan s6
within 5 marked 0
kill $!
wait $! || true
"$PROGRAM" restore s6
exec 8>&-

echo "A refusal goes by the lab as it is when a long search ends."
for edit in '5 20 0' '4 19 69'; do
  set -- $edit
  fabric 4 14 uneven
  "$PROGRAM" run $huge five true 2> log &
  sleep 0.4
  fabric $1 $2
  wait $! && code=0 || code=$?
  same $code $3
done

echo "Fans get the fewest spines at once, in a fabric whose leaves are cabled in pairs."
fabric 8 48
for l in $(seq 1 2 47); do echo "cable l$l:peer l$((l + 1)):peer"; done >> lab
models_for_fan() {
  { seq -f 'router h%g' $1; for e in $(seq $2); do echo "router e$e"; seq -f "cable e$e h%g" $1; done; } > fan
  "$PROGRAM" run --wait 0s fan printenv TESTBED_ROUTERS | tr -d '0-9 '
}
same "$(models_for_fan 3 9)" ssslllllllll
same "$(models_for_fan 3 8)" sssllllllll
same "$(models_for_fan 2 6)" ssllllll
same "$(models_for_fan 4 3)" llllsss
same "$(models_for_fan 4 9)" sssslllllllll
