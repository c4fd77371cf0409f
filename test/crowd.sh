#!/bin/bash
# Many scripts and some strangers compete for a small lab, through the built program, $PROGRAM.
set -eu
. "$(dirname "$0")/helpers.sh"

mkdir in_use

# Six routers in a ring, each cabled to the next two. A port is named after its far end.
for i in 0 1 2 3 4 5; do
  next=$(((i + 1) % 6)) second=$(((i + 2) % 6))
  echo "router r$i m$((i / 4))"
  echo "cable r$i:r$next r$next:r$i"
  echo "cable r$i:r$second r$second:r$i fast"
done > lab
echo 'router a' > single
printf 'router %s\n' a b > pair
echo 'cable a b fast' >> pair
printf 'router %s\n' a b c > triangle
printf 'cable %s\n' 'a b fast' 'b c' 'c a' >> triangle
printf 'router %s\n' a b c d e f > everything

# Uses routers for $1 seconds. mkdir fails if someone else is using one.
cat > use <<'END'
set -eu
for router in $TESTBED_ROUTERS; do mkdir "in_use/$router"; done
if [ -n "${TESTBED_PORTS_1-}" ]; then
  a=$TESTBED_ROUTER_a b=$TESTBED_ROUTER_b
  [ "$TESTBED_PORTS_1" = "$b $a" ]
  grep -q -e "$a:$b $b:$a fast" -e "$b:$a $a:$b fast" lab
fi
sleep "$1"
for router in $TESTBED_ROUTERS; do rmdir "in_use/$router"; done
END

pids=()
wait_for_all() {
  local code=0
  for pid in "${pids[@]}"; do wait "$pid" || code=$?; done
  pids=()
  [ $code = 0 ] || { grep -v -e waiting -e marked log; exit 1; }
}

echo "No router is used twice at once, and every script gets its turn."
for request in single pair triangle everything; do
  for mark_after in 0s 0s 300ms 1s; do
    for _ in 1 2 3 4; do
      "$PROGRAM" run --wait 2m --mark-after $mark_after $request sh use 0.02 2>> log
    done &
    pids+=($!)
  done
done
for router in r0 r3 r5; do
  for _ in $(seq 15); do
    TESTBED_ROUTERS=$router flock -w 120 locks/$router.lock sh use 0.01 2>> log
    sleep 0.2
  done &
  pids+=($!)
done
wait_for_all

echo "A mark gets a test the whole lab, though small tests never stop coming."
for _ in 1 2 3 4 5 6 7 8; do
  while [ ! -e enough ]; do
    "$PROGRAM" run --wait 2m --mark-after 1h single sh use 0.2 2>> log
  done &
  pids+=($!)
done
sleep 0.5
"$PROGRAM" run --wait 1m --mark-after 500ms everything sh use 0 && code=0 || code=$?
touch enough
wait_for_all
[ $code = 0 ]

echo "Nothing is left behind but the lock files."
[ "$("$PROGRAM" status | grep -c 'free$')" = 6 ]
[ "$(ls -A locks | xargs)" = 'r0.lock r1.lock r2.lock r3.lock r4.lock r5.lock' ]
