#!/bin/bash
# Withdraws and restores pieces under real tests, through the built program, $PROGRAM.
set -eu
. "$(dirname "$0")/helpers.sh"

mkdir in_use
cat > lab <<'END'
router r1 mx204
router r2 ptx1000
router r3 ptx1000
cable r1:et-0/0/0:1 r2:et-1/0/0:1
cable r1:et-0/0/0:2 r3:et-1/0/0:2
END
printf 'router a mx204\nrouter b ptx1000\ncable a b\n' > pair
echo 'router a mx204' > single

echo "A test withdraws its own router, in UTC under its user's name, and a repairer can take it."
before=$(date +%s)
same "$(umask 077; USER=nobody TZ=Asia/Tokyo "$PROGRAM" run single -- sh -c '
  "$PROGRAM" withdraw --reason "left in a bad state" --wait 1h $TESTBED_ROUTER_a 2> err
  echo $?
  "$PROGRAM" status | head -1' | xargs)" '75 r1 mx204 draining'
read -r piece _ _ user _ when reason <<< "$("$PROGRAM" status | tail -1)"
name=$(awk -F: -v id="$(id -u)" '$3 == id { print $1; exit }' /etc/passwd)
same "$piece $user $reason" "r1 ${name:-$(id -u)} left in a bad state"
when=$(date -d "${when%:}" +%s)
[ "$before" -le "$when" ]
[ "$when" -le "$(date +%s)" ]
same "$(stat -c %a locks/r1.withdrawn)" 666
flock -n locks/r1.lock true

echo "Whatever has a record's name keeps its router out, and can be replaced or restored."
for make in touch mkdir mkfifo 'ln -s nowhere' 'ln -s ../lab'; do
  for is_replaced in false true; do
    "$PROGRAM" restore r1
    $make locks/r1.withdrawn
    same "$(code_of "$PROGRAM" run --wait 0s single true)" 75
    same "$("$PROGRAM" status | tail -1)" "r1 withdrawn by ? at ?: its record can't be read"
    if $is_replaced; then
      "$PROGRAM" withdraw --reason again r1
      "$PROGRAM" status | grep -q ': again$'
    fi
  done
done
"$PROGRAM" restore r1

echo "In a crowd, no test has a piece from the end of a wait until it's restored."
cat > use <<'END'
set -eu
for piece in $TESTBED_ROUTER_b "r1:${TESTBED_PORTS_1% *}"; do
  mkdir "in_use/${piece##*/}"
  sleep 0.02
  rmdir "in_use/${piece##*/}"
done
echo >> uses
END
pids=()
trap 'touch enough' EXIT
for mark_after in 0s 0s 1h 1h; do
  while [ ! -e enough ]; do
    "$PROGRAM" run --wait 1m --mark-after $mark_after pair sh use 2>> log
  done &
  pids+=($!)
done
for _ in 1 2 3 4; do
  for piece in r2 r1:et-0/0/0:1; do
    sleep 0.3
    "$PROGRAM" withdraw --reason upgrade --wait 1m $piece
    mkdir "in_use/${piece##*/}"
    for _ in $(seq 20); do "$PROGRAM" withdraw --reason "still at it" $piece; done
    rmdir "in_use/${piece##*/}"
    "$PROGRAM" restore $piece
  done
done
touch enough
for pid in "${pids[@]}"; do wait "$pid" || fail "$(grep -v -e waiting -e marked log)"; done
[ -s uses ]
same "$(ls -A locks | xargs)" 'r1.lock r2.lock r3.lock'
