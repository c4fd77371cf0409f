#!/bin/bash
# Signals the built program, $PROGRAM, while it runs a command. terminal.sh does so at a terminal.
set -eu

if ! command -v setsid > /dev/null || ! env --default-signal true 2> /dev/null; then
  echo "it needs setsid(1) and GNU env" > "$SKIP_FILE"
  exit 0
fi

top=$PWD
export TESTBED_LAB="$top/lab" TESTBED_LOCKS=locks
printf 'router %s mx\n' x y z > lab
echo 'router a' > single
run=("$PROGRAM" run "$top/single" --)

fail() { echo "$*"; exit 1; }
same() { [ "$1" = "$2" ] || fail "${case-}: expected '$2', but got '$1'"; }

eventually() {
  for _ in $(seq 400); do
    if "$@"; then return; fi
    sleep 0.05
  done
  fail "${case-}: this never came true: $*"
}

# Starts a command as a job of its own, in a new folder, and waits for the file "started". $job is
# then its process and its group. A shell has its background jobs ignore INT and QUIT, so that's undone.
start_job() {
  cd "$(mktemp -d "$top/job.XXXXXX")"
  mkdir locks
  setsid env --default-signal=INT,QUIT "$@" < /dev/null > out 2> err &
  job=$!
  eventually test -e started
}

wait_for_job() { wait $job && code=0 || code=$?; }

echo "A test whose job is cancelled finishes its cleanup."
cat > cleans_up <<'END'
trap 'sleep 0.3; echo cleaned' EXIT
sleep 20 &
sleep 0.05
: > started
wait
END
for _ in 1 2 3 4 5; do
  start_job "${run[@]}" bash "$top/cleans_up"
  kill -TERM -- -$job
  wait_for_job
  same "$code $(cat out)" '143 cleaned'
done
