#!/bin/bash
# Signals the built program, $PROGRAM, while it runs a command. terminal.sh does so at a terminal.
set -eu

if ! command -v setsid > /dev/null || ! env --default-signal true 2> /dev/null; then
  echo "it needs setsid(1) and GNU env" > "$SKIP_FILE"
  exit 0
fi

. "$(dirname "$0")/helpers.sh"

# Each job has a folder of its own, with its own locks.
top=$PWD
export TESTBED_LOCKS=locks
printf 'router %s mx\n' x y z > lab
echo 'router a' > single
run=("$PROGRAM" run "$top/single" --)

# Starts a command as a job of its own, in a new folder, and waits for the file "started". $job is
# then its process and its group. A shell has its background jobs ignore INT and QUIT, so that's undone.
start_job() {
  cd "$(mktemp -d "$top/job.XXXXXX")"
  mkdir locks
  setsid env --default-signal=INT,QUIT "$@" < /dev/null > out 2> err &
  job=$!
  within 20 test -e started
}

wait_for_job() { wait $job && code=0 || code=$?; }

echo "A test whose job is cancelled finishes its cleanup."
cat > cleans_up <<'END'
trap 'sleep 0.3; echo cleaned' EXIT
sleep 20 &
sleep 0.05
: > started
wait
END
for _ in 1 2 3 4 5; do
  start_job "${run[@]}" bash "$top/cleans_up"
  kill -TERM -- -$job
  wait_for_job
  same "$code $(cat out)" '143 cleaned'
done

# A test command that notes each signal $1, until the file "go" appears.
cat > "$top/counts" <<'END'
trap "echo >> signals" $1
: > signals
: > started
for _ in $(seq 1200); do [ -e go ] && break; sleep 0.05 & wait $!; done
flock -n locks/$TESTBED_ROUTER_a.lock true || exit 7
END

has_had() { [ "$(wc -l < signals)" -ge "$1" ]; }

# Waits for the command's signal number $1, and then for longer than another could be late.
settles_at() {
  within 20 has_had $1
  sleep 0.6
  same "$(wc -l < signals)" $1
}

# Sends the signal $1 in each way to a job that the other arguments begin.
each_way_arrives_once() {
  local signal=$1
  context="$*"
  start_job "${@:2}" bash "$top/counts" $signal
  trap ': > go' EXIT

  kill -$signal $job
  settles_at 1
  kill -$signal -- -$job
  settles_at 2
  kill -$signal $job
  settles_at 3

  # Two signals that come together can count as one, so here testbed is late to see its own.
  kill -STOP $job
  kill -$signal -- -$job
  sleep 0.6
  kill -CONT $job
  settles_at 4

  : > go
  wait_for_job
  same $code 7
}

each_signal_arrives_once() {
  local checks=() failures=0
  for signal in TERM HUP INT QUIT USR1 USR2; do
    each_way_arrives_once $signal "$@" &
    checks+=($!)
  done
  for check in "${checks[@]}"; do wait $check || failures=$((failures + 1)); done
  same "$failures failures" '0 failures'
}

echo "Each signal reaches the command once, whether it's sent to testbed or to its group."
each_signal_arrives_once "${run[@]}"

echo "So it does through a run inside a run."
each_signal_arrives_once "${run[@]}" "${run[@]}"

echo "So it does if the command has left the group, as timeout(1) does."
each_signal_arrives_once "${run[@]}" setsid
each_signal_arrives_once "${run[@]}" setsid "${run[@]}"

echo "So it does if the job began by ignoring INT and QUIT, and the command wants them."
each_signal_arrives_once env --ignore-signal=INT,QUIT "${run[@]}" env --default-signal=INT,QUIT

echo "A signal to the group reaches the command's children, and then nothing of the job is left."
is_job_gone() { ! grep -qsE "^[0-9]+ \(.*\) [^Z] [0-9]+ $job " /proc/[0-9]*/stat; }
for signal in TERM KILL; do
  start_job "${run[@]}" sh -c 'sleep 60 & sleep 0.05; : > started; wait'
  kill -$signal -- -$job
  wait_for_job 2> /dev/null
  within 20 is_job_gone
  flock -n locks/x.lock true
done

echo "Nor is anything left if testbed alone is killed, once the command has ended."
start_job "${run[@]}" bash "$top/counts" TERM
kill -KILL $job
wait_for_job 2> /dev/null
kill -TERM -- -$job
settles_at 1
: > go
within 20 is_job_gone
flock -n locks/x.lock true

echo "A signal to the group isn't lost if it comes just before the command starts."
for spins in $(seq 0 4 600); do
  setsid "${run[@]}" sleep 20 2> /dev/null &
  job=$!
  until [ /proc/$job/exe -ef "$PROGRAM" -o ! -e /proc/$job ]; do :; done
  for ((i = 0; i < spins; i++)); do :; done
  kill -TERM -- -$job
  wait_for_job 2> /dev/null
  same $code 143
done

echo "The witness doesn't have testbed's name, which killall would match, and is gone when it ends."
start_job "${run[@]}" bash "$top/counts" TERM
witness=$(grep -lsE "^[0-9]+ \(exe\) . $job " /proc/[0-9]*/stat | cut -d / -f 3)
same "$(tr -d '\0' < /proc/$witness/cmdline)" signal-witness
: > go
wait_for_job
[ ! -e /proc/$witness ]

echo "A nested run in a session of its own passes on nothing that its command sent to that group."
cat > "$top/cancels" <<'END'
trap 'echo TERM' TERM
kill -TERM $1
for _ in $(seq 15); do sleep 0.1; done
flock -n locks/$TESTBED_ROUTER_a.lock true || echo "still has $TESTBED_ROUTER_a"
exit 7
END
same "$("${run[@]}" setsid -w "${run[@]}" sh "$top/cancels" 0; echo $?)" $'TERM\nstill has y\n7'

echo "A command that signals testbed as it starts gets that signal back."
same "$("${run[@]}" sh -c 'exec sh "$0" $PPID' "$top/cancels"; echo $?)" $'TERM\nstill has x\n7'
