#!/bin/bash
# Checks the descriptors that the built program, $PROGRAM, gives to a command.
set -eu

# Whatever started this script may have left some open.
for fd in $(seq 3 99); do exec {fd}>&-; done

mkdir locks
export TESTBED_LAB="$PWD/lab" TESTBED_LOCKS="$PWD/locks"
printf 'router %s mx\n' x y z > lab
echo 'router a' > single

fail() { echo "$*"; exit 1; }
same() { [ "$1" = "$2" ] || fail "expected '$2', but got '$1'"; }

echo "A script that saves its output as descriptor 3 keeps its router when testbed is killed."
cat > orphan <<'END'
exec 3>&1
kill -KILL $PPID
while [ "$(readlink /proc/$PPID/exe)" ]; do sleep 0.05; done
flock -w 0.5 locks/x.lock echo free || echo locked
END
same "$("$PROGRAM" run single sh orphan)" locked
