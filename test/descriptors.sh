#!/bin/bash
# Checks the descriptors that the built program, $PROGRAM, gives to a command.
set -eu

# Whatever started this script may have left some open.
for fd in $(seq 3 99); do exec {fd}>&-; done

. "$(dirname "$0")/helpers.sh"

printf 'router %s mx\n' x y z > lab
echo 'router a' > single

echo "A script that saves its output as descriptor 3 keeps its router when testbed is killed."
cat > orphan <<'END'
exec 3>&1
kill -KILL $PPID
while [ "$(readlink /proc/$PPID/exe)" ]; do sleep 0.05; done
flock -w 0.5 locks/x.lock echo free || echo locked
END
same "$("$PROGRAM" run single sh orphan)" locked

echo "A script may use every number from 3 to 9, and still has each of its locks."
cat > reuse <<'END'
exec 3>&1 4>&1 5>&1 6>&1 7>&1 8>&1 9>&1
for role in $(cut -d ' ' -f 2 request); do
  lock=locks/$(printenv TESTBED_ROUTER_$role).lock
  [ /proc/$$/fd/$(printenv TESTBED_FD_$role) -ef $lock ] || echo "lost $lock"
done
END
seq -f 'router r%g mx' 64 >> lab
for count in 1 2 7 8 64; do
  seq -f 'router p%g' $count > request
  same "$("$PROGRAM" run request sh reuse)" ''
done

echo "An inherited descriptor reaches the command at its own number, beside the locks."
seq -f 'router p%g' 3 > request
cat > compare <<'END'
[ /proc/$$/fd/$1 -ef $2 ] || echo "lost $2 at $1"
[ "$(ls -l /proc/$$/fd | grep -c '\.lock$')" = 3 ] || echo "lost a lock"
END
inherits() { eval '"$PROGRAM" run request sh compare $1 $2' "$1< $2"; }
for number in $(seq 3 14) 63 73 74; do same "$(inherits $number lab)" ''; done

# A folder or a device can't be passed below a lock, so these begin above the lowest three numbers.
for number in $(seq 6 14) 63 73 74; do
  same "$(inherits $number /dev/null)$(inherits $number locks)" ''
done
