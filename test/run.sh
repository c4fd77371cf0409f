#!/bin/sh
# Runs real commands under the built program, $PROGRAM, with flock(1) as the stranger.
set -eu
. "$(dirname "$0")/helpers.sh"

cat > lab <<'END'
router x mx
router y mx edge
router z mx
cable x:0 y:1 fast
cable z:2 y:3
END
printf 'router a edge\nrouter b\ncable a b\n' > pair

is_free() { flock -n "locks/$1.lock" true; }

# Starts a command that runs until the file "go" appears, after the shell line in $1.
start_test() {
  rm -f go started
  "$PROGRAM" run pair -- bash -c "$1"'; : > started
    for _ in $(seq 600); do [ -e go ] && break; sleep 0.05; done' &
  testbed=$!
  within 20 test -e started
}

echo "The command is told what it has, and a stranger's router is avoided."
show='echo "$TESTBED_ROUTERS, $TESTBED_ROUTER_b, $TESTBED_PORTS_1"'
same "$("$PROGRAM" run pair -- sh -c "$show")" 'y x, x, 1 0'
same "$(flock locks/x.lock "$PROGRAM" run pair -- sh -c "$show")" 'y z, z, 3 2'
same "$(flock -s locks/x.lock "$PROGRAM" run pair -- sh -c "$show")" 'y z, z, 3 2'
same "$("$PROGRAM" run pair -- sh -c 'readlink /proc/$$/fd/$TESTBED_FD_a')" "$(pwd -P)/locks/y.lock"
same "$("$PROGRAM" run pair -- sh -c 'readlink /proc/$$/fd/$TESTBED_FD_b')" "$(pwd -P)/locks/x.lock"

echo "It gets its arguments, input and descriptors, and its exit code comes back."
same "$(echo in | "$PROGRAM" run pair cat)" in
odd=$(printf -- '--a \377')
same "$("$PROGRAM" run pair -- sh -c 'echo "$1" >&3' sh "$odd" 3>&1)" "$odd"
same "$(code_of "$PROGRAM" run pair -- sh -c 'exit 7')" 7
same "$(code_of "$PROGRAM" run pair -- sh -c 'kill -KILL $$')" 137
same "$(code_of "$PROGRAM" run pair ./missing)" 127
same "$(code_of "$PROGRAM" run pair ./lab)" 126

echo "The locks last if the command closes its descriptors."
start_test 'exec {TESTBED_FD_a}>&- {TESTBED_FD_b}>&-'
if is_free x || is_free y; then fail "a running test lost its routers"; fi
touch go
wait $testbed
is_free x
is_free y

echo "They last if testbed is killed, and end with the command."
start_test :
kill -KILL $testbed
wait $testbed || true
if is_free x || is_free y; then fail "a running test lost its routers"; fi
touch go
within 20 is_free x
within 20 is_free y

echo "A signal reaches the command, which cleans up while it still has the routers."
start_test 'trap "flock -n locks/y.lock true || exit 9" TERM'
kill -TERM $testbed
wait $testbed && code=0 || code=$?
same $code 9

echo "The command can give a router back early."
"$PROGRAM" run pair -- sh -c 'flock -u $TESTBED_FD_b && flock -n locks/x.lock true'

echo "A run inside a run keeps the outer locks, and doesn't wait for them."
echo 'router c' > single
same "$("$PROGRAM" run pair -- "$PROGRAM" run single -- \
  sh -c 'echo $TESTBED_ROUTERS')" z
"$PROGRAM" run pair -- sh -c '"$PROGRAM" run single -- flock -n $TESTBED_FD_a' > /dev/null
same "$(code_of "$PROGRAM" run pair -- "$PROGRAM" run pair true)" 75

echo "Its command isn't told of a cable that its own routers lack."
same "$("$PROGRAM" run pair -- "$PROGRAM" run single -- sh -c 'echo "${TESTBED_PORTS_1-none}"')" none

echo "It can have a router that the test has given back, and options after -- are its command's."
printf 'router x mx edge\nrouter y mx\ncable x:0 y:1\n' > small_lab
cat > nests <<'END'
"$PROGRAM" run --wait 1h single -- echo early || echo "exit $?"
flock -u $TESTBED_FD_b
"$PROGRAM" run single -- sh -c 'echo $TESTBED_ROUTERS ${TESTBED_ROUTER_a-none} ${TESTBED_PORTS_1-none}'
"$PROGRAM" run single -- echo --wait 5s
"$PROGRAM" run single -- ./missing || echo "exit $?"
exit 7
END
same "$(code_of env TESTBED_LAB=small_lab "$PROGRAM" run pair -- sh nests)" 7
same "$(paste -s -d , out)" 'exit 75,y none none,--wait 5s,exit 127'

echo "It's told the same things as it would be outside a run, whatever the two requests are."
printf 'router %s mx\n' u v w | cat lab - > wide_lab
printf 'cable %s\n' 'u:0 v:0' 'v:1 w:1' >> wide_lab
printf 'router a\nrouter c\nrouter d\ncable a c\ncable c d\n' > chain
names='env | grep ^TESTBED_ | cut -d = -f 1 | sort'
for outer in single pair chain; do
  for inner in single chain; do
    same "$(TESTBED_LAB=wide_lab "$PROGRAM" run $outer -- "$PROGRAM" run $inner -- sh -c "$names")" \
      "$("$PROGRAM" run $inner -- sh -c "$names")"
  done
done

echo "Outside a run, a variable of the user's with such a name is passed on."
same "$(TESTBED_ROUTER_USER=me "$PROGRAM" run single printenv TESTBED_ROUTER_USER)" me

echo "A lab that comes from a pipe isn't read again during a wait."
same "$(cat lab | code_of flock locks/y.lock "$PROGRAM" run --lab /dev/stdin --wait 1s pair true)" 75

echo "Nor is one that's empty."
mkfifo pipe
: > pipe &
same "$(code_of timeout 20 "$PROGRAM" check --lab pipe pair)" 69
