#!/bin/bash
# Interrupts the built program, $PROGRAM, at a real terminal that script(1) provides, and without one.
set -eu

if ! command -v script > /dev/null || ! env --default-signal true 2> /dev/null; then
  echo "it needs script(1) and GNU env" > "$SKIP_FILE"
  exit 0
fi

. "$(dirname "$0")/helpers.sh"

export SHELL=/bin/bash
echo 'router x mx' > lab
echo 'router a' > single

# A shell has its background jobs ignore INT and QUIT, and their children would inherit that.
interruptible=(env --default-signal=INT,QUIT)

# A test command that notes each signal, and whether it still has its router. It goes on for a
# second after the first, so that a repeat would be noted too.
cat > note_signals <<'END'
note() { flock -n locks/x.lock true || echo "$1 while locked" >> signals; }
trap 'note INT' INT
trap 'note QUIT' QUIT
echo $PPID > testbed.pid
: > started
for _ in $(seq 600); do [ -e signals ] && break; sleep 0.05 & wait $!; done
for _ in $(seq 20); do sleep 0.05 & wait $!; done
exit 7
END

# Runs the shell line in $1 at a terminal, and then $2 once the file "started" appears. What $2
# prints is typed. Prints the line's exit code.
at_terminal() {
  rm -f started signals
  { within 20 test -e started >&2; eval "$2"; } |
    "${interruptible[@]}" timeout 60 script -qec "$1" /dev/null > screen && echo 0 || echo $?
}

noting='exec "$PROGRAM" run single bash note_signals'

echo "Without a terminal, INT and QUIT are passed on."
for signal in INT QUIT; do
  rm -f started signals
  "${interruptible[@]}" bash -c "$noting" < /dev/null > screen 2>&1 &
  within 20 test -e started
  kill -$signal $!
  wait $! && code=0 || code=$?
  same "$code $(cat signals)" "7 $signal while locked"
done

echo "At a terminal, Ctrl-C and Ctrl-\\ reach the command once, and it cleans up with its router."
same "$(at_terminal "$noting" 'printf "\003"') $(cat signals)" '7 INT while locked'
same "$(at_terminal "$noting" 'printf "\034"') $(cat signals)" '7 QUIT while locked'

# Two signals that come together can count as one, so here testbed is late to see the typed one.
# It has a parent, since script(1) stops when its own child does.
type_int='kill -STOP $(cat testbed.pid); printf "\003"; sleep 0.3; kill -CONT $(cat testbed.pid)'
below_shell='trap : INT; "$PROGRAM" run single bash note_signals'
echo "An INT that's typed or sent to testbed arrives once, whichever streams are the terminal."
for others in '> out 2> err' '< /dev/null 2> err' '< /dev/null > out' '< /dev/null > out 2> err'; do
  for action in "$type_int" 'kill -INT $(cat testbed.pid)'; do
    same "$(at_terminal "$below_shell $others; exit \$?" "$action") $(cat signals)" '7 INT while locked'
  done
done

echo "The command can read the terminal."
echo ': > started; read -r line; echo "$line" > signals' > reads
same "$(at_terminal '"$PROGRAM" run single sh reads' 'echo typed') $(cat signals)" '0 typed'

echo "Ctrl-C ends a shell's loop of tests, and frees the router."
echo 'echo >> runs; : > started; exec sleep 20' > long_test
loop='for _ in 1 2; do "$PROGRAM" run single sh long_test; done'
same "$(at_terminal "$loop" 'printf "\003"') $(wc -l < runs)" '130 1'
flock -n locks/x.lock true

echo "Ctrl-C ends a wait, and its mark with it."
exec 9< locks/x.lock
flock 9
: > log
waiting=': > started; exec "$PROGRAM" run --mark-after 0s single true 2> log 9<&-'
same "$(at_terminal "$waiting" 'within 20 grep -q marked log >&2; printf "\003"')" 130
exec 9<&-
"$PROGRAM" run --wait 0s single true
