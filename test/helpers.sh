# What the scripts share. Each starts in an empty folder, and reads this file with sh or bash.

mkdir locks
export TESTBED_LAB="$PWD/lab" TESTBED_LOCKS="$PWD/locks"

# A script that repeats a check can set $context to say which round it's in.
fail() { echo "${context:+$context: }$*"; exit 1; }
same() { [ "$1" = "$2" ] || fail "expected '$2', but got '$1'"; }

# Prints a command's exit code, and leaves its output in the files "out" and "err".
code_of() { "$@" > out 2> err && echo 0 || echo $?; }

has_marks() { [ "$(ls locks | grep -c '\.mark$')" = "$1" ]; }

# Repeats a command until it succeeds, for up to $1 seconds.
within() {
  local limit=$(($(date +%s) + $1))
  shift
  until "$@"; do
    [ "$(date +%s)" -le $limit ] || fail "gave up waiting for: $*"
    sleep 0.05
  done
}
