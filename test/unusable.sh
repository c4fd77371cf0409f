#!/bin/sh
# Runs the built program, $PROGRAM, with a real folder, link or pipe in place of a lock file.
set -eu
. "$(dirname "$0")/helpers.sh"

cat > lab <<'END'
router ash mx204 bgp
router birch mx204 mpls
router oak ptx1000 bgp macsec
cable ash:et0 birch:et0
cable oak:et1 birch:et2
END
echo 'router a bgp' > bgp
echo 'router a macsec' > macsec
printf 'router a bgp\nrouter b mpls\ncable a b\n' > pair
printf 'router a bgp\nrouter b bgp\ncable a b\n' > two

# Makes the lock file of the router $1 bad, in a new lock folder.
spoil() {
  rm -rf locks
  mkdir locks
  bad=$1.lock
  $make locks/$bad
}

# Checks the exit code $1 and the output $2 of a command, which names the bad file once and leaves it.
gives() {
  expected="$1 $2"
  shift 2
  before=$(stat -c '%F %i %a %y %z' locks/$bad)
  "$PROGRAM" "$@" > out 2> err && code=0 || code=$?
  same "$code $(xargs < out)" "$expected"
  same "$(grep -c $bad err)" 1
  same "$(stat -c '%F %i %a %y %z' locks/$bad)" "$before"
}

for make in mkdir mkfifo 'ln -s birch.lock' 'ln -s nowhere' 'ln -s ../lab'; do
  context=$make
  spoil oak
  gives 0 ash run bgp -- printenv TESTBED_ROUTERS
  gives 74 '' run macsec -- echo ran
  gives 69 '' run two -- echo ran
  grep -q impossible err

  spoil ash
  gives 0 'oak birch et1 et2' run pair -- printenv TESTBED_ROUTERS TESTBED_PORTS_1
  gives 0 'ash mx204 unusable birch mx204 free oak ptx1000 free' status

  # The outer run holds oak, and the inner one waits for it.
  gives 0 '75 testbed: marked oak 1' run macsec -- sh -c '
    env -u TESTBED_ROUTERS "$PROGRAM" run --wait 1s --mark-after 0s bgp -- echo ran 2> inner
    echo $?
    grep "^testbed: marked" inner
    grep -c ash.lock inner'
done
