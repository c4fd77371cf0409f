#!/bin/sh
# Runs the built program, $PROGRAM, on a lab of 5,000 routers and 20,000 cables.
set -eu
. "$(dirname "$0")/helpers.sh"

# Each router is cabled to the next four, and one in a hundred is of a rare model.
awk 'BEGIN {
  for (i = 0; i < 5000; i++) {
    print "router r" i, (i % 100 ? "common" : "rare")
    for (k = 1; k <= 4; k++) print "cable r" i ":up" k, "r" (i + k) % 5000 ":down" k
  }
}' > lab

chain() {
  awk -v n="$1" 'BEGIN { for (i = 0; i < n; i++) { print "router p" i; if (i) print "cable p" i - 1, "p" i } }'
}

echo "The largest request gets 64 locks, all on common routers."
chain 64 > request
"$PROGRAM" run request -- sh -c 'ls -l /proc/$$/fd' > descriptors
[ "$(grep -c '\.lock$' descriptors)" = 64 ]
[ "$(grep -c -e '00\.lock$' -e '/r0\.lock$' descriptors)" = 0 ]

echo "Each role is told its own lock, and each cable its own ports."
cat > check_variables <<'END'
set -eu
for i in $(seq 0 63); do
  router=$(printenv TESTBED_ROUTER_p$i)
  [ "/proc/$$/fd/$(printenv TESTBED_FD_p$i)" -ef "locks/$router.lock" ]
  if [ $i != 0 ]; then
    set -- $(printenv TESTBED_PORTS_$i)
    grep -qxF -e "cable $previous:$1 $router:$2" -e "cable $router:$2 $previous:$1" lab
  fi
  previous=$router
done
END
"$PROGRAM" run request bash check_variables

echo "It gets a rare router that it names and common ones around it, and can name all 64 to run again."
first=$("$PROGRAM" run --wait 0s --use p31=r2500 request printenv TESTBED_ROUTERS)
[ "$(echo $first | cut -d ' ' -f 32)" = r2500 ]
[ "$(printf '%s\n' $first | grep -c '00$')" = 1 ]
uses=$(printf '%s\n' $first | awk '{ print "--use p" NR - 1 "=" $1 }')
[ "$("$PROGRAM" run --wait 0s $uses request printenv TESTBED_ROUTERS)" = "$first" ]
[ "$(code_of flock locks/r2500.lock "$PROGRAM" run --wait 0s $uses request true)" = 75 ]
[ "$(code_of "$PROGRAM" run --wait 1m --use p62=r0 --use p63=r5 request true)" = 69 ]

chain 65 > request
[ "$(code_of "$PROGRAM" run request true)" = 126 ]

echo "Six routers that are all cabled together are refused, and so are 51 rare ones."
awk 'BEGIN { for (i = 0; i < 6; i++) { print "router p" i; for (j = 0; j < i; j++) print "cable p" i, "p" j } }' > request
[ "$(code_of "$PROGRAM" run --wait 1m request true)" = 69 ]
seq -f 'router p%g rare' 51 > request
[ "$(code_of "$PROGRAM" run --wait 1m request true)" = 69 ]

echo "A waiter marks all 50 rare routers, and gives up."
seq -f 'router p%g rare' 50 > request
[ "$(code_of flock locks/r0.lock "$PROGRAM" run --wait 5s --mark-after 0s request true)" = 75 ]
[ "$(grep marked\  err | wc -w)" = 52 ]
[ "$("$PROGRAM" status | grep -c 'free$')" = 5000 ]

echo "With every common router unusable, it names each once, and takes or refuses among the rest."
common=$(awk '$3 == "common" { print "locks/" $2 ".lock" }' lab)
rm $common
mkdir $common
[ "$(code_of "$PROGRAM" run request true)" = 0 ]
[ "$(grep -c unusable err)" = 4950 ]
chain 64 > request
[ "$(code_of "$PROGRAM" run --wait 1m request true)" = 74 ]
[ "$("$PROGRAM" status 2> err | grep -c 'unusable$')" = 4950 ]

echo "With every common router withdrawn, and a cable of each rare one, it takes or waits among the rest."
rmdir $common
pieces=$(awk '$1 == "router" { print $2 ($3 == "rare" ? ":up1" : "") }' lab)
"$PROGRAM" withdraw --reason "power work" --wait 1m $pieces
[ "$("$PROGRAM" status | grep -c 'withdrawn$')" = 4950 ]
[ "$("$PROGRAM" status | grep -c ': power work$')" = 5000 ]
[ "$(code_of "$PROGRAM" run --wait 1s request true)" = 75 ]
grep -q 'gave up: every match needs a withdrawn piece' err
seq -f 'router p%g' 50 > request
[ "$(code_of "$PROGRAM" run request true)" = 0 ]
"$PROGRAM" restore $pieces
[ "$("$PROGRAM" status | grep -c 'free$')" = 5000 ]

echo "A marked waiter has all 50 rare routers from the moment that they're restored with the rest."
pieces=$(awk '$1 == "router" { print $2 }' lab)
"$PROGRAM" withdraw --reason "power work" $pieces
seq -f 'router p%g rare' 50 > request
echo 'router a rare' > single
"$PROGRAM" run --wait 1m --mark-after 0s request -- sh -c 'until [ -e enough ]; do sleep 0.05; done' &
trap 'touch enough' EXIT
until ls locks | grep -q '\.mark$'; do kill -0 $!; sleep 0.05; done
"$PROGRAM" restore $pieces
[ "$(code_of "$PROGRAM" run --wait 0s single true)" = 75 ]
touch enough
wait $!
