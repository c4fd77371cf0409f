#!/bin/bash
# Runs fans, which are hard to search for, in a leaf-spine lab, through the built program, $PROGRAM.
set -eu
. "$(dirname "$0")/helpers.sh"
. "$(dirname "$0")/fabric_helpers.sh"

echo "Fans get the fewest spines at once, in a fabric whose leaves are cabled in pairs."
fabric 8 48
for l in $(seq 1 2 47); do echo "cable l$l:peer l$((l + 1)):peer"; done >> lab
models_for_fan() {
  { seq -f 'router h%g' $1; for e in $(seq $2); do echo "router e$e"; seq -f "cable e$e h%g" $1; done; } > fan
  "$PROGRAM" run --wait 0s fan printenv TESTBED_ROUTERS | tr -d '0-9 '
}
same "$(models_for_fan 3 9)" ssslllllllll
same "$(models_for_fan 3 8)" sssllllllll
same "$(models_for_fan 2 6)" ssllllll
same "$(models_for_fan 4 3)" llllsss
same "$(models_for_fan 4 9)" sssslllllllll
