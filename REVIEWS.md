# Reviews
Bugs 1 to 5 have since been fixed, and so has the gap in the checks. Bug 6 is open.

## 2027-01-09, at 9a2d955
Two bugs were found. Both need a `restore` that doesn't finish while another one does. Nothing granted
a router twice, a withdrawn piece, or the wrong router in a named role.

### What was tried
All of this used the built program, as one user.

- 2,800 random small labs against a brute-force search, with `--use`, odd and very long names, and held,
  unusable and withdrawn pieces. Every match, price, port and exit code agreed.
- 14 scripts at once for 90 s (about 1,600 runs), while two people withdrew and restored routers and a
  third replaced the lab.
- Odd values of `--use`, arguments that aren't UTF-8, twelve kinds of inherited descriptor, and each
  signal sent to testbed and to its group, also through a nested `run`.
- A lab from a pipe or standard input, and a lab or lock folder that's replaced or relinked during a wait.
- Meshes, grids and leaf-spine labs of up to 2,000 routers. The slowest `check` took 6 s.
- Two restores that overlap, with one of them suspended or killed.

### Bug 1: a restored router goes to a newcomer if another `restore` is suspended or killed
The lab is `router p mx204` and `router q mx204`, and the request `one` is `router a`.

    testbed withdraw --reason x p q
    testbed run --mark-after 0s one -- sh -c 'echo first; sleep 1' &
    sleep 0.5
    testbed restore p &
    until compgen -G "$TESTBED_LOCKS/*.restoring" > /dev/null; do :; done
    kill -STOP $!    # as Ctrl-Z would, while it waits
    testbed restore q
    testbed run --wait 0s one -- echo newcomer

**Right answer:** `first` gets q, and the newcomer gives up with 75. That's rule 12 in NOTES.md: `first`
has a mark and is able to look, and no `restore` was killed between two pieces.

**What it did:** the newcomer got q, 20 times in 20, and p stayed withdrawn. Without the `restore p`,
`first` got q 20 times in 20. With a second marked job in place of the newcomer, that job got q 9 times
in 20, and `first` had to wait for its whole test.

A killed `restore` does the same, 20 times in 20. Add a withdrawn router of another model, and a
suspended marked waiter for it, so that each `restore` waits its 1.8 s. Start `restore q`, and a second
later `restore p`. When the first returns, send TERM to the second, and start the newcomer.

### Bug 2: a suspended `restore` keeps scripts from a free router
The lab is examples/lab.txt. The request `two` is `router a ptx1000` and `router b mpls mx204`, which
only oak and cedar can fill. The request `ptx` is `router a ptx1000`.

    testbed withdraw --reason x oak cedar
    testbed run --mark-after 0s two -- true &
    sleep 0.5
    testbed restore oak cedar &
    until compgen -G "$TESTBED_LOCKS/*.restoring" > /dev/null; do :; done
    kill -STOP $!
    testbed restore oak
    sleep 1
    testbed run --wait 2s ptx -- echo got

**Right answer:** the last command gets oak. NOTES.md says that a `restore` that's suspended as it waits
"keeps nobody out, and the pieces can be restored by another". The waiter has no match in service, so
README.md says that its mark is on no router.

**What it did:** it gave up with 75, "every match is in use or marked". `status` showed oak as free and
cedar as withdrawn, both marked by the waiter. So oak stands idle while that `restore` is suspended.

It also happens if the second `restore` puts both back, cedar is later withdrawn anew, and a new job
waits for `two`. Its mark is then on cedar, which nobody has asked to restore since (rule 16).

### For the owner to decide
These look deliberate, and most are in README.md or NOTES.md. Each was seen, and could hurt a user.

1. **A router can have two users** if its lock file is removed during a test, and `withdraw --wait`
   then succeeds at once. README.md's example keeps the folder in /tmp, which cleaners empty. Renaming a
   router in the lab during a test also lets it be granted again, and neither page says so.
2. **`withdraw --wait` can succeed while a piece is in use:** under a stranger's shared lock, or for a
   port whose cable's other end has been changed in the lab since the test began.
3. **A small impossible request can be queued for ever, and keep a core busy.** With 4 spines that are
   each cabled to 48 leaves, five separate cabled pairs are undecided (75 from `check`). Six were still
   undecided after a 20 s wait. The notes' examples are only long rings and chains in large labs.
4. **Without `--`, testbed takes its own options out of the command.** `run one echo hi --use a=oak`
   prints just `hi`. README.md always shows the `--`, but `run --help` leaves it out.
5. **`3>/dev/null` is replaced by a lock,** so what the command writes to 3 lands in the shared lock file.
6. **A slow save of the lab ends a wait.** With a 2 s pause in the writing, a waiter was refused with 69.
7. **A TERM that's sent to both testbed and its witness is lost,** and the test runs to its end.
8. **One stranger can idle several routers.** With oak held and a marked waiter for `--use a=oak`, ash and
   birch stood idle, and a triangle that didn't need oak gave up.
9. **A nested `run` under `env -i` waits,** even for a router that its own test holds.

### A gap in the checks
Nothing checks that a waiter's choice during a `restore` keeps off cables that stay withdrawn. In a
scratch copy whose `Waiter.best_in` ignored them, its claims were still proved and all 173 tests passed
(the scripts weren't run). The committed program gets it right: withdraw `a` and `a:1`, queue a marked
job that needs that cable, restore `a`, and a newcomer gets a router at once. In the copy it got 75.

## 2027-01-09, at 352ebf2
This one looked where the first didn't, and found four more bugs. Three come from searches that stay
undecided in a small lab. Nothing granted a wrong match. Bugs 1 and 2 weren't tried again.

### What was tried
All of this used the built program. Denied access was real, in a process without root's capabilities,
but there was still only one user.

- An interactive shell at a terminal: Ctrl-Z, `fg`, `bg`, `kill %1`, a hangup, a shell as the command,
  and the terminal as an extra descriptor.
- What the command inherits: ignored and blocked signals, limits, odd variables and closed streams. Also
  low limits on files, a deleted working folder, a deleted testbed, and extreme times and efforts.
- About 1,200 random labs with up to four marked waiters and one `restore` of routers and ports. In half,
  the lab was edited just before or during it. By brute force, no waiter was passed and no router idled.
- 6,000 requests of 4 to 12 roles, each made from a known match in a lab of 10 to 60 routers.
- 19,000 runs with `--wait 0s` beside up to 150 waiters. None was turned away from a free match.
- Withdrawals, restorations and edits during a long search.

The bugs below use these, in bash, with `TESTBED_LAB=lab`. Their times are from a four-core machine.

    fabric() {    # SPINES LEAVES, with each spine cabled to each leaf
      seq -f 'router s%g spine' $1; seq -f 'router l%g leaf' $2
      for s in $(seq $1); do for l in $(seq $2); do echo "cable s$s:$l l$l:$s"; done; done
    }
    pairs() { for i in $(seq $1); do echo "router a$i"; echo "router b$i"; echo "cable a$i b$i"; done; }
    until_marked() { until testbed status | grep -q marked; do sleep 0.2; done; }

### Bug 3: after a second withdrawal, a mark stays on the withdrawn router and idles ten others
    fabric 6 48 > lab; pairs 6 > six; echo 'router a spine' > spine
    exec 9> "$TESTBED_LOCKS/s1.lock"; flock 9    # a stranger keeps the job waiting
    testbed run --mark-after 0s six -- true 9>&- &
    until_marked; testbed withdraw --reason x s6
    sleep 60; testbed restore s6
    until_marked; testbed withdraw --reason x s6
    testbed run --wait 20s spine -- echo got

**Right answer:** `got`, within a few seconds, as after the first withdrawal. NOTES.md says that a mark
leaves a withdrawn piece at its waiter's next look, and is then on no router until there's another match
(also rule 16).

**What it did:** it gave up with 75, "every match is in use or marked". `status` showed s6 as withdrawn
and marked, and ten free routers as marked. That lasted 68 s in one run and 78 s in another, against 3 s
after the first withdrawal. In one run with `sleep 150`, the mark left at once, but it had taken 381 s
to come back after the `restore`.

### Bug 4: a request for 12 routers waits four minutes in an idle lab of 56
The leaves are also cabled in pairs, and the request is for three routers that are each cabled to the
same nine others.

    { fabric 8 48; for l in $(seq 1 2 47); do echo "cable l$l:peer l$((l + 1)):peer"; done; } > lab
    { seq -f 'router h%g' 3; for e in $(seq 9); do echo "router e$e"; seq -f "cable e$e h%g" 3; done; } > fan
    testbed check fan
    testbed run fan -- printenv TESTBED_ROUTERS

**Right answer:** a match at once, since any three spines and nine leaves are one. It's found at once
without the leaves' own cables, with ten `e` roles, or with `--use h1=s1` (3 ms). NOTES.md allows for a
request that stays undecided though the lab has it, but warns only of long rings and chains.

**What it did:** `check` gave 75, "the search is undecided". `run` kept a core busy for 4 min 17 s before
it started the command. One of the 6,000 random requests had this shape, and led to it.

### Bug 5: a waiter is refused as impossible after the lab has been given a match
    fabric 4 20 > lab; pairs 5 > five
    testbed run five -- echo ran &
    sleep 12    # with no edit, it's refused after 16 s, so edit at about three quarters of that time
    fabric 5 20 > new; mv new lab
    testbed check five    # prints a match
    wait $!

**Right answer:** `ran`, as it is if the edit comes after 3 s. NOTES.md says that a waiter follows edits,
and that a request is refused only if the whole lab could never satisfy it (rule 4).

**What it did:** it exited with 69, "impossible in this lab", 4 to 6 s after the edit, 3 times in 3. So
someone who sees a job stuck and adds the router that it needs can still lose the job.

### Bug 6: `restore` and `withdraw` fail on a record that's a folder which can't be read
This is a small one. With examples/lab.txt, and without root's capabilities:

    mkdir -p "$TESTBED_LOCKS/oak.withdrawn/x"; chmod 000 "$TESTBED_LOCKS/oak.withdrawn"
    testbed restore oak
    testbed withdraw --reason y oak

**Right answer:** both succeed. NOTES.md says of "a folder or a file that can't be read" that "both
commands still work on it".

**What it did:** both failed with 74, "access is denied". The `withdraw` had replaced the record all the
same, and left the folder behind under a `.draft-` name. A `restore` after that worked.

### For the owner to decide
These go on from the list above. Each was seen. The first two are within what README.md and NOTES.md allow.

10. **A short withdrawal can keep a job waiting long after the `restore`.** In bug 3's lab with nothing
    held, withdraw s6, start `six` with `--mark-after 0s`, and restore s6 after 80 s. The job had no mark,
    a newcomer with the same request went first, and the job started 68 s later in an idle lab. `check`
    finds its match in 0.04 s.
11. **The hunt for common models is cut short in small labs too,** and `--effort` doesn't lengthen it. In
    bug 4's lab, `fan` with eight `e` roles takes all eight spines, where three would do. 46 of the 6,000
    random requests got a dearer match than the known one. Three of those took the only router of a model
    without need, two of them in labs of 16 routers.
12. **Even `status` deletes a file in the lock folder whose name looks like a mark's,** such as
    `2027-01-09.mark` or `1-2-notes.mark`, whatever is in it.
13. **A no-break space joins two words,** as in a line that's pasted from a web page. With one between
    `mx` and `bgp` in `router a mx bgp`, the lab is accepted, and a request is told "no router has bgp".
