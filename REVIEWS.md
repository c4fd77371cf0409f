# Reviews

## 2027-01-09, at 9a2d955
Two bugs were found. Both need a `restore` that doesn't finish while another one does. Nothing granted
a router twice, a withdrawn piece, or the wrong router in a named role.

### What was tried
All of this used the built program, as one user.

- 2,800 random small labs against a brute-force search, with `--use`, odd and very long names, and held,
  unusable and withdrawn pieces. Every match, price, port and exit code agreed.
- 14 scripts at once for 90 s (about 1,600 runs), while two people withdrew and restored routers and a
  third replaced the lab.
- Odd values of `--use`, arguments that aren't UTF-8, twelve kinds of inherited descriptor, and each
  signal sent to testbed and to its group, also through a nested `run`.
- A lab from a pipe or standard input, and a lab or lock folder that's replaced or relinked during a wait.
- Meshes, grids and leaf-spine labs of up to 2,000 routers. The slowest `check` took 6 s.
- Two restores that overlap, with one of them suspended or killed.

### Bug 1: a restored router goes to a newcomer if another `restore` is suspended or killed
The lab is `router p mx204` and `router q mx204`, and the request `one` is `router a`.

    testbed withdraw --reason x p q
    testbed run --mark-after 0s one -- sh -c 'echo first; sleep 1' &
    sleep 0.5
    testbed restore p &
    until compgen -G "$TESTBED_LOCKS/*.restoring" > /dev/null; do :; done
    kill -STOP $!    # as Ctrl-Z would, while it waits
    testbed restore q
    testbed run --wait 0s one -- echo newcomer

**Right answer:** `first` gets q, and the newcomer gives up with 75. That's rule 12 in NOTES.md: `first`
has a mark and is able to look, and no `restore` was killed between two pieces.

**What it did:** the newcomer got q, 20 times in 20, and p stayed withdrawn. Without the `restore p`,
`first` got q 20 times in 20. With a second marked job in place of the newcomer, that job got q 9 times
in 20, and `first` had to wait for its whole test.

A killed `restore` does the same, 20 times in 20. Add a withdrawn router of another model, and a
suspended marked waiter for it, so that each `restore` waits its 1.8 s. Start `restore q`, and a second
later `restore p`. When the first returns, send TERM to the second, and start the newcomer.

### Bug 2: a suspended `restore` keeps scripts from a free router
The lab is examples/lab.txt. The request `two` is `router a ptx1000` and `router b mpls mx204`, which
only oak and cedar can fill. The request `ptx` is `router a ptx1000`.

    testbed withdraw --reason x oak cedar
    testbed run --mark-after 0s two -- true &
    sleep 0.5
    testbed restore oak cedar &
    until compgen -G "$TESTBED_LOCKS/*.restoring" > /dev/null; do :; done
    kill -STOP $!
    testbed restore oak
    sleep 1
    testbed run --wait 2s ptx -- echo got

**Right answer:** the last command gets oak. NOTES.md says that a `restore` that's suspended as it waits
"keeps nobody out, and the pieces can be restored by another". The waiter has no match in service, so
README.md says that its mark is on no router.

**What it did:** it gave up with 75, "every match is in use or marked". `status` showed oak as free and
cedar as withdrawn, both marked by the waiter. So oak stands idle while that `restore` is suspended.

It also happens if the second `restore` puts both back, cedar is later withdrawn anew, and a new job
waits for `two`. Its mark is then on cedar, which nobody has asked to restore since (rule 16).

### For the owner to decide
These look deliberate, and most are in README.md or NOTES.md. Each was seen, and could hurt a user.

1. **A router can have two users** if its lock file is removed during a test, and `withdraw --wait`
   then succeeds at once. README.md's example keeps the folder in /tmp, which cleaners empty. Renaming a
   router in the lab during a test also lets it be granted again, and neither page says so.
2. **`withdraw --wait` can succeed while a piece is in use:** under a stranger's shared lock, or for a
   port whose cable's other end has been changed in the lab since the test began.
3. **A small impossible request can be queued for ever, and keep a core busy.** With 4 spines that are
   each cabled to 48 leaves, five separate cabled pairs are undecided (75 from `check`). Six were still
   undecided after a 20 s wait. The notes' examples are only long rings and chains in large labs.
4. **Without `--`, testbed takes its own options out of the command.** `run one echo hi --use a=oak`
   prints just `hi`. README.md always shows the `--`, but `run --help` leaves it out.
5. **`3>/dev/null` is replaced by a lock,** so what the command writes to 3 lands in the shared lock file.
6. **A slow save of the lab ends a wait.** With a 2 s pause in the writing, a waiter was refused with 69.
7. **A TERM that's sent to both testbed and its witness is lost,** and the test runs to its end.
8. **One stranger can idle several routers.** With oak held and a marked waiter for `--use a=oak`, ash and
   birch stood idle, and a triangle that didn't need oak gave up.
9. **A nested `run` under `env -i` waits,** even for a router that its own test holds.

### A gap in the checks
Nothing checks that a waiter's choice during a `restore` keeps off cables that stay withdrawn. In a
scratch copy whose `Waiter.best_in` ignored them, its claims were still proved and all 173 tests passed
(the scripts weren't run). The committed program gets it right: withdraw `a` and `a:1`, queue a marked
job that needs that cable, restore `a`, and a newcomer gets a router at once. In the copy it got 75.
