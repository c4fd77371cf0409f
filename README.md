# testbed

Lets test scripts borrow lab routers with the right cabling between them. You describe the
arrangement that you need. testbed finds one among the free routers, locks them and runs your test
command. If none is free it waits, holding nothing, and if the lab could never provide one it says so.

    stet build && cp tmp/main testbed    # for Linux

    mkdir -p /tmp/lab-locks
    export TESTBED_LAB=examples/lab.txt TESTBED_LOCKS=/tmp/lab-locks
    ./testbed check examples/triangle.txt    # prints a match from the whole lab, and takes nothing
    ./testbed run examples/triangle.txt -- sh -c 'echo "a is $TESTBED_ROUTER_a"; ./testbed status'

    # With a stranger on elm, it falls back on the triangle that has the rare router.
    flock /tmp/lab-locks/elm.lock ./testbed run examples/triangle.txt -- printenv TESTBED_ROUTERS

## Labs and requests
A lab has a line for each router and each cable, and a request has one for each that it needs.
Features are any words that you like, and a router's model counts as one. `#` begins a comment.

| | Lab | Request |
|-|-|-|
| Form | `router NAME MODEL [FEATURE...]` | `router ROLE [FEATURE...]` |
| | `cable ROUTER:PORT ROUTER:PORT [FEATURE...]` | `cable ROLE ROLE [FEATURE...]` |
| Example | `router ash mx204 bgp` | `router a bgp` |
| | `cable oak:et0 ash:et0 fast` | `cable a b fast` |

## Running a test
`testbed run [OPTIONS] REQUEST -- COMMAND [ARGUMENT...]`

| Option | |
|-|-|
| `--lab FILE`, `--locks FOLDER` | In place of `TESTBED_LAB` and `TESTBED_LOCKS` |
| `--use ROLE=ROUTER` | Has that router play that role. It can be repeated for other roles, and `check` takes it too |
| `--wait TIME` | Gives up after this long, such as `10m`, or `0s` to try once. The default is never |
| `--mark-after TIME` | After this long (`1m` by default), marks one arrangement. Other scripts then leave its routers alone as they come free, unless they marked earlier |
| `--effort STEPS` | How far a search goes before it's undecided. The default takes about half a second |

| The command's variable | |
|-|-|
| `TESTBED_ROUTERS` | All of its routers, in the request's order |
| `TESTBED_ROUTER_a` | The router that plays role `a` |
| `TESTBED_PORTS_1` | The two ports of the request's first cable, in the order that its line names the roles |
| `TESTBED_FD_a` | The open descriptor that holds `a`'s lock. `flock -u $TESTBED_FD_a` gives it back early |

The exit code is the command's. testbed's own are 2 for bad usage, 65 for a bad lab or request, 69
for an impossible request, 74 for trouble with the lock folder or if every match needs an unusable
router, 75 for giving up, and 126 or 127 if the command can't be run. It's 101 if `check` or `status`
can't write its output. A command can be passed at most 64 routers.

## Running a test again on the same routers
    ./testbed run --use a=oak examples/triangle.txt -- printenv TESTBED_ROUTERS

The router that you name plays that role, however rare its model, and the other roles get the cheapest
match around it. `run` waits for it as for any other router, so it still gives way to earlier marks, waits
while it's withdrawn, and fails with 74 if it's unusable. ROUTER is an exact name, never a model or a
feature, and in a request file a router's name doesn't count as a feature.

The request is impossible (69) if the lab has no such router, if the router lacks the role's features,
or if nothing can fill the other roles around it. That goes for a waiter too, when the lab is edited. A
role that isn't in the request gives 65. It's bad usage (2) to leave out the `=` or either part, or to
give one role two different routers.

In a large lab, the search may stay undecided if you name two routers with a dozen or more unnamed roles
cabled between them. Naming every role avoids that.

## Cancelling a test
TERM, HUP, INT, QUIT, USR1 and USR2 each reach the command once, whether they're sent to testbed, sent
to its process group or typed at a terminal. testbed waits for the command to end, so it can clean up
with its routers. To tell those cases apart, testbed keeps a small process in its group, which `ps`
shows as `signal-witness` or `exe`. A signal that it gets too is taken to be the group's, and isn't
passed on unless the command has left the group. These limits remain:

- A signal that's passed on is 0.1 s late, and as much again for each nested `run`. Repeats within
  half a second may count as one.
- A signal that's aimed at both testbed and the witness, and not at the command, is lost. That's what
  `killall` and `pidof` do if they're given the program's path. Its name alone is safe.
- The command can get a signal twice if the witness has been killed, takes over 0.4 s to report, or
  can't start, as without /proc. testbed then says so. It can also get one twice if it has left the
  group and the sender signals both it and testbed, as a service manager may.
- On a busy machine, a signal to the group in the millisecond when the command starts, or leaves the
  group, can be lost or doubled.

## Sharing the lab
Everyone has to use the same lock folder, on one machine. Make it writable by the lab's group, and
not sticky. A router is taken while anyone has an flock on `NAME.lock` there, so other programs can
take part with `flock`. They should take an exclusive lock, since `status` doesn't show a shared one,
and wait a moment (`flock -w 1`), because testbed looks at a router by holding a shared lock for an
instant. Run `testbed status` after adding routers, which makes lock files that every user can open,
and never remove one that's in use.

A router is *unusable* while its lock file is there but you can't open it for writing: it's a folder,
link or pipe, or access is denied, as when another user's `flock` made it under umask 022. `run` passes
over that router, and `status` shows it as `unusable`, whether or not someone holds it. Both name the
file and the reason once on standard error, and leave it as it is. A waiter never marks the router,
and uses it again once the file is put right. If the lab has matches but each needs an unusable
router, `run` fails with 74 and waits no longer.

## Taking equipment out of service
    testbed withdraw --reason TEXT [--wait TIME] PIECE...
    testbed restore PIECE...

A piece is a router's name, or `ROUTER:PORT` for a port that has a cable. Withdrawing a port keeps out
whichever cable is plugged into it, and leaves both routers in service. Any user of the lab can
withdraw or restore any piece. Both commands take `--lab` and `--locks`. They change nothing if a piece
isn't in the lab (65), though `restore` accepts any that's withdrawn, or if the reason is blank or has
a control character (2).

A withdrawal takes effect at once, and lasts until the piece is restored. It doesn't disturb a test
that already has the piece, so a test can withdraw its own router, and a repairer can still take one
with `flock`. Its record is a file in the lock folder that ends with `.withdrawn`, so keep that folder
where a reboot doesn't empty it.

With `--wait`, `withdraw` then waits until it has seen each router free, and for a port, a router at
either end. If time runs out it exits with 75, or with 74 if an unusable router hides the answer, and
the pieces stay withdrawn. Inside a test command it looks once. It goes by the lab's cabling as it is
then, so if a port has been recabled since a test began, wait for the port's router too.

`run` takes or waits for the best match that's in service. If every match needs a withdrawn piece, it
says so and goes on waiting, and its mark keeps its place in the queue but is on no router. `check`
ignores withdrawals. `status` shows a withdrawn router as `withdrawn`, or as `draining` while it's
taken, and lists the pieces below its table. A user who isn't in /etc/passwd is shown by number.

    elm withdrawn by root at 2027-01-09T14:05:00Z: bad fan

If any script has a mark, `restore` first lets the marked waiters choose, in the order of their marks,
and then puts the pieces back. So when it returns, those marks are in force, and any free router that
they don't need can be had at once. That usually adds about 0.3 s, and at most two seconds, inside a
test command too. If it's killed while it waits, the pieces stay withdrawn. These limits remain:

- A waiter that hasn't chosen within 1.8 s may be passed. That can happen if it's suspended or in a
  long search, or if the machine is too busy, as four cores are with about 200 marked waiters.
- If `restore` is killed after it has put back some of its pieces but not all, a waiter that chose one of
  the rest may be passed too. If it's suspended in that instant, the waiters wait for it.

## What's proved, and what's tested
The proofs are about the lab, the request, the marks and the withdrawals as they were last read. Most
say that something never happens, so a testbed that never granted anything would meet them. That it
does grant is only tested.

- **The arrangement fits.** A check that's proved runs on every grant: it has every requested feature
  and cable, and no router or cable plays two parts. It's proved that no two routers share a name, and
  that each `TESTBED_ROUTER_a` and `TESTBED_PORTS_1` that testbed sets is that arrangement's, with the
  ports the right way round. The rest of reading the two files is only tested, as are
  `TESTBED_ROUTERS`, `TESTBED_FD_a`, what `check` prints and that an outer run's variables are gone.
- **A named router plays its role.** It's proved that a command is only started with a grant in which
  each role that `--use` names has that router, and that the option adds nothing else to the request.
  In the other proofs, a match has to have those routers, so they hold with `--use` too. Reading the
  option is only tested, as are its messages, that `check` obeys it and that answers without it are as
  they were.
- **A router has one user.** It's proved that a grant has an exclusive flock for each of its routers,
  that taking them asks for no other kind, and that each file's name was checked after it was locked.
  That check itself is only tested, as is that the locks last as long as the command and keep others
  out.
- **A waiting script holds no equipment.** It's proved that the routers that a script has taken are
  given back before it pauses, searches or tries again. That closing a lock's file frees the router is
  only tested, as are backing out halfway through a set, that a look's shared lock ends and that a
  `run` inside a test never waits.
- **A refusal is deserved.** It's proved that `run` and `check` call a request impossible only if no
  arrangement in the whole lab satisfies it. Before `run` marks or goes round to try again, it has
  searched the whole lab, or seen that its match survived an edit, and it refuses once that search has
  ruled the request out. It says that every match is in use only if its last fruitless search of the
  free routers and the cables in service proved that. That the search decides, and finds the match with
  the commonest models, is only compared with trying everything on small random labs.
- **Bad lock files are blamed fairly.** It's proved that `run` says that every match needs an unusable
  router only if the lab has a match, and none among the routers that it takes to be usable. It's
  proved that a waiter only aims its mark at routers that it hasn't noted as unusable, by a check on
  every search's answer. Telling which files are unusable is only tested, as are naming them, leaving
  them alone and how soon a mark moves.
- **Marks are obeyed.** It's proved that a script reads the marks after it has locked its routers, and
  keeps them only if every mark on them is its own or later than one that it made. It's also proved
  that marks are in a strict order, that a new one goes after all that were seen, that a mark keeps its
  place when it moves, and that a script marks again only if a look at the folder has missed its
  mark. Writing and reading the marks' files is only tested, as are where a mark goes, that a removed
  one loses its place and that a mark ends starvation once its routers' holders have finished.
- **Withdrawn pieces stay out.** It's proved that a script looks for records after it has locked its
  routers, and keeps them only if it found none for any of them, or for either port of any of its
  cables. It's proved that `run` says that every match needs a withdrawn piece only if the usable routers
  have matches, and each has a router or a cable that it noted as withdrawn. It's also proved that a
  waiter never aims its mark at such a match, and the proofs above about refusals and a mark's place
  hold whatever is withdrawn. Writing and finding the records is only tested, as are damaged ones, that
  they outlast a kill or a power cut, how soon a mark moves and what `status` shows.
- **Restored pieces go to the marks in order.** This is only tested, by comparing random queues with
  scripts that choose one after another, and by killing `restore` at each file operation. It's proved
  that a grant reads the marks after the records, that choosing leaves a mark's place alone, and that
  the proofs above about a grant hold for a match that was chosen in this way.
- **A restoration moves no mark onto a router that stays out.** It's proved that a waiter never writes a
  choice into its mark with a router that it has noted as unusable, or as withdrawn and not being
  restored, and that a turn at choosing never leaves an earlier choice with one in place. Working out
  which routers stay withdrawn is only tested, as are how soon that turn comes and that other scripts
  read the choice correctly.
- **A wait for tests to finish is honest.** It's proved that the wait in `withdraw --wait` looks at
  routers only after the records are written, and succeeds only if it has seen a free one for each
  piece. Which routers a piece has is only tested, as is looking again at one that's restored meanwhile.
- **Only tested:** that a killed script leaves nothing in the way, that each signal reaches the command
  once, Ctrl-C at a terminal, and exit codes.

The tests kill a simulated script at each of its file operations, fail that operation, or have someone
take a router, mark it, withdraw it, or remove or spoil its lock file there. The scripts in test/ use
real processes, all of one user, so a lock file or a record to which access is denied is only simulated.
