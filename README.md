# testbed

testbed lets test scripts share a lab of network routers. A script describes what it needs, such as three
routers in a triangle with one fast link. testbed finds free routers that are cabled that way, locks them
and runs the test. If none are free it waits, holding nothing, and if the lab could never provide them it
says so. It runs on Linux.

Its main rules are proved, such as that a test gets all that it asked for. The
[last section](#whats-proved-and-whats-only-tested) says which, and what is only tested.

## Try it
Run these commands in this folder. They use the five routers in examples/lab.txt, and need no equipment.
The lines without a `$` are what they print, apart from the build's messages.

```console
$ stet build && cp tmp/main testbed
$ mkdir -p locks
$ export TESTBED_LAB=examples/lab.txt TESTBED_LOCKS=locks
```

`check` shows which routers and cables would suit a request, and takes nothing.

```console
$ ./testbed check examples/triangle.txt
router a cedar
router b elm
router c birch
cable a b cedar:et1 elm:et1
cable b c elm:xe3 birch:xe3
cable c a birch:xe2 cedar:xe2
```

`run` takes them for as long as the command after `--` lasts. This command says which router it got as
`a`, and then asks for the lab's `status`.

```console
$ ./testbed run examples/triangle.txt -- sh -c 'echo "a is $TESTBED_ROUTER_a"; ./testbed status'
a is cedar
ash    mx204    free
birch  mx204    taken
cedar  mx204    taken
elm    mx204    taken
oak    ptx1000  free
```

While another program holds elm, testbed falls back on the triangle with oak, the lab's only PTX.

```console
$ flock locks/elm.lock ./testbed run examples/triangle.txt -- printenv TESTBED_ROUTERS
ash oak birch
```

## The words that this page uses
- A **request** lists the **roles** that a test needs routers for, and the cables between them.
- A **match**, or arrangement, has a router for each role and a cable for each one that's asked for. It's
  **cheaper** if its routers are of commoner models. testbed takes the cheapest free match that it finds,
  so that rare routers are left for the tests that need them.
- A **waiter** is a `run` that has found no free match yet.
- A **mark** is a long waiter's place in the queue, and asks others to leave one match for it. A script
  of any size leaves those routers alone as they come free, unless it made its own mark earlier. That
  stops small tests from keeping a large one waiting for ever.
- A **stranger** is any other program that locks a router, such as `flock` above. It pays no heed to marks.
- The search first looks for any match, and then spends a while on the **hunt** for a cheaper one. It's
  **undecided** if it has run out of steps before finding a match or proving that there's none.

## Describing a lab and a request
A lab has a line for each router and each cable, and a request has one for each that it needs.
Features are any words that you like, and a router's model counts as one. `#` begins a comment.

| | Lab | Request |
|-|-|-|
| Form | `router NAME MODEL [FEATURE...]` | `router ROLE [FEATURE...]` |
| | `cable ROUTER:PORT ROUTER:PORT [FEATURE...]` | `cable ROLE ROLE [FEATURE...]` |
| Example | `router ash mx204 bgp` | `router a bgp` |
| | `cable oak:et0 ash:et0 fast` | `cable a b fast` |

## Setting up and sharing a lab
1. Make one lock folder for everyone, on the one machine where the tests run. Make it writable by the
   lab's group, and not sticky. It also records which equipment is out of service, so keep it where
   neither a reboot nor a cleaner empties it.
2. Write the lab's file. Have everyone set `TESTBED_LAB` to its path, and `TESTBED_LOCKS` to the folder's.
3. Run `testbed status`, now and whenever you add routers. That makes lock files that every user can open.

Waiters follow edits to the lab, so write the new file beside the old one and rename it into place. Don't
rename a router during a test, or remove a lock file that's in use. Either lets the router be granted again.

A router is taken while anyone has an flock on `NAME.lock` in the folder, so strangers can take part with
`flock`. They should take an exclusive lock. A shared one keeps scripts out, but neither `status` nor
`withdraw --wait` sees it. They should also wait a moment (`flock -w 1`), because testbed looks at a router
by holding a shared lock for an instant.

A router is **unusable** while its lock file is there but you can't open it for writing: it's a folder,
link or pipe, or access is denied, as when another user's `flock` made it under umask 022. `run` passes
over that router, and `status` shows it as `unusable`, whether or not someone holds it. Both name the
file and the reason once on standard error, and leave it as it is. A waiter never marks the router,
and uses it again once the file is put right. If the lab has matches but each needs an unusable
router, `run` fails with 74 and waits no longer.

## Running a test
    testbed run [OPTIONS] REQUEST -- COMMAND [ARGUMENT...]

Always write the `--`. Without it, testbed takes its own options out of the command.

| Option | What it does |
|-|-|
| `--lab FILE`, `--locks FOLDER` | These take the place of `TESTBED_LAB` and `TESTBED_LOCKS`. |
| `--wait TIME` | It gives up after this long, such as `10m`, or `0s` to try once. By default it never does. |
| `--mark-after TIME` | It marks one match after this long, which is `1m` by default. `status` shows each mark's process beside its routers. |
| `--use ROLE=ROUTER` | That router has to play that role. You can repeat this for other roles, and `check` takes it too. |
| `--effort STEPS` | A search goes this far before it's undecided. The default, 10000000, takes a second or two. More also lengthens the hunt. |

The command learns what it has from these variables.

| Variable | What it holds |
|-|-|
| `TESTBED_ROUTERS` | All of its routers, in the request's order |
| `TESTBED_ROUTER_a` | The router that plays role `a` |
| `TESTBED_PORTS_1` | The two ports of the request's first cable, in the order that its line names the roles |
| `TESTBED_FD_a` | The open descriptor that holds `a`'s lock |

A command can be passed at most 64 routers, and can give one back early with `flock -u $TESTBED_FD_a`.
testbed exits with the command's code, or else with one of its own.

| Code | Why |
|-|-|
| 2 | The usage is wrong. |
| 65 | The lab or the request is bad. |
| 69 | The request is impossible in this lab, so testbed refuses it. |
| 74 | There's trouble with the lock folder, or every match needs an unusable router. |
| 75 | It gave up waiting, or `check` is undecided. |
| 101 | `check` or `status` can't write its output. |
| 126, 127 | The command can't be run. |

### Running it again on the same routers
```console
$ ./testbed run --use a=oak examples/triangle.txt -- printenv TESTBED_ROUTERS
oak ash birch
```

The router that you name plays that role, however rare its model, and the other roles get the cheapest
match around it. `run` waits for it as for any other router, so it still gives way to earlier marks, waits
while it's out of service, and fails with 74 if it's unusable. ROUTER is an exact name, never a model or a
feature, and in a request file a router's name doesn't count as a feature.

The request is impossible (69) if the lab has no such router, if the router lacks the role's features,
or if nothing can fill the other roles around it. That goes for a waiter too, when the lab is edited. A
role that isn't in the request gives 65. It's bad usage (2) to leave out the `=` or either part, or to
give one role two different routers.

## Taking equipment out of service
    testbed withdraw --reason TEXT [--wait TIME] PIECE...
    testbed restore PIECE...

A **piece** is a router's name, or `ROUTER:PORT` for a port that has a cable. Withdrawing a port keeps out
whichever cable is plugged into it, and leaves both routers in service. Any user of the lab can
withdraw or restore any piece. Both commands take `--lab` and `--locks`. They change nothing if a piece
isn't in the lab (65), though `restore` accepts any that's withdrawn, or if the reason is blank or has
a control character (2).

A withdrawal takes effect at once, and lasts until the piece is restored. It doesn't disturb a test
that already has the piece, so a test can withdraw its own router, and a repairer can still take one
with `flock`. Its record is a file in the lock folder that ends with `.withdrawn`.

With `--wait`, `withdraw` then waits until it has seen each router free, and for a port, a router at
either end. If time runs out it exits with 75, or with 74 if an unusable router hides the answer, and
the pieces stay withdrawn. Inside a test command it looks once. It goes by the lab's cabling as it is
then, so if a port has been recabled since a test began, wait for the port's router too.

`run` takes or waits for the best match that's in service. If every match needs a withdrawn piece, it
says so and goes on waiting. It still gets or keeps a place in the queue, with a mark that's on no router.
`check` ignores withdrawals. `status` shows a withdrawn router as `withdrawn`, or as `draining` while it's
taken, and lists the pieces below its table. A user who isn't in /etc/passwd is shown by number.

    elm withdrawn by root at 2027-01-09T14:05:00Z: bad fan

If any script has a mark, `restore` first lets the marked waiters choose, in the order of their marks,
and then puts the pieces back. So when it returns, those marks are in force, and any free router that
they don't need can be had at once. That usually adds about 0.3 s, and at most two seconds, inside a
test command too. If it's suspended or killed while it waits, the pieces stay withdrawn, and no mark
loses its turn. If restores overlap, the marks cover all the pieces as they come back, and `restore` waits
for their waiters to choose after that.

## The fine print
NOTES.md has the rest of the rules that you might notice.

### What the search can miss
A **fabric** is a lab in which a few spine routers are each cabled to many leaves. A **fan** is a request in
which a few hubs are each cabled to the same several edges. The search saves most work on roles that are
cabled to the same others, such as a fan's edges, and on routers that are listed together and cabled to
the same others, such as a fabric's leaves. With 8 spines and 48 leaves that are also cabled in pairs, each
fan of 2 to 4 hubs and 2 to 12 edges gets its cheapest match at once.

A script's first try searches for its whole effort. After that it searches in short turns, and looks at
the lab in between, however long it stays undecided. So in a lab of that size it acts on a withdrawal, a
restore, an edit or a freed router within a few seconds. These limits remain:

- **A request can be undecided though the lab has a match.** That can happen to a ring of dozens of
  routers in a large, sparse lab. In a small one, it can happen if many roles are nearly the same, as when
  each of a fan's eight edges has another router beyond it, and the spines aren't all cabled alike. `check`
  then gives 75, and `run` searches on while it waits. More `--effort` helps, and so may `--use`.
- **`--use` can leave a search undecided too,** in a large lab, if you name two routers with a dozen or more
  unnamed roles cabled between them. Naming every role avoids that.
- **A match can be dearer than it need be,** and may take every spine. The hunt has a hundredth of
  `--effort`, and at least 100,000 steps. That can be too few for roles that are nearly the same, or for a
  fan among a thousand paired leaves. With a very large effort, a hunt can take minutes. Once a script is
  waiting, its hunts stop at a million steps.
- **An undecided waiter can need a lot of memory.** One for 64 routers, in a busy lab of 5,000, took about
  310 MB.

### When `restore` can't keep the marks' order
- A waiter that hasn't chosen within 1.8 s, or seen overlapping restores within 1.5 s, may be passed. That
  can happen if it's suspended or its search is undecided, or if the machine is too busy, as four cores
  are with about 200 marked waiters.
- After restores that overlap, a router that no mark needs can still be marked when `restore` returns.
  That lasts a moment if dozens of waiters have to choose, or until it goes on if one was suspended then.
- If `restore` is killed after it has put back some of its pieces but not all, a waiter that chose one of
  the rest may be passed too. If it's suspended in that instant, the waiters wait for it.

### Cancelling a test
TERM, HUP, INT, QUIT, USR1 and USR2 each reach the command once, whether they're sent to testbed, sent
to its process group or typed at a terminal. testbed waits for the command to end, so it can clean up
with its routers. To tell those cases apart, testbed keeps a small process in its group, the **witness**,
which `ps` shows as `signal-witness` or `exe`. A signal that it gets too is taken to be the group's, and
isn't passed on unless the command has left the group. These limits remain:

- A signal that's passed on is 0.1 s late, and as much again for each nested `run`. Repeats within
  half a second may count as one.
- A signal that's aimed at both testbed and the witness, and not at the command, is lost. That's what
  `killall` and `pidof` do if they're given the program's path. Its name alone is safe.
- The command can get a signal twice if the witness has been killed, takes over 0.4 s to report, or
  can't start, as without /proc. testbed then says so. It can also get one twice if it has left the
  group and the sender signals both it and testbed, as a service manager may.
- On a busy machine, a signal to the group in the millisecond when the command starts, or leaves the
  group, can be lost or doubled.

## What's proved, and what's only tested
A proof covers every lab and request, while a test covers the ones that it tries. `stet prove --thorough`
checks the proofs, and `stet test --thorough --scripts` runs the tests.

The proofs go by what testbed last read. Reading and writing the files is only tested: the lab, the
request, the marks and the records of withdrawals. So is telling whether a router is free, taken or
unusable. Most of the proofs say that something never happens, so a testbed that never granted anything
would meet them. That it does grant is only tested.

- **The arrangement fits.** A proved check runs on every grant: it has every requested feature and
  cable, and no router or cable plays two parts. It's also proved that no two routers share a name, and
  that `TESTBED_ROUTER_a` and `TESTBED_PORTS_1` describe that arrangement, with the ports the right way
  round. *Only tests* check the other variables, that an outer run's are gone, and what `check` prints.
- **A named router plays its role.** It's proved that a command only starts if each role that `--use`
  names has that router, and that the option adds nothing else to the request. The other proofs hold with
  `--use` too. *Only tests* check how the option is read, its messages, and that `check` obeys it.
- **A router has one user.** It's proved that a script has an exclusive flock on each router that it's
  granted, and that after locking each file, it checked that nobody had removed or replaced it.
  *Only tests* show that this check works, and that the locks last as long as the command and keep others
  out.
- **A waiting script holds no equipment.** It's proved that a script gives back the routers that it has
  taken before it pauses, searches or tries again. *Only tests* check that giving one back frees it, that
  it backs out when it has taken only some, that a look at a router leaves no lock, and that a `run` inside
  a test never waits.
- **A refusal is deserved.** It's proved that a request is called impossible only if nothing in the whole
  lab satisfies it, however often the search was stopped and whatever it passed over as alike. `run` and
  `check` look at the lab file again after that search, and refuse only if they find the same lab. `run`
  tries a request against the whole lab before it waits, and again after each edit, and doesn't queue one
  that the search has ruled out. It says that every match is in use only if a search has proved that the
  routers that it found free have none. *Only tests* check that a change to the lab file is noticed, and,
  on small random labs and on fans in fabrics, that the search reaches an answer and picks the commonest
  models.
- **A waiter keeps looking.** It's proved that once a script has begun to wait, no turn at a search is
  allowed more than a million steps to find a match, and as many to hunt for a cheaper one. *Only tests*
  check that the search keeps to that, how long it takes, and that a long search still ends.
- **Bad lock files are blamed fairly.** It's proved that `run` says that every match needs an unusable
  router only if the lab has matches, and each needs a router that it found unusable. A waiter never aims
  its mark at such a router, which is checked on every search. *Only tests* check that those files are
  named and left alone, and how soon a mark moves off one.
- **Marks are obeyed.** It's proved that a script reads the marks after it has locked its routers, and
  keeps the routers only if no mark on them is ahead of it. It's also proved that marks have a strict
  order, and that a new one goes behind all that its script saw. A mark keeps its place when it moves,
  and a script only marks again if it has found its mark gone. *Only tests* check which match is marked,
  that a removed mark loses its place, and that a marked waiter gets its routers once their holders have
  finished.
- **Withdrawn pieces stay out.** It's proved that a script looks for withdrawals after it has locked its
  routers, and keeps them only if it finds none for those routers, or for either end of its cables. It
  says that every match needs a withdrawn piece only if the usable routers have matches, and each needs a
  piece that it took to be withdrawn. It never aims its mark at such a match, apart from its choice
  during a `restore` (see below). The proofs about refusals and a mark's place hold whatever is withdrawn.
  *Only tests* check damaged records, that a withdrawal outlasts a kill or a power cut, how soon a mark
  moves, and what `status` shows.
- **Restored pieces go to the marks in order.** *Only tests* check this, also beside restores that are
  suspended or killed. It's proved that a script reads the marks after the withdrawals, so it can't see a
  piece as restored and go by marks from before that. It's also proved that choosing during a `restore`
  costs a mark no place, and that the proofs about a grant still hold.
- **A restoration moves no mark onto a router that stays out.** It's proved that a waiter never chooses a
  router that it found unusable, or withdrawn and not being restored, and that it drops such a choice when
  it next chooses. *Only tests* check which routers are taken to stay withdrawn, that the choice avoids
  cables that do, how soon a waiter chooses again, when its choice takes effect, and what its mark covers
  if restores overlap.
- **A wait for tests to finish is honest.** It's proved that `withdraw --wait` withdraws the pieces before
  it looks at any router, and that its wait succeeds only once it has seen a free router for each piece.
  *Only tests* check that the wait is started for every piece that you name, which routers count for a
  piece, and that it looks again at one that's restored meanwhile.
- **The rest is only tested.** That includes exit codes, Ctrl-C at a terminal, that each signal reaches
  the command once, and that a killed script leaves nothing in the way.

The tests in src/scenes/ run testbed on a simulated machine. They kill a script at each of its file
operations, fail that operation, or have someone take a router, mark it, withdraw it, or remove or spoil its
lock file there. The scripts in test/ use real processes, all of one user, so a lock file or a record to
which access is denied is only simulated.
