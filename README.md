# testbed

Lets test scripts borrow lab routers with the right cabling between them. You describe the
arrangement that you need. testbed finds one among the free routers, locks them and runs your test
command. If none is free it waits, holding nothing, and if the lab could never provide one it says so.

    stet build && cp tmp/main testbed    # for Linux

    mkdir -p /tmp/lab-locks
    export TESTBED_LAB=examples/lab.txt TESTBED_LOCKS=/tmp/lab-locks
    ./testbed check examples/triangle.txt    # prints a match from the whole lab, and takes nothing
    ./testbed run examples/triangle.txt -- sh -c 'echo "a is $TESTBED_ROUTER_a"; ./testbed status'

    # With a stranger on elm, it falls back on the triangle that has the rare router.
    flock /tmp/lab-locks/elm.lock ./testbed run examples/triangle.txt -- printenv TESTBED_ROUTERS

## Labs and requests
A lab has a line for each router and each cable, and a request has one for each that it needs.
Features are any words that you like, and a router's model counts as one. `#` begins a comment.

| | Lab | Request |
|-|-|-|
| Form | `router NAME MODEL [FEATURE...]` | `router ROLE [FEATURE...]` |
| | `cable ROUTER:PORT ROUTER:PORT [FEATURE...]` | `cable ROLE ROLE [FEATURE...]` |
| Example | `router ash mx204 bgp` | `router a bgp` |
| | `cable oak:et0 ash:et0 fast` | `cable a b fast` |

## Running a test
`testbed run [OPTIONS] REQUEST -- COMMAND [ARGUMENT...]`

| Option | |
|-|-|
| `--lab FILE`, `--locks FOLDER` | In place of `TESTBED_LAB` and `TESTBED_LOCKS` |
| `--wait TIME` | Gives up after this long, such as `10m`, or `0s` to try once. The default is never |
| `--mark-after TIME` | After this long (`1m` by default), marks one arrangement. Other scripts then leave its routers alone as they come free, unless they marked earlier |
| `--effort STEPS` | How far a search goes before it's undecided. The default takes about half a second |

| The command's variable | |
|-|-|
| `TESTBED_ROUTERS` | All of its routers, in the request's order |
| `TESTBED_ROUTER_a` | The router that plays role `a` |
| `TESTBED_PORTS_1` | The two ports of the request's first cable, in the order that its line names the roles |
| `TESTBED_FD_a` | The open descriptor that holds `a`'s lock. `flock -u $TESTBED_FD_a` gives it back early |

The exit code is the command's. testbed's own are 2 for bad usage, 65 for a bad lab or request, 69
for an impossible request, 74 for trouble with the lock folder, 75 for giving up, and 126 or 127 if
the command can't be run. A command can be passed at most 64 routers.

## Sharing the lab
Everyone has to use the same lock folder, on one machine. Make it writable by the lab's group, and
not sticky. A router is taken while anyone has an flock on `NAME.lock` there, so other programs can
take part with `flock`. They should wait a moment (`flock -w 1`), because testbed looks at a router
by holding a shared lock for an instant. Run `testbed status` after adding routers, which makes lock
files that every user can open, and never remove one that's in use.

## What's proved, and what's tested
- **Proved:** a request is refused as impossible only if no arrangement in the whole lab satisfies it.
- **Checked on every grant, by a check that's proved:** the arrangement has every requested feature
  and cable, and no router or cable plays two parts.
- **Proved:** marks are in a strict order, so no ring of waiters can each yield to the next. Reading
  marks from the lock folder and obeying them is only tested.
- **Only tested:** reading the two files, and naming the routers and ports to the command. That the
  search finds a match, and the one with the commonest models, is compared with trying everything on
  small random labs. That no router is granted twice, that a waiter holds nothing and that a mark ends
  starvation are tested in simulation and with real processes, all of one user.

The proofs are about the lab and the request as they were read.
