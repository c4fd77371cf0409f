# Notes

## Open questions about the spec
None.

## Rules that must always hold
1. The arrangement that I'm granted has every feature and cable that I asked for, and no router or
   cable plays two parts.
2. My command never runs with another router in a role that I've named with `--use`.
3. Nobody else is granted a router while my test command runs on it. A bad lock file never gets a router
   granted without its lock.
4. While my script waits, it holds no equipment.
5. My request is refused as impossible only if the whole lab, as it is when the search ends, could never
   satisfy it, and so never for a bad lock file or a withdrawal. Once the search has proved that, it's
   refused and not queued.
6. Once I've marked an arrangement, only a script with an earlier mark can be granted its routers. A
   withdrawal never costs my mark its place.
7. No mark is aimed at a router that its waiter has seen to be unusable or withdrawn, apart from those
   that are being restored, and none lingers on a withdrawn one. However long my script has been
   searching, it acts on a withdrawal, a restore, an edit or a freed router within about five seconds, at
   the default effort in a lab of about 60 routers.
8. From when `withdraw` succeeds until the piece is restored, no script that didn't already hold it is
   granted it, even if the record is damaged.
9. Once `withdraw --wait` has succeeded, every test that was granted those pieces has given them back.
   For a port, that goes by the cabling as it is when the command starts.
10. So long as my script has a mark and is able to look, no script with a later mark, or with none, gets
    a restored piece that I was waiting for ahead of me, unless `restore` is killed between two pieces.
    A `restore` that's suspended or killed while it waits never costs my mark its turn.
11. Cancelling my test signals it once, and it keeps its routers until it has cleaned up.
12. Once testbed, the command and the command's children have ended, however that happened, no process,
    lock or mark of that run is left in my way.

## Other rules
### Labs and requests
- A request doesn't forbid cables that it doesn't mention. A repeated `cable` line asks for another
  cable, and `cable a a` asks for a loop between two ports of one router.
- Features are matched exactly, so `100g` doesn't imply `10g` unless the lab lists both.
- A no-break space joins two words. A carriage return in the middle of a line is an error, even in a
  comment.
- A value of `--use` is split at its first `=`, and naming one router for two roles is impossible (69).
  Bad usage is reported before an unknown role, and that before an unknown router.
- A waiter follows an edit to the lab a second after it sees one, and fails if the file is then unreadable
  or invalid. A lab file that's empty is read again a second later, but a half-written one is believed.
- If the lab is replaced during a search that would refuse a request (69, or 74 for unusable routers),
  `run` and `check` try the new lab. A `run` whose time is over tries just one, and gives up with 75 if
  that's replaced too.

### Searching and waiting
- A router costs one over the number of its model in the lab, counting any that are withdrawn or
  unusable. A script never waits for a cheaper match than the ones that are free.
- An undecided waiter keeps a core busy, and can't mark. Its search of the whole lab starts again only if
  a change bears on it. Each set of free routers is searched for `--effort` in all, so a waiter can miss a
  free match, and then says that the search is undecided.
- Waiters look about five times a second, and those without marks are served in no particular order. One
  that's suspended in the instant of a look keeps that router until it goes on.
- `run` says that every match needs a withdrawn piece once, and says so again only after it has had a
  match in service, or as it gives up.

### The lock folder
- A cable has no lock of its own. Whoever holds the routers at both ends holds it.
- Each shared lock of a stranger's costs a try about 20 ms that `--wait` doesn't cut short.
- `run` names every unusable router in the lab, even one that its request couldn't use, and doesn't name
  it again if it goes bad twice. A socket, a device or a file on a read-only disk is unusable too.
- It's the folder's fault (74) if it's missing, even for a moment, or if a lock file or a mark can't be
  made, or a mark can't be read. The same goes for having to mark behind the last ticket, 4294967295.
- Even `status` deletes an unlocked file that's named like a mark, such as `2027-01-09.mark`. A folder,
  pipe or link with such a name is passed over.

### Marks
- A mark goes on the arrangement with the fewest holders and earlier marks, and moves only to one with
  fewer. Its waiter still takes any other match that comes free first.
- A mark lasts as long as its waiter, even a suspended one, and never gives way. It doesn't keep strangers
  out. If one keeps a marked router for days, the rest stand idle, and the waiter may starve while small
  tests nibble at another match.
- If an edit, a withdrawal or a bad lock file spoils a mark's match, the mark leaves it at the waiter's
  next look. It keeps its place in the queue, and is on no router until the search finds another. It stays
  where it is if its routers can still play their roles, even with other cables.
- If a mark's file is removed, its waiter marks again at the back of the queue.

### Withdrawing and restoring
- The two ends of a cable are separate pieces, and the cable is out while either is withdrawn.
- Anything that has a record's name keeps its piece withdrawn, even a folder or a file that can't be
  read, and `status` then shows `?` for the user and the time. Both commands work on it, unless it's an
  unreadable folder with something in it. On that, `restore` fails with 74, and `withdraw` fails once with
  74 but replaces the record, after which both work.
- A reason also can't have a line separator, a direction mark or bytes that aren't UTF-8. The user is the
  effective one, named as /etc/passwd had it at the time.
- `withdraw --wait` needn't see its pieces free at the same moment, but has to see one free again if
  someone restores it or withdraws it anew meanwhile. It goes on waiting for an unusable router, and gives
  75 rather than 74 if any piece is known to be in use.
- `restore` needs a valid lab, even for a piece that's no longer in it. If there are marks and it can't
  tell them, as on a full disk, it fails with 74 and restores nothing.
- `restore` waits for every mark, even one that has no use for the pieces. So one suspended waiter, or one
  that's running an older testbed, makes it take its whole time. If a record is removed by hand, or an
  edit gives a waiter a match, nothing waits for the marks, and a script that looks sooner can take it.
- No mark moves for the pieces while `restore` waits. If it's suspended then, it keeps nobody out, another
  can restore them, and its two seconds start again when it's resumed. A piece that's withdrawn anew
  meanwhile stays withdrawn, and `restore` says so and exits with 0.
- A waiter takes the match that it chose during a `restore` if that's free, even if a cheaper one has come
  free since. If one of its routers becomes unusable or is withdrawn, it drops that choice at its next
  look, even if it hasn't found another.
- If restores overlap, then from when a piece is back until a marked waiter has chosen, its mark is also on
  that router, or that port's router, and on those that earlier marks were on.

### The test command
- A `run` inside a test command never waits, because that command already holds routers. Its own
  command is told only its own arrangement, and inherits no variable that begins with
  `TESTBED_ROUTER_`, `TESTBED_FD_` or `TESTBED_PORTS_`. It's known by `TESTBED_ROUTERS`, so one under
  `env -i` or sudo does wait.
- Routers stay taken until testbed, the command and every process that inherited their locks have ended,
  even if the command closes them. If testbed is killed, the command goes on.
- The command starts as testbed's child, in its process group, so it can read the terminal, and the group's
  signals reach its children. A signal that's passed on goes to the command alone. Under nohup, HUP isn't
  passed on.
- The command inherits testbed's variables, apart from those that begin with `STET_`, and its
  descriptors. The locks are numbered from 10, out of a shell script's way. If the command inherits a
  descriptor there or below, they take the lowest free numbers from 3, and inherited ones below the
  last lock count toward the limit of 64. Of those, a pipe is made blocking, and a folder, a datagram
  socket or a device such as /dev/null counts as free and is replaced, since Stet can't pass it on.
