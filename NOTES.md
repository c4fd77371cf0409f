# Notes

## Open questions about the spec
None.

## Rules that must always hold
1. The arrangement that I'm granted has every feature and cable that I asked for, and no router or
   cable plays two parts.
2. Nobody else is granted a router while my test command runs on it.
3. While my script waits, it holds no equipment.
4. My request is refused only if the whole lab, as it is when the search ends, could never satisfy it.
   Once the search has proved that, it's refused and not queued.
5. Once I've marked an arrangement, only a script with an earlier mark can be granted its routers.
6. Once testbed, the command and the command's children have ended, however that happened, no process,
   lock or mark of that run is left in my way.
7. Cancelling my test signals it once, and it keeps its routers until it has cleaned up.
8. A bad lock file never gets a router granted without its lock, or my request called impossible.
9. Once `withdraw` has succeeded, no script that didn't already hold that piece is granted it until it's
   restored, even if the record is damaged.
10. Once `withdraw --wait` has succeeded, every test that was granted those pieces has given them back.
    For a port, that goes by the cabling as it is when the command starts.
11. A withdrawal never gets my request called impossible, or costs my mark its place.
12. So long as my script has a mark and is able to look, no script with a later mark, or with none, gets
    a restored piece that I was waiting for ahead of me, unless `restore` is killed between two pieces.
    A `restore` that's suspended or killed while it waits never costs my mark its turn.
13. No script is granted a piece while it's withdrawn.
14. My command never runs with another router in a role that I've named with `--use`.
15. A request without `--use` is answered as if there were no such option.
16. No mark is aimed at a router that its waiter has seen to be unusable or withdrawn. That goes for a
    mark that `restore` moves too, apart from the routers that are being restored.
17. However long my script has been searching, its mark doesn't linger on a withdrawn router. At the
    default effort, in a lab of about 60 routers, it acts on a withdrawal, a restore, an edit or a freed
    router within about five seconds.

## Other rules
- A request doesn't forbid cables that it doesn't mention. A repeated `cable` line asks for another
  cable, and `cable a a` asks for a loop between two ports of one router.
- A cable has no lock of its own. Whoever holds the routers at both ends holds it.
- Features are matched exactly, so `100g` doesn't imply `10g` unless the lab lists both.
- A router costs one over the number of its model in the lab, withdrawn or not, and the cheapest free
  match in service is taken. The hunt for a cheaper one may be cut short, as README.md says. A script
  never waits for a cheaper one.
- The routers that `--use` names are part of the request, so a match has each of them in its role. It's
  impossible if one lacks its role's features, or if one router is named for two roles.
- `--use` doesn't get round a withdrawal, a bad lock file or an earlier mark. The request waits or fails
  as any other that needs that router would.
- A value of `--use` is split at its first `=`. Bad usage is reported before an unknown role, and that
  before an unknown router.
- A request that the search can't decide is queued. It keeps a core busy, and can't mark. Its search goes
  on from one look to the next, and starts again only if a change in the lab bears on it.
- Each set of free routers is searched for `--effort` in all, and the search starts again when they change.
  So a waiter can miss a free match. It then says that the search is undecided.
- Waiters look about five times a second, and those without marks are served in no particular order.
- A waiter holds a router for the instant of a look. One that's suspended in that instant keeps the
  router until it goes on.
- A stranger's shared lock keeps scripts out, but `status` shows the router as free. Each costs a try
  about 20 ms that `--wait` doesn't cut short.
- A lock file that's removed while it's in use lets its router be granted twice.
- A waiter fails with 74 if the lock folder is missing, even for a moment, or its mark can't be written.
- Each long waiter marks one arrangement. Where marks overlap, the one that was made first wins.
- A mark keeps out every script that has no earlier mark, whatever its size.
- A mark doesn't lapse or give way. If a stranger keeps one of its routers for days, the rest stand
  idle, and the waiter may starve while small tests nibble at another match.
- A mark goes on the arrangement with the fewest holders and earlier marks, and moves only to one with
  fewer. Its waiter still takes any other match that comes free first.
- A mark lasts as long as its waiter, even a suspended one, and doesn't keep strangers out. `status`
  shows its process. If its file is removed, the waiter marks again at the back of the queue.
- A waiter follows edits to the lab file, a second after it sees one, and fails if the file is then
  unreadable or invalid, or the request impossible. A lab file that's empty is read again a second
  later, but a half-written one is believed, so replace the file by renaming.
- If the lab is replaced during a search that would refuse a request (69, or 74 for unusable routers),
  `run` and `check` try the new lab. A `run` whose time is over tries just one, and gives up with 75 if
  that's replaced too.
- An edit never costs a mark its place in the queue, and doesn't move one whose routers can still play
  their roles. Any other mark is on no router until the search finds a new match.
- `run` names every unusable router in the lab, even one that its request couldn't use. It names each
  only once, even if the file is put right and goes bad again. A socket, a device or a file on a
  read-only disk is unusable too. A missing lock file that can't be made is the folder's fault (74).
- A mark leaves an unusable router at its waiter's next look and keeps its place. It's on no router
  until the search finds another match. An unusable router still counts in its model's stock.
- A mark leaves a withdrawn piece in the same way, but stays on its routers if another cable between them
  will do. A long waiter that has no match in service still takes a place in the queue, with a mark
  that's on no router.
- `run` says that every match needs a withdrawn piece once, and says so again only after it has had a
  match in service, or as it gives up. One that doesn't wait at all says it just once.
- The two ends of a cable are separate pieces, and the cable is out while either is withdrawn.
- Anything that has a record's name keeps its piece withdrawn, even a folder or a file that can't be
  read. `status` then shows `?` for the user and the time, and both commands still work on it.
- A reason also can't have a line separator, a direction mark or bytes that aren't UTF-8. The user is the
  effective one, named as /etc/passwd had it at the time.
- `restore` needs a valid lab, even for a piece that's no longer in it.
- `restore` puts its pieces back one at a time. If it's killed between two of them, a waiter that chose
  one that's still out can be passed for one that's back.
- If there are marks and `restore` can't tell them, as on a full disk, it fails with 74 and restores
  nothing.
- `restore` waits for every mark, even one that's on routers or has no use for the pieces. So one
  suspended waiter, or one that's running an older testbed, makes it take the whole 1.8 s, or 1.5 s if
  restores overlap.
- While `restore` waits, the pieces are still withdrawn, and no mark has moved for them. If it's
  suspended then, it keeps nobody out, and the pieces can be restored by another. When it's resumed, its
  two seconds start again.
- If restores overlap, then from when a piece is back until a marked waiter has chosen, its mark is also on
  that router, or that port's router, and on those that earlier marks were on. That's usually a few
  hundredths of a second, but lasts while the waiter is suspended, if it was suspended during the overlap.
- If a router that a waiter has chosen becomes unusable or is withdrawn while `restore` waits, the waiter
  drops that choice at its next look, even if it hasn't found another.
- A piece that's withdrawn again while `restore` waits stays withdrawn. `restore` says so, and exits
  with 0.
- A waiter takes the match that it chose during a restoration if that's free, even if a cheaper one has
  come free since its last look.
- Only `restore` waits for the marks. If a record is removed by hand, or an edit to the lab gives a
  waiter a match, a script that looks sooner can take it.
- `withdraw --wait` gives 75 if any piece is known to be in use, even if an unusable router hides
  another.
- `withdraw --wait` needn't see its pieces free at the same moment, but has to see one free again if
  someone restores it or withdraws it anew meanwhile. It goes on waiting for an unusable router, in case
  the file is put right.
- A folder, pipe or link that's named like a mark is passed over, but a mark that can't be read fails
  with 74, in `restore` too. So does a waiter that has to mark behind a live mark with the last ticket, 4294967295.
- A carriage return in the middle of a line is an error, even in a comment.
- A `run` inside a test command never waits, because that command already holds routers. Its own
  command is told only its own arrangement, and inherits no variable that begins with
  `TESTBED_ROUTER_`, `TESTBED_FD_` or `TESTBED_PORTS_`. It's known by `TESTBED_ROUTERS`, so one under
  `env -i` or sudo does wait.
- Routers stay taken until testbed, the command and every process that inherited their locks have
  ended. If testbed is killed, the command goes on.
- testbed stays the command's parent, so the locks last if the command closes them. The command starts
  in testbed's process group, so it can read the terminal, and the group's signals reach its children.
  A signal that's passed on goes to the command alone. Under nohup, HUP isn't passed on.
- The command inherits testbed's variables, apart from those that begin with `STET_`, and its
  descriptors. The locks are numbered from 10, out of a shell script's way. If the command inherits a
  descriptor there or below, they take the lowest free numbers from 3, and inherited ones below the
  last lock count toward the limit of 64. Of those, a pipe is made blocking, and a folder, a datagram
  socket or a device such as /dev/null counts as free and is replaced, since Stet can't pass it on.
