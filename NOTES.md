# Notes

## Open questions about the spec
- **Is a cable a piece with a lock of its own?** Here it isn't. Whoever holds the routers at both
  ends holds the cable, so only routers have lock files.
- **Is "one arrangement" one for the lab, or one for each long waiter?** Here it's one for each.
  Where marks overlap, the one that was made first wins.
- **Does a mark keep out only smaller tests?** Here it keeps out every script that has no earlier
  mark, since a stream of equal or larger tests would starve the waiter just as well.
- **What if the search can neither find a match nor prove that there's none?** Here the request is
  queued, and the search goes on with more effort.

## Rules that must always hold
1. The arrangement that I'm granted has every feature and cable that I asked for, and no router or
   cable plays two parts.
2. Nobody else is granted a router while my test command runs on it.
3. While my script waits, it holds no equipment.
4. My request is refused only if the whole lab could never satisfy it. Once the search has proved
   that, it's refused and not queued.
5. Once I've marked an arrangement, only a script with an earlier mark can be granted its routers.
6. A script that has died leaves no lock or mark in my way.
