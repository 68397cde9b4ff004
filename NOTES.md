# Notes

## Open questions about the spec
- **Is a moment a time of day?** We took it to be a count of writes, since "one write earlier" has
  to be exact and two writes can share a clock reading. The package reads no clock.
- **How recent is "recent"?** The caller says, in sectors written, since that is what takes space.
- **What gives way when bookmarks and views fill the space?** The spec lets neither them nor the
  recent writes go, so the new write is refused.
- **May thinning drop more than a write needs?** It does, since it widens a whole interval at once.
  With 1,024 sectors written in turn and 2,100 spare, write 3,125 loses moments 1 to 2,047 and
  leaves about half of the spare unused, where losing moment 1 would have done. Smaller steps could
  keep more history, but the intervals would no longer be regular.
- **Should `Full` name a size that would fit?** `available` is the room for the write that was
  refused. With a bookmark or a view, a write of that size can be refused too. The alternative is to
  search for the largest write that fits, at each refusal.
- **Must writes be quick too?** The spec asks that only of reads. So a write may pass over every
  version that bookmarks and views hold, in the cases that README.md lists under Speed.
- **Must the disk outlive the program?** We took "simulated storage" to be memory. Nothing is saved.
- **Does "appends" forbid reusing space?** We took it to mean that a write never lands on a version
  that is still needed. Once the log reaches its end, it goes on in the slots that thinning frees.

## Rules that must always hold
1. A view shows exactly the writes made up to its moment, whatever is written later.
2. Thinning never removes a version that a bookmark or an open view needs.
3. I can go back to just before any recent write, and always to just before the last one.
4. If I ask for a lost moment, I'm refused and told the nearest ones that remain on each side.
5. The disk stays within its space. It gives up history only when that space runs out, and keeps
   older history at wider intervals.
6. A write is made whole or not at all, and one that is refused costs me no history.
7. Reading the past stays quick, however many writes have been made since.

## Other rules that a user would notice
- An empty write succeeds and makes no moment. A write of unchanged bytes does make one.
- A bookmark's name can be any text, and one that's in use is refused until it's removed.
- A view is refused with `ViewNotOpen` by every disk but the one that opened it.
- A view that was opened from a bookmark stays open when the bookmark is removed.
- Moment 0 always remains, so `Lost.before` may name the blank disk.
