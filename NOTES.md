# Notes

## Open questions about the spec
None. The owner has agreed with the answer to each one so far, and those are under Decided.

## Rules that must always hold
1. A view shows exactly the writes and restores made up to its moment, whatever is done later.
2. Neither thinning nor forgetting removes a version that a bookmark or an open view needs.
3. I can go back to just before any recent write or restore, and always to just before the last one.
4. If I ask for a lost moment, I'm refused and told the nearest ones that remain on each side.
5. The disk stays within its space, and restoring again and again doesn't make its memory grow
   without end. It gives up history only for those two reasons or when I tell it to forget, and keeps
   older history at wider intervals. What bookmarks and views hold is outside that limit on memory,
   and nothing is refused for it.
6. A write or a restore is made whole or not at all, and one that is refused costs me no history.
7. Reading the past stays quick, however many writes and restores have been made since.
8. I can always put the disk back to any moment that remains, exactly and in one step, however full
   it is.
9. What was put back stays exact for as long as any remaining moment shows it, whatever is later
   written, thinned, forgotten, closed or removed.
10. The list of differences never leaves out a sector whose bytes differ.
11. A sector's stored contents count once against the space, however many moments show them, and
    their room can be used again once no remaining moment shows them.
12. When I forget the history before a moment, that moment and every later one, if they remained,
    still remain and read exactly as they did.
13. A forgotten moment never comes back.
14. The room that forgotten moments took goes to later writes before any other moment is thinned.
15. While a write or restore is partly recent, thinning takes the moment before it only for a write
    that can't be made otherwise.
16. Retrying a refused write stays quick while smaller writes succeed in between, and each refusal
    names the exact room.

## Other rules that a user would notice
- An empty write succeeds and makes no moment. A write of unchanged bytes does make one.
- A bookmark's name can be any text, and one that's in use is refused until it's removed.
- A view is refused with `ViewNotOpen` by every disk but the one that opened it.
- A view that was opened from a bookmark stays open when the bookmark is removed.
- Moment 0 always remains, so `Lost.before` may name the blank disk.
- If a restore's moment and its run are both bad, the moment is reported, even if the run is empty.
- In `changes`, a restore is an entry of its own, even one that makes the sector unwritten. The write
  that it put back leaves the list once its own moments are lost, though its bytes are still shown.
- A write that takes the moment before a partly recent one takes every older moment too, apart from 0
  and the held ones, even one that costs no room.
- A forgotten moment is refused in the same words as a thinned one: it "has been thinned away".

### Decided by the owner
- **A moment is a count of writes and restores,** and not a time of day. The package reads no clock.
- **The caller says how recent "recent" is,** in sectors written or restored.
- **When bookmarks, views and recent writes fill the space, the new write is refused.**
- **Thinning may drop more than a write needs,** since it widens a whole interval at once. With 1,024
  sectors written in turn and 2,100 spare, write 3,125 loses moments 1 to 2,047.
- **`Full.available` is the room for the write that was refused.** With a bookmark or a view, a write
  of that size can be refused too.
- **A write can be slow now and then.** It may pass over every version that bookmarks, views and
  restores have left, but again and again only in the cases that README.md lists under Speed.
- **The disk doesn't outlive the program.** Its simulated storage is memory, and nothing is saved.
- **Space is used again.** A write never lands on a version that is still needed, but once the log
  reaches its end, it goes on in the slots that thinning frees.
- **Each disk draws a random id,** which tells its views from another's.
- **Forgetting spares the recent writes,** which then stay as ordinary history.
- **Forgetting spares a held moment until nothing holds it,** even if that's a view whose handle was
  dropped.
- **A restore can lose the moment that it puts back,** once history is at its limit.
- **A write that's larger than `spare` may never fit,** even if nothing is held.
- **`changes` can stay slow after forgetting,** until the room is wanted.
