# Notes

## Open questions about the spec
None.

## Rules that must always hold
README.md explains the terms.

1. A view shows exactly the writes and restores made up to its moment, whatever is done later. So
   what a restore put back stays exact for as long as any remaining moment shows it.
2. Neither thinning nor forgetting removes a version that a bookmark or an open view needs.
3. I can go back to just before any recent write or restore, and always to just before the last one.
   Thinning takes the moment before a partly recent one only for a write that can't be made
   otherwise.
4. A lost moment never comes back. If I ask for one, I'm refused and told the nearest ones that
   remain on each side.
5. The disk stays within its space, and restoring again and again doesn't make its memory grow
   without end, apart from what bookmarks and views hold, for which nothing is refused. It gives up
   history only for those two reasons or when I tell it to forget, and keeps older history at wider
   intervals.
6. A sector's stored contents count once against the space, however many moments show them. Once no
   remaining moment does, their room goes to later writes before any other moment is thinned.
7. A write or a restore is made whole or not at all, and one that is refused costs me no history.
8. I can always put the disk back to any moment that remains, exactly and in one step, however full
   it is.
9. The list of differences never leaves out a sector whose bytes differ.
10. When I forget the history before a moment, that moment and every later one, if they remained,
    still remain and read exactly as they did.
11. Reading the past stays quick, however many writes and restores have been made since.
12. Retrying a refused write stays quick while smaller writes succeed in between, and each refusal
    names the exact room.

## Other rules that a user would notice
- An empty write succeeds and makes no moment. A write of unchanged bytes does make one.
- `Full.available` is the room for the write that was refused. With a bookmark or a view, a write of
  that size can be refused too.
- A write that takes the moment before a partly recent step takes even the older moments that cost
  no room.
- A bookmark's name can be any text, and one that's in use is refused until it's removed.
- A view that was opened from a bookmark stays open when the bookmark is removed.
- If a restore's moment and its run are both bad, the moment is reported, even if the run is empty.
- In `changes`, a restore is an entry of its own, even one that makes the sector unwritten. The
  write that it put back leaves the list once its own moments are lost, though its bytes are still
  shown.
- Another disk refuses a view with `ViewNotOpen`, as if it were closed.
- A forgotten moment is refused in the same words as a thinned one: it "has been thinned away".
