# Reviews

## 2027-01-07, at e9ae262
One bug, which is of speed. I found no wrong answer, lost data or panic.

### Bug: a refused write is slow every time, if a smaller one succeeds in between
A bookmark has nearly filled the disk. One caller keeps retrying a large write, while another's
small writes still fit:

```stet
n = 2_000_000
var disk = Device.new(Layout { sectors: n, spare: n + 2000, sector_size: 1 })
for sector in 0..n { disk.write(sector, "a") }
disk.add_bookmark("before", disk.now)
for sector in 0..n { disk.write(sector, "b") }

for _ in 0..2000 {
  _ = disk.write(0, "c".repeat(2048)) catch _ { 0 }  // This fails with Full each time.
  disk.write(0, "m")
}
```

- **The right answer:** the last loop takes about as long as one slow write. NOTES.md lets a write
  pass over all the bookmarked versions "in the cases that README.md lists", and README.md says that
  this repeats "in two cases". This is neither: every refused write has the same size, no view or
  bookmark comes or goes, and nothing is restored.
- **What it did:** the loop took **184 s**, or about 90 ms for each refusal, on an optimized build.
  The same 4,000 calls took **0.17 s** with all the refused ones first.

### Gaps for the owner to decide
I saw each of these. All but the third are described in README.md or NOTES.md.
1. **Forgetting may do nothing just after an import, which is when the ticket wants it** (NOTES.md,
   question 1). With 1,000 sectors, 4,000 spare and the default recent limit, write each sector in
   turn. `forget_before(1000)` returns 0, as it does when there's nothing to forget, and the mistyped
   `restore(100)` then blanks 900 sectors. The spared moments also outlast later ones: with 1 sector
   and 16 spare, write 9 times, forget before 9, and write 16 more. Moments 4, 6 and 8 remain, and 9,
   the one that was signed off, is thinned.
2. **A view that was never closed keeps its moment from being forgotten** (question 2), and only
   `moments()` or `open_views()` shows it. In the ticket's case 1, open moment 3 and drop the handle.
   `forget_before(5)` returns 3, and `restore(3)` succeeds.
3. **The README's way to undo a restore undoes a write, if the restore changed nothing.** Write "ab"
   at 0 and "c" at 1. Restoring moment 1 in sector 0 succeeds and makes no moment, so
   `restore(disk.now - 1)` takes away the "c". A second one brings it back.
4. **A restore can lose the moment that it puts back.** With 4 sectors and 8 spare, write the whole
   disk twice, and restore moments 1 and 2 in turn. The 13th restore is refused as lost.
5. **A disk with less spare than sectors may never take a whole image twice.** With 8 sectors and 4
   spare, the second write of the whole disk is `Full`, though nothing is held.
6. **One small write can lose many moments.** With 1,000 sectors written in turn and 4,000 spare,
   write 5,001 needs one sector and loses moments 1 to 1,023. The owner has accepted this.
7. **The slow writes that README.md lists are real, and views cause the second kind too.** Over a
   million held versions, 100 refusals with a view opened between them took 1.5 s. Closing 100 views
   with writes in between took 5 s newest first, and 0.03 s oldest first.
8. **`changes` stays slow after forgetting.** It took 10 ms to list 101 changes of a sector that had a
   million forgotten ones.

### What I tried
All of it was from another project that added the package as README.md says, on optimized builds.
- **A model of my own,** over 38,000 random lives of 2,500 calls, on disks of up to 400 sectors and
  4,000 spare, with sectors of 1 to 1,100 bytes. They mixed writes, restores, views, bookmarks and
  forgetting. It checked reads, `differences`, `changes`, `Lost`, `Full.available`, what forgetting
  takes and counts, and that nothing is thinned without need. Every answer agreed.
- **Extreme numbers,** from the least Int to the greatest, as moments, sectors, counts and layouts.
  I didn't make a disk near the limit of 2^32 sectors.
- **Times at 250,000 and 1,000,000 sectors or versions,** for forgetting after every write, a bookmark
  on every moment, rolling views, and millions of restores. Each grew about in proportion.
- **The README's example and the demo,** which both run.

## 2027-01-07, at a35a23b
A second look, at what the review above left out. One bug, which is of speed and is akin to the one
above. I found no wrong answer, lost data or panic.

### Bug: after a restore, refused writes are slow even with no bookmark or view
A disk with little spare is blanked by mistake, and that is undone. Then one caller keeps retrying a
write that's too large, while another's small writes fit:

```stet
n = 1_000_000
var disk = Device.new(Layout { sectors: n, spare: 2000, sector_size: 1 })
for sector in 0..n { disk.write(sector, "a") }
disk.restore(0)
disk.restore(disk.now - 1)

for _ in 0..1000 {
  _ = disk.write(0, "c".repeat(2048)) catch _ { 0 }  // This fails with Full each time.
  disk.write(0, "m")
}
```

- **The right answer:** the last loop takes well under a second. NOTES.md and README.md allow repeated
  slow writes only over versions that bookmarks and views hold, and this disk has never had either.
- **What it did:** the loop took **179 s** on an optimized build. Without the two restores, it took
  **0.045 s**, with the same 1,000 refusals. Check a fix for the bug above against this input too.

### Gaps for the owner to decide
I saw each of these. They follow from rules in README.md, and aren't in the list above.
1. **One write can take away the undo of a mistyped restore or a large import.** A step that's over
   the recent limit stops being recent at the next write, however small. With 1,000 sectors and 1,000
   spare, write the sectors in turn, round and round, 5,555 times. Then call `restore(0)`, and write
   one sector. Moment 5,555 is lost, and its write with it. That happened for 262 of the counts from
   5,000 to 5,999. After 5,631 writes, an import of 600 sectors in one write and then one more sector,
   the nearest good moment is 63 writes too early.
2. **Bookmarks let restores use memory without limit, and nothing is refused.** With 250,000 sectors
   of 512 bytes and as many spare (244 MiB), write every sector twice, bookmark the end of each pass,
   and restore the two in turn. 100 restores peak at 0.5 GiB. With a bookmark of the present before
   each, which is the guard against gap 1, 100 peak at 2.3 GiB and 200 at 3.9 GiB. README.md leaves
   held versions out of the limit, but NOTES.md's rule 5 has no such exception.
3. **The order of calls in README.md's example can lose the moment that was just checked,** if writes
   go on meanwhile. With 1 sector and 16 spare, write twice, open moment 1, and write 16 more times.
   The view still reads well, but after `close_view`, `restore(1)` is refused as lost. Restoring
   before closing is safe, and the example closes first.

### What I tried
All of it was from another project that added the package, on optimized builds unless it says otherwise.
- **Longer lives on larger disks,** against a new model: 130 lives of 300,000 steps, with up to 20,000
  sectors, 60,000 spare and 4,096 bytes to a sector, and 12 shorter ones on a `--dev` build. The load
  kept changing between whole pages, busy sectors, runs, restores, held moments and forgetting. Reads
  were checked at every step. `changes`, `differences`, `Full.available`, the space used and needless
  thinning were checked at intervals. Every answer agreed.
- **The ticket's "answers as it does today, and as quickly",** against the package at 2e29434. All of
  12 million random calls got the same answer, and the database's load took 5.6 to 6.1 s on both.
- **Large layouts:** 2^28 sectors, 3 billion spare, sectors of 256 MiB, and 5 GiB of stored data that
  was restored and read back. With 2^32 sectors of storage, `Device.new` ran out of memory on 24 GiB,
  as README.md warns that it may. So sector and slot numbers past 2^31 are still untried.
- **Memory and time in long use:** 50 million small restores among rolling views and forgetting, and
  300,000 disks made and dropped, each stayed under 14 MiB. A million views and bookmarks, opened
  newest first and let go at random between writes, took 6 s in all.
- **Misuse:** copying a disk, forging a view and setting `now` don't compile.
