# Reviews

## 2027-01-07, at e9ae262
One bug, which is of speed. I found no wrong answer, lost data or panic.

### Bug: a refused write is slow every time, if a smaller one succeeds in between
A bookmark has nearly filled the disk. One caller keeps retrying a large write, while another's
small writes still fit:

```stet
n = 2_000_000
var disk = Device.new(Layout { sectors: n, spare: n + 2000, sector_size: 1 })
for sector in 0..n { disk.write(sector, "a") }
disk.add_bookmark("before", disk.now)
for sector in 0..n { disk.write(sector, "b") }

for _ in 0..2000 {
  _ = disk.write(0, "c".repeat(2048)) catch _ { 0 }  // This fails with Full each time.
  disk.write(0, "m")
}
```

- **The right answer:** the last loop takes about as long as one slow write. NOTES.md lets a write
  pass over all the bookmarked versions "in the cases that README.md lists", and README.md says that
  this repeats "in two cases". This is neither: every refused write has the same size, no view or
  bookmark comes or goes, and nothing is restored.
- **What it did:** the loop took **184 s**, or about 90 ms for each refusal, on an optimized build.
  The same 4,000 calls took **0.17 s** with all the refused ones first.

### Gaps for the owner to decide
I saw each of these. All but the third are described in README.md or NOTES.md.
1. **Forgetting may do nothing just after an import, which is when the ticket wants it** (NOTES.md,
   question 1). With 1,000 sectors, 4,000 spare and the default recent limit, write each sector in
   turn. `forget_before(1000)` returns 0, as it does when there's nothing to forget, and the mistyped
   `restore(100)` then blanks 900 sectors. The spared moments also outlast later ones: with 1 sector
   and 16 spare, write 9 times, forget before 9, and write 16 more. Moments 4, 6 and 8 remain, and 9,
   the one that was signed off, is thinned.
2. **A view that was never closed keeps its moment from being forgotten** (question 2), and only
   `moments()` or `open_views()` shows it. In the ticket's case 1, open moment 3 and drop the handle.
   `forget_before(5)` returns 3, and `restore(3)` succeeds.
3. **The README's way to undo a restore undoes a write, if the restore changed nothing.** Write "ab"
   at 0 and "c" at 1. Restoring moment 1 in sector 0 succeeds and makes no moment, so
   `restore(disk.now - 1)` takes away the "c". A second one brings it back.
4. **A restore can lose the moment that it puts back.** With 4 sectors and 8 spare, write the whole
   disk twice, and restore moments 1 and 2 in turn. The 13th restore is refused as lost.
5. **A disk with less spare than sectors may never take a whole image twice.** With 8 sectors and 4
   spare, the second write of the whole disk is `Full`, though nothing is held.
6. **One small write can lose many moments.** With 1,000 sectors written in turn and 4,000 spare,
   write 5,001 needs one sector and loses moments 1 to 1,023. The owner has accepted this.
7. **The slow writes that README.md lists are real, and views cause the second kind too.** Over a
   million held versions, 100 refusals with a view opened between them took 1.5 s. Closing 100 views
   with writes in between took 5 s newest first, and 0.03 s oldest first.
8. **`changes` stays slow after forgetting.** It took 10 ms to list 101 changes of a sector that had a
   million forgotten ones.

### What I tried
All of it was from another project that added the package as README.md says, on optimized builds.
- **A model of my own,** over 38,000 random lives of 2,500 calls, on disks of up to 400 sectors and
  4,000 spare, with sectors of 1 to 1,100 bytes. They mixed writes, restores, views, bookmarks and
  forgetting. It checked reads, `differences`, `changes`, `Lost`, `Full.available`, what forgetting
  takes and counts, and that nothing is thinned without need. Every answer agreed.
- **Extreme numbers,** from the least Int to the greatest, as moments, sectors, counts and layouts.
  I didn't make a disk near the limit of 2^32 sectors.
- **Times at 250,000 and 1,000,000 sectors or versions,** for forgetting after every write, a bookmark
  on every moment, rolling views, and millions of restores. Each grew about in proportion.
- **The README's example and the demo,** which both run.
