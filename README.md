# rewind
This Stet package gives you a disk that can go back in time. After a bad import, you can look at the
disk as it stood one write earlier, and then put it back. The disk keeps every recent write, and
gives up older history when it needs the space. It's simulated in memory, so nothing is saved when
your program ends.

## Putting a disk back after a bad import
A disk is a row of *sectors*, which all hold the same number of bytes. Each write makes a new
*moment*. Moment 0 is the blank disk, the first write makes moment 1, and `disk.now` is the present.
You read a past moment through a *view*. A *restore* makes the present show what a past moment did,
and that makes a new moment too. History is kept in *spare* sectors, and when those run out, the
disk *thins* its history by giving up some of the older moments.

Add the package to your project with `stet add path/to/this/folder ops/rewind`. Put `may use Random`
below its entry in package.stet, since each disk draws a random id. Then this program runs as shown:

```stet
import ops/rewind { Device, Layout }

fn main() {
  var disk = Device.new(Layout { sectors: 1000, spare: 4000, sector_size: 4 })
  disk.write(7, "good")
  bad_import = disk.write(7, "oops")

  view = disk.open_view(bad_import - 1)  // The disk as it stood one write earlier.
  Console.print(disk.read_view(view, 7).utf8_lossy())  // good

  // Restore before you close. If writes have gone on, the view may be all that keeps its moment
  // from being thinned away.
  disk.restore(view.moment)
  disk.close_view(view)
  Console.print(disk.read(7).utf8_lossy())  // good
}
```

## What is proved, and what is only tested
The rules use a few more terms.
- The *storage* is the disk's `sectors + spare` sectors, and a *run* is some sectors in a row.
- A moment *remains* until it's *lost*, which is when it's thinned or you tell the disk to *forget*
  it.
- A *bookmark* is a name for a moment. A moment is *held* while it has a bookmark or an open view.
- A *step* is a write or a restore. Its size is the number of sectors that it wrote or changed.
- The newest steps are *recent*, as many as fit in a total size of `Layout.recent`. The last step is
  always recent, however large it is.
- The step before those is *partly recent* while the steps after it total less than `Layout.recent`,
  counting the one that's being made.

### Proved, for any layout and any sequence of calls
- **A view shows exactly the steps up to its moment,** byte for byte, and `read` shows those up to
  the present. A read is refused only if its view isn't open, its run is out of range or its buffer
  isn't whole sectors.
- **Moment 0 and every held moment remain, and so does the moment before each recent step.**
- **A request for a lost moment fails with `Lost`,** whose `before` and `after` are the nearest that
  remain. That goes for opening, comparing, restoring and, if the name is free, bookmarking it. You
  can open exactly the moments that `moments()` lists, and a lost one never comes back.
- **A write is made whole or not at all.** One that's refused changes no sector, view or bookmark,
  and loses no moment.
- **A valid write that fits in the free storage is accepted, and loses no moment.** All of a new
  disk's storage is free, and such a write uses one sector of it for each that it writes. The
  storage never outgrows its size, apart from up to 4 KiB of padding. The index that finds things in
  it is extra.
- **Any moment that remains can be restored, however full the disk is.** A restore uses no storage,
  and is refused only for a bad moment or run. It makes one new moment, which shows the old one in
  that run and leaves the other sectors alone. What it put back stays exact at every moment that
  shows it. A restore that's refused, or finds no difference, changes nothing.
- **No restore loses the moment before a partly recent step.** A write that loses it leaves no
  earlier moment but 0 and the held ones.
- **`differences` lists just the sectors where two moments show different writes,** in order and
  with neighbors joined, so it never leaves out one whose bytes differ.
- **`forget_before` loses every earlier moment, except 0, the held ones and those before recent
  steps,** and returns how many it lost. It makes no moment, and leaves the one that you give and
  all later ones as they were. It's refused, with `NoSuchMoment`, only for a negative or future
  moment, and then changes nothing.
- **Only a step, forgetting or letting go of a held moment loses any.** Closing a view or removing a
  bookmark can lose only its own moment.
- **A closed view never works again,** and a view doesn't work on a disk with another id.

The proofs are about calls that return or are refused, so **they don't show that a call can't
panic.** Some things are checked as the program runs instead, such as that a read finds its sectors
still stored, that a restore can thin enough, and some list positions and arithmetic.

### Only tested
**The proofs don't say how much older history is kept.** These rules are checked against a model
that copies the whole disk at every moment, on disks of up to 44 sectors:
- A write fails with `Full` only when held moments and recent steps leave it no room, and the
  failure's `available` is the room that they leave.
- A write thins nothing while every remaining moment would still fit. It takes the moment before a
  partly recent step only if it can't be made otherwise, so that moment never makes a write fail.
- What a write stored counts once, however many moments show it. Its room comes back once none does,
  and is used before any other moment is thinned.
- A restore thins just when the rule under "How history is thinned" says.
- `changes` leaves out none of a sector's steps that can still be read, and counts the lost ones.

Other tests check that:
- The gaps between moments widen with age. Every answer, including which moments are thinned, is the
  same as that of a plain version that works a sector at a time.
- Reading the past stays quick with 1,000 times the history, and after a million restores, whose
  moments don't pile up. Retrying a refused write stays quick while smaller ones succeed.
- Disks draw different ids, out of 2^63. `bookmarks()`, `open_views()` and the details of refusals
  other than `Lost` are right.
- This page's example and its way to undo a restore work, even while writes go on.
- The built program gives the right answers over millions of writes, and forgets a million moments.
  No test has as many as 2^31 sectors.

Other speeds, and the memory that the index takes, are only measured.

## The calls
| Call | What it does |
|-|-|
| `Device.new(layout)` | Makes a disk of zeros. |
| `write(first, bytes)` | Writes whole sectors as a single moment, and returns that moment. |
| `read(first, count = 1)` | Returns sectors as they are now. `read_into(first, edit buffer)` fills your buffer instead. |
| `open_view(moment)` | Opens a read-only view. |
| `read_view(view, first, count = 1)` | Returns sectors as they stood then. There's also `read_view_into`. |
| `close_view(view)` | Lets the moment go. Dropping a view doesn't close it, but `open_views()` finds it again. |
| `add_bookmark(name, moment)` | Holds a moment until `remove_bookmark(name)`. There are also `open_bookmark(name)` and `bookmarks()`. |
| `differences(a, b)` | Compares two moments, and returns a list of `Run { first, count }`. Another write of the same bytes counts as a difference. |
| `restore(moment, run = none)` | Restores the whole disk or one `Run`, and returns the present moment. |
| `forget_before(moment)` | Forgets the moments before this one, which needn't remain itself. |
| `changes(sector)` | Lists a sector's steps that can still be read, each with a moment that shows it and the number that were lost before it. |
| `moments()` | Lists the moments that remain. |

### Undoing a restore
Hold the present before you restore, and then restore that moment in the same run:

```stet
before = disk.open_view(disk.now)
disk.restore(moment, run)

disk.restore(before.moment, run)  // This undoes it.
disk.close_view(before)
```

The run then reads as it did before, without any writes that have landed in it since. If no write
can land in between, `before = disk.now` and `restore(before)` are enough. Don't count back from the
present. If the restore found no difference and so made no moment, you would undo an earlier write.

### Forgetting
Once an import is signed off, `disk.forget_before(signed_off)` frees the room of the history before
it. That works on a full disk, but it doesn't wipe the bytes. Unlike thinning, it doesn't spare the
moment before a partly recent step.

The moments before recent steps are spared, and stay as ordinary history. To be rid of them, call it
again once those steps are no longer recent, or choose a smaller `Layout.recent`.

## How history is thinned
Once the storage is full, writes thin the older history. They keep every 2nd moment, further back
every 4th, and so on, and if that isn't enough, the oldest go. A whole stretch is thinned at once,
so one small write can lose thousands of moments. If thinning or forgetting has passed a held
moment, that moment is lost as soon as nothing holds it.

A write that fails with `Full` may succeed once you close a view or remove a bookmark. With none of
those, a write of up to `spare` sectors always fits. A larger one may never fit, since it's stored
beside what it replaces.

A restore needs memory in the index, so it may thin in the same way even while storage is free. Each
time that a step changes a sector, what the sector showed before becomes a replaced *version*. **A
restore thins while history has more than 4 × (`sectors` + `spare`) replaced versions.** Those that
are kept only for held moments don't count, and nothing limits their memory.

So no restore loses a moment until restores have changed over three times as many sectors as the
storage has. After that it can lose even the moment that it put back, so bookmark one that you mean
to return to.

## Choosing a layout
`sector_size` is 512 bytes by default. `recent` can be from 0 to `spare`, and is half of it by
default. `Device.new` reserves memory for all of the storage and more for the index, and the program
stops if the machine can't give that. The storage can have up to 2^32 sectors and 2^48 bytes.

More `spare` keeps more history. A moment costs a sector for each one that has been overwritten by
the next moment that remains, so scattered writes leave few old moments.

A *page* is a run of eight sectors that starts at a multiple of eight, and writing whole pages is
cheapest. Once a step changes only a part of a page, the index tracks its sectors singly for good.
So it does after restoring a page that had to be stored in pieces. That changes no answer, but it
costs time and memory, as these figures for 512-byte sectors show:

| | Written by pages | Written by sectors |
|-|-:|-:|
| The index, for each sector of storage | about 12 bytes | 90 bytes, or 300 if the busy sectors keep moving |
| The index of a 1 GiB disk with 1 GiB of spare, once restores have reached their limit | 0.5 GiB | 2.6 GiB |
| Restoring all of that disk | 50 ms, or 65 with thinning | 150 ms, or 340 with thinning |

## When a call is slow
Reading the past takes one search, however long the history is, and a write of a sector or a page
usually takes a few microseconds at most. These cases are slower:
- Once a disk has been restored, thinning also has to look up what each version shares.
- A write may have to pass over all the versions that are held, or that a large restore left. For 2
  million, that took 40 to 70 ms. It happens again and again only in the next two cases.
- While the disk is full, a refused write passes over them again if a view or bookmark has come or
  gone since the last refusal, or there has been a restore. So may one that's smaller than those
  that were refused before it.
- If you let go of moments that hold the same versions newest first, with writes in between, each
  one costs another pass. Oldest first, it doesn't.
- After a refusal, the disk keeps count of its room, which slows a little each write that thins.
  That stops once there have been as many writes, with none refused, as there are versions to pass
  over.
- `forget_before` counts the moments one by one. Their versions stay in the index until the room is
  wanted, and until then `changes` still passes over them.

## Where things are
- rewind.stet is the module that you import, and the .stet files beside it are its parts.
  failures.stet has each reason that a call can be refused. Each call states its own claims, and
  rules.stet has the promises that hold of every disk, in the terms that terms.stet defines.
- core/ has the storage, the index and thinning. Lemmas are in proofs/ and core/proofs/.
- tests/ has the tests of the public calls, which `stet test` runs along with those in core/.
- test/ has scripts that try the built program at full size, or time it. Only `stet test --scripts`
  runs those.
- demo/main.stet is a longer example. Try it with `stet run demo/main.stet`.
- bench/ has the benchmarks, and package.counts has branch counts from one of them, which only
  affect speed. After changing the busiest code, take them again with
  `stet build bench/database.stet -o tmp/load --profile --for-package -- tmp/load`.
- NOTES.md has the rules that any change has to keep, and a few smaller ones.
