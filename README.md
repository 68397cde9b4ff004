# rewind
A block device, on simulated storage, that can show you the disk as it stood at a past moment, and
put it back. It keeps every recent write, and thins older history to wider intervals to stay within
its space.

Add it to a Stet project with `stet add path/to/this/folder ops/rewind`. Put `may use Random` below
its entry in package.stet, since each disk draws an id that tells its views from another's. Then:

```stet
import ops/rewind { Device, Layout }

fn main() {
  var disk = Device.new(Layout { sectors: 1000, spare: 4000, sector_size: 4 })
  disk.write(7, "good")
  bad_import = disk.write(7, "oops")

  view = disk.open_view(bad_import - 1)  // The disk as it stood one write earlier.
  Console.print(disk.read_view(view, 7).utf8_lossy())  // good

  // Restore before you close. If writes have gone on, the view may be all that keeps its moment
  // from being thinned away.
  disk.restore(view.moment)
  disk.close_view(view)
  Console.print(disk.read(7).utf8_lossy())  // good
}
```

demo/main.stet goes on to differences, bookmarks, thinning and a lost moment. Build it with
`stet build demo/main.stet -o tmp/demo`, and run `tmp/demo`.

## Calls
A *moment* is a count of writes and restores: 0 is the blank disk, and `disk.now` is the present.

| Call | What it does |
|-|-|
| `Device.new(layout)` | Makes a disk of zeros. It reserves `sectors + spare` sectors of memory and more for the indexes, and the program stops if the machine can't give that. |
| `write(first, bytes)` | Writes one or more whole sectors as a single moment, and returns that moment. |
| `read(first, count = 1)` | Returns sectors as they are now. `read_into(first, edit buffer)` fills your buffer. |
| `open_view(moment)` | Opens a read-only view. If the moment was thinned away or forgotten, it fails with `Lost`, whose `before` and `after` are the nearest that remain. |
| `read_view(view, first, count = 1)` | Returns sectors as they stood then. There's also `read_view_into`. |
| `close_view(view)` | Lets the moment go. Dropping the handle doesn't, but `open_views()` finds it again. |
| `add_bookmark(name, moment)` | Holds a moment until `remove_bookmark(name)`. There are also `open_bookmark(name)` and `bookmarks()`. |
| `differences(a, b)` | Lists the sectors where two moments show different writes, even of equal bytes, as ascending `Run { first, count }`s with neighbors joined. |
| `restore(moment, run = none)` | Makes the present show what a moment does, on the whole disk or in one `Run`, and returns the new moment. If nothing there differs, it makes none and returns the present. It needs no room. See Undoing a restore, below. |
| `forget_before(moment)` | Forgets the moments before this one, apart from the recent and the held ones, and returns how many were lost. See Forgetting, below. |
| `changes(sector)` | Lists the writes and restores of a sector that can still be read, each with a moment that shows it and the number that were lost before it. |
| `moments()` | Lists every moment that can be opened. |

failures.stet has each reason that a call can be refused.

## What is kept
- **Recent writes.** You can go back to just before any of the newest writes, up to `Layout.recent`
  sectors in all (by default, half of `spare`), and always to just before the last one. A
  restore counts as a write of the sectors that it changed.
- **Bookmarks and open views,** however old. If thinning or forgetting has passed one of their
  moments, it's lost as soon as nothing holds it.
- **The undo of a large mistake, for as long as it fits.** A write or restore that's no longer recent
  is *partly recent* while fewer sectors than `Layout.recent` have been written or restored after it,
  counting the call in hand. Thinning takes the moment just before it last of all: only for a write
  that can't be made otherwise, and never for a restore. This never makes a write fail, and
  forgetting doesn't spare that moment.
- **Older moments, as space allows.** No write thins until storage is full. Then every 2nd moment
  is kept, further back every 4th, and so on, and if that isn't enough, the oldest go. A moment costs
  a sector for each one that has been overwritten by the next, so scattered writes leave few old
  moments. An interval is widened all at once, so one small write can lose thousands of older moments.

If the first two leave no room, a write fails with `Full` until a view is closed or a bookmark is
removed. With none of those, a write of up to `spare` sectors always fits. A larger one may never
fit, since it's stored beside what it replaces.

A restore stores nothing. It shares what's already there, which counts once however many moments show
it. But it does take memory for the index, so there is one rule for when it thins:

> **A restore thins older moments while history holds more than 4 × (`sectors` + `spare`) replaced
> versions of sectors.** A sector's version is replaced when a write or a restore changes that sector.
> Those that are kept only for bookmarks and views don't count, and nothing limits their memory.

It thins as a write does, and spares the same moments, and always the one before a partly recent
write or restore. So no restore loses a moment until restores have changed over three times as many
sectors as the storage has. After that it can lose even the moment that it put back, so bookmark one
that you mean to return to.

## Undoing a restore
Hold the present before you restore, and then restore that moment in the same run:

```stet
before = disk.open_view(disk.now)
disk.restore(moment, run)

disk.restore(before.moment, run)  // This undoes it.
disk.close_view(before)
```

The run then reads exactly as it did before, without any writes that have landed in it since. The view
keeps the moment however many those are. If none can land, `before = disk.now` and `restore(before)`
are enough. Don't count back from the present, since a restore that finds no difference makes no
moment, and one step back would then undo an earlier write.

## Forgetting
Once an import is signed off, `disk.forget_before(signed_off)` gives up the moments before it. They
are lost for good, just as thinned ones are, and later writes use their room before anything else is
thinned. Their bytes aren't wiped. The call makes no moment, and works on a full disk. The moment that
you give needn't remain, but a negative or future one fails with `NoSuchMoment`.

It returns how many moments could be opened before the call and can't be after it. **Some earlier
moments are spared,** and aren't counted:
- Moment 0, the blank disk.
- Those that a bookmark or an open view holds.
- Those just before the recent writes and restores, so even `forget_before(disk.now)` leaves the last
  one to be undone. They stay as ordinary history, so call it again once they're no longer recent, or
  choose a smaller `Layout.recent`.

`moments()` shows what is left.

## Speed
The disk is divided into *pages*, which are aligned runs of eight sectors. Each page has its own list
of versions in time order, so a read of the past is one search and never replays the log. Thinning
is done a few hundred versions at a time, and moves no data.

Writing whole pages is fastest. The first write or restore of only a part of a page gives each of its
sectors a list of its own, for good. So does restoring a page that had to be stored in pieces. That
changes no answer, but the page then costs more time and memory.

bench/database.stet times a database's 1 GiB disk with 1 GiB of spare: 3 million writes, 4 million
reads of 4 KiB, and ten reads of a whole past disk. On one core it takes about 6 s, mostly to copy
the bytes, and its peak memory is 47 MiB above the 2 GiB of storage.

bench/main.stet times a 512 MiB disk with 1 GiB of spare, over 9 million writes of one 512-byte
sector. These were the means:

| | Sequential | Scattered | One busy sector |
|-|-:|-:|-:|
| Write, with thinning | 0.24 µs | 0.5 µs | 1.0 µs |
| Read the present | 0.06 µs | 0.24 µs | 0.02 µs |
| Read from 8 million writes ago | 0.07 µs | 0.35 µs | 0.09 µs |

There the indexes took about 90 bytes for each stored sector, on top of the storage. Under a load
whose busy sectors kept moving, they leveled off at about 300.

`differences` and `restore` search each sector's list for the two moments. bench/restore.stet times
them on a 1 GiB disk with 1 GiB of spare, in which every sector differs:

| | Written by pages | Written by sectors |
|-|-:|-:|
| List the differences | 16 ms | 26 ms |
| Restore the whole disk | 50 ms | 150 ms |
| The same again and again, with thinning | 65 ms | 340 ms |
| A write after those, with thinning | 2 µs | 3 µs |
| Memory above the storage, with history at its limit | 0.5 GiB | 2.6 GiB |

`forget_before` counts the moments one by one, and 50 million took under 0.3 s. Their versions stay
in the index until the room is wanted, and until then `changes` still passes over its sector's.

Once a disk has been restored, thinning also has to look up which slots each version shares.

A single write can take much longer than the mean: one that had to pass over 2 million bookmarked
versions took 40 to 70 ms, and passing over a large restore's takes about as long. That can happen
again and again in two cases:
- While the disk is full, a refused write passes over them again if any view or bookmark has come or
  gone since the last one, or there has been a restore. So may one that's smaller than those that
  were refused before it.
- If bookmarks that hold the same versions are removed newest first, with writes in between, each
  removal costs another pass. Oldest first, it doesn't.

Otherwise, retrying a refused write is quick, even if other writes succeed in between. After a
refusal the disk keeps count of the room, which adds about 0.06 µs to a write that thins. It stops
once there have been as many writes, with none refused, as there are versions to pass over.

package.counts holds branch counts from the database's load, which only affect speed. After changing
the busiest code, take them again with
`stet build bench/database.stet -o tmp/load --profile --for-package -- tmp/load`.

## What's proved, and what's tested
Proved, for any layout and any sequence of calls:
- **A view shows exactly the writes and restores up to its moment,** byte for byte, and `read` shows
  those up to the present. A read is refused only if its view isn't open, its run is out of range or
  its buffer isn't whole sectors.
- **The moment of an open view or a bookmark remains,** whatever is written, restored or forgotten.
- **Recent writes remain.** You can open the moment before the last write or restore, and any
  moment since which no more than `Layout.recent` sectors have been written or changed by a restore.
- **No restore loses the moment before a partly recent write or restore.** A write that loses it
  leaves no earlier moment but 0 and the held ones. That the write couldn't have been made otherwise
  is only tested.
- **`open_view` accepts exactly the moments that `moments()` lists.** For any other past moment, it
  fails with `Lost`, which names the nearest that remain on each side. So do `differences`, `restore`
  and, if the name is free, `add_bookmark`.
- **A write is made whole, as one moment, or not at all.** One that's refused changes no sector, view
  or bookmark, and loses no moment.
- **A valid write that fits in the free storage is accepted, and loses no moment.** A new disk has
  `sectors + spare` sectors free, and such a write uses one for each sector that it writes.
- **The stored sectors never outgrow `sectors + spare`,** apart from up to 4 KiB of padding. The
  indexes are extra.
- **Any moment that remains can be put back, however full the disk is.** A restore uses no storage,
  and is refused only for a bad moment or run. It makes one new moment, which shows the old one in
  that run and leaves the other sectors as they were. What it put back stays exact at every moment
  that shows it. A restore that's refused, or finds no difference, changes nothing.
- **`differences` lists just the sectors where two moments show different writes,** in order and with
  neighbors joined, so it never leaves out one whose bytes differ.
- **`forget_before` loses every earlier moment, except 0, the held ones and the recent ones,** and
  returns how many it lost. The moment that you give and every later one remain if they did, and read
  the same. It makes no moment. It's refused only for a negative or future moment, and then changes
  nothing.
- **Only a write, a restore, forgetting or letting go of a moment loses any.** Closing a view or
  removing a bookmark can lose only its own moment.
- **A lost moment never comes back,** whether it was forgotten or thinned.
- **A closed view's handle never works again,** and a view doesn't work on a disk with another id.
  The ids are drawn at random from 2^63, and that they differ is only tested.

Where the proofs stop:
- **They don't show that a call can't panic.** They are about calls that return or are refused. Some
  things are checked at run time instead, such as that a read finds its sectors still stored, that a
  restore can bring history within its limit, and some list positions and arithmetic.
- **They don't say how much older history is kept.** A write may thin once the free storage has run
  out, and a restore may thin even before that. Neither can lose moment 0 or a held or recent one, but
  which others they keep, and that the room comes back, is only tested. Thinning often drops more
  than a write needs.

Only tested:
- That a write fails with `Full` only when views, bookmarks and recent writes leave no room, what
  `available` then says, and that nothing is thinned while every remaining moment would still fit.
  These and `changes` are compared with a model that copies the whole disk at every moment, on disks
  of up to 44 sectors.
- That a write takes the moment before a partly recent one only if it wouldn't fit beside it, against
  the same model.
- That room comes back once no remaining moment shows what a restore shared, and that a restore thins
  just when its rule says. These are compared with the same model.
- That forgotten moments' room is used before anything else is thinned, against the same model.
- That intervals widen with age, and that every answer, including which moments are thinned, is the
  same as that of a plain version that works a sector at a time.
- That the past stays quick. A script fails if opening and reading a view takes over 20 times as
  long with 1,000 times the history. Another restores a million times, and fails if the moments pile
  up or reading gets 10 times as slow.
- That retrying a refused write stays quick while smaller ones succeed. A script fails if 1,000 such
  rounds take 3 s over millions of versions. Another draws 40 histories and ways of retrying, and
  fails if over a fifth of the rounds in one are slow.
- What `bookmarks()` and `open_views()` list, and the details in refusals other than `Lost`.
- This page's advice. A script runs the first example with writes after each line, and a test undoes
  restores of any run on small disks.
- The built program at full size. One script replays three million writes, another holds the
  database's load to a checksum, and a third forgets over a million moments and uses their room.

The speed of other writes, restores, forgetting and `differences`, and the memory that the indexes
take, are only measured. The million restores peak at about 0.5 MB, as the first ten thousand do.
