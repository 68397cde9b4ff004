// Decides which moments remain, and which versions to give up when storage is full.
//
// Each replaced version waits in the queue for the highest level among the moments that show it.
// The grid drops that moment after the version's others, so in each queue the versions fall out of
// use in the order they arrived. Choosing one to free only takes a look at each queue's head.

import ./grid { Grid, Level, top_level }
import ./index { Retired }
import ./pins { Pins }
import ./queues { Queues }

// Versions are given up this many at a time, if there are enough, so that the cache misses of
// removing them overlap.
pub const batch = 256

pub type Retention {
  grid: Grid = Grid.new(),
  pub readonly pins: Pins = Pins.new(),
  queues: Queues = Queues.new(),
  // How many slots could be freed, for each `since` at which that has proved too few. Finding
  // out can mean visiting every version, which would otherwise be repeated for each refused write.
  shortfalls: Map<Size, Size> = Map(),
  // Scratch space for `reclaim`, which is kept so that a write needn't allocate it.
  taken: List<Taken> = [],
  // The versions that the last successful `reclaim` gave up, for its caller to free.
  pub readonly unneeded: List<Retired> = [],
}

// A version that has left its queue, and the pinned moment that still needs it, if any.
type Taken { version: Retired, holder: Size? }

// A step of thinning, which drops the moments before `end` on this level and the lower ones.
type Cut { level: Level, end: Size }

pub fn Retention.new() -> Retention { Retention {} }

// Returns the earliest moment that remains, from this one on.
pub fn Retention.first_from(self, moment: Size) -> Size {
  kept = @grid.first_from(moment)
  if kept == moment { return moment }
  if @pins.first_from(moment) is some(pinned) { min(kept, pinned) } else { kept }
}

// Returns the latest moment that remains, up to this one.
pub fn Retention.last_up_to(self, moment: Size) -> Size {
  kept = @grid.last_up_to(moment)
  if @pins.last_up_to(moment) is some(pinned) { max(kept, pinned) } else { kept }
}

// Every moment remains from this one on.
pub fn Retention.unthinned_from(self) -> Size { @grid.start(0) }

// Holds a moment, which has to be one that remains.
pub fn Retention.pin(edit self, moment: Size) {
  @shortfalls.clear()
  @pins.add(moment)
}

pub fn Retention.unpin(edit self, moment: Size) {
  @shortfalls.clear()

  // The grid is done with a parked version, so it's the first to go unless another pin needs it.
  for version in @pins.remove(moment) { @queues.push_front(version) }
}

pub fn Retention.retire(edit self, version: Retired) { @queues.push_back(version) }

// Thins the history before `since` until the versions in `wanted` slots are of no use, and leaves
// those in `unneeded`. If that many can't be had, it changes nothing. It returns how many slots it
// found.
pub fn Retention.reclaim(edit self, wanted: Size, since: Size, now: Size) -> Size {
  claim if result < wanted { identical(@grid, old @grid) }
  claim if result >= wanted {
    every version in @unneeded { not (old @pins).needs(version) }
  }

  claim every moment: Size { @pins.holders(moment) == (old @pins).holders(moment) }

  if @shortfalls.get(since) is some(available) and available < wanted { return available }

  grid_before = @grid
  @taken.clear()
  var found: Size = 0, level: Level = 0
  while found < wanted or @taken.size < batch {
    invariant every taken in @taken { taken.holder is not none or not @pins.needs(taken.version) }

    if not @has_unused(level) {
      // A batch is filled only from what's unused already, so it costs no moment.
      next = @unused_level()
      if next is none and found >= wanted { break }
      level = next else @thin(since, now) else {
        @grid = grid_before
        for taken in reverse @taken.take() { @queues.push_front(taken.version) }
        @shortfalls[since] = found
        return found
      }
    }

    version = @queues.pop_front(level)
    holder = @pins.holder(version)
    if holder is none { found += version.slots() }
    @taken.push(Taken { version, holder })
  }

  @shortfalls.clear()
  @unneeded.clear()
  for taken in @taken {
    if taken.holder is some(holder) {
      @pins.park(holder, taken.version)
    } else {
      @unneeded.push(taken.version)
    }
  }

  found
}

// Drops enough moments that some queue's head is unused, and returns its level. It returns none if
// no moment can go.
fn Retention.thin(edit self, since: Size, now: Size) -> Level? {
  cut = try (@most_overdue(since, now) else @oldest(since))
  @grid.drop_before(cut.end, cut.level)
  @unused_level() else panic("each cut is chosen to free a queue's head")
}

fn Retention.unused_level(self) -> Level? {
  for level, end in @queues.ends {
    if end <= @grid.start(level) { return level }
  }

  none
}

// Whether the grid has no use for this level's first version.
fn Retention.has_unused(self, level: Level) -> Bool {
  @queues.ends.get(level) is some(end) and end <= @grid.start(level)
}

// Dropping a moment on level n merges the intervals on either side, which are 2^n wide. This picks
// the interval that's oldest for its width, so that widths stay in proportion to age.
fn Retention.most_overdue(self, since: Size, now: Size) -> Cut? {
  var best: Cut? = none
  for level, replaced_at in @queues.ends {
    if replaced_at > since { continue }
    end = (((replaced_at - 1) >> level) + 1) << level
    if end > since { continue }
    if best is some(cut) and (now - end) >> (level - cut.level) <= now - cut.end { continue }
    best = Cut { level, end }
  }

  best
}

// When no interval can be widened without touching the recent writes, the oldest history goes.
fn Retention.oldest(self, since: Size) -> Cut? {
  end = try @queues.ends.min()
  if end <= since { Cut { level: top_level, end } } else { none }
}

pub spec fn Retention.has_same_grid(self, other: Retention) -> Bool { identical(@grid, other.grid) }
