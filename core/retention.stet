// Decides which moments remain, and which versions to give up when storage is full.
//
// Each replaced version waits in the queue for the highest level among the moments that show it.
// The grid drops that moment after the version's others, so in each queue the versions fall out of
// use in the order they arrived. Choosing one to free only takes a look at each queue's head.

import ./archive { Archive }
import ./forecast { Forecast }
import ./grid { Grid, Level, top_level }
import ./index { Retired }
import ./pins { Pins }
import ./queues { Queues, is_within }
import ./recent { Horizon }
import ./shares { Tally }

// Versions are given up this many at a time, if there are enough, so that the cache misses of
// removing them overlap.
pub const batch = 256

pub type Retention {
  grid: Grid = Grid.new(),
  pub readonly pins: Pins = Pins.new(),
  queues: Queues = Queues.new(),
  // What the last refusal found. Only `reclaim` uses it, and first asks whether it's still current.
  forecast: Forecast? = none,
  // Scratch space for `reclaim`, which is kept so that a write needn't allocate it.
  taken: List<Taken> = [],
  // The versions that the last successful `reclaim` or `trim` gave up, for its caller to free.
  pub readonly unneeded: List<Retired> = [],
}

// A version that has left its queue, and the pinned moment that still needs it, if any.
type Taken { version: Retired, holder: Size? }

spec fn unheld(taken: [Taken]) -> [Retired] {
  taken.filter(each => each.holder is none).map(each => each.version)
}

// Whether the grid keeps no moment that shows the version.
spec fn is_off(grid: Grid, version: Retired) -> Bool {
  every moment: Size { not (grid.keeps(moment) and version.shows_at(moment)) }
}

// Whether no moment has come back, and none has gone from `limit` on.
spec fn only_thins_before(limit: Size, before: Grid, after: Grid) -> Bool {
  after.start(0) <= max(before.start(0), limit) and every moment: Size {
    if after.keeps(moment) {
      before.keeps(moment)
    } else {
      moment < limit or not before.keeps(moment)
    }
  }
}

// Whether every earlier moment has gone, if this one or a later one has.
spec fn goes_last(spared: Size, before: Grid, after: Grid) -> Bool {
  every moment: Size {
    if moment >= spared and before.keeps(moment) and not after.keeps(moment) {
      every earlier in 1..moment { not after.keeps(earlier) }
    }
  }
}

// A step of thinning, which drops the moments before `end` on this level and the lower ones.
type Cut { level: Level, end: Size }

// Whether a moment can still be opened, or could be if the disk had reached it.
pub spec fn Retention.remains(self, moment: Size) -> Bool {
  @grid.keeps(moment) or @pins.has(moment)
}

// Whether a moment would be lost if the grid dropped it.
pub spec fn Retention.can_lose(self, moment: Int) -> Bool {
  0 < moment <= 1 << top_level and @grid.keeps(moment) and not @pins.has(moment)
}

pub spec fn Retention.losses_before(self, end: Int) -> Int {
  range_list(0, end).count(moment => @can_lose(moment))
}

// The moments that can't be lost add nothing to the count.
proof fn Retention.skips(self, from: Int, to: Int) {
  require 0 <= from <= to, every moment in from..to { not @can_lose(moment) }
  decreases to - from
  claim @losses_before(to) == @losses_before(from)

  if from < to { @skips(from, to - 1) }
}

// Whether a version has been retired, and not yet given up.
pub spec fn Retention.holds(self, version: Retired) -> Bool {
  @queues.has(version) or @pins.has_parked(version)
}

pub spec fn Retention.holds_no_more_than(self, before: Retention) -> Bool {
  every version: Retired {
    if @holds(version) { before.holds(version) }
  }
}

// Whether what's in `unneeded` had been retired, and no moment that remains shows it.
pub spec fn Retention.has_given_up(self, before: Retention) -> Bool {
  every version in @unneeded {
    before.holds(version)
      and every moment: Size { not (@remains(moment) and version.shows_at(moment)) }
  }
}

pub fn Retention.new() -> Retention {
  claim result.unthinned_from() == 1
  claim every moment: Size { result.pins.holders(moment) == 0 }
  claim every version: Retired { not result.holds(version) }

  Retention {}
}

// Returns the earliest moment that remains, from this one on.
pub fn Retention.first_from(self, moment: Size) -> Size {
  claim result >= moment and @remains(result)
  claim every other: Size {
    if moment <= other < result { not @remains(other) }
  }

  kept = @grid.first_from(moment)
  if kept == moment { return moment }
  if @pins.first_from(moment) is some(pinned) { min(kept, pinned) } else { kept }
}

// Returns the latest moment that remains, up to this one.
pub fn Retention.last_up_to(self, moment: Size) -> Size {
  claim result <= moment and @remains(result)
  claim every other: Size {
    if result < other <= moment { not @remains(other) }
  }

  kept = @grid.last_up_to(moment)
  if @pins.last_up_to(moment) is some(pinned) { max(kept, pinned) } else { kept }
}

// Every moment remains from this one on.
pub fn Retention.unthinned_from(self) -> Size {
  claim result >= 1
  claim every moment: Size {
    if moment >= result { @remains(moment) }
  }

  @grid.start(0)
}

// Holds a moment, which has to be one that remains.
pub fn Retention.pin(edit self, moment: Size) {
  proved require @remains(moment)
  claim @has_same_grid(old self) and @holds_no_more_than(old self)
  claim every other: Size {
    @remains(other) == (old self).remains(other)
      and @pins.holders(other) == (old @pins).holders(other) + Int(other == moment)
  }

  @pins.add(moment)
}

pub fn Retention.unpin(edit self, moment: Size) {
  claim @has_same_grid(old self) and @holds_no_more_than(old self)
  claim every other: Size {
    @pins.holders(other) == (old @pins).holders(other) - Int(other == moment)
  }

  claim every other: Size {
    if @remains(other) {
      (old self).remains(other)
    } else {
      other == moment or not (old self).remains(other)
    }
  }

  // The grid is done with a parked version, so it's the first to go unless another pin needs it.
  for version in @pins.remove(moment) { @queues.push_front(version) }
}

pub fn Retention.retire(edit self, version: Retired) {
  claim @has_same_grid(old self) and identical(@pins, old @pins)
  claim every each: Retired { @holds(each) == ((old self).holds(each) or each == version) }

  @queues.push_back(version)
}

// Drops the moments before `end`, and returns how many that loses, since the pinned ones remain.
// Their versions stay queued, and `reclaim` and `trim` give up what's unused before they thin.
pub fn Retention.forget_before(edit self, end: Size) -> Size {
  claim identical(@pins, old @pins) and @holds_no_more_than(old self)
  claim @unthinned_from() == max((old self).unthinned_from(), end)
  claim every moment: Size {
    @remains(moment)
      == if moment < end { moment == 0 or @pins.has(moment) } else { (old self).remains(moment) }
  }

  claim result == (old self).losses_before(end)

  var lost: Size = 0, moment = @grid.first_from(1)
  while moment < end {
    invariant @grid.keeps(moment) and moment > 0 and lost == @losses_before(min(moment, end))

    if not @pins.has(moment) { lost += 1 }
    spec next = moment + 1
    moment = @grid.first_from(moment + 1)
    proof @skips(next, min(moment, end))
  }

  @grid.drop_before(end, top_level)
  lost
}

// Thins the history before the horizon until `wanted` of the archive's slots hold only versions
// that are of no use, and leaves those in `unneeded`. If that many can't be had, it changes
// nothing. It returns how many slots it found.
pub fn Retention.reclaim(
  edit self,
  archive: Archive,
  wanted: Size,
  horizon: Horizon,
  now: Size,
) -> Size {
  proved require horizon.spared <= horizon.since
  claim if result < wanted { identical(@grid, old @grid) }
  claim if result >= wanted {
    every version in @unneeded { not (old @pins).needs(version) }
  }

  claim every moment: Size { @pins.holders(moment) == (old @pins).holders(moment) }
  claim @holds_no_more_than(old self) and only_thins_before(horizon.since, old @grid, @grid)
  claim goes_last(horizon.spared, old @grid, @grid)
  claim if result >= wanted {
    archive.freed_by(@unneeded) == result and @has_given_up(old self)
  }

  since = horizon.since
  if @forecast is some(forecast) and not forecast.is_current(@pins, archive, now) {
    @forecast = none
  }

  if edit @forecast is some(forecast)
      and forecast.available(since, @queues, @pins, archive) is some(available)
      and available < wanted {
    forecast.note_refusal(now)
    return available
  }

  grid_before = @grid
  @taken.clear()
  var found: Size = 0, level: Level = 0, tally = Tally.new()
  while found < wanted or @taken.size < batch {
    invariant every taken in @taken { taken.holder is not none or not @pins.needs(taken.version) }
    invariant every taken in @taken {
      (old self).holds(taken.version) and is_off(@grid, taken.version)
    }

    invariant found == archive.freed_by(unheld(@taken))
      and archive.has_counted(tally, unheld(@taken))
    invariant @holds_no_more_than(old self) and only_thins_before(since, old @grid, @grid)

    if not @has_unused(level) {
      // A batch is filled only from what's unused already, so it costs no moment.
      next = @unused_level()
      if next is none and found >= wanted { break }

      // Widening stops short of the spared moment, so that goes only once it's the oldest.
      level = next else @widen(horizon.spared, now) else @drop_oldest(since) else {
        @forecast = Forecast.new(@queues, @pins, since, @taken.size, found, tally, now)
        @grid = grid_before
        for taken in reverse @taken.take() { @queues.push_front(taken.version) }
        return found
      }
    }

    version = @queues.pop_front(level)
    holder = @pins.holder(version)
    spec counted = unheld(@taken)
    if holder is none { found += archive.count_freed(version, edit tally) }
    @taken.push(Taken { version, holder })
    prove unheld(@taken) == if holder is none { counted + [version] } else { counted }
  }

  if edit @forecast is some(forecast) { forecast.note_thinning(@taken.size, found, @grid.start(0)) }
  @unneeded.clear()
  for at, taken in @taken {
    invariant every moment: Size { @pins.has(moment) == (old @pins).has(moment) }
    invariant every version in @unneeded {
      (old self).holds(version) and is_off(@grid, version) and not (old @pins).needs(version)
    }

    invariant @unneeded == unheld(@taken[..at])

    if taken.holder is some(holder) {
      @pins.park(holder, taken.version)
    } else {
      @unneeded.push(taken.version)
    }
  }

  found
}

// Follows a restore. It thins the history before `spared` until the versions that are waiting cover
// at most `limit` sectors, and leaves the ones that it gives up in `unneeded`.
pub fn Retention.trim(edit self, limit: Size, spared: Size, now: Size) {
  claim every version in @unneeded { not (old @pins).needs(version) }
  claim every moment: Size { @pins.holders(moment) == (old @pins).holders(moment) }
  claim @holds_no_more_than(old self) and only_thins_before(spared, old @grid, @grid)
  claim @has_given_up(old self)

  @unneeded.clear()
  while @queues.sectors > limit {
    // Each version that's given up was retired, and neither the grid nor a pin shows it.
    invariant every version in @unneeded {
      (old self).holds(version) and is_off(@grid, version) and not @pins.needs(version)
    }

    invariant every moment: Size { @pins.has(moment) == (old @pins).has(moment) }
    invariant @holds_no_more_than(old self) and only_thins_before(spared, old @grid, @grid)

    level = @unused_level()
      else @widen(spared, now)
      else @drop_oldest(spared)
      else panic("the recent and partly recent writes are within the limit")
    version = @queues.pop_front(level)
    if @pins.holder(version) is some(holder) {
      @pins.park(holder, version)
    } else {
      @unneeded.push(version)
    }
  }
}

// Widens an interval before `spared`, and returns the level whose first version that leaves unused.
// It returns none if no interval there can be widened.
fn Retention.widen(edit self, spared: Size, now: Size) -> Level? {
  claim only_thins_before(spared, old @grid, @grid)
  claim if result is some(level) { @has_unused(level) }

  @apply(try @most_overdue(spared, now))
}

// When no interval can be widened, the oldest history goes, if it's before `limit`. This too
// returns a level whose first version is then unused.
fn Retention.drop_oldest(edit self, limit: Size) -> Level? {
  claim only_thins_before(limit, old @grid, @grid) and goes_last(0, old @grid, @grid)
  claim if result is some(level) { @has_unused(level) }

  end = try @queues.ends.min()
  if end <= limit { @apply(Cut { level: top_level, end }) } else { none }
}

fn Retention.apply(edit self, cut: Cut) -> Level {
  @grid.drop_before(cut.end, cut.level)
  @unused_level() else panic("each cut is chosen to free a queue's head")
}

fn Retention.unused_level(self) -> Level? {
  claim if result is some(level) { @has_unused(level) }

  for level, end in @queues.ends {
    if end <= @grid.start(level) { return level }
  }

  none
}

// Whether the grid has no use for this level's first version.
fn Retention.has_unused(self, level: Level) -> Bool {
  @queues.ends.get(level) is some(end) and end <= @grid.start(level)
}

// Dropping a moment on level n merges the intervals on either side, which are 2^n wide. This picks
// the interval that's oldest for its width, so that widths stay in proportion to age.
fn Retention.most_overdue(self, spared: Size, now: Size) -> Cut? {
  claim if result is some(cut) { cut.end <= spared }

  var best: Cut? = none
  for level, replaced_at in @queues.ends {
    if replaced_at > spared { continue }
    end = (((replaced_at - 1) >> level) + 1) << level
    if end > spared { continue }
    if best is some(cut) and (now - end) >> (level - cut.level) <= now - cut.end { continue }
    best = Cut { level, end }
  }

  best
}

pub spec fn Retention.has_same_grid(self, other: Retention) -> Bool { identical(@grid, other.grid) }
