// Thins old history, for a write when storage is full, or after a restore when there's too much.
// Either way, moments are dropped until enough versions fall out of use, and those go in a batch.
//
// Each replaced version waits in the queue for the highest level among the moments that show it.
// The grid drops that moment after the version's others, so in each queue the versions fall out of
// use in the order they arrived. Choosing one to free only takes a look at each queue's head.
part of retention

// Thins the history before the horizon until the archive has `count` free slots. If that many can't
// be had, it thins nothing. It returns how many it found room for.
pub fn Retention.make_room(
  edit self,
  edit archive: Archive,
  count: Size,
  horizon: Horizon,
  now: Size,
) -> Size {
  proved require @knows_lifetimes(archive.timeline)
  proved require count > archive.free_slots() and horizon.spared <= horizon.since
  claim before Index.remove(_, version) { not (old @pins).needs(version) }
  claim @has_thinned(horizon.since, archive, old self, old archive)
  claim goes_last(horizon.spared, old @grid, @grid)
  claim if result >= count {
    archive.free_slots() == result
  } else {
    result >= (old archive).free_slots()
      and identical(archive, old archive)
      and @has_same_grid(old self)
  }

  free = archive.free_slots()
  wanted = count - free
  if @foresee_shortage(archive, wanted, horizon.since, now) is some(found) { return free + found }

  grid_before = @grid
  var tally = Tally.new()
  found = @take_for_write(archive, wanted, horizon, now, edit tally)
  if found < wanted {
    @forecast = Forecast.new(@queues, @pins, horizon.since, @batch.size(), found, tally, now)
    @roll_back(grid_before)
  } else {
    if edit @forecast is some(forecast) {
      forecast.note_thinning(@batch.size(), found, @grid.start(0))
    }

    @give_up_batch(edit archive)
  }

  free + found
}

// Thins the history before `spared` until the versions that are queued cover at most `limit`
// sectors.
pub fn Retention.limit_history(
  edit self,
  edit archive: Archive,
  limit: Size,
  spared: Size,
  now: Size,
) {
  proved require @knows_lifetimes(archive.timeline)
  claim before Index.remove(_, version) { not (old @pins).needs(version) }
  claim @has_thinned(spared, archive, old self, old archive)

  while @queues.sectors > limit {
    invariant @has_thinned(spared, archive, old self, old archive)

    @take_excess(limit, spared, now)
    @give_up_batch(edit archive)
  }
}

// Whether nothing has gone but some moments before `limit`, and versions that no moment now shows.
pub spec fn Retention.has_thinned(
  self,
  limit: Size,
  archive: Archive,
  before: Retention,
  archive_before: Archive,
) -> Bool {
  archive.timeline == archive_before.timeline
    and archive.free_slots() >= archive_before.free_slots()
    and @holds_no_more_than(before)
    and only_thins_before(limit, before.grid, @grid)
    and every moment: Size {
      @pins.holders(moment) == before.pins.holders(moment)
        and if @remains(moment) and archive_before.is_complete_at(moment) {
          archive.is_complete_at(moment)
        }
    }
}

// Returns how many slots thinning could free before `since`, if the forecast knows that it's fewer
// than are wanted. Any forecast that this leaves is current.
fn Retention.foresee_shortage(
  edit self,
  archive: Archive,
  wanted: Size,
  since: Size,
  now: Size,
) -> Size? {
  claim if result is some(found) { found < wanted }

  if @forecast is some(last) and not last.is_current(@pins, archive, now) { @forecast = none }
  edit forecast = try @forecast
  found = try forecast.available(since, @queues, @pins, archive)
  if found >= wanted { return none }
  forecast.note_refusal(now)
  found
}

// Takes a batch that frees `wanted` slots, or else takes all that it may. It returns how many slots
// the batch would free.
fn Retention.take_for_write(
  edit self,
  archive: Archive,
  wanted: Size,
  horizon: Horizon,
  now: Size,
  edit tally: Tally,
) -> Size {
  proved require horizon.spared <= horizon.since and archive.has_counted(tally, [])
  claim @has_taken(horizon.since, old self) and goes_last(horizon.spared, old @grid, @grid)
  claim result == archive.freed_by(@batch.unneeded)

  @batch.clear()
  var found: Size = 0, level: Level = 0
  while found < wanted or @batch.size() < batch_size {
    invariant @has_taken(horizon.since, old self) and goes_last(horizon.spared, old @grid, @grid)
    invariant found == archive.freed_by(@batch.unneeded)
      and archive.has_counted(tally, @batch.unneeded)

    if not @has_unused(level) {
      // A batch is filled only from what's unused already, so it costs no moment.
      next = @unused_level()
      if next is none and found >= wanted { break }

      // Widening stops short of the spared moment, so that goes only once it's the oldest.
      level = next else @widen(horizon.spared, now) else @drop_oldest(horizon.since) else break
    }

    version = @queues.pop_front(level)
    if @batch.add(version, @pins) { found += archive.count_freed(version, edit tally) }
  }

  found
}

// Takes a batch of the versions that are over the limit on history.
fn Retention.take_excess(edit self, limit: Size, spared: Size, now: Size) {
  claim @has_taken(spared, old self)

  @batch.clear()
  var level: Level = 0
  for _ in 0..batch_size {
    invariant @has_taken(spared, old self)

    if @queues.sectors <= limit { break }
    if not @has_unused(level) {
      level = @unused_level()
        else @widen(spared, now)
        else @drop_oldest(spared)
        else panic("the recent and partly recent steps are within the limit")
    }

    @batch.add(@queues.pop_front(level), @pins)
  }
}

// Parks each of the batch's versions that a pin needs, and removes the others from the archive.
fn Retention.give_up_batch(edit self, edit archive: Archive) {
  proved require every version in @batch.unneeded {
    has_real_lifetime(version, archive.timeline)
      and is_off(@grid, version)
      and not @pins.needs(version)
  }

  claim before Index.remove(_, version) { not (old @pins).needs(version) }
  claim archive.timeline == (old archive).timeline and @has_same_grid(old self)
  claim archive.free_slots()
    == (old archive).free_slots() + (old archive).freed_by((old @batch).unneeded)
  claim every version: Retired {
    if @holds(version) { (old self).holds(version) or (old @batch).has(version) }
  }

  claim every moment: Size {
    @pins.holders(moment) == (old @pins).holders(moment)
      and if @remains(moment) and (old archive).is_complete_at(moment) {
        archive.is_complete_at(moment)
      }
  }

  @batch.park_held(edit @pins)
  archive.remove_all(@batch.unneeded)
}

// Undoes a try that found too little. Its batch may be huge, so that memory isn't kept.
fn Retention.roll_back(edit self, grid: Grid) {
  @grid = grid
  @batch.put_back(edit @queues)
  @batch = Batch.new()
}

// Whether nothing has gone but some moments before `limit`, and the batch is safe to give up.
spec fn Retention.has_taken(self, limit: Size, before: Retention) -> Bool {
  identical(@pins, before.pins)
    and @holds_no_more_than(before)
    and only_thins_before(limit, before.grid, @grid)
    and (every version: Retired {
      if @batch.has(version) { before.holds(version) }
    })
    and every version in @batch.unneeded { is_off(@grid, version) and not @pins.needs(version) }
}

// Whether the grid keeps no moment that shows the version.
spec fn is_off(grid: Grid, version: Retired) -> Bool {
  every moment: Size { not (grid.keeps(moment) and version.shows_at(moment)) }
}

// Whether no moment has come back, and none has gone from `limit` on.
spec fn only_thins_before(limit: Size, before: Grid, after: Grid) -> Bool {
  after.start(0) <= max(before.start(0), limit) and every moment: Size {
    if after.keeps(moment) {
      before.keeps(moment)
    } else {
      moment < limit or not before.keeps(moment)
    }
  }
}

// Whether every earlier moment has gone, if this one or a later one has.
spec fn goes_last(spared: Size, before: Grid, after: Grid) -> Bool {
  every moment: Size {
    if moment >= spared and before.keeps(moment) and not after.keeps(moment) {
      every earlier in 1..moment { not after.keeps(earlier) }
    }
  }
}

// Drops the moments before `end` on this level and the lower ones.
type Cut { level: Level, end: Size }

// Widens an interval before `spared`, and returns a level whose first version is then unused.
// It returns none if no interval there can be widened.
inline fn Retention.widen(edit self, spared: Size, now: Size) -> Level? {
  claim only_thins_before(spared, old @grid, @grid)
  claim if result is some(level) { @has_unused(level) }

  @apply(try @most_overdue(spared, now))
}

// When no interval can be widened, the oldest history goes, if it's before `limit`. This too
// returns a level whose first version is then unused.
inline fn Retention.drop_oldest(edit self, limit: Size) -> Level? {
  claim only_thins_before(limit, old @grid, @grid) and goes_last(0, old @grid, @grid)
  claim if result is some(level) { @has_unused(level) }

  end = try @queues.ends.min()
  if end <= limit { @apply(Cut { level: top_level, end }) } else { none }
}

fn Retention.apply(edit self, cut: Cut) -> Level {
  @grid.drop_before(cut.end, cut.level)
  @unused_level() else panic("each cut is chosen to free a queue's head")
}

fn Retention.unused_level(self) -> Level? {
  claim if result is some(level) { @has_unused(level) }

  for level, end in @queues.ends {
    if end <= @grid.start(level) { return level }
  }

  none
}

// Whether the grid has no use for this level's first version.
fn Retention.has_unused(self, level: Level) -> Bool {
  @queues.ends.get(level) is some(end) and end <= @grid.start(level)
}

// Dropping a moment on level n merges the intervals on either side, which are 2^n wide. This picks
// the interval that's oldest for its width, so that widths stay in proportion to age.
fn Retention.most_overdue(self, spared: Size, now: Size) -> Cut? {
  claim if result is some(cut) { cut.end <= spared }

  var best: Cut? = none
  for level, replaced_at in @queues.ends {
    if replaced_at > spared { continue }
    end = (((replaced_at - 1) >> level) + 1) << level
    if end > spared { continue }
    if best is some(cut) and (now - end) >> (level - cut.level) <= now - cut.end { continue }
    best = Cut { level, end }
  }

  best
}
