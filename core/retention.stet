// Knows which moments remain, and keeps track of the versions that have been replaced. The part
// thinning.stet decides which of those to give up.

part thinning

import ./archive { Archive, has_real_lifetime }
import ./batch { Batch, batch_size }
import ./forecast { Forecast }
import ./grid { Grid, Level, top_level }
import ./index { Index, Retired }
import ./pins { Pins }
import ./queues { Queues }
import ./recent { Horizon }
import ./shares { Tally }
import ./timeline { Timeline }

pub type Retention {
  grid: Grid = Grid.new(),
  pub readonly pins: Pins = Pins.new(),
  queues: Queues = Queues.new(),
  // What the last refusal found. Only `make_room` uses it, and first asks if it's still current.
  forecast: Forecast? = none,
  // This means nothing between calls. It's kept so that a write needn't allocate one.
  batch: Batch = Batch.new(),
}

// Whether a moment can still be opened, or could be if the disk had reached it.
pub spec fn Retention.remains(self, moment: Size) -> Bool {
  @grid.keeps(moment) or @pins.has(moment)
}

// Whether a moment would be lost if the grid dropped it.
pub spec fn Retention.can_lose(self, moment: Int) -> Bool {
  0 < moment <= 1 << top_level and @grid.keeps(moment) and not @pins.has(moment)
}

pub spec fn Retention.losses_before(self, end: Int) -> Int {
  range_list(0, end).count(moment => @can_lose(moment))
}

// The moments that can't be lost add nothing to the count.
proof fn Retention.skips(self, from: Int, to: Int) {
  require 0 <= from <= to, every moment in from..to { not @can_lose(moment) }
  decreases to - from
  claim @losses_before(to) == @losses_before(from)

  if from < to { @skips(from, to - 1) }
}

// Whether a version has been retired, and not yet given up.
pub spec fn Retention.holds(self, version: Retired) -> Bool {
  @queues.has(version) or @pins.has_parked(version)
}

pub spec fn Retention.holds_no_more_than(self, before: Retention) -> Bool {
  every version: Retired {
    if @holds(version) { before.holds(version) }
  }
}

// Whether each version that thinning may remove is recorded with its real lifetime.
pub spec fn Retention.knows_lifetimes(self, timeline: Timeline) -> Bool {
  every version: Retired {
    if @holds(version) { has_real_lifetime(version, timeline) }
  }
}

pub spec fn Retention.has_same_grid(self, other: Retention) -> Bool { identical(@grid, other.grid) }

pub fn Retention.new() -> Retention {
  claim result.unthinned_from() == 1
  claim every moment: Size { result.pins.holders(moment) == 0 }
  claim every version: Retired { not result.holds(version) }

  Retention {}
}

// Returns the earliest moment that remains, from this one on.
pub fn Retention.first_from(self, moment: Size) -> Size {
  claim result >= moment and @remains(result)
  claim every other: Size {
    if moment <= other < result { not @remains(other) }
  }

  kept = @grid.first_from(moment)
  if kept == moment { return moment }
  if @pins.first_from(moment) is some(pinned) { min(kept, pinned) } else { kept }
}

// Returns the latest moment that remains, up to this one.
pub fn Retention.last_up_to(self, moment: Size) -> Size {
  claim result <= moment and @remains(result)
  claim every other: Size {
    if result < other <= moment { not @remains(other) }
  }

  kept = @grid.last_up_to(moment)
  if @pins.last_up_to(moment) is some(pinned) { max(kept, pinned) } else { kept }
}

// Every moment remains from this one on.
pub fn Retention.unthinned_from(self) -> Size {
  claim result >= 1
  claim every moment: Size {
    if moment >= result { @remains(moment) }
  }

  @grid.start(0)
}

// Holds a moment, which has to be one that remains.
pub fn Retention.pin(edit self, moment: Size) {
  proved require @remains(moment)
  claim @has_same_grid(old self) and @holds_no_more_than(old self)
  claim every other: Size {
    @remains(other) == (old self).remains(other)
      and @pins.holders(other) == (old @pins).holders(other) + Int(other == moment)
  }

  @pins.add(moment)
}

pub fn Retention.unpin(edit self, moment: Size) {
  claim @has_same_grid(old self) and @holds_no_more_than(old self)
  claim every other: Size {
    @pins.holders(other) == (old @pins).holders(other) - Int(other == moment)
  }

  claim every other: Size {
    if @remains(other) {
      (old self).remains(other)
    } else {
      other == moment or not (old self).remains(other)
    }
  }

  // The grid is done with a parked version, so it's the first to go unless another pin needs it.
  for version in @pins.remove(moment) { @queues.push_front(version) }
}

pub fn Retention.retire(edit self, version: Retired) {
  claim @has_same_grid(old self) and identical(@pins, old @pins)
  claim every each: Retired { @holds(each) == ((old self).holds(each) or each == version) }

  @queues.push_back(version)
}

// Drops the moments before `end`, and returns how many that loses, since the pinned ones remain.
// Their versions stay queued, and thinning gives up what's unused before it drops another moment.
pub fn Retention.forget_before(edit self, end: Size) -> Size {
  claim identical(@pins, old @pins) and @holds_no_more_than(old self)
  claim @unthinned_from() == max((old self).unthinned_from(), end)
  claim every moment: Size {
    @remains(moment)
      == if moment < end { moment == 0 or @pins.has(moment) } else { (old self).remains(moment) }
  }

  claim result == (old self).losses_before(end)

  var lost: Size = 0, moment = @grid.first_from(1)
  while moment < end {
    invariant @grid.keeps(moment) and moment > 0 and lost == @losses_before(min(moment, end))

    if not @pins.has(moment) { lost += 1 }
    spec next = moment + 1
    moment = @grid.first_from(moment + 1)
    proof @skips(next, min(moment, end))
  }

  @grid.drop_before(end, top_level)
  lost
}
