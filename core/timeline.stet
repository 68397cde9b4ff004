// What the disk should hold at each moment, said as plainly as it can be: a list of every step,
// which is a write or a restore. Only claims use this, so none of it is stored.

import ./sectors { sector_in }

pub spec data Write { first: Int, count: Int, contents: List<u8> }

// `changed` counts the sectors of the run that differed.
pub spec data Restore { first: Int, count: Int, moment: Int, changed: Int }

pub spec type Step = write(Write) | restore(Restore)

// The number of sectors that a step counts as, for what is recent.
pub spec fn Step.size(self) -> Int {
  match self {
    :write(write) => write.count
    :restore(restore) => restore.changed
  }
}

// `steps[0]` made moment 1.
pub spec data Timeline { sector_size: Int, steps: List<Step> }

pub spec fn Timeline.now(self) -> Int { @steps.size }

pub spec fn Timeline.then(self, step: Step) -> Timeline {
  Timeline { ..self, steps: @steps + [step] }
}

// The sectors that the steps since a moment have changed. Each counts as often as it was changed.
pub spec fn Timeline.changed_since(self, moment: Int) -> Int {
  if 0 <= moment <= @now() { @steps[moment..].sum(step => step.size()) } else { 0 }
}

// The write that a moment shows in a sector, named by the moment that it made. It's 0 if the sector
// is unwritten.
pub spec fn Timeline.origin(self, sector: Int, moment: Int) -> Int {
  opaque

  decreases max(0, moment)
  claim 0 <= result <= @now() and result <= max(0, moment)

  if moment <= 0 { return 0 }
  match @steps.get(moment - 1) {
    some(:write(Write { first, count, .. })) if first <= sector < first + count => moment
    some(:restore(Restore { first, count, moment: past, .. }))
      if first <= sector < first + count and past < moment => @origin(sector, past)
    else => @origin(sector, moment - 1)
  }
}

// Whether two moments show different writes to a sector.
pub spec fn Timeline.differs(self, sector: Int, a: Int, b: Int) -> Bool {
  @origin(sector, a) != @origin(sector, b)
}

pub spec fn Timeline.count_differences(self, a: Int, b: Int, first: Int, end: Int) -> Int {
  range_list(first, end).count(sector => @differs(sector, a, b))
}

// Whether the step that made this moment changed the sector, as each write that covers it does.
pub spec fn Timeline.has_changed(self, sector: Int, moment: Int) -> Bool {
  opaque

  claim if result { 0 < moment <= @now() }

  @differs(sector, moment - 1, moment)
}

// The last moment up to this one at which a step changed the sector, or 0 if none did. After a
// restore, that's later than its `origin`.
pub spec fn Timeline.last_change(self, sector: Int, moment: Int) -> Int {
  opaque

  claim result == 0 or result <= moment and @has_changed(sector, result)
  claim @origin(sector, result) == @origin(sector, moment)
  claim every later: Int {
    if result < later <= moment { not @has_changed(sector, later) }
  }

  if moment <= 0 { return 0 }
  if @has_changed(sector, moment) { moment } else { @last_change(sector, moment - 1) }
}

// The bytes that a moment's write gave to one of its sectors. Moment 0 gave zeros to them all.
pub spec fn Timeline.given(self, sector: Int, moment: Int) -> [u8] {
  opaque
  some(:write(write)) = @steps.get(moment - 1) else return repeated_byte(0, @sector_size)
  sector_in(write.contents, sector - write.first, @sector_size)
}

// Whether these bytes are just what a run of sectors held at a moment.
pub spec fn Timeline.shows(self, moment: Int, first: Int, count: Int, bytes: [u8]) -> Bool {
  bytes.size == count * @sector_size and every sector in first..first + count {
    sector_in(bytes, sector - first, @sector_size) == @given(sector, @origin(sector, moment))
  }
}

pub proof fn Timeline.shows_joined(
  self,
  moment: Int,
  first: Int,
  fronts: Int,
  front: [u8],
  backs: Int,
  back: [u8],
) {
  require fronts >= 0, backs >= 0, @sector_size >= 0
  require @shows(moment, first, fronts, front), @shows(moment, first + fronts, backs, back)
  claim @shows(moment, first, fronts + backs, front + back)
}

// What a step leaves a sector showing.
pub spec fn Timeline.origin_after(self, step: Step, sector: Int) -> Int {
  match step {
    :write(Write { first, count, .. }) if first <= sector < first + count => @now() + 1
    :restore(Restore { first, count, moment, .. })
      if first <= sector < first + count and moment <= @now() => @origin(sector, moment)
    else => @origin(sector, @now())
  }
}

proof fn Timeline.keeps_last_change(self, step: Step, sector: Int, moment: Int) {
  require moment <= @now()
  decreases max(0, moment)
  claim @then(step).has_changed(sector, moment) == @has_changed(sector, moment)
  claim @then(step).last_change(sector, moment) == @last_change(sector, moment)

  if moment > 0 { @keeps_last_change(step, sector, moment - 1) }
}

// A step makes the next moment, and changes no earlier one.
pub proof fn Timeline.goes_on(self, step: Step) {
  spec next = @then(step)
  claim every sector: Int {
    next.origin(sector, next.now()) == @origin_after(step, sector)
      and next.has_changed(sector, next.now())
        == (@origin_after(step, sector) != @origin(sector, @now()))
  }

  claim if step is :write(write) {
    every sector: Int {
      next.given(sector, next.now())
        == sector_in(write.contents, sector - write.first, @sector_size)
    }
  }

  claim every sector: Int {
    every moment: Int {
      if moment <= @now() {
        next.origin(sector, moment) == @origin(sector, moment)
          and next.has_changed(sector, moment) == @has_changed(sector, moment)
          and next.given(sector, moment) == @given(sector, moment)
          and next.last_change(sector, moment) == @last_change(sector, moment)
      }
    }
  } by {
    @keeps_last_change(step, sector, moment)
  }
}

// These last three check the terms above, which every claim about a read rests on. What a moment
// shows is a single answer, down to the last byte.
pub proof fn Timeline.shows_one_thing(self, moment: Int, first: Int, count: Int, a: [u8], b: [u8]) {
  require @sector_size > 0, @shows(moment, first, count, a), @shows(moment, first, count, b)
  claim a == b

  prove every at in 0..a.size { a[at] == b[at] } by {
    spec number = at / @sector_size
    prove sector_in(a, (first + number) - first, @sector_size)
      == sector_in(b, (first + number) - first, @sector_size)
  }
}

// A write shows at its own moment. It shows at no earlier one, and in no other sector.
pub proof fn Timeline.shows_a_write(
  self,
  write: Write,
  moment: Int,
  first: Int,
  count: Int,
  bytes: [u8],
) {
  require write.contents.size == write.count * @sector_size,
    @shows(moment, first, count, bytes),
    moment <= @now()

  spec next = @then(:write(write))
  spec is_apart = first + count <= write.first or write.first + write.count <= first
  claim next.shows(next.now(), write.first, write.count, write.contents)
  claim next.shows(moment, first, count, bytes)
  claim if moment == @now() and is_apart { next.shows(next.now(), first, count, bytes) }
}

// A restore's run shows what its moment did. No earlier moment changes, and nor does another
// sector.
pub proof fn Timeline.shows_a_restore(
  self,
  restore: Restore,
  moment: Int,
  first: Int,
  count: Int,
  bytes: [u8],
) {
  require @shows(moment, first, count, bytes), moment <= @now()

  spec next = @then(:restore(restore))
  spec is_inside = restore.first <= first and first + count <= restore.first + restore.count
  spec is_apart = first + count <= restore.first or restore.first + restore.count <= first
  claim if moment == restore.moment and is_inside { next.shows(next.now(), first, count, bytes) }
  claim next.shows(moment, first, count, bytes)
  claim if moment == @now() and is_apart { next.shows(next.now(), first, count, bytes) }
}
