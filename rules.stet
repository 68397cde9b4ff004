// The terms in which the device's claims are stated, and the rules that hold of every disk.
part of rewind

// Every write and restore that the disk has taken.
spec fn Device.timeline(self) -> Timeline { @archive.timeline }

// Whether a moment can be opened.
spec fn Device.remains(self, moment: Int) -> Bool {
  0 <= moment <= @now and @retention.remains(moment)
}

// The sectors of storage that hold no version.
spec fn Device.room(self) -> Int { @archive.free_slots() }

spec fn Device.recent_limit(self) -> Int { @recent.limit }

// Whether a moment is just before the last write, or before as many as fit in the recent limit.
spec fn Device.is_recent(self, moment: Int) -> Bool {
  0 <= moment <= @now
    and (moment >= @now - 1
      or @timeline().steps[moment..].sum(step => step.size()) <= @recent_limit())
}

// Whether a moment is just before a step that's no longer recent, but has had fewer sectors than
// the recent limit written or restored after it.
spec fn is_before_partly_recent(timeline: Timeline, limit: Int, moment: Int) -> Bool {
  opaque
  0 <= moment < timeline.now() - 1
    and timeline.steps[moment..].sum(step => step.size()) > limit
    and timeline.steps[moment + 1..].sum(step => step.size()) < limit
}

// Whether an open view or a bookmark has this moment.
spec fn Device.is_held(self, moment: Int) -> Bool {
  (any view in @views { view.moment == moment }) or any _, held in @bookmarked { held == moment }
}

spec fn Device.is_open(self, view: View) -> Bool { @views.has(view) }

// Whether this disk opened the view, and has closed it since.
spec fn Device.has_closed(self, view: View) -> Bool {
  view.disk == @id and view.serial < @views_opened and not @is_open(view)
}

// Whether this is a new view, and the others are as they were.
spec fn Device.has_opened(self, view: View, before: Device) -> Bool {
  not before.is_open(view)
    and every each: View { @is_open(each) == (before.is_open(each) or each == view) }
}

spec fn Device.bookmark(self, name: Str) -> Size? { @bookmarked.get(name) }

spec fn Device.has_run(self, first: Int, count: Int) -> Bool {
  0 <= first <= first + count <= @sectors
}

// Whether a refusal names a lost moment, and the nearest ones that remain on each side of it.
spec fn Device.has_lost(self, lost: Lost) -> Bool {
  lost.before < lost.moment < lost.after
    and @remains(lost.before)
    and @remains(lost.after)
    and every between in lost.before + 1..lost.after { not @remains(between) }
}

// Whether no moment has gone, except perhaps this one.
spec fn Device.has_kept_all_but(self, moment: Int?, before: Device) -> Bool {
  every each: Size {
    if before.remains(each) and each != moment { @remains(each) }
  }
}

// How many moments have gone.
spec fn Device.lost_since(self, before: Device) -> Int {
  range_list(0, before.now + 1).count(each => before.remains(each) and not @remains(each))
}

// The moments of open views and bookmarks remain, and so do the blank disk and the present.
pub proof fn Device.keeps_what_is_held(self) {
  claim @remains(0) and @remains(@now)
  claim every view in @views { @remains(view.moment) }
  claim every _, moment in @bookmarked { @remains(moment) }
}

// No view is open on two disks, unless they drew the same id.
pub proof fn Device.shares_no_view(self, other: Device) {
  claim every view: View {
    if @is_open(view) and other.is_open(view) { @id == other.id }
  }
}

// One can go back to just before the last write, and past as many as fit in the recent limit.
pub proof fn Device.keeps_recent_writes(self, moment: Size) {
  require 0 <= moment <= @now

  spec written_since = @timeline().steps[moment..].sum(step => step.size())
  claim if moment >= @now - 1 or written_since <= @recent_limit() { @remains(moment) }

  prove written_since == sum_from(@recent.all_sizes, moment)
}

// The pins are just the moments that are held, and `since` is just where the recent ones start.
proof fn Device.knows_what_to_spare(self, moment: Size) {
  require 0 <= moment <= @now
  claim @is_held(moment) == @retention.pins.has(moment)
  claim @is_recent(moment) == (moment >= @recent.since)

  prove @retention.pins.has(moment) == (@retention.pins.holders(moment) > 0)
  prove @timeline().steps[moment..].sum(step => step.size()) == sum_from(@recent.all_sizes, moment)
}

// The moment that a step spares is the only one that it can leave before a partly recent step.
proof fn Device.spares_partly_recent(self, step: Step) {
  require 0 < step.size() <= 1 << 56

  spec next = @timeline().then(step)
  claim every undo: Size {
    if is_before_partly_recent(next, @recent_limit(), undo) {
      undo == @recent.next_spared(step.size())
    }
  } by {
    if is_before_partly_recent(next, @recent_limit(), undo) {
      unfold is_before_partly_recent(next, @recent_limit(), undo)
      prove every earlier in 0..=undo {
        sum_from(@recent.all_sizes, earlier) >= sum_from(@recent.all_sizes, undo)
      }
    }
  }

  prove every moment in 0..=@now {
    next.steps[moment..].sum(each => each.size())
      == sum_from(@recent.all_sizes, moment) + step.size()
  } by {
    prove next.steps[moment..] == @timeline().steps[moment..] + [step]
    prove @timeline().steps[moment..].sum(each => each.size())
      == sum_from(@recent.all_sizes, moment)
  }
}

// If two moments read differently in a sector, the list of their differences includes it.
pub proof fn Device.lists_other_bytes(
  self,
  a: Size,
  b: Size,
  sector: Size,
  at_a: [u8],
  at_b: [u8],
) {
  require @has_run(sector, 1), at_a != at_b
  require @timeline().shows(a, sector, 1, at_a), @timeline().shows(b, sector, 1, at_b)
  claim if @differences(a, b) returns runs {
    any run in runs { run.covers(sector) }
  }

  if not @timeline().differs(sector, a, b) { @timeline().shows_one_thing(a, sector, 1, at_a, at_b) }
}
