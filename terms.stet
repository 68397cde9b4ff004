// The terms in which the device's claims are stated.
part of rewind

// Every write and restore that the disk has taken.
spec fn Device.timeline(self) -> Timeline { @archive.timeline }

// Whether a moment can be opened.
spec fn Device.remains(self, moment: Int) -> Bool {
  0 <= moment <= @now and @retention.remains(moment)
}

// The sectors of storage that hold no version.
spec fn Device.room(self) -> Int { @archive.free_slots() }

spec fn Device.recent_limit(self) -> Int { @recent.limit }

// Whether a moment is just before the last step, or before as many as fit in the recent limit.
spec fn Device.is_recent(self, moment: Int) -> Bool {
  0 <= moment <= @now
    and (moment >= @now - 1 or @timeline().changed_since(moment) <= @recent_limit())
}

// Whether a moment is just before a step that's no longer recent, but has had fewer sectors than
// the recent limit written or restored after it.
spec fn is_before_partly_recent(timeline: Timeline, limit: Int, moment: Int) -> Bool {
  opaque
  0 <= moment < timeline.now() - 1
    and timeline.changed_since(moment) > limit
    and timeline.changed_since(moment + 1) < limit
}

// Whether an open view or a bookmark has this moment.
spec fn Device.is_held(self, moment: Int) -> Bool {
  (any view in @views { view.moment == moment }) or any _, held in @bookmarked { held == moment }
}

// Whether an open view or a bookmark shows this version.
spec fn Device.is_needed(self, version: Retired) -> Bool {
  any moment: Size { @is_held(moment) and version.shows_at(moment) }
}

spec fn Device.is_open(self, view: View) -> Bool { @views.has(view) }

// Whether this disk opened the view, and has closed it since.
spec fn Device.has_closed(self, view: View) -> Bool {
  view.disk == @id and view.serial < @views_opened and not @is_open(view)
}

// Whether this is a new view, and the others are as they were.
spec fn Device.has_opened(self, view: View, before: Device) -> Bool {
  not before.is_open(view)
    and every each: View { @is_open(each) == (before.is_open(each) or each == view) }
}

spec fn Device.bookmark(self, name: Str) -> Size? { @bookmarked.get(name) }

spec fn Device.has_run(self, first: Int, count: Int) -> Bool {
  0 <= first <= first + count <= @sectors
}

// Whether a refusal names a lost moment, and the nearest ones that remain on each side of it.
spec fn Device.has_lost(self, lost: Lost) -> Bool {
  lost.before < lost.moment < lost.after
    and @remains(lost.before)
    and @remains(lost.after)
    and every between in lost.before + 1..lost.after { not @remains(between) }
}

// Whether no moment has gone, except perhaps this one.
spec fn Device.has_kept_all_but(self, moment: Int?, before: Device) -> Bool {
  every each: Size {
    if before.remains(each) and each != moment { @remains(each) }
  }
}

// How many moments have gone.
spec fn Device.lost_since(self, before: Device) -> Int {
  range_list(0, before.now + 1).count(each => before.remains(each) and not @remains(each))
}
