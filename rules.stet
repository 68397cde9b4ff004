// What callers are promised of every disk. What a single call promises is in that call's claims,
// and what all calls preserve is under `Device`. terms.stet defines the terms.
part of rewind

// The moments of open views and bookmarks remain, and so do the blank disk and the present.
pub proof fn Device.keeps_what_is_held(self) {
  claim @remains(0) and @remains(@now)
  claim every moment: Size {
    if @is_held(moment) { @remains(moment) }
  }

  @pins_what_is_held()
}

// No view is open on two disks, unless they drew the same id.
pub proof fn Device.shares_no_view(self, other: Device) {
  claim every view: View {
    if @is_open(view) and other.is_open(view) { @id == other.id }
  }
}

// One can go back to just before the last write or restore, and past as many as fit in the recent
// limit.
pub proof fn Device.keeps_recent_writes(self, moment: Size) {
  require 0 <= moment <= @now
  claim if @is_recent(moment) { @remains(moment) }

  @knows_what_is_recent(moment)
}

// If two moments read differently in a sector, the list of their differences includes it.
pub proof fn Device.lists_other_bytes(
  self,
  a: Size,
  b: Size,
  sector: Size,
  at_a: [u8],
  at_b: [u8],
) {
  require @has_run(sector, 1), at_a != at_b
  require @timeline().shows(a, sector, 1, at_a), @timeline().shows(b, sector, 1, at_b)
  claim if @differences(a, b) returns runs {
    any run in runs { run.covers(sector) }
  }

  if not @timeline().differs(sector, a, b) { @timeline().shows_one_thing(a, sector, 1, at_a, at_b) }
}
