// A block device that keeps every recent write, and can show the disk as it stood at a past moment.
//
// A step is a write or a restore, and a moment is a count of steps. Moment 0 is the blank disk, and
// moment n is the disk just after its nth step.

pub module

part bookmarks, failures, forget, history, proofs/rewind, restore, rules, terms, views

import clock
import ./core/archive { Archive, are_differences, keeps_lifetimes }
import ./core/index { Index, Retired }
import ./core/recent { Recent, sum_from }
import ./core/retention { Retention }
import ./core/storage { page_sectors }
import ./core/timeline { Restore, Step, Timeline, Write }

const max_slots = 1 << 32  // A slot's number is a u32.
const max_bytes = 1 << 48  // No list can be longer.

// Restores take no storage, so their history is limited to this many versions for each of its
// slots. Writes alone never reach one for each slot, and nor do the steps that are recent or partly
// recent.
const history_per_slot = 4

pub data Layout {
  // The number of sectors that callers can address.
  sectors: Int,
  // The storage for history, in sectors, on top of the disk's own size.
  spare: Int,
  sector_size: Int = 512,
  // The newest writes and restores can always be undone, up to this many sectors in all. A restore
  // counts the sectors that it changed. The default is half of `spare`, which leaves the other half
  // for older history.
  recent: Int? = none,
}

// It's unique so that a whole disk is never copied by accident.
pub unique type Device {
  pub readonly sectors: Size,
  pub readonly sector_size: Size,
  // The present moment.
  pub readonly now: Size = 0,
  // Tells this disk's views from another's.
  id: Int,
  // A restore thins history if it holds more replaced versions of sectors than this.
  history_limit: Size,
  archive: Archive,
  recent: Recent,
  retention: Retention = Retention.new(),
  views: Set<View> = Set(),
  views_opened: Size = 0,
  bookmarked: Map<Text, Size> = Map(),
}
  claim every view in @views { view.disk == @id and view.serial < @views_opened }
  // A moment is pinned once for each of its views and bookmarks.
  claim every moment: Size {
    @retention.pins.holders(moment)
      == @views.count(view => view.moment == moment)
        + @bookmarked.count((_, held) => held == moment)
  }
  claim @sectors <= max_slots and @sector_size > 0
  claim @archive.timeline.now() == @now and @archive.timeline.sector_size == @sector_size
  // Each moment that remains has all of its versions.
  claim every moment: Size {
    if moment <= @now and @retention.remains(moment) { @archive.is_complete_at(moment) }
  }
  claim every moment: Size {
    if @retention.pins.has(moment) { moment <= @now }
  }
  claim @retention.knows_lifetimes(@archive.timeline)
  // Thinning hasn't reached the recent steps.
  claim @recent.all_sizes.size == @now
  claim every at, step in @archive.timeline.steps { @recent.all_sizes.get(at) == step.size() }
  claim @retention.unthinned_from() <= max(1, @recent.since)
  claim every method {
    @id == old @id
      and @sectors == old @sectors
      and @sector_size == old @sector_size
      and @recent_limit() == (old self).recent_limit()
  }
  // A closed view's handle never works again, so it can't read or close a later view.
  claim every method {
    every view: View {
      if (old self).has_closed(view) { @has_closed(view) }
    }
  }
  // A moment that was thinned or forgotten never comes back.
  claim every method {
    every moment: Size {
      if moment <= old @now and @remains(moment) { (old self).remains(moment) }
    }
  }
  // Thinning never removes a version that an open view or a bookmark shows.
  claim every method {
    before Index.remove(_, version) { not (old self).is_needed(version) }
  }
  // Only a write or a restore changes what's stored.
  claim every method except [write, restore] {
    @now == old @now and identical(@archive, old @archive)
  }

// Makes a disk whose sectors are all zeros.
pub fn Device.new(layout: Layout) -> Device fails BadLayout uses Random.bytes {
  claim succeeds
    == (layout.sectors >= 1
      and layout.sector_size >= 1
      and layout.spare >= 1
      and 0 <= (layout.recent else 0) <= layout.spare
      and layout.sectors + layout.spare <= max_slots
      and (layout.sectors + layout.spare) * layout.sector_size <= max_bytes)
  claim if succeeds {
    result.now == 0
      and result.sectors == layout.sectors
      and result.sector_size == layout.sector_size
      and result.room() == layout.sectors + layout.spare
      and result.recent_limit() == (layout.recent else (layout.spare / 2))
  }

  Layout { sectors, spare, sector_size, .. } = layout
  if sectors < 1 { fail BadLayout.no_sectors }
  if sector_size < 1 { fail BadLayout.empty_sectors }
  if spare < 1 { fail BadLayout.no_spare }
  recent = layout.recent else (spare / 2)
  if not 0 <= recent <= spare { fail BadLayout.recent_out_of_range }
  if spare > max_slots - sectors { fail BadLayout.too_large }
  capacity = sectors + spare
  if sector_size > max_bytes / capacity { fail BadLayout.too_large }

  Device {
    sectors,
    sector_size,
    id: clock.random_id(Int.max_value()),
    history_limit: history_per_slot * capacity,
    archive: Archive.new(sectors, spare, sector_size),
    recent: Recent.new(recent),
  }
}

// Writes whole sectors, starting at `first`, and returns the moment that this makes. However many
// sectors there are, they make one moment, so no view shows a part of them.
pub fn Device.write(edit self, first: Int, contents: [u8]) -> ignorable Size
    fails Full | OutOfRange | PartialSector {
  claim identical(@views, old @views) and identical(@bookmarked, old @bookmarked)
  claim if succeeds {
    result == @now and @now == old @now + Int(not contents.is_empty())
  }

  // The timeline, which every read is held to, gains just the writes that succeed.
  spec given = contents.size / (old @sector_size)
  spec is_valid = contents.size % (old @sector_size) == 0 and (old self).has_run(first, given)
  claim @timeline()
    == if succeeds and given > 0 {
      (old self).timeline().then(:write(Write { first, count: given, contents }))
    } else {
      (old self).timeline()
    }

  // While there's room, a valid write is accepted and nothing is thinned.
  claim if is_valid { succeeds or fails Full } else { fails OutOfRange or fails PartialSector }
  claim if is_valid and given <= (old self).room() {
    succeeds and @room() == (old self).room() - given and @has_kept_all_but(none, old self)
  }

  claim if fails Full(full) {
    (old self).room() <= full.available < full.needed and full.needed == given
  }

  // The moment before a partly recent step goes last of all.
  claim every undo: Size {
    if is_before_partly_recent(@timeline(), @recent_limit(), undo)
        and (old self).remains(undo)
        and not @remains(undo) {
      every earlier in 1..undo { @remains(earlier) == @is_held(earlier) }
    }
  }

  // A write that's refused costs no history.
  claim if fails { @now == old @now and identical(@archive, old @archive) }
  claim if fails {
    @retention.has_same_grid(old @retention) and @has_kept_all_but(none, old self)
  }

  count = @whole_sectors(contents.size)
  @check_range(first, count)
  if count == 0 { return @now }
  @archive.index.prefetch_page(first / page_sectors)
  proof @spares_partly_recent(:write(Write { first, count, contents }))
  proof @pins_what_is_held()

  if count > @archive.free_slots() {
    available = @retention.make_room(edit @archive, count, @recent.horizon_after(count), @now)
    if available < count { fail Full { needed: count, available } }
  }

  // Thinning stopped short of the recent steps, so the present is still there to build on.
  spec since = @recent.next_since(count)
  prove @retention.unthinned_from() <= max(1, since)
  prove @retention.remains(@now) and @archive.is_complete_at(@now)
  proof keeps_lifetimes(@archive.timeline, :write(Write { first, count, contents }))
  @recent.add(count)
  @now += 1
  @archive.write(@now, first, count, contents, edit @retention)
  @now
}

// Returns `count` sectors as they are now.
pub fn Device.read(self, first: Int, count: Int = 1) -> List<u8> fails OutOfRange {
  claim succeeds == @has_run(first, count)
  claim if succeeds { @timeline().shows(@now, first, count, result) }

  @read_at(@now, first, count)
}

// Fills a buffer of whole sectors, without allocating.
pub fn Device.read_into(self, first: Int, edit buffer: [u8]) fails OutOfRange | PartialSector {
  spec count = (old buffer).size / @sector_size
  claim succeeds == (buffer.size % @sector_size == 0 and @has_run(first, count))
  claim if succeeds { @timeline().shows(@now, first, count, buffer) } else { buffer == old buffer }

  @fill_at(@now, first, edit buffer)
}

fn Device.read_at(self, moment: Size, first: Int, count: Int) -> List<u8> {
  proved require @remains(moment)

  @check_range(first, count)
  @archive.read(moment, first, count)
}

fn Device.fill_at(self, moment: Size, first: Int, edit buffer: [u8]) {
  proved require @remains(moment)

  count = @whole_sectors(buffer.size)
  @check_range(first, count)
  @archive.fill(moment, first, count, edit buffer)
}

fn Device.whole_sectors(self, size: Size) -> Size {
  if size % @sector_size != 0 { fail PartialSector { size, sector_size: @sector_size } }
  size / @sector_size
}

fn Device.check_range(self, first: Int, count: Int) {
  if first < 0 or count < 0 or first > @sectors - count {
    fail OutOfRange { first, count, sectors: @sectors }
  }
}
