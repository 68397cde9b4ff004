// A block device that keeps every recent write, and can show the disk as it stood at a past moment.
//
// A moment is a count of writes. Moment 0 is the blank disk, and moment n is the disk just after
// its nth write.

pub module

part bookmarks, failures, history, views

import ./core/archive { Archive }
import ./core/index { Index }
import ./core/recent { Recent }
import ./core/retention { Retention }
import ./core/storage { page_sectors }

const max_slots = 1 << 32  // A slot's number is a u32.
const max_bytes = 1 << 48  // No list can be longer.

pub data Layout {
  // The number of sectors that callers can address.
  sectors: Int,
  // The storage for history, in sectors, on top of the disk's own size.
  spare: Int,
  sector_size: Int = 512,
  // The newest writes are never thinned, up to this many sectors in all. The default is half of
  // `spare`, which leaves the other half for older history.
  recent: Int? = none,
}

// It's unique so that a whole disk is never copied by accident.
pub unique type Device {
  pub readonly sectors: Size,
  pub readonly sector_size: Size,
  // The present moment.
  pub readonly now: Size = 0,
  archive: Archive,
  recent: Recent,
  retention: Retention = Retention.new(),
  views: Set<View> = Set(),
  views_opened: Size = 0,
  bookmarked: Map<Text, Size> = Map(),
}
  claim every view in @views { view.serial < @views_opened }
  // A moment is pinned once for each of its views and bookmarks.
  claim every moment: Size {
    @retention.pins.holders(moment)
      == @views.count(view => view.moment == moment)
        + @bookmarked.count((_, held) => held == moment)
  }

// Makes a disk whose sectors are all zeros.
pub fn Device.new(layout: Layout) -> Device fails BadLayout {
  Layout { sectors, spare, sector_size, .. } = layout
  if sectors < 1 { fail BadLayout.no_sectors }
  if sector_size < 1 { fail BadLayout.empty_sectors }
  if spare < 1 { fail BadLayout.no_spare }
  recent = layout.recent else (spare / 2)
  if not 0 <= recent <= spare { fail BadLayout.recent_out_of_range }
  if spare > max_slots - sectors { fail BadLayout.too_large }
  capacity = sectors + spare
  if sector_size > max_bytes / capacity { fail BadLayout.too_large }

  Device {
    sectors,
    sector_size,
    archive: Archive.new(sectors, spare, sector_size),
    recent: Recent.new(recent),
  }
}

// Writes whole sectors, starting at `first`, and returns the moment that this makes. However many
// sectors there are, they make one moment, so no view shows a part of them.
pub fn Device.write(edit self, first: Int, contents: [u8]) -> ignorable Size
    fails Full | OutOfRange | PartialSector {
  // Thinning never removes a version that an open view or a bookmark shows.
  claim before Index.remove(_, version) {
    (every view in old @views { not version.shows_at(view.moment) })
      and every _, moment in old @bookmarked { not version.shows_at(moment) }
  }

  claim identical(@views, old @views) and identical(@bookmarked, old @bookmarked)
  claim if succeeds {
    result == @now and @now == old @now + Int(not contents.is_empty())
  }

  // A write that's refused costs no history.
  claim if fails { @now == old @now and identical(@archive, old @archive) }
  claim if fails { @retention.has_same_grid(old @retention) }

  count = @whole_sectors(contents.size)
  @check_range(first, count)
  if count == 0 { return @now }
  @archive.index.prefetch_page(first / page_sectors)
  @make_room(count)

  @recent.add(count)
  @now += 1
  @archive.store_run(@now, first, count, contents, edit @retention)
  @now
}

// Frees enough storage for a write of `count` sectors, or else fails and frees none.
fn Device.make_room(edit self, count: Size) {
  free = @archive.free_slots()
  if count <= free { return }

  found = @retention.reclaim(count - free, @recent.since_after(count), @now)
  if free + found < count { fail Full { needed: count, available: free + found } }
  @archive.remove_all(@retention.unneeded)
}

// Returns `count` sectors as they are now.
pub fn Device.read(self, first: Int, count: Int = 1) -> List<u8> fails OutOfRange {
  @read_at(@now, first, count)
}

// Fills a buffer of whole sectors, without allocating.
pub fn Device.read_into(self, first: Int, edit buffer: [u8]) fails OutOfRange | PartialSector {
  @fill_at(@now, first, edit buffer)
}

fn Device.read_at(self, moment: Size, first: Int, count: Int) -> List<u8> {
  @check_range(first, count)
  @archive.read(moment, first, count)
}

fn Device.fill_at(self, moment: Size, first: Int, edit buffer: [u8]) {
  count = @whole_sectors(buffer.size)
  @check_range(first, count)
  @archive.fill(moment, first, count, edit buffer)
}

fn Device.whole_sectors(self, size: Size) -> Size {
  if size % @sector_size != 0 { fail PartialSector { size, sector_size: @sector_size } }
  size / @sector_size
}

fn Device.check_range(self, first: Int, count: Int) {
  if first < 0 or count < 0 or first > @sectors - count {
    fail OutOfRange { first, count, sectors: @sectors }
  }
}
