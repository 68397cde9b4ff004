// Terms and lemmas that only the proofs of the archive use.
part of archive

// Whether the newest step's version of a sector is still to be stored, and the one before is here.
spec fn Archive.awaits(self, sector: Size) -> Bool {
  now = @timeline.now()
  @timeline.has_changed(sector, now) and not @has(sector, now) and @has_sector_at(sector, now - 1)
}

// Whether all that has changed is that the newest step's versions of these sectors were added.
spec fn Archive.has_added(self, before: Archive, first: Int, count: Int) -> Bool {
  @timeline == before.timeline and @restored_at == before.restored_at and every sector: Size {
    every moment: Int {
      @has(sector, moment)
        == (before.has(sector, moment)
          or moment == @timeline.now() and first <= sector < first + count)
    }
  }
}

// The same, and that a write took a slot for each, or a restore took none.
spec fn Archive.has_added_from(
  self,
  source: Source,
  before: Archive,
  first: Int,
  count: Int,
) -> Bool {
  @has_added(before, first, count)
    and @free_slots() == before.free_slots() - if source is :bytes(_) { count } else { 0 }
}

// Whether these sectors await the newest step, and the source has what that step gives them.
spec fn Archive.can_add(self, now: Size, first: Int, count: Int, source: Source) -> Bool {
  now == @timeline.now()
    and 0 <= first <= first + count <= 1 << 32
    and (every sector in first..first + count { @awaits(sector) })
    and match source {
      :bytes(contents) => count <= @free_slots()
        and contents.size == count * @storage.slot_size
        and every sector in first..first + count {
          @timeline.origin(sector, now) == now
            and sector_in(contents, sector - first, @storage.slot_size)
              == @timeline.given(sector, now)
        }
      :moment(moment) => moment < now
        and @has_restored()
        and @is_complete_at(moment)
        and every sector in first..first + count { not @timeline.differs(sector, moment, now) }
    }
}

proof fn Archive.replaces_last_change(self, sector: Size) {
  require sector >= 0, @awaits(sector)
  claim @index.last_change(sector) == @timeline.last_change(sector, @timeline.now() - 1)

  @index.ends_at_last_change(sector)
}

// At a complete moment, the index's last version of each sector is the last one that was made.
proof fn Archive.finds_last_change(self, moment: Size) {
  require moment >= 0, @is_complete_at(moment)
  claim every sector: Size {
    @index.is_last(sector, @timeline.last_change(sector, moment), moment)
  }
}

// A version that's in a page has all of that page's slots.
proof fn Archive.has_whole_page(self, page: Size, made_at: Int, place: PagePlace) {
  require page < 1 << 32, @index.location(page * page_sectors, made_at) == :page(place, 0)
  claim @storage.has_page(place)
  claim every offset: Offset {
    @index.location(page * page_sectors + offset, made_at) == :page(place, offset)
      and @slot(page * page_sectors + offset, made_at) == @storage.slot_of(:page(place, offset))
  }

  prove every offset: Offset {
    @index.location(page * page_sectors + offset, made_at) == :page(place, offset)
  }

  prove every offset: Offset {
    @slot(page * page_sectors + offset, made_at) == @storage.slot_of(:page(place, offset))
  }
}

// Whether all that has changed is that the version of this moment has given up these slots.
spec fn has_released(
  slots: [Slot],
  made_at: Int,
  storage: Storage,
  old_storage: Storage,
  shares: Shares,
  old_shares: Shares,
) -> Bool {
  storage.slot_size == old_storage.slot_size
    and storage.capacity() == old_storage.capacity()
    and storage.has_same_places(old_storage, none)
    and storage.free_slots() == old_storage.free_slots() + old_shares.freed_by(slots)
    and shares.is_after(slots, old_shares)
    and every slot: Slot {
      storage.holding(slot)
          == (if slots.has(slot) and old_shares.others_in(slot) == 0 {
            none
          } else {
            old_storage.holding(slot)
          })
        and if slots.has(slot) {
          shares.has_dropped(slot, made_at, old_shares)
        } else {
          shares.is_same_in(slot, old_shares)
        }
    }
}

spec fn Archive.has_version(self, version: Retired) -> Bool {
  every offset in 0..version.sectors() {
    @has(version.track.first_sector() + offset, version.made_at)
  }
}

// The slots of a version. A blank one has none. One that isn't stored gets stand-ins, so that the
// short cut in `count_freed` needn't show that it is.
spec fn Archive.slots_of(self, version: Retired) -> [Slot] {
  opaque
  first = version.track.first_sector()
  if @has(first, version.made_at) and @slot(first, version.made_at) is none { return [] }
  range_list(0, version.sectors()).map(offset => @slot(first + offset, version.made_at) else 0)
}

spec fn Archive.slots_in(self, versions: [Retired]) -> [Slot] {
  versions.flat_map(version => @slots_of(version))
}

// Until there has been a restore, each of a version's sectors frees a slot.
proof fn Archive.shares_nothing(self, version: Retired) {
  require not @has_restored()
  claim @slots_of(version).size == version.sectors()
  claim every slots: List<Slot> { @shares.freed_by(slots) == slots.size } by {
    @shares.frees_each(slots)
  }
}

// A version's slots are those of its place.
proof fn Archive.finds_slots(self, version: Retired, found: u32?) {
  require every sector: Size {
    if version.track.covers(sector) {
      @index.location(sector, version.made_at) == version.track.location(sector, found)
    }
  }

  spec slots = @slots_of(version)
  claim @has_version(version)
  claim every offset, slot in slots {
    offset < version.sectors()
      and @slot(version.track.first_sector() + offset, version.made_at) == slot
  }

  claim match found {
    none => slots.is_empty()
    some(place) => if version.track is :page(_) {
      slots.size == page_sectors and every offset in 0..page_sectors {
        @storage.slot_of(:page(place, offset)) == slots[offset]
      }
    } else {
      slots == [place]
    }
  }

  prove @index.location(version.track.first_sector(), version.made_at)
    == version.track.location(version.track.first_sector(), found)
  if version.track is :page(page) and found is some(place) {
    @has_whole_page(page, version.made_at, place)
  }
}

// Any other version that has one of this one's slots is counted with it.
proof fn Archive.counts_sharers(self, version: Retired) {
  require every offset, slot in @slots_of(version) {
    offset < version.sectors()
      and @slot(version.track.first_sector() + offset, version.made_at) == slot
  }

  claim every sector: Size {
    every moment: Int {
      if @slot(sector, moment) is some(slot) and @slots_of(version).has(slot) {
        version.track.covers(sector)
          and (moment == version.made_at
            or @shares.others_in(slot) > 0
              and @shares.has(slot, moment)
              and @shares.has(slot, version.made_at))
      }
    }
  }

  @shares.counts_all()
}

// Whether each version that's stored was there before, in the same slot.
spec fn Archive.has_kept_slots(self, before: Archive) -> Bool {
  every sector: Size {
    every moment: Int {
      if @has(sector, moment) {
        before.has(sector, moment) and @slot(sector, moment) == before.slot(sector, moment)
      }
    }
  }
}

proof fn Archive.has_same_slots(self, version: Retired, before: Archive) {
  require @has_kept_slots(before), @has_version(version)
  claim @slots_of(version) == before.slots_of(version)

  prove @has(version.track.first_sector(), version.made_at)
}

// Until a page is split, its sectors all change together.
proof fn Archive.shows_whole_page(self, page: Size, moment: Size) {
  require 0 <= page < 1 << 32, moment >= 0, @is_complete_at(moment), not @index.is_split(page)

  spec first = page * page_sectors
  claim every sector in first..first + page_sectors {
    @timeline.last_change(sector, moment) == @timeline.last_change(first, moment)
  }

  @finds_last_change(moment)
}
