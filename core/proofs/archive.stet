// Terms and lemmas that only the proofs of the archive use.
part of archive

// Whether the newest write's version of a sector is still to be stored, and the one before is here.
spec fn Archive.awaits(self, sector: Size) -> Bool {
  now = @timeline.now()
  @timeline.wrote(sector, now) and not @has(sector, now) and @has_sector_at(sector, now - 1)
}

// Whether all that has changed is that the newest step's versions of these sectors were added.
spec fn Archive.has_added(self, before: Archive, first: Int, count: Int) -> Bool {
  @timeline == before.timeline and every sector: Size {
    every moment: Int {
      @has(sector, moment)
        == (before.has(sector, moment)
          or moment == @timeline.now() and first <= sector < first + count)
    }
  }
}

// The same for a write, which takes a slot for each.
spec fn Archive.has_stored(self, before: Archive, first: Int, count: Int) -> Bool {
  @has_added(before, first, count) and @free_slots() == before.free_slots() - count
}

// The same for a restore, which takes none.
spec fn Archive.has_put_back(self, before: Archive, first: Int, count: Int) -> Bool {
  @has_added(before, first, count) and @free_slots() == before.free_slots()
}

// Whether these sectors await the newest step, which gives them what this earlier moment shows.
spec fn Archive.can_put_back(self, now: Size, moment: Size, first: Int, count: Int) -> Bool {
  now == @timeline.now()
    and moment < now
    and @has_restored
    and 0 <= first <= first + count <= 1 << 32
    and every sector in first..first + count {
      @awaits(sector) and not @timeline.differs(sector, moment, now)
    }
}

// Whether these sectors await the newest write, there's room for them, and `contents` is what that
// write gave them.
spec fn Archive.can_store(self, now: Size, first: Int, count: Int, contents: [u8]) -> Bool {
  now == @timeline.now()
    and 0 <= first <= first + count <= 1 << 32
    and count <= @free_slots()
    and contents.size == count * @storage.slot_size
    and every sector in first..first + count {
      @awaits(sector)
        and @timeline.origin(sector, now) == now
        and sector_in(contents, sector - first, @storage.slot_size) == @timeline.given(sector, now)
    }
}

proof fn Archive.replaces_last_write(self, sector: Size) {
  require sector >= 0, @awaits(sector)
  claim @index.last_write(sector) == @timeline.last_write(sector, @timeline.now() - 1)

  @index.ends_at_last_write(sector)
}

// At a complete moment, the index's last version of each sector is the last one that was written.
proof fn Archive.finds_last_write(self, moment: Size) {
  require moment >= 0, @is_complete_at(moment)
  claim every sector: Size {
    @index.is_last(sector, @timeline.last_write(sector, moment), moment)
  }
}

// A version that's in a page has all of that page's slots.
proof fn Archive.has_whole_page(self, page: Size, written_at: Int, place: PagePlace) {
  require page < 1 << 32, @index.location(page * page_sectors, written_at) == :page(place, 0)
  claim @storage.has_page(place)
  claim every offset: Offset {
    @index.location(page * page_sectors + offset, written_at) == :page(place, offset)
      and @slot(page * page_sectors + offset, written_at) == @storage.slot_of(:page(place, offset))
  }

  prove every offset: Offset {
    @index.location(page * page_sectors + offset, written_at) == :page(place, offset)
  }

  prove every offset: Offset {
    @slot(page * page_sectors + offset, written_at) == @storage.slot_of(:page(place, offset))
  }
}

// Whether the version of this moment has given up a slot if it had it, and it's as it was if not.
spec fn has_left(
  slot: Slot,
  had_it: Bool,
  written_at: Int,
  storage: Storage,
  old_storage: Storage,
  shares: Shares,
  old_shares: Shares,
) -> Bool {
  storage.holding(slot)
      == (if had_it and old_shares.others_in(slot) == 0 { none } else { old_storage.holding(slot) })
    and if had_it {
      shares.has_dropped(slot, written_at, old_shares)
    } else {
      shares.is_same_in(slot, old_shares)
    }
}

// Until a page is split, its sectors all change together.
proof fn Archive.shows_whole_page(self, page: Size, moment: Size) {
  require 0 <= page < 1 << 32, moment >= 0, @is_complete_at(moment), not @index.is_split(page)

  spec first = page * page_sectors
  claim every sector in first..first + page_sectors {
    @timeline.last_write(sector, moment) == @timeline.last_write(first, moment)
  }

  @finds_last_write(moment)
  prove every sector in first..first + page_sectors {
    @has(sector, @timeline.last_write(first, moment))
        == @has(first, @timeline.last_write(first, moment))
      and @has(sector, @timeline.last_write(sector, moment))
        == @has(first, @timeline.last_write(sector, moment))
  }
}
