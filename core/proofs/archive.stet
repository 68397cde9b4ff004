// Terms and lemmas that only the proofs of the archive use.
part of archive

// Whether the newest write's version of a sector is still to be stored, and the one before is here.
spec fn Archive.awaits(self, sector: Size) -> Bool {
  now = @timeline.now()
  @timeline.wrote(sector, now) and not @has(sector, now) and @has_sector_at(sector, now - 1)
}

// Whether all that has changed is that the newest write's versions of these sectors were stored.
spec fn Archive.has_stored(self, before: Archive, first: Int, count: Int) -> Bool {
  @timeline == before.timeline
    and @free_slots() == before.free_slots() - count
    and every sector: Size {
      every moment: Int {
        @has(sector, moment)
          == (before.has(sector, moment)
            or moment == @timeline.now() and first <= sector < first + count)
      }
    }
}

// Whether these sectors await the newest write, there's room for them, and `contents` is what that
// write gave them.
spec fn Archive.can_store(self, now: Size, first: Int, count: Int, contents: [u8]) -> Bool {
  now == @timeline.now()
    and 0 <= first <= first + count <= 1 << 32
    and count <= @free_slots()
    and contents.size == count * @storage.slot_size
    and every sector in first..first + count {
      @awaits(sector)
        and sector_in(contents, sector - first, @storage.slot_size) == @timeline.given(sector, now)
    }
}

proof fn Archive.replaces_last_write(self, sector: Size) {
  require sector >= 0, @awaits(sector)
  claim @index.last_write(sector) == @timeline.last_write(sector, @timeline.now() - 1)

  @index.ends_at_last_write(sector)
}

// At a complete moment, the index's last version of each sector is the last one that was written.
proof fn Archive.finds_last_write(self, moment: Size) {
  require moment >= 0, @is_complete_at(moment)
  claim every sector: Size {
    @index.is_last(sector, @timeline.last_write(sector, moment), moment)
  }
}
