// Makes the versions of a write or a restore. A write's are stored in free slots. Each of a
// restore's has the slots of an earlier one, or is blank.
part of archive

// Stores a run as the write that makes the moment `now`, and retires the versions that it replaces.
// There has to be room for it.
pub fn Archive.write(
  edit self,
  now: Size,
  first: Size,
  count: Size,
  contents: [u8],
  edit retention: Retention,
) {
  proved require now == @timeline.now() + 1 and @is_complete_at(now - 1)
  proved require first + count <= 1 << 32 and count <= @free_slots()
  proved require contents.size == count * @timeline.sector_size
  claim @timeline == (old @timeline).then(:write(Write { first, count, contents }))
  claim @free_slots() == (old self).free_slots() - count
  claim @is_complete_at(now)
  claim every moment: Size {
    if moment < now and (old self).is_complete_at(moment) { @is_complete_at(moment) }
  }

  claim has_retired(retention, old retention, @timeline)

  proof @timeline.goes_on(:write(Write { first, count, contents }))
  @timeline = proof_only(@timeline.then(:write(Write { first, count, contents })))
  prove every sector in first..first + count { @awaits(sector) }
  @add_run(now, first, count, :bytes(contents), edit retention)
}

// Puts back the runs that have changed since a moment, as the restore that makes the moment `now`,
// and retires the versions that this replaces.
pub fn Archive.restore(
  edit self,
  now: Size,
  moment: Size,
  runs: [Run],
  step: ProofOnly<Restore>,
  edit retention: Retention,
) {
  proved require now == @timeline.now() + 1 and @is_complete_at(now - 1)
  proved require moment == step.moment and moment < now and @is_complete_at(moment)
  proved require step.first >= 0 and step.first + step.count <= 1 << 32
  proved require are_differences(
    runs,
    @timeline,
    moment,
    now - 1,
    step.first,
    step.first + step.count,
  )
  claim @timeline == (old @timeline).then(:restore(step))
  claim @free_slots() == (old self).free_slots()
  claim @is_complete_at(now)
  claim every earlier: Size {
    if earlier < now and (old self).is_complete_at(earlier) { @is_complete_at(earlier) }
  }

  claim has_retired(retention, old retention, @timeline)

  proof @timeline.goes_on(:restore(step))
  @timeline = proof_only(@timeline.then(:restore(step)))
  @restored_at = now
  spec begun = self
  prove every sector: Size {
    @timeline.has_changed(sector, now) == any run in runs { run.covers(sector) }
  }

  prove every run in runs { @can_add(now, run.first, run.count, :moment(moment)) }
  for at, run in runs {
    invariant every sector: Size {
      every each: Int {
        @has(sector, each)
          == (begun.has(sector, each)
            or each == now and any done in 0..at { runs[done].covers(sector) })
      }
    }

    @add_run(now, run.first, run.count, :moment(moment), edit retention)
  }
}

// Where some sectors' new versions come from: the bytes that are written to them, or the moment
// that they're put back to.
type Source = bytes([u8]) | moment(Size)

// The source for `count` of those sectors, after the first `skipped`.
inline fn Source.part(self, skipped: Size, count: Size, sector_size: Size) -> Source {
  match self {
    :bytes(bytes) => :bytes(bytes[skipped * sector_size..(skipped + count) * sector_size])
    :moment(moment) => :moment(moment)
  }
}

// Gives each sector of a run its version of the moment `now`. The `add_` functions are inline, so
// that a write and a restore each get a copy that has only their own kind of source.
inline fn Archive.add_run(
  edit self,
  now: Size,
  first: Size,
  count: Size,
  source: Source,
  edit retention: Retention,
) {
  proved require @can_add(now, first, count, source)
  claim @has_added_from(source, old self, first, count)
  claim has_retired(retention, old retention, @timeline)

  size = @storage.slot_size
  var done: Size = 0
  while done < count {
    // The sectors so far have their new versions, and nothing else has changed.
    invariant done <= count and @has_added_from(source, old self, first, done)

    piece = first_piece(first + done, count - done)
    proof if source is :bytes(bytes) { slicing(bytes, done, piece.count, size) }
    @add_piece(now, piece, source.part(done, piece.count, size), edit retention)
    done += piece.count
  }
}

inline fn Archive.add_piece(
  edit self,
  now: Size,
  piece: Piece,
  source: Source,
  edit retention: Retention,
) {
  proved require piece.count > 0 and piece.skipped + piece.count <= page_sectors
  proved require @can_add(now, piece.first(), piece.count, source)
  claim @has_added_from(source, old self, piece.first(), piece.count)
  claim has_retired(retention, old retention, @timeline)

  if @index.page(piece.page) is not :split {
    if piece.count == page_sectors and @add_page(now, piece.page, source, edit retention) { return }
    @split(piece.page)
  }

  size = @storage.slot_size
  for offset in 0..piece.count {
    invariant @has_added_from(source, old self, piece.first(), offset)
      and @index.is_split(piece.page)

    proof if source is :bytes(bytes) { slicing(bytes, offset, 1, size) }
    @add_sector(now, piece.first() + offset, source.part(offset, 1, size), edit retention)
  }
}

// Gives a page one version for all of its sectors, or returns false if it can't have one.
inline fn Archive.add_page(
  edit self,
  now: Size,
  page: Size,
  source: Source,
  edit retention: Retention,
) -> Bool {
  spec first = page * page_sectors
  proved require @can_add(now, first, page_sectors, source) and not @index.is_split(page)
  claim if result {
    @has_added_from(source, old self, first, page_sectors)
  } else {
    identical(self, old self)
  }

  claim has_retired(retention, old retention, @timeline)

  proof @replaces_last_change(first)
  spec from = if source is :moment(past) { @timeline.last_change(first, past) } else { 0 }
  place: PagePlace? = match source {
    :bytes(contents) => {
      @index.prefetch_end(page)
      @storage.add_page(contents)
    }
    :moment(past) => {
      proof @shows_whole_page(page, past)
      proof @finds_last_change(past)
      prove every sector in first..first + page_sectors {
        @timeline.last_change(sector, past) == from and not @timeline.differs(sector, from, now)
      }

      shared = if @index.page_at(page, past) is :whole(found) { some(found) } else { none }
      if shared is some(frame) {
        // A scattered page's list of slots goes when its version does, so that can't be shared.
        if @storage.is_scattered(frame) { return false }
        proof @has_whole_page(page, from, frame)
        share_page(edit @shares, @storage, frame, proof_only(from), now)
      }

      prove every sector in first..first + page_sectors {
        if shared is some(frame) {
          @index.location(sector, from) == :page(frame, sector % page_sectors)
        } else {
          @index.is_blank(sector, from)
        }
      }

      // Just the slots that this page had then have been shared.
      prove every sector: Size {
        every moment: Int {
          if (old self).slot(sector, moment) is some(slot) {
            if sector / page_sectors == page and (old self).slot(sector, from) == slot {
              @shares.has_joined(slot, from, now, old @shares)
            } else {
              @shares.is_same_in(slot, old @shares)
            }
          }
        }
      }

      shared
    }
  }

  if @index.add_page(page, now, place) is some(replaced) { retention.retire(replaced) }
  prove if source is :moment(_) {
    every sector: Size {
      every moment: Int {
        @slot(sector, moment)
          == if sector / page_sectors == page and moment == now {
            (old self).slot(sector, from)
          } else {
            (old self).slot(sector, moment)
          }
      }
    }
  }

  true
}

fn share_page(
  edit shares: Shares,
  storage: Storage,
  place: PagePlace,
  from: ProofOnly<Size>,
  now: Size,
) {
  proved require storage.has_page(place)
  claim every slot: Slot {
    if storage.is_in_page(slot, place) {
      shares.has_joined(slot, from, now, old shares)
    } else {
      shares.is_same_in(slot, old shares)
    }
  }

  for offset in 0..page_sectors {
    invariant every slot: Slot {
      if any done in 0..offset { storage.slot_of(:page(place, done)) == slot } {
        shares.has_joined(slot, from, now, old shares)
      } else {
        shares.is_same_in(slot, old shares)
      }
    }

    shares.add(storage.slot_in(place, offset), from, now)
  }
}

inline fn Archive.add_sector(
  edit self,
  now: Size,
  sector: Size,
  source: Source,
  edit retention: Retention,
) {
  proved require @can_add(now, sector, 1, source) and @index.is_split(sector / page_sectors)
  claim @has_added_from(source, old self, sector, 1) and @index.is_split(sector / page_sectors)
  claim has_retired(retention, old retention, @timeline)

  proof @replaces_last_change(sector)
  slot: Slot? = match source {
    :bytes(contents) => {
      prove sector_in(contents, 0, @storage.slot_size) == contents
      @storage.add_sector(contents)
    }
    :moment(moment) => {
      found = @slot_at(sector, moment)
      if found is some(shared) {
        @shares.add(shared, proof_only(@timeline.last_change(sector, moment)), now)
      }

      found
    }
  }

  if @index.add_sector(sector, now, slot) is some(replaced) { retention.retire(replaced) }
}

fn Archive.split(edit self, page: Size) {
  proved require not @index.is_split(page) and page < 1 << 32
  claim @has_added(old self, 0, 0)
    and @free_slots() == (old self).free_slots()
    and @index.is_split(page)
  claim every sector: Size {
    every moment: Int { @slot(sector, moment) == (old self).slot(sector, moment) }
  }

  match @index.page(page) {
    :whole(place) => {
      proof @has_whole_page(page, @index.whole_change(page), place)
      @index.split(page, @storage.split_page(place))
    }
    else => @index.split(page, [0; page_sectors])
  }
}
