// Makes the versions of a write or a restore. A write's are stored in free slots. Each of a
// restore's has the slots of an earlier one, or is blank.
part of archive

// Stores a run as the write that makes the moment `now`, and retires the versions that it replaces.
// There has to be room for it.
pub fn Archive.store_run(
  edit self,
  now: Size,
  first: Size,
  count: Size,
  contents: [u8],
  edit retention: Retention,
) {
  proved require now == @timeline.now() + 1 and @is_complete_at(now - 1)
  proved require first + count <= 1 << 32 and count <= @free_slots()
  proved require contents.size == count * @timeline.sector_size
  claim @timeline == (old @timeline).then(:write(Write { first, count, contents }))
  claim @free_slots() == (old self).free_slots() - count
  claim @is_complete_at(now)
  claim every moment: Size {
    if moment < now and (old self).is_complete_at(moment) { @is_complete_at(moment) }
  }

  claim has_retired(retention, old retention, @timeline)

  proof @timeline.goes_on(:write(Write { first, count, contents }))
  @timeline = proof_only(@timeline.then(:write(Write { first, count, contents })))
  spec begun = self
  prove every sector in first..first + count { @awaits(sector) }
  size = @storage.slot_size
  var done: Size = 0
  while done < count {
    invariant done <= count and @has_stored(begun, first, done)

    piece = first_piece(first + done, count - done)
    proof slicing(contents, done, piece.count, size)
    @store_piece(now, piece, contents[done * size..(done + piece.count) * size], edit retention)
    done += piece.count
  }
}

fn Archive.store_piece(
  edit self,
  now: Size,
  piece: Piece,
  contents: [u8],
  edit retention: Retention,
) {
  proved require piece.count > 0 and piece.skipped + piece.count <= page_sectors
  proved require @can_store(now, piece.first(), piece.count, contents)
  claim @has_stored(old self, piece.first(), piece.count)
  claim has_retired(retention, old retention, @timeline)

  if @index.page(piece.page) is not :split {
    if piece.count == page_sectors {
      return @store_page(now, piece.page, contents, edit retention)
    }

    @split(piece.page)
  }

  for offset in 0..piece.count {
    invariant @has_stored(old self, piece.first(), offset) and @index.is_split(piece.page)

    proof slicing(contents, offset, 1, @storage.slot_size)
    @store_sector(
      now,
      piece.first() + offset,
      contents.chunk(offset, @storage.slot_size),
      edit retention,
    )
  }
}

fn Archive.store_page(edit self, now: Size, page: Size, contents: [u8], edit retention: Retention) {
  spec first = page * page_sectors
  proved require @can_store(now, first, page_sectors, contents) and not @index.is_split(page)
  claim @has_stored(old self, first, page_sectors)
  claim has_retired(retention, old retention, @timeline)

  prove every sector in first..first + page_sectors {
    @index.whole_change(page) == @timeline.last_change(sector, now - 1)
  } by {
    @replaces_last_change(sector)
  }

  proof @replaces_last_change(first)

  @index.prefetch_end(page)
  place = @storage.add_page(contents)
  if @index.add_page(page, now, place) is some(replaced) { retention.retire(replaced) }
}

fn Archive.store_sector(
  edit self,
  now: Size,
  sector: Size,
  contents: [u8],
  edit retention: Retention,
) {
  proved require @can_store(now, sector, 1, contents) and @index.is_split(sector / page_sectors)
  claim @has_stored(old self, sector, 1) and @index.is_split(sector / page_sectors)
  claim has_retired(retention, old retention, @timeline)

  proof @replaces_last_change(sector)
  prove sector_in(contents, 0, @storage.slot_size) == contents
  slot = @storage.add_sector(contents)
  if @index.add_sector(sector, now, slot) is some(replaced) { retention.retire(replaced) }
}

fn Archive.split(edit self, page: Size) {
  proved require not @index.is_split(page) and page < 1 << 32
  claim @has_stored(old self, 0, 0) and @index.is_split(page)
  claim every sector: Size {
    every moment: Int { @slot(sector, moment) == (old self).slot(sector, moment) }
  }

  match @index.page(page) {
    :whole(place) => {
      proof @has_whole_page(page, @index.whole_change(page), place)
      @index.split(page, @storage.split_page(place))
    }
    else => @index.split(page, [0; page_sectors])
  }
}

// Puts back the runs that have changed since a moment, as the restore that makes the moment `now`,
// and retires the versions that this replaces.
pub fn Archive.restore(
  edit self,
  now: Size,
  moment: Size,
  runs: [Run],
  step: ProofOnly<Restore>,
  edit retention: Retention,
) {
  proved require now == @timeline.now() + 1 and @is_complete_at(now - 1)
  proved require moment == step.moment and moment < now and @is_complete_at(moment)
  proved require step.first >= 0 and step.first + step.count <= 1 << 32
  proved require are_differences(
    runs,
    @timeline,
    moment,
    now - 1,
    step.first,
    step.first + step.count,
  )
  claim @timeline == (old @timeline).then(:restore(step))
  claim @free_slots() == (old self).free_slots()
  claim @is_complete_at(now)
  claim every earlier: Size {
    if earlier < now and (old self).is_complete_at(earlier) { @is_complete_at(earlier) }
  }

  claim has_retired(retention, old retention, @timeline)

  proof @timeline.goes_on(:restore(step))
  @timeline = proof_only(@timeline.then(:restore(step)))
  @restored_at = now
  spec begun = self
  prove @is_complete_at(moment) and @is_complete_at(now - 1)
  prove every sector: Size {
    @timeline.has_changed(sector, now) == any run in runs { run.covers(sector) }
  }

  prove every run in runs { @can_put_back(now, moment, run.first, run.count) }
  for at, run in runs {
    invariant every sector: Size {
      every each: Int {
        @has(sector, each)
          == (begun.has(sector, each)
            or each == now and any done in 0..at { runs[done].covers(sector) })
      }
    }

    @restore_run(now, moment, run.first, run.count, edit retention)
  }
}

fn Archive.restore_run(
  edit self,
  now: Size,
  moment: Size,
  first: Size,
  count: Size,
  edit retention: Retention,
) {
  proved require @can_put_back(now, moment, first, count) and @is_complete_at(moment)
  claim @has_put_back(old self, first, count)
  claim has_retired(retention, old retention, @timeline)

  var done: Size = 0
  while done < count {
    invariant done <= count and @has_put_back(old self, first, done)

    piece = first_piece(first + done, count - done)
    @restore_piece(now, moment, piece, edit retention)
    done += piece.count
  }
}

fn Archive.restore_piece(
  edit self,
  now: Size,
  moment: Size,
  piece: Piece,
  edit retention: Retention,
) {
  proved require piece.count > 0 and piece.skipped + piece.count <= page_sectors
  proved require @can_put_back(now, moment, piece.first(), piece.count) and @is_complete_at(moment)
  claim @has_put_back(old self, piece.first(), piece.count)
  claim has_retired(retention, old retention, @timeline)

  if @index.page(piece.page) is not :split {
    // A scattered page's list of slots goes when its version does, so that can't be shared.
    place = if @index.page_at(piece.page, moment) is :whole(found) { some(found) } else { none }
    if piece.count == page_sectors and not (place is some(each) and @storage.is_scattered(each)) {
      spec from = @timeline.last_change(piece.first(), moment)
      proof @shows_whole_page(piece.page, moment)
      return @restore_page(now, piece.page, place, proof_only(from), edit retention)
    }

    @split(piece.page)
  }

  for offset in 0..piece.count {
    invariant @has_put_back(old self, piece.first(), offset) and @index.is_split(piece.page)

    @restore_sector(now, moment, piece.first() + offset, edit retention)
  }
}

// Gives a page the place that its version of the moment `from` has.
fn Archive.restore_page(
  edit self,
  now: Size,
  page: Size,
  place: PagePlace?,
  from: ProofOnly<Size>,
  edit retention: Retention,
) {
  spec first = page * page_sectors
  proved require @can_put_back(now, from, first, page_sectors) and not @index.is_split(page)
  proved require every sector in first..first + page_sectors {
    if place is some(frame) {
      not @storage.is_scattered(frame)
        and @index.location(sector, from) == :page(frame, sector % page_sectors)
    } else {
      @index.is_blank(sector, from)
    }
  }

  claim @has_put_back(old self, first, page_sectors)
  claim has_retired(retention, old retention, @timeline)

  prove every sector in first..first + page_sectors {
    @index.whole_change(page) == @timeline.last_change(sector, now - 1)
  } by {
    @replaces_last_change(sector)
  }

  proof @replaces_last_change(first)
  if place is some(frame) {
    proof @has_whole_page(page, from, frame)
    share_page(edit @shares, @storage, frame, from, now)
  }

  // Just the slots that this page had then have been shared.
  prove every sector: Size {
    every moment: Int {
      if (old self).slot(sector, moment) is some(slot) {
        if sector / page_sectors == page and (old self).slot(sector, from) == slot {
          @shares.has_joined(slot, from, now, old @shares)
        } else {
          @shares.is_same_in(slot, old @shares)
        }
      }
    }
  }

  if @index.add_page(page, now, place) is some(replaced) { retention.retire(replaced) }
  prove every sector: Size {
    every moment: Int {
      @slot(sector, moment)
        == if sector / page_sectors == page and moment == now {
          (old self).slot(sector, from)
        } else {
          (old self).slot(sector, moment)
        }
    }
  }
}

fn share_page(
  edit shares: Shares,
  storage: Storage,
  place: PagePlace,
  from: ProofOnly<Size>,
  now: Size,
) {
  proved require storage.has_page(place)
  claim every slot: Slot {
    if storage.is_in_page(slot, place) {
      shares.has_joined(slot, from, now, old shares)
    } else {
      shares.is_same_in(slot, old shares)
    }
  }

  for offset in 0..page_sectors {
    invariant every slot: Slot {
      if any done in 0..offset { storage.slot_of(:page(place, done)) == slot } {
        shares.has_joined(slot, from, now, old shares)
      } else {
        shares.is_same_in(slot, old shares)
      }
    }

    shares.add(storage.slot_in(place, offset), from, now)
  }
}

fn Archive.restore_sector(
  edit self,
  now: Size,
  moment: Size,
  sector: Size,
  edit retention: Retention,
) {
  proved require @can_put_back(now, moment, sector, 1) and @is_complete_at(moment)
  proved require @index.is_split(sector / page_sectors)
  claim @has_put_back(old self, sector, 1) and @index.is_split(sector / page_sectors)
  claim has_retired(retention, old retention, @timeline)

  proof @replaces_last_change(sector)
  slot = @slot_at(sector, moment)
  if slot is some(shared) {
    @shares.add(shared, proof_only(@timeline.last_change(sector, moment)), now)
  }

  if @index.add_sector(sector, now, slot) is some(replaced) { retention.retire(replaced) }
}
