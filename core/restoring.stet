// Finds where two moments differ, and makes the versions that a restore puts back. Each of those
// has the slots of an earlier one, or is blank.
part of archive

// Some sectors in a row.
pub data Run { first: Int, count: Int }

pub spec fn Run.covers(self, sector: Int) -> Bool { @first <= sector < @first + @count }

// Whether these runs are just the sectors in `first..end` where two moments differ, in ascending
// order, with none empty and no two touching.
pub spec fn are_differences(
  runs: [Run],
  timeline: Timeline,
  a: Int,
  b: Int,
  first: Int,
  end: Int,
) -> Bool {
  (every j, run in runs {
    first <= run.first < run.first + run.count <= end
      and every i in 0..j { runs[i].first + runs[i].count < run.first }
  })
    and every sector in first..end {
      timeline.differs(sector, a, b) == any run in runs { run.covers(sector) }
    }
}

// Lists the sectors of a run in which two moments show different writes.
pub fn Archive.differences(self, a: Size, b: Size, first: Size, count: Size) -> List<Run> {
  proved require @is_complete_at(a) and @is_complete_at(b) and first + count <= 1 << 32
  claim are_differences(result, @timeline, a, b, first, first + count)
  claim result.sum(run => run.count) == @timeline.count_differences(a, b, first, first + count)

  var runs = List<Run>()
  for sector in first..first + count {
    // The runs so far are right, and this sector can only lengthen the last or start another.
    invariant are_differences(runs, @timeline, a, b, first, sector)
    invariant runs.sum(run => run.count) == @timeline.count_differences(a, b, first, sector)

    if not @differs(sector, a, b) { continue }
    if edit runs.last() is some(run) and run.first + run.count == sector {
      run.count += 1
    } else {
      runs.push(Run { first: sector, count: 1 })
    }
  }

  runs
}

// Each write that's still stored has slots of its own, which its restored versions share.
fn Archive.differs(self, sector: Size, a: Size, b: Size) -> Bool {
  proved require @is_complete_at(a) and @is_complete_at(b)
  claim result == @timeline.differs(sector, a, b)

  @slot_at(sector, a) != @slot_at(sector, b)
}

// Returns none if the sector was blank then. The version that it showed has to be here.
fn Archive.slot_at(self, sector: Size, moment: Size) -> Slot? {
  claim if @is_complete_at(moment) {
    result == @slot(sector, @timeline.last_change(sector, moment))
  }

  match @index.page_at(sector / page_sectors, moment) {
    :blank => none
    :whole(place) => @storage.slot_in(place, sector % page_sectors)
    :split => @index.sector_at(sector, moment)
  }
}

// Puts back the runs that have changed since a moment, as the restore that makes the moment `now`,
// and retires the versions that this replaces.
pub fn Archive.restore(
  edit self,
  now: Size,
  moment: Size,
  runs: [Run],
  step: ProofOnly<Restore>,
  edit retention: Retention,
) {
  proved require now == @timeline.now() + 1 and @is_complete_at(now - 1)
  proved require moment == step.moment and moment < now and @is_complete_at(moment)
  proved require step.first >= 0 and step.first + step.count <= 1 << 32
  proved require are_differences(
    runs,
    @timeline,
    moment,
    now - 1,
    step.first,
    step.first + step.count,
  )
  claim @timeline == (old @timeline).then(:restore(step))
  claim @free_slots() == (old self).free_slots()
  claim @is_complete_at(now)
  claim every earlier: Size {
    if earlier < now and (old self).is_complete_at(earlier) { @is_complete_at(earlier) }
  }

  claim has_retired(retention, old retention, @timeline)

  proof @timeline.goes_on(:restore(step))
  @timeline = proof_only(@timeline.then(:restore(step)))
  @restored_at = now
  spec begun = self
  prove @is_complete_at(moment) and @is_complete_at(now - 1)
  prove every sector: Size {
    @timeline.has_changed(sector, now) == any run in runs { run.covers(sector) }
  }

  prove every run in runs { @can_put_back(now, moment, run.first, run.count) }
  for at, run in runs {
    invariant every sector: Size {
      every each: Int {
        @has(sector, each)
          == (begun.has(sector, each)
            or each == now and any done in 0..at { runs[done].covers(sector) })
      }
    }

    @restore_run(now, moment, run.first, run.count, edit retention)
  }
}

fn Archive.restore_run(
  edit self,
  now: Size,
  moment: Size,
  first: Size,
  count: Size,
  edit retention: Retention,
) {
  proved require @can_put_back(now, moment, first, count) and @is_complete_at(moment)
  claim @has_put_back(old self, first, count)
  claim has_retired(retention, old retention, @timeline)

  var done: Size = 0
  while done < count {
    invariant done <= count and @has_put_back(old self, first, done)

    piece = first_piece(first + done, count - done)
    @restore_piece(now, moment, piece, edit retention)
    done += piece.count
  }
}

fn Archive.restore_piece(
  edit self,
  now: Size,
  moment: Size,
  piece: Piece,
  edit retention: Retention,
) {
  proved require piece.count > 0 and piece.skipped + piece.count <= page_sectors
  proved require @can_put_back(now, moment, piece.first(), piece.count) and @is_complete_at(moment)
  claim @has_put_back(old self, piece.first(), piece.count)
  claim has_retired(retention, old retention, @timeline)

  if @index.page(piece.page) is not :split {
    // A scattered page's list of slots goes when its version does, so that can't be shared.
    place = if @index.page_at(piece.page, moment) is :whole(found) { some(found) } else { none }
    if piece.count == page_sectors and not (place is some(each) and @storage.is_scattered(each)) {
      spec from = @timeline.last_change(piece.first(), moment)
      proof @shows_whole_page(piece.page, moment)
      return @restore_page(now, piece.page, place, proof_only(from), edit retention)
    }

    @split(piece.page)
  }

  for offset in 0..piece.count {
    invariant @has_put_back(old self, piece.first(), offset) and @index.is_split(piece.page)

    @restore_sector(now, moment, piece.first() + offset, edit retention)
  }
}

// Gives a page the place that its version of the moment `from` has.
fn Archive.restore_page(
  edit self,
  now: Size,
  page: Size,
  place: PagePlace?,
  from: ProofOnly<Size>,
  edit retention: Retention,
) {
  spec first = page * page_sectors
  proved require @can_put_back(now, from, first, page_sectors) and not @index.is_split(page)
  proved require every sector in first..first + page_sectors {
    if place is some(frame) {
      not @storage.is_scattered(frame)
        and @index.location(sector, from) == :page(frame, sector % page_sectors)
    } else {
      @index.is_blank(sector, from)
    }
  }

  claim @has_put_back(old self, first, page_sectors)
  claim has_retired(retention, old retention, @timeline)

  prove every sector in first..first + page_sectors {
    @index.whole_change(page) == @timeline.last_change(sector, now - 1)
  } by {
    @replaces_last_change(sector)
  }

  proof @replaces_last_change(first)
  if place is some(frame) {
    proof @has_whole_page(page, from, frame)
    share_page(edit @shares, @storage, frame, from, now)
  }

  // Just the slots that this page had then have been shared.
  prove every sector: Size {
    every moment: Int {
      if (old self).slot(sector, moment) is some(slot) {
        if sector / page_sectors == page and (old self).slot(sector, from) == slot {
          @shares.has_joined(slot, from, now, old @shares)
        } else {
          @shares.is_same_in(slot, old @shares)
        }
      }
    }
  }

  if @index.add_page(page, now, place) is some(replaced) { retention.retire(replaced) }
  prove every sector: Size {
    every moment: Int {
      @slot(sector, moment)
        == if sector / page_sectors == page and moment == now {
          (old self).slot(sector, from)
        } else {
          (old self).slot(sector, moment)
        }
    }
  }
}

fn share_page(
  edit shares: Shares,
  storage: Storage,
  place: PagePlace,
  from: ProofOnly<Size>,
  now: Size,
) {
  proved require storage.has_page(place)
  claim every slot: Slot {
    if storage.is_in_page(slot, place) {
      shares.has_joined(slot, from, now, old shares)
    } else {
      shares.is_same_in(slot, old shares)
    }
  }

  for offset in 0..page_sectors {
    invariant every slot: Slot {
      if any done in 0..offset { storage.slot_of(:page(place, done)) == slot } {
        shares.has_joined(slot, from, now, old shares)
      } else {
        shares.is_same_in(slot, old shares)
      }
    }

    shares.add(storage.slot_in(place, offset), from, now)
  }
}

fn Archive.restore_sector(
  edit self,
  now: Size,
  moment: Size,
  sector: Size,
  edit retention: Retention,
) {
  proved require @can_put_back(now, moment, sector, 1) and @is_complete_at(moment)
  proved require @index.is_split(sector / page_sectors)
  claim @has_put_back(old self, sector, 1) and @index.is_split(sector / page_sectors)
  claim has_retired(retention, old retention, @timeline)

  proof @replaces_last_change(sector)
  slot = @slot_at(sector, moment)
  if slot is some(shared) {
    @shares.add(shared, proof_only(@timeline.last_change(sector, moment)), now)
  }

  if @index.add_sector(sector, now, slot) is some(replaced) { retention.retire(replaced) }
}
