// Makes the versions that a restore puts back. Each has the slots of an earlier one, or is blank.
part of archive

// Gives a run what it held at a moment, as part of the restore that makes the moment `now`, and
// retires the versions that this replaces. Each of its sectors has to have changed since then.
pub fn Archive.restore_run(
  edit self,
  now: Size,
  moment: Size,
  first: Size,
  count: Size,
  edit retention: Retention,
) {
  @has_restored = true
  var done: Size = 0
  while done < count {
    piece = first_piece(first + done, count - done)
    @restore_piece(now, moment, piece, edit retention)
    done += piece.count
  }
}

fn Archive.restore_piece(
  edit self,
  now: Size,
  moment: Size,
  piece: Piece,
  edit retention: Retention,
) {
  if @index.page(piece.page) is not :split {
    // A scattered page's list of slots goes when its version does, so that can't be shared.
    place = if @index.page_at(piece.page, moment) is :whole(found) { some(found) } else { none }
    if piece.count == page_sectors and not (place is some(each) and @storage.is_scattered(each)) {
      return @restore_page(now, piece.page, place, edit retention)
    }

    @split(piece.page)
  }

  for offset in 0..piece.count {
    @restore_sector(now, moment, piece.first() + offset, edit retention)
  }
}

fn Archive.restore_page(
  edit self,
  now: Size,
  page: Size,
  place: PagePlace?,
  edit retention: Retention,
) {
  if place is some(frame) {
    for offset in 0..page_sectors { @shares.add(@storage.slot_in(frame, offset)) }
  }

  if @index.add_page(page, now, place) is some(replaced) { retention.retire(replaced) }
}

fn Archive.restore_sector(
  edit self,
  now: Size,
  moment: Size,
  sector: Size,
  edit retention: Retention,
) {
  slot = @slot_at(sector, moment)
  if slot is some(shared) { @shares.add(shared) }
  if @index.add_sector(sector, now, slot) is some(replaced) { retention.retire(replaced) }
}
