// Read-only views of past moments.
part of rewind

// A handle for an open view. Any other disk refuses it, and once the view is closed, every copy of
// its handle is refused.
pub type View { pub readonly moment: Size, disk: Int, serial: Size }

View is Equal

// Opens a view, which holds its moment until it's closed.
pub fn Device.open_view(edit self, moment: Int) -> View fails Lost | NoSuchMoment {
  claim succeeds == (old self).remains(moment) and @has_kept_all_but(none, old self)
  claim if succeeds { result.moment == moment and @has_opened(result, old self) }
  claim (fails Lost) == (0 <= moment <= @now and not @remains(moment))
  claim if fails Lost(lost) { lost.moment == moment and @has_lost(lost) }
  claim if fails { identical(self, old self) }
  claim identical(@bookmarked, old @bookmarked)

  @check_retained(moment)
  @new_view(moment)
}

fn Device.new_view(edit self, moment: Size) -> View {
  proved require @remains(moment)
  claim result.moment == moment
    and @has_opened(result, old self)
    and @has_kept_all_but(none, old self)
  claim identical(@bookmarked, old @bookmarked)

  view = View { moment, disk: @id, serial: @views_opened }
  @views_opened += 1
  @views.add(view)
  @retention.pin(moment)
  view
}

pub fn Device.close_view(edit self, view: View) fails ViewNotOpen {
  claim succeeds == (old self).is_open(view) and @has_kept_all_but(view.moment, old self)
  claim if succeeds { @has_closed(view) } else { identical(self, old self) }
  claim every each: View {
    @is_open(each) == ((old self).is_open(each) and each != view)
  }

  claim identical(@bookmarked, old @bookmarked)

  @check_open(view)
  _ = @views.swap_remove(view)
  @retention.unpin(view.moment)
}

// Lists the open views in the order they were opened, so that one whose handle was mislaid can
// still be closed.
pub fn Device.open_views(self) -> List<View> { @views.keys().sorted_by(view => view.serial) }

// Returns `count` sectors as they stood at the view's moment.
pub fn Device.read_view(self, view: View, first: Int, count: Int = 1) -> List<u8>
    fails OutOfRange | ViewNotOpen {
  claim succeeds == (@is_open(view) and @has_run(first, count))
  claim if succeeds { @timeline().shows(view.moment, first, count, result) }

  @archive.index.prefetch_page(first / page_sectors)
  @check_open(view)
  @read_at(view.moment, first, count)
}

// Fills a buffer of whole sectors from a view, without allocating.
pub fn Device.read_view_into(self, view: View, first: Int, edit buffer: [u8])
    fails OutOfRange | PartialSector | ViewNotOpen {
  spec count = (old buffer).size / @sector_size
  claim succeeds == (@is_open(view) and buffer.size % @sector_size == 0 and @has_run(first, count))
  claim if succeeds {
    @timeline().shows(view.moment, first, count, buffer)
  } else {
    buffer == old buffer
  }

  @archive.index.prefetch_page(first / page_sectors)
  @check_open(view)
  @fill_at(view.moment, first, edit buffer)
}

fn Device.check_open(self, view: View) {
  if not @views.has(view) { fail ViewNotOpen { moment: view.moment } }
}

fn Device.check_retained(self, moment: Int) {
  claim succeeds == @remains(moment) and (fails NoSuchMoment) == not 0 <= moment <= @now
  claim if fails Lost(lost) { lost.moment == moment and @has_lost(lost) }

  proof @keeps_what_is_held()
  if not 0 <= moment <= @now { fail NoSuchMoment { moment, now: @now } }
  after = @retention.first_from(moment)
  if after != moment {
    fail Lost { moment, before: @retention.last_up_to(moment), after }
  }
}
