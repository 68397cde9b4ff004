// Reads and writes a run of sectors, a page at a time.
part of rewind

// The part of a run that's in one page. `skipped` counts the page's sectors that come before it.
type Piece { page: Size, skipped: Size, count: Size }

fn Piece.first(self) -> Size { @page * page_sectors + @skipped }

// Passes each piece of a run to `visit`, with the number of sectors that have come before it.
inline fn each_piece(first: Size, count: Size, visit: fn(Piece, Size)) {
  var done: Size = 0
  while done < count {
    (page, skipped) = ((first + done) / page_sectors, (first + done) % page_sectors)
    piece = Piece { page, skipped, count: min(page_sectors - skipped, count - done) }
    visit(piece, done)
    done += piece.count
  }
}

// Stores a run as the present moment's write. There has to be room for it.
fn Device.store_run(edit self, first: Size, count: Size, contents: [u8]) {
  each_piece(first, count, (piece, done) => {
    @store_piece(piece, contents[done * @sector_size..(done + piece.count) * @sector_size])
  })
}

fn Device.store_piece(edit self, piece: Piece, contents: [u8]) {
  match @index.page(piece.page) {
    :split => {}
    _ if piece.count == page_sectors => {
      @index.prefetch_end(piece.page)
      place = @storage.add_page(contents)
      if @index.add_page(piece.page, @now, place) is some(replaced) { @retention.retire(replaced) }
      return
    }
    :whole(place) => @index.split(piece.page, @storage.split_page(place))
    :blank => @index.split(piece.page, [0; page_sectors])
  }

  for offset in 0..piece.count {
    slot = @storage.add_sector(contents.chunk(offset, @sector_size))
    if @index.add_sector(piece.first() + offset, @now, slot) is some(replaced) {
      @retention.retire(replaced)
    }
  }
}

// Passes what a run held at a moment to `emit`, in order. Each call has the size of a stretch of
// bytes, and those bytes unless it's blank.
inline fn Device.load_run(self, moment: Size, first: Size, count: Size, emit: fn(Size, [u8]?)) {
  each_piece(first, count, (piece, done) => {
    if done + piece.count < count { @look_ahead(piece.page, moment) }
    size = piece.count * @sector_size
    match @index.page_at(piece.page, moment) {
      :blank => emit(size, none)
      :whole(place) if not @storage.is_scattered(place) => {
        emit(size, @storage.contents(@storage.slot_in(place, piece.skipped), piece.count))
      }
      :whole(place) => for offset in 0..piece.count {
        emit(@sector_size, @storage.contents(@storage.slot_in(place, piece.skipped + offset)))
      }
      :split => for offset in 0..piece.count {
        match @index.sector_at(piece.first() + offset, moment) {
          some(slot) => emit(@sector_size, @storage.contents(slot))
          none => emit(@sector_size, none)
        }
      }
    }
  })
}

// Prefetches for the pages that follow this one in a run: the bytes of the next, and the history
// that will be searched a little later.
fn Device.look_ahead(self, page: Size, moment: Size) {
  @index.prefetch_search(page + 3, moment)
  if @index.page_at(page + 1, moment) is :whole(place) { @storage.prefetch_page(place) }
}
