// The versions that are stored: the index that finds them, and the storage that holds their bytes.
// Runs of sectors are read and written a page at a time.

import ./index { Index, Retired }
import ./lines
import ./retention { Retention, batch }
import ./storage { Storage, page_sectors }

pub type Archive { pub readonly index: Index, storage: Storage }

pub fn Archive.new(sectors: Size, spare: Size, sector_size: Size) -> Archive {
  Archive { storage: Storage.new(sector_size, sectors + spare), index: Index.new(sectors, spare) }
}

pub fn Archive.free_slots(self) -> Size { @storage.free_slots() }

// The part of a run that's in one page. `skipped` counts the page's sectors that come before it.
type Piece { page: Size, skipped: Size, count: Size }

fn Piece.first(self) -> Size { @page * page_sectors + @skipped }

inline fn first_piece(first: Size, count: Size) -> Piece {
  skipped = first % page_sectors
  Piece { page: first / page_sectors, skipped, count: min(page_sectors - skipped, count) }
}

// Stores a run as the write that makes the moment `now`, and retires the versions that it replaces.
// There has to be room for it.
pub fn Archive.store_run(
  edit self,
  now: Size,
  first: Size,
  count: Size,
  contents: [u8],
  edit retention: Retention,
) {
  size = @storage.slot_size
  var done: Size = 0
  while done < count {
    piece = first_piece(first + done, count - done)
    @store_piece(now, piece, contents[done * size..(done + piece.count) * size], edit retention)
    done += piece.count
  }
}

fn Archive.store_piece(
  edit self,
  now: Size,
  piece: Piece,
  contents: [u8],
  edit retention: Retention,
) {
  match @index.page(piece.page) {
    :split => {}
    _ if piece.count == page_sectors => {
      @index.prefetch_end(piece.page)
      place = @storage.add_page(contents)
      if @index.add_page(piece.page, now, place) is some(replaced) { retention.retire(replaced) }
      return
    }
    :whole(place) => @index.split(piece.page, @storage.split_page(place))
    :blank => @index.split(piece.page, [0; page_sectors])
  }

  for offset in 0..piece.count {
    slot = @storage.add_sector(contents.chunk(offset, @storage.slot_size))
    if @index.add_sector(piece.first() + offset, now, slot) is some(replaced) {
      retention.retire(replaced)
    }
  }
}

// Removes versions from the index, and frees their slots.
pub fn Archive.remove_all(edit self, versions: [Retired]) {
  for at, version in versions {
    if at % batch == 0 { @index.prefetch_removals(versions[at..].first_items(batch)) }

    place = @index.remove(version)
    match version.track {
      :page(_) => @storage.release_page(place)
      :sector(_) => @storage.release_sector(place)
    }
  }
}

// Returns what a run held at a moment, which has to be one whose versions are all still here.
pub fn Archive.read(self, moment: Size, first: Size, count: Size) -> List<u8> {
  size = @storage.slot_size
  @index.prefetch_page(first / page_sectors)
  var buffer = List<u8>(), done: Size = 0
  buffer.reserve_exact(count * size)
  while done < count {
    stretch = @first_stretch(moment, first + done, count - done)
    match stretch.bytes {
      some(bytes) => lines.append(edit buffer, bytes)
      none => buffer.grow_by(stretch.count * size, 0)
    }

    done += stretch.count
  }

  buffer
}

// The same as `read`, into a buffer of that size.
pub fn Archive.fill(self, moment: Size, first: Size, count: Size, edit buffer: [u8]) {
  size = @storage.slot_size
  var done: Size = 0
  while done < count {
    stretch = @first_stretch(moment, first + done, count - done)
    edit target = buffer[done * size..(done + stretch.count) * size]
    if stretch.bytes is some(bytes) { lines.load(edit target, bytes) } else { target.fill(0) }
    done += stretch.count
  }
}

// Sectors of one page that lie in a row in storage, or else are blank.
type Stretch { count: Size, bytes: [u8]? }

// Finds the start of what a run held at a moment.
inline fn Archive.first_stretch(self, moment: Size, first: Size, count: Size) -> Stretch {
  piece = first_piece(first, count)
  if piece.skipped == 0 and piece.count < count { @look_ahead(piece.page, moment) }
  match @index.page_at(piece.page, moment) {
    :blank => Stretch { count: piece.count, bytes: none }
    :whole(place) => {
      in_row = if @storage.is_scattered(place) { 1 } else { piece.count }
      Stretch {
        count: in_row,
        bytes: @storage.contents(@storage.slot_in(place, piece.skipped), in_row),
      }
    }
    :split => match @index.sector_at(first, moment) {
      some(slot) => Stretch { count: 1, bytes: @storage.contents(slot) }
      none => Stretch { count: 1, bytes: none }
    }
  }
}

// Prefetches for the pages that follow this one in a run: the bytes of the next, and the history
// that will be searched a little later.
fn Archive.look_ahead(self, page: Size, moment: Size) {
  @index.prefetch_search(page + 3, moment)
  if @index.page_at(page + 1, moment) is :whole(place) { @storage.prefetch_page(place) }
}
