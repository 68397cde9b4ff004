// The versions that are stored: the index that finds them, and the storage that holds their bytes.
// Runs of sectors are read and written a page at a time.

part adding, differences, proofs/archive

import ./batch { batch_size }
import ./index { Index, Retired }
import ./lines
import ./retention { Retention }
import ./sectors { blank_sectors, sector_in, slicing }
import ./shares { Shares, Tally }
import ./space { Slot }
import ./storage { Offset, PagePlace, Storage, page_sectors }
import ./timeline { Restore, Step, Timeline, Write }

pub type Archive {
  pub readonly index: Index,
  storage: Storage,
  shares: Shares = Shares.new(),
  // The moment that the last restore made, or 0 if there has been none.
  pub readonly restored_at: Size = 0,
  pub readonly timeline: ProofOnly<Timeline>,
}
  claim @timeline.sector_size == @storage.slot_size
  // Each version in the index was written or restored, and has the bytes of the write that it
  // shows.
  claim every sector: Size {
    every moment: Int {
      if @index.location(sector, moment) is some(at) {
        @timeline.has_changed(sector, moment)
          and if @timeline.origin(sector, moment) == 0 {
            at is :blank and @has_restored()
          } else {
            @storage.slot_of(at) is some(slot)
              and @storage.holding(slot)
                == @timeline.given(sector, @timeline.origin(sector, moment))
          }
      }
    }
  }
  // A page's latest version was made by a step too, even if its sectors have since given it up.
  claim every sector: Size {
    moment = @index.whole_change(sector / page_sectors)
    moment == 0 or @timeline.has_changed(sector, moment)
  }
  // Two versions have the same slot just if they show the same write to the same sector.
  claim every a: Size {
    every b: Size {
      every a_at: Int {
        every b_at: Int {
          if @slot(a, a_at) is some(slot) and @slot(b, b_at) is some(other) {
            (slot == other) == (a == b and not @timeline.differs(a, a_at, b_at))
          }
        }
      }
    }
  }
  // Then they're both counted, so neither takes the slot with it when it goes.
  claim every sector: Size {
    every a_at: Int {
      every b_at: Int {
        if @slot(sector, a_at) is some(slot) and @slot(sector, b_at) == slot and a_at != b_at {
          @shares.has(slot, a_at)
        }
      }
    }
  }
  claim @has_restored() or every slot: Slot { @shares.others_in(slot) == 0 }
  // A scattered page's place belongs to one version.
  claim every a: Size {
    every b: Size {
      every a_at: Int {
        every b_at: Int {
          if @index.location(a, a_at) is some(:page(place, _))
              and @index.location(b, b_at) is some(:page(other, _))
              and place == other
              and @storage.is_scattered(place) {
            a / page_sectors == b / page_sectors and a_at == b_at
          }
        }
      }
    }
  }
  claim every method { @storage.capacity() == (old @storage).capacity() }

// Whether the version that a sector was given at this moment is stored.
spec fn Archive.has(self, sector: Size, moment: Int) -> Bool {
  @index.location(sector, moment) is not none
}

// That version's slot, unless it's blank or isn't stored.
spec fn Archive.slot(self, sector: Size, moment: Int) -> Slot? {
  @storage.slot_of(try @index.location(sector, moment))
}

spec fn Archive.has_sector_at(self, sector: Size, moment: Int) -> Bool {
  made_at = @timeline.last_change(sector, moment)
  made_at == 0 or @has(sector, made_at)
}

// Whether every version that a moment shows is stored.
pub spec fn Archive.is_complete_at(self, moment: Int) -> Bool {
  every sector: Size { @has_sector_at(sector, moment) }
}

// Whether a version's recorded lifetime is its real one, for each of its sectors.
pub spec fn has_real_lifetime(version: Retired, timeline: Timeline) -> Bool {
  every sector: Size {
    if version.track.covers(sector) {
      timeline.has_changed(sector, version.replaced_at)
        and timeline.last_change(sector, version.replaced_at - 1) == version.made_at
    }
  }
}

// A later step changes no lifetime that has ended.
pub proof fn keeps_lifetimes(timeline: Timeline, step: Step) {
  claim every version: Retired {
    if has_real_lifetime(version, timeline) { has_real_lifetime(version, timeline.then(step)) }
  }

  timeline.goes_on(step)
}

// Whether all that has changed is that some versions were retired, with their real lifetimes.
pub spec fn has_retired(after: Retention, before: Retention, timeline: Timeline) -> Bool {
  after.has_same_grid(before) and identical(after.pins, before.pins) and every version: Retired {
    if after.holds(version) {
      before.holds(version) or has_real_lifetime(version, timeline)
    }
  }
}

pub fn Archive.new(sectors: Size, spare: Size, sector_size: Size) -> Archive {
  proved require sectors + spare <= 1 << 32
  claim result.timeline == Timeline { sector_size, steps: [] }
  claim result.free_slots() == sectors + spare and result.storage.capacity() == sectors + spare

  index = Index.new(sectors, spare)
  prove every sector: Size {
    every moment: Int { index.location(sector, moment) is none }
  }

  Archive {
    timeline: proof_only(Timeline { sector_size, steps: [] }),
    storage: Storage.new(sector_size, sectors + spare),
    index,
  }
}

pub fn Archive.free_slots(self) -> Size { @storage.free_slots() }

// Until there has been a restore, no version is blank or shares a slot. `count_freed` and `remove`
// each have a short cut for such a disk, which saves 10 to 15% of the instructions in writing
// pages.
inline fn Archive.has_restored(self) -> Bool { @restored_at > 0 }

// The part of a run that's in one page. `skipped` counts the page's sectors that come before it.
type Piece { page: Size, skipped: Size, count: Size }

fn Piece.first(self) -> Size { @page * page_sectors + @skipped }

inline fn first_piece(first: Size, count: Size) -> Piece {
  skipped = first % page_sectors
  Piece { page: first / page_sectors, skipped, count: min(page_sectors - skipped, count) }
}

// How many slots would be freed by removing these versions.
pub spec fn Archive.freed_by(self, versions: [Retired]) -> Int {
  @shares.freed_by(@slots_in(versions))
}

// Whether a tally has counted just these versions. None is needed while no slot is shared.
pub spec fn Archive.has_counted(self, tally: Tally, versions: [Retired]) -> Bool {
  not @has_restored() or tally.is_for(@shares) and tally.slots == @slots_in(versions)
}

// Returns how many slots would be freed by removing a version, after the ones that have been
// counted already.
pub fn Archive.count_freed(self, version: Retired, edit tally: Tally) -> Size {
  claim every counted: List<Retired> {
    if @has_counted(old tally, counted) {
      @has_counted(tally, counted + [version])
        and @freed_by(counted + [version]) == @freed_by(counted) + result
    }
  }

  prove every counted: List<Retired> {
    @slots_in(counted + [version]) == @slots_in(counted) + @slots_of(version)
  }

  // This is only for speed. It saves finding the version in the index, and then each of its slots.
  if not @has_restored() {
    proof @shares_nothing(version)
    return version.sectors()
  }

  found = @index.place_of(version)
  proof @finds_slots(version, found)
  place = found else return 0
  if version.track is :sector(_) { return Int(tally.remove(place, @shares)) }

  var freed: Size = 0
  for offset in 0..page_sectors {
    invariant tally.slots == (old tally).slots + @slots_of(version)[..offset]
    invariant if (old tally).is_for(@shares) {
      tally.is_for(@shares)
        and @shares.freed_by(tally.slots) == @shares.freed_by((old tally).slots) + freed
    }

    freed += Int(tally.remove(@storage.slot_in(place, offset), @shares))
  }

  freed
}

// Removes versions from the index, and frees the slots that no other version shares.
pub fn Archive.remove_all(edit self, versions: [Retired]) {
  proved require every version in versions { has_real_lifetime(version, @timeline) }
  claim before Index.remove(_, version) { versions.has(version) }
  claim @timeline == old @timeline
  claim @free_slots() == (old self).free_slots() + (old self).freed_by(versions)
  claim every moment: Size {
    if (old self).is_complete_at(moment)
        and every version in versions { not version.shows_at(moment) } {
      @is_complete_at(moment)
    }
  }

  spec begun = self
  for at, version in versions {
    invariant @free_slots() == (old self).free_slots() + (old self).freed_by(versions[..at])
    invariant @has_kept_slots(old self)
      and @shares.is_after((old self).slots_in(versions[..at]), old @shares)

    if at % batch_size == 0 {
      @index.prefetch_removals(versions[at..].first_items(batch_size))
    }

    spec before = self
    spec gone = (old self).slots_in(versions[..at])
    @remove(version)
    proof before.has_same_slots(version, old self)
    prove (old self).slots_in(versions[..at + 1]) == gone + before.slots_of(version)
    proof begun.shares.frees_in_turn(gone, before.shares, before.slots_of(version))
  }
}

fn Archive.remove(edit self, version: Retired) {
  proved require has_real_lifetime(version, @timeline)
  spec slots = (old self).slots_of(version)
  claim @timeline == old @timeline and (old self).has_version(version) and @has_kept_slots(old self)
  claim @shares.is_after(slots, old @shares)
  claim @free_slots() == (old self).free_slots() + (old @shares).freed_by(slots)
  claim every moment: Size {
    if (old self).is_complete_at(moment) and not version.shows_at(moment) {
      @is_complete_at(moment)
    }
  }

  spec before = self
  found = @index.remove(version)
  proof before.finds_slots(version, found)
  proof before.counts_sharers(version)
  place = found else return
  match version.track {
    :page(page) => {
      proof before.has_whole_page(page, version.made_at, place)
      if @has_restored() {
        page_slots = @storage.split_page(place)
        prove page_slots[..] == slots
        release_all(edit @storage, edit @shares, page_slots, version.made_at)
      } else {
        // This is only for speed. It frees the page in one step, and not a slot at a time.
        proof before.shares_nothing(version)
        @storage.release_page(place)
        prove every slot: Slot { before.storage.is_in_page(slot, place) == slots.has(slot) }
      }
    }
    :sector(_) => {
      if @shares.remove(place, version.made_at) { @storage.release_sector(place) }
    }
  }

  // Each other version is where it was, and its slot wasn't freed.
  prove every sector: Size {
    every moment: Int {
      if @index.location(sector, moment) is some(at) {
        before.index.location(sector, moment) == at
          and @storage.slot_of(at) == before.slot(sector, moment)
          and if before.slot(sector, moment) is some(slot) {
            @storage.holding(slot) == before.storage.holding(slot)
          }
      }
    }
  }
}

// Takes slots from the version that was made at this moment, and frees each that no other has.
fn release_all(edit storage: Storage, edit shares: Shares, slots: [Slot], made_at: Size) {
  proved require every j, slot in slots {
    storage.holding(slot) is not none and every i in 0..j { slots[i] != slot }
  }

  claim has_released(slots, made_at, storage, old storage, shares, old shares)

  for at, slot in slots {
    invariant has_released(slots[..at], made_at, storage, old storage, shares, old shares)

    prove slots[..at].count_of(slot) == 0 and slots[..at + 1] == slots[..at] + [slot]
    if shares.remove(slot, made_at) { storage.release_sector(slot) }
  }
}

// Returns what a run held at a moment, which has to be one whose versions are all still here.
pub fn Archive.read(self, moment: Size, first: Size, count: Size) -> List<u8> {
  proved require @is_complete_at(moment) and first + count <= 1 << 32
  claim @timeline.shows(moment, first, count, result)

  size = @storage.slot_size
  @index.prefetch_page(first / page_sectors)
  var buffer = List<u8>(), done: Size = 0
  buffer.reserve_exact(count * size)
  while done < count {
    // What has been read so far is right, and each stretch carries on from it.
    invariant done <= count and @timeline.shows(moment, first, done, buffer)

    stretch = @first_stretch(moment, first + done, count - done)
    spec before = buffer
    proof @timeline.shows_joined(moment, first, done, before, stretch.count, stretch.contents(size))
    match stretch.bytes {
      some(bytes) => lines.append(edit buffer, bytes)
      none => buffer.grow_by(stretch.count * size, 0)
    }

    done += stretch.count
  }

  buffer
}

// The same as `read`, into a buffer of that size.
pub fn Archive.fill(self, moment: Size, first: Size, count: Size, edit buffer: [u8]) {
  proved require @is_complete_at(moment) and first + count <= 1 << 32
  proved require buffer.size == count * @timeline.sector_size
  claim @timeline.shows(moment, first, count, buffer)

  size = @storage.slot_size
  var done: Size = 0
  while done < count {
    invariant done <= count
      and done * size <= buffer.size
      and @timeline.shows(moment, first, done, buffer[..done * size])

    stretch = @first_stretch(moment, first + done, count - done)
    spec before = buffer[..done * size]
    proof @timeline.shows_joined(moment, first, done, before, stretch.count, stretch.contents(size))
    edit target = buffer[done * size..(done + stretch.count) * size]
    if stretch.bytes is some(bytes) { lines.load(edit target, bytes) } else { target.fill(0) }
    prove buffer[..(done + stretch.count) * size] == before + stretch.contents(size)
    done += stretch.count
  }
}

// Sectors of one page that lie in a row in storage, or else are blank.
type Stretch { count: Size, bytes: [u8]? }

spec fn Stretch.contents(self, sector_size: Size) -> [u8] {
  @bytes else repeated_byte(0, @count * sector_size)
}

// Finds the start of what a run held at a moment.
inline fn Archive.first_stretch(self, moment: Size, first: Size, count: Size) -> Stretch {
  proved require @is_complete_at(moment) and count > 0 and first + count <= 1 << 32
  claim 0 < result.count <= count
  claim @timeline.shows(moment, first, result.count, result.contents(@storage.slot_size))

  proof @finds_last_change(moment)
  piece = first_piece(first, count)
  proof blank_sectors(piece.count, @storage.slot_size)
  if piece.skipped == 0 and piece.count < count { @look_ahead(piece.page, moment) }
  match @index.page_at(piece.page, moment) {
    :blank => Stretch { count: piece.count, bytes: none }
    :whole(place) => {
      in_row = if @storage.is_scattered(place) { 1 } else { piece.count }
      Stretch {
        count: in_row,
        bytes: @storage.contents(@storage.slot_in(place, piece.skipped), in_row),
      }
    }
    :split => match @index.sector_at(first, moment) {
      some(slot) => Stretch { count: 1, bytes: @storage.contents(slot) }
      none => Stretch { count: 1, bytes: none }
    }
  }
}

// Prefetches for the pages that follow this one in a run: the bytes of the next, and the history
// that will be searched a little later.
fn Archive.look_ahead(self, page: Size, moment: Size) {
  @index.prefetch_search(page + 3, moment)
  if @index.page_at(page + 1, moment) is :whole(place) { @storage.prefetch_page(place) }
}
