// The simulated storage: a log of slots in memory, each of which holds one version of one sector.
//
// The log is written from start to end, and then goes on in the slots that have been released.
// Nothing is ever moved, so a write costs just one copy of its own bytes.

import ./lines
import ./space { Frame, Slot, Space, frame_slots }

// A page is an aligned run of sectors that fills a frame.
pub const page_sectors = frame_slots

// Where one version of a page is. That's a frame's number, unless no whole frame was free. Numbers
// past the last frame stand for the entries of `scattered`.
pub type PagePlace = u32

const head_start = 512  // The bytes of a frame that are worth prefetching.

// A large list's items begin 64 bytes into a page of memory. The padding lines frames of 4 KiB up
// with those pages, where the processor's prefetching stops. Only speed depends on it.
const large = 1 << 22
const large_padding = 4096 - 64

pub type Storage {
  slot_size: Size,
  frames: Size,
  // The number of unused bytes before the first slot.
  padding: Size,
  bytes: List<u8>,
  space: Space,
  scattered: List<[Slot; page_sectors]> = [],
  // The places whose entries in `scattered` are no longer in use.
  unused_places: List<PagePlace> = [],
}

pub fn Storage.new(slot_size: Size, capacity: Size) -> Storage {
  // Spare capacity gets huge pages, and a list of zeros doesn't. Both take memory only once
  // written.
  var bytes = List<u8>()
  padding = if slot_size * capacity >= large { large_padding } else { 0 }
  bytes.reserve_exact(padding + slot_size * capacity)
  bytes.grow_by(padding, 0)
  Storage { slot_size, frames: capacity / frame_slots, padding, bytes, space: Space.new(capacity) }
}

pub fn Storage.free_slots(self) -> Size { @space.free_slots }

inline fn Storage.start_of(self, slot: Int) -> Int { @padding + slot * @slot_size }

pub fn Storage.add_sector(edit self, contents: [u8]) -> Slot {
  require contents.size == @slot_size

  slot = @space.take_slot()
  @put(slot, contents)
  slot
}

pub fn Storage.add_page(edit self, contents: [u8]) -> PagePlace {
  require contents.size == page_sectors * @slot_size

  frame = @space.take_frame() else return @scatter(contents)
  @put(Int(frame) * frame_slots, contents)
  if @space.next_frame() is some(next) { @prefetch_page(next) }
  frame
}

fn Storage.put(edit self, slot: Size, contents: [u8]) {
  start = @start_of(slot)
  end = start + contents.size
  if start == @bytes.size {
    lines.append(edit @bytes, contents)
  } else {
    @bytes.grow_to(end, 0)
    lines.store(edit @bytes[start..end], contents)
  }
}

fn Storage.scatter(edit self, contents: [u8]) -> PagePlace {
  var slots = [Slot(0); page_sectors]
  for offset in 0..page_sectors {
    slots[offset] = @add_sector(contents.chunk(offset, @slot_size))
  }

  if @unused_places.pop() is some(place) {
    @scattered[place - @frames] = slots
    return place
  }

  @scattered.push(slots)
  PagePlace(@frames + @scattered.size - 1)
}

pub fn Storage.is_scattered(self, place: PagePlace) -> Bool { place >= @frames }

// Returns the slot of one of a page's sectors.
pub inline fn Storage.slot_in(self, place: PagePlace, offset: Size) -> Slot {
  if @is_scattered(place) { return @scattered[place - @frames][offset] }
  Slot(Int(place) * frame_slots + offset)
}

// Ends a page's use of its place, and returns its slots, which are then released one at a time.
pub fn Storage.split_page(edit self, place: PagePlace) -> [Slot; page_sectors] {
  var slots = [Slot(0); page_sectors]
  for offset in 0..page_sectors { slots[offset] = @slot_in(place, offset) }
  if @is_scattered(place) { @unused_places.push(place) }
  slots
}

pub fn Storage.release_sector(edit self, slot: Slot) { @space.release_slot(slot) }

pub fn Storage.release_page(edit self, place: PagePlace) {
  if not @is_scattered(place) { return @space.release_frame(place) }
  for slot in @split_page(place) { @space.release_slot(slot) }
}

// Starts loading a page that's about to be read. The processor fetches the rest by itself.
pub fn Storage.prefetch_page(self, place: PagePlace) {
  start = @start_of(Int(place) * frame_slots)
  if @bytes.slice(start, start + min(frame_slots * @slot_size, head_start)) is some(head) {
    lines.prefetch(head)
  }
}

// Returns the bytes in some slots that are in a row.
pub inline fn Storage.contents(self, first: Slot, count: Size = 1) -> [u8] {
  start = @start_of(first)
  @bytes[start..start + count * @slot_size]
}
