// The simulated storage: a log of slots in memory, each of which holds one version of one sector.
//
// The log is written from start to end, and then goes on in the slots that have been released.
// Nothing is ever moved, so a write costs just one copy of its own bytes.

part proofs/storage

import ./lines
import ./sectors { sector_in }
import ./space { Frame, Slot, Space, frame_slots }

// A page is an aligned run of sectors that fills a frame.
pub const page_sectors = frame_slots

// Where one version of a page is. That's a frame's number, unless no whole frame was free. Numbers
// past the last frame stand for the entries of `scattered`.
pub type PagePlace = u32

pub type Offset = Int where 0 <= it < page_sectors

// Where one version of a sector is: in a slot of its own, in a page, or nowhere if it's blank.
pub spec type Location = slot(Slot) | page(PagePlace, Offset) | blank

const head_start = 512  // The bytes of a frame that are worth prefetching.

// A large list's items begin 64 bytes into a page of memory. The padding lines frames of 4 KiB up
// with those pages, where the processor's prefetching stops. Only speed depends on it.
const large = 1 << 22
const large_padding = 4096 - 64

pub type Storage {
  pub readonly slot_size: Size,
  frames: Size,
  // The number of unused bytes before the first slot.
  padding: Size,
  bytes: List<u8>,
  space: Space,
  scattered: List<[Slot; page_sectors]> = [],
  // The places whose entries in `scattered` are no longer in use.
  unused_places: List<PagePlace> = [],
  // The slots that have been filled, and not released since.
  used: ProofOnly<SpecSet<Slot>> = proof_only(SpecSet()),
  // The places whose entries in `scattered` are in use.
  listed: ProofOnly<SpecSet<PagePlace>> = proof_only(SpecSet()),
}
  claim @frames == @space.capacity / frame_slots
  // The log never outgrows its space.
  claim @padding <= large_padding
    and @padding <= @bytes.size <= @padding + @space.capacity * @slot_size
  // No slot that's in use could be handed out.
  claim every slot: Slot {
    if @used.has(slot) { @space.is_taken(slot) and @is_written(slot) }
  }
  // Every slot is either free or in use.
  claim @space.free_slots + @used.size() == @space.capacity
  claim every place: PagePlace {
    if @listed.has(place) { @frames <= place < @frames + @scattered.size }
  }
  claim every j, place in @unused_places {
    @frames <= place < @frames + @scattered.size
      and not @listed.has(place)
      and every i in 0..j { @unused_places[i] != place }
  }
  claim every method {
    @slot_size == old @slot_size and @capacity() == (old self).capacity()
  }

// The bytes in a slot, or none if it isn't in use.
pub spec fn Storage.holding(self, slot: Slot) -> [u8]? {
  if @used.has(slot) { @in_slot(slot) } else { none }
}

pub spec fn Storage.capacity(self) -> Int { @space.capacity }

// The slot that a location stands for. A blank has none, and nor does a scattered page that's gone.
pub spec fn Storage.slot_of(self, at: Location) -> Slot? {
  match at {
    :blank => none
    :slot(slot) => slot
    :page(place, offset) => {
      if place < @frames {
        Slot.of(Int(place) * frame_slots + offset)
      } else if @listed.has(place) and @scattered.get(place - @frames) is some(slots) {
        slots[offset]
      } else {
        none
      }
    }
  }
}

// Whether each location stands for the slot that it did, apart from those in one scattered page.
pub spec fn Storage.has_same_places(self, before: Storage, but: PagePlace?) -> Bool {
  @frames == before.frames and every at: Location {
    at is :page(place, _) and place == but and place >= @frames
      or @slot_of(at) == before.slot_of(at)
  }
}

// Whether each of a page's sectors is in a slot of its own, which is in use.
pub spec fn Storage.has_page(self, place: PagePlace) -> Bool {
  every offset: Offset {
    @slot_of(:page(place, offset)) is some(slot)
      and @holding(slot) is not none
      and every other: Offset { other == offset or @slot_of(:page(place, other)) != slot }
  }
}

pub spec fn Storage.is_in_page(self, slot: Slot, place: PagePlace) -> Bool {
  any offset: Offset { @slot_of(:page(place, offset)) == slot }
}

pub spec fn Storage.in_slot(self, slot: Int) -> [u8] {
  sector_in(log_of(@bytes, @padding), slot, @slot_size)
}

pub spec fn Storage.is_written(self, slot: Int) -> Bool {
  fits(log_of(@bytes, @padding).size, slot, @slot_size)
}

pub fn Storage.new(slot_size: Size, capacity: Size) -> Storage {
  proved require capacity <= 1 << 32
  claim result.slot_size == slot_size
    and result.free_slots() == capacity
    and result.capacity() == capacity
  claim every slot: Slot { result.holding(slot) is none }

  // Spare capacity gets huge pages, and a list of zeros doesn't. Both take memory only once
  // written.
  var bytes = List<u8>()
  padding = if slot_size * capacity >= large { large_padding } else { 0 }
  bytes.reserve_exact(padding + slot_size * capacity)
  bytes.grow_by(padding, 0)
  Storage { slot_size, frames: capacity / frame_slots, padding, bytes, space: Space.new(capacity) }
}

pub fn Storage.free_slots(self) -> Size { @space.free_slots }

inline fn Storage.start_of(self, slot: Int) -> Int { @padding + slot * @slot_size }

pub fn Storage.add_sector(edit self, contents: [u8]) -> Slot {
  require contents.size == @slot_size
  proved require @free_slots() > 0
  claim @free_slots() == (old self).free_slots() - 1
  claim (old self).holding(result) is none and @holding(result) == contents
  claim every slot: Slot { slot == result or @holding(slot) == (old self).holding(slot) }
  claim @has_same_places(old self, none)

  slot = @space.take_slot()
  put(edit @bytes, @padding, @slot_size, slot, 1, contents)
  @used = proof_only(@used.with_key(slot))
  slot
}

pub fn Storage.add_page(edit self, contents: [u8]) -> PagePlace {
  require contents.size == page_sectors * @slot_size
  proved require @free_slots() >= page_sectors
  claim @has_added_page(old self, result, contents)

  frame = @space.take_frame() else return @scatter(contents)
  put(edit @bytes, @padding, @slot_size, Int(frame) * frame_slots, frame_slots, contents)
  @used = proof_only(with_all(@used, slots_in(frame)))
  if @space.next_frame() is some(next) { @prefetch_page(next) }
  frame
}

// Whether a page was stored in a place that wasn't in use, and nothing else has changed.
pub spec fn Storage.has_added_page(
  self,
  before: Storage,
  place: PagePlace,
  contents: [u8],
) -> Bool {
  @free_slots() == before.free_slots() - page_sectors
    and @has_page(place)
    and @has_same_places(before, place)
    and (every offset: Offset {
      @slot_of(:page(place, offset)) is some(slot)
        and before.holding(slot) is none
        and @holding(slot) == sector_in(contents, offset, @slot_size)
        and (place < @frames or before.slot_of(:page(place, offset)) is none)
    })
    and every slot: Slot {
      @is_in_page(slot, place) or @holding(slot) == before.holding(slot)
    }
}

// Writes `count` slots in a row.
fn put(edit bytes: List<u8>, padding: Size, size: Size, first: Size, count: Size, contents: [u8]) {
  spec before = log_of(old bytes, padding)
  proved require padding <= bytes.size and contents.size == count * size
  claim bytes.size == max((old bytes).size, padding + (first + count) * size)
  claim every slot in first..first + count {
    fits(log_of(bytes, padding).size, slot, size)
      and sector_in(log_of(bytes, padding), slot, size) == sector_in(contents, slot - first, size)
  }

  claim every slot: Int {
    if fits(before.size, slot, size) and not first <= slot < first + count {
      fits(log_of(bytes, padding).size, slot, size)
        and sector_in(log_of(bytes, padding), slot, size) == sector_in(before, slot, size)
    }
  }

  start = padding + first * size
  end = start + contents.size
  if start == bytes.size {
    lines.append(edit bytes, contents)
  } else {
    bytes.grow_to(end, 0)
    lines.store(edit bytes[start..end], contents)
  }
}

fn Storage.scatter(edit self, contents: [u8]) -> PagePlace {
  proved require contents.size == page_sectors * @slot_size and @free_slots() >= page_sectors
  claim @has_added_page(old self, result, contents)

  var slots = [Slot(0); page_sectors]
  for offset in 0..page_sectors {
    invariant @free_slots() == (old self).free_slots() - offset
    invariant every j in 0..offset {
      (old self).holding(slots[j]) is none
        and @holding(slots[j]) == sector_in(contents, j, @slot_size)
        and every i in 0..j { slots[i] != slots[j] }
    }

    invariant @has_same_places(old self, none) and every slot: Slot {
      slots[..offset].has(slot) or @holding(slot) == (old self).holding(slot)
    }

    slots[offset] = @add_sector(contents.chunk(offset, @slot_size))
  }

  place = @unused_places.pop() else PagePlace(@frames + @scattered.size)
  @scattered.grow_to(place - @frames + 1, slots)
  @scattered[place - @frames] = slots
  @listed = proof_only(@listed.with_key(place))
  prove every offset: Offset { @slot_of(:page(place, offset)) == slots[offset] }
  place
}

pub fn Storage.is_scattered(self, place: PagePlace) -> Bool { place >= @frames }

// Returns the slot of one of a page's sectors.
pub inline fn Storage.slot_in(self, place: PagePlace, offset: Size) -> Slot {
  claim if offset < page_sectors and @slot_of(:page(place, offset)) is some(slot) { result == slot }

  if @is_scattered(place) { return @scattered[place - @frames][offset] }
  Slot(Int(place) * frame_slots + offset)
}

// Ends a page's use of its place, and returns its slots, which are then released one at a time.
pub fn Storage.split_page(edit self, place: PagePlace) -> [Slot; page_sectors] {
  proved require @has_page(place)
  claim @free_slots() == (old self).free_slots() and @has_same_places(old self, place)
  claim every offset: Offset { (old self).slot_of(:page(place, offset)) == result[offset] }
  claim every slot: Slot { @holding(slot) == (old self).holding(slot) }

  var slots = [Slot(0); page_sectors]
  for offset in 0..page_sectors { slots[offset] = @slot_in(place, offset) }

  if @is_scattered(place) { @unused_places.push(place) }
  @listed = proof_only(@listed.without(place))
  slots
}

pub fn Storage.release_sector(edit self, slot: Slot) {
  proved require @holding(slot) is not none
  claim @free_slots() == (old self).free_slots() + 1 and @has_same_places(old self, none)
  claim every each: Slot {
    @holding(each) == if each == slot { none } else { (old self).holding(each) }
  }

  @space.release_slot(slot)
  @used = proof_only(@used.without(slot))
}

pub fn Storage.release_page(edit self, place: PagePlace) {
  proved require @has_page(place)
  claim @free_slots() == (old self).free_slots() + page_sectors
    and @has_same_places(old self, place)
  claim every slot: Slot {
    @holding(slot)
      == if (old self).is_in_page(slot, place) { none } else { (old self).holding(slot) }
  }

  if @is_scattered(place) {
    slots = @split_page(place)
    for offset, slot in slots {
      invariant every each: Slot {
        @holding(each) == if slots[..offset].has(each) { none } else { (old self).holding(each) }
      }

      @release_sector(slot)
    }
  } else {
    prove every offset in 0..page_sectors {
      @slot_of(:page(place, offset)) == slots_in(place)[offset]
    }

    @space.release_frame(place)
    @used = proof_only(without_all(@used, slots_in(place)))
  }
}

// Starts loading a page that's about to be read. The processor fetches the rest by itself.
pub fn Storage.prefetch_page(self, place: PagePlace) {
  start = @start_of(Int(place) * frame_slots)
  if @bytes.slice(start, start + min(frame_slots * @slot_size, head_start)) is some(head) {
    lines.prefetch(head)
  }
}

// Returns the bytes in some slots that are in a row.
pub inline fn Storage.contents(self, first: Slot, count: Size = 1) -> [u8] {
  claim result.size == count * @slot_size
  claim every offset in 0..count {
    sector_in(result, offset, @slot_size) == @in_slot(first + offset)
  }

  start = @start_of(first)
  @bytes[start..start + count * @slot_size]
}
