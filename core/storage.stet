// The simulated storage: a log of slots in memory, each of which holds one version of one sector.
//
// The log is written from start to end, and then goes on in the slots that have been released.
// Nothing is ever moved, so a write costs just one copy of its own bytes.

pub type Slot = u32

pub type Storage {
  slot_size: Size,
  pub readonly capacity: Size,
  bytes: List<u8>,
  // The number of slots that the log has reached.
  end: Size = 0,
  released: List<Slot> = [],
}

pub fn Storage.new(slot_size: Size, capacity: Size) -> Storage {
  var bytes = List<u8>()
  bytes.reserve_exact(slot_size * capacity)
  Storage { slot_size, capacity, bytes }
}

pub fn Storage.free_slots(self) -> Int { @capacity - @end + @released.size }

// Stores a version in the next free slot, and returns that slot.
pub fn Storage.append(edit self, contents: [u8]) -> Slot {
  require contents.size == @slot_size

  if @end < @capacity {
    @bytes.extend(contents)
    @end += 1
    return Slot(@end - 1)
  }

  slot = @released.pop() else panic("room is made before a write begins")
  @bytes.chunk(slot, @slot_size).copy_from(contents)
  slot
}

pub fn Storage.release(edit self, slot: Slot) { @released.push(slot) }

pub fn Storage.contents(self, slot: Slot) -> [u8] { @bytes.chunk(slot, @slot_size) }
