// The simulated storage: a log of slots in memory, each of which holds one version of one sector.

pub type Slot = u32

pub type Storage {
  pub readonly slot_size: Size,
  pub readonly capacity: Size,
  bytes: List<u8>,
  // The number of slots that the log has reached.
  end: Size = 0,
}

pub fn Storage.new(slot_size: Size, capacity: Size) -> Storage {
  var bytes = List<u8>()
  bytes.reserve_exact(slot_size * capacity)
  Storage { slot_size, capacity, bytes }
}

pub fn Storage.free_slots(self) -> Int { @capacity - @end }

// Stores a version in the next free slot, and returns that slot.
pub fn Storage.append(edit self, contents: [u8]) -> Slot {
  require contents.size == @slot_size, @free_slots() > 0

  @bytes.extend(contents)
  @end += 1
  Slot(@end - 1)
}

pub fn Storage.contents(self, slot: Slot) -> [u8] {
  start = Int(slot) * @slot_size
  @bytes[start..start + @slot_size]
}
