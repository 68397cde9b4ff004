// Terms that only the proofs of storage use.
part of storage

// The bytes that come after the padding.
spec fn log_of(bytes: [u8], padding: Size) -> [u8] { bytes[min(padding, bytes.size)..] }

// Whether this many bytes reach to the end of a slot.
spec fn fits(bytes: Int, slot: Int, size: Int) -> Bool {
  opaque
  slot >= 0 and (slot + 1) * size <= bytes
}

spec fn without_all(set: SpecSet<Slot>, slots: [Slot]) -> SpecSet<Slot> {
  claim every slot: Slot { result.has(slot) == (set.has(slot) and not slots.has(slot)) }
  claim if every j, slot in slots {
    set.has(slot) and every i in 0..j { slots[i] != slot }
  } {
    result.size() == set.size() - slots.size
  }

  last = slots.last() else return set
  without_all(set, slots[..slots.size - 1]).without(last)
}

spec fn with_all(set: SpecSet<Slot>, slots: [Slot]) -> SpecSet<Slot> {
  claim every slot: Slot { result.has(slot) == (set.has(slot) or slots.has(slot)) }
  claim if every j, slot in slots {
    not set.has(slot) and every i in 0..j { slots[i] != slot }
  } {
    result.size() == set.size() + slots.size
  }

  last = slots.last() else return set
  with_all(set, slots[..slots.size - 1]).with_key(last)
}

spec fn slots_in(frame: Frame) -> [Slot] {
  require frame < 1 << 29
  claim result.size == frame_slots
    and every offset, slot in result { slot == Int(frame) * frame_slots + offset }
  claim every slot: Slot { result.has(slot) == (slot / frame_slots == frame) }

  range_list(0, frame_slots).map(offset => Slot(Int(frame) * frame_slots + offset))
}
