// Counts the versions that share each slot. A restore stores nothing, so the version that it makes
// shares the slot of the one that it puts back.

import ./space { Slot }

// `others` reaches only as far as the last slot that has been shared.
pub type Shares { others: List<u32> = [] }

pub fn Shares.new() -> Shares { Shares {} }

// How many versions have this slot, besides the last one to give it up.
pub fn Shares.others_in(self, slot: Slot) -> Size { @others.get(slot) else 0 }

// Gives a slot that's in use to one more version.
pub fn Shares.add(edit self, slot: Slot) {
  @others.grow_to(Int(slot) + 1, 0)
  @others[slot] += 1
}

// Takes a slot from one of its versions, and returns whether that was the last.
pub fn Shares.remove(edit self, slot: Slot) -> Bool {
  if @others_in(slot) == 0 { return true }
  @others[slot] -= 1
  false
}
