// Counts the versions that share each slot. A restore stores nothing, so the version that it makes
// shares the slot of the one that it puts back.

import ./space { Slot }

pub type Shares {
  // This reaches only as far as the last slot that has been shared.
  others: List<u32> = [],
  // The moments of the versions that have each shared slot.
  holders: ProofOnly<SpecMap<Slot, SpecSet<Int>>> = proof_only(SpecMap()),
}
  claim every slot: Slot { @holders_of(slot).size() <= @others_in(slot) + 1 }

spec fn Shares.holders_of(self, slot: Slot) -> SpecSet<Int> { @holders.get(slot) else SpecSet() }

// Whether the version of this moment has been counted among those that share a slot.
pub spec fn Shares.has(self, slot: Slot, made_at: Int) -> Bool { @holders_of(slot).has(made_at) }

pub spec fn Shares.is_same_in(self, slot: Slot, before: Shares) -> Bool {
  @others_in(slot) == before.others_in(slot)
    and every moment: Int { @has(slot, moment) == before.has(slot, moment) }
}

// Whether a slot's other versions are still counted, now that this one has gone.
pub spec fn Shares.has_dropped(self, slot: Slot, made_at: Int, before: Shares) -> Bool {
  @others_in(slot) == max(0, before.others_in(slot) - 1) and every moment: Int {
    if before.has(slot, made_at) and before.has(slot, moment) and moment != made_at {
      @has(slot, moment)
    }
  }
}

// Whether two versions of a slot have been counted, along with any that the first was counted with.
pub spec fn Shares.has_joined(self, slot: Slot, from: Int, now: Int, before: Shares) -> Bool {
  @has(slot, from) and @has(slot, now) and every moment: Int {
    if before.has(slot, from) and before.has(slot, moment) { @has(slot, moment) }
  }
}

// A slot isn't down to its last version while two have it.
pub proof fn Shares.counts_all(self) {
  claim every slot: Slot {
    every a: Int {
      every b: Int {
        if @has(slot, a) and @has(slot, b) and a != b { @others_in(slot) > 0 }
      }
    }
  }
}

pub fn Shares.new() -> Shares {
  claim every slot: Slot { result.others_in(slot) == 0 }

  Shares {}
}

// How many versions have this slot, besides the last one to give it up.
pub fn Shares.others_in(self, slot: Slot) -> Size { @others.get(slot) else 0 }

// Gives the slot of the version that was made at `from` to the one of `now` too.
pub fn Shares.add(edit self, slot: Slot, from: ProofOnly<Size>, now: Size) {
  claim @has_joined(slot, from, now, old self)
  claim every other: Slot { other == slot or @is_same_in(other, old self) }

  spec earlier = if @has(slot, from) { @holders_of(slot) } else { SpecSet<Int>().with_key(from) }
  @holders = proof_only(@holders.with_entry(slot, earlier.with_key(now)))
  @others.grow_to(Int(slot) + 1, 0)
  @others[slot] += 1
}

// Takes a slot from one of its versions, and returns whether that was the last.
pub fn Shares.remove(edit self, slot: Slot, made_at: Size) -> Bool {
  claim result == ((old self).others_in(slot) == 0) and @has_dropped(slot, made_at, old self)
  claim every other: Slot { other == slot or @is_same_in(other, old self) }

  if @others_in(slot) == 0 { return true }
  spec left = if @has(slot, made_at) { @holders_of(slot).without(made_at) } else { SpecSet<Int>() }

  @holders = proof_only(@holders.with_entry(slot, left))
  @others[slot] -= 1
  false
}

// How many slots would be freed if each of these were taken from one of its versions, in turn.
pub spec fn Shares.freed_by(self, slots: [Slot]) -> Int {
  claim result >= 0

  last = slots.last() else return 0
  front = slots[..slots.size - 1]
  @freed_by(front) + Int(front.count_of(last) >= @others_in(last))
}

// Whether the counts are what that would leave.
pub spec fn Shares.is_after(self, slots: [Slot], before: Shares) -> Bool {
  every slot: Slot {
    @others_in(slot) == max(0, before.others_in(slot) - slots.count_of(slot))
  }
}

pub proof fn Shares.frees_in_turn(self, front: [Slot], after: Shares, back: [Slot]) {
  require after.is_after(front, self)
  claim @freed_by(front + back) == @freed_by(front) + after.freed_by(back)

  if back.size > 0 { @frees_in_turn(front, after, back[..back.size - 1]) }
}

pub proof fn Shares.frees_each(self, slots: [Slot]) {
  require every slot: Slot { @others_in(slot) == 0 }
  claim @freed_by(slots) == slots.size

  if slots.size > 0 { @frees_each(slots[..slots.size - 1]) }
}

// Works out what a series of `Shares.remove` calls would return, and changes nothing. Thinning has
// to know that it can free enough before it frees any.
pub type Tally {
  // How many other versions each shared slot would have left. This stays right when versions that
  // have been counted are really removed, so a forecast can go on with the same tally.
  left: Map<Slot, Size> = Map(),
  pub readonly slots: ProofOnly<List<Slot>> = proof_only([]),
}

pub spec fn Tally.is_for(self, shares: Shares) -> Bool {
  every slot: Slot {
    (@left.get(slot) else shares.others_in(slot))
      == max(0, shares.others_in(slot) - @slots.count_of(slot))
  }
}

pub fn Tally.new() -> Tally { Tally {} }

// Returns whether the slot would be freed.
pub fn Tally.remove(edit self, slot: Slot, shares: Shares) -> Bool {
  claim @slots == old @slots + [slot]
  claim if (old self).is_for(shares) {
    @is_for(shares) and shares.freed_by(@slots) == shares.freed_by(old @slots) + Int(result)
  }

  @slots = proof_only(@slots + [slot])
  left = @left.get(slot) else shares.others_in(slot)
  if left == 0 { return true }
  @left[slot] = left - 1
  false
}
