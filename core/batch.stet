// The versions that thinning has taken from the queues, and has yet to give up or put back. A write
// has to know that they free enough before any of them goes.

import ./index { Retired }
import ./pins { Pins }
import ./queues { Queues }

// Versions are given up this many at a time, if there are enough, so that the cache misses of
// removing them overlap.
pub const batch_size = 256

// A version that a pinned moment still needs. `after` counts the unneeded ones that came before it.
type Held { version: Retired, holder: Size, after: Size }

pub type Batch { pub readonly unneeded: List<Retired> = [], held: List<Held> = [] }

pub spec fn Batch.has(self, version: Retired) -> Bool {
  @unneeded.has(version) or any held in @held { held.version == version }
}

pub fn Batch.new() -> Batch { Batch {} }

pub fn Batch.size(self) -> Size { @unneeded.size + @held.size }

// Empties the batch, and keeps its memory for the next.
pub fn Batch.clear(edit self) {
  @unneeded.clear()
  @held.clear()
}

// Adds a version, and returns whether no pin needs it.
pub inline fn Batch.add(edit self, version: Retired, pins: Pins) -> ignorable Bool {
  claim result == not pins.needs(version)
  claim @unneeded == if result { old @unneeded + [version] } else { old @unneeded }
  claim every each: Retired { @has(each) == ((old self).has(each) or each == version) }

  if pins.holder(version) is some(holder) {
    @held.push(Held { version, holder, after: @unneeded.size })
    return false
  }

  @unneeded.push(version)
  true
}

// Sets each version that a pin needs aside with that pin.
pub fn Batch.park_held(self, edit pins: Pins) {
  claim every moment: Size { pins.holders(moment) == (old pins).holders(moment) }
  claim every version: Retired {
    if pins.has_parked(version) { (old pins).has_parked(version) or @has(version) }
  }

  for held in @held { pins.park(held.holder, held.version) }
}

// Returns the versions to their queues, last first, so that those are just as they were.
pub fn Batch.put_back(self, edit queues: Queues) {
  claim every version: Retired {
    if queues.has(version) { (old queues).has(version) or @has(version) }
  }

  var end = @unneeded.size
  for held in reverse @held {
    while end > held.after {
      end -= 1
      queues.push_front(@unneeded[end])
    }

    queues.push_front(held.version)
  }

  for version in reverse @unneeded[..end] { queues.push_front(version) }
}
