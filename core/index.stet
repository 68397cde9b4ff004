// Finds the slot that holds a sector's contents, by address first and then by moment.

import ./storage { Slot }

pub data Version { written_at: Size, slot: Slot }

// One sector's versions. The latest is stored inline, so that reading the present follows no
// pointer.
type Chain { latest: Version? = none, older: List<Version> = [] }

pub type Index { chains: List<Chain> }

pub fn Index.new(sectors: Size) -> Index { Index { chains: List.filled(sectors, Chain {}) } }

// Records a sector's newest version.
pub fn Index.add(edit self, sector: Size, written_at: Size, slot: Slot) {
  edit chain = @chains[sector]
  if chain.latest is some(replaced) { chain.older.push(replaced) }
  chain.latest = Version { written_at, slot }
}

// Returns the slot of the last version that was written up to the moment, or none if the sector
// was still blank then.
pub fn Index.find(self, sector: Size, moment: Size) -> Slot? {
  chain = @chains[sector]
  latest = try chain.latest
  if latest.written_at <= moment { return latest.slot }

  count = chain.older.partition_point(version => version.written_at <= moment)
  if count == 0 { none } else { chain.older[count - 1].slot }
}
