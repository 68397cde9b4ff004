// Finds the slot that holds a sector's contents, by address first and then by moment.

import ./space { Slot }

// `number` counts the writes to this sector, from 1. A version that has been removed has no slot.
pub data Version { written_at: Size, number: Size, slot: Slot? }

// A version that a later write has replaced. It shows in the moments `written_at..replaced_at`.
pub data Retired { sector: Size, written_at: Size, replaced_at: Size }

pub spec fn Retired.shows_at(self, moment: Size) -> Bool { @written_at <= moment < @replaced_at }

// One sector's versions. The latest is stored inline, so that reading the present follows no
// pointer.
//
// Removed versions stay in `older` until they make up half of it. Closing each gap at once would
// make every write to a busy sector as slow as its history is long.
type Chain { latest: Version? = none, older: List<Version> = [], removed: Size = 0 }

pub type Index { chains: List<Chain> }

pub fn Index.new(sectors: Size) -> Index { Index { chains: List.filled(sectors, Chain {}) } }

// Records a sector's newest version, and returns the one that it replaces.
pub fn Index.add(edit self, sector: Size, written_at: Size, slot: Slot) -> Retired? {
  edit chain = @chains[sector]
  previous = chain.latest.take()
  chain.latest = Version { written_at, number: (previous?.number else 0) + 1, slot }
  replaced = try previous
  chain.older.push(replaced)
  Retired { sector, written_at: replaced.written_at, replaced_at: written_at }
}

// Returns the slot of the last version that was written up to the moment, or none if the sector
// was still blank then. The moment has to be one whose versions are all still here.
pub fn Index.find(self, sector: Size, moment: Size) -> Slot? {
  chain = @chains[sector]
  latest = try chain.latest
  version = if latest.written_at <= moment {
    latest
  } else {
    chain.older[try chain.position(moment)]
  }

  version.slot else panic("a retained moment's versions are never removed")
}

// Lists a sector's versions that haven't been removed, oldest first.
pub fn Index.versions(self, sector: Size) -> List<Version> {
  chain = @chains[sector]
  var versions = chain.older.filter(version => version.slot is not none)
  if chain.latest is some(latest) { versions.push(latest) }
  versions
}

// Forgets a version, and returns the slot that it was in.
pub fn Index.remove(edit self, version: Retired) -> Slot {
  edit chain = @chains[version.sector]
  at = chain.position(version.written_at) else panic("a retired version is in its sector's chain")
  slot = chain.older[at].slot.take() else panic("a version is removed only once")
  chain.removed += 1
  if chain.removed * 2 >= chain.older.size { chain.compact() }
  slot
}

// Returns where `older` has the last version that was written up to the moment.
fn Chain.position(self, moment: Size) -> Size? {
  Size.of(@older.partition_point(version => version.written_at <= moment) - 1)
}

// This makes a new list, so that a sector that was once busy gives its memory back.
fn Chain.compact(edit self) {
  @older = @older.filter(version => version.slot is not none)
  @removed = 0
}
