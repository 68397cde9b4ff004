// The versions of one page or one sector, in time order.

// Up to this many versions are searched in a line, and a gap among them is closed at once.
const few = 16

// `number` counts the writes, from 1. `place` is a page's place in storage, or a sector's slot.
pub data Version {
  written_at: Size = 0,
  number: Size = 0,
  place: u32 = 0,
  is_removed: Bool = false,
}

// The latest version is stored inline, so that reading the present follows no pointer. Its number
// is 0 until there has been a write.
//
// In a long chain, removed versions stay in `older` until they make up half of it. Closing each gap
// at once would make every write to a busy sector as slow as its history is long.
pub type Chain {
  pub readonly latest: Version = Version {},
  older: List<Version> = [],
  removed: Size = 0,
}

pub fn Chain.new(latest: Version = Version {}) -> Chain { Chain { latest } }

// Adds the newest version, and returns when the one that it replaces was written.
pub fn Chain.add(edit self, written_at: Size, place: u32) -> Size? {
  replaced = @latest
  @latest = Version { written_at, number: replaced.number + 1, place }
  if replaced.number == 0 { return none }
  @older.push(replaced)
  replaced.written_at
}

// Returns the place of the last version that was written up to the moment, or none if there was no
// write yet. The moment has to be one whose versions are all still here.
pub fn Chain.find(self, moment: Size) -> u32? {
  version = if @latest.written_at <= moment { @latest } else { @older[try @position(moment)] }
  if version.is_removed { panic("a retained moment's versions are never removed") }
  if version.number > 0 { version.place } else { none }
}

// Forgets a version that has been replaced, and returns its place.
pub fn Chain.remove(edit self, written_at: Size) -> u32 {
  at = @position(written_at) else panic("a retired version is in its chain")
  version = @older[at]
  if version.is_removed or version.written_at != written_at {
    panic("a version is removed only once")
  }

  if @older.size <= few and @removed == 0 {
    @older.remove(at)
    if @older.is_empty() { @older = [] }
  } else {
    @older[at].is_removed = true
    @removed += 1
    if @removed * 2 >= @older.size { @compact() }
  }

  version.place
}

// Appends the replaced versions that haven't been removed, oldest first.
pub fn Chain.list_older(self, edit versions: List<Version>) {
  for version in @older {
    if not version.is_removed { versions.push(version) }
  }
}

pub fn Chain.prefetch_older(self) {
  for at in 0..min(@older.size, few) by 2 { @older.prefetch(at) }
}

pub fn Chain.prefetch_end(self) { @older.prefetch(@older.size) }

// Returns where `older` has the last version that was written up to the moment.
fn Chain.position(self, moment: Size) -> Size? {
  // A count's loads don't wait for each other, as a binary search's do.
  written = if @older.size <= few {
    @older.count(version => version.written_at <= moment)
  } else {
    @older.partition_point(version => version.written_at <= moment)
  }

  Size.of(written - 1)
}

// This makes a new list, so that a sector that was once busy gives its memory back.
fn Chain.compact(edit self) {
  @older = @older.filter(version => not version.is_removed)
  @removed = 0
}
