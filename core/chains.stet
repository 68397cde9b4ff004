// Chains of versions in time order, one for each page or sector.
//
// Most chains are short, so their older versions share one list, in blocks whose sizes are powers
// of two. A list for each would take more memory, and miss in the TLB at nearly every use.

const max_block = 32
const block_sizes = 6  // They are 1, 2, 4 and so on up to `max_block`.

// Up to this many versions are searched in a line.
const few = 16

// `number` counts the writes, from 1. `place` is a page's place in storage, or a sector's slot.
pub data Version {
  written_at: Size = 0,
  number: Size = 0,
  place: u32 = 0,
  is_removed: Bool = false,
}

// The first three fields are the latest version, whose number is 0 until there has been a write.
// The older ones are `blocks[start..start + size]`, or `long[start]` if the chain is long. This is
// laid out to fill half of a cache line.
type Chain {
  written_at: Size = 0,
  number: Size = 0,
  place: u32 = 0,
  size: u8 = 0,
  block_size: u8 = 0,
  is_long: Bool = false,
  is_split: Bool = false,
  start: Size = 0,
}

// Removed versions stay in a long chain until they make up half of it. Closing each gap at once
// would make every write to a busy sector as slow as its history is long.
type LongChain { older: List<Version> = [], removed: Size = 0 }

pub type Chains {
  chains: List<Chain>,
  blocks: List<Version> = [],
  // The starts of the blocks that aren't in use, for each size.
  free_blocks: List<List<Size>> = List.filled(block_sizes, []),
  long: List<LongChain> = [],
  free_long: List<Size> = [],
}

// Makes chains that will mostly be used. `room` is how many older versions to reserve memory for.
pub fn Chains.dense(count: Size, room: Size) -> Chains {
  // Reserved memory gets huge pages, and a list that's made of zeros doesn't.
  var chains = List<Chain>(), blocks = List<Version>()
  chains.reserve_exact(count)
  for _ in 0..count { chains.push(Chain {}) }
  blocks.reserve_exact(room)
  Chains { chains, blocks }
}

// Makes chains that take memory only where they are used, since a blank chain is all zeros.
pub fn Chains.sparse(count: Size) -> Chains { Chains { chains: List.filled(count, Chain {}) } }

pub fn Chains.count(self) -> Size { @chains.size }

// Starts a blank chain from a version that another chain had.
pub fn Chains.inherit(edit self, id: Size, latest: Version) {
  @chains[id] = Chain { written_at: latest.written_at, number: latest.number, place: latest.place }
}

pub inline fn Chains.latest(self, id: Size) -> Version {
  Chain { written_at, number, place, .. } = @chains[id]
  Version { written_at, number, place }
}

// Ends a chain, whose latest version lives on in the ones that inherit it.
pub fn Chains.split(edit self, id: Size) { @chains[id].is_split = true }

pub inline fn Chains.is_split(self, id: Size) -> Bool { @chains[id].is_split }

// Returns the versions that have been replaced, oldest first. Some may be marked as removed.
pub inline fn Chains.older(self, id: Size) -> [Version] {
  Chain { start, size, is_long, .. } = @chains[id]
  if is_long { @long[start].older } else { @blocks[start..start + size] }
}

// Adds a chain's newest version, and returns when the one that it replaces was written.
pub fn Chains.add(edit self, id: Size, written_at: Size, place: u32) -> Size? {
  replaced = @latest(id)
  @chains[id] = Chain { ..@chains[id], written_at, number: replaced.number + 1, place }
  if replaced.number == 0 { return none }

  if not @chains[id].is_long and @chains[id].size == @chains[id].block_size { @grow(id) }
  edit chain = @chains[id]
  if chain.is_long {
    @long[chain.start].older.push(replaced)
  } else {
    @blocks[chain.start + chain.size] = replaced
    chain.size += 1
  }

  replaced.written_at
}

// Returns the place of the last version that was written up to the moment, or none if there was no
// write yet. The moment has to be one whose versions are all still here.
pub inline fn Chains.find(self, id: Size, moment: Size) -> u32? {
  latest = @latest(id)
  if latest.written_at <= moment {
    return if latest.number > 0 { latest.place } else { none }
  }

  older = @older(id)
  version = older[try position(older, moment)]
  if version.is_removed { panic("a retained moment's versions are never removed") }
  version.place
}

// Forgets a version that has been replaced, and returns its place.
pub fn Chains.remove(edit self, id: Size, written_at: Size) -> u32 {
  at = position(@older(id), written_at) else panic("a retired version is in its chain")
  version = @older(id)[at]
  if version.is_removed or version.written_at != written_at {
    panic("a version is removed only once")
  }

  Chain { start, size, block_size, is_long, .. } = @chains[id]
  if is_long {
    @remove_from_long(id, at)
  } else {
    @blocks.copy_items(start + at + 1, start + at, Int(size) - at - 1)
    @chains[id].size -= 1
    if size - 1 == block_size / 4 { @move_block(id, (size - 1) * 2) }
  }

  version.place
}

fn Chains.remove_from_long(edit self, id: Size, at: Size) {
  start = @chains[id].start
  edit long = @long[start]
  long.older[at].is_removed = true
  long.removed += 1
  if long.removed * 2 < long.older.size { return }

  // This makes a new list, so that a sector that was once busy gives its memory back.
  long = LongChain { older: long.older.filter(version => not version.is_removed) }
  if long.older.size > max_block { return }

  older = long.older.take()
  @free_long.push(start)
  block = @take_block(max_block)
  @blocks[block..block + older.size].copy_from(older)
  @chains[id] = Chain {
    ..@chains[id],
    start: block,
    size: u8(older.size),
    block_size: max_block,
    is_long: false,
  }
}

// Makes room in a chain whose block is full.
fn Chains.grow(edit self, id: Size) {
  size = @chains[id].size
  if size < max_block { return @move_block(id, max(1, size * 2)) }

  long = LongChain { older: @older(id) }
  @chains[id].size = 0
  @move_block(id, 0)
  start = @free_long.pop() else @long.size
  @long.grow_to(start + 1, LongChain {})
  @long[start] = long
  @chains[id] = Chain { ..@chains[id], start, is_long: true }
}

// Moves a short chain to a block of another size. An empty chain needs none, which is size 0.
fn Chains.move_block(edit self, id: Size, block_size: u8) {
  chain = @chains[id]
  start = if block_size > 0 { @take_block(block_size) } else { 0 }
  @blocks.copy_items(chain.start, start, chain.size)
  if chain.block_size > 0 {
    @free_blocks[chain.block_size.trailing_zeros()].push(chain.start)
  }

  @chains[id] = Chain { ..chain, start, block_size }
}

fn Chains.take_block(edit self, block_size: u8) -> Size {
  require block_size.is_power_of_two()

  if @free_blocks[block_size.trailing_zeros()].pop() is some(start) { return start }
  @blocks.grow_by(block_size, Version {})
  @blocks.size - block_size
}

// Returns where the last version is that was written up to the moment.
inline fn position(versions: [Version], moment: Size) -> Size? {
  // A count's loads don't wait for each other, as a binary search's do.
  written = if versions.size <= few {
    versions.count(version => version.written_at <= moment)
  } else {
    versions.partition_point(version => version.written_at <= moment)
  }

  Size.of(written - 1)
}

// The id may be out of range.
pub fn Chains.prefetch(self, id: Int) { @chains.prefetch(id) }

// Starts loading what `find` and `remove` will search.
pub fn Chains.prefetch_older(self, id: Size) {
  older = @older(id).first_items(max_block)
  for at in 0..older.size by 2 { older.prefetch(at) }
}

// Starts loading where `add` will put the version that it replaces.
pub fn Chains.prefetch_end(self, id: Size) {
  @blocks.prefetch(@chains[id].start + @chains[id].size)
}
