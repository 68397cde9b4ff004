// Chains of versions in time order, one for each page or sector.
//
// Most chains are short, so their older versions share one list, in blocks whose sizes are powers
// of two. A list for each would take more memory, and miss in the TLB at nearly every use.

part proofs/chains

const max_block = 32
const block_sizes = 6  // They are 1, 2, 4 and so on up to `max_block`.

// Up to this many versions are searched in a line.
const few = 16

// What a write or a restore gave to a page or a sector. `number` counts those changes, from 1.
// `place` is a page's place in storage, or a sector's slot. A blank version makes its sectors
// unwritten again, and has no place.
pub data Version {
  made_at: Size = 0,
  number: Size = 0,
  place: u32 = 0,
  is_blank: Bool = false,
  is_removed: Bool = false,
}

pub inline fn Version.stored(self) -> u32? {
  if @is_blank { none } else { @place }
}

// Where a version is stored, which is nowhere if it's blank.
pub spec data Place { stored: u32? }

// What a chain's latest version is. A split chain has handed it on to the ones that inherit it.
pub type Head = stored | blank | split

// The first four fields are the latest version, whose number is 0 until there has been one.
// The older ones are `blocks[start..start + size]`, or `long[start]` if the chain is long. This is
// laid out to fill half of a cache line.
type Chain {
  made_at: Size = 0,
  number: Size = 0,
  place: u32 = 0,
  head: Head = :stored,
  size: u8 = 0,
  block_size: u8 = 0,
  is_long: Bool = false,
  start: Size = 0,
}

// Removed versions stay in a long chain until they make up half of it. Closing each gap at once
// would make every write to a busy sector as slow as its history is long.
type LongChain { older: List<Version> = [], removed: Size = 0 }

pub type Chains {
  chains: List<Chain>,
  blocks: List<Version> = [],
  // The starts of the blocks that aren't in use, for each size.
  free_blocks: List<List<Size>> = List.filled(block_sizes, []),
  long: List<LongChain> = [],
  free_long: List<Size> = [],
}
  claim @free_blocks.size == block_sizes
  claim every chain in @chains { chain.is_sound(@blocks.size, @long.size) }
  // No two chains share a block or a long list, and none has one that's free.
  claim every a, first in @chains {
    every b, second in @chains { a == b or first.is_apart_from(second) }
  }
  claim every class, starts in @free_blocks {
    every start in starts {
      start + size_of(class) <= @blocks.size and every chain in @chains {
        are_apart(start, size_of(class), chain.start, chain.block_size)
      }
    }
  }
  claim every start in @free_long {
    start < @long.size and every chain in @chains { not chain.is_long or chain.start != start }
  }
  // Nothing is free twice over.
  claim every a, firsts in @free_blocks {
    every b, seconds in @free_blocks {
      every i, first in firsts {
        every j, second in seconds {
          a == b and i == j or are_apart(first, size_of(a), second, size_of(b))
        }
      }
    }
  }
  claim every j, start in @free_long {
    every i in 0..j { @free_long[i] != start }
  }
  // Each chain is in time order.
  claim every id, chain in @chains {
    every j, version in @replaced(id) {
      0 < version.made_at < chain.made_at
        and every i in 0..j { @replaced(id)[i].made_at < version.made_at }
    }
  }
  claim every method { @count() == (old self).count() }

// The place of the version that was made at exactly this moment, if the chain has it.
pub spec fn Chains.place(self, id: Int, made_at: Int) -> Place? {
  chain = try @chains.get(id)
  if made_at == chain.made_at and chain.number > 0 {
    Place { stored: if chain.head is :blank { none } else { some(chain.place) } }
  } else {
    place_in(@replaced(id), made_at)
  }
}

// When the latest version was made, or 0 if there's none.
pub spec fn Chains.last_change(self, id: Int) -> Int { @chains.get(id)?.made_at else 0 }

pub spec fn Chains.is_split(self, id: Int) -> Bool { @chains.get(id)?.head == :split }

// No version is later than the latest, and that one is always there.
pub proof fn Chains.ends_at_last_change(self, id: Int) {
  claim every made_at: Int {
    if @place(id, made_at) is not none { 0 < made_at <= @last_change(id) }
  }

  claim @last_change(id) == 0 or @place(id, @last_change(id)) is not none
}

// Makes chains that will mostly be used. `room` is how many older versions to reserve memory for.
pub fn Chains.dense(count: Size, room: Size) -> Chains {
  claim result.count() == count and result.is_blank()

  // Reserved memory gets huge pages, and a list that's made of zeros doesn't.
  var chains = List<Chain>(), blocks = List<Version>()
  chains.reserve_exact(count)
  for _ in 0..count { chains.push(Chain {}) }
  blocks.reserve_exact(room)
  Chains { chains, blocks }
}

// Makes chains that take memory only where they are used, since a blank chain is all zeros.
pub fn Chains.sparse(count: Size) -> Chains {
  claim result.count() == count and result.is_blank()

  Chains { chains: List.filled(count, Chain {}) }
}

pub spec fn Chains.is_blank(self) -> Bool {
  every id: Int { @last_change(id) == 0 and not @is_split(id) }
}

pub fn Chains.count(self) -> Size { @chains.size }

// Starts a blank chain from a version that another chain had.
pub fn Chains.inherit(edit self, id: Size, latest: Version) {
  proved require (latest.number == 0) == (latest.made_at == 0)
  claim @differs_only_in(id, old self) and @last_change(id) == latest.made_at
  claim not @is_split(id)
  claim every moment: Int {
    @place(id, moment)
      == if moment == latest.made_at and moment > 0 {
        some(Place { stored: latest.stored() })
      } else {
        none
      }
  }

  Version { made_at, number, place, is_blank, .. } = latest
  @chains[id] = Chain { made_at, number, place, head: if is_blank { :blank } else { :stored } }
}

pub inline fn Chains.latest(self, id: Size) -> Version {
  claim result.made_at == @last_change(id) and (result.number == 0) == (result.made_at == 0)
  claim result.number == 0 or @place(id, result.made_at) == Place { stored: result.stored() }

  Chain { made_at, number, place, head, .. } = @chains[id]
  Version { made_at, number, place, is_blank: head is :blank }
}

// Hands a chain's latest version on to the ones that inherit it. The chain takes no more after
// that.
pub fn Chains.split(edit self, id: Size) {
  claim every each: Int {
    @is_split(each) == ((old self).is_split(each) or each == id)
      and @last_change(each) == (old self).last_change(each)
      and every moment: Int {
        each == id and moment == @last_change(id)
          or @place(each, moment) == (old self).place(each, moment)
      }
  }

  @chains[id].head = :split
}

pub spec fn Chains.differs_only_in(self, id: Int, before: Chains) -> Bool {
  every other: Int {
    if other != id {
      @is_split(other) == before.is_split(other)
        and @last_change(other) == before.last_change(other)
        and every moment: Int { @place(other, moment) == before.place(other, moment) }
    }
  }
}

pub inline fn Chains.head(self, id: Size) -> Head { @chains[id].head }

// Returns the versions that have been replaced, oldest first. Some may be marked as removed.
pub inline fn Chains.older(self, id: Size) -> [Version] {
  claim result == @replaced(id)

  Chain { start, size, is_long, .. } = @chains[id]
  if is_long { @long[start].older } else { @blocks[start..start + size] }
}

// Adds a chain's newest version, which is blank if it has no place, and returns when the one that
// it replaces was made.
pub fn Chains.add(edit self, id: Size, made_at: Size, place: u32?) -> Size? {
  spec last = (old self).last_change(id)
  proved require made_at > last and not @is_split(id)
  claim result == if last > 0 { some(last) } else { none }
  claim @differs_only_in(id, old self) and @is_split(id) == (old self).is_split(id)
  claim @last_change(id) == made_at
  claim every moment: Int {
    @place(id, moment)
      == if moment == made_at {
        some(Place { stored: place })
      } else {
        (old self).place(id, moment)
      }
  }

  replaced = @latest(id)
  head: Head = if place is none { :blank } else { :stored }
  @chains[id] = Chain {
    ..@chains[id],
    made_at,
    number: replaced.number + 1,
    place: place else 0,
    head,
  }

  if replaced.number == 0 { return none }

  if not @chains[id].is_long and @chains[id].size == @chains[id].block_size { @grow(id) }
  edit chain = @chains[id]
  if chain.is_long {
    @long[chain.start].older.push(replaced)
  } else {
    @blocks[chain.start + chain.size] = replaced
    chain.size += 1
  }

  prove @replaced(id) == (old self).replaced(id) + [replaced]
  prove every other in 0..@count() {
    other == id or @replaced(other) == (old self).replaced(other)
  }

  proof appending((old self).replaced(id), replaced, made_at)
  replaced.made_at
}

// Whether the chain's last version up to the moment was made then. If it has none, that's 0.
pub spec fn Chains.is_last(self, id: Int, made_at: Int, moment: Int) -> Bool {
  0 <= made_at <= moment
    and (made_at == 0 or @place(id, made_at) is not none)
    and every later: Int {
      if made_at < later <= moment { @place(id, later) is none }
    }
}

// Returns the place of the last version that was made up to the moment, or none if it's blank or
// there was none yet. The moment has to be one whose versions are all still here.
pub inline fn Chains.find(self, id: Size, moment: Size) -> u32? {
  claim every made_at: Int {
    if @is_last(id, made_at, moment) {
      result == (@place(id, made_at) else Place { stored: none }).stored
    }
  }

  latest = @latest(id)
  if latest.made_at <= moment {
    return if latest.number > 0 { latest.stored() } else { none }
  }

  older = @older(id)
  proof finding(older, latest.made_at)
  version = older[try position(older, moment)]
  if version.is_removed { panic("a retained moment's versions are never removed") }
  version.stored()
}

// Finds a version that has been replaced, among the older ones.
inline fn Chains.position_of(self, id: Size, made_at: Size) -> Size {
  at = position(@older(id), made_at) else panic("a retired version is in its chain")
  version = @older(id)[at]
  if version.is_removed or version.made_at != made_at { panic("a version is removed only once") }

  at
}

// Returns what `remove` would.
pub fn Chains.place_of(self, id: Size, made_at: Size) -> u32? {
  claim @place(id, made_at) == Place { stored: result } and made_at < @last_change(id)

  at = @position_of(id, made_at)
  @older(id)[at].stored()
}

// Forgets a version that has been replaced, and returns its place unless it was blank.
pub fn Chains.remove(edit self, id: Size, made_at: Size) -> u32? {
  claim (old self).place(id, made_at) == Place { stored: result } and made_at < @last_change(id)
  claim @differs_only_in(id, old self) and @is_split(id) == (old self).is_split(id)
  claim @last_change(id) == (old self).last_change(id)
  claim every moment: Int {
    @place(id, moment) == if moment == made_at { none } else { (old self).place(id, moment) }
  }

  at = @position_of(id, made_at)
  version = @older(id)[at]
  proof finding(@replaced(id), @last_change(id))
  Chain { start, size, block_size, is_long, .. } = @chains[id]
  if is_long {
    @remove_from_long(id, at)
  } else {
    @blocks.copy_items(start + at + 1, start + at, Int(size) - at - 1)
    @chains[id].size -= 1
    prove @replaced(id) == (old self).replaced(id).without(at)
    prove @has_same_others(id, old self)
    proof closing_gap((old self).replaced(id), at, @last_change(id))
    if size - 1 == block_size / 4 { @move_block(id, (size - 1) * 2) }
  }

  version.stored()
}

fn Chains.remove_from_long(edit self, id: Size, at: Size) {
  spec before = (old self).replaced(id)
  proved require @chains.get(id)?.is_long == true and at < before.size
  claim @has_same_others(id, old self) and @has_same_head(id, old self)
  claim lacks_only(@replaced(id), before, before[at].made_at)

  proof marking(before, at, @last_change(id))
  start = @chains[id].start
  edit long = @long[start]
  long.older[at].is_removed = true
  long.removed += 1
  if long.removed * 2 < long.older.size { return }

  // This makes a new list, so that a sector that was once busy gives its memory back.
  proof compacting(long.older, @chains[id].made_at)
  long = LongChain { older: long.older.filter(version => not version.is_removed) }
  if long.older.size > max_block { return }

  older = long.older.take()
  block = @take_block(max_block)
  @free_long.push(start)
  @blocks[block..block + older.size].copy_from(older)
  @chains[id] = Chain {
    ..@chains[id],
    start: block,
    size: u8(older.size),
    block_size: max_block,
    is_long: false,
  }
}

// Makes room in a chain whose block is full.
fn Chains.grow(edit self, id: Size) {
  proved require @chains.get(id) is some(chain)
    and not chain.is_long
    and chain.size == chain.block_size
    and chain.number > 0
  claim @has_same_versions(id, old self)
  claim @chains[id].is_long or @chains[id].size < @chains[id].block_size

  size = @chains[id].size
  if size < max_block { return @move_block(id, max(1, size * 2)) }

  long = LongChain { older: @older(id) }
  @chains[id].size = 0
  @move_block(id, 0)
  start = @free_long.pop() else @long.size
  @long.grow_to(start + 1, LongChain {})
  @long[start] = long
  @chains[id] = Chain { ..@chains[id], start, is_long: true }
}

// Moves a short chain to a block of another size. An empty chain needs none, which is size 0.
fn Chains.move_block(edit self, id: Size, block_size: u8) {
  proved require @chains.get(id) is some(was) and not was.is_long and was.size <= block_size
  proved require block_size == 0 or is_block_size(block_size)
  claim @has_same_versions(id, old self)
  claim @chains[id] == Chain { ..(old @chains)[id], start: @chains[id].start, block_size }

  chain = @chains[id]
  start = if block_size > 0 { @take_block(block_size) } else { 0 }
  @blocks.copy_items(chain.start, start, chain.size)
  if chain.block_size > 0 {
    @free_blocks[chain.block_size.trailing_zeros()].push(chain.start)
  }

  @chains[id] = Chain { ..chain, start, block_size }
}

fn Chains.take_block(edit self, block_size: u8) -> Size {
  require block_size.is_power_of_two()
  proved require is_block_size(block_size)
  claim @chains == old @chains and @long == old @long and @free_long == old @free_long
  claim every id in 0..@count() { @replaced(id) == (old self).replaced(id) }

  // The block is no chain's, and can't be handed out again.
  claim result + block_size <= @blocks.size
  claim every chain in @chains { are_apart(result, block_size, chain.start, chain.block_size) }
  claim every class, starts in @free_blocks {
    every start in starts { are_apart(result, block_size, start, size_of(class)) }
  }

  if @free_blocks[block_size.trailing_zeros()].pop() is some(start) { return start }
  @blocks.grow_by(block_size, Version {})
  @blocks.size - block_size
}

// Returns where the last version is that was made up to the moment.
inline fn position(versions: [Version], moment: Size) -> Size? {
  proved require is_rising(versions)
  claim if result is some(found) { found < versions.size }
  claim every at, version in versions {
    (version.made_at <= moment) == (result is some(found) and at <= found)
  }

  proof counting(versions, moment)

  // A count's loads don't wait for each other, as a binary search's do.
  written = if versions.size <= few {
    versions.count(version => version.made_at <= moment)
  } else {
    versions.partition_point(version => version.made_at <= moment)
  }

  Size.of(written - 1)
}

// The id may be out of range.
pub fn Chains.prefetch(self, id: Int) { @chains.prefetch(id) }

// Starts loading what `find` and `remove` will search.
pub fn Chains.prefetch_older(self, id: Size) {
  older = @older(id).first_items(max_block)
  for at in 0..older.size by 2 { older.prefetch(at) }
}

// Starts loading where `add` will put the version that it replaces.
pub fn Chains.prefetch_end(self, id: Size) {
  @blocks.prefetch(@chains[id].start + @chains[id].size)
}
