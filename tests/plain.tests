// A plain version of the device, which makes exactly the same choices of what to thin. It works a
// sector at a time, keeps every write's bytes, and finds each answer by searching.
import rewind { Change, Full }

const levels = 24  // That's enough for any test's moments.

// `write` is the moment of the write that it shows, which is earlier if a restore made it, or 0.
type Version { written_at: Int, write: Int, contents: List<u8> }

// A version that has been replaced. `level` is the highest among the moments that show it.
type Replaced { sector: Int, write: Int, written_at: Int, replaced_at: Int, level: Int }

// Drops the moments before `end` on this level and the lower ones.
type Cut { level: Int, end: Int }

pub type PlainDevice {
  sector_size: Int,
  capacity: Int,
  recent: Int,
  versions: List<List<Version>>,
  // The number of sectors that each write or restore changed.
  sizes: List<Int> = [],
  // The replaced versions that may still take up space, in the order they were replaced.
  replaced: List<Replaced> = [],
  // The moment from which each level is kept.
  starts: [Int; levels] = [1; levels],
  // A moment is here once for each of its views and bookmarks.
  pub pinned: List<Int> = [],
}

pub fn PlainDevice.new(sectors: Int, spare: Int, sector_size: Int, recent: Int) -> PlainDevice {
  PlainDevice { sector_size, capacity: sectors + spare, recent, versions: List.filled(sectors, []) }
}

pub fn PlainDevice.now(self) -> Int { @sizes.size }

fn is_kept(starts: [Int], moment: Int) -> Bool {
  moment == 0 or moment >= starts[u64(moment).trailing_zeros()]
}

fn highest_level(from: Int, to: Int) -> Int {
  var level = 0
  while from.round_up(2 << level) < to { level += 1 }
  level
}

fn Replaced.is_on_grid(self, starts: [Int]) -> Bool { @replaced_at > starts[@level] }

fn PlainDevice.needs(self, version: Replaced, starts: [Int]) -> Bool {
  version.is_on_grid(starts)
    or @pinned.any(moment => version.written_at <= moment < version.replaced_at)
}

fn PlainDevice.room(self, starts: [Int]) -> Int {
  // Each sector's writes are listed as often as they're shown, and then counted once.
  var shown = @versions.map(versions => List.filled(1, versions.last()?.write else 0))
  for version in @replaced {
    if @needs(version, starts) { shown[version.sector].push(version.write) }
  }

  var room = @capacity
  for edit writes in shown {
    writes.sort()
    writes.dedup()
    room -= writes.count(write => write > 0)
  }

  room
}

// Returns the moment just before the oldest write that would be recent after one of this size.
fn PlainDevice.recent_since(self, count: Int) -> Int {
  var since = @now(), total = count
  while since > 0 and total + @sizes[since - 1] <= @recent {
    since -= 1
    total += @sizes[since]
  }

  since
}

// The same for the oldest write that would be recent or partly recent.
fn PlainDevice.partly_recent_since(self, count: Int) -> Int {
  since = @recent_since(count)
  if since > 0 and @sizes[since..].sum() + count < @recent { since - 1 } else { since }
}

// Widens the interval that's oldest for its width, or else drops the oldest history.
fn PlainDevice.next_cut(self, starts: [Int], since: Int) -> Cut? {
  var earliest: [Int?; levels] = [none; levels]
  for version in reverse @replaced {
    if version.is_on_grid(starts) { earliest[version.level] = version.replaced_at }
  }

  var best: Cut? = none, oldest = since + 1
  for level in 0..levels {
    replaced_at = earliest[level] else continue
    oldest = min(oldest, replaced_at)
    end = replaced_at.round_up(1 << level)
    if end > since { continue }
    if best is some(cut) and (@now() - end) >> (level - cut.level) <= @now() - cut.end { continue }
    best = Cut { level, end }
  }

  if best is none and oldest <= since { Cut { level: levels - 1, end: oldest } } else { best }
}

fn Cut.apply(self, edit starts: [Int; levels]) {
  for level in 0..=@level { starts[level] = max(starts[level], @end) }

  var oldest = starts[levels - 1]
  while not is_kept(starts, oldest) { oldest += 1 }
  for edit start in starts { start = max(start, oldest) }
}

fn PlainDevice.make_room(edit self, count: Int) {
  var starts = @starts
  while @room(starts) < count {
    if @next_cut(starts, @partly_recent_since(count)) is some(cut) {
      cut.apply(edit starts)
    } else {
      // Last of all, everything goes but the recent writes.
      Cut { level: levels - 1, end: @recent_since(count) }.apply(edit starts)
      if @room(starts) < count { fail Full { needed: count, available: @room(starts) } }
    }
  }

  @starts = starts
  @replaced = @replaced.filter(version => @needs(version, starts))
}

fn PlainDevice.add(edit self, sector: Int, take version: Version) {
  if @versions[sector].last() is some(Version { written_at, write, .. }) {
    level = highest_level(written_at, @now())
    @replaced.push(Replaced { sector, write, written_at, replaced_at: @now(), level })
  }

  @versions[sector].push(version)
}

pub fn PlainDevice.write(edit self, first: Int, contents: [u8]) {
  count = contents.size / @sector_size
  @make_room(count)
  @sizes.push(count)
  now = @now()
  for offset in 0..count {
    @add(first + offset, Version {
      written_at: now,
      write: now,
      contents: contents.chunk(offset, @sector_size),
    })
  }
}

fn PlainDevice.version_at(self, sector: Int, moment: Int) -> Version {
  @versions[sector].last_where(version => version.written_at <= moment)
    else Version { written_at: 0, write: 0, contents: List.filled(@sector_size, u8(0)) }
}

pub fn PlainDevice.restore(edit self, moment: Int, first: Int, count: Int) {
  changed = List
    .filled_by(count, offset => first + offset)
    .filter(sector => @version_at(sector, moment).write != @version_at(sector, @now()).write)
  if changed.is_empty() { return }

  since = @partly_recent_since(changed.size)
  @sizes.push(changed.size)
  for sector in changed {
    @add(sector, Version { ..@version_at(sector, moment), written_at: @now() })
  }

  while @replaced.count(version => version.is_on_grid(@starts)) > 4 * @capacity {
    cut = @next_cut(@starts, since) else panic("the recent writes are within the limit")
    cut.apply(edit @starts)
  }
}

pub fn PlainDevice.forget_before(edit self, moment: Int) -> Int {
  before = @moments().size
  end = min(moment, min(@recent_since(0), @now() - 1))
  Cut { level: levels - 1, end }.apply(edit @starts)
  before - @moments().size
}

pub fn PlainDevice.read(self, moment: Int, first: Int, count: Int) -> List<u8> {
  List.filled_by(count, offset => @version_at(first + offset, moment).contents).flatten()
}

pub fn PlainDevice.moments(self) -> List<Int> {
  all = List.filled_by(@now() + 1, moment => moment)
  all.filter(moment => is_kept(@starts, moment) or @pinned.has(moment))
}

pub fn PlainDevice.changes(self, sector: Int) -> List<Change> {
  moments = @moments()
  var changes = List<Change>(), lost_before = 0
  for at, version in @versions[sector] {
    written_at = version.written_at
    visible_at = moments[moments.partition_point(moment => moment < written_at)]
    if @versions[sector].get(at + 1) is some(next) and next.written_at <= visible_at {
      lost_before += 1
    } else {
      changes.push(Change { written_at, visible_at, lost_before })
      lost_before = 0
    }
  }

  changes
}
