// Says which moments thinning has left, in a fixed amount of memory.
//
// A moment's level is its number of trailing zero bits, like the height of a mark on a ruler. Each
// level keeps its moments from some starting point on, and a higher level never starts later than
// a lower one. So going back in time, every moment is kept, then every 2nd, then every 4th, and so
// on. Moment 0 is always kept, since the blank disk needs no storage.

part proofs/grid

// A moment is a Size, which is at most 2^56.
pub const top_level = 56

pub type Level = Int where 0 <= it <= top_level

pub type Grid { starts: [Size; top_level + 1] = [1; top_level + 1] }
  claim @starts[top_level] >= 1
  claim every low in 0..=top_level {
    every high in low..=top_level { @starts[high] <= @starts[low] }
  }

pub fn Grid.new() -> Grid { Grid {} }

// The level of a moment other than 0.
pub spec fn level_of(moment: Size) -> Level {
  opaque

  require 0 < moment <= 1 << top_level

  u64(moment).trailing_zeros()
}

// Returns the highest level among the moments in `from..to`. Just one of them has it.
pub fn highest_level(from: Size, to: Size) -> Level {
  require 0 < from < to
  claim every moment in from..to { level_of(moment) <= result } by {
    level_is_within(from, moment, to)
  }

  (u64(from - 1) ^ u64(to - 1)).bit_width() - 1
}

pub fn Grid.keeps(self, moment: Size) -> Bool {
  claim result == (moment == 0 or moment >= @starts[level_of(moment)])

  moment == 0 or moment >= @starts[u64(moment).trailing_zeros()]
}

// Every moment before this one is gone, if it's on this level or a lower one.
pub fn Grid.start(self, level: Level) -> Size { @starts[level] }

// Drops the moments before `end` that are on this level or a lower one.
pub fn Grid.drop_before(edit self, end: Size, level: Level) {
  claim every moment: Size {
    @keeps(moment)
      == ((old self).keeps(moment) and not (0 < moment < end and level_of(moment) <= level))
  }

  claim every each in 0..=top_level { @start(each) >= (old self).start(each) }
  claim @start(0) == max((old self).start(0), end)

  @raise(end, level)

  // No level starts before the oldest kept moment, so that `start` shows all that has gone.
  if not @keeps(@starts[top_level]) { @raise(@first_from(@starts[top_level]), top_level) }
}

fn Grid.raise(edit self, start: Size, level: Level) {
  claim every each in 0..=top_level {
    @starts[each]
      == if each <= level { max((old @starts)[each], start) } else { (old @starts)[each] }
  }

  for lower in 0..=level { @starts[lower] = max(@starts[lower], start) }
}

// Returns the earliest kept moment that's at least `moment`.
pub fn Grid.first_from(self, moment: Size) -> Size {
  claim result >= moment and @keeps(result)
  claim every other: Size {
    if moment <= other < result { not @keeps(other) }
  }

  if @keeps(moment) { return moment }

  var first = @starts[0]
  for level in 1..=top_level {
    invariant every other in moment..first { level_of(other) >= level or not @keeps(other) }

    proof next_mark(max(moment, @starts[level]), level)
    first = min(first, max(moment, @starts[level]).round_up(1 << level))

    // The higher levels have started too, and their marks are among this one's.
    if @starts[level] <= moment { break }
  }

  first
}

// Returns the latest kept moment that's at most `moment`.
pub fn Grid.last_up_to(self, moment: Size) -> Size {
  claim result <= moment and @keeps(result)
  claim every other: Size {
    if result < other <= moment { not @keeps(other) }
  }

  for level in 0..=top_level {
    invariant every other in 1..=moment {
      if level_of(other) < level or level > 0 and other > moment >> (level - 1) << (level - 1) {
        not @keeps(other)
      }
    }

    proof last_mark(moment, level)
    mark = moment >> level << level
    if mark >= @starts[level] { return mark }
  }

  0
}
