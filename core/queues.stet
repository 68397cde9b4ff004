// The replaced versions that are waiting to be thinned, in a queue for each level of the grid.

import ./grid { Level, highest_level, level_of }
import ./index { Retired }
import ./queue { Queue }

// An empty queue's entry in `ends`. It's after every moment.
pub const no_end = Int.max_value()

pub type Queues {
  by_level: List<Queue<Retired>> = [],
  // When each queue's first version was replaced. Thinning scans these, often at every write.
  pub readonly ends: List<Int> = [],
  // The number of sectors in all of the queued versions.
  pub readonly sectors: Size = 0,
}
  claim @ends.size == @by_level.size
  claim every level, queue in @by_level {
    @ends.get(level) == (queue.items().first()?.replaced_at else no_end)
      and every version in queue.items() { is_within(version, level) }
  }

pub spec fn Queues.has(self, version: Retired) -> Bool {
  any queue in @by_level { queue.items().has(version) }
}

// Whether each moment that shows the version is on this level or a lower one.
pub spec fn is_within(version: Retired, level: Int) -> Bool {
  opaque
  version.made_at > 0 and every moment in version.made_at..version.replaced_at {
    moment > 0 and level_of(moment) <= level
  }
}

pub fn Queues.new() -> Queues {
  claim every version: Retired { not result.has(version) }

  Queues {}
}

// The position of each level's first version.
pub fn Queues.fronts(self) -> List<Int> { @by_level.map(queue => queue.front) }

pub fn Queues.get(self, level: Size, position: Int) -> read Retired? {
  @by_level[level].get(position)
}

pub fn Queues.push_back(edit self, version: Retired) {
  claim every each: Retired { @has(each) == ((old self).has(each) or each == version) }

  level = @level_for(version)
  @by_level[level].push_back(version)
  @sectors += version.sectors()
  if @ends[level] == no_end { @ends[level] = version.replaced_at }
}

pub fn Queues.push_front(edit self, version: Retired) {
  claim every each: Retired { @has(each) == ((old self).has(each) or each == version) }

  level = @level_for(version)
  @by_level[level].push_front(version)
  @sectors += version.sectors()
  @ends[level] = version.replaced_at
}

pub fn Queues.pop_front(edit self, level: Level) -> Retired {
  claim (old self).has(result)
    and is_within(result, level)
    and (old @ends).get(level) == result.replaced_at
  claim every each: Retired { (old self).has(each) == (@has(each) or each == result) }

  version = @by_level[level].pop_front() else panic("only a queue that has an end is popped")
  @sectors -= version.sectors()
  @ends[level] = @by_level[level].first()?.replaced_at else no_end
  version
}

// Returns the version's level, and adds its queue if there's none yet.
fn Queues.level_for(edit self, version: Retired) -> Level {
  claim is_within(version, result) and result < @ends.size
  claim every each: Retired { @has(each) == (old self).has(each) }

  level = highest_level(version.made_at, version.replaced_at)
  while @ends.size <= level {
    @by_level.push(Queue.new())
    @ends.push(no_end)
  }

  level
}
