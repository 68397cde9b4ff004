// The replaced versions that are waiting to be thinned, in a queue for each level of the grid.

import ./grid { Level, highest_level }
import ./index { Retired }
import ./queue { Queue }

// An empty queue's entry in `ends`. It's after every moment.
pub const no_end = Int.max_value()

pub type Queues {
  by_level: List<Queue<Retired>> = [],
  // When each queue's first version was replaced. Thinning scans these, often at every write.
  pub readonly ends: List<Int> = [],
}

pub fn Queues.new() -> Queues { Queues {} }

pub fn Queues.push_back(edit self, version: Retired) {
  level = @level_for(version)
  @by_level[level].push_back(version)
  if @ends[level] == no_end { @ends[level] = version.replaced_at }
}

pub fn Queues.push_front(edit self, version: Retired) {
  level = @level_for(version)
  @by_level[level].push_front(version)
  @ends[level] = version.replaced_at
}

pub fn Queues.pop_front(edit self, level: Level) -> Retired {
  version = @by_level[level].pop_front() else panic("only a queue that has an end is popped")
  @ends[level] = @by_level[level].first()?.replaced_at else no_end
  version
}

// Returns the version's level, and adds its queue if there's none yet.
fn Queues.level_for(edit self, version: Retired) -> Level {
  level = highest_level(version.written_at, version.replaced_at)
  while @ends.size <= level {
    @by_level.push(Queue.new())
    @ends.push(no_end)
  }

  level
}
