// Tracks the recent steps, which thinning has to leave alone. A step is a write or a restore, and
// its size is the number of sectors that it changed. The recent ones are the newest that total at
// most `limit` sectors, and always include the very last. The step before them is partly recent
// while they total less than the limit.

pub type Recent {
  pub readonly limit: Size,
  // The size of each recent step, oldest first. No disk has 2^32 of them.
  sizes: Deque<u32> = Deque(),
  total: Size = 0,
  // The moment just before the oldest recent step.
  pub readonly since: Size = 0,
  // The size of every step so far.
  pub readonly all_sizes: ProofOnly<List<Size>> = proof_only([]),
}
  claim @since + @sizes.size == @all_sizes.size
  claim every at, size in @sizes { @all_sizes.get(@since + at) == size }
  claim @total == sum_from(@all_sizes, @since)
  // No older step would fit, and the last one is recent even if it doesn't.
  claim @since == 0 or sum_from(@all_sizes, @since - 1) > @limit and @sizes.size > 0
  claim @total <= @limit or @sizes.size == 1

// How far thinning can go. `since` is the moment just before the oldest recent step. `spared` is
// the one just before the partly recent step if there is one, and is otherwise the same.
pub data Horizon { since: Size, spared: Size }

// The number of sectors that have been changed since a moment.
pub spec fn sum_from(sizes: [Size], moment: Int) -> Int {
  if 0 <= moment <= sizes.size { sizes[moment..].sum() } else { 0 }
}

// The earliest moment since which the steps would fit, with one more of this size.
pub spec fn Recent.next_since(self, size: Size) -> Int {
  opaque

  claim 0 <= result <= @all_sizes.size
  claim result == @all_sizes.size or sum_from(@all_sizes, result) + size <= @limit
  claim every earlier in 0..result { sum_from(@all_sizes, earlier) + size > @limit }

  range_list(0, @all_sizes.size).find_where(moment => sum_from(@all_sizes, moment) + size <= @limit)
    else @all_sizes.size
}

// The moment before that one, if those steps would leave some of the limit over.
pub spec fn Recent.next_spared(self, size: Size) -> Int {
  since = @next_since(size)
  if since > 0 and sum_from(@all_sizes, since) + size < @limit { since - 1 } else { since }
}

pub fn Recent.new(limit: Size) -> Recent {
  claim result.limit == limit and result.since == 0 and result.all_sizes.is_empty()

  Recent { limit }
}

// Returns where the recent steps would start after one of this many sectors.
pub fn Recent.horizon_after(self, size: Size) -> Horizon {
  claim result.since == @next_since(size) and result.since >= @since
  claim result.spared == @next_spared(size)

  var total = @total + size, expired = 0
  while total > @limit and expired < @sizes.size {
    invariant total == sum_from(@all_sizes, @since + expired) + size

    total -= @sizes[expired]
    expired += 1
  }

  since = @since + expired
  Horizon { since, spared: if since > 0 and total < @limit { since - 1 } else { since } }
}

// Adds a step, and returns where the recent ones now start.
pub fn Recent.add(edit self, size: Size) -> ignorable Horizon {
  claim result.since == @since and result.spared == (old self).next_spared(size)
  claim @all_sizes == old @all_sizes + [size] and @limit == old @limit
  claim @since == (old self).next_since(size) and @since >= old @since

  horizon = @horizon_after(size)
  for moment in @since..horizon.since {
    invariant @total == sum_from(@all_sizes, moment) and moment + @sizes.size == @all_sizes.size
    invariant every at, each in @sizes { @all_sizes.get(moment + at) == each }

    @total -= @sizes.pop_front() else panic("only recent steps expire")
  }

  @since = horizon.since
  @sizes.push_back(u32(size))
  @total += size
  @all_sizes = proof_only(@all_sizes + [size])
  horizon
}
