// Tracks the recent writes, which thinning has to leave alone. They are the newest ones that total
// at most `limit` sectors, and always include the very last.

pub type Recent {
  pub readonly limit: Size,
  // The number of sectors in each recent write, oldest first. No disk has 2^32 of them.
  sizes: Deque<u32> = Deque(),
  total: Size = 0,
  // The moment just before the oldest recent write.
  pub readonly since: Size = 0,
}

pub fn Recent.new(limit: Size) -> Recent { Recent { limit } }

// Returns what `since` would be after a write of this many sectors.
pub fn Recent.since_after(self, size: Size) -> Size {
  var total = @total + size, expired = 0
  while total > @limit and expired < @sizes.size {
    total -= @sizes[expired]
    expired += 1
  }

  @since + expired
}

pub fn Recent.add(edit self, size: Size) {
  since = @since_after(size)
  for _ in @since..since {
    @total -= @sizes.pop_front() else panic("only recent writes expire")
  }

  @since = since
  @sizes.push_back(u32(size))
  @total += size
}
