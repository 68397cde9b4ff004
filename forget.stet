// Gives up old history because the caller asks, and not for lack of room.
part of rewind

// Forgets the moments before this one, which needn't remain itself, and returns how many were lost.
// Like thinning, it spares the blank disk, the recent steps, and what views and bookmarks hold.
pub fn Device.forget_before(edit self, moment: Int) -> ignorable Size fails NoSuchMoment {
  claim succeeds == (0 <= moment <= @now)
  claim if succeeds { result == @lost_since(old self) } else { identical(self, old self) }
  claim identical(@views, old @views) and identical(@bookmarked, old @bookmarked)

  // The moment that's given and the later ones are left alone.
  claim every later: Size {
    if later >= moment { @remains(later) == (old self).remains(later) }
  }

  // An earlier one stays just if it's the blank disk, is held or is recent.
  claim every earlier: Size {
    if succeeds and earlier < moment {
      @remains(earlier) == (earlier == 0 or @is_held(earlier) or @is_recent(earlier))
    }
  }

  if not 0 <= moment <= @now { fail NoSuchMoment { moment, now: @now } }
  end = min(moment, @recent.since)
  lost = @retention.forget_before(end)
  proof @counts_losses(old self, end)
  prove every earlier in 0..moment {
    @remains(earlier) == (earlier == 0 or @is_held(earlier) or @is_recent(earlier))
  } by {
    @pins_what_is_held()
    @knows_what_is_recent(earlier)
  }

  lost
}
