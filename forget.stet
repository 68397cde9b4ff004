// Gives up old history because the caller asks, and not for lack of room.
part of rewind

// Forgets the moments before this one, which needn't remain itself, and returns how many were lost.
// Like thinning, it spares the blank disk, the recent writes, and what views and bookmarks hold.
pub fn Device.forget_before(edit self, moment: Int) -> ignorable Size fails NoSuchMoment {
  if not 0 <= moment <= @now { fail NoSuchMoment { moment, now: @now } }
  @retention.forget_before(min(moment, @recent.since))
}
