// Lists the history that remains.
part of rewind

// A write to a sector, or a restore that changed it, whose result can still be read.
pub data Change {
  // The moment that the write or restore made.
  written_at: Size,
  // The earliest remaining moment that shows it. It's later than `written_at` if that was lost.
  visible_at: Size,
  // How many changes to this sector were lost between the previous one in the list and this one.
  lost_before: Size,
}

// Lists the writes and restores of a sector that some remaining moment shows, oldest first.
pub fn Device.changes(self, sector: Int) -> List<Change> fails OutOfRange {
  @check_range(sector, 1)
  versions = @archive.index.versions(sector)
  var changes = List<Change>(), last_number = 0, visible_at: Size = 0
  changes.reserve_exact(versions.size)
  for at, version in versions {
    // One search serves a whole stretch of lost moments, which forgetting can make very long.
    if visible_at < version.made_at { visible_at = @retention.first_from(version.made_at) }

    // A version stays in storage until its slot is wanted, even if no moment shows it any more.
    if versions.get(at + 1) is some(next) and next.made_at <= visible_at { continue }
    lost_before = version.number - last_number - 1
    changes.push(Change { written_at: version.made_at, visible_at, lost_before })
    last_number = version.number
  }

  changes
}

// Lists every moment that can be opened, oldest first.
pub fn Device.moments(self) -> List<Size> {
  claim every moment: Size { result.has(moment) == @remains(moment) }
  claim every at in 1..result.size { result[at - 1] < result[at] }

  unthinned = @retention.unthinned_from()
  var moments: List<Size> = [0], moment = @retention.first_from(1)
  while moment < unthinned {
    invariant every each: Size { moments.has(each) == (each < moment and @remains(each)) }

    moments.push(moment)
    moment = @retention.first_from(moment + 1)
  }

  moments.reserve_exact(@now + 1 - unthinned)
  for kept in unthinned..=@now { moments.push(kept) }
  moments
}
