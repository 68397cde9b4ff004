// Compares two moments, and puts the disk back to one.
part of rewind

// Some sectors in a row.
pub data Run { first: Int, count: Int }

// Lists the sectors in which two moments show different writes, even if the bytes are equal. The
// runs are in ascending order, and no two of them touch.
pub fn Device.differences(self, a: Int, b: Int) -> List<Run> fails Lost | NoSuchMoment {
  @check_retained(a)
  @check_retained(b)
  @differences_in(a, b, 0, @sectors)
}

fn Device.differences_in(self, a: Size, b: Size, first: Size, count: Size) -> List<Run> {
  var runs = List<Run>()
  for sector in first..first + count {
    if not @archive.differs(sector, a, b) { continue }
    if edit runs.last() is some(run) and run.first + run.count == sector {
      run.count += 1
    } else {
      runs.push(Run { first: sector, count: 1 })
    }
  }

  runs
}

// Makes the present show what a moment shows, in one run or by default on the whole disk, and
// returns the moment that this makes. If nothing there differs, it makes none. It stores nothing,
// so it works on a disk that's full.
pub fn Device.restore(edit self, moment: Int, run: Run? = none) -> ignorable Size
    fails Lost | NoSuchMoment | OutOfRange {
  Run { first, count } = (run else Run { first: 0, count: @sectors })
  @check_retained(moment)
  @check_range(first, count)
  changed = @differences_in(moment, @now, first, count)
  if changed.is_empty() { return @now }

  @recent.add(changed.sum(each => each.count))
  @now += 1
  for each in changed {
    @archive.restore_run(@now, moment, each.first, each.count, edit @retention)
  }

  @retention.trim(@history_limit, @recent.since, @now)
  @archive.remove_all(@retention.unneeded)
  @now
}
