// Compares two moments.
part of rewind

// Some sectors in a row.
pub data Run { first: Int, count: Int }

// Lists the sectors in which two moments show different writes, even if the bytes are equal. The
// runs are in ascending order, and no two of them touch.
pub fn Device.differences(self, a: Int, b: Int) -> List<Run> fails Lost | NoSuchMoment {
  @check_retained(a)
  @check_retained(b)
  @differences_in(a, b, 0, @sectors)
}

fn Device.differences_in(self, a: Size, b: Size, first: Size, count: Size) -> List<Run> {
  var runs = List<Run>()
  for sector in first..first + count {
    if not @archive.differs(sector, a, b) { continue }
    if edit runs.last() is some(run) and run.first + run.count == sector {
      run.count += 1
    } else {
      runs.push(Run { first: sector, count: 1 })
    }
  }

  runs
}
