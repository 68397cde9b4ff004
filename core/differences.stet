// Finds where two moments differ.
part of archive

// Some sectors in a row.
pub data Run { first: Int, count: Int }

pub spec fn Run.covers(self, sector: Int) -> Bool { @first <= sector < @first + @count }

// Whether these runs are just the sectors in `first..end` where two moments differ, in ascending
// order, with none empty and no two touching.
pub spec fn are_differences(
  runs: [Run],
  timeline: Timeline,
  a: Int,
  b: Int,
  first: Int,
  end: Int,
) -> Bool {
  (every j, run in runs {
    first <= run.first < run.first + run.count <= end
      and every i in 0..j { runs[i].first + runs[i].count < run.first }
  })
    and every sector in first..end {
      timeline.differs(sector, a, b) == any run in runs { run.covers(sector) }
    }
}

// Lists the sectors of a run in which two moments show different writes.
pub fn Archive.differences(self, a: Size, b: Size, first: Size, count: Size) -> List<Run> {
  proved require @is_complete_at(a) and @is_complete_at(b) and first + count <= 1 << 32
  claim are_differences(result, @timeline, a, b, first, first + count)
  claim result.sum(run => run.count) == @timeline.count_differences(a, b, first, first + count)

  var runs = List<Run>()
  for sector in first..first + count {
    // The runs so far are right, and this sector can only lengthen the last or start another.
    invariant are_differences(runs, @timeline, a, b, first, sector)
    invariant runs.sum(run => run.count) == @timeline.count_differences(a, b, first, sector)

    if not @differs(sector, a, b) { continue }
    if edit runs.last() is some(run) and run.first + run.count == sector {
      run.count += 1
    } else {
      runs.push(Run { first: sector, count: 1 })
    }
  }

  runs
}

// Each write that's still stored has slots of its own, which its restored versions share.
fn Archive.differs(self, sector: Size, a: Size, b: Size) -> Bool {
  proved require @is_complete_at(a) and @is_complete_at(b)
  claim result == @timeline.differs(sector, a, b)

  @slot_at(sector, a) != @slot_at(sector, b)
}

// Returns none if the sector was blank then. The version that it showed has to be here.
inline fn Archive.slot_at(self, sector: Size, moment: Size) -> Slot? {
  claim if @is_complete_at(moment) {
    result == @slot(sector, @timeline.last_change(sector, moment))
  }

  match @index.page_at(sector / page_sectors, moment) {
    :blank => none
    :whole(place) => @storage.slot_in(place, sector % page_sectors)
    :split => @index.sector_at(sector, moment)
  }
}
