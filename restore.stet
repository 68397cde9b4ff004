// Compares two moments, and puts the disk back to one.
part of rewind

// Some sectors in a row, as `Run { first, count }`.
pub type Run = archive.Run

// Lists the sectors in which two moments show different writes, even if the bytes are equal. The
// runs are in ascending order, and no two of them touch.
pub fn Device.differences(self, a: Int, b: Int) -> List<Run> fails Lost | NoSuchMoment {
  claim succeeds == (@remains(a) and @remains(b))
  claim if succeeds { are_differences(result, @timeline(), a, b, 0, @sectors) }

  spec bad = if @remains(a) { b } else { a }
  claim (fails NoSuchMoment) == not 0 <= bad <= @now
  claim if fails Lost(lost) { lost.moment == bad and @has_lost(lost) }

  @check_retained(a)
  @check_retained(b)
  @archive.differences(a, b, 0, @sectors)
}

// Makes the present show what a moment shows, in one run or by default on the whole disk, and
// returns the moment that this makes. If nothing there differs, it makes none. It stores nothing,
// so it works on a disk that's full.
pub fn Device.restore(edit self, moment: Int, run: Run? = none) -> ignorable Size
    fails Lost | NoSuchMoment | OutOfRange {
  spec start = run?.first else 0
  spec size = run?.count else (old @sectors)

  // Only a bad moment or a bad run is refused, however full the disk is.
  claim succeeds == ((old self).remains(moment) and (old self).has_run(start, size))
  claim (fails NoSuchMoment) == not 0 <= moment <= old @now
  claim (fails OutOfRange) == ((old self).remains(moment) and not (old self).has_run(start, size))
  claim if fails Lost(lost) { lost.moment == moment and @has_lost(lost) }

  // The timeline, which every read is held to, gains just the restores that change something.
  spec changed = (old self).timeline().count_differences(moment, old @now, start, start + size)
  claim if succeeds and changed > 0 {
    @timeline() == (old self).timeline()
      .then(:restore(Restore { first: start, count: size, moment, changed }))
  } else {
    identical(self, old self)
  }

  claim if succeeds { result == @now and @room() >= (old self).room() }
  claim identical(@views, old @views) and identical(@bookmarked, old @bookmarked)

  // A partly recent step can still be undone, if it could before.
  claim every undo: Size {
    if is_before_partly_recent(@timeline(), @recent_limit(), undo) and (old self).remains(undo) {
      @remains(undo)
    }
  }

  Run { first, count } = (run else Run { first: 0, count: @sectors })
  @check_retained(moment)
  @check_range(first, count)
  proof @keeps_what_is_held()
  runs = @archive.differences(moment, @now, first, count)
  if runs.is_empty() { return @now }

  proof @pins_what_is_held()
  spec step = Restore { first, count, moment, changed }
  prove changed > 0
  proof @spares_partly_recent(:restore(step))
  proof keeps_lifetimes(@archive.timeline, :restore(step))
  total = runs.sum(each => each.count)
  spared = @recent.add(total).spared
  @now += 1
  @archive.restore(@now, moment, runs, proof_only(step), edit @retention)
  @retention.limit_history(edit @archive, @history_limit, spared, @now)
  @now
}
