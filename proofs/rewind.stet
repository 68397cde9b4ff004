// Lemmas that only the proofs of the device use. They promise nothing to callers.
part of rewind

// The pins are just the moments that are held.
proof fn Device.pins_what_is_held(self) {
  claim every moment: Size { @is_held(moment) == @retention.pins.has(moment) } by {
    prove @retention.pins.has(moment) == (@retention.pins.holders(moment) > 0)
  }
}

// `recent` has the timeline's sizes, so its `since` is just where the recent moments start.
proof fn Device.knows_what_is_recent(self, moment: Size) {
  require 0 <= moment <= @now
  claim @timeline().changed_since(moment) == sum_from(@recent.all_sizes, moment)
  claim @is_recent(moment) == (moment >= @recent.since)
}

// The moment that a step spares is the only one that it can leave before a partly recent step.
proof fn Device.spares_partly_recent(self, step: Step) {
  require 0 < step.size() <= 1 << 56

  spec next = @timeline().then(step)
  claim every undo: Size {
    if is_before_partly_recent(next, @recent_limit(), undo) {
      undo == @recent.next_spared(step.size())
    }
  } by {
    if is_before_partly_recent(next, @recent_limit(), undo) {
      unfold is_before_partly_recent(next, @recent_limit(), undo)
      prove every earlier in 0..=undo {
        sum_from(@recent.all_sizes, earlier) >= sum_from(@recent.all_sizes, undo)
      }
    }
  }

  prove every moment in 0..=@now {
    next.changed_since(moment) == sum_from(@recent.all_sizes, moment) + step.size()
  } by {
    @knows_what_is_recent(moment)
  }
}

// If just the moments that could be lost before `end` have gone, the two counts agree.
proof fn Device.counts_losses(self, before: Device, end: Size) {
  require 0 <= end <= before.now,
    every each in 0..=before.now {
      (before.remains(each) and not @remains(each))
        == (each < end and before.retention.can_lose(each))
    }

  claim @lost_since(before) == before.retention.losses_before(end)

  range_list_join(0, end, before.now + 1)
}
