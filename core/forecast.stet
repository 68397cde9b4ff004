// Says how many slots thinning could free, so that a write can be refused without trying.
//
// Trying means visiting every version that has been replaced, and bookmarks and restores can leave
// millions that free nothing. A forecast starts from what one such try found, and goes on to count
// each later version once. `is_current` says how long it can be used.

import ./archive { Archive }
import ./pins { Pins }
import ./queues { Queues }
import ./shares { Tally }

pub type Forecast {
  // `totals[i]` counts the slots that only the moments before `first + i` need, or needed.
  first: Size,
  totals: Deque<Size>,
  // How many of those have since been freed.
  freed: Size = 0,
  tally: Tally,
  // The position of each queue's first version that hasn't been counted.
  positions: List<Int>,
  // How many counted versions are still queued, and so would be visited by another try.
  versions: Size,
  refused_at: Size,
  pins_revision: u64,
}

// A try has taken these versions from the queues, which are all that were replaced up to `since`,
// and has found too few slots.
pub fn Forecast.new(
  queues: Queues,
  pins: Pins,
  since: Size,
  versions: Size,
  found: Size,
  take tally: Tally,
  now: Size,
) -> Forecast {
  Forecast {
    first: since,
    totals: Deque.of([found]),
    tally,
    positions: queues.fronts(),
    versions,
    refused_at: now,
    pins_revision: pins.revision,
  }
}

// A forecast stays right through writes and forgetting, but not once a pin has come or gone or
// there has been a restore, since those change which versions would free a slot. Keeping count also
// slows each write a little, so it lapses once there have been so many that another try is cheaper.
pub fn Forecast.is_current(self, pins: Pins, archive: Archive, now: Size) -> Bool {
  pins.revision == @pins_revision
    and archive.restored_at <= @refused_at
    and now - @refused_at <= @versions
}

// Returns how many slots thinning could free before `since`, or none if that's earlier than
// `first`. It counts the versions up to there, so it has to be asked before any of them leaves its
// queue.
pub fn Forecast.available(
  edit self,
  since: Size,
  queues: Queues,
  pins: Pins,
  archive: Archive,
) -> Size? {
  @positions.grow_to(queues.ends.size, 0)

  // A shared slot is counted with its last version, so the versions are taken in time order.
  for moment in @first + @totals.size..=since {
    var total = @totals[@totals.size - 1]
    for level, edit position in @positions {
      while queues.get(level, position) is some(version) and version.replaced_at == moment {
        if pins.holder(version) is none { total += archive.count_freed(version, edit @tally) }
        position += 1
        @versions += 1
      }
    }

    @totals.push_back(total)
  }

  (try @totals.get(since - @first)) - @freed
}

pub fn Forecast.note_refusal(edit self, now: Size) { @refused_at = now }

// Thinning has taken these versions from the queues for good, and has freed these slots. No later
// write can have a `since` that's before `unthinned_from`.
pub fn Forecast.note_thinning(edit self, versions: Size, slots: Size, unthinned_from: Size) {
  @versions -= versions
  @freed += slots
  while @first < unthinned_from {
    @totals.pop_front()
    @first += 1
  }
}
