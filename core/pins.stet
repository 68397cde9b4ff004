// The moments that open views and bookmarks hold, and the versions that are kept just for them.

import sorted { SortedMap }
import ./index { Retired }

type Pin { holders: Size = 0, parked: List<Retired> = [] }

pub type Pins {
  by_moment: SortedMap<Size, Pin>,
  // This changes whenever a holder comes or goes.
  pub readonly revision: u64 = 0,
}
  claim @by_moment.is_valid()
  claim every moment: Size {
    if @by_moment.get(moment) is some(pin) { pin.holders > 0 }
  }

pub fn Pins.new() -> Pins {
  claim every moment: Size { result.holders(moment) == 0 }
  claim every version: Retired { not result.has_parked(version) }

  Pins { by_moment: SortedMap.new() }
}

pub spec fn Pins.holders(self, moment: Size) -> Int { @by_moment.get(moment)?.holders else 0 }

pub fn Pins.has(self, moment: Size) -> Bool { @by_moment.has(moment) }

pub spec fn Pins.has_parked(self, version: Retired) -> Bool {
  any moment: Size {
    @by_moment.get(moment) is some(pin) and pin.parked.has(version)
  }
}

// Whether some pinned moment shows this version.
pub spec fn Pins.needs(self, version: Retired) -> Bool {
  any moment: Size { @has(moment) and version.shows_at(moment) }
}

pub fn Pins.add(edit self, moment: Size) {
  claim every other: Size {
    @holders(other) == (old self).holders(other) + Int(other == moment)
  }

  claim every version: Retired { @has_parked(version) == (old self).has_parked(version) }

  @revision +%= 1
  @by_moment.get_or_insert(moment, Pin {}).holders += 1
}

// Undoes one `add`. If that was the moment's last holder, it returns the versions parked there.
pub fn Pins.remove(edit self, moment: Size) -> List<Retired> {
  claim every other: Size {
    @holders(other) == (old self).holders(other) - Int(other == moment)
  }

  claim every version: Retired {
    (old self).has_parked(version) == (@has_parked(version) or result.has(version))
  }

  @revision +%= 1
  edit pin = @by_moment.get(moment) else panic("each view and bookmark has a pin")
  pin.holders -= 1
  if pin.holders > 0 { return [] }

  parked = pin.parked.take()
  _ = @by_moment.remove(moment)
  parked
}

// Returns a pinned moment that shows this version, if there is one. It picks the latest, since
// old bookmarks tend to be removed first.
pub fn Pins.holder(self, version: Retired) -> Size? {
  claim (result is not none) == @needs(version)

  moment = try @last_up_to(version.replaced_at - 1)
  if moment >= version.made_at { moment } else { none }
}

// Sets a version aside with the pin that needs it, so that thinning doesn't keep looking at it.
pub fn Pins.park(edit self, holder: Size, version: Retired) {
  claim every moment: Size { @holders(moment) == (old self).holders(moment) }
  claim every moment: Size { @has(moment) == (old self).has(moment) }
  claim every each: Retired {
    @has_parked(each) == ((old self).has_parked(each) or each == version)
  }

  edit pin = @by_moment.get(holder) else panic("a version's holder is pinned")
  pin.parked.push(version)
}

pub fn Pins.first_from(self, moment: Size) -> Size? {
  claim if result is some(first) { first >= moment and @has(first) }
  claim every pinned: Size {
    if @has(pinned) and pinned >= moment { result is some(first) and first <= pinned }
  }

  for entry in @by_moment.iter().at_least(moment) { return entry.key }
  none
}

pub fn Pins.last_up_to(self, moment: Size) -> Size? {
  claim if result is some(last) { last <= moment and @has(last) }
  claim every pinned: Size {
    if @has(pinned) and pinned <= moment { result is some(last) and last >= pinned }
  }

  for entry in @by_moment.iter().at_most(moment).descending() { return entry.key }
  none
}
