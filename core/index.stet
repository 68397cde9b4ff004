// Finds where a sector's contents are stored, by address first and then by moment.
//
// A page has one chain of versions for as long as every write and restore changes it as a whole.
// The first that doesn't splits it for good, and gives each of its sectors a chain that starts from
// the page's latest version. The page's older versions stay where they are.

import ./chains { Chains, Place, Version }
import ./space { Slot }
import ./storage { Location, PagePlace, page_sectors }

// Names a chain, by the number of its page or its sector.
pub type Track = page(u32) | sector(u32)

pub spec fn Track.covers(self, sector: Int) -> Bool {
  match self {
    :page(page) => sector >= 0 and sector / page_sectors == page
    :sector(only) => sector == only
  }
}

pub spec fn Track.first_sector(self) -> Size {
  match self {
    :page(page) => Int(page) * page_sectors
    :sector(sector) => sector
  }
}

// A version that a write or a restore has replaced. It shows in the moments `made_at..replaced_at`.
pub data Retired { track: Track, made_at: Size, replaced_at: Size }

pub spec fn Retired.shows_at(self, moment: Size) -> Bool { @made_at <= moment < @replaced_at }

// The number of sectors that the version covers. If it's blank or shared, it has no slots of its
// own.
pub fn Retired.sectors(self) -> Size {
  if @track is :page(_) { page_sectors } else { 1 }
}

pub type Page = blank | whole(PagePlace) | split

pub type Index { pages: Chains, sectors: Chains }
  // A sector's chain is blank until its page is split, and then takes over from the page's.
  claim every sector: Size {
    if @is_split(sector / page_sectors) {
      @sectors.last_change(sector) >= @whole_change(sector / page_sectors) and every moment: Int {
        moment >= @whole_change(sector / page_sectors) or @sectors.place(sector, moment) is none
      }
    } else {
      @sectors.last_change(sector) == 0
    }
  }
  claim every sector: Int { not @sectors.is_split(sector) }

pub spec fn Index.is_split(self, page: Int) -> Bool { @pages.is_split(page) }

// When a page was last changed as a whole, or 0 if it never was.
pub spec fn Index.whole_change(self, page: Int) -> Int { @pages.last_change(page) }

// When a sector was last changed, or 0 if it never was.
pub spec fn Index.last_change(self, sector: Size) -> Int {
  page = sector / page_sectors
  if @is_split(page) { @sectors.last_change(sector) } else { @whole_change(page) }
}

// Where the version is that a sector was given at exactly this moment, if the index has it.
pub spec fn Index.location(self, sector: Size, made_at: Int) -> Location? {
  opaque
  page = sector / page_sectors
  if @is_split(page) and made_at >= @whole_change(page) {
    in_slot((try @sectors.place(sector, made_at)).stored)
  } else {
    in_page((try @pages.place(page, made_at)).stored, sector)
  }
}

spec fn in_slot(slot: Slot?) -> Location {
  if slot is some(at) { :slot(at) } else { :blank }
}

spec fn in_page(place: PagePlace?, sector: Size) -> Location {
  if place is some(at) { :page(at, sector % page_sectors) } else { :blank }
}

// Whether a sector's version is a blank one. Every sector has one of those at 0.
pub spec fn Index.is_blank(self, sector: Size, made_at: Int) -> Bool {
  made_at == 0 or @location(sector, made_at) == :blank
}

// Whether the index has a sector's version of `made_at`, and knows of no later change to it up to
// the moment. A sector that has never changed counts as having a version of 0.
pub spec fn Index.is_last(self, sector: Size, made_at: Int, moment: Int) -> Bool {
  0 <= made_at <= moment
    and (made_at == 0 or @location(sector, made_at) is not none)
    and not made_at < @whole_change(sector / page_sectors) <= moment
    and every later: Int {
      if made_at < later <= moment { @location(sector, later) is none }
    }
}

// Whether the only change is a new latest version of each sector in the track.
pub spec fn Index.has_added(self, before: Index, track: Track, now: Size, place: u32?) -> Bool {
  every sector: Size {
    @last_change(sector) == (if track.covers(sector) { now } else { before.last_change(sector) })
      and every moment: Int {
        @location(sector, moment)
          == if track.covers(sector) and moment == now {
            some(track.location(sector, place))
          } else {
            before.location(sector, moment)
          }
      }
  }
}

pub spec fn Index.has_same_pages(self, before: Index) -> Bool {
  every page: Int {
    @is_split(page) == before.is_split(page) and @whole_change(page) == before.whole_change(page)
  }
}

// Where one of a track's sectors is, in a version that has this place.
pub spec fn Track.location(self, sector: Size, place: u32?) -> Location {
  if self is :page(_) { in_page(place, sector) } else { in_slot(place) }
}

// No version is later than a sector's last change, and that one is always there.
pub proof fn Index.ends_at_last_change(self, sector: Size) {
  require sector >= 0
  claim every moment: Int {
    if @location(sector, moment) is not none { 0 < moment <= @last_change(sector) }
  }

  claim @last_change(sector) == 0 or @location(sector, @last_change(sector)) is not none

  @pages.ends_at_last_change(sector / page_sectors)
  @sectors.ends_at_last_change(sector)
}

pub fn Index.new(sectors: Size, spare: Size) -> Index {
  claim every sector: Size {
    result.last_change(sector) == 0 and result.whole_change(sector / page_sectors) == 0
  }

  // Blocks are about half full, so this is room for a history of whole pages.
  room = 2 * (spare / page_sectors)
  pages = sectors.ceil_div(page_sectors)
  Index { pages: Chains.dense(pages, room), sectors: Chains.sparse(pages * page_sectors) }
}

pub inline fn Index.page(self, page: Size) -> Page {
  claim match result {
    :blank => not @is_split(page)
      and (@whole_change(page) == 0
        or @pages.place(page, @whole_change(page)) == Place { stored: none })
    :whole(place) => not @is_split(page)
      and @pages.place(page, @whole_change(page)) == Place { stored: place }
    :split => @is_split(page)
  }

  latest = @pages.latest(page)
  if @pages.head(page) is :split { return :split }
  if latest.number > 0 and not latest.is_blank { :whole(latest.place) } else { :blank }
}

// The moment has to be one whose versions are all still here.
pub inline fn Index.page_at(self, page: Size, moment: Size) -> Page {
  claim if result is :split { @is_split(page) and moment >= @whole_change(page) }
  claim every sector: Size {
    every made_at: Int {
      if sector / page_sectors == page and @is_last(sector, made_at, moment) {
        match result {
          :blank => @is_blank(sector, made_at)
          :whole(place) => @location(sector, made_at) == :page(place, sector % page_sectors)
          :split => true
        }
      }
    }
  }

  if @pages.latest(page).made_at <= moment { return @page(page) }
  if @pages.find(page, moment) is some(place) { :whole(place) } else { :blank }
}

// Returns none if the sector was blank then.
pub inline fn Index.sector_at(self, sector: Size, moment: Size) -> Slot? {
  proved require @is_split(sector / page_sectors) and moment >= @whole_change(sector / page_sectors)
  claim every made_at: Int {
    if @is_last(sector, made_at, moment) {
      if result is some(slot) {
        @location(sector, made_at) == :slot(slot)
      } else {
        @is_blank(sector, made_at)
      }
    }
  }

  @sectors.find(sector, moment)
}

// Records the newest version of a page that isn't split, and returns the one that it replaces. A
// version with no place is blank.
pub fn Index.add_page(edit self, page: Size, now: Size, place: PagePlace?) -> Retired? {
  spec last = (old self).whole_change(page)
  proved require page < 1 << 32 and not @is_split(page) and now > last
  claim @has_added(old self, :page(u32(page)), now, place)
  claim every each: Int {
    @is_split(each) == (old self).is_split(each)
      and @whole_change(each) == if each == page { now } else { (old self).whole_change(each) }
  }

  claim if result is some(retired) {
    retired.track == :page(u32(page))
      and retired.made_at == last
      and last > 0
      and retired.replaced_at == now
  } else {
    last == 0
  }

  made_at = try @pages.add(page, now, place)
  Retired { track: :page(u32(page)), made_at, replaced_at: now }
}

// Records the newest version of a split page's sector, and returns the one that it replaces.
pub fn Index.add_sector(edit self, sector: Size, now: Size, slot: Slot?) -> Retired? {
  spec last = (old self).last_change(sector)
  proved require sector < 1 << 32 and @is_split(sector / page_sectors) and now > last
  claim @has_added(old self, :sector(u32(sector)), now, slot) and @has_same_pages(old self)
  claim if result is some(retired) {
    retired.track == :sector(u32(sector))
      and retired.made_at == last
      and last > 0
      and retired.replaced_at == now
  } else {
    last == 0
  }

  made_at = try @sectors.add(sector, now, slot)
  Retired { track: :sector(u32(sector)), made_at, replaced_at: now }
}

// Splits a page whose latest version is in these slots, unless it's blank.
pub fn Index.split(edit self, page: Size, slots: [Slot; page_sectors]) {
  spec last = (old self).whole_change(page)
  proved require not @is_split(page)
  claim every each: Int {
    @is_split(each) == ((old self).is_split(each) or each == page)
      and @whole_change(each) == (old self).whole_change(each)
  }

  claim every sector: Size {
    @last_change(sector) == (old self).last_change(sector) and every moment: Int {
      @location(sector, moment)
        == if sector / page_sectors == page
            and moment == last
            and not (old self).is_blank(sector, last) {
              some(:slot(slots[sector % page_sectors]))
            } else {
              (old self).location(sector, moment)
            }
    }
  }

  proof @pages.ends_at_last_change(page)
  spec is_blank = @pages.latest(page).is_blank
  for offset, slot in slots {
    invariant every sector: Int {
      if page * page_sectors <= sector < page * page_sectors + offset {
        @sectors.last_change(sector) == last and every moment: Int {
          @sectors.place(sector, moment)
            == if moment == last and last > 0 {
              some(Place {
                stored: if is_blank { none } else { some(slots[sector % page_sectors]) },
              })
            } else {
              none
            }
        }
      } else {
        @sectors.last_change(sector) == (old @sectors).last_change(sector) and every moment: Int {
          @sectors.place(sector, moment) == (old @sectors).place(sector, moment)
        }
      }
    }

    @sectors.inherit(page * page_sectors + offset, Version { ..@pages.latest(page), place: slot })
  }

  @pages.split(page)
}

// Lists a sector's versions that haven't been removed, oldest first.
pub fn Index.versions(self, sector: Size) -> List<Version> {
  page = sector / page_sectors
  var versions = @pages.older(page).list(), latest = @pages.latest(page)
  if @page(page) is :split {
    versions.extend(@sectors.older(sector))
    latest = @sectors.latest(sector)
  }

  versions.retain(version => not version.is_removed)
  if latest.number > 0 { versions.push(latest) }
  versions
}

// Starts loading a page's entry, so that other work can overlap the wait. Any page may be named.
pub fn Index.prefetch_page(self, page: Int) { @pages.prefetch(page) }

// Starts loading what `page_at` will search. The page may be past the end of the disk.
pub fn Index.prefetch_search(self, page: Size, moment: Size) {
  @pages.prefetch(page + 4)
  if page < @pages.count() and @pages.latest(page).made_at > moment { @pages.prefetch_older(page) }
}

// Starts loading where `add_page` will put the version that it replaces.
pub fn Index.prefetch_end(self, page: Size) { @pages.prefetch_end(page) }

// Starts loading what `remove` will read for each of these versions.
pub fn Index.prefetch_removals(self, versions: [Retired]) {
  for version in versions {
    match version.track {
      :page(page) => @pages.prefetch(page)
      :sector(sector) => @sectors.prefetch(sector)
    }
  }

  for version in versions {
    match version.track {
      :page(page) => @pages.prefetch_older(page)
      :sector(sector) => @sectors.prefetch_older(sector)
    }
  }
}

// Returns what `remove` would.
pub fn Index.place_of(self, version: Retired) -> u32? {
  claim every sector: Size {
    if version.track.covers(sector) {
      @location(sector, version.made_at) == version.track.location(sector, result)
    }
  }

  match version.track {
    :page(page) => @pages.place_of(page, version.made_at)
    :sector(sector) => @sectors.place_of(sector, version.made_at)
  }
}

// Forgets a version, and returns the page's place or the sector's slot, unless it was blank.
pub fn Index.remove(edit self, version: Retired) -> u32? {
  claim @has_same_pages(old self)
  claim every sector: Size {
    @last_change(sector) == (old self).last_change(sector) and every moment: Int {
      if version.track.covers(sector) and moment == version.made_at {
        @location(sector, moment) is none
          and (old self).location(sector, moment) == version.track.location(sector, result)
      } else {
        @location(sector, moment) == (old self).location(sector, moment)
      }
    }
  }

  match version.track {
    :page(page) => @pages.remove(page, version.made_at)
    :sector(sector) => @sectors.remove(sector, version.made_at)
  }
}
