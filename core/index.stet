// Finds where a sector's contents are stored, by address first and then by moment.
//
// A page has one chain of versions for as long as every write covers all of it. The first write to
// only a part splits it for good, and gives each of its sectors a chain that starts from the page's
// latest version. The page's older versions stay where they are.

import ./chains { Chains, Version }
import ./space { Slot }
import ./storage { PagePlace, page_sectors }

// Names a chain, by the number of its page or its sector.
pub type Track = page(u32) | sector(u32)

// A version that a later write has replaced. It shows in the moments `written_at..replaced_at`.
pub data Retired { track: Track, written_at: Size, replaced_at: Size }

pub spec fn Retired.shows_at(self, moment: Size) -> Bool { @written_at <= moment < @replaced_at }

// The number of slots that the version takes up.
pub fn Retired.slots(self) -> Size {
  if @track is :page(_) { page_sectors } else { 1 }
}

pub type Page = blank | whole(PagePlace) | split

pub type Index { pages: Chains, sectors: Chains }

pub fn Index.new(sectors: Size, spare: Size) -> Index {
  // Blocks are about half full, so this is room for a history of whole pages.
  room = 2 * (spare / page_sectors)
  pages = sectors.ceil_div(page_sectors)
  Index { pages: Chains.dense(pages, room), sectors: Chains.sparse(pages * page_sectors) }
}

pub inline fn Index.page(self, page: Size) -> Page {
  latest = @pages.latest(page)
  if @pages.is_split(page) { return :split }
  if latest.number > 0 { :whole(latest.place) } else { :blank }
}

// The moment has to be one whose versions are all still here.
pub inline fn Index.page_at(self, page: Size, moment: Size) -> Page {
  if @pages.latest(page).written_at <= moment { return @page(page) }
  if @pages.find(page, moment) is some(place) { :whole(place) } else { :blank }
}

// Returns none if the sector was still blank then.
pub inline fn Index.sector_at(self, sector: Size, moment: Size) -> Slot? {
  @sectors.find(sector, moment)
}

// Records the newest version of a page that isn't split, and returns the one that it replaces.
pub fn Index.add_page(edit self, page: Size, now: Size, place: PagePlace) -> Retired? {
  written_at = try @pages.add(page, now, place)
  Retired { track: :page(u32(page)), written_at, replaced_at: now }
}

// Records the newest version of a split page's sector, and returns the one that it replaces.
pub fn Index.add_sector(edit self, sector: Size, now: Size, slot: Slot) -> Retired? {
  written_at = try @sectors.add(sector, now, slot)
  Retired { track: :sector(u32(sector)), written_at, replaced_at: now }
}

// Splits a page whose latest version is in these slots.
pub fn Index.split(edit self, page: Size, slots: [Slot; page_sectors]) {
  for offset, slot in slots {
    @sectors.inherit(page * page_sectors + offset, Version { ..@pages.latest(page), place: slot })
  }

  @pages.split(page)
}

// Lists a sector's versions that haven't been removed, oldest first.
pub fn Index.versions(self, sector: Size) -> List<Version> {
  page = sector / page_sectors
  var versions = @pages.older(page).list(), latest = @pages.latest(page)
  if @page(page) is :split {
    versions.extend(@sectors.older(sector))
    latest = @sectors.latest(sector)
  }

  versions.retain(version => not version.is_removed)
  if latest.number > 0 { versions.push(latest) }
  versions
}

// Starts loading a page's entry, so that other work can overlap the wait. Any page may be named.
pub fn Index.prefetch_page(self, page: Int) { @pages.prefetch(page) }

// Starts loading what `page_at` will search. The page may be past the end of the disk.
pub fn Index.prefetch_search(self, page: Size, moment: Size) {
  @pages.prefetch(page + 4)
  if page < @pages.count() and @pages.latest(page).written_at > moment {
    @pages.prefetch_older(page)
  }
}

// Starts loading where `add_page` will put the version that it replaces.
pub fn Index.prefetch_end(self, page: Size) { @pages.prefetch_end(page) }

// Starts loading what `remove` will read for each of these versions.
pub fn Index.prefetch_removals(self, versions: [Retired]) {
  for version in versions {
    match version.track {
      :page(page) => @pages.prefetch(page)
      :sector(sector) => @sectors.prefetch(sector)
    }
  }

  for version in versions {
    match version.track {
      :page(page) => @pages.prefetch_older(page)
      :sector(sector) => @sectors.prefetch_older(sector)
    }
  }
}

// Forgets a version, and returns the page's place or the sector's slot.
pub fn Index.remove(edit self, version: Retired) -> u32 {
  match version.track {
    :page(page) => @pages.remove(page, version.written_at)
    :sector(sector) => @sectors.remove(sector, version.written_at)
  }
}
