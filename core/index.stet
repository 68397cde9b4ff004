// Finds where a sector's contents are stored, by address first and then by moment.
//
// A page has one chain of versions for as long as every write covers all of it. The first write to
// only a part splits it for good, and gives each of its sectors a chain that starts from the page's
// latest version. The page's older versions stay where they are.

import ./chain { Chain, Version }
import ./space { Slot }
import ./storage { PagePlace, page_sectors }

// Names a chain, by a page's number or by a position in `Index.sectors`.
pub type Track = page(u32) | sector(u32)

// A version that a later write has replaced. It shows in the moments `written_at..replaced_at`.
pub data Retired { track: Track, written_at: Size, replaced_at: Size }

pub spec fn Retired.shows_at(self, moment: Size) -> Bool { @written_at <= moment < @replaced_at }

// The number of slots that the version takes up.
pub fn Retired.slots(self) -> Size {
  if @track is :page(_) { page_sectors } else { 1 }
}

// What a page holds. `split` has the position of its first sector's chain, and the rest follow.
pub type Page = blank | whole(PagePlace) | split(u32)

pub type Index {
  // Reading the present needs only this list, which is small enough to stay in the cache.
  present: List<Page>,
  pages: List<Chain>,
  sectors: List<Chain> = [],
}

pub fn Index.new(sectors: Size) -> Index {
  pages = sectors.ceil_div(page_sectors)
  Index { present: List.filled(pages, Page.blank), pages: List.filled(pages, Chain.new()) }
}

pub fn Index.page(self, page: Size) -> Page { @present[page] }

// The moment has to be one whose versions are all still here.
pub fn Index.page_at(self, page: Size, moment: Size) -> Page {
  chain = @pages[page]
  if chain.latest.written_at <= moment { return @present[page] }
  if chain.find(moment) is some(place) { :whole(place) } else { :blank }
}

// Returns none if the sector was still blank then.
pub fn Index.sector_at(self, position: Size, moment: Size) -> Slot? {
  @sectors[position].find(moment)
}

// Records the newest version of a page that isn't split, and returns the one that it replaces.
pub fn Index.add_page(edit self, page: Size, now: Size, place: PagePlace) -> Retired? {
  @present[page] = :whole(place)
  written_at = try @pages[page].add(now, place)
  Retired { track: :page(u32(page)), written_at, replaced_at: now }
}

// Records the newest version of a split page's sector, and returns the one that it replaces.
pub fn Index.add_sector(edit self, position: Size, now: Size, slot: Slot) -> Retired? {
  written_at = try @sectors[position].add(now, slot)
  Retired { track: :sector(u32(position)), written_at, replaced_at: now }
}

// Splits a page whose latest version is in these slots, and returns its first sector's position.
pub fn Index.split(edit self, page: Size, slots: [Slot; page_sectors]) -> Size {
  position = @sectors.size
  for slot in slots {
    @sectors.push(Chain.new(Version { ..@pages[page].latest, place: slot }))
  }

  @present[page] = :split(u32(position))
  position
}

// Lists a sector's versions that haven't been removed, oldest first.
pub fn Index.versions(self, sector: Size) -> List<Version> {
  page = sector / page_sectors
  var versions = List<Version>(), latest = @pages[page].latest
  @pages[page].list_older(edit versions)
  if @present[page] is :split(position) {
    chain = @sectors[position + sector % page_sectors]
    chain.list_older(edit versions)
    latest = chain.latest
  }

  if latest.number > 0 { versions.push(latest) }
  versions
}

pub fn Index.prefetch_write(self, page: Size) {
  @present.prefetch(page)
  @pages.prefetch(page)
}

// Starts loading what `page_at` will search. The page may be past the end of the disk.
pub fn Index.prefetch_search(self, page: Size, moment: Size) {
  @pages.prefetch(page + 4)
  if @pages.get(page) is some(chain) and chain.latest.written_at > moment { chain.prefetch_older() }
}

// Starts loading where `add_page` will put the version that it replaces.
pub fn Index.prefetch_end(self, page: Size) { @pages[page].prefetch_end() }

// Starts loading what `remove` will read for each of these versions.
pub fn Index.prefetch_removals(self, versions: [Retired]) {
  for version in versions {
    match version.track {
      :page(page) => @pages.prefetch(page)
      :sector(position) => @sectors.prefetch(position)
    }
  }

  for version in versions {
    match version.track {
      :page(page) => @pages[page].prefetch_older()
      :sector(position) => @sectors[position].prefetch_older()
    }
  }
}

// Forgets a version, and returns the page's place or the sector's slot.
pub fn Index.remove(edit self, version: Retired) -> u32 {
  match version.track {
    :page(page) => @pages[page].remove(version.written_at)
    :sector(position) => @sectors[position].remove(version.written_at)
  }
}
