// Makes millions of writes, half of them to one busy sector, while bookmarks come and go. Then it
// replays them on a plain list, and compares that with the views of what remains.
import random
import rewind { Device, Layout }

const sectors = 50_000
const recent = 200_000
const writes = 3_000_000
const bookmark_every = 99_991
const bookmarks_kept = 4

// Returns the sector that each write went to. A sector holds the moment of its last write.
fn live(edit disk: Device) -> List<Int> {
  var rng = random.new(1), log = List<Int>()
  for moment in 1..=writes {
    sector = if rng.below(2) == 0 { 0 } else { rng.below(sectors) }
    disk.write(sector, u32(moment).le_bytes())
    log.push(sector)
    if moment % bookmark_every == 0 {
      number = moment / bookmark_every
      disk.add_bookmark("{number}", moment)

      // The first bookmark stays for good.
      if number - bookmarks_kept > 1 { disk.remove_bookmark("{number - bookmarks_kept}") }
    }
  }

  log
}

fn check_sector(edit disk: Device, moment: Int, sector: Int, expected: Int) {
  view = disk.open_view(moment)
  found = Int(disk.read_view(view, sector).load_le32(0))
  disk.close_view(view)
  if found != expected {
    panic("at {moment}, sector {sector} holds {found} and not {expected}")
  }
}

fn main() {
  var disk = Device.new(Layout { sectors, spare: 4 * recent, sector_size: 4, recent })
  log = live(edit disk)
  older = disk.moments().map(moment => Int(moment)).filter(moment => moment < writes - recent)
  bookmarked = disk.bookmarks().map(bookmark => Int(bookmark.moment))
  retained = Set.of(older)
  if not bookmarked.all(moment => moment >= writes - recent or retained.has(moment)) {
    panic("a bookmark's moment was lost")
  }

  // Every moment is checked at the sector that it wrote. The bookmarked and the oldest ones, which
  // have been through the most thinning, are checked in full.
  checked_in_full = Set.of(bookmarked + older.first_items(100))
  var plain = List.filled(sectors, 0)
  for at, sector in log {
    moment = at + 1
    if at >= writes - recent { check_sector(edit disk, at, sector, plain[sector]) }
    plain[sector] = moment
    if moment >= writes - recent or retained.has(moment) {
      check_sector(edit disk, moment, sector, moment)
    }

    if checked_in_full.has(moment) {
      for each_sector, expected in plain { check_sector(edit disk, moment, each_sector, expected) }
    }
  }

  Console.print("{recent} recent moments and {older.size} older ones read as they should")
}
