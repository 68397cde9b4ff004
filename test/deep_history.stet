// Times a look at the past on a disk with a short history, and on one with 1,000 times as much. A
// look asks for a moment that may be lost, opens a view, and reads it in both ways.
import rewind { Device, Layout, Lost }

const page = 8
const looks = 2000

// The longer history is 2 or 3 times as slow. A search that went through it would be hundreds of
// times as slow, so this leaves plenty of room for a busy machine.
const allowed_slowdown = 20

// Gives a whole page and a sector of a split one this many versions each, with a bookmark on every
// 8th. About half of the moments get thinned.
fn disk_with_history(versions: Int) -> Device {
  var disk = Device.new(Layout { sectors: 2 * page, spare: 5 * versions, sector_size: 1 })
  for version in 0..versions {
    disk.write(0, [u8.wrap(version); page])
    disk.write(page, [u8.wrap(version)])
    if version % 8 == 0 { disk.add_bookmark("{version}", disk.now) }
  }

  disk
}

// Returns the best of several tries, since other work on the machine can only slow one down.
fn time_looks(versions: Int) -> Duration {
  var disk = disk_with_history(versions), buffer = [u8(0); 2 * page], best = 1h, lost = 0
  for _ in 0..10 {
    start = Clock.monotonic()
    for look in 1..=looks {
      view = disk.open_view(max(2, disk.now * look / looks - look % 7)) catch Lost(refusal) {
        lost += 1
        disk.open_view(refusal.after)
      }

      bytes = disk.read_view(view, 0, 2 * page)
      if bytes[0] != u8.wrap((view.moment - 1) / 2) or bytes[page] != u8.wrap(view.moment / 2 - 1) {
        panic("moment {view.moment} doesn't read as it should")
      }

      disk.read_view_into(view, 0, edit buffer)
      if buffer[..] != bytes[..] {
        panic("moment {view.moment} reads differently into a buffer")
      }

      disk.close_view(view)
    }

    best = min(best, Clock.monotonic() - start)
  }

  if lost == 0 { panic("no moment was lost, so refusals weren't timed") }
  best
}

fn main() {
  (short, long) = (time_looks(200), time_looks(200_000))
  Console.print("{looks} looks took {short} with a short history, and {long} with a long one")
  if long > short * allowed_slowdown { panic("the past gets slower as the history grows") }
}
