// Restores two bookmarks in turn, a million times. The history that's kept, and the time that it
// takes to read, have to stay about what they were after the first ten thousand.
import rewind { Device, Layout }

const sectors = 64
const looks = 2000

// The two times are about equal, so this leaves plenty of room for a busy machine.
const allowed_slowdown = 10

// Odd moments show the first write, and even ones the second.
fn contents(moment: Int) -> List<u8> {
  List.filled_by(sectors, at => u8(at + moment % 2 * 100 + 1))
}

fn check(edit disk: Device, moment: Int) {
  view = disk.open_view(moment)
  if disk.read_view(view, 0, sectors) != contents(moment) {
    panic("moment {moment} doesn't read as it should")
  }

  disk.close_view(view)
}

fn restore_until(edit disk: Device, restores: Int) {
  for moment in disk.now + 1..=2 + restores {
    if disk.restore(2 - moment % 2) != moment { panic("a restore didn't make moment {moment}") }
    check(edit disk, moment - 1)
  }
}

// Returns the best of several tries, since other work on the machine can only slow one down.
fn time_looks(edit disk: Device) -> Duration {
  moments = disk.moments()[1..].map(moment => Int(moment))
  var best = 1h
  for _ in 0..10 {
    start = Clock.monotonic()
    for look in 0..looks { check(edit disk, moments[look % moments.size]) }
    best = min(best, Clock.monotonic() - start)
  }

  best
}

fn main() {
  var disk = Device.new(Layout { sectors, spare: sectors, sector_size: 1 })
  for moment in 1..=2 {
    disk.add_bookmark("{moment}", disk.write(0, contents(moment)))
  }

  var times = List<Duration>()
  for restores in [10_000, 1_000_000] {
    restore_until(edit disk, restores)
    times.push(time_looks(edit disk))

    // The limit is eight whole disks. The rest are moment 0, the bookmarks and the present.
    if disk.moments().size > 8 + 4 { panic("{disk.moments().size} moments remain") }
  }

  Console.print(
    "{looks} looks took {times[0]} after 10,000 restores, and {times[1]} after a million"
  )
  if times[1] > times[0] * allowed_slowdown { panic("reading gets slower as restores are made") }
}
