// Retries a write that's refused, while small ones succeed in between, on disks whose history takes
// long to pass over.
import rewind { Device, Full, Layout }
import ./helpers { write_each }

const rounds = 1000
const allowed_time = 3s
const large = 2048

// The disk was blanked by mistake, and that was undone.
fn restored_disk() -> Device {
  var disk = Device.new(Layout { sectors: 1_000_000, spare: 2000, sector_size: 1 })
  write_each(edit disk)
  disk.restore(0)
  disk.restore(1_000_000)
  disk
}

fn bookmarked_disk(recent: Int?) -> Device {
  var disk = Device.new(Layout { sectors: 2_000_000, spare: 2_002_000, sector_size: 1, recent })
  write_each(edit disk)
  disk.add_bookmark("before", disk.now)
  write_each(edit disk)
  disk
}

// `room` gives what each round's refusal should name.
fn retry(label: Str, edit disk: Device, room: fn(Int) -> Int) {
  start = Clock.monotonic()
  for round in 0..rounds {
    var available: Int? = none
    _ = disk.write(0, [u8(1); large]) catch Full(full) { available = full.available }
    if available != room(round) {
      panic("{label}: round {round} wasn't refused with room for {room(round)}")
    }

    disk.write(0, "m")
    if Clock.monotonic() - start > allowed_time {
      panic("{label}: {round + 1} rounds took over {allowed_time}")
    }
  }

  Console.print("{label}: {rounds} rounds took {Clock.monotonic() - start}")
}

fn retry_with_free_storage(label: Str, take disk: Device, room: fn(Int) -> Int) {
  retry(label, edit disk, room)
  if disk.moments().size != disk.now + 1 { panic("{label}: a moment was lost") }
}

fn retry_with_full_storage(label: Str, take disk: Device) {
  for _ in 0..3000 { disk.write(0, "f") }
  retry(label, edit disk, _ => 2000)
}

fn main() {
  retry_with_free_storage("restored", restored_disk(), _ => 2000)
  retry_with_free_storage("bookmarked", bookmarked_disk(none), round => 2000 - round)
  retry_with_full_storage("restored and full", restored_disk())
  retry_with_full_storage("bookmarked and full", bookmarked_disk(500))
}
