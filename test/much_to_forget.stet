// Forgets over a million moments of a full disk, and then fills just the room that they took.
import rewind { Device, Layout }

const sectors = 1_000_000
const signed_off = 1_200_000

// These sectors were overwritten by then, so only forgotten moments show their first write.
const overwritten = signed_off - sectors

fn check(edit disk: Device) {
  moments = disk.moments()
  if moments[1] != signed_off or moments.size != 2 + disk.now - signed_off {
    panic("at {disk.now}, {moments.size} moments remain, and the oldest is {moments[1]}")
  }

  view = disk.open_view(signed_off)
  expected = "b".repeat(overwritten) + "a".repeat(sectors - overwritten)
  if disk.read_view(view, 0, sectors) != expected.bytes {
    panic("at {disk.now}, moment {signed_off} doesn't read as it should")
  }

  disk.close_view(view)
}

fn main() {
  var disk = Device.new(Layout { sectors, spare: sectors, sector_size: 1 })
  for text in ["a", "b"] {
    for sector in 0..sectors { disk.write(sector, text) }
  }

  start = Clock.monotonic()
  lost = disk.forget_before(signed_off)
  Console.print("forgetting {lost} moments took {Clock.monotonic() - start}")
  if lost != 1_199_999 { panic("{lost} moments were counted as lost") }
  check(edit disk)

  for sector in 0..overwritten { disk.write(sector, "c") }
  check(edit disk)
}
