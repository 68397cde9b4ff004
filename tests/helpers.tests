// What the tests in several files use.
import rewind { Device, Layout }

// What a moment shows, with a dot for each zero byte.
pub fn shown(edit disk: Device, moment: Int) -> Text {
  view = disk.open_view(moment)
  bytes = disk.read_view(view, 0, disk.sectors)
  disk.close_view(view)
  bytes.replace([0], ".").utf8_lossy()
}

// The last eight writes are recent, and the older ones have been thinned.
pub fn after_forty_writes() -> Device {
  var disk = Device.new(Layout { sectors: 1, spare: 16, sector_size: 1 })
  for _ in 0..40 { disk.write(0, "x") }
  disk
}
