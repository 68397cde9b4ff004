// What several scripts use. It has no main, so it isn't run as one.
import rewind { Device }

// Writes the whole disk, a sector at a time. Its sectors have to be one byte each.
pub fn write_each(edit disk: Device) {
  for sector in 0..disk.sectors { disk.write(sector, "a") }
}
