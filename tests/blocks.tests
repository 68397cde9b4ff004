// The device as an ordinary disk.
import rewind { Device, Full, Layout, OutOfRange, PartialSector, ViewNotOpen }

fn small_disk() -> Device { Device.new(Layout { sectors: 4, spare: 2, sector_size: 2 }) }

test "a read returns the last write, or zeros if there was none" {
  var disk = small_disk()
  expect disk.write(1, "aabb") == 1
  expect disk.write(2, "cc") == 2
  expect disk.read(0, 4) == [0, 0, 'a', 'a', 'c', 'c', 0, 0]

  var buffer = [u8(9); 4]
  disk.read_into(2, edit buffer)
  expect buffer == ['c', 'c', 0, 0]
}

test "an empty write makes no moment" {
  var disk = small_disk()
  expect disk.write(4, "") == 0 and disk.now == 0
  expect disk.read(4, 0).is_empty()
}

test "sectors outside the disk are refused" {
  var disk = small_disk(), buffer = [u8(9); 4]
  first = each(Int.min_value(), -1, 3, 4, Int.max_value())
  expect disk.write(first, "aabb") fails OutOfRange { first, count: 2, sectors: 4 }
  expect disk.read(first, 2) fails OutOfRange { first, count: 2, sectors: 4 }
  expect disk.read_into(first, edit buffer) fails OutOfRange { .. }
  expect disk.read(0, each(Int.min_value(), -1, 5, Int.max_value())) fails OutOfRange { .. }
  expect disk.now == 0 and buffer == [9, 9, 9, 9]
}

test "a part of a sector is refused" {
  var disk = small_disk(), buffer = [u8(0); 1]
  expect disk.write(0, "abc") fails PartialSector { size: 3, sector_size: 2 }
  expect disk.read_into(0, edit buffer) fails PartialSector { size: 1, sector_size: 2 }
}

test "a closed view is reported before a part of a sector, and that before a bad range" {
  var disk = small_disk(), buffer = [u8(9); 3]
  expect disk.write(9, "abc") fails PartialSector { size: 3, sector_size: 2 }

  view = disk.open_view(0)
  disk.close_view(view)
  expect disk.read_view_into(view, 9, edit buffer) fails ViewNotOpen { moment: 0 }
  expect buffer == [9, 9, 9]
}

test "a write that doesn't fit beside what it replaces is refused whole" {
  var disk = small_disk()
  disk.write(0, "aabbccdd")
  expect disk.write(0, "xxyyzz") fails Full { needed: 3, available: 2 }
  expect disk.now == 1 and disk.read(0, 4) == "aabbccdd".bytes
}

test "a layout that can't work is refused" {
  huge = Int.max_value()
  expect Device.new(Layout { sectors: 0, spare: 1 }) fails :no_sectors
  expect Device.new(Layout { sectors: 1, spare: 0 }) fails :no_spare
  expect Device.new(Layout { sectors: 1, spare: 4, recent: each(-1, 5) }) fails :recent_out_of_range
  expect Device.new(Layout { sectors: 1, spare: 1, sector_size: 0 }) fails :empty_sectors
  expect Device.new(Layout { sectors: 1 << 32, spare: 1 }) fails :too_large
  expect Device.new(Layout { sectors: huge, spare: huge }) fails :too_large
  expect Device.new(Layout { sectors: 1, spare: 1, sector_size: huge }) fails :too_large
}
