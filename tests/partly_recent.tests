// A write or restore that's no longer recent is partly recent, until as many sectors as the recent
// limit have been written or restored after it.
import rewind { Device, Full, Layout, Lost }
import ./helpers { after_forty_writes }

// Writes single sectors in turn, round and round. The recent limit is 500.
fn after_writes(writes: Int) -> Device {
  var disk = Device.new(Layout { sectors: 1000, spare: 1000, sector_size: 1 })
  for at in 0..writes { disk.write(at % 1000, [u8(1 + at % 251)]) }
  disk
}

// The import is moment 5,632.
fn after_import() -> Device {
  var disk = after_writes(5631)
  disk.write(0, "i".repeat(600))
  disk
}

test "a mistaken restore can be undone after small writes have landed" {
  var disk = after_writes(5555)
  good = disk.read(0, 1000)
  disk.restore(0)
  for _ in 0..each(1, 499) { disk.write(0, "x") }
  disk.restore(5555)
  expect disk.read(0, 1000) == good
}

test "the moment before a large import goes only when a write can't be made otherwise" {
  var disk = after_import()
  for _ in 0..400 {
    disk.write(0, "x")
    expect disk.moments().has(5631)
  }

  expect disk.write(0, "x") == 6033
  expect disk.open_view(5631) fails Lost { moment: 5631, before: 0, after: 5632 }
}

test "forgetting doesn't spare the moment before a partly recent write" {
  var disk = after_import()
  disk.write(0, "x")
  disk.forget_before(5633)
  expect disk.moments() == [0, 5632, 5633]
}

test "writes of one sector are never partly recent, so no more is spared for them" {
  disk = after_forty_writes()
  expect disk.moments() == [0, 8, 12, 16, 20, 24, 26, 28, 30, 32, 33, 34, 35, 36, 37, 38, 39, 40]
}

test "closing a view of the moment before a partly recent write doesn't lose it" {
  var disk = after_import()
  view = disk.open_view(5631)
  for _ in 0..400 { disk.write(0, "x") }
  expect disk.write(0, "x") fails Full { needed: 1, available: 0 }
  disk.close_view(view)
  expect disk.moments().has(5631)
  expect disk.write(0, "x") == 6033
}

test "a write that takes that moment takes the older ones too, even those that cost no room" {
  var disk = Device.new(Layout { sectors: 8, spare: 4, sector_size: 1, recent: 4 })
  for sector in [4, 5, 6, 7, 0, 1, 2, 3] { disk.write(sector, "a") }
  disk.add_bookmark("two", 2)
  disk.write(0, "bbbb")
  expect disk.moments() == [0, 1, 2, 3, 4, 5, 6, 7, 8, 9]
  disk.write(0, "c")
  expect disk.moments() == [0, 2, 9, 10]
}
