import rewind { Device, Full, Layout, Lost }

// Writes to sector 0 until the disk reaches a moment. Each write holds its own moment's low byte.
fn write_until(edit disk: Device, moment: Int) {
  while disk.now < moment { disk.write(0, [u8.wrap(disk.now + 1)]) }
}

fn one_sector(spare: Int, recent: Int) -> Device {
  Device.new(Layout { sectors: 1, spare, sector_size: 1, recent })
}

test "a lost moment is refused, and the nearest ones that remain can be opened" {
  var disk = one_sector(8, 2)
  write_until(edit disk, 100)
  expect disk.open_view(70) fails Lost { moment: 70, before: 64, after: 80 }
  expect disk.add_bookmark("too late", 70) fails Lost { moment: 70, before: 64, after: 80 }
  for moment in [64, 80, 98, 99] {
    expect disk.read_view(disk.open_view(moment), 0) == [u8(moment)]
  }
}

test "a bookmark and a view hold their moments through any amount of thinning" {
  var disk = one_sector(8, 2)
  write_until(edit disk, 5)
  disk.add_bookmark("three", 3)
  view = disk.open_view(5)
  write_until(edit disk, 10_000)
  expect disk.read_view(view, 0) == [5]
  expect disk.read_view(disk.open_bookmark("three"), 0) == [3]
  expect disk.open_view(4) fails Lost { moment: 4, before: 3, after: 5 }
}

test "when bookmarks fill the space, writes are refused until one is removed" {
  var disk = one_sector(2, 0)
  for moment in 1..=2 {
    write_until(edit disk, moment)
    disk.add_bookmark("{moment}", moment)
  }

  write_until(edit disk, 3)
  expect disk.write(0, "x") fails Full { needed: 1, available: 0 }
  disk.remove_bookmark("1")
  write_until(edit disk, 50)
  expect disk.read_view(disk.open_bookmark("2"), 0) == [2]
}

test "a write that's too large to fit doesn't cost the history that it would have replaced" {
  var disk = Device.new(Layout { sectors: 4, spare: 3, sector_size: 1, recent: 0 })
  disk.write(0, "abcd")
  write_until(edit disk, 4)
  expect disk.write(0, "wxyz") fails Full { needed: 4, available: 3 }
  expect disk.read_view(disk.open_view(1), 0, 4) == "abcd".bytes
  for moment in 2..=4 {
    expect disk.read_view(disk.open_view(moment), 0) == [u8(moment)]
  }
}

test "each refusal reports the room that there is at that time" {
  var disk = Device.new(Layout { sectors: 4, spare: 3, sector_size: 1, recent: 0 })
  disk.write(0, "abcd")
  write_until(edit disk, 4)
  for _ in 0..2 {
    expect disk.write(0, "wxyz") fails Full { needed: 4, available: 3 }
  }

  view = disk.open_view(2)
  expect disk.write(0, "wxyz") fails Full { needed: 4, available: 2 }
  disk.close_view(view)
  expect disk.write(0, "wxyz") fails Full { needed: 4, available: 3 }
  expect disk.write(0, "xyz") == 5
}

// These last two are examples of warnings in README.md and NOTES.md.
test "one step of thinning can drop far more than the write needs" {
  var disk = Device.new(Layout { sectors: 1024, spare: 2100, sector_size: 1 })
  for _ in 0..3124 { disk.write(disk.now % 1024, "x") }
  expect disk.moments().size == 3125

  disk.write(disk.now % 1024, "x")
  expect disk.open_view(2047) fails Lost { moment: 2047, before: 0, after: 2048 }
}

test "a smaller write can find less room, since it leaves more writes recent" {
  var disk = Device.new(Layout { sectors: 4, spare: 4, sector_size: 1, recent: 4 })
  disk.add_bookmark("start", disk.write(0, "abcd"))
  disk.write(0, "xx")
  disk.write(0, "yy")
  expect disk.write(0, "zzzz") fails Full { needed: 4, available: 2 }
  expect disk.write(0, "zz") fails Full { needed: 2, available: 0 }
}
