import rewind { Device, Layout, NoSuchMoment, OutOfRange, PartialSector, ViewNotOpen }

fn small_disk() -> Device { Device.new(Layout { sectors: 3, spare: 8, sector_size: 1 }) }

test "a view shows the disk as it stood one write before a bad import" {
  var disk = small_disk()
  disk.write(0, "abc")
  disk.write(1, "B")
  bad_import = disk.write(0, "xxx")
  view = disk.open_view(bad_import - 1)
  expect disk.read_view(view, 0, 3) == "aBc".bytes

  var buffer = [u8(0); 2]
  disk.read_view_into(view, 1, edit buffer)
  expect buffer == ['B', 'c']
}

test "a view of the present doesn't follow later writes" {
  var disk = small_disk()
  blank = disk.open_view(0)
  disk.write(0, "a")
  first = disk.open_view(disk.now)
  disk.write(0, "xy")
  expect disk.read_view(blank, 0, 3) == [0, 0, 0]
  expect disk.read_view(first, 0, 3) == ['a', 0, 0]
}

test "a moment that hasn't happened is refused" {
  var disk = small_disk()
  disk.write(0, "a")
  moment = each(Int.min_value(), -1, 2, Int.max_value())
  expect disk.open_view(moment) fails NoSuchMoment { moment, now: 1 }
  expect disk.open_views().is_empty()
}

test "a closed view is refused, even while others show its moment" {
  var disk = small_disk(), buffer = [u8(0); 1]
  closed = disk.open_view(0)
  others = [disk.open_view(0), disk.open_view(0)]
  disk.close_view(closed)
  later = disk.open_view(0)
  expect disk.read_view(closed, 0) fails ViewNotOpen { moment: 0 }
  expect disk.read_view_into(closed, 0, edit buffer) fails ViewNotOpen { moment: 0 }
  expect disk.close_view(closed) fails ViewNotOpen { moment: 0 }
  expect disk.open_views() == [others[0], others[1], later]
}

test "a view's reads are checked like the disk's" {
  var disk = Device.new(Layout { sectors: 3, spare: 1 }), buffer = [u8(0); 100]
  view = disk.open_view(0)
  expect disk.read_view(view, 2, 2) fails OutOfRange { first: 2, count: 2, sectors: 3 }
  first = each(Int.min_value(), -9, Int.max_value())
  expect disk.read_view(view, first) fails OutOfRange { first, count: 1, sectors: 3 }
  expect disk.read_view_into(view, first, edit buffer[..0]) fails OutOfRange { first, .. }
  expect disk.read_view_into(view, 0, edit buffer) fails PartialSector { size: 100, .. }
}

test "another disk's view can't be read here, and closing it lets go of nothing" {
  var live = small_disk(), mirror = small_disk(), buffer = [u8(0); 1]
  live.write(0, "a")
  mirror.write(0, "b")
  (theirs, ours) = (live.open_view(1), mirror.open_view(1))
  expect mirror.read_view(theirs, 0) fails ViewNotOpen { moment: 1 }
  expect mirror.read_view_into(theirs, 0, edit buffer) fails ViewNotOpen { moment: 1 }
  expect mirror.close_view(theirs) fails ViewNotOpen { moment: 1 }

  for _ in 0..100 { mirror.write(0, "x") }
  expect mirror.read_view(ours, 0) == ['b'] and live.read_view(theirs, 0) == ['a']
}
