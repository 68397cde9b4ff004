import rewind { Device, Layout, Lost, NoSuchMoment, Run }

fn four_sectors() -> Device { Device.new(Layout { sectors: 4, spare: 8, sector_size: 1 }) }

test "neighbors are joined, whichever moment comes first" {
  var disk = four_sectors()
  disk.write(0, "abcd")
  disk.write(1, "XY")
  disk.write(3, "Z")
  (a, b) = each((1, 3), (3, 1))
  expect disk.differences(a, b) == [Run { first: 1, count: 3 }]
}

test "another write of the same bytes is a difference" {
  var disk = four_sectors()
  disk.write(0, "abcd")
  disk.write(0, "a")
  disk.write(2, "Q")
  expect disk.differences(1, 3) == [Run { first: 0, count: 1 }, Run { first: 2, count: 1 }]
  expect disk.differences(3, 3).is_empty()
}

test "written zeros differ from an unwritten sector, and a run goes on across pages" {
  var disk = Device.new(Layout { sectors: 30, spare: 8, sector_size: 1 })
  disk.write(6, [u8(0); 20])
  expect disk.differences(0, 1) == [Run { first: 6, count: 20 }]
}

test "a bad moment is refused as it is for a view, and the first one is reported" {
  var disk = Device.new(Layout { sectors: 1, spare: 8, sector_size: 1, recent: 2 })
  for _ in 0..100 { disk.write(0, "x") }
  bad = each(Int.min_value(), -1, 101, Int.max_value())
  expect disk.differences(bad, 70) fails NoSuchMoment { moment: bad, now: 100 }
  expect disk.differences(100, bad) fails NoSuchMoment { moment: bad, now: 100 }
  expect disk.differences(70, bad) fails Lost { moment: 70, before: 64, after: 80 }
  expect disk.differences(70, 1) fails Lost { moment: 70, before: 64, after: 80 }
}
