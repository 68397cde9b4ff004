import rewind { Change, Device, Layout, OutOfRange }

test "a sector's changes are its own writes, including those that covered others too" {
  var disk = Device.new(Layout { sectors: 3, spare: 8, sector_size: 1 })
  disk.write(0, "ab")
  disk.write(0, "c")
  disk.write(1, "b")
  expect disk.changes(1) == [
    Change { written_at: 1, visible_at: 1, lost_before: 0 },
    Change { written_at: 3, visible_at: 3, lost_before: 0 },
  ]

  expect disk.changes(2).is_empty()
  expect disk.changes(each(-1, 3)) fails OutOfRange { .. }
  expect disk.moments() == [0, 1, 2, 3]
}

test "a change says where it can still be seen, and how many were lost before it" {
  var disk = Device.new(Layout { sectors: 2, spare: 8, sector_size: 1, recent: 2 })
  for moment in 1..=100 {
    disk.write(if moment == 3 { 1 } else { 0 }, "x")
  }

  expect disk.moments() == [0, 32, 64, 80, 88, 92, 96, 98, 99, 100]
  expect disk.changes(1) == [Change { written_at: 3, visible_at: 32, lost_before: 0 }]
  expect disk.changes(0)[..2] == [
    Change { written_at: 32, visible_at: 32, lost_before: 30 },
    Change { written_at: 64, visible_at: 64, lost_before: 31 },
  ]
}
