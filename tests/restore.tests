import rewind { Device, Full, Layout, Lost, NoSuchMoment, OutOfRange, Run }
import ./helpers { shown }

fn changed_at(disk: Device, sector: Int) -> List<Int> {
  disk.changes(sector).map(change => Int(change.written_at))
}

fn after_three_writes() -> Device {
  var disk = Device.new(Layout { sectors: 4, spare: 8, sector_size: 1 })
  disk.write(0, "abcd")
  disk.write(1, "XY")
  disk.write(3, "Z")
  disk
}

test "a restore makes one moment and rewrites no history, so it can be undone" {
  var disk = after_three_writes()
  expect disk.restore(1) == 4 and disk.read(0, 4) == "abcd".bytes
  expect disk.differences(1, 4).is_empty() and shown(edit disk, 3) == "aXYZ"
  expect changed_at(disk, 1) == [1, 2, 4] and changed_at(disk, 0) == [1]
  expect disk.restore(3) == 5 and disk.read(0, 4) == "aXYZ".bytes
}

test "a run is restored by itself, and can be made unwritten again" {
  var disk = after_three_writes()
  for _ in 0..2 {
    expect disk.restore(1, Run { first: 2, count: 2 }) == 4 and shown(edit disk, 4) == "aXcd"
  }

  expect disk.restore(0, Run { first: 0, count: 1 }) == 5 and shown(edit disk, 5) == ".Xcd"
  expect disk.differences(0, 5) == [Run { first: 1, count: 3 }]
  expect disk.restore(0, Run { first: 4, count: 0 }) == 5
}

// Writes 8 sectors at a time.
fn overwrite(edit disk: Device, from: Int, to: Int, stamp: Int) {
  for first in from..to by 8 {
    disk.write(first, List.filled_by(8, offset => u8((first + offset + stamp) % 251)))
  }
}

test "a disk that a runaway import has filled is put back, and takes writes again" {
  var disk = Device.new(Layout { sectors: 20_000, spare: 10_000, sector_size: 1 })
  overwrite(edit disk, 0, 20_000, 0)
  disk.add_bookmark("good", 2500)
  good = disk.read(0, 20_000)
  expect overwrite(edit disk, 0, 20_000, 1) fails Full { .. }
  expect disk.now == 3750 and disk.differences(2500, 3750) == [Run { first: 0, count: 10_000 }]

  expect disk.restore(2500) == 3751 and disk.read(0, 20_000) == good
  disk.close_view(disk.open_view(3750))
  expect disk.write(10_000, "accepted") == 3752

  disk.remove_bookmark("good")
  for round in 0..5 { overwrite(edit disk, 10_000, 20_000, 2 + round) }
  expect disk.read(0, 10_000) == good[..10_000]
}

test "contents count once however often they're restored, and are freed when no moment shows them" {
  var disk = Device.new(Layout { sectors: 4, spare: 4, sector_size: 1, recent: 0 })
  disk.add_bookmark("1", disk.write(0, "abcd"))
  disk.add_bookmark("2", disk.write(0, "WXYZ"))
  expect disk.restore(1) == 3 and disk.restore(2) == 4 and disk.restore(1) == 5
  expect disk.write(0, "m") fails Full { needed: 1, available: 0 }

  disk.remove_bookmark("2")
  expect disk.write(0, "mnop") == 6
  expect shown(edit disk, 1) == "abcd" and shown(edit disk, 5) == "abcd"
  expect disk.open_view(each(2, 4)) fails Lost { .. }
}

test "a restore is as recent as a write of what it changed, and one that's refused changes nothing" {
  var disk = Device.new(Layout { sectors: 4, spare: 3, sector_size: 1, recent: 3 })
  disk.write(0, "abcd")
  disk.write(0, "XY")
  disk.restore(1)
  disk.write(2, "p")
  expect shown(edit disk, 2) == "XYcd"
  expect disk.write(3, "q") == 5 and shown(edit disk, 3) == "abcd"

  expect disk.restore(2) fails Lost { moment: 2, after: 3, .. }
  expect disk.differences(2, 5) fails Lost { moment: 2, after: 3, .. }
  expect disk.restore(6) fails NoSuchMoment { moment: 6, now: 5 }
  expect disk.restore(3, Run { first: 3, count: 2 }) fails OutOfRange {
    first: 3,
    count: 2,
    sectors: 4,
  }

  expect disk.now == 5 and disk.read(0, 4) == "abpq".bytes
}

test "a run outside the disk is refused as it is for a read, unless the moment is bad too" {
  var disk = after_three_writes()
  (first, count) = each((-1, 1), (0, -1), (5, 0), (Int.max_value(), 2), (1, Int.max_value()))
  expect disk.restore(1, Run { first, count }) fails OutOfRange { first, count, sectors: 4 }
  expect disk.restore(-1, Run { first, count }) fails NoSuchMoment { moment: -1, now: 3 }
  expect disk.now == 3
}

test "a refusal doesn't count on room that a restore has since put back to use" {
  var disk = Device.new(Layout { sectors: 8, spare: 8, sector_size: 1, recent: 6 })
  disk.add_bookmark("start", disk.write(0, "abcdefgh"))
  disk.write(0, "ABCD")
  disk.write(0, "WXYZ")
  expect disk.write(0, "12345") fails Full { needed: 5, available: 4 }
  disk.restore(2, Run { first: 0, count: 1 })
  expect disk.write(0, "12345") fails Full { needed: 5, available: 3 }
}

// The storage has 2 slots, so history can hold 8 versions that have been replaced.
fn restored_until(moment: Int) -> Device {
  var disk = Device.new(Layout { sectors: 1, spare: 1, sector_size: 1, recent: 0 })
  disk.write(0, "a")
  disk.write(0, "b")
  while disk.now < moment { disk.restore(disk.now - 1) }
  disk
}

test "restores lose no moment until history passes its limit, and then the older ones are thinned" {
  expect restored_until(9).moments() == [0, 1, 2, 3, 4, 5, 6, 7, 8, 9]
  expect restored_until(10).moments() == [0, 2, 3, 4, 5, 6, 7, 8, 9, 10]
  expect restored_until(10_000).moments().size <= 10
}

test "a restore can lose the moment that it puts back, once history is at its limit" {
  var disk = restored_until(10)
  expect disk.restore(3) == 11 and disk.read(0) == "a".bytes
  expect disk.open_view(3) fails Lost { moment: 3, before: 2, after: 4 }
}

test "what only bookmarks hold is spared, and doesn't count toward the limit on restores" {
  var disk = restored_until(2)
  for _ in 0..100 { disk.add_bookmark("{disk.now}", disk.restore(disk.now - 1)) }
  for _ in 0..1000 { disk.restore(disk.now - 1) }
  for moment in 3..=102 {
    expect shown(edit disk, moment) == if moment % 2 == 1 { "a" } else { "b" }
  }

  expect disk.moments().count(moment => moment > 102) == 9
}
