import rewind { Change, Device, Full, Layout, Lost, NoSuchMoment, Run }
import ./helpers { after_forty_writes, shown }

// The storage is full, and the last four writes are recent.
fn after_nine_writes() -> Device {
  var disk = Device.new(Layout { sectors: 4, spare: 32, sector_size: 1 })
  for moment in 1..=9 { disk.write(0, "{moment}".repeat(4)) }
  disk
}

test "forgotten moments are lost, just as thinned ones are" {
  var disk = after_nine_writes()
  expect disk.forget_before(5) == 4
  expect disk.moments() == [0, 5, 6, 7, 8, 9] and shown(edit disk, 5) == "5555" and disk.now == 9
  expect disk.open_view(3) fails Lost { moment: 3, before: 0, after: 5 }
  expect disk.add_bookmark("three", 3) fails Lost { moment: 3, before: 0, after: 5 }
  expect disk.restore(3) fails Lost { moment: 3, before: 0, after: 5 }
  expect disk.differences(3, 9) fails Lost { moment: 3, before: 0, after: 5 }
}

test "the room that was forgotten goes to later writes before anything is thinned" {
  var disk = after_nine_writes()
  disk.forget_before(5)
  for _ in 0..4 { disk.write(0, "next") }
  expect disk.moments() == [0, 5, 6, 7, 8, 9, 10, 11, 12, 13]
}

test "a negative or future moment is refused, and each lost moment is counted once" {
  var disk = after_nine_writes()
  for moment in [-1, 10, Int.min_value(), Int.max_value()] {
    expect disk.forget_before(moment) fails NoSuchMoment { moment, now: 9 }
  }

  expect disk.forget_before(0) == 0 and disk.forget_before(1) == 0
  expect disk.moments() == [0, 1, 2, 3, 4, 5, 6, 7, 8, 9]
  for (moment, lost) in [(3, 2), (5, 2), (5, 0), (2, 0)] {
    expect disk.forget_before(moment) == lost
  }

  expect disk.moments() == [0, 5, 6, 7, 8, 9]
}

test "an older write stays while a moment shows it, and the others count as lost changes" {
  var disk = Device.new(Layout { sectors: 4, spare: 8, sector_size: 1 })
  for (first, text) in [(0, "abcd"), (0, "X"), (0, "Y"), (2, "pq"), (2, "rs")] {
    disk.write(first, text)
  }

  expect disk.forget_before(3) == 2
  expect shown(edit disk, 3) == "Ybcd" and disk.read(0, 4) == "Ybrs".bytes
  expect disk.changes(0) == [Change { written_at: 3, visible_at: 3, lost_before: 2 }]
  expect disk.changes(1) == [Change { written_at: 1, visible_at: 3, lost_before: 0 }]
}

test "the moment that's given needn't remain" {
  var disk = after_forty_writes()
  expect disk.open_view(22) fails Lost { moment: 22, before: 20, after: 24 }
  expect disk.forget_before(22) == 4
  moment = each(20, 22)
  expect disk.open_view(moment) fails Lost { moment, before: 0, after: 24 }
}

test "a new disk has nothing to forget" {
  var disk = Device.new(Layout { sectors: 1, spare: 1 })
  expect disk.forget_before(0) == 0 and disk.moments() == [0]
}

test "recent writes are spared, and it takes another call to forget them later" {
  var disk = after_nine_writes()
  expect disk.forget_before(9) == 4 and disk.moments() == [0, 5, 6, 7, 8, 9]
  for _ in 0..4 { disk.write(0, "next") }
  expect shown(edit disk, 5) == "5555"
  expect disk.forget_before(9) == 4 and disk.moments() == [0, 9, 10, 11, 12, 13]
}

test "the last write or restore can still be undone, even if nothing else is recent" {
  var disk = Device.new(Layout { sectors: 1, spare: 8, sector_size: 1, recent: 0 })
  for text in ["a", "b", "c"] { disk.write(0, text) }
  expect disk.forget_before(3) == 1 and disk.restore(2) == 4 and disk.read(0) == "b".bytes
  expect disk.forget_before(4) == 1 and disk.restore(3) == 5 and disk.read(0) == "c".bytes
}

test "a bookmark's or a view's moment is spared and not counted, until nothing holds it" {
  var disk = after_nine_writes()
  disk.add_bookmark("two", 2)
  view = disk.open_view(4)
  expect disk.forget_before(5) == 2 and disk.forget_before(5) == 0
  for _ in 0..2 { disk.write(0, "next") }
  expect disk.moments() == [0, 2, 4, 5, 6, 7, 8, 9, 10, 11]
  expect shown(edit disk, 2) == "2222" and disk.read_view(view, 0, 4) == "4444".bytes
  expect disk.open_view(3) fails Lost { moment: 3, before: 2, after: 4 }

  disk.remove_bookmark("two")
  disk.close_view(view)
  for _ in 0..2 { disk.write(0, "next") }
  expect disk.moments() == [0, 5, 6, 7, 8, 9, 10, 11, 12, 13]
}

test "a disk that refuses writes can forget, and another refusal brings nothing back" {
  var disk = Device.new(Layout { sectors: 4, spare: 3, sector_size: 1, recent: 0 })
  for text in ["abcd", "X", "Y", "Z"] { disk.write(0, text) }
  expect disk.write(0, "wxyz") fails Full { needed: 4, available: 3 }
  expect disk.forget_before(3) == 2
  disk.close_view(disk.open_view(3))  // This makes the next write look for room afresh.
  expect disk.write(0, "wxyz") fails Full { needed: 4, available: 3 }
  expect disk.write(0, "wx") == 5 and disk.moments() == [0, 3, 4, 5]
}

test "what a restore put back outlives the forgotten moment that it came from" {
  var disk = Device.new(Layout { sectors: 2, spare: 4, sector_size: 1, recent: 0 })
  disk.write(0, "ab")
  disk.write(0, "XY")
  disk.restore(1)
  disk.write(0, "p")
  expect disk.forget_before(3) == 2
  for _ in 0..3 { disk.write(0, "q") }
  expect disk.moments() == [0, 3, 4, 5, 6, 7]
  expect shown(edit disk, 3) == "ab" and disk.read(0, 2) == "qb".bytes
}

fn after_two_restores() -> Device {
  var disk = Device.new(Layout { sectors: 1, spare: 8, sector_size: 1, recent: 0 })
  for text in ["a", "b"] { disk.write(0, text) }
  for moment in [1, 0] { disk.restore(moment) }
  disk
}

test "each restore is a change of its own, which outlives the write that it put back" {
  var disk = after_two_restores()
  expect disk.changes(0)
    == [1, 2, 3, 4].map(moment => Change { written_at: moment, visible_at: moment, lost_before: 0 })

  expect disk.forget_before(3) == 2
  expect disk.changes(0) == [
    Change { written_at: 3, visible_at: 3, lost_before: 2 },
    Change { written_at: 4, visible_at: 4, lost_before: 0 },
  ]

  expect shown(edit disk, 3) == "a"
}

test "restoring a forgotten moment is refused as lost, even in a run that's empty or bad" {
  var disk = after_two_restores()
  disk.forget_before(3)
  run = each(Run { first: 0, count: 0 }, Run { first: 5, count: 1 })
  expect disk.restore(2, run) fails Lost { moment: 2, before: 0, after: 3 }
}
