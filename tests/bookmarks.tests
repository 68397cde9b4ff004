import rewind { Bookmark, Device, Layout, NameTaken, NoSuchBookmark, NoSuchMoment }

fn disk_after_two_writes() -> Device {
  var disk = Device.new(Layout { sectors: 1, spare: 4, sector_size: 1 })
  disk.write(0, "a")
  disk.write(0, "b")
  disk
}

test "a bookmark opens its moment, and the view outlives it" {
  var disk = disk_after_two_writes()
  disk.add_bookmark("payroll", 1)
  view = disk.open_bookmark("payroll")
  disk.remove_bookmark("payroll")
  expect view.moment == 1 and disk.read_view(view, 0) == ['a']
  expect disk.open_bookmark("payroll") fails NoSuchBookmark { name: "payroll" }
  expect disk.remove_bookmark("payroll") fails NoSuchBookmark { name: "payroll" }
}

test "a name can't be moved by accident, or given to the future" {
  var disk = disk_after_two_writes()
  disk.add_bookmark("payroll", 1)
  expect disk.add_bookmark("payroll", 2) fails NameTaken { name: "payroll", moment: 1 }
  expect disk.add_bookmark("later", 3) fails NoSuchMoment { moment: 3, now: 2 }
  expect disk.bookmarks() == [Bookmark { name: "payroll", moment: 1 }]
}

test "bookmarks are listed by moment, and then by name" {
  var disk = disk_after_two_writes()
  for (name, moment) in [("b", 2), ("a", 2), ("c", 0)] { disk.add_bookmark(name, moment) }
  expect disk.bookmarks().map(bookmark => bookmark.name) == ["c", "a", "b"]
}

test "any text is a name, names sort by their bytes, and a taken one is reported before its moment" {
  var disk = Device.new(Layout { sectors: 1, spare: 4, sector_size: 1 })
  disk.write(0, "a")
  for name in ["é", "Z", "", "a"] { disk.add_bookmark(name, 1) }
  expect disk.bookmarks().map(bookmark => bookmark.name) == ["", "Z", "a", "é"]
  expect disk.add_bookmark("", 99) fails NameTaken { name: "", moment: 1 }
}
