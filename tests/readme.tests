// Follows the advice in README.md.
import rewind { Device, Layout, Run }

// This is the way to undo a restore that README.md gives.
fn restore_and_undo(edit disk: Device, moment: Int, run: Run?) {
  disk.restore(moment, run)
  disk.restore(disk.now - 1)
}

test "undoing a restore leaves the write before it, even if the restore changed nothing" {
  var disk = Device.new(Layout { sectors: 2, spare: 8, sector_size: 1 })
  disk.write(0, "ab")
  disk.write(1, "c")
  restore_and_undo(edit disk, 1, Run { first: 0, count: 1 })
  expect disk.read(0, 2) == "ac".bytes and disk.now == 2
  restore_and_undo(edit disk, 1, Run { first: 1, count: 1 })
  expect disk.read(0, 2) == "ac".bytes and disk.now == 4
  expect disk.read_view(disk.open_view(3), 0, 2) == "ab".bytes
}
