// Follows the advice in README.md.
import random
import rewind { Device, Full, Layout, Run }

// Others write to sector 0. It returns whether any of those writes was accepted.
fn keep_writing(edit disk: Device, writes: Int) -> ignorable Bool {
  start = disk.now
  for _ in 0..writes {
    _ = disk.write(0, "w") catch Full(_) { 0 }
  }

  disk.now > start
}

// This is the way to undo a restore that README.md gives. It returns whether a write landed
// between.
fn restore_and_undo(edit disk: Device, moment: Int, run: Run?, writes: Int = 0) -> ignorable Bool {
  before = disk.open_view(disk.now)
  disk.restore(moment, run)
  has_written = keep_writing(edit disk, writes)
  disk.restore(before.moment, run)
  disk.close_view(before)
  has_written
}

test "undoing a restore leaves the write before it, even if the restore changed nothing" {
  var disk = Device.new(Layout { sectors: 2, spare: 8, sector_size: 1 })
  disk.write(0, "ab")
  disk.write(1, "c")
  restore_and_undo(edit disk, 1, Run { first: 0, count: 1 })
  expect disk.read(0, 2) == "ac".bytes and disk.now == 2
  restore_and_undo(edit disk, 1, Run { first: 1, count: 1 })
  expect disk.read(0, 2) == "ac".bytes and disk.now == 4
  expect disk.read_view(disk.open_view(3), 0, 2) == "ab".bytes
}

// Each write has bytes of its own, so a moment that's off by one reads differently.
fn any_disk(edit rng: random.Rng) -> Device {
  (sectors, spare) = (1 + rng.below(10), 2 + rng.below(20))
  var disk = Device.new(Layout { sectors, spare, sector_size: 1, recent: rng.below(spare + 1) })
  for at in 1..=rng.below(60) { disk.write(rng.below(sectors), [u8(at)]) }
  disk
}

fn any_moment(disk: Device, edit rng: random.Rng) -> Int {
  moments = disk.moments()
  moments[rng.below(moments.size)]
}

test "undoing any restore puts its run back as it was, and leaves the other sectors" (seed: u32) {
  var rng = random.new(seed), disk = any_disk(edit rng)
  first = rng.below(disk.sectors)
  run = Run { first, count: rng.below(disk.sectors - first + 1) }
  before = disk.read(0, disk.sectors)
  has_written = restore_and_undo(edit disk, any_moment(disk, edit rng), run, each(0, 1, 50))

  is_in_run = run.first == 0 and run.count > 0
  expect disk.read(0) == if has_written and not is_in_run { "w".bytes } else { before[..1] }
  expect disk.read(1, disk.sectors - 1) == before[1..]
}

test "the example's order restores the moment that it checked, while writes go on" {
  var disk = Device.new(Layout { sectors: 1, spare: 16, sector_size: 1 })
  disk.write(0, "g")
  bad_import = disk.write(0, "b")

  view = disk.open_view(bad_import - 1)
  keep_writing(edit disk, 16)
  expect disk.read_view(view, 0) == "g".bytes

  disk.restore(view.moment)
  disk.close_view(view)
  expect disk.read(0) == "g".bytes
}
