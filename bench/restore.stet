// Times differences and restores on a disk of 1 GiB with 1 GiB of spare, and the writes and reads
// that come after them.
import random
import rewind { Device, Layout }

const sectors = 1 << 21
const page = 8
const calls = 1_000_000

fn time<E>(label: Str, action: fn() fails E) fails E {
  start = Clock.monotonic()
  action()
  millis = (Clock.monotonic() - start).ms()
  Console.print("  {label.pad_end(34)}{millis.with_commas().pad_start(8)} ms")
}

// `count` is the number of sectors in each write and read.
fn time_restores(count: Int) {
  Console.print("{count.with_noun("sector", "sectors")} at a time:")
  var disk = Device.new(Layout { sectors, spare: sectors }), rng = random.new(1)
  var buffer = List.filled(count * 512, u8(1))
  for name in ["good", "bad"] {
    for first in 0..sectors by count { disk.write(first, buffer) }
    disk.add_bookmark(name, disk.now)
  }

  (good, bad) = (disk.now / 2, disk.now)
  time("list the differences", () => { Log.line("{disk.differences(good, bad)}") })
  time("restore the whole disk", () => { disk.restore(good) })
  time("undo and redo that, 10 times each", () => {
    for _ in 0..20 { disk.restore(disk.now - 1) }
  })

  for name in ["good", "bad"] { disk.remove_bookmark(name) }
  time("a million writes, with thinning", () => {
    for _ in 0..calls { disk.write(count * rng.below(sectors / count), buffer) }
  })

  time("a million reads", () => {
    for _ in 0..calls {
      disk.read_into(count * rng.below(sectors / count), edit buffer)
    }
  })
}

fn main() {
  for count in [page, 1] { time_restores(count) }
}
