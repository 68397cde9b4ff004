// Times a disk of 512 MiB with 1 GiB of history, under several kinds of load.
import random
import rewind { Device, Full, Layout }

const sectors = 1 << 20
const writes = 6_000_000
const reads = 2_000_000

type Load = scattered | sequential | one_sector

fn Load.sector(self, step: Int, edit rng: random.Rng) -> Int {
  match self {
    :scattered => rng.below(sectors)
    :sequential => step % sectors
    :one_sector => 7
  }
}

// Runs `action` many times, and prints its mean time.
fn time<E>(label: Str, times: Int, action: fn(Int) fails E) fails E {
  start = Clock.monotonic()
  for step in 0..times { action(step) }
  nanos = (Clock.monotonic() - start).micros() * 1000 / times
  Console.print("  {label.pad_end(34)}{nanos.with_commas().pad_start(12)} ns")
}

fn filled_disk() -> Device {
  var disk = Device.new(Layout { sectors, spare: 2 * sectors })
  for sector in 0..sectors { disk.write(sector, [u8(1); 512]) }
  disk
}

fn time_load(load: Load) {
  Console.print("{load.name}:")
  var disk = filled_disk(), rng = random.new(1), buffer = [u8(2); 512], sum = 0
  disk.add_bookmark("start", disk.now)
  time("write, while storage fills", 2 * sectors, step => {
    disk.write(load.sector(step, edit rng), buffer)
  })

  time("write, with thinning", writes, step => { disk.write(load.sector(step, edit rng), buffer) })

  for age in [0, 1, 500_000, disk.now - sectors] {
    view = disk.open_view(disk.now - age)
    time("read from {age.with_commas()} writes ago", reads, step => {
      disk.read_view_into(view, load.sector(step, edit rng), edit buffer)
      sum += Int(buffer[step % 512])
    })

    disk.close_view(view)
  }

  time("open and close a view", reads, step => {
    disk.close_view(disk.open_view(disk.now - step % 1000))
  })

  Console.print("  {disk.moments().size.with_commas()} moments remain (checksum {sum})")
}

// Bookmarks hold all of the history, so thinning finds nothing to free.
fn time_refusals() {
  Console.print("full of bookmarks:")
  var disk = filled_disk(), refused = 0
  buffer = [u8(2); 512]
  for round in 0..2 {
    disk.add_bookmark("round {round}", disk.now)
    for sector in 0..sectors { disk.write(sector, buffer) }
  }

  for label in ["first refused write", "each later one"] {
    time(label, if refused == 0 { 1 } else { 20 }, _ => {
      _ = disk.write(0, buffer) catch Full(_) { refused += 1 }
    })
  }

  time("remove a bookmark, and write", 1, _ => {
    disk.remove_bookmark("round 0")
    disk.write(0, buffer)
  })
}

fn main() {
  for load in Load.all { time_load(load) }
  time_refusals()
}
