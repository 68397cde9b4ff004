// Draws disks with long histories, and ways of retrying refused writes among ones that succeed.
// However the history was made, only the odd round may take as long as a pass over it.
import random
import rewind { Device, Full, Layout, Run }
import ./helpers { write_each }

const draws = 40
const sectors = 1 << 17
const rounds = 100
const allowed_slow_rounds = rounds / 5

// This is the most room that a write can find, once the history has been made.
const margin = 1000

// A round is slow if it takes this share of the time that writing the whole disk did. A pass over
// the history takes several times that, and a quick round a small part of it.
const slow_share = 20

type History = bookmark | view | undone_restore | undone_restore_of_half | bookmark_and_restores

fn try_write(edit disk: Device, first: Int, contents: [u8]) -> Bool {
  disk.write(first, contents) catch Full(_) { return false }
  true
}

fn History.spare(self) -> Int {
  match self {
    :bookmark | :view | :bookmark_and_restores => sectors + margin
    :undone_restore | :undone_restore_of_half => margin
  }
}

// The disk has been written once.
fn History.make(self, edit disk: Device) {
  match self {
    :bookmark | :bookmark_and_restores => {
      disk.add_bookmark("before", sectors)
      write_each(edit disk)
      if self is :bookmark_and_restores {
        for moment in [sectors, 2 * sectors] { disk.restore(moment) }
      }
    }
    :view => {
      _ = disk.open_view(sectors)
      write_each(edit disk)
    }
    :undone_restore => for moment in [0, sectors] { disk.restore(moment) }
    :undone_restore_of_half => for moment in [0, sectors] {
      disk.restore(moment, Run { first: 3, count: sectors / 2 })
    }
  }
}

fn count_slow_rounds(history: History, edit rng: random.Rng) -> Int {
  recent = [0, 100, history.spare() / 2][rng.below(3)]
  var disk = Device.new(Layout { sectors, spare: history.spare(), sector_size: 1, recent })
  began = Clock.monotonic()
  write_each(edit disk)
  slow_time = (Clock.monotonic() - began) / slow_share
  history.make(edit disk)

  // Storage may be full already, so that each small write has to thin.
  if recent < margin and rng.below(2) == 0 {
    for _ in 0..2 * margin { disk.write(0, "f") }
  }

  // The callers who retry have writes of different sizes.
  retries = List.filled_by(1 + rng.below(3), _ => List.filled(margin + 1 + rng.below(99), u8(1)))
  (between, busy_sectors) = ([1, 3, 40][rng.below(3)], 1 + rng.below(200))
  var slow = 0
  for round in 0..rounds {
    start = Clock.monotonic()
    if try_write(edit disk, 0, retries[round % retries.size]) {
      panic("a write that's larger than the margin was accepted")
    }

    // With a long recent limit, these come to be refused too.
    for _ in 0..between {
      _ = try_write(edit disk, rng.below(busy_sectors), "mm"[rng.below(2)..])
    }

    slow += Int(Clock.monotonic() - start > slow_time)
  }

  slow
}

fn main() {
  var failures = 0
  for draw in 0..draws {
    var rng = random.new(draw)
    history = History.all[draw % History.all.size]
    slow = count_slow_rounds(history, edit rng)
    Console.print("draw {draw}, {history.name}: {slow} of {rounds} rounds were slow")
    failures += Int(slow > allowed_slow_rounds)
  }

  if failures > 0 { panic("retrying was slow in {failures} of {draws} draws") }
}
