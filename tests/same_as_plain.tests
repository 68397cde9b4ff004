// Compares every answer of the device with the plain version's, including which moments are
// thinned.
import random
import rewind { Device, Full, Layout, Lost, Run, View }
import ./plain { PlainDevice }

type Pair {
  disk: Device,
  plain: PlainDevice,
  rng: random.Rng,
  views: List<View> = [],
  // How many of every 40 runs are restored, and not written.
  restores: Int = 0,
  forgets: Bool = false,
}

fn Pair.new(sectors: Int, spare: Int, sector_size: Int, recent: Int, seed: u32) -> Pair {
  Pair {
    disk: Device.new(Layout { sectors, spare, sector_size, recent }),
    plain: PlainDevice.new(sectors, spare, sector_size, recent),
    rng: random.new(seed),
  }
}

fn Pair.write(edit self, first: Int, count: Int) {
  contents = List.filled_by(count * @disk.sector_size, _ => u8(@rng.below(256)))
  @plain.write(first, contents) catch Full(full) {
    expect @disk.write(first, contents) fails Full { needed: count, available: full.available }
    return
  }

  expect @disk.write(first, contents) == @plain.now()
}

// Restores any moment that remains, in this run or else on the whole disk.
fn Pair.restore(edit self, first: Int, count: Int) {
  moments = @plain.moments()
  moment = moments[@rng.below(moments.size)]
  if @rng.below(4) == 0 {
    @plain.restore(moment, 0, @disk.sectors)
    expect @disk.restore(moment) == @plain.now()
  } else {
    @plain.restore(moment, first, count)
    expect @disk.restore(moment, Run { first, count }) == @plain.now()
  }
}

// Picks a moment that remains, or the one before it, which may be lost.
fn Pair.forget(edit self) {
  moments = @plain.moments()
  moment = max(0, moments[@rng.below(moments.size)] - @rng.below(2))
  expect @disk.forget_before(moment) == @plain.forget_before(moment)
}

// Asks for any moment, and opens the nearest one if it's lost.
fn Pair.open_view(edit self) {
  moments = @plain.moments()
  moment = @rng.below(@plain.now() + 1)
  at = moments.partition_point(kept => kept < moment)
  if moments[at] != moment {
    (before, after) = (moments[at - 1], moments[at])
    expect @disk.open_view(moment) fails Lost { moment, before, after }
  }

  @views.push(@disk.open_view(moments[at]))
  @plain.pinned.push(moments[at])
}

fn Pair.close_view(edit self) {
  if @views.is_empty() { return }
  at = @rng.below(@views.size)
  @disk.close_view(@views.remove(at))
  @plain.pinned.remove(at)
}

// Reads a run that starts and ends anywhere, in both of the ways that there are.
fn Pair.check_run(edit self, view: View) {
  first = @rng.below(@disk.sectors)
  count = @rng.below(@disk.sectors - first + 1)
  expected = @plain.read(view.moment, first, count)
  var buffer = List.filled(expected.size, u8(1))
  @disk.read_view_into(view, first, edit buffer)
  expect buffer == expected and @disk.read_view(view, first, count) == expected
}

fn Pair.check(edit self) {
  moments = @plain.moments()
  expect @disk.moments().map(moment => Int(moment)) == moments
  expect @disk.read(0, @disk.sectors) == @plain.read(@plain.now(), 0, @disk.sectors)
  for sector in 0..@disk.sectors { expect @disk.changes(sector) == @plain.changes(sector) }
  for moment in moments.first_items(6) + @plain.pinned + moments.last_items(3) {
    view = @disk.open_view(moment)
    expect @disk.read_view(view, 0, @disk.sectors) == @plain.read(moment, 0, @disk.sectors)
    @check_run(view)
    @disk.close_view(view)
  }
}

// `pick_run` gives the first sector and the count for each write or restore.
fn Pair.live(edit self, steps: Int, pick_run: fn(edit random.Rng) -> (Int, Int)) {
  for step in 1..=steps {
    match @rng.below(40) {
      0 => @open_view()
      1 | 2 => @close_view()
      3 if @forgets => @forget()
      else => {
        (first, count) = pick_run(edit @rng)
        if @restores > 0 and @rng.below(40) < @restores {
          @restore(first, count)
        } else {
          @write(first, count)
        }
      }
    }

    if step % (steps / 4) == 0 { @check() }
  }
}

test "any layout and any runs give the plain version's answers" (seed: u32) {
  var rng = random.new(seed)
  sectors = 1 + rng.below(40)
  spare = 1 + rng.below(120)
  sector_size = [1, 2, 3, 70][rng.below(4)]
  var pair = Pair.new(sectors, spare, sector_size, rng.below(spare + 1), seed)
  pair.live(300, (edit choices) => {
    first = choices.below(sectors)
    (first, if choices.below(2) == 0 { 1 } else { 1 + choices.below(sectors - first) })
  })
}

// This is the benchmark's load in miniature. Now and then a single sector of a page is written too.
test "a database's load gives the plain version's answers" (seed: u32) {
  spare = 40 + Int(seed % 200)
  var pair = Pair.new(96, spare, 2, spare / 2, seed), journal_at = 0
  for first in 0..96 by 32 { pair.write(first, 32) }
  pair.live(400, (edit choices) => match choices.below(100) {
    0 => (choices.below(96), 1)
    1 | 2 => (16 + 8 * choices.below(7), 32)
    3..=15 => (16 + 8 * choices.below(10), 8)
    16..=69 => (16 + 8 * choices.below(2), 8)
    else => {
      journal_at = (journal_at + 1) % 16
      (journal_at, 1)
    }
  })
}

test "a busy sector and a busy page give the plain version's answers" (seed: u32) {
  var pair = Pair.new(16, 400, 1, Int(seed % 400), seed)
  pair.live(600, (edit choices) => if choices.below(4) == 0 { (8, 8) } else { (3, 1) })
}

// Most of these pages are split, so one cut can leave several batches of versions unused.
test "long runs on a larger disk give the plain version's answers" (seed: u32) {
  var pair = Pair.new(600, 1500, 1, Int(seed % 1000), seed)
  for first in 0..500 by 8 { pair.write(first, 1) }
  pair.live(60, (edit choices) => {
    first = choices.below(100)
    (first, if choices.below(3) == 0 { 400 + choices.below(100) } else { 1 + choices.below(9) })
  })
}

// The single sectors break up the frames, so that some of the pages that get restored are
// scattered.
test "restores, few or many, give the plain version's answers" (seed: u32) {
  var rng = random.new(seed)
  spare = 8 + rng.below(100)
  var pair = Pair.new(43, spare, 2, rng.below(spare + 1), seed)
  pair.restores = [2, 10, 30, 38][rng.below(4)]
  pair.live(400, (edit choices) => match choices.below(100) {
    0 => (choices.below(40), 4)
    1..=40 => (choices.below(16), 1)
    41..=50 => (16, 27)
    else => (16 + 8 * choices.below(3), 8)
  })
}

test "forgetting now and then gives the plain version's answers" (seed: u32) {
  var rng = random.new(seed)
  (sectors, spare) = (1 + rng.below(24), 1 + rng.below(120))
  var pair = Pair.new(sectors, spare, 2, rng.below(spare + 1), seed)
  pair.restores = [0, 10, 38][rng.below(3)]
  pair.forgets = true
  pair.live(400, (edit choices) => {
    first = choices.below(sectors)
    if choices.below(3) == 0 { (0, min(8, sectors)) } else { (first, 1) }
  })
}
