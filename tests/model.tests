// Compares the device with a model that keeps a whole copy of the disk for every moment. The model
// doesn't say which moments thinning picks, only what it may and may not do.
import random
import rewind { Change, Device, Full, Layout, Lost, Run, View }

// A sector holds the moment of its last write and then its own address, so no two are alike.
const sector_size = 3

const page = 8  // The device stores an aligned run of this many sectors as one version.

type Model {
  sectors: Int,
  capacity: Int,
  recent: Int,
  // For each moment, the moment of the write that each sector shows, or 0 if it's blank.
  disks: List<List<Int>>,
  // The moments that remained after the last step.
  moments: List<Int> = [0],
  views: List<View> = [],
  bookmarks: List<(Text, Int)> = [],
}

fn Model.now(self) -> Int { @disks.size - 1 }

fn contents(sector: Int, written_at: Int) -> List<u8> {
  if written_at == 0 { [0, 0, 0] } else { [u8(written_at / 256), u8(written_at % 256), u8(sector)] }
}

fn Model.bytes_at(self, moment: Int) -> List<u8> {
  List.filled_by(@sectors, sector => contents(sector, @disks[moment][sector])).flatten()
}

// The least storage that could hold these moments.
fn Model.space_for(self, moments: [Int]) -> Int {
  var versions = Set<(Int, Int)>()
  for moment in moments {
    for sector, written_at in @disks[moment] {
      if written_at > 0 { _ = versions.add((sector, written_at)) }
    }
  }

  versions.size
}

fn Model.pinned(self) -> List<Int> {
  @views.map(view => Int(view.moment)) + @bookmarks.map(((_, moment)) => moment)
}

// Whether the write or restore that made a moment changed a sector.
fn Model.has_changed(self, sector: Int, moment: Int) -> Bool {
  @disks[moment][sector] != @disks[moment - 1][sector]
}

// How many versions of sectors these moments show that have since been replaced.
fn Model.replaced_in(self, moments: [Int]) -> Int {
  var count = 0
  for sector in 0..@sectors {
    var written_at = 0
    for moment in 1..=@now() {
      if not @has_changed(sector, moment) { continue }
      if written_at > 0 and moments.any(kept => written_at <= kept < moment) { count += 1 }
      written_at = moment
    }
  }

  count
}

// How many sectors were changed by the write or restore that made a moment.
fn Model.size_of(self, moment: Int) -> Int {
  var size = 0
  for sector in 0..@sectors { size += Int(@has_changed(sector, moment)) }
  size
}

// The moments that a write of `count` sectors has to leave.
fn Model.protected(self, count: Int) -> List<Int> {
  var moments = @pinned() + [@now()], total = count
  for moment in reverse 1..@disks.size {
    total += @size_of(moment)
    if total > @recent { break }
    moments.push(moment - 1)
  }

  moments
}

// The moments that remain from just before a step that's partly recent, with `count` more sectors.
fn Model.before_partly_recent(self, count: Int) -> List<Int> {
  var moments = List<Int>(), after = count
  for moment in reverse 1..@disks.size {
    if after >= @recent { break }
    after += @size_of(moment)
    if after > @recent and @moments.has(moment - 1) { moments.push(moment - 1) }
  }

  moments
}

fn Model.changes(self, sector: Int) -> List<Change> {
  var changes = List<Change>(), lost_before = 0
  for written_at in 1..@disks.size {
    if not @has_changed(sector, written_at) { continue }
    var end = written_at + 1
    while end <= @now() and not @has_changed(sector, end) { end += 1 }
    if @moments.first_where(moment => written_at <= moment < end) is some(visible_at) {
      changes.push(Change { written_at, visible_at, lost_before })
      lost_before = 0
    } else {
      lost_before += 1
    }
  }

  changes
}

fn Model.differences(self, a: Int, b: Int) -> List<Run> {
  differs = List.filled_by(@sectors, sector => @disks[a][sector] != @disks[b][sector])
  var runs = List<Run>()
  for first in 0..@sectors {
    if differs[first] and (first == 0 or not differs[first - 1]) {
      runs.push(Run { first, count: differs[first..].find(false) else (@sectors - first) })
    }
  }

  runs
}

// Takes in the moments that remain, now that a write or restore has made a new one. The protected
// ones have to be among them, and no lost one. It returns what would remain with no thinning.
fn Model.follow_thinning(edit self, disk: Device, protected: [Int]) -> List<Int> {
  unthinned = @moments + [@now()]
  @moments = moments_of(disk)
  expect protected.all(kept => @moments.has(kept)) and @moments.has(@now())
  expect @moments.all(kept => unthinned.has(kept))
  unthinned
}

fn Model.write(edit self, edit disk: Device, first: Int, count: Int) {
  moment = @now() + 1
  bytes = List.filled_by(count, offset => contents(first + offset, moment)).flatten()
  protected = @protected(count)
  available = @capacity - @space_for(protected)
  if count > available {
    expect disk.write(first, bytes) fails Full { needed: count, available }
    expect moments_of(disk) == @moments
    return
  }

  undos = @before_partly_recent(count)
  expect disk.write(first, bytes) == moment
  var next = copy @disks[@now()]
  next[first..first + count].fill(moment)
  @disks.push(next)

  unthinned = @follow_thinning(disk, protected)
  expect @space_for(@moments) <= @capacity
  if @space_for(unthinned) <= @capacity { expect @moments == unthinned }
  for undo in undos.filter(undo => not @moments.has(undo)) {
    expect @space_for(protected + [undo, moment]) > @capacity
    expect @moments.all(kept => kept > undo or kept == 0 or @pinned().has(kept))
  }
}

fn Model.restore(edit self, edit disk: Device, moment: Int, run: Run?) {
  Run { first, count } = (run else Run { first: 0, count: @sectors })
  var next = copy @disks[@now()]
  next[first..first + count].copy_from(@disks[moment][first..first + count])
  var changed = 0
  for sector, write in next { changed += Int(write != @disks[@now()][sector]) }
  if changed == 0 {
    expect disk.restore(moment, run) == @now() and moments_of(disk) == @moments
    return
  }

  protected = @protected(changed) + @before_partly_recent(changed)
  @disks.push(next)
  expect disk.restore(moment, run) == @now()

  unthinned = @follow_thinning(disk, protected)
  expect @replaced_in(@moments.filter(kept => not @pinned().has(kept))) <= 4 * @capacity
  if @replaced_in(unthinned) <= 4 * @capacity { expect @moments == unthinned }
}

fn Model.forget_before(edit self, edit disk: Device, moment: Int) {
  spared = @protected(0) + [0, @now() - 1]
  remaining = @moments.filter(kept => kept >= moment or spared.has(kept))
  expect disk.forget_before(moment) == @moments.size - remaining.size
  @moments = remaining
  expect moments_of(disk) == @moments
}

// Letting go of a moment can lose that moment, and no other.
fn Model.release(edit self, disk: Device, moment: Int) {
  remaining = moments_of(disk)
  if not remaining.has(moment) and not @pinned().has(moment) {
    @moments.retain(kept => kept != moment)
  }

  expect remaining == @moments
}

fn moments_of(disk: Device) -> List<Int> { disk.moments().map(moment => Int(moment)) }

fn Model.check(self, edit disk: Device) {
  expect disk.now == @now() and disk.read(0, @sectors) == @bytes_at(@now())
  for view in @views {
    expect disk.read_view(view, 0, @sectors) == @bytes_at(view.moment)
  }

  for sector in 0..@sectors { expect disk.changes(sector) == @changes(sector) }
  for moment in 0..=@now() {
    before = @moments.filter(kept => kept <= moment).max() else panic("moment 0 remains")
    after = @moments.filter(kept => kept >= moment).min() else panic("the present remains")
    if before == moment {
      view = disk.open_view(moment)
      expect disk.read_view(view, 0, @sectors) == @bytes_at(moment)
      disk.close_view(view)
      for other in [@now(), @moments[moment % @moments.size]] {
        expect disk.differences(moment, other) == @differences(moment, other)
      }
    } else {
      expect disk.open_view(moment) fails Lost { moment, before, after }
      expect disk.differences(@now(), moment) fails Lost { moment, before, after }
    }
  }
}

// Each number picks one of the choices that there are at that point.
type Step =
  | write(u8, u8)
  | write_pages(u8, u8)
  | open(u8)
  | close(u8)
  | mark(u8)
  | unmark(u8)
  | restore(u8)
  | restore_run(u8, u8, u8)
  | forget(u8)

fn Model.take_step(edit self, edit disk: Device, step: Step) {
  match step {
    :write(where_from, size) => {
      first = Int(where_from) % @sectors
      @write(edit disk, first, 1 + Int(size) % (@sectors - first))
    }
    :write_pages(where_from, size) => {
      first = Int(where_from) % @sectors.ceil_div(page) * page
      @write(edit disk, first, min(page * (1 + Int(size) % 3), @sectors - first))
    }
    :restore(pick) => @restore(edit disk, @moments[Int(pick) % @moments.size], none)
    :restore_run(pick, where_from, size) => {
      first = Int(where_from) % @sectors
      run = Run { first, count: Int(size) % (@sectors - first + 1) }
      @restore(edit disk, @moments[Int(pick) % @moments.size], run)
    }
    :forget(pick) => @forget_before(edit disk, @now() - Int(pick) % (@now() + 1))
    :open(pick) => @views.push(disk.open_view(@moments[Int(pick) % @moments.size]))
    :close(pick) => if not @views.is_empty() {
      view = @views.remove(Int(pick) % @views.size)
      disk.close_view(view)
      @release(disk, view.moment)
    }
    :mark(pick) => if not @bookmarks.any(((name, _)) => name == "{pick}") {
      moment = @moments[Int(pick) % @moments.size]
      disk.add_bookmark("{pick}", moment)
      @bookmarks.push(("{pick}", moment))
    }
    :unmark(pick) => if not @bookmarks.is_empty() {
      (name, moment) = @bookmarks.remove(Int(pick) % @bookmarks.size)
      disk.remove_bookmark(name)
      @release(disk, moment)
    }
  }
}

type Shape { sectors: Int, spare: Int, recent: Int }
  where 1 <= sectors <= 8 and 1 <= spare <= 24 and 0 <= recent <= spare

// A disk of several pages, the last of which may be partial.
type WideShape { sectors: Int, spare: Int, recent: Int }
  where 9 <= sectors <= 44 and 1 <= spare <= 96 and 0 <= recent <= spare

fn compare(sectors: Int, spare: Int, recent: Int, steps: [Step], check_every: Int) {
  var disk = Device.new(Layout { sectors, spare, sector_size, recent })
  var model = Model { sectors, capacity: sectors + spare, recent, disks: [List.filled(sectors, 0)] }
  for at, step in steps {
    model.take_step(edit disk, step)
    if at % check_every == 0 { model.check(edit disk) }
  }

  model.check(edit disk)
}

test "the device agrees with the model after every step" (shape: Shape, steps: List<Step>) {
  compare(shape.sectors, shape.spare, shape.recent, steps, 1)
}

test "a disk of several pages agrees with the model after every step" (
  shape: WideShape,
  steps: List<Step>,
) {
  compare(shape.sectors, shape.spare, shape.recent, steps, 1)
}

// Generated lists are too short for much thinning, so the tests below draw long ones.
type Life { sectors: Int, spare: Int, steps: Int, check_every: Int }

// The numbers from which a life's next step is made. `at` counts the steps so far, `pick` and
// `size` are any bytes, `sector` is on the disk, and `small` is under 12.
type Draw { at: Int, pick: u8, size: u8, sector: u8, small: u8 }

// A step that may come next, after the number of chances that it has.
type Choice = (Int, Step)

// Draws a recent limit and each of the steps, and compares the device with the model over them.
fn Life.run(self, edit rng: random.Rng, choices: fn(Draw) -> List<Choice>) {
  steps = List.filled_by(@steps, at => {
    (pick, size) = (u8(rng.below(256)), u8(rng.below(256)))
    draw = Draw { at, pick, size, sector: u8(rng.below(@sectors)), small: u8(rng.below(12)) }
    pool = choices(draw).flat_map(((chances, step)) => List.filled(chances, step))
    pool[rng.below(pool.size)]
  })

  compare(@sectors, @spare, rng.below(@spare + 1), steps, @check_every)
}

// Views and bookmarks come and go. They're let go twice as often as they're added, so few last.
fn Draw.holds(self) -> List<Choice> {
  [(1, :open(@pick)), (1, :mark(@pick)), (2, :close(@pick)), (2, :unmark(@pick))]
}

// Most steps write one sector, and sector 0 is the busiest.
test "the device agrees with the model over a long life" (seed: u32) {
  var rng = random.new(seed)
  life = Life { sectors: 1 + rng.below(8), spare: 1 + rng.below(24), steps: 400, check_every: 50 }
  life.run(edit rng, draw => {
    Draw { size, sector, .. } = draw
    draw.holds() + [(5, :write(sector, size)), (8, :write(0, 0)), (11, :write(sector, 0))]
  })
}

// Only the first two pages are written in part until late on. So whole pages compete with single
// sectors for storage and get scattered, and then they are split with a history behind them.
test "a disk of several pages agrees with the model over a long life" (seed: u32) {
  var rng = random.new(seed)
  life = Life { sectors: 24 + rng.below(21), spare: 8 + rng.below(89), steps: 160, check_every: 40 }
  life.run(edit rng, draw => {
    Draw { at, pick, size, sector, small } = draw
    in_first_pages = Step.write(pick % (2 * page), 0)
    draw.holds() + [
      (3, :write_pages(pick, size)),
      (9, :write_pages(pick, 0)),
      (6, in_first_pages),
      (6, if at < 120 { in_first_pages } else { :write(sector, small) }),
    ]
  })
}

// Some lives keep to whole pages until late on, so that pages are shared before they're split.
test "the device agrees with the model over a long life of restores" (seed: u32) {
  var rng = random.new(seed)
  life = Life { sectors: 1 + rng.below(44), spare: 1 + rng.below(96), steps: 160, check_every: 40 }
  whole_until = rng.below(120)
  life.run(edit rng, draw => {
    Draw { at, pick, sector, small, .. } = draw
    pages = Step.write_pages(pick, small / 10)
    draw.holds()
      + [(6, :restore(pick)), (11, pages)]
      + if at < whole_until {
        [(4, :restore_run(pick, sector / page * page, page)), (3, pages)]
      } else {
        [(3, :restore_run(pick, sector, small)), (4, :write(sector, small / 4))]
      }
  })
}

// Writes are rare, so that it's the limit on restores that thins, and not the lack of room. Views
// and bookmarks are added as often as they're let go.
test "the device agrees with the model when it's restored again and again" (seed: u32) {
  var rng = random.new(seed)
  life = Life { sectors: 1 + rng.below(20), spare: 1 + rng.below(20), steps: 150, check_every: 50 }
  life.run(edit rng, draw => {
    Draw { at, pick, size, sector, .. } = draw
    if at < 4 { return [(1, :write_pages(u8(at), 0))] }
    draw.holds().map(((_, step)) => (1, step))
      + [(2, :write_pages(pick, 0)), (4, :restore_run(pick, sector, size)), (30, :restore(pick))]
  })
}

// The moments that are given are mostly near the present, where some remain and some are recent.
// Each life restores in place of some share of its writes, from none to nearly all.
test "the device agrees with the model when it forgets now and then" (seed: u32) {
  var rng = random.new(seed)
  life = Life { sectors: 1 + rng.below(20), spare: 1 + rng.below(60), steps: 160, check_every: 40 }
  restores = rng.below(22)
  life.run(edit rng, draw => {
    Draw { pick, size, sector, small, .. } = draw
    write = if size % 4 == 0 { Step.write_pages(pick, 0) } else { :write(sector, small / 4) }
    draw.holds() + [(2, :forget(pick % 40)), (restores, :restore(pick)), (22 - restores, write)]
  })
}

// The history is made first. Then large writes, which are mostly refused, take turns with small
// ones for a long while, in which no moment is held, let go or restored.
test "the device agrees with the model when refused writes are retried" (seed: u32) {
  var rng = random.new(seed)
  life = Life { sectors: 8 + rng.below(30), spare: 2 + rng.below(40), steps: 200, check_every: 100 }
  life.run(edit rng, draw => {
    Draw { at, pick, size, sector, .. } = draw
    small_write = Step.write(sector, size % 2)
    writes: List<Choice> = [
      (5, :write(0, size)),
      (3, :write_pages(pick, 0)),
      (4, small_write),
      (1, if pick < 30 { :forget(pick) } else { small_write }),
    ]

    if at % 100 >= 30 { return writes + [(7, small_write)] }
    writes + [(2, :mark(pick)), (1, :unmark(pick)), (4, :restore(pick))]
  })
}

test "intervals only widen with age, and writes within spare always fit" (shape: Shape, seed: u32) {
  Shape { sectors, spare, recent } = shape
  var disk = Device.new(Layout { sectors, spare, sector_size: 1, recent }), rng = random.new(seed)
  for _ in 0..600 {
    count = 1 + rng.below(min(sectors, spare))
    disk.write(rng.below(sectors - count + 1), List.filled(count, u8(1)))
    moments = moments_of(disk)
    for at in 2..moments.size {
      expect moments[at] - moments[at - 1] <= moments[at - 1] - moments[at - 2]
    }
  }
}
