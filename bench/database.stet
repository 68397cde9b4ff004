// Times a database's load on a disk of 1 GiB with 1 GiB of spare. It prints a checksum of the
// answers, so that two builds can be compared, and logs the times.
import random
import rewind { Device, Layout, Lost, View }

const sector_size = 512
const sectors = 1 << 21
const page = 8  // This and the next two are counts of sectors.
const run = 256
const journal = 8192
const pages = (sectors - journal) / page
const writes = 3_000_000

type Database {
  disk: Device,
  view: View,
  rng: random.Rng = random.new(1),
  outgoing: List<u8> = List.filled_by(run * sector_size, at => u8.wrap(at * 7)),
  incoming: List<u8> = List.filled(run * sector_size, u8(0)),
  journal_at: Int = 0,
  newest_bookmark: Int = 0,
  lost: Int = 0,
  checksum: u64 = 0,
}

fn Database.note(edit self, answer: Int) { @checksum = @checksum *% 1_000_003 +% u64.wrap(answer) }

// Each sector begins with a stamp, so that a read of the wrong version changes the checksum.
fn Database.write(edit self, first: Int, count: Int) {
  for offset in 0..count {
    @outgoing.store_le32(offset * sector_size, u32.wrap(@disk.now * run + offset))
  }

  @disk.write(first, @outgoing[..count * sector_size])
}

fn Database.note_incoming(edit self, count: Int) {
  for offset in 0..count { @note(@incoming.load_le32(offset * sector_size)) }
}

// The journal comes first on the disk, and then the tenth that gets four fifths of the pages' use.
fn Database.some_page(edit self) -> Int {
  hot = pages / 10
  journal + page * if @rng.below(5) < 4 { @rng.below(hot) } else { hot + @rng.below(pages - hot) }
}

fn Database.write_something(edit self) {
  match @rng.below(1000) {
    0 => @write(journal + page * @rng.below(pages - run / page), run)
    1..=700 => @write(@some_page(), page)
    else => {
      @write(@journal_at, 1)
      @journal_at = (@journal_at + 1) % journal
    }
  }
}

fn Database.read_pages(edit self) {
  @disk.read_into(@some_page(), edit @incoming[..page * sector_size])
  @note_incoming(page)
  @disk.read_view_into(@view, @some_page(), edit @incoming[..page * sector_size])
  @note_incoming(page)
}

fn Database.add_bookmark(edit self) {
  @newest_bookmark += 1
  @disk.add_bookmark("{@newest_bookmark}", @disk.now)
  if @newest_bookmark > 2 { @disk.remove_bookmark("{@newest_bookmark - 2}") }
}

// Takes turns among a recent moment, a bookmark and the oldest moment after 0.
fn Database.reopen_view(edit self, turn: Int) {
  @disk.close_view(@view)
  @view = match turn % 3 {
    1 if @newest_bookmark > 0 => @disk.open_bookmark("{max(1, @newest_bookmark - @rng.below(2))}")
    2 => @disk.open_view(1) catch Lost(lost) { @disk.open_view(lost.after) }
    else => @disk.open_view(@disk.now - @rng.below(5000))
  }

  @note(@view.moment)
}

fn Database.list_changes(edit self) {
  sector = if @rng.below(4) == 0 { @rng.below(journal) } else { @some_page() + @rng.below(page) }
  for change in @disk.changes(sector) {
    @note(change.written_at)
    @note(change.visible_at)
    @note(change.lost_before)
  }
}

fn Database.ask_for_lost_moment(edit self) {
  view = @disk.open_view(1 + @rng.below(@disk.now - 500_000)) catch Lost(lost) {
    @lost += 1
    @note(lost.before)
    @note(lost.after)
    return
  }

  @disk.close_view(view)
}

fn Database.read_past_disk(edit self, turn: Int) {
  moments = @disk.moments()
  for moment in moments { @note(moment) }

  view = @disk.open_view(moments[if turn % 2 == 0 { 1 } else { moments.size / 2 }])
  for first in 0..sectors by run {
    @disk.read_view_into(view, first, edit @incoming)
    @note_incoming(run)
  }

  @disk.close_view(view)
}

// Runs the load, logs its times, and returns a summary of its answers.
fn run_load() -> Text {
  start = Clock.monotonic()
  var disk = Device.new(Layout { sectors, spare: sectors, sector_size })
  view = disk.open_view(0)
  var database = Database { disk, view }
  for first in 0..sectors by run { database.write(first, run) }

  filled = Clock.monotonic()
  var scanning = 0s
  for step in 1..=writes {
    database.write_something()
    if step % 3 != 0 { database.read_pages() }
    if step % 50_000 == 0 { database.add_bookmark() }
    if step % 10_000 == 1 { database.reopen_view(step / 10_000) }
    if step % 30 == 0 { database.list_changes() }

    // Nothing is lost until storage has filled.
    if step > 1_000_000 and step % 20 == 0 { database.ask_for_lost_moment() }
    if step % 300_000 == 0 {
      before = Clock.monotonic()
      database.read_past_disk(step / 300_000)
      scanning += Clock.monotonic() - before
    }
  }

  end = Clock.monotonic()
  Log.line("filling {(filled - start).ms()} ms, whole past disks {scanning.ms()} ms")
  Log.line("the rest {(end - filled - scanning).ms()} ms, in all {(end - start).ms()} ms")
  "{database.lost} moments were lost (checksum {database.checksum})"
}

fn main() { Console.print(run_load()) }
