// An operations team undoes a bad import, and later looks at what's left of that day's history.
import rewind { Device, Layout, Lost }

const sector_size = 16

fn record(text: Str) -> Text { text.pad_end(sector_size) }

fn show(label: Str, sectors: [u8]) {
  records = sectors.chunks(sector_size).map(sector => sector.trim().utf8_lossy())
  Console.print("{label}: {records.join(", ")}")
}

fn main() {
  var disk = Device.new(Layout { sectors: 3, spare: 16, sector_size, recent: 6 })
  disk.write(0, record("ann 120") + record("bo 80"))
  disk.write(1, record("bo 95"))
  bad_import = disk.write(0, record("???") + record("???"))
  show("After the import", disk.read(0, 2))

  // See what the import changed, and put the disk back as it stood one write earlier.
  for run in disk.differences(bad_import - 1, bad_import) {
    Console.print("It changed {run.count} sectors from sector {run.first}")
  }

  disk.restore(bad_import - 1)
  show("Restored", disk.read(0, 2))

  // Keep the evidence, and carry on until the history has been thinned many times over.
  disk.add_bookmark("bad import", bad_import)
  for visits in 1..=1000 { disk.write(2, record("visits {visits}")) }
  Console.print("Moments that remain: {disk.moments()}")

  evidence = disk.open_bookmark("bad import")
  show("At the bookmark", disk.read_view(evidence, 0, 2))
  disk.close_view(evidence)

  for change in disk.changes(1) {
    Console.print(
      "Sector 1 was written at {change.written_at}, and that shows at {change.visible_at}"
    )
  }

  nearest = disk.open_view(700) catch Lost(lost) {
    Console.print("Refused: {lost}")
    disk.open_view(lost.before)
  }

  show("At moment {nearest.moment}", disk.read_view(nearest, 0, 3))
  disk.close_view(nearest)
}
