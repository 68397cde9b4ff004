import system { FakeLog, FakeStdout }

test "the import is undone, and its bookmark outlives the moments around it" {
  var stdout = FakeStdout.new()
  code = with Console = edit stdout, Log = FakeLog.new() { main() }
  expect code == 0
  expect stdout.out.utf8_lossy().lines() == [
    "After the import: ???, ???",
    "It changed 2 sectors from sector 0",
    "Restored: ann 120, bo 95",
    "Moments that remain: [0, 3, 512, 768, 896, 960, 976, 984, 992, 996, 998, 999, 1000, 1001, 1002, 1003, 1004]",
    "At the bookmark: ???, ???",
    "Sector 1 was written at 3, and that shows at 3",
    "Sector 1 was written at 4, and that shows at 512",
    "Refused: moment 700 has been thinned away, and the nearest that remain are 512 and 768",
    "At moment 512: ann 120, bo 95, visits 508",
  ]
}
