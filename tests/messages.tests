import rewind {
  BadLayout, Full, Lost, NameTaken, NoSuchBookmark, NoSuchMoment, OutOfRange, PartialSector,
  ViewNotOpen,
}

test "each failure explains itself" {
  expect "{BadLayout.recent_out_of_range}" == "recent must be from 0 to spare"
  expect "{OutOfRange { first: 3, count: 2, sectors: 4 }}"
    == "a disk of 4 sectors has no run of 2 that starts at sector 3"

  expect "{PartialSector { size: 3, sector_size: 512 }}"
    == "3 bytes isn't a whole number of 512-byte sectors"

  expect "{Full { needed: 1, available: 0 }}"
    == "the write needs 1 sector of storage, and there is room for 0"

  expect "{Lost { moment: 5, before: 4, after: 8 }}"
    == "moment 5 has been thinned away, and the nearest that remain are 4 and 8"

  expect "{NoSuchMoment { moment: 9, now: 2 }}" == "there is no moment 9, as they run from 0 to 2"
  expect "{ViewNotOpen { moment: 2 }}" == "that view of moment 2 isn't open on this disk"
  expect "{NameTaken { name: "a", moment: 2 }}" == `the bookmark "a" already names moment 2`
  expect "{NoSuchBookmark { name: "a" }}" == `there is no bookmark named "a"`
}
