test "a split page keeps its history, and its sectors go on from its latest version" {
  var index = Index.new(12, 24)
  expect index.add_page(0, 2, 70) is none
  whole = index.add_page(0, 4, 71) else panic("the first version is replaced")
  index.split(0, [10, 11, 12, 13, 14, 15, 16, 17])
  expect index.add_sector(3, 6, 20) == Retired { track: :sector(3), made_at: 4, replaced_at: 6 }

  expect index.page_at(0, 1) == :blank and index.page_at(0, 3) == :whole(70)
  expect index.page_at(0, 4) == :split and index.page_at(1, 6) == :blank
  expect index.sector_at(3, 5) == 13 and index.sector_at(3, 6) == 20
  expect index.sector_at(4, 6) == 14
  expect index.versions(3).map(version => version.number) == [1, 2, 3]

  expect index.remove(whole) == 70
  expect index.versions(4).map(version => version.made_at) == [4]
}

test "a blank page splits into blank sectors" {
  var index = Index.new(12, 24)
  index.split(1, [0; 8])
  expect index.add_sector(8, 1, 5) is none
  expect index.sector_at(8, 0) is none and index.sector_at(9, 1) is none
  expect index.versions(8).size == 1 and index.versions(9).is_empty()
}

test "a blank version hides the one before it, as the latest and once it's replaced" {
  var index = Index.new(8, 24)
  _ = index.add_page(0, 1, 0)
  _ = index.add_page(0, 2, none)
  expect index.page(0) == :blank
  blank = index.add_page(0, 3, 0) else panic("the blank version is replaced")
  expect [1, 2, 3].map(moment => index.page_at(0, moment)) == [:whole(0), :blank, :whole(0)]
  expect index.remove(blank) is none
}

test "a page that's blank again splits into blank sectors, which keep its count of writes" {
  var index = Index.new(8, 24)
  _ = index.add_page(0, 1, 70)
  _ = index.add_page(0, 2, none)
  index.split(0, [0; 8])
  expect index.add_sector(3, 3, 0) == Retired { track: :sector(3), made_at: 2, replaced_at: 3 }
  _ = index.add_sector(3, 4, none)

  expect index.page_at(0, 1) == :whole(70) and index.sector_at(4, 4) is none
  expect [2, 3, 4].map(moment => index.sector_at(3, moment)) == [none, 0, none]
  expect index.versions(3).map(version => version.number) == [1, 2, 3, 4]
}
