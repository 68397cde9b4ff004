fn Storage.page_bytes(self, place: PagePlace, skipped: Size, count: Size) -> List<u8> {
  List.filled_by(count, offset => @contents(@slot_in(place, skipped + offset))[0])
}

test "the log runs to its end before it reuses a released frame" {
  var storage = Storage.new(1, 24)
  expect storage.add_page("aaaaaaaa") == 0 and storage.add_page("bbbbbbbb") == 1
  storage.release_page(0)
  expect storage.free_slots() == 16
  expect storage.add_page("cccccccc") == 2 and storage.add_page("dddddddd") == 0
  expect storage.free_slots() == 0 and storage.bytes == "ddddddddbbbbbbbbcccccccc".bytes
  expect storage.page_bytes(1, 0, 8) == "bbbbbbbb".bytes
}

test "a released slot is used again" {
  var storage = Storage.new(2, 3)
  expect storage.add_sector("aa") == 0 and storage.add_sector("bb") == 1
  storage.release_sector(0)
  expect storage.free_slots() == 2
  expect storage.add_sector("cc") == 0 and storage.add_sector("dd") == 2
  expect storage.free_slots() == 0 and storage.bytes == "ccbbdd".bytes
  expect storage.contents(1) == "bb".bytes and storage.contents(1, 2) == "bbdd".bytes
}

test "a page is scattered when no frame is whole" {
  var storage = Storage.new(1, 16)
  for _ in 0..16 { _ = storage.add_sector("-") }
  for slot in 0..16 by 2 { storage.release_sector(Slot(slot)) }
  for _ in 0..2 {
    place = storage.add_page("abcdefgh")
    expect storage.free_slots() == 0 and storage.bytes.count(byte => byte == '-') == 8
    expect storage.page_bytes(place, 0, 8) == "abcdefgh".bytes
    expect storage.page_bytes(place, 2, 3) == "cde".bytes
    storage.release_page(place)
    expect storage.free_slots() == 8 and storage.scattered.size == 1
  }
}

test "large storage holds every slot after its padding" {
  size = large / 9 + 1
  var storage = Storage.new(size, 9)
  place = storage.add_page(List.filled(8 * size, u8(1)))
  slot = storage.add_sector(List.filled(size, u8(2)))
  expect storage.bytes.size == large_padding + 9 * size
  expect storage.contents(storage.slot_in(place, 0))[0] == 1 and storage.contents(slot)[0] == 2
  expect storage.contents(storage.slot_in(place, 7))[size - 1] == 1
}
