test "the log runs to its end before it reuses a released slot" {
  var storage = Storage.new(2, 3)
  expect storage.append("aa") == 0 and storage.append("bb") == 1
  storage.release(0)
  expect storage.free_slots() == 2
  expect storage.append("cc") == 2 and storage.append("dd") == 0
  expect storage.free_slots() == 0 and storage.bytes == "ddbbcc".bytes
  expect storage.contents(1) == "bb".bytes
}
