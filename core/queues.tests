import ./helpers { shown_in }

test "each level's end follows the first version in its queue" {
  var queues = Queues.new()
  for version in [shown_in(3, 5), shown_in(5, 6), shown_in(4, 7)] { queues.push_back(version) }
  expect queues.ends == [6, no_end, 5]
  expect queues.pop_front(2) == shown_in(3, 5) and queues.pop_front(0) == shown_in(5, 6)
  expect queues.ends == [no_end, no_end, 7]
  queues.push_front(shown_in(3, 5))
  expect queues.ends == [no_end, no_end, 5]
}
