import ./helpers { shown_in }

test "a batch that's put back leaves the queues in their order" (are_held: List<Bool>) {
  var queues = Queues.new(), pins = Pins.new(), batch = Batch.new()

  // Only odd moments show these, so they share the queue of level 0.
  versions = List.filled_by(are_held.size, at => shown_in(2 * at + 1, 2 * at + 2))
  for at, version in versions {
    queues.push_back(version)
    if are_held[at] { pins.add(version.made_at) }
  }

  for is_held in are_held { expect batch.add(queues.pop_front(0), pins) == not is_held }
  expect batch.size() == versions.size
  batch.put_back(edit queues)
  expect versions.map(_ => queues.pop_front(0)) == versions and queues.sectors == 0
}
