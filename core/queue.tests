// Each step is repeated, so that a few of them cross from one piece to the next.
type Step = push_back | push_front | pop_front
type Steps = List<(Step, u8)> where it.size <= 12

test "an item keeps its position while others come and go" {
  var queue = Queue<Int>.new()
  for item in 0..600 { queue.push_back(item) }
  for _ in 0..300 { _ = queue.pop_front() }
  queue.push_front(299)
  expect queue.front == 299 and queue.get(299) == 299 and queue.get(599) == 599
}

test "a queue agrees with a deque" (steps: Steps) {
  var queue = Queue<Int>.new(), plain = Deque<Int>(), next = 0
  for (step, repeats) in steps {
    for _ in 0..3 * Int(repeats) {
      next += 1
      match step {
        :push_back => {
          queue.push_back(next)
          plain.push_back(next)
        }
        :push_front => {
          queue.push_front(next)
          plain.push_front(next)
        }
        :pop_front => expect queue.pop_front() == plain.pop_front()
      }

      expect queue.first() == plain.first()
    }

    for at in -1..=plain.size { expect queue.get(queue.front + at) == plain.get(at) }

    expect queue.pieces.size <= plain.size / piece_size + 2
  }

  while plain.pop_front() is some(item) { expect queue.pop_front() == item }
  expect queue.pop_front() is none
}
