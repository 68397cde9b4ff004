// A double-ended queue that's kept in short pieces. Unlike a Deque, it holds little more memory
// than its items need, and what one queue gives back fits any other.

const piece_size = 256

pub type Queue<T: Plain> {
  // Only the first piece and the last can be short.
  pieces: Deque<Deque<T>>,
  // The first item's position. An item keeps its position while others come and go.
  pub readonly front: Int = 0,
}
  // No piece is empty, except that the only one may be.
  claim @pieces.size > 0
  claim @pieces.size == 1 or every piece in @pieces { not piece.is_empty() }

pub spec fn Queue.items(self) -> [T] { joined(@pieces.items()) }

spec fn joined<T: Plain>(pieces: [Deque<T>]) -> [T] {
  opaque
  pieces.flat_map(piece => piece.items())
}

// The items begin with the first piece's, and end with the last one's.
proof fn at_ends<T: Plain>(pieces: [Deque<T>]) {
  require pieces.size > 0

  spec last = pieces.size - 1
  claim identical(joined(pieces), pieces[0].items() + joined(pieces[1..]))
  claim identical(joined(pieces), joined(pieces[..last]) + pieces[last].items())
  claim last > 0 or joined(pieces[1..]).is_empty()
}

pub fn Queue.new() -> Queue<T> {
  claim result.items().is_empty()

  Queue { pieces: Deque.of([Deque<T>()]) }
}

pub fn Queue.first(self) -> read T? {
  claim if result is some(item) {
    @items().size > 0 and identical(item, @items()[0])
  } else {
    @items().is_empty()
  }

  proof at_ends(@pieces.items())
  @pieces[0].first()
}

pub fn Queue.get(self, position: Int) -> read T? {
  at = position - @front
  if at < @pieces[0].size { return @pieces[0].get(at) }
  rest = at - @pieces[0].size
  (try @pieces.get(1 + rest / piece_size)).get(rest % piece_size)
}

pub fn Queue.push_back(edit self, item: T) {
  claim identical(@items(), (old self).items() + [item])

  if @pieces[@pieces.size - 1].size == piece_size { @pieces.push_back(new_piece<T>()) }
  spec before = @pieces.items()
  proof at_ends(before)
  prove identical(joined(before), (old self).items())
  @pieces[@pieces.size - 1].push_back(item)
  prove identical(@pieces.items()[..@pieces.size - 1], before[..@pieces.size - 1])
}

pub fn Queue.push_front(edit self, item: T) {
  claim identical(@items(), [item] + (old self).items())

  if @pieces[0].size == piece_size { @pieces.push_front(new_piece<T>()) }
  spec before = @pieces.items()
  proof at_ends(before)
  @pieces[0].push_front(item)
  @front -= 1
  proof at_ends(@pieces.items())
  prove identical(@pieces.items()[1..], before[1..])
}

pub fn Queue.pop_front(edit self) -> T? {
  claim if result is some(first) {
    identical((old self).items(), [first] + @items())
  } else {
    (old self).items().is_empty() and @items().is_empty()
  }

  proof at_ends(@pieces.items())
  item = @pieces[0].pop_front()
  if item is not none { @front += 1 }
  proof at_ends(@pieces.items())
  prove identical(@pieces.items()[1..], (old @pieces).items()[1..])
  if @pieces[0].is_empty() and @pieces.size > 1 { @pieces.pop_front() }
  item
}

fn new_piece<T: Plain>() -> Deque<T> {
  var piece = Deque<T>()
  piece.reserve(piece_size)
  piece
}
