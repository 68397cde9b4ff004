// A double-ended queue that's kept in short pieces. Unlike a Deque, it holds little more memory
// than its items need, and what one queue gives back fits any other.

const piece_size = 256

// No piece is empty, except that the only one may be.
pub type Queue<T: Plain> { pieces: Deque<Deque<T>> }

pub fn Queue.new() -> Queue<T> { Queue { pieces: Deque.of([Deque<T>()]) } }

pub fn Queue.first(self) -> read T? { @pieces[0].first() }

pub fn Queue.push_back(edit self, item: T) {
  if @pieces[@pieces.size - 1].size == piece_size { @pieces.push_back(new_piece<T>()) }
  @pieces[@pieces.size - 1].push_back(item)
}

pub fn Queue.push_front(edit self, item: T) {
  if @pieces[0].size == piece_size { @pieces.push_front(new_piece<T>()) }
  @pieces[0].push_front(item)
}

pub fn Queue.pop_front(edit self) -> T? {
  item = @pieces[0].pop_front()
  if @pieces[0].is_empty() and @pieces.size > 1 { @pieces.pop_front() }
  item
}

fn new_piece<T: Plain>() -> Deque<T> {
  var piece = Deque<T>()
  piece.reserve(piece_size)
  piece
}
