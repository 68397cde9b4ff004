// Tracks which of the storage's slots are free, both singly and in frames of eight in a row.
//
// A single slot comes from a frame that's already broken, if there is one, and a broken frame is
// whole again once all of its slots are back. So pages can nearly always be stored in one piece.

pub const frame_slots = 8

pub type Slot = u32
pub type Frame = u32

// `free` has a bit for each free slot of a broken frame.
type Vacancy { free: u8 = 0, is_listed: Bool = false }

pub type Space {
  pub readonly free_slots: Size,
  // The frames that have never been used are `fresh..fresh_end`.
  fresh: Size = 0,
  fresh_end: Size,
  // The slots after the last whole frame, as bits, until they are wanted.
  left_over: u8,
  released: List<Frame> = [],
  vacancies: List<Vacancy>,
  // Every broken frame with a free slot is here, once. Others are dropped when they reach the end.
  broken: List<Frame> = [],
}

pub fn Space.new(capacity: Size) -> Space {
  Space {
    free_slots: capacity,
    fresh_end: capacity / frame_slots,
    left_over: u8((1 << (capacity % frame_slots)) - 1),
    vacancies: List.filled(capacity.ceil_div(frame_slots), Vacancy {}),
  }
}

// Returns none if the free slots are all in broken frames.
pub fn Space.take_frame(edit self) -> Frame? {
  frame = try @next_frame()
  if @fresh < @fresh_end { @fresh += 1 } else { @released.pop() }
  @free_slots -= frame_slots
  frame
}

// Returns the frame that `take_frame` would.
pub fn Space.next_frame(self) -> Frame? {
  if @fresh < @fresh_end { Frame(@fresh) } else { @released.last() }
}

pub fn Space.release_frame(edit self, frame: Frame) {
  @released.push(frame)
  @free_slots += frame_slots
}

pub fn Space.take_slot(edit self) -> Slot {
  while @broken.last() is some(frame) and @vacancies[frame].free == 0 {
    @vacancies[frame].is_listed = false
    @broken.pop()
  }

  if @broken.is_empty() { @break_frame() }

  frame = @broken[@broken.size - 1]
  free = @vacancies[frame].free
  @vacancies[frame].free = free & (free - 1)
  @free_slots -= 1
  Slot(Int(frame) * frame_slots + free.trailing_zeros())
}

fn Space.break_frame(edit self) {
  if @take_frame() is some(frame) {
    @free_slots += frame_slots
    @list_broken(frame, 0xff)
  } else {
    if @left_over == 0 { panic("room is made before a write begins") }
    @list_broken(Frame(@fresh_end), replace(edit @left_over, 0))
  }
}

// The slot may have been taken by itself, or as part of a frame.
pub fn Space.release_slot(edit self, slot: Slot) {
  frame = slot / frame_slots
  free = @vacancies[frame].free | (u8(1) << (slot % frame_slots))
  @free_slots += 1
  if free == 0xff {
    @vacancies[frame].free = 0
    @released.push(frame)
  } else {
    @list_broken(frame, free)
  }
}

fn Space.list_broken(edit self, frame: Frame, free: u8) {
  if not @vacancies[frame].is_listed { @broken.push(frame) }
  @vacancies[frame] = Vacancy { free, is_listed: true }
}
