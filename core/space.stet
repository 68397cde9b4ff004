// Tracks which of the storage's slots are free, both singly and in frames of eight in a row.
//
// A single slot comes from a frame that's already broken, if there is one, and a broken frame is
// whole again once all of its slots are back. So pages can nearly always be stored in one piece.

pub const frame_slots = 8

pub type Slot = u32
pub type Frame = u32

// `free` has a bit for each free slot of a broken frame.
type Vacancy { free: u8 = 0, is_listed: Bool = false }

pub type Space {
  pub readonly free_slots: Size,
  // The frames that have never been used are `fresh..fresh_end`.
  fresh: Size = 0,
  fresh_end: Size,
  // The slots after the last whole frame, as bits, until they are wanted.
  left_over: u8,
  released: List<Frame> = [],
  vacancies: List<Vacancy>,
  // Every broken frame with a free slot is here, once. Others are dropped when they reach the end.
  broken: List<Frame> = [],
  pub readonly capacity: ProofOnly<Size>,
}
  claim @capacity <= 1 << 32
  claim @fresh <= @fresh_end and @fresh_end == @capacity / frame_slots
  claim @vacancies.size == (@capacity + frame_slots - 1) / frame_slots
  // No slot is free in two ways at once.
  claim every frame in @released { frame < @fresh }
  claim every j in 0..@released.size {
    every i in 0..j { @released[i] != @released[j] }
  }
  claim every frame, vacancy in @vacancies {
    if @is_whole(frame) { vacancy.free == 0 }
  }
  claim @left_over == 0 or @capacity % frame_slots > 0 and @vacancies[@fresh_end].free == 0
  // No slot past the end is free.
  claim every bit in @capacity % frame_slots..frame_slots {
    not has_slot(@left_over, bit)
      and (@vacancies.size == @fresh_end or not has_slot(@vacancies[@fresh_end].free, bit))
  }
  claim @left_over == 0 or Int(@left_over) == (1 << (@capacity % frame_slots)) - 1
  // Every broken frame with a free slot is listed.
  claim every frame, vacancy in @vacancies {
    (vacancy.free == 0 or vacancy.is_listed)
      and (not vacancy.is_listed or any each in @broken { each == frame })
  }
  claim every j in 0..@broken.size {
    @vacancies.get(@broken[j]) is some(vacancy)
      and vacancy.is_listed
      and every i in 0..j { @broken[i] != @broken[j] }
  }
  claim @free_slots
    == frame_slots * (@fresh_end - @fresh + @released.size)
      + @left_over.count_ones()
      + @vacancies.sum(vacancy => vacancy.free.count_ones())

spec fn has_slot(bits: u8, offset: Int) -> Bool {
  0 <= offset < frame_slots and ((bits >> offset) & 1) == 1
}

// Whether all of a frame is free, in one piece.
spec fn Space.is_whole(self, frame: Int) -> Bool {
  @fresh <= frame < @fresh_end or any each in @released { each == frame }
}

// Whether a slot has been handed out, and hasn't come back.
pub spec fn Space.is_taken(self, slot: Int) -> Bool {
  opaque
  (frame, offset) = (slot / frame_slots, slot % frame_slots)
  0 <= slot < @capacity
    and not @is_whole(frame)
    and not (@vacancies.get(frame) is some(vacancy) and has_slot(vacancy.free, offset))
    and not (frame == @fresh_end and has_slot(@left_over, offset))
}

pub fn Space.new(capacity: Size) -> Space {
  proved require capacity <= 1 << 32
  claim result.capacity == capacity and result.free_slots == capacity
  claim every slot: Int { not result.is_taken(slot) }

  Space {
    capacity: proof_only(capacity),
    free_slots: capacity,
    fresh_end: capacity / frame_slots,
    left_over: u8((1 << (capacity % frame_slots)) - 1),
    vacancies: List.filled(capacity.ceil_div(frame_slots), Vacancy {}),
  }
}

// Returns none if the free slots are all in broken frames.
pub fn Space.take_frame(edit self) -> Frame? {
  claim @capacity == old @capacity
  claim if result is none { identical(self, old self) }
  claim if result is some(frame) {
    frame < @capacity / frame_slots
      and @free_slots == old @free_slots - frame_slots
      and every slot: Int {
        if slot >= 0 and slot / frame_slots == frame {
          @is_taken(slot) and not (old self).is_taken(slot)
        } else {
          @is_taken(slot) == (old self).is_taken(slot)
        }
      }
  }

  frame = try @next_frame()
  if @fresh < @fresh_end { @fresh += 1 } else { @released.pop() }
  @free_slots -= frame_slots
  frame
}

// Returns the frame that `take_frame` would.
pub fn Space.next_frame(self) -> Frame? {
  if @fresh < @fresh_end { Frame(@fresh) } else { @released.last() }
}

pub fn Space.release_frame(edit self, frame: Frame) {
  proved require every offset in 0..frame_slots { @is_taken(frame * frame_slots + offset) }
  claim @capacity == old @capacity and @free_slots == old @free_slots + frame_slots
  claim every slot: Int {
    @is_taken(slot) == ((old self).is_taken(slot) and slot / frame_slots != frame)
  }

  @released.push(frame)
  @free_slots += frame_slots
}

pub fn Space.take_slot(edit self) -> Slot {
  proved require @free_slots > 0
  claim never panics
  claim @capacity == old @capacity and @free_slots == old @free_slots - 1
  claim result < @capacity and not (old self).is_taken(result)
  claim every slot: Int {
    @is_taken(slot) == ((old self).is_taken(slot) or slot == result)
  }

  while @broken.last() is some(frame) and @vacancies[frame].free == 0 {
    @vacancies[frame].is_listed = false
    @broken.pop()
  }

  if @broken.is_empty() { @break_frame() }

  frame = @broken[@broken.size - 1]
  free = @vacancies[frame].free
  @vacancies[frame].free = free & (free - 1)
  @free_slots -= 1
  Slot(Int(frame) * frame_slots + free.trailing_zeros())
}

fn Space.break_frame(edit self) {
  proved require @broken.is_empty() and @free_slots > 0
  claim @capacity == old @capacity and @free_slots == old @free_slots
  claim every slot: Int { @is_taken(slot) == (old self).is_taken(slot) }
  claim @broken.last() is some(frame)
    and @vacancies.get(frame) is some(vacancy)
    and vacancy.free != 0

  if @take_frame() is some(frame) {
    @free_slots += frame_slots
    list_broken(edit @broken, edit @vacancies[frame], frame, 0xff)
  } else {
    if @left_over == 0 { panic("room is made before a write begins") }
    free = replace(edit @left_over, 0)
    list_broken(edit @broken, edit @vacancies[@fresh_end], Frame(@fresh_end), free)
  }
}

// The slot may have been taken by itself, or as part of a frame.
pub fn Space.release_slot(edit self, slot: Slot) {
  proved require @is_taken(slot)
  claim @capacity == old @capacity and @free_slots == old @free_slots + 1
  claim every other: Int {
    @is_taken(other) == ((old self).is_taken(other) and other != slot)
  }

  frame = slot / frame_slots
  free = @vacancies[frame].free | (u8(1) << (slot % frame_slots))
  @free_slots += 1
  if free == 0xff {
    @vacancies[frame].free = 0
    @released.push(frame)
  } else {
    list_broken(edit @broken, edit @vacancies[frame], frame, free)
  }
}

fn list_broken(edit broken: List<Frame>, edit vacancy: Vacancy, frame: Frame, free: u8) {
  if not vacancy.is_listed { broken.push(frame) }
  vacancy = Vacancy { free, is_listed: true }
}
