import random

type Capacity = Int where 1 <= it <= 40

test "each slot has one owner, and a frame is refused only if none is free" (
  capacity: Capacity,
  seed: u32,
) {
  var space = Space.new(capacity), is_taken = List.filled(capacity, false), rng = random.new(seed)
  for _ in 0..200 {
    whole = is_taken.chunks(frame_slots).list().filter(slots => slots.size == frame_slots)
    has_frame = whole.any(slots => not slots.has(true))
    pick = rng.below(capacity)
    match rng.below(6) {
      0 => match space.take_frame() {
        some(frame) => {
          expect not is_taken.chunk(frame, frame_slots).has(true)
          is_taken.chunk(frame, frame_slots).fill(true)
        }
        none => expect not has_frame
      }
      1 => if is_taken.has(false) {
        slot = space.take_slot()
        expect not is_taken[slot]
        is_taken[slot] = true
      }
      2 => {
        frame = pick / frame_slots
        if frame < capacity / frame_slots and not is_taken.chunk(frame, frame_slots).has(false) {
          space.release_frame(Frame(frame))
          is_taken.chunk(frame, frame_slots).fill(false)
        }
      }
      else => if is_taken[pick] {
        space.release_slot(Slot(pick))
        is_taken[pick] = false
      }
    }

    expect space.free_slots == is_taken.count(taken => not taken)
    expect space.broken.size <= space.vacancies.size
  }
}

test "single slots share a frame, which is whole again when they have all gone" {
  var space = Space.new(16)
  expect space.take_slot() == 0 and space.take_frame() == 1 and space.take_slot() == 1
  space.release_slot(0)
  expect space.take_frame() is none
  space.release_slot(1)
  expect space.take_frame() == 0
}
