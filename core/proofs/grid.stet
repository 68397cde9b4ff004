// Facts about the bits of a moment.
part of grid

proof fn level_is_within(from: Size, moment: Size, to: Size) {
  require 0 < from <= moment < to <= 1 << top_level
  claim level_of(moment) < (u64(from - 1) ^ u64(to - 1)).bit_width()

  prove u64(moment).trailing_zeros() < (u64(from - 1) ^ u64(to - 1)).bit_width() by bits
}

// The moments on a level and above are the multiples of its power of two.
proof fn level_divides(moment: Size, level: Level) {
  require 0 < moment <= 1 << top_level
  claim (level_of(moment) >= level) == (moment % (1 << level) == 0)

  unfold level_of(moment)
  prove (u64(moment).trailing_zeros() >= level) == (moment % (1 << level) == 0) by { cases level }
}

// Rounding up gives the first moment that's on this level or above.
proof fn next_mark(moment: Size, level: Level) {
  require 0 < moment <= 1 << top_level

  spec mark = moment.round_up(1 << level)
  claim moment <= mark <= 1 << top_level and level_of(mark) >= level
  claim every other in moment..mark { level_of(other) < level }

  level_divides(mark, level)
}

// Rounding down gives the last moment that's on this level or above, or else 0.
proof fn last_mark(moment: Size, level: Level) {
  require 0 <= moment <= 1 << top_level

  spec mark = moment >> level << level
  claim 0 <= mark <= moment and (mark == 0 or level_of(mark) >= level)
  claim every other in mark + 1..=moment { level_of(other) < level }

  prove every other in mark + 1..=moment { level_of(other) < level } by {
    level_divides(other, level)
  }
}
