type Drop { end: u8, level: Int } where 0 <= level <= 8

// The number of times that a moment can be halved.
fn plain_level(moment: Int) -> Int {
  if moment % 2 == 1 { 0 } else { 1 + plain_level(moment / 2) }
}

test "a grid agrees with a plain list of moments" (drops: List<Drop>) {
  var grid = Grid.new(), kept = List.filled_by(257, moment => moment)
  for drop in drops {
    grid.drop_before(drop.end, drop.level)
    kept.retain(moment => moment == 0 or moment >= drop.end or plain_level(moment) > drop.level)
  }

  for moment in 0..=256 {
    expect grid.keeps(moment) == kept.has(moment)
    expect grid.first_from(moment) == kept.first_where(other => other >= moment)
    expect grid.last_up_to(moment) == kept.last_where(other => other <= moment)
  }
}

test "a range's highest level is that of its most divisible moment" {
  for to in 2..70 {
    for from in 1..to {
      levels = List.filled_by(to - from, offset => plain_level(from + offset))
      expect highest_level(from, to) == levels.max()
    }
  }
}

test "the grid works up to the last moment that there can be" {
  last = 1 << 56
  var grid = Grid.new()
  grid.drop_before(last, 54)
  expect highest_level(1, last) == 55
  expect grid.keeps(last) and not grid.keeps(last - 1)
  expect grid.last_up_to(last - 1) == last / 2 and grid.first_from(last / 2 + 1) == last
}
