// What the disk should hold at each moment, said as plainly as it can be: a list of every write.
// Only claims use this, so none of it is stored.

import ./sectors { sector_in }

pub spec data Write { first: Int, count: Int, contents: List<u8> }

// `writes[0]` made moment 1.
pub spec data Timeline { sector_size: Int, writes: List<Write> }

pub spec fn Timeline.now(self) -> Int { @writes.size }

pub spec fn Timeline.then(self, write: Write) -> Timeline {
  Timeline { ..self, writes: @writes + [write] }
}

// Whether the write that made this moment covered the sector.
pub spec fn Timeline.wrote(self, sector: Int, moment: Int) -> Bool {
  opaque

  claim if result { 0 < moment <= @now() }

  @writes.get(moment - 1) is some(write) and write.first <= sector < write.first + write.count
}

// The last moment up to this one that wrote the sector, or 0 if none did.
pub spec fn Timeline.last_write(self, sector: Int, moment: Int) -> Int {
  opaque

  claim result == 0 or result <= moment and @wrote(sector, result)
  claim every later: Int {
    if result < later <= moment { not @wrote(sector, later) }
  }

  if moment <= 0 { return 0 }
  if @wrote(sector, moment) { moment } else { @last_write(sector, moment - 1) }
}

// The bytes that a moment's write gave to one of its sectors. Moment 0 gave zeros to them all.
pub spec fn Timeline.given(self, sector: Int, moment: Int) -> [u8] {
  opaque
  write = @writes.get(moment - 1) else return repeated_byte(0, @sector_size)
  sector_in(write.contents, sector - write.first, @sector_size)
}

// Whether these bytes are just what a run of sectors held at a moment.
pub spec fn Timeline.shows(self, moment: Int, first: Int, count: Int, bytes: [u8]) -> Bool {
  bytes.size == count * @sector_size and every sector in first..first + count {
    sector_in(bytes, sector - first, @sector_size) == @given(sector, @last_write(sector, moment))
  }
}

pub proof fn Timeline.shows_joined(
  self,
  moment: Int,
  first: Int,
  fronts: Int,
  front: [u8],
  backs: Int,
  back: [u8],
) {
  require fronts >= 0, backs >= 0, @sector_size >= 0
  require @shows(moment, first, fronts, front), @shows(moment, first + fronts, backs, back)
  claim @shows(moment, first, fronts + backs, front + back)
}

// A write makes the next moment, and changes no earlier one.
pub proof fn Timeline.goes_on(self, write: Write) {
  spec next = @then(write)
  claim every sector: Int {
    next.wrote(sector, next.now()) == (write.first <= sector < write.first + write.count)
      and next.given(sector, next.now())
        == sector_in(write.contents, sector - write.first, @sector_size)
  }

  claim every sector: Int {
    every moment: Int {
      if moment <= @now() {
        next.wrote(sector, moment) == @wrote(sector, moment)
          and next.given(sector, moment) == @given(sector, moment)
          and next.last_write(sector, moment) == @last_write(sector, moment)
      }
    }
  }
}

// These last two check the terms above, which every claim about a read rests on. What a moment
// shows is a single answer, down to the last byte.
pub proof fn Timeline.shows_one_thing(self, moment: Int, first: Int, count: Int, a: [u8], b: [u8]) {
  require @sector_size > 0, @shows(moment, first, count, a), @shows(moment, first, count, b)
  claim a == b

  prove every at in 0..a.size { a[at] == b[at] } by {
    spec number = at / @sector_size
    prove sector_in(a, (first + number) - first, @sector_size)
      == sector_in(b, (first + number) - first, @sector_size)
  }
}

// A write shows at its own moment. It shows at no earlier one, and in no other sector.
pub proof fn Timeline.shows_a_write(
  self,
  write: Write,
  moment: Int,
  first: Int,
  count: Int,
  bytes: [u8],
) {
  require write.contents.size == write.count * @sector_size,
    @shows(moment, first, count, bytes),
    moment <= @now()

  spec next = @then(write)
  spec is_apart = first + count <= write.first or write.first + write.count <= first
  claim next.shows(next.now(), write.first, write.count, write.contents)
  claim next.shows(moment, first, count, bytes)
  claim if moment == @now() and is_apart { next.shows(next.now(), first, count, bytes) }
}
