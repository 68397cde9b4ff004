// Lets claims speak of bytes a sector at a time.

// The sector with this number, in bytes that hold sectors of this size.
pub spec fn sector_in(bytes: [u8], number: Int, size: Int) -> [u8] {
  opaque
  start = number * size
  if 0 <= start <= start + size <= bytes.size { bytes[start..start + size] } else { [] }
}

// The sectors of a slice are those of the bytes that it was cut from.
pub proof fn slicing(bytes: [u8], first: Int, count: Int, size: Int) {
  require first >= 0, count >= 0, size >= 0, (first + count) * size <= bytes.size
  claim every number in 0..count {
    sector_in(bytes[first * size..(first + count) * size], number, size)
      == sector_in(bytes, first + number, size)
  }
}

pub proof fn blank_sectors(count: Int, size: Int) {
  require count >= 0, size >= 0
  claim every number in 0..count {
    sector_in(repeated_byte(0, count * size), number, size) == repeated_byte(0, size)
  }
}
