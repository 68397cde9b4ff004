// Lets claims speak of bytes a sector at a time.

// The sector with this number, in bytes that hold sectors of this size.
pub spec fn sector_in(bytes: [u8], number: Int, size: Int) -> [u8] {
  opaque
  start = number * size
  if 0 <= start <= start + size <= bytes.size { bytes[start..start + size] } else { [] }
}
