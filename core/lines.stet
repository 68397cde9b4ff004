// Copies bytes to and from memory that isn't in the cache, which is most of the device's work.
//
// `copy_from` starts by loading the end of its source. Going strictly in order suits the
// processor's own prefetching better, and a page takes about a fifth less time.

const line = 64  // The bytes in a cache line.

// The bytes that a load copies in one pass. Fewer instructions let more lines be on their way.
const stride = 8 * line

// How far ahead of itself a store asks for its lines, in bytes.
const lead = 16 * line

inline fn line_at(bytes: [u8], at: Size) -> [u8; line] {
  require at + line <= bytes.size

  var row = [u8(0); line]
  for k in 0..line { row[k] = bytes[at + k] }
  row
}

inline fn copy_line(edit to: [u8], from: [u8], at: Size) {
  require at + line <= from.size, at + line <= to.size

  row = line_at(from, at)
  for k in 0..line { to[at + k] = row[k] }
}

// Copies from memory that's cold.
pub simd fn load(edit to: [u8], from: [u8]) {
  require to.size == from.size
  claim to == from

  var at: Size = 0
  while at + stride <= from.size {
    for k in 0..stride / line { copy_line(edit to, from, at + k * line) }
    at += stride
  }

  if at < from.size { to[at..].copy_from(from[at..]) }
}

// Adds to a list from memory that's cold.
pub simd fn append(edit to: List<u8>, from: [u8]) {
  claim to == old to + from

  var at: Size = 0
  while at + stride <= from.size {
    for k in 0..stride / line { to.extend(line_at(from, at + k * line)) }
    at += stride
  }

  if at < from.size { to.extend(from[at..]) }
}

// Copies to memory that's cold. Stores wait for their lines in turn, unless those were prefetched.
pub simd fn store(edit to: [u8], from: [u8]) {
  require to.size == from.size
  claim to == from

  prefetch(to.first_items(lead))
  var at: Size = 0
  while at + line <= from.size {
    if at + lead < to.size { to.prefetch(at + lead) }
    copy_line(edit to, from, at)
    at += line
  }

  if at < from.size { to[at..].copy_from(from[at..]) }
}

pub inline fn prefetch(bytes: [u8]) {
  for at in 0..bytes.size by line { bytes.prefetch(at) }
}
