// A CRC-32C that's worked out a part at a time, so that each part can be summed while it's in the
// cache for some other reason, and the parts can be summed in any order.

import crc
import parallel

// The checksum of the first `size` bytes of a part.
pub data Sum { value: u32 = 0, size: Size = 0 }

// The library sums whole blocks of this size with vector instructions.
const block_size = 256

// Sums the part up to about `end`. Where it stops changes only the speed, and not the final sum.
pub inline fn Sum.catch_up(edit self, part: [u8], end: Size) {
  if part.slice(@size, end / block_size * block_size) is some(bytes) { @add(bytes) }
}

// Sums the rest of the part.
pub inline fn Sum.finish(edit self, part: [u8]) { @add(part[@size..]) }

inline fn Sum.add(edit self, bytes: [u8]) {
  @value = crc.crc32c(@value, bytes)
  @size += bytes.size
}

// Returns the checksum of the bytes, having summed them in parts of this size.
pub fn on_all_cores(bytes: [u8], part_size: Size = 4 << 20) -> u32 {
  require part_size > 0

  if bytes.size <= part_size { return crc.crc32c(0, bytes) }
  sums = parallel.map(bytes.chunks(part_size).list(), part => Sum {
    value: crc.crc32c(0, part),
    size: part.size,
  })

  var total = u32(0)
  for sum in sums { total = joined(total, sum) }
  total
}

// Returns the checksum of two parts end to end, given the first one's checksum.
pub fn joined(first: u32, second: Sum) -> u32 {
  var shifted = first
  for bit in 0..second.size.bit_width() {
    if (second.size >> bit) & 1 == 1 { shifted = times(shifted, byte_shifts[bit]) }
  }

  shifted ^ second.value
}

// A checksum is a polynomial modulo this one. The top bit is the lowest power of x.
const polynomial: u32 = 0x82f6_3b78

// Multiplying a checksum by item n moves it along by 2^n bytes.
const byte_shifts: [u32; 64] = repeated_squares(1 << (31 - 8))

fn repeated_squares(first: u32) -> [u32; 64] {
  var squares = [first; 64]
  for n in 1..64 { squares[n] = times(squares[n - 1], squares[n - 1]) }
  squares
}

fn times(a: u32, b: u32) -> u32 {
  var product = u32(0), term = b
  for bit in reverse 0..32 {
    product ^= term * ((a >> bit) & 1)
    term = (term >> 1) ^ (polynomial * (term & 1))
  }

  product
}
