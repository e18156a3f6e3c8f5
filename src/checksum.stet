// A CRC-32C that's worked out a part at a time, so that each part can be summed while it's in the
// cache for some other reason, and the parts can be summed in any order.

part proofs/checksum

import crc { Crc, crc32c_of }
import parallel

// The checksum of the first `size` bytes of a part.
pub data Sum { value: u32 = 0, size: Size = 0 }

pub spec fn Sum.is_of(self, part: [u8]) -> Bool {
  @size <= part.size and @value == crc32c_of(0, part[..@size])
}

// The library sums whole blocks of this size with vector instructions.
const block_size = 256

// Sums the part up to about `end`. Where it stops changes only the speed, and not the final sum.
internal inline fn Sum.catch_up(edit self, part: [u8], end: Size) {
  proved require @is_of(part)
  claim @is_of(part)

  if part.slice(@size, end / block_size * block_size) is some(bytes) { @add(bytes) }
}

// Sums the rest of the part.
internal inline fn Sum.finish(edit self, part: [u8]) {
  require @size <= part.size
  proved require @is_of(part)
  claim @size == part.size and @value == crc32c_of(0, part)

  @add(part[@size..])
}

inline fn Sum.add(edit self, bytes: [u8]) {
  @value = crc.crc32c(@value, bytes)
  @size += bytes.size
}

// Returns the checksum of the bytes, having summed them in parts of this size.
pub fn on_all_cores(bytes: [u8], part_size: Size = 4 << 20) -> u32 {
  require part_size > 0
  claim result == crc32c_of(0, bytes)

  if bytes.size <= part_size { return crc.crc32c(0, bytes) }
  sums = parallel.filled_by(bytes.size.ceil_div(part_size), n => {
    part = bytes[n * part_size..min((n + 1) * part_size, bytes.size)]
    Sum { value: crc.crc32c(0, part), size: part.size }
  })

  var total = u32(0)
  for n, sum in sums {
    invariant total == crc32c_of(0, bytes[..min(n * part_size, bytes.size)])

    spec (from, to) = (n * part_size, min((n + 1) * part_size, bytes.size))
    proof joins(bytes, from, to)
    total = joined(total, sum)
  }

  total
}

// Returns the checksum of two parts end to end, given the first one's checksum.
pub fn joined(first: u32, second: Sum) -> u32 {
  claim result == shifted_by(first, 8 * second.size) ^ second.value

  var shifted = first
  for bit in 0..second.size.bit_width() {
    invariant shifted == shifted_by(first, 8 * (second.size % (1 << bit)))

    proof byte_shift_moves(shifted, bit)
    proof crc.shift_bits_add(first, polynomial, 8 * (second.size % (1 << bit)), 8 << bit)
    prove second.size % (1 << (bit + 1))
      == second.size % (1 << bit) + if (second.size >> bit) & 1 == 1 { 1 << bit } else { 0 }

    if (second.size >> bit) & 1 == 1 { shifted = times(shifted, byte_shifts[bit]) }
  }

  shifted ^ second.value
}

// A checksum is a polynomial modulo this one. The top bit is the lowest power of x.
const polynomial: u32 = 0x82f6_3b78

// Multiplying a checksum by item n moves it along by 2^n bytes.
const byte_shifts: [u32; 64] = repeated_squares(1 << (31 - 8))

fn repeated_squares(first: u32) -> [u32; 64] {
  var squares = [first; 64]
  for n in 1..64 { squares[n] = times(squares[n - 1], squares[n - 1]) }
  squares
}

fn times(a: u32, b: u32) -> u32 {
  claim result == partial_product(a, b, 32)

  var product = u32(0), term = b
  for bit in reverse 0..32 {
    invariant product == partial_product(a, b, 32 - bit) and term == shifted_by(b, 32 - bit)

    product ^= term * ((a >> bit) & 1)
    term = (term >> 1) ^ (polynomial * (term & 1))
  }

  product
}
