// Why checksums that are worked out in parts add up to the checksum of the whole.

part of checksum

// Multiplies a polynomial by this power of x.
spec fn shifted_by(value: u32, bits: Int) -> u32 { Crc.shift_bits(value, polynomial, bits) }

// The polynomial 1.
const one: u32 = 1 << 31

// The product of b and the lowest `count` terms of a.
spec fn partial_product(a: u32, b: u32, count: Int) -> u32 {
  require count <= 32
  decreases count

  if count <= 0 { return 0 }
  partial_product(a, b, count - 1)
    ^ if (a >> (32 - count)) & 1 == 1 { shifted_by(b, count - 1) } else { 0 }
}

proof fn carries_on(bytes: [u8], from: Int, to: Int) {
  require 0 <= from <= to <= bytes.size
  claim crc32c_of(crc32c_of(0, bytes[..from]), bytes[from..to]) == crc32c_of(0, bytes[..to])
}

// What `joined` returns for two stretches is the checksum of both.
pub proof fn joins(bytes: [u8], from: Int, to: Int) {
  require 0 <= from <= to <= bytes.size
  claim shifted_by(crc32c_of(0, bytes[..from]), 8 * (to - from)) ^ crc32c_of(0, bytes[from..to])
    == crc32c_of(0, bytes[..to])

  carries_on(bytes, from, to)
  start_is_shifted(crc32c_of(0, bytes[..from]), bytes[from..to], to - from)
}

proof fn start_is_shifted(start: u32, bytes: [u8], count: Int) {
  require 0 <= count <= bytes.size
  decreases count
  claim Crc.register_after(~start, polynomial, bytes, count)
    == shifted_by(start, 8 * count) ^ Crc.register_after(~u32(0), polynomial, bytes, count)

  if count > 0 {
    start_is_shifted(start, bytes, count - 1)
    rest = Crc.register_after(~u32(0), polynomial, bytes, count - 1)
    moved = shifted_by(start, 8 * (count - 1))
    prove (moved ^ rest) ^ u32(bytes[count - 1]) == moved ^ (rest ^ u32(bytes[count - 1]))
    crc.shift_bits_xor(moved, rest ^ u32(bytes[count - 1]), polynomial, 8)
    crc.shift_bits_add(start, polynomial, 8 * (count - 1), 8)
  }
}

proof fn product_is_shifted(a: u32, b: u32, bits: Int, count: Int) {
  require bits >= 0, 0 <= count <= 32
  decreases count
  claim partial_product(a, shifted_by(b, bits), count)
    == shifted_by(partial_product(a, b, count), bits)

  crc.shift_bits_zero(polynomial, bits)
  if count > 0 {
    product_is_shifted(a, b, bits, count - 1)
    crc.shift_bits_add(b, polynomial, bits, count - 1)
    crc.shift_bits_add(b, polynomial, count - 1, bits)
    crc.shift_bits_xor(partial_product(a, b, count - 1), shifted_by(b, count - 1), polynomial, bits)
  }
}

proof fn times_one(a: u32, count: Int) {
  require 1 <= count <= 32
  decreases count
  claim partial_product(a, one, count) == (a >> (32 - count)) <<% (32 - count)
  claim shifted_by(one, count - 1) == one >> (count - 1)

  if count > 1 {
    times_one(a, count - 1)
    crc.shift_bits_add(one, polynomial, count - 2, 1)
  }
}

proof fn byte_shift_moves(value: u32, n: Int) {
  require 0 <= n < 64
  claim partial_product(value, byte_shifts[n], 32) == shifted_by(value, 8 << n)

  byte_shift_is(n)
  product_is_shifted(value, one, 8 << n, 32)
  times_one(value, 32)
}

proof fn byte_shift_is(n: Int) {
  require 0 <= n < 64
  decreases n
  claim byte_shifts[n] == shifted_by(one, 8 << n)

  if n > 0 {
    byte_shift_is(n - 1)
    prove byte_shifts[n] == times(byte_shifts[n - 1], byte_shifts[n - 1]) by { cases n }
    product_is_shifted(byte_shifts[n - 1], one, 8 << (n - 1), 32)
    times_one(byte_shifts[n - 1], 32)
    crc.shift_bits_add(one, polynomial, 8 << (n - 1), 8 << (n - 1))
  }
}
