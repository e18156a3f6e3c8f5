import random

test "two parts join into the checksum of both" (first: List<u8>, second: List<u8>) {
  var sum = Sum {}
  sum.finish(second)
  expect joined(crc.crc32c(0, first), sum) == crc.crc32c(0, first + second)
}

test "a second part of any power of two, or just under, is joined" {
  var sum = Sum {}
  second = List.filled((1 << each(0..=20)) - each(0, 1), u8(7))
  sum.finish(second)
  expect joined(crc.crc32c(0, "first"), sum) == crc.crc32c(crc.crc32c(0, "first"), second)
}

test "where the sum catches up makes no difference" (ends: List<u16>, seed: Int) {
  var rng = random.new(seed), sum = Sum {}
  part = rng.bytes(rng.below(3000))
  for end in ends { sum.catch_up(part, end % 4000) }
  sum.finish(part)
  expect sum == Sum { value: crc.crc32c(0, part), size: part.size }
}

test "the size of the parts makes no difference" (bytes: List<u8>, part_size: u8) {
  expect on_all_cores(bytes, Int(part_size) + 1) == crc.crc32c(0, bytes)
}
