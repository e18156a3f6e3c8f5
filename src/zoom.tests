test "a range is accepted just if it runs forwards, within 0 to 15" {
  var accepted = 0
  for first in -2..=17 {
    for last in -2..=17 {
      range = ZoomRange.new(first, last) catch e {
        expect e == BadRange { first, last } and (first < 0 or last > 15 or first > last)
        continue
      }

      expect range.first == first and range.last == last
      accepted += 1
    }
  }

  expect accepted == 16 * 17 / 2
  expect ZoomRange.new(Int.min_value(), Int.max_value()) fails BadRange { .. }
}

test "a range and a refusal can be printed" {
  expect "{ZoomRange.all()}" == "0 to 15"
  expect "{BadRange { first: 9, last: 8 }}"
    == "a range of zoom levels has to run forwards, within 0 to 15, and 9 to 8 doesn't"
}
