// Packs under a limit on memory, as a server's request or a worker does. Such a limit counts all
// the room that a list has reserved, whether or not it's ever used.

import seachart { Builder, Point, Rect }
import tasks

test "a chart of 11 MB packs in 64 MB" {
  size = tasks.isolated(limits: tasks.Limits { memory: 64 << 20 }, () => {
    var builder = Builder.new()
    bytes = List.filled(1000, u8(7))
    for n in 0..11_000 {
      builder.add(:buoy, Rect.at(Point { x: i32(n), y: 0 }), bytes)
    }

    builder.pack().size
  })

  expect size == 11_276_200
}
