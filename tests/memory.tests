// Packs under a limit on memory, as a server's request or a worker does. Such a limit counts all
// the room that a list has reserved, whether or not it's ever used.

import random
import seachart { Builder, Point, Rect }
import tasks
import /src/format { Layout }

// How the features lie, which decides how evenly the packer can share them out.
type Spread = scattered | in_one_place | in_two_places_by_turns | heavy_in_the_east

// Returns a feature's place and its number of bytes.
fn Spread.feature(self, edit rng: random.Rng, n: Int, mean_size: Size) -> (Point, Int) {
  (x, y) = (i32(rng.between(1, 9999)), i32(rng.between(1, 9999)))
  side = if n % 2 == 0 { i32(-1) } else { 1 }
  match self {
    :scattered => (Point { x, y }, mean_size)
    :in_one_place => (Point { x: 5, y: 5 }, mean_size)
    :in_two_places_by_turns => (Point { x: side * x, y }, mean_size)
    :heavy_in_the_east => (Point { x: side * x, y }, (1 + side) * mean_size)
  }
}

// The memory that the README says to allow.
fn allowance(file_size: Size, count: Size) -> Int { 3 * file_size + (100 << 20) + 64 * count }

// Adds the features, and returns what `finish` makes of the builder. The test fails if either goes
// over the limit.
fn add_within(limit: Int, features: [(Point, Int)], finish: fn(take Builder) -> Size) -> Size {
  bytes = List.filled(features.map(feature => feature.1).max() else 0, u8(7))
  tasks.isolated(limits: tasks.Limits { memory: limit }, () => {
    var builder = Builder.new()
    for (place, size) in features { builder.add(:wreck, Rect.at(place), bytes[..size]) }
    finish(builder)
  })
}

// Returns the size of the file.
fn pack_within(limit: Int, features: [(Point, Int)]) -> Size {
  add_within(limit, features, (take builder) => builder.pack().size)
}

test "a chart of 11 MB packs in 64 MB" {
  features = List.filled_by(11_000, n => (Point { x: i32(n), y: 0 }, 1000))
  expect pack_within(64 << 20, features) == 11_304_080
}

test "very large wrecks pack in the memory that the README allows" {
  set_time_limit(120s)
  (count, large_every, large_size, limit, file_size) = each(
    (50, 1, 17_000_000, 2_654_866_380, 850_001_860),
    (100, 1, 11_200_000, 3_464_873_456, 1_120_003_152),
    (100_000, 2000, 17_000_000, 2_678_535_068, 855_759_156),
  )

  var rng = random.new(1)
  features = List.filled_by(count, n => {
    place = Point { x: i32(rng.below(1_000_000)), y: i32(rng.below(1_000_000)) }
    (place, if n % large_every == 0 { large_size } else { 30 })
  })

  expect pack_within(limit, features) == file_size
}

test "any chart packs in three times its size, and 100 MB and 64 bytes a feature more" {
  set_time_limit(120s)
  spread = each(Spread.all)
  (count, mean_size) = each(
    (9000, 4000),
    (17_000, 4000),
    (33_000, 4000),
    (65_000, 4000),
    (600_000, 30),
    (30, 7_000_000),
  )

  var rng = random.new(count)
  features = List.filled_by(count, n => spread.feature(edit rng, n, mean_size))
  size = Layout.new(count).records_start() + count * mean_size
  expect pack_within(allowance(size, count), features) == size
}

// Returns 400 MB or so of features. Some are within a factor of two below `largest`, and the rest
// are of any smaller size.
fn any_features(edit rng: random.Rng, largest: Size) -> List<(Point, Int)> {
  (spread, large_share) = (Spread.all[rng.below(Spread.all.size)], rng.float())
  var features = List<(Point, Int)>(), total = 0
  while total < 400_000_000 {
    most = if rng.chance(large_share) { largest } else { largest >> rng.below(30) }
    feature = spread.feature(edit rng, features.size, rng.between(most / 2, most))
    features.push(feature)
    total += feature.1
  }

  features
}

test "features of any size fit the allowance, and adding them takes little more than the file" {
  set_time_limit(120s)
  size_bits = each(14..=29)
  var rng = random.new(size_bits)
  features = any_features(edit rng, 1 << size_bits)
  size = Layout.new(features.size).records_start() + features.sum(feature => feature.1)

  // Packing needs most of the other two thirds. A builder that took more than its share could still
  // fit the allowance here, but not on a larger chart.
  _ = add_within(size + size / 10 + (100 << 20), features, (take _) => 0)
  expect pack_within(allowance(size, features.size), features) == size
}
