// How a pile's bytes hold its features.

part of pile

// Whether a feature starts at this offset.
pub spec fn Pile.has_item(self, at: Int) -> Bool { is_stored(stored_at(@bytes, at)) }

pub spec fn Pile.item(self, at: Int) -> Item { item_in(stored_at(@bytes, at)) }

// The bytes of the feature at this offset, or none at all if they'd run past the end.
spec fn stored_at(bytes: [u8], at: Int) -> [u8] {
  end = at + prefix_size + offset_in(u64_at(bytes, at + entry_in_prefix))
  if 0 <= at and end <= bytes.size { bytes[at..end] } else { [] }
}

spec fn bounds_in(stored: [u8]) -> Edges {
  Edges {
    min_x: i32_at(stored, 0),
    min_y: i32_at(stored, 4),
    max_x: i32_at(stored, 8),
    max_y: i32_at(stored, 12),
  }
}

spec fn item_in(stored: [u8]) -> Item {
  opaque

  claim result.bounds == bounds_in(stored)

  model.item_of(
    bounds_in(stored),
    u64_at(stored, entry_in_prefix),
    u16_at(stored, tag_in_prefix),
    stored[min(prefix_size, stored.size)..],
  )
}

// These bytes are exactly one sound feature.
spec fn is_stored(stored: [u8]) -> Bool {
  opaque

  claim if result { stored.size == prefix_size + item_in(stored).size() }

  entry = u64_at(stored, entry_in_prefix)
  stored.size == prefix_size + offset_in(entry)
    and model.fits(entry, u16_at(stored, tag_in_prefix), stored[prefix_size..])
    and item_in(stored).is_sound()
}

// The features are at these offsets, and follow one another from the start to the end.
spec fn are_stored(bytes: [u8], offsets: [Int], items: [Item]) -> Bool {
  offsets.size == items.size
    and (offsets.get(0) else bytes.size) == 0
    and every n in 0..items.size {
      is_stored_between(bytes, offsets[n], offsets.get(n + 1) else bytes.size, items[n])
    }
}

spec fn is_stored_between(bytes: [u8], at: Int, end: Int, item: Item) -> Bool {
  opaque

  stored = stored_at(bytes, at)
  is_stored(stored) and item_in(stored) == item and end == at + stored.size
}

proof fn one_more(bytes: [u8], offsets: [Int], items: [Item], stored: [u8], item: Item) {
  require are_stored(bytes, offsets, items), is_stored(stored), item_in(stored) == item
  require bytes.size + stored.size <= 1 << 48
  claim are_stored(bytes + stored, offsets + [bytes.size], items + [item])

  prove every n in 0..items.size {
    is_stored_between(bytes + stored, offsets[n], offsets.get(n + 1) else bytes.size, items[n])
  } by {
    stays_stored(bytes, stored, offsets[n], offsets.get(n + 1) else bytes.size, items[n])
  }
}

proof fn stays_stored(bytes: [u8], more: [u8], at: Int, end: Int, item: Item) {
  require is_stored_between(bytes, at, end, item), bytes.size + more.size <= 1 << 48
  claim is_stored_between(bytes + more, at, end, item)
}

// What `push` writes is the feature that it was given.
proof fn reads_back(prefix: [u8], point_bytes: [u8], item: Item) {
  spec entry = u64_at(prefix, entry_in_prefix)
  spec tag = u16_at(prefix, tag_in_prefix)
  spec stored = prefix + point_bytes + item.bytes

  require prefix.size == prefix_size, stored.size <= 1 << 48, item.is_sound()
  require bounds_in(prefix) == item.bounds, offset_in(entry) == item.size()
  require model.kind_in(entry) == Int(item.kind), model.point_count_in(entry) == item.line.size
  require point_bytes.size == 8 * item.line.size, model.points_in(point_bytes) == item.line
  require model.first_in(tag) == item.first_zoom, model.last_in(tag) == item.last_zoom
  require model.is_danger_in(tag) == item.is_danger, model.is_sound_tag(tag)

  claim is_stored(stored) and item_in(stored) == item
}

// The features of several piles, in order.
pub spec fn items_of(piles: [Pile]) -> [Item] { piles.flat_map(pile => pile.items) }

// Where a feature starts, or after the last one, where the pile ends.
pub spec fn Pile.offset(self, n: Int) -> Int { @offsets.get(n) else @bytes.size }

pub proof fn has_each_item(pile: Pile) {
  claim pile.offset(0) == 0
  claim every n in 0..pile.count {
    at = pile.offsets[n]
    0 <= at < pile.size()
      and pile.has_item(at)
      and pile.item(at) == pile.items[n]
      and pile.offset(n + 1) == at + prefix_size + pile.items[n].size()
  }
}

// Every feature of a part comes before those of the later parts, on the Hilbert curve.
pub spec fn are_in_order(parts: [Pile]) -> Bool {
  every later in 0..parts.size {
    every earlier in 0..later { all_precede(parts[earlier].items, parts[later].items) }
  }
}

pub spec fn all_precede(earlier: [Item], later: [Item]) -> Bool {
  every first in earlier {
    every second in later { first.position() < second.position() }
  }
}

// A feature's box, entry, tag and record are all that there is to it.
pub proof fn has_parts(pile: Pile, at: Size) {
  require pile.has_item(at)
  claim pile.item(at)
    == model.item_of(pile.item(at).bounds, pile.entry(at), pile.tag(at), pile.record(at))
  claim model.fits(pile.entry(at), pile.tag(at), pile.record(at)) and pile.item(at).is_sound()
  claim pile.record(at).size == pile.item(at).size()
}

pub spec fn Pile.has_short_offsets(self) -> Bool {
  every at in @offsets { at < 1 << 32 }
}
