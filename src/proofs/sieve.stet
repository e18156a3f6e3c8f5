// Why a query's bits pick out the features that it should show.

part of sieve

pub spec fn bits_for(zoom: Zoom, kinds: [Kind]) -> u64 {
  bits_of(zoom, kinds.has(:buoy), kinds.has(:wreck), kinds.has(:contour))
}

spec fn bits_of(zoom: Zoom, has_buoys: Bool, has_wrecks: Bool, has_contours: Bool) -> u64 {
  (u64(1) << 48)
    | (u64(has_buoys) << zoom)
    | (u64(has_wrecks) << (16 + zoom))
    | (u64(has_contours) << (32 + zoom))
}

// A feature's summary has one of the query's bits exactly when the query should show it.
pub proof fn wanted_is_shown(item: model.Item, zoom: Zoom, kinds: [Kind]) {
  require 0 <= item.first_zoom <= item.last_zoom <= 15
  claim (item.summary() & bits_for(zoom, kinds) != 0) == item.is_shown(zoom, kinds)

  bits_meet(
    Int(item.kind),
    item.first_zoom,
    item.last_zoom,
    item.is_danger,
    zoom,
    kinds.has(:buoy),
    kinds.has(:wreck),
    kinds.has(:contour),
  )
}

// A feature's summary has the bit for dangers exactly when it's one.
pub proof fn danger_is_wanted(item: model.Item) {
  require 0 <= item.first_zoom <= item.last_zoom <= 15
  claim (item.summary() & dangers_only != 0) == item.is_danger
}

proof fn bits_meet(
  kind: Int,
  first: Zoom,
  last: Zoom,
  is_danger: Bool,
  zoom: Zoom,
  has_buoys: Bool,
  has_wrecks: Bool,
  has_contours: Bool,
) {
  spec bits = bits_of(zoom, has_buoys, has_wrecks, has_contours)
  spec is_chosen =
    (kind == 0 and has_buoys) or (kind == 1 and has_wrecks) or (kind == 2 and has_contours)

  require 0 <= kind <= 2, first <= last

  claim (model.summary_of(kind, first, last, is_danger) & bits != 0)
    == (is_danger or (is_chosen and first <= zoom <= last))
}

// Zeros after the summaries that are in use make no difference.
pub proof fn same_merged(padded: [u64], in_use: [u64], count: Int) {
  require 0 <= count <= padded.size, every n in 0..count { padded[n] == (in_use.get(n) else 0) }
  decreases count
  claim merged(padded, count) == merged(in_use, min(count, in_use.size))

  if count > 0 { same_merged(padded, in_use, count - 1) }
}
