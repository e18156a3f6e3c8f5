// Laws about several calls. This file is only here for its proofs, and callers can't import it.

import crc
import ./src/budget { Budget }
import ./src/builder { Builder, pieces }
import ./src/chart { Chart }
import ./src/format { Kind }
import ./src/geometry { Point, Rect }
import ./src/model { Item, budgeted, dot, full_scan, is_chart, is_thinned, sifted }
import ./src/zoom { Zoom, ZoomRange }

// Of a file and a shorter start of it, at most one opens.
pub fn at_most_one_opens(file: [u8], cut_at: Size) -> Bool {
  require cut_at < file.size
  claim result

  _ = Chart.open(file) catch _ { return true }
  _ = Chart.open(file[..cut_at]) catch _ { return true }
  false
}

// A loop over a query ends, doesn't panic, and gets what a full scan would, in the same order.
pub fn redraw(chart: Chart, view: Rect) -> ProofOnly<List<Item>> {
  claim result == full_scan(chart.items(), view)
  claim never allocates
  claim never panics
  claim terminates

  spec var drawn = List<Item>()
  for feature in chart.query(view) {
    // What's been drawn and what's still to come are always the whole scan.
    invariant drawn + _rest.remaining() == full_scan(chart.items(), view)
    decreases _rest.remaining().size

    spec drawn.push(feature.item())
  }

  proof_only(drawn)
}

// The same holds for a sifted query, which gets what sifting a full scan by hand would.
pub fn sifted_redraw(chart: Chart, view: Rect, zoom: Zoom, kinds: [Kind]) -> ProofOnly<List<Item>> {
  spec by_hand = sifted(full_scan(chart.items(), view), zoom, kinds)

  claim result == by_hand
  claim never allocates
  claim never panics
  claim terminates

  spec var drawn = List<Item>()
  for feature in chart.sift(view, zoom, kinds) {
    // What's been drawn and what's still to come are always the whole answer.
    invariant drawn + _rest.remaining() == by_hand
    decreases _rest.remaining().size

    spec drawn.push(feature.item())
  }

  proof_only(drawn)
}

// With a budget, the loop gets the dangers and the others that the rest pays for. The display is
// then told that something was left out exactly when it didn't get all that no budget would give.
pub fn budgeted_redraw(
  chart: Chart,
  view: Rect,
  zoom: Zoom,
  kinds: [Kind],
  budget: Budget,
) -> (ProofOnly<List<Item>>, Bool) {
  spec by_hand = sifted(full_scan(chart.items(), view), zoom, kinds)

  claim result.0 == budgeted(by_hand, budget)
  claim result.1 == (result.0 != by_hand)
  claim never allocates
  claim never panics
  claim terminates

  results = chart.sift(view, zoom, kinds, budget)
  spec var drawn = List<Item>()
  for feature in results {
    invariant drawn + _rest.remaining() == budgeted(by_hand, budget)
    decreases _rest.remaining().size

    spec drawn.push(feature.item())
  }

  proof model.a_budget_thins(by_hand, budget)
  (proof_only(drawn), results.left_anything_out())
}

// A budget never adds a result, repeats one or changes their order. It gives as many as it can pay
// for, or as there are dangers if that's more. One that's large enough changes nothing.
pub proof fn a_budget_only_leaves_out(
  chart: Chart,
  view: Rect,
  zoom: Zoom,
  kinds: [Kind],
  budget: Budget,
) {
  spec all = chart.sift(view, zoom, kinds).remaining()
  spec kept = chart.sift(view, zoom, kinds, budget).remaining()

  claim is_thinned(kept, all)
  claim kept.size == max(min(budget, all.size), model.dangers(all).size)
  claim if budget >= all.size { kept == all }

  model.a_budget_thins(sifted(full_scan(chart.items(), view), zoom, kinds), budget)
}

// A display gets more results than its budget only when they're all dangers.
pub proof fn only_dangers_exceed_a_budget(
  chart: Chart,
  view: Rect,
  zoom: Zoom,
  kinds: [Kind],
  budget: Budget,
) {
  spec kept = chart.sift(view, zoom, kinds, budget).remaining()

  claim kept.size <= budget or every item in kept { item.is_danger }

  model.a_budget_thins(sifted(full_scan(chart.items(), view), zoom, kinds), budget)
}

// What's packed opens, and a query of it gets just the features that were added and touch the view.
// Each comes as often as it was added, with the same kind, box, points, bytes, range and mark.
pub fn pack_and_redraw(take builder: Builder, view: Rect) -> ProofOnly<List<Item>> {
  claim succeeds and is_permutation(result, full_scan(builder.items(), view))

  spec added = builder.items()
  file = builder.pack()
  chart = Chart.open(file)
  proof model.reordering_keeps_each(chart.items(), added)
  redraw(chart, view)
}

// A sifted query of what's packed gets just the added features that it should show. So whatever the
// level and the kinds, it gets each danger that was added and touches the view.
pub fn pack_and_sift(
  take builder: Builder,
  view: Rect,
  zoom: Zoom,
  kinds: [Kind],
) -> ProofOnly<List<Item>> {
  claim succeeds and is_permutation(result, sifted(full_scan(builder.items(), view), zoom, kinds))
  claim succeeds and every item in builder.items() {
    if item.is_danger and item.bounds.touches(view) { result.has(item) }
  }

  spec added = builder.items()
  file = builder.pack()
  chart = Chart.open(file)
  proof model.reordering_keeps_each(chart.items(), added)
  sifted_redraw(chart, view, zoom, kinds)
}

// In any file that opens, no level, no choice of kinds and no budget hides a danger that has a
// point in view.
pub proof fn no_danger_is_hidden(
  chart: Chart,
  view: Rect,
  zoom: Zoom,
  kinds: [Kind],
  budget: Budget,
) {
  claim every item in chart.items() {
    if item.is_danger and item.bounds.touches(view) {
      chart.sift(view, zoom, kinds, budget).remaining().has(item)
    }
  }

  model.a_budget_thins(sifted(full_scan(chart.items(), view), zoom, kinds), budget)
}

// In a chart that was packed before there were ranges, every feature has 0 to 15 and is no danger.
pub proof fn old_features_always_show(file: [u8]) {
  spec layout = model.stated_layout(file)

  require is_chart(file), model.i32_at(file, 8) == 1

  claim every item in model.items_in(file, layout) {
    item.first_zoom == 0 and item.last_zoom == 15 and not item.is_danger
  }
}

// Adding and packing may panic in `within_limit`, so it has to pass every size under 256 TB.
pub fn passes_the_limit(size: Size) -> Size {
  require size < 1 << 48
  claim never panics

  format.within_limit(size)
}

// A box touches a view exactly when they share a point, which is what `Rect.touches` claims.
pub proof fn a_scan_goes_by_touching(box: Rect, view: Rect) {
  claim model.edges(box).touches(view) == box.touches(view)
}

// If a file opens, then it doesn't once any one byte is changed.
pub proof fn damage_is_refused(file: [u8], at: Int, byte: u8) {
  require is_chart(file), 0 <= at < file.size, byte != file[at]
  claim not is_chart(file.with_item_at(at, byte))

  damaged = file.with_item_at(at, byte)
  if at >= 16 {
    crc.crc32c_shows_change(0, file[16..], at - 16, byte)
  } else {
    prove damaged[16..] == file[16..]
    if at == 8 and is_chart(damaged) {
      // It would have to be the other version, whose records start somewhere else.
      (layout, other) = (model.stated_layout(file), model.stated_layout(damaged))
      prove model.u64_at(damaged, 24) == model.u64_at(file, 24)
      format.same_tree(layout, other)
      prove model.entry(damaged, other, 0) == model.entry(file, layout, 0)
    }

    if at >= 8 {
      prove damaged.load_le32(at / 4 * 4) != file.load_le32(at / 4 * 4)
    }
  }
}

// Each segment is in a piece, and any view that touches the segment's box touches that piece's.
pub proof fn pieces_leave_no_gap(
  line: [Point],
  bytes: [u8],
  range: ZoomRange,
  is_danger: Bool,
  segment: Int,
  view: Rect,
) {
  require 0 <= segment < line.size - 1
  claim pieces(line, bytes, range, is_danger).get(segment / 32) is some(piece)
    and piece.line.get(segment % 32) == line[segment]
    and piece.line.get(segment % 32 + 1) == line[segment + 1]
    and (piece.bounds.touches(view)
      or not dot(line[segment]).join(dot(line[segment + 1])).touches(view))

  points = pieces(line, bytes, range, is_danger)[segment / 32].line
  model.hull_covers(points.map(dot), points.size)
}

// The pieces have no other segments, and none twice. Each is a contour with the line's bytes, range
// and mark.
pub proof fn pieces_add_nothing(line: [Point], bytes: [u8], range: ZoomRange, is_danger: Bool) {
  require line.size > 0
  claim every piece in pieces(line, bytes, range, is_danger) {
    piece.kind == :contour
      and piece.bytes == bytes
      and 1 <= piece.line.size <= 33
      and piece.first_zoom == range.first
      and piece.last_zoom == range.last
      and piece.is_danger == is_danger
  }

  claim pieces(line, bytes, range, is_danger).sum(piece => piece.line.size - 1) == line.size - 1

  all = pieces(line, bytes, range, is_danger)
  prove every n in 0..=all.size {
    all[..n].sum(piece => piece.line.size - 1) == min(32 * n, line.size - 1)
  }
}
