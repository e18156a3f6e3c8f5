// Opens a chart file where it lies, and starts its queries.

import ./budget { Budget, max_others, no_budget }
import ./format { Kind, Layout }
import ./geometry { Rect }
import ./model {
  Item, budgeted, full_scan, is_chart, is_sound_file, items_in, sifted, stated_layout,
}
import ./query { Query }
import ./sieve
import ./validate { Refusal, validate }
import ./walk { Search }
import ./zoom { Zoom }

// An open chart. It borrows the file's bytes, and has none of its own.
pub type Chart {
  internal readonly file: [u8],
  internal readonly layout: Layout,
  internal readonly tags: [u8],
}
  claim is_sound_file(@file, @layout) and @tags == @file[@layout.tag_at(0)..@layout.tags_end()]

// Checks the whole file, so that no query has to.
pub fn Chart.open(file: [u8]) -> Chart fails Refusal {
  claim succeeds == is_chart(file)
  claim if succeeds { result.items() == items_in(file, stated_layout(file)) }
  claim if is_sound_file(file, stated_layout(file)) { succeeds or fails :bad_checksum }
  claim never allocates
  claim never panics
  claim terminates

  layout = validate(file)
  Chart { file, layout, tags: file[layout.tag_at(0)..layout.tags_end()] }
}

// All the chart's features, in the file's order.
pub spec fn Chart.items(self) -> [Item] { items_in(@file, @layout) }

// Returns the number of features.
pub fn Chart.count(self) -> Size {
  claim result == @items().size

  @layout.count
}

// Returns the features whose boxes touch the view, each once and in the file's order. They're found
// as you loop over them.
pub fn Chart.query(self, view: Rect) -> Query {
  claim result.remaining() == full_scan(@items(), view) and not result.is_cut_short()
  claim never allocates
  claim never panics
  claim terminates

  Query.new(self, Search { view, wanted: none }, no_budget)
}

// Returns those of the query's features that are dangers, or are of one of the kinds and have the
// zoom level in their range. They come in the same order. If there's a budget, every danger comes
// and spends one of it, and whatever remains goes to the first of the others.
pub fn Chart.sift(
  self,
  view: Rect,
  zoom: Zoom,
  kinds: [Kind],
  budget: Budget = no_budget,
) -> Query {
  spec by_hand = sifted(full_scan(@items(), view), zoom, kinds)

  claim result.remaining() == budgeted(by_hand, budget)
  claim if budget >= @items().size { result.remaining() == by_hand }
  claim result.is_cut_short() == (result.remaining().size < by_hand.size)
  claim never allocates
  claim never panics
  claim terminates

  search = Search { view, wanted: sieve.wanted(zoom, kinds) }
  proof walk.bits_do_the_sifting(self, search, zoom, kinds)
  proof model.a_budget_thins(by_hand, budget)
  Query.new(self, search, max_others(self, search, budget))
}
