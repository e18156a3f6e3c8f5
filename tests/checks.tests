// Questions that several tests ask of the package.

import seachart { Chart, Kind, Rect, Refusal }

// Returns why a file is refused, or none if it opens.
pub fn refusal(file: [u8]) -> Refusal? {
  _ = Chart.open(file) catch e { return e }
  none
}

// Whether every level and every choice of kinds gives the plain query's results, sifted by hand.
pub fn sifts_as_by_hand(chart: Chart, view: Rect) -> Bool {
  in_view = chart.query(view).list()
  for choice in 0..8 {
    kinds = Kind.all.filter(kind => (choice >> Int(kind)) & 1 == 1)
    for zoom in 0..=15 {
      by_hand = in_view.filter(found => {
        found.is_danger or (kinds.has(found.kind) and found.range.first <= zoom <= found.range.last)
      })

      if chart.sift(view, zoom, kinds).list() != by_hand { return false }
    }
  }

  true
}
