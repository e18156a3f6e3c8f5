// Packs buoys, wrecks and depth contours into a static Hilbert-ordered R-tree, and returns whatever
// is in view as slices of the file. `chart.sift` leaves out what doesn't suit the zoom level and
// the chosen kinds, and what's over a budget, but never a danger.
//
//     var builder = Builder.new()
//     builder.add(:buoy, Rect.at(Point { x: 100, y: 90 }), "No 2, red")
//     file = builder.pack()
//
//     chart = Chart.open(file)
//     for feature in chart.query(Rect.everywhere()) { Console.print(feature.bytes.utf8_lossy()) }

pub module

// The one panic that's written is for a chart of 256 TB.
must only panic explicitly
must terminate

import ./src/budget
import ./src/builder
import ./src/chart
import ./src/feature
import ./src/format
import ./src/geometry
import ./src/model
import ./src/points
import ./src/query
import ./src/validate
import ./src/zoom

// A place on the plane, as `x` and `y`.
pub type Point = geometry.Point

// A feature's box or a view, including its edges.
pub type Rect = geometry.Rect

// A buoy, a wreck or a contour.
pub type Kind = format.Kind

// A zoom level, from 0 for an ocean to 15 for a berth.
pub type Zoom = zoom.Zoom

// The `first` and `last` levels at which a feature shows. Make one by `ZoomRange.new`.
pub type ZoomRange = zoom.ZoomRange

// What `ZoomRange.new` fails with if the range runs backwards, or goes outside 0 to 15.
pub type BadRange = zoom.BadRange

// Collects features by `add` and `add_contour`, and makes the file by `pack`.
pub type Builder = builder.Builder

// What `add_contour` fails with if it's given no points.
pub type EmptyContour = builder.EmptyContour

// A file that `Chart.open` has checked, ready to `query` or `sift`.
pub type Chart = chart.Chart

// How many results a display can afford, from 0 up.
pub type Budget = budget.Budget

// Why `Chart.open` refused a file.
pub type Refusal = validate.Refusal

// An iterator over the features in a view, which can tell whether its budget `left_anything_out()`.
pub type Query = query.Query

// One result of a query, with its `kind`, `bounds`, `bytes`, `range`, `is_danger` and `points()`.
pub type Feature = feature.Feature

// An iterator over the points of a piece of contour.
pub type Points = points.Points

// A feature as the claims describe it, with its `kind`, `bounds`, `line`, `bytes`, `first_zoom`,
// `last_zoom` and `is_danger`. Only proofs can use it, or the Edges that are its bounds.
pub type Item = model.Item
pub type Edges = model.Edges
