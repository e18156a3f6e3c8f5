// Packs buoys, wrecks and depth contours into a static Hilbert-ordered R-tree, and returns whatever
// is in view as slices of the file.

pub module

import ./src/builder
import ./src/chart
import ./src/format
import ./src/geometry
import ./src/points
import ./src/validate

pub type Point = geometry.Point
pub type Rect = geometry.Rect
pub type Kind = format.Kind
pub type Builder = builder.Builder
pub type EmptyContour = builder.EmptyContour
pub type Chart = chart.Chart
pub type Refusal = validate.Refusal
pub type Query = chart.Query
pub type Feature = chart.Feature
pub type Points = points.Points
