// How a list of points is written in SVG.
import ../rules/vector { Vector }

// The `points` of a polyline or a polygon.
pub fn points_text(points: [Vector]) -> Text {
  points.map(point => "{point.x.to_fixed(1)},{point.y.to_fixed(1)}").join(" ")
}
