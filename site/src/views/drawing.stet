// Helpers for SVG, in which y runs down the screen.
import ../rules/shape { Point }

pub const scene_left = -185.0
pub const scene_top = -150.0
pub const scene_width = 440.0
pub const scene_height = 250.0

// The desk is seen from the front and a little above, so things that are farther away are drawn
// higher and to the right. The strip's middle line is at a depth of zero.
pub fn project(x: F64, height: F64, depth: F64) -> Point {
  Point { x: x + 0.4 * depth, y: -height - 0.55 * depth }
}

pub fn coordinates(point: Point) -> Text { "{point.x.to_fixed(2)},{point.y.to_fixed(2)}" }

pub fn polygon(points: [Point]) -> Text { points.map(coordinates).join(" ") }

pub fn segment(from: Point, to: Point) -> Text { "M{coordinates(from)}L{coordinates(to)}" }
