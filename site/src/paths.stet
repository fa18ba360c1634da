// Writes shapes as SVG path data.
import ./geometry { Point }

pub fn line(points: [Point]) -> Text { "M" + points.map(point => "{point.x} {point.y}").join("L") }

pub fn polygon(points: [Point]) -> Text { line(points) + "Z" }

pub fn disc(x: Int, y: Int, radius: Int) -> Text {
  "M{x - radius} {y}a{radius} {radius} 0 1 0 {2 * radius} 0a{radius} {radius} 0 1 0 {-2 * radius} 0"
}

pub fn move_to(point: Point) -> Text { "translate({point.x} {point.y})" }
