// SVG paths for the forest, grown from seeds so that it looks the same at every visit.
import math { tau }
import random

// A clump of pointed leaves round (x, y), which is wider than it's tall.
pub fn foliage(x: F64, y: F64, radius: F64, seed: Int) -> Text {
  var rng = random.new(seed)
  leaves = List.filled_by(60, _ => {
    (angle, reach) = (rng.float() * tau, rng.float().sqrt() * radius * 0.8)
    heading = angle + rng.float() - 0.5
    leaf(x + angle.cos() * reach, y + angle.sin() * reach * 0.45, heading, radius * 0.42)
  })

  leaves.join("")
}

fn leaf(x: F64, y: F64, heading: F64, length: F64) -> Text {
  (dx, dy) = (heading.cos() * length, heading.sin() * length)
  (bend_x, bend_y) = (dx * 0.5 - dy * 0.42, dy * 0.5 + dx * 0.42)
  "M{point(x, y)}q{point(bend_x, bend_y)} {point(dx, dy)}q{point(-bend_x, -bend_y)} {point(-dx, -dy)}"
}

// A line of treetops at about height y. It runs far past the picture's sides, for wide windows.
pub fn ridge(y: F64, swell: F64, crown: F64, seed: Int) -> Text {
  var rng = random.new(seed), x = -900.0
  var path = "M{point(x, 900.0)}V{y}"
  while x < 1700.0 {
    width = crown * (0.6 + rng.float())
    x += width
    top = y + swell * ((x / 150.0 + F64(seed)).sin() + 0.4 * (x / 61.0).sin())
    path.add("Q{point(x - width / 2.0, top - width * 0.45)} {point(x, top)}")
  }

  path + "V900Z"
}

// Scatters points from 0 to 1 each way. Asking for more leaves the first ones where they were.
pub fn scatter(count: Size, seed: Int) -> List<(F64, F64)> {
  var rng = random.new(seed)
  List.filled_by(count, _ => (rng.float(), rng.float()))
}

fn point(x: F64, y: F64) -> Text { "{x.to_fixed(0)} {y.to_fixed(0)}" }
