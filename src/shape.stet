// An event's wiggle with its size taken out, and how alike two such shapes are.
part proofs/shape

import ./detector { seconds_after_peak, seconds_before_peak }
import ./filter { Level }
import ./samples { Rate }
import ./spectrum { Spectrum }

// Every shape's largest swing is this high.
pub const full_height = 1000

const wiggle_seconds = seconds_before_peak + seconds_after_peak

// Two repeats can peak on different waves, so they're slid this far either way.
const slide_seconds = 3

pub type Point = i16 where -full_height <= it <= full_height

// It has a point for every sample. Any fewer would lose or garble a high-pitched quake.
pub type Shape { pub readonly points: List<Point>, spectrum: Spectrum, energy: Int }

pub fn Shape.of(wiggle: [Level], rate: Rate) -> Shape {
  require wiggle.size <= wiggle_seconds * rate

  points = normalized(wiggle)
  Shape {
    points,
    spectrum: Spectrum.of(points, reach_of(points)),
    energy: points.sum(point => Int(point) * point),
  }
}

fn reach_of(points: [Point]) -> Size { points.size * slide_seconds / wiggle_seconds }

// This has to stay in whole numbers. Floats could round a larger copy differently.
fn normalized(levels: [Level]) -> List<Point> {
  peak = peak_of(levels)
  levels.map(level => if peak == 0 { 0 } else { i16(level * full_height / peak) })
}

fn peak_of(levels: [Level]) -> Level {
  claim every level in levels { level.abs() <= result }
  claim result == 0 or any level in levels { level.abs() == result }

  var peak = 0
  for level in levels { peak = max(peak, level.abs()) }
  peak
}

// A wiggle that's `up / down` times another has exactly the same shape.
pub proof fn size_is_ignored(small: [Level], large: [Level], up: Int, down: Int, rate: Rate) {
  require small.size <= wiggle_seconds * rate
  require up > 0 and down > 0 and is_scaled(small, large, up, down)

  claim if Shape.of(small, rate) returns shape { identical(Shape.of(large, rate), shape) }

  normalizing_removes_scale(small, large, up, down)
}

pub spec fn is_scaled(small: [Int], large: [Int], up: Int, down: Int) -> Bool {
  large.size == small.size and every i in 0..small.size { large[i] * down == small[i] * up }
}

// A correlation in thousandths: 1000 for the same shape, and 0 for nothing in common.
pub type Likeness = Int where 0 <= it <= 1000

// Point `i` of one shape lines up with point `i + shift` of the other.
pub data Fit { likeness: Likeness, shift: Int }

// Slides `other` along this shape, and returns where they agree best. Shapes that are upside down
// to each other don't agree.
pub fn Shape.fit(self, other: Shape) -> Fit {
  require other.points.size == @points.size

  reach = reach_of(@points)
  var best = 0, best_shift = 0
  for i, product in @spectrum.slide(other.spectrum, reach) {
    if product > best { (best, best_shift) = (product, i - reach) }
  }

  // What's slid off the end still counts in the energies, so a short overlap can't score well.
  likeness = if best == 0 { 0 } else { best * 1000 / geometric_mean(@energy, other.energy) }
  Fit { likeness, shift: best_shift }
}

// The product may be too large for an Int.
fn geometric_mean(a: Int, b: Int) -> Int {
  (F64(a) * F64(b)).sqrt().floor().to_int() else panic("an energy is finite")
}
