// An event's wiggle with its size taken out, and how alike two such shapes are.
part proofs/shape

import ./detector { seconds_after_peak, seconds_before_peak }
import ./filter { Level }
import ./samples { Rate }

// Every shape's largest swing is this high.
pub const full_height = 1000

const wiggle_seconds = seconds_before_peak + seconds_after_peak

// Two repeats can peak on different waves, so they're slid this far either way.
const slide_seconds = 3

// Comparing takes time in proportion to the square of the rate, so a fast recording is thinned to
// between this rate and twice it.
const enough_rate = 100
const points_limit = 2 * enough_rate * wiggle_seconds

pub type Point = i16 where -full_height <= it <= full_height
pub type Points = List<Point> where it.size < points_limit

type Step = Size where 1 <= it <= 10
type Total = Int where -(10 << 42) <= it <= 10 << 42

pub type Shape { pub readonly points: Points, energy: Int }

pub fn Shape.of(wiggle: [Level], rate: Rate) -> Shape {
  require wiggle.size <= wiggle_seconds * rate

  points = normalized(thinned(wiggle, step_at(rate)))
  Shape { points, energy: dot(points, points) }
}

fn step_at(rate: Rate) -> Step { max(rate / enough_rate, 1) }

// Adds up each group of `step` levels.
fn thinned(levels: [Level], step: Step) -> List<Total> {
  List.filled_by(levels.size / step, group => levels[group * step..group * step + step].sum())
}

// This has to stay in whole numbers. Floats could round a larger copy differently.
fn normalized(totals: [Total]) -> List<Point> {
  peak = peak_of(totals)
  totals.map(total => if peak == 0 { 0 } else { i16(total * full_height / peak) })
}

fn peak_of(totals: [Total]) -> Total {
  claim every total in totals { total.abs() <= result }
  claim result == 0 or any total in totals { total.abs() == result }

  var peak = 0
  for total in totals { peak = max(peak, total.abs()) }
  peak
}

// A wiggle that's `up / down` times another has exactly the same shape.
pub proof fn size_is_ignored(small: [Level], large: [Level], up: Int, down: Int, rate: Rate) {
  require small.size <= wiggle_seconds * rate
  require up > 0 and down > 0 and is_scaled(small, large, up, down)

  claim if Shape.of(small, rate) returns shape { Shape.of(large, rate) == shape }

  step = step_at(rate)
  thinning_keeps_scale(small, large, up, down, step)
  normalizing_removes_scale(thinned(small, step), thinned(large, step), up, down)
}

pub spec fn is_scaled(small: [Int], large: [Int], up: Int, down: Int) -> Bool {
  large.size == small.size and every i in 0..small.size { large[i] * down == small[i] * up }
}

// A correlation in thousandths: 1000 for the same shape, and 0 for nothing in common.
pub type Likeness = Int where 0 <= it <= 1000

// Point `i` of one shape lines up with point `i + shift` of the other.
pub data Fit { likeness: Likeness, shift: Int }

// Slides `other` along this shape, and returns where they agree best. Shapes that are upside down
// to each other don't agree.
pub fn Shape.fit(self, other: Shape) -> Fit {
  require other.points.size == @points.size

  size = @points.size
  reach = size * slide_seconds / wiggle_seconds
  var best = 0, best_shift = 0
  for shift in -reach..=reach {
    overlap = size - shift.abs()
    product = if shift < 0 {
      dot(@points[-shift..], other.points[..overlap])
    } else {
      dot(@points[..overlap], other.points[shift..])
    }

    if product > best { (best, best_shift) = (product, shift) }
  }

  // What's slid off the end still counts in the energies, so a short overlap can't score well.
  likeness = if best == 0 { 0 } else { best * 1000 / (@energy * other.energy).isqrt() }
  Fit { likeness, shift: best_shift }
}

// Nearly all the time that it takes to sort events is spent here.
simd fn dot(a: [Point], b: [Point]) -> Int {
  require a.size == b.size and a.size < points_limit

  var sum: i32 = 0
  for i in 0..a.size {
    // So the sum fits in 32 bits, and the loop can use vector instructions with no guard.
    invariant -i * full_height * full_height <= sum <= i * full_height * full_height

    sum += i32(a[i]) * i32(b[i])
  }

  sum
}
