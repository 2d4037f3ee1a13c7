// An event's motion with its size taken out, and how alike two such shapes are.
part proofs/shape

import ./between
import ./detector
import ./filter { Level }
import ./fourier { Transform }
import ./points {
  Point, Shift, correlation, energy_of, full_height, wiggle_end, wiggle_seconds, wiggle_start,
}
import ./samples { Rate }
import ./waves { Waves }

// Two repeats can peak on different swings, so their wiggles are slid this far either way.
const slide_seconds = 3

// What it takes to slide a wiggle along another, which is worked out just once.
type Wiggle { max_lag: Size, transform: Transform, energy: F64 }

fn Wiggle.of(points: [Point]) -> Wiggle {
  max_lag = points.size * slide_seconds / wiggle_seconds
  Wiggle { max_lag, transform: Transform.of(points, max_lag), energy: energy_of(points) }
}

// Its points are in `waves`.
pub type Shape { rate: Rate, wiggle: Wiggle, waves: Waves }

pub fn Shape.of(levels: [Level], rate: Rate) -> Shape {
  require levels.size == 2 * detector.reach(rate) + 1

  points = normalized(levels)
  wiggle = Wiggle.of(points[wiggle_start(rate)..wiggle_end(rate)])
  Shape { rate, wiggle, waves: Waves.of(points, rate) }
}

pub fn Shape.wiggle_points(self) -> [Point] {
  @waves.points[wiggle_start(@rate)..wiggle_end(@rate)]
}

// This has to stay in whole numbers. Floats could round a larger copy differently.
fn normalized(levels: [Level]) -> List<Point> {
  peak = peak_of(levels)
  levels.map(level => if peak == 0 { 0 } else { i16(level * full_height / peak) })
}

fn peak_of(levels: [Level]) -> Level {
  claim every level in levels { level.abs() <= result }
  claim result == 0 or any level in levels { level.abs() == result }

  var peak = 0
  for level in levels { peak = max(peak, level.abs()) }
  peak
}

// Motion that's `up / down` times another has exactly the same shape.
pub proof fn size_is_ignored(small: [Level], large: [Level], up: Int, down: Int, rate: Rate) {
  require small.size == 2 * detector.reach(rate) + 1
  require up > 0 and down > 0 and is_scaled(small, large, up, down)

  claim if Shape.of(small, rate) returns shape { identical(Shape.of(large, rate), shape) }

  normalizing_removes_scale(small, large, up, down)
}

pub spec fn is_scaled(small: [Int], large: [Int], up: Int, down: Int) -> Bool {
  large.size == small.size and every i in 0..small.size { large[i] * down == small[i] * up }
}

// A correlation in thousandths: 1000 for the same shape, and 0 for nothing in common.
pub type Likeness = Int where 0 <= it <= 1000

// Point `i` of one shape lines up with point `i + lag` of the other.
pub data Fit { likeness: Likeness, lag: Int }

// A Fit before it's rounded.
data FineFit { likeness: F64, shift: Shift }

fn FineFit.rounded(self) -> Fit {
  Fit {
    likeness: (1000.0 * @likeness).floor().to_int() else panic("a correlation is finite"),
    lag: @shift.nearest_lag(),
  }
}

// Slides `other` along this shape, and returns where they agree best.
pub fn Shape.fit(self, other: Shape) -> Fit {
  require other.rate == @rate

  var fit = @wiggle.fit(other.wiggle)
  if @waves.is_faint or other.waves.is_faint { return fit.rounded() }

  // They get another chance as wholes, where their wiggles line up and where their waves do.
  fit.likeness = @waves.likeness(other.waves, fit.shift, to_beat: fit.likeness) else fit.likeness
  if @waves.swapped_shift(other.waves, to_beat: fit.likeness) is some(shift)
      and @waves.likeness(other.waves, shift, to_beat: fit.likeness) is some(likeness) {
    fit = FineFit { likeness, shift }
  }

  fit.rounded()
}

// Wiggles that are upside down to each other don't agree.
fn Wiggle.fit(self, other: Wiggle) -> FineFit {
  require other.max_lag == @max_lag

  // A repeat may arrive between two samples, so the best sum may lie between two lags.
  best = between.highest(@transform.slide(other.transform, @max_lag))

  // What's slid off the end still counts in the energies, so a short overlap can't score well.
  FineFit {
    likeness: correlation(best.height, @energy, other.energy),
    shift: Shift.of(best, first_lag: -@max_lag),
  }
}

// Returns the parts of two shapes to draw, which line up point for point at `lag`. That's this
// one's wiggle, or if they peak on different waves, all the time that they have in common.
pub fn Shape.lined_up(self, other: Shape, lag: Int) -> ([Point], [Point]) {
  (first, end) = if lag.abs() <= slide_seconds * @rate {
    (wiggle_start(@rate), wiggle_end(@rate))
  } else {
    (max(-lag, 0), @waves.points.size - max(lag, 0))
  }

  (@waves.points[first..end], other.waves.points[first + lag..end + lag])
}
