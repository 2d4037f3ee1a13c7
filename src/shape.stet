// An event's motion with its size taken out, and how alike two such shapes are.
part proofs/shape

import ./between
import ./detector
import ./filter { Level }
import ./samples { Rate }
import ./spectrum { Spectrum }
import ./waves { Waves }

// Every shape's largest swing is this high.
pub const full_height = 1000

// A wiggle is cut around a swing. The whole event would take in too much noise.
pub const seconds_before_peak = 3
pub const wiggle_seconds = 8

// Two repeats can peak on different swings, so their wiggles are slid this far either way.
const slide_seconds = 3

// A wave that's any lower than this won't be the taller in a repeat.
const min_second_height = full_height / 4

pub type Point = i16 where -full_height <= it <= full_height

// It has a point for every sample. Any fewer would lose or garble a high-pitched quake.
type Wiggle { points: List<Point>, spectrum: Spectrum, energy: F64 }

fn Wiggle.of(points: [Point]) -> Wiggle {
  Wiggle { points, spectrum: Spectrum.of(points, reach_of(points)), energy: energy_of(points) }
}

fn reach_of(points: [Point]) -> Size { points.size * slide_seconds / wiggle_seconds }
fn energy_of(points: [Point]) -> F64 { F64(points.sum(point => Int(point) * point)) }

// The tallest wave that isn't near the largest swing. It's `lag` points later.
type SecondWave { lag: Int, wiggle: Wiggle }

pub type Shape { rate: Rate, wiggle: Wiggle, second: SecondWave?, waves: Waves }

pub fn Shape.of(levels: [Level], rate: Rate) -> Shape {
  require levels.size == 2 * detector.reach(rate) + 1

  points = normalized(levels)
  Shape {
    rate,
    wiggle: wiggle_at(points, 0, rate),
    second: second_wave(points, rate),
    waves: Waves.of(points, rate),
  }
}

pub fn Shape.wiggle_points(self) -> [Point] { @wiggle.points }

// Where the wiggle around the largest swing begins.
fn wiggle_start(rate: Rate) -> Size { detector.reach(rate) + 1 - seconds_before_peak * rate }

// Whatever is past the event's edge is left flat.
fn wiggle_at(points: [Point], lag: Int, rate: Rate) -> Wiggle {
  first = wiggle_start(rate) + lag
  Wiggle.of(List.filled_by(wiggle_seconds * rate, i => points.get(first + i) else 0))
}

// A wave this near to the largest swing is in its wiggle, with half a second to spare.
fn near(rate: Rate) -> Size { seconds_before_peak * rate - rate / 2 }

fn second_wave(points: [Point], rate: Rate) -> SecondWave? {
  var tallest: Int? = none, height = min_second_height - 1
  for at, point in points {
    lag = at - detector.reach(rate)
    if lag.abs() <= near(rate) or point.abs() <= height { continue }

    // A swing that doesn't rise above the second before it is a tail, which will do if there's no
    // wave. The wave that it's the tail of may be the taller in a repeat, with a later peak.
    is_tail = points[..at].last_items(rate).any(earlier => earlier.abs() >= point.abs())
    if is_tail and tallest is not none { continue }
    (tallest, height) = (lag, if is_tail { min_second_height } else { point.abs() })
  }

  tallest.map(lag => SecondWave { lag, wiggle: wiggle_at(points, lag, rate) })
}

// This has to stay in whole numbers. Floats could round a larger copy differently.
fn normalized(levels: [Level]) -> List<Point> {
  peak = peak_of(levels)
  levels.map(level => if peak == 0 { 0 } else { i16(level * full_height / peak) })
}

fn peak_of(levels: [Level]) -> Level {
  claim every level in levels { level.abs() <= result }
  claim result == 0 or any level in levels { level.abs() == result }

  var peak = 0
  for level in levels { peak = max(peak, level.abs()) }
  peak
}

// Motion that's `up / down` times another has exactly the same shape.
pub proof fn size_is_ignored(small: [Level], large: [Level], up: Int, down: Int, rate: Rate) {
  require small.size == 2 * detector.reach(rate) + 1
  require up > 0 and down > 0 and is_scaled(small, large, up, down)

  claim if Shape.of(small, rate) returns shape { identical(Shape.of(large, rate), shape) }

  normalizing_removes_scale(small, large, up, down)
}

pub spec fn is_scaled(small: [Int], large: [Int], up: Int, down: Int) -> Bool {
  large.size == small.size and every i in 0..small.size { large[i] * down == small[i] * up }
}

// A correlation in thousandths: 1000 for the same shape, and 0 for nothing in common.
pub type Likeness = Int where 0 <= it <= 1000

// Point `i` of one shape lines up with point `i + shift` of the other.
pub data Fit { likeness: Likeness, shift: Int }

// A Fit before it's rounded. Its shift is in steps, which are eighths of a point.
data FineFit { likeness: F64, shift: Int }

fn FineFit.rounded(self) -> Fit {
  Fit {
    likeness: (1000.0 * @likeness).floor().to_int() else panic("a correlation is finite"),
    shift: between.nearest_item(@shift),
  }
}

// Slides `other` along this shape, and returns where they agree best.
pub fn Shape.fit(self, other: Shape) -> Fit {
  require other.rate == @rate

  var fit = @wiggle.fit(other.wiggle)
  if @waves.is_faint or other.waves.is_faint { return fit.rounded() }

  // They get another chance as wholes, where their wiggles line up and where their waves do.
  fit.likeness = @waves.likeness(other.waves, fit.shift, to_beat: fit.likeness) else fit.likeness
  if @swapped_shift(other).map(points => points * between.steps) is some(shift)
      and @waves.likeness(other.waves, shift, to_beat: fit.likeness) is some(likeness) {
    fit = FineFit { likeness, shift }
  }

  fit.rounded()
}

// If each shape's second wave may be the other's taller one, returns the shift at which both pairs
// of waves agree best. At most half of all pairs of shapes get that far, which bounds the cost.
fn Shape.swapped_shift(self, other: Shape) -> Int? {
  (mine, theirs) = (try @second, try other.second)
  reach = slide_seconds * @rate
  if (mine.lag + theirs.lag).abs() > reach { return none }

  forth = @wiggle.spectrum.slide(theirs.wiggle.spectrum, reach)
  back = mine.wiggle.spectrum.slide(other.wiggle.spectrum, reach)
  first = max(max(theirs.lag, -mine.lag) - reach, -detector.reach(@rate))
  last = min(min(theirs.lag, -mine.lag) + reach, detector.reach(@rate))

  // The pairs count alike, or a lasting wave could put a brief one out of step.
  forth_scale = (@wiggle.energy * theirs.wiggle.energy).sqrt()
  back_scale = (mine.wiggle.energy * other.wiggle.energy).sqrt()
  sums = List.filled_by(last + 1 - first, i => {
    forth[first + i - theirs.lag + reach] / forth_scale
      + back[first + i + mine.lag + reach] / back_scale
  })

  sums.find_max_by(sum => sum).map(at => first + at)
}

// Wiggles that are upside down to each other don't agree.
fn Wiggle.fit(self, other: Wiggle) -> FineFit {
  require other.points.size == @points.size

  // A repeat may arrive between two samples, so the best sum may lie between two shifts.
  reach = reach_of(@points)
  best = between.highest(@spectrum.slide(other.spectrum, reach))

  // What's slid off the end still counts in the energies, so a short overlap can't score well.
  FineFit {
    likeness: correlation(best.height, @energy, other.energy),
    shift: best.place - reach * between.steps,
  }
}

pub fn correlation(product: F64, energy: F64, other_energy: F64) -> F64 {
  if product <= 0.0 { 0.0 } else { product / (energy * other_energy).sqrt() }
}

// Returns the parts of two shapes to draw, which line up point for point at `shift`. That's this
// one's wiggle, or if they peak on different waves, all the time that they have in common.
pub fn Shape.lined_up(self, other: Shape, shift: Int) -> ([Point], [Point]) {
  (first, end) = if shift.abs() <= slide_seconds * @rate {
    (wiggle_start(@rate), wiggle_start(@rate) + wiggle_seconds * @rate)
  } else {
    (max(-shift, 0), @waves.points.size - max(shift, 0))
  }

  (@waves.points[first..end], other.waves.points[first + shift..end + shift])
}
