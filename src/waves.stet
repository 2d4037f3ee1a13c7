// Compares two events wave by wave, from end to end. Their wiggles can't show that they're repeats
// if they peak on different waves, or on one that's so brief that a wiggle is mostly noise.
import math
import ./between { steps }
import ./fourier { Transform }
import ./points { Point, Shift, correlation, energy_of, full_height, wiggle_end, wiggle_start }
import ./samples { Rate }

// A wave that's any lower than this won't be the taller in a repeat.
const min_wave_height = full_height / 8

// Waves that are closer than this are in one wiggle, and sliding that lines them up.
const near_seconds = 2

// An outline has a height for each quarter of a second.
fn quarter_of(rate: Rate) -> Size { rate / 4 }

// Noise is left out of a comparison half a second at a time.
fn half_second_of(rate: Rate) -> Size { rate / 2 }

// A swing is loud if it's over this many times the noise, or else over this height.
const loud_ratio = 2
const loud_height = full_height / 4

// An event is faint if it's just one wave, under this many times the noise.
const faint_ratio = 8

// How far a core may run before and after the largest swing, and how far it always runs each way.
const max_core_before_ms = 500
const max_core_after_ms = 750
const min_core_side_ms = 100

fn points_in(ms: Size, rate: Rate) -> Size { ms * rate / 1000 }

// The points `first..end` are the loud part of an event's tallest wave.
data Core { first: Size, end: Size }

pub type Waves {
  rate: Rate,
  // The whole event, with its largest swing in the middle.
  pub readonly points: List<Point>,
  // The tallest swing around each quarter of a second.
  outline: List<F32>,
  // A swing that's taller than this is loud.
  max_noise: Point,
  core: Core,
  // A faint event has only its wiggle to go by.
  pub readonly is_faint: Bool,
}

pub fn Waves.of(take points: List<Point>, rate: Rate) -> Waves {
  outline = outline_of(points, rate)
  noise = noise_of(outline)
  max_noise = min(loud_ratio * noise, loud_height)
  core = core_of(points, max_noise, rate)
  is_faint = faint_ratio * noise > full_height and is_one_wave(points, max_noise, rate)
  Waves { rate, points, outline: outline.map(height => F32(height)), max_noise, core, is_faint }
}

fn outline_of(points: [Point], rate: Rate) -> List<Point> {
  quarter = quarter_of(rate)
  List.filled_by(points.size / quarter + 1, i => {
    height_of(points[max(i * quarter - quarter / 2, 0)..].first_items(2 * quarter))
  })
}

// The waves may fill most of an event, so its noise is the top of its quietest fourth.
fn noise_of(outline: [Point]) -> Point { outline.sorted()[outline.size / 4] }

// Whether nothing is loud but what's near the largest swing.
fn is_one_wave(points: [Point], max_noise: Point, rate: Rate) -> Bool {
  (peak, near) = (points.size / 2, near_seconds * rate)
  max(height_of(points[..peak - near]), height_of(points[peak + near..])) <= max_noise
}

// It leaves out the noise on each side of a brief wave.
fn core_of(points: [Point], max_noise: Point, rate: Rate) -> Core {
  (peak, side) = (points.size / 2, points_in(min_core_side_ms, rate))
  var first = peak - points_in(max_core_before_ms, rate)
  var end = peak + points_in(max_core_after_ms, rate)
  while first < peak - side and points[first].abs() <= max_noise { first += 1 }
  while end > peak + side + 1 and points[end - 1].abs() <= max_noise { end -= 1 }
  Core { first, end }
}

inline fn height_of(points: [Point]) -> Point {
  var height: Point = 0
  for point in points { height = max(height, max(point, -point)) }
  height
}

// The sums that a correlation is made from.
data Sums { product: F64 = 0.0, my_energy: F64 = 0.0, their_energy: F64 = 0.0 }

inline fn Sums.plus(self, mine: [F32], theirs: [F32]) -> Sums {
  Sums {
    product: @product + F64(math.dot(mine, theirs)),
    my_energy: @my_energy + F64(math.dot(mine, mine)),
    their_energy: @their_energy + F64(math.dot(theirs, theirs)),
  }
}

fn Sums.likeness(self) -> F64 { correlation(@product, @my_energy, @their_energy) }

// How alike the two are when `other` is slid by `shift`, if that's more than `to_beat`.
pub fn Waves.likeness(self, other: Waves, shift: Shift, to_beat: F64) -> F64? {
  // Each has to have the other's tallest wave, or an event that holds quakes from two sources would
  // match both.
  if shift.eighths.abs() > @points.size / 2 * steps { return none }
  cores = min(@core_in(other, shift), other.core_in(self, shift.reversed()))
  if cores <= to_beat { return none }

  // Either wave may be the taller in a repeat, so the shaking before the later core has one scale,
  // and the rest has another. Each counts by its share of the event's energy.
  lag = shift.nearest_lag()
  later_core = max(@core.first, other.core.first - lag)
  parts = [
    @shaking_in(other, shift, max(-lag, 0), later_core),
    @shaking_in(other, shift, later_core, @points.size - max(lag, 0)),
  ]
  mine = mean_likeness(parts, part => part.my_energy)
  theirs = mean_likeness(parts, part => part.their_energy)
  likeness = min(cores, min(mine, theirs))
  if likeness > to_beat { likeness } else { none }
}

fn mean_likeness(parts: [Sums], weight_of: fn(Sums) -> F64) -> F64 {
  parts.sum(part => part.likeness() * weight_of(part)) / parts.sum(part => weight_of(part))
}

// How alike this one's core is to the other event at `shift`, as far as that goes.
fn Waves.core_in(self, other: Waves, shift: Shift) -> F64 {
  lag = shift.nearest_lag()
  var sums = Sums {}
  @add_to(edit sums, other, shift, max(@core.first, -lag), min(@core.end, other.points.size - lag))
  sums.likeness()
}

// Takes the points `first..end`, less each half second in which both events have only noise.
simd fn Waves.shaking_in(self, other: Waves, shift: Shift, first: Size, end: Size) -> Sums {
  var sums = Sums {}, loud_since = first
  lag = shift.nearest_lag()
  for from in first..end by half_second_of(@rate) {
    to = min(from + half_second_of(@rate), end)
    if height_of(@points[from..to]) <= @max_noise
        and height_of(other.points[from + lag..to + lag]) <= other.max_noise {
      if loud_since < from { @add_to(edit sums, other, shift, loud_since, from) }
      loud_since = to
    }
  }

  @add_to(edit sums, other, shift, loud_since, end)
  sums
}

// Adds the points `first..end`, each with the other event's point at `shift`.
simd fn Waves.add_to(self, edit sums: Sums, other: Waves, shift: Shift, first: Size, end: Size) {
  theirs = between.points_from(other.points, first * steps + shift.eighths, end - first)
  sums = sums.plus(@points[first..end].map(point => F32(point)), theirs)
}

// If the two may peak on different waves, returns the shift that lines those up. Their swings can't
// agree much better than their outlines, so those have to be over `to_beat` alike.
pub simd fn Waves.swapped_shift(self, other: Waves, to_beat: F64) -> Shift? {
  quarter = quarter_of(@rate)
  peak = @points.size / 2 / quarter
  var best: Int? = none, best_likeness = to_beat
  for quarters in -peak..=peak {
    lower = min(other.outline[peak + quarters], @outline[peak - quarters])
    if quarters.abs() * quarter < near_seconds * @rate or lower < F32(min_wave_height) { continue }
    likeness = (@outline_in(other, quarters) + other.outline_in(self, -quarters)) / 2.0
    if likeness > best_likeness { (best, best_likeness) = (quarters, likeness) }
  }

  // That's right to within half a second, and the cores tell the rest. They count alike, or a
  // lasting wave could put a brief one out of step.
  (lag, leeway) = ((try best) * quarter, half_second_of(@rate) + between.side)
  (forth, back) = (@core_slid(other, lag, leeway), other.core_slid(self, -lag, leeway))
  crest = between.highest(List.filled_by(forth.size, i => forth[i] + back[2 * leeway - i]))
  Shift.of(crest, first_lag: lag - leeway)
}

// How alike the outline of this one's wiggle is to the other's outline, `quarters` later.
inline fn Waves.outline_in(self, other: Waves, quarters: Int) -> F64 {
  quarter = quarter_of(@rate)
  first = max(wiggle_start(@rate) / quarter, -quarters)
  end = min(wiggle_end(@rate) / quarter, @outline.size - quarters)
  Sums {}.plus(@outline[first..end], other.outline[first + quarters..end + quarters]).likeness()
}

// Slides the core along the other event, as far as `leeway` points each way from `lag`.
fn Waves.core_slid(self, other: Waves, lag: Int, leeway: Size) -> List<F64> {
  size = @core.end - @core.first + 2 * leeway
  core = List.filled_by(size, i => @points[@core.first..@core.end].get(i - leeway) else 0)
  around = List.filled_by(size, i => other.points.get(@core.first + lag - leeway + i) else 0)
  scale = (energy_of(core) * energy_of(around)).sqrt()
  Transform.of(core, 0).slide(Transform.of(around, 0), leeway).map(sum => sum / scale)
}
