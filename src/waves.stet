// Compares two events wave by wave, from end to end. Their wiggles can't show that they're repeats
// if they peak on different waves, or on one that's so brief that a wiggle is mostly noise.
import math
import ./between { steps }
import ./samples { Rate }
import ./shape { Point, correlation, full_height }

// Waves that are closer than this are in one wiggle, and sliding that lines them up.
const near_seconds = 2

pub type Waves {
  rate: Rate,
  // The whole event, with its largest swing in the middle.
  pub readonly points: List<Point>,
  // A swing that's taller than this isn't noise.
  max_noise: Point,
  // The points from `core_start` up to `core_end` are the top of its tallest wave.
  core_start: Size,
  core_end: Size,
  // Whether it's just one wave, under eight times the noise. That has only its wiggle to go by.
  pub readonly is_faint: Bool,
}

pub fn Waves.of(take points: List<Point>, rate: Rate) -> Waves {
  (peak, quarter) = (points.size / 2, rate / 4)
  heights = List.filled_by(points.size / quarter + 1, i => {
    height_of(points[max(i * quarter - quarter / 2, 0)..].first_items(2 * quarter))
  })

  // The waves may fill most of the event, so the noise is judged by its quietest part.
  noise = heights.sorted()[heights.size / 4]
  max_noise = min(2 * noise, full_height / 4)
  near = near_seconds * rate
  is_one_wave = max(height_of(points[..peak - near]), height_of(points[peak + near..])) <= max_noise

  // The core leaves out the noise on each side of a brief wave.
  var core_start = peak - rate / 2, core_end = peak + rate * 3 / 4
  while core_start < peak - rate / 10 and points[core_start].abs() <= max_noise { core_start += 1 }
  while core_end > peak + rate / 10 + 1 and points[core_end - 1].abs() <= max_noise {
    core_end -= 1
  }

  Waves {
    rate,
    points,
    max_noise,
    core_start,
    core_end,
    is_faint: is_one_wave and 8 * noise > full_height,
  }
}

inline fn height_of(points: [Point]) -> Point {
  var height: Point = 0
  for point in points { height = max(height, max(point, -point)) }
  height
}

// The sums that a correlation is made from.
data Sums { product: F64 = 0.0, my_energy: F64 = 0.0, their_energy: F64 = 0.0 }

inline fn Sums.plus(self, mine: [F32], theirs: [F32]) -> Sums {
  Sums {
    product: @product + F64(math.dot(mine, theirs)),
    my_energy: @my_energy + F64(math.dot(mine, mine)),
    their_energy: @their_energy + F64(math.dot(theirs, theirs)),
  }
}

fn Sums.likeness(self) -> F64 { correlation(@product, @my_energy, @their_energy) }

// How alike the two are when `other` is slid by `shift` steps, if that's more than `to_beat`.
pub fn Waves.likeness(self, other: Waves, shift: Int, to_beat: F64) -> F64? {
  // Each has to have the other's tallest wave, or an event that holds quakes from two sources would
  // match both.
  if shift.abs() > @points.size / 2 * steps { return none }
  cores = min(@core_in(other, shift), other.core_in(self, -shift))
  if cores <= to_beat { return none }

  // Either wave may be the taller in a repeat, so the shaking before the later core has one scale,
  // and the rest has another. Each counts by its share of the event's energy.
  lag = between.nearest_item(shift)
  later_core = max(@core_start, other.core_start - lag)
  parts = [
    @shaking_in(other, shift, max(-lag, 0), later_core),
    @shaking_in(other, shift, later_core, @points.size - max(lag, 0)),
  ]
  mine = mean_likeness(parts, part => part.my_energy)
  theirs = mean_likeness(parts, part => part.their_energy)
  likeness = min(cores, min(mine, theirs))
  if likeness > to_beat { likeness } else { none }
}

fn mean_likeness(parts: [Sums], weight_of: fn(Sums) -> F64) -> F64 {
  parts.sum(part => part.likeness() * weight_of(part)) / parts.sum(part => weight_of(part))
}

// How alike this one's core is to the other event at `shift`, as far as that goes.
simd fn Waves.core_in(self, other: Waves, shift: Int) -> F64 {
  lag = between.nearest_item(shift)
  (first, end) = (max(@core_start, -lag), min(@core_end, other.points.size - lag))
  theirs = between.points_from(other.points, first * steps + shift, end - first)
  Sums {}.plus(@points[first..end].map(point => F32(point)), theirs).likeness()
}

// Takes the points `first..end` half a second at a time, and leaves out those where both events
// have only noise.
simd fn Waves.shaking_in(self, other: Waves, shift: Int, first: Size, end: Size) -> Sums {
  var sums = Sums {}
  lag = between.nearest_item(shift)
  for from in first..end by @rate / 2 {
    to = min(from + @rate / 2, end)
    if height_of(@points[from..to]) > @max_noise
        or height_of(other.points[from + lag..to + lag]) > other.max_noise {
      theirs = between.points_from(other.points, from * steps + shift, to - from)
      sums = sums.plus(@points[from..to].map(point => F32(point)), theirs)
    }
  }

  sums
}
