// A band of frequencies, and the weights that keep just that band.
import math { pi }
import ./samples { Rate }

// In hertz.
pub data Band { low: Int, high: Int } where 1 <= low <= high / 2

pub Band is Shown, FromText {
  misfit = "must be LOW-HIGH in whole hertz, with LOW at least 1 and HIGH at least twice LOW"

  fn text(self) -> Text { "{@low}-{@high}" }

  fn read(text: Str) -> Band? {
    (before, after) = text.cut('-')
    (low, high) = (try before.parse_digits(10), try (try after).parse_digits(10))
    if 1 <= low <= high / 2 { Band { low, high } } else { none }
  }
}

// Any band fits until the rate is known.
pub fn Band.fits(self, rate: Rate?) -> Bool {
  claim result == (rate is none or (rate is some(known) and 2 * @high < known))

  @high <= ((rate else return true) - 1) / 2
}

// A band that doesn't fit the rate is left unused.
pub fn in_use(chosen: Band?, rate: Rate?) -> Band? {
  if (try chosen).fits(rate) { chosen } else { none }
}

const usual = [(1, 4), (2, 8), (3, 15), (5, 20), (10, 40)]

pub type Direction = forward | back

// Returns the next band that fits, round a ring of no band, the usual ones and the one that was
// given at the start.
pub fn step(from: Band?, direction: Direction, given: Band?, rate: Rate?) -> Band? {
  claim if result is some(band) { band.fits(rate) }

  var all = usual[..].map(((low, high)) => Band { low, high })
  if given is some(band) { all.push(band) }
  ring = all.filter(band => band.fits(rate)).sorted_by(band => band.order())
  match direction {
    :forward => ring.first_where(band => from.map(last => band.order() > last.order()) else true)
    :back => ring.last_where(band => from.map(last => band.order() < last.order()) else true)
  }
}

fn Band.order(self) -> (Int, Int) { (@low, @high) }

// How much further back a band reads than the filter does without one.
pub const extra_seconds = 5

// The weights make a tone in the band this many times as tall, so that they can be whole numbers.
pub const gain = 1 << 16

pub type Weight = i32 where -2 * gain <= it <= 2 * gain

// There's one for each of 5¼ seconds of samples at the fastest rate, and one for the latest.
const max_weights = 5251

// What a sample and those before it are multiplied by, oldest first.
//
// A filter that fed its own output back would be quicker, but it would round a larger copy of a
// quake differently, and would never quite forget a sample.
pub type Weights { pub readonly values: List<Weight> }
  // This is what takes the sensor's offset out.
  claim @values.sum() == 0

// The weights read no more than `back` samples before the latest.
pub fn Weights.new(band: Band, rate: Rate, back: Size) -> Weights {
  require band.fits(rate)

  claim result.values.size <= back + 1

  // Each weight is one move of the answer to a step. That's rounded first, and runs from zero to
  // zero, so the weights add up to exactly nothing.
  var values = List<Weight>(), later = 0
  for height in reverse step_response(band, rate, back) {
    invariant values.sum() == -later

    rounded = (height * F64(gain)).round().to_int() else panic("the filter is stable")

    // A high band dies away long before `back`, and zeros there would only cost time.
    if rounded != 0 or not values.is_empty() { values.push(i32(later - rounded)) }
    later = rounded
  }

  values.push(i32(later))
  Weights { values }
}

// What a Butterworth filter of the sixth order at each edge makes of a step from 0 to 1.
fn step_response(band: Band, rate: Rate, size: Size) -> List<F64> {
  var heights = List.filled(size, 1.0)
  for pair in 0..3 {
    damping = 2.0 * (pi * F64(2 * pair + 1) / 12.0).sin()
    pass(edit heights, :above, F64(band.low) / F64(rate), damping)
    pass(edit heights, :below, F64(band.high) / F64(rate), damping)
  }

  heights
}

type Side = above | below

// Keeps one side of an edge, which is in cycles a sample. This is a biquad, by the bilinear
// transform.
fn pass(edit heights: [F64], side: Side, edge: F64, damping: F64) {
  k = (pi * edge).tan()
  (a0, a1, a2) = (1.0 + damping * k + k * k, 2.0 * (k * k - 1.0), 1.0 - damping * k + k * k)
  (b0, b1) = match side {
    :above => (1.0, -2.0)
    :below => (k * k, 2.0 * k * k)
  }

  var next = 0.0, after_next = 0.0
  for edit height in heights {
    output = (b0 * height + next) / a0
    (next, after_next) = (b1 * height - a1 * output + after_next, b0 * height - a2 * output)
    height = output
  }
}

// Nearly all the time that a band takes is spent here.
pub simd fn weighted_sum(weights: [Weight], samples: [i32]) -> Int {
  require samples.size == weights.size, weights.size <= max_weights

  claim result == range_list(0, weights.size).sum(i => weights[i] * samples[i])

  var sum = 0
  for i, weight in weights { sum += Int(weight) * Int(samples[i]) }
  sum
}
