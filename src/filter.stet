// Takes the sensor's offset and the slow swell of the ocean out of the samples, or else all that's
// outside a band.
//
// Without a band, the filter subtracts the mean of half a second from the sample in its middle.
// With one, it weighs that sample and those before it. Either way it's exact, so a larger input
// gives a larger copy of the output, and it forgets everything at a gap.
import ./bands { Band, Weights }
import ./samples { Rate, Sample, Tick, Track, is_unbroken }

// A filtered sample, in counts times the filter's gain, so that nothing is rounded.
pub type Level = Int where -(1 << 50) <= it <= 1 << 50

pub data Motion { tick: Tick, level: Level }

// How many samples the filter waits for after the one that it's working on. A band doesn't use
// them, but it waits too, so that an event ends at the same sample with any band or none.
fn samples_ahead(rate: Rate) -> Size { rate / 4 }
fn width(rate: Rate) -> Size { 2 * samples_ahead(rate) + 1 }

// How many samples it needs before that one.
pub fn samples_behind(rate: Rate, has_band: Bool) -> Size {
  claim result == rate / 4 + if has_band { 5 * rate } else { 0 }

  samples_ahead(rate) + if has_band { bands.extra_seconds * rate } else { 0 }
}

pub type Filter {
  pub readonly rate: Rate,
  // This is none without a band.
  pub readonly weights: Weights?,
  // The samples just before `next_tick`, and the sum of the last half second of them.
  window: List<i32> = [],
  sum: Int = 0,
  pub readonly next_tick: Tick = 0,
  pub readonly arrived: ProofOnly<Track> = proof_only(SpecMap()),
  pub readonly given: ProofOnly<Track> = proof_only(SpecMap()),
}
  // No motion is made up across a gap: every sample that the filter reads for it arrived.
  claim every tick, _ in @given { is_unbroken(@arrived, tick - @behind(), tick + @rate / 4) }

  // Each level comes from those samples alone.
  claim every tick, level in @given { level == motion_at(@arrived, tick, @rate, @weights) }
  claim if @weights is some(weights) { weights.values.size <= @behind() + 1 }

  claim every tick, _ in @arrived { tick < @next_tick }
  claim @window.size >= @span() or not @arrived.has(@next_tick - @window.size - 1)
  claim @sum == total(@arrived, @next_tick - min(@window.size, width(@rate)), @next_tick)
  claim every tick in @next_tick - @window.size..@next_tick {
    @arrived.get(tick) == @window[tick - @next_tick + @window.size]
  }

pub spec fn motion_at(samples: Track, tick: Int, rate: Rate, weights: Weights?) -> Int {
  chosen = weights else return level_at(samples, tick, rate / 4)
  weighted(samples, chosen.values, tick + 1 - chosen.values.size)
}

// A sample less the mean of those within `side` ticks of it, times their number.
pub spec fn level_at(samples: Track, tick: Int, side: Int) -> Int {
  (samples.get(tick) else 0) * (2 * side + 1) - total(samples, tick - side, tick + side + 1)
}

pub spec fn total(samples: Track, first: Int, end: Int) -> Int {
  range_list(first, end).sum(tick => samples.get(tick) else 0)
}

// What one more sample does to the total of the ticks from `first`.
proof fn total_slides(before: Track, sample: Sample, first: Int) {
  require first <= sample.tick

  spec after = before.with_entry(sample.tick, sample.value)
  claim total(after, first, sample.tick + 1) == total(before, first, sample.tick) + sample.value
  claim total(after, first + 1, sample.tick + 1)
    == total(after, first, sample.tick + 1) - (after.get(first) else 0)
}

// The samples from `first` on, each times its weight.
pub spec fn weighted(samples: Track, weights: [bands.Weight], first: Int) -> Int {
  range_list(0, weights.size).sum(i => weights[i] * (samples.get(first + i) else 0))
}

pub fn Filter.new(rate: Rate, band: Band?) -> Filter {
  Filter {
    rate,
    weights: band.map(chosen => Weights.new(chosen, rate, samples_behind(rate, true))),
  }
}

// The level that stands for one count.
pub fn Filter.gain(self) -> Size {
  if @weights is none { width(@rate) } else { bands.gain }
}

pub fn to_counts(level: Level, gain: Size) -> F64 { F64(level) / F64(gain) }

pub fn Filter.behind(self) -> Size { samples_behind(@rate, @weights is not none) }

// How many unbroken samples it takes to give a motion.
fn Filter.span(self) -> Size { @behind() + 1 + samples_ahead(@rate) }

// Returns the motion of a quarter of a second before this sample.
pub fn Filter.push(edit self, sample: Sample) -> Motion? {
  proved require sample.tick >= @next_tick

  claim @next_tick == sample.tick + 1 and @rate == old @rate and identical(@weights, old @weights)
  claim (result is not none)
    == is_unbroken(@arrived, sample.tick - @rate / 4 - @behind(), sample.tick)
  claim if result is some(motion) { motion.tick == sample.tick - @rate / 4 }
  claim identical(@arrived, (old @arrived).with_entry(sample.tick, sample.value))
  claim identical(
    @given,
    if result is some(motion) {
      (old @given).with_entry(motion.tick, motion.level)
    } else {
      old @given
    },
  )

  span = @span()
  proof total_slides(@arrived, sample, sample.tick - min(@window.size, width(@rate)))
  @arrived = proof_only(@arrived.with_entry(sample.tick, sample.value))
  if sample.tick != @next_tick {
    @window.clear()
    @sum = 0
  }

  // The window is a list, so that a band's sum can run straight along it. It's cut back seldom.
  if @window.size == 2 * span { @window.remove_range(0, span) }
  @next_tick = sample.tick + 1
  @window.push(sample.value)
  @sum += sample.value
  if @window.size > width(@rate) { @sum -= @window[@window.size - 1 - width(@rate)] }
  if @window.size < span { return none }

  (tick, at) = (sample.tick - samples_ahead(@rate), @window.size - 1 - samples_ahead(@rate))
  level = if @weights is some(weights) {
    bands.weighted_sum(weights.values, @window[at + 1 - weights.values.size..=at])
  } else {
    Int(@window[at]) * width(@rate) - @sum
  }

  @given = proof_only(@given.with_entry(tick, level))
  Motion { tick, level }
}
