// Takes the sensor's offset and the slow swell of the ocean out of the samples.
//
// The filter subtracts the mean of half a second from the sample in its middle. It's exact, so a
// larger input gives a larger copy of the output, and it forgets everything at a gap.
import ./samples { Rate, Sample, Tick, Track, is_unbroken }

// A filtered sample, in counts times the filter's width, so that nothing is rounded.
pub type Level = Int where -(1 << 42) <= it <= 1 << 42

pub data Motion { tick: Tick, level: Level }

pub fn to_counts(level: Level, rate: Rate) -> F64 { F64(level) / F64(width(rate)) }

// How many samples the filter reads on each side of the middle one.
fn reach(rate: Rate) -> Size { rate / 4 }
fn width(rate: Rate) -> Size { 2 * reach(rate) + 1 }

pub type Filter {
  pub readonly rate: Rate,
  // The samples just before `next_tick`, and their sum.
  window: Deque<i32> = Deque(),
  sum: Int = 0,
  pub readonly next_tick: Tick = 0,
  pub readonly arrived: ProofOnly<Track> = proof_only(SpecMap()),
  pub readonly given: ProofOnly<Track> = proof_only(SpecMap()),
}
  // No motion is made up across a gap: every sample within a quarter of a second of it arrived.
  claim every tick, _ in @given { is_unbroken(@arrived, tick - @rate / 4, tick + @rate / 4) }

  // Each level comes from those samples alone.
  claim every tick, level in @given { level == level_at(@arrived, tick, @rate / 4) }

  claim every tick, _ in @arrived { tick < @next_tick }
  claim @window.size == width(@rate) - 1 or not @arrived.has(@next_tick - @window.size - 1)
  claim @window.size < width(@rate)
    and @sum == total(@arrived, @next_tick - @window.size, @next_tick)
  claim every tick in @next_tick - @window.size..@next_tick {
    @arrived.get(tick) == @window[tick - @next_tick + @window.size]
  }

// A sample less the mean of those within `side` ticks of it, times their number.
pub spec fn level_at(samples: Track, tick: Int, side: Int) -> Int {
  (samples.get(tick) else 0) * (2 * side + 1) - total(samples, tick - side, tick + side + 1)
}

pub spec fn total(samples: Track, first: Int, end: Int) -> Int {
  range_list(first, end).sum(tick => samples.get(tick) else 0)
}

pub fn Filter.new(rate: Rate) -> Filter { Filter { rate } }

// Returns the motion of a quarter of a second before this sample.
pub fn Filter.push(edit self, sample: Sample) -> Motion? {
  proved require sample.tick >= @next_tick

  claim @next_tick == sample.tick + 1 and @rate == old @rate
  claim (result is not none) == is_unbroken(@arrived, sample.tick - 2 * (@rate / 4), sample.tick)
  claim if result is some(motion) { motion.tick == sample.tick - @rate / 4 }
  claim identical(@arrived, (old @arrived).with_entry(sample.tick, sample.value))
  claim identical(
    @given,
    if result is some(motion) {
      (old @given).with_entry(motion.tick, motion.level)
    } else {
      old @given
    },
  )

  @arrived = proof_only(@arrived.with_entry(sample.tick, sample.value))
  if sample.tick != @next_tick {
    @window.clear()
    @sum = 0
  }

  @next_tick = sample.tick + 1
  @window.push_back(sample.value)
  @sum += sample.value
  prove @window.size == width(@rate) or not @arrived.has(sample.tick - @window.size)
  if @window.size < width(@rate) { return none }

  level = Int(@window[reach(@rate)]) * width(@rate) - @sum
  @sum -= @window.remove(0)
  tick = sample.tick - reach(@rate)
  prove level == level_at(@arrived, tick, @rate / 4)
  @given = proof_only(@given.with_entry(tick, level))
  Motion { tick, level }
}
