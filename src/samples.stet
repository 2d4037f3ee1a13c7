// What a station records.

// Samples a second. Small earthquakes shake too quickly for a slower rate to show them, and the top
// of the range keeps the detector's sums exact.
pub type Rate = Int where 10 <= it <= 1000

// A sample's place in the recording, counted in samples from the channel's origin.
pub type Tick = Size

// Its time by the headers, counted in the same way. That's its tick, unless the clock has drifted.
pub type Stamp = Int where 0 <= it <= 1 << 57

pub data Sample { tick: Tick, value: i32 }

// For proofs, the value at each tick. A gap is a tick that has none.
pub type Track = SpecMap<Int, Int>

pub spec fn is_unbroken(track: Track, first: Int, last: Int) -> Bool {
  every tick in first..=last { track.has(tick) }
}

pub data Channel { name: Text, rate: Rate, origin: Moment }

pub fn Channel.time_of(self, stamp: Stamp) -> Moment {
  @origin + 1s * (stamp / @rate) + 1s * (stamp % @rate) / @rate
}

// A Moment stops at about the year 20,000, and a header can't be dated after 9999.
pub const end_of_time = Moment.from_seconds(576_460_752_303)

pub proof fn time_keeps_order(channel: Channel, earlier: Stamp, later: Stamp) {
  require earlier < later and channel.time_of(later) < end_of_time

  spec wait = channel.time_of(later) - channel.time_of(earlier)
  claim wait > 0s
  claim if later - earlier >= 10 * channel.rate { wait >= 10s }
  claim if later - earlier > 10 * channel.rate { wait > 10s }
}

// Headers' times are compared in millionths of a sample, which is exact.
pub const whole_sample = 1_000_000
pub const half_sample = 500_000

pub fn Channel.position_of(self, moment: Moment) -> i128 {
  i128((moment - @origin).micros()) * @rate
}

// How far a header's time is after the stamp that it was given.
pub type Skew = Int where -3 * half_sample <= it < half_sample

// A block's first stamp, which is negative before the origin, and the skew to use for the next.
pub data Placing { stamp: Int, skew: Skew }

// Places a block whose header has this time, when the next sample is due at `due`.
//
// A recorder that restarts is out of step with the origin. If each of its headers were rounded
// alone, the least jitter could round them different ways and leave a gap after every block. So
// they're counted from the last header that was late, whose skew is `skew`.
pub fn Channel.place(self, moment: Moment, due: Int, skew: Skew) -> Placing {
  spec position = (moment - @origin).micros() * @rate
  spec lateness = position - skew - due * 1_000_000

  // A block that's on time to within half a sample leaves no gap, however the others jittered.
  claim if -500_000 <= lateness < 500_000 { result.stamp == due }
  claim if lateness < -500_000 { result.stamp < due }
  claim result.skew == if lateness < 500_000 { skew } else { position - result.stamp * 1_000_000 }

  // A late one does leave a gap, unless its time is over half a sample before `due`.
  claim if lateness >= 500_000 and position >= due * 1_000_000 - 500_000 { result.stamp > due }
  claim if position >= (due + 1) * 1_000_000 { result.stamp > due }

  // After an outage, it's as near to its header's time as a stamp can be. One of three samples is
  // enough whatever the skew, even if jitter makes it look half a sample shorter.
  claim if lateness >= 2_500_000 or position >= (due + 1) * 1_000_000 {
    (position - result.stamp * 1_000_000).abs() <= 500_000
  }

  // A clock that drifts can't take the stamps with it.
  claim (position - result.stamp * 1_000_000).abs() <= 2_000_000

  exact = @position_of(moment)
  in_step = nearest_stamp(exact - skew)
  if in_step <= due { return Placing { stamp: in_step, skew } }

  nearest = nearest_stamp(exact)
  stamp = if nearest > due { nearest } else { nearest + 1 }
  Placing { stamp, skew: Int(exact - i128(stamp) * whole_sample) }
}

fn nearest_stamp(millionths: i128) -> Int {
  Int((millionths + half_sample).floor_div(whole_sample))
}

test "a stamp's time leads back to the stamp" (rate: Rate, stamp: u32) {
  channel = Channel { name: "", rate, origin: Moment.epoch() }
  expect channel.place(channel.time_of(stamp), due: 0, skew: 0).stamp == stamp
}
