// What a station records.

// Samples a second. Small earthquakes shake too quickly for a slower rate to show them, and the top
// of the range keeps the detector's sums exact.
pub type Rate = Int where 10 <= it <= 1000

// A sample's place in the recording, counted in samples from the channel's origin.
pub type Tick = Size

// Its time by the headers, counted in the same way. That's its tick, unless the clock has drifted.
pub type Stamp = Int where 0 <= it <= 1 << 57

pub data Sample { tick: Tick, value: i32 }

// A sample as it was read from the file, with its time.
pub data Reading { sample: Sample, stamp: Stamp }

// For proofs, the value at each tick. A gap is a tick that has none.
pub type Track = SpecMap<Int, Int>

pub spec fn is_unbroken(track: Track, first: Int, last: Int) -> Bool {
  every tick in first..=last { track.has(tick) }
}

pub data Channel { name: Text, rate: Rate, origin: Moment }

pub fn Channel.time_of(self, stamp: Stamp) -> Moment {
  @origin + 1s * (stamp / @rate) + 1s * (stamp % @rate) / @rate
}

// A Moment stops at about the year 20,000, and a header can't be dated after 9999.
pub const end_of_time = Moment.from_seconds(576_460_752_303)

pub proof fn time_keeps_order(channel: Channel, earlier: Stamp, later: Stamp) {
  require earlier < later and channel.time_of(later) < end_of_time

  spec wait = channel.time_of(later) - channel.time_of(earlier)
  claim wait > 0s
  claim if later - earlier >= 10 * channel.rate { wait >= 10s }
  claim if later - earlier > 10 * channel.rate { wait > 10s }
}
