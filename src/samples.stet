// What a station records.

// Samples a second. Small earthquakes shake too quickly for a slower rate to show them, and the top
// of the range keeps the detector's sums exact.
pub type Rate = Int where 10 <= it <= 1000

// A sample's place in time, counted in samples from the channel's origin.
pub type Tick = Size

pub data Sample { tick: Tick, value: i32 }

// For proofs, the value at each tick. A gap is a tick that has none.
pub type Track = SpecMap<Int, Int>

pub spec fn is_unbroken(track: Track, first: Int, last: Int) -> Bool {
  every tick in first..=last { track.has(tick) }
}

pub data Channel { name: Text, rate: Rate, origin: Moment }

pub fn Channel.time_of(self, tick: Tick) -> Moment {
  @origin + 1s * (tick / @rate) + 1s * (tick % @rate) / @rate
}

// A Moment stops at about the year 20,000, and a header can't be dated after 9999.
pub const end_of_time = Moment.from_seconds(576_460_752_303)

pub proof fn time_keeps_order(channel: Channel, earlier: Tick, later: Tick) {
  require earlier < later and channel.time_of(later) < end_of_time

  spec wait = channel.time_of(later) - channel.time_of(earlier)
  claim wait > 0s
  claim if later - earlier >= 10 * channel.rate { wait >= 10s }
  claim if later - earlier > 10 * channel.rate { wait > 10s }
}

// Rounds to the nearest tick, which is negative before the origin.
pub fn Channel.tick_at(self, moment: Moment) -> Int {
  claim (result * 1_000_000 - (moment - @origin).micros() * @rate).abs() <= 500_000

  Int((i128((moment - @origin).micros()) * @rate + 500_000).floor_div(1_000_000))
}

test "a tick's time leads back to the tick" (rate: Rate, tick: u32) {
  channel = Channel { name: "", rate, origin: Moment.epoch() }
  expect channel.tick_at(channel.time_of(tick)) == tick
}
