// Keeps the samples in step with a recorder's clock, which may drift.
//
// A tick counts samples, so that the ticks of unbroken ground follow each other. A stamp is a time
// by the headers. The two come apart as the clock gains or loses whole samples, which is its slip.
import ./samples { Channel, Placing, Rate, Skew, Stamp, Tick, half_sample, whole_sample }

// How far a header's time is after the stamp that it was given.
type Lead = Int where -2 * whole_sample <= it <= 2 * whole_sample

// Where the latest good header put its block, and how far that has got.
pub type Timing {
  pub readonly next_tick: Int = 0,
  pub readonly slip: Int = 0,
  pub readonly lead: Lead = 0,
  // That of the last header that was late, or if the clock has drifted since, of the last that
  // carried on. An older one could hide a gap that's as long as the drift.
  pub readonly skew: Skew = 0,
  pub readonly has_drifted: Bool = false,
}

pub fn Timing.new() -> Timing { Timing {} }

// The end of the block as timed by its own header, in millionths of a sample.
pub spec fn Timing.end(self) -> Int { (@next_tick + @slip) * 1_000_000 + @lead }

// Returns the tick of the block's next word.
pub fn Timing.take_tick(edit self) -> Int {
  claim result == old @next_tick and self == Timing { ..old self, next_tick: result + 1 }

  @next_tick += 1
  @next_tick - 1
}

// Begins a block whose header has this time, when the next sample is due at `due`.
pub fn Timing.start_block(edit self, channel: Channel, moment: Moment, due: Tick) {
  spec position = (moment - channel.origin).micros() * channel.rate
  spec is_near = (position - (old self).end()).abs() < 500_000

  // A block that's less than half a sample from the end of the one before carries straight on,
  // unless that one ended in the past.
  claim if is_near and old @next_tick >= due { @next_tick == old @next_tick }

  // However far the drift adds up, the stamps stay within two samples of the headers' times.
  claim @end() == position and (position - (@next_tick + @slip) * 1_000_000).abs() <= 2_000_000

  // Every other block is placed by `Channel.place`, and so is each one until the clock has drifted.
  claim if channel.place(moment, due + old @slip, old @skew) returns placed {
    if is_near
        and old @next_tick >= due
        and (old @has_drifted or placed.stamp != old @next_tick + old @slip) {
      @has_drifted and @skew == @lead
    } else {
      @slip == old @slip
        and placed == Placing { stamp: @next_tick + @slip, skew: @skew }
        and @has_drifted == (old @has_drifted and @next_tick <= due)
    }
  }

  placing = channel.place(moment, due + @slip, @skew)
  tick = placing.stamp - @slip
  lead = channel.position_of(moment) - i128(@next_tick + @slip) * whole_sample
  carries_on = @next_tick >= due and (lead - @lead).abs() < half_sample
  if carries_on and (@has_drifted or tick != @next_tick) {
    step = if lead >= half_sample { 1 } else if lead < -half_sample { -1 } else { 0 }
    @slip += step
    @skew = Int(lead) - step * whole_sample
    @has_drifted = true
  } else {
    if tick > due { @has_drifted = false }
    (@next_tick, @skew) = (tick, placing.skew)
  }

  @lead = Int(channel.position_of(moment) - i128(@next_tick + @slip) * whole_sample)
}

// From `tick` on, the stamps count from `stamp`.
data Mark { tick: Tick, stamp: Size }

// The time of each sample so far. There's a mark wherever the slip changed.
pub type Timeline { pub readonly channel: Channel, pub readonly marks: List<Mark> = [] }

pub fn Timeline.new(channel: Channel) -> Timeline { Timeline { channel } }

pub fn Timeline.rate(self) -> Rate { @channel.rate }

pub fn Timeline.stamp_of(self, tick: Tick) -> Stamp {
  mark = @marks.last_where(each => each.tick <= tick) else return tick
  mark.stamp + (tick - mark.tick)
}

pub fn Timeline.time_of(self, tick: Tick) -> Moment { @channel.time_of(@stamp_of(tick)) }

// Gives a new sample its stamp.
pub fn Timeline.add(edit self, tick: Tick, stamp: Size) {
  claim @channel == old @channel and @stamp_of(tick) == stamp
  claim every earlier in 0..tick { @stamp_of(earlier) == (old self).stamp_of(earlier) }

  if @stamp_of(tick) != stamp { @marks.push(Mark { tick, stamp }) }
}
