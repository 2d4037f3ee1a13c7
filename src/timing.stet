// Places each block in time, by a recorder's clock that may jitter or drift.
//
// A tick counts samples, so that the ticks of unbroken ground follow each other. A stamp is a time
// by the headers, counted in the same way. A block's slip is its stamps less its ticks, and its
// lead is how far its header's time is after its first stamp.
//
// Here are some blocks of 100 samples, with their headers' times in samples.
//
//     time    join      first tick  slip  lead
//       0.0   in_step     0         0      0.0   The first header is the anchor.
//     100.3   in_step   100         0      0.3   Counted from the anchor, it rounds to 100.
//     200.6   drifting  200         1     -0.4   That would give 201, but it's 0.3 from the end.
//     300.9   drifting  300         1     -0.1   Now each is counted from the one before it.
//     451.2   late      450         1      0.2   It leaves a gap, and is the new anchor.
//     541.1   in_step   540         1      0.1   It goes back over ten samples, which are skipped.
import ./samples { Channel, Rate, Stamp, Tick }

// Headers' times and leads are in millionths of a sample, which is exact.
const whole_sample = 1_000_000
const half_sample = 500_000

type Lead = Int where -2 * whole_sample <= it <= 2 * whole_sample

// Where the latest good header put its block, and how far that has got.
pub type Timing {
  // This is negative while a block is before the origin.
  pub readonly next_tick: Int = 0,
  pub readonly slip: Int = 0,
  lead: Lead = 0,
  // A recorder that restarts is out of step with the origin. If each of its headers were rounded
  // alone, the least jitter could round them different ways and leave a gap after every block. So
  // they're counted from an anchor, which is the last header that was late or drifting.
  anchor_lead: Lead = 0,
  // Once the clock drifts, the anchor has to move with each block. An older one could hide a gap
  // that's as long as the drift.
  is_drifting: Bool = false,
}
  claim -1_500_000 <= @anchor_lead < 500_000 and @lead < 1_000_000

pub fn Timing.new() -> Timing { Timing {} }

// Returns the tick of the block's next word.
pub fn Timing.take_tick(edit self) -> Int {
  claim result == old @next_tick and self == Timing { ..old self, next_tick: result + 1 }

  @next_tick += 1
  @next_tick - 1
}

// How a block joins those before it.
type Join =
  | drifting      // It carries straight on, and the slip takes up the difference.
  | in_step(Int)  // Counted from the anchor, it begins at this tick, which leaves no gap.
  | late(Int)     // It begins at this tick, after an outage.

// Decides where a block goes, when the next sample is due at `due`. `time` is its header's, less
// the slip, so that it can be compared with ticks.
fn Timing.join_at(self, time: i128, due: Tick) -> Join {
  counted = nearest_tick(time - @anchor_lead)
  is_late = counted > due
  tick = if is_late { tick_after_outage(time, due) } else { counted }

  end = i128(@next_tick) * whole_sample + @lead
  carries_on = @next_tick >= due and (time - end).abs() < half_sample
  if carries_on and (@is_drifting or tick != @next_tick) {
    :drifting
  } else if is_late {
    :late(tick)
  } else {
    :in_step(tick)
  }
}

fn nearest_tick(time: i128) -> Int { Int((time + half_sample).floor_div(whole_sample)) }

// A late block is placed by its own time, but rounding that mustn't close its gap.
fn tick_after_outage(time: i128, due: Tick) -> Int {
  nearest = nearest_tick(time)
  if nearest > due { nearest } else { nearest + 1 }
}

// Begins a block whose header has this time, when the next sample is due at `due`.
pub fn Timing.start_block(edit self, channel: Channel, moment: Moment, due: Tick) {
  spec position = (moment - channel.origin).micros() * channel.rate
  spec past_due = position - (due + old @slip) * 1_000_000
  spec lateness = past_due - old @anchor_lead
  spec carries_on = old @next_tick >= due and (position - (old self).end()).abs() < 500_000
  spec follows_drift =
    carries_on and (old @is_drifting or counted_tick(past_due, lateness, due) != old @next_tick)

  // A block that's less than half a sample from the end of the one before carries straight on,
  // unless that one ended in the past.
  claim if carries_on { @next_tick == old @next_tick }

  // However far the drift adds up, the stamps stay within two samples of the headers' times.
  claim @end() == position and (position - (@next_tick + @slip) * 1_000_000).abs() <= 2_000_000

  // A drift begins when counting from the anchor would misplace such a block, and ends at a gap.
  claim @is_drifting == (follows_drift or (old @is_drifting and @next_tick <= due))

  // Only a drift changes the slip, and only that or a late block moves the anchor.
  claim follows_drift or @slip == old @slip
  claim @anchor_lead == if follows_drift or lateness >= 500_000 { @lead } else { old @anchor_lead }

  // Any other block leaves no gap if it's on time to within half a sample, however others jittered.
  claim if not follows_drift and -500_000 <= lateness < 500_000 { @next_tick == due }
  claim if not follows_drift and lateness < -500_000 { @next_tick < due }

  // A late one does leave a gap, unless its time is over half a sample before `due`.
  claim if not follows_drift and lateness >= 500_000 and past_due >= -500_000 { @next_tick > due }
  claim if not follows_drift and past_due >= 1_000_000 { @next_tick > due }

  // After an outage, it's as near to its header's time as a stamp can be. One of three samples is
  // enough whatever the anchor, even if jitter makes it look half a sample shorter.
  claim if not follows_drift and (lateness >= 2_500_000 or past_due >= 1_000_000) {
    @lead.abs() <= 500_000
  }

  time = i128((moment - channel.origin).micros()) * channel.rate - i128(@slip) * whole_sample
  match @join_at(time, due) {
    :in_step(tick) => (@next_tick, @lead) = (tick, lead_over(tick, time))
    :late(tick) => {
      (@next_tick, @lead) = (tick, lead_over(tick, time))
      @anchor_lead = @lead
      if tick > due { @is_drifting = false }
    }
    :drifting => {
      lead = lead_over(@next_tick, time)
      step = if lead >= half_sample { 1 } else if lead < -half_sample { -1 } else { 0 }
      @slip += step
      @lead = lead - step * whole_sample
      @anchor_lead = @lead
      @is_drifting = true
    }
  }
}

fn lead_over(tick: Int, time: i128) -> Int { Int(time - i128(tick) * whole_sample) }

// The end of the block as timed by its own header.
spec fn Timing.end(self) -> Int { (@next_tick + @slip) * 1_000_000 + @lead }

// Where a block would go if no drift were followed, given how far its header is past `due`, by its
// own time and as counted from the anchor.
spec fn counted_tick(past_due: Int, lateness: Int, due: Int) -> Int {
  if lateness < 500_000 {
    due + (lateness + 500_000).floor_div(1_000_000)
  } else {
    due + (past_due + 500_000).floor_div(1_000_000) + if past_due < 500_000 { 1 } else { 0 }
  }
}

// From `tick` on, the stamps count from `stamp`. The limit leaves room for every later tick.
data Mark { tick: Tick, stamp: Stamp } where stamp - tick <= 1 << 56

// The time of each sample so far. There's a mark wherever the slip changed.
pub type Timeline { pub readonly channel: Channel, pub readonly marks: List<Mark> = [] }

pub fn Timeline.new(channel: Channel) -> Timeline { Timeline { channel } }

pub fn Timeline.rate(self) -> Rate { @channel.rate }

pub fn Timeline.stamp_of(self, tick: Tick) -> Stamp {
  mark = @marks.last_where(each => each.tick <= tick) else return tick
  mark.stamp + (tick - mark.tick)
}

pub fn Timeline.time_of(self, tick: Tick) -> Moment { @channel.time_of(@stamp_of(tick)) }

// Gives a new sample its stamp.
pub fn Timeline.add(edit self, tick: Tick, stamp: Stamp) {
  claim @channel == old @channel and @stamp_of(tick) == stamp
  claim every earlier in 0..tick { @stamp_of(earlier) == (old self).stamp_of(earlier) }

  if @stamp_of(tick) != stamp { @marks.push(Mark { tick, stamp }) }
}
