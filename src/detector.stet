// Picks out earthquakes by comparing recent shaking with the longer background.
//
// The sums are exact and cover fixed windows, so whether a moment is loud depends only on the 31
// seconds up to it, and not on where the recording or its last gap began.
part proofs/detector

import ./filter { Level, Motion }
import ./samples { Rate, Tick, Track, is_unbroken }

const recent_seconds = 1
pub const background_seconds = 30

// One station can't tell a quake's second wave from a second quake, so whatever shakes this soon
// after an onset is part of the same event.
const min_event_seconds = 10

// An event's wiggle is cut around its peak. It isn't cut at the onset, because a larger copy of
// the same event triggers sooner. That copy may even trigger on a wave that's too brief to set the
// smaller one off, so the peak is also looked for in the ten seconds before the onset.
pub const seconds_before_peak = 3
pub const seconds_after_peak = 5

// How many times the background's power the recent shaking has to exceed.
pub type TriggerRatio = Int where 2 <= it <= 1000

pub data Detection {
  onset: Tick,
  // The largest swing from `since` to `end` is at `peak`.
  since: Tick,
  peak: Tick,
  end: Tick,
  // The size of the swing at `peak`.
  height: Level,
  // This is empty until the whole of it has arrived.
  wiggle: List<Level> = [],
}

// The latest unbroken motion, with the energy in each of its two windows.
type Windows { levels: Deque<Level> = Deque(), recent: i128 = 0, background: i128 = 0 }

fn energy(level: Level) -> i128 { i128(level) * level }
fn full_size(rate: Rate) -> Size { (background_seconds + recent_seconds) * rate }

fn Windows.push(edit self, level: Level, rate: Rate) {
  @levels.push_back(level)
  @recent += energy(level)
  if @levels.size > recent_seconds * rate {
    aged = energy(@levels[@levels.size - 1 - recent_seconds * rate])
    @recent -= aged
    @background += aged
  }

  if @levels.size > full_size(rate) { @background -= energy(@levels.remove(0)) }
}

fn Windows.is_loud(self, rate: Rate, ratio: TriggerRatio) -> Bool {
  @levels.size == full_size(rate)
    and @recent * background_seconds > @background * recent_seconds * ratio
}

// Returns the levels of the ticks `first..end`, given that the latest is at `now`.
fn Windows.between(self, first: Int, end: Int, now: Tick) -> List<Level> {
  List.filled_by(end - first, i => @levels[@levels.size - 1 - (now - first) + i])
}

// Begins an event at `now`, with the largest swing since `first` as its peak so far.
fn Windows.begin_event(self, first: Int, now: Tick, rate: Rate) -> Detection {
  claim result.since == first
    and result.onset == now
    and result.end == now + 10 * rate
    and first <= result.peak <= now
  claim @levels[@levels.size - 1 - now + result.peak].abs() == result.height
  claim every tick in first..=now {
    @levels[@levels.size - 1 - now + tick].abs()
      <= result.height - if tick < result.peak { 1 } else { 0 }
  }

  levels = @between(first, now + 1, now)
  at = levels.find_min_by(level => -level.abs()) else panic("a window isn't empty")

  Detection {
    onset: now,
    since: first,
    peak: first + at,
    end: now + min_event_seconds * rate,
    height: levels[at].abs(),
  }
}

pub type Detector {
  pub readonly rate: Rate,
  trigger_ratio: TriggerRatio,
  windows: Windows = Windows {},
  pub readonly next_tick: Tick = 0,
  // The event that's under way. Its `end` moves on for as long as the shaking does.
  pub readonly current: Detection? = none,
  // Swings up to this tick are part of the event that was given last.
  taken_until: Int = 0,
  // The tick after the last event's end, whether or not it was given.
  quiet_since: Tick = 0,
  pub readonly arrived: ProofOnly<Track> = proof_only(SpecMap()),
  // The events that it has given.
  pub readonly given: ProofOnly<List<Detection>> = proof_only([]),
}
  // Nothing is missing from the background before an event, or from the event itself.
  claim every event in @given {
    is_unbroken(@arrived, event.onset + 1 - 31 * @rate, event.end)
  }
  claim if @current is some(event) {
    is_unbroken(@arrived, event.onset + 1 - 31 * @rate, @next_tick - 1)
  }

  // The windows hold the latest unbroken motion, and their sums are exact.
  claim every tick, _ in @arrived { tick < @next_tick }
  claim @windows.levels.size == full_size(@rate)
    or (@windows.levels.size < full_size(@rate)
      and not @arrived.has(@next_tick - @windows.levels.size - 1))
  claim @windows.recent
    == total_energy(@arrived, @next_tick - min(@windows.levels.size, @rate), @next_tick)
  claim @windows.background == total_energy(
    @arrived,
    @next_tick - @windows.levels.size,
    @next_tick - min(@windows.levels.size, @rate),
  )
  claim every tick in @next_tick - @windows.levels.size..@next_tick {
    @arrived.get(tick) == @windows.levels[tick - @next_tick + @windows.levels.size]
  }

  // Each event's wiggle is the motion around its largest swing.
  claim every event in @given {
    has_peak(event, @arrived, event.end, @rate) and has_wiggle(event, @arrived, @rate)
  }
  claim if @current is some(event) {
    has_peak(event, @arrived, @next_tick - 1, @rate)
      and event.onset < @next_tick <= event.end
      and @windows.levels.size == full_size(@rate)
      and (@next_tick <= event.peak + 5 * @rate or has_wiggle(event, @arrived, @rate))
  }

  claim @taken_until == 0
    or (@given.last() is some(event) and @taken_until == event.onset + 10 * @rate)

  // Every event lasts at least ten seconds, and is over before the next begins.
  claim every later, event in @given {
    event.onset + 10 * @rate <= event.end < @next_tick
      and every earlier in 0..later { @given[earlier].end < event.onset }
  }

  claim if @current is some(event) {
    event.end >= event.onset + 10 * @rate and every earlier in @given { earlier.end < event.onset }
  }

// Whether the second before `end` has more than `ratio` times the power of the 30 before it.
spec fn triggers(levels: Track, end: Int, rate: Int, ratio: Int) -> Bool {
  is_unbroken(levels, end - 31 * rate, end - 1)
    and 30 * total_energy(levels, end - rate, end)
      > ratio * total_energy(levels, end - 31 * rate, end - rate)
}

spec fn total_energy(levels: Track, first: Int, end: Int) -> Int {
  range_list(first, end).sum(tick => energy_at(levels, tick))
}

spec fn energy_at(levels: Track, tick: Int) -> Int {
  (levels.get(tick) else 0) * (levels.get(tick) else 0)
}

// Whether the event's peak is its largest swing up to `last`, and the earliest of those in a tie.
pub spec fn has_peak(event: Detection, levels: Track, last: Int, rate: Int) -> Bool {
  event.onset - 10 * rate <= event.since <= event.peak <= last
    and event.peak + 5 * rate <= event.end
    and levels.get(event.peak) is some(top)
    and top.abs() == event.height
    and every tick in event.since..=last {
      levels.get(tick) is some(level)
        and if tick < event.peak { level.abs() < event.height } else { level.abs() <= event.height }
    }
}

pub spec fn has_wiggle(event: Detection, levels: Track, rate: Int) -> Bool {
  event.wiggle.size == 8 * rate
    and every i, level in event.wiggle { levels.get(event.peak + 1 - 3 * rate + i) == level }
}

pub fn Detector.new(rate: Rate, trigger_ratio: TriggerRatio) -> Detector {
  Detector { rate, trigger_ratio }
}

// It can't trigger until it has heard a whole background without a gap.
pub fn Detector.is_settled(self) -> Bool { @windows.levels.size == full_size(@rate) }

// Returns the event that ends with this motion, if any.
pub fn Detector.push(edit self, motion: Motion) -> Detection? {
  proved require motion.tick >= @next_tick

  claim @next_tick == motion.tick + 1 and @rate == old @rate
  claim identical(@arrived, (old @arrived).with_entry(motion.tick, motion.level))
  claim @given == if result is some(event) { old @given + [event] } else { old @given }

  // An event lasts at least ten seconds, and isn't given until it's over.
  claim if result is some(event) { event.onset + 10 * @rate <= event.end == motion.tick }

  // With none under way, an event begins just when README.md says that it does.
  claim if old @current is none {
    (@current is not none) == triggers(@arrived, motion.tick + 1, @rate, @trigger_ratio)
  }

  // Only a gap drops an event, or a peak that was in the first ten seconds of the one before.
  claim if old @current is some(event) and @current is none and result is none {
    motion.tick != old @next_tick
      or (motion.tick == event.end
        and motion.level.abs() <= event.height
        and event.peak <= old @taken_until)
  }

  // The search for a peak goes back ten seconds from the onset, unless an event ended in that time.
  claim if old @current is none and @current is some(event) {
    event.onset == motion.tick and event.since <= max(event.onset - 10 * @rate, @quiet_since)
  }

  claim if old @current is some(event) and (result else @current) is some(same) {
    same.onset == event.onset and same.since == event.since
  }

  claim @quiet_since <= old @quiet_since
    or (old @current is not none and @current is none and @quiet_since == motion.tick + 1)

  // Nothing from before a gap is remembered after it.
  claim if motion.tick != old @next_tick {
    result is none
      and @current is none
      and @taken_until == 0
      and @quiet_since == 0
      and @windows.levels.size == 1
      and @windows.recent == motion.level * motion.level
      and @windows.background == 0
  }

  now = motion.tick
  @arrived = proof_only(@arrived.with_entry(now, motion.level))
  if now != @next_tick {
    @windows = Windows {}
    @current = none
    @taken_until = 0
    @quiet_since = 0
  }

  @next_tick = now + 1
  spec split = now - min(@windows.levels.size, @rate)
  proof energy_slides(old @arrived, motion, split, now)
  proof energy_slides(old @arrived, motion, now - @windows.levels.size, split)
  @windows.push(motion.level, @rate)
  spec size = @windows.levels.size
  prove size == full_size(@rate) or not @arrived.has(now - size)
  prove @windows.recent == total_energy(@arrived, now + 1 - min(size, @rate), now + 1)
  prove @windows.background == total_energy(@arrived, now + 1 - size, now + 1 - min(size, @rate))
  is_loud = @windows.is_loud(@rate, @trigger_ratio)
  prove is_loud == triggers(@arrived, now + 1, @rate, @trigger_ratio)
  if is_loud and @current is none {
    // The swing that set it off may be anywhere in the recent window, even in the last event.
    first = @quiet_since.clamp(now - min_event_seconds * @rate, now + 1 - recent_seconds * @rate)
    @current = @windows.begin_event(first, now, @rate)
  }

  edit event = @current else return none
  is_peak = motion.level.abs() > event.height
  if is_peak { (event.peak, event.height) = (now, motion.level.abs()) }

  if is_loud or is_peak { event.end = max(event.end, now + seconds_after_peak * @rate) }
  last = event.peak + seconds_after_peak * @rate
  if now == max(last, event.onset) {
    event.wiggle = @windows.between(event.peak + 1 - seconds_before_peak * @rate, last + 1, now)
  }

  if now != event.end { return none }
  @quiet_since = now + 1

  // A weak wave can take most of a second to trigger, and by then its own event may have ended.
  if event.peak <= @taken_until {
    @current = none
    return none
  }

  @taken_until = event.onset + min_event_seconds * @rate
  @given = proof_only(@given + [event])
  @current.take()
}
