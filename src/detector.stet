// Picks out earthquakes by comparing recent shaking with the longer background.
//
// The sums are exact and cover fixed windows, so whether a moment is loud depends only on the 31
// seconds up to it, and not on where the recording or its last gap began.
part proofs/detector

import ./filter { Level, Motion }
import ./samples { Rate, Tick, Track, is_unbroken }

const recent_seconds = 1
pub const background_seconds = 30

// One station can't tell a quake's second wave from a second quake, so whatever shakes this near
// an event's largest swing is part of it. That's ten seconds, and time for a wave that begins then
// to rise. With the samples that the filter reads on each side, it comes to eleven.
//
// Nothing is counted from the onset, because a larger copy of the same event triggers sooner.
pub fn reach(rate: Rate) -> Size { 11 * rate - rate / 4 }

// How many times the background's power the recent shaking has to exceed.
pub type TriggerRatio = Int where 2 <= it <= 1000

pub data Detection {
  onset: Tick,
  // The search for its largest swing began at `since`, and led to `peak`.
  since: Tick,
  peak: Tick,
  end: Tick,
  // The size of the swing at `peak`.
  height: Level,
  // All the motion within reach of `peak`. This is empty until the event has ended.
  levels: List<Level> = [],
}

// The latest unbroken motion, with the energy in each of its two windows.
type Windows { levels: Deque<Level> = Deque(), recent: i128 = 0, background: i128 = 0 }

fn energy(level: Level) -> i128 { i128(level) * level }
fn full_size(rate: Rate) -> Size { (background_seconds + recent_seconds) * rate }

fn Windows.push(edit self, level: Level, rate: Rate) {
  @levels.push_back(level)
  @recent += energy(level)
  if @levels.size > recent_seconds * rate {
    aged = energy(@levels[@levels.size - 1 - recent_seconds * rate])
    @recent -= aged
    @background += aged
  }

  if @levels.size > full_size(rate) { @background -= energy(@levels.remove(0)) }
}

fn Windows.is_loud(self, rate: Rate, ratio: TriggerRatio) -> Bool {
  @levels.size == full_size(rate)
    and @recent * background_seconds > @background * recent_seconds * ratio
}

// Returns the levels of the ticks `first..end`, given that the latest is at `now`.
fn Windows.between(self, first: Int, end: Int, now: Tick) -> List<Level> {
  List.filled_by(end - first, i => @levels[@levels.size - 1 - (now - first) + i])
}

// Whether the windows have the levels of the ticks up to `now`.
spec fn Windows.are_from(self, track: Track, now: Int) -> Bool {
  every tick in now + 1 - @levels.size..=now {
    track.get(tick) == @levels[@levels.size - 1 - now + tick]
  }
}

// Returns the tick and the height of the largest swing since `first`.
fn Windows.largest(self, first: Int, now: Tick, track: ProofOnly<Track>) -> (Tick, Level) {
  proved require @are_from(track, now)

  claim is_largest(track, result.0, first, now) and result.1 == height_at(track, result.0)

  levels = @between(first, now + 1, now)
  at = levels.find_min_by(level => -level.abs()) else panic("a window isn't empty")
  (first + at, levels[at].abs())
}

pub type Detector {
  pub readonly rate: Rate,
  pub readonly trigger_ratio: TriggerRatio,
  windows: Windows = Windows {},
  pub readonly next_tick: Tick = 0,
  // The event that's under way. Its `peak` and its `end` move on with each larger swing.
  pub readonly current: Detection? = none,
  // Swings up to this tick are part of the event that was given last.
  taken_until: Int = 0,
  pub readonly arrived: ProofOnly<Track> = proof_only(SpecMap()),
  // The events that it has given.
  pub readonly given: ProofOnly<List<Detection>> = proof_only([]),
}
  // Nothing is missing from the background before an event, or from the event itself.
  claim every event in @given {
    is_unbroken(@arrived, event.onset + 1 - 31 * @rate, event.end)
  }
  claim if @current is some(event) {
    is_unbroken(@arrived, event.onset + 1 - 31 * @rate, @next_tick - 1)
  }

  // The windows hold the latest unbroken motion, and their sums are exact.
  claim every tick, _ in @arrived { 0 <= tick < @next_tick }
  claim @windows.levels.size == full_size(@rate)
    or (@windows.levels.size < full_size(@rate)
      and not @arrived.has(@next_tick - @windows.levels.size - 1))
  claim @windows.recent
    == total_energy(@arrived, @next_tick - min(@windows.levels.size, @rate), @next_tick)
  claim @windows.background == total_energy(
    @arrived,
    @next_tick - @windows.levels.size,
    @next_tick - min(@windows.levels.size, @rate),
  )
  claim @windows.are_from(@arrived, @next_tick - 1)

  // It has given an event for each peak that `is_event` describes, and no others.
  claim every event in @given {
    is_event(event, @arrived, @rate, @trigger_ratio) and is_cut_from(event, @arrived, @rate)
  }
  claim has_every_event(@given, @arrived, @rate, @trigger_ratio)

  claim if @current is some(event) {
    is_under_way(event, @arrived, @next_tick - 1, @rate, @trigger_ratio)
      and @next_tick <= event.end
      and event.since + reach(@rate) > @taken_until
      and @windows.levels.size == full_size(@rate)
  }

  claim are_closed(@arrived, @current?.onset else @next_tick, @next_tick - 1, @rate, @trigger_ratio)

  claim @taken_until == (@given.last().map(event => event.peak + reach(@rate)) else 0)

  // Every event is over before the next begins, and their peaks are out of each other's reach.
  claim every later, event in @given {
    event.end < @next_tick and every earlier in 0..later {
      @given[earlier].end < event.onset and @given[earlier].peak + reach(@rate) < event.peak
    }
  }

  claim if @current is some(event) {
    every earlier in @given { earlier.end < event.onset }
  }

// Whether these levels have an event with this onset, search and peak. Only the onset has to do
// with how large they are.
pub spec fn is_event(event: Detection, levels: Track, rate: Rate, ratio: Int) -> Bool {
  is_set_off(event, levels, rate, ratio)
    and event.since <= event.peak
    and are_outdone(levels, event.since, event.peak, rate)
    and is_largest(levels, event.peak, event.peak - reach(rate), event.peak + reach(rate))
    and is_unbroken(levels, event.onset, event.peak + reach(rate))
}

spec fn has_every_event(given: [Detection], levels: Track, rate: Rate, ratio: Int) -> Bool {
  every event: Detection {
    if is_event(event, levels, rate, ratio) { is_given(event, given) }
  }
}

// Several onsets may lead to one peak, and its event has the earliest.
spec fn is_given(event: Detection, given: [Detection]) -> Bool {
  any found in given { found.peak == event.peak and found.onset <= event.onset }
}

// Whether the onset is loud, and the search begins within reach of that second's largest swing.
pub spec fn is_set_off(event: Detection, levels: Track, rate: Rate, ratio: Int) -> Bool {
  triggers(levels, event.onset + 1, rate, ratio)
    and is_largest(levels, event.since + reach(rate), event.onset + 1 - rate, event.onset)
}

// Whether each swing in `first..end` is followed by a larger one within its reach.
pub spec fn are_outdone(levels: Track, first: Int, end: Int, rate: Rate) -> Bool {
  every tick in first..end { is_outdone(levels, tick, rate) }
}

pub spec fn is_outdone(levels: Track, tick: Int, rate: Rate) -> Bool {
  any later in tick..=tick + reach(rate) { height_at(levels, later) > height_at(levels, tick) }
}

// Whether the largest swing in `first..=last` is at `peak`, which is the earliest in a tie.
pub spec fn is_largest(levels: Track, peak: Int, first: Int, last: Int) -> Bool {
  first <= peak <= last and every tick in first..=last {
    height_at(levels, tick) <= height_at(levels, peak) - if tick < peak { 1 } else { 0 }
  }
}

pub spec fn height_at(levels: Track, tick: Int) -> Int { (levels.get(tick) else 0).abs() }

// Whether the second before `end` has more than `ratio` times the power of the 30 before it.
pub spec fn triggers(levels: Track, end: Int, rate: Int, ratio: Int) -> Bool {
  is_unbroken(levels, end - 31 * rate, end - 1)
    and 30 * total_energy(levels, end - rate, end)
      > ratio * total_energy(levels, end - 31 * rate, end - rate)
}

pub spec fn total_energy(levels: Track, first: Int, end: Int) -> Int {
  range_list(first, end).sum(tick => energy_at(levels, tick))
}

spec fn energy_at(levels: Track, tick: Int) -> Int {
  (levels.get(tick) else 0) * (levels.get(tick) else 0)
}

// Whether the event's other fields are as its onset and its peak make them.
pub spec fn is_cut_from(event: Detection, levels: Track, rate: Rate) -> Bool {
  event.end == max(event.peak + reach(rate), event.onset)
    and event.height == height_at(levels, event.peak)
    and event.levels.size == 2 * reach(rate) + 1
    and every i, level in event.levels { levels.get(event.peak - reach(rate) + i) == level }
}

pub fn Detector.new(rate: Rate, trigger_ratio: TriggerRatio) -> Detector {
  Detector { rate, trigger_ratio }
}

// It can't trigger until it has heard a whole background without a gap.
pub fn Detector.is_settled(self) -> Bool { @windows.levels.size == full_size(@rate) }

// Returns the event that ends with this motion, if any.
pub fn Detector.push(edit self, motion: Motion) -> Detection? {
  proved require motion.tick >= @next_tick

  claim @next_tick == motion.tick + 1 and @rate == old @rate
  claim identical(@arrived, (old @arrived).with_entry(motion.tick, motion.level))
  claim @given == if result is some(event) { old @given + [event] } else { old @given }

  // An event is given as soon as it's over.
  claim if result is some(event) { event.end == motion.tick }

  // An event keeps its onset.
  claim if (result else @current) is some(event) {
    event.onset == ((old @current)?.onset else motion.tick)
  }

  // Nothing from before a gap has a say after it.
  claim if motion.tick != old @next_tick {
    result is none
      and @current is none
      and @taken_until < motion.tick
      and @windows.levels.size == 1
      and @windows.recent == motion.level * motion.level
      and @windows.background == 0
  }

  now = motion.tick
  @arrived = proof_only(@arrived.with_entry(now, motion.level))
  if now != @next_tick {
    @windows = Windows {}
    @current = none
  }

  @next_tick = now + 1
  spec split = now - min(@windows.levels.size, @rate)
  proof energy_slides(old @arrived, motion, split, now)
  proof energy_slides(old @arrived, motion, now - @windows.levels.size, split)
  @windows.push(motion.level, @rate)
  spec size = @windows.levels.size
  prove size == full_size(@rate) or not @arrived.has(now - size)
  prove @windows.recent == total_energy(@arrived, now + 1 - min(size, @rate), now + 1)
  prove @windows.background == total_energy(@arrived, now + 1 - size, now + 1 - min(size, @rate))
  prove @windows.are_from(@arrived, now)
  is_loud = @windows.is_loud(@rate, @trigger_ratio)
  prove is_loud == triggers(@arrived, now + 1, @rate, @trigger_ratio)
  proof past_events_are_kept(old @arrived, motion, @given, @rate, @trigger_ratio)
  proof searches_stay_closed(old @arrived, motion, @current?.onset else now, @rate, @trigger_ratio)
  if is_loud and @current is none {
    // A weak wave can take most of a second to trigger, and by then its own event may have ended.
    (swing, _) = @windows.largest(now + 1 - recent_seconds * @rate, now, @arrived)
    if swing <= @taken_until {
      proof tail_leads_back(@arrived, @given[@given.size - 1], swing, now, @rate, @trigger_ratio)
      return none
    }

    // A taller wave before that swing may have been too brief to trigger.
    since = swing - reach(@rate)
    (peak, height) = @windows.largest(since, now, @arrived)
    @current = Detection { onset: now, since, peak, end: max(peak + reach(@rate), now), height }
  }

  edit event = @current else return none
  if motion.level.abs() > event.height {
    (event.peak, event.end, event.height) = (now, now + reach(@rate), motion.level.abs())
  }

  proof if old @current is some(earlier) {
    search_goes_on(old @arrived, motion, earlier, event, @rate, @trigger_ratio)
  }

  proof searches_meet(@arrived, event, now, @rate, @trigger_ratio)
  if now != event.end { return none }

  // If a swing before the search began is as tall and within reach, this is only its tail.
  if @windows.largest(event.peak - reach(@rate), now, @arrived).0 != event.peak {
    @current = none
    return none
  }

  event.levels = @windows.between(event.peak - reach(@rate), event.peak + reach(@rate) + 1, now)
  @taken_until = event.peak + reach(@rate)
  @given = proof_only(@given + [event])
  @current.take()
}
