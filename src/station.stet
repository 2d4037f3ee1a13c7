// Takes the bytes of a sample file through the reader, the check for fills, the filter and the
// detector, to the paper and the findings. The tape keeps some of them unfiltered.
part proofs/size

import ./bands { Band, Weight }
import ./detector {
  Detection, Detector, TriggerRatio, are_outdone, height_at, is_event, is_largest, is_outdone,
  reach, total_energy,
}
import ./fills { Fills, Run }
import ./filter { Filter, level_at, total, weighted }
import ./findings { Findings, is_listed_as }
import ./paper { Paper }
import ./samples {
  Channel, Rate, Reading, Sample, Stamp, Tick, Track, end_of_time, is_unbroken, time_keeps_order,
}
import ./shape { Likeness }
import ./slist { Reader }
import ./tape { Clips, Tape }
import ./timing { Timeline }

pub data Settings { trigger_ratio: TriggerRatio, min_likeness: Likeness, band: Band? = none }

// The stages that can't be made until a header has given the rate.
type Stages { timeline: Timeline, fills: Fills, filter: Filter, detector: Detector, tape: Tape }
  claim @fills.rate == @timeline.rate()
    and @filter.rate == @timeline.rate()
    and @detector.rate == @timeline.rate()

  // Each stage has had all that the one before it gave, and nothing else.
  claim identical(@filter.arrived, @fills.kept) and identical(@detector.arrived, @filter.given)

  // No stage is ahead of the one that feeds it, so each gets its input in order of time.
  claim @filter.next_tick <= @fills.run.first
  claim @detector.next_tick <= max(@filter.next_tick - @timeline.rate() / 4, 0)

  // However the clock drifts, no sample is dated before an earlier one.
  claim every later, _ in @fills.arrived {
    every earlier, _ in @fills.arrived {
      if earlier < later { @timeline.stamp_of(earlier) <= @timeline.stamp_of(later) }
    }
  }

fn Stages.new(channel: Channel, settings: Settings) -> Stages {
  Stages {
    timeline: Timeline.new(channel),
    fills: Fills.new(channel.rate),
    filter: Filter.new(channel.rate, bands.in_use(settings.band, channel.rate)),
    detector: Detector.new(channel.rate, settings.trigger_ratio),
    tape: Tape.new(channel.rate),
  }
}

fn Stages.push(edit self, reading: Reading, edit paper: Paper, edit findings: Findings) {
  proved require reading.sample.tick >= @fills.run.end and lists_all(findings, @detector, @timeline)
  proved require @is_dated_by(reading.stamp)

  claim @is_dated_by(reading.stamp) and @timeline.stamp_of(reading.sample.tick) == reading.stamp
  claim @fills.run.end == reading.sample.tick + 1 and lists_all(findings, @detector, @timeline)
  claim @timeline.channel == old @timeline.channel
  claim identical(
    @fills.arrived,
    (old @fills.arrived).with_entry(reading.sample.tick, reading.sample.value),
  )

  sample = reading.sample
  @timeline.add(sample.tick, reading.stamp)

  // A band draws nothing for its first five seconds, and a gap in those still has to be marked.
  is_after_gap = @filter.weights is not none and 0 < @fills.run.end < sample.tick
  if @fills.push(sample) is some(run) {
    for tick in run.first..run.end {
      invariant identical(
        @filter.arrived,
        fills.with_run(old @fills.kept, run.first, tick, run.value),
      )

      @tape.push(Sample { tick, value: run.value })
      motion = @filter.push(Sample { tick, value: run.value }) else continue
      paper.draw(@timeline.time_of(motion.tick), filter.to_counts(motion.level, @filter.gain()))
      ended = @detector.push(motion)
      if (ended?.onset else @detector.current?.onset) == motion.tick {
        @tape.begin_event(motion.tick)
      }

      if ended is some(detection) {
        findings.add(detection, @timeline, @filter.gain())
        @tape.end_event(detection)
      }
    }
  }

  if paper.is_blank() and (is_after_gap or @fills.is_in_fill()) {
    paper.begin_with_gap(@timeline.time_of(sample.tick))
  }
}

spec fn Stages.is_dated_by(self, stamp: Stamp) -> Bool {
  every tick, _ in @fills.arrived { @timeline.stamp_of(tick) <= stamp }
}

// Whether the findings have just the events that the detector has given.
spec fn lists_all(findings: Findings, source: Detector, timeline: Timeline) -> Bool {
  findings.events.size == source.given.size
    and every i, event in findings.events { is_listed_as(source.given[i], timeline, event) }
}

pub type Station {
  pub readonly settings: Settings,
  pub readonly reader: Reader = Reader.new(),
  stages: Stages? = none,
  pub readonly paper: Paper = Paper.new(),
  pub readonly findings: Findings,
}
  claim if @stages is some(stages) {
    @reader.channel == stages.timeline.channel
      and filter_for(@settings.band, stages.timeline.rate()) is some(fresh)
      and identical(stages.filter.weights, fresh.weights)
      and stages.fills.run.end <= @reader.free_tick
      and identical(stages.fills.arrived, @reader.given)
      and lists_all(@findings, stages.detector, stages.timeline)
  } else {
    @findings.events.is_empty() and identical(@reader.given, SpecMap())
  }

  claim if @stages is some(stages) { stages.is_dated_by(@reader.free_stamp()) }

// Only proofs call this, and to them it's none if it would panic.
fn filter_for(band: Band?, rate: Rate) -> Filter? { Filter.new(rate, bands.in_use(band, rate)) }

pub fn Station.new(settings: Settings) -> Station {
  Station { settings, findings: Findings.new(settings.min_likeness) }
}

pub type Activity = settling | listening | shaking

// What the detector was doing at the latest sample.
pub fn Station.activity(self) -> Activity {
  stages = @stages else return :settling
  if not stages.fills.is_unbroken() or not stages.detector.is_settled() { return :settling }
  if stages.detector.current is none { :listening } else { :shaking }
}

// The latest eight seconds, unfiltered, or none if a gap or the file's start leaves too few.
pub fn Station.latest_ground(self) -> List<i32>? {
  stages = try @stages
  if stages.fills.is_unbroken() { stages.tape.latest() } else { none }
}

pub fn Station.clips_of(self, event: Size) -> Clips {
  stages = @stages else panic("an event comes after a sample")
  stages.tape.events[event]
}

// Reads the next bytes of the file, which may end anywhere.
pub fn Station.read(edit self, bytes: [u8]) {
  claim replayed(old self, bytes) is some(station) and identical(station, self)

  for at, byte in bytes {
    invariant replayed(old self, bytes[..at]) is some(station) and identical(station, self)

    @read_byte(byte)
  }
}

fn Station.read_byte(edit self, byte: u8) {
  reading = @reader.push(byte) else return
  if @stages is none {
    channel = @reader.channel else panic("a sample comes after a header")
    @stages = Stages.new(channel, @settings)
  }

  edit stages = @stages else panic("they were just made")
  stages.push(reading, edit @paper, edit @findings)
}

// Whatever the file holds, each listed event lasts at least ten seconds from its largest
// swing. The next begins after it has ended, and has its largest swing over ten seconds later.
pub proof fn events_are_ten_seconds_apart(station: Station, earlier: Size, later: Size) {
  spec events = station.findings.events

  require earlier <= later < events.size and events[later].end < end_of_time

  // That's counted in samples.
  claim station.stages is some(stages)
    and lists_all(station.findings, stages.detector, stages.timeline)
    and are_apart(stages.detector.given, earlier, later, stages.timeline.rate())

  // No drift puts their times out of order, and without one it's so by the clock too.
  claim if earlier < later { events[later].onset >= events[earlier].end }
  claim if station.stages is some(stages) and stages.timeline.marks.is_empty() {
    events[later].end - events[later].peak >= 10s
      and if earlier < later {
        events[later].onset > events[earlier].end
          and events[later].peak - events[earlier].peak > 10s
      }
  }

  if station.stages is some(stages) {
    (first, second) = (stages.detector.given[earlier], stages.detector.given[later])
    ticks_keep_order(stages, second.peak, second.end)
    if earlier < later {
      ticks_keep_order(stages, second.onset, second.end)
      ticks_keep_order(stages, first.end, second.onset)
      ticks_keep_order(stages, first.peak, second.peak)
    }
  }
}

spec fn are_apart(events: [Detection], earlier: Size, later: Size, rate: Rate) -> Bool {
  earlier <= later < events.size
    and events[later].end - events[later].peak >= 10 * rate
    and if earlier < later {
      events[later].onset > events[earlier].end
        and events[later].peak - events[earlier].peak > 10 * rate
    }
}

proof fn ticks_keep_order(stages: Stages, earlier: Tick, later: Tick) {
  spec timeline = stages.timeline
  spec wait = timeline.time_of(later) - timeline.time_of(earlier)

  require stages.detector.arrived.has(earlier) and stages.detector.arrived.has(later)
  require earlier <= later and timeline.time_of(later) < end_of_time

  claim wait >= 0s
  claim if timeline.marks.is_empty() {
    (earlier == later or wait > 0s)
      and (later - earlier < 10 * timeline.rate() or wait >= 10s)
      and (later - earlier <= 10 * timeline.rate() or wait > 10s)
  }

  prove stages.fills.arrived.has(earlier) and stages.fills.arrived.has(later)
  (first, last) = (timeline.stamp_of(earlier), timeline.stamp_of(later))
  if first < last { time_keeps_order(timeline.channel, first, last) }
}

// Whatever the file holds, a listed event has no gap in it or in the 31 seconds before it. Each
// tick there has a sample that was read from the file, and isn't part of a fill.
pub proof fn no_event_touches_a_gap(station: Station, number: Size) {
  require number < station.findings.events.size

  claim station.stages is some(stages)
    and stages.detector.given.get(number) is some(event)
    and is_listed_as(event, stages.timeline, station.findings.events[number])
    and every tick in event.onset + 1 - 31 * stages.timeline.rate() - stages.filter.behind()
        ..=event.end + stages.timeline.rate() / 4 {
          is_ground(station.reader.given, stages.fills, tick)
        }

  // The filter read each of those ticks for some motion that the event needed.
  if station.stages is some(stages) {
    (event, rate) = (stages.detector.given[number], stages.timeline.rate())
    prove every tick in event.onset + 1 - 31 * rate - stages.filter.behind()
        ..=event.end + rate / 4 {
      is_ground(station.reader.given, stages.fills, tick)
    } by {
      prove stages.filter.given.has(min(max(tick, event.onset + 1 - 31 * rate), event.end))
      kept_sample_is_ground(stages.fills, tick)
    }
  }
}

spec fn is_ground(samples: Track, check: Fills, tick: Int) -> Bool {
  samples.has(tick) and every run: Run {
    if fills.is_run(samples, run) and run.first <= tick < run.end {
      not fills.is_fill(run, check.kept, check.rate)
    }
  }
}

proof fn kept_sample_is_ground(check: Fills, tick: Int) {
  require check.kept.has(tick)

  claim is_ground(check.arrived, check, tick)
}

// Multiplying by `up / down`, about any middle, such as the sensor's offset. It begins as far
// before the tick `first` as the filter reads, so that's the first motion that it scales exactly.
pub data Scale { up: Int, down: Int, offset: Int, first: Int }

spec fn is_scaled(small: Track, large: Track, first: Int, last: Int, scale: Scale) -> Bool {
  scale.up > 0 and scale.down > 0 and every tick in first..=last {
    (large.get(tick) else 0) * scale.down == (small.get(tick) else 0) * scale.up + scale.offset
  }
}

// Whether the large station has a scaled copy of this event of the small one's. Nothing is asked of
// the events that it lists, or of when it triggers.
spec fn has_larger_copy(small: Stages, large: Stages, event: Detection, scale: Scale) -> Bool {
  rate = small.timeline.rate()
  (background, recent) = (event.onset + 1 - 31 * rate, event.onset + 1 - rate)
  large.timeline.rate() == rate
    and large.detector.trigger_ratio == small.detector.trigger_ratio
    // It takes in the event's samples, as README.md gives them.
    and background <= scale.first <= min(event.peak - 11 * rate + rate / 4, recent)
    and is_scaled(
      small.fills.arrived,
      large.fills.arrived,
      scale.first - small.filter.behind(),
      event.end + rate / 4,
      scale,
    )
    // No tall step just before that takes its onset. This asks nothing if it began far enough back.
    and are_outdone(large.filter.given, event.since, scale.first, rate)
    // It has no gap, and its background has grown no more than the event has.
    and is_unbroken(large.filter.given, background, event.end)
    and total_energy(large.filter.given, background, recent) * (scale.down * scale.down)
      <= total_energy(small.filter.given, background, recent) * (scale.up * scale.up)
}

spec fn is_larger_copy(small: Station, large: Station, number: Int, scale: Scale) -> Bool {
  small.stages is some(a)
    and large.stages is some(b)
    and large.settings.band == small.settings.band
    and a.detector.given.get(number) is some(event)
    and has_larger_copy(a, b, event, scale)
}

// The tick of each listed event's largest swing.
spec fn peaks(station: Station) -> [Int] {
  stages = station.stages else return []
  stages.detector.given.map(event => event.peak)
}

// A larger copy of an event is listed too, with the same largest swing and the same shape.
pub proof fn larger_copy_is_listed(small: Station, large: Station, number: Size, scale: Scale) {
  require is_larger_copy(small, large, number, scale)

  claim peaks(large).has(peaks(small)[number])
  claim every place, peak in peaks(large) {
    if peak == peaks(small)[number] {
      identical(large.findings.events[place].shape, small.findings.events[number].shape)
    }
  } by {
    same_peak_has_the_same_shape(small, large, number, place, scale)
  }

  if small.stages is some(a) and large.stages is some(b) {
    (event, ratio) = (a.detector.given[number], a.detector.trigger_ratio)
    motion_keeps_scale(a, b, event, scale)
    copy_is_an_event(a.detector.arrived, b.detector.arrived, event, a.timeline.rate(), ratio, scale)
  }
}

// If each event in a file is multiplied by a factor of its own, and no new event comes of that,
// the families are the same.
pub proof fn size_never_changes_the_families(small: Station, large: Station, scales: [Scale]) {
  require small.findings.families.min_likeness == large.findings.families.min_likeness
  require small.findings.events.size == scales.size and large.findings.events.size == scales.size
  require every number, scale in scales { is_larger_copy(small, large, number, scale) }

  claim large.findings.families == small.findings.families

  prove every number, peak in peaks(small) { peaks(large).has(peak) } by {
    larger_copy_is_listed(small, large, number, scales[number])
  }

  same_ticks(peaks(small), peaks(large))
  prove every number, scale in scales {
    identical(large.findings.events[number].shape, small.findings.events[number].shape)
  } by {
    same_peak_has_the_same_shape(small, large, number, number, scale)
  }
}

// Only proofs call this, and to them it's none if reading the byte would panic.
fn after_byte(station: Station, byte: u8) -> Station? {
  var next = copy station
  next.read_byte(byte)
  next
}

pub spec fn replayed(station: Station, bytes: [u8]) -> Station? {
  last = bytes.last() else return station
  after_byte(try replayed(station, bytes[..bytes.size - 1]), last)
}

proof fn replays_join(station: Station, first: [u8], second: [u8]) {
  claim if replayed(station, first) is some(halfway) {
    identical(replayed(halfway, second), replayed(station, first + second))
  }

  if second.size > 0 { replays_join(station, first, second[..second.size - 1]) }
}

// Reading bytes in two pieces leaves a station exactly as reading them whole does. Since that holds
// for any station, it holds for any number of pieces.
pub fn is_same_when_divided(station: Station, bytes: [u8], cut: Size) -> ProofOnly<Bool> {
  require cut <= bytes.size

  claim result

  var whole = copy station, divided = copy station
  whole.read(bytes)
  divided.read(bytes[..cut])
  divided.read(bytes[cut..])
  proof replays_join(station, bytes[..cut], bytes[cut..])
  proof_only(identical(whole, divided))
}
