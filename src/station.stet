// Takes the bytes of a sample file through the reader, the check for fills, the filter and the
// detector, to the paper and the findings. The tape keeps some of them unfiltered.
part proofs/arrival, proofs/gaps, proofs/size, proofs/ten_seconds

import ./bands { Band }
import ./detector { Detector, TriggerRatio }
import ./fills { Fills }
import ./filter { Filter }
import ./findings { Findings, is_listed_as }
import ./paper { Paper }
import ./samples { Channel, Rate, Reading, Sample, Stamp, Tick }
import ./shape { Likeness }
import ./slist { Reader }
import ./tape { Clips, Tape }
import ./timing { Timeline }

pub data Settings { trigger_ratio: TriggerRatio, min_likeness: Likeness, band: Band? = none }

// The stages that can't be made until a header has given the rate.
type Stages { timeline: Timeline, fills: Fills, filter: Filter, detector: Detector, tape: Tape }
  claim @fills.rate == @timeline.rate()
    and @filter.rate == @timeline.rate()
    and @detector.rate == @timeline.rate()

  // Each stage has had all that the one before it gave, and nothing else.
  claim identical(@filter.arrived, @fills.kept) and identical(@detector.arrived, @filter.given)

  // No stage is ahead of the one that feeds it, so each gets its input in order of time.
  claim @filter.next_tick <= @fills.run.first
  claim @detector.next_tick <= max(@filter.next_tick - @timeline.rate() / 4, 0)

  // However the clock drifts, no sample is dated before an earlier one.
  claim every later, _ in @fills.arrived {
    every earlier, _ in @fills.arrived {
      if earlier < later { @timeline.stamp_of(earlier) <= @timeline.stamp_of(later) }
    }
  }

fn Stages.new(channel: Channel, settings: Settings) -> Stages {
  Stages {
    timeline: Timeline.new(channel),
    fills: Fills.new(channel.rate),
    filter: Filter.new(channel.rate, bands.in_use(settings.band, channel.rate)),
    detector: Detector.new(channel.rate, settings.trigger_ratio),
    tape: Tape.new(channel.rate),
  }
}

fn Stages.push(edit self, reading: Reading, edit paper: Paper, edit findings: Findings) {
  proved require reading.sample.tick >= @fills.run.end and lists_all(findings, @detector, @timeline)
  proved require @is_dated_by(reading.stamp)

  claim @is_dated_by(reading.stamp) and @timeline.stamp_of(reading.sample.tick) == reading.stamp
  claim @fills.run.end == reading.sample.tick + 1 and lists_all(findings, @detector, @timeline)
  claim @timeline.channel == old @timeline.channel
  claim identical(
    @fills.arrived,
    (old @fills.arrived).with_entry(reading.sample.tick, reading.sample.value),
  )

  @timeline.add(reading.sample.tick, reading.stamp)
  run = @fills.push(reading.sample) else return
  for tick in run.first..run.end {
    invariant identical(
      @filter.arrived,
      fills.with_run(old @fills.kept, run.first, tick, run.value),
    )

    sample = Sample { tick, value: run.value }
    @tape.push(sample)
    motion = @filter.push(sample) else continue
    paper.draw(@timeline.time_of(motion.tick), filter.to_counts(motion.level, @filter.gain()))
    ended = @detector.push(motion)
    @tape.cut_clips(motion.tick, @detector.current, ended)
    if ended is some(detection) { findings.add(detection, @timeline, @filter.gain()) }
  }
}

// The paper shows a gap between two things that it has drawn, so it has to be told of one that
// comes before them all. That's a fill, or with a band, any gap in the five seconds that it takes
// to draw. The latest sample was due at `due`, and came at `tick`.
fn Stages.mark_gap_at_start(self, due: Tick, tick: Tick, edit paper: Paper) {
  if not paper.is_blank() { return }
  is_after_gap = @filter.weights is not none and 0 < due < tick
  if is_after_gap or @fills.is_in_fill() { paper.begin_with_gap(@timeline.time_of(tick)) }
}

spec fn Stages.is_dated_by(self, stamp: Stamp) -> Bool {
  every tick, _ in @fills.arrived { @timeline.stamp_of(tick) <= stamp }
}

// Whether the findings have just the events that the detector has given.
spec fn lists_all(findings: Findings, source: Detector, timeline: Timeline) -> Bool {
  findings.events.size == source.given.size
    and every i, event in findings.events { is_listed_as(source.given[i], timeline, event) }
}

pub type Station {
  pub readonly settings: Settings,
  pub readonly reader: Reader = Reader.new(),
  stages: Stages? = none,
  pub readonly paper: Paper = Paper.new(),
  pub readonly findings: Findings,
}
  claim if @stages is some(stages) {
    @reader.channel == stages.timeline.channel
      and filter_for(@settings.band, stages.timeline.rate()) is some(fresh)
      and identical(stages.filter.weights, fresh.weights)
      and stages.fills.run.end <= @reader.free_tick
      and identical(stages.fills.arrived, @reader.given)
      and lists_all(@findings, stages.detector, stages.timeline)
  } else {
    @findings.events.is_empty() and identical(@reader.given, SpecMap())
  }

  claim if @stages is some(stages) { stages.is_dated_by(@reader.free_stamp()) }

// Only proofs call this, and to them it's none if it would panic.
fn filter_for(band: Band?, rate: Rate) -> Filter? { Filter.new(rate, bands.in_use(band, rate)) }

pub fn Station.new(settings: Settings) -> Station {
  Station { settings, findings: Findings.new(settings.min_likeness) }
}

pub type Activity = settling | listening | shaking

// What the detector was doing at the latest sample.
pub fn Station.activity(self) -> Activity {
  stages = @stages else return :settling
  if not stages.fills.is_unbroken() or not stages.detector.is_settled() { return :settling }
  if stages.detector.current is none { :listening } else { :shaking }
}

// The latest eight seconds, unfiltered, or none if a gap or the file's start leaves too few.
pub fn Station.latest_ground(self) -> List<i32>? {
  stages = try @stages
  if stages.fills.is_unbroken() { stages.tape.latest() } else { none }
}

pub fn Station.clips_of(self, event: Size) -> Clips {
  stages = @stages else panic("an event comes after a sample")
  stages.tape.events[event]
}

// Reads the next bytes of the file, which may end anywhere.
pub fn Station.read(edit self, bytes: [u8]) {
  claim replayed(old self, bytes) is some(station) and identical(station, self)

  for at, byte in bytes {
    invariant replayed(old self, bytes[..at]) is some(station) and identical(station, self)

    @read_byte(byte)
  }
}

fn Station.read_byte(edit self, byte: u8) {
  reading = @reader.push(byte) else return
  if @stages is none {
    channel = @reader.channel else panic("a sample comes after a header")
    @stages = Stages.new(channel, @settings)
  }

  edit stages = @stages else panic("they were just made")
  due = stages.fills.run.end
  stages.push(reading, edit @paper, edit @findings)
  stages.mark_gap_at_start(due, reading.sample.tick, edit @paper)
}
