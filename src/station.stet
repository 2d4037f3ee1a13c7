// Takes the bytes of a sample file through the reader, the check for fills, the filter and the
// detector, to the paper and the catalog. The tape keeps some of them unfiltered.
part proofs/size

import ./bands { Band, Weight }
import ./catalog { Catalog }
import ./detector {
  Detection, Detector, TriggerRatio, are_outdone, height_at, is_event, is_largest, is_outdone,
  reach, total_energy,
}
import ./fills { Fills, Run }
import ./filter { Filter, level_at, total, weighted }
import ./paper { Paper }
import ./samples { Channel, Rate, Sample, Track, end_of_time, is_unbroken, time_keeps_order }
import ./shape { Likeness }
import ./slist { Reader }
import ./tape { Clips, Tape }

pub data Settings { trigger_ratio: TriggerRatio, min_likeness: Likeness, band: Band? = none }

// The stages that can't be made until a header has given the rate.
type Stages { channel: Channel, fills: Fills, filter: Filter, detector: Detector, tape: Tape }
  claim @fills.rate == @channel.rate
    and @filter.rate == @channel.rate
    and @detector.rate == @channel.rate

  // Each stage has had all that the one before it gave, and nothing else.
  claim identical(@filter.arrived, @fills.kept) and identical(@detector.arrived, @filter.given)

  // No stage is ahead of the one that feeds it, so each gets its input in order of time.
  claim @filter.next_tick <= @fills.run.first
  claim @detector.next_tick <= max(@filter.next_tick - @channel.rate / 4, 0)

fn Stages.new(channel: Channel, settings: Settings) -> Stages {
  Stages {
    channel,
    fills: Fills.new(channel.rate),
    filter: Filter.new(channel.rate, bands.in_use(settings.band, channel.rate)),
    detector: Detector.new(channel.rate, settings.trigger_ratio),
    tape: Tape.new(channel.rate),
  }
}

fn Stages.push(edit self, sample: Sample, edit paper: Paper, edit events: Catalog) {
  proved require sample.tick >= @fills.run.end and lists_all(events, @detector, @channel)

  claim @fills.run.end == sample.tick + 1 and lists_all(events, @detector, @channel)
  claim @channel == old @channel
  claim identical(@fills.arrived, (old @fills.arrived).with_entry(sample.tick, sample.value))

  // A band draws nothing for its first five seconds, and a gap in those still has to be marked.
  is_after_gap = @filter.weights is not none and 0 < @fills.run.end < sample.tick
  if @fills.push(sample) is some(run) {
    for tick in run.first..run.end {
      invariant identical(
        @filter.arrived,
        fills.with_run(old @fills.kept, run.first, tick, run.value),
      )
      invariant identical(@detector.arrived, @filter.given)

      @tape.push(Sample { tick, value: run.value })
      motion = @filter.push(Sample { tick, value: run.value }) else continue
      paper.draw(@channel.time_of(motion.tick), filter.to_counts(motion.level, @filter.gain()))
      ended = @detector.push(motion)
      if (ended?.onset else @detector.current?.onset) == motion.tick {
        @tape.begin_event(motion.tick)
      }

      if ended is some(detection) {
        events.add(detection, @channel, @filter.gain())
        @tape.end_event(detection)
      }
    }
  }

  if paper.is_blank() and (is_after_gap or @fills.is_in_fill()) {
    paper.begin_with_gap(@channel.time_of(sample.tick))
  }
}

// Whether the catalog has just the events that the detector has given.
spec fn lists_all(events: Catalog, source: Detector, channel: Channel) -> Bool {
  events.events.size == source.given.size
    and every i, event in events.events { catalog.is_listed_as(source.given[i], channel, event) }
}

pub type Station {
  pub readonly settings: Settings,
  pub readonly reader: Reader = Reader.new(),
  stages: Stages? = none,
  pub readonly paper: Paper = Paper.new(),
  pub readonly catalog: Catalog,
}
  claim if @stages is some(stages) {
    @reader.channel == stages.channel
      and filter_for(@settings.band, stages.channel.rate) is some(fresh)
      and identical(stages.filter.weights, fresh.weights)
      and stages.fills.run.end <= @reader.free_tick
      and identical(stages.fills.arrived, @reader.given)
      and lists_all(@catalog, stages.detector, stages.channel)
  } else {
    @catalog.events.is_empty() and identical(@reader.given, SpecMap())
  }

// Only proofs call this, and to them it's none if it would panic.
fn filter_for(band: Band?, rate: Rate) -> Filter? { Filter.new(rate, bands.in_use(band, rate)) }

pub fn Station.new(settings: Settings) -> Station {
  Station { settings, catalog: Catalog.new(settings.min_likeness) }
}

pub type Activity = settling | listening | shaking

// What the detector was doing at the latest sample.
pub fn Station.activity(self) -> Activity {
  stages = @stages else return :settling
  if not stages.fills.is_unbroken() or not stages.detector.is_settled() { return :settling }
  if stages.detector.current is none { :listening } else { :shaking }
}

// The latest eight seconds, unfiltered, or none if a gap or the file's start leaves too few.
pub fn Station.latest_ground(self) -> List<i32>? {
  stages = try @stages
  if stages.fills.is_unbroken() { stages.tape.latest() } else { none }
}

pub fn Station.clips_of(self, event: Size) -> Clips {
  stages = @stages else panic("an event comes after a sample")
  stages.tape.events[event]
}

// Reads the next bytes of the file, which may end anywhere.
pub fn Station.read(edit self, bytes: [u8]) {
  claim replayed(old self, bytes) is some(station) and identical(station, self)

  for at, byte in bytes {
    invariant replayed(old self, bytes[..at]) is some(station) and identical(station, self)

    @read_byte(byte)
  }
}

fn Station.read_byte(edit self, byte: u8) {
  sample = @reader.push(byte) else return
  if @stages is none {
    channel = @reader.channel else panic("a sample comes after a header")
    @stages = Stages.new(channel, @settings)
  }

  edit stages = @stages else panic("they were just made")
  stages.push(sample, edit @paper, edit @catalog)
}

// Whatever the file holds, each event in the catalog lasts at least ten seconds from its largest
// swing. The next begins after it has ended, and has its largest swing over ten seconds later.
pub proof fn events_are_ten_seconds_apart(station: Station, earlier: Size, later: Size) {
  spec events = station.catalog.events

  require earlier <= later < events.size and events[later].end < end_of_time

  claim events[later].end - events[later].peak >= 10s
  claim if earlier < later {
    events[later].onset > events[earlier].end and events[later].peak - events[earlier].peak > 10s
  }

  if station.stages is some(stages) {
    (first, second) = (stages.detector.given[earlier], stages.detector.given[later])
    time_keeps_order(stages.channel, second.peak, second.end)
    if earlier < later {
      if second.onset < second.end { time_keeps_order(stages.channel, second.onset, second.end) }
      time_keeps_order(stages.channel, first.end, second.onset)
      time_keeps_order(stages.channel, first.peak, second.peak)
    }
  }
}

// Whatever the file holds, a listed event has no gap in it or in the 31 seconds before it. Each
// tick there has a sample that was read from the file, and isn't part of a fill.
pub proof fn no_event_touches_a_gap(station: Station, number: Size) {
  require number < station.catalog.events.size

  claim station.stages is some(stages)
    and stages.detector.given.get(number) is some(event)
    and catalog.is_listed_as(event, stages.channel, station.catalog.events[number])
    and every tick in event.onset + 1 - 31 * stages.channel.rate - stages.filter.back()
        ..=event.end + stages.channel.rate / 4 {
          is_ground(station.reader.given, stages.fills, tick)
        }

  // Each of those ticks is within the filter's reach of some motion that the event needed.
  if station.stages is some(stages) {
    (event, rate) = (stages.detector.given[number], stages.channel.rate)
    prove every tick in event.onset + 1 - 31 * rate - stages.filter.back()..=event.end + rate / 4 {
      is_ground(station.reader.given, stages.fills, tick)
    } by {
      prove stages.filter.given.has(min(max(tick, event.onset + 1 - 31 * rate), event.end))
      kept_sample_is_ground(stages.fills, tick)
    }
  }
}

spec fn is_ground(samples: Track, check: Fills, tick: Int) -> Bool {
  samples.has(tick) and every run: Run {
    if fills.is_run(samples, run) and run.first <= tick < run.end {
      not fills.is_fill(run, check.kept, check.rate)
    }
  }
}

proof fn kept_sample_is_ground(check: Fills, tick: Int) {
  require check.kept.has(tick)

  claim is_ground(check.arrived, check, tick)
}

// Multiplying by `up / down`, about any middle, such as the sensor's offset. It begins as far
// before the tick `first` as the filter reads, so that's the first motion that it scales exactly.
pub data Scale { up: Int, down: Int, offset: Int, first: Int }

spec fn is_scaled(small: Track, large: Track, first: Int, last: Int, scale: Scale) -> Bool {
  scale.up > 0 and scale.down > 0 and every tick in first..=last {
    (large.get(tick) else 0) * scale.down == (small.get(tick) else 0) * scale.up + scale.offset
  }
}

// Whether the large station has a scaled copy of this event of the small one's. Nothing is asked of
// the events that it lists, or of when it triggers.
spec fn has_larger_copy(small: Stages, large: Stages, event: Detection, scale: Scale) -> Bool {
  rate = small.channel.rate
  (background, recent) = (event.onset + 1 - 31 * rate, event.onset + 1 - rate)
  large.channel.rate == rate
    and large.detector.trigger_ratio == small.detector.trigger_ratio
    // It takes in the event's samples, as README.md gives them.
    and background <= scale.first <= min(event.peak - 11 * rate + rate / 4, recent)
    and is_scaled(
      small.fills.arrived,
      large.fills.arrived,
      scale.first - small.filter.back(),
      event.end + rate / 4,
      scale,
    )
    // No tall step just before that takes its onset. This asks nothing if it began far enough back.
    and are_outdone(large.filter.given, event.since, scale.first, rate)
    // It has no gap, and its background has grown no more than the event has.
    and is_unbroken(large.filter.given, background, event.end)
    and total_energy(large.filter.given, background, recent) * (scale.down * scale.down)
      <= total_energy(small.filter.given, background, recent) * (scale.up * scale.up)
}

spec fn is_larger_copy(small: Station, large: Station, number: Int, scale: Scale) -> Bool {
  small.stages is some(a)
    and large.stages is some(b)
    and large.settings.band == small.settings.band
    and a.detector.given.get(number) is some(event)
    and has_larger_copy(a, b, event, scale)
}

// The tick of each listed event's largest swing.
spec fn peaks(station: Station) -> [Int] {
  stages = station.stages else return []
  stages.detector.given.map(event => event.peak)
}

// A larger copy of an event is listed too, with the same largest swing and the same shape.
pub proof fn larger_copy_is_listed(small: Station, large: Station, number: Size, scale: Scale) {
  require is_larger_copy(small, large, number, scale)

  claim peaks(large).has(peaks(small)[number])
  claim every place, peak in peaks(large) {
    if peak == peaks(small)[number] {
      identical(large.catalog.events[place].shape, small.catalog.events[number].shape)
    }
  } by {
    same_peak_has_the_same_shape(small, large, number, place, scale)
  }

  if small.stages is some(a) and large.stages is some(b) {
    (event, ratio) = (a.detector.given[number], a.detector.trigger_ratio)
    motion_keeps_scale(a, b, event, scale)
    copy_is_an_event(a.detector.arrived, b.detector.arrived, event, a.channel.rate, ratio, scale)
  }
}

// If each event in a file is multiplied by a factor of its own, and no new event comes of that,
// the families are the same.
pub proof fn size_never_changes_the_families(small: Station, large: Station, scales: [Scale]) {
  require small.catalog.families.min_likeness == large.catalog.families.min_likeness
  require small.catalog.events.size == scales.size and large.catalog.events.size == scales.size
  require every number, scale in scales { is_larger_copy(small, large, number, scale) }

  claim large.catalog.families == small.catalog.families

  prove every number, peak in peaks(small) { peaks(large).has(peak) } by {
    larger_copy_is_listed(small, large, number, scales[number])
  }

  same_ticks(peaks(small), peaks(large))
  prove every number, scale in scales {
    identical(large.catalog.events[number].shape, small.catalog.events[number].shape)
  } by {
    same_peak_has_the_same_shape(small, large, number, number, scale)
  }
}

// Only proofs call this, and to them it's none if reading the byte would panic.
fn after_byte(station: Station, byte: u8) -> Station? {
  var next = copy station
  next.read_byte(byte)
  next
}

pub spec fn replayed(station: Station, bytes: [u8]) -> Station? {
  last = bytes.last() else return station
  after_byte(try replayed(station, bytes[..bytes.size - 1]), last)
}

proof fn replays_join(station: Station, first: [u8], second: [u8]) {
  claim if replayed(station, first) is some(halfway) {
    identical(replayed(halfway, second), replayed(station, first + second))
  }

  if second.size > 0 { replays_join(station, first, second[..second.size - 1]) }
}

// Reading bytes in two pieces leaves a station exactly as reading them whole does. Since that holds
// for any station, it holds for any number of pieces.
pub fn is_same_when_divided(station: Station, bytes: [u8], cut: Size) -> ProofOnly<Bool> {
  require cut <= bytes.size

  claim result

  var whole = copy station, divided = copy station
  whole.read(bytes)
  divided.read(bytes[..cut])
  divided.read(bytes[cut..])
  proof replays_join(station, bytes[..cut], bytes[cut..])
  proof_only(identical(whole, divided))
}
