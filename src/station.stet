// Takes the bytes of a sample file through the reader, the check for fills, the filter and the
// detector, to the paper and the catalog.
import ./catalog { Catalog }
import ./detector { Detector, TriggerRatio }
import ./fills { Fills }
import ./filter { Filter }
import ./paper { Paper }
import ./samples { Channel, Sample }
import ./shape { Likeness }
import ./slist { Reader }

pub data Settings { trigger_ratio: TriggerRatio, min_likeness: Likeness }

// The stages that can't be made until a header has given the rate.
type Stages { channel: Channel, fills: Fills, filter: Filter, detector: Detector }

pub type Station {
  pub readonly settings: Settings,
  pub readonly reader: Reader = Reader.new(),
  stages: Stages? = none,
  pub readonly paper: Paper = Paper.new(),
  pub readonly catalog: Catalog,
}

pub fn Station.new(settings: Settings) -> Station {
  Station { settings, catalog: Catalog.new(settings.min_likeness) }
}

pub type Activity = settling | listening | shaking

// What the detector was doing at the latest sample.
pub fn Station.activity(self) -> Activity {
  stages = @stages else return :settling
  if not stages.fills.is_unbroken() or not stages.detector.is_settled() { return :settling }
  if stages.detector.current is none { :listening } else { :shaking }
}

// Reads the next bytes of the file, which may end anywhere.
pub fn Station.read(edit self, bytes: [u8]) {
  claim replayed(old self, bytes) is some(station) and identical(station, self)

  for at, byte in bytes {
    invariant replayed(old self, bytes[..at]) is some(station) and identical(station, self)

    @read_byte(byte)
  }
}

fn Station.read_byte(edit self, byte: u8) {
  if @reader.push(byte) is some(sample) { @add_sample(sample) }
}

fn Station.add_sample(edit self, sample: Sample) {
  if @stages is none {
    channel = @reader.channel else panic("a sample comes after a header")
    detector = Detector.new(channel.rate, @settings.trigger_ratio)
    @stages = Stages {
      channel,
      fills: Fills.new(channel.rate),
      filter: Filter.new(channel.rate),
      detector,
    }
  }

  edit stages = @stages else panic("they were just made")
  if stages.fills.push(sample) is some(run) {
    for tick in run.first..run.end {
      motion = stages.filter.push(Sample { tick, value: run.value }) else continue
      @paper.draw(
        stages.channel.time_of(motion.tick),
        filter.to_counts(motion.level, stages.channel.rate),
      )
      if stages.detector.push(motion) is some(detection) { @catalog.add(detection, stages.channel) }
    }
  }

  if @paper.is_blank() and stages.fills.is_in_fill() {
    @paper.begin_with_gap(stages.channel.time_of(sample.tick))
  }
}

// Only proofs call this, and to them it's none if reading the byte would panic.
fn after_byte(station: Station, byte: u8) -> Station? {
  var next = copy station
  next.read_byte(byte)
  next
}

pub spec fn replayed(station: Station, bytes: [u8]) -> Station? {
  last = bytes.last() else return station
  after_byte(try replayed(station, bytes[..bytes.size - 1]), last)
}

proof fn replays_join(station: Station, first: [u8], second: [u8]) {
  claim if replayed(station, first) is some(halfway) {
    identical(replayed(halfway, second), replayed(station, first + second))
  }

  if second.size > 0 { replays_join(station, first, second[..second.size - 1]) }
}

// Reading bytes in two pieces leaves a station exactly as reading them whole does. Since that holds
// for any station, it holds for any number of pieces.
pub fn is_same_when_divided(station: Station, bytes: [u8], cut: Size) -> ProofOnly<Bool> {
  require cut <= bytes.size

  claim result

  var whole = copy station, divided = copy station
  whole.read(bytes)
  divided.read(bytes[..cut])
  divided.read(bytes[cut..])
  proof replays_join(station, bytes[..cut], bytes[cut..])
  proof_only(identical(whole, divided))
}
