// Takes the bytes of a sample file through the reader, the filter and the detector to the catalog.
import ./catalog { Catalog }
import ./detector { Detector, TriggerRatio }
import ./filter { Filter }
import ./samples { Channel, Sample }
import ./shape { Likeness }
import ./slist { Reader }

pub data Settings { trigger_ratio: TriggerRatio = 6, min_likeness: Likeness = 800 }

// The stages that can't be made until a header has given the rate.
type Stages { channel: Channel, filter: Filter, detector: Detector }

pub type Station {
  pub readonly settings: Settings,
  pub readonly reader: Reader = Reader.new(),
  stages: Stages? = none,
  pub readonly catalog: Catalog,
}

pub fn Station.new(settings: Settings) -> Station {
  Station { settings, catalog: Catalog.new(settings.min_likeness) }
}

pub fn Station.read(edit self, bytes: [u8]) {
  for byte in bytes { @read_byte(byte) }
}

fn Station.read_byte(edit self, byte: u8) {
  if @reader.push(byte) is some(sample) { @add_sample(sample) }
}

fn Station.add_sample(edit self, sample: Sample) {
  if @stages is none {
    channel = @reader.channel else panic("a sample comes after a header")
    detector = Detector.new(channel.rate, @settings.trigger_ratio)
    @stages = Stages { channel, filter: Filter.new(channel.rate), detector }
  }

  edit stages = @stages else panic("they were just made")
  motion = stages.filter.push(sample) else return
  if stages.detector.push(motion) is some(detection) { @catalog.add(detection, stages.channel) }
}
