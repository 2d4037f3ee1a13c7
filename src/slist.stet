// Reads SLIST, in which each block of samples follows a header such as this:
//
//     TIMESERIES AF_RIFT__HHZ_D, 6000 samples, 100 sps, 2027-01-09T06:00:00.000000, SLIST, INTEGER, Counts
//
// The reader takes one byte at a time, so it can't tell how the bytes were divided on arrival.
import time
import ./samples { Channel, Rate, Reading, Sample, Stamp, Tick, Track }
import ./timing { Timing }

const header_keyword = "TIMESERIES"

// No real header or sample is near this long. It bounds the memory that a file of junk can take.
const max_pending_bytes = 1024

pub table Problem | message: Str {
  no_header       | "no TIMESERIES header before it"
  bad_header      | "the header can't be read"
  other_layout    | "the block isn't SLIST, INTEGER"
  bad_rate        | "the rate isn't a whole number from 10 to 1000"
  other_channel   | "the block is for another channel or rate"
  bad_sample      | "not a 32-bit whole number"
  broken_block    | "a comma or a NUL byte ended the block"
  out_of_order    | "its time has already passed"
}

// How many samples and headers were left out, and where and why the last one was.
pub data Skipped { count: Size, line: Size, problem: Problem }

type Block = timed | unusable(Problem)

pub type Reader {
  // The first good header sets this.
  pub readonly channel: Channel? = none,
  pub readonly skipped: Skipped? = none,
  block: Block = :unusable(:no_header),
  latest: Reading? = none,
  // The earliest tick that a sample may still have.
  pub readonly free_tick: Tick = 0,
  timing: Timing = Timing.new(),
  line: Size = 1,
  // The word or the header that has begun to arrive.
  pending: List<u8> = [],
  is_in_header: Bool = false,
  is_overlong: Bool = false,
  // The samples that it has returned.
  pub readonly given: ProofOnly<Track> = proof_only(SpecMap()),
}
  claim every tick, _ in @given { tick < @free_tick }
  claim if @latest is some(kept) {
    every tick, _ in @given { tick <= kept.sample.tick }
  }
  claim if @latest is some(kept) { kept.sample.tick + 1 <= @free_tick <= kept.sample.tick + 2 }
  claim if @block is :timed { @channel is not none }

pub fn Reader.new() -> Reader { Reader {} }

// The earliest stamp that a sample may still have.
pub fn Reader.free_stamp(self) -> Stamp { @latest?.stamp else 0 }

// Returns the sample that this byte completes, if any.
pub fn Reader.push(edit self, byte: u8) -> Reading? {
  // Time only goes forward.
  claim @free_tick >= old @free_tick and @free_stamp() >= (old self).free_stamp()
  claim if result is some(Reading { sample, stamp }) {
    old @free_tick <= sample.tick < @free_tick
      and stamp == sample.tick + @timing.slip
      and @free_stamp() == stamp
  } else {
    @free_stamp() == (old self).free_stamp()
  }

  // The first good header fixes the channel, and no sample comes before it.
  claim if old @channel is not none { @channel == old @channel }
  claim if result is not none { @channel is not none }

  claim identical(
    @given,
    if result is some(Reading { sample, .. }) {
      (old @given).with_entry(sample.tick, sample.value)
    } else {
      old @given
    },
  )

  // A word in a block takes one tick. It's the sample there if it's a 32-bit number and that time
  // hasn't passed, and otherwise the tick is left empty.
  spec tick = old @timing.next_tick
  spec is_in_time = tick >= old @free_tick and tick + old @timing.slip >= (old self).free_stamp()
  claim if ends_word(old self, byte) and old @block is :timed {
    @block is :timed
      and @timing == after_word(old @timing)
      and if number_in(old self) is some(value) and is_in_time {
        result is some(Reading { sample, .. }) and sample.tick == tick and sample.value == value
      } else {
        result is none
      }
  } else {
    result is none
  }

  // A header sets the time of the next word, so a late block leaves the ticks before it empty.
  claim if ends_header(old self, byte) {
    @block is :unusable(_)
      or (parse_header(old @pending) returns header
        and @channel is some(channel)
        and not (old @pending).has(0)
        and without_quality(header.name) == without_quality(channel.name)
        and header.rate == channel.rate
        and @timing == after_header(old @timing, channel, header.origin, old @free_tick))
  } else if old @block is :unusable(_) {
    @block == old @block
  } else if not old @is_in_header and (byte == ',' or byte == 0) {
    // No sample is used from here until the next good header.
    @block is :unusable(_)
  } else if not ends_word(old self, byte) {
    @block == old @block
  }

  claim @timing == old @timing
    or ((ends_header(old self, byte) or ends_word(old self, byte)) and @block is :timed)

  // If a block goes back over the latest sample and doesn't repeat it, the next tick stays empty.
  claim if ends_word(old self, byte)
      and old @latest is some(kept)
      and old @block is :timed
      and tick == kept.sample.tick {
    number_in(old self) == kept.sample.value
      or (@free_tick > kept.sample.tick + 1 and not @given.has(kept.sample.tick + 1))
  }

  // Each word or header that's left out is counted.
  claim skipped_count(self) >= skipped_count(old self)
  claim if (ends_word(old self, byte) and result is none)
      or (ends_header(old self, byte) and @block is :unusable(_))
      or is_torn(old self, byte) {
    skipped_count(self) == skipped_count(old self) + 1
  }

  // A comma is from a header that wasn't seen, and a NUL is from a hole of any length. After
  // either, the time is unknown.
  if (byte == ',' or byte == 0) and not @is_in_header and @block is :timed {
    @block = :unusable(:broken_block)
  }

  if not @is_end(byte) {
    @hold(byte)
    return none
  }

  reading = @finish_pending()
  @pending.clear()
  @is_overlong = false
  if byte == '\n' { @line += 1 }
  reading
}

// Only proofs call these two, and to them each is none if it would panic.
fn after_word(take timing: Timing) -> Timing? {
  _ = timing.take_tick()
  timing
}

fn after_header(take timing: Timing, channel: Channel, moment: Moment, due: Tick) -> Timing? {
  timing.start_block(channel, moment, due)
  timing
}

spec fn ends_word(reader: Reader, byte: u8) -> Bool {
  byte.is_space()
    and not reader.is_in_header
    and not reader.pending.is_empty()
    and not reader.pending.ends_with("TIMESERIES")
}

spec fn ends_header(reader: Reader, byte: u8) -> Bool {
  byte == '\n' and reader.is_in_header and not reader.pending.ends_with("TIMESERIES")
}

// Whether a header begins here, straight after part of a word or of another header.
spec fn is_torn(reader: Reader, byte: u8) -> Bool {
  byte.is_space()
    and reader.pending.ends_with("TIMESERIES")
    and (reader.is_in_header or reader.pending != "TIMESERIES".bytes)
}

spec fn number_in(reader: Reader) -> Int? {
  number = try parsed_int(reader.pending)
  if not reader.is_overlong and -(1 << 31) <= number < 1 << 31 { number } else { none }
}

spec fn skipped_count(reader: Reader) -> Int { reader.skipped?.count else 0 }

// Whether this byte ends what's pending. A header runs to the end of its line, or to the next
// header.
fn Reader.is_end(self, byte: u8) -> Bool {
  byte == '\n' or (byte.is_space() and (not @is_in_header or @pending.ends_with(header_keyword)))
}

fn Reader.hold(edit self, byte: u8) {
  if @pending.size >= max_pending_bytes {
    // The end is kept, since junk may run straight into a header.
    @pending.remove_range(0, max_pending_bytes / 2)
    @is_overlong = true
  }

  @pending.push(byte)
}

fn Reader.finish_pending(edit self) -> Reading? {
  if @pending.ends_with(header_keyword) {
    // A writer that was restarted may have left part of a header or a number in front of this one.
    if @is_in_header {
      @skip(:bad_header)
    } else if @pending.size > header_keyword.size {
      @skip(:bad_sample)
    }

    @is_in_header = true
  } else if @is_in_header {
    @is_in_header = false
    @start_block() catch problem {
      @block = :unusable(problem)
      @skip(problem)
    }
  } else if not @pending.is_empty() {
    return @finish_sample() catch problem {
      @skip(problem)
      none
    }
  }

  none
}

fn Reader.start_block(edit self) {
  if @is_overlong { fail Problem.bad_header }
  header = parse_header(@pending)
  channel = @channel else header
  if without_quality(channel.name) != without_quality(header.name) or channel.rate != header.rate {
    fail Problem.other_channel
  }

  @timing.start_block(channel, header.origin, @free_tick)
  @block = :timed
  @channel = channel
}

// A name's quality code is the fifth of five parts, and doesn't make it another channel. The last
// underscore is kept, so that a name with four parts is never the same as one with five.
fn without_quality(name: Str) -> Str {
  if name.count("_") == 4 and name.find_last('_') is some(at) { name[..=at] } else { name }
}

// A word that can't be read still takes up its tick, which leaves a gap there.
fn Reader.finish_sample(edit self) -> Reading {
  if @block is :unusable(problem) { fail problem }
  tick = @timing.take_tick()
  number = @pending_number()

  // A block that was sent twice agrees with what's here. If this one doesn't, the clock may have
  // been set back and real motion skipped, so a gap has to show where the two blocks meet.
  if @latest is some(kept) and kept.sample.tick == tick and number != kept.sample.value {
    @free_tick = tick + 2
  }

  value = number else fail Problem.bad_sample

  // Headers with no good sample between them can drift back past the latest one.
  if tick < @free_tick or tick + @timing.slip < @free_stamp() { fail Problem.out_of_order }

  reading = Reading { sample: Sample { tick, value }, stamp: tick + @timing.slip }
  @latest = reading
  @given = proof_only(@given.with_entry(tick, value))
  @free_tick = tick + 1
  reading
}

fn Reader.pending_number(self) -> i32? {
  if @is_overlong { none } else { i32.of(try @pending.to_int()) }
}

fn Reader.skip(edit self, problem: Problem) {
  @skipped = Skipped { count: (@skipped?.count else 0) + 1, line: @line, problem }
}

// Parses what follows the keyword. The count of samples is ignored, since a block may be growing.
fn parse_header(header: [u8]) -> Channel {
  // A hole that began in its units may have swallowed samples.
  if header.has(0) { fail Problem.bad_header }

  text = header.utf8() else fail Problem.bad_header
  fields = text.split(',').map(field => field.trim())
  [name, _, rate, start, layout, sample_type, ..] = fields else fail Problem.bad_header
  if layout != "SLIST" or sample_type != "INTEGER" { fail Problem.other_layout }

  // If its line break is missing, samples would be taken for its units.
  if text.words().last()?.to_int() is not none { fail Problem.bad_header }

  origin = time.parse("{start.trim_suffix("Z")}Z") else fail Problem.bad_header
  Channel { name, rate: parse_rate(rate) else fail Problem.bad_rate, origin }
}

// Accepts "100 sps" and "100.000 sps".
fn parse_rate(field: Str) -> Rate? {
  (whole, fraction) = (try field.strip_suffix(" sps")).cut('.')
  if fraction is some(digits) and digits.bytes.any(digit => digit != '0') { return none }
  Rate.of(try whole.parse_digits(10))
}
