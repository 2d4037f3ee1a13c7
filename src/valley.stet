// A made-up station in a rift valley, which writes SLIST. The demo shows it, and the tests use it
// because it knows where each quake came from.
import math { tau }
import random { Rng }
import time

pub const rate = 100

const noise_counts = 20.0
const swell_counts = 600.0
const quake_seconds = 14

// Each source's waits are scaled by its `trend` each time, and start again once they've been cut
// to a quarter. A longer wait builds up a larger quake.
data Habit { wait_seconds: F64, jitter: F64, trend: F64, counts: F64 }

const habits = [
  Habit { wait_seconds: 540.0, jitter: 0.05, trend: 1.0, counts: 330.0 },
  Habit { wait_seconds: 1100.0, jitter: 0.05, trend: 0.86, counts: 1100.0 },
  Habit { wait_seconds: 900.0, jitter: 0.6, trend: 1.0, counts: 500.0 },
  Habit { wait_seconds: 2300.0, jitter: 0.2, trend: 1.0, counts: 1800.0 },
]

const seconds_between_strays = 900.0
const seconds_between_outages = 3000.0

type Source { habit: Habit, wiggle: List<F64>, pace: F64 = 1.0, due_second: Int, counts: F64 }

// A stray has no source, and a wiggle of its own.
pub data Quake { second: Int, source: Int? }

pub type Valley {
  rng: Rng,
  start: Moment,
  sources: List<Source>,
  // What the quakes so far will add to the coming samples.
  coming: List<F64> = List.filled(quake_seconds * rate, 0.0),
  offset: F64 = 4000.0,
  outage_end: Int = 0,
  pub readonly seconds: Int = 0,
  pub readonly quakes: List<Quake> = [],
  // The first second of each, and the second after its last.
  pub readonly outages: List<(Int, Int)> = [],
}

pub fn Valley.new(seed: Int, start: Moment) -> Valley {
  var rng = random.new(seed), sources = List<Source>()
  for habit in habits {
    due_second = whole(60.0 + habit.wait_seconds * rng.float())
    sources.push(Source { habit, wiggle: new_wiggle(edit rng), due_second, counts: habit.counts })
  }

  Valley { rng, start, sources }
}

// Returns what the station writes in the next `seconds`.
pub fn Valley.record(edit self, seconds: Size) -> Text {
  var text = ""
  for _ in 0..seconds {
    @set_off_quakes()
    if @seconds >= @outage_end { @write_second(edit text) }
    @coming.remove_range(0, rate)
    @coming.grow_by(rate, 0.0)
    @seconds += 1

    // The sensor comes back from an outage with a different offset.
    if @rng.chance(1.0 / seconds_between_outages) {
      @outage_end = @seconds + @rng.between(15, 150)
      @outages.push((@seconds, @outage_end))
      @offset = 20_000.0 * @rng.normal()
    }
  }

  text
}

fn Valley.set_off_quakes(edit self) {
  for number, edit source in @sources {
    if source.due_second != @seconds { continue }
    for i, height in source.wiggle { @coming[i] += height * source.counts }
    @quakes.push(Quake { second: @seconds, source: number })

    source.pace = if source.pace < 0.25 { 1.0 } else { source.pace * source.habit.trend }
    stretch = source.pace * (1.0 + source.habit.jitter * (2.0 * @rng.float() - 1.0))
    source.due_second += whole(source.habit.wait_seconds * stretch)
    source.counts = source.habit.counts * stretch * (0.1 * @rng.normal()).exp()
  }

  if @rng.chance(1.0 / seconds_between_strays) {
    counts = 200.0 * (2.0 * @rng.float()).exp()
    for i, height in new_wiggle(edit @rng) { @coming[i] += height * counts }
    @quakes.push(Quake { second: @seconds, source: none })
  }
}

fn Valley.write_second(edit self, edit text: Text) {
  if @seconds == @outage_end {
    start = time.format(@start + 1s * @seconds)
    text.add("TIMESERIES XX_RIFT__HHZ_D, 0 samples, {rate} sps, {start}, SLIST, INTEGER, Counts\n")
  }

  for i in 0..rate {
    swell = swell_counts * (tau * (F64(@seconds) + F64(i) / F64(rate)) / 6.5).sin()
    text.add_int(whole(@offset + swell + noise_counts * @rng.normal() + @coming[i]))
    text.push(if i % 10 == 9 { '\n' } else { '\t' })
  }
}

// A quick P wave, and then a larger and slower S wave. The largest swing is 1.
fn new_wiggle(edit rng: Rng) -> List<F64> {
  var wiggle = List.filled(quake_seconds * rate, 0.0)
  add_wave(edit wiggle, edit rng, start: 0.0, hertz: 11.0, decay: 0.5, height: 0.45)
  add_wave(
    edit wiggle,
    edit rng,
    start: 0.8 + 1.8 * rng.float(),
    hertz: 6.0,
    decay: 1.3,
    height: 1.0,
  )
  peak = wiggle.map(height => height.abs()).max() else panic("a wiggle isn't empty")
  wiggle.map(height => height / peak)
}

fn add_wave(edit wiggle: [F64], edit rng: Rng, start: F64, hertz: F64, decay: F64, height: F64) {
  for _ in 0..12 {
    (tone, phase) = (hertz * (0.35 + 1.3 * rng.float()), rng.float())
    for i, edit sum in wiggle {
      age = F64(i) / F64(rate) - start
      if age <= 0.0 { continue }
      envelope = (1.0 - (-age / 0.08).exp()) * (-age / decay).exp()
      sum += height * envelope * (tau * (tone * age + phase)).sin()
    }
  }
}

fn whole(number: F64) -> Int {
  number.round().to_int() else panic("the valley's numbers are small")
}
