// Small recordings for the tests, at 20 samples a second unless they say otherwise.
import math { tau }
import random
import time
import ./samples { Rate }

pub const rate = 20
pub const start = Moment.from_seconds(1_799_474_400)  // 2027-01-09 06:00

// Noise of up to 10 counts.
pub fn noise(seconds: Size, seed: Int = 1) -> List<Int> {
  var rng = random.new(seed), values = List<Int>()
  for _ in 0..seconds * rate { values.push(rng.between(-10, 10)) }
  values
}

// Adds three seconds of fading jolts, which are the same for each source.
pub fn add_quake(edit values: [Int], second: Size, source: Int, counts: Int) {
  var rng = random.new(1000 + source)
  for i in 0..3 * rate {
    values[second * rate + i] += counts * rng.between(-100, 100) * (3 * rate - i) / (300 * rate)
  }
}

// A quake each minute, from these sources in turn.
pub fn quakes(sources: [Int]) -> List<Int> {
  var values = noise(60 * sources.size + 30)
  for i, source in sources { add_quake(edit values, 60 * (i + 1), source, 300 + 200 * i) }
  values
}

pub fn block(values: [Int], first_tick: Int = 0, sps: Int = rate) -> Text {
  block_at(values, start + 1s * first_tick / sps, sps)
}

pub fn block_at(values: [Int], moment: Moment, sps: Int) -> Text {
  time_text = time.format(moment)
  var text =
    "TIMESERIES XX_TEST, {values.size} samples, {sps} sps, {time_text}, SLIST, INTEGER, Counts\n"
  for value in values { text.add("{value}\n") }
  text
}

// Samples at 100 a second, which are 10 above and 10 below `middle` in turn.
pub fn quiet_ground(middle: Int = 4000, seconds: Size = 300) -> List<Int> {
  List.filled_by(100 * seconds, tick => middle + 10 - 20 * (tick % 2))
}

// Adds twelve seconds of a tone at 100 samples a second, which fades as e^(-decay × seconds).
pub fn add_wave(edit values: [Int], first_tick: Size, height: Int, hertz: Int, decay: F64 = 2.0) {
  add_chord(edit values, F64(first_tick), height, [F64(hertz)], decay)
}

// The same for a sum of tones, at any rate. It may begin between two ticks.
pub fn add_chord(
  edit values: [Int],
  first_tick: F64,
  height: Int,
  tones: [F64],
  decay: F64,
  sps: Int = 100,
) {
  first = first_tick.ceil().to_int() else panic("it's finite")
  for tick in first..first + 12 * sps {
    age = (F64(tick) - first_tick) / F64(sps)
    swing = F64(height) * (-decay * age).exp() * tones.sum(hertz => (tau * hertz * age).sin())
    values[tick] += swing.round().to_int() else panic("it's finite")
  }
}

// Quiet ground with one quake, a minute in.
pub fn one_quake() -> List<Int> {
  var values = quiet_ground()
  add_wave(edit values, 6000, 1000, 7)
  values
}

// Quiet ground with three dropouts, each of which a recorder filled with `count` of `value`.
pub fn dropouts(value: Int, count: Size) -> List<Int> {
  var values = quiet_ground()
  for first in [6000, 14_000, 22_000] {
    for edit lost in values[first..first + count] { lost = value }
  }

  values
}

// It begins `start` seconds into its quake, and fades by a factor of e every `fade_seconds`.
pub data Wave { start: F64, height: F64, hertz: F64, fade_seconds: F64 }

pub fn swing(waves: [Wave], seconds: F64) -> Int {
  var sum = 0.0
  for wave in waves {
    age = seconds - wave.start
    if age > 0.0 {
      sum += wave.height * (-age / wave.fade_seconds).exp() * (tau * wave.hertz * age).sin()
    }
  }

  sum.round().to_int() else panic("it's finite")
}

pub table Speed | rate: Rate {
  slowest       | 10
  slow          | 40
  usual         | 100
  odd           | 133
  fast          | 250
}

// Even noise of up to 30 counts on each side of 4000.
pub fn noisy_ground(count: Size) -> List<Int> {
  var values = List<Int>(), x = 1
  for _ in 0..count {
    x = x * 48_271 % 2_147_483_647
    values.push(3970 + x % 61)
  }

  values
}

// Five minutes of that at 100 samples a second, with a quake of each of these heights at 60.5,
// 140.5 and 220.5 seconds.
pub fn noisy_quakes(heights: [Int]) -> List<Int> {
  var values = noisy_ground(30_000)
  for i, height in heights { add_wave(edit values, 6050 + 8000 * i, height, 7) }
  values
}

pub table Din | height: F64 | hertz: F64 {
  hum         | 200.0       | 30.0
  swell       | 6000.0      | 0.2
}

pub fn with_din(values: [Int], din: Din) -> List<Int> {
  List.filled_by(values.size, tick => {
    height = din.height * (tau * din.hertz * F64(tick) / 100.0).sin()
    values[tick] + (height.round().to_int() else panic("it's finite"))
  })
}

pub const midnight = start - 6h

// The catalog of noisy quakes of 320, in a block that begins at `midnight`.
pub const three_quakes_csv = """
  event,onset,peak,size,family,closest,alike,band
  1,2027-01-09T00:01:00.530Z,2027-01-09T00:01:00.610Z,295,A,,,
  2,2027-01-09T00:02:20.540Z,2027-01-09T00:02:20.540Z,292,A,1,96,
  3,2027-01-09T00:03:40.540Z,2027-01-09T00:03:40.600Z,284,A,2,97,

  """

// The same with a hum, and the band 3-15.
pub const humming_csv = """
  event,onset,peak,size,family,closest,alike,band
  1,2027-01-09T00:01:00.600Z,2027-01-09T00:01:00.670Z,275,A,,,3-15
  2,2027-01-09T00:02:20.600Z,2027-01-09T00:02:20.750Z,276,A,1,98,3-15
  3,2027-01-09T00:03:40.600Z,2027-01-09T00:03:40.750Z,269,A,1,99,3-15

  """

// Two hours from `midnight` with 58 quakes, in blocks of ten seconds whose headers are `spacing`
// apart. All but the first `on_time` of those are `delay` later.
pub fn two_hours(spacing: Duration, delay: Duration = 0s, on_time: Size = 7) -> Text {
  var values = noisy_ground(720_000), text = ""
  for quake in 0..58 { add_wave(edit values, 6000 + 12_300 * quake, 2000, 7) }
  for number in 0..720 {
    moment = midnight + spacing * number + if number < on_time { 0s } else { delay }
    text.add(block_at(values[1000 * number..1000 * (number + 1)], moment, 100))
  }

  text
}
