// Listening to one band, from the samples in the file to the events and their families.
import ./bands { Band }
import ./harness { findings_of, station_of }
import ./labels
import ./recordings {
  Din, Wave, swing, add_quake, add_wave, block, noise, noisy_quakes, quakes, rate, start, with_din,
}
import ./station { Station }

const usual = Band { low: 3, high: 15 }

fn expect_all_three(station: Station) {
  expect station.findings.events.map(event => labels.clock_time(event.onset))
    == ["06:01:00", "06:02:20", "06:03:40"]
  expect station.findings.families.of_event == [0, 0, 0]
}

test "a band finds the quakes that a pump's hum or a storm's swell hides" {
  text = block(with_din(noisy_quakes([320, 320, 320]), each(Din.all)), sps: 100)
  expect findings_of(text, none).events.is_empty()
  station = station_of(text, usual)
  expect_all_three(station)
  expect station.findings.events.all(event => 230.0 <= event.counts <= 350.0)
}

test "a band makes a family of quakes that are too faint to match without one" {
  text = block(noisy_quakes([180, 180, 180]), sps: 100)
  expect findings_of(text, none).families.of_event == [none, none, none]
  expect_all_three(station_of(text, usual))
}

test "a band that doesn't fit the rate changes nothing" {
  text = block(noisy_quakes([180, 180, 180]), sps: 100)
  (plain, unfit) = (station_of(text, none), station_of(text, Band { low: 10, high: 50 }))
  expect unfit.findings == plain.findings and unfit.paper == plain.paper
}

test "a quake that's a thousand times as strong keeps its time and its family" {
  expect_all_three(station_of(block(noisy_quakes([320, 320, 320_000]), sps: 100), usual))
}

// Any band that fits the recordings' rate.
fn band_of(choice: u8) -> Band {
  high = 2 + Int(choice) % 8
  Band { low: 1 + Int(choice) / 8 % (high / 2), high }
}

test "no band puts the strongest quake's onset before its first wave" (choice: u8, source: u8) {
  var values = noise(70)
  add_quake(edit values, 50, source, 2_000_000_000)
  events = findings_of(block(values), band_of(choice)).events
  expect events.count(event => start + 50s <= event.onset <= start + 50.25s) == 1
  expect events.all(event => event.onset >= start + 50s)
}

test "a gap and a new offset are marked, and set nothing off" {
  values = noisy_quakes([320, 320, 320])
  (before, after) = (values[..10_000], values[10_200..].map(value => value + 50_000))
  text = each(
    block(before, sps: 100) + block(after, 10_200, 100),
    block(before + List.filled(200, 0) + after, sps: 100),
  )
  station = station_of(text, usual)
  expect_all_three(station)
  expect station.paper.has_gap(start + 101s, start + 102s)
}

test "with any band, the offset after a gap changes nothing" (
  choice: u8,
  at: u16,
  lost: u8,
  jump: i16,
) {
  values = quakes([1, 1])
  from = Int(at) * 37 % (100 * rate)
  to = from + 1 + lost
  moved = values[to..].map(value => value + 60_000 * Int(jump))
  steady = station_of(block(values[..from]) + block(values[to..], to), band_of(choice))
  jumped = station_of(block(values[..from]) + block(moved, to), band_of(choice))
  expect jumped.findings == steady.findings and jumped.paper == steady.paper
}

test "a gap is marked though it comes before a band has drawn anything" {
  station = station_of(block(noise(3)) + block(noise(20), 4 * rate), band_of(0))
  expect station.paper.has_gap(start + 3s, start + 5s)
}

test "a band adds exactly five seconds to the settling" {
  // That's 31 seconds, a quarter on each side, and the latest sample, which is held back.
  (band, needed) =
    each<(Band?, Size)>((none, 3151), (usual, 3651), (Band { low: 1, high: 2 }, 3651))
  values = recordings.quiet_ground()
  expect station_of(block(values[..needed - 1], sps: 100), band).activity() is :settling
  expect station_of(block(values[..needed], sps: 100), band).activity() is not :settling
}

test "with any band, the events are the same however the samples arrive" (
  choice: u8,
  cuts: [u16; 4],
) {
  values = quakes([1, 1])
  var station = station_of("", band_of(choice)), from = 0
  for to in cuts[..].map(cut => Int(cut) * 97 % values.size).sorted() + [values.size] {
    text = block(values[from..to], from)
    station.read(text.bytes[..to % text.size])
    station.read(text.bytes[to % text.size..])
    from = to
  }

  expect station.findings == findings_of(block(values), band_of(choice))
}

test "with any band, multiplying just an event's samples keeps its shape and its family" (
  choice: u8,
  larger_by: u8,
) {
  var values = noise(150)
  for second in [50, 120] { add_quake(edit values, second, 1, 1000) }
  small = findings_of(block(values.map(value => value + 4000)), band_of(choice))
  number = small.events.size - 1
  peak = (small.events[number].peak - start) * rate / 1s

  // As README.md gives them, they run from sixteen seconds before its largest swing to eleven
  // after.
  for edit value in values[peak - 16 * rate..=peak + 11 * rate] { value *= 2 + Int(larger_by) }
  large = findings_of(block(values.map(value => value + 4000)), band_of(choice))
  place = large.events.find_where(event => event.peak == small.events[number].peak)
    else panic("the copy is listed")
  expect large.events[place].shape == small.events[number].shape
  expect large.families.of_event[place] == 0 and small.families.of_event[number] == 0
}

// A band slows the rise of a wave at its lower edge, which could take that out of an event's reach.
fn two_waves(band: Band, height: F64, spacing: F64) -> List<Duration> {
  waves = [
    Wave { start: 0.0, height, hertz: F64(band.high), fade_seconds: 0.1 },
    Wave { start: spacing, height: 30_000.0, hertz: F64(band.low), fade_seconds: 2.5 },
  ]
  ground = recordings.quiet_ground(seconds: 65)
  values =
    List.filled_by(ground.size, tick => ground[tick] + swing(waves, F64(tick) / 100.0 - 40.0))
  findings_of(block(values, sps: 100), band).events.map(event => event.peak - start)
}

test "a sharp wave at a band's top and a slow one at its bottom are one event" {
  (low, high) = each((1, 2), (1, 4), (2, 8), (3, 15), (10, 40), (1, 49))
  height = each(10_000.0, 60_000.0, 120_000.0, 250_000.0)
  expect two_waves(Band { low, high }, height, if low < 3 { 9.0 } else { 10.0 }).size == 1
}

// Rule 6 in NOTES.md allows for this.
test "under 3 Hz, a slow wave in the tenth second can peak too late, and is then listed too" {
  peaks = two_waves(Band { low: 1, high: 4 }, 120_000.0, 10.0)
  expect peaks.size == 2 and peaks[1] - peaks[0] > 10.75s
}
