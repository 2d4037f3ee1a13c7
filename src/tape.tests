import ./bands { Band }
import ./harness { station_of }
import ./recordings { add_quake, block, noise, rate, start }
import ./station { Station }

fn clip_of(values: [Int], first: Int) -> List<i32> {
  values[first..first + 8 * rate].map(value => i32(value))
}

fn expect_clips(values: [Int], station: Station) {
  for number, event in station.findings.events {
    (onset, peak) = ((event.onset - start) * rate / 1s, (event.peak - start) * rate / 1s)
    expect station.clips_of(number) == Clips {
      wiggle: clip_of(values, peak + 1 - 3 * rate),
      noise: clip_of(values, onset - 30 * rate),
    }
  }
}

test "an event keeps the file's samples for its wiggle and its noise, however long it lasts" {
  var values = noise(200).map(value => value + 4000)
  add_quake(edit values, 37, 1, 500)
  for step in 0..6 { add_quake(edit values, 100 + 8 * step, 1, 500 << step) }
  station = station_of(block(values), each(none, Band.read("2-8")))
  expect station.findings.events.map(event => event.peak - event.onset > 39s) == [false, true]
  expect_clips(values, station)
}

test "an event that ends as soon as it begins keeps the file's samples for its wiggle and noise" {
  var values = List.filled_by(90 * rate, tick => 100 - 200 * (tick % 2))
  for (tick, jolt) in [(700, 950), (914, 900), (922, 900)] { values[tick] = jolt }
  station = station_of(block(values))
  expect station.findings.events.map(event => event.end == event.onset) == [true]
  expect_clips(values, station)
}

test "every event keeps its own samples, though a gap drops others" (seconds: [u8; 5], lost: u16) {
  var values = noise(300)
  for i, second in seconds { add_quake(edit values, second, i, 300 << i) }
  at = Int(lost) * 37 % values.size
  expect_clips(values, station_of(block(values[..at]) + block(values[at + 1..], at + 1)))
}

test "the latest ground is eight unbroken seconds, with no fill in or after them" {
  // The latest sample is held back, since it may be the start of a fill.
  ground = List.filled_by(8 * rate + 1, tick => 4000 + tick)
  expect station_of(block(ground)).latest_ground() == clip_of(ground, 0)
  expect station_of(block(noise(40)) + block(ground, 801)).latest_ground() == clip_of(ground, 0)
  too_few = each(
    "",
    block(ground[1..]),
    block(noise(40)) + block(ground[1..], 801),
    block(noise(40)) + block([7], 801),
    block(ground + List.filled(5, 0)),
    block(ground + [-2147483648] + ground[1..]),
  )
  expect station_of(too_few).latest_ground() is none
}
