// A recorder whose clock drifts, from the headers in the file to the events and their times.
import ./recordings { add_wave, block_at, midnight, noisy_ground }
import ./station { Station }

fn station_of(text: Str) -> Station {
  var station = Station.new(recordings.settings)
  station.read(text)
  station
}

// Two hours with 58 quakes, in blocks of ten seconds whose headers are `spacing` apart. Those from
// the eighth on are `delay` later.
fn two_hours(spacing: Duration, delay: Duration = 0s) -> Station {
  var values = noisy_ground(720_000), text = ""
  for quake in 0..58 { add_wave(edit values, 6000 + 12_300 * quake, 2000, 7) }
  for number in 0..720 {
    moment = midnight + spacing * number + if number >= 7 { delay } else { 0s }
    text.add(block_at(values[1000 * number..1000 * (number + 1)], moment, 100))
  }

  station_of(text)
}

test "a clock that drifts loses no quake, and the times follow it" {
  set_time_limit(120s)
  (spacing, last_peak) =
    each((10s, 51.03s), (10.0002s, 51.171s), (10.001s, 51.737s), (9.999s, 50.323s))
  station = two_hours(spacing)
  events = station.catalog.events
  expect station.catalog.families.of_event == List.filled<Size?>(58, 0)
  expect station.reader.skipped is none and not station.paper.has_gap(midnight, midnight + 3h)
  expect events[0].counts.to_fixed(0) == "1798" and events[57].counts.to_fixed(0) == "1773"
  expect (events[57].peak - (midnight + 117m + last_peak)).abs() <= 20ms
}

test "a lost sample is still a gap, and the only one" {
  set_time_limit(120s)
  station = two_hours(each(10s, 10.001s), delay: 10ms)
  expect station.catalog.events.size == 57 and station.catalog.events[0].onset > midnight + 3m
  expect station.paper.has_gap(midnight + 69s, midnight + 71s)
  expect not station.paper.has_gap(midnight + 71s, midnight + 3h)
}
