// A recorder whose clock drifts, from the headers in the file to the events and their times.
import ./bands { Band }
import ./catalog
import ./harness { station_of }
import ./recordings { block_at, midnight, two_hours }
import ./samples { Rate }
import ./slist { Reader }

test "a clock that drifts loses no quake, and the times follow it" {
  set_time_limit(120s)
  (spacing, last_peak) =
    each((10s, 51.03s), (10.0002s, 51.171s), (10.001s, 51.737s), (9.999s, 50.323s))
  station = station_of(two_hours(spacing))
  events = station.findings.events
  expect station.findings.families.of_event == List.filled<Size?>(58, 0)
  expect station.reader.skipped is none and not station.paper.has_gap(midnight, midnight + 3h)
  expect events[0].counts.to_fixed(0) == "1798" and events[57].counts.to_fixed(0) == "1773"
  expect (events[57].peak - (midnight + 117m + last_peak)).abs() <= 20ms
}

test "a lost sample is still a gap, and the only one" {
  set_time_limit(120s)
  station = station_of(two_hours(each(10s, 10.001s), delay: 10ms))
  expect station.findings.events.size == 57 and station.findings.events[0].onset > midnight + 3m
  expect station.paper.has_gap(midnight + 69s, midnight + 71s)
  expect not station.paper.has_gap(midnight + 71s, midnight + 3h)
}

test "a lost sample passes for jitter only in the block where it cancels the drift" {
  set_time_limit(120s)
  (on_time, events, has_gap) = each((5, 57, true), (6, 58, false), (7, 57, true))
  station = station_of(two_hours(9.999s, 10ms, on_time))
  expect station.findings.events.size == events
  expect station.paper.has_gap(midnight, midnight + 3h) == has_gap
}

test "a clock that drifts loses no quake with a band" {
  set_time_limit(120s)
  band = Band { low: 3, high: 15 }
  station = station_of(two_hours(10.001s), band)
  expect station.findings.families.of_event == List.filled<Size?>(58, 0)
  expect not station.paper.has_gap(midnight, midnight + 3h)
  expect catalog.text(station.findings, band)
    .ends_with("\n58,2027-01-09T01:57:51.760Z,2027-01-09T01:57:51.890Z,1698,A,1,99,3-15\n")
}

// How far a header is from the end of the block before it, in hundredths of a sample.
type Drift = Int where -49 <= it <= 49

// What happens after a block. The drift is left out where a sample is lost or sent again, since
// the two could cancel.
type Mishap = bad_word | other_channel | sent_twice | overlap(u8) | lost(u8)

data Piece { length: u8, drift: Drift }

// Cuts the values into blocks like these pieces, over and over, with a mishap after the block that
// has the tick `at`. Returns the file, and the time that its headers give each tick.
fn recorded(
  values: [Int],
  sps: Int,
  pieces: [Piece],
  mishap: Mishap?,
  at: Size,
) -> (Text, List<Moment>) {
  var text = "", times = List<Moment>(), first = 0, hundredths = 0, number = 0
  while first < values.size {
    piece = pieces[number % pieces.size]
    end = min(times.size + 1 + piece.length, values.size)
    moment = midnight + 10ms * (100 * first + hundredths) / sps
    block = block_at(values[first..end], moment, sps)
    is_due = times.size <= at < end
    for tick in times.size..end { times.push(moment + 1s * (tick - first) / sps) }
    text.add(block)
    (first, hundredths, number) = (end, hundredths + piece.drift, number + 1)
    match if is_due { mishap } else { none } {
      none => {}
      some(:bad_word) => text = "{text.trim_end().cut_last('\n').0}\nnan\n"
      some(:other_channel) => text.add(block.replace("XX_TEST", "XX_OTHER"))
      some(:sent_twice) => text.add(block)
      some(:overlap(count)) =>
        (first, hundredths) = (max(end - 1 - count % 3, 0), hundredths - piece.drift)
      some(:lost(count)) => (first, hundredths) = (end + 1 + count % 3, hundredths - piece.drift)
    }

    times.grow_to(first, moment)
  }

  (text, times)
}

type SlowRate = Int where 10 <= it <= 30

test "drifting headers give the same events, families and gaps as true ones, at their own times" (
  pieces: [Piece; 3],
  mishap: Mishap?,
  at: u16,
  sps: SlowRate,
) {
  (values, tick) = (recordings.quakes([1, 2, 1]), Int(at) * 37 % 4000)
  steady = pieces.map(piece => Piece { ..piece, drift: 0 })
  expected = station_of(recorded(values, sps, steady, mishap, tick).0)
  (text, times) = recorded(values, sps, pieces, mishap, tick)
  found = station_of(text)
  expect found.reader.skipped == expected.reader.skipped
  expect found.paper.has_gap(midnight, midnight + 1h)
    == expected.paper.has_gap(midnight, midnight + 1h)
  expect found.findings.families == expected.findings.families
  for number, event in expected.findings.events {
    drifted = found.findings.events[number]
    expect drifted.shape == event.shape and drifted.counts == event.counts
    for (moment, true_moment) in [(drifted.onset, event.onset), (drifted.peak, event.peak)] {
      expect (moment - times[(true_moment - midnight + 1ms) * sps / 1s]).abs() <= 2s / sps
    }
  }
}

test "the drum follows the headers, and a lost or repeated sample shows, after any drift" (
  drift: Drift,
  rate: Rate,
  jump: i8,
) {
  // That's enough blocks for the least drift to add up to a sample.
  blocks = List.filled_by(120, number => {
    block_at(List.filled_by(9, i => i), midnight + 10ms * (900 + drift) * number / rate, rate)
  })

  var station = station_of(blocks.join(""))
  resumed = midnight + 10ms * ((900 + drift) * 120 + 100 * Int(jump)) / rate
  station.read(block_at(List.filled_by(2 * rate + 300, i => 100 + i), resumed, rate))
  expect (station.reader.skipped?.count else 0) == if jump < 0 { 1 - Int(jump) } else { 0 }
  expect station.paper.has_gap(midnight, midnight + 1h) == (jump != 0)

  // The pen is a quarter of a second behind, at the start of its fifth of a second.
  (_, pen) = station.paper.extent() else panic("it has drawn")
  last = resumed + 1s * (2 * rate + 298 - rate / 4) / rate
  expect last - 200ms - 2s / rate <= pen <= last + 2s / rate
}

test "headers with no good sample between them can't drift back past the latest one" {
  (values, word) = (recordings.noise(10), each("", "nan\n"))
  var text = block_at(values, midnight, 10)
  for number in 1..=100 {
    moment = midnight + 20s + (if word.is_empty() { -40ms } else { 60ms }) * number
    text.add(block_at([], moment, 10) + word)
  }

  // By the count of words, a block at 16 s would follow the first.
  station = station_of(text + block_at(values, midnight + 16s, 10))
  expect station.reader.skipped?.problem == :out_of_order
  expect station.paper.has_gap(midnight + 19s, midnight + 21s)
}

test "jitter is no gap, at the start or once an outage has ended a drift" {
  starts = [0, 404, 796, 1204, 1596, 2000, 2404, 2808, 3212, 4000, 4404, 4796, 5204]
  var reader = Reader.new(), ticks = List<Int>()
  for start in starts {
    for byte in block_at(List.filled(40, 7), midnight + 1ms * start, 100).bytes {
      if reader.push(byte) is some(reading) { ticks.push(reading.sample.tick) }
    }
  }

  expect ticks == List.filled_by(360, i => i) + List.filled_by(160, i => 399 + i)
}
