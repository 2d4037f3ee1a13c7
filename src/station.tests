import ./harness { findings_of, listed, station_of }
import ./recordings {
  add_quake, add_wave, block, block_at, noise, noisy_quakes, quakes, quiet_ground, rate, start,
}
import ./valley { Quake, Valley }

test "quakes are picked out on time, and sorted by their source" {
  found = findings_of(block(quakes([1, 2, 3, 2, 1, 1])))
  expect found.families.of_event == [1, 0, none, 0, 1, 1]
  for i, event in found.events { expect (event.onset - (start + 1m * (i + 1))).abs() < 500ms }
  expect found.events[3].closest?.event == 1
}

// Whether a quake is far enough from the other quakes and the outages that it has to be found.
fn is_in_the_clear(valley: Valley, quake: Quake) -> Bool {
  (from, to) = (quake.second - 35, quake.second + 15)
  valley.quakes.count(other => from <= other.second <= to) == 1
    and valley.outages.all(outage => outage.1 < from or to < outage.0)
}

fn is_onset_of(onset: Moment, quake: Quake) -> Bool {
  0s <= onset - (start + 1s * quake.second) < 4s
}

test "an hour in the valley gives each clear quake once, and each source a family" {
  var valley = Valley.new(7, start)
  found = findings_of(valley.record(3600))
  for event in found.events {
    expect valley.quakes.any(quake => is_onset_of(event.onset, quake))
  }

  clear = valley.quakes.filter(quake => is_in_the_clear(valley, quake))
  expect valley.quakes.size == 19 and clear.size == 14
  var families = List<Size?>()
  for i, quake in clear {
    expect found.events.count(event => is_onset_of(event.onset, quake)) == 1
    event =
      found.events.find_where(event => is_onset_of(event.onset, quake)) else panic("it's there")
    families.push(found.families.of_event[event])
    for earlier in 0..i {
      is_kin = families[i] is not none and families[earlier] == families[i]
      expect is_kin == (quake.source is not none and clear[earlier].source == quake.source)
    }
  }
}

// Three quakes, whose second waves come `spacing` after their first, at 100 samples a second.
fn distant_quakes(spacing: Duration, last_factor: Int = 1) -> List<Int> {
  var values = quiet_ground()
  for (tick, factor) in [(6000, 1), (14_000, 1), (22_000, last_factor)] {
    add_wave(edit values, tick, 400 * factor, 12)
    add_wave(edit values, tick + spacing / 10ms, 1000 * factor, 7)
  }

  values
}

test "a distant quake's two waves are one event" {
  found = findings_of(block(distant_quakes(each(7s, 9.5s)), sps: 100))
  expect listed(found) == ["A 06:01:00 897", "A 06:02:20 897", "A 06:03:40 897"]
}

test "a distant quake that's 50 times as large stays in its family" {
  found = findings_of(block(distant_quakes(7s, last_factor: 50), sps: 100))
  expect listed(found) == ["A 06:01:00 897", "A 06:02:20 897", "A 06:03:39 44.7k"]
}

test "waves that are eleven seconds apart are two events" {
  expect findings_of(block(distant_quakes(11s), sps: 100)).families.of_event == [0, 1, 0, 1, 0, 1]
}

test "a quake is one event though the file pauses between its waves" {
  values = distant_quakes(7s)
  var station = station_of(block(values[..6400], sps: 100))
  expect station.findings.events.is_empty()
  for value in values[6400..] { station.read("{value}\n") }
  expect listed(station.findings) == ["A 06:01:00 897", "A 06:02:20 897", "A 06:03:40 897"]
}

test "a gap between a quake's waves keeps it off the list" {
  values = distant_quakes(7s)
  found = findings_of(block(values[..6680], sps: 100) + block(values[6681..], 6681, 100))
  expect listed(found) == ["A 06:02:20 897", "A 06:03:40 897"]
}

test "a weak second wave that takes until after the ten seconds to trigger isn't listed" {
  var values = quiet_ground()
  add_wave(edit values, 3200, 18_300, 12)
  add_wave(edit values, 4100, 7900, 7)
  expect findings_of(block(values, sps: 100)).events.size == 1
}

type SpacingTicks = Int where 0 <= it <= 1100

test "two waves within ten seconds are one event" (spacing: SpacingTicks, first: u8, second: u8) {
  var values = quiet_ground()
  values.truncate(5600)
  (first_height, second_height) = (200 + 100 * Int(first), 200 + 100 * Int(second))
  add_wave(edit values, 3200, first_height, 12)
  add_wave(edit values, 3200 + spacing, second_height, 7)
  events = findings_of(block(values, sps: 100)).events
  expect (events[0].onset - (start + 32s)).abs() <= 250ms
  expect every i in 1..events.size { events[i].onset - events[i - 1].onset > 10s }

  if spacing <= 1050 { expect events.size == 1 }
}

type Cuts = List<u16> where it.size <= 30

// Turns any numbers into the ends of the pieces that `size` items are cut into.
fn piece_ends(cuts: Cuts, size: Size) -> List<Int> {
  cuts.map(cut => Int(cut) * 97 % size).sorted() + [size]
}

test "the events are the same however the bytes are divided" (cuts: Cuts) {
  values = quakes([1, 1])
  text = block(values[..100]) + block(values[200..], 200)
  var station = station_of(""), from = 0
  for to in piece_ends(cuts, text.size) {
    station.read(text.bytes[from..to])
    from = to
  }

  expect station.findings.events.size == 2 and station.findings == findings_of(text)
}

test "the events are the same however the samples are divided into blocks" (
  cuts: Cuts,
  resent: u8,
) {
  values = quakes([1, 1])
  var text = "", from = 0
  for to in piece_ends(cuts, values.size) {
    first = max(from - resent % 4, 0)
    text.add(block(values[first..to], first))
    from = to
  }

  expect findings_of(text) == findings_of(block(values))
}

test "quakes are found after a restart that's half a sample out of step, though the clock jitters" {
  values = quakes([1, 1, 1])
  var text = block(noise(5), -60 * rate)
  for second in 0..values.size / rate by 10 {
    jitter = if second % 20 == 0 { 1ms } else { -1ms }
    moment = start + 1s * second + 25ms + jitter
    text.add(block_at(values[second * rate..(second + 10) * rate], moment, rate))
  }

  expect findings_of(text).families.of_event == [0, 0, 0]
}

test "a new block changes nothing at any rate, even inside a fill or with samples sent twice" (
  sps: Rate,
  fill: Fill,
  cut: u16,
  resent: u8,
) {
  (ground, lost) = (noise(100)[..2 * sps].map(value => value + 4000), filler(fill, 0, sps))
  values = ground + lost + ground
  at = ground.size - 1 + Int(cut) % (lost.size + 3)
  first = at - resent % 4
  divided = station_of(block(values[..at], sps: sps) + block(values[first..], first, sps))
  whole = station_of(block(values, sps: sps))
  expect whole.paper.has_gap(start, start + 5s)
  expect divided.paper == whole.paper and divided.activity() == whole.activity()
}

test "a larger event stays in its family, though it triggers sooner" (factor: u16, which: u8) {
  var values = quakes([1, 2, 1, 3, 2])
  for edit value in values[(Int(which) % 5 * 60 + 56) * rate..(Int(which) % 5 * 60 + 69) * rate] {
    value *= Int(factor) + 1
  }

  expect findings_of(block(values)).families.of_event == [0, 1, 0, none, 1]
}

type Outage = missing | damaged | zeros | held | clock_set_back

test "no kind of gap triggers, whatever the offset does" (
  outage: Outage,
  at: u8,
  length: u8,
  jump: i16,
) {
  (from, to) = (30 * rate + Int(at), 31 * rate + Int(at) + length)
  before = noise(100)[..from].map(value => value + 5000)
  after = noise(50, seed: 2).map(value => value + 5000 + 1000 * Int(jump))
  text = match outage {
    :missing => block(before) + block(after, from + 1 + length)
    :damaged => block(before) + "?\n".repeat(1 + Int(length)) + block(after, from + 1 + length)
    :zeros => block(before + List.filled(to - from, 0) + after)
    :held => block(before + List.filled(to - from, before[from - 1]) + after)
    :clock_set_back => block(before) + block(after.map(value => value + 100), from - 1 - length)
  }

  expect findings_of(text).events.is_empty()
}

type Fill = zeros | lowest | constant

// A fill that's `extra` samples longer than the shortest of its kind.
fn filler(fill: Fill, extra: Size, sps: Size) -> List<Int> {
  match fill {
    :zeros => List.filled(5 + extra, 0)
    :lowest => List.filled(1 + extra, -2147483648)
    :constant => List.filled(sps + extra, 77)
  }
}

test "a gap that was filled is just like one that was left out" (
  fill: Fill,
  at: u16,
  extra: u8,
  offset: i16,
  since: u8,
) {
  // The ground is far enough from zero that a drop to it stands out, even during the quake.
  middle = Int(offset) + if offset < 0 { -2000 } else { 2000 }
  values = quakes([1]).map(value => value + middle) + noise(30).map(value => value + middle)
  lost = filler(fill, Int(extra), rate)
  from = rate + Int(at) * 37 % (80 * rate)
  (before, to) = (values[..from], from + lost.size)
  after = values[to..=to + since]
  var filled = station_of(block(before + lost + after))
  var left_out = station_of(block(before) + block(after, to))
  expect filled.activity() == left_out.activity()

  rest = block(values[to + after.size..], to + after.size)
  filled.read(rest)
  left_out.read(rest)
  expect listed(filled.findings) == listed(left_out.findings)
  expect filled.findings == left_out.findings and filled.paper == left_out.paper
}

test "a held value that begins just before an event ends keeps it off the list" {
  var values = quiet_ground()
  add_wave(edit values, 6000, 1000, 7)
  for edit value in values[6960..7060] { value = 4000 }
  expect listed(findings_of(block(values, sps: 100))) == []
}

test "a sensor that's held at its limit for a second is a gap, and for any less it isn't" {
  (count, has_gap, expected) = each<(Size, Bool, List<Text>)>(
    (100, true, ["A 06:01:00 295", "A 06:03:40 284"]),
    (99, false, ["A 06:01:00 295", "• 06:02:20 490", "A 06:03:40 284"]),
  )
  var values = noisy_quakes([320, 320, 320])
  values[14_100..14_100 + count].fill(5000)
  station = station_of(block(values, sps: 100))
  expect listed(station.findings) == expected
    and station.paper.has_gap(start, start + 5m) == has_gap
}

test "a jump in the offset does trigger if there's no gap" {
  expect findings_of(block(noise(40) + noise(20).map(value => value + 1000))).events.size == 1
}

test "detection carries on after a gap, even one of a thousand years" {
  later = 1000 * 365 * 86_400 * rate
  found = findings_of(block(quakes([1])) + block(quakes([1]), later))
  expect found.families.of_event == [0, 0]
}
