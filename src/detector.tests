const rate: Rate = 10

// A hum whose power is 1.
fn hum(seconds: Size) -> List<Level> { List.filled_by(seconds * rate, i => 1 - 2 * (i % 2)) }

fn hum_with(seconds: Size, swings: [(Size, Level)]) -> List<Level> {
  var levels = hum(seconds)
  for (tick, level) in swings { levels[tick] = level }
  levels
}

fn detect(levels: [Level], gaps: [(Int, Int)] = []) -> List<Detection> {
  var detector = Detector.new(rate, 6), found = List<Detection>()
  for tick, level in levels {
    if gaps.any(gap => gap.0 <= tick < gap.1) { continue }
    if detector.push(Motion { tick, level }) is some(event) { found.push(event) }
  }

  found
}

test "a swing is picked out with the wiggle around it" {
  levels = hum_with(60, [(400, 20), (403, -90)])
  wiggle = copy levels[374..454]
  expect detect(levels)
    == [Detection { onset: 400, since: 300, peak: 403, end: 500, height: 90, wiggle }]
}

test "the recent power has to exceed six times the background's" {
  // With eight samples of hum, these make the second's energy 60 and 61.
  expect detect(hum_with(60, [(400, 6), (401, 4)])).is_empty()
  expect detect(hum_with(60, [(400, 7), (401, 2)])).size == 1
}

test "the peak may come before the trigger" {
  expect detect(hum_with(60, [(400, 7), (405, 3)])).map(e => (e.onset, e.peak)) == [(405, 400)]
}

test "the peak may be a swing that didn't trigger, up to ten seconds before the onset" {
  levels = hum_with(60, [(320, 7), (410, 6), (415, 6)])
  wiggle = copy levels[291..371]
  expect detect(levels)
    == [Detection { onset: 415, since: 315, peak: 320, end: 515, height: 7, wiggle }]
  expect detect(hum_with(60, [(315, 7), (410, 6), (415, 6)])).map(e => e.peak) == [315]
  expect detect(hum_with(60, [(314, 7), (410, 6), (415, 6)])).map(e => e.peak) == [410]
}

test "the search for a peak doesn't go back into the last event" {
  // The first event ends at 539, and it takes both swings of 25 to trigger the second.
  (stray, peak) = each((539, 600), (540, 540))
  levels = hum_with(90, [(400, 20), (480, 60), (stray, 26), (600, 25), (605, 25)])
  expect detect(levels).map(e => e.peak) == [480, peak]
}

test "two waves up to ten seconds apart are one event, and two further apart are two" {
  expect detect(hum_with(90, [(400, 20), (440, 60)])).map(e => e.peak) == [440]
  expect detect(hum_with(90, [(400, 20), (500, 60)])).map(e => e.peak) == [500]
  expect detect(hum_with(90, [(400, 20), (501, 60)])).map(e => e.peak) == [400, 501]
}

test "a swing in one event's ten seconds isn't the peak of another" {
  // Neither of the last two swings is loud without the other.
  expect detect(hum_with(90, [(400, 20), (500, 10), (505, 8)])).map(e => e.peak) == [400]
  expect detect(hum_with(90, [(400, 20), (501, 10), (505, 8)])).map(e => e.peak) == [400, 501]
  expect detect(hum_with(90, [(400, 20), (500, 8), (505, 10)])).map(e => e.peak) == [400, 505]
}

test "past its ten seconds, an event ends five seconds after it was last loud" {
  expect detect(hum_with(90, [(400, 20), (480, 60)])).map(e => e.end) == [539]
}

test "a lasting rise in the noise is one event, and it doesn't hide later ones" {
  var levels = hum(40) + hum(100).map(level => level * 50)
  levels[1200] = 2000
  expect detect(levels).map(e => e.onset) == [400, 1200]
}

test "it waits for a whole background, at the start and after a gap" {
  expect detect(hum_with(60, [(299, 90)])).is_empty()
  expect detect(hum_with(60, [(300, 90)])).size == 1
  expect detect(hum_with(90, [(400, 90)]), [(100, 101)]).is_empty()
  expect detect(hum_with(90, [(401, 90)]), [(100, 101)]).size == 1
}

test "an event that a gap cuts into is dropped" {
  expect detect(hum_with(90, [(400, 90)]), [(420, 421)]).is_empty()
}

test "the largest levels at the highest rate and ratio fit" {
  var detector = Detector.new(1000, 1000)
  for tick in 0..32_000 {
    expect detector.push(Motion { tick, level: 1 << 42 }) is none
  }
}

type Swings = List<(u16, i8)> where it.size <= 20

fn scattered(swings: Swings) -> List<Level> {
  hum_with(150, swings.map(((at, level)) => (Int(at) * 37 % 1500, Int(level))))
}

// Written from the rule in README.md: an event begins when the last second is louder than the 30
// before it. It lasts at least ten seconds, and ends five seconds after it was last loud and after
// its largest swing. That's looked for from ten seconds before the onset, but only one second of
// those can be in the last event. It isn't listed if that swing was in an earlier event's first ten
// seconds.
fn plain_detect(levels: [Level]) -> List<Detection> {
  loud = List.filled_by(
    levels.size,
    t => t >= 309
      and 30 * levels[t - 9..t + 1].sum(x => x * x) > 6 * levels[t - 309..t - 9].sum(x => x * x),
  )
  var found = List<Detection>(), onset: Int? = none, last_end = -1
  for now in 0..levels.size {
    if onset is none and loud[now] { onset = now }
    start = onset else continue
    from = min(max(start - 100, last_end + 1), start - 9)
    height = levels[from..now + 1].map(x => x.abs()).max() else 0
    peak = from + (levels[from..].find_where(x => x.abs() == height) else 0)
    if now >= start + 100 and now >= peak + 50 and not loud[now - 49..now + 1].has(true) {
      wiggle = copy levels[peak - 29..peak + 51]
      if found.all(earlier => peak > earlier.onset + 100) {
        found.push(Detection { onset: start, since: from, peak, end: now, height, wiggle })
      }

      (onset, last_end) = (none, now)
    }
  }

  found
}

test "it agrees with a plain version" (swings: Swings) {
  levels = scattered(swings)
  expect detect(levels) == plain_detect(levels)
}

test "gaps never add an event where there was none" (swings: Swings, holes: [(u16, u8); 2]) {
  levels = scattered(swings)
  gaps = holes.map(((at, size)) => (Int(at) * 41 % 1500, Int(at) * 41 % 1500 + size))

  // The hum lets an event that's still under way finish.
  whole = detect(levels + hum(10))
  for event in detect(levels, gaps) {
    expect whole.any(real => real.onset <= event.onset <= real.end)
  }
}
