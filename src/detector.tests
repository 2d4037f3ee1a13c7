// At this rate, an event reaches 108 ticks each way from its peak.
const rate: Rate = 10

// A hum whose power is 1.
fn hum(seconds: Size) -> List<Level> { List.filled_by(seconds * rate, i => 1 - 2 * (i % 2)) }

fn hum_with(seconds: Size, swings: [(Size, Level)]) -> List<Level> {
  var levels = hum(seconds)
  for (tick, level) in swings { levels[tick] = level }
  levels
}

fn detect(levels: [Level], gaps: [(Int, Int)] = []) -> List<Detection> {
  var detector = Detector.new(rate, 6), found = List<Detection>()
  for tick, level in levels {
    if gaps.any(gap => gap.0 <= tick < gap.1) { continue }
    if detector.push(Motion { tick, level }) is some(event) { found.push(event) }
  }

  found
}

test "a swing is picked out with the motion around it" {
  levels = hum_with(60, [(400, 20), (403, -90)])
  around = copy levels[295..512]
  expect detect(levels)
    == [Detection { onset: 400, since: 292, peak: 403, end: 511, height: 90, levels: around }]
}

test "the recent power has to exceed six times the background's" {
  // With eight samples of hum, these make the second's energy 60 and 61.
  expect detect(hum_with(60, [(400, 6), (401, 4)])).is_empty()
  expect detect(hum_with(60, [(400, 7), (401, 2)])).size == 1
}

test "the peak may come before the trigger" {
  expect detect(hum_with(60, [(400, 7), (405, 3)])).map(e => (e.onset, e.peak)) == [(405, 400)]
}

test "the peak may be a swing that didn't trigger, within reach of the one that did" {
  levels = hum_with(60, [(320, 7), (410, 6), (415, 6)])
  around = copy levels[212..429]
  expect detect(levels)
    == [Detection { onset: 415, since: 302, peak: 320, end: 428, height: 7, levels: around }]
  expect detect(hum_with(60, [(302, 7), (410, 6), (415, 6)])).map(e => (e.peak, e.end))
    == [(302, 415)]
  expect detect(hum_with(60, [(301, 7), (410, 6), (415, 6)])).map(e => e.peak) == [410]
}

test "a swing with as tall a one within reach before it isn't a peak, even of a new onset" {
  // The first event ends at 588, and it takes both swings of 25 to trigger again.
  (stray, peaks) = each<(Size, List<Tick>)>((491, [480, 600]), (492, [480]))
  levels = hum_with(90, [(400, 20), (480, 60), (stray, 25), (600, 25), (605, 25)])
  expect detect(levels).map(e => e.peak) == peaks
}

test "two waves within reach are one event, and two further apart are two" {
  expect detect(hum_with(90, [(400, 20), (440, 60)])).map(e => e.peak) == [440]
  expect detect(hum_with(90, [(400, 20), (508, 60)])).map(e => e.peak) == [508]
  expect detect(hum_with(90, [(400, 20), (509, 60)])).map(e => e.peak) == [400, 509]
}

test "a swing within reach of one event's peak isn't the peak of another" {
  // Neither of the last two swings is loud without the other.
  expect detect(hum_with(90, [(400, 20), (508, 10), (513, 8)])).map(e => e.peak) == [400]
  expect detect(hum_with(90, [(400, 20), (509, 10), (513, 8)])).map(e => e.peak) == [400, 509]
  expect detect(hum_with(90, [(400, 20), (508, 8), (513, 10)])).map(e => e.peak) == [400, 513]
}

test "an event lasts for as long as each largest swing is outdone within its reach" {
  levels = hum_with(90, [(400, 20), (500, 21), (600, 22), (700, 22)])
  expect detect(levels).map(e => (e.onset, e.peak, e.end)) == [(400, 600, 708)]
}

test "a lasting rise in the noise is one event, and it doesn't hide later ones" {
  var levels = hum(40) + hum(100).map(level => level * 50)
  levels[1200] = 2000
  expect detect(levels).map(e => e.onset) == [400, 1200]
}

test "the detector waits for a whole background, at the start and after a gap" {
  expect detect(hum_with(60, [(299, 90)])).is_empty()
  expect detect(hum_with(60, [(300, 90)])).size == 1
  expect detect(hum_with(90, [(400, 90)]), [(100, 101)]).is_empty()
  expect detect(hum_with(90, [(401, 90)]), [(100, 101)]).size == 1
}

test "an event that a gap cuts into is dropped" {
  expect detect(hum_with(90, [(400, 90)]), [(420, 421)]).is_empty()
}

test "the largest levels at the highest rate and ratio fit" {
  var detector = Detector.new(1000, 1000)
  for tick in 0..32_000 {
    expect detector.push(Motion { tick, level: 1 << 50 }) is none
  }
}

type Swings = List<(u16, i8)> where it.size <= 20

fn scattered(swings: Swings) -> List<Level> {
  hum_with(150, swings.map(((at, level)) => (Int(at) * 37 % 1500, Int(level))))
}

// The first of the largest swings in `first..=last`.
fn tallest(levels: [Level], first: Int, last: Int) -> Int {
  height = levels[first..=last].map(x => x.abs()).max() else 0
  first + (levels[first..].find_where(x => x.abs() == height) else 0)
}

// Written from the rule in README.md, with every loud moment taken by itself. Its search begins
// within reach of that second's largest swing, and stops at the first swing that no later one
// within reach is taller than. That's an event's peak if it's taller than those before it too.
fn plain_detect(levels: [Level]) -> List<Detection> {
  var found = List<Detection>()
  for onset in 309..levels.size {
    recent = levels[onset - 9..=onset].sum(x => x * x)
    if 30 * recent <= 6 * levels[onset - 309..onset - 9].sum(x => x * x) { continue }
    since = tallest(levels, onset - 9, onset) - 108
    var peak = since
    while peak + 108 < levels.size and tallest(levels, peak, peak + 108) != peak { peak += 1 }
    if peak + 108 >= levels.size or tallest(levels, peak - 108, peak) != peak { continue }
    if found.any(earlier => earlier.peak == peak) { continue }
    (end, height) = (max(peak + 108, onset), levels[peak].abs())
    around = copy levels[peak - 108..=peak + 108]
    found.push(Detection { onset, since, peak, end, height, levels: around })
  }

  found
}

test "the detector agrees with a plain version" (swings: Swings) {
  levels = scattered(swings)
  expect detect(levels) == plain_detect(levels)
}

test "gaps never add an event where there was none" (swings: Swings, holes: [(u16, u8); 2]) {
  levels = scattered(swings)
  gaps = holes.map(((at, size)) => (Int(at) * 41 % 1500, Int(at) * 41 % 1500 + size))

  // The hum lets an event that's still under way finish.
  whole = detect(levels + hum(10))
  for event in detect(levels, gaps) {
    expect whole.any(real => real.onset <= event.onset <= real.end)
  }
}
