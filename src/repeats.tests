// Repeats of one quake share a family and two sources don't, starting from the samples in the file.
import random
import ./bands { Band }
import ./findings { Findings }
import ./harness { findings_of, listed }
import ./labels
import ./recordings {
  Speed, Wave, add_chord, add_wave, block, noise, noisy_ground, quiet_ground, swing,
}
import ./samples { Rate }

test "repeats of a high-pitched quake are one family, whichever of two swings is the larger" {
  // At 200 samples a second, a 40 Hz quake has two swings five samples apart and nearly as tall.
  quake = [300, 950, 600, -550, -900, 0, 945, 550, -500, -800, 0, 700, 400, -350, -500, 0, 300]
  var values = noise(1800).map(value => value / 10)
  for number in 0..4 {
    at = (40 + 40 * number) * 200
    for i, swing in quake { values[at + i] += swing }
    if number >= 2 { values[at + 6] += 20 }
  }

  expect findings_of(block(values, sps: 200)).families.of_event == [0, 0, 0, 0]
}

test "repeats are one family, whichever of their two waves is the taller" {
  var values = quiet_ground(seconds: 380)
  spacing = each(700, 350, 950)
  for i, height in [850, 1050, 850, 1050] {
    add_wave(edit values, 6000 + 8000 * i, height, 12)
    add_wave(edit values, 6000 + 8000 * i + spacing, 1000, 7)
  }

  expect listed(findings_of(block(values, sps: 100)))
    == ["A 06:01:00 897", "A 06:02:20 987", "A 06:03:40 897", "A 06:05:00 987"]
}

test "an event that holds quakes from two sources doesn't draw them into one family" {
  var values = quiet_ground(seconds: 460)
  for tick in [6000, 14_000, 22_000] { add_wave(edit values, tick, 1000, 7) }
  for tick in [22_600, 30_000, 38_000] { add_wave(edit values, tick, 850, 12) }
  expect findings_of(block(values, sps: 100)).families.of_event == [0, 0, 0, 1, 1]
}

test "faint repeats find their family" {
  var values = noisy_ground(30_000)
  for tick in [6000, 14_000, 22_000] { add_wave(edit values, tick, 320, 7) }
  found = findings_of(block(values, sps: 100))
  expect found.events.map(event => labels.short_counts(event.counts)) == ["297", "304", "307"]
  expect found.families.of_event == [0, 0, 0]
}

// Each quake has a block of its own, with slight noise and with its time counted from the 32nd
// second.
fn findings_of_quakes(quakes: [List<Wave>], rate: Rate) -> Findings {
  var rng = random.new(1), text = ""
  for number, waves in quakes {
    var values = List<Int>()
    for tick in -32 * rate..24 * rate {
      values.push(rng.between(-10, 10) + swing(waves, F64(tick) / F64(rate)))
    }

    text.add(block(values, number * 100 * rate, rate))
  }

  findings_of(text)
}

table Fading | seconds: F64 {
  quick      | 0.15
  usual      | 0.5
  slow       | 2.5
  lasting    | 6.0
}

// One voice has about the same height at any rate and pitch, and nothing in common with another.
data Voice { fading: Fading, pitch: u8 }

fn Voice.wave(self, is_high: Bool, start: F64, height: F64, rate: Rate) -> Wave {
  top = if rate < 40 { 0.2 * F64(rate) + 2.0 } else { min(F64(rate), 100.0) / 8.0 }
  hertz = top * ((if is_high { 1.0 } else { 0.45 }) - 0.01 * F64(@pitch % 8))
  Wave { start, height: 10_000.0 * height, hertz, fade_seconds: @fading.seconds }
}

// From two seconds to ten.
fn second_start(drawn: u8) -> F64 { 10.0 - F64(Int(drawn) * 29 % 81) / 10.0 }

test "clear repeats are one family and are lined up, whichever of two waves is the taller" (
  voices: (Voice, Voice),
  spacing: u8,
  delay: u8,
  is_first_taller: Bool,
  speed: Speed,
) {
  // The repeat comes part of a sample later, where the rate is high enough to show its waves well.
  rate = speed.rate
  late = if rate < 40 { 0.0 } else { F64(delay % 8) / 8.0 / F64(rate) }
  heights = if is_first_taller { (1.3, 0.8) } else { (0.8, 1.3) }
  quakes = [(0.0, heights.0), (late, heights.1)].map(
    ((start, height)) => copy [
      voices.0.wave(true, start, height, rate),
      voices.1.wave(false, start + second_start(spacing), 1.0, rate),
    ][..]
  )

  found = findings_of_quakes(quakes, rate)
  expect found.families.of_event == [0, 0]

  // The lag makes up for where each one's largest swing is. Lasting tones can agree best a swing
  // out of step, and at a low rate a swing takes longer than a quarter of a second.
  lag = 1s * (found.events[1].closest?.fit.lag else panic("it has an earlier event")) / rate
  error = (found.events[1].peak - 100s - found.events[0].peak - lag).abs()
  expect error < 250ms or error.float_seconds() * quakes[0][1].hertz < 1.25
}

test "a lasting wave's tail isn't taken for the other wave, though it's taller" {
  quakes = [13_000.0, 5000.0].map(
    height => copy [
      Wave { start: 0.0, height, hertz: 12.0, fade_seconds: 0.5 },
      Wave { start: 7.0, height: 10_000.0, hertz: 5.0, fade_seconds: 6.0 },
    ][..]
  )

  expect findings_of_quakes(quakes, 100).families.of_event == [0, 0]
}

test "a lasting wave doesn't put a brief one out of step, in a repeat that's half a sample late" {
  quakes = [(0.0, 8000.0), (0.005, 13_000.0)].map(
    ((start, height)) => copy [
      Wave { start, height, hertz: 12.25, fade_seconds: 6.0 },
      Wave { start: start + 9.7, height: 10_000.0, hertz: 5.625, fade_seconds: 0.15 },
    ][..]
  )

  expect findings_of_quakes(quakes, 100).families.of_event == [0, 0]
}

test "repeats are one family if their waves are about as far apart as a wiggle slides" {
  (start, fades) = (F64(each(230..=330)) / 100.0, each((0.5, 6.0), (0.15, 0.15)))
  quakes = [8000.0, 13_000.0].map(
    height => copy [
      Wave { start: 0.0, height, hertz: 3.92, fade_seconds: fades.0 },
      Wave { start, height: 10_000.0, hertz: 1.6, fade_seconds: fades.1 },
    ][..]
  )

  expect findings_of_quakes(quakes, 10).families.of_event == [0, 0]
}

fn likeness_of(one: Wave, other: Wave, rate: Rate) -> Int {
  findings_of_quakes([[one], [other]], rate).events[1].closest?.fit.likeness else 0
}

// Whether two quakes from each source have a family to themselves, with these events among them.
fn are_kept_apart(high: Wave, low: Wave, mixed: [List<Wave>], order: Int, rate: Rate) -> Bool {
  var quakes: List<List<Wave>> = [[high], [high], [low], [low]], rng = random.new(order)
  quakes.extend(mixed)
  rng.shuffle(edit quakes)
  families = findings_of_quakes(quakes, rate).families.of_event
  expect families.size == quakes.size

  var highs = List<Size?>(), lows = List<Size?>()
  for i, waves in quakes {
    if waves == [high] { highs.push(families[i]) } else if waves == [low] { lows.push(families[i]) }
  }

  expect highs[0] is not none
    and highs[1] == highs[0]
    and lows[0] is not none
    and lows[1] == lows[0]
  highs[0] != lows[0]
}

test "an event that holds quakes from two sources never draws them into one family" (
  voices: (Voice, Voice),
  spacing: u8,
  is_high_first: Bool,
  height: u8,
  order: u8,
  speed: Speed,
) {
  rate = speed.rate
  (high, low) = (voices.0.wave(true, 0.0, 1.0, rate), voices.1.wave(false, 0.0, 1.0, rate))
  (first, second) = if is_high_first { (high, low) } else { (low, high) }
  start = F64(Int(spacing) * 29 % 201) / 20.0
  mixed: List<Wave> = [first, Wave { ..second, start, height: 5000.0 + 1000.0 * F64(height % 16) }]

  // A blend can truly be 80% like each of two quakes that are themselves 28% alike.
  is_blend = start < 1.0 and likeness_of(high, low, rate) >= 280

  // A wave that fades within two samples is just a click, and if it comes between two samples, it
  // can match the other source all by itself.
  is_click = second.fade_seconds * F64(rate) < 2.0 and likeness_of(first, mixed[1], rate) >= 800
  expect are_kept_apart(high, low, [mixed], Int(order), rate) or is_blend or is_click
}

test "two events that each hold both sources' quakes don't link them, if their spacings differ" {
  high = Wave { start: 0.0, height: 10_000.0, hertz: 12.0, fade_seconds: 0.5 }
  low = Wave { ..high, hertz: 7.0 }
  mixed: List<List<Wave>> = [
    [high, Wave { ..low, start: 6.0, height: 8500.0 }],
    [high, Wave { ..low, start: each(3.5, 5.5, 6.5, 9.0), height: 11_500.0 }],
  ]
  expect are_kept_apart(high, low, mixed, each(0..8), 100)
}

fn sizes(found: Findings) -> Text {
  found.events.map(event => event.counts.to_fixed(0)).join(" ")
}

// Four repeats, of which the second and the fourth come half a sample late.
fn half_late(hertz: F64, sps: Int) -> Text {
  var values = noisy_ground(380 * sps)
  for i in 0..4 {
    add_chord(edit values, F64((60 + 80 * i) * sps) + 0.5 * F64(i % 2), 10_000, [hertz], 2.0, sps)
  }

  block(values, sps: sps)
}

test "repeats that arrive between two samples are one family" {
  found = findings_of(half_late(25.0, 100))
  expect sizes(found) == "9639 6802 9617 6797" and found.families.of_event == [0, 0, 0, 0]
}

test "repeats between two samples are one family with a band, at a high pitch and at a low rate" {
  (hertz, sps, band) =
    each<(F64, Int, Band?)>((25.0, 100, Band.read("10-40")), (33.0, 100, none), (5.0, 20, none))
  expect findings_of(half_late(hertz, sps), band).families.of_event == [0, 0, 0, 0]
}

type Hundredths = Int where 0 <= it < 100

test "an exact repeat is nearly 100% alike wherever it arrives, up to a third of the rate" (
  tones: [(Hundredths, Fading); 2],
  delays: (Hundredths, Hundredths),
  speed: Speed,
) {
  // The tones last at least ten samples, since a briefer one has much that's faster than itself.
  rate = F64(speed.rate)
  quakes = [delays.0, delays.1].map(delay => tones[..].map(((pitch, fading)) => Wave {
    start: F64(delay) / 100.0 / rate,
    height: 10_000.0,
    hertz: rate / 3.0 * (1.0 - 0.007 * F64(pitch)),
    fade_seconds: max(min(fading.seconds, 2.5), 10.0 / rate),
  }))

  expect (findings_of_quakes(quakes, speed.rate).events[1].closest?.fit.likeness else 0) >= 950
}

// Four quakes, each with a brief wave at 12 Hz and a lasting one that's `spacing` ticks later.
fn brief_and_lasting(heights: [Int], spacing: Int, lasting_hertz: [Int]) -> Findings {
  var values = noisy_ground(38_000)
  for i in 0..4 {
    first = 6000 + 8000 * i
    add_wave(edit values, first + max(-spacing, 0), heights[i % 2], 12, 10.0)
    add_wave(edit values, first + max(spacing, 0), 320, lasting_hertz[i % 2], 0.5)
  }

  findings_of(block(values, sps: 100))
}

test "small repeats are one family when a brief wave is the taller" {
  found = brief_and_lasting([500, 500], 700, [7, 7])
  expect sizes(found) == "415 389 415 421" and found.families.of_event == [0, 0, 0, 0]
  expect brief_and_lasting([500, 500], -700, [7, 7]).families.of_event == [0, 0, 0, 0]
  expect brief_and_lasting([350, 500], 700, [7, 7]).families.of_event == [0, 0, 0, 0]
}

test "two small sources that share just a brief wave stay apart" {
  expect brief_and_lasting([500, 500], 700, [7, 5]).families.of_event == [0, 1, 0, 1]
}

test "an event with one source's brief wave and another's lasting one doesn't link them" {
  var values = noisy_ground(46_000)
  for tick in [6000, 14_000, 22_000] { add_wave(edit values, tick, 5000, 12, 10.0) }
  for tick in [22_700, 30_000, 38_000] { add_wave(edit values, tick, 3000, 7, 0.5) }
  expect findings_of(block(values, sps: 100)).families.of_event == [0, 0, 0, 1, 1]
}

// A wave fades in a tenth of a second, doubled this many times.
type Length = Int where 0 <= it <= 5

test "small repeats are one family, whichever wave is the taller and however long each lasts" (
  lengths: (Length, Length),
  spacing: u8,
  heights: (Bool, Bool),
  pitches: (u8, u8),
) {
  // The lowest wave swings ten times as far as the noise.
  start = F64(100 - Int(spacing) * 29 % 96) / 10.0
  (first_fade, second_fade) = (0.1 * 2.0.powi(lengths.0), 0.1 * 2.0.powi(lengths.1))
  quakes = [heights.0, heights.1].map(
    is_taller => copy [
      Wave {
        start: 0.0,
        height: if is_taller { 200.0 } else { 130.0 },
        hertz: 11.0 + F64(pitches.0 % 8),
        fade_seconds: first_fade,
      },
      Wave { start, height: 160.0, hertz: 5.0 + F64(pitches.1 % 4), fade_seconds: second_fade },
    ][..]
  )

  expect findings_of_quakes(quakes, 100).families.of_event == [0, 0]
}

test "a quake with a long tail is one family, whichever wave is the taller" {
  var values = noisy_ground(38_000)
  for i, height in [6000, 12_000, 6000, 12_000] {
    add_wave(edit values, 6000 + 8000 * i, height, 12)
    add_chord(edit values, F64(6600 + 8000 * i), 3000, [3.5, 4.4, 7.1, 8.9], 0.2)
  }

  found = findings_of(block(values, sps: 100))
  expect sizes(found) == "9711 11150 9718 11181" and found.families.of_event == [0, 0, 0, 0]
}

// Several tones that beat, from a twentieth of the rate to a third.
fn beating(seed: Int, start: F64, length: Length, rate: Rate) -> List<Wave> {
  var rng = random.new(seed), tones = List<Wave>()
  for _ in 0..1 + seed % 8 {
    hertz = F64(rate) * (0.05 + 0.28 * rng.float())
    tones.push(Wave {
      start,
      height: 1000.0,
      hertz: max(hertz, 1.5),
      fade_seconds: max(0.2 * 2.0.powi(length), 4.0 / F64(rate)),
    })
  }

  tones
}

// The same tones, with this largest swing.
fn as_tall_as(height: F64, tones: [Wave], rate: Rate) -> List<Wave> {
  swings =
    List.filled_by(8 * rate, i => swing(tones, tones[0].start + F64(i) / F64(4 * rate)).abs())
  tallest = swings.max() else panic("there are swings")
  tones.map(tone => Wave { ..tone, height: tone.height * height / F64(tallest) })
}

test "clear repeats are one family, whatever their two waves are and wherever they arrive" (
  seeds: (u8, u8),
  lengths: (Length, Length),
  spacing: u8,
  delay: Hundredths,
  speed: Speed,
) {
  // The later wave begins within nine seconds, to leave its tones time to peak together.
  (rate, start) = (speed.rate, F64(90 - Int(spacing) * 29 % 86) / 10.0)
  quakes = [(0.0, 7000.0), (F64(delay) / 100.0 / F64(rate), 14_000.0)].map(((late, height)) => {
    as_tall_as(height, beating(seeds.0, late, lengths.0, rate), rate)
      + as_tall_as(10_000.0, beating(1000 + Int(seeds.1), late + start, lengths.1, rate), rate)
  })

  expect findings_of_quakes(quakes, rate).families.of_event == [0, 0]
}
