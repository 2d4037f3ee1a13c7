import math { pi, tau }

// Eight seconds with a ringing that begins at `start` and dies away.
fn ringing(hertz: F64, start: F64, rate: Rate = 100) -> List<Level> {
  List.filled_by(8 * rate, tick => {
    age = F64(tick) / F64(rate) - start
    height = if age < 0.0 { 0.0 } else { 1e6 * (tau * hertz * age).sin() * (-3.0 * age).exp() }
    height.to_int() else panic("it's finite")
  })
}

fn fit_of(a: [Level], b: [Level]) -> Fit {
  Wiggle.of(normalized(a)).fit(Wiggle.of(normalized(b))).rounded()
}

test "a repeat is found wherever it lies within three seconds" {
  expect fit_of(ringing(6.0, 3.0), ringing(6.0, 3.0)) == Fit { likeness: 1000, lag: 0 }
  expect fit_of(ringing(6.0, 1.0), ringing(6.0, 4.0)) == Fit { likeness: 1000, lag: 300 }
  expect fit_of(ringing(6.0, 3.0), ringing(6.0, 2.5)) == Fit { likeness: 1000, lag: -50 }
  expect fit_of(ringing(6.0, 0.0), ringing(6.0, 4.0)).likeness < 100
}

test "another ringing isn't alike, at any rate" {
  rate = each<Rate>(40, 100, 199, 250, 1000)
  expect fit_of(ringing(6.0, 3.0, rate), ringing(6.0, 2.0, rate)).likeness > 990
  expect fit_of(ringing(6.0, 3.0, rate), ringing(9.0, 3.0, rate)).likeness < 400
}

test "a pulse isn't like its opposite, and silence is like nothing" {
  expect fit_of([0, 0, 9, 0], [0, 0, -9, 0]).likeness == 0
  expect fit_of([0, 0, 0, 0], [0, 0, 0, 0]).likeness == 0
}

test "the longest and fullest shapes fit" {
  rate = each<Rate>(199, 999, 1000)
  wiggle = List.filled<Level>(8 * rate, 1 << 42)
  expect fit_of(wiggle, wiggle).likeness == 1000
}

type Pairs = List<(i16, i16)> where it.size <= 80

test "a larger copy has the very same shape" (pairs: Pairs, factor: u16, rate: Rate) {
  var levels = List.filled<Level>(2 * detector.reach(rate) + 1, 0)
  for (at, level) in pairs { levels[(Int(at) * 37).floor_mod(levels.size)] = level }
  larger: List<Level> = levels.map(level => level * (Int(factor) + 1))
  expect Shape.of(larger, rate) == Shape.of(levels, rate)
}

// The textbook correlation, in floats and on the wiggles as they came. Returns the best at a whole
// sample, and the best at any eighth of one.
fn plain_likeness(a: [Level], b: [Level]) -> (F64, F64) {
  scale = (F64(a.sum(x => x * x)) * F64(b.sum(x => x * x))).sqrt()
  var found = List<F64>(), at_samples = 0.0
  for shift in -(a.size * 3 / 8)..=a.size * 3 / 8 {
    var sum = 0
    for i, level in a { sum += level * (b.get(i + shift) else 0) }
    found.push(if sum == 0 { 0.0 } else { F64(sum) / scale })
    at_samples = max(at_samples, found[found.size - 1])
  }

  var anywhere = at_samples
  for eighth in 8 * 4..8 * (found.size - 5) {
    if eighth % 8 == 0 { continue }
    var sum = 0.0
    for i in eighth / 8 - 4..=eighth / 8 + 5 {
      angle = pi * (F64(i) - F64(eighth) / 8.0)
      sum += found[i] * angle.sin() / angle * (0.54 + 0.46 * (angle / 5.0).cos())
    }

    anywhere = max(anywhere, sum)
  }

  (at_samples, anywhere)
}

// Shaking that's faster than a third of the rate may not be found at its best between samples.
fn expect_textbook(a: [Level], b: [Level]) {
  (at_samples, anywhere) = plain_likeness(a, b)
  expect at_samples - 0.02 < F64(fit_of(a, b).likeness) / 1000.0 < anywhere + 0.02
}

test "likeness is the textbook correlation, whichever comes first" (pairs: Pairs) {
  a: List<Level> = pairs.map(pair => Int(pair.0))
  b: List<Level> = pairs.map(pair => Int(pair.1))

  // Rounding 80 points to thousandths moves each shape by less than 0.9% of its length.
  expect_textbook(a, b)
  expect fit_of(a, b).likeness == fit_of(b, a).likeness
}

// Its pitch is any that the rate can show, and it's loudest at `start`, in the middle second.
data Tone { pitch: u8, start: u16, height: i8, decay: u8 }

// Two seconds of these tones, `delay` samples late.
fn chord(tones: [Tone], delay: Int, rate: Rate) -> List<Level> {
  List.filled_by(2 * rate, tick => tones.sum(tone => {
    age = F64(tick - delay - rate / 2 - Int(tone.start) * 37 % rate)
    fading = (-age.abs() / F64(rate) * F64(4 + tone.decay % 16)).exp()
    turns = age * F64(1 + Int(tone.pitch) * 37 % 90) / 200.0
    (1e4 * F64(tone.height) * fading * (tau * turns).sin()).to_int() else panic("it's finite")
  }))
}

test "likeness is the textbook correlation at any rate and pitch" (
  shared: [Tone; 3],
  own: (Tone, Tone),
  delay: i8,
  rate: Rate,
) {
  a = chord(shared + [own.0], 0, rate)
  b = chord(shared + [own.1], Int(delay) % (rate / 4), rate)
  expect_textbook(a, b)
}

// Jolts of any height, anywhere in an event, with the tallest in the middle.
fn shape_of(jolts: Pairs, rate: Rate) -> Shape {
  var levels = List.filled<Level>(2 * detector.reach(rate) + 1, 0)
  for (at, level) in jolts { levels[(Int(at) * 37).floor_mod(levels.size)] = level }
  levels[detector.reach(rate)] = 1 + (levels.map(level => level.abs()).max() else 0)
  Shape.of(levels, rate)
}

test "any two shapes can be fitted and drawn, and each is just like itself" (
  jolts: (Pairs, Pairs),
  rate: Rate,
) {
  (a, b) = (shape_of(jolts.0, rate), shape_of(jolts.1, rate))
  (upper, lower) = a.lined_up(b, a.fit(b).lag)
  expect upper.size == lower.size and a.fit(a) == Fit { likeness: 1000, lag: 0 }
}
