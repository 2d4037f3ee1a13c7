// Making an event larger never changes its family, starting from the samples in the file.
import random
import ./findings { Findings }
import ./harness { findings_of }
import ./labels
import ./recordings { Speed, Wave, add_wave, block, quiet_ground, swing }
import ./samples { Rate }

// A minute of noise of up to 3000 counts, with a quake from its 36th second. All that the quake's
// wiggle could cover is multiplied by `factor`. That begins with a lull, so that it's the waves
// that trigger and not the multiplied noise before them.
fn minute(waves: [Wave], rate: Rate, factor: Int) -> List<Int> {
  var rng = random.new(1), values = List<Int>()
  for tick in -36 * rate..24 * rate {
    noise = if -4 * rate <= tick < 0 { rng.between(-10, 10) } else { rng.between(-3000, 3000) }
    is_event = -4 * rate <= tick < 20 * rate
    values.push(
      if is_event { (noise + swing(waves, F64(tick) / F64(rate))) * factor } else { noise }
    )
  }

  values
}

// The quake, and after a gap the same quake `factor` times as large, on another offset.
fn with_larger_copy(waves: [Wave], rate: Rate, factor: Int) -> Findings {
  small = block(minute(waves, rate, 1).map(value => value + 4000), sps: rate)
  large = block(minute(waves, rate, factor).map(value => value - 900), 100 * rate, rate)
  findings_of(small + large)
}

fn expect_same_but_larger(found: Findings, factor: Int) {
  expect found.families.of_event == [0, 0]
  expect found.events[1].shape.wiggle_points() == found.events[0].shape.wiggle_points()
  expect (found.events[1].counts / found.events[0].counts - F64(factor)).abs() < 1e-9
}

test "a sharp first wave is the largest swing, whether or not it's large enough to trigger" {
  waves = [
    Wave { start: 0.0, height: 40_000.0, hertz: 20.0, fade_seconds: 0.025 },
    Wave { start: each(2.0, 6.0, 9.0), height: 18_000.0, hertz: 5.0, fade_seconds: 2.5 },
  ]
  factor = each(2, 50)
  found = with_larger_copy(waves, 100, factor)
  expect found.events[0].onset - recordings.start > 37s
  expect found.events[1].onset - (recordings.start + 100s) < 37s
  expect_same_but_larger(found, factor)
}

// The faintest of each kind doesn't trigger, and a sharp wave can be the taller without triggering.
table Kind | fade_seconds: F64 | min_height: F64 {
  sharp    | 0.025             | 20_000.0
  short    | 0.3               | 8000.0
  ringing  | 2.5               | 5000.0
}

data Drawn { kind: Kind, start: u8, height: u8, pitch: u8 }

// Every wave begins in the quake's first nine seconds.
fn wave_of(drawn: Drawn, rate: Rate) -> Wave {
  Wave {
    start: F64(Int(drawn.start) * 7 % 19) / 2.0,
    height: drawn.kind.min_height * (F64(drawn.height % 8) / 2.0).exp2(),
    hertz: min(F64(rate), 80.0) * (0.1 + 0.02 * F64(drawn.pitch % 16)),
    fade_seconds: drawn.kind.fade_seconds,
  }
}

test "a larger copy of a quake has the same wiggle, at any rate and whichever wave triggers" (
  quake: [Drawn; 3],
  speed: Speed,
  larger_by: u8,
) {
  factor = 2 + Int(larger_by)
  found = with_larger_copy(quake.map(drawn => wave_of(drawn, speed.rate)), speed.rate, factor)

  // The smaller one may be too faint to be an event at all.
  if found.events.any(event => event.onset < recordings.start + 1m) {
    expect_same_but_larger(found, factor)
  }
}

// Eighty seconds of noise with these waves from the 40th, all multiplied from the tick `from` on.
fn without_a_lull(waves: [Wave], rate: Rate, from: Int, factor: Int) -> Findings {
  var rng = random.new(1), values = List<Int>()
  for tick in 0..80 * rate {
    value = rng.between(-3000, 3000) + swing(waves, F64(tick) / F64(rate) - 40.0)
    values.push(4000 + if tick < from { value } else { value * factor })
  }

  findings_of(block(values, sps: rate))
}

test "every event is still listed with its wiggle, however much sooner a larger copy triggers" (
  shaking: [Drawn; 2],
  sharp: (u8, u8),
  speed: Speed,
  sooner: u8,
  larger_by: u8,
) {
  // The waves are spread over 18 seconds, so they may be one event or two. They're near the
  // trigger's level, where size matters most.
  drawn = shaking[..] + [Drawn { kind: :sharp, start: sharp.0, height: sharp.1, pitch: 7 }]
  waves = drawn.map(each => {
    wave = wave_of(Drawn { ..each, height: 1 + each.height % 3 }, speed.rate)
    Wave { ..wave, start: wave.start * 2.0 }
  })

  (from, factor) = ((36 - Int(sooner) % 12) * speed.rate, 2 + Int(larger_by))
  larger = without_a_lull(waves, speed.rate, from, factor)
  for event in without_a_lull(waves, speed.rate, from, 1).events {
    expect larger.events.any(other => {
      (other.counts / event.counts - F64(factor)).abs() < 1e-9
        and other.shape.fit(event.shape).likeness >= 999
    })
  }
}

// Three like quakes on quiet ground, whose samples at the ticks `from..to` are multiplied. Each
// wave has its delay in samples, its height, its pitch and its decay, as `add_wave` takes them.
fn like_quakes(waves: [(Size, Int, Int, F64)], from: Size, to: Size, factor: Int) -> Findings {
  var values = quiet_ground()
  for tick in [6000, 14_000, 22_000] {
    for (delay, height, hertz, decay) in waves {
      add_wave(edit values, tick + delay, height, hertz, decay)
    }
  }

  for edit value in values[from..to] { value = 4000 + factor * (value - 4000) }
  findings_of(block(values, sps: 100))
}

test "a copy that's large enough to trigger 9.9 s sooner is listed once, in its family" {
  found = like_quakes([(0, 200, 20, 40.0), (990, 60, 7, 0.5)], 22_000, 24_500, each(1, 3, 50))
  expect found.families.of_event == [0, 0, 0]
}

test "a copy whose noise triggers before it keeps its largest swing and its family" {
  (factor, size) = each((1, "146"), (5, "729"))
  found = like_quakes([(0, 100, 7, 2.0), (800, 250, 20, 40.0)], 21_500, 24_500, factor)
  expect found.families.of_event == [0, 0, 0]
  expect found.events.map(event => labels.short_counts(event.counts)) == ["146", "146", size]
}

test "multiplying just an event's samples, as README.md gives them, keeps its whole shape" {
  (waves, from, to) = each<(List<(Size, Int, Int, F64)>, Size, Size)>(
    ([(0, 1000, 7, 2.0)], 20_904, 23_105),
    ([(0, 200, 20, 40.0), (990, 60, 7, 0.5)], 20_901, 23_102),
    ([(0, 100, 7, 2.0), (800, 250, 20, 40.0)], 21_701, 23_902),
  )
  found = like_quakes(waves, from, to, each(2, 50))
  expect found.families.of_event == [0, 0, 0] and found.events[2].shape == found.events[0].shape
}
