import math { tau }

fn filtered(rate: Rate, samples: [Sample], band: Band? = none) -> List<Motion> {
  var filter = Filter.new(rate, band), motions = List<Motion>()
  for sample in samples {
    if filter.push(sample) is some(motion) { motions.push(motion) }
  }

  motions
}

// Returns the share of a wave's height that's left, when it rides on a large offset.
fn gain_at(hertz: F64) -> F64 {
  wave = List.filled_by(1000, tick => {
    height = 1_000_000.0 + 10_000.0 * (tau * hertz * F64(tick) / 100.0).sin()
    Sample { tick, value: i32(height.to_int() else panic("it's finite")) }
  })

  peak = filtered(100, wave).map(motion => motion.level.abs()).max() else 0
  to_counts(peak, Filter.new(100, none).gain()) / 10_000.0
}

expect gain_at(0.0) == 0.0
expect gain_at(0.2) < 0.02
expect 0.9 < gain_at(7.0) < 1.1

test "the filter agrees with a sum that's worked out afresh" (steps: List<(u8, i32)>) {
  var samples = List<Sample>(), tick = 0
  for (roll, value) in steps {
    tick += if roll % 16 == 15 { 2 } else { 1 }
    samples.push(Sample { tick, value })
  }

  var expected = List<Motion>()
  for end in 5..=samples.size {
    five = samples[end - 5..end]
    if five[4].tick - five[0].tick != 4 { continue }
    level = 5 * Int(five[2].value) - five.sum(sample => Int(sample.value))
    expected.push(Motion { tick: five[2].tick, level })
  }

  expect filtered(10, samples) == expected
}

test "the widest swing at the highest rate fits" {
  samples = List.filled_by(501, tick => {
    Sample { tick, value: if tick == 250 { i32.max_value() } else { i32.min_value() } }
  })

  expect filtered(1000, samples) == [Motion { tick: 250, level: 500 * 0xffff_ffff }]
}

// The longest run of samples is several times what the filter keeps.
test "a band's filter agrees with a weighted sum that's worked out afresh, whatever the offset" (
  values: [i16; 7],
  lengths: [u8; 3],
  offset: i16,
) {
  band = Band { low: 1, high: 4 }
  weights = Weights.new(band, 10, 52).values
  var samples = List<Sample>(), expected = List<Motion>(), first = 0
  for length in lengths {
    ground = List.filled_by(length, i => Int(values[i * i % 7]) + i)
    for i, value in ground {
      samples.push(Sample { tick: first + i, value: i32(value + 60_000 * Int(offset)) })

      // It needs a quarter of a second after the sample, and five seconds more than that before.
      if i < 52 or i + 2 >= ground.size { continue }
      var level = 0
      for age in 0..weights.size { level += ground[i - age] * weights[weights.size - 1 - age] }
      expected.push(Motion { tick: first + i, level })
    }

    first += Int(length) + 1
  }

  expect filtered(10, samples, band) == expected
}

test "the widest swing in the widest band fits" {
  band = Band { low: 1, high: 499 }
  weights = Weights.new(band, 999, samples_behind(999, true)).values
  samples = List.filled_by(5494, tick => {
    is_up = (weights.get(tick - 5245 + weights.size) else 0) > 0
    Sample { tick, value: if is_up { i32.max_value() } else { i32.min_value() } }
  })

  expect filtered(999, samples, band).map(motion => motion.level > 1 << 49) == [true]
}
